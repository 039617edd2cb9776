#!/usr/bin/env python3
"""Runs the built server on data that earlier versions of the marker saved.

Each archive is a version's data folder, without its empty file state.room. The first version's has
these exercises and questions, and the scores that it gave:

    friend  je vois (l'|un) ami
    price   cuesta 5 €
    sum     cinco (−|menos) tres
    prices  "5€ " 40 times, and then está
    sister  ma sœur est là
              ma soeur est la       rejected   70
              ma soeur est là       accepted  100
              ma soeur est lá       open       70
              ma soeur est ici      open       50
    tight   cuesta 5€ al mes
              cuesta 5 € al mes     rejected   60
              cuesta 5€ al año      accepted  100
              cuesta euros al mes   rejected   75
    cold    hace -5 grados
              hace 5 grados hoy     rejected   75
              hace 5 grados fuera   open       75
              hace 5 grados aquí    accepted  100
              hace 5 grados aqui    rejected   95

The last version without revisions saved just this:

    car     {ayer} compré un (coche|carro) rojo
              ayer compré un auto rojo   open   80

The last version without withdrawals saved this:

    car     {ayer} compré un (coche|carro) rojo
              ayer compré un gato rojo    accepted  100
              ayer compré un gatos rojo   rejected   92
              ayer compré un auto rojo    open       80
"""
from client import Client, apply_corrections, request, running_server


def scores(exercise, *answers):
    return [mark.get("score") for mark in Client("student").mark(exercise, answers)]


def patterns_still_mark():
    assert scores("friend", "je vois un ami") == [100]
    assert scores("price", "cuesta 5 €", "cuesta 5€") == [100, 100]
    assert scores("sum", "cinco − tres", "cinco menos tres") == [100, 100]
    assert scores("cold", "hace −5 grados", "hace 5 grados") == [100, None]
    assert scores("prices", "5€ " * 40 + "está", "5€ " * 40 + "esta") == [100, 99]


def questions_still_decide():
    assert scores("sister", "ma soeur est là", "ma soeur est la") == [100, 70]
    assert scores("tight", "cuesta euros al mes") == [75]

    tutor, student = Client("tutor"), Client("student")
    reviews = {review["wording"]: review for review in tutor.call("questions")}
    for wording, score in [("ma soeur est lá", 95), ("ma soeur est ici", 75)]:
        question = reviews[wording]["question"]
        assert student.mark("sister", [wording]) == [{"status": "waiting", "question": question}]
        tutor.call("rule", question=question, accept=False)
        assert student.receive()["params"]["mark"]["score"] == score


def wordings_that_split_differently():
    """The pattern now allows one that was rejected, and one that was accepted is asked again."""
    assert scores("tight", "cuesta 5 € al mes", "cuesta 5€ al año") == [100, None]


def corrections_have_their_minus():
    """The saved marks of the first two lead to "hace 5 grados", which is no longer allowed."""
    tutor, student = Client("tutor"), Client("student")
    answers = ["hace 5 grados hoy", "hace 5 grados fuera", "hace 5 grados aqui"]
    question = student.call("mark", exercise="cold", answer=answers[1])["question"]
    tutor.call("rule", question=question, accept=False)
    late = student.receive()["params"]["mark"]
    marks = student.mark("cold", answers)
    assert marks[1] == late | {"status": "marked"}
    assert [(mark["score"], apply_corrections(mark)) for mark in marks] == [
        (75, "hace -5 grados"),
        (75, "hace -5 grados"),
        (95, "hace 5 grados aquí"),
    ]

    # Accepting that sentence afterwards changes nothing.
    question = Client("student").call("mark", exercise="cold", answer="hace 5 grados")["question"]
    tutor.call("rule", question=question, accept=True)
    assert student.mark("cold", answers) == marks

    # This one's sentence only splits differently, so it's sent as it was saved.
    [mark] = student.mark("tight", ["cuesta euros al mes"])
    assert mark["nearest"] == ["cuesta", "5€", "al", "mes"]


def first_versions_marks_give_way_to_a_revision():
    tutor, student = Client("tutor"), Client("student")
    question = student.call("mark", exercise="cold", answer="hace 5 grados fuera")["question"]
    report = tutor.call("revise", exercise="cold", pattern="hace -5 grados (fuera|dentro)", revision=1)
    assert report == {"revision": 2, "settled": 0, "open": 1, "overruled": []}
    tutor.call("rule", question=question, accept=False)
    marks = [student.receive()["params"]["mark"]]
    marks += student.mark("cold", ["hace 5 grados hoy", "hace 5 grados aquí"])
    assert [(mark["score"], mark["revision"], apply_corrections(mark)) for mark in marks] == [
        (75, 2, "hace -5 grados fuera"),
        (75, 2, "hace 5 grados aquí"),
        (100, 2, "hace 5 grados aquí"),
    ]

    # `define` would refuse this pattern, but it's the current one.
    report = tutor.call("revise", exercise="friend", pattern="je vois (l'|un) ami", revision=1)
    assert report == {"revision": 1, "settled": 0, "open": 0, "overruled": []}


def saved_exercise_is_at_revision_1():
    tutor = Client("tutor")
    assert tutor.call("show", exercise="car")["revision"] == 1
    assert [review["mark"]["revision"] for review in tutor.call("questions")] == [1]
    pattern = "{ayer} compré un (coche|carro|auto) rojo"
    report = tutor.call("revise", exercise="car", pattern=pattern, revision=1)
    assert report == {"revision": 2, "settled": 1, "open": 0, "overruled": []}
    assert scores("car", "ayer compré un auto rojo") == [100]


def saved_acceptance_is_withdrawn():
    answers = [f"ayer compré un {noun} rojo" for noun in ["gato", "gatos", "auto"]]
    assert scores("car", *answers) == [100, 92, None]
    assert Client("tutor").call("withdraw", exercise="car", wording=answers[0]) is True
    assert scores("car", *answers) == [80, 80, None]


def first_versions_acceptances_are_withdrawn():
    tutor, student = Client("tutor"), Client("student")
    tutor.call("withdraw", exercise="cold", wording="hace 5 grados aquí")
    marks = student.mark("cold", ["hace 5 grados aquí", "hace 5 grados aqui"])
    assert [(mark["score"], apply_corrections(mark)) for mark in marks] == [(50, "hace -5 grados")] * 2

    # The pattern alone now marks this one, and like any revision this settles the open "lá".
    tutor.call("withdraw", exercise="sister", wording="ma soeur est là")
    assert scores("sister", "ma soeur est là", "ma soeur est lá") == [95, 90]

    # This one now splits differently, so as an answer it has no ruling.
    tutor.send(request("withdraw", exercise="tight", wording="cuesta 5€ al año"))
    assert tutor.receive()["error"]["code"] == 409
    assert scores("tight", "cuesta 5€ al año") == [None]


def main():
    with running_server("first_version"):
        patterns_still_mark()
        questions_still_decide()
        wordings_that_split_differently()
        corrections_have_their_minus()

    with running_server("first_version"):
        first_versions_marks_give_way_to_a_revision()

    with running_server("before_revisions"):
        saved_exercise_is_at_revision_1()

    with running_server("before_withdrawals"):
        saved_acceptance_is_withdrawn()

    with running_server("first_version"):
        first_versions_acceptances_are_withdrawn()


if __name__ == "__main__":
    main()

#!/usr/bin/env python3
"""Runs the largest patterns, answers and batches through the built server, and then a whole class.

Each check has a new server. The test runner starts this in an empty folder, with PROGRAM and PORT
set.
"""
import random
import time
from concurrent.futures import ThreadPoolExecutor
from contextlib import contextmanager

from client import Client, apply_corrections, request, running_server


@contextmanager
def within_five_seconds():
    began = time.monotonic()
    yield
    assert time.monotonic() - began < 5, time.monotonic() - began


def rule_on(exercise, wordings, accept):
    Client("tutor").rule(Client("student").refer(exercise, wordings), accept)


def settle_all(tutor, exercise, revision):
    """Revises to a pattern that no wording is near, which settles them all. Returns how many."""
    report = tutor.call("revise", exercise=exercise, pattern="no lo sé", revision=revision)
    assert report["open"] == 0, report
    return report["settled"]


def check_corrections(name, pattern, answers):
    """Marks the answers, rejecting any that wait, and checks that each is right once corrected."""
    tutor, student = Client("tutor"), Client("student")
    tutor.call("define", exercise=name, pattern=pattern)
    for question in {mark.get("question") for mark in student.mark(name, answers)} - {None}:
        tutor.call("rule", question=question, accept=False)
    for sentence in {apply_corrections(mark) for mark in tutor.mark(name, answers)}:
        assert tutor.call("mark", exercise=name, answer=sentence)["score"] == 100


WORDS = [f"{n}palabra" for n in range(64)]


def largest_pattern(words):
    """Ten movable phrases share their places, which makes nearly the most nodes that are allowed."""
    movable = " ".join("{%s}" % " ".join(words[at : at + 3]) for at in range(0, 30, 3))
    return f"({movable}) {' '.join(words[30:])}"


def largest_graph():
    # In the second, every word is a wrong ending of every other, so any could be moved anywhere.
    for name, words in [("graph", WORDS), ("alike", [f"palabra{n}" for n in range(64)])]:
        rng = random.Random(1)
        answers = [" ".join(rng.sample(words, 64)) for _ in range(5)]
        check_corrections(name, largest_pattern(words), answers)


def largest_phrases():
    """Twenty words are moved, with three slips, in the largest graph and the longest forks."""
    patterns = [largest_pattern(WORDS), f"({'a|' * 3600}{WORDS[0]}) {' '.join(WORDS[1:])}"]
    answer = WORDS[44:50] + ["otro"] + WORDS[51:] + WORDS[:5] + WORDS[6:40] + WORDS[:1] + WORDS[40:44]
    tutor = Client("tutor")
    for n, pattern in enumerate(patterns):
        check_corrections(f"phrases {n}", pattern, [" ".join(answer)])
        assert tutor.mark(f"phrases {n}", [" ".join(answer)])[0]["score"] >= 100 * (640 - 110) // 640


def most_alternatives():
    check_corrections("alternatives", "|".join("a" * 4000), ["a", "b " * 64, "a " * 64, ""])


def largest_reply():
    pattern = " ".join(f"{n:x<100}" for n in range(64))
    check_corrections("reply", pattern, ["palabrasuelta " * 64] * 1000)


def largest_wording():
    """The longest name and sentence make a question, which is rejected toward an accepted one.

    That one is then withdrawn.
    """
    name, words = "\0" * 200, [f"{n:x<100}" for n in range(63)]
    tutor, student = Client("tutor"), Client("student")
    tutor.call("define", exercise=name, pattern=" ".join(words + ["coche"]))
    right, wrong = (" ".join(words + ["a" * 99 + ending]) for ending in "os")
    for mark, accept in zip(student.mark(name, [right, wrong]), [True, False]):
        tutor.call("rule", question=mark["question"], accept=accept)
    marks = tutor.mark(name, [right, wrong])
    assert [(mark["score"], apply_corrections(mark)) for mark in marks] == [(100, right), (99, right)]
    tutor.call("withdraw", exercise=name, wording=right + " " * (32_000 - len(right)))
    assert [mark["score"] for mark in tutor.mark(name, [right, wrong])] == [98, 98]


ARRIVED = "cuando llegamos a la casa de mi abuela"
SUNDAY = "el domingo por la tarde"
PLAYED = "todos los niños de la familia jugaban en el jardín con el perro de los vecinos"
READING = "mientras mi padre leía el periódico en el salón"


def rejections_among_many_accepted():
    """A rejection doesn't keep the tutor waiting, even after 500 wordings have been accepted."""
    rng, tutor = random.Random(1), Client("tutor")
    pattern = "{%s} {%s} %s {%s}" % (ARRIVED, SUNDAY, PLAYED, READING)
    tutor.call("define", exercise="garden", pattern=pattern)

    def any_wording():
        text = " ".join(rng.sample([ARRIVED, SUNDAY, PLAYED, READING], 4))
        for synonyms in ["niños chicos críos", "jardín patio", "padre viejo", "salón living"]:
            text = text.replace(synonyms.split()[0], rng.choice(synonyms.split()))
        return text.replace("periódico", rng.choice(["diario", "semanario"]))

    def expect_quick_rulings(wordings, accept):
        for question in Client("student").refer("garden", wordings):
            with within_five_seconds():
                tutor.rule([question], accept)

    accepted = sorted({any_wording() for _ in range(700)})[:500]
    expect_quick_rulings(accepted, True)
    muddled = (
        "mientras padre mi leía diario en salón el todos los chicos la familia de jugaban en "
        "patio con perro el de vecinos domingo por tarde la cuando a la casa llegamos de mi abuela"
    )

    def with_slips(count):
        words = any_wording().split()
        for _ in range(count):
            word = words.pop(rng.randrange(len(words)))
            words.insert(rng.randrange(len(words)), rng.choice([word, word + "s", ""]))
        return " ".join(words + ["pues"])

    expect_quick_rulings([with_slips(count) for count in range(12)] + [muddled], False)


FIRST = "cuando llegamos a la casa de la abuela el domingo por la tarde"
SECOND = "la hija de la vecina jugaba en el jardín con el perro de la familia"


SYNONYMS = dict(
    casa="vivienda", abuela="yaya", hija="niña", vecina="señora",
    jardín="patio", perro="can", jugaba="retozaba", llegamos="vinimos",
)


def accept_255_wordings(exercise, sentence):
    wordings = [sentence]
    for word, synonym in SYNONYMS.items():
        wordings += [wording.replace(word, synonym) for wording in wordings]
    rule_on(exercise, wordings[1:], True)
    return wordings[1:]


def batch_after_a_revision():
    """Five rejected wordings get their new marks, beside 255 accepted ones in another order."""
    tutor, student = Client("tutor"), Client("student")
    tutor.call("define", exercise="swapped", pattern="{%s} %s" % (FIRST, SECOND))
    right = f"{FIRST} {SECOND}"
    accept_255_wordings("swapped", right)
    rejected = [
        f"la hija el la vecina jugaba en el {place} con el perro a la familia "
        "cuando vinimos a casa de la abuela el domingo por la tarde"
        for place in ["parque", "huerto", "campo", "prado", "césped"]
    ]
    rule_on("swapped", rejected, False)
    tutor.call("revise", exercise="swapped", pattern=right, revision=1)
    with within_five_seconds():
        marks = student.mark("swapped", [right] + rejected)
    assert marks[0]["score"] == 100 and all(55 <= mark["score"] <= 99 for mark in marks[1:]), marks
    assert student.mark("swapped", [right] + rejected) == marks


def drawn_rejections():
    """Whatever is moved or mistaken, rejected wordings get their best marks, and quickly.

    The best is what they get from one pattern that allows all of the accepted wordings.
    """
    rng, tutor = random.Random(1), Client("tutor")
    third = "mientras mi padre leía el periódico en el salón de la finca con los nietos de la tía"
    for right in [f"{FIRST} {SECOND}", f"{FIRST} {SECOND} {third}"]:
        name = f"drawn {len(right)}"
        tutor.call("define", exercise=name, pattern=right)
        accepted = accept_255_wordings(name, right)
        all_in_one = " ".join(f"({word}|{SYNONYMS.get(word, word)})" for word in right.split())
        tutor.call("define", exercise=f"{name} in one", pattern=all_in_one)
        rule_on(name, [f"{right} y tal y tal y tal y tal"], True)

        def any_wording(slip_count):
            words = rng.choice(accepted[:8]).split()
            start, middle, end = sorted(rng.sample(range(len(words) + 1), 3))
            words = words[:start] + words[middle:end] + words[start:middle] + words[end:]
            for _ in range(slip_count):
                at = rng.randrange(len(words))
                words[at : at + rng.randrange(2)] = rng.sample(words, rng.randrange(2))
            words[rng.randrange(len(words))] = "parque"
            return " ".join(words)

        wordings = [any_wording(slip_count) for slip_count in range(8)]
        for wording in wordings:
            with within_five_seconds():
                rule_on(name, [wording], False)
        tutor.call("withdraw", exercise=name, wording=f"{right} y tal y tal y tal y tal")
        with within_five_seconds():
            marks = tutor.mark(name, wordings)
        rule_on(f"{name} in one", wordings, False)
        best = tutor.mark(f"{name} in one", wordings)
        assert [mark["score"] for mark in marks] == [mark["score"] for mark in best]


def whole_class():
    tutor = Client("tutor")
    tutor.call("define", exercise="car", pattern="{ayer} [yo] compré _ un (coche|carro) [rojo]")
    assert tutor.call("attend") == {"unanswered": 0}
    wordings = [f"ayer compré un auto{n}" for n in range(250)]
    homework = wordings * 2 + ["Compré un coche ayer.", "ayer compre un carro"] * 250
    students = [Client("student") for _ in range(30)]
    with ThreadPoolExecutor(len(students)) as pool:
        replies = list(pool.map(lambda student: student.mark("car", homework), students))
    assert all(reply == replies[0] for reply in replies)
    assert [mark.get("score") for mark in replies[0]] == [None] * 500 + [100, 95] * 250

    callbacks = [tutor.receive() for _ in wordings]
    assert [callback["params"]["wording"] for callback in callbacks] == wordings
    scores = {}
    for n, callback in enumerate(callbacks):
        tutor.send({"jsonrpc": "2.0", "id": callback["id"], "result": {"accept": n >= 100}})
        scores[callback["id"]] = 100 if n >= 100 else 75
    assert tutor.call("questions") == []  # A repeated callback would arrive before this.

    for student in students:
        late = [student.receive()["params"] for _ in wordings]
        assert {each["question"]: each["mark"]["score"] for each in late} == scores


def largest_revision(start="ayer por la tarde yo compré con mi padre un", count=10_000):
    """A revision marks every question again, while answers arrive for it and another exercise."""
    tutor, student = Client("tutor"), Client("student")
    tutor.call("define", exercise="revised", pattern=f"{start} coche")
    tutor.call("define", exercise="beside", pattern="yo compré un coche")
    wordings = [f"{start} {noun}" for n in range(count // 2) for noun in [f"auto{n}", f"taxi{n}"]]
    ids = []
    for at in range(0, count, 100):
        ids += student.refer("revised", wordings[at : at + 100])

    sender, sent, slowest = Client("tutor"), 0, 0
    with ThreadPoolExecutor() as pool:
        pattern = f"{start} (coche|auto1s|taxi1s)"
        revising = pool.submit(tutor.call, "revise", exercise="revised", pattern=pattern, revision=1)
        while not revising.done():
            sent += 1
            began = time.monotonic()
            marks = sender.mark("beside", ["yo compré un coche", f"yo compré un auto{sent}"])
            assert [mark["status"] for mark in marks] == ["marked", "waiting"]
            slowest = max(slowest, time.monotonic() - began)
            sender.send(request("mark", exercise="revised", answer=f"{start} buga{sent}"))
            reply = sender.receive()
            assert "result" in reply or reply["error"]["code"] == 503, reply
            time.sleep(0.01)
    assert slowest < 2, slowest
    report = revising.result()
    assert report["settled"] == 2 and count - 2 <= report["open"] <= count - 2 + sent, report

    # Once the rest are settled too, everyone has had a mark, and no question is left.
    settle_all(tutor, "revised", revision=2)
    late = [student.receive()["params"] for _ in ids]
    assert sorted(each["question"] for each in late) == sorted(ids)
    assert {each["question"] for each in late if each["mark"]["revision"] == 2} == set(ids[2:4])
    assert settle_all(tutor, "revised", revision=3) == 0
    assert settle_all(tutor, "beside", revision=1) == sent
    assert tutor.call("questions") == []


def largest_withdrawal(start="ayer por la tarde yo compré con mi padre un", accepted=1000):
    """One wording is withdrawn beside 10,000 open questions, and then the rest in one batch."""
    tutor, student = Client("tutor"), Client("student")
    tutor.call("define", exercise="withdrawn", pattern=f"{start} coche")
    tutor.call("define", exercise="untouched", pattern="yo compré un coche")
    wordings = [f"{start} gato{n}" for n in range(accepted)]
    rule_on("withdrawn", wordings, True)
    for at in range(0, 10_000, 100):
        student.mark("withdrawn", [f"{start} auto{at + n}" for n in range(100)])

    sender, sent, slowest = Client("tutor"), 0, 0
    with ThreadPoolExecutor() as pool:
        withdrawing = pool.submit(tutor.call, "withdraw", exercise="withdrawn", wording=wordings[0])
        while not withdrawing.done():
            sent += 1
            began = time.monotonic()
            assert sender.mark("untouched", [f"yo compré un auto{sent}"])[0]["status"] == "waiting"
            slowest = max(slowest, time.monotonic() - began)
            time.sleep(0.01)
    assert withdrawing.result() and slowest < 2, slowest
    first, second = tutor.mark("withdrawn", wordings[:2])
    assert first["score"] < 100 == second["score"]

    # Each withdrawal marks the open questions again, so those are settled first.
    assert tutor.call("revise", exercise="withdrawn", pattern="no", revision=2)["settled"] == 10_000
    withdrawals = [request("withdraw", exercise="withdrawn", wording=each) for each in wordings]
    assert tutor.batch(withdrawals) == [True] * accepted
    assert {mark["score"] for mark in tutor.mark("withdrawn", wordings)} == {0}


def rulings_beside_a_backlog():
    """A ruling isn't slowed by the clients who are waiting on other questions."""
    tutor = Client("tutor")
    tutor.call("define", exercise="backlog", pattern="yo compré un coche")

    def time_rulings(noun):
        marks = Client("student").mark("backlog", [f"yo compré un {noun}{n}" for n in range(100)])
        began = time.monotonic()
        for mark in marks:
            tutor.call("rule", question=mark["question"], accept=True)
        return time.monotonic() - began

    alone = time_rulings("buga")
    students = [Client("student") for _ in range(15)]
    for student in students:
        for start in range(0, 9000, 1000):
            student.mark("backlog", [f"yo compré un auto{start + n}" for n in range(1000)])
    beside = time_rulings("taxi")
    assert beside < 3 + 5 * alone, (alone, beside)


def rulings_behind_callbacks(pause=0):
    """A tutor responds to 20 of 5,000 callbacks, reading one at a time, and later reads the rest."""
    tutor, student = Client("tutor"), Client("student")
    pattern, prompt = "{ayer} compré un (coche|carro) rojo", "I bought a red car yesterday."
    tutor.call("define", exercise="unread", pattern=pattern, prompt=prompt)
    ids = []
    for start in range(0, 5000, 1000):
        wordings = [f"ayer compré un auto{start + n} rojo" for n in range(1000)]
        ids += student.refer("unread", wordings)

    tutor.call("attend")
    time.sleep(1)  # The connection fills up.
    began = time.monotonic()
    for question in ids[:20]:
        assert tutor.receive()["id"] == question
        tutor.send({"jsonrpc": "2.0", "id": question, "result": {"accept": True}})
    late = [student.receive()["params"] for _ in range(20)]
    assert [(each["question"], each["mark"]["score"]) for each in late] == [(id, 100) for id in ids[:20]]
    assert time.monotonic() - began < 5

    time.sleep(pause)
    assert [tutor.receive()["id"] for _ in ids[20:]] == ids[20:]
    assert settle_all(tutor, "unread", revision=1) == 4980  # The others were all still open.


def rulings_behind_replies():
    """Rulings take effect behind 20 MB of replies, and behind 40 MB once the tutor has left."""
    words = [f"{n:x<100}" for n in range(64)]
    Client("tutor").call("define", exercise="replies", pattern=" ".join(words))
    for pages, leaves in [(1, True), (50, False), (100, True)]:
        tutor, student = Client("tutor"), Client("student")
        wordings = [" ".join(words[:63] + [f"auto{pages}x{n}"]) for n in range(20)]
        ids = student.refer("replies", wordings)
        tutor.send([request("questions")] * pages)
        for question in ids:
            tutor.send(request("rule", question=question, accept=True))
        if leaves:
            tutor.stream.read(1)
            tutor.stream.close()
        assert [student.receive()["params"]["question"] for _ in ids] == ids


def longest_line():
    student = Client("student")
    student.send("x" * (1 << 20))
    assert student.receive()["error"]["message"] == "the line is too long"


def main():
    sizes = [largest_graph, largest_phrases, most_alternatives, largest_reply, largest_wording]
    loads = [rejections_among_many_accepted, whole_class, largest_revision, largest_withdrawal]
    searches = [batch_after_a_revision, drawn_rejections]
    backlogs = [rulings_behind_callbacks, rulings_behind_replies, rulings_beside_a_backlog]
    for check in sizes + loads + searches + backlogs + [longest_line]:
        with running_server():
            began = time.monotonic()
            check()
            print(f"{check.__name__}: {time.monotonic() - began:.2f} s")


if __name__ == "__main__":
    main()

// Questions, and the tutor's rulings on them.
import json
import server/scenarios { power_loss, start }
import /src/main { with_server }
import ./cars { red_auto, with_car_exercise }
import ./client {
  attend, call, connect, define, done, error_code, homework, late_marks, mark, marked,
  open_wordings, outcomes, question_and_mark, race, receive, refer, refer_all, rule, send,
}

with scenarios

test "questions are listed 100 at a time, in the order that they were sent" {
  with_car_exercise(() => {
    wordings = List.filled_by(101, at => "ayer compré un auto{at} rojo")
    ids = refer_all("ann", wordings)
    expect open_wordings("marta") == wordings[..100]
    expect open_wordings("marta", after: ids[99]) == wordings[100..]
    expect open_wordings("marta", after: ids[100]).is_empty()
  })
}

test "only the exercise's tutor sees a question or rules on it" {
  with_car_exercise(() => {
    question = refer("ann", red_auto)
    expect error_code(send("ann", rule(question, true))) == 403
    expect error_code(send("ann", call("questions", json.object()))) == 403
    expect error_code(send("pierre", rule(question, true))) == 404
    expect open_wordings("pierre").is_empty()
    expect open_wordings("marta") == [red_auto]
  })
}

test "a ruling gives everyone the same mark, and is final" {
  with_car_exercise(() => {
    (accept, expected) = each((true, "100"), (false, "80 wrong_word"))
    question = refer("ann", red_auto)
    expect send("marta", rule(question, accept)) == done
    expect send("marta", rule(question, accept)) == done
    expect error_code(send("marta", rule(question, not accept))) == 409
    expect open_wordings("marta").is_empty()
    first = send("bob", mark(red_auto))
    expect outcomes(first) == ["{expected}, revision 1"]

    power_loss()
    start([])
    connect("again", "ann")
    expect send("again", mark("Ayer, compre\u{301} un auto rojo.")) == first
  })
}

test "a rejected wording is corrected toward an accepted one, and later rulings don't change it" {
  with_car_exercise(() => {
    expect send("marta", rule(refer("ann", "ayer compré una auto rojo"), false)) == done
    expect send("marta", rule(refer("pierre", red_auto), true)) == done
    expect send("marta", rule(refer("marta", "ayer compre un auto rojo"), false)).starts_with(done)

    reply = send("bob", homework(["ayer compre un auto rojo", "ayer compré una auto rojo"]))
    expect outcomes(reply)
      == ["96 missing_accent, revision 1", "72 wrong_ending wrong_word, revision 1"]
    expect reply.contains(`"nearest":["ayer","compré","un","auto","rojo"]`)
  })
}

test "a rejected wording has only a wrong ending, if that's all it lacks of an accepted one" {
  with_server(() => {
    expect send("marta", define("car", "la maestra llega hoy")) == done
    expect send("marta", rule(refer("ann", "la profesora llega hoy"), true)) == done
    expect send("marta", rule(refer("pierre", "la profesor llega hoy"), false)) == done

    expect marked("bob", "la profesor llega hoy", with_nearest: true)
      == "90 wrong_ending, revision 1: la profesora llega hoy"
  })
}

test "a contraction is asked about once, and gets the ruling's mark" {
  with_server(() => {
    (pattern, answer, asked, accept, given) = each(
      ("I do not know", "I don't know", "65 wrong_ending missing_word", true, "100"),
      ("I can swim", "I can't swim", "86 wrong_ending", false, "86 wrong_ending"),
    )
    expect send("marta", define("car", pattern)) == done
    _ = send("marta", attend)
    question = refer("ann", answer)
    expect refer("bob", answer) == question
    expect receive("marta").map(line => question_and_mark(json.parse(line).at("params")))
      == [(question, "{asked}, revision 1")]
    expect send("marta", rule(question, accept)) == done
    for student in ["ann", "bob"] {
      expect late_marks(student) == [(question, "{given}, revision 1")]
    }
  })
}

// ## Races

test "when opposite rulings race, everyone gets the mark from the one that was confirmed" {
  with_car_exercise(() => {
    question = refer("ann", red_auto)
    connect("phone", "marta")
    (accepted, rejected) = race(("marta", rule(question, true)), ("phone", rule(question, false)))
    expect (accepted == done) != (rejected == done)
    expected = if accepted == done { "100, revision 1" } else { "80 wrong_word, revision 1" }
    expect marked("bob", red_auto) == expected
    expect late_marks("ann") == [(question, expected)]
  })
}

test "when a rejection races with a nearby acceptance, its mark is settled once" {
  with_car_exercise(() => {
    misspelled = "ayer compre un auto rojo"
    (right, wrong) = (refer("bob", red_auto), refer("ann", misspelled))
    connect("phone", "marta")
    expect race(("marta", rule(right, true)), ("phone", rule(wrong, false))) == (done, done)

    first = send("pierre", mark(misspelled))
    expected = if first.contains(`"nearest":["ayer","compré","un","auto","rojo"]`) {
      "96 missing_accent, revision 1"
    } else {
      "76 missing_accent wrong_word, revision 1"
    }

    expect outcomes(first) == [expected]
    expect late_marks("ann") == [(wrong, expected)]
    expect send("phone", rule(wrong, false)) == done
    expect send("ann", mark(misspelled)) == first
  })
}

// Revising an exercise's pattern.
import json
import server/scenarios { close, power_loss, set_disk_fault, start, wait, write_bytes }
import /src/main { with_server }
import ./cars {
  blue_auto, car, red_auto, red_vehicle, unaccented_auto, with_auto, with_car_exercise,
  with_three_questions,
}
import ./client {
  attend, call, callback_count, connect, define, done, error_code, expect_shown, late_marks, listed,
  mark, marked, outcomes, question_and_mark, race, receive, refer, refer_all, report, result_of,
  revise, rule, rule_on, send, show,
}

with scenarios

test "a preview reports what a revision would do, and changes nothing" {
  with_three_questions((_, _, _) => {
    earlier = listed("marta")
    expect result_of(send("marta", revise(with_auto, 1, preview: true))) == report(2, 2, 1)
    expect_shown("marta", car, 1)
    expect earlier.size == 3 and listed("marta") == earlier
    expect receive("ann").is_empty()
  })
}

test "a revision settles the questions that it doesn't need, and marks the others again" {
  with_three_questions((red, unaccented, blue) => {
    expect listed("marta").last() == (blue, "60 wrong_word wrong_word, revision 1")
    reply = send("marta", revise(with_auto, 1))
    expect callback_count(reply) == 0 and result_of(reply) == report(2, 2, 1)
    expect late_marks("ann")
      == [(red, "100, revision 2"), (unaccented, "96 missing_accent, revision 2")]
    expect listed("marta") == [(blue, "80 wrong_word, revision 2")]
    expect result_of(send("marta", attend)) == `{"unanswered":1}`
    for accept in [true, false] { expect error_code(send("marta", rule(red, accept))) == 409 }

    power_loss()
    start([])
    connect("again", "marta")
    expect_shown("again", with_auto, 2)
    expect marked("again", unaccented_auto) == "96 missing_accent, revision 2"
  })
}

test "a revision can be repeated, and is refused if it's stale, bad or someone else's" {
  with_three_questions((_, _, _) => {
    preview = each(false, true)
    _ = send("marta", revise(with_auto, 1))
    expect late_marks("ann").size == 2
    for revision in [1, 2, 3, -1] {
      expect result_of(send("marta", revise(with_auto, revision, preview))) == report(2, 0, 1)
    }

    for revision in [1, 3] {
      expect error_code(send("marta", revise(car, revision, preview))) == 409
    }

    for bad in ["gat(o|a)", "(l'|un) ami", "", "a ".repeat(65), "a|".repeat(4000) + "a"] {
      expect error_code(send("marta", revise(bad, 2, preview))) == -32602
    }

    expect error_code(send("marta", revise(car, 2, preview, "bus"))) == 404
    for user in ["ann", "pierre"] {
      for line in [revise(car, 2, preview), revise(with_auto, 2, preview), show("car")] {
        expect error_code(send(user, line)) == 403
      }
    }

    expect error_code(send("marta", define("car", car))) == 409
    expect send("marta", define("car", with_auto)) == done
    expect_shown("marta", with_auto, 2)
  })
}

test "a revision that's both stale and bad is refused as stale" {
  with_car_exercise(() => {
    expect error_code(send("marta", revise("un (coche", 7))) == 409
    expect error_code(send("marta", revise("un (coche", 1))) == -32602
    expect_shown("marta", car, 1)
  })
}

test "a settled question reopens under its old id, with no second callback" {
  with_three_questions((red, _, blue) => {
    _ = send("marta", revise(with_auto, 1))
    expect late_marks("ann").size == 2
    expect result_of(send("marta", revise(car, 2))) == report(3, 0, 1)
    expect refer("ann", red_auto) == red
    expect receive("marta").is_empty() and receive("ann").is_empty()
    expect listed("marta")
      == [(red, "80 wrong_word, revision 3"), (blue, "60 wrong_word wrong_word, revision 3")]
    expect send("marta", rule(red, false)) == done
    expect late_marks("ann") == [(red, "80 wrong_word, revision 3")]
  })
}

test "a question that was settled before its callback gets one when it reopens" {
  with_car_exercise(() => {
    red = refer("ann", red_auto)
    _ = send("marta", revise(with_auto, 1))
    expect send("marta", attend) == `{"jsonrpc":"2.0","id":1,"result":{"unanswered":0}}`
    expect callback_count(send("marta", revise(car, 2))) == 0
    expect refer("bob", red_auto) == red
    expect receive("marta").map(line => json.parse(line).at("id").text()) == [red]
  })
}

test "a revision only settles a contraction's question once the pattern has it" {
  with_server(() => {
    expect send("marta", define("car", "I do not know")) == done
    question = refer("ann", "I don't know")
    expect result_of(send("marta", revise("[well] I do not know", 1))) == report(2, 0, 1)
    expect result_of(send("marta", revise("I (do not|don't) know", 2))) == report(3, 1, 0)
    expect late_marks("ann") == [(question, "100, revision 3")]
  })
}

// ## Wordings that have a ruling

test "a revision mends a typing slip, for rejected wordings too" {
  with_server(() => {
    expect send("marta", define("car", "tengo un gatto")) == done
    expect marked("bob", "tengo un gato") == "86 wrong_ending, revision 1"
    _ = rule_on("tengo un tigre", false)
    expect marked("bob", "tengo un tigre", with_nearest: true)
      == "66 wrong_word, revision 1: tengo un gatto"

    expect result_of(send("marta", revise("tengo un gato", 1))) == report(2, 0, 0)
    expect marked("bob", "tengo un gato") == "100, revision 2"
    expect marked("bob", "tengo un gatto") == "86 wrong_ending, revision 2"
    expect marked("bob", "tengo un tigre", with_nearest: true)
      == "66 wrong_word, revision 2: tengo un gato"
  })
}

test "rulings outlast revisions, and a rejected wording has full marks while it's allowed" {
  with_car_exercise(() => {
    plural = "ayer compré un autos rojo"
    red = rule_on(red_auto, false)
    _ = rule_on(plural, false)
    _ = rule_on(red_vehicle, true)
    expect result_of(send("marta", revise(with_auto, 1))) == report(2, 0, 0, [red_auto])
    expect marked("bob", red_auto) == "100, revision 2"
    expect marked("bob", plural) == "92 wrong_ending, revision 2"
    expect marked("bob", red_vehicle) == "100, revision 2"

    expect result_of(send("marta", revise(`{ayer} compré un coche azul`, 2))) == report(3, 0, 0)
    expect marked("bob", red_vehicle) == "100, revision 3"
    expect marked("bob", red_auto, with_nearest: true) == "80 wrong_word, revision 3: {red_vehicle}"
    expect send("marta", rule(red, false)) == done
    expect error_code(send("marta", rule(red, true))) == 409
  })
}

test "a wording that's accepted after a revision only helps an earlier rejection at the next one" {
  with_car_exercise(() => {
    _ = rule_on("ayer compre un auto rojo", false)
    _ = send("marta", revise("ayer compré un coche rojo", 1))
    _ = rule_on(red_auto, true)
    expect marked("bob", "ayer compre un auto rojo") == "76 missing_accent wrong_word, revision 2"
    _ = send("marta", revise(car, 2))
    expect marked("bob", "ayer compre un auto rojo") == "96 missing_accent, revision 3"
  })
}

test "the first 100 overruled wordings are listed, oldest question first" {
  with_server(() => {
    expect send("marta", define("car", "tengo un coche")) == done
    numbers = List.filled_by(102, at => "{200 - at}")
    wordings = numbers.map(number => "tengo un {number}")
    ids = refer_all("ann", wordings)
    rulings = ids.reversed().map(id => rule(id, accept: id == ids[0]))
    _ = send("marta", json.raw_list(rulings))

    pattern = "tengo un ({numbers.join("|")})"
    for preview in [true, false, false] {
      expect result_of(send("marta", revise(pattern, 1, preview)))
        == report(2, 0, 0, wordings[1..101])
    }
  })
}

// ## Races

test "an answer that arrives during a revision is wholly before it or after it, or gets 503" {
  with_car_exercise(() => {
    (revised, reply) = race(("marta", revise(with_auto, 1)), ("ann", mark(red_auto)))
    is_before = reply.contains(`"waiting"`)
    expect result_of(revised) == report(2, Int(is_before), 0)
    if error_code(reply.lines()[0]) != 503 {
      lines = reply + receive("ann").join("")
      expect lines.count(`"score":100`) == 1 and lines.count(`"revision":2`) == 1
    }

    expect listed("marta").is_empty()
  })
}

test "a ruling that arrives during a revision is wholly before it or after it, or gets 503" {
  with_car_exercise(() => {
    accept = each(true, false)
    red = refer("ann", red_auto)
    connect("phone", "marta")
    (revised, ruled) = race(("marta", revise(with_auto, 1)), ("phone", rule(red, accept)))
    if ruled == done {
      expect result_of(revised) == report(2, 0, 0, if accept { [] } else { [red_auto] })

      // The revision may still come before Ann is told.
      late = late_marks("ann")
      expect late == [(red, "{if accept { "100" } else { "80 wrong_word" }}, revision 1")]
        or late == [(red, "100, revision 2")]
    } else {
      expect error_code(ruled) is some(409 | 503) and result_of(revised) == report(2, 1, 0)
      expect late_marks("ann") == [(red, "100, revision 2")]
    }
  })
}

test "a rejection that races with a revision never keeps the old pattern's mark" {
  with_car_exercise(() => {
    blue = refer("ann", blue_auto)
    connect("phone", "marta")
    (_, ruled) = race(("marta", revise(with_auto, 1)), ("phone", rule(blue, false)))
    if error_code(ruled) == 503 { expect send("phone", rule(blue, false)) == done }
    expect marked("bob", blue_auto) == "80 wrong_word, revision 2"
    expect late_marks("ann").size == 1
  })
}

test "when two revisions race, only one is made" {
  with_three_questions((_, _, _) => {
    other = each(with_auto, `{ayer} compré un auto (rojo|verde)`)
    connect("phone", "marta")
    (first, second) = race(("marta", revise(with_auto, 1)), ("phone", revise(other, 1)))
    (made, late) = if first.contains(`"settled":2`) { (first, second) } else { (second, first) }
    expect result_of(made) == report(2, 2, 1)
    if other == with_auto {
      expect result_of(late) == report(2, 0, 1)
    } else {
      expect error_code(late) == 409
    }

    expect_shown("marta", if made == first { with_auto } else { other }, 2)
    expect late_marks("ann").size == 2
  })
}

test "students who send a rejected wording at once after a revision get the same mark" {
  with_car_exercise(() => {
    _ = rule_on(blue_auto, false)
    _ = send("marta", revise(with_auto, 1))
    (first, second) = race(("ann", mark(blue_auto)), ("bob", mark(blue_auto)))
    expect first == second and outcomes(first) == ["80 wrong_word, revision 2"]
  })
}

// ## Failures

// This runs many times, with a crash, a power failure or a disk fault at each step in turn.
test "whatever fails, a revision is saved whole or not at all" {
  set_time_limit(120s)
  with_three_questions((red, _, blue) => {
    reply = simulate(() => send("marta", revise(with_auto, 1)))
    close("marta")
    connect("again", "marta")
    is_revised = send("again", show("car")).contains(`"revision":2`)
    if reply.contains(`"result"`) { expect is_revised and result_of(reply) == report(2, 2, 1) }

    if is_revised {
      expect marked("again", unaccented_auto) == "96 missing_accent, revision 2"
      expect listed("again") == [(blue, "80 wrong_word, revision 2")]
    } else {
      connect("student", "bob")
      expect refer("student", red_auto) == red
      expect listed("again").map(found => found.1.ends_with("revision 1")) == [true, true, true]
    }

    expect result_of(send("again", revise(with_auto, 1)))
      == report(2, if is_revised { 0 } else { 2 }, 1)
    expect send("again", attend) == `{"jsonrpc":"2.0","id":1,"result":{"unanswered":1}}`
  })
}

// The disk fills up just after the revision is made, so its questions are left behind.
fn revise_until_disk_is_full() {
  set_disk_fault(:slow(2s))
  expect write_bytes("marta", "{revise(with_auto, 1)}\n", 1s).bytes().is_empty()
  set_disk_fault(:full)
  expect error_code(write_bytes("marta", "", 3s).bytes().utf8_lossy()) == 503
  expect_shown("marta", with_auto, 2)
}

test "a revision that was cut short finishes by itself, and nobody sees it half done" {
  with_three_questions((red, unaccented, blue) => {
    revise_until_disk_is_full()
    for line in [
      call("questions", json.object()),
      attend,
      rule(blue, true),
      mark(blue_auto),
      revise(car, 2),
    ] {
      expect error_code(send("marta", line)) == 503
    }

    expect marked("bob", red_auto) == "100, revision 2"
    set_disk_fault(:ok)
    wait(6s)
    expect late_marks("ann")
      == [(red, "100, revision 2"), (unaccented, "96 missing_accent, revision 2")]
  })
}

test "an answer, a list or a further revision catches up the questions that it needs" {
  with_three_questions((red, unaccented, blue) => {
    revise_until_disk_is_full()
    set_disk_fault(:ok)
    expect error_code(send("marta", rule(red, true))) == 503
    expect marked("bob", unaccented_auto) == "96 missing_accent, revision 2"
    match each(0..3) {
      0 => expect listed("marta") == [(blue, "80 wrong_word, revision 2")]
      1 => expect result_of(send("marta", attend)) == `{"unanswered":1}`
      else => expect result_of(send("marta", revise(car, 2))) == report(3, 0, 1)
    }

    expect late_marks("ann")
      == [(unaccented, "96 missing_accent, revision 2"), (red, "100, revision 2")]
  })
}

test "a question that's behind isn't called back, if the revision will settle it" {
  with_car_exercise(() => {
    blue = refer("ann", blue_auto)
    _ = refer("ann", red_auto)
    revise_until_disk_is_full()
    set_disk_fault(:ok)
    [_, callback] = send("marta", attend).lines() else panic("expected one callback")
    expect question_and_mark(json.parse(callback).at("params"))
      == (blue, "80 wrong_word, revision 2")
  })
}

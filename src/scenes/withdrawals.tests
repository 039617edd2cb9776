// Withdrawing an acceptance.
import json
import server/scenarios { close, kill, start, stored_rows }
import ./cars {
  blue_auto, car, red_auto, red_car, red_cat, red_cats, red_vehicle, with_auto, with_car_exercise,
  with_cat, with_three_questions,
}
import ./client {
  attend, call, connect, define, done, error_code, expect_shown, homework, late_marks, listed, mark,
  marked, open_wordings, outcomes, race, receive, refer, report, result_of, revise, rule, rule_on,
  send, show, withdraw,
}

with scenarios

test "a withdrawn wording is marked at once as a rejected one, and stays rejected" {
  with_car_exercise(() => {
    _ = send("marta", attend)
    question = refer("ann", red_cat)
    close("ann")
    expect receive("marta").size == 1 and send("marta", rule(question, true)) == done
    expect send("marta", withdraw("Ayer, compré un GATO rojo.")) == done
    if each(true, false) { expect marked("bob", red_cat) == "80 wrong_word, revision 2" }

    expect send("marta", withdraw(red_cat)) == done
    expect error_code(send("marta", rule(question, true))) == 409
    expect send("marta", rule(question, false)) == done
    expect marked("bob", red_cat, with_nearest: true) == "80 wrong_word, revision 2: {red_car}"
    expect receive("marta").is_empty() and listed("marta").is_empty()

    first = send("bob", mark(red_cat))
    kill()
    start([])
    connect("again", "bob")
    expect send("again", mark(red_cat)) == first
  })
}

test "a withdrawn wording is corrected toward one that was accepted before, but not after" {
  with_car_exercise(() => {
    plural = "ayer compré un vehículos rojo"
    for wording in [red_vehicle, plural] { _ = rule_on(wording, true) }
    expect send("marta", withdraw(plural)) == done
    _ = rule_on("ayer compré un vehiculos rojo", true)
    expect marked("bob", plural, with_nearest: true) == "92 wrong_ending, revision 2: {red_vehicle}"
    expect marked("bob", red_vehicle) == "100, revision 2"
  })
}

test "a wording that was corrected toward a withdrawn one gets a new mark, in a new revision" {
  with_car_exercise(() => {
    plural = "ayer compré un gatos rojo"
    _ = rule_on(red_cat, true)
    is_accepted = each(true, false)
    _ = rule_on(plural, is_accepted)
    if is_accepted { expect send("marta", withdraw(plural)) == done }
    revision = 1 + Int(is_accepted)
    expect marked("bob", plural, with_nearest: true)
      == "92 wrong_ending, revision {revision}: {red_cat}"

    expect send("marta", withdraw(red_cat)) == done
    expect marked("bob", plural, with_nearest: true)
      == "80 wrong_word, revision {revision + 1}: {red_car}"
    expect receive("ann").is_empty()
  })
}

test "a withdrawal leaves other exercises alone" {
  with_car_exercise(() => {
    elsewhere = call("mark", json.object().text("exercise", "other").text("answer", red_cat))
    expect send("marta", define("other", car)) == done
    question = json.parse(send("pierre", elsewhere)).at("result").at("question").text()
    expect send("marta", rule(question, true)) == done
    _ = rule_on(red_cat, true)
    expect send("marta", withdraw(red_cat)) == done
    expect marked("bob", red_cat) == "80 wrong_word, revision 2"
    expect outcomes(send("bob", elsewhere)) == ["100, revision 1"]
  })
}

test "a withdrawal leaves open questions open, with no second callback" {
  with_three_questions((red, unaccented, blue) => {
    expect send("marta", rule(red, true)) == done and late_marks("ann").size == 1
    expect send("marta", withdraw(red_auto)) == done
    expect receive("ann").is_empty() and send("marta", rule(unaccented, true)) == done
    expect late_marks("ann") == [(unaccented, "100, revision 2")]
    expect listed("marta") == [(blue, "60 wrong_word wrong_word, revision 2")]
  })
}

test "a wording with no ruling can't be withdrawn, and withdrawing a rejected one does nothing" {
  with_car_exercise(() => {
    question = refer("ann", red_cat)
    for wording in [red_cat, red_car, "ayer compré un perro rojo", ""] {
      expect error_code(send("marta", withdraw(wording))) == 409
    }

    expect open_wordings("marta") == [red_cat]
    expect send("marta", rule(question, false)) == done
    expect send("marta", withdraw(red_cat)) == done
    expect_shown("marta", car, 1)

    _ = refer("bob", red_auto)
    _ = send("marta", revise(with_auto, 1))
    expect error_code(send("marta", withdraw(red_auto))) == 409
    expect_shown("marta", with_auto, 2)
  })
}

test "a withdrawal is refused if it's someone else's, or over an answer's limits" {
  with_car_exercise(() => {
    _ = rule_on(red_cat, true)
    for user in ["ann", "pierre"] {
      for wording in [red_cat, red_car] { expect error_code(send(user, withdraw(wording))) == 403 }
    }

    expect error_code(send("marta", withdraw(red_cat, "bus"))) == 404
    for long in ["a ".repeat(65), "a".repeat(101), red_cat + " ".repeat(32_000)] {
      expect error_code(send("marta", withdraw(long))) == -32602
    }

    expect marked("bob", red_cat) == "100, revision 1"
  })
}

test "a withdrawn wording has full marks just while the pattern allows it" {
  with_car_exercise(() => {
    _ = rule_on(red_cat, true)
    expect send("marta", withdraw(red_cat)) == done
    expect_shown("marta", car, 2)
    expect error_code(send("marta", revise(with_cat, 1))) == 409
    expect result_of(send("marta", revise(with_cat, 2))) == report(3, 0, 0, [red_cat])
    expect marked("bob", red_cat) == "100, revision 3"
    expect result_of(send("marta", revise(car, 3))) == report(4, 0, 0)
    expect marked("bob", red_cat) == "80 wrong_word, revision 4"
  })
}

test "an acceptance can be withdrawn while the pattern allows its wording" {
  with_car_exercise(() => {
    _ = rule_on(red_cat, true)
    _ = send("marta", revise(with_cat, 1))
    expect send("marta", withdraw(red_cat)) == done
    expect marked("bob", red_cat) == "100, revision 3"
    expect result_of(send("marta", revise(with_cat, 3))) == report(3, 0, 0, [red_cat])
    _ = send("marta", revise(car, 3))
    expect marked("bob", red_cat) == "80 wrong_word, revision 4"
  })
}

// ## Races and failures

// Marta has accepted `red_cat`, and has a second connection. This passes on the question's id.
fn with_cat_accepted(scenario: fn(Text)) {
  with_car_exercise(() => {
    connect("phone", "marta")
    scenario(rule_on(red_cat, true))
  })
}

test "an answer that arrives during a withdrawal is wholly before it or after it, or gets 503" {
  with_cat_accepted(_ => {
    (withdrawn, reply) = race(("marta", withdraw(red_cat)), ("bob", mark(red_cat)))
    expect withdrawn == done
    expect outcomes(reply) is ["100, revision 1" | "80 wrong_word, revision 2" | "503"]
    expect marked("bob", red_cat) == "80 wrong_word, revision 2"
  })
}

test "a rejection that races with a withdrawal is never left leading to the withdrawn wording" {
  with_cat_accepted(_ => {
    question = refer("ann", red_cats)
    (withdrawn, ruled) = race(("marta", withdraw(red_cat)), ("phone", rule(question, false)))
    expect withdrawn == done
    expect (if error_code(ruled) == 503 { send("phone", rule(question, false)) } else { ruled })
      == done
    expect marked("bob", red_cats, with_nearest: true) == "80 wrong_word, revision 2: {red_car}"
    [(_, late)] = late_marks("ann") else panic("expected one late mark")
    expect late is "92 wrong_ending, revision 1" | "80 wrong_word, revision 2"
  })
}

test "an acceptance that races with a withdrawal helps its wording just if it came first" {
  with_cat_accepted(_ => {
    question = refer("ann", red_cats)
    (withdrawn, ruled) = race(("marta", withdraw(red_cat)), ("phone", rule(question, true)))
    expect withdrawn == done
    expect (if error_code(ruled) == 503 { send("phone", rule(question, true)) } else { ruled })
      == done
    saved = stored_rows().first_where(row => row.key.contains(red_cats)) else panic("it's saved")
    came_first = json.parse(saved.value).at("revision").int() == 1
    expected = if came_first { "92 wrong_ending" } else { "80 wrong_word" }
    expect marked("bob", red_cat) == "{expected}, revision 2"

    // Even if it came first, the withdrawal may come before Ann is told.
    late = late_marks("ann")
    expect late == [(question, "100, revision 2")]
      or (came_first and late == [(question, "100, revision 1")])
  })
}

test "when withdrawals race, each wording is withdrawn once" {
  with_cat_accepted(_ => {
    _ = rule_on(red_cats, true)
    other = each(red_cat, red_cats)
    expect race(("marta", withdraw(red_cat)), ("phone", withdraw(other))) == (done, done)
    expected = if other == red_cat {
      "92 wrong_ending, revision 2"
    } else {
      "80 wrong_word, revision 3"
    }

    for wording in [red_cat, other] { expect marked("bob", wording) == expected }
  })
}

test "a withdrawal that races with a revision never puts the old pattern back" {
  with_cat_accepted(_ => {
    (withdrawn, revised) = race(("marta", withdraw(red_cat)), ("phone", revise(with_auto, 1)))
    expect withdrawn == done
    if error_code(revised) == 409 {
      expect_shown("marta", car, 2)
    } else {
      expect result_of(revised) == report(2, 0, 0)
      expect_shown("marta", with_auto, 3)
    }

    revision = if error_code(revised) == 409 { 2 } else { 3 }
    expect marked("bob", red_cat) == "80 wrong_word, revision {revision}"
  })
}

// This runs many times, with a crash, a power failure or a disk fault at each step in turn.
test "whatever fails, a withdrawal is saved whole or not at all, and is safe to repeat" {
  set_time_limit(120s)
  with_cat_accepted(_ => {
    _ = rule_on(red_cats, false)
    blue = refer("ann", blue_auto)
    reply = simulate(() => send("marta", withdraw(red_cat)))
    close("marta")
    connect("again", "marta")
    is_withdrawn = send("again", show("car")).contains(`"revision":2`)
    if reply == done { expect is_withdrawn }
    expect outcomes(send("again", homework([red_cat, red_cats])))
      == if is_withdrawn {
        ["80 wrong_word, revision 2", "80 wrong_word, revision 2"]
      } else {
        ["100, revision 1", "92 wrong_ending, revision 1"]
      }

    expect send("again", withdraw(red_cat)) == done
    expect marked("again", red_cat) == "80 wrong_word, revision 2"
    expect listed("again") == [(blue, "60 wrong_word wrong_word, revision 2")]
  })
}

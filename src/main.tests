// Scenes run the real main on a simulated network, disk and clock. Those here are about starting,
// stopping and connections. The rest are in scenes/, by subject, along with the helpers they share.
import json
import unicode
import server/scenarios {
  checkpoint, close, kill, power_loss, send_sigterm, start, stored_rows, wait, write_bytes,
}
import ./scenes/cars {
  blue_auto, car, red_auto, red_car, red_cat, red_cats, red_vehicle, with_auto, with_car_exercise,
  with_cat, with_three_questions,
}
import ./scenes/client {
  attend, call, connect, define, done, error_code, expect_shown, homework, late_marks, listed, mark,
  marked, open_wordings, outcomes, race, receive, refer, report, respond, result_of, revise, rule,
  rule_on, send, show, sign_in, token_of, withdraw,
}
import ./histories { Action, Exercise, Seen, User, Wording }

with scenarios

// Each user starts out signed in, on a connection that has their name.
pub fn with_server(scenario: fn()) {
  tutors = "TUTORS=marta:{token_of("marta")},pierre:{token_of("pierre")}"
  students = "STUDENTS=ann:{token_of("ann")},bob:{token_of("bob")}"
  scenarios.run(main, settings: ["--listen", "127.0.0.1:8090", tutors, students], () => {
    for user in ["marta", "pierre", "ann", "bob"] { connect(user, user) }
    scenario()
  })
}

test "a line that isn't JSON closes the connection, and later lines aren't run" {
  with_server(() => {
    reply = write_bytes("pierre", "HELLO\n{define("car", "un coche")}\n", 1s)
    expect error_code(reply.bytes().utf8_lossy()) == -32700
    expect reply.is_closed()
    expect send("marta", define("car", "el coche")) == done
  })
}

test "a bad call is refused, and the connection carries on" {
  with_server(() => {
    expect error_code(send("marta", call("dance", json.object()))) == -32601
    expect error_code(send("marta", call("define", json.object()))) == -32602
    expect error_code(send("marta", define("", "un coche"))) == -32602
    expect error_code(send("marta", "7")) == -32600
    expect send("marta", define("car", "un coche")) == done
  })
}

test "a shutdown doesn't wait for an idle client" {
  with_server(() => {
    expect send("marta", define("car", "un coche")) == done
    since = checkpoint()
    send_sigterm()
    expect since.exit_codes() == [0]
    expect checkpoint().at - since.at < 1000
  })
}

test "a first line that doesn't sign in closes the connection" {
  with_server(() => {
    for at, line in [
      sign_in("student", "a guess"),
      sign_in("tutor", token_of("ann")),
      define("car", "un coche"),
    ] {
      reply = write_bytes("stranger-{at}", "{line}\n", 1s)
      expect error_code(reply.bytes().utf8_lossy()) == 401
      expect reply.is_closed()
    }
  })
}

test "a first line may have 4 KiB, and a longer one closes the connection" {
  with_server(() => {
    line = sign_in("student", token_of("ann"))
    expect send("padded", line.pad_end(4_096)) == done
    reply = write_bytes("too-long", "{line.pad_end(5_000)}\n", 1s)
    expect reply.bytes().utf8_lossy().contains(`"code":-32600,"message":"the line is too long"`)
    expect reply.is_closed()
  })
}

test "the server doesn't start if a tutor and a student share a token" {
  with_server(() => {
    kill()
    since = checkpoint()
    start(["STUDENTS=ann:{token_of("ann")},bob:{token_of("pierre")}"])
    expect since.exit_codes() == [2] and since.output().is_empty()
    expect since.was_logged("TUTORS and STUDENTS share a token")
  })
}

test "a connection can't change its user" {
  with_server(() => {
    expect error_code(send("ann", sign_in("student", token_of("bob")))) == 409
  })
}

test "a client that waits for nothing is dropped after five silent minutes" {
  with_server(() => {
    wait(6m)
    expect write_bytes("ann", "", 1s).is_closed()
  })
}

test "a withdrawn wording is marked at once as a rejected one, and stays rejected" {
  with_car_exercise(() => {
    _ = send("marta", attend)
    question = refer("ann", red_cat)
    close("ann")
    expect receive("marta").size == 1 and send("marta", rule(question, true)) == done
    expect send("marta", withdraw("Ayer, compré un GATO rojo.")) == done
    if each(true, false) { expect marked("bob", red_cat) == "80 wrong_word, revision 2" }

    expect send("marta", withdraw(red_cat)) == done
    expect error_code(send("marta", rule(question, true))) == 409
    expect send("marta", rule(question, false)) == done
    expect marked("bob", red_cat, with_nearest: true) == "80 wrong_word, revision 2: {red_car}"
    expect receive("marta").is_empty() and listed("marta").is_empty()

    first = send("bob", mark(red_cat))
    kill()
    start([])
    connect("again", "bob")
    expect send("again", mark(red_cat)) == first
  })
}

test "a withdrawn wording is corrected toward one that was accepted before, but not after" {
  with_car_exercise(() => {
    plural = "ayer compré un vehículos rojo"
    for wording in [red_vehicle, plural] { _ = rule_on(wording, true) }
    expect send("marta", withdraw(plural)) == done
    _ = rule_on("ayer compré un vehiculos rojo", true)
    expect marked("bob", plural, with_nearest: true) == "92 wrong_ending, revision 2: {red_vehicle}"
    expect marked("bob", red_vehicle) == "100, revision 2"
  })
}

test "a wording that was corrected toward a withdrawn one gets a new mark, in a new revision" {
  with_car_exercise(() => {
    plural = "ayer compré un gatos rojo"
    _ = rule_on(red_cat, true)
    is_accepted = each(true, false)
    _ = rule_on(plural, is_accepted)
    if is_accepted { expect send("marta", withdraw(plural)) == done }
    revision = 1 + Int(is_accepted)
    expect marked("bob", plural, with_nearest: true)
      == "92 wrong_ending, revision {revision}: {red_cat}"

    expect send("marta", withdraw(red_cat)) == done
    expect marked("bob", plural, with_nearest: true)
      == "80 wrong_word, revision {revision + 1}: {red_car}"
    expect receive("ann").is_empty()
  })
}

test "a withdrawal leaves other exercises alone" {
  with_car_exercise(() => {
    elsewhere = call("mark", json.object().text("exercise", "other").text("answer", red_cat))
    expect send("marta", define("other", car)) == done
    question = json.parse(send("pierre", elsewhere)).at("result").at("question").text()
    expect send("marta", rule(question, true)) == done
    _ = rule_on(red_cat, true)
    expect send("marta", withdraw(red_cat)) == done
    expect marked("bob", red_cat) == "80 wrong_word, revision 2"
    expect outcomes(send("bob", elsewhere)) == ["100, revision 1"]
  })
}

test "a withdrawal leaves open questions open, with no second callback" {
  with_three_questions((red, unaccented, blue) => {
    expect send("marta", rule(red, true)) == done and late_marks("ann").size == 1
    expect send("marta", withdraw(red_auto)) == done
    expect receive("ann").is_empty() and send("marta", rule(unaccented, true)) == done
    expect late_marks("ann") == [(unaccented, "100, revision 2")]
    expect listed("marta") == [(blue, "60 wrong_word wrong_word, revision 2")]
  })
}

test "a wording with no ruling can't be withdrawn, and withdrawing a rejected one does nothing" {
  with_car_exercise(() => {
    question = refer("ann", red_cat)
    for wording in [red_cat, red_car, "ayer compré un perro rojo", ""] {
      expect error_code(send("marta", withdraw(wording))) == 409
    }

    expect open_wordings("marta") == [red_cat]
    expect send("marta", rule(question, false)) == done
    expect send("marta", withdraw(red_cat)) == done
    expect_shown("marta", car, 1)

    _ = refer("bob", red_auto)
    _ = send("marta", revise(with_auto, 1))
    expect error_code(send("marta", withdraw(red_auto))) == 409
    expect_shown("marta", with_auto, 2)
  })
}

test "a withdrawal is refused if it's someone else's, or over an answer's limits" {
  with_car_exercise(() => {
    _ = rule_on(red_cat, true)
    for user in ["ann", "pierre"] {
      for wording in [red_cat, red_car] { expect error_code(send(user, withdraw(wording))) == 403 }
    }

    expect error_code(send("marta", withdraw(red_cat, "bus"))) == 404
    for long in ["a ".repeat(65), "a".repeat(101), red_cat + " ".repeat(32_000)] {
      expect error_code(send("marta", withdraw(long))) == -32602
    }

    expect marked("bob", red_cat) == "100, revision 1"
  })
}

test "a withdrawn wording has full marks just while the pattern allows it" {
  with_car_exercise(() => {
    _ = rule_on(red_cat, true)
    expect send("marta", withdraw(red_cat)) == done
    expect_shown("marta", car, 2)
    expect error_code(send("marta", revise(with_cat, 1))) == 409
    expect result_of(send("marta", revise(with_cat, 2))) == report(3, 0, 0, [red_cat])
    expect marked("bob", red_cat) == "100, revision 3"
    expect result_of(send("marta", revise(car, 3))) == report(4, 0, 0)
    expect marked("bob", red_cat) == "80 wrong_word, revision 4"
  })
}

test "an acceptance can be withdrawn while the pattern allows its wording" {
  with_car_exercise(() => {
    _ = rule_on(red_cat, true)
    _ = send("marta", revise(with_cat, 1))
    expect send("marta", withdraw(red_cat)) == done
    expect marked("bob", red_cat) == "100, revision 3"
    expect result_of(send("marta", revise(with_cat, 3))) == report(3, 0, 0, [red_cat])
    _ = send("marta", revise(car, 3))
    expect marked("bob", red_cat) == "80 wrong_word, revision 4"
  })
}

// Marta has accepted `red_cat`, and has a second connection. This passes on the question's id.
fn with_cat_accepted(scenario: fn(Text)) {
  with_car_exercise(() => {
    connect("phone", "marta")
    scenario(rule_on(red_cat, true))
  })
}

test "an answer that arrives during a withdrawal is wholly before it or after it, or gets 503" {
  with_cat_accepted(_ => {
    (withdrawn, reply) = race(("marta", withdraw(red_cat)), ("bob", mark(red_cat)))
    expect withdrawn == done
    expect outcomes(reply) is ["100, revision 1" | "80 wrong_word, revision 2" | "503"]
    expect marked("bob", red_cat) == "80 wrong_word, revision 2"
  })
}

test "a rejection that races with a withdrawal is never left leading to the withdrawn wording" {
  with_cat_accepted(_ => {
    question = refer("ann", red_cats)
    (withdrawn, ruled) = race(("marta", withdraw(red_cat)), ("phone", rule(question, false)))
    expect withdrawn == done
    expect (if error_code(ruled) == 503 { send("phone", rule(question, false)) } else { ruled })
      == done
    expect marked("bob", red_cats, with_nearest: true) == "80 wrong_word, revision 2: {red_car}"
    [(_, late)] = late_marks("ann") else panic("expected one late mark")
    expect late is "92 wrong_ending, revision 1" | "80 wrong_word, revision 2"
  })
}

test "an acceptance that races with a withdrawal helps its wording just if it came first" {
  with_cat_accepted(_ => {
    question = refer("ann", red_cats)
    (withdrawn, ruled) = race(("marta", withdraw(red_cat)), ("phone", rule(question, true)))
    expect withdrawn == done
    expect (if error_code(ruled) == 503 { send("phone", rule(question, true)) } else { ruled })
      == done
    saved = stored_rows().first_where(row => row.key.contains(red_cats)) else panic("it's saved")
    came_first = json.parse(saved.value).at("revision").int() == 1
    expected = if came_first { "92 wrong_ending" } else { "80 wrong_word" }
    expect marked("bob", red_cat) == "{expected}, revision 2"

    // Even if it came first, the withdrawal may come before Ann is told.
    late = late_marks("ann")
    expect late == [(question, "100, revision 2")]
      or (came_first and late == [(question, "100, revision 1")])
  })
}

test "when withdrawals race, each wording is withdrawn once" {
  with_cat_accepted(_ => {
    _ = rule_on(red_cats, true)
    other = each(red_cat, red_cats)
    expect race(("marta", withdraw(red_cat)), ("phone", withdraw(other))) == (done, done)
    expected = if other == red_cat {
      "92 wrong_ending, revision 2"
    } else {
      "80 wrong_word, revision 3"
    }

    for wording in [red_cat, other] { expect marked("bob", wording) == expected }
  })
}

test "a withdrawal that races with a revision never puts the old pattern back" {
  with_cat_accepted(_ => {
    (withdrawn, revised) = race(("marta", withdraw(red_cat)), ("phone", revise(with_auto, 1)))
    expect withdrawn == done
    if error_code(revised) == 409 {
      expect_shown("marta", car, 2)
    } else {
      expect result_of(revised) == report(2, 0, 0)
      expect_shown("marta", with_auto, 3)
    }

    revision = if error_code(revised) == 409 { 2 } else { 3 }
    expect marked("bob", red_cat) == "80 wrong_word, revision {revision}"
  })
}

// This runs many times, with a crash, a power failure or a disk fault at each step in turn.
test "whatever fails, a withdrawal is saved whole or not at all, and is safe to repeat" {
  set_time_limit(120s)
  with_cat_accepted(_ => {
    _ = rule_on(red_cats, false)
    blue = refer("ann", blue_auto)
    reply = simulate(() => send("marta", withdraw(red_cat)))
    close("marta")
    connect("again", "marta")
    is_withdrawn = send("again", show("car")).contains(`"revision":2`)
    if reply == done { expect is_withdrawn }
    expect outcomes(send("again", homework([red_cat, red_cats])))
      == if is_withdrawn {
        ["80 wrong_word, revision 2", "80 wrong_word, revision 2"]
      } else {
        ["100, revision 1", "92 wrong_ending, revision 1"]
      }

    expect send("again", withdraw(red_cat)) == done
    expect marked("again", red_cat) == "80 wrong_word, revision 2"
    expect listed("again") == [(blue, "60 wrong_word wrong_word, revision 2")]
  })
}

// Returns what was seen after each action, with an alias in place of each question's id.
fn play(history: [Action]) -> List<Seen> {
  var ids = Map<Text, Text>(), seen = List<Seen>()
  with_server(() => {
    for exercise in Exercise.all {
      expect send(exercise.tutor.name, define(exercise.name, exercise.solution().text())) == done
    }

    for action in history { seen.push(observe(action, edit ids)) }
  })

  seen
}

// `ids` has the first id that was given for each wording, under its alias.
fn observe(action: Action, edit ids: Map<Text, Text>) -> Seen {
  var seen = Seen { reply: "", news: User.all.map(_ => List<Text>()) }
  if perform(action, ids) is some((user, request)) {
    for line in send(user.name, request).lines() {
      message = json.parse(line)
      if action is :answer(_, wording, _)
          and message.at("result").at("question").as_text() is some(id) {
        _ = ids.get_or_insert(wording.alias(), id)
      }

      if message.at("method").as_text() is some(method) and method != "response_refused" {
        seen.news[Int(user)].push(with_aliases(line, ids))
      } else {
        seen.reply.add(with_aliases(line, ids))
      }
    }
  }

  for user in User.all {
    for line in receive(user.name) { seen.news[Int(user)].push(with_aliases(line, ids)) }
  }

  seen
}

fn with_aliases(line: Str, ids: Map<Text, Text>) -> Text {
  var text: Text = line
  for alias, id in ids { text = text.replace(id, alias) }
  text
}

// Returns the line to send and its sender, or else carries out an action that has no line.
fn perform(action: Action, ids: Map<Text, Text>) -> (User, Text)? {
  match action {
    :answer(user, wording, is_shouted) => {
      answer = typed(wording, is_shouted)
      (
        user,
        call("mark", json.object().text("exercise", wording.exercise.name).text("answer", answer)),
      )
    }
    :rule(user, wording, accept) => (user, rule(id_of(wording, ids), accept))
    :respond(user, wording, accept) =>
      (user, respond(id_of(wording, ids), "result", "\{\"accept\":{accept}}"))
    :withdraw(user, wording, is_shouted) =>
      (user, withdraw(typed(wording, is_shouted), wording.exercise.name))
    :revise(user, revision) => {
      shown = json.parse(send(revision.exercise.tutor.name, show(revision.exercise.name)))
      replaces = shown.at("result").at("revision").int() - Int(revision.is_stale)
      pattern = revision.sentences.map(sentence => sentence.text()).join("|")
      (user, revise(pattern, replaces, revision.preview, revision.exercise.name))
    }
    :attend(user) => (user, attend)
    :list(user, after) => {
      cursor = if after is some(wording) { ids.get(wording.alias()) else "" } else { "" }
      (user, call("questions", json.object().text("after", cursor)))
    }
    :reconnect(user) => {
      reconnect(user)
      none
    }
    :restart(stop) => {
      match stop {
        :shutdown => send_sigterm()
        :crash => kill()
        :power_failure => power_loss()
      }

      start([])
      for user in User.all { reconnect(user) }
      none
    }
  }
}

fn typed(wording: Wording, is_shouted: Bool) -> Text {
  plain = wording.sentence.text()
  if is_shouted { "¡{unicode.upper(plain)}!" } else { plain }
}

// A wording that has no question gets an id that nothing has.
fn id_of(wording: Wording, ids: Map<Text, Text>) -> Text {
  ids.get(wording.alias()) else wording.alias()
}

fn reconnect(user: User) {
  close(user.name)
  connect(user.name, user.name)
}

test "in any history of answers, rulings, revisions and restarts, the server agrees with a plain model" (
  seed: u64,
) {
  set_time_limit(120s)
  history = histories.any_history(seed)
  histories.expect_model_agrees(history, play(history))
}

fn seen_by_pierre(history: [Action]) -> List<Text> {
  var lines = List<Text>()
  for at, seen in play(history) {
    if history[at].user() == :pierre { lines.push(seen.reply) }
    lines.extend(seen.news[Int(User.pierre)])
  }

  lines
}

// He also tries to rule on them by their real ids. But he sends no answers to her exercises, since
// those share their questions and marks with everyone's, and he doesn't page from her ids.
test "nothing that Pierre is sent depends on Marta's questions" (seed: u64) {
  set_time_limit(120s)
  with_hers = histories.any_history(seed).filter(action => {
    action.user() != :pierre
      or action.wording()?.exercise.tutor != :marta
      or action is :rule(_, _, _) | :respond(_, _, _) | :withdraw(_, _, _)
  })

  without_hers = with_hers.filter(
    action => action.user() == :pierre or action.wording()?.exercise.tutor != :marta
  )
  expect seen_by_pierre(with_hers) == seen_by_pierre(without_hers)
}

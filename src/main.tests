// Scenes run the real main on a simulated network, disk and clock. Those here are about starting,
// stopping and connections. The rest are in scenes/, by subject, along with the helpers they share.
import json
import unicode
import server/scenarios {
  checkpoint, close, kill, power_loss, send_sigterm, start, wait, write_bytes,
}
import ./scenes/client {
  attend, call, connect, define, done, error_code, receive, respond, revise, rule, send, show,
  sign_in, token_of, withdraw,
}
import ./histories { Action, Exercise, Seen, User, Wording }

with scenarios

// Each user starts out signed in, on a connection that has their name.
pub fn with_server(scenario: fn()) {
  tutors = "TUTORS=marta:{token_of("marta")},pierre:{token_of("pierre")}"
  students = "STUDENTS=ann:{token_of("ann")},bob:{token_of("bob")}"
  scenarios.run(main, settings: ["--listen", "127.0.0.1:8090", tutors, students], () => {
    for user in ["marta", "pierre", "ann", "bob"] { connect(user, user) }
    scenario()
  })
}

test "a line that isn't JSON closes the connection, and later lines aren't run" {
  with_server(() => {
    reply = write_bytes("pierre", "HELLO\n{define("car", "un coche")}\n", 1s)
    expect error_code(reply.bytes().utf8_lossy()) == -32700
    expect reply.is_closed()
    expect send("marta", define("car", "el coche")) == done
  })
}

test "a bad call is refused, and the connection carries on" {
  with_server(() => {
    expect error_code(send("marta", call("dance", json.object()))) == -32601
    expect error_code(send("marta", call("define", json.object()))) == -32602
    expect error_code(send("marta", define("", "un coche"))) == -32602
    expect error_code(send("marta", "7")) == -32600
    expect send("marta", define("car", "un coche")) == done
  })
}

test "a shutdown doesn't wait for an idle client" {
  with_server(() => {
    expect send("marta", define("car", "un coche")) == done
    since = checkpoint()
    send_sigterm()
    expect since.exit_codes() == [0]
    expect checkpoint().at - since.at < 1000
  })
}

test "a first line that doesn't sign in closes the connection" {
  with_server(() => {
    for at, line in [
      sign_in("student", "a guess"),
      sign_in("tutor", token_of("ann")),
      define("car", "un coche"),
    ] {
      reply = write_bytes("stranger-{at}", "{line}\n", 1s)
      expect error_code(reply.bytes().utf8_lossy()) == 401
      expect reply.is_closed()
    }
  })
}

test "a first line may have 4 KiB, and a longer one closes the connection" {
  with_server(() => {
    line = sign_in("student", token_of("ann"))
    expect send("padded", line.pad_end(4_096)) == done
    reply = write_bytes("too-long", "{line.pad_end(5_000)}\n", 1s)
    expect reply.bytes().utf8_lossy().contains(`"code":-32600,"message":"the line is too long"`)
    expect reply.is_closed()
  })
}

test "the server doesn't start if a tutor and a student share a token" {
  with_server(() => {
    kill()
    since = checkpoint()
    start(["STUDENTS=ann:{token_of("ann")},bob:{token_of("pierre")}"])
    expect since.exit_codes() == [2] and since.output().is_empty()
    expect since.was_logged("TUTORS and STUDENTS share a token")
  })
}

test "a connection can't change its user" {
  with_server(() => {
    expect error_code(send("ann", sign_in("student", token_of("bob")))) == 409
  })
}

test "a client that waits for nothing is dropped after five silent minutes" {
  with_server(() => {
    wait(6m)
    expect write_bytes("ann", "", 1s).is_closed()
  })
}

// Returns what was seen after each action, with an alias in place of each question's id.
fn play(history: [Action]) -> List<Seen> {
  var ids = Map<Text, Text>(), seen = List<Seen>()
  with_server(() => {
    for exercise in Exercise.all {
      expect send(exercise.tutor.name, define(exercise.name, exercise.solution().text())) == done
    }

    for action in history { seen.push(observe(action, edit ids)) }
  })

  seen
}

// `ids` has the first id that was given for each wording, under its alias.
fn observe(action: Action, edit ids: Map<Text, Text>) -> Seen {
  var seen = Seen { reply: "", news: User.all.map(_ => List<Text>()) }
  if perform(action, ids) is some((user, request)) {
    for line in send(user.name, request).lines() {
      message = json.parse(line)
      if action is :answer(_, wording, _)
          and message.at("result").at("question").as_text() is some(id) {
        _ = ids.get_or_insert(wording.alias(), id)
      }

      if message.at("method").as_text() is some(method) and method != "response_refused" {
        seen.news[Int(user)].push(with_aliases(line, ids))
      } else {
        seen.reply.add(with_aliases(line, ids))
      }
    }
  }

  for user in User.all {
    for line in receive(user.name) { seen.news[Int(user)].push(with_aliases(line, ids)) }
  }

  seen
}

fn with_aliases(line: Str, ids: Map<Text, Text>) -> Text {
  var text: Text = line
  for alias, id in ids { text = text.replace(id, alias) }
  text
}

// Returns the line to send and its sender, or else carries out an action that has no line.
fn perform(action: Action, ids: Map<Text, Text>) -> (User, Text)? {
  match action {
    :answer(user, wording, is_shouted) => {
      answer = typed(wording, is_shouted)
      (
        user,
        call("mark", json.object().text("exercise", wording.exercise.name).text("answer", answer)),
      )
    }
    :rule(user, wording, accept) => (user, rule(id_of(wording, ids), accept))
    :respond(user, wording, accept) =>
      (user, respond(id_of(wording, ids), "result", "\{\"accept\":{accept}}"))
    :withdraw(user, wording, is_shouted) =>
      (user, withdraw(typed(wording, is_shouted), wording.exercise.name))
    :revise(user, revision) => {
      shown = json.parse(send(revision.exercise.tutor.name, show(revision.exercise.name)))
      replaces = shown.at("result").at("revision").int() - Int(revision.is_stale)
      pattern = revision.sentences.map(sentence => sentence.text()).join("|")
      (user, revise(pattern, replaces, revision.preview, revision.exercise.name))
    }
    :attend(user) => (user, attend)
    :list(user, after) => {
      cursor = if after is some(wording) { ids.get(wording.alias()) else "" } else { "" }
      (user, call("questions", json.object().text("after", cursor)))
    }
    :reconnect(user) => {
      reconnect(user)
      none
    }
    :restart(stop) => {
      match stop {
        :shutdown => send_sigterm()
        :crash => kill()
        :power_failure => power_loss()
      }

      start([])
      for user in User.all { reconnect(user) }
      none
    }
  }
}

fn typed(wording: Wording, is_shouted: Bool) -> Text {
  plain = wording.sentence.text()
  if is_shouted { "¡{unicode.upper(plain)}!" } else { plain }
}

// A wording that has no question gets an id that nothing has.
fn id_of(wording: Wording, ids: Map<Text, Text>) -> Text {
  ids.get(wording.alias()) else wording.alias()
}

fn reconnect(user: User) {
  close(user.name)
  connect(user.name, user.name)
}

test "in any history of answers, rulings, revisions and restarts, the server agrees with a plain model" (
  seed: u64,
) {
  set_time_limit(120s)
  history = histories.any_history(seed)
  histories.expect_model_agrees(history, play(history))
}

fn seen_by_pierre(history: [Action]) -> List<Text> {
  var lines = List<Text>()
  for at, seen in play(history) {
    if history[at].user() == :pierre { lines.push(seen.reply) }
    lines.extend(seen.news[Int(User.pierre)])
  }

  lines
}

// He also tries to rule on them by their real ids. But he sends no answers to her exercises, since
// those share their questions and marks with everyone's, and he doesn't page from her ids.
test "nothing that Pierre is sent depends on Marta's questions" (seed: u64) {
  set_time_limit(120s)
  with_hers = histories.any_history(seed).filter(action => {
    action.user() != :pierre
      or action.wording()?.exercise.tutor != :marta
      or action is :rule(_, _, _) | :respond(_, _, _) | :withdraw(_, _, _)
  })

  without_hers = with_hers.filter(
    action => action.user() == :pierre or action.wording()?.exercise.tutor != :marta
  )
  expect seen_by_pierre(with_hers) == seen_by_pierre(without_hers)
}

// Plays drawn histories on the server. model.tests draws them, and says what should be seen.
import json
import unicode
import server/scenarios { close, kill, power_loss, send_sigterm, start }
import /src/main { with_server }
import ./client {
  attend, call, connect, define, done, receive, respond, revise, rule, send, show, withdraw,
}
import ./model { Action, Exercise, Seen, User, Wording }

with scenarios

fn typed(wording: Wording, is_shouted: Bool) -> Text {
  plain = wording.sentence.text()
  if is_shouted { "¡{unicode.upper(plain)}!" } else { plain }
}

// A wording that has no question gets an id that nothing has.
fn id_of(wording: Wording, ids: Map<Text, Text>) -> Text {
  ids.get(wording.alias()) else wording.alias()
}

fn reconnect(user: User) {
  close(user.name)
  connect(user.name, user.name)
}

// Returns the line to send and its sender, or else carries out an action that has no line.
fn perform(action: Action, ids: Map<Text, Text>) -> (User, Text)? {
  match action {
    :answer(user, wording, is_shouted) => {
      answer = typed(wording, is_shouted)
      (
        user,
        call("mark", json.object().text("exercise", wording.exercise.name).text("answer", answer)),
      )
    }
    :rule(user, wording, accept) => (user, rule(id_of(wording, ids), accept))
    :respond(user, wording, accept) =>
      (user, respond(id_of(wording, ids), "result", "\{\"accept\":{accept}}"))
    :withdraw(user, wording, is_shouted) =>
      (user, withdraw(typed(wording, is_shouted), wording.exercise.name))
    :revise(user, revision) => {
      shown = json.parse(send(revision.exercise.tutor.name, show(revision.exercise.name)))
      replaces = shown.at("result").at("revision").int() - Int(revision.is_stale)
      pattern = revision.sentences.map(sentence => sentence.text()).join("|")
      (user, revise(pattern, replaces, revision.preview, revision.exercise.name))
    }
    :attend(user) => (user, attend)
    :list(user, after) => {
      cursor = if after is some(wording) { ids.get(wording.alias()) else "" } else { "" }
      (user, call("questions", json.object().text("after", cursor)))
    }
    :reconnect(user) => {
      reconnect(user)
      none
    }
    :restart(stop) => {
      match stop {
        :shutdown => send_sigterm()
        :crash => kill()
        :power_failure => power_loss()
      }

      start([])
      for user in User.all { reconnect(user) }
      none
    }
  }
}

fn with_aliases(line: Str, ids: Map<Text, Text>) -> Text {
  var text: Text = line
  for alias, id in ids { text = text.replace(id, alias) }
  text
}

// `ids` has the first id that was given for each wording, under its alias.
fn observe(action: Action, edit ids: Map<Text, Text>) -> Seen {
  var seen = Seen { reply: "", news: User.all.map(_ => List<Text>()) }
  if perform(action, ids) is some((user, request)) {
    for line in send(user.name, request).lines() {
      message = json.parse(line)
      if action is :answer(_, wording, _)
          and message.at("result").at("question").as_text() is some(id) {
        _ = ids.get_or_insert(wording.alias(), id)
      }

      if message.at("method").as_text() is some(method) and method != "response_refused" {
        seen.news[Int(user)].push(with_aliases(line, ids))
      } else {
        seen.reply.add(with_aliases(line, ids))
      }
    }
  }

  for user in User.all {
    for line in receive(user.name) { seen.news[Int(user)].push(with_aliases(line, ids)) }
  }

  seen
}

// Returns what was seen after each action, with an alias in place of each question's id.
fn play(history: [Action]) -> List<Seen> {
  var ids = Map<Text, Text>(), seen = List<Seen>()
  with_server(() => {
    for exercise in Exercise.all {
      expect send(exercise.tutor.name, define(exercise.name, exercise.solution().text())) == done
    }

    for action in history { seen.push(observe(action, edit ids)) }
  })

  seen
}

test "in any history of answers, rulings, revisions and restarts, the server agrees with a plain model" (
  seed: u64,
) {
  set_time_limit(120s)
  history = model.any_history(seed)
  model.expect_model_agrees(history, play(history))
}

fn seen_by_pierre(history: [Action]) -> List<Text> {
  var lines = List<Text>()
  for at, seen in play(history) {
    if history[at].user() == :pierre { lines.push(seen.reply) }
    lines.extend(seen.news[Int(User.pierre)])
  }

  lines
}

// He also tries to rule on them by their real ids. But he sends no answers to her exercises, since
// those share their questions and marks with everyone's, and he doesn't page from her ids.
test "nothing that Pierre is sent depends on Marta's questions" (seed: u64) {
  set_time_limit(120s)
  with_hers = model.any_history(seed).filter(action => {
    action.user() != :pierre
      or action.wording()?.exercise.tutor != :marta
      or action is :rule(_, _, _) | :respond(_, _, _) | :withdraw(_, _, _)
  })

  without_hers = with_hers.filter(
    action => action.user() == :pierre or action.wording()?.exercise.tutor != :marta
  )
  expect seen_by_pierre(with_hers) == seen_by_pierre(without_hers)
}

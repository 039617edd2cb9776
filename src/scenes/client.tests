// What the scenes say to the server, and how they read what it says.
import json
import tasks
import server/scenarios { write_bytes }

// ## Lines to send

pub fn token_of(user: Str) -> Text { "the-secret-token-of-{user}" }

pub fn call(method: Str, take params: json.Writer) -> Text {
  json.object()
    .text("jsonrpc", "2.0")
    .int("id", 1)
    .text("method", method)
    .object("params", params)
    .finish()
}

pub fn sign_in(role: Str, token: Str) -> Text {
  call("sign_in", json.object().text("role", role).text("token", token))
}

pub fn define(exercise: Str, pattern: Str) -> Text {
  call("define", json.object().text("exercise", exercise).text("pattern", pattern))
}

pub fn show(exercise: Str) -> Text { call("show", json.object().text("exercise", exercise)) }

pub fn revise(pattern: Str, revision: Int, preview: Bool = false, exercise: Str = "car") -> Text {
  params =
    json.object().text("exercise", exercise).text("pattern", pattern).int("revision", revision)
  call("revise", if preview { params.bool("preview", true) } else { params })
}

pub fn mark(answer: Str) -> Text {
  call("mark", json.object().text("exercise", "car").text("answer", answer))
}

pub fn homework(answers: [Str]) -> Text { json.raw_list(answers.map(answer => mark(answer))) }

pub const attend = `{"jsonrpc":"2.0","id":1,"method":"attend"}`

pub fn rule(question: Str, accept: Bool) -> Text {
  call("rule", json.object().text("question", question).bool("accept", accept))
}

pub fn respond(question: Str, member: Str, value: Str) -> Text {
  json.object().text("jsonrpc", "2.0").text("id", question).raw(member, value).finish()
}

pub fn withdraw(wording: Str, exercise: Str = "car") -> Text {
  call("withdraw", json.object().text("exercise", exercise).text("wording", wording))
}

// ## Reading replies

pub const done = `{"jsonrpc":"2.0","id":1,"result":true}`

pub fn error_code(reply: Str) -> Int? { json.parse(reply).at("error").at("code").as_int() }

pub fn result_of(reply: Str) -> Text { json.parse(reply).at("result").json() }

pub fn report(revision: Int, settled: Int, open: Int, overruled: [Text] = []) -> Text {
  json.object()
    .int("revision", revision)
    .int("settled", settled)
    .int("open", open)
    .raw("overruled", json.raw_list(overruled.map(wording => json.quote(wording))))
    .finish()
}

pub fn callback_count(lines: Str) -> Int { lines.count(`"method":"review"`) }

// How the tests read a mark, as in "76 missing_accent wrong_word, revision 2". A + joins the labels
// of one correction, and `with_nearest` adds a colon and the sentence that the corrections give.
pub fn summary(given: json.Node, with_nearest: Bool = false) -> Text {
  var text = "{given.at("score").int()}"
  for correction in given.at("corrections").items() {
    text += " " + correction.at("labels").items().map(label => label.text()).join("+")
  }

  text += ", revision {given.at("revision").int()}"
  if with_nearest {
    text += ": " + given.at("nearest").items().map(word => word.text()).join(" ")
  }

  text
}

// What each `mark` call in a reply got: its mark's summary, "waiting" or its error's code.
pub fn outcomes(reply: Str) -> List<Text> {
  batch = json.parse(if reply.starts_with("[") { reply } else { "[{reply}]" })
  batch.root().items().map(response => {
    if response.at("error").at("code").as_int() is some(code) { return "{code}" }
    result = response.at("result")
    if result.at("status").text() == "waiting" { "waiting" } else { summary(result) }
  })
}

pub fn question_and_mark(params: json.Node) -> (Text, Text) {
  (params.at("question").text(), summary(params.at("mark")))
}

// ## Talking to the server

// Sends a line on the named connection, which stays open, and returns what comes back.
pub fn send(connection: Str, line: Str) -> Text {
  write_bytes(connection, "{line}\n", 10s).bytes().utf8_lossy().trim_end()
}

// Returns the messages that have arrived unasked.
pub fn receive(connection: Str) -> List<Text> {
  write_bytes(connection, "", 1s).bytes().utf8_lossy().lines().map(line => "{line}")
}

pub fn connect(connection: Str, user: Str) {
  role = if user is "marta" | "pierre" { "tutor" } else { "student" }
  expect send(connection, sign_in(role, token_of(user))) == done
}

// Runs each user's line at once, in many orders.
pub fn race(first: (Str, Str), second: (Str, Str)) -> (Text, Text) {
  simulate(only: [], () => tasks.all(() => send(first.0, first.1), () => send(second.0, second.1)))
}

// Sends an answer that doesn't wait, and returns its mark's summary.
pub fn marked(connection: Str, answer: Str, with_nearest: Bool = false) -> Text {
  summary(json.parse(send(connection, mark(answer))).at("result"), with_nearest)
}

// Sends an answer that has to wait, and returns its question's id.
pub fn refer(connection: Str, answer: Str) -> Text {
  json.parse(send(connection, mark(answer))).at("result").at("question").text()
}

// The same for a batch of answers.
pub fn refer_all(connection: Str, answers: [Text]) -> List<Text> {
  waiting = json.parse(send(connection, json.raw_list(answers.map(answer => mark(answer)))))
  waiting.root().items().map(response => response.at("result").at("question").text())
}

pub fn late_marks(connection: Str) -> List<(Text, Text)> {
  receive(connection).map(line => {
    message = json.parse(line)
    expect message.at("method").text() == "marked"
    question_and_mark(message.at("params"))
  })
}

// Ann sends the answer, Marta rules on it, and Ann gets her mark. Returns the question's id.
pub fn rule_on(answer: Str, accept: Bool) -> Text {
  question = refer("ann", answer)
  expect send("marta", rule(question, accept)) == done
  expect late_marks("ann").size == 1
  question
}

// Each open question's id, and its mark's summary.
pub fn listed(connection: Str) -> List<(Text, Text)> {
  reply = json.parse(send(connection, call("questions", json.object())))
  reply.at("result").items().map(review => question_and_mark(review))
}

pub fn open_wordings(connection: Str, after: Str? = none) -> List<Text> {
  params = if after is some(id) { json.object().text("after", id) } else { json.object() }
  reply = json.parse(send(connection, call("questions", params)))
  reply.at("result").items().map(review => review.at("wording").text())
}

pub fn expect_shown(connection: Str, pattern: Str, revision: Int) {
  expect result_of(send(connection, show("car")))
    == json.object().text("prompt", "").text("pattern", pattern).int("revision", revision).finish()
}

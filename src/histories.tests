// Random histories of answers, rulings and restarts, and a plain model of what everyone is then
// sent. The model follows README.md and NOTES.md, and uses none of the server's code.
import json
import random { Rng }

pub table User | is_tutor: Bool {
  marta        | true
  pierre       | true
  ann          | false
  bob          | false
}

pub table Exercise | tutor: User | noun: Str {
  car              | :marta      | "coche"
  train            | :marta      | "tren"
  other_car        | :pierre     | "coche"
}

// There are only a few sentences, so they often repeat, or are an accent or an ending apart.
pub data Sentence { has_accent: Bool, has_right_ending: Bool, noun: Text }

pub fn Sentence.text(self) -> Text {
  verb = if @has_accent { "compré" } else { "compre" }
  article = if @has_right_ending { "un" } else { "una" }
  "ayer {verb} {article} {@noun}"
}

fn Sentence.score_against(self, right: Sentence) -> Int {
  100
    - (if @has_accent == right.has_accent { 0 } else { 5 })
    - (if @has_right_ending == right.has_right_ending { 0 } else { 10 })
    - (if @noun == right.noun { 0 } else { 25 })
}

// The one sentence that the exercise's pattern allows.
pub fn Exercise.solution(self) -> Sentence {
  Sentence { has_accent: true, has_right_ending: true, noun: @noun }
}

pub data Wording { exercise: Exercise, sentence: Sentence }

// This stands for the id of the wording's question, which is random.
pub fn Wording.alias(self) -> Text { "<{@exercise.name}: {@sentence.text()}>" }

pub type Stop = shutdown | crash | power_failure

pub type Action =
  | answer(user: User, wording: Wording, is_shouted: Bool)
  | rule(user: User, wording: Wording, accept: Bool)
  | respond(user: User, wording: Wording, accept: Bool)
  | attend(User)
  | list(user: User, after: Wording?)
  | reconnect(User)
  | restart(Stop)

pub fn Action.user(self) -> User? {
  match self {
    :answer(user, _, _) | :rule(user, _, _) | :respond(user, _, _) => user
    :attend(user) | :list(user, _) | :reconnect(user) => user
    :restart(_) => none
  }
}

pub fn Action.wording(self) -> Wording? {
  match self {
    :answer(_, wording, _) | :rule(_, wording, _) | :respond(_, wording, _) => wording
    :list(_, after) => after
    :attend(_) | :reconnect(_) | :restart(_) => none
  }
}

// The response to an action, and the other lines that each user then received.
pub data Seen { reply: Text, news: List<List<Text>> }

// ## Drawing a history

fn any_of<T: Copy>(edit rng: Rng, choices: [T]) -> T { choices[rng.below(choices.size)] }

fn any_wording(edit rng: Rng) -> Wording {
  sentence = Sentence {
    has_accent: rng.below(2) == 0,
    has_right_ending: rng.below(2) == 0,
    noun: if rng.below(4) == 0 { "coche" } else { "auto" },
  }

  Wording { exercise: any_of(edit rng, Exercise.all), sentence }
}

pub fn any_history(seed: u64) -> List<Action> {
  var rng = random.new(seed), history = List<Action>()
  var earlier: List<Wording> = [any_wording(edit rng)]
  for _ in 0..50 {
    anyone = any_of(edit rng, User.all)
    wording = any_of(edit rng, earlier)
    usually_its_tutor = if rng.below(4) == 0 { anyone } else { wording.exercise.tutor }
    coin = rng.below(2) == 0
    history.push(match rng.below(20) {
      0..=4 => {
        fresh = any_wording(edit rng)
        earlier.push(fresh)
        :answer(anyone, fresh, coin)
      }
      5..=8 => :answer(anyone, wording, coin)
      9..=11 => :rule(usually_its_tutor, wording, coin)
      12..=13 => :respond(usually_its_tutor, wording, coin)
      14..=15 => :attend(usually_its_tutor)
      16..=17 => :list(usually_its_tutor, if coin { wording } else { none })
      18 => :reconnect(anyone)
      else => :restart(any_of(edit rng, Stop.all))
    })
  }

  history
}

// ## The model

// Once there's a ruling, `allowed` has the sentences that were allowed when it was made.
data Question { wording: Wording, was_asked: Bool = false, allowed: List<Sentence>? = none }

fn Question.is_accepted(self) -> Bool {
  @allowed is some(allowed) and allowed.has(@wording.sentence)
}

type Model {
  questions: List<Question> = [],
  attending: List<User> = [],
  waiting: List<(User, Wording)> = [],
  first_marks: Map<Text, List<Text>> = Map(),
}

pub fn expect_model_agrees(history: [Action], seen: [Seen]) {
  expect seen.size == history.size
  var model = Model {}
  for at, action in history {
    model.follow(action, seen[at].reply)
    for user in User.all { model.expect_news(user, seen[at].news[Int(user)]) }
  }
}

fn Model.follow(edit self, action: Action, line: Str) {
  document = json.parse(if line.is_empty() { "null" } else { line })
  reply = document.root()
  match action {
    :answer(user, wording, _) => @answer(user, wording, reply.at("result"))
    :rule(user, wording, accept) => {
      refusal = @rule(user, wording, accept)
      expect error_code(reply) == refusal
      if refusal is none { expect reply.at("result").json() == "true" }
    }
    :respond(user, wording, accept) => {
      refusal = @rule(user, wording, accept)
      expect error_code(reply.at("params")) == refusal
    }
    :attend(user) | :list(user, _) if not user.is_tutor => expect error_code(reply) == 403
    :attend(tutor) => {
      expect reply.at("result").at("unanswered").int()
        == @questions.count(each => each.is_open_for(tutor) and each.was_asked)
      @attending.push(tutor)
    }
    :list(tutor, after) => {
      start = (@questions.find_where(each => each.wording == after) else -1) + 1
      expect reply.at("result").items().map(review => review.at("question").text())
        == @questions[start..]
          .filter(each => each.is_open_for(tutor))
          .map(each => each.wording.alias())
    }
    :reconnect(user) => {
      @attending.retain(each => each != user)
      @waiting.retain(each => each.0 != user)
    }
    :restart(_) => {
      @attending.clear()
      @waiting.clear()
    }
  }
}

fn error_code(reply: json.Node) -> Int? { reply.at("error").at("code").as_int() }

fn Question.is_open_for(self, tutor: User) -> Bool {
  @allowed is none and @wording.exercise.tutor == tutor
}

fn Model.answer(edit self, user: User, wording: Wording, response: json.Node) {
  if wording.sentence.noun == wording.exercise.noun {
    return @expect_mark(response, wording, [wording.exercise.solution()])
  }

  if @ruling_on(wording) is some(allowed) { return @expect_mark(response, wording, allowed) }
  expect response.json()
    == json.object().text("status", "waiting").text("question", wording.alias()).finish()
  if not @questions.any(each => each.wording == wording) { @questions.push(Question { wording }) }
  @waiting.push_unique((user, wording))
}

fn Model.ruling_on(self, wording: Wording) -> List<Sentence>? {
  (try @questions.first_where(each => each.wording == wording)).allowed
}

// Returns the error's code if the ruling is refused.
fn Model.rule(edit self, user: User, wording: Wording, accept: Bool) -> Int? {
  if not user.is_tutor { return 403 }
  if user != wording.exercise.tutor { return 404 }
  at = @questions.find_where(each => each.wording == wording) else return 404
  if @questions[at].allowed is not none {
    return if @questions[at].is_accepted() == accept { none } else { 409 }
  }

  var allowed = @questions
    .filter(each => each.wording.exercise == wording.exercise and each.is_accepted())
    .map(each => each.wording.sentence)
  allowed.push(wording.exercise.solution())
  if accept { allowed.push(wording.sentence) }
  @questions[at].allowed = allowed
  none
}

fn Model.expect_mark(edit self, mark: json.Node, wording: Wording, allowed: [Sentence]) {
  score = mark.at("score").int()
  expect sentence_in(mark.at("words")) == wording.sentence.text()
  expect allowed.map(right => wording.sentence.score_against(right)).max() == score
  nearest = sentence_in(mark.at("nearest"))
  expect allowed.any(
    right => right.text() == nearest and wording.sentence.score_against(right) == score
  )

  // Identical answers get identical marks, whoever sends them, and whenever.
  whole: List<Text> = ["score", "corrections", "nearest"].map(member => mark.at(member).json())
  first = copy @first_marks.get_or_insert(wording.alias(), whole)
  expect whole == first
}

fn sentence_in(words: json.Node) -> Text { words.items().map(word => word.text()).join(" ") }

// The user gets each callback and late mark that's due, and nothing else.
fn Model.expect_news(edit self, user: User, lines: [Text]) {
  var due = List<(Text, Wording)>()
  for edit question in @questions {
    if question.is_open_for(user) and @attending.has(user) and not question.was_asked {
      question.was_asked = true
      due.push(("review", question.wording))
    }

    if question.allowed is not none and @waiting.find((user, question.wording)) is some(at) {
      _ = @waiting.remove(at)
      due.push(("marked", question.wording))
    }
  }

  expect lines.size == due.size
  for at, (method, wording) in due {
    message = json.parse(lines[at])
    expect message.at("method").text() == method
    expect message.at("params").at("question").text() == wording.alias()
    if @ruling_on(wording) is some(allowed) {
      @expect_mark(message.at("params").at("mark"), wording, allowed)
    }
  }
}

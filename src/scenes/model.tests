// Random histories of answers, rulings, withdrawals, revisions and restarts, and a plain model of
// what everyone is then sent. It follows README.md and NOTES.md, and uses none of the server's
// code.
import json
import random { Rng }

pub table User | is_tutor: Bool {
  marta        | true
  pierre       | true
  ann          | false
  bob          | false
}

pub table Exercise | tutor: User | noun: Str {
  car              | :marta      | "coche"
  train            | :marta      | "tren"
  other_car        | :pierre     | "coche"
}

// There are only a few sentences, so they often repeat, or are an accent or an ending apart.
pub data Sentence { has_accent: Bool, has_right_ending: Bool, noun: Text }

pub fn Sentence.text(self) -> Text {
  verb = if @has_accent { "compré" } else { "compre" }
  article = if @has_right_ending { "un" } else { "una" }
  "ayer {verb} {article} {@noun}"
}

fn Sentence.score_against(self, right: Sentence) -> Int {
  100
    - (if @has_accent == right.has_accent { 0 } else { 5 })
    - (if @has_right_ending == right.has_right_ending { 0 } else { 10 })
    - (if @noun == right.noun { 0 } else { 25 })
}

// The one sentence that the exercise's first pattern allows.
pub fn Exercise.solution(self) -> Sentence {
  Sentence { has_accent: true, has_right_ending: true, noun: @noun }
}

pub data Wording { exercise: Exercise, sentence: Sentence }

// This stands for the id of the wording's question, which is random.
pub fn Wording.alias(self) -> Text { "<{@exercise.name}: {@sentence.text()}>" }

// The new pattern just lists its sentences.
pub data Revision { exercise: Exercise, sentences: List<Sentence>, is_stale: Bool, preview: Bool }

pub type Stop = shutdown | crash | power_failure

pub type Action =
  | answer(user: User, wording: Wording, is_shouted: Bool)
  | rule(user: User, wording: Wording, accept: Bool)
  | respond(user: User, wording: Wording, accept: Bool)
  | withdraw(user: User, wording: Wording, is_shouted: Bool)
  | revise(user: User, revision: Revision)
  | attend(User)
  | list(user: User, after: Wording?)
  | reconnect(User)
  | restart(Stop)

pub fn Action.user(self) -> User? {
  match self {
    :answer(user, _, _) | :rule(user, _, _) | :respond(user, _, _) | :withdraw(user, _, _) => user
    :revise(user, _) | :attend(user) | :list(user, _) | :reconnect(user) => user
    :restart(_) => none
  }
}

pub fn Action.wording(self) -> Wording? {
  match self {
    :answer(_, wording, _) | :rule(_, wording, _) | :respond(_, wording, _) => wording
    :withdraw(_, wording, _) => wording
    :list(_, after) => after
    :revise(_, _) | :attend(_) | :reconnect(_) | :restart(_) => none
  }
}

// The response to an action, and the other lines that each user then received.
pub data Seen { reply: Text, news: List<List<Text>> }

// ## Drawing a history

fn any_of<T: Copy>(edit rng: Rng, choices: [T]) -> T { choices[rng.below(choices.size)] }

fn any_wording(edit rng: Rng) -> Wording {
  sentence = Sentence {
    has_accent: rng.below(2) == 0,
    has_right_ending: rng.below(2) == 0,
    noun: if rng.below(4) == 0 { "coche" } else { "auto" },
  }

  Wording { exercise: any_of(edit rng, Exercise.all), sentence }
}

// It often allows an earlier wording, or goes back to the first pattern.
fn any_revision(edit rng: Rng, wording: Wording) -> Revision {
  first = wording.exercise.solution()
  other = any_wording(edit rng).sentence
  choices: List<List<Sentence>> = [[first], [first], [first, wording.sentence], [other]]
  Revision {
    exercise: wording.exercise,
    sentences: any_of(edit rng, choices),
    is_stale: rng.below(8) == 0,
    preview: rng.below(8) == 0,
  }
}

pub fn any_history(seed: u64) -> List<Action> {
  var rng = random.new(seed), history = List<Action>()
  var earlier: List<Wording> = [any_wording(edit rng)]
  for _ in 0..75 {
    anyone = any_of(edit rng, User.all)
    wording = any_of(edit rng, earlier)
    usually_its_tutor = if rng.below(4) == 0 { anyone } else { wording.exercise.tutor }
    coin = rng.below(2) == 0
    history.push(match rng.below(30) {
      0..=4 => {
        fresh = any_wording(edit rng)
        earlier.push(fresh)
        :answer(anyone, fresh, coin)
      }
      5..=8 => :answer(anyone, wording, coin)
      9..=11 => :rule(usually_its_tutor, wording, coin)
      12..=13 => :respond(usually_its_tutor, wording, coin)
      14..=15 => :attend(usually_its_tutor)
      16..=17 => :list(usually_its_tutor, if coin { wording } else { none })
      18 => :reconnect(anyone)
      19 => :restart(any_of(edit rng, Stop.all))
      20..=23 => {
        accepted = history.filter(action => action is :rule(_, _, true) | :respond(_, _, true))
        likely = if accepted.is_empty() { none } else { any_of(edit rng, accepted).wording() }
        chosen = likely else wording
        :withdraw(if rng.below(4) == 0 { anyone } else { chosen.exercise.tutor }, chosen, coin)
      }
      else => :revise(usually_its_tutor, any_revision(edit rng, wording))
    })
  }

  history
}

// ## The model

type Status = open | settled | accepted | rejected

// `accepted` has the sentences that had been by its ruling, or by the latest revision since.
data Question {
  wording: Wording,
  was_asked: Bool = false,
  status: Status = :open,
  accepted: List<Sentence> = [],
}

data Pattern { sentences: List<Sentence>, revision: Int }

fn Pattern.needs_tutor(self, sentence: Sentence) -> Bool {
  not @sentences.any(each => each.noun == sentence.noun)
}

type Model {
  patterns: List<Pattern>,  // for each exercise
  questions: List<Question> = [],
  attending: List<User> = [],
  waiting: List<(User, Wording)> = [],
  first_marks: Map<Text, List<Text>> = Map(),
}

pub fn expect_model_agrees(history: [Action], seen: [Seen]) {
  expect seen.size == history.size
  var model = Model {
    patterns: Exercise.all.map(exercise => Pattern {
      sentences: [exercise.solution()],
      revision: 1,
    }),
  }

  for at, action in history {
    model.follow(action, seen[at].reply)
    for user in User.all { model.expect_news(user, seen[at].news[Int(user)]) }
  }
}

fn Model.follow(edit self, action: Action, line: Str) {
  document = json.parse(if line.is_empty() { "null" } else { line })
  reply = document.root()
  match action {
    :answer(user, wording, _) => @answer(user, wording, reply.at("result"))
    :rule(user, wording, accept) => {
      refusal = @rule(user, wording, accept)
      expect error_code(reply) == refusal
      if refusal is none { expect reply.at("result").json() == "true" }
    }
    :respond(user, wording, accept) => {
      refusal = @rule(user, wording, accept)
      expect error_code(reply.at("params")) == refusal
    }
    :withdraw(user, wording, _) => {
      refusal = @withdraw(user, wording)
      expect error_code(reply) == refusal
      if refusal is none { expect reply.at("result").json() == "true" }
    }
    :revise(user, revision) => @revise(user, revision, reply)
    :attend(user) | :list(user, _) if not user.is_tutor => expect error_code(reply) == 403
    :attend(tutor) => {
      expect reply.at("result").at("unanswered").int()
        == @questions.count(each => each.is_open_for(tutor) and each.was_asked)
      @attending.push(tutor)
    }
    :list(tutor, after) => {
      start = (@questions.find_where(each => each.wording == after) else -1) + 1
      open = @questions[start..].filter(each => each.is_open_for(tutor))
      expect reply.at("result").items().map(review => review.at("question").text())
        == open.map(each => each.wording.alias())
      for at, question in open {
        @expect_best(reply.at("result").item(at).at("mark"), question.wording, [])
      }
    }
    :reconnect(user) => {
      @attending.retain(each => each != user)
      @waiting.retain(each => each.0 != user)
    }
    :restart(_) => {
      @attending.clear()
      @waiting.clear()
    }
  }
}

fn error_code(reply: json.Node) -> Int? { reply.at("error").at("code").as_int() }

fn Question.is_open_for(self, tutor: User) -> Bool {
  @status is :open and @wording.exercise.tutor == tutor
}

fn Model.pattern_of(self, exercise: Exercise) -> Pattern { @patterns[Int(exercise)] }

fn Model.question_about(self, wording: Wording) -> Question? {
  @questions.first_where(each => each.wording == wording)
}

fn Model.answer(edit self, user: User, wording: Wording, response: json.Node) {
  has_ruling = @question_about(wording)?.status is some(:accepted | :rejected)
  if has_ruling or not @pattern_of(wording.exercise).needs_tutor(wording.sentence) {
    return @expect_mark(response, wording)
  }

  expect response.json()
    == json.object().text("status", "waiting").text("question", wording.alias()).finish()
  match @questions.find_where(each => each.wording == wording) {
    some(at) => @questions[at].status = :open
    none => @questions.push(Question { wording })
  }

  @waiting.push_unique((user, wording))
}

// Returns the error's code if the ruling is refused.
fn Model.rule(edit self, user: User, wording: Wording, accept: Bool) -> Int? {
  if not user.is_tutor { return 403 }
  if user != wording.exercise.tutor { return 404 }
  at = @questions.find_where(each => each.wording == wording) else return 404
  status: Status = if accept { :accepted } else { :rejected }
  if @questions[at].status is not :open {
    return if @questions[at].status == status { none } else { 409 }
  }

  @questions[at].status = status
  @questions[at].accepted = @sentences_that_are(:accepted, wording.exercise)
  none
}

// Returns the error's code if the withdrawal is refused.
fn Model.withdraw(edit self, user: User, wording: Wording) -> Int? {
  if user != wording.exercise.tutor { return 403 }
  at = @questions.find_where(each => each.wording == wording) else return 409
  if @questions[at].status is :open | :settled { return 409 }
  if @questions[at].status is :accepted {
    @questions[at].status = :rejected
    Pattern { sentences, revision } = @pattern_of(wording.exercise)
    @set_pattern(wording.exercise, Pattern { sentences, revision: revision + 1 })
  }

  none
}

fn Model.sentences_that_are(self, status: Status, exercise: Exercise) -> List<Sentence> {
  @questions
    .filter(each => each.wording.exercise == exercise and each.status == status)
    .map(each => each.wording.sentence)
}

fn Model.revise(edit self, user: User, revision: Revision, reply: json.Node) {
  Revision { exercise, sentences, is_stale, preview } = revision
  current = @pattern_of(exercise)
  is_changed = sentences != current.sentences
  if user != exercise.tutor or (is_changed and is_stale) {
    expect error_code(reply) == if user != exercise.tutor { 403 } else { 409 }
    return
  }

  pattern = Pattern { sentences, revision: current.revision + Int(is_changed) }
  were_open = @sentences_that_are(:open, exercise)
  still_open = were_open.count(sentence => pattern.needs_tutor(sentence))
  overruled = @sentences_that_are(:rejected, exercise).filter(sentence => sentences.has(sentence))
  expect reply.at("result").json()
    == json.object()
      .int("revision", pattern.revision)
      .int("settled", were_open.size - still_open)
      .int("open", still_open)
      .put("overruled", overruled.map(sentence => sentence.text()))
      .finish()
  if is_changed and not preview { @set_pattern(exercise, pattern) }
}

fn Model.set_pattern(edit self, exercise: Exercise, pattern: Pattern) {
  accepted = @sentences_that_are(:accepted, exercise)
  for edit question in @questions {
    if question.wording.exercise != exercise { continue }
    if question.status is :accepted | :rejected { question.accepted = accepted }
    if question.status is :open and not pattern.needs_tutor(question.wording.sentence) {
      question.status = :settled
    }
  }

  @patterns[Int(exercise)] = pattern
}

// It's the best mark against the current pattern and those other sentences.
fn Model.expect_best(self, mark: json.Node, wording: Wording, others: [Sentence]) {
  pattern = @pattern_of(wording.exercise)
  allowed = pattern.sentences + others
  score = mark.at("score").int()
  expect mark.at("revision").int() == pattern.revision
  expect sentence_in(mark.at("words")) == wording.sentence.text()
  expect allowed.map(right => wording.sentence.score_against(right)).max() == score
  nearest = sentence_in(mark.at("nearest"))
  expect allowed.any(
    right => right.text() == nearest and wording.sentence.score_against(right) == score
  )
}

fn Model.expect_mark(edit self, mark: json.Node, wording: Wording) {
  @expect_best(mark, wording, @question_about(wording)?.accepted else [])

  // Within a revision, identical answers get identical marks, whoever sends them, and whenever.
  whole: List<Text> = ["score", "corrections", "nearest"].map(member => mark.at(member).json())
  first = copy @first_marks.get_or_insert("{wording.alias()} {mark.at("revision").int()}", whole)
  expect whole == first
}

fn sentence_in(words: json.Node) -> Text { words.items().map(word => word.text()).join(" ") }

// The user gets each callback and late mark that's due, and nothing else. Callbacks come in the
// order of their questions, and a revision's marks in any order.
fn Model.expect_news(edit self, user: User, lines: [Text]) {
  var callbacks = List<Wording>(), marks = List<Wording>()
  for edit question in @questions {
    if question.is_open_for(user) and @attending.has(user) and not question.was_asked {
      question.was_asked = true
      callbacks.push(question.wording)
    }

    if question.status is not :open and @waiting.find((user, question.wording)) is some(at) {
      _ = @waiting.remove(at)
      marks.push(question.wording)
    }
  }

  expect lines.size == callbacks.size + marks.size
  for at, wording in callbacks {
    message = json.parse(lines[at])
    expect message.at("method").text() == "review"
    expect message.at("params").at("question").text() == wording.alias()
    @expect_best(message.at("params").at("mark"), wording, [])
  }

  for wording in marks {
    message = json.parse(
      lines.first_where(line => line.contains(wording.alias())) else panic("a mark is missing")
    )
    expect message.at("method").text() == "marked"
    expect message.at("params").at("question").text() == wording.alias()
    @expect_mark(message.at("params").at("mark"), wording)
  }
}

// The questions for tutors. A question's key is its wording, so a wording can't have two.
part privacy

import server/store
import ./corrections
import ./marking { Mark }
import ./rpc { Refusal }

// It's counted for each tutor, so that one who is away doesn't hold up the others.
const max_open_per_sender = 10_000

// An exercise's name, and an answer's words with spaces between them.
pub type Wording = (Text, Text)

// A question is settled by a revision that doesn't need it. That's no ruling, so it may reopen.
// A withdrawn one counts as rejected. It keeps its acceptance's mark, which is out of date, until
// `replace_rejected_mark` gives it a new one and makes it :rejected.
pub table Stage   | is_open: Bool | is_settled: Bool {
  unasked         | true          | false
  asked           | true          | false
  accepted        | false         | false
  rejected        | false         | false
  settled_unasked | false         | true
  settled_asked   | false         | true
  withdrawn       | false         | false
}

pub fn Stage.counts_as_rejected(self) -> Bool { self is :rejected | :withdrawn }

pub fn Stage.depends_on_pattern(self) -> Bool { @is_open or @counts_as_rejected() }

pub fn Stage.once_settled(self) -> Stage {
  if self is :asked { :settled_asked } else { :settled_unasked }
}

// While a question is open, `mark` is what the pattern alone gives, and only the tutor sees it.
pub data Question {
  id: Text,
  tutor: Text,
  first_sender: Text,
  mark: Mark,
  stage: Stage,

  // See first_version.stet. That version's rows lack this field, so they're read with its default,
  // which has to stay true. Every mark that's saved now sets it to false.
  has_first_version_mark: Bool = true,
  revision: Int = 1,  // the exercise's, when `mark` was worked out
} where stage.is_settled or (mark.score == marking.full_marks) == (stage is :accepted | :withdrawn)

pub Question is store.Row { has_first_version_mark as "has_old_mark" }

// Whether it's open, and hasn't yet been brought up to the exercise's current revision.
pub fn Question.is_behind(self, current: Int) -> Bool { @stage.is_open and @revision < current }

pub fn Question.needs_new_mark(self, current: Int) -> Bool {
  @stage.depends_on_pattern() and @revision < current
}

pub type Ruling = accept | reject(mark: Mark, revision: Int)

// What a new question is made from.
pub data Referral { exercise: Text, revision: Int, tutor: Text, sender: Text, mark: Mark }

pub fn Referral.wording(self) -> Wording { (@exercise, @mark.words.join(" ")) }

data Indexes {
  id: store.Index<Text>,
  accepted_by_exercise: store.Index<Text>,
  asked_by_tutor: store.Index<Text>,
  open_by_sender_and_tutor: store.Index<(Text, Text)>,
  open_by_tutor: store.Index<(Text, Text)>,
  unasked_by_tutor: store.Index<(Text, Text)>,
}

Indexes is store.Indexes<Wording, Question> {
  fn add_keys(edit self, wording: Wording, question: Question) {
    @id.add_unique(question.id)
    if question.stage is :unasked { @unasked_by_tutor.add((question.tutor, question.id)) }
    if question.stage is :asked { @asked_by_tutor.add(question.tutor) }
    if question.stage is :accepted { @accepted_by_exercise.add(wording.0) }
    if question.stage.is_open {
      @open_by_sender_and_tutor.add((question.first_sender, question.tutor))
      @open_by_tutor.add((question.tutor, question.id))
    }
  }
}

pub type Questions {
  rows: store.Table<Wording, Question, store.InMemory, Indexes> = store.Table(),

  // A question closes when it's ruled on or settled. Those who wait for it go through the closings.
  pub readonly closing_count: Int = 0,

  // The question's id for each closing, by number. No connection outlasts a restart, so none needs
  // the closings from before it.
  closed_ids: store.Table<Int, Text, store.Unsaved> = store.Table(),
}

pub Questions is store.Tables { closing_count as "ruling_count" }

pub fn Questions.new() -> Questions { Questions {} }

// ## The rule for every change

pub fn Questions.only_moved_forward(self, before: Questions) -> Bool {
  @rows.all_changes(before.rows, (_, earlier, later) => is_forward(earlier, later))
}

fn is_forward(earlier: Question?, later: Question?) -> Bool {
  was = earlier else return true
  now = later else return false
  now.id == was.id and now.tutor == was.tutor and match was.stage {
    :unasked => true
    :asked => now.stage is not (:unasked | :settled_unasked)
    :settled_unasked => now == was or now.stage is :unasked
    :settled_asked => now == was or now.stage is :asked
    :accepted =>
      now == was or (now.stage is :withdrawn and now == Question { ..was, stage: :withdrawn })
    :rejected | :withdrawn => now == was or (now.stage is :rejected and now.revision > was.revision)
  }
}

// ## Reading

pub spec fn Questions.row(self, wording: Wording) -> Question? { @rows.row(wording) }

pub spec fn Questions.row_for(self, exercise: Str, sentence: [Text]) -> Question? {
  @rows.contents().get((exercise, sentence.join(" ")))
}

pub spec fn Questions.has_accepted(self, exercise: Str, sentence: [Text]) -> Bool {
  @row_for(exercise, sentence)?.stage == :accepted
}

pub spec fn Questions.has_rejected(self, exercise: Str, sentence: Str) -> Bool {
  @rows.contents().get((exercise, sentence))?.stage is some(:rejected | :withdrawn)
}

// A settled question has no say in an answer's result.
pub spec fn Questions.unsettled(self, exercise: Str, sentence: [Text]) -> Question? {
  if @row_for(exercise, sentence) is some(question) and not question.stage.is_settled {
    question
  } else {
    none
  }
}

pub fn Questions.about(self, wording: Wording) -> Question? { @rows.get(wording) }

pub fn Questions.of_exercise(self, exercise: Str) -> store.Iter<Wording, Question> {
  @rows.all().under(exercise)
}

pub fn Questions.page_of(
  self,
  exercise: Str,
  after: Wording?,
  limit: Size,
) -> List<(Wording, Question)> {
  @of_exercise(exercise).after(after).limit(limit).to_list()
}

pub fn Questions.with_id(self, id: Str) -> Question? { (try @rows.find(it => it.id, id)).1 }

// Closings are numbered from 0. This is none for one from before the server started.
pub fn Questions.closed_id(self, number: Int) -> Text? { @closed_ids.get(number) }

// Another tutor's question is refused in the same way as one that doesn't exist.
pub fn Questions.for_tutor(self, tutor: Str, id: Str) -> (Wording, Question) fails Refusal {
  claim if succeeds { result.1.tutor == tutor and @rows.row(result.0) == result.1 }

  claim if succeeds { result.1.id == id }

  // The refusal is always the same, and is never given for a tutor's own question.
  claim if fails refusal { refusal == Refusal(:not_found, "you have no such question") }
  claim every wording: Wording {
    if @row(wording) is some(own) and own.tutor == tutor and own.id == id {
      succeeds and result == (wording, own)
    }
  }

  if @rows.find(it => it.id, id) is some(found) and found.1.tutor == tutor { return found }
  fail Refusal(:not_found, "you have no such question")
}

// The oldest come first. `after` is the id of the last one that the caller has seen, or "".
pub fn Questions.open_for(self, tutor: Str, after: Str, limit: Size) -> List<(Wording, Question)> {
  // Each is one of this tutor's open questions, and they're in order.
  claim every found in result { @row(found.0) == found.1 and found.1.is_listed(tutor, after) }
  claim every later in 0..result.size {
    every earlier in 0..later { result[earlier].1.id <= result[later].1.id }
  }

  // None is left out, unless the page is full.
  claim result.size <= limit
  claim every wording: Wording {
    if @row(wording) is some(question)
        and question.is_listed(tutor, after)
        and result.size < limit {
      result.map(found => found.0).has(wording)
    }
  }

  walk = @rows.all_by(it => it.open_by_tutor).under(tutor).after((tutor, after))

  // Until it's cut to a page, the walk has them all.
  prove every wording: Wording {
    if @row(wording) is some(question) and question.is_listed(tutor, after) {
      walk.rows_left().has(wording)
    }
  }

  walk.limit(limit).to_list()
}

spec fn Question.is_listed(self, tutor: Str, after: Str) -> Bool {
  @tutor == tutor and @stage.is_open and @id > after
}

pub fn Questions.accepted_sentences(
  self,
  exercise: Str,
  before_revision: Int? = none,
) -> List<List<Text>> {
  // These are all that were accepted in time for this exercise, and none from another.
  claim every sentence: List<Text> {
    result.has(sentence) == any wording: Wording {
      wording.0 == exercise
        and @row(wording) is some(question)
        and question.stage is :accepted
        and (if before_revision is some(limit) { question.revision < limit })
        and question.mark.words == sentence
    }
  }

  accepted = @rows.all_with_key(it => it.accepted_by_exercise, exercise).values()
  prove every question in accepted {
    any wording: Wording {
      wording.0 == exercise and @row(wording) == question and question.stage is :accepted
    }
  }

  accepted.filter_map(question => {
    if before_revision is some(limit) and question.revision >= limit {
      none
    } else {
      question.mark.words
    }
  })
}

pub fn Questions.has_unasked(self, tutor: Str) -> Bool {
  claim result == any wording: Wording {
    @row(wording) is some(question) and question.tutor == tutor and question.stage is :unasked
  }

  not @unasked(tutor, 1).is_empty()
}

fn Questions.unasked(self, tutor: Str, limit: Size) -> List<Wording> {
  @rows.all_by(it => it.unasked_by_tutor).under(tutor).limit(limit).keys()
}

// How many the tutor has been asked, and hasn't ruled on.
pub fn Questions.unanswered_count(self, tutor: Str) -> Int {
  claim result == min(@unanswered_by(tutor).size(), 1 << 50)

  @rows.count_by(it => it.asked_by_tutor, tutor)
}

spec fn Questions.unanswered_by(self, tutor: Str) -> SpecMap<Wording, Question> {
  @rows.contents().filter((_, question) => question.tutor == tutor and question.stage is :asked)
}

// How many of the tutor's open questions were first sent by this sender.
fn Questions.open_count(self, sender: Text, tutor: Text) -> Int {
  claim result == min(@open_between(sender, tutor).size(), 1 << 50)

  @rows.count_by(it => it.open_by_sender_and_tutor, (sender, tutor))
}

spec fn Questions.open_between(self, sender: Str, tutor: Str) -> SpecMap<Wording, Question> {
  @rows.contents().filter(
    (_, question) => question.first_sender == sender
      and question.tutor == tutor
      and question.stage.is_open
  )
}

// ## Changing

// Returns the question about this wording, which is new only if there was none, and is reopened if
// it was settled. Returns none if the sender has too many open with that tutor.
pub fn Questions.refer(
  edit self,
  referral: Referral,
  new_id: Str,
  quota: Int = max_open_per_sender,
) -> Question? {
  // However many calls send a wording, they share its first question.
  spec earlier = (old self).row(referral.wording())
  claim if earlier is some(first) and not first.stage.is_settled {
    result == first and identical(self, old self)
  }

  // Otherwise it adds or reopens just that question.
  claim every other: Wording {
    @row(other)
      == if other == referral.wording() { result else earlier } else { (old self).row(other) }
  }

  spec is_opening = earlier?.stage.is_settled else true
  claim if is_opening and result is some(new) {
    new.tutor == referral.tutor
      and new.mark == referral.mark
      and new.revision == referral.revision
      and (new.id, new.tutor) == (earlier?.id else new_id, earlier?.tutor else referral.tutor)
      and new.stage == (if earlier?.stage == :settled_asked { Stage.asked } else { :unasked })
      and not new.has_first_version_mark
  }

  // Only the questions that this sender has open with this tutor can keep a new one out.
  claim if is_opening {
    (result is none)
      == (min((old self).open_between(referral.sender, referral.tutor).size(), 1 << 50) >= quota)
  }

  wording = referral.wording()
  existing = @rows.get(wording)
  if existing is some(found) and not found.stage.is_settled { return found }
  if existing is some(found) and found.tutor != referral.tutor {
    panic("an exercise keeps its tutor")
  }

  if @open_count(referral.sender, referral.tutor) >= quota { return none }

  question = Question {
    id: existing?.id else new_id,
    tutor: referral.tutor,
    first_sender: referral.sender,
    mark: referral.mark,
    stage: if existing?.stage == :settled_asked { :asked } else { :unasked },
    has_first_version_mark: false,
    revision: referral.revision,
  }

  @rows.put(wording, question)
  question
}

// Records that the tutor is being asked their oldest new questions, and returns those.
pub fn Questions.ask(edit self, tutor: Str, limit: Size) -> List<(Wording, Question)> {
  // Each is this tutor's, had never been asked, and now has been.
  claim every found in result { is_newly_asked(old self, self, tutor, found) }
  claim every later in 0..result.size {
    every earlier in 0..later { result[earlier].0 != result[later].0 }
  }

  // If any question is due, at least one is asked.
  claim if limit > 0 and (old self).has_unasked(tutor) { not result.is_empty() }

  // Nothing else changes.
  claim every other: Wording { is_at_most_asked((old self).row(other), @row(other)) }

  var asked = List<(Wording, Question)>()
  for wording in @unasked(tutor, limit) {
    invariant every other: Wording {
      if @rows.row(other) is some(row) and row.stage is :unasked { (old @rows).row(other) == row }
    }

    question = @rows.get(wording) else panic("the index lists a missing question")
    if question.stage is not :unasked or question.tutor != tutor {
      panic("the index lists the wrong question")
    }

    @rows.put(wording, Question { ..question, stage: :asked })
    asked.push((wording, question))
  }

  asked
}

spec fn is_at_most_asked(earlier: Question?, later: Question?) -> Bool {
  later == earlier
    or (earlier is some(was)
      and was.stage is :unasked
      and later == Question { ..was, stage: :asked })
}

spec fn is_newly_asked(
  before: Questions,
  after: Questions,
  tutor: Str,
  found: (Wording, Question),
) -> Bool {
  (wording, question) = found
  before.rows.row(wording) == question
    and question.tutor == tutor
    and question.stage is :unasked
    and after.rows.row(wording)?.stage == :asked
}

pub fn revised_meanwhile() -> Refusal {
  Refusal(:try_later, "the exercise was being revised, so send it again")
}

// Repeating a ruling does nothing, and reversing one is refused.
pub fn Questions.rule(edit self, tutor: Str, id: Str, ruling: Ruling) fails Refusal {
  // Nobody rules on another tutor's question.
  claim every other: Wording {
    if (old @rows).row(other) is some(theirs) and theirs.tutor != tutor {
      @rows.row(other) == theirs
    }
  }

  // It only closes open questions. Any new mark leads from the question's own words to a sentence
  // that's accepted for the same exercise.
  claim every other: Wording {
    @row(other) == (old self).row(other) or is_newly_ruled(old self, self, other)
  }

  // A tutor's ruling on their own open question is always taken, and counted for those who wait,
  // unless its mark is for another revision.
  claim if (old self).for_tutor(tutor, id) returns found
      and found.1.stage.is_open
      and (if ruling is :reject(_, revision) { revision == found.1.revision }) {
    succeeds
      and @row(found.0)?.stage == (if ruling is :accept { Stage.accepted } else { :rejected })
      and (if ruling is :reject(given, _) { @row(found.0)?.mark == given })
      and @closing_count == old @closing_count + 1
      and @closed_ids.row(old @closing_count) == id
  }

  // Any other id gets just the refusal that `for_tutor` gives.
  claim if (old self).for_tutor(tutor, id) fails refusal {
    fails refusal and identical(self, old self)
  }

  (wording, question) = @for_tutor(tutor, id)
  (stage, mark) = match ruling {
    :accept => (Stage.accepted, marking.perfect(question.mark.words))
    :reject(given, _) => (Stage.rejected, given)
  }

  if question.stage == stage or (question.stage is :withdrawn and stage is :rejected) { return }
  if question.stage.is_settled {
    fail Refusal(:conflict, "a revision has settled that question")
  }

  if not question.stage.is_open {
    earlier = if question.stage.counts_as_rejected() { "rejected" } else { "accepted" }
    fail Refusal(:conflict, "that wording is already {earlier}")
  }

  if ruling is :reject(_, revision) and revision != question.revision { fail revised_meanwhile() }
  if ruling is :reject(given, _) and not @may_replace(wording.0, question.mark, given) {
    panic("a rejected wording's mark has to lead from its words to an accepted sentence")
  }

  has_first_version_mark = question.has_first_version_mark and mark == question.mark
  @rows.put(wording, Question { ..question, stage, mark, has_first_version_mark })
  @record_closing(id)
}

// Returns false if it's rejected or withdrawn already, so a call can be sent again.
pub fn Questions.can_withdraw(self, wording: Wording) -> Bool fails Refusal {
  claim match @row(wording)?.stage {
    some(:accepted) => succeeds and result
    some(:rejected | :withdrawn) => succeeds and not result
    else => fails Refusal { code: :conflict, .. }
  }

  if @rows.get(wording)?.stage is some(stage) {
    if stage is :accepted { return true }
    if stage.counts_as_rejected() { return false }
  }

  fail Refusal(:conflict, "that wording has no ruling")
}

// Nobody is told, since the acceptance has been counted for those who were waiting.
pub fn Questions.withdraw(edit self, wording: Wording) fails Refusal {
  // Only that question changes, and only if it's accepted.
  claim every other: Wording {
    if (old self).row(other) is some(was) and other == wording and was.stage is :accepted {
      succeeds and @row(other) == Question { ..was, stage: :withdrawn }
    } else {
      @row(other) == (old self).row(other)
    }
  }

  claim if succeeds { @has_rejected(wording.0, wording.1) }
  claim @closing_count == old @closing_count

  if not @can_withdraw(wording) { return }
  question = @rows.get(wording) else panic("a question is never removed")
  @rows.put(wording, Question { ..question, stage: :withdrawn })
}

// Gives a question that's behind a revision's mark, and settles it unless it still needs the tutor.
pub fn Questions.catch_up(
  edit self,
  wording: Wording,
  mark: Mark,
  revision: Int,
  needs_tutor: Bool,
) {
  // Only that question changes, and only if it's behind.
  claim every other: Wording {
    if (old self).row(other) is some(was) and other == wording and was.is_behind(revision) {
      @row(other) is some(now)
        and now
          == Question { ..was, stage: now.stage, mark, revision, has_first_version_mark: false }
        and if needs_tutor {
          now.stage == was.stage
        } else {
          now.stage.is_settled and (now.stage is :settled_asked) == (was.stage is :asked)
        }
    } else {
      @row(other) == (old self).row(other)
    }
  }

  // If it's settled, that's counted for those who wait.
  claim if (old self).row(wording) is some(was) and was.is_behind(revision) and not needs_tutor {
    @closing_count == old @closing_count + 1 and @closed_ids.row(old @closing_count) == was.id
  }

  question = @rows.get(wording) else panic("a question is never removed")
  if not question.is_behind(revision) { return }
  stage = if needs_tutor { question.stage } else { question.stage.once_settled() }
  @rows.put(wording, Question { ..question, stage, mark, revision, has_first_version_mark: false })
  if not needs_tutor { @record_closing(question.id) }
}

// Saves a rejected wording's mark for the referral's revision, unless it has one already.
pub fn Questions.replace_rejected_mark(edit self, referral: Referral, given: Mark) {
  // Nothing else changes. The mark is the pattern's, or leads to an accepted sentence.
  claim every other: Wording {
    if (old self).row(other) is some(was)
        and other == referral.wording()
        and was.stage.counts_as_rejected()
        and was.revision < referral.revision {
      @row(other) == Question {
        ..was,
        stage: :rejected,
        mark: given,
        revision: referral.revision,
        has_first_version_mark: false,
      }
        and given.words == was.mark.words
        and (old self).may_replace(referral.exercise, referral.mark, given)
    } else {
      @row(other) == (old self).row(other)
    }
  }

  wording = referral.wording()
  question = @rows.get(wording) else panic("a question is never removed")
  if not question.stage.counts_as_rejected() or question.revision >= referral.revision { return }
  if given.words != question.mark.words
      or not @may_replace(referral.exercise, referral.mark, given) {
    panic("a rejected wording's mark has to lead from its words to an accepted sentence")
  }

  revision = referral.revision
  @rows.put(wording, Question {
    ..question,
    stage: :rejected,
    mark: given,
    revision,
    has_first_version_mark: false,
  })
}

fn Questions.record_closing(edit self, id: Str) {
  @closed_ids.put(@closing_count, id)
  @closing_count += 1
}

// A rejected wording's mark is worked out before its change begins, so the change checks it.
fn Questions.may_replace(self, exercise: Str, by_pattern: Mark, given: Mark) -> Bool {
  claim if result and given != by_pattern {
    given.words == by_pattern.words
      and given.leads_to_nearest()
      and @has_accepted(exercise, given.nearest)
  }

  if given == by_pattern { return true }
  target = @about((exercise, given.nearest.join(" "))) else return false
  target.stage is :accepted
    and target.mark.words == given.nearest
    and given.words == by_pattern.words
    and corrections.apply(given.corrections, given.words) == given.nearest
}

spec fn is_newly_ruled(before: Questions, after: Questions, wording: Wording) -> Bool {
  was = before.row(wording) else return false
  now = after.row(wording) else return false
  is_accepted = if now.stage is :accepted {
    now.mark.nearest == now.mark.words
  } else {
    before.has_accepted(wording.0, now.mark.nearest)
  }

  was.stage.is_open
    and now.stage is :accepted | :rejected
    and now.has_first_version_mark == (was.has_first_version_mark and now.mark == was.mark)
    and (now.id, now.tutor, now.mark.words) == (was.id, was.tutor, was.mark.words)
    and now.revision == was.revision
    and (now.mark == was.mark or (now.mark.leads_to_nearest() and is_accepted))
}

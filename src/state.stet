// The saved data, and the rules that every change to it has to follow.
part marks, revisions, proofs/state

import json { Json }
import server/saved_state
import server/store
import ./assessment { Assessment }
import ./first_version
import ./marking { Mark, full_marks }
import ./notation
import ./questions { Question, Questions, Referral, Ruling, Wording }
import ./rpc { Refusal }
import ./words

const max_exercises_per_tutor = 10_000

pub type ExerciseName = Text where 1 <= it.size <= 200
pub type Prompt = Text where it.size <= 4_000
pub type Notation = Text where it.size <= 8_000

// `prompt` is what the student translates, and `pattern` is as the tutor wrote it.
pub data Exercise {
  tutor: Text,
  prompt: Prompt,
  pattern: Notation,
  revision: Int = 1,
  is_catching_up: Bool = false,  // See revisions.stet.
}

data ExerciseIndexes { tutor: store.Index<Text>, catching_up: store.Index<Text> }

ExerciseIndexes is store.Indexes<Text, Exercise> {
  fn add_keys(edit self, _name: Text, exercise: Exercise) {
    @tutor.add(exercise.tutor)
    if exercise.is_catching_up { @catching_up.add(exercise.tutor) }
  }
}

pub type State {
  exercises: store.Table<Text, Exercise, store.InMemory, ExerciseIndexes> = store.Table(),
  pub questions: Questions = Questions(),

  // For each tutor, the id of their latest `attend` call, whose connection gets the callbacks. An
  // older connection may be dead without our knowing.
  attendances: store.Table<Text, Text> = store.Table(),
}

pub State is store.Tables

pub const database = saved_state.Database<State>.new()

pub State is saved_state.Stored {
  fn rules(before: State, after: State, edit tx: saved_state.Tx) {
    only_revised = after.exercises.all_changes(
      before.exercises,
      (_, earlier, later) => is_revised(earlier, later),
    )
    kept_only_revised = tx.keeps_rule("an exercise only changes by a revision", only_revised)
    proved require kept_only_revised

    moved_forward = after.questions.only_moved_forward(before.questions)
    kept_moved_forward = tx.keeps_rule(
      "a question only moves forward, and a ruling is final unless withdrawn",
      moved_forward,
    )
    proved require kept_moved_forward

    if not tx.skips_proof {
      proved require if before.is_valid() { after.is_valid() }
      proved require after.follows(before)
    }
  }
}

fn is_revised(earlier: Exercise?, later: Exercise?) -> Bool {
  was = earlier else return true
  now = later else return false
  (now.tutor, now.prompt) == (was.tutor, was.prompt)
    and if now.revision == was.revision {
      now.pattern == was.pattern
    } else {
      now.revision > was.revision and not was.is_catching_up
    }
}

// Whether the exercise's pattern allows the sentence, or its tutor accepted it for that exercise.
pub spec fn State.allows(self, name: Text, sentence: [Text]) -> Bool {
  @exercises.contents().get(name) is some(exercise)
    and (notation.allows(exercise.pattern, sentence) or @questions.has_accepted(name, sentence))
}

pub spec fn State.is_valid(self) -> Bool {
  every wording: Wording {
    if @questions.row(wording) is some(question) { @is_valid_question(wording, question) }
  }
}

// It belongs to its exercise's tutor, and its mark is about its own wording. Unless that mark is
// for an earlier revision, the corrections give a sentence that's allowed in that exercise.
spec fn State.is_valid_question(self, wording: Wording, question: Question) -> Bool {
  @exercises.contents().get(wording.0) is some(exercise)
    and exercise.tutor == question.tutor
    and question.revision <= exercise.revision
    and question.mark.words.join(" ") == wording.1
    and not question.has_first_version_mark
    and question.mark.leads_to_nearest()
    and (if question.stage is :accepted { question.mark.nearest == question.mark.words })
    and (if question.stage is :withdrawn { question.revision < exercise.revision })
    and (if question.stage.is_open and question.revision == exercise.revision {
      assessment.goes_to_tutor(exercise.pattern, question.mark.words)
    })
    and (if question.revision == exercise.revision { @allows(wording.0, question.mark.nearest) })
}

pub proof fn new_state_is_valid() { claim State {}.is_valid() }

pub fn State.exercise(self, name: Str) -> Exercise fails Refusal {
  claim if @exercises.row(name) is some(saved) { succeeds and result == saved } else { fails }

  @exercises.get(name) else fail Refusal(:not_found, "there's no such exercise")
}

pub fn State.own_exercise(self, tutor: Str, name: Str) -> Exercise fails Refusal {
  claim if @exercises.row(name) is some(saved) and saved.tutor == tutor {
    succeeds and result == saved
  } else {
    fails
  }

  exercise = @exercise(name)
  if exercise.tutor != tutor { fail Refusal(:forbidden, "that's another tutor's exercise") }
  exercise
}

// Repeating a definition does nothing, so a call whose response was lost can be sent again.
pub fn State.define(edit self, name: ExerciseName, exercise: Exercise) fails Refusal {
  if @exercises.get(name) is some(existing) {
    Exercise { tutor, prompt, pattern, .. } = existing
    if (tutor, prompt, pattern) == (exercise.tutor, exercise.prompt, exercise.pattern) { return }
    fail Refusal(:conflict, "a different exercise already has that name")
  }

  if @exercises.count_by(it => it.tutor, exercise.tutor) >= max_exercises_per_tutor {
    fail Refusal(:too_many, "a tutor may have {max_exercises_per_tutor} exercises")
  }

  @exercises.insert(name, exercise)
}

// An answer, with what the pattern alone makes of it.
pub data Submission { exercise: Text, revision: Int, sender: Text, assessment: Assessment }

pub fn State.is_revised_since(self, submission: Submission) -> Bool {
  @exercises.get(submission.exercise)?.revision != submission.revision
}

spec fn State.has_pattern_of(self, submission: Submission) -> Bool {
  @exercises.row(submission.exercise)?.pattern == submission.assessment.pattern
    and @exercises.row(submission.exercise)?.revision == submission.revision
}

fn State.question_about(self, submission: Submission) -> Question? {
  claim @has_pattern_of(submission)
  claim result == @questions.unsettled(submission.exercise, submission.assessment.mark.words)

  question = try @questions.about(@referral_for(submission).wording())
  if question.stage.is_settled { none } else { question }
}

// What an answer gets at its exercise's current revision, or what has to be done before it can.
pub type Standing =
  | marked(Mark)
  | waiting(Question)
  | needs_question
  | behind            // Its open question has yet to be caught up with this revision.
  | rejected_earlier  // It's rejected or withdrawn, and has yet to be marked for this revision.

pub fn State.standing(self, submission: Submission) -> Standing {
  Submission { exercise, revision, assessment, .. } = submission
  if @question_about(submission) is some(known) and assessment.defers_to(known.mark) {
    if known.is_behind(revision) { return :behind }
    if known.stage.is_open { return :waiting(known) }
    if known.needs_new_mark(revision) { return :rejected_earlier }
    return :marked(first_version.mended(@questions, exercise, known, assessment) else known.mark)
  }

  if assessment.needs_tutor { :needs_question } else { :marked(assessment.mark) }
}

// Whether a closed question's mark is still right, so that its words needn't be assessed again.
pub fn State.can_send_saved_mark(self, name: Str, question: Question) -> Bool fails Refusal {
  Exercise { pattern, revision, .. } = @exercise(name)
  question.stage is :accepted
    or (question.revision == revision
      and not first_version.may_need_mending(@questions, name, question, pattern))
}

// Returns none if the sender has too many questions open with the exercise's tutor.
pub fn State.refer(edit self, submission: Submission, new_id: Str) -> Question? {
  require submission.assessment.needs_tutor
  claim if (old self).is_valid() { @is_valid() }

  claim @has_pattern_of(submission)
  claim result == @questions.unsettled(submission.exercise, submission.assessment.mark.words)

  spec before = self
  question = @questions.refer(@referral_for(submission), new_id)
  proof stays_valid(before, self)
  question
}

pub fn State.save_rejected_mark(edit self, submission: Submission, given: Mark) fails Refusal {
  claim if (old self).is_valid() { @is_valid() }

  if @is_revised_since(submission) { fail questions.revised_meanwhile() }
  @questions.replace_rejected_mark(@referral_for(submission), given)
}

pub fn State.rule(edit self, tutor: Str, id: Str, ruling: Ruling) fails Refusal {
  claim if (old self).is_valid() { @is_valid() }
  claim if succeeds { Questions.rule returned _ }

  ((name, _), question) = @questions.for_tutor(tutor, id)
  if question.is_behind(@exercise(name).revision) { fail questions.revised_meanwhile() }
  @questions.rule(tutor, id, ruling)
}

// The answer was assessed from an earlier state, so this checks that it's for the same pattern.
fn State.referral_for(self, submission: Submission) -> Referral {
  Submission { exercise, revision, sender, assessment } = submission
  saved = @exercises.get(exercise) else panic("an exercise is never removed")
  if saved.revision != revision or saved.pattern != assessment.pattern {
    panic("the answer was assessed for another revision")
  }

  Referral { exercise, revision, tutor: saved.tutor, sender, mark: assessment.mark }
}

pub data Attendance { tutor: Text, id: Text }

pub fn State.attend(edit self, tutor: Str, new_id: Str) -> Attendance {
  @attendances.put(tutor, new_id)
  Attendance { tutor, id: new_id }
}

pub fn State.is_latest(self, attendance: Attendance) -> Bool {
  @attendances.get(attendance.tutor) == attendance.id
}

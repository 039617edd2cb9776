// Which mark an answer has in a saved state, and the rules that such a mark keeps. `methods.mark`
// claims to return it.
part of state

// This is none if the answer is refused or has to wait, or its mark is yet to be worked out.
pub spec fn State.mark_for(self, name: Str, answer: Str) -> Mark? {
  exercise = try @exercises.contents().get(name)
  assessed = try Assessment.of(exercise.pattern, answer)
  if @questions.unsettled(name, assessed.mark.words) is some(question)
      and assessed.defers_to(question.mark) {
    if question.stage.is_open or question.needs_new_mark(exercise.revision) { return none }
    return first_version.mended(@questions, name, question, assessed) else question.mark
  }

  if assessed.needs_tutor { none } else { assessed.mark }
}

pub proof fn marks_are_right(saved: State, name: Text, answer: Text) {
  require saved.is_valid()

  // An answer gets full marks only if the pattern allows it, or the tutor accepted it.
  claim if saved.mark_for(name, answer) is some(given) and given.score == full_marks {
    saved.allows(name, words.split(answer))
  }

  // Any sentence that the pattern allows gets full marks, without waiting.
  claim if saved.exercises.row(name) is some(exercise)
      and Assessment.of(exercise.pattern, answer) is not none
      and notation.allows(exercise.pattern, words.split(answer)) {
    saved.mark_for(name, answer) is some(given)
      and given.score == full_marks
      and given.corrections.is_empty()
  }

  // The mark is about the student's own sentence, and its corrections give an allowed one.
  claim if saved.mark_for(name, answer) is some(given) {
    given.words.join(" ") == words.split(answer).join(" ")
      and given.leads_to_nearest()
      and saved.allows(name, given.nearest)
  }
}

// This holds of any saved data, even an earlier version's.
pub proof fn saved_questions_decide(saved: State, name: Text, answer: Text) {
  claim if saved.exercises.row(name) is some(exercise)
      and Assessment.of(exercise.pattern, answer) is not none
      and saved.questions.unsettled(name, words.split(answer)) is some(question)
      and question.mark.words == words.split(answer) {
    if notation.allows(exercise.pattern, words.split(answer)) {
      saved.mark_for(name, answer)?.score == full_marks
    } else if question.stage.is_open or question.needs_new_mark(exercise.revision) {
      saved.mark_for(name, answer) is none
    } else {
      saved.mark_for(name, answer)?.score == question.mark.score
        and (question.has_first_version_mark or saved.mark_for(name, answer) == question.mark)
    }
  }
}

// If the sentence has a question, that's settled, or else open at this revision.
pub spec fn State.has_no_ruling(self, name: Str, sentence: [Text], revision: Int) -> Bool {
  question = @questions.unsettled(name, sentence) else return true
  question.stage.is_open and question.revision >= revision
}

// However the exercise was revised, a wording with no ruling waits just if the current pattern
// needs the tutor, and otherwise has that pattern's own mark, as it would in a new exercise.
pub proof fn revisions_leave_no_trace(saved: State, name: Text, answer: Text) {
  require saved.is_valid()

  claim if saved.exercises.row(name) is some(exercise)
      and Assessment.of(exercise.pattern, answer) is some(assessed) {
    if saved.has_no_ruling(name, words.split(answer), exercise.revision) {
      saved.mark_for(name, answer) == if assessed.needs_tutor { none } else { some(assessed.mark) }
    }
  }
}

// An accepted wording has full marks, whatever the pattern is now.
pub proof fn accepted_wordings_keep_full_marks(saved: State, name: Text, answer: Text) {
  require saved.is_valid()

  claim if saved.exercises.row(name) is some(exercise)
      and Assessment.of(exercise.pattern, answer) is not none
      and saved.questions.row_for(name, words.split(answer)) is some(question)
      and question.stage is :accepted
      and question.mark.words == words.split(answer) {
    saved.mark_for(name, answer)?.score == full_marks
  }
}

// Once a wording is withdrawn or rejected, it never waits again, and only has full marks while the
// pattern allows it.
pub proof fn withdrawals_last(earlier: State, later: State, name: Text, answer: Text) {
  require later.follows(earlier), later.is_valid()
  require earlier.questions.has_rejected(name, words.split(answer).join(" "))

  claim later.exercises.row(name) is some(exercise)
    and not later.has_no_ruling(name, words.split(answer), exercise.revision)
    and if later.mark_for(name, answer)?.score == full_marks {
      notation.allows(exercise.pattern, words.split(answer))
    }
}

// ## Identical answers get identical marks

// Whether every ruling still stands or was withdrawn, and no exercise has gone back a revision. For
// one that's still at the same revision, its pattern, its acceptances and its rulings' marks are as
// they were, and any new or reopened question is about words that needed one. `State.rules`
// requires it of each change.
pub spec fn State.follows(self, earlier: State) -> Bool {
  keeps_exercises = every name: Text {
    if earlier.exercises.row(name) is some(was) {
      @exercises.row(name) is some(now)
        and now.revision >= was.revision
        and (if now.revision == was.revision { now.pattern == was.pattern })
    }
  }

  asks_rightly = every wording: Wording {
    if @questions.row(wording) is some(question)
        and not question.stage.is_settled
        and @unrevised(earlier, wording.0) is some(exercise) {
      (earlier.questions.row(wording) is some(was)
          and not was.stage.is_settled
          and was.mark.words == question.mark.words)
        or assessment.goes_to_tutor(exercise.pattern, question.mark.words)
    }
  }

  no_new_first_version_marks = every wording: Wording {
    if @questions.row(wording) is some(question)
        and question.stage is :accepted
        and question.has_first_version_mark {
      earlier.questions.row(wording) == question
    }
  }

  keeps_exercises and asks_rightly and no_new_first_version_marks and every wording: Wording {
    if earlier.questions.row(wording) is some(was)
        and was.stage is :accepted | :rejected | :withdrawn {
      @questions.row(wording) is some(now)
        and (now.stage.counts_as_rejected() or now == was)
        and (if @unrevised(earlier, wording.0) is some(exercise)
            and not was.needs_new_mark(exercise.revision) {
              now == was
            })
    }
  }
}

// The exercise, if it's still at the revision that it was.
spec fn State.unrevised(self, earlier: State, name: Text) -> Exercise? {
  was = try earlier.exercises.row(name)
  if @exercises.row(name)?.revision == was.revision { was } else { none }
}

// So it holds across any number of changes.
pub proof fn follows_is_transitive(first: State, second: State, third: State) {
  claim first.follows(first)
  claim if second.follows(first) and third.follows(second) { third.follows(first) }
}

// Once an answer has a mark, any answer with the same words gets that mark, and doesn't wait,
// until the exercise is revised.
pub proof fn identical_answers_get_identical_marks(
  earlier: State,
  later: State,
  name: Text,
  first: Text,
  second: Text,
) {
  require later.follows(earlier), words.split(first) == words.split(second)

  claim if earlier.mark_for(name, first) is some(given)
      and later.unrevised(earlier, name) is some(exercise)
      and Assessment.of(exercise.pattern, second) returns _ {
    later.mark_for(name, second) == given
  } by {
    // Both answers are assessed alike, and any saved mark is mended alike in both states.
    prove if later.unrevised(earlier, name) is some(same) {
      identical(Assessment.of(same.pattern, first), Assessment.of(same.pattern, second))
    }

    prove every question: Question {
      every assessed: Assessment {
        first_version.mended(later.questions, name, question, assessed)
          == first_version.mended(earlier.questions, name, question, assessed)
      }
    }
  }
}

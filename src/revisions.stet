// What revising an exercise's pattern does to its questions.
part of state

const max_overruled = 100

// A tutor's new pattern. Marking is slow, so the exercise's wordings are assessed against it before
// the change begins, and are kept here by question id.
pub data Draft {
  tutor: Text,
  exercise: Text,
  pattern: Notation,
  replaces: Int,
  assessments: Map<Text, Frozen<Assessment>> = Map(),
}

pub data Report { revision: Int, settled: Int, open: Int, overruled: List<Text> }
pub Report is Json

// Returns false for the current pattern, so a call whose response was lost can be sent again.
pub fn State.is_changed_by(self, draft: Draft) -> Bool fails Refusal {
  current = @own_exercise(draft.tutor, draft.exercise)
  if draft.pattern == current.pattern { return false }
  if draft.replaces != current.revision {
    fail Refusal(:conflict, "the exercise is now at revision {current.revision}")
  }

  true
}

pub fn Draft.lacks(self, question: Question) -> Bool {
  (question.stage.is_open or question.stage is :rejected) and not @assessments.has(question.id)
}

fn Draft.assessment_of(self, question: Question) -> Frozen<Assessment> {
  found = @assessments.get(question.id) else panic("the draft lacks a question")
  if found.pattern != @pattern or found.mark.words != question.mark.words {
    panic("the draft has the wrong assessment")
  }

  found
}

// Returns what `revise` would.
pub fn State.preview(self, draft: Draft) -> Report? fails Refusal {
  is_changed = @is_changed_by(draft)
  var settled = 0, open = 0, allowed = List<(Text, Text)>()
  for wording in @questions.wordings_of(draft.exercise) {
    question = @questions.about(wording) else panic("a listed wording has a question")
    if draft.lacks(question) { return none }
    if question.stage.is_open {
      stays_open = not is_changed or draft.assessment_of(question).needs_tutor
      if stays_open { open += 1 } else { settled += 1 }
    }

    if question.stage is :rejected and draft.assessment_of(question).mark.score == full_marks {
      allowed.push((question.id, wording.1))
    }
  }

  allowed.sort()  // Ids are in the order that their questions were made.
  Report {
    revision: @exercise(draft.exercise).revision + Int(is_changed),
    settled,
    open,
    overruled: allowed.first_items(max_overruled).map(found => found.1),
  }
}

// Changes nothing and returns none if the draft lacks a question, which must have come since.
pub fn State.revise(edit self, draft: Draft) -> Report? fails Refusal {
  report = try @preview(draft)
  if not @is_changed_by(draft) { return report }

  current = @exercise(draft.exercise)
  revision = current.revision + 1
  @exercises.put(draft.exercise, Exercise { ..current, pattern: draft.pattern, revision })
  for wording in @questions.wordings_of(draft.exercise) {
    question = @questions.about(wording) else panic("a listed wording has a question")
    if not question.stage.is_open { continue }
    assessed = draft.assessment_of(question)
    @questions.revise(wording, assessed.mark, revision, assessed.needs_tutor)
  }

  report
}

// What revising an exercise's pattern does to its questions.
//
// One small change makes the revision, since every other change would have to wait for a large one.
// That leaves the exercise's open questions *behind*, and later changes catch them up, a few at a
// time. Nobody is shown a question that's behind, and no further revision is made while one is.
part of state

const max_overruled = 100

// A tutor's new pattern, and what it makes of the exercise's wordings, by question id.
pub data Draft {
  tutor: Text,
  exercise: Text,
  pattern: Notation,
  replaces: Int,
  assessments: Map<Text, Frozen<Assessment>> = Map(),
}

pub data Report { revision: Int, settled: Int, open: Int, overruled: List<Text> }
pub Report is Json

// Returns false for the current pattern, so a call whose response was lost can be sent again.
pub fn State.is_changed_by(self, draft: Draft) -> Bool fails Refusal {
  current = @own_exercise(draft.tutor, draft.exercise)
  if draft.pattern == current.pattern { return false }
  if draft.replaces != current.revision {
    fail Refusal(:conflict, "the exercise is now at revision {current.revision}")
  }

  true
}

// What the draft would do to this state. It has to have assessed the open and rejected wordings.
pub fn State.report_on(self, draft: Draft) -> Report fails Refusal {
  is_changed = @is_changed_by(draft)
  var settled = 0, open = 0, allowed = List<(Text, Text)>()
  for row in @questions.of_exercise(draft.exercise) {
    (id, stage) = row.read(question => (question.id, question.stage))
    if not stage.depends_on_pattern() { continue }
    assessed = draft.assessments.get(id) else panic("the draft lacks a question")
    if stage.counts_as_rejected() {
      if assessed.mark.score == full_marks { allowed.push((id, row.key().1)) }
    } else if is_changed and not assessed.needs_tutor {
      settled += 1
    } else {
      open += 1
    }
  }

  allowed.sort()  // Ids are in the order that their questions were made.
  Report {
    revision: @exercise(draft.exercise).revision + Int(is_changed),
    settled,
    open,
    overruled: allowed.first_items(max_overruled).map(found => found.1),
  }
}

// Returns false if the exercise has that pattern already.
pub fn State.revise(edit self, draft: Draft) -> Bool fails Refusal {
  claim if (old self).is_valid() { @is_valid() }

  // Only the exercise's own tutor revises it, and only from the revision that they named.
  claim every name: Text {
    if succeeds and result and name == draft.exercise {
      (old @exercises).row(name) is some(was)
        and (was.tutor, was.revision) == (draft.tutor, draft.replaces)
        and @exercises.row(name) is some(now)
        and now.pattern == draft.pattern
        and now.revision == was.revision + 1
    } else {
      @exercises.row(name) == (old @exercises).row(name)
    }
  }

  if not @is_changed_by(draft) { return false }
  @begin_revision(draft.exercise, draft.pattern)
  true
}

// Withdraws an acceptance, in a revision that keeps the pattern. Returns false, and changes
// nothing, if there has been another revision since the draft was made.
pub fn State.withdraw(edit self, draft: Draft, sentence: Str) -> Bool fails Refusal {
  claim if succeeds and (old self).is_valid() { @is_valid() }

  // Only the exercise's own tutor withdraws a wording, and no pattern changes.
  claim every name: Text {
    if succeeds and result and name == draft.exercise {
      (old @exercises).row(name) is some(was)
        and was.tutor == draft.tutor
        and @exercises.row(name) is some(now)
        and (now.pattern, now.revision) == (was.pattern, was.revision + 1)
    } else if succeeds {
      @exercises.row(name) == (old @exercises).row(name)
    }
  }

  // That wording then counts as rejected, and every other question is as it was.
  claim if succeeds and result { @questions.has_rejected(draft.exercise, sentence) }
  claim every other: Wording {
    other == (draft.exercise, sentence) or @questions.row(other) == (old @questions).row(other)
  }

  current = @own_exercise(draft.tutor, draft.exercise)
  if current.revision != draft.replaces { return false }
  @begin_revision(draft.exercise, current.pattern)
  @questions.withdraw((draft.exercise, sentence))
  true
}

fn State.begin_revision(edit self, name: Text, pattern: Notation) fails Refusal {
  current = @exercise(name)
  if current.is_catching_up { fail questions.revised_meanwhile() }
  revision = current.revision + 1
  @exercises.put(name, Exercise { ..current, pattern, revision, is_catching_up: true })
}

// Brings the questions about the assessed words up to that revision, if they're still behind.
pub fn State.catch_up(edit self, name: Text, revision: Int, batch: [Frozen<Assessment>]) {
  claim if (old self).is_valid() { @is_valid() }
  claim @follows(old self)
  claim every wording: Wording {
    is_at_most_caught_up((old self).questions.row(wording), @questions.row(wording), revision)
  }

  current = @exercises.get(name) else panic("an exercise is never removed")
  if current.revision != revision { return }
  for assessed in batch {
    invariant if (old self).is_valid() { @is_valid() }
    invariant @follows(old self)
    invariant every wording: Wording {
      is_at_most_caught_up((old self).questions.row(wording), @questions.row(wording), revision)
    }

    if current.pattern != assessed.pattern { panic("the words were assessed for another revision") }
    wording = (name, assessed.mark.words.join(" "))
    @questions.catch_up(wording, assessed.mark, revision, assessed.needs_tutor)
  }
}

spec fn is_at_most_caught_up(earlier: Question?, later: Question?, revision: Int) -> Bool {
  later == earlier
    or (earlier is some(was)
      and was.is_behind(revision)
      and later is some(now)
      and (now.id, now.tutor, now.revision) == (was.id, was.tutor, revision)
      and (now.stage == was.stage or now.stage == was.stage.once_settled()))
}

// Records that none of the exercise's questions is behind that revision.
pub fn State.finish_revision(edit self, name: Text, revision: Int) {
  current = @exercises.get(name) else panic("an exercise is never removed")
  if current.revision != revision { return }
  @exercises.put(name, Exercise { ..current, is_catching_up: false })
}

// The exercises whose questions may be behind, for one tutor or for all.
pub fn State.catching_up(self, tutor: Str? = none) -> List<Text> {
  if tutor is some(name) {
    return @exercises.all_with_key(it => it.catching_up, name).keys()
  }

  @exercises.all_by(it => it.catching_up).keys()
}

// Callbacks wait for a revision to finish, since it may settle their questions.
pub fn State.has_callbacks_due(self, tutor: Str) -> Bool {
  @questions.has_unasked(tutor) and @catching_up(tutor).is_empty()
}

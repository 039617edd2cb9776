// A wording's current mark, for the method `mark` and for a late mark. `State.standing` decides
// what both get, and this does the slow work that it calls for.
part of methods

type Answer = Text where it.size <= 32_000
data MarkParams is Json { exercise: ExerciseName, answer: Answer }

fn mark(sender: Str, params: MarkParams) -> Progress {
  // Whoever sends it, the answer gets the mark that it has in the saved state, or else waits.
  claim if succeeds {
    last saved_state.Database<State>.state returned saved
      and saved.exercise(params.exercise) returns current
      and result.reports(saved.mark_for(params.exercise, params.answer), current.revision)
  }

  // A wording that has a ruling never waits, and none waits for an earlier revision's question.
  claim if succeeds and result is not :done(_) {
    last saved_state.Database<State>.state returned saved
      and saved.exercise(params.exercise) returns current
      and saved.has_no_ruling(params.exercise, words.split(params.answer), current.revision)
  }

  // If it waits, that's for the question about its own wording.
  claim if succeeds and result is :has_question(question) {
    last saved_state.Database<State>.state returned saved
      and saved.questions.row_for(params.exercise, words.split(params.answer)) == question
  }

  claim if succeeds and result is :needs_question(new) {
    new.exercise == params.exercise and new.assessment.mark.words == words.split(params.answer)
  }

  // Nothing else refuses it.
  claim if fails {
    State.exercise failed _
      or assess failed _
      or State.is_revised_since returned true
      or catch_up_question failed _
      or renew_rejected_mark failed _
  }

  Exercise { pattern, revision, .. } = database.state().exercise(params.exercise)
  assessment = assess(pattern, params.answer)
  submission = Submission { exercise: params.exercise, revision, sender, assessment }

  // A question that a revision has put out of date is saved anew, and then this looks again. That
  // may have settled it, and meanwhile another call may have saved a mark or a ruling first.
  loop {
    state = database.state()
    if state.is_revised_since(submission) { fail questions.revised_meanwhile() }
    match state.standing(submission) {
      :marked(given) => return :done(rpc.result(MarkResult.marked(SentMark(given, revision))))
      :waiting(question) => return :has_question(question)
      :needs_question => return :needs_question(submission)
      :behind => catch_up_question(submission)
      :rejected_earlier => renew_rejected_mark(state, submission)
    }
  }
}

fn assess(pattern: Str, answer: Str) -> Assessment {
  claim if succeeds { Assessment.of(pattern, answer) == result }
  claim if Assessment.of(pattern, answer) is not none {
    succeeds or fails Refusal { code: :try_later, .. }
  }

  compute(() => Assessment(pattern, answer))
}

fn catch_up_question(submission: Submission) {
  Submission { exercise, revision, assessment, .. } = submission
  batch = [Frozen.of(assessment)]
  database.change(rules.no_caller(), (saved, _) => saved.catch_up(exercise, revision, batch))
}

// Comparing every rejected wording with every accepted one could take a revision hours. So each
// gets its new mark here, when it's next sent.
fn renew_rejected_mark(state: State, submission: Submission) {
  // What's saved is the pattern's mark, or a nearer one from the sentences accepted before this
  // revision.
  claim before rejected_mark(_, name, by_pattern, limit) {
    name == submission.exercise
      and by_pattern == submission.assessment.mark
      and limit == submission.revision
  }

  claim before State.save_rejected_mark(_, saved, given) {
    saved == submission and rejected_mark returned given
  }

  Submission { exercise, revision, assessment, .. } = submission
  given = rejected_mark(state, exercise, assessment.mark, before_revision: revision)
  database.change(rules.no_caller(), (saved, _) => saved.save_rejected_mark(submission, given))
}

// A rejected wording's mark is its best against the pattern and the accepted wordings. Those are
// all that there are when it's rejected, and at a later revision, those from before that revision.
fn rejected_mark(state: State, exercise: Str, by_pattern: Mark, before_revision: Int?) -> Mark {
  claim before Questions.accepted_sentences(_, name, limit) {
    name == exercise and limit == before_revision
  }

  claim if succeeds {
    last Questions.accepted_sentences returned sentences
      and result == by_pattern.or_nearer(sentences)
  }

  compute_nearer(by_pattern, state.questions.accepted_sentences(exercise, before_revision))
}

fn compute_nearer(by_pattern: Mark, accepted: [List<Text>]) -> Mark {
  claim if succeeds { result == by_pattern.or_nearer(accepted) }

  compute(() => by_pattern.or_nearer(accepted))
}

// The mark for a closed question, which a busy connection may only hear of after revisions. It's
// what the same answer would get now, but this saves nothing, so a full disk can't hold it up.
pub fn late_mark(state: State, question: Question) -> SentMark {
  ((exercise, _), _) = state.questions.for_tutor(question.tutor, question.id)
  Exercise { pattern, revision, .. } = state.exercise(exercise)
  if state.can_send_saved_mark(exercise, question) { return SentMark(question.mark, revision) }

  assessment = compute(() => Assessment.of_words(pattern, question.mark.words))
  submission = Submission { exercise, revision, sender: question.first_sender, assessment }
  match state.standing(submission) {
    :marked(given) => SentMark(given, revision)
    :rejected_earlier =>
      SentMark(rejected_mark(state, exercise, submission.assessment.mark, revision), revision)

    // A settled wording that would go to the tutor again has no newer mark.
    :needs_question => SentMark(question.mark, question.revision)
    :waiting(_) | :behind => panic("the question is closed")
  }
}

// The method `withdraw`. Marks never change within a revision, so a withdrawal makes a new one with
// the same pattern. Like any other, that puts the rejected wordings' marks out of date, including
// those that lead to the withdrawn wording.
part of methods

data WithdrawParams is Json { exercise: ExerciseName, wording: Answer }

fn withdraw(tutor: Str, params: WithdrawParams) -> Outcome {
  // Only the wording that the tutor sent is withdrawn, and only its own tutor learns its ruling.
  spec named = words.split(params.wording).join(" ")
  claim before State.withdraw(_, made, withdrawn) {
    (made.tutor, made.exercise, withdrawn) == (tutor, params.exercise, named)
  }

  claim before Questions.can_withdraw(_, wording) {
    wording == (params.exercise, named) and State.own_exercise(_, tutor, params.exercise) returned _
  }

  // The tutor is only told that it's done once the wording is saved as withdrawn or rejected.
  claim if succeeds {
    Questions.can_withdraw returned false
      or (State.withdraw returned true and saved_state.Database<State>.change returned _)
  }

  exercise = params.exercise
  loop {
    state = caught_up_state(tutor)
    Exercise { pattern, revision, .. } = state.own_exercise(tutor, exercise)
    sentence = assess(pattern, params.wording).mark.words.join(" ")
    if not state.questions.can_withdraw((exercise, sentence)) { return rpc.result(true) }

    // As in `revise`, the slow work is done first, so questions aren't behind for long. There's no
    // report, so the rejected wordings are left out.
    var draft = Draft { tutor, exercise, pattern, replaces: revision }
    assess_questions(edit draft, state, stage => stage.is_open)
    if database.change(rules.no_caller(), (saved, _) => saved.withdraw(draft, sentence)) {
      finish_revision(edit draft)
      return rpc.result(true)
    }
  }
}

// Why each change keeps the state valid.
part of state

// Within a revision, what's allowed stays allowed, so only a question that's new or has a new mark
// needs looking at.
proof fn stays_valid(before: State, after: State) {
  require every name: Text {
    if before.exercises.row(name) is some(exercise) { after.exercises.row(name) == exercise }
  }

  require every wording: Wording {
    if before.questions.row(wording) is some(was) and was.stage is :accepted {
      after.questions.row(wording) == was
    }
  }

  require every wording: Wording {
    if after.questions.row(wording) is some(now) {
      (before.questions.row(wording) is some(was)
          and was.tutor == now.tutor
          and was.mark == now.mark
          and was.revision == now.revision
          and was.stage.is_open == now.stage.is_open
          and (was.stage is :accepted) == (now.stage is :accepted)
          and (was.stage is :withdrawn) == (now.stage is :withdrawn)
          and was.has_first_version_mark == now.has_first_version_mark)
        or after.is_valid_question(wording, now)
    }
  }

  claim if before.is_valid() { after.is_valid() }
}

// The method `revise`, and the work that it leaves. revisions.stet says how a revision is saved.
part of methods

const questions_per_change = 100
const retry_interval = 5s

data ReviseParams is Json {
  exercise: ExerciseName,
  pattern: Notation,
  revision: Int,
  preview: Bool = false,
}

fn revise(tutor: Str, params: ReviseParams) -> Outcome {
  // A preview never makes the revision, and nor does a pattern that `define` would refuse.
  claim before State.revise(_, draft) {
    not params.preview
      and (draft.tutor, draft.exercise, draft.replaces) == (tutor, params.exercise, params.revision)
      and draft.pattern == params.pattern
      and intake.check_new_pattern(params.pattern) returned _
  }

  ReviseParams { exercise, pattern, revision, preview } = params
  var draft = Draft { tutor, exercise, pattern, replaces: revision }
  loop {
    state = caught_up_state(tutor)
    is_changed = state.is_changed_by(draft)
    if is_changed { compute(() => intake.check_new_pattern(pattern)) }

    // Nearly all of the slow work is done here, so questions aren't behind for long.
    report = work_out_report(edit draft, state)
    if preview or not is_changed { return rpc.result(report) }

    // Answers and rulings may have come since, and they count as before the revision.
    earlier = database.change(rules.no_caller(), (saved, _) => {
      snapshot = Frozen.of(copy saved)
      if saved.revise(draft) { some(snapshot) } else { none }
    }) else continue

    final_report = work_out_report(edit draft, earlier)
    finish_revision(edit draft)
    return rpc.result(final_report)
  }
}

fn work_out_report(edit draft: Draft, state: State) -> Report {
  assess_questions(edit draft, state, stage => stage.depends_on_pattern())
  compute(() => state.report_on(draft))
}

fn assess_questions(edit draft: Draft, state: State, is_wanted: fn(Stage) -> Bool) {
  name = copy draft.exercise
  for row in state.questions.of_exercise(name) {
    question = row.value()
    if is_wanted(question.stage) { _ = assess_once(edit draft, question) }
  }
}

fn assess_once(edit draft: Draft, question: Question) -> Frozen<Assessment> {
  if draft.assessments.get(question.id) is some(known) { return known }
  assessed = Frozen.of(compute(() => Assessment.of_words(draft.pattern, question.mark.words)))
  draft.assessments[question.id] = assessed
  assessed
}

// The draft's revision has been made. Several tasks may finish it at once.
fn finish_revision(edit draft: Draft) {
  revision = draft.replaces + 1
  var after: Wording? = none
  loop {
    page = database.state().questions.page_of(draft.exercise, after, questions_per_change)
    after = (page.last() else break).0
    var batch = List<Frozen<Assessment>>()
    for (_, question) in page {
      if question.is_behind(revision) { batch.push(assess_once(edit draft, question)) }
    }

    database.change(
      rules.no_caller(),
      (saved, _) => saved.catch_up(draft.exercise, revision, batch),
    )
  }

  database.change(rules.no_caller(), (saved, _) => saved.finish_revision(draft.exercise, revision))
}

fn resume_revision(name: Str, state: State) {
  Exercise { tutor, pattern, revision, .. } = state.exercise(name)
  var draft = Draft { tutor, exercise: name, pattern, replaces: revision - 1 }
  finish_revision(edit draft)
}

// Returns a state in which none of the tutor's questions is behind.
fn caught_up_state(tutor: Str) -> Frozen<State> {
  claim if succeeds {
    last saved_state.Database<State>.state returned latest and identical(latest, result)
  }

  loop {
    state = database.state()
    [name, ..] = state.catching_up(tutor) else return state
    resume_revision(name, state)
  }
}

// A crash or a disk fault may cut a revision short, with students still waiting for its marks.
pub fn keep_finishing_revisions() {
  loop {
    state = database.state()
    for name in state.catching_up() {
      tasks.isolated(() => resume_revision(name, state)) catch _ {
        Log.line("can't finish a revision yet")
      }
    }

    if tasks.sleep(retry_interval) is not :woke { return }
  }
}

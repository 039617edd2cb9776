// The methods that a client can call.
part answering, revising, withdrawing

import cores
import error
import json { Json }
import tasks
import server/rules
import server/saved_state
import ./assessment { Assessment }
import ./intake
import ./marking { Mark }
import ./questions { Question, Questions, Ruling, Stage, Wording }
import ./rpc { Call, Outcome, Refusal }
import ./session { Role, Session }
import ./state {
  database, Draft, Exercise, ExerciseName, Notation, Prompt, Report, State, Submission,
}
import ./views { MarkResult, SentMark }
import ./words

const questions_per_page = 100

type Progress = done(Outcome) | needs_question(Submission) | has_question(Question)

// Whether the client is to be told this mark and revision, where no mark means that the answer
// waits.
spec fn Progress.reports(self, expected: Mark?, revision: Int) -> Bool {
  match self {
    :done(outcome) => expected is some(given)
      and outcome is :result(sent)
      and json.spells(sent.text(), MarkResult.marked(SentMark(given, revision)))
    :needs_question(_) => expected is none
    :has_question(question) => match views.mark_result(question) {
      :marked(sent) => expected is some(given) and sent == SentMark(given, revision)
      :waiting(ticket) => expected is none and ticket.question == question.id
    }
  }
}

// Runs the calls in order. Neighboring `mark` calls save their new questions together, so that a
// batch of homework waits for the disk only one time.
pub fn run_all(edit session: Session, messages: [rpc.Message]) -> List<Outcome> {
  var progress = List<Progress>()
  for neighbors in messages.chunks_by(message => message is :call(call) and call.method == "mark") {
    progress.append(open_questions(neighbors.map(message => run(edit session, message))))
  }

  progress.map(each => match each {
    :done(outcome) => outcome
    :needs_question(_) => :error(unsaved())
    :has_question(question) => {
      if question.stage.is_open { session.awaited.add(question.id) }
      rpc.result(views.mark_result(question))
    }
  })
}

// If the questions can't be saved, this returns the list as it was.
fn open_questions(take progress: List<Progress>) -> List<Progress> {
  if not progress.any(each => each is :needs_question(_)) { return progress }
  database.change(rules.no_caller(), (saved, tx) => progress.map(each => {
    :needs_question(submission) = each else return each
    if saved.is_revised_since(submission) { return :done(:error(questions.revised_meanwhile())) }
    match saved.refer(submission, tx.new_id()) {
      some(question) => Progress.has_question(question)

      // The sender's quota is full, but the revision may yet settle enough to make room.
      none if saved.catching_up().has(submission.exercise) =>
        :done(:error(questions.revised_meanwhile()))
      none =>
        :done(:error(Refusal(:too_many, "too many of your answers are waiting for this tutor")))
    }
  })) catch failure {
    Log.line("can't save new questions: {failure}")
    progress
  }
}

fn run(edit session: Session, message: rpc.Message) -> Progress {
  dispatch(edit session, message) catch e {
    match e {
      Refusal(refusal) => :done(:error(refusal))
      error.Error(failure) => {
        Log.line("can't save a change: {failure}")
        :done(:error(unsaved()))
      }
    }
  }
}

fn dispatch(edit session: Session, message: rpc.Message) -> Progress {
  // Questions are only listed, counted or ruled on in the name of the tutor who has signed in.
  claim before Questions.open_for(_, asker, _, _) { (old session).is_tutor(asker) }
  claim before Questions.unanswered_count(_, asker) { (old session).is_tutor(asker) }
  claim before Questions.for_tutor(_, asker, _) { (old session).is_tutor(asker) }

  // So are patterns shown and revised, and acceptances withdrawn.
  claim before State.own_exercise(_, asker, _) { (old session).is_tutor(asker) }

  // Only marking looks one up without asking whose it is.
  claim never uses Questions.with_id
  claim never uses Questions.about except [mark, Questions.rule]

  call = match message {
    :call(sent) => sent
    :response(response) => return :done(answer_callback(session.tutor(), response))
    :invalid => fail Refusal(:invalid_request, "this isn't JSON-RPC 2.0")
  }

  match call.method {
    "sign_in" => :done(sign_in(edit session, call.read_params<SignInParams>()))
    "mark" => mark(session.name(), call.read_params<MarkParams>())
    "define" => :done(define(session.tutor(), call.read_params<DefineParams>()))
    "show" => :done(show(session.tutor(), call.read_params<ShowParams>()))
    "revise" => :done(revise(session.tutor(), call.read_params<ReviseParams>()))
    "attend" => :done(attend(edit session))
    "questions" => :done(list_questions(session.tutor(), call.read_params<QuestionsParams>()))
    "rule" => :done(rule(session.tutor(), call.read_params<RuleParams>()))
    "withdraw" => :done(withdraw(session.tutor(), call.read_params<WithdrawParams>()))
    else => fail Refusal(:unknown_method, "there's no such method")
  }
}

// Every call is safe to repeat, so the client needn't know whether the change was saved.
fn unsaved() -> Refusal {
  Refusal(:try_later, "that may not have been saved, so send it again")
}

// Other connections are served while this runs.
fn compute<T: Copy + Owned>(work: pure fn() -> T fails Refusal uses nothing) -> T fails Refusal {
  cores.compute(() => work()) else fail Refusal(:try_later, "the server is busy or stopping")
}

data SignInParams is Json { role: Role, token: Text }

fn sign_in(edit session: Session, params: SignInParams) -> Outcome {
  session.sign_in(params.role, params.token)
  rpc.result(true)
}

data DefineParams is Json { exercise: ExerciseName, prompt: Prompt = "", pattern: Notation }

fn define(tutor: Str, params: DefineParams) -> Outcome {
  compute(() => intake.check_new_pattern(params.pattern))
  exercise = Exercise { tutor, prompt: params.prompt, pattern: params.pattern }
  database.change(rules.no_caller(), (saved, _) => saved.define(params.exercise, exercise))
  rpc.result(true)
}

data ShowParams is Json { exercise: ExerciseName }
data ShowResult is Json { prompt: Text, pattern: Text, revision: Int }

fn show(tutor: Str, params: ShowParams) -> Outcome {
  Exercise { prompt, pattern, revision, .. } = database.state().own_exercise(tutor, params.exercise)
  rpc.result(ShowResult { prompt, pattern, revision })
}

data Attending is Json { unanswered: Int }

fn attend(edit session: Session) -> Outcome {
  claim if succeeds {
    last saved_state.Database<State>.state returned saved
      and result
        == rpc.result(Attending { unanswered: saved.questions.unanswered_count(session.tutor()) })
  }

  tutor = session.tutor()
  session.attendance =
    database.change(rules.no_caller(), (saved, tx) => saved.attend(tutor, tx.new_id()))
  rpc.result(Attending { unanswered: caught_up_state(tutor).questions.unanswered_count(tutor) })
}

type QuestionId = Text where it.size <= 100
data QuestionsParams is Json { after: QuestionId = "" }

fn list_questions(tutor: Str, params: QuestionsParams) -> Outcome {
  claim if succeeds {
    last saved_state.Database<State>.state returned state
      and result
        == rpc.result(views.reviews(state, state.questions.open_for(tutor, params.after, 100)))
  }

  saved = caught_up_state(tutor)
  rpc.result(
    views.reviews(saved, saved.questions.open_for(tutor, params.after, questions_per_page))
  )
}

data RuleParams is Json { question: QuestionId, accept: Bool }

fn rule(tutor: Str, params: RuleParams) -> Outcome {
  // What's saved is the ruling that the tutor gave, with the mark that was worked out for it.
  claim before Questions.rule(_, asker, id, saved) {
    asker == tutor and id == params.question and match saved {
      :accept => params.accept
      :reject(_, _) => not params.accept and rejection returned saved
    }
  }

  // The tutor is only told that it's done once it has been made and saved.
  claim if succeeds {
    Questions.rule returned _ and saved_state.Database<State>.change returned _
  }

  ruling: Ruling = if params.accept { :accept } else { rejection(tutor, params.question) }
  database.change(rules.no_caller(), (saved, _) => saved.rule(tutor, params.question, ruling))
  rpc.result(true)
}

fn rejection(tutor: Str, id: Str) -> Ruling {
  // It has this question's mark, or a nearer one from the sentences accepted for the same exercise.
  claim before Questions.for_tutor(_, asker, asked_id) { (asker, asked_id) == (tutor, id) }
  claim before Questions.accepted_sentences(_, name, limit) {
    last Questions.for_tutor returned found and name == found.0.0 and limit is none
  }

  claim if succeeds {
    last Questions.for_tutor returned found
      and last Questions.accepted_sentences returned sentences
      and result == :reject(found.1.mark.or_nearer(sentences), found.1.revision)
  }

  state = database.state()
  ((exercise, _), question) = state.questions.for_tutor(tutor, id)
  :reject(rejected_mark(state, exercise, question.mark, before_revision: none), question.revision)
}

data ReviewResult is Json { accept: Bool }

// A callback's id is its question's. If the tutor responds with an error, the question stays open.
fn answer_callback(tutor: Str, response: rpc.Response) -> Outcome {
  review = rpc.decode<ReviewResult>(response.result else return rpc.result(false))
  question = QuestionId.of(response.id) else fail Refusal(:not_found, "you have no such question")
  rule(tutor, RuleParams { question, accept: review.accept })
}

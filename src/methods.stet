// The methods that a client can call.
import cores
import error
import json { Json }
import server/rules
import ./intake
import ./marking { Mark }
import ./rpc { Call, Outcome, Refusal }
import ./session { Role, Session }
import ./state { database, Exercise, ExerciseName, Notation, Prompt }

pub fn run(edit session: Session, message: rpc.Message) -> Outcome {
  :call(call) = message else return :error(Refusal(:invalid_request, "this isn't JSON-RPC 2.0"))
  dispatch(edit session, call) catch e {
    match e {
      Refusal(refusal) => :error(refusal)
      error.Error(failure) => :error(unsaved(failure))
    }
  }
}

fn dispatch(edit session: Session, call: Call) -> Outcome {
  match call.method {
    "sign_in" => sign_in(edit session, call.read_params<SignInParams>())
    "define" => define(session.tutor(), call.read_params<DefineParams>())
    "mark" => mark(session.name(), call.read_params<MarkParams>())
    else => fail Refusal(:unknown_method, "there's no such method")
  }
}

// Every call is safe to repeat, so the client needn't know whether the change was saved.
fn unsaved(failure: error.Error) -> Refusal {
  Log.line("can't save a change: {failure}")
  Refusal(:try_later, "that may not have been saved, so send it again")
}

// Other connections are served while this runs.
fn compute<T: Copy + Owned>(work: pure fn() -> T fails Refusal uses nothing) -> T fails Refusal {
  cores.compute(() => work()) else fail Refusal(:try_later, "the server is busy or stopping")
}

data SignInParams is Json { role: Role, token: Text }

fn sign_in(edit session: Session, params: SignInParams) -> Outcome {
  session.sign_in(params.role, params.token)
  rpc.result(true)
}

data DefineParams is Json { exercise: ExerciseName, prompt: Prompt = "", pattern: Notation }

fn define(tutor: Str, params: DefineParams) -> Outcome {
  compute(() => { _ = intake.read_pattern(params.pattern) })
  exercise = Exercise { tutor, prompt: params.prompt, pattern: params.pattern }
  database.change(rules.no_caller(), (saved, _) => saved.define(params.exercise, exercise))
  rpc.result(true)
}

type Answer = Text where it.size <= 32_000
data MarkParams is Json { exercise: ExerciseName, answer: Answer }

fn mark(_caller: Str, params: MarkParams) -> Outcome {
  exercise = database.state().exercise(params.exercise)
  rpc.result(
    compute(
      () => marking.mark(intake.read_pattern(exercise.pattern), intake.read_answer(params.answer))
    )
  )
}

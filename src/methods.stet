// The methods that a client can call.
import error
import json { Json }
import server/rules
import ./rpc { Call, Outcome, Refusal }
import ./session { Role, Session }
import ./state { database, Exercise, ExerciseName, Notation, Prompt }

pub fn run(edit session: Session, message: rpc.Message) -> Outcome {
  :call(call) = message else return :error(Refusal(:invalid_request, "this isn't JSON-RPC 2.0"))
  dispatch(edit session, call) catch e {
    match e {
      Refusal(refusal) => :error(refusal)
      error.Error(failure) => :error(unsaved(failure))
    }
  }
}

fn dispatch(edit session: Session, call: Call) -> Outcome {
  match call.method {
    "sign_in" => sign_in(edit session, call.read_params<SignInParams>())
    "define" => define(session.tutor(), call.read_params<DefineParams>())
    else => fail Refusal(:unknown_method, "there's no such method")
  }
}

// Every call is safe to repeat, so the client needn't know whether the change was saved.
fn unsaved(failure: error.Error) -> Refusal {
  Log.line("can't save a change: {failure}")
  Refusal(:try_later, "that may not have been saved, so send it again")
}

data SignInParams is Json { role: Role, token: Text }

fn sign_in(edit session: Session, params: SignInParams) -> Outcome {
  session.sign_in(params.role, params.token)
  rpc.result(true)
}

data DefineParams is Json { exercise: ExerciseName, prompt: Prompt = "", pattern: Notation }

fn define(tutor: Str, params: DefineParams) -> Outcome {
  exercise = Exercise { tutor, prompt: params.prompt, pattern: params.pattern }
  database.change(rules.no_caller(), (saved, _) => saved.define(params.exercise, exercise))
  rpc.result(true)
}

// The methods that a client can call.
import error
import json { Json }
import server/rules
import ./rpc { Call, Outcome, Refusal }
import ./state { database, Exercise, ExerciseName, Notation, Prompt }

pub fn run(message: rpc.Message) -> Outcome {
  :call(call) = message else return :error(Refusal(:invalid_request, "this isn't JSON-RPC 2.0"))
  dispatch(call) catch e {
    match e {
      Refusal(refusal) => :error(refusal)
      error.Error(failure) => :error(unsaved(failure))
    }
  }
}

fn dispatch(call: Call) -> Outcome {
  match call.method {
    "define" => define("tutor", call.read_params<DefineParams>())
    else => fail Refusal(:unknown_method, "there's no such method")
  }
}

// Every call is safe to repeat, so the client needn't know whether the change was saved.
fn unsaved(failure: error.Error) -> Refusal {
  Log.line("can't save a change: {failure}")
  Refusal(:try_later, "that may not have been saved, so send it again")
}

data DefineParams is Json { exercise: ExerciseName, prompt: Prompt = "", pattern: Notation }

fn define(tutor: Str, params: DefineParams) -> Outcome {
  exercise = Exercise { tutor, prompt: params.prompt, pattern: params.pattern }
  database.change(rules.no_caller(), (saved, _) => saved.define(params.exercise, exercise))
  rpc.result(true)
}

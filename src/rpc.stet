// JSON-RPC 2.0, with one message or one batch on each line. Nothing here knows about marking.
import json { Json, RawJson }

const max_batch_size = 1_000

// JSON-RPC defines the negative numbers, and the rest are ours.
pub table Code    | number: Int {
  not_json        | -32700
  invalid_request | -32600
  unknown_method  | -32601
  invalid_params  | -32602
  not_signed_in   | 401
  forbidden       | 403
  not_found       | 404
  conflict        | 409
  too_many        | 429
  try_later       | 503
}

pub data Refusal { code: Code, message: Text }

pub fn Refusal.new(code: Code, message: Str) -> Refusal { Refusal { code, message } }

// A call with no id is a notification, which gets no response.
pub data Call { id: RawJson?, method: Text, params: Text }

// The client's response to one of our requests. It has no result if it reports an error.
pub data Response { id: Text, result: Text? }

pub type Message = call(Call) | response(Response) | invalid
pub data Frame { messages: List<Message>, is_batch: Bool }
pub type Outcome = result(RawJson) | error(Refusal)

// ## Reading

pub fn parse(line: [u8]) -> Frame fails Refusal {
  document = json.parse(line) catch _ { fail Refusal(:not_json, "the line isn't JSON") }
  items = document.root().as_list()
    else return Frame { messages: [read_message(document.root())], is_batch: false }
  if not (1 <= items.count() <= max_batch_size) {
    fail Refusal(:invalid_request, "a batch has 1 to {max_batch_size} calls")
  }

  Frame { messages: items.map(read_message), is_batch: true }
}

fn read_message(node: json.Node) -> Message {
  if node.at("jsonrpc").as_text() != "2.0" { return :invalid }
  id: RawJson? = match node.at("id").value() {
    :missing => none
    :null | :number(_) | :text(_) => node.at("id").raw() catch _ { panic("the id is there") }
    else => return :invalid
  }

  if node.get("method") is none { return read_response(node) }
  method = node.at("method").as_text() else return :invalid
  :call(Call { id, method, params: node.get("params")?.json() else "\{}" })
}

fn read_response(node: json.Node) -> Message {
  id = node.at("id").as_text() else return :invalid
  if (node.get("result") is none) == (node.get("error") is none) { return :invalid }
  :response(Response { id, result: node.get("result")?.json() })
}

pub fn Call.read_params<T: Json + Owned>(self) -> T fails Refusal { decode<T>(@params) }

pub fn decode<T: Json + Owned>(text: Str) -> T fails Refusal {
  json.decode_strict<T>(text) catch e { fail Refusal(:invalid_params, e.public_message()) }
}

// ## Writing

pub fn result<T: Json>(value: T) -> Outcome { :result(json.encode_raw(value)) }

// Returns the lines that answer this frame, given an outcome for each of its messages. It's empty
// if none of them needs a response.
pub fn Frame.reply(self, outcomes: [Outcome]) -> Text {
  require outcomes.size == @messages.size

  var responses = List<Text>(), notices = ""
  for at, message in @messages {
    match message {
      :call(call) => if call.id is some(id) { responses.push(response(id.text(), outcomes[at])) }
      :response(theirs) => {
        // JSON-RPC has no response to a response, but the client has to know that it failed.
        if outcomes[at] is :error(refusal) {
          params = json.object().text("id", theirs.id).object("error", error_object(refusal))
          notices.add(notification_line("response_refused", params.finish_raw()))
        }
      }
      :invalid => responses.push(response("null", outcomes[at]))
    }
  }

  if responses.is_empty() { return notices }
  if @is_batch { "{json.raw_list(responses)}\n{notices}" } else { "{responses[0]}\n{notices}" }
}

// The line for an error that belongs to no call.
pub fn error_line(refusal: Refusal) -> Text { "{response("null", :error(refusal))}\n" }

pub fn request_line<T: Json>(id: Str, method: Str, params: T) -> Text {
  "{envelope().text("id", id).text("method", method).put("params", params).finish()}\n"
}

pub fn notification_line<T: Json>(method: Str, params: T) -> Text {
  "{envelope().text("method", method).put("params", params).finish()}\n"
}

fn envelope() -> json.Writer { json.object().text("jsonrpc", "2.0") }

fn response(id_json: Str, outcome: Outcome) -> Text {
  start = envelope().raw("id", id_json)
  match outcome {
    :result(value) => start.json("result", value).finish()
    :error(refusal) => start.object("error", error_object(refusal)).finish()
  }
}

fn error_object(refusal: Refusal) -> json.Writer {
  json.object().int("code", refusal.code.number).text("message", refusal.message)
}

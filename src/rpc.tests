// Answers each call with its own method's name.
fn echo(line: Str) -> Text {
  frame = parse(line)
  frame.reply(frame.messages.map(message => match message {
    :call(call) => result(call.method)
    :response(_) | :invalid => Outcome.error(Refusal(:invalid_request, "bad"))
  })).trim_end()
}

test "a response repeats the call's id exactly" {
  id = each("7", `"a"`, "null", "123456789012345678901234567890")
  expect echo(`{"jsonrpc":"2.0","method":"m","id":` + id + "}")
    == `{"jsonrpc":"2.0","id":` + id + `,"result":"m"}`
}

test "a notification gets no response, alone or in a batch" {
  expect echo(`{"jsonrpc":"2.0","method":"m"}`) == ""
  expect echo(`[{"jsonrpc":"2.0","method":"m"}]`) == ""
  expect echo(`[{"jsonrpc":"2.0","method":"m"},{"jsonrpc":"2.0","id":1,"method":"n"}]`)
    == `[{"jsonrpc":"2.0","id":1,"result":"n"}]`
}

test "JSON that isn't a call gets an error with a null id" {
  line = each(
    "1",
    `{"id":1,"method":"m"}`,
    `{"jsonrpc":"2.0","id":[],"method":"m"}`,
    `{"jsonrpc":"2.0","method":1}`,
  )
  expect echo(line) == `{"jsonrpc":"2.0","id":null,"error":{"code":-32600,"message":"bad"}}`
}

test "a batch has 1 to 1,000 messages" {
  expect parse("[]") fails Refusal { code: :invalid_request, .. }
  expect parse("[{"1,".repeat(999)}1]").messages.size == 1_000
  expect parse("[{"1,".repeat(1_000)}1]") fails Refusal { code: :invalid_request, .. }
}

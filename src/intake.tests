test "every sentence that a pattern allows fits in an answer" {
  longest = "{"a".repeat(100)} ".repeat(64)
  expect read_pattern(longest).allows(read_answer(longest))
  expect read_pattern(longest + "[b]") fails Refusal { code: :invalid_params, .. }
  expect read_answer(longest + "b") fails Refusal { code: :invalid_params, .. }
  expect read_answer("a".repeat(101)) fails Refusal { code: :invalid_params, .. }
}

test "a pattern with too many movable phrases is refused" {
  expect read_pattern(List.filled_by(each(11, 1_000), at => "\{{at}}").join(" ")) fails Refusal {
    code: :invalid_params,
    ..,
  }
}

test "a bracket inside a word is refused in a new pattern, and still read in a saved one" {
  expect check_new_pattern("gat\u{ad}(o|a)") fails Refusal { code: :invalid_params, .. }
  expect read_pattern("gat\u{ad}(o|a)").allows(["gat", "o"])
}

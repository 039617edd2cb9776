test "every sentence that a pattern allows fits in an answer" {
  longest = "{"a".repeat(100)} ".repeat(64)
  expect check_new_pattern(longest) succeeds
  expect read_pattern(longest).allows(read_answer(longest, 64))
  expect check_new_pattern(longest + "[b]") fails Refusal { code: :invalid_params, .. }
  expect read_answer(longest + "b", each(1, 64)) fails Refusal { code: :invalid_params, .. }
  expect read_answer("a".repeat(101), 1) fails Refusal { code: :invalid_params, .. }
}

test "a pattern with too many movable phrases is refused" {
  expect check_new_pattern(
    List.filled_by(each(11, 1_000), at => "\{{at}}").join(" ")
  ) fails Refusal { code: :invalid_params, .. }
}

test "a saved pattern that's over the limits still marks its sentences" {
  text = List.filled_by(10, at => "\{{"{at} ".repeat(7)}}").join(" ")
  sentence = text.replace(`{`, "").replace(`}`, "")
  expect check_new_pattern(text) fails Refusal { code: :invalid_params, .. }
  saved = read_pattern(text)
  expect saved.nodes.size > graph.max_nodes and saved.longest == 70
  expect saved.allows(read_answer(sentence, saved.longest))
  expect read_answer(sentence + "b", saved.longest) fails Refusal { code: :invalid_params, .. }
}

test "a bracket inside a word is refused in a new pattern, and still read in a saved one" {
  expect check_new_pattern("gat\u{ad}(o|a)") fails Refusal { code: :invalid_params, .. }
  expect read_pattern("gat\u{ad}(o|a)").allows(["gat", "o"])
}

test "an apostrophe between a word and a bracket is refused, with what to write instead" {
  text = each(
    "je vois (l'|un) ami",
    "j' (aime|adore) le café",
    "je [n'] aime pas",
    "I (am|'m) here",
    "un (po'|poco) di pane",
  )
  expect check_new_pattern(text) fails Refusal { code: :invalid_params, .. }
  check_new_pattern(text) catch refusal {
    expect refusal.message.contains(
      "write whole words, or leave out an apostrophe that only begins or ends a word"
    )
  }
}

test "whole words are taken, and an apostrophe that only ends one doesn't count" {
  expect check_new_pattern("je vois (l'ami|un ami)") succeeds
  text = each("un po' di pane", "un (po|poco) di pane")
  expect check_new_pattern(text) succeeds
  expect read_pattern(text).allows(words.split("Un po' di pane"))
}

test "a − isn't a word in a new pattern, and a saved one that used it as a word is still read" {
  text = each("a (−|menos) b", "a [−] b", `a {−} b`, `({a} −) b`)
  expect check_new_pattern(text) fails Refusal { code: :invalid_params, .. }
  expect read_pattern(text).allows(words.split("a − b"))
}

test "a minus doesn't make a number too long" {
  number = "-" + "1".repeat(100)
  expect check_new_pattern(number) succeeds
  expect read_pattern(number).allows(read_answer(number, 1))
  expect read_answer(number + "1", 1) fails Refusal { code: :invalid_params, .. }
}

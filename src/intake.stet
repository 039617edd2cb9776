// Turns the text of a pattern or an answer into what marking needs, or explains why it can't.
import scan { ParseError }
import ./graph { Graph }
import ./notation
import ./rpc { Refusal }
import ./words { max_word_size, max_words }

// A check that's made stricter belongs here, so that it can't stop a saved exercise from being
// read.
pub fn check_new_pattern(text: Str) fails Refusal {
  notation.check_words_are_whole(text) catch e { fail explained(e) }

  // Only a saved pattern may have a − where it needs a word.
  source = notation.parse(text.replace("−", "-")) catch e { fail explained(e) }
  if source.longest() > max_words {
    fail Refusal(:invalid_params, "the pattern allows a sentence of over {max_words} words")
  }

  _ = Graph(source) catch _ { fail too_large() }
}

fn explained(e: ParseError) -> Refusal {
  Refusal(:invalid_params, "in the pattern, at {e.line}:{e.column}: {e.message}")
}

fn too_large() -> Refusal {
  Refusal(:invalid_params, "the pattern has too many movable phrases for its size")
}

pub fn read_pattern(text: Str) -> Graph fails Refusal {
  // The graph has just the sentences of the pattern that was read.
  claim if succeeds {
    every sentence: [Text] { result.has_path(sentence) == notation.allows(text, sentence) }
  }

  source = notation.parse(text) catch e { fail explained(e) }

  // What was one word when the pattern was saved may now be one for each of its bytes.
  Graph(source, limit: graph.max_nodes * max_word_size) catch _ { fail too_large() }
}

// `longest` is the size of the pattern's longest sentence, which is only over `max_words` if it was
// saved when words were split differently.
pub fn read_answer(text: Str, longest: Int) -> List<Text> fails Refusal {
  // Only an answer that's over the limits is refused.
  claim succeeds
    == (words.split(text).size <= max(64, longest)
      and every word in words.split(text) { word.trim_prefix("-").size <= 100 })
  claim if succeeds { result == words.split(text) }

  answer = words.split(text)
  limit = max(max_words, longest)
  if answer.size > limit or answer.any(word => words.is_too_long(word)) {
    fail Refusal(:invalid_params, "an answer may have {limit} words, of {max_word_size} bytes each")
  }

  answer
}

// What a pattern alone makes of an answer, before any ruling.
import ./graph { Graph }
import ./intake
import ./marking { Mark, full_marks }
import ./notation
import ./rpc { Refusal }
import ./words

pub type Assessment {
  pub readonly pattern: Text,
  pub readonly mark: Mark,
  pub readonly needs_tutor: Bool,
}
  // Just the pattern's sentences get full marks, and they never wait.
  claim (@mark.score == full_marks) == notation.allows(@pattern, @mark.words)
  claim if @mark.score == full_marks { @mark.corrections.is_empty() and not @needs_tutor }
  // The corrections give one of the pattern's sentences.
  claim @mark.leads_to_nearest() and notation.allows(@pattern, @mark.nearest)
  // Whether it needs the tutor depends only on the words.
  claim @needs_tutor == goes_to_tutor(@pattern, @mark.words)

pub spec fn goes_to_tutor(pattern: Str, sentence: [Text]) -> Bool {
  opaque

  // Only these two forms have a value even if the call panics.
  needs_ruling(pattern, sentence) returns _
    and (if needs_ruling(pattern, sentence) returns needs { needs })
}

fn needs_ruling(pattern: Str, sentence: [Text]) -> Bool fails Refusal {
  target = intake.read_pattern(pattern)
  marking.mark(target, sentence).needs_tutor(target)
}

pub fn Assessment.new(pattern: Str, answer: Str) -> Assessment fails Refusal {
  claim succeeds
    == (intake.read_pattern(pattern) returns graph
      and intake.read_answer(answer, graph.longest) succeeds)
  claim if succeeds {
    result.pattern == pattern and result.mark.words == words.split(answer)
  }

  assess(pattern, target => intake.read_answer(answer, target.longest))
}

// This is for a question's words, which have been split already.
pub fn Assessment.of_words(pattern: Str, sentence: [Text]) -> Assessment fails Refusal {
  claim if succeeds { result.pattern == pattern and result.mark.words == sentence }

  assess(pattern, _ => sentence)
}

fn assess(pattern: Str, read_words: pure fn(Graph) -> List<Text> fails Refusal) -> Assessment
    fails Refusal {
  target = intake.read_pattern(pattern)
  mark = marking.mark(target, read_words(target))
  needs_tutor = mark.needs_tutor(target)
  Assessment { pattern, mark, needs_tutor }
}

// Whether a question with the same key decides this answer's result. An earlier version may have
// asked about words that this one would mark by itself.
pub fn Assessment.defers_to(self, asked: Mark) -> Bool {
  @needs_tutor or (@mark.score < full_marks and asked.words == @mark.words)
}

// Specs use this form, since it has a value even if the call doesn't return.
pub fn Assessment.of(pattern: Str, answer: Str) -> Assessment? {
  claim if result is some(found) {
    found.pattern == pattern and found.mark.words == words.split(answer)
  }

  Assessment(pattern, answer) catch _ { none }
}

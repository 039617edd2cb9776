// Random patterns, each with a list of all of its sentences. The list follows README.md's account
// of the notation, and uses none of the server's code.
import random { Rng }

pub data Sample { text: Text, sentences: List<List<Text>> }

// With so few words, a sentence often repeats one, or has two that differ by an accent or ending.
pub const vocabulary: List<Text> = ["el", "él", "rojo", "roja", "ayer", "coche", "no"]

pub fn any_word(edit rng: Rng) -> Text { vocabulary[rng.below(vocabulary.size)] }

pub fn any_pattern(edit rng: Rng, word_count: Int = 7) -> Sample {
  if word_count <= 1 {
    word = any_word(edit rng)
    return Sample { text: word, sentences: [[word]] }
  }

  kind = rng.below(5)
  if kind == 0 { return any_shuffle(edit rng, word_count) }
  first_count = 1 + rng.below(word_count - 1)
  a = any_pattern(edit rng, first_count)
  b = any_pattern(edit rng, word_count - first_count)
  match kind {
    1 => Sample { text: "({a.text}|{b.text})", sentences: a.sentences + b.sentences }
    2 => Sample { text: "[{a.text}] {b.text}", sentences: joined([a, b]) + b.sentences }
    else => Sample { text: "{a.text} {b.text}", sentences: joined([a, b]) }
  }
}

// Lays out the fixed pieces, and then puts each movable one into every gap.
fn any_shuffle(edit rng: Rng, word_count: Int) -> Sample {
  count = min(2 + rng.below(3), word_count)
  surely_movable = rng.below(count)
  var texts = List<Text>(), fixed = List<Sample>(), movable = List<Sample>()
  for at in 0..count {
    piece = any_pattern(edit rng, (word_count + at) / count)
    if at == surely_movable or rng.below(3) == 0 {
      texts.push("\{{piece.text}}")
      movable.push(piece)
    } else {
      texts.push("{piece.text} _")
      fixed.push(piece)
    }
  }

  var orders: List<List<Sample>> = [fixed]
  for piece in movable {
    orders = orders.flat_map(
      order => List.filled_by(order.size + 1, gap => order[..gap] + [piece] + order[gap..])
    )
  }

  Sample { text: "({texts.join(" ")})", sentences: orders.flat_map(order => joined(order)) }
}

fn joined(pieces: [Sample]) -> List<List<Text>> {
  var sentences: List<List<Text>> = [[]]
  for piece in pieces {
    sentences = sentences.flat_map(start => piece.sentences.map(end => start + end))
  }

  sentences
}

// One of the sample's sentences, with up to three mistakes.
pub fn any_answer(edit rng: Rng, sample: Sample) -> List<Text> {
  var answer = copy sample.sentences[rng.below(sample.sentences.size)]
  for _ in 0..rng.below(4) {
    if answer.is_empty() { break }
    at = rng.below(answer.size)
    match rng.below(4) {
      0 => _ = answer.remove(at)
      1 => answer.insert(at, any_word(edit rng))
      2 => answer[at] = any_word(edit rng)
      else => {
        word = answer.remove(at)
        answer.insert(rng.below(answer.size + 1), word)
      }
    }
  }

  answer
}

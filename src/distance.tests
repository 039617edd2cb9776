import random { Rng }
import ./corrections
import ./graph { Graph }
import ./nearest
import ./pattern
import ./words

test "an accent, a move or a whole word is counted in full" {
  for (answer, penalty) in [
    ("yo compré un tren", 0),
    ("yo compre un tren", 2),
    ("compré un tren yo", 4),
    ("yo compré un auto", 10),
    ("yo compré tren", 10),
    ("yo yo compré un tren", 10),
    ("", 40),
  ] {
    expect least_penalty(words.split("yo compré un tren"), words.split(answer)) == penalty
  }
}

// Otherwise a rejection would search every accepted wording that has another number or noun.
test "so is another number, or another word after an elided article" {
  expect least_penalty(["100"], ["101"]) == 10
  expect least_penalty(["l'ami"], ["l'auto"]) == 10
}

// These differ by every label, and some begin alike but are different words.
fn any_sentence(edit rng: Rng) -> List<Text> {
  choices =
    words.split("a á à al el él ella un una ún rojo roja rója ropero l'eau l'été \u{301} \u{300}")
  List.filled_by(rng.below(8), _ => choices[rng.below(choices.size)])
}

test "no corrections cost less" (seed: u64) {
  var rng = random.new(seed)
  for _ in 0..50 {
    (sentence, answer) = (any_sentence(edit rng), any_sentence(edit rng))
    found = nearest.find(Graph(pattern.exactly(sentence)), answer)
    expect least_penalty(sentence, answer) <= corrections.total_penalty(found)
  }
}

import random
import ./notation
import ./samples
import ./words

fn graph_of(text: Str) -> Graph { Graph(notation.parse(text)) }

test "a movable phrase goes to either end or to a slot, and is used once" {
  car = graph_of(`{ayer} [yo] compré _ un (coche|carro)`)
  for right in ["ayer compré un coche", "yo compré ayer un carro", "compré un coche ayer"] {
    expect car.allows(words.split(right))
  }

  for wrong in [
    "compré un ayer coche",
    "compré un coche",
    "ayer compré un coche ayer",
    "un coche ayer compré",
    "",
  ] {
    expect not car.allows(words.split(wrong))
  }
}

test "a graph is far smaller than its list of sentences" {
  expect graph_of("(a|b) ".repeat(20)).nodes.size == 61
  expect graph_of(`{a} {b} {c} {d} {e} {f} {g} {h} {i} {j}`).nodes.size < 10_000
}

test "a graph that would be too large is refused" {
  expect graph_of(List.filled_by(each(11, 40), at => "\{{at}}").join(" ")) fails TooLarge {}
}

test "a graph allows just the sentences in the full list" (seed: u64) {
  var rng = random.new(seed)
  sample = samples.any_pattern(edit rng)
  graph = graph_of(sample.text)
  expect sample.sentences.all(sentence => graph.allows(sentence))
  expect sample.sentences.map(sentence => sentence.size).max()
    == notation.parse(sample.text).longest()
  for _ in 0..10 {
    answer = samples.any_answer(edit rng, sample)
    expect graph.allows(answer) == sample.sentences.has(answer)
  }
}

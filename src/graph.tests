import random
import ./notation
import ./samples
import ./words

fn graph_of(text: Str) -> Graph { Graph(notation.parse(text)) }

test "a movable phrase goes to either end or to a slot, and is used once" {
  car = graph_of(`{ayer} [yo] compré _ un (coche|carro)`)
  for right in ["ayer compré un coche", "yo compré ayer un carro", "compré un coche ayer"] {
    expect car.allows(words.split(right))
  }

  for wrong in [
    "compré un ayer coche",
    "compré un coche",
    "ayer compré un coche ayer",
    "un coche ayer compré",
    "",
  ] {
    expect not car.allows(words.split(wrong))
  }
}

test "a graph is far smaller than its list of sentences" {
  expect graph_of("(a|b) ".repeat(20)).nodes.size == 61
  expect graph_of(`{a} {b} {c} {d} {e} {f} {g} {h} {i} {j}`).nodes.size < 10_000
}

test "a graph that would be too large is refused" {
  expect graph_of(List.filled_by(each(11, 40), at => "\{{at}}").join(" ")) fails TooLarge {}
}

test "a graph allows just the sentences in the full list" (seed: u64) {
  var rng = random.new(seed)
  sample = samples.any_pattern(edit rng)
  graph = graph_of(sample.text)
  expect sample.sentences.all(sentence => graph.allows(sentence))
  expect sample.sentences.map(sentence => sentence.size).max()
    == notation.parse(sample.text).longest()
  for _ in 0..10 {
    answer = samples.any_answer(edit rng, sample)
    expect graph.allows(answer) == sample.sentences.has(answer)
  }
}

fn sentences_from(graph: Graph, node: Size) -> List<List<Text>> {
  match graph.nodes[node] {
    :end => [[]]
    :word(word, next) => sentences_from(graph, next).map(rest => [word] + rest)
    :fork(first, second) => sentences_from(graph, first) + sentences_from(graph, second)
  }
}

test "a graph's paths spell the full list, and nothing else" (seed: u64) {
  var rng = random.new(seed)
  for _ in 0..10 {
    sample = samples.any_pattern(edit rng, 1 + rng.below(8))
    graph = graph_of(sample.text)
    expect Set.of(sentences_from(graph, graph.start)) == Set.of(sample.sentences)
  }
}

test "a bare | divides all that's in its brackets, and a movable phrase doesn't cross it" {
  for (text, expected) in [
    (`[a|b c] d`, "a d, b c d, d"),
    (`{a|b} c d`, "a c d, b c d, c d a, c d b"),
    (`{a} b|c`, "a b, b a, c"),
    (`a b {c} d e`, "a b c d e, a b d e c, c a b d e"),
    (`¿{Hoy,} «L’ami» (no|SÍ)?`, "hoy l'ami no, hoy l'ami sí, l'ami no hoy, l'ami sí hoy"),
  ] {
    graph = graph_of(text)
    expect sentences_from(graph, graph.start).map(each => each.join(" ")).sorted().join(", ")
      == expected
  }
}

import random
import ./notation
import ./samples
import ./words

// Describes each correction as its labels and the word that it inserts, or else removes.
fn explain(pattern: Str, text: Str, visit_limit: Int = max_visits) -> Text {
  answer = words.split(text)
  find(Graph(notation.parse(pattern)), answer, visit_limit)
    .map(correction => {
      word = correction.insert?.word else answer[correction.remove else panic("it does nothing")]
      "{correction.labels.map(label => label.name).join("+")} {word}"
    })
    .join(", ")
}

const car = `{ayer} [yo] compré _ un (coche|carro) [rojo]`

test "each kind of mistake gets its label" {
  expect explain(car, "compré un carro ayer") == ""
  expect explain(car, "ayer compre un coche") == "missing_accent compré"
  expect explain(car, "ayer compré una coche roja") == "wrong_ending un, wrong_ending rojo"
  expect explain(car, "compré un ayer coche") == "misplaced_word ayer"
  expect explain(car, "ayer compré coche") == "missing_word un"
  expect explain(car, "ayer compré un un coche") == "extra_word un"
  expect explain(car, "ayer compré un auto") == "wrong_word coche"
}

test "an optional word in the wrong place is moved, and not dropped" {
  expect explain(car, "ayer rojo compré un coche") == "misplaced_word rojo"
  expect explain(car, "ayer roja compré un coche") == "misplaced_word+wrong_ending rojo"
}

test "a phrase in the wrong place keeps the alternative that the student chose" {
  expect explain("(hoy|esta tarde) no voy a salir", "no voy a salir esta tarde")
    == "misplaced_word esta, misplaced_word tarde"
}

test "a wrong word moves along with its phrase, but never by itself" {
  expect explain("a b c d e f g", "c d e f g a z")
    == "misplaced_word a, misplaced_word+wrong_word b"
  expect explain("a b c d e f g", "b c d e f g z") == "missing_word a, extra_word z"
}

test "a search that runs out of visits carries on, and moves one phrase at most" {
  expect explain("a b c d", "b c d a", visit_limit: 1) == "misplaced_word a"
  expect explain("a b c d e f g h", "b c d a f g h e", visit_limit: 1)
    == "misplaced_word a, missing_word e, extra_word e"
}

test "the last of 64 words can be moved, among billions of billions of sentences" {
  pattern = List.filled_by(64, at => "(a{at}xxxxx|b{at}xxxxx)").join(" ")
  answer = List.filled_by(64, at => "b{(at + 1) % 64}xxxxx").join(" ")
  expect explain(pattern, answer) == "misplaced_word b0xxxxx"
}

test "after the 64th word, mistakes are still found, but no word is moved" {
  start = List.filled_by(70, at => "{at}xxxxx").join(" ")
  expect explain("sí {start} él", "{start} sí el")
    == "missing_word sí, extra_word sí, missing_accent él"
  expect explain("{start} él", "él {start}") == "misplaced_word él"
}

// ## A slow model

// What it costs to write one of the samples' words for another.
fn model_spelling(written: Str, expected: Str) -> Int {
  if written == expected { return 0 }
  match (written, expected) {
    ("el", "él") | ("él", "el") => 2
    ("rojo", "roja") | ("roja", "rojo") => 4
    else => 10
  }
}

// Tries every way to give each of the sentence's words one of the answer's `unused` words, or none.
// A word stays where it is only if it's after the last one that stayed.
fn model_distance(answer: [Text], sentence: [Text], unused: [Int], last_stayed: Int) -> Int {
  [expected, ..] = sentence else return 10 * unused.size
  var best = 10 + model_distance(answer, sentence[1..], unused, last_stayed)
  for at in unused {
    spelling = model_spelling(answer[at], expected)
    others = unused.filter(other => other != at)
    if at > last_stayed {
      best = min(best, spelling + model_distance(answer, sentence[1..], others, at))
    }

    if spelling < 10 {
      best = min(best, 4 + spelling + model_distance(answer, sentence[1..], others, last_stayed))
    }
  }

  best
}

// Aligns the words in order. Each says whether it's in the moved phrase, and one that is has to be
// better than a wrong word. Returns none if none is.
fn model_in_order(answer: [(Text, Bool)], sentence: [Text], has_good_move: Bool) -> Int? {
  [(written, is_moved), ..] = answer
    else return if has_good_move { 10 * sentence.size } else { none }
  var costs: List<Int?> = [
    model_in_order(answer[1..], sentence, has_good_move).map(rest => 10 + rest),
  ]
  if sentence is [expected, ..] {
    spelling = model_spelling(written, expected)
    paired =
      model_in_order(answer[1..], sentence[1..], has_good_move or (is_moved and spelling < 10))
    costs.push(paired.map(rest => 4 * Int(is_moved) + spelling + rest))
    costs.push(model_in_order(answer, sentence[1..], has_good_move).map(rest => 10 + rest))
  }

  costs.filter_map(cost => cost).min()
}

// Tries every phrase in every other place. It may cost three words more than moving the phrase.
fn model_phrase_distances(answer: [Text], sentence: [Text]) -> List<Int> {
  var costs = List<Int>()
  for start in 0..answer.size {
    for end in start + 1..=answer.size {
      phrase = answer[start..end].map(word => (word, true))
      rest = (answer[..start] + answer[end..]).map(word => (word, false))
      for place in 0..=rest.size {
        if place == start { continue }
        cost = model_in_order(rest[..place] + phrase + rest[place..], sentence, false) else continue
        if cost <= 30 + 4 * phrase.size { costs.push(cost) }
      }
    }
  }

  costs
}

fn model_least_cost(answer: [Text], sentences: [List<Text>]) -> Int? {
  positions = List.filled_by(answer.size, at => Int(at))
  sentences
    .flat_map(
      sentence => [model_distance(answer, sentence, positions, -1)]
        + model_phrase_distances(answer, sentence)
    )
    .min()
}

test "no sentence in the full list is nearer" (seed: u64) {
  var rng = random.new(seed)
  sample = samples.any_pattern(edit rng, 5)
  answer = samples.any_answer(edit rng, sample)
  found = find(Graph(notation.parse(sample.text)), answer)
  expect model_least_cost(answer, sample.sentences) == corrections.total_penalty(found)
}

test "nor is one after a phrase has been moved" (seed: u64) {
  var rng = random.new(seed)
  sample = samples.any_pattern(edit rng, 5)
  sentence = sample.sentences.max_by(each => each.size) else panic("a pattern has a sentence")
  (answer, _) = samples.with_phrase_moved(edit rng, sentence, rng.below(3))
  found = find(Graph(notation.parse(sample.text)), answer)
  expect model_least_cost(answer, Set.of(sample.sentences).keys())
    == corrections.total_penalty(found)
}

// Short answers never need prices, so this sets some by hand.
test "whatever the prices are, the search finds the cheapest corrections" (seed: u64) {
  var rng = random.new(seed)
  sample = samples.any_pattern(edit rng, 5)
  answer = samples.any_answer(edit rng, sample)
  target = Graph(notation.parse(sample.text))
  tables = Tables(target, answer)
  var search = WordSearch(tables, may_move: every_word)
  drawn = answer.map(_ => rng.between(-max_price, max_price))
  search.prices = answer.map(word => drawn[answer.find(word) else panic("it's there")])
  search.fill_estimates()
  if rng.below(2) == 0 { search.set_prices() }

  found = search.run(none) else panic("it has no limit")
  positions = List.filled_by(answer.size, at => Int(at))
  distances = sample.sentences.map(sentence => model_distance(answer, sentence, positions, -1))
  expect distances.min() == corrections.total_penalty(found)
  expect corrections.check_fair(found, answer)
}

test "with prices, a long answer with a moved phrase and many slips takes few visits" {
  var rng = random.new(1)
  sentence = words.split("{samples.arrived} {samples.played} {samples.arrived}")
  target = Graph(notation.parse(sentence.join(" ")))
  for _ in 0..100 {
    (answer, _) = samples.with_phrase_moved(edit rng, sentence, 8)
    tables = Tables(target, answer)
    var search = WordSearch(tables, may_move: every_word)
    found = search.solve(max_visits / 20) else panic("it gave up on {answer}")
    expect corrections.check_fair(found, answer)
  }
}

test "the corrections give a sentence in the full list, with or without moves" (seed: u64) {
  var rng = random.new(seed)
  sample = samples.any_pattern(edit rng, 9)
  answer = samples.any_answer(edit rng, sample)
  for visit_limit in [0, max_visits] {
    found = find(Graph(notation.parse(sample.text)), answer, visit_limit)
    expect sample.sentences.has(corrections.apply(found, answer))
  }
}

// With the lowest limit, several of the answers are too hard for the exact search.
test "in a long answer with six mistakes, no word is called both extra and missing" {
  target = Graph(
    notation.parse(
      `{ayer por la (tarde|noche)} {[muy] deprisa} (mi|la) (hermana|prima) [mayor] [de ana] (compró|ha comprado) _ `
        + `un (coche|carro) [rojo] [de segunda mano] {en la (tienda|feria) de la (ciudad|plaza)}`
    )
  )
  right = words.split(
    "ayer por la tarde la hermana mayor de ana ha comprado un coche rojo de segunda mano en la tienda de la plaza muy deprisa"
  )
  visit_limit = each(300, max_visits / 10)
  var rng = random.new(1)
  for _ in 0..100 {
    var answer = copy right
    for _ in 0..6 {
      at = rng.below(answer.size)
      match rng.below(4) {
        0 => _ = answer.remove(at)
        1 => answer.insert(at, right[rng.below(right.size)])
        2 => answer[at] = "otro"
        else => answer.swap(at, rng.below(answer.size))
      }
    }

    found = find(target, answer, visit_limit)
    expect target.allows(corrections.apply(found, answer))
    extra = found.filter_map(fix => if fix.insert is none { answer[try fix.remove] } else { none })
    expect not found.any(
      fix => fix.remove is none and fix.insert is some(missing) and extra.has(missing.word)
    )
  }
}

test "one moved phrase and up to three slips never cost more than undoing them" (seed: u64) {
  var rng = random.new(seed)
  for slip_count in [0, 1, 2, 2, 3, 3, 3, 3] {
    (pattern, sentence) = samples.any_long_pattern(edit rng, 2 + rng.below(60))
    target = Graph(notation.parse(pattern))
    (answer, cost_of_undoing) = samples.with_phrase_moved(edit rng, sentence, slip_count)
    for visit_limit in [0, max_visits] {  // The rule can't depend on the first search's luck.
      found = find(target, answer, visit_limit)
      expect corrections.check_fair(found, answer)
      expect target.allows(corrections.apply(found, answer))
      expect corrections.total_penalty(found) <= cost_of_undoing
    }
  }
}

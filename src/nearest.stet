// Finds the cheapest corrections that turn an answer into one of a graph's sentences.
//
// There are two searches. The one in word_search.stet moves any words, one by one, but it may give
// up, and never moves a wrong word. So the one in phrases.stet then looks for something cheaper
// that moves one phrase as a whole. This file has what they share.
part phrases, prices, word_search

import ./corrections { Correction, Insertion }
import ./graph { Graph, end_node }
import ./labels { Label, Spelling }

pub fn find(target: Graph, answer: [Text], visit_limit: Int = max_visits) -> List<Correction> {
  tables = Tables(target, answer)
  found = move_words(tables, visit_limit)
  move_one_phrase(tables, to_beat: corrections.total_penalty(found)) else found
}

// ## Sets of words

// A set of the answer's first 64 words, with a bit for each. An answer only has more if its pattern
// was saved by an earlier version. The rest are in no set, and are never moved.
type WordSet = u64

const every_word: WordSet = u64.max_value()

fn fits_in_set(at: Size) -> Bool { at < 64 }

fn only(at: Size) -> WordSet {
  if fits_in_set(at) { u64(1) << at } else { 0 }
}

fn all_before(at: Size) -> WordSet {
  if fits_in_set(at) { only(at) - 1 } else { every_word }
}

fn first_of(set: WordSet) -> WordSet { set & (~set +% 1) }

fn each_in(set: WordSet, visit: fn(Size)) {
  var left = set
  while left != 0 {
    visit(left.trailing_zeros())
    left &= left - 1
  }
}

// ## The tables

// The mistake in writing each of the answer's words for one of the pattern's, and those that are
// better than a wrong word.
data Comparison { mistakes: List<Label?>, related: WordSet }

type Tables {
  target: read Graph,
  answer: [Text],
  comparisons: List<Comparison>,  // for each different word in the graph
  word_ids: List<Size?>,  // for each node, its word's comparison. A fork or the end has none.
}

fn Tables.new(target: Graph, answer: [Text]) -> Tables {
  written = answer.map(word => Spelling(word))
  var comparisons = List<Comparison>(), word_ids = List<Size?>(), ids = Map<Text, Size>()
  for node in target.nodes {
    :word(word, _) = node else {
      word_ids.push(none)
      continue
    }

    word_ids.push(ids.get_or_insert_by(word, () => {
      comparisons.push(Comparison(written, Spelling(word)))
      comparisons.size - 1
    }))
  }

  Tables { target, answer, comparisons, word_ids }
}

fn Comparison.new(written: [Spelling], expected: Spelling) -> Comparison {
  mistakes = written.map(spelling => labels.compare(spelling, expected))
  var related: WordSet = 0
  for at, mistake in mistakes {
    if mistake != :wrong_word { related |= only(at) }
  }

  Comparison { mistakes, related }
}

fn Comparison.cost(self, at: Size) -> Int { @mistakes[at]?.penalty else 0 }

fn Tables.comparison(self, node: Size) -> read Comparison {
  @comparisons[@word_ids[node] else panic("the node has a word")]
}

fn Tables.mistake(self, node: Size, at: Size) -> Label? { @comparison(node).mistakes[at] }

fn Tables.spelling_cost(self, node: Size, at: Size) -> Int { @comparison(node).cost(at) }

// ## Steps

// A search walks the graph and the answer together.
type Step =
  | begin
  | branch             // Takes one side of a fork.
  | pair               // Matches the answer's next word with the node's.
  | drop               // Leaves out the answer's next word.
  | supply             // Adds the node's word.
  | lift               // Passes the answer's next word, which is placed somewhere else.
  | place(from: Size)  // Matches that word of the answer with the node's.

fn Tables.correction_for(self, node: Size, at: Size, step: Step) -> Correction? {
  if step is :drop { return Correction { labels: [:extra_word], remove: at } }
  :word(word, _) = @target.nodes[node] else return none
  insert = Insertion { word, before: at }
  match step {
    :begin | :branch | :drop | :lift => none
    :supply => Correction { labels: [:missing_word], insert }
    :pair => Correction { labels: [try @mistake(node, at)], remove: at, insert }
    :place(from) => {
      var all: List<Label> = [:misplaced_word]
      if @mistake(node, from) is some(mistake) { all.push(mistake) }
      Correction { labels: all, remove: from, insert }
    }
  }
}

// Finds the cheapest corrections that turn an answer into one of a graph's sentences.
//
// This is an A* search that walks the graph and the answer together. A misplaced word takes two
// steps, in either order: it's lifted from the answer, and it's placed at a node. The search is
// guided by a table of edit distances in which those two steps needn't pair up.
//
// That search may give up, and never moves a wrong word. So phrases.stet then looks for something
// cheaper that moves one phrase as a whole.
part phrases

import ./corrections { Correction, Insertion }
import ./graph { Graph }
import ./labels { Label, Spelling }

// With moves, the exact problem is NP-hard. After this many visits, `find` settles for fewer moves.
const max_visits = 200_000

const half_move = Label.misplaced_word.penalty / 2

pub fn find(target: Graph, answer: [Text], visit_limit: Int = max_visits) -> List<Correction> {
  search = Search(target, answer, may_move: every_word)
  found = search.run(visit_limit) else with_fewer_moves(target, answer, visit_limit)
  search.move_one_phrase(to_beat: corrections.total_penalty(found)) else found
}

fn with_fewer_moves(target: Graph, answer: [Text], visit_limit: Int) -> List<Correction> {
  // With no moves, the table is exact and leads straight to the end. After that, it's usually quick
  // to try moving just the words that were found to be wrong.
  unmoved = Search(target, answer, may_move: 0).run(none) else panic("every graph has a sentence")
  var suspects: WordSet = 0
  for correction in unmoved {
    if correction.remove is some(at) { suspects |= only(at) }
  }

  Search(target, answer, may_move: suspects).run(visit_limit) else unmoved
}

// A set of the answer's first 64 words, with a bit for each. Any after those are never moved.
type WordSet = u64

const every_word: WordSet = u64.max_value()

fn only(at: Size) -> WordSet {
  if at < 64 { u64(1) << at } else { 0 }
}

fn each_in(set: WordSet, visit: fn(Size)) {
  var left = set
  while left != 0 {
    visit(left.trailing_zeros())
    left &= left - 1
  }
}

// ## The tables

// The mistake in writing each of the answer's words for one of the pattern's, and the words that
// could be moved to stand for it.
data Comparison { mistakes: List<Label?>, movable: WordSet }

type Search {
  target: read Graph,
  answer: [Text],
  comparisons: List<Comparison> = [],  // for each different word in the graph
  word_ids: List<Size> = [],           // for each node that has a word, its comparison
  placeable: List<WordSet> = [],       // for each node, the words that could go there or further on
  estimates: List<Int> = [],           // the least that it can cost to finish, by node and word
}

fn Search.new(target: Graph, answer: [Text], may_move: WordSet) -> Search {
  var search = Search { target, answer }
  search.compare_words(may_move)
  search.find_placeable()
  search.fill_estimates()
  search
}

fn Search.compare_words(edit self, may_move: WordSet) {
  written = @answer.map(word => Spelling(word))
  var ids = Map<Text, Size>()
  for node in @target.nodes {
    :word(word, _) = node else {
      @word_ids.push(0)
      continue
    }

    @word_ids.push(ids.get_or_insert_by(word, () => {
      expected = Spelling(word)
      mistakes = written.map(spelling => labels.compare(spelling, expected))
      var related: WordSet = 0
      for at, mistake in mistakes {
        if mistake != :wrong_word { related |= only(at) }
      }

      @comparisons.push(Comparison { mistakes, movable: related & may_move })
      @comparisons.size - 1
    }))
  }
}

fn Search.find_placeable(edit self) {
  for index, node in @target.nodes {
    @placeable.push(match node {
      :end => 0
      :word(_, next) => @placeable[next] | @movable_to(index)
      :fork(first, second) => @placeable[first] | @placeable[second]
    })
  }
}

fn Search.is_movable(self, at: Size) -> Bool { @placeable[@target.start] & only(at) != 0 }

fn Search.movable_to(self, node: Size) -> WordSet { @comparisons[@word_ids[node]].movable }

fn Search.mistake(self, node: Size, at: Size) -> Label? {
  @comparisons[@word_ids[node]].mistakes[at]
}

fn Search.spelling_cost(self, node: Size, at: Size) -> Int { @mistake(node, at)?.penalty else 0 }

fn Search.cell(self, node: Size, at: Size) -> Size { node * (@answer.size + 1) + at }

fn Search.cost_to_skip(self, at: Size) -> Int {
  if @is_movable(at) { half_move } else { Label.extra_word.penalty }
}

// What it costs to give a node its word without pairing it.
fn Search.cost_to_fill(self, node: Size) -> Int {
  var least = Label.missing_word.penalty
  each_in(@movable_to(node), from => { least = min(least, half_move + @spelling_cost(node, from)) })

  least
}

fn Search.fill_estimates(edit self) {
  size = @answer.size
  to_skip = List.filled_by(size, at => @cost_to_skip(at))
  var table = List.filled(@cell(@target.nodes.size, 0), 0)
  for index, node in @target.nodes {
    row = @cell(index, 0)
    match node {
      :end => for at in reverse 0..size { table[at] = to_skip[at] + table[at + 1] }
      :fork(first, second) => {
        (one, other) = (@cell(first, 0), @cell(second, 0))
        for at in 0..=size { table[row + at] = min(table[one + at], table[other + at]) }
      }
      :word(_, next) => {
        (after, to_fill) = (@cell(next, 0), @cost_to_fill(index))
        mistakes = @comparisons[@word_ids[index]].mistakes
        var least = to_fill + table[after + size]
        table[row + size] = least
        for at in reverse 0..size {
          paired = (mistakes[at]?.penalty else 0) + table[after + at + 1]
          least = min(to_skip[at] + least, min(paired, to_fill + table[after + at]))
          table[row + at] = least
        }
      }
    }
  }

  @estimates = table
}

// ## The search

// `at` is the answer's next word. The words in `moving` have made one of their two steps, so those
// before `at` have been lifted, and the others have been placed.
data Position { node: Size, at: Size, moving: WordSet }

type Step = begin | branch | pair | drop | supply | lift | place(from: Size)
data Visit { position: Position, cost: Int, step: Step, previous: Size }

// Calls `take_step` with each step that's possible, where it leads and what it costs.
fn Search.each_step(self, here: Position, take_step: fn(Step, Position, Int)) {
  Position { node, at, moving } = here
  has_word = at < @answer.size
  if has_word and moving & only(at) != 0 {
    return take_step(:lift, Position { node, at: at + 1, moving: moving ^ only(at) }, half_move)
  }

  if @target.nodes[node] is :fork(first, second) {
    take_step(:branch, Position { ..here, node: second }, 0)
    return take_step(:branch, Position { ..here, node: first }, 0)
  }

  if has_word {
    take_step(:drop, Position { ..here, at: at + 1 }, Label.extra_word.penalty)
    if @is_movable(at) {
      take_step(:lift, Position { node, at: at + 1, moving: moving ^ only(at) }, half_move)
    }
  }

  :word(_, next) = @target.nodes[node] else return
  take_step(:supply, Position { ..here, node: next }, Label.missing_word.penalty)
  each_in(@movable_to(node), from => {
    is_free = if moving & only(from) == 0 { from > at } else { from < at }
    if is_free {
      placed = Position { node: next, at, moving: moving ^ only(from) }
      take_step(:place(from), placed, half_move + @spelling_cost(node, from))
    }
  })

  if has_word {
    take_step(:pair, Position { node: next, at: at + 1, moving }, @spelling_cost(node, at))
  }
}

// The least that it can cost to finish, or none if a lifted word has nowhere left to go.
fn Search.estimate(self, position: Position) -> Int? {
  stranded = position.moving & ~@placeable[position.node]
  if stranded != 0 and stranded.trailing_zeros() < position.at { return none }
  max(@estimates[@cell(position.node, position.at)], half_move * position.moving.count_ones())
}

fn Search.run(self, visit_limit: Int?) -> List<Correction>? {
  start = Position { node: @target.start, at: 0, moving: 0 }
  goal = Position { node: 0, at: @answer.size, moving: 0 }
  var visits: List<Visit> = [Visit { position: start, cost: 0, step: :begin, previous: 0 }]
  var cheapest = Map.of_pairs([(start, 0)]), queue = Heap<Lead>()
  queue.push(Lead { total: 0, visit: 0 }, is_better)

  while queue.pop(is_better) is some(lead) {
    visit = visits[lead.visit]
    if visit.position == goal { return @corrections_up_to(visits, lead.visit) }
    if visit_limit is some(limit) and visits.size > limit { return none }
    if cheapest.get(visit.position) != visit.cost { continue }

    @each_step(visit.position, (step, position, step_cost) => {
      cost = visit.cost + step_cost
      remaining = @estimate(position) else return
      if cheapest.get(position) is some(known) and known <= cost { return }
      cheapest[position] = cost
      queue.push(Lead { total: cost + remaining, visit: visits.size }, is_better)
      visits.push(Visit { position, cost, step, previous: lead.visit })
    })
  }

  none
}

data Lead { total: Int, visit: Size }

// A tie goes to the latest visit. So the search follows one of many equal paths to its end, and
// prefers the steps that `each_step` gives last, such as the tutor's first alternative.
fn is_better(a: Lead, b: Lead) -> Bool { (a.total, b.visit) < (b.total, a.visit) }

// ## The result

fn Search.corrections_up_to(self, visits: [Visit], last: Size) -> List<Correction> {
  var found = List<Correction>(), visit = visits[last]
  while visit.step is not :begin {
    previous = visits[visit.previous]
    Position { node, at, .. } = previous.position
    if @correction_for(node, at, visit.step) is some(correction) { found.push(correction) }
    visit = previous
  }

  found.reversed()
}

fn Search.correction_for(self, node: Size, at: Size, step: Step) -> Correction? {
  if step is :drop { return Correction { labels: [:extra_word], remove: at } }
  :word(word, _) = @target.nodes[node] else return none
  insert = Insertion { word, before: at }
  match step {
    :begin | :branch | :drop | :lift => none
    :supply => Correction { labels: [:missing_word], insert }
    :pair => Correction { labels: [try @mistake(node, at)], remove: at, insert }
    :place(from) => {
      var all: List<Label> = [:misplaced_word]
      if @mistake(node, from) is some(mistake) { all.push(mistake) }
      Correction { labels: all, remove: from, insert }
    }
  }
}

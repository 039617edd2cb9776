// Finds the cheapest corrections that move just one phrase, and otherwise mend only a few slips.
//
// Moving a phrase swaps two neighboring stretches of the answer. This reads the answer with each
// such swap made, and follows the graph as it goes. A wrong swap runs out of slips within a few
// words, so it's quick enough to try them all.
part of nearest

const move_cost = Label.misplaced_word.penalty
const max_slip_cost = 3 * Label.wrong_word.penalty

// These take about two seconds. README.md says which patterns can need more.
const max_phrase_steps = 400_000_000

// A node that the words so far can lead to, and the step that led there from `reached[previous]`.
// A wrong word only moves along with a better one, so until the phrase has had one, it's *loose*.
data Reach { node: Size, cost: Int, is_loose: Bool, step: Step, at: Size, previous: Size }

// Where a reading has got to, which is all of `reached[start..end]`. The words that it has yet to
// read will cost at least `owed`.
data Front { start: Size, end: Size, moved_count: Int, unread: Int, owed: Int }

// The stretches `start..middle` and `middle..end` change places, because one of them is moved.
data Swap { start: Size, middle: Size, end: Size, moves_first: Bool }

// Reading one word is a turn, which builds `front`. Its missing words would go before `gap`, and
// `allowance` is what its moves and slips may cost together.
data Turn { number: Int, front: Front, gap: Size, allowance: Int }

// The last turn in which a node was reached, and the least that it cost then. Turns count from 1,
// so nothing has to be cleared between them.
data Arrival { turn: Int = 0, cost: Int = 0 }

// How many words there are on the paths from a node to the end.
data WordsLeft { fewest: Int, most: Int }

type PhraseSearch {
  tables: read Tables,
  least_costs: List<Int>,       // for each of the answer's words, wherever it goes
  words_left: List<WordsLeft>,  // for each node
  to_beat: Int,
  best: List<Correction>? = none,
  reached: List<Reach> = [],     // by the current reading
  arrivals: List<[Arrival; 2]>,  // for each node, when it's not loose and when it is
  turn: Turn,
  steps: Int = 0,
}

// Returns none unless they cost less than `to_beat`.
fn move_one_phrase(tables: Tables, to_beat: Int) -> List<Correction>? {
  var least_costs = List.filled(tables.answer.size, Label.wrong_word.penalty)
  for comparison in tables.comparisons {
    for at, mistake in comparison.mistakes {
      least_costs[at] = min(least_costs[at], mistake?.penalty else 0)
    }
  }

  // Most answers stop here.
  if least_costs.sum() + move_cost >= to_beat { return none }

  first = Front {
    start: 0,
    end: 0,
    moved_count: 0,
    unread: tables.answer.size,
    owed: least_costs.sum(),
  }

  var search = PhraseSearch {
    tables,
    least_costs,
    words_left: count_words_left(tables.target),
    to_beat,
    arrivals: List.filled(tables.target.nodes.size, [Arrival {}; 2]),
    turn: Turn { number: 1, front: first, gap: 0, allowance: max_slip_cost },
  }

  search.try_swaps()
  search.best
}

fn count_words_left(target: Graph) -> List<WordsLeft> {
  var left = List<WordsLeft>()
  for node in target.nodes {
    left.push(match node {
      :end => WordsLeft { fewest: 0, most: 0 }
      :word(_, next) => WordsLeft { fewest: left[next].fewest + 1, most: left[next].most + 1 }
      :fork(first, second) => WordsLeft {
        fewest: min(left[first].fewest, left[second].fewest),
        most: max(left[first].most, left[second].most),
      }
    })
  }

  left
}

fn PhraseSearch.try_swaps(edit self) {
  // The first turn reads no word, and just arrives at the graph's start.
  node = @tables.target.start
  @arrive(Reach { node, cost: 0, is_loose: false, step: :begin, at: 0, previous: 0 })
  var before = Front { ..@turn.front, end: @reached.size }

  size = @tables.answer.size
  for start in 0..size {
    for middle in start + 1..size {
      for moves_first in [false, true] { @try_ends(before, start, middle, moves_first) }
      if @steps > max_phrase_steps { return }
    }

    before = @read(before, start) else return
  }
}

// What it adds to a word's least cost to move it, or else drop it.
fn PhraseSearch.surcharge(self, at: Size) -> Int {
  min(move_cost, Label.extra_word.penalty - @least_costs[at])
}

fn PhraseSearch.try_ends(edit self, before: Front, start: Size, middle: Size, moves_first: Bool) {
  var second = before
  if moves_first {
    for at in start..middle { second.owed += @surcharge(at) }
  }

  for end in middle + 1..=@tables.answer.size {
    second = @read(second, end - 1, moved_to: if moves_first { none } else { start }) else return
    @try_swap(second, Swap { start, middle, end, moves_first })
  }
}

fn PhraseSearch.try_swap(edit self, second: Front, swap: Swap) {
  var front = second
  for at in swap.start..swap.middle {
    if swap.moves_first { front.owed -= @surcharge(at) }
    front = @read(front, at, moved_to: if swap.moves_first { swap.end } else { none }) else return
  }

  for at in swap.end..@tables.answer.size { front = @read(front, at) else return }

  for index in front.start..front.end {
    Reach { node, cost, is_loose, .. } = @reached[index]
    if node == end_node and not is_loose and cost < @to_beat {
      @to_beat = cost
      @best = @corrections_up_to(index)
    }
  }
}

// Reads one more word, and forgets whatever was read after `front`. Returns none at a dead end.
fn PhraseSearch.read(edit self, front: Front, at: Size, moved_to: Size? = none) -> Front? {
  is_moved = moved_to is not none
  if is_moved and not fits_in_set(at) { return none }
  var next = Front {
    start: front.end,
    end: front.end,
    moved_count: front.moved_count + Int(is_moved),
    unread: front.unread - 1,
    owed: front.owed - @least_costs[at],
  }

  @begin_turn(next, gap: moved_to else at + 1)
  for previous in front.start..front.end {
    Reach { node, cost, is_loose: was_loose, .. } = @reached[previous]
    if was_loose and not is_moved { continue }
    is_loose = is_moved and (was_loose or front.moved_count == 0)
    if @tables.target.nodes[node] is :word(_, after) {
      mistake = @tables.mistake(node, at)
      @arrive(Reach {
        node: after,
        cost: cost + (mistake?.penalty else 0) + (if is_moved { move_cost } else { 0 }),
        is_loose: is_loose and mistake == :wrong_word,
        step: if is_moved { :place(at) } else { :pair },
        at: moved_to else at,
        previous,
      })
    }

    dropped = cost + Label.extra_word.penalty
    @arrive(Reach { node, cost: dropped, is_loose, step: :drop, at, previous })
  }

  next.end = @reached.size
  if next.end == next.start { none } else { next }
}

fn PhraseSearch.begin_turn(edit self, front: Front, gap: Size) {
  @reached.truncate(front.start)
  allowance = max_slip_cost + front.moved_count * move_cost
  @turn = Turn { number: @turn.number + 1, front, gap, allowance }
}

// Whether it can still beat the best so far, without too many slips.
fn PhraseSearch.is_promising(self, reach: Reach) -> Bool {
  Front { unread, owed, .. } = @turn.front
  WordsLeft { fewest, most } = @words_left[reach.node]
  missing = max(fewest - unread, 0) * Label.missing_word.penalty
  extra = max(unread - most, 0)

  // An extra word in the phrase has a move's allowance.
  reach.cost + missing + max(owed, extra * Label.extra_word.penalty) < @to_beat
    and reach.cost + missing + extra * (Label.extra_word.penalty - move_cost) <= @turn.allowance
}

// Records the node, and those after it that need only missing words.
fn PhraseSearch.arrive(edit self, reach: Reach) {
  @steps += 1
  if not @is_promising(reach) { return }
  edit latest = @arrivals[reach.node][Int(reach.is_loose)]
  if latest.turn == @turn.number and latest.cost <= reach.cost { return }
  latest = Arrival { turn: @turn.number, cost: reach.cost }

  match @tables.target.nodes[reach.node] {
    :end => @reached.push(reach)
    :fork(first, second) => {
      // allow(may-not-terminate): a node only leads to earlier ones.
      @arrive(Reach { ..reach, node: first })
      @arrive(Reach { ..reach, node: second })
    }
    :word(_, node) => {
      previous = @reached.size
      @reached.push(reach)
      cost = reach.cost + Label.missing_word.penalty
      @arrive(Reach { ..reach, node, cost, step: :supply, at: @turn.gap, previous })
    }
  }
}

fn PhraseSearch.corrections_up_to(self, last: Size) -> List<Correction> {
  var found = List<Correction>(), reach = @reached[last]
  while reach.step is not :begin {
    previous = @reached[reach.previous]
    if @tables.correction_for(previous.node, reach.at, reach.step) is some(correction) {
      found.push(correction)
    }

    reach = previous
  }

  found.reversed()
}

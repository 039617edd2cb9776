// Finds the cheapest corrections that move words one by one.
//
// This is an A* search. A misplaced word takes two steps, in either order: it's lifted from the
// answer, and it's placed at a node. The search is guided by a table of edit distances in which
// those two steps needn't pair up. If that isn't guidance enough, prices.stet improves it.
part of nearest

// With moves, the exact problem is NP-hard. After this many visits, it settles for fewer moves.
const max_visits = 200_000
const min_unpriced_visits = 1_000

const half_move = Label.misplaced_word.penalty / 2

fn move_words(tables: Tables, visit_limit: Int) -> List<Correction> {
  var search = WordSearch(tables, may_move: every_word)
  search.solve(visit_limit) else with_fewer_moves(tables, visit_limit)
}

fn with_fewer_moves(tables: Tables, visit_limit: Int) -> List<Correction> {
  // With no moves, the table is exact and leads straight to the end. After that, it's usually quick
  // to try moving just the words that were found to be wrong.
  unmoved = WordSearch(tables, may_move: 0).run(none) else panic("every graph has a sentence")
  var suspects: WordSet = 0
  for correction in unmoved {
    if correction.remove is some(at) { suspects |= only(at) }
  }

  var search = WordSearch(tables, may_move: suspects)
  search.solve(visit_limit) else unmoved
}

// Most answers are solved in less time than it takes to set prices, which grows with the table.
fn WordSearch.solve(edit self, visit_limit: Int) -> List<Correction>? {
  quick_limit = max(min_unpriced_visits, @estimates.size)
  if @run(min(quick_limit, visit_limit)) is some(best) { return best }
  @set_prices()
  @run(visit_limit)
}

// ## The estimates

type WordSearch {
  tables: read Tables,
  may_move: WordSet,
  placeable: List<WordSet> = [],  // for each node, the words that could go there or further on
  twins: List<WordSet> = [],      // for each word that's movable, all such copies of it
  prices: List<Int>,              // for each word. See prices.stet.
  estimates: List<Int> = [],      // the least that it can cost to finish, by node and word
}

fn WordSearch.new(tables: Tables, may_move: WordSet) -> WordSearch {
  var search = WordSearch { tables, may_move, prices: List.filled(tables.answer.size, 0) }
  search.find_placeable()
  search.fill_estimates()
  search
}

fn WordSearch.find_placeable(edit self) {
  for index, node in @tables.target.nodes {
    @placeable.push(match node {
      :end => 0
      :word(_, next) => @placeable[next] | @movable_to(index)
      :fork(first, second) => @placeable[first] | @placeable[second]
    })
  }

  @twins = List.filled_by(@tables.answer.size, at => {
    var found: WordSet = 0
    if @is_movable(at) {
      each_in(@placeable[@tables.target.start], other => {
        if @tables.answer[other] == @tables.answer[at] { found |= only(other) }
      })
    }

    found
  })
}

fn WordSearch.is_movable(self, at: Size) -> Bool {
  @placeable[@tables.target.start] & only(at) != 0
}

fn WordSearch.movable_to(self, node: Size) -> WordSet {
  @tables.comparison(node).related & @may_move
}

fn WordSearch.cell(self, node: Size, at: Size) -> Size { node * (@tables.answer.size + 1) + at }

fn WordSearch.fill_estimates(edit self) {
  size = @tables.answer.size
  to_skip = List.filled_by(size, at => @cost_to_skip(at))
  var table = List.filled(@cell(@tables.target.nodes.size, 0), 0)
  for index, node in @tables.target.nodes {
    row = @cell(index, 0)
    match node {
      :end => for at in reverse 0..size { table[row + at] = to_skip[at] + table[row + at + 1] }
      :fork(first, second) => {
        (one, other) = (@cell(first, 0), @cell(second, 0))
        for at in 0..=size { table[row + at] = min(table[one + at], table[other + at]) }
      }
      :word(_, next) => {
        (after, to_fill) = (@cell(next, 0), @cheapest_filling(index).cost)
        mistakes = @tables.comparison(index).mistakes
        var least = to_fill + table[after + size]
        table[row + size] = least
        for at in reverse 0..size {
          paired = price_scale * (mistakes[at]?.penalty else 0) + table[after + at + 1]
          least = min(to_skip[at] + least, min(paired, to_fill + table[after + at]))
          table[row + at] = least
        }
      }
    }
  }

  @estimates = table
}

// ## The search

// `at` is the answer's next word. A word is used once it's paired, dropped or placed, so one before
// `at` that isn't has been lifted. Twins are used in order, whichever of them are really lifted, or
// every choice among a sentence's "la"s would be a position of its own.
data Position { node: Size, at: Size, used: WordSet }

data Visit { position: Position, cost: Int, step: Step, previous: Size }

// Calls `take_step` with each step that's possible, where it leads and what it costs.
fn WordSearch.each_step(self, here: Position, take_step: fn(Step, Position, Int)) {
  Position { node, at, used } = here
  has_word = at < @tables.answer.size
  may_lift = has_word and @is_movable(at)
  unused = if may_lift { @twins[at] & ~used } else { only(at) }
  if may_lift and unused == 0 {
    return take_step(:lift, Position { ..here, at: at + 1 }, half_move)
  }

  if @tables.target.nodes[node] is :fork(first, second) {
    take_step(:branch, Position { ..here, node: second }, 0)
    return take_step(:branch, Position { ..here, node: first }, 0)
  }

  passed = Position { node, at: at + 1, used: used | first_of(unused) }
  if has_word { take_step(:drop, passed, Label.extra_word.penalty) }
  if may_lift { take_step(:lift, Position { ..here, at: at + 1 }, half_move) }

  :word(_, next) = @tables.target.nodes[node] else return
  take_step(:supply, Position { ..here, node: next }, Label.missing_word.penalty)
  each_in(@movable_to(node) & ~used, from => {
    left = @twins[from] & ~used
    if first_of(left) == only(from) and left != only(at) {
      placed = Position { node: next, at, used: used | only(from) }
      take_step(:place(from), placed, half_move + @tables.spelling_cost(node, from))
    }
  })

  if has_word {
    take_step(:pair, Position { ..passed, node: next }, @tables.spelling_cost(node, at))
  }
}

// The least that it can cost to finish, or none if a lifted word has nowhere left to go.
fn WordSearch.estimate(self, position: Position) -> Int? {
  Position { node, at, used } = position
  (lifted, placed) = (all_before(at) & ~used, used & ~all_before(at))
  if lifted & ~@placeable[node] != 0 { return none }

  var least = @estimates[@cell(node, at)]
  each_in(lifted, word => least += @prices[word])
  each_in(placed, word => least -= @prices[word])

  // Every cost is a whole number of half moves.
  half_move * max(least.ceil_div(half_move * price_scale), (lifted | placed).count_ones())
}

fn WordSearch.run(self, visit_limit: Int?) -> List<Correction>? {
  start = Position { node: @tables.target.start, at: 0, used: 0 }
  goal = Position { node: end_node, at: @tables.answer.size, used: all_before(@tables.answer.size) }
  var visits: List<Visit> = [Visit { position: start, cost: 0, step: :begin, previous: 0 }]
  var cheapest = Map.of_pairs([(start, 0)]), queue = Heap<Lead>()
  queue.push(Lead { total: 0, visit: 0 }, is_better)

  while queue.pop(is_better) is some(lead) {
    visit = visits[lead.visit]
    if visit.position == goal { return @corrections_up_to(visits, lead.visit) }
    if visit_limit is some(limit) and visits.size > limit { return none }
    if cheapest.get(visit.position) != visit.cost { continue }

    @each_step(visit.position, (step, position, step_cost) => {
      cost = visit.cost + step_cost
      remaining = @estimate(position) else return
      if cheapest.get(position) is some(known) and known <= cost { return }
      cheapest[position] = cost
      queue.push(Lead { total: cost + remaining, visit: visits.size }, is_better)
      visits.push(Visit { position, cost, step, previous: lead.visit })
    })
  }

  none
}

data Lead { total: Int, visit: Size }

// A tie goes to the latest visit. So the search follows one of many equal paths to its end, and
// prefers the steps that `each_step` gives last, such as the tutor's first alternative.
fn is_better(a: Lead, b: Lead) -> Bool { (a.total, b.visit) < (b.total, a.visit) }

// ## The result

fn WordSearch.corrections_up_to(self, visits: [Visit], last: Size) -> List<Correction> {
  var path = List<(Position, Step)>(), lifted: WordSet = 0, visit = visits[last]
  while visit.step is not :begin {
    previous = visits[visit.previous]
    if visit.step is :lift { lifted |= only(previous.position.at) }
    path.push((previous.position, visit.step))
    visit = previous
  }

  path.reversed().filter_map(((here, step)) => {
    :place(twin) = step else return @tables.correction_for(here.node, here.at, step)
    from = (lifted & @twins[twin]).trailing_zeros()
    lifted ^= only(from)
    @tables.correction_for(here.node, here.at, :place(from))
  })
}

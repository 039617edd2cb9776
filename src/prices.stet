// Makes the word search's estimates nearly exact.
//
// The table may lift a word that it never places, or place one that it never lifts, so it counts an
// extra or missing "la" as half a move. Here each word gets a price, which is paid for lifting it
// and refunded for placing it. That cancels out in real corrections, so the estimates are never too
// high, whatever the prices are. This looks for prices that make the table's own path pair up.
part of nearest

// Prices and estimates are in finer units than penalties.
const price_scale = 16

// Beyond this, the table would just call the word extra or missing.
const max_price = price_scale * (Label.extra_word.penalty - half_move)

fn WordSearch.cost_to_skip(self, at: Size) -> Int {
  if @is_movable(at) {
    price_scale * half_move + @prices[at]
  } else {
    price_scale * Label.extra_word.penalty
  }
}

// What it costs to give a node its word without pairing it, and any word that's placed there.
data Filling { cost: Int, placed: Size? = none }

fn WordSearch.cheapest_filling(self, node: Size) -> Filling {
  var best = Filling { cost: price_scale * Label.missing_word.penalty }
  comparison = @tables.comparison(node)
  each_in(@movable_to(node), from => {
    cost = price_scale * (half_move + comparison.cost(from)) - @prices[from]
    if cost <= best.cost { best = Filling { cost, placed: from } }
  })

  best
}

// Each round raises the prices of the words that are lifted too often, and lowers those of the ones
// that are placed too often. A round may overshoot, so this keeps the prices that gave the highest
// estimate.
fn WordSearch.set_prices(edit self) {
  start = @cell(@tables.target.start, 0)
  var best_estimate = @estimates[start], best_prices = copy @prices, change = max_price / 2
  while change > 0 {
    surplus = @surplus_lifts()
    prices = List.filled_by(@tables.answer.size, at => {
      var count = 0
      each_in(@twins[at], twin => count += surplus[twin])
      (@prices[at] + change * count).clamp(-max_price, max_price)
    })

    if prices == @prices { break }
    @prices = prices
    @fill_estimates()
    if @estimates[start] > best_estimate {
      (best_estimate, best_prices) = (@estimates[start], prices)
    }

    change = next_change(change)
  }

  @prices = best_prices
  @fill_estimates()
}

// With a fixed change, prices would swing around the best ones for ever. This one shrinks slowly
// enough for a price to cross its whole range several times, and reaches 0 after 33 rounds, each of
// which refills the table. Another rate would be as correct, but could change which of several
// equal corrections is found.
fn next_change(change: Int) -> Int { change * 15 / 16 }

// For each word, how many more times the table's cheapest path lifts it than places it.
fn WordSearch.surplus_lifts(self) -> List<Int> {
  size = @tables.answer.size
  var surplus = List.filled(size, 0), node = @tables.target.start, at = 0
  while node != end_node or at < size {
    least = @estimates[@cell(node, at)]
    if @tables.target.nodes[node] is :fork(first, second) {
      node = if least == @estimates[@cell(first, at)] { first } else { second }
      continue
    }

    if @tables.target.nodes[node] is :word(_, next) {
      (after, filling) = (@cell(next, at), @cheapest_filling(node))
      if at < size
          and least == price_scale * @tables.spelling_cost(node, at) + @estimates[after + 1] {
        (node, at) = (next, at + 1)
        continue
      }

      if least == filling.cost + @estimates[after] {
        if filling.placed is some(from) { surplus[from] -= 1 }
        node = next
        continue
      }
    }

    surplus[at] += 1
    at += 1
  }

  surplus
}

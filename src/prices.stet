// Makes the word search's estimates nearly exact.
//
// The table may lift a word that it never places, or place one that it never lifts, so it counts an
// extra or missing "la" as half a move. Here each word gets a price, which is paid for lifting it
// and refunded for placing it. That cancels out in real corrections, so the estimates are never too
// high, whatever the prices are. This looks for prices that make the table's own path pair up.
part of nearest

// Prices and estimates are in finer units than penalties.
const price_scale = 16

// Beyond this, the table would just call the word extra or missing.
const max_price = price_scale * (Label.extra_word.penalty - half_move)

const price_rounds = 40

fn WordSearch.cost_to_skip(self, at: Size) -> Int {
  if @is_movable(at) {
    price_scale * half_move + @prices[at]
  } else {
    price_scale * Label.extra_word.penalty
  }
}

// What it costs to give a node its word without pairing it, and any word that's placed there.
fn WordSearch.cheapest_filling(self, node: Size) -> (Int, Size?) {
  var best: (Int, Size?) = (price_scale * Label.missing_word.penalty, none)
  each_in(@movable_to(node), from => {
    cost = price_scale * (half_move + @tables.spelling_cost(node, from)) - @prices[from]
    if cost <= best.0 { best = (cost, from) }
  })

  best
}

fn WordSearch.set_prices(edit self) {
  start = @cell(@tables.target.start, 0)
  var best = (@estimates[start], copy @prices), change = max_price / 2
  for _ in 0..price_rounds {
    surplus = @surplus_lifts()
    prices = List.filled_by(@tables.answer.size, at => {
      var count = 0
      each_in(@twins[at], twin => count += surplus[twin])
      (@prices[at] + change * count).clamp(-max_price, max_price)
    })

    if prices == @prices { break }
    @prices = prices
    @fill_estimates()
    if @estimates[start] > best.0 { best = (@estimates[start], prices) }
    change = change * 15 / 16
  }

  @prices = best.1
  @fill_estimates()
}

// For each word, how many more times the table's cheapest path lifts it than places it.
fn WordSearch.surplus_lifts(self) -> List<Int> {
  size = @tables.answer.size
  var surplus = List.filled(size, 0), node = @tables.target.start, at = 0
  while node != 0 or at < size {
    least = @estimates[@cell(node, at)]
    if @tables.target.nodes[node] is :fork(first, second) {
      node = if least == @estimates[@cell(first, at)] { first } else { second }
      continue
    }

    if @tables.target.nodes[node] is :word(_, next) {
      (after, (to_fill, placed)) = (@cell(next, at), @cheapest_filling(node))
      if at < size
          and least == price_scale * @tables.spelling_cost(node, at) + @estimates[after + 1] {
        (node, at) = (next, at + 1)
        continue
      }

      if least == to_fill + @estimates[after] {
        if placed is some(from) { surplus[from] -= 1 }
        node = next
        continue
      }
    }

    surplus[at] += 1
    at += 1
  }

  surplus
}

// A pattern as a graph, whose paths spell its sentences. Paths share their nodes, so twenty pairs
// of alternatives take 61 nodes and not a million sentences.
part proofs/graph

import ./pattern { Part, Pattern }

pub const max_nodes = 20_000

// A node only leads to earlier ones, so the end comes first.
pub type Node = end | word(word: Text, next: Size) | fork(first: Size, second: Size)
pub const end_node = 0

pub type Graph {
  pub readonly nodes: List<Node>,
  pub readonly start: Size,
  pub readonly longest: Int,  // the number of words in its longest sentence
}

// Whether some path from that node to the end spells `sentence[at..]`.
spec fn finishes(nodes: [Node], node: Int, sentence: [Text], at: Int) -> Bool {
  decreases max(node, 0)

  0 <= node < nodes.size and 0 <= at <= sentence.size and match nodes[node] {
    :end => at == sentence.size
    :word(word, next) => next < node
      and at < sentence.size
      and sentence[at] == word
      and finishes(nodes, next, sentence, at + 1)
    :fork(first, second) => (first < node and finishes(nodes, first, sentence, at))
      or (second < node and finishes(nodes, second, sentence, at))
  }
}

pub spec fn Graph.has_path(self, sentence: [Text]) -> Bool { finishes(@nodes, @start, sentence, 0) }

pub data TooLarge {}

pub fn Graph.new(source: Pattern, limit: Int = max_nodes) -> Graph fails TooLarge {
  // The graph has every sentence that the pattern allows, and no others.
  claim if succeeds {
    every sentence: [Text] { result.has_path(sentence) == source.allows(sentence) }
  }

  var nodes: List<Node> = [:end]
  start = add_pattern(edit nodes, source, end_node, limit)
  Graph { nodes, start, longest: source.longest() }
}

fn add_node(edit nodes: List<Node>, take node: Node, limit: Int) -> Size fails TooLarge {
  if nodes.size >= limit { fail TooLarge {} }
  nodes.push(node)
  nodes.size - 1
}

// Returns a node whose paths spell `source`, and then go on from `next`.
fn add_pattern(edit nodes: List<Node>, source: Pattern, next: Size, limit: Int) -> Size
    fails TooLarge {
  proved require next < nodes.size
  claim terminates
  claim if succeeds {
    (old nodes).is_prefix_of(nodes) and stands_for(nodes, result, source, next)
  }

  decreases (pattern.weight(source), 0)

  match source {
    :nothing => next
    :word(word) => add_node(edit nodes, :word(word, next), limit)
    :then(first, second) => {
      // allow(deep-input): a pattern's 8,000 bytes make it at most 8,000 deep.
      middle = add_pattern(edit nodes, second, next, limit)
      spec before = nodes
      start = add_pattern(edit nodes, first, middle, limit)

      // The second piece keeps its paths, and those of the first lead into them.
      proof pattern_is_kept(before, nodes, middle, second, next)
      proof joins_then(nodes, start, first, middle, second, next)
      start
    }
    :either(first, second) => {
      first_start = add_pattern(edit nodes, first, next, limit)
      spec with_first = nodes
      second_start = add_pattern(edit nodes, second, next, limit)
      spec with_both = nodes
      start = add_node(edit nodes, :fork(first_start, second_start), limit)
      proof pattern_is_kept(with_first, nodes, first_start, first, next)
      proof pattern_is_kept(with_both, nodes, second_start, second, next)
      proof joins_either(nodes, start, first, second, next)
      start
    }
    :shuffle(parts) => {
      var built = Map<List<Part>, Size>()
      add_shuffle(edit nodes, edit built, parts, next, limit)
    }
  }
}

// Orders that have the same parts left share a node, which `built` remembers. So n movable phrases
// cost 2^n and not n!.
fn add_shuffle(
  edit nodes: List<Node>,
  edit built: Map<List<Part>, Size>,
  parts: [Part],
  next: Size,
  limit: Int,
) -> Size fails TooLarge {
  proved require next < nodes.size and remembers_rightly(nodes, built, next)
  claim if succeeds {
    (old nodes).is_prefix_of(nodes) and remembers_rightly(nodes, built, next)
  }

  claim if succeeds { stands_for_parts(nodes, result, parts, next) }
  decreases (pattern.total_weight(parts), 1)

  if parts.is_empty() { return next }
  if built.get(parts) is some(known) { return known }

  var start = add_led_by(edit nodes, edit built, parts, 0, next, limit)
  for leader in 1..parts.size {
    // `start` has the orders that begin with one of the parts so far.
    invariant stands_for_leaders(nodes, start, parts, leader, next)

    if pattern.can_lead(parts, leader) {
      spec before = nodes
      spec earlier = start
      other = add_led_by(edit nodes, edit built, parts, leader, next, limit)
      spec with_other = nodes
      start = add_node(edit nodes, :fork(start, other), limit)
      proof leaders_are_kept(before, nodes, earlier, parts, leader, next)
      proof leader_is_kept(with_other, nodes, other, parts, leader, next)
      proof memory_is_kept(with_other, nodes, built, next)
    }
  }

  proof has_every_leader(nodes, start, parts, next)
  built[parts] = start
  start
}

// Adds the orders that begin with `parts[leader]`.
fn add_led_by(
  edit nodes: List<Node>,
  edit built: Map<List<Part>, Size>,
  parts: [Part],
  leader: Size,
  next: Size,
  limit: Int,
) -> Size fails TooLarge {
  proved require next < nodes.size and remembers_rightly(nodes, built, next)
  claim if succeeds {
    (old nodes).is_prefix_of(nodes) and remembers_rightly(nodes, built, next)
  }

  claim if succeeds { stands_for_leader(nodes, result, parts, leader, next) }
  decreases (pattern.total_weight(parts), 0)

  var rest: List<Part> = copy parts
  _ = rest.remove(leader)
  middle = add_shuffle(edit nodes, edit built, rest, next, limit)
  spec before = nodes
  start = add_pattern(edit nodes, parts[leader].pattern, middle, limit)
  proof parts_are_kept(before, nodes, middle, parts.without(leader), next)
  proof joins_leader(nodes, start, parts, leader, middle, next)
  start
}

pub fn Graph.allows(self, sentence: [Text]) -> Bool {
  claim result == @has_path(sentence)

  var rows = List<List<Bool>>()
  for index, node in @nodes {
    invariant rows.size == index
    invariant every done in 0..index { is_row(rows[done], @nodes, done, sentence) }

    row = List.filled_by(sentence.size + 1, at => match node {
      :end => at == sentence.size
      :word(word, next) => at < sentence.size and rows[next][at + 1] and sentence[at] == word
      :fork(first, second) => rows[first][at] or rows[second][at]
    })

    rows.push(row)
  }

  rows[@start][0]
}

spec fn is_row(row: [Bool], nodes: [Node], node: Int, sentence: [Text]) -> Bool {
  row.size == sentence.size + 1
    and every at in 0..row.size { row[at] == finishes(nodes, node, sentence, at) }
}

pub fn Graph.has_word(self, wanted: Str) -> Bool {
  @nodes.any(node => node is :word(word, _) and word == wanted)
}

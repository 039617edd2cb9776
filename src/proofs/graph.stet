// Why a graph has just its pattern's sentences. Each builder returns a node that *stands for* a
// piece of the pattern: its paths spell that piece, and then go on from `next`.
part of graph

spec fn spells_then(nodes: [Node], source: Pattern, next: Int, sentence: [Text], at: Int) -> Bool {
  any end in at..=sentence.size {
    pattern.spells(source, sentence, at, end) and finishes(nodes, next, sentence, end)
  }
}

spec fn parts_then(nodes: [Node], parts: [Part], next: Int, sentence: [Text], at: Int) -> Bool {
  any end in at..=sentence.size {
    pattern.parts_spell(parts, sentence, at, end) and finishes(nodes, next, sentence, end)
  }
}

spec fn leads_then(
  nodes: [Node],
  parts: [Part],
  leader: Int,
  next: Int,
  sentence: [Text],
  at: Int,
) -> Bool {
  any end in at..=sentence.size {
    pattern.led_by_spells(parts, leader, sentence, at, end) and finishes(nodes, next, sentence, end)
  }
}

spec fn stands_for(nodes: [Node], start: Int, source: Pattern, next: Int) -> Bool {
  start < nodes.size and next < nodes.size and every sentence: [Text] {
    every at in 0..=sentence.size {
      finishes(nodes, start, sentence, at) == spells_then(nodes, source, next, sentence, at)
    }
  }
}

spec fn stands_for_parts(nodes: [Node], start: Int, parts: [Part], next: Int) -> Bool {
  start < nodes.size and next < nodes.size and every sentence: [Text] {
    every at in 0..=sentence.size {
      finishes(nodes, start, sentence, at) == parts_then(nodes, parts, next, sentence, at)
    }
  }
}

spec fn stands_for_leader(
  nodes: [Node],
  start: Int,
  parts: [Part],
  leader: Int,
  next: Int,
) -> Bool {
  start < nodes.size and next < nodes.size and every sentence: [Text] {
    every at in 0..=sentence.size {
      finishes(nodes, start, sentence, at) == leads_then(nodes, parts, leader, next, sentence, at)
    }
  }
}

// The same for the orders that begin with one of the first `count` parts.
spec fn any_leads_then(
  nodes: [Node],
  parts: [Part],
  count: Int,
  next: Int,
  sentence: [Text],
  at: Int,
) -> Bool {
  any leader in 0..count {
    pattern.may_lead(parts, leader) and leads_then(nodes, parts, leader, next, sentence, at)
  }
}

spec fn stands_for_leaders(
  nodes: [Node],
  start: Int,
  parts: [Part],
  count: Int,
  next: Int,
) -> Bool {
  start < nodes.size and next < nodes.size and every sentence: [Text] {
    every at in 0..=sentence.size {
      finishes(nodes, start, sentence, at)
        == any_leads_then(nodes, parts, count, next, sentence, at)
    }
  }
}

spec fn remembers_rightly(nodes: [Node], built: Map<List<Part>, Size>, next: Int) -> Bool {
  every parts, start in built { stands_for_parts(nodes, start, parts, next) }
}

// ## Adding nodes doesn't change the earlier ones

proof fn paths_are_kept(before: [Node], after: [Node], node: Int) {
  require before.is_prefix_of(after), node < before.size
  claim every sentence: [Text] {
    every at in 0..=sentence.size {
      finishes(after, node, sentence, at) == finishes(before, node, sentence, at)
    }
  }
}

proof fn pattern_is_kept(before: [Node], after: [Node], start: Int, source: Pattern, next: Int) {
  require before.is_prefix_of(after), stands_for(before, start, source, next)
  claim stands_for(after, start, source, next)

  paths_are_kept(before, after, start)
  paths_are_kept(before, after, next)
}

proof fn parts_are_kept(before: [Node], after: [Node], start: Int, parts: [Part], next: Int) {
  require before.is_prefix_of(after), stands_for_parts(before, start, parts, next)
  claim stands_for_parts(after, start, parts, next)

  paths_are_kept(before, after, start)
  paths_are_kept(before, after, next)
}

proof fn leader_is_kept(
  before: [Node],
  after: [Node],
  start: Int,
  parts: [Part],
  leader: Int,
  next: Int,
) {
  require before.is_prefix_of(after), stands_for_leader(before, start, parts, leader, next)
  claim stands_for_leader(after, start, parts, leader, next)

  paths_are_kept(before, after, start)
  paths_are_kept(before, after, next)
}

proof fn leaders_are_kept(
  before: [Node],
  after: [Node],
  start: Int,
  parts: [Part],
  count: Int,
  next: Int,
) {
  require before.is_prefix_of(after), stands_for_leaders(before, start, parts, count, next)
  claim stands_for_leaders(after, start, parts, count, next)

  paths_are_kept(before, after, start)
  paths_are_kept(before, after, next)
}

proof fn memory_is_kept(before: [Node], after: [Node], built: Map<List<Part>, Size>, next: Int) {
  require before.is_prefix_of(after), remembers_rightly(before, built, next)
  claim remembers_rightly(after, built, next)

  prove every parts, start in built { stands_for_parts(after, start, parts, next) } by {
    parts_are_kept(before, after, start, parts, next)
  }
}

// ## Joining pieces

proof fn joins_then(
  nodes: [Node],
  start: Int,
  first: Pattern,
  middle: Int,
  second: Pattern,
  next: Int,
) {
  require stands_for(nodes, start, first, middle), stands_for(nodes, middle, second, next)
  claim stands_for(nodes, start, :then(first, second), next)
}

proof fn joins_either(nodes: [Node], start: Size, first: Pattern, second: Pattern, next: Int) {
  require start < nodes.size
  require nodes[start] is :fork(a, b)
    and a < start
    and b < start
    and stands_for(nodes, a, first, next)
    and stands_for(nodes, b, second, next)
  claim stands_for(nodes, start, :either(first, second), next)
}

proof fn joins_leader(
  nodes: [Node],
  start: Int,
  parts: [Part],
  leader: Size,
  middle: Int,
  next: Int,
) {
  require leader < parts.size
  require stands_for(nodes, start, parts[leader].pattern, middle),
    stands_for_parts(nodes, middle, parts.without(leader), next)
  claim stands_for_leader(nodes, start, parts, leader, next)
}

proof fn has_every_leader(nodes: [Node], start: Int, parts: [Part], next: Int) {
  require not parts.is_empty(), stands_for_leaders(nodes, start, parts, parts.size, next)
  claim stands_for_parts(nodes, start, parts, next)
}

// What a pattern is. notation.stet reads one from the tutor's text.
pub type Pattern =
  | nothing
  | word(Text)
  | then(Pattern, Pattern)
  | either(Pattern, Pattern)
  | shuffle(List<Part>)

// A shuffle uses each of its parts once. They may come in any order, except that those which aren't
// movable keep their order among themselves.
pub data Part { pattern: Pattern, is_movable: Bool }

// ## What a pattern means

pub spec fn Pattern.allows(self, sentence: [Text]) -> Bool {
  spells(self, sentence, 0, sentence.size)
}

// Whether `sentence[from..to]` is one of the pattern's phrases.
pub spec fn spells(pattern: Pattern, sentence: [Text], from: Int, to: Int) -> Bool {
  decreases (weight(pattern), 0)

  0 <= from <= to <= sentence.size and match pattern {
    :nothing => to == from
    :word(word) => to == from + 1 and sentence[from] == word
    :then(first, second) => any middle in from..=to {
      spells(first, sentence, from, middle) and spells(second, sentence, middle, to)
    }
    :either(first, second) =>
      spells(first, sentence, from, to) or spells(second, sentence, from, to)
    :shuffle(parts) => parts_spell(parts, sentence, from, to)
  }
}

pub spec fn parts_spell(parts: [Part], sentence: [Text], from: Int, to: Int) -> Bool {
  decreases (total_weight(parts), 1)

  if parts.is_empty() { return to == from }
  any leader in 0..parts.size {
    may_lead(parts, leader) and led_by_spells(parts, leader, sentence, from, to)
  }
}

pub spec fn led_by_spells(
  parts: [Part],
  leader: Int,
  sentence: [Text],
  from: Int,
  to: Int,
) -> Bool {
  decreases (total_weight(parts), 0)

  0 <= leader < parts.size and any middle in from..=to {
    spells(parts[leader].pattern, sentence, from, middle)
      and parts_spell(parts.without(leader), sentence, middle, to)
  }
}

pub spec fn may_lead(parts: [Part], index: Int) -> Bool {
  0 <= index < parts.size
    and (parts[index].is_movable or every earlier in 0..index { parts[earlier].is_movable })
}

// These two only show that recursions end.
pub spec fn weight(pattern: Pattern) -> Int {
  claim result >= 0

  match pattern {
    :nothing | :word(_) => 0
    :then(first, second) | :either(first, second) => 1 + weight(first) + weight(second)
    :shuffle(parts) => 1 + parts.sum(part => 1 + weight(part.pattern))
  }
}

pub spec fn total_weight(parts: [Part]) -> Int { parts.sum(part => 1 + weight(part.pattern)) }

// ## Code

pub fn can_lead(parts: [Part], index: Size) -> Bool {
  claim result == may_lead(parts, index)

  parts[index].is_movable or parts[..index].all(earlier => earlier.is_movable)
}

// The number of words in the longest sentence.
pub fn Pattern.longest(self) -> Int {
  match self {
    :nothing => 0
    :word(_) => 1
    :then(first, second) => first.longest() + second.longest()
    :either(first, second) => max(first.longest(), second.longest())
    :shuffle(parts) => parts.sum(part => part.pattern.longest())
  }
}

// The pattern that allows only this sentence.
pub fn exactly(sentence: [Text]) -> Pattern {
  claim every other: [Text] { result.allows(other) == (other == sentence) }

  var whole = Pattern.nothing
  for at, word in reverse sentence {
    // The pattern so far spells the end of the sentence, and nothing else.
    invariant spells_only(whole, sentence[at..])

    proof one_more_word(word, whole, sentence[at + 1..])
    whole = :then(:word(word), whole)
  }

  whole
}

spec fn spells_only(pattern: Pattern, ending: [Text]) -> Bool {
  every other: [Text] {
    every from in 0..=other.size {
      spells(pattern, other, from, other.size) == (other[from..] == ending)
    }
  }
}

proof fn one_more_word(word: Text, pattern: Pattern, ending: [Text]) {
  require spells_only(pattern, ending)
  claim spells_only(:then(:word(word), pattern), [word] + ending)
}

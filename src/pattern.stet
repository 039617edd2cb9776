// What a pattern is. notation.stet reads one from the tutor's text.
pub type Pattern =
  | nothing
  | word(Text)
  | then(Pattern, Pattern)
  | either(Pattern, Pattern)
  | shuffle(List<Part>)

// A shuffle uses each of its parts once. They may come in any order, except that those which aren't
// movable keep their order among themselves.
pub data Part { pattern: Pattern, is_movable: Bool }

pub fn can_lead(parts: [Part], index: Size) -> Bool {
  parts[index].is_movable or parts[..index].all(earlier => earlier.is_movable)
}

// The number of words in the longest sentence.
pub fn Pattern.longest(self) -> Int {
  match self {
    :nothing => 0
    :word(_) => 1
    :then(first, second) => first.longest() + second.longest()
    :either(first, second) => max(first.longest(), second.longest())
    :shuffle(parts) => parts.sum(part => part.pattern.longest())
  }
}

// The pattern that allows only this sentence.
pub fn exactly(sentence: [Text]) -> Pattern {
  [first, ..] = sentence else return :nothing
  :then(:word(first), exactly(sentence[1..]))
}

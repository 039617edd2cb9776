// Reads a pattern as a tutor writes it, such as `{ayer} [yo] compré _ un (coche|carro)`.
import scan { ParseError, Scanner }
import unicode
import ./pattern { Part, Pattern }
import ./words

const max_nesting = 32
const special = ascii_set("()[]\{}|_")

// Whether the text is a pattern that allows the sentence.
pub spec fn allows(text: Str, sentence: [Text]) -> Bool {
  opaque

  // Only these two forms have a value even if `parse` panics, which `State.rules` needs.
  parse(text) returns _ and (if parse(text) returns parsed { parsed.allows(sentence) })
}

pub fn parse(text: Str) -> Pattern fails ParseError {
  var input = scan.new(text)
  whole = parse_alternatives(edit input, 0)
  if not input.is_at_end() { fail input.error("this bracket was never opened") }
  whole
}

pub fn check_words_are_whole(text: Str) fails ParseError {
  check_apostrophes(text)
  check_brackets(text)
}

// `(l'|un) ami` may mean "l'ami", and `(po'|poco) di` doesn't mean "po'di". Nothing in the pattern
// tells them apart.
fn check_apostrophes(text: Str) fails ParseError {
  visible = unicode.char_indices(text).filter(((_, char)) => not words.is_invisible(char))
  chars = visible.map(((_, char)) => char)
  for at, (offset, char) in visible {
    if not words.is_apostrophe(char) { continue }
    (before, after) = (chars[..at], chars[at + 1..])
    ends_word =
      is_of_word(before.last()) and is_special(after.first_where(next => not next.is_space()))
    begins_word = (is_of_word(after.first()) or words.begins_negative(after))
      and is_special(before.last_where(earlier => not earlier.is_space()))
    if ends_word or begins_word {
      fail scan.new(text).error_at(
        offset,
        "this apostrophe may put a bracket, | or _ inside a word, so write whole words, "
          + "or leave out an apostrophe that only begins or ends a word",
      )
    }
  }
}

// In an answer, `|` is a symbol like any other.
fn is_of_word(char: Char?) -> Bool {
  char is some(found)
    and (words.is_word_char(found) or words.is_sign(found))
    and not is_special(found)
}

fn is_special(char: Char?) -> Bool {
  char is some(found) and u8.of(Int(found)) is some(byte) and special.has(byte)
}

// What some reading of the text ends with so far. It's cut if a bracket has come since.
type Tail = gap | word | sign | minus | cut_word | cut_sign | cut_minus

fn Tail.cut(self) -> Tail {
  match self {
    :word => :cut_word
    :sign => :cut_sign
    :minus => :cut_minus
    else => self
  }
}

// This is none if a bracket would change what the words are, as in `a(b)`, `-(5)` and `(€)-5`.
fn Tail.then(self, char: Char) -> Tail? {
  if is_special(char) { return @cut() }
  if words.is_sign(char) { return :sign }
  if words.is_word_char(char) {
    is_divided = self is :cut_word or (self is :cut_minus and words.is_digit(char))
    return if is_divided { none } else { :word }
  }

  match self {
    :word | :cut_word if words.is_joiner(char) => self
    :cut_sign if words.is_hyphen(char) => :cut_minus
    :gap | :minus | :cut_minus if words.is_hyphen(char) => :minus
    else => :gap
  }
}

// The tails where a group's bracket opens, and those of its alternatives so far.
data GroupEdges { opening: Set<Tail>, closing: Set<Tail> }

// `gat(o|a)` would otherwise be read as two words, and then "gato" would be marked wrong. Every
// alternative touches what's around its brackets, so `a( la|l)` is refused too. Brackets that don't
// match are left for `parse` to explain.
fn check_brackets(text: Str) fails ParseError {
  var input = scan.new(text), tails = Set.of([Tail.gap]), open_groups = List<GroupEdges>()
  while input.next() is some(char) {
    if words.is_invisible(char) { continue }
    tails = Set.of(
      tails.map(
        tail => tail.then(char)
          else fail input.error("a bracket can't be inside a word, so write out each whole word")
      )
    )

    if char is '(' | '[' | '{' {
      open_groups.push(GroupEdges {
        opening: tails,
        closing: if char == '[' { tails } else { Set() },
      })
    } else if char == '|' {
      if edit open_groups.last() is some(group) { group.closing.add_all(tails) }
      tails = copy open_groups.last()?.opening else Set.of([Tail.gap])
    } else if char is ')' | ']' | '}' and open_groups.pop() is some(group) {
      tails.add_all(group.closing)
    }
  }
}

fn parse_alternatives(edit input: Scanner, depth: Int) -> Pattern fails ParseError {
  if depth > max_nesting { fail input.error("brackets may be {max_nesting} deep") }

  // allow(may-not-terminate): each level adds to `depth`, which is limited above.
  var alternatives = parse_phrase(edit input, depth)
  while input.eat("|") {
    alternatives = :either(alternatives, parse_phrase(edit input, depth))
  }

  alternatives
}

fn parse_group(edit input: Scanner, closer: Str, depth: Int) -> Pattern fails ParseError {
  inner = parse_alternatives(edit input, depth + 1)
  if not input.eat(closer) { fail input.error("expected {closer}") }
  inner
}

type Item = fixed(Pattern) | movable(Pattern) | slot

fn parse_phrase(edit input: Scanner, depth: Int) -> Pattern fails ParseError {
  start = input.offset()
  var items = List<Item>()
  loop {
    for word in words.split(input.eat_until_one_of(special)) {
      if words.is_too_long(word) {
        fail input.error("a word may have {words.max_word_size} bytes")
      }

      add_fixed(edit items, :word(word))
    }

    if input.eat("(") {
      add_fixed(edit items, parse_group(edit input, ")", depth))
    } else if input.eat("[") {
      add_fixed(edit items, :either(parse_group(edit input, "]", depth), :nothing))
    } else if input.eat("\{") {
      items.push(:movable(parse_group(edit input, "}", depth)))
    } else if input.eat("_") {
      items.push(:slot)
    } else {
      break
    }
  }

  // A − was once a word by itself, and a saved phrase may have no other.
  if items is [] | [:movable(_)] and input.text_since(start).contains("−") {
    items.push(:fixed(:nothing))
  }

  combine(items, input)
}

// Fixed neighbors become one item, so that nothing can move in between them.
fn add_fixed(edit items: List<Item>, take next: Pattern) {
  if edit items.last() is some(:fixed(previous)) {
    previous = :then(replace(edit previous, :nothing), next)
  } else {
    items.push(:fixed(next))
  }
}

fn combine(items: [Item], input: Scanner) -> Pattern fails ParseError {
  match items {
    [] => fail input.error("expected a word")
    [:fixed(only)] => return only
    [:movable(_)] =>
      fail input.error("a \{movable phrase} needs other words inside the same brackets")
    else => {}
  }

  if not items.any(item => item is :movable(_)) {
    fail input.error("a _ needs a \{movable phrase} inside the same brackets")
  }

  :shuffle(items.filter_map(item => match item {
    :fixed(phrase) => Part { pattern: phrase, is_movable: false }
    :movable(phrase) => Part { pattern: phrase, is_movable: true }
    :slot => none
  }))
}

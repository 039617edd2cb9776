// Reads a pattern as a tutor writes it, such as `{ayer} [yo] compré _ un (coche|carro)`.
import scan { ParseError, Scanner }
import unicode
import ./pattern { Part, Pattern }
import ./words

const max_nesting = 32
const special = ascii_set("()[]\{}|_")

// Whether the text is a pattern that allows the sentence.
pub spec fn allows(text: Str, sentence: [Text]) -> Bool {
  opaque

  // Only these two forms have a value even if `parse` panics, which `State.rules` needs.
  parse(text) returns _ and (if parse(text) returns parsed { parsed.allows(sentence) })
}

pub fn parse(text: Str) -> Pattern fails ParseError {
  var input = scan.new(text)
  whole = parse_alternatives(edit input, 0)
  if not input.is_at_end() { fail input.error("this bracket was never opened") }
  whole
}

pub fn check_words_are_whole(text: Str) fails ParseError {
  check_apostrophes(text)
  check_brackets(text)
}

// `(l'|un) ami` may mean "l'ami", and `(po'|poco) di` doesn't mean "po'di". Nothing in the pattern
// tells them apart.
fn check_apostrophes(text: Str) fails ParseError {
  visible = unicode.char_indices(text).filter(((_, char)) => not words.is_invisible(char))
  chars = visible.map(((_, char)) => char)
  for at, (offset, char) in visible {
    if not words.is_apostrophe(char) { continue }
    (before, after) = (chars[..at], chars[at + 1..])
    ends_word =
      is_of_word(before.last()) and is_special(after.first_where(next => not next.is_space()))
    begins_word =
      is_of_word(after.first()) and is_special(before.last_where(earlier => not earlier.is_space()))
    if ends_word or begins_word {
      fail scan.new(text).error_at(
        offset,
        "this apostrophe may put a bracket, | or _ inside a word, so write whole words, "
          + "or leave out an apostrophe that only begins or ends a word",
      )
    }
  }
}

// In an answer, `|` is a symbol like any other.
fn is_of_word(char: Char?) -> Bool {
  char is some(found)
    and (words.is_word_char(found) or words.is_sign(found))
    and not is_special(found)
}

fn is_special(char: Char?) -> Bool {
  char is some(found) and u8.of(Int(found)) is some(byte) and special.has(byte)
}

// Whether a word may be unfinished where a group's bracket opens, and where it closes.
data GroupEdges { opens_in_word: Bool, closes_in_word: Bool }

// `gat(o|a)` would otherwise be read as two words, and then "gato" would be marked wrong. Every
// alternative touches what's around its brackets, so `a( la|l)` is refused too. Brackets that don't
// match are left for `parse` to explain.
fn check_brackets(text: Str) fails ParseError {
  var input = scan.new(text), is_in_word = false, follows_bracket = false
  var open_groups = List<GroupEdges>()
  while input.next() is some(char) {
    if char is '(' | '[' | '{' {
      is_optional = char == '['
      open_groups.push(GroupEdges {
        opens_in_word: is_in_word,
        closes_in_word: is_optional and is_in_word,
      })

      follows_bracket = true
    } else if char == '|' {
      if edit open_groups.last() is some(group) and is_in_word { group.closes_in_word = true }
      is_in_word = open_groups.last()?.opens_in_word == true
      follows_bracket = true
    } else if char is ')' | ']' | '}' {
      if open_groups.pop()?.closes_in_word == true { is_in_word = true }
      follows_bracket = true
    } else if char == '_' {
      follows_bracket = true
    } else if words.is_word_char(char) {
      if is_in_word and follows_bracket {
        fail input.error("a bracket can't be inside a word, so write out each whole word")
      }

      is_in_word = true
      follows_bracket = false
    } else if not words.is_joiner(char) and not words.is_invisible(char) {
      is_in_word = false
    }
  }
}

fn parse_alternatives(edit input: Scanner, depth: Int) -> Pattern fails ParseError {
  if depth > max_nesting { fail input.error("brackets may be {max_nesting} deep") }

  // allow(may-not-terminate): each level adds to `depth`, which is limited above.
  var alternatives = parse_phrase(edit input, depth)
  while input.eat("|") {
    alternatives = :either(alternatives, parse_phrase(edit input, depth))
  }

  alternatives
}

fn parse_group(edit input: Scanner, closer: Str, depth: Int) -> Pattern fails ParseError {
  inner = parse_alternatives(edit input, depth + 1)
  if not input.eat(closer) { fail input.error("expected {closer}") }
  inner
}

type Item = fixed(Pattern) | movable(Pattern) | slot

fn parse_phrase(edit input: Scanner, depth: Int) -> Pattern fails ParseError {
  var items = List<Item>()
  loop {
    for word in words.split(input.eat_until_one_of(special)) {
      if word.size > words.max_word_size {
        fail input.error("a word may have {words.max_word_size} bytes")
      }

      add_fixed(edit items, :word(word))
    }

    if input.eat("(") {
      add_fixed(edit items, parse_group(edit input, ")", depth))
    } else if input.eat("[") {
      add_fixed(edit items, :either(parse_group(edit input, "]", depth), :nothing))
    } else if input.eat("\{") {
      items.push(:movable(parse_group(edit input, "}", depth)))
    } else if input.eat("_") {
      items.push(:slot)
    } else {
      break
    }
  }

  combine(items, input)
}

// Fixed neighbors become one item, so that nothing can move in between them.
fn add_fixed(edit items: List<Item>, take next: Pattern) {
  if edit items.last() is some(:fixed(previous)) {
    previous = :then(replace(edit previous, :nothing), next)
  } else {
    items.push(:fixed(next))
  }
}

fn combine(items: [Item], input: Scanner) -> Pattern fails ParseError {
  match items {
    [] => fail input.error("expected a word")
    [:fixed(only)] => return only
    [:movable(_)] =>
      fail input.error("a \{movable phrase} needs other words inside the same brackets")
    else => {}
  }

  if not items.any(item => item is :movable(_)) {
    fail input.error("a _ needs a \{movable phrase} inside the same brackets")
  }

  :shuffle(items.filter_map(item => match item {
    :fixed(phrase) => Part { pattern: phrase, is_movable: false }
    :movable(phrase) => Part { pattern: phrase, is_movable: true }
    :slot => none
  }))
}

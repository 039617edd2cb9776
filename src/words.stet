// Splits text into words. Patterns and answers both come through here, so they agree on what
// doesn't count: capitals, punctuation, spacing, and how a keyboard encodes a letter.
import unicode

pub const max_words = 64
pub const max_word_size = 100

pub fn split(text: Str) -> List<Text> {
  chars = standardize(text).char_list()
  var spaced = ""
  for at, char in chars {
    if is_word_char(char) or (is_joiner(char) and joins(chars[..at], chars[at..])) {
      spaced.push_char(char)
    } else if is_sign(char) {
      spaced.add(" {char} ")
    } else {
      spaced.push(' ')
    }
  }

  // A Greek capital sigma depends on its neighbors, so each word is lowered by itself.
  spaced.words().map(word => unicode.nfc(unicode.lower(word)))
}

// Whether the apostrophe or hyphen that begins `rest` is part of a word.
fn joins(before: [Char], rest: [Char]) -> Bool {
  previous = before.last() else ' '
  if begins_negative(rest) { return not is_sign(previous) }
  is_word_char(previous) and rest is [_, next, ..] and is_word_char(next)
}

// A number's minus isn't counted.
pub fn is_too_long(word: Str) -> Bool { word.trim_prefix("-").size > max_word_size }

fn standardize(text: Str) -> Text {
  var standard = ""
  for char in unicode.nfc(text).chars {
    if not is_invisible(char) { standard.push_char(standard_char(char)) }
  }

  standard
}

fn standard_char(char: Char) -> Char {
  match char {
    '’' | '‘' | 'ʼ' | '´' | '`' => '\''
    '\u{2010}' | '\u{2011}' | '−' => '-'
    'İ' => 'i'  // Unicode's lower case would add a second dot.
    else => char
  }
}

// These are dropped, so a soft hyphen or Persian's half space doesn't divide a word.
pub fn is_invisible(char: Char) -> Bool { unicode.is_default_ignorable(char) }

pub fn is_apostrophe(char: Char) -> Bool { standard_char(char) == '\'' }

pub fn is_hyphen(char: Char) -> Bool { standard_char(char) == '-' }

// This includes other scripts' digits, and such as ² and ½.
pub fn is_digit(char: Char) -> Bool { unicode.category(char).label[0] == 'N' }

pub fn begins_negative(chars: [Char]) -> Bool {
  chars is [minus, digit, ..] and is_hyphen(minus) and is_digit(digit)
}

// These are part of a word between two letters, as in "l'été" and "peut-être".
pub fn is_joiner(char: Char) -> Bool { standard_char(char) is '\'' | '-' }

// Each of these is a word by itself, however it's spaced.
pub fn is_sign(char: Char) -> Bool {
  char is '%' | '°' or unicode.category(char) is :currency_symbol
}

// Letters, marks and numbers, and the other symbols that a sentence can't do without, such as +.
pub fn is_word_char(char: Char) -> Bool {
  unicode.category(char).label[0] is 'L' | 'M' | 'N' | 'S'
    and not is_joiner(char)
    and not is_sign(char)
}

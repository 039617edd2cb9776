// The kinds of mistake, what each costs, and which one a wrong word is.
import unicode
import ./words

// A penalty is in tenths of a word.
pub table Label  | penalty: Int {
  missing_accent | 2
  wrong_accent   | 2
  wrong_ending   | 4
  misplaced_word | 4
  wrong_word     | 10
  missing_word   | 10
  extra_word     | 10
}

const min_stem_size = 2
const max_ending_size = 4
const max_elided_size = 4

// A word that's ready to be compared many times. In `chars`, each accent follows its letter.
pub type Spelling { chars: List<Char>, letters: List<Char> }

pub fn Spelling.new(word: Str) -> Spelling {
  var chars = List<Char>()
  for char in unicode.nfd(word).chars {
    if plain_form(char) is some(plain) { chars.append(plain.char_list()) }
    chars.push(char)
  }

  Spelling { chars, letters: chars.filter(char => not is_accent(char)) }
}

// The letters that any related word begins with. Those that begin with "l'" have to share a stem
// after it. That isn't so of a longer elision, since "dell'a" is related to "della".
pub fn Spelling.beginning(self) -> List<Char> {
  start = if @letters is [first, '\'', ..] and unicode.is_letter(first) { 2 } else { 0 }
  @letters[..start] + @letters[start..].first_items(min_stem_size)
}

fn Spelling.digits(self) -> List<Char> { @letters.filter(char => words.is_digit(char)) }

// What a word shares with all that are less than a `wrong_word` from it. This is only none to a
// proof, which needs a value even for a call that doesn't return.
pub fn outline_of(word: Text) -> List<Char>? {
  spelling = Spelling(word)
  spelling.beginning() + spelling.digits()
}

// Unicode doesn't split these into letters and an accent. So each stands for its own accent, after
// its plain form.
table plain_form(char: Char) -> Str? {
  'ł'  => "l"
  'ø'  => "o"
  'đ'  => "d"
  'œ'  => "oe"
  'ß'  => "ss"
  else => none
}

// This leaves out the marks of other scripts, such as Devanagari's, which are vowels.
fn is_accent(char: Char) -> Bool {
  char is '\u{300}'..='\u{36f}' or plain_form(char) is not none
}

// Returns the mistake in writing one word for another, or none if they're the same.
pub fn compare(written: Spelling, expected: Spelling) -> Label? {
  // Two words whose beginnings differ are always a `wrong_word` apart.
  claim if written.beginning() != expected.beginning() { result == :wrong_word }

  // Words whose digits differ are never just an ending or an accent apart.
  claim if written.letters.filter(char => unicode.category(char).label[0] == 'N')
      != expected.letters.filter(char => unicode.category(char).label[0] == 'N') {
    result == :wrong_word
  }

  if written.letters != expected.letters {
    start = shared_elision_size(written.letters, expected.letters)
    is_related = share_a_stem(written.letters[start..], expected.letters[start..])
      and written.digits() == expected.digits()
    return if is_related { :wrong_ending } else { :wrong_word }
  }

  if written.chars == expected.chars { return none }
  if is_subsequence(written.chars, expected.chars) { :missing_accent } else { :wrong_accent }
}

// The size of the "l'" in "l'ami" and "l'auto", or 0 if the words don't begin with the same one.
fn shared_elision_size(a: [Char], b: [Char]) -> Size {
  at = a.find('\'') else return 0
  is_elision = 1 <= at <= max_elided_size and a[..at].all(char => unicode.is_letter(char))
  if is_elision and a[..at + 1] == b.first_items(at + 1) { at + 1 } else { 0 }
}

// There's no dictionary, so this goes by spelling alone.
fn share_a_stem(a: [Char], b: [Char]) -> Bool {
  claim if result {
    a.size >= 2 and b.size >= 2 and a[0] == b[0] and a[1] == b[1]
  }

  shorter = min(a.size, b.size)
  var stem = 0
  while stem < shorter and a[stem] == b[stem] { stem += 1 }

  stem >= min_stem_size and 2 * stem > shorter and max(a.size, b.size) - stem <= max_ending_size
}

fn is_subsequence(part: [Char], whole: [Char]) -> Bool {
  var found = 0
  for char in whole {
    if part.get(found) == char { found += 1 }
  }

  found == part.size
}

import random
import ./samples

fn label(written: Str, expected: Str) -> Label? { compare(Spelling(written), Spelling(expected)) }

test "an accent is missing or wrong" {
  expect label("été", "été") is none
  expect label(each("ete", "éte", "eté"), "été") == :missing_accent
  expect label("ano", "año") == :missing_accent
  expect label(each("èté", "etè"), "été") == :wrong_accent
  expect label("él", "el") == :wrong_accent
  expect label("ésta", "está") == :wrong_accent
}

test "words with one stem differ in their endings" {
  for (a, b) in [
    ("roja", "rojo"),
    ("un", "una"),
    ("compramos", "compré"),
    ("como", "comemos"),
    ("книга", "книгу"),
    ("लड़का", "लड़के"),
  ] {
    expect label(a, b) == :wrong_ending
    expect label(b, a) == :wrong_ending
  }
}

test "words that only begin alike are different words" {
  for (a, b) in [
    ("casa", "cama"),
    ("el", "en"),
    ("a", "al"),
    ("auto", "automóvil"),
    ("gato", "pato"),
  ] {
    expect label(a, b) == :wrong_word
    expect label(b, a) == :wrong_word
  }
}

test "words whose digits differ are different words" (seed: u64) {
  var rng = random.new(seed)
  for _ in 0..20 {
    family = samples.any_family(edit rng)
    for (a, b) in family.flat_map(first => family.map(second => (first, second))) {
      if digits_of(a) != digits_of(b) { expect (a, b, label(a, b)) == (a, b, :wrong_word) }
    }
  }
}

fn digits_of(word: Str) -> List<Char> {
  word.char_list().filter(char => char is '0'..='9' | '٢' | '²')
}

test "an elision that both words have makes no difference to their label" (seed: u64) {
  var rng = random.new(seed)
  for _ in 0..10 {
    family = samples.any_family(edit rng).filter(word => not word.contains("'"))
    for (a, b) in family.flat_map(first => family.map(second => (first, second))) {
      for elision in ["l'", "qu'", "all'", "dell'", "dèll'", "п'"] {
        expect (elision, a, b, label(elision + a, elision + b)) == (elision, a, b, label(a, b))
      }
    }
  }
}

test "only the same one to four letters are an elision, whatever their accents" {
  expect label("dèll'auto", "dell'ami") == :wrong_word
  expect label("jusqu'à", "jusqu'en") == :wrong_ending
  expect label("10'a", "10'e") == :wrong_ending
  expect label("dell'a", "della") == :wrong_ending
  expect label("l'amie", "d'ami") == :wrong_word
}

test "in any word, a special letter's plain form is just a missing accent" (seed: u64) {
  var rng = random.new(seed)
  family = samples.any_family(edit rng)
  for (special, plain) in [
    ("ł", "l"),
    ("ø", "o"),
    ("đ", "d"),
    ("œ", "oe"),
    ("ß", "ss"),
    ("Ł", "L"),
    ("Ø", "O"),
    ("Đ", "D"),
    ("Œ", "OE"),
    ("ẞ", "SS"),
    ("ǿ", "o"),
  ] {
    for (start, end) in [("", ""), (family[0], ""), ("", family[1]), (family[2], family[3])] {
      (right, typed) = (words.split(start + special + end)[0], words.split(start + plain + end)[0])
      expect (typed, right, label(typed, right)) == (typed, right, :missing_accent)
      expect (right, typed, label(right, typed)) == (right, typed, :wrong_accent)
    }
  }
}

// `marking.mark` would panic on a word that differed with no label.
test "a special letter is never the same as its plain form with some accent" {
  for (special, plain) in [("ł", "l"), ("ø", "o"), ("đ", "d"), ("œ", "oe"), ("ß", "ss")] {
    for code in 0x300..=0x36f {
      accent = Char.of(u32(code)) else panic("it's a character")
      expect label("{plain}{accent}", special) == :wrong_accent
    }
  }
}

import random
import ./samples

fn label(written: Str, expected: Str) -> Label? { compare(Spelling(written), Spelling(expected)) }

test "an accent is missing or wrong" {
  expect label("été", "été") is none
  expect label(each("ete", "éte", "eté"), "été") == :missing_accent
  expect label("ano", "año") == :missing_accent
  expect label(each("èté", "etè"), "été") == :wrong_accent
  expect label("él", "el") == :wrong_accent
  expect label("ésta", "está") == :wrong_accent
}

test "words with one stem differ in their endings" {
  for (a, b) in [
    ("roja", "rojo"),
    ("un", "una"),
    ("compramos", "compré"),
    ("como", "comemos"),
    ("книга", "книгу"),
    ("लड़का", "लड़के"),
  ] {
    expect label(a, b) == :wrong_ending
    expect label(b, a) == :wrong_ending
  }
}

test "words that only begin alike are different words" {
  for (a, b) in [
    ("casa", "cama"),
    ("el", "en"),
    ("a", "al"),
    ("auto", "automóvil"),
    ("gato", "pato"),
  ] {
    expect label(a, b) == :wrong_word
    expect label(b, a) == :wrong_word
  }
}

test "words whose digits differ are different words" (seed: u64) {
  var rng = random.new(seed)
  for _ in 0..20 {
    family = samples.any_family(edit rng)
    for (a, b) in family.flat_map(first => family.map(second => (first, second))) {
      if digits_of(a) != digits_of(b) { expect (a, b, label(a, b)) == (a, b, :wrong_word) }
    }
  }
}

fn digits_of(word: Str) -> List<Char> {
  word.char_list().filter(char => char is '0'..='9' | '٢' | '²')
}

test "an elision that both words have makes no difference to their label" (seed: u64) {
  var rng = random.new(seed)
  for _ in 0..10 {
    family = samples.any_family(edit rng).filter(word => not word.contains("'"))
    for (a, b) in family.flat_map(first => family.map(second => (first, second))) {
      for elision in ["l'", "qu'", "all'", "dell'", "dèll'", "п'"] {
        expect (elision, a, b, label(elision + a, elision + b)) == (elision, a, b, label(a, b))
      }
    }
  }
}

test "only the same one to four letters are an elision, whatever their accents" {
  expect label("dèll'auto", "dell'ami") == :wrong_word
  expect label("jusqu'à", "jusqu'en") == :wrong_ending
  expect label("10'a", "10'e") == :wrong_ending
  expect label("dell'a", "della") == :wrong_ending
  expect label("l'amie", "d'ami") == :wrong_word
}

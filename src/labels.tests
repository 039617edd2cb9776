fn label(written: Str, expected: Str) -> Label? { compare(Spelling(written), Spelling(expected)) }

test "an accent is missing or wrong" {
  expect label("été", "été") is none
  expect label(each("ete", "éte", "eté"), "été") == :missing_accent
  expect label("ano", "año") == :missing_accent
  expect label(each("èté", "etè"), "été") == :wrong_accent
  expect label("él", "el") == :wrong_accent
  expect label("ésta", "está") == :wrong_accent
}

test "words with one stem differ in their endings" {
  for (a, b) in [
    ("roja", "rojo"),
    ("un", "una"),
    ("compramos", "compré"),
    ("como", "comemos"),
    ("книга", "книгу"),
    ("लड़का", "लड़के"),
  ] {
    expect label(a, b) == :wrong_ending
    expect label(b, a) == :wrong_ending
  }
}

test "words that only begin alike are different words" {
  for (a, b) in [
    ("casa", "cama"),
    ("el", "en"),
    ("a", "al"),
    ("auto", "automóvil"),
    ("gato", "pato"),
  ] {
    expect label(a, b) == :wrong_word
    expect label(b, a) == :wrong_word
  }
}

test "capitals, punctuation and spacing don't count" {
  expect split("  ¿Dónde ESTÁ,\u{a0}el\ncoche? ") == ["dónde", "está", "el", "coche"]
  expect split(each("", " ", "?! - '")).is_empty()
  expect split("İyi ΟΔΟΣ.ΟΔΟΣ") == ["iyi", "οδος", "οδος"]
}

test "it doesn't matter how a letter or an apostrophe was typed" {
  expect split(each("l'été", "L’e\u{301}te\u{301}", "l´é\u{ad}té")) == ["l'été"]
}

test "an apostrophe or a hyphen counts only inside a word" {
  expect split("'peut-être' - oui--non") == ["peut-être", "oui", "non"]
}

test "numbers, symbols and other scripts are words" {
  expect split("5 € 10% Дом किताब") == ["5", "€", "10", "%", "дом", "किताब"]
}

test "a sentence that the server shows splits into the same words" (text: Text) {
  expect split(split(text).join(" ")) == split(text)
}

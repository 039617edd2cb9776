test "capitals, punctuation and spacing don't count" {
  expect split("  ¿Dónde ESTÁ,\u{a0}el\ncoche? ") == ["dónde", "está", "el", "coche"]
  expect split(each("", " ", "?! - '")).is_empty()
  expect split("İyi ΟΔΟΣ.ΟΔΟΣ") == ["iyi", "οδος", "οδος"]
}

test "it doesn't matter how a letter or an apostrophe was typed" {
  expect split(each("l'été", "L’e\u{301}te\u{301}", "l´é\u{ad}té")) == ["l'été"]
}

test "an apostrophe or a hyphen counts only inside a word" {
  expect split("'peut-être' - oui--non") == ["peut-être", "oui", "non"]
}

test "numbers, symbols and other scripts are words" {
  expect split("5 € 10% Дом किताब") == ["5", "€", "10", "%", "дом", "किताब"]
}

test "a sentence that the server shows splits into the same words" (text: Text) {
  expect split(split(text).join(" ")) == split(text)
}

// Each has whether a minus that follows it belongs to the next number.
const before_minus: List<(Text, Bool)> = [
  ("", true),
  (" ", true),
  ("(", true),
  (",", true),
  ("'", true),
  ("-", true),
  ("−", true),
  ("=", true),
  ("a", false),
  ("कि", false),
  ("7", false),
  ("€", false),
  ("$", false),
  ("%", false),
  ("°", false),
]

test "a minus belongs to a number unless it follows a letter, a digit or a sign" {
  for (before, belongs) in before_minus {
    for number in ["5", "10,5", "٢", "½", "\u{200e}5"] {
      signed = split("{before}-{number}")
      expect split("{before}−{number}") == signed
      if belongs {
        expect signed.any(word => word.contains("-{split(number)[0]}"))
      } else {
        expect not signed.any(word => word.starts_with("-"))
      }
    }
  }
}

test "any other minus is punctuation, or a hyphen" {
  minus = each("-", "−")
  expect split("{minus} 5 {minus}a 5{minus} {minus}€5 {minus}") == ["5", "a", "5", "€", "5"]
  expect split("3{minus}5 5€{minus}9€") == ["3-5", "5", "€", "9", "€"]
}

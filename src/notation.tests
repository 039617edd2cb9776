import random { Rng }
import ./graph { Graph }
import ./samples

test "brackets make alternatives and optional words" {
  expect parse("¡Hola, Ana!") == :then(:word("hola"), :word("ana"))
  expect parse("a|b") == :either(:word("a"), :word("b"))
  expect parse("[a] (b|c)") == :then(:either(:word("a"), :nothing), :either(:word("b"), :word("c")))
}

test "only a slot or a movable phrase divides the fixed words" {
  expect parse(`{a} b c _ d`) == :shuffle([
    Part { pattern: :word("a"), is_movable: true },
    Part { pattern: :then(:word("b"), :word("c")), is_movable: false },
    Part { pattern: :word("d"), is_movable: false },
  ])
}

fn complaint(text: Str) -> Text {
  check_words_are_whole(text) catch e { return e.message }
  _ = parse(text) catch e { return e.message }
  "none"
}

test "a mistake in a pattern is explained" {
  expect complaint(each("", "?", "a ()", "(a|)", "a [.]")) == "expected a word"
  expect complaint("(a") == "expected )"
  expect complaint("[a)") == "expected ]"
  expect complaint("a]") == "this bracket was never opened"
  expect complaint(`{a} (b _ c)`).starts_with("a _ needs")
  expect complaint(`({a}) b`).contains("needs other words")
  expect parse("un (coche") fails ParseError { column: 10, .. }
}

test "a bracket can't divide a word" {
  expect complaint(each("gat(o|a)", "(gat|perr)o", "chat[s]", "l'(ami|homme)", "[l’]ami", "(a)(b)"))
    .contains("inside a word")
  expect complaint(each("gat\u{ad}(o|a)", "می\u{200c}(روم|رویم)")).contains("inside a word")
  expect complaint("a\u{200f} (b|c)") == "none"
  expect complaint("¿(a|b)?,[c] (d)|(e)") == "none"
}

test "a sign or a negative number is a word that an apostrophe can touch" {
  expect complaint(each("5 €' (a|b)", "(a|b) '€", "(a|b) '-5")).contains("leave out an apostrophe")
}

test "a bracket can't part a number from its minus" {
  expect complaint(each("hace -(5|6)", "−[casi ]5", "(a -|b )5", "(5€|6€)-9€"))
    .contains("inside a word")
  expect complaint(each("hace (-5|-6)", "-(sí|no)", "- (5|6)", "5€-(8|9)€", "(a|b) -5")) == "none"
}

test "a bracket can't divide a word in any alternative, or when optional words are left out" {
  text = each("voy a( la|l) mar", "(l'|un )ami", "I do( not|n't) know", "l'[autre ]ami")
  expect complaint(text).contains("inside a word")
}

// Otherwise a student who typed the pattern without its brackets would be marked wrong.
test "brackets that are accepted never change what the words are" {
  chars = ["", "a", "7", "€", "\u{301}", " ", ",", "'", "’", "-", "\u{ad}", "\u{200c}", "\u{200f}"]
  for first in chars {
    for second in chars {
      expected = words.split("x{first}{second}y")
      for text in ["x{first}({second}y)", "(x{first}){second}y", "(x){first}{second}(y)"] {
        expect complaint(text).contains("inside a word") or Graph(parse(text)).allows(expected)
      }
    }
  }
}

test "a bracket that's accepted never gives a number a minus, or takes one away" {
  chars = ["", "a", "7", "€", " ", "'", "-", "−", "\u{ad}"]
  for first in chars {
    for second in chars {
      for third in chars {
        expected = words.split("x{first}{second}{third}5")
        for text in ["x{first}{second}({third}5)", "(x{first}){second}{third}5"] {
          expect complaint(text) != "none" or Graph(parse(text)).allows(expected)
        }
      }
    }
  }
}

// A pattern's text, and all that can be typed by choosing among its brackets, letter for letter.
data Scribble { text: Text, readings: List<Text> }

// Unlike those in samples.tests, these have brackets anywhere at all.
fn any_scribble(edit rng: Rng, depth: Int) -> Scribble {
  pieces: List<Text> = [
    "a",
    " b",
    "c ",
    " d ",
    "l'",
    "-e",
    "f,",
    "\u{ad}g",
    " ",
    "€",
    "5",
    " -",
    "-5",
  ]
  if depth == 0 or rng.below(4) == 0 {
    piece = pieces[rng.below(pieces.size)]
    return Scribble { text: piece, readings: [piece] }
  }

  first = any_scribble(edit rng, depth - 1)
  second = any_scribble(edit rng, depth - 1)
  either = first.readings + second.readings
  match rng.below(8) {
    0 => Scribble { text: "[{first.text}]", readings: first.readings + [""] }
    1 => Scribble { text: "[{first.text}|{second.text}]", readings: either + [""] }
    2 => Scribble { text: "({first.text}|{second.text})", readings: either }
    3 => Scribble { text: "\{{first.text}|{second.text}| h }", readings: either + [" h "] }
    else => Scribble {
      text: first.text + second.text,
      readings: first.readings.flat_map(start => second.readings.map(end => start + end)),
    }
  }
}

test "a pattern that's accepted allows every way of reading its text" (seed: u64) {
  var rng = random.new(seed)
  for _ in 0..100 {
    scribble = any_scribble(edit rng, 3)
    if complaint(scribble.text) != "none" { continue }
    graph = Graph(parse(scribble.text))
    wronged = scribble.readings.first_where(reading => not graph.allows(words.split(reading)))
    expect wronged.map(reading => "{scribble.text} doesn't allow {reading}") == none
  }
}

// A student closes up an elision, whatever the tutor put between its halves.
test "a pattern that's accepted allows an elision that it divides at a bracket" {
  var wrongly_taken = List<Text>()
  spaces = ["", " ", "\n\u{a0}", " \u{200f} "]
  for apostrophe in ["'", "’", "‘", "ʼ", "´", "`", "\u{ad}'\u{ad}"] {
    for (start, middle, end) in [
      ("(", ")", ""),
      ("(", "|x )", ""),
      ("[", "]", ""),
      (`{`, `}`, ""),
      ("", "(", "| x)"),
      ("", "[", "]"),
      ("", `{`, `}`),
      ("", "_", ` {[x]}`),
    ] {
      for gap in spaces.flat_map(before => spaces.map(after => before + middle + after)) {
        for divided in ["é{apostrophe}{gap}a", "é{gap}{apostrophe}a"] {
          text = start + divided + end
          if complaint(text) == "none" and not Graph(parse(text)).allows(["é'a"]) {
            wrongly_taken.push(text)
          }
        }
      }
    }
  }

  expect wrongly_taken == []
}

// Whether one of the samples' patterns has an apostrophe between a word and a bracket.
fn has_doubtful_apostrophe(text: Str) -> Bool {
  var shape = ""
  for char in text.chars {
    shape.add(match char {
      '(' | ')' | '[' | ']' | '{' | '}' | '|' | '_' => "|"
      '\'' | '’' | '´' => "'"
      '\u{301}' => ""
      else => if char.is_space() { " " } else if unicode.is_letter(char) { "a" } else { "." }
    })
  }

  squeezed = shape.words().list().join(" ").replace(" |", "|").replace("| ", "|")
  squeezed.contains("a'|") or squeezed.contains("|'a")
}

test "brackets around whole words are accepted, unless an apostrophe is in doubt" (seed: u64) {
  var rng = random.new(seed)
  for _ in 0..20 {
    drawn = samples.any_pattern(edit rng).text
    if has_doubtful_apostrophe(drawn) {
      expect complaint(drawn).contains("leave out an apostrophe")
    } else {
      expect complaint(drawn) == "none"
    }
  }

  for text in [
    "[yo ][no ]sé",
    "voy[ hoy]( a| al) mar",
    "(el |un )coche",
    "a|b",
    "(a)|(b)",
    "5(€|$)",
    "20°[C]",
  ] {
    expect complaint(text) == "none"
  }
}

test "nesting and the size of a word are limited" {
  expect complaint("{"(".repeat(32)}a{")".repeat(32)}") == "none"
  expect complaint("{"(".repeat(33)}a{")".repeat(33)}") == "brackets may be 32 deep"
  expect complaint("a".repeat(100)) == "none"
  expect complaint("a".repeat(101)) == "a word may have 100 bytes"
}

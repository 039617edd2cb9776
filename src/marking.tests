import random
import ./notation
import ./samples
import ./words

fn mark_text(pattern: Str, answer: Str) -> Mark {
  mark(Graph(notation.parse(pattern)), words.split(answer))
}

test "a mistake costs a share of one word" {
  for (answer, score) in [
    ("Yo compré un coche rojo.", 100),
    ("yo compre un coche rojo", 96),
    ("yo compré un coche roja", 92),
    ("yo compré un rojo coche", 92),
    ("yo compré un coche", 80),
    ("yo compré un coche azul", 80),
    ("yo compré un coche muy rojo", 83),
    ("no lo sé", 0),
    ("", 0),
  ] {
    expect mark_text("yo compré un coche rojo", answer).score == score
  }
}

test "one accent in the longest sentence loses a mark" {
  expect mark_text("sí ".repeat(64), "sí ".repeat(63) + "si").score == 99
}

// The score and each correction's labels, and whether the answer has to wait for the tutor.
fn summary(pattern: Str, answer: Str) -> Text {
  given = mark_text(pattern, answer)
  names = given.corrections.flat_map(each => each.labels).map(label => " {label.name}")
  "{given.score}{names.join("")}{if goes_to_tutor(pattern, answer) { ", waits" } else { "" }}"
}

test "a currency sign, % or ° is a word by itself" {
  expect summary("cuesta 5 €", "Cuesta 5€") == "100"
  expect mark_text("cuesta 5 €", "Cuesta 5€").words == ["cuesta", "5", "€"]
  expect summary("cuesta 5 €", "cuesta €5") == "86 misplaced_word"
  expect summary("sube un 5%", "sube un 5 %") == "100"
  expect summary("hace 20 °C", "hace 20°C") == "100"
}

test "a minus belongs to its number" {
  expect summary("hace -5 grados", "hace −5 grados") == "100"
  expect summary("hace -5 grados", "hace 5 grados") == "66 wrong_word, waits"
  expect mark_text("hace -5 grados", "hace 5 grados").corrections[0].insert?.word == "-5"
  expect summary("tengo 5 libros", "tengo - 5 libros") == "100"
}

test "a number with other digits is a wrong word" {
  expect summary("tengo 10 libros", "tengo 100 libros") == "66 wrong_word, waits"
  expect summary("it is the 101st", "it is the 101th") == "90 wrong_ending"
}

test "an elided article doesn't make two words alike" {
  expect summary("je vois l'ami", "je vois l'auto") == "66 wrong_word, waits"
  expect summary("je vois l'ami", "je vois l'amie") == "86 wrong_ending"
}

test "ł, œ and ß are accented forms of l, oe and ss" {
  expect summary("mam mały dom", "mam maly dom") == "93 missing_accent"
  expect summary("ma sœur est là", "ma soeur est là") == "95 missing_accent"
  expect summary("ich gehe in die Straße", "ICH GEHE IN DIE STRASSE") == "96 missing_accent"
  expect summary("ich muss gehen", "ich muß gehen") == "93 wrong_accent"
}

test "swapped clauses and a few slips cost no more than undoing them" {
  pattern = "{samples.arrived} {samples.played}"
  for (answer, least) in [
    ("{samples.played} {samples.arrived}", 81),
    ("{samples.played} cuando llegamos a casa de la abuela en el domingo en la tarde", 70),
    (
      "hija de la vecina jugaba en el jardín con el perro de la familia "
        + "cuando llegamos a la de la abuela en domingo por la tarde",
      70,
    ),
  ] {
    expect mark_text(pattern, answer).score >= least and not goes_to_tutor(pattern, answer)
  }

  english = "when we got to the house of the old man at the end of the road "
    + "the dog of the family was in the garden with the son of the cook"
  swapped = "dog of the family was in the garden with the son of the cook "
    + "when we got to house of the old man at the end of road"
  expect mark_text(english, swapped).score >= 72 and not goes_to_tutor(english, swapped)
}

// Puts nothing or a space beside each sign, and a space between other words.
fn any_spacing(edit rng: random.Rng, sentence: [Text], signs: [Text]) -> Text {
  var text = ""
  for at, word in sentence {
    is_beside_sign = signs.has(word) or (at > 0 and signs.has(sentence[at - 1]))
    gaps: List<Text> = if is_beside_sign { ["", "", " ", "\u{202f}"] } else { [" "] }
    text.add(gaps[rng.below(gaps.size)] + word)
  }

  text
}

test "an allowed sentence gets full marks, however it and its pattern space their signs" (
  seed: u64,
) {
  var rng = random.new(seed)
  signs = "% ° € $ £ ¥ ¢ ₹ ₽ ₺ ₿ ฿ ﷼ ＄".words().map(sign => "{sign}")
  others = "5 20 ٢ ½ c us l'été к +".words().map(word => "{word}")
  for _ in 0..20 {
    sentence = List.filled_by(1 + rng.below(6), _ => {
      choices = if rng.below(2) == 0 { signs } else { others }
      choices[rng.below(choices.size)]
    })

    given =
      mark_text(any_spacing(edit rng, sentence, signs), any_spacing(edit rng, sentence, signs))
    expect (given.words, given.score) == (sentence, 100)
  }
}

test "just the sentences in the full list get full marks" (seed: u64) {
  var rng = random.new(seed)
  sample = samples.any_pattern(edit rng)
  answer = samples.any_answer(edit rng, sample)
  given = mark_text(sample.text, samples.any_typing(edit rng, answer))
  expect given.words == answer
  expect (given.score == 100) == sample.sentences.has(answer)
  expect sample.sentences.has(given.nearest)
}

test "a rejected wording keeps its best mark, and the pattern wins a tie" {
  by_pattern = mark_text("yo compré un coche", "yo compre un auto")
  near = words.split("yo compré un auto")
  further = words.split("yo compré una auto")
  tied = words.split("yo compré un buga")
  expect by_pattern.or_nearer([]) == by_pattern and by_pattern.or_nearer([tied]) == by_pattern
  for accepted in [[near, further, tied], [further, near, tied], [tied, further, near]] {
    best = by_pattern.or_nearer(accepted)
    expect best.nearest == near and best.score == 95
  }
}

test "a rejected wording scores as well as against any one accepted sentence" (seed: u64) {
  var rng = random.new(seed)
  sample = samples.any_pattern(edit rng)
  answer = samples.any_answer(edit rng, sample)
  by_pattern = mark_against(["coche"], answer)
  accepted = List.filled_by(8, _ => samples.any_answer(edit rng, sample))
  expect accepted.map(sentence => mark_against(sentence, answer).score).max()
    == by_pattern.or_nearer(accepted).score
}

test "a rejected wording is corrected toward a long accepted word with another ending" {
  by_pattern = mark_text("la maestra llega hoy", "la profesor llega hoy")
  accepted = words.split("la profesora llega hoy")
  best = by_pattern.or_nearer([accepted])
  expect best.score == 90 and best.nearest == accepted
  expect best.corrections.flat_map(each => each.labels) == [:wrong_ending]
}

test "a rejected wording gets its best mark, with words of every length and kind" (seed: u64) {
  var rng = random.new(seed)
  for _ in 0..10 {
    families = List.filled_by(1 + rng.below(4), _ => samples.any_family(edit rng))
    answer = samples.any_relatives(edit rng, families)
    accepted = List.filled_by(6, _ => samples.any_relatives(edit rng, families))
    expect accepted.map(sentence => mark_against(sentence, answer).score).max()
      == mark_against(["coche"], answer).or_nearer(accepted).score
  }
}

fn goes_to_tutor(pattern: Str, answer: Str) -> Bool {
  mark_text(pattern, answer).needs_tutor(Graph(notation.parse(pattern)))
}

test "a near miss with an unfamiliar word goes to the tutor" {
  expect goes_to_tutor(
    "yo compré un coche",
    each("yo compré un auto", "yo me compré un coche", "yo adquirí un auto"),
  )
  expect goes_to_tutor("coche", "auto")
}

test "familiar mistakes and distant answers don't go to the tutor" {
  for answer in [
    "yo compré un coche",
    "yo compre una coche",
    "yo un coche compré",
    "yo compré",
    "yo yo compré un coche",
    "yo compré yo coche",
    "yo vendí mi auto",
    "no lo sé",
    "",
  ] {
    expect not goes_to_tutor("yo compré un coche", answer)
  }
}

test "a contraction goes to the tutor, and so do words where the pattern has one" {
  expect summary("I do not know", "I don't know") == "65 wrong_ending missing_word, waits"
  expect summary("it is cold", "It's cold") == "53 wrong_ending missing_word, waits"
  expect summary("I can't swim", "I cannot swim") == "86 wrong_ending, waits"
  expect summary("I can swim", "I can’t swim") == "86 wrong_ending, waits"
}

test "a wrong ending doesn't if it's distant or familiar, or both words or neither has an apostrophe" {
  expect summary("it is", "it's") == "30 wrong_ending missing_word"
  expect summary("I can swim but he can't", "I can't swim but he can't") == "93 wrong_ending"
  expect summary("je vois l'ami", "je vois l'amie") == "86 wrong_ending"
  expect summary("she walks home", "she walk home") == "86 wrong_ending"
}

// Each is what's written in full, and then its contraction.
fn any_contraction(edit rng: random.Rng) -> (Text, Text) {
  verbs = "do does did is are was were has have had could should would must need".words().list()
  subjects = "i you he she it we they that there who what".words().list()
  endings = [("is", "s"), ("are", "re"), ("will", "ll"), ("have", "ve"), ("would", "d")]
  verb = verbs[rng.below(verbs.size)]
  subject = subjects[rng.below(subjects.size)]
  (full, short) = endings[rng.below(endings.size)]
  match rng.below(8) {
    0 => ("cannot", "can't")
    1 => ("will not", "won't")
    2..=4 => ("{verb} not", "{verb}n't")
    else => ("{subject} {full}", "{subject}'{short}")
  }
}

test "any contraction that the pattern lacks goes to the tutor, even out of place" (seed: u64) {
  var rng = random.new(seed)
  for _ in 0..20 {
    (full, short) = any_contraction(edit rng)
    (expected, written) = if rng.below(2) == 0 { (full, short) } else { (short, full) }
    var answer: List<Text> = ["mum", "says", "so", "every", "day"]
    answer.insert(rng.below(6), written.replace("'", ["'", "’", "´"][rng.below(3)]))
    expect goes_to_tutor("mum says {expected} so every day", answer.join(" "))
    expect not goes_to_tutor("mum says ({expected}|{written}) so every day", answer.join(" "))
  }
}

// Random patterns, each with a list of all of its sentences. The list follows README.md's account
// of the notation, and uses none of the server's code.
import random { Rng }

pub data Sample { text: Text, sentences: List<List<Text>> }

// Each word as the server shows it, and then other ways to type it. With so few words, a sentence
// often repeats one, or has two that differ by an accent or ending.
const spellings: List<List<Text>> = [
  ["el", "El"],
  ["él", "ÉL", "e\u{301}l"],
  ["rojo", "ROJO"],
  ["roja", "ro\u{ad}ja"],
  ["l'été", "L’été", "l´E\u{301}TÉ"],
  ["peut-être", "Peut\u{2011}être"],
  ["no", "No"],
]

const separators: List<Text> = [
  " ",
  "  ",
  ", ",
  ",",
  ".",
  "\n",
  "\u{a0}",
  "? ¿",
  " - ",
  "—",
  " '",
  "’ ",
  "\"",
  " « ",
]

fn any_of(edit rng: Rng, choices: [Text]) -> Text { choices[rng.below(choices.size)] }

fn any_word(edit rng: Rng) -> Text { spellings[rng.below(spellings.size)][0] }

fn any_spelling(edit rng: Rng, word: Str) -> Text {
  any_of(edit rng, spellings.first_where(ways => ways[0] == word) else panic("an unknown word"))
}

// Puts spaces or punctuation between the texts, and sometimes around them.
fn punctuated(edit rng: Rng, texts: [Text]) -> Text {
  var whole = ""
  for at in 0..=texts.size {
    if 0 < at < texts.size or rng.below(4) == 0 { whole.add(any_of(edit rng, separators)) }
    if at < texts.size { whole.add(texts[at]) }
  }

  whole
}

// One of the ways that a student might type these words.
pub fn any_typing(edit rng: Rng, sentence: [Text]) -> Text {
  typed = sentence.map(word => any_spelling(edit rng, word))
  punctuated(edit rng, typed)
}

// Divides `total` into `count` numbers of at least 1.
fn any_shares(edit rng: Rng, total: Int, count: Size) -> List<Int> {
  var shares = List.filled(count, 1)
  for _ in count..total { shares[rng.below(count)] += 1 }
  shares
}

// One phrase, or up to three with a bare `|` between them.
pub fn any_pattern(edit rng: Rng, word_count: Int = 7) -> Sample {
  count = if rng.below(3) == 0 { min(2 + rng.below(2), word_count) } else { 1 }
  phrases = any_shares(edit rng, word_count, count).map(share => any_phrase(edit rng, share))
  Sample {
    text: phrases.map(phrase => phrase.text).join("|"),
    sentences: phrases.flat_map(phrase => phrase.sentences),
  }
}

// `has_place` says whether a movable phrase may go just before this piece.
data Piece { sample: Sample, has_place: Bool }

fn any_phrase(edit rng: Rng, word_count: Int) -> Sample {
  count = if rng.below(8) == 0 { 1 } else { min(2 + rng.below(4), word_count) }
  has_movable = count > 1 and rng.below(2) == 0
  surely_movable = rng.below(count)
  var texts = List<Text>(), fixed = List<Piece>(), movable = List<Piece>(), has_place = true
  for at, share in any_shares(edit rng, word_count, count) {
    while has_movable and rng.below(4) == 0 {
      texts.push("_")
      has_place = true
    }

    if has_movable and (at == surely_movable or rng.below(4) == 0) {
      sample = any_pattern(edit rng, share)
      texts.push("\{{sample.text}}")
      movable.push(Piece { sample, has_place: true })
      has_place = true
    } else {
      sample = any_fixed(edit rng, share)
      texts.push(sample.text)
      fixed.push(Piece { sample, has_place })
      has_place = false
    }
  }

  if has_movable and rng.below(4) == 0 { texts.push("_") }
  Sample { text: punctuated(edit rng, texts), sentences: in_every_order(fixed, movable) }
}

fn any_fixed(edit rng: Rng, word_count: Int) -> Sample {
  if word_count == 1 and rng.below(4) > 0 {
    word = any_word(edit rng)
    return Sample { text: any_spelling(edit rng, word), sentences: [[word]] }
  }

  inner = any_pattern(edit rng, word_count)
  if rng.below(2) == 0 {
    Sample { text: "({inner.text})", sentences: inner.sentences }
  } else {
    Sample { text: "[{inner.text}]", sentences: inner.sentences + [[]] }
  }
}

// Lays out the fixed pieces, and then puts each movable one into every place, and at the end.
fn in_every_order(fixed: [Piece], movable: [Piece]) -> List<List<Text>> {
  var orders: List<List<Piece>> = [fixed]
  for piece in movable {
    var longer = List<List<Piece>>()
    for order in orders {
      for at in 0..=order.size {
        if at == order.size or order[at].has_place {
          longer.push(order[..at] + [piece] + order[at..])
        }
      }
    }

    orders = longer
  }

  orders.flat_map(order => joined(order.map(piece => piece.sample)))
}

fn joined(pieces: [Sample]) -> List<List<Text>> {
  var sentences: List<List<Text>> = [[]]
  for piece in pieces {
    sentences = sentences.flat_map(start => piece.sentences.map(end => start + end))
  }

  sentences
}

// One of the sample's sentences, with up to three mistakes.
pub fn any_answer(edit rng: Rng, sample: Sample) -> List<Text> {
  var answer = copy sample.sentences[rng.below(sample.sentences.size)]
  for _ in 0..rng.below(4) {
    if answer.is_empty() { break }
    at = rng.below(answer.size)
    match rng.below(4) {
      0 => _ = answer.remove(at)
      1 => answer.insert(at, any_word(edit rng))
      2 => answer[at] = any_word(edit rng)
      else => {
        word = answer.remove(at)
        answer.insert(rng.below(answer.size + 1), word)
      }
    }
  }

  answer
}

// ## Words of every length and kind

const openings: List<Text> = ["", "", "", "l'", "d'", "qu'", "dell'", "jusqu'", "-1", "10", "2"]

const letters: List<Text> = ["a", "á", "e", "l", "ł", "o", "ø", "d", "đ", "œ", "s", "ß", "к", "ि"]

fn any_letters(edit rng: Rng, count: Int) -> Text {
  List.filled_by(count, _ => any_of(edit rng, letters)).join("")
}

// Words of up to 100 bytes that are mostly an accent, an ending, a digit or an elision apart.
pub fn any_family(edit rng: Rng) -> List<Text> {
  opening = any_of(edit rng, openings)
  stem = any_letters(edit rng, 1 + rng.below(if rng.below(4) == 0 { 26 } else { 9 }))
  List.filled_by(4, _ => match rng.below(8) {
    0 => any_of(edit rng, openings) + stem
    1 => opening + stem + any_of(edit rng, ["0", "1", "٢", "²"])
    2 => opening + stem.replace("ł", "l").replace("ø", "o").replace("đ", "d")
    3 => opening + stem.replace("á", "a").replace("œ", "oe").replace("ß", "ss")
    else => opening + stem + any_letters(edit rng, rng.below(6))
  })
}

// Mostly one word from each family in turn, so that two such sentences are near each other.
pub fn any_relatives(edit rng: Rng, families: [List<Text>]) -> List<Text> {
  var sentence = List<Text>()
  for family in families {
    word = any_of(edit rng, family)
    match rng.below(8) {
      0 => {}
      1 => sentence.insert(rng.below(sentence.size + 1), word)
      2 => sentence += [word, any_of(edit rng, ["€", "%", "°", word])]
      else => sentence.push(word)
    }
  }

  sentence
}

// ## Long sentences

pub const arrived = "cuando llegamos a la casa de la abuela el domingo por la tarde"
pub const played = "la hija de la vecina jugaba en el jardín con el perro de la familia"

const prose = arrived
  + " "
  + played
  + " mientras los hijos de las vecinas leían él periódico en un salón y una tía"

// A pattern, with one of its sentences. Prose repeats its short words, and one in four of these
// has hardly any others.
pub fn any_long_pattern(edit rng: Rng, word_count: Size) -> (Text, List<Text>) {
  vocabulary = prose.words().map(word => "{word}")
  variety = if rng.below(4) == 0 { 3 + rng.below(5) } else { vocabulary.size }
  choices = vocabulary[2..].first_items(variety)
  is_plain = rng.below(2) == 0
  var pieces = List<Text>(), sentence = List<Text>(), movable_count = 0
  while sentence.size < word_count {
    size = min(1 + rng.below(3), word_count - sentence.size)
    phrase = List.filled_by(size, _ => any_of(edit rng, choices))
    text = phrase.join(" ")
    sentence.append(phrase)
    pieces.push(match rng.below(8) {
      0 if not is_plain => "({any_of(edit rng, choices)}|{text})"
      1 if not is_plain => "[{text}]"
      2 if not is_plain and movable_count < 3 => {
        movable_count += 1
        "\{{text}}"
      }
      else => text
    })
  }

  (pieces.join(" "), sentence)
}

type Origin = in_place | moved | replaced_in_phrase

// Moves one phrase, and then drops, adds or replaces that many words. Returns the answer, and what
// README.md's costs make it to undo all that, in tenths of a word.
pub fn with_phrase_moved(edit rng: Rng, sentence: [Text], slip_count: Size) -> (List<Text>, Int) {
  start = rng.below(sentence.size)
  end = start + 1 + rng.below(sentence.size - start)
  rest = (sentence[..start] + sentence[end..]).map(word => (word, Origin.in_place))
  place = if rng.below(2) == 0 { rest.size * rng.below(2) } else { rng.below(rest.size + 1) }
  var answer =
    rest[..place] + sentence[start..end].map(word => (word, Origin.moved)) + rest[place..]

  for _ in 0..slip_count {
    if answer.is_empty() { break }
    at = rng.below(answer.size)
    word = if rng.below(3) == 0 { "otro" } else { any_of(edit rng, sentence) }
    match rng.below(3) {
      0 => _ = answer.remove(at)
      1 => answer.insert(at + rng.below(2), (word, :in_place))
      else =>
        answer[at] = (word, if answer[at].1 is :in_place { :in_place } else { :replaced_in_phrase })
    }
  }

  // If none of the phrase is left, what replaced it is extra, and the phrase itself is missing.
  moved = answer.count(each => each.1 is :moved)
  replaced = answer.count(each => each.1 is :replaced_in_phrase)
  cost_of_moving = if moved > 0 { 4 * (moved + replaced) } else { 10 * replaced }
  (answer.map(each => each.0), cost_of_moving + 10 * slip_count)
}

// A correction, and what applying a list of them means.
import ./labels { Label, Spelling }

// A correction removes a word, inserts one, or both. Its positions are in the student's own
// sentence, so they don't depend on the other corrections.
pub data Correction { labels: List<Label>, remove: Size? = none, insert: Insertion? = none }
pub data Insertion { word: Text, before: Size }

// What README.md tells a client to do. Each position gives the words that are inserted before it,
// in the order of their corrections, and then the student's own word unless that's removed.
pub spec fn applied(corrections: [Correction], answer: [Text]) -> [Text] {
  opaque

  range_list(0, answer.size + 1).flat_map(at => words_at(corrections, answer, at))
}

pub spec fn words_at(corrections: [Correction], answer: [Text], at: Int) -> [Text] {
  is_removed = any correction in corrections { correction.remove is some(index) and index == at }
  inserted(corrections, at)
    + if 0 <= at < answer.size and not is_removed { [answer[at]] } else { [] }
}

pub spec fn inserted(corrections: [Correction], at: Int) -> [Text] {
  corrections.flat_map(each => if each.insert is some(insertion) and insertion.before == at {
    [insertion.word]
  } else {
    []
  })
}

pub fn apply(corrections: [Correction], answer: [Text]) -> List<Text> {
  claim result == applied(corrections, answer)
  claim if corrections.is_empty() { result == answer }

  var corrected = List<Text>()
  for at in 0..answer.size + 1 {
    invariant corrected == range_list(0, at).flat_map(done => words_at(corrections, answer, done))
    invariant if corrections.is_empty() { corrected == answer[..min(at, answer.size)] }

    spec before = corrected
    for index, correction in corrections {
      invariant corrected == before + inserted(corrections[..index], at)

      if correction.insert is some(insertion) and insertion.before == at {
        corrected.push(insertion.word)
      }
    }

    if at < answer.size and not corrections.any(correction => correction.remove == at) {
      corrected.push(answer[at])
    }
  }

  corrected
}

pub fn total_penalty(corrections: [Correction]) -> Int {
  corrections.sum(correction => correction.labels.sum(label => label.penalty))
}

// ## Labels

// Whether each correction has the labels for what it does, and no two remove the same word.
pub spec fn are_fair(corrections: [Correction], answer: [Text]) -> Bool {
  opaque

  // Only these two forms have a value even if `is_fair` panics.
  remove_once(corrections, answer) and every correction in corrections {
    correction.is_fair(answer) returns _ and (if correction.is_fair(answer) returns fair { fair })
  }
}

pub spec fn remove_once(corrections: [Correction], answer: [Text]) -> Bool {
  every at in 0..answer.size { corrections.count(correction => correction.removes(at)) <= 1 }
}

pub spec fn Correction.removes(self, at: Int) -> Bool { @remove is some(index) and index == at }

pub fn check_fair(corrections: [Correction], answer: [Text]) -> Bool {
  claim if result { are_fair(corrections, answer) }

  for at in 0..answer.size {
    if corrections.count(correction => correction.remove == at) > 1 { return false }
  }

  corrections.all(correction => correction.is_fair(answer))
}

pub fn Correction.is_fair(self, answer: [Text]) -> Bool {
  if @remove is some(at) and at >= answer.size { return false }
  insert = @insert else return @remove is not none and @labels == [:extra_word]
  if insert.before > answer.size { return false }
  at = @remove else return @labels == [:missing_word]

  is_moved = insert.before != at
  if answer[at] == insert.word { return is_moved and @labels == [:misplaced_word] }
  mistake = labels.compare(Spelling(answer[at]), Spelling(insert.word)) else return false
  @labels == if is_moved { [:misplaced_word, mistake] } else { [mistake] }
}

// A correction, and what applying a list of them means.
import ./labels { Label }

// A correction removes a word, inserts one, or both. Its positions are in the student's own
// sentence, so they don't depend on the other corrections.
pub data Correction { labels: List<Label>, remove: Size? = none, insert: Insertion? = none }
pub data Insertion { word: Text, before: Size }

// What README.md tells a client to do. Each position gives the words that are inserted before it,
// in the order of their corrections, and then the student's own word unless that's removed.
pub spec fn applied(corrections: [Correction], answer: [Text]) -> [Text] {
  opaque

  range_list(0, answer.size + 1).flat_map(at => words_at(corrections, answer, at))
}

spec fn words_at(corrections: [Correction], answer: [Text], at: Int) -> [Text] {
  is_removed = any correction in corrections { correction.remove is some(index) and index == at }
  inserted(corrections, at)
    + if 0 <= at < answer.size and not is_removed { [answer[at]] } else { [] }
}

spec fn inserted(corrections: [Correction], at: Int) -> [Text] {
  corrections.flat_map(each => if each.insert is some(insertion) and insertion.before == at {
    [insertion.word]
  } else {
    []
  })
}

pub fn apply(corrections: [Correction], answer: [Text]) -> List<Text> {
  claim result == applied(corrections, answer)
  claim if corrections.is_empty() { result == answer }

  var corrected = List<Text>()
  for at in 0..answer.size + 1 {
    invariant corrected == range_list(0, at).flat_map(done => words_at(corrections, answer, done))
    invariant if corrections.is_empty() { corrected == answer[..min(at, answer.size)] }

    spec before = corrected
    for index, correction in corrections {
      invariant corrected == before + inserted(corrections[..index], at)

      if correction.insert is some(insertion) and insertion.before == at {
        corrected.push(insertion.word)
      }
    }

    if at < answer.size and not corrections.any(correction => correction.remove == at) {
      corrected.push(answer[at])
    }
  }

  corrected
}

pub fn total_penalty(corrections: [Correction]) -> Int {
  corrections.sum(correction => correction.labels.sum(label => label.penalty))
}

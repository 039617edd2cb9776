// A correction, and what applying a list of them means.
import ./labels { Label }

// A correction removes a word, inserts one, or both. Its positions are in the student's own
// sentence, so they don't depend on the other corrections.
pub data Correction { labels: List<Label>, remove: Size? = none, insert: Insertion? = none }
pub data Insertion { word: Text, before: Size }

// Words that are inserted at one position go in the order of their corrections.
pub fn apply(corrections: [Correction], answer: [Text]) -> List<Text> {
  claim if corrections.is_empty() { result == answer }

  var corrected = List<Text>()
  for at in 0..answer.size + 1 {
    invariant if corrections.is_empty() { corrected == answer[..min(at, answer.size)] }

    for correction in corrections {
      if correction.insert is some(insertion) and insertion.before == at {
        corrected.push(insertion.word)
      }
    }

    if at < answer.size and not corrections.any(correction => correction.remove == at) {
      corrected.push(answer[at])
    }
  }

  corrected
}

pub fn total_penalty(corrections: [Correction]) -> Int {
  corrections.sum(correction => correction.labels.sum(label => label.penalty))
}

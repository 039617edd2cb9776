// A quick lower bound on what it costs to correct an answer into one given sentence.
import ./labels { Label, Spelling }

// A word that isn't wholly wrong has a partner in the other sentence, which begins in the same way.
// This supposes that as many words as possible have a partner, that as many as possible are in
// order, and that as many as possible are spelled right, though those needn't all be true at once.
pub fn least_penalty(sentence: [Text], answer: [Text]) -> Int {
  expected = sentence.map(word => Spelling(word).beginning())
  written = answer.map(word => Spelling(word).beginning())
  paired = count_shared(expected, written)

  unpaired = max(sentence.size, answer.size) - paired
  moved = paired - count_shared_in_order(expected, written)
  misspelled = paired - count_shared(sentence, answer)
  unpaired * Label.wrong_word.penalty
    + moved * Label.misplaced_word.penalty
    + misspelled * Label.missing_accent.penalty
}

fn count_shared(first: [Text], second: [Text]) -> Int {
  var unused = copy second
  for item in first {
    if unused.find(item) is some(at) { _ = unused.swap_remove(at) }
  }

  second.size - unused.size
}

// The size of the longest common subsequence.
fn count_shared_in_order(first: [Text], second: [Text]) -> Int {
  var row = List.filled(second.size + 1, 0)
  for item in first {
    var next: List<Int> = [0]
    for at, other in second {
      next.push(if item == other { row[at] + 1 } else { max(row[at + 1], next[at]) })
    }

    row = next
  }

  row[second.size]
}

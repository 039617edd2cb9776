// A quick lower bound on what it costs to correct an answer into one given sentence.
part proofs/distance

import ./corrections { Correction }
import ./labels { Label, outline_of }

// A word that isn't wholly wrong has a partner in the other sentence, with the same outline.
// This supposes that as many words as possible have a partner, that as many as possible are in
// order, and that as many as possible are spelled right, though those needn't all be true at once.
pub fn least_penalty(sentence: [Text], answer: [Text]) -> Int {
  // No corrections cost less, however they were found.
  claim every fixes: [Correction] {
    if corrections.are_fair(fixes, answer) and corrections.applied(fixes, answer) == sentence {
      result <= fixes.sum(fix => fix.labels.sum(label => label.penalty))
    }
  } by {
    no_fixes_cost_less(fixes, sentence, answer)
  }

  expected = sentence.map(word => outline_of(word))
  written = answer.map(word => outline_of(word))
  paired = count_shared(expected, written)

  unpaired = max(sentence.size, answer.size) - paired
  moved = paired - count_shared_in_order(expected, written)
  misspelled = paired - count_shared(sentence, answer)
  unpaired * Label.wrong_word.penalty
    + moved * Label.misplaced_word.penalty
    + misspelled * Label.missing_accent.penalty
}

fn count_shared<T: Equal + Copy + Owned>(first: [T], second: [T]) -> Int {
  claim result == second.size - unmatched(first, second).size

  var unused = copy second
  for done, item in first {
    invariant unused == unmatched(first[..done], second)

    if unused.find(item) is some(at) { _ = unused.swap_remove(at) }
  }

  second.size - unused.size
}

// The size of the longest common subsequence.
fn count_shared_in_order<T: Equal>(first: [T], second: [T]) -> Int {
  claim result == in_order(first, second)

  var row = List.filled(second.size + 1, 0)
  for done, item in first {
    invariant every end, size in row { size == in_order(first[..done], second[..end]) }

    var next: List<Int> = [0]
    for at, other in second {
      next.push(max(row[at] + Int(item == other), max(row[at + 1], next[at])))
    }

    row = next
  }

  row[second.size]
}

// Why no corrections cost less than `least_penalty`. Each of its three counts falls short of the
// answer's size by at most one for each correction of some kind, and a correction's labels pay for
// all the kinds that it belongs to.
part of distance

spec fn up_to(fixes: [Correction], answer: [Text], end: Int) -> [Text] {
  range_list(0, end).flat_map(at => corrections.words_at(fixes, answer, at))
}

// The sums below are only proved if the prover doesn't look inside this.
spec fn outline(word: Text) -> List<Char>? {
  opaque

  outline_of(word)
}

spec fn outlines(sentence: [Text]) -> [List<Char>?] { sentence.map(word => outline(word)) }

spec fn is_in_range(fix: Correction, answer: [Text]) -> Bool {
  (if fix.remove is some(at) { at < answer.size })
    and (if fix.insert is some(insert) { insert.before <= answer.size })
}

// ## A sum over the corrected sentence is the answer's, plus what each correction gains

// What a correction inserts, less what it removes, at the positions `from..to`.
spec fn gain(fix: Correction, answer: [Text], from: Int, to: Int, worth: fn(Text) -> Int) -> Int {
  added = if fix.insert is some(insert) and from <= insert.before < to {
    worth(insert.word)
  } else {
    0
  }

  if fix.remove is some(at) and from <= at < to and at < answer.size {
    added - worth(answer[at])
  } else {
    added
  }
}

proof fn gains_at(fixes: [Correction], answer: [Text], at: Int, worth: fn(Text) -> Int) {
  require 0 <= at <= answer.size
  require at == answer.size or fixes.count(fix => fix.removes(at)) <= 1
  claim fixes.sum(fix => gain(fix, answer, at, at + 1, worth))
    == corrections.inserted(fixes, at).sum(worth)
      - (if at < answer.size and fixes.count(fix => fix.removes(at)) > 0 {
        worth(answer[at])
      } else {
        0
      })

  if not fixes.is_empty() { gains_at(fixes[..fixes.size - 1], answer, at, worth) }
}

proof fn sum_at(fixes: [Correction], answer: [Text], at: Int, worth: fn(Text) -> Int) {
  require 0 <= at
  claim corrections.words_at(fixes, answer, at).sum(worth)
    == corrections.inserted(fixes, at).sum(worth)
      + if at < answer.size and fixes.count(fix => fix.removes(at)) == 0 {
        worth(answer[at])
      } else {
        0
      }
}

proof fn gains_up_to(fixes: [Correction], answer: [Text], end: Int, worth: fn(Text) -> Int) {
  require corrections.remove_once(fixes, answer), 0 <= end <= answer.size + 1
  claim up_to(fixes, answer, end).sum(worth)
    == answer[..min(end, answer.size)].sum(worth)
      + fixes.sum(fix => gain(fix, answer, 0, end, worth))

  if end > 0 {
    at = end - 1
    gains_up_to(fixes, answer, at, worth)
    gains_at(fixes, answer, at, worth)
    sum_at(fixes, answer, at, worth)
    count_range(fixes, fix => fix.removes(at))
    own = if at < answer.size { worth(answer[at]) } else { 0 }
    prove answer[..min(end, answer.size)].sum(worth) == answer[..at].sum(worth) + own
    prove corrections.words_at(fixes, answer, at).sum(worth)
      == own + fixes.sum(fix => gain(fix, answer, at, at + 1, worth))
    prove up_to(fixes, answer, end)
      == up_to(fixes, answer, at) + corrections.words_at(fixes, answer, at)
    prove fixes.sum(fix => gain(fix, answer, 0, end, worth))
      == fixes.sum(fix => gain(fix, answer, 0, at, worth))
        + fixes.sum(fix => gain(fix, answer, at, at + 1, worth))
  }
}

// ## A word only lacks a partner if a correction loses it

// What's left of `second` once each item of `first` has taken one that's equal.
spec fn unmatched<T: Exact>(first: [T], second: [T]) -> [T] {
  last = first.last() else return second
  unused = unmatched(first[..first.size - 1], second)
  if unused.find(last) is some(at) { unused.swap_removed(at) } else { unused }
}

proof fn unmatched_counts<T: Exact>(first: [T], second: [T], item: T) {
  claim unmatched(first, second).count_of(item)
    == max(0, second.count_of(item) - first.count_of(item))

  if not first.is_empty() { unmatched_counts(first[..first.size - 1], second, item) }
}

proof fn fewer_of_each<T: Exact>(part: [T], whole: [T]) {
  require every item in part { part.count_of(item) <= whole.count_of(item) }
  claim part.size <= whole.size
  decreases part.size

  if part.last() is some(last) and whole.find(last) is some(at) {
    fewer_of_each(part[..part.size - 1], whole.without(at))
  }
}

// Whether it removes a word, and doesn't insert one with the same key.
spec fn loses<K: Exact>(fix: Correction, answer: [Text], key: fn(Text) -> K) -> Bool {
  fix.remove is some(at)
    and at < answer.size
    and not (fix.insert is some(insert) and key(insert.word) == key(answer[at]))
}

spec fn lost<K: Exact>(fixes: [Correction], answer: [Text], key: fn(Text) -> K) -> [K] {
  claim result.size == fixes.count(fix => loses(fix, answer, key))

  final = fixes.last() else return []
  lost(fixes[..fixes.size - 1], answer, key)
    + if final.remove is some(at) and loses(final, answer, key) { [key(answer[at])] } else { [] }
}

proof fn lost_counts<K: Exact>(fixes: [Correction], answer: [Text], key: fn(Text) -> K, item: K) {
  require every fix in fixes { is_in_range(fix, answer) }
  claim fixes.sum(fix => gain(fix, answer, 0, answer.size + 1, word => Int(key(word) == item)))
    >= -lost(fixes, answer, key).count_of(item)

  if not fixes.is_empty() { lost_counts(fixes[..fixes.size - 1], answer, key, item) }
}

proof fn few_are_unmatched<K: Exact>(fixes: [Correction], answer: [Text], key: fn(Text) -> K) {
  require corrections.remove_once(fixes, answer), every fix in fixes { is_in_range(fix, answer) }
  claim unmatched(up_to(fixes, answer, answer.size + 1).map(key), answer.map(key)).size
    <= fixes.count(fix => loses(fix, answer, key))

  sentence = up_to(fixes, answer, answer.size + 1)
  left = unmatched(sentence.map(key), answer.map(key))
  prove every item in left {
    left.count_of(item) <= lost(fixes, answer, key).count_of(item)
  } by {
    unmatched_counts(sentence.map(key), answer.map(key), item)
    gains_up_to(fixes, answer, answer.size + 1, word => Int(key(word) == item))
    lost_counts(fixes, answer, key, item)
  }

  fewer_of_each(left, lost(fixes, answer, key))
}

// ## A word is only out of order if a correction displaces it

spec fn in_order<T: Exact>(first: [T], second: [T]) -> Int {
  decreases first.size + second.size
  claim result >= 0

  if first.is_empty() or second.is_empty() { return 0 }
  (a, b) = (first.size - 1, second.size - 1)
  max(
    in_order(first[..a], second[..b]) + Int(first[a] == second[b]),
    max(in_order(first[..a], second), in_order(first, second[..b])),
  )
}

proof fn in_order_grows<T: Exact>(first: [T], more: [T], second: [T], item: T) {
  claim in_order(first + more, second) >= in_order(first, second)
  claim in_order(first + more, second + [item]) >= in_order(first, second) + Int(more.has(item))
  decreases more.size

  if not more.is_empty() { in_order_grows(first, more[..more.size - 1], second, item) }
}

// Whether it removes one of `answer[from..to]`, and doesn't put a partner in the same place.
spec fn displaces(fix: Correction, answer: [Text], from: Int, to: Int) -> Bool {
  fix.remove is some(at)
    and from <= at < to
    and (loses(fix, answer, word => outline(word)) or fix.insert?.before != at)
}

proof fn stays_unless_displaced(fixes: [Correction], answer: [Text], at: Int) {
  require 0 <= at < answer.size
  claim outlines(corrections.words_at(fixes, answer, at)).has(outline(answer[at]))
    or fixes.count(fix => displaces(fix, answer, at, at + 1)) > 0
}

proof fn few_are_displaced(fixes: [Correction], answer: [Text], end: Int) {
  require 0 <= end <= answer.size
  claim in_order(outlines(up_to(fixes, answer, end)), outlines(answer[..end]))
    >= end - fixes.count(fix => displaces(fix, answer, 0, end))

  if end > 0 {
    at = end - 1
    few_are_displaced(fixes, answer, at)
    stays_unless_displaced(fixes, answer, at)
    (done, more) = (up_to(fixes, answer, at), corrections.words_at(fixes, answer, at))
    prove up_to(fixes, answer, end) == done + more
    prove outlines(up_to(fixes, answer, end)) == outlines(done) + outlines(more)
    prove outlines(answer[..end]) == outlines(answer[..at]) + [outline(answer[at])]
    in_order_grows(outlines(done), outlines(more), outlines(answer[..at]), outline(answer[at]))
    prove fixes.count(fix => displaces(fix, answer, 0, end))
      == fixes.count(fix => displaces(fix, answer, 0, at))
        + fixes.count(fix => displaces(fix, answer, at, at + 1))
  }
}

// ## The labels pay for it all

// The most that one correction can add to `least_penalty`.
spec fn share(fix: Correction, answer: [Text]) -> Int {
  10 * Int(fix.remove is none)
    + 4 * Int(loses(fix, answer, word => outline(word)))
    + 4 * Int(displaces(fix, answer, 0, answer.size))
    + 2 * Int(loses(fix, answer, word => word))
}

proof fn pays_its_share(fix: Correction, answer: [Text]) {
  require fix.is_fair(answer) returns _, fix.is_fair(answer)
  claim is_in_range(fix, answer) and share(fix, answer) <= fix.labels.sum(label => label.penalty)
}

// `least_penalty`, multiplied out.
spec fn bound(sentence: [Text], answer: [Text]) -> Int {
  (expected, written) = (outlines(sentence), outlines(answer))
  10 * max(sentence.size - answer.size, 0)
    + 4 * unmatched(expected, written).size
    + 4 * (answer.size - in_order(expected, written))
    + 2 * unmatched(sentence, answer).size
}

proof fn no_fixes_cost_less(fixes: [Correction], sentence: [Text], answer: [Text]) {
  require corrections.are_fair(fixes, answer), corrections.applied(fixes, answer) == sentence
  claim bound(sentence, answer) <= fixes.sum(fix => fix.labels.sum(label => label.penalty))

  prove sentence == up_to(fixes, answer, answer.size + 1)
  prove every fix in fixes {
    is_in_range(fix, answer) and share(fix, answer) <= fix.labels.sum(label => label.penalty)
  } by {
    pays_its_share(fix, answer)
  }

  gains_up_to(fixes, answer, answer.size + 1, _ => 1)
  prove fixes.sum(fix => gain(fix, answer, 0, answer.size + 1, _ => 1))
    <= fixes.count(fix => fix.remove is none)
  prove sentence.size <= answer.size + fixes.count(fix => fix.remove is none)

  few_are_unmatched(fixes, answer, word => outline(word))
  few_are_unmatched(fixes, answer, word => word)
  prove sentence.map(word => word) == sentence and answer.map(word => word) == answer

  few_are_displaced(fixes, answer, answer.size)
  (done, more) =
    (up_to(fixes, answer, answer.size), corrections.words_at(fixes, answer, answer.size))
  prove sentence == done + more
  prove outlines(sentence) == outlines(done) + outlines(more)
  in_order_grows(outlines(done), outlines(more), outlines(answer), none)

  prove fixes.sum(fix => share(fix, answer))
    <= fixes.sum(fix => fix.labels.sum(label => label.penalty))
  prove fixes.sum(fix => share(fix, answer))
    == 10 * fixes.count(fix => fix.remove is none)
      + 4 * fixes.count(fix => loses(fix, answer, word => outline(word)))
      + 4 * fixes.count(fix => displaces(fix, answer, 0, answer.size))
      + 2 * fixes.count(fix => loses(fix, answer, word => word))
}

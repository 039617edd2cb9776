// Gives an answer its mark. Nothing here depends on who sent it, or when.
import ./corrections { Correction }
import ./distance
import ./graph { Graph }
import ./labels { Label }
import ./nearest
import ./pattern

pub const full_marks = 100
const min_near_miss_score = 50

pub type Score = Int where 0 <= it <= full_marks

pub data Mark {
  score: Score,
  words: List<Text>,
  corrections: List<Correction>,
  nearest: List<Text>,
}

// Whether applying the corrections to the student's words gives `nearest`.
pub spec fn Mark.leads_to_nearest(self) -> Bool {
  corrections.applied(@corrections, @words) == @nearest
}

pub fn mark(target: Graph, answer: [Text]) -> Mark {
  // Every allowed sentence gets full marks, and nothing else does.
  claim (result.score == full_marks) == target.has_path(answer)

  // A right answer is never "corrected".
  claim if target.has_path(answer) { result.corrections.is_empty() }

  // Applying the corrections to the student's own words gives an allowed sentence.
  claim result.words == answer and result.leads_to_nearest() and target.has_path(result.nearest)

  // Each correction has the right labels, and the score is what those leave.
  claim if not target.has_path(answer) {
    corrections.are_fair(result.corrections, answer)
      and corrections.total_penalty(result.corrections) > 0
      and result.score == score_for(
        corrections.total_penalty(result.corrections),
        max(answer.size, result.nearest.size),
      )
  }

  if target.allows(answer) { return perfect(answer) }

  // The search only proposes corrections, and `check_fair` and `allows` have the last word.
  found = nearest.find(target, answer)
  if not corrections.check_fair(found, answer) { panic("the search's labels are wrong") }
  corrected = corrections.apply(found, answer)
  penalty = corrections.total_penalty(found)
  if not target.allows(corrected) or penalty <= 0 { panic("the search's corrections are wrong") }

  score = score_for(penalty, max(answer.size, corrected.size))
  Mark { score, words: answer, corrections: found, nearest: corrected }
}

// A rejected wording may be just an accent away from one that the tutor accepted, and then it
// shouldn't lose a whole word.
pub fn Mark.or_nearer(take self, accepted: [List<Text>]) -> Mark {
  // It's about the same words, and a new mark's corrections give one of the accepted sentences.
  claim result.words == old @words
  claim result == old self or (result.leads_to_nearest() and accepted.has(result.nearest))

  // The student never loses by it, and only gains full marks for a sentence that was accepted.
  claim result.score >= old @score
  claim (result.score == full_marks) == (old @score == full_marks or accepted.has(old @words))

  // No accepted sentence would give a better mark.
  claim every sentence in accepted {
    if mark_against(sentence, old @words) returns other { other.score <= result.score }
  }

  // A search can be slow, so this skips the sentences that can't win.
  candidates = likeliest_first(accepted, @words)
  var best = self
  for at, candidate in candidates {
    // Each sentence so far either couldn't win, or was tried.
    invariant every done in candidates[..at] {
      done.ceiling <= best.score
        or (if mark_against(done.sentence, old @words) returns tried { tried.score <= best.score })
    }

    invariant every done in candidates[..at] {
      if done.sentence == old @words { best.score == full_marks }
    }

    if candidate.ceiling <= best.score { continue }
    other = mark_against(candidate.sentence, best.words)
    if other.score > best.score { best = other }
  }

  best
}

data Candidate { sentence: List<Text>, ceiling: Score }

fn likeliest_first(sentences: [List<Text>], answer: [Text]) -> List<Candidate> {
  claim every sentence in sentences {
    any found in result { found.sentence == sentence }
  }

  claim every found in result {
    sentences.has(found.sentence) and found.ceiling == score_ceiling(found.sentence, answer)
  }

  sentences
    .map(sentence => Candidate { sentence, ceiling: score_ceiling(sentence, answer) })
    .sorted_by(candidate => -candidate.ceiling)
}

// The most that the answer could score against this sentence.
fn score_ceiling(sentence: [Text], answer: [Text]) -> Score {
  claim if sentence == answer { result == full_marks }
  claim if mark_against(sentence, answer) returns given { given.score <= result }

  penalty = distance.least_penalty(sentence, answer)
  prove if sentence != answer and mark_against(sentence, answer) returns given {
    given.nearest == sentence and penalty <= corrections.total_penalty(given.corrections)
  }

  if penalty <= 0 or sentence == answer { return full_marks }
  proof more_never_scores_higher(penalty, max(sentence.size, answer.size))
  score_for(penalty, max(sentence.size, answer.size))
}

fn mark_against(sentence: [Text], answer: [Text]) -> Mark {
  target = Graph(pattern.exactly(sentence)) catch _ { panic("one sentence's graph is small") }
  mark(target, answer)
}

pub fn perfect(answer: [Text]) -> Mark {
  claim result.leads_to_nearest()

  Mark { score: full_marks, words: answer, corrections: [], nearest: answer }
}

// Each word is worth an equal share. This rounds down, so that the smallest mistake shows.
fn score_for(penalty: Int, word_count: Size) -> Score {
  require penalty > 0
  claim result < full_marks

  worth = word_count * Label.wrong_word.penalty
  if penalty >= worth { 0 } else { full_marks * (worth - penalty) / worth }
}

proof fn more_never_scores_higher(penalty: Int, word_count: Size) {
  require penalty > 0
  claim every more: Int {
    if more >= penalty
        and score_for(more, word_count) returns low
        and score_for(penalty, word_count) returns high {
      low <= high
    }
  }
}

// Whether this is a near miss with unfamiliar wording, which only the tutor can judge.
pub fn Mark.needs_tutor(self, target: Graph) -> Bool {
  // A right answer never waits.
  claim if @corrections.is_empty() { not result }

  // In a very short answer, one word can be more than half of the score.
  is_near = @score >= min_near_miss_score or @corrections.size == 1
  is_near and @corrections.any(correction => {
    at = correction.remove else return false
    is_other_wording(correction, @words[at]) and not target.has_word(@words[at])
  })
}

// A contraction begins as its first word does, so it's labeled as a wrong ending of that.
fn is_other_wording(correction: Correction, written: Str) -> Bool {
  correction.labels.any(label => match label {
    :wrong_word | :extra_word => true
    :wrong_ending => correction.insert is some(right) and right.word.has('\'') != written.has('\'')
    :missing_accent | :wrong_accent | :misplaced_word | :missing_word => false
  })
}

// The marks that this server's first version saved.
//
// That version took a number's minus for punctuation. So it read the pattern `hace -5 grados` as
// "hace 5 grados", and saved marks whose corrections lead to that sentence, which the pattern no
// longer allows. Such a mark is *mended* as it's sent to a student: it keeps its score, and takes
// the corrections that the pattern gives today. Nothing saved is rewritten, and the tutor sees an
// open question's mark as it was saved.
//
// `Question.has_first_version_mark` says which marks may need this. It's true until a ruling or a
// revision replaces the mark. test/old_data.py runs the server on the first version's data.
import ./assessment { Assessment }
import ./intake
import ./marking { Mark }
import ./questions { Question, Questions }
import ./words

// The question's saved mark, mended if it has to be. `assessed` is about the question's words.
pub fn mark_to_send(
  saved: Questions,
  exercise: Str,
  question: Question,
  assessed: Assessment,
) -> Mark {
  claim result.score == question.mark.score
  claim question.has_first_version_mark or result == question.mark

  if not question.has_first_version_mark
      or question.mark.nearest == assessed.mark.nearest
      or not leads_astray(saved, exercise, question, assessed.pattern) {
    return question.mark
  }

  Mark { ..assessed.mark, score: question.mark.score }
}

// Whether the question has the first version's mark, which leads to a sentence that isn't allowed.
pub fn leads_astray(saved: Questions, exercise: Str, question: Question, pattern: Str) -> Bool {
  question.has_first_version_mark
    and not was_accepted_then(saved, exercise, question.mark.nearest)
    and not is_still_allowed(pattern, question.mark.nearest)
}

// A later acceptance doesn't count, or it would change the corrections within a revision.
fn was_accepted_then(saved: Questions, exercise: Str, sentence: [Text]) -> Bool {
  saved.about((exercise, sentence.join(" "))) is some(question)
    and question.stage is :accepted
    and question.has_first_version_mark
}

// The sentence is split again, since one word then may be two now, as "5€" is.
fn is_still_allowed(pattern: Str, sentence: [Text]) -> Bool {
  target = intake.read_pattern(pattern) catch _ { panic("the pattern has been read before") }
  target.allows(words.split(sentence.join(" ")))
}

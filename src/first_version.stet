// The marks that this server's first version saved.
//
// That version took a number's minus for punctuation. So it read the pattern `hace -5 grados` as
// "hace 5 grados", and saved marks whose corrections lead to that sentence, which the pattern no
// longer allows. Such a mark is *mended* as it's sent to a student: it keeps its score, and takes
// the corrections that the pattern gives today. Nothing saved is rewritten, and the tutor sees an
// open question's mark as it was saved.
//
// `Question.has_first_version_mark` says which marks may need this. It's true until a ruling or a
// revision replaces the mark. test/old_data.py runs the server on the first version's data.
import ./assessment { Assessment }
import ./intake
import ./marking { Mark }
import ./questions { Question, Questions }
import ./words

// Returns none if the saved mark can be sent as it is. `assessed` is about the question's words.
pub fn mended(saved: Questions, exercise: Str, question: Question, assessed: Assessment) -> Mark? {
  if is_suspect(saved, exercise, question) { mended_by(assessed, question.mark) } else { none }
}

// This can tell without assessing the question's words.
pub fn may_need_mending(saved: Questions, exercise: Str, question: Question, pattern: Str) -> Bool {
  is_suspect(saved, exercise, question) and not is_still_allowed(pattern, question.mark.nearest)
}

// Whether it has the first version's mark, and that leads to a sentence of the pattern as it was
// read then. A later acceptance of that sentence makes no difference, since the corrections mustn't
// change within a revision.
fn is_suspect(saved: Questions, exercise: Str, question: Question) -> Bool {
  question.has_first_version_mark and not was_accepted_then(saved, exercise, question.mark.nearest)
}

fn was_accepted_then(saved: Questions, exercise: Str, sentence: [Text]) -> Bool {
  saved.about((exercise, sentence.join(" "))) is some(question)
    and question.stage is :accepted
    and question.has_first_version_mark
}

fn mended_by(assessed: Assessment, saved: Mark) -> Mark? {
  claim if result is some(mark) { mark == Mark { ..assessed.mark, score: saved.score } }

  if saved.nearest == assessed.mark.nearest { return none }
  if is_still_allowed(assessed.pattern, saved.nearest) { return none }
  Mark { ..assessed.mark, score: saved.score }
}

// The sentence is split again, since one word then may be two now, as "5€" is.
fn is_still_allowed(pattern: Str, sentence: [Text]) -> Bool {
  target = intake.read_pattern(pattern) catch _ { panic("the pattern has been read before") }
  target.allows(words.split(sentence.join(" ")))
}

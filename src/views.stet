// What clients are told about marks and questions.
import json { Json }
import ./corrections { Correction }
import ./marking { Mark, Score }
import ./questions { Question, Wording }
import ./state { State }

// A mark, with the revision of the exercise that it's for.
pub data SentMark {
  score: Score,
  words: List<Text>,
  corrections: List<Correction>,
  nearest: List<Text>,
  revision: Int,
}

pub fn SentMark.new(mark: Mark, revision: Int) -> SentMark {
  claim (result.score, result.corrections) == (mark.score, mark.corrections)
  claim (result.words, result.nearest, result.revision) == (mark.words, mark.nearest, revision)

  Mark { score, words, corrections, nearest } = mark
  SentMark { score, words, corrections, nearest, revision }
}

pub data Ticket { question: Text }

pub type MarkResult = marked(SentMark) | waiting(Ticket)
pub MarkResult is Json { tag = :member("status") }

pub fn mark_result(question: Question) -> MarkResult {
  if question.stage.is_open {
    :waiting(Ticket { question: question.id })
  } else {
    :marked(SentMark(question.mark, question.revision))
  }
}

pub data LateMark { question: Text, mark: SentMark }
pub LateMark is Json

// A question as its tutor sees it.
pub data Review { question: Text, exercise: Text, prompt: Text, wording: Text, mark: SentMark }
pub Review is Json

pub fn reviews(saved: State, found: [(Wording, Question)]) -> List<Review> {
  claim result.size == found.size
  claim every at, review in result {
    (review.exercise, review.wording) == found[at].0
      and review.question == found[at].1.id
      and review.mark == SentMark(found[at].1.mark, found[at].1.revision)
  }

  found.map((((exercise, wording), question)) => {
    prompt = saved.exercise(exercise).prompt catch _ { panic("an exercise is never removed") }
    mark = SentMark(question.mark, question.revision)
    Review { question: question.id, exercise, prompt, wording, mark }
  })
}

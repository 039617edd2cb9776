// What clients are told about marks and questions.
import json { Json }
import ./marking { Mark }
import ./questions { Question, Wording }
import ./state { State }

pub data Ticket { question: Text }

pub type MarkResult = marked(Mark) | waiting(Ticket)
pub MarkResult is Json { tag = :member("status") }

pub fn mark_result(question: Question) -> MarkResult {
  if question.stage.is_open {
    :waiting(Ticket { question: question.id })
  } else {
    :marked(question.mark)
  }
}

pub data LateMark { question: Text, mark: Mark }
pub LateMark is Json

// A question as its tutor sees it.
pub data Review { question: Text, exercise: Text, prompt: Text, wording: Text, mark: Mark }
pub Review is Json

pub fn reviews(saved: State, found: [(Wording, Question)]) -> List<Review> {
  claim result.size == found.size
  claim every at, review in result {
    (review.exercise, review.wording) == found[at].0
      and review.question == found[at].1.id
      and review.mark == found[at].1.mark
  }

  found.map((((exercise, wording), question)) => {
    prompt = saved.exercise(exercise).prompt catch _ { panic("an exercise is never removed") }
    Review { question: question.id, exercise, prompt, wording, mark: question.mark }
  })
}

// What the server sends unasked: late marks, and callbacks to tutors.
import json { Json }
import server/rules
import ./methods
import ./rpc
import ./session { Session }
import ./state { database, State }
import ./views { LateMark }

const callbacks_per_change = 100

pub fn is_expected(session: Session) -> Bool {
  session.attendance is not none or not session.awaited.is_empty()
}

pub fn may_be_due(session: Session, saved: State) -> Bool {
  if session.awaited.may_have_news(saved.questions) { return true }
  attendance = session.attendance else return false
  not saved.is_latest(attendance) or saved.has_callbacks_due(attendance.tutor)
}

pub fn take_late_marks(edit session: Session) -> List<Text> {
  saved = database.state()
  session.awaited.take_closed(saved.questions).map(question => {
    sent = methods.late_mark(saved, question)
    rpc.notification_line("marked", LateMark { question: question.id, mark: sent })
  })
}

data NoParams is Json {}

// A question is saved as asked before its callback is sent, so not even a crash repeats one. If the
// callback is lost, the tutor finds the question through the method `questions`.
pub fn take_callbacks(edit session: Session) -> List<Text> {
  attendance = session.attendance else return []
  if not database.state().is_latest(attendance) {
    session.attendance = none
    return [rpc.notification_line("replaced", NoParams {})]
  }

  if not database.state().has_callbacks_due(attendance.tutor) { return [] }
  asked = database.change(rules.no_caller(), (saved, _) => {
    if saved.is_latest(attendance) and saved.has_callbacks_due(attendance.tutor) {
      saved.questions.ask(attendance.tutor, callbacks_per_change)
    } else {
      []
    }
  })

  views.reviews(database.state(), asked)
    .map(review => rpc.request_line(review.question, "review", review))
}

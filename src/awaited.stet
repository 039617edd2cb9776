// The questions that one connection is waiting on.
import ./questions { Question, Questions }

const closings_per_turn = 100

pub type Awaited { ids: Set<Text> = Set(), closings_seen: Int = 0 }

pub fn Awaited.new() -> Awaited { Awaited {} }

pub fn Awaited.is_empty(self) -> Bool { @ids.is_empty() }

// The question has to have been open at some time since the last call of `take_closed`.
pub fn Awaited.add(edit self, id: Str) { @ids.add(id) }

// This is tested before every line, so it doesn't look at each question.
pub fn Awaited.may_have_news(self, saved: Questions) -> Bool {
  not @is_empty() and saved.closing_count != @closings_seen
}

// Goes through the next few closings, and returns the awaited questions among them. One that has
// reopened since is still awaited. `may_have_news` stays true while there are more.
pub fn Awaited.take_closed(edit self, saved: Questions) -> List<Question> {
  // However many are awaited, it reads only those that a closing names, and just a few at once.
  claim before Questions.with_id(_, id) {
    (old @ids).has(id) and last Questions.closed_id returned named and named == id
  }

  claim Questions.with_id.calls.size <= 100 and result.size <= 100

  // An open question's mark is never sent, and a question is awaited until its mark is.
  claim every question in result { not question.stage.is_open }
  claim every id in old @ids {
    @ids.has(id) or (saved.with_id(id) is some(question) and result.has(question))
  }

  // It always gets further, and passes over no closing that's awaited.
  claim if old @closings_seen < saved.closing_count { @closings_seen > old @closings_seen }
  claim every number in old @closings_seen..@closings_seen {
    if saved.closed_id(number) is some(id) and (old @ids).has(id) {
      saved.with_id(id) is some(question) and (question.stage.is_open or result.has(question))
    }
  }

  if @is_empty() { @closings_seen = saved.closing_count }
  start = @closings_seen
  @closings_seen = min(start + closings_per_turn, saved.closing_count)

  var closed = List<Question>()
  for number in start..@closings_seen {
    // The closings so far are only awaited if they're open again, and whatever was taken is in the
    // list.
    invariant every done in start..number {
      if saved.closed_id(done) is some(past) and @ids.has(past) {
        saved.with_id(past) is some(question) and question.stage.is_open
      }
    }

    invariant every taken in old @ids {
      @ids.has(taken) or (saved.with_id(taken) is some(question) and closed.has(question))
    }

    id = saved.closed_id(number) else panic("a connection only waits for closings since the start")
    if not @ids.has(id) { continue }
    question = saved.with_id(id) else panic("a question is never removed")
    if question.stage.is_open { continue }
    _ = @ids.swap_remove(id)
    closed.push(question)
  }

  closed
}

// The questions that one connection is waiting on.
import ./questions { Question, Questions }

const rulings_per_turn = 100

pub type Awaited { ids: Set<Text> = Set(), rulings_seen: Int = 0 }

pub fn Awaited.new() -> Awaited { Awaited {} }

pub fn Awaited.is_empty(self) -> Bool { @ids.is_empty() }

// The question has to have been open at some time since the last call of `take_ruled`.
pub fn Awaited.add(edit self, id: Str) { @ids.add(id) }

// This is tested before every line, so it doesn't look at each question.
pub fn Awaited.may_have_news(self, saved: Questions) -> Bool {
  not @is_empty() and saved.ruling_count != @rulings_seen
}

// Goes through the next few rulings, and returns those that were awaited. `may_have_news` stays
// true while there are more.
pub fn Awaited.take_ruled(edit self, saved: Questions) -> List<Question> {
  // However many are awaited, it reads only the questions that it returns, and just a few at once.
  claim Questions.with_id.calls.size == result.size
  claim result.size <= 100

  // It always gets further, and passes over no ruling that's awaited.
  claim if old @rulings_seen < saved.ruling_count { @rulings_seen > old @rulings_seen }
  claim every number in old @rulings_seen..@rulings_seen {
    if saved.ruled_id(number) is some(id) and (old @ids).has(id) {
      saved.with_id(id) is some(question) and result.has(question)
    }
  }

  if @is_empty() { @rulings_seen = saved.ruling_count }
  start = @rulings_seen
  @rulings_seen = min(start + rulings_per_turn, saved.ruling_count)

  var ruled = List<Question>()
  for number in start..@rulings_seen {
    // The rulings so far are no longer awaited, and whatever was taken is in the list.
    invariant every done in start..number {
      if saved.ruled_id(done) is some(past) { not @ids.has(past) }
    }

    invariant every taken in old @ids {
      @ids.has(taken) or (saved.with_id(taken) is some(question) and ruled.has(question))
    }

    id = saved.ruled_id(number) else panic("a connection only waits for rulings since the start")
    if @ids.swap_remove(id) {
      ruled.push(saved.with_id(id) else panic("a question is never removed"))
    }
  }

  ruled
}

// The questions that one connection is waiting on.
import ./questions { Question, Questions }

pub type Awaited { ids: Set<Text> = Set(), rulings_seen: Int = 0 }

pub fn Awaited.new() -> Awaited { Awaited {} }

pub fn Awaited.is_empty(self) -> Bool { @ids.is_empty() }

// The question has to have been open at some time since the last call of `take_ruled`.
pub fn Awaited.add(edit self, id: Str) { @ids.add(id) }

// This is tested before every line, so it doesn't look at each question.
pub fn Awaited.may_have_news(self, saved: Questions) -> Bool {
  not @is_empty() and saved.ruling_count != @rulings_seen
}

pub fn Awaited.take_ruled(edit self, saved: Questions) -> List<Question> {
  // However many are awaited, it reads only the questions that it returns, and just a few at once.
  claim Questions.with_id.calls.size == result.size
  claim result.size <= 100

  if not @may_have_news(saved) { return [] }
  @rulings_seen = saved.ruling_count
  ruled = @ids.filter_map(id => {
    question = saved.with_id(id) else panic("a question is never removed")
    if question.stage.is_open { none } else { question }
  })

  for question in ruled { @ids.swap_remove(question.id) }

  ruled
}

// What a tutor is told about questions doesn't depend on any other tutor's.
part of questions

spec fn Questions.own_row(self, tutor: Str, wording: Wording) -> Question? {
  if @row(wording)?.tutor == tutor { @row(wording) } else { none }
}

// `one` and `other` have the same questions for this tutor, and any at all for the rest.
pub proof fn others_questions_are_hidden(
  one: Questions,
  other: Questions,
  tutor: Text,
  sender: Text,
  id: Text,
  limit: Size,
) {
  require every wording: Wording { one.own_row(tutor, wording) == other.own_row(tutor, wording) }

  // `attend` counts the same, and a callback is due in both or in neither.
  claim one.unanswered_count(tutor) == other.unanswered_count(tutor)
  claim one.has_unasked(tutor) == other.has_unasked(tutor)

  // `refer` has the same room for a new question.
  claim one.open_between(sender, tutor).size() == other.open_between(sender, tutor).size()

  // `rule` finds the same question, or gives the same refusal.
  claim if one.for_tutor(tutor, id) returns found { other.for_tutor(tutor, id) == found }
  claim if one.for_tutor(tutor, id) fails refusal { other.for_tutor(tutor, id) fails refusal }

  // `questions` lists the same ones. Where a full page ends is only tested.
  claim if other.open_for(tutor, id, limit).size < limit {
    every found in one.open_for(tutor, id, limit) { other.open_for(tutor, id, limit).has(found) }
  }

  pigeonhole(one.unanswered_by(tutor).keys(), key => key, other.unanswered_by(tutor).keys())
  pigeonhole(other.unanswered_by(tutor).keys(), key => key, one.unanswered_by(tutor).keys())
  pigeonhole(
    one.open_between(sender, tutor).keys(),
    key => key,
    other.open_between(sender, tutor).keys(),
  )
  pigeonhole(
    other.open_between(sender, tutor).keys(),
    key => key,
    one.open_between(sender, tutor).keys(),
  )
}

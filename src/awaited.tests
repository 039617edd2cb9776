import random
import ./marking { Mark }
import ./questions { Referral }

test "each ruling that's awaited arrives once, however far behind the connection is" (seed: u64) {
  var rng = random.new(seed), saved = Questions(), awaited = Awaited()
  var open = List<Text>(), expected = List<Text>(), arrived = List<Text>()
  for round in 0..4 {
    for at in 0..rng.below(150) {
      id = "{round}.{at}"
      mark = Mark { score: 0, words: [id], corrections: [], nearest: [] }
      _ = saved.refer(
        Referral { exercise: "car", revision: 1, tutor: "marta", sender: "ann", mark },
        id,
      )
      open.push(id)
    }

    is_sending = rng.below(3) > 0
    for id in open {
      if is_sending and rng.below(4) > 0 {
        awaited.add(id)
        expected.push_unique(id)
      }
    }

    rng.shuffle(edit open)
    for id in open.split_off(rng.below(open.size + 1)) { saved.rule("marta", id, :accept) }
    if rng.below(2) == 0 {
      arrived.append(awaited.take_closed(saved).map(question => question.id))
    }
  }

  while awaited.may_have_news(saved) {
    arrived.append(awaited.take_closed(saved).map(question => question.id))
  }

  expect arrived.sorted() == expected.filter(id => not open.has(id)).sorted()
  expect awaited.is_empty() == (arrived.size == expected.size)
}

test "a question that was settled and has reopened is still awaited" {
  var saved = Questions(), awaited = Awaited()
  mark = Mark { score: 0, words: ["auto"], corrections: [], nearest: [] }
  referral = Referral { exercise: "car", revision: 1, tutor: "marta", sender: "ann", mark }
  _ = saved.refer(referral, "1")
  awaited.add("1")
  saved.catch_up(referral.wording(), marking.perfect(["auto"]), 2, needs_tutor: false)
  _ = saved.refer(Referral { ..referral, revision: 3 }, "2")
  expect awaited.take_closed(saved).is_empty() and not awaited.may_have_news(saved)

  saved.catch_up(referral.wording(), marking.perfect(["auto"]), 4, needs_tutor: false)
  expect awaited.take_closed(saved).map(question => (question.id, question.revision)) == [("1", 4)]
  expect awaited.is_empty()
}

fn referral(word: Str, sender: Str = "ann") -> Referral {
  mark = Mark { score: 0, words: [word], corrections: [], nearest: ["coche"] }
  Referral { exercise: "car", revision: 1, tutor: "marta", sender, mark }
}

test "a sender's quota counts only their own open questions" {
  var all = Questions()
  expect all.refer(referral("auto"), "1", quota: 1)?.id == "1"
  expect all.refer(referral("carro"), "2", quota: 1) is none
  expect all.refer(referral("auto"), "3", quota: 1)?.id == "1"
  expect all.refer(referral("buga", "bob"), "4", quota: 1)?.id == "4"
  all.rule("marta", "1", :accept)
  expect all.refer(referral("carro"), "5", quota: 1)?.id == "5"
}

test "questions that Marta leaves open don't keep the same sender's from Pierre" {
  var all = Questions()
  _ = all.refer(referral("auto"), "1", quota: 1)
  for_pierre = Referral { ..referral("auto"), exercise: "other_car", tutor: "pierre" }
  expect all.refer(for_pierre, "2", quota: 1)?.id == "2"
  expect all.has_unasked("pierre")
}

test "open questions are listed oldest first, a page at a time" {
  var all = Questions()
  for at, word in ["d", "c", "b", "a"] { _ = all.refer(referral(word), "{at}") }
  all.rule("marta", "1", :reject(referral("c").mark, 1))
  expect all.open_for("marta", "", 2).map(found => found.1.id) == ["0", "2"]
  expect all.open_for("marta", "2", 2).map(found => found.1.id) == ["3"]
  expect all.open_for(each("mart", "pierre"), "", 2).is_empty()
}

test "the rule refuses to reopen, reverse, renumber or remove a question" {
  var all = Questions()
  unasked = all.refer(referral("auto"), "1") else panic("there's room")
  asked = Question { ..unasked, stage: :asked }
  rejected = Question { ..unasked, stage: :rejected }
  expect is_forward(unasked, asked) and is_forward(asked, rejected)
  expect not is_forward(asked, unasked)
  expect not is_forward(asked, Question { ..asked, id: "2" })
  expect not is_forward(asked, none)
  expect not is_forward(rejected, Question {
    ..rejected,
    stage: :accepted,
    mark: marking.perfect(["auto"]),
  })

  expect not is_forward(rejected, Question { ..rejected, mark: Mark { ..rejected.mark, score: 1 } })
  expect is_forward(rejected, Question { ..rejected, revision: 2 })
  expect not is_forward(rejected, Question { ..asked, revision: 2 })
}

test "a rejected wording's mark has to lead from its words to one accepted in its exercise" {
  var all = Questions()
  _ = all.refer(referral("auto"), "accepted")
  _ = all.refer(referral("autos"), "open")
  _ = all.refer(referral("autito"), "rejected")
  _ = all.refer(Referral { ..referral("autobús"), exercise: "bus" }, "elsewhere")
  for id in ["accepted", "elsewhere"] { all.rule("marta", id, :accept) }
  all.rule("marta", "rejected", :reject(referral("autito").mark, 1))

  own = referral("autó").mark
  nearer = own.or_nearer(all.accepted_sentences("car"))
  expect nearer.nearest == ["auto"]
  expect all.may_replace("car", own, own) and all.may_replace("car", own, nearer)
  for wrong in [
    own.or_nearer([["autos"]]),
    own.or_nearer([["autito"]]),
    own.or_nearer([["autobús"]]),
    referral("áuto").mark.or_nearer([["auto"]]),
    Mark { ..nearer, corrections: [] },
  ] {
    expect not all.may_replace("car", own, wrong)
  }
}

test "the pages have each of a tutor's open questions once, among another tutor's" (
  drawn: List<(Bool, Bool)>,
) {
  var all = Questions(), expected = List<Text>()
  for at, (is_martas, is_open) in drawn {
    tutor = if is_martas { "marta" } else { "martas" }
    id = at.zero_pad(6)
    _ = all.refer(Referral { ..referral("{drawn.size - at}"), tutor }, id)
    if not is_open { all.rule(tutor, id, :accept) }
    if is_martas and is_open { expected.push(id) }
  }

  var after = ""
  for page in expected.chunks(2) {
    expect all.open_for("marta", after, 2).map(found => found.1.id) == page
    after = page[page.size - 1]
  }

  expect all.open_for("marta", after, 2).is_empty()
}

fn Questions.settle(edit self, word: Str) {
  @catch_up(("car", word), marking.perfect([word]), 2, needs_tutor: false)
}

test "a settled question isn't listed, counted, asked or ruled on" {
  var all = Questions()
  _ = all.refer(referral("auto"), "1")
  _ = all.ask("marta", each(0, 1))
  all.settle("auto")
  expect all.open_for("marta", "", 2).is_empty()
  expect all.unanswered_count("marta") == 0 and not all.has_unasked("marta")
  expect all.rule("marta", "1", :accept) fails Refusal { code: :conflict, .. }
  expect all.accepted_sentences("car").is_empty()
}

test "a settled question reopens under its id, and is asked only if it never was" {
  var all = Questions()
  _ = all.refer(referral("auto"), "1")
  first = all.ask("marta", each(0, 1))
  all.settle("auto")
  expect all.refer(referral("auto"), "2")?.id == "1"
  expect first.size + all.ask("marta", 1).size == 1
  expect all.unanswered_count("marta") == 1
}

test "settling frees a sender's quota, and reopening takes that of whoever does it" {
  var all = Questions()
  _ = all.refer(referral("auto"), "1", quota: 1)
  all.settle("auto")
  expect all.refer(referral("carro"), "2", quota: 1)?.id == "2"
  expect all.refer(referral("auto"), "3", quota: 1) is none
  expect all.refer(referral("auto", "bob"), "4", quota: 1)?.id == "1"
  expect all.refer(referral("buga", "bob"), "5", quota: 1) is none
}

test "the rule refuses to forget that a settled question was asked, or to rule on it" {
  var all = Questions()
  unasked = all.refer(referral("auto"), "1") else panic("there's room")
  asked = Question { ..unasked, stage: :asked }
  settled = Question { ..unasked, stage: :settled_asked }
  expect is_forward(asked, settled) and is_forward(settled, asked)
  expect not is_forward(asked, Question { ..asked, stage: :settled_unasked })
  expect not is_forward(settled, Question { ..settled, stage: each(Stage.unasked, :rejected) })
}

test "a withdrawn wording counts as rejected, and nothing is corrected toward it" {
  var all = Questions()
  for word in ["auto", "carro"] {
    _ = all.refer(referral(word), word)
    all.rule("marta", word, :accept)
  }

  for _ in 0..2 { all.withdraw(("car", "auto")) }
  expect all.accepted_sentences("car") == [["carro"]] and all.closing_count == 2
  expect all.rule("marta", "auto", :accept) fails Refusal { code: :conflict, .. }
  all.rule("marta", "auto", :reject(referral("auto").mark, 1))

  own = referral("autó").mark
  expect not all.may_replace("car", own, own.or_nearer([["auto"]]))

  all.replace_rejected_mark(Referral { ..referral("auto"), revision: 2 }, referral("auto").mark)
  expect all.with_id("auto")?.stage == :rejected and all.with_id("auto")?.mark.score == 0
}

test "the rule lets an acceptance be withdrawn, but not restored or reopened" {
  var all = Questions()
  unasked = all.refer(referral("auto"), "1") else panic("there's room")
  accepted = Question { ..unasked, stage: :accepted, mark: marking.perfect(["auto"]) }
  withdrawn = Question { ..accepted, stage: :withdrawn }
  rejected = Question { ..unasked, stage: :rejected, revision: 2 }
  expect is_forward(accepted, withdrawn) and is_forward(withdrawn, rejected)
  expect not is_forward(accepted, rejected) and not is_forward(withdrawn, accepted)
  expect not is_forward(withdrawn, Question { ..rejected, revision: 1 })
  expect not is_forward(each(accepted, withdrawn), Question { ..rejected, stage: :asked })
}

// The marks that are sent to those who waited.
import json
import random
import server/scenarios { wait }
import /src/main { with_server }
import ./cars {
  car, red_auto, red_cat, red_cats, red_vehicle, with_auto, with_car_exercise, with_cat,
}
import ./client {
  call, connect, define, done, homework, listed, mark, marked, open_wordings, question_and_mark,
  race, receive, refer, report, result_of, revise, rule, rule_on, send, summary, withdraw,
}

with scenarios

test "everyone who waits gets the mark once, however long the tutor takes" {
  with_car_exercise(() => {
    question = refer("ann", red_auto)
    _ = send("bob", homework([red_auto, red_auto, "ayer compré un automóvil rojo"]))
    expect receive("ann").is_empty()

    wait(20m, jumps: 5)
    connect("later", "marta")
    expect send("later", rule(question, true)) == done
    news = receive("ann")
    expect news.size == 1 and receive("bob") == news
    expect news[0].starts_with(
      `{"jsonrpc":"2.0","method":"marked","params":{"question":"`
        + question
        + `","mark":{"score":100,`
    )

    expect news[0].ends_with(`"revision":1}}}`)
    expect send("later", rule(refer("bob", "ayer compré un automóvil rojo"), false)) == done
    expect receive("bob").size == 1 and receive("ann").is_empty()
  })
}

test "a wrong word in a moved phrase has both labels, for the tutor and in the late mark" {
  with_server(() => {
    pattern = "el sábado por la noche vamos al cine con mi hermana mayor"
    expect send("marta", define("car", pattern)) == done
    question = refer("ann", "vamos al cine con mi hermana mayor el viernes por la noche")
    expected = "75 misplaced_word misplaced_word+wrong_word misplaced_word misplaced_word "
      + "misplaced_word, revision 1"
    expect listed("marta") == [(question, expected)]

    reviews = json.parse(send("marta", call("questions", json.object())))
    shown = reviews.at("result").item(0).at("mark")
    expect shown.at("corrections").items().map(each => each.at("remove").int()) == [7, 8, 9, 10, 11]
    expect send("marta", rule(question, false)) == done
    expect receive("ann").map(line => json.parse(line).at("params").at("mark").json())
      == [shown.json()]
  })
}

test "an answer that arrives with the ruling gets its mark exactly once" {
  with_car_exercise(() => {
    question = refer("ann", red_auto)
    (reply, _) = race(("bob", mark(red_auto)), ("marta", rule(question, true)))
    expect (reply + receive("bob").join("")).count(`"score":100`) == 1
  })
}

// ## A connection that's busy

test "a settled wording that would wait again has the late mark that settled it" {
  with_car_exercise(() => {
    red = refer("marta", red_auto)
    [reply, late] = send("marta", json.raw_list([revise(with_auto, 1), revise(car, 2)])).lines()
      else panic("expected one late mark")
    expect json.parse(reply).root().items().map(response => response.at("result").json())
      == [report(2, 1, 0), report(3, 0, 0)]
    expect question_and_mark(json.parse(late).at("params")) == (red, "100, revision 2")
    expect listed("marta").is_empty()
    expect refer("marta", red_auto) == red
  })
}

// A connection is only sent late marks between its lines, so here Marta waits for her own ruling.
test "a late mark that's sent after a withdrawal is the wording's current one" {
  with_car_exercise(() => {
    _ = rule_on(red_vehicle, true)
    plural = "ayer compré un vehículos rojo"
    question = refer("marta", plural)
    (allow, undo) = (revise(plural, 1), revise(car, 3))
    choices: List<(List<Text>, Text)> = [
      ([withdraw(plural)], "92 wrong_ending, revision 2"),
      ([withdraw(plural), mark(plural)], "92 wrong_ending, revision 2"),
      ([allow, withdraw(plural)], "100, revision 3"),
      ([allow, withdraw(plural), undo], "92 wrong_ending, revision 4"),
    ]

    (calls, expected) = choices[each(0..4)]
    reply = send("marta", json.raw_list([rule(question, true)] + calls))
    [_, late] = reply.lines() else panic("expected one late mark")
    expect question_and_mark(json.parse(late).at("params")) == (question, expected)
    expect marked("bob", plural) == expected
  })
}

test "a late mark is current after a withdrawal, an answer and then a revision" {
  with_car_exercise(() => {
    question = refer("marta", red_cat)
    calls = [
      rule(question, true),
      withdraw(red_cat),
      mark(red_cat),
      revise(with_cat, 2),
      mark(red_cat),
    ]
    [reply, late] = send("marta", json.raw_list(calls)).lines() else panic("expected one late mark")
    expect summary(json.parse(reply).root().item(4).at("result")) == "100, revision 3"
    expect question_and_mark(json.parse(late).at("params")) == (question, "100, revision 3")
  })
}

test "whatever happens while a connection is busy, its late mark is what an answer would get" (
  seed: u64,
) {
  var rng = random.new(seed)
  with_car_exercise(() => {
    (question, neighbor) = (refer("marta", red_cats), refer("ann", red_cat))
    patterns: List<Text> = [car, with_auto, red_cats, "ayer compre un gatos rojo", with_cat]
    var calls = List<Text>()
    for made in 0..1 + rng.below(7) {
      (id, wording) = if rng.below(3) == 0 { (neighbor, red_cat) } else { (question, red_cats) }
      match rng.below(5) {
        0 => calls.push(rule(id, accept: rng.below(3) > 0))
        1 => calls.push(withdraw(wording))
        2 => calls.push(mark(wording))
        else => {
          // One of these names the current revision.
          pattern = patterns[rng.below(patterns.size)]
          for revision in 1..=made + 1 { calls.push(revise(pattern, revision)) }
        }
      }
    }

    late = send("marta", json.raw_list(calls))
      .lines()[1..]
      .filter(line => line.contains(question))
      .map(line => json.parse(line).at("params").at("mark").json())
    connect("phone", "marta")
    expect late.size == Int(not open_wordings("phone").has(red_cats))

    // A settled wording has no current mark if it would now go to the tutor again.
    current = result_of(send("bob", mark(red_cats)))
    if not current.contains(`"waiting"`) {
      expect late == [current.replace(`"status":"marked",`, "")]
    }
  })
}

// Marking answers, alone and in batches.
import json
import random
import server/scenarios { set_disk_fault }
import /src/main { with_server }
import ./cars { red_auto, red_car, with_car_exercise }
import ./client {
  call, define, done, error_code, homework, listed, mark, marked, open_wordings, outcomes, refer,
  revise, rule, send,
}

with scenarios

// This has every kind of bracket, which the other tests' exercise has no need of.
fn with_every_bracket(scenario: fn()) {
  with_server(() => {
    expect send("marta", define("car", `{ayer} [yo] compré _ un (coche|carro) [rojo]`)) == done
    scenario()
  })
}

test "a mark lists its corrections, and the sentence that they give" {
  with_every_bracket(() => {
    expect json.parse(send("ann", mark("Ayer compre un carro."))).at("result").json()
      == `{"status":"marked","score":95,"words":["ayer","compre","un","carro"],`
        + `"corrections":[{"labels":["missing_accent"],"remove":1,"insert":{"word":"compré","before":1}}],`
        + `"nearest":["ayer","compré","un","carro"],"revision":1}`
  })
}

test "a batch gets its marks in order, and a bad call doesn't spoil the rest" {
  with_every_bracket(() => {
    reply = send("ann", homework([
      "Compré un coche ayer",
      "a ".repeat(65),
      "ayer compré un rojo coche",
      "",
    ]))
    expect outcomes(reply) == [
      "100, revision 1",
      "-32602",
      "92 misplaced_word, revision 1",
      "0 missing_word missing_word missing_word missing_word, revision 1",
    ]
  })
}

test "a slash, an en dash, a vowel mark and a capital I count as README.md and NOTES.md say" {
  (pattern, answer, waits, expected) = each(
    ("un coche/carro rojo", "un coche carro rojo", false, "100"),
    ("un coche/carro rojo", "un coche rojo", false, "75 missing_word"),
    ("hace –5 grados", "hace 5 grados", false, "100"),
    ("hace –5 grados", "hace -5 grados", true, "66 wrong_word"),
    ("שָׁלוֹם", "שלום", true, "0 wrong_word"),
    ("ışık var", "Işık var", true, "50 wrong_word"),
    ("(ışık|Işık) var", "Işık var", false, "100"),
    ("(ışık|Işık) var", "ışık var", false, "100"),
  )
  with_server(() => {
    expect send("marta", define("car", pattern)) == done
    if waits {
      question = refer("ann", answer)
      expect listed("marta") == [(question, "{expected}, revision 1")]
    } else {
      expect marked("ann", answer) == "{expected}, revision 1"
    }
  })
}

test "nothing is marked for a stranger" {
  with_car_exercise(() => { expect error_code(send("stranger", mark("un coche"))) == 401 })
}

test "an unfamiliar wording waits, while the rest of its batch is marked" {
  with_car_exercise(() => {
    reply = send("ann", homework([red_auto, red_car, "¡Ayer compré un AUTO rojo!", "no lo sé"]))
    expect outcomes(reply) == [
      "waiting",
      "100, revision 1",
      "waiting",
      "0 wrong_word wrong_word wrong_word missing_word missing_word, revision 1",
    ]
    expect reply.count(`{"status":"waiting","question":"` + refer("bob", red_auto)) == 2
    expect open_wordings("marta") == [red_auto]
  })
}

test "a batch lists the question that it has just made" {
  with_car_exercise(() => {
    reply = send("marta", json.raw_list([mark(red_auto), call("questions", json.object())]))
    expect reply.contains("\"wording\":\"{red_auto}\"")
  })
}

test "a full disk fails only the answers that need a new question" {
  with_car_exercise(() => {
    set_disk_fault(:full)
    reply = send("ann", homework([red_auto, red_car]))
    expect outcomes(reply) == ["503", "100, revision 1"]
    expect open_wordings("marta").is_empty()
  })
}

// Returns Marta's responses to twelve drawn calls, without the ids of their questions. `attend` is
// left out, since it counts callbacks, which are only sent between lines.
fn responses_in_batches(seed: u64, batch_size: Size) -> List<Text> {
  var rng = random.new(seed), responses = List<Text>()
  with_car_exercise(() => {
    earlier = refer("ann", red_auto)
    choices = [
      mark(red_auto),
      mark("ayer compre un auto rojo"),
      mark(red_car),
      define("bus", "un autobús"),
      revise("ayer compré un (auto|coche) rojo", 1),
      revise(red_car, 2),
      call("mark", json.object().text("exercise", "bus").text("answer", "un camión")),
      call("questions", json.object()),
      rule(earlier, true),
      rule(earlier, false),
    ]

    calls = List.filled_by(12, _ => choices[rng.below(choices.size)])
    for batch in calls.chunks(batch_size) {
      reply = send("marta", json.raw_list(batch))
      for response in json.parse(reply.lines()[0]).root().items() {
        responses.push(without_question_ids(response.json()))
      }
    }
  })

  responses
}

fn without_question_ids(response: Str) -> Text {
  (start, rest) = response.cut_text(`"question":"`)
  (_, after_id) = (rest else return start).cut('"')
  start + without_question_ids(after_id else panic("a string has an end"))
}

test "calls get the same responses, however they're divided into batches" (seed: u64) {
  one_by_one = responses_in_batches(seed, 1)
  for size in [5, 12] { expect responses_in_batches(seed, size) == one_by_one }
}

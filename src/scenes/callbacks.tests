// Calling the tutor back, and their responses.
import json
import tasks
import server/scenarios { close, power_loss, start }
import ./cars { red_auto, with_car_exercise }
import ./client {
  attend, callback_count, connect, error_code, late_marks, mark, open_wordings, receive, refer,
  respond, send,
}

with scenarios

test "a callback goes only to the exercise's tutor, with the wording and its nearest sentence" {
  with_car_exercise(() => {
    for tutor in ["marta", "pierre"] { expect send(tutor, attend).contains(`{"unanswered":0}`) }
    expect error_code(send("ann", attend)) == 403
    question = refer("ann", red_auto)

    [line] = receive("marta") else panic("expected one callback")
    callback = json.parse(line)
    expect callback.at("id").text() == question and callback.at("method").text() == "review"
    expect callback.at("params").at("wording").text() == red_auto
    expect callback.at("params").at("mark").at("nearest").json()
      == `["ayer","compré","un","coche","rojo"]`
    expect callback.at("params").at("mark").at("revision").int() == 1
    expect receive("pierre").is_empty() and receive("ann").is_empty()
  })
}

test "when several students send one wording at once, the tutor is asked once" {
  with_car_exercise(() => {
    _ = send("marta", attend)
    ids = simulate(
      only: [],
      () => tasks.map(["ann", "bob", "pierre"], sender => refer(sender, red_auto)),
    )
    expect Set.of(ids).size == 1
    expect receive("marta").size == 1
  })
}

test "a question waits for its tutor, and isn't asked again after a restart" {
  with_car_exercise(() => {
    _ = refer("ann", red_auto)
    expect receive("marta").is_empty()
    expect callback_count(send("marta", attend)) == 1

    power_loss()
    start([])
    connect("again", "marta")
    expect send("again", attend) == `{"jsonrpc":"2.0","id":1,"result":{"unanswered":1}}`
    expect callback_count(send("again", mark(red_auto))) == 0
    expect open_wordings("again") == [red_auto]
  })
}

test "a tutor's newest connection takes over the callbacks" {
  with_car_exercise(() => {
    _ = send("marta", attend)
    connect("phone", "marta")
    _ = send("phone", attend)
    _ = refer("ann", red_auto)
    expect receive("marta") == [`{"jsonrpc":"2.0","method":"replaced","params":{}}`]
    expect callback_count(receive("phone").join("")) == 1
  })
}

// This runs many times, with a crash, a power failure or a disk fault at each step in turn.
test "whatever fails, a question is never lost, and never asked twice" {
  with_car_exercise(() => {
    _ = send("marta", attend)
    (reply, early) = simulate(() => (send("ann", mark(red_auto)), receive("marta")))
    late = receive("marta")
    close("marta")

    connect("again", "marta")
    if reply.contains(`"waiting"`) { expect open_wordings("again") == [red_auto] }
    question = refer("again", red_auto)
    if reply.contains(`"waiting"`) { expect reply.contains(question) }

    resumed = send("again", attend)
    expect callback_count((early + late).join("") + resumed) <= 1
    expect callback_count(resumed) + resumed.count(`"unanswered":1`) == 1
  })
}

test "the response to a callback is the ruling" {
  with_car_exercise(() => {
    (accept, expected) = each((true, "100"), (false, "80 wrong_word"))
    _ = send("marta", attend)
    question = refer("ann", red_auto)
    expect receive("marta").size == 1
    expect send("marta", respond(question, "result", "\{\"accept\":{accept}}")) == ""
    expect late_marks("ann") == [(question, "{expected}, revision 1")]
  })
}

test "an error, a malformed response or someone else's response leaves the question open" {
  with_car_exercise(() => {
    question = refer("ann", red_auto)
    _ = send("marta", attend)
    expect send("marta", respond(question, "error", `{"code":1,"message":"not now"}`)) == ""
    for (user, result, code) in [
      ("marta", `{}`, -32602),
      ("ann", `{"accept":true}`, 403),
      ("pierre", `{"accept":true}`, 404),
    ] {
      notice = json.parse(send(user, respond(question, "result", result)))
      expect notice.at("method").text() == "response_refused"
      expect error_code(notice.at("params").json()) == code
    }

    expect open_wordings("marta") == [red_auto]
  })
}

// Defining and showing exercises.
import json
import server/scenarios { power_loss, start }
import /src/main { with_server }
import ./client { call, connect, define, done, error_code, mark, race, result_of, send, show }

with scenarios

test "a student can't define an exercise" {
  with_server(() => {
    expect error_code(send("ann", define("car", "un coche"))) == 403
  })
}

test "an exercise survives a power failure, and can be repeated but not changed" {
  with_server(() => {
    expect send("marta", define("car", "un coche")) == done
    power_loss()
    start([])
    connect("again", "marta")
    expect error_code(send("again", define("car", "el coche"))) == 409
    expect send("again", define("car", "un coche")) == done
  })
}

test "when two tutors define one name at once, only one succeeds" {
  with_server(() => {
    (hers, his) = race(("marta", define("car", "marta")), ("pierre", define("car", "pierre")))
    replies = [hers, his]
    expect replies.count(reply => reply == done) == 1
    expect replies.count(reply => error_code(reply) == 409) == 1
  })
}

test "a bad pattern is explained, and isn't saved" {
  with_server(() => {
    expect send("marta", define("car", "un (coche"))
      .contains(`"code":-32602,"message":"in the pattern, at 1:10: expected )"`)
    expect send("marta", define("car", "un coche[s]")).contains("inside a word")
    expect error_code(send("marta", define("car", "je vois (l'|un) ami"))) == -32602
    expect error_code(send("ann", mark("un coche"))) == 404
  })
}

test "an exercise is shown as it was written, and only to its own tutor" {
  with_server(() => {
    params =
      json.object().text("exercise", "car").text("prompt", "A car").text("pattern", "¡Un  coche!")
    expect send("marta", call("define", params)) == done
    expect result_of(send("marta", show("car")))
      == `{"prompt":"A car","pattern":"¡Un  coche!","revision":1}`
    for user in ["ann", "pierre"] { expect error_code(send(user, show("car"))) == 403 }
    expect error_code(send("marta", show("bus"))) == 404
  })
}

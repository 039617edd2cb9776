// Scenes run the real main on a simulated network, disk and clock. Those here are about starting,
// stopping and connections. The rest are in scenes/, by subject, along with the helpers they share.
import json
import server/scenarios { checkpoint, kill, send_sigterm, start, wait, write_bytes }
import ./scenes/client { call, connect, define, done, error_code, send, sign_in, token_of }

with scenarios

// Each user starts out signed in, on a connection that has their name.
pub fn with_server(scenario: fn()) {
  tutors = "TUTORS=marta:{token_of("marta")},pierre:{token_of("pierre")}"
  students = "STUDENTS=ann:{token_of("ann")},bob:{token_of("bob")}"
  scenarios.run(main, settings: ["--listen", "127.0.0.1:8090", tutors, students], () => {
    for user in ["marta", "pierre", "ann", "bob"] { connect(user, user) }
    scenario()
  })
}

test "a line that isn't JSON closes the connection, and later lines aren't run" {
  with_server(() => {
    reply = write_bytes("pierre", "HELLO\n{define("car", "un coche")}\n", 1s)
    expect error_code(reply.bytes().utf8_lossy()) == -32700
    expect reply.is_closed()
    expect send("marta", define("car", "el coche")) == done
  })
}

test "a bad call is refused, and the connection carries on" {
  with_server(() => {
    expect error_code(send("marta", call("dance", json.object()))) == -32601
    expect error_code(send("marta", call("define", json.object()))) == -32602
    expect error_code(send("marta", define("", "un coche"))) == -32602
    expect error_code(send("marta", "7")) == -32600
    expect send("marta", define("car", "un coche")) == done
  })
}

test "a shutdown doesn't wait for an idle client" {
  with_server(() => {
    expect send("marta", define("car", "un coche")) == done
    since = checkpoint()
    send_sigterm()
    expect since.exit_codes() == [0]
    expect checkpoint().at - since.at < 1000
  })
}

test "a first line that doesn't sign in closes the connection" {
  with_server(() => {
    for at, line in [
      sign_in("student", "a guess"),
      sign_in("tutor", token_of("ann")),
      define("car", "un coche"),
    ] {
      reply = write_bytes("stranger-{at}", "{line}\n", 1s)
      expect error_code(reply.bytes().utf8_lossy()) == 401
      expect reply.is_closed()
    }
  })
}

test "a first line may have 4 KiB, and a longer one closes the connection" {
  with_server(() => {
    line = sign_in("student", token_of("ann"))
    expect send("padded", line.pad_end(4_096)) == done
    reply = write_bytes("too-long", "{line.pad_end(5_000)}\n", 1s)
    expect reply.bytes().utf8_lossy().contains(`"code":-32600,"message":"the line is too long"`)
    expect reply.is_closed()
  })
}

test "the server doesn't start if a tutor and a student share a token" {
  with_server(() => {
    kill()
    since = checkpoint()
    start(["STUDENTS=ann:{token_of("ann")},bob:{token_of("pierre")}"])
    expect since.exit_codes() == [2] and since.output().is_empty()
    expect since.was_logged("TUTORS and STUDENTS share a token")
  })
}

test "a connection can't change its user" {
  with_server(() => {
    expect error_code(send("ann", sign_in("student", token_of("bob")))) == 409
  })
}

test "a client that waits for nothing is dropped after five silent minutes" {
  with_server(() => {
    wait(6m)
    expect write_bytes("ann", "", 1s).is_closed()
  })
}

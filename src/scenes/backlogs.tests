// A tutor who is behind with their reading.
import json
import net
import random
import tasks
import server/scenarios { wait }
import /src/main { with_server }
import ./cars { car }
import ./client {
  attend, call, callback_count, done, late_marks, mark, refer_all, respond, rule, send, sign_in,
  token_of,
}

with scenarios

// Marta's client, which only reads when it's told to.
type SlowClient { socket: net.Conn }

fn SlowClient.send(self, line: Str) { @socket.add("{line}\n") }

fn SlowClient.read_all(self) -> List<Text> {
  var bytes = List<u8>()
  while tasks.limit_waits(1s, () => Net.read(@socket, edit bytes, 1 << 20)) is :ok(_) {}
  bytes.utf8_lossy().lines().map(line => "{line}")
}

// Ann waits for that many questions, and Marta attends but reads nothing. The prompt is so long
// that about 15 callbacks fill her connection. This passes on the questions' ids.
fn with_backlog(count: Size, scenario: fn(SlowClient, [Text])) {
  with_server(() => {
    params =
      json.object().text("exercise", "car").text("prompt", "a".repeat(4_000)).text("pattern", car)
    expect send("marta", call("define", params)) == done
    ids = refer_all("ann", List.filled_by(count, at => "ayer compré un auto{at} rojo"))

    marta = SlowClient { socket: net.connect("127.0.0.1", 8090) }
    for line in [sign_in("tutor", token_of("marta")), attend] { marta.send(line) }
    wait(1s)
    scenario(marta, ids)
  })
}

fn called_back(lines: [Text]) -> List<Text> {
  lines.filter(line => callback_count(line) == 1).map(line => json.parse(line).at("id").text())
}

test "a tutor's responses take effect while callbacks are unread, and the rest still arrive" {
  with_backlog(250, (marta, ids) => {
    for id in ids[..3] {
      marta.send(respond(id, "result", `{"accept":true}`))
      expect late_marks("ann") == [(id, "100, revision 1")]
    }

    wait(2m)
    expect called_back(marta.read_all()) == ids
  })
}

// Marta may be behind with callbacks, long replies, refusals and late marks of her own.
test "whatever a tutor hasn't read, each ruling takes effect, and nothing is lost or repeated" (
  seed: u64,
) {
  set_time_limit(120s)
  var rng = random.new(seed), replies = 2, refusals = 0, own_marks = 0
  with_backlog(if rng.below(2) == 0 { 120 } else { 6 }, (marta, ids) => {
    for at, id in ids[..6] {
      match rng.below(5) {
        0 => {
          marta.send(json.raw_list(List.filled(3, call("questions", json.object()))))
          replies += 1
        }
        1 => {
          marta.send(mark("ayer compré un auto{at} rojo"))
          (replies, own_marks) = (replies + 1, own_marks + 1)
        }
        2 => {
          marta.send(respond("unknown", "result", `{"accept":true}`))
          refusals += 1
        }
        3 => wait(7m)
        else => {}
      }

      accept = rng.below(2) == 0
      is_call = rng.below(2) == 0
      line = if is_call {
        rule(id, accept)
      } else {
        respond(id, "result", "\{\"accept\":{accept}}")
      }

      replies += Int(is_call)
      cut = rng.below(line.size)
      marta.socket.add(line[..cut])
      wait(1s)
      marta.send(line[cut..])
      expect late_marks("ann")
        == [(id, "{if accept { "100" } else { "80 wrong_word" }}, revision 1")]
    }

    lines = marta.read_all()
    expect called_back(lines) == ids
    expect lines.count(line => line.contains(`"id":1,"result"`)) == replies
    expect lines.count(line => line.contains(`"method":"response_refused"`)) == refusals
    expect lines.count(line => line.contains(`"method":"marked"`)) == own_marks
    expect lines.size == ids.size + replies + refusals + own_marks
  })
}

test "a tutor who is behind gets their replies, even if their last line ends the connection" {
  with_backlog(120, (marta, ids) => {
    marta.send(rule(ids[0], true))
    match each(0..3) {
      0 => Net.shutdown(marta.socket)
      1 => marta.send("HELLO")
      else => marta.send("a".repeat((1 << 20) + 1))
    }

    wait(1s)
    expect marta.read_all().count(line => line == done) == 2
  })
}

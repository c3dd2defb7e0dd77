// Runs the built server on real sockets and files. It enters a design that's as large and as busy
// as the largest terms allow, kills the server, and waits for a night to rank the design.
import exec
import json { Json }
import tasks
import unix
import web
import ./built_server { join, start, Tables }

data Created is Json { id: Text }
data Refusal is Json { error: Text }
data Entered is Json { designer_id: Text }
data Standing is Json { tricks_to_break: Int?, failures: Int, notes: Int }
data Ranking is Json { attacks: Int, designs: List<Standing> }
data Failure is Json { failure: Text }
data Failures is Json { items: List<Failure> }
data Trace is Json { failure: Text?, events: List<Text> }

const largest_challenge = `{"title":"The largest","terms":{"goal":"at_least_once","parcels":8,`
  + `"deadline":300,"budget":8,"max_delay":20,"postage":100,"note_types":16,"states":32,"timers":4}}`

const most_attacks = 200

// Each side sends 100 notes and rings four timers at every tick. Each parcel is sent three times,
// in notes 1 to 24, so three tricks can lose it.
fn busiest_design() -> Tables {
  timers = List.filled_by(4, i => "* | ring t{i} | {"set t{i} 1, ".repeat(7)} set t{i} 1 |")
    + ["idle | start | set t0 1, set t1 1, set t2 1, set t3 1 | s0"]
  sender = bursts(n => if n < 24 { "send box with {n % 8 + 1}" } else { "send pad" })
  receiver = bursts(_ => "send pad") + ["* | get box | deliver |"]
  Tables { sender: filled_up(timers + sender), receiver: filled_up(timers + receiver) }
}

// Returns rows that send 100 notes, four in each tick.
fn bursts(send: fn(Int) -> Text) -> List<Text> {
  List.filled_by(25, step => {
    sends = List.filled_by(4, i => send(step * 4 + i)).join(", ")
    "s{step} | ring t0 | set t0 1, {sends} | s{step + 1}"
  })
}

// Adds rows that do nothing until there are 100, and pads each to 200 bytes.
fn filled_up(rows: [Text]) -> List<Text> {
  spare = List.filled_by(100 - rows.size, i => "s{i % 31} | get n{i / 31} | |")
  (rows + spare).map(row => row.pad_end(200))
}

fn check_duplicate(api: web.Client, challenge: Str, tricks: List<Text>) {
  body = json.object().put("tricks", tricks).finish()
  request = web.Request { method: "POST", body: :json(body) }
  :response(reply) =
    api.send("/challenges/{challenge}/attacks", request) else panic("no reply came")
  if reply.status != 409 or json.decode<Refusal>(reply.body).error != "duplicate" {
    panic("a copy wasn't refused as a duplicate")
  }
}

fn wait_for_ranking(api: web.Client, challenge: Str) -> Standing {
  for _ in 0..1_000 {
    ranking = api.get_json<Ranking>("/challenges/{challenge}/ranking")
    if ranking.attacks >= most_attacks { return ranking.designs[0] }
    _ = tasks.sleep(100ms)
  }

  panic("no night played all of the attacks")
}

fn main() {
  var server = start(night_every: "2s")
  api = join("ann")
  challenge = api.post_json<Created>("/challenges", largest_challenge).id

  tables = json.encode(busiest_design())
  calm = api.post_json<Trace>("/challenges/{challenge}/practice", tables)
  if calm.failure is not none { panic("the design fails with no mischief") }
  designer = api.post_json<Entered>("/challenges/{challenge}/designs", tables).designer_id

  for i in 0..most_attacks {
    tricks = List.filled_by(3, round => "lose sender {1 + i % 8 + round * 8}")
      + List.filled_by(5, n => "repeat receiver {1 + (i + n) % 100} after 20")
    body = json.object().put("tricks", tricks).finish()
    _ = api.post_json<Created>("/challenges/{challenge}/attacks", body)
    check_duplicate(api, challenge, tricks.reversed())
  }

  _ = exec.stop(server, :kill, 0s)
  server = start(night_every: "2s")
  standing = wait_for_ranking(api, challenge)
  if standing.tricks_to_break != 3 or standing.failures < most_attacks or standing.notes != 200 {
    panic("the standing is wrong: {json.encode(standing)}")
  }

  // Each failure on a page is played again before it's sent.
  page = api.get_json<Failures>("/challenges/{challenge}/designs/{designer}/1/failures?limit=200")
  if page.items.size != 200 { panic("the page of failures is short") }
  trace = api.get_json<Trace>("/challenges/{challenge}/designs/{designer}/1/failures/1")
  if trace.failure is none { panic("the trace has no failure") }

  // On Windows, :term is a kill.
  stopped = exec.stop(server, :term, 10s)
  if stopped is not :exited(0) and Process.system() is not :windows {
    panic("the server didn't stop cleanly")
  }
}

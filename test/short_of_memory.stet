// Fills the built server until it only just refuses designs and attacks. The store would still save
// a small night then, which no scene can show, since a scene's memory is either ample or full.
import exec
import json { Json }
import tasks
import web
import ./built_server { join, start, Tables }

data Challenge is Json { id: Text, nights_played: Int, next_night: Moment? }

const long_rows: List<Text> = List.filled_by(100, i => "s{i / 4} | get n{i % 4} | |".pad_end(200))

// Returns false if the server has no room for it.
fn submit(api: web.Client, path: Url, body: Text) -> Bool {
  status = api.send(path, web.Request { method: "POST", body: :json(body) }).status()
  if status is not some(201 | 507) { panic("a submission got {status else 0}") }
  status == 201
}

fn main() {
  var server = start(night_every: "1s", memory: "128M")
  members = List.filled_by(40, i => join("member {i}"))
  bob = join("bob")
  small = bob.post_json<Challenge>("/challenges", `{"title":"Small"}`).id
  large = bob.post_json<Challenge>("/challenges", `{"title":"Large","terms":{"states":32}}`).id

  // The memory in use wavers, so this goes on until every design has been refused for a while.
  tables = json.encode(Tables { sender: long_rows, receiver: long_rows })
  var entered = 0, seen = List<Challenge>()
  while seen.size < 60 {
    if submit(members[entered % members.size], "/challenges/{large}/designs", tables) {
      entered += 1
      seen.clear()
    } else {
      seen.push(bob.get_json<Challenge>("/challenges/{small}"))
      _ = tasks.sleep(100ms)
    }
  }

  // A night that had already begun may have finished at first.
  (first, last) = (seen[20], seen[59])
  if last.nights_played != first.nights_played { panic("nights went on while nobody could enter") }
  if last.next_night is none or last.next_night == first.next_night { panic("none was skipped") }
  if bob.send("/healthz", web.Request {}).status() != 200 { panic("the server isn't healthy") }

  _ = exec.stop(server, :kill, 0s)
  server = start(night_every: "1s", memory: "1G")
  if not submit(bob, "/challenges/{small}/attacks", `{"tricks":[]}`) {
    panic("there's still no room")
  }

  for _ in 0..600 {
    if bob.get_json<Challenge>("/challenges/{small}").nights_played > last.nights_played {
      _ = exec.stop(server, :kill, 0s)
      return
    }

    _ = tasks.sleep(100ms)
  }

  panic("nights didn't go on once there was room")
}

// Has the built server examine two designs that have too many schedules to try, and kills it
// partway. Meanwhile another challenge's nights have to go on.
import exec
import json { Json }
import tasks
import web
import ./built_server { join, start, Tables }

data Challenge is Json { id: Text, status: Text, nights_played: Int }
data Entered is Json { version: Int }
data Standing is Json { tricks_to_break: Int?, safe_up_to: Int? }
data Ranking is Json { final: Bool, designs: List<Standing> }

const flood_challenge = `{"title":"A flood","terms":{"goal":"at_least_once","parcels":1,`
  + `"deadline":12,"budget":8,"max_delay":20,"postage":100}}`

// Its 91 notes allow 3,731 tricks, and about seven million pairs.
fn flood() -> Tables {
  actions = "{"send box with 1, ".repeat(7)} set t 1"
  Tables {
    sender: ["idle | start | {actions} |", "idle | ring t | {actions} |"],
    receiver: ["idle | get box | deliver |"],
  }
}

fn wait_until(api: web.Client, id: Str, is_ready: fn(Challenge) -> Bool) {
  for _ in 0..3_000 {
    if is_ready(api.get_json<Challenge>("/challenges/{id}")) { return }
    _ = tasks.sleep(100ms)
  }

  panic("the challenge is stuck")
}

fn main() {
  var server = start(night_every: "1s")
  (ann, cyd) = (join("ann"), join("cyd"))
  other = ann.post_json<Challenge>("/challenges", `{"title":"Another"}`).id
  id = ann.post_json<Challenge>("/challenges", flood_challenge).id
  _ = ann.post_json<Entered>("/challenges/{id}/designs", json.encode(flood()))
  _ = cyd.post_json<Entered>("/challenges/{id}/designs", json.encode(flood()))

  // One night may be under way, and more may begin before the request arrives.
  last_night = ann.get_json<Challenge>("/challenges/{id}").nights_played + 5
  _ = ann.post_json<Challenge>(
    "/challenges/{id}/close",
    json.object().put("last_night", last_night).finish(),
  )
  wait_until(ann, id, it => it.status != "open")

  attack = web.Request { method: "POST", body: :json(`{"tricks":["lose sender 1"]}`) }
  if cyd.send("/challenges/{id}/attacks", attack).status() != 409 { panic("an attack was taken") }

  nights = ann.get_json<Challenge>("/challenges/{other}").nights_played
  wait_until(ann, other, it => it.nights_played >= nights + 2)
  if ann.get_json<Challenge>("/challenges/{id}").status != "judging" {
    panic("the other challenge's nights waited for the examination")
  }

  _ = exec.stop(server, :kill, 0s)
  server = start(night_every: "1s")
  wait_until(ann, id, it => it.status == "closed")
  ranking = ann.get_json<Ranking>("/challenges/{id}/ranking")
  unbroken = Standing { tricks_to_break: none, safe_up_to: 1 }
  if ranking != (Ranking { final: true, designs: [unbroken, unbroken] }) {
    panic("the ranking is wrong: {json.encode(ranking)}")
  }

  _ = exec.stop(server, :kill, 0s)
}

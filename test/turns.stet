// Has the built server examine one member's small challenge beside 20 of another's that take
// minutes each. A scene's work takes no time, so only this shows how long the first has to wait.
import exec
import json { Json }
import tasks
import web
import ./built_server { join, start, Tables }

data Challenge is Json { id: Text, status: Text }
data Entered is Json { version: Int }
data Standing is Json { tricks_to_break: Int?, safe_up_to: Int? }
data Ranking is Json { designs: List<Standing> }

const slow_challenge = `{"title":"Slow","last_night":1,"terms":{"goal":"at_least_once","parcels":1,`
  + `"deadline":300,"budget":8,"max_delay":20,"postage":100,"timers":4}}`

const ticking: List<Text> = [
  "idle | ring a | set a 1 |",
  "idle | ring b | set b 1 |",
  "idle | ring c | set c 1 |",
]

const slow_design = Tables {
  sender: ticking + [
    "idle | start | set a 1, set b 1, set c 1, set d 1 |",
    "idle | ring d | send box with 1, set d 4 |",
  ],
  receiver: ticking + ["idle | start | set a 1, set b 1, set c 1 |", "idle | get box | deliver |"],
}

const small_challenge = `{"title":"Small","last_night":1,"terms":{"parcels":1}}`

const small_design = Tables {
  sender: ["idle | start | send a with 1{", send a with 1".repeat(5)} |"],
  receiver: ["idle | get a | deliver | one"],
}

fn set_and_enter(api: web.Client, challenge: Str, design: Tables) -> Text {
  id = api.post_json<Challenge>("/challenges", challenge).id
  _ = api.post_json<Entered>("/challenges/{id}/designs", json.encode(design))
  id
}

fn status(api: web.Client, id: Str) -> Text { api.get_json<Challenge>("/challenges/{id}").status }

fn main() {
  // No night comes until everything has been entered.
  var server = start(night_every: "87600h")
  (ann, bob) = (join("ann"), join("bob"))
  bobs = List.filled_by(20, _ => set_and_enter(bob, slow_challenge, slow_design))
  anns = set_and_enter(ann, small_challenge, small_design)
  _ = exec.stop(server, :kill, 0s)
  server = start(night_every: "1s")

  // Alone, it takes a tenth of a second. Taking turns with each of Bob's took about a minute.
  give_up_at = Clock.monotonic() + 15s
  while status(ann, anns) != "closed" {
    if Clock.monotonic() > give_up_at { panic("Ann's challenge waited for each of Bob's") }
    _ = tasks.sleep(100ms)
  }

  ranking = ann.get_json<Ranking>("/challenges/{anns}/ranking")
  if ranking.designs != [Standing { tricks_to_break: none, safe_up_to: 3 }] {
    panic("the ranking is wrong: {json.encode(ranking)}")
  }

  for id in bobs {
    if status(bob, id) != "judging" { panic("Bob's challenges weren't slow") }
  }

  _ = exec.stop(server, :kill, 0s)
}

// The steps that the scenes share, in the order of a contest. A `challenge` is its path.
import json
import time
import server/scenarios {
  anonymous, as_user, move_clock, Reply, set_disk_fault, TestClient, wait, wait_for,
}
import ../samples { hopeful }
import ../tables { Written }

pub fn password_of(name: Str) -> Text { "the password of {name}" }

pub fn join(name: Str, code: Str? = none) -> Reply {
  var body = json.object().put("name", name).put("password", password_of(name))
  if code is some(text) { body = body.put("code", text) }
  anonymous().post("/join", body.finish())
}

// Returns a new member, who's signed in.
pub fn sign_up(name: Str) -> TestClient { as_user(name).with_login(join(name)) }

pub fn log_in(name: Str) -> Reply {
  body = json.object().put("name", name).put("password", password_of(name))
  anonymous().post("/login", body.finish())
}

// Sets a challenge, and returns its path.
pub fn set_challenge(setter: TestClient, terms: Str = "\{}", last_night: Int? = none) -> Text {
  ending = if last_night is some(night) { `,"last_night":` + "{night}" } else { "" }
  reply = setter.post("/challenges", `{"title":"Three parcels","terms":` + terms + ending + "}")
  "/challenges/{reply.text_at("id")}"
}

pub fn close(member: TestClient, challenge: Str, last_night: Str) -> Reply {
  member.post("{challenge}/close", `{"last_night":` + last_night + "}")
}

pub fn practice(member: TestClient, challenge: Str, written: Written, tricks: List<Text>) -> Reply {
  body = json.object().put("sender", written.sender).put("receiver", written.receiver)
  member.post("{challenge}/practice", body.put("tricks", tricks).finish())
}

pub fn submit(designer: TestClient, challenge: Str, written: Written) -> Reply {
  designer.post("{challenge}/designs", json.encode(written))
}

// Submits a design, and returns the path of that version.
pub fn enter(designer: TestClient, challenge: Str, written: Written) -> Text {
  reply = submit(designer, challenge, written)
  "{challenge}/designs/{reply.text_at("designer_id")}/{reply.int_at("version")}"
}

pub fn attack(opponent: TestClient, challenge: Str, tricks: List<Text>) -> Reply {
  opponent.post("{challenge}/attacks", json.object().put("tricks", tricks).finish())
}

// Entry 0 is a design, and entry 1 is an attack that beats it. The house finds "lose sender 1", so
// this one is never a duplicate.
pub fn send_entry(member: TestClient, challenge: Str, i: Int) -> Reply {
  keyed = member.with_header("idempotency-key", "key-{i}")
  if i == 0 {
    submit(keyed, challenge, hopeful)
  } else {
    attack(keyed, challenge, ["lose sender 2"])
  }
}

pub fn is_refused_as_closed(reply: Reply) -> Bool {
  reply.status() == 409 and reply.text_at("error") == "closed"
}

// This moves the date and doesn't wait. A simulation only tries all of its faults if its runs are
// cheap, and waiting for hours isn't.
pub fn skip_to_just_before_the_night(member: TestClient, challenge: Str, by: Duration = 100ms) {
  next = time.parse(member.get(challenge).text_at("next_night")) else panic("it's a time")
  move_clock(next - Clock.now() - by)
}

// The server gets time to notice the new date, so that the next step races with the night's start.
pub fn wait_until_the_night_is_due(member: TestClient, challenge: Str) {
  skip_to_just_before_the_night(member, challenge, by: 2s)
  wait(2s)
}

pub fn wait_for_night(member: TestClient, challenge: Str, number: Int) {
  wait_for(1h, () => member.get(challenge).int_at("nights_played") >= number)
  wait(5s)  // A night that was going to be played twice would have begun again by now.
  expect member.get(challenge).int_at("nights_played") == number
}

pub fn play_night(member: TestClient, challenge: Str, number: Int) {
  skip_to_just_before_the_night(member, challenge)
  wait_for_night(member, challenge, number)
}

// Returns once the night has begun. A slow disk draws it out, until the test mends that.
pub fn begin_a_slow_night(member: TestClient, challenge: Str) {
  skip_to_just_before_the_night(member, challenge)
  set_disk_fault(:slow(1s))
  wait_for(1m, () => member.get(challenge).json_at("next_night") == "null")
}

// Returns the ranked designs, best first, each as in "ann v1 breaks at 2". One whose `safe_up_to`
// isn't null goes on, as in "ann v1 breaks at 2, safe to 1".
pub fn ranked(member: TestClient, challenge: Str) -> List<Text> {
  reply = member.get("{challenge}/ranking")
  List.filled_by(reply.int_at("designs.size"), i => {
    (name, version) = (reply.text_at("designs.{i}.designer"), reply.int_at("designs.{i}.version"))
    standing = "{name} v{version} breaks at {reply.json_at("designs.{i}.tricks_to_break")}"
    safe = reply.json_at("designs.{i}.safe_up_to")
    if safe == "null" { standing } else { "{standing}, safe to {safe}" }
  })
}

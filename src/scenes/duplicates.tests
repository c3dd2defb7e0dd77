// Which attacks are refused as copies of an earlier one.
import json
import random
import tasks
import server/http
import server/members
import server/private_rows
import server/saved_state
import server/scenarios { kill, Reply, start, TestClient, wait }
import server/verbs { Verbs }
import ../main { with_server }
import ../samples { alternating_bit, hopeful, schedule_of }
import ../state { author, database, Sealed }
import ./steps {
  attack, enter, is_refused_as_closed, play_night, set_challenge, sign_up, submit, wait_for_night,
  wait_until_the_night_is_due,
}

const pair: List<Text> = ["lose sender 1", "delay receiver 2 by 3"]
const swapped = pair.reversed()

fn is_duplicate(reply: Reply) -> Bool {
  reply.status() == 409 and reply.text_at("error") == "duplicate"
}

fn is_duplicate_of(reply: Reply, number: Int) -> Bool {
  is_duplicate(reply) and reply.text_at("message").ends_with("attack {number}")
}

test "an open attack can't be made again in its challenge, by anyone or in any order"
    with scenarios {
  with_server(() => {
    (bob, cyd) = (sign_up("bob"), sign_up("cyd"))
    (challenge, other) = (set_challenge(bob), set_challenge(bob))
    _ = attack(bob, challenge, pair)
    play_night(bob, challenge, 1)
    start([])

    rows = scenarios.stored_rows()
    expect is_duplicate_of(attack(bob, challenge, pair), 1)
    expect is_duplicate_of(attack(cyd, challenge, swapped), 1)
    expect scenarios.stored_rows() == rows
    expect attack(cyd, other, pair).status() == 201
  })
}

test "a member can't repeat their own sealed attack, in any order" with scenarios {
  with_server(() => {
    bob = sign_up("bob")
    challenge = set_challenge(bob)
    expect attack(bob, challenge, pair).status() == 201

    rows = scenarios.stored_rows()
    expect is_duplicate(attack(bob, challenge, pair))
    expect is_duplicate(attack(bob.with_header("idempotency-key", "key"), challenge, swapped))
    expect scenarios.stored_rows() == rows
    expect bob.get("{challenge}/attacks/sealed").int_at("items.size") == 1
    expect attack(bob, set_challenge(bob), pair).status() == 201

    play_night(bob, challenge, 1)
    expect bob.get("{challenge}/attacks").int_at("items.size") == 1
  })
}

test "a part of an attack is new, and so is one with the same effect" with scenarios {
  is_open = each(false, true)
  with_server(() => {
    (bob, cyd) = (sign_up("bob"), sign_up("cyd"))
    challenge = set_challenge(bob)
    _ = attack(bob, challenge, pair)
    if is_open { play_night(bob, challenge, 1) }

    sender = if is_open { cyd } else { bob }
    others: List<List<Text>> = [
      ["lose sender 1"],
      ["lose sender 1", "delay receiver 2 by 4"],
      pair + ["lose sender 1"],
      pair + ["delay receiver 2 by 3"],
      [],
    ]

    for tricks in others { expect attack(sender, challenge, tricks).status() == 201 }
    expect is_duplicate(attack(sender, challenge, []))
    expect is_duplicate(attack(sender, challenge, ["lose  sender 01"]))
  })
}

test "a right guess at another member's sealed attack is taken, and both are opened"
    with scenarios {
  with_server(() => {
    (bob, cyd) = (sign_up("bob"), sign_up("cyd"))
    challenge = set_challenge(bob)
    _ = attack(bob, challenge, pair)
    expect attack(cyd, challenge, pair).status() == 201

    play_night(bob, challenge, 1)
    open = bob.get("{challenge}/attacks")
    expect open.text_at("items.0.opponent") == "bob" and open.text_at("items.1.opponent") == "cyd"
    expect is_duplicate_of(attack(cyd, challenge, pair), 1)
  })
}

test "a repeat with its key gets the first reply, and with another key is a duplicate"
    with scenarios {
  with_server(() => {
    bob = sign_up("bob")
    challenge = set_challenge(bob)
    keyed = bob.with_header("idempotency-key", "first")
    (first, repeated) = (attack(keyed, challenge, pair), attack(keyed, challenge, pair))
    expect first.status() == 201 and repeated.status() == 201
    expect repeated.text_at("id") == first.text_at("id")
    expect is_duplicate(attack(bob.with_header("idempotency-key", "second"), challenge, pair))
  })
}

test "of two copies that a member sends at once, one is kept" with scenarios {
  with_server(() => {
    bob = sign_up("bob")
    challenge = set_challenge(bob)
    replies = simulate(only: [], () => tasks.map_index(2, _ => attack(bob, challenge, pair)))
    expect replies.count(it => it.status() == 201) == 1 and replies.any(it => is_duplicate(it))
    expect bob.get("{challenge}/attacks/sealed").int_at("items.size") == 1
  })
}

test "a copy costs none of a member's 200 attacks, and is refused before the quota" with scenarios {
  are_open = each(false, true)
  with_server(() => {
    bob = sign_up("bob")
    challenge = set_challenge(bob)
    different: List<List<Text>> =
      List.filled_by(201, i => ["delay sender {1 + i / 6} by {1 + i % 6}"])
    for tricks in different[..199] { expect attack(bob, challenge, tricks).status() == 201 }
    if are_open { play_night(bob, challenge, 1) }

    expect is_duplicate(attack(bob, challenge, different[0]))
    expect attack(bob, challenge, different[199]).status() == 201
    expect is_duplicate(attack(bob, challenge, different[0]))
    refusal = attack(bob, challenge, different[200])
    expect refusal.status() == 409 and not is_duplicate(refusal)
    expect refusal.text_at("message") == "You can make at most 200 attacks in one challenge."
  })
}

test "an attack that the house has found can't be made again" with scenarios {
  with_server(() => {
    (ann, bob) = (sign_up("ann"), sign_up("bob"))
    challenge = set_challenge(ann)
    _ = submit(ann, challenge, alternating_bit)
    play_night(ann, challenge, 1)
    expect is_duplicate_of(attack(bob, challenge, ["repeat sender 1 after 3"]), 1)

    play_night(ann, challenge, 2)
    expect ann.get("{challenge}/ranking").int_at("designs.0.failures") == 1
  })
}

test "an attack that's sent just as the house finds it is only refused if the house came first"
    with scenarios {
  set_time_limit(2m)
  with_server(() => {
    ann = sign_up("ann")
    challenge = set_challenge(ann, `{"budget":1}`)
    _ = submit(ann, challenge, hopeful)
    wait_until_the_night_is_due(ann, challenge)
    reply = simulate(only: [], () => attack(ann, challenge, ["lose sender 1"]))

    wait_for_night(ann, challenge, 1)
    sealed = ann.get("{challenge}/attacks/sealed").int_at("items.size")
    is_the_houses = ann.get("{challenge}/attacks").json_at("items.0.opponent") == "null"
    if reply.status() == 201 {
      expect sealed == if is_the_houses { 1 } else { 0 }
    } else {
      expect is_duplicate_of(reply, 1) and is_the_houses and sealed == 0
    }

    expect ann.get("{challenge}/ranking").int_at("designs.0.failures") == 1
  })
}

test "a challenge that has closed says so, even of a copy" with scenarios {
  with_server(() => {
    bob = sign_up("bob")
    challenge = set_challenge(bob, last_night: 1)
    expect attack(bob, challenge, pair).status() == 201
    play_night(bob, challenge, 1)
    expect is_refused_as_closed(attack(bob, challenge, pair))
  })
}

// This server seals the tricks in `pair` without looking for a copy, as builds did before copies
// were refused.
fn take_copies(_program: Str) -> u8 {
  {
    with saved_state.Store = database.open() {
      http.serve(
        "127.0.0.1",
        scenarios.port,
        http.Config {},
        request => members.identify_caller(request, database.members()),
        http.coded_errors,
        router => router.write("POST /challenges/:challenge/attacks", seal_pair),
        store: database.upkeep(),
      )
    }
  } catch _ {
    return 1
  }

  0
}

fn seal_pair(caller: http.SignedIn<Text>, request: http.Request, challenge: Str) -> http.Response {
  database.write(request, caller, (state, tx) => {
    sealed = Sealed { opponent: author(tx).name, tricks: schedule_of(pair) }
    state.sealed.insert((challenge, tx.new_id()), private_rows.Private(tx.user_id, sealed))
    http.empty(204)
  })
}

fn seal_pair_twice(member: TestClient, challenge: Str) {
  kill()
  older_build = scenarios.start_command("", program: "take_copies")
  wait(1s)
  for _ in 0..2 { expect attack(member, challenge, pair).status() == 204 }
  older_build.signal(:kill)
  start([])
}

test "copies that an earlier release saved stay, and are opened and played" with scenarios {
  scenarios.run(main.main, other_programs: take_copies, () => {
    (bob, cyd) = (sign_up("bob"), sign_up("cyd"))
    challenge = set_challenge(bob)
    seal_pair_twice(bob, challenge)
    play_night(bob, challenge, 1)
    seal_pair_twice(bob, challenge)
    expect is_duplicate_of(attack(cyd, challenge, pair), 1)
    expect is_duplicate_of(attack(bob, challenge, pair), 1)

    design = enter(cyd, challenge, hopeful)
    play_night(bob, challenge, 2)
    (open, failures) = (bob.get("{challenge}/attacks"), bob.get("{design}/failures"))
    for i in 0..4 {
      expect open.text_at("items.{i}.opponent") == "bob"
      expect open.json_at("items.{i}.tricks") == json.encode(pair)
      expect failures.int_at("items.{i}.attack") == i + 1
    }
  })
}

// The model knows an attack by how often it has each of a few tricks, which are much alike.
test "an attack is refused just if it's open, or its sender has it sealed" (seed: u32)
    with scenarios {
  set_time_limit(2m)
  with_server(() => {
    phrases = ["lose sender 1", "lose sender 11", "delay sender 1 by 1", "repeat sender 1 after 1"]
    players = [sign_up("bob"), sign_up("cyd")]
    challenges = List.filled_by(2, _ => set_challenge(players[0]))
    var rng = random.new(Int(seed)), open = [List<[Int; 4]>(), List<[Int; 4]>()]
    for night in 1..=3 {
      var sealed = List<(Int, Int, [Int; 4])>()
      for _ in 0..25 {
        (challenge, player) = (rng.below(2), rng.below(2))
        picks = List.filled_by(rng.below(4), _ => rng.below(4))
        var counts = [0; 4]
        for pick in picks { counts[pick] += 1 }

        reply = attack(players[player], challenges[challenge], picks.map(pick => "{phrases[pick]}"))
        if open[challenge].find(counts) is some(index) {
          expect is_duplicate_of(reply, index + 1)
        } else if sealed.has((challenge, player, counts)) {
          expect is_duplicate(reply)
        } else {
          expect reply.status() == 201
          sealed.push((challenge, player, counts))
        }
      }

      play_night(players[0], challenges[0], night)
      for (challenge, _, counts) in sealed { open[challenge].push(counts) }
    }
  })
}

// What a night plays, and the failures and rankings that it publishes.
import tasks
import server/scenarios { day, set_disk_fault, wait }
import ../main { with_server }
import ../samples { alternating_bit, hopeful, rounds, sleepy }
import ../tables { Written }
import ./steps {
  attack, begin_a_slow_night, enter, play_night, practice, ranked, send_entry, set_challenge,
  sign_up, submit, wait_for_night, wait_until_the_night_is_due,
}

test "before its first night, a challenge's ranking is empty" with scenarios {
  with_server(() => {
    ann = sign_up("ann")
    challenge = set_challenge(ann)
    expect submit(ann, challenge, hopeful).status() == 201

    ranking = ann.get("{challenge}/ranking")
    expect ranking.int_at("night") == 0 and ranking.json_at("final") == "false"
    expect ranking.json_at("published_at") == "null" and ranking.int_at("attacks") == 0
    expect ranking.json_at("designs") == "[]" and ranking.json_at("opponents") == "[]"
  })
}

test "a night publishes a shortened trace of each failure" with scenarios {
  with_server(() => {
    (ann, bob) = (sign_up("ann"), sign_up("bob"))
    challenge = set_challenge(ann)
    design = enter(ann, challenge, alternating_bit)
    _ = attack(bob, challenge, ["lose sender 1"])
    _ = attack(bob, challenge, ["lose sender 1", "repeat sender 2 after 3", "lose receiver 9"])
    expect bob.get("{design}/failures").int_at("items.size") == 0

    wait(day)
    failures = bob.get("{design}/failures")
    expect failures.int_at("items.size") == 2
    expect failures.int_at("items.0.attack") == 2 and failures.text_at("items.0.opponent") == "bob"
    expect failures.int_at("items.1.attack") == 3 and failures.json_at("items.1.opponent") == "null"
    expect bob.get("{design}/failures/1").status() == 404

    trace = bob.get("{design}/failures/2")
    expect trace.text_at("failure") == "parcel 1 was delivered twice"
    expect trace.json_at("tricks") == `["repeat sender 1 after 3"]`
    replay = practice(bob, challenge, alternating_bit, [trace.text_at("tricks.0")])
    expect replay.json_at("events") == trace.json_at("events")
    expect replay.text_at("failure") == trace.text_at("failure")
  })
}

test "a tie goes to the earlier last delivery, whichever began first" with scenarios {
  with_server(() => {
    (cyd, dee) = (sign_up("cyd"), sign_up("dee"))
    challenge = set_challenge(cyd, `{"goal":"at_least_once","parcels":2,"budget":0}`)
    _ = submit(cyd, challenge, Written {
      ..hopeful,
      sender: ["idle | start | send box with 1, set t 5 |", "idle | ring t | send box with 2 |"],
    })

    _ = submit(dee, challenge, Written {
      ..hopeful,
      sender: ["idle | start | set t 2 |", "idle | ring t | send box with 1, send box with 2 |"],
    })

    wait(day)
    expect ranked(cyd, challenge) == ["dee v1 breaks at null", "cyd v1 breaks at null"]
    ranking = cyd.get("{challenge}/ranking")
    expect ranking.int_at("designs.0.ticks") == 3 and ranking.int_at("designs.1.ticks") == 6
  })
}

test "opponents with the same points share a place" with scenarios {
  with_server(() => {
    (ann, bob, cyd, dee) = (sign_up("ann"), sign_up("bob"), sign_up("cyd"), sign_up("dee"))
    challenge = set_challenge(ann, `{"goal":"at_least_once","parcels":1,"budget":8}`)
    _ = submit(ann, challenge, Written { ..hopeful, sender: sleepy(2).sender })
    _ = submit(dee, challenge, Written { ..hopeful, sender: sleepy(3).sender })
    _ = attack(bob, challenge, ["lose sender 1", "lose sender 2"])
    _ = attack(cyd, challenge, ["lose sender 1", "lose sender 2", "lose sender 3"])
    wait(day)
    expect ann.get("{challenge}/ranking").json_at("opponents")
      == `[{"place":1,"opponent":"bob","points":1},{"place":1,"opponent":"cyd","points":1}]`
  })
}

// The house is very unlikely to find these four tricks against four rounds.
const deep_attack: List<Text> = [
  "lose sender 3", "lose sender 6", "lose sender 9", "lose sender 12",
]

test "a revision rises only after a night, and only as far as the old attacks let it"
    with scenarios {
  with_server(() => {
    (ann, bob, cyd) = (sign_up("ann"), sign_up("bob"), sign_up("cyd"))
    challenge = set_challenge(ann, `{"budget":4}`)
    _ = submit(ann, challenge, hopeful)
    _ = submit(bob, challenge, rounds(4))
    _ = attack(cyd, challenge, deep_attack)
    expect ranked(cyd, challenge) == []

    wait(day)
    first_night: List<Text> = ["bob v1 breaks at 4", "ann v1 breaks at 1"]
    expect ranked(cyd, challenge) == first_night
    expect cyd.get("{challenge}/ranking").json_at("opponents")
      == `[{"place":1,"opponent":"cyd","points":2}]`

    // Ann copies Bob. Nobody attacks again, but Cyd's attack is still there.
    copied = enter(ann, challenge, rounds(4))
    expect ranked(cyd, challenge) == first_night
    wait(day)
    expect ranked(cyd, challenge) == ["bob v1 breaks at 4", "ann v2 breaks at 4"]
    expect cyd.get("{copied}/failures/1").text_at("opponent") == "cyd"

    _ = submit(ann, challenge, rounds(5))
    wait(day)
    expect ranked(cyd, challenge) == ["ann v3 breaks at null", "bob v1 breaks at 4"]
    expect cyd.get("{challenge}/ranking").int_at("night") == 3
  })
}

test "what's sent while a night is being played waits for the next one" with scenarios {
  set_time_limit(2m)
  with_server(() => {
    (ann, bob, cyd) = (sign_up("ann"), sign_up("bob"), sign_up("cyd"))
    challenge = set_challenge(ann, `{"budget":1}`)
    _ = submit(ann, challenge, hopeful)
    _ = submit(bob, challenge, alternating_bit)
    begin_a_slow_night(ann, challenge)
    _ = simulate(
      only: [],
      () => tasks.all(
        () => submit(ann, challenge, rounds(2)),
        () => submit(cyd, challenge, rounds(3)),
        () => attack(bob, challenge, ["lose sender 2"]),
      ),
    )

    expect ann.get(challenge).int_at("nights_played") == 0
    set_disk_fault(:ok)
    wait_for_night(ann, challenge, 1)
    expect ranked(ann, challenge) == ["ann v1 breaks at 1", "bob v1 breaks at 1"]
    expect bob.get("{challenge}/attacks/sealed").int_at("items.size") == 1

    play_night(ann, challenge, 2)
    expect ranked(ann, challenge)
      == ["ann v2 breaks at null", "cyd v1 breaks at null", "bob v1 breaks at 1"]
    expect bob.get("{challenge}/attacks/sealed").int_at("items.size") == 0
  })
}

// This is shorter than the test above, so more orders of its tasks are tried.
test "what's sent just as a night begins is played in it, or else waits whole for the next"
    with scenarios {
  set_time_limit(2m)
  with_server(() => {
    ann = sign_up("ann")
    challenge = set_challenge(ann, `{"budget":1}`)
    _ = submit(ann, challenge, hopeful)
    wait_until_the_night_is_due(ann, challenge)
    replies = simulate(only: [], () => tasks.map_index(2, i => send_entry(ann, challenge, i)))
    expect replies.all(reply => reply.status() == 201)

    wait_for_night(ann, challenge, 1)
    is_sealed = ann.get("{challenge}/attacks/sealed").int_at("items.size") == 1
    first = ann.get("{challenge}/attacks").json_at("items.0.opponent")
    expect first == if is_sealed { "null" } else { `"ann"` }
    expect ann.get("{challenge}/ranking").int_at("designs.0.failures")
      == if is_sealed { 1 } else { 2 }
  })
}

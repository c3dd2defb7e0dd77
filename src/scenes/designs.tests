// Practicing, and entering and revising designs.
import json
import tasks
import server/scenarios { day, wait }
import ../main { with_server }
import ../samples { alternating_bit, hopeful, largest, plain }
import ../tables { Written }
import ./steps { attack, practice, ranked, set_challenge, sign_up, submit }

test "practice plays a game at once" with scenarios {
  with_server(() => {
    ann = sign_up("ann")
    challenge = set_challenge(ann)
    expect practice(ann, challenge, hopeful, []).json_at("failure") == "null"

    lost = practice(ann, challenge, hopeful, ["lose sender 3"])
    expect lost.text_at("failure") == "parcel 3 wasn't delivered by the deadline"
    expect lost.text_at("tricks.0") == "lose sender 3"
    expect lost.text_at("events.3") == "tick 0: sender sends #3 box with 3 (LOST)"
    expect practice(ann, "/challenges/nothing", hopeful, []).status() == 404
  })
}

test "practice says which row or trick is wrong" with scenarios {
  with_server(() => {
    ann = sign_up("ann")
    challenge = set_challenge(ann)
    bad_row = practice(ann, challenge, Written { ..hopeful, receiver: ["idle | wait | |"] }, [])
    expect bad_row.status() == 400 and bad_row.text_at("field") == "receiver[0]"
    expect bad_row.contains("a cue is start, get NOTE or ring TIMER")

    expect practice(ann, challenge, hopeful, ["eat sender 1"]).text_at("field") == "tricks[0]"
    too_late = practice(ann, challenge, hopeful, ["delay sender 1 by 7"])
    expect too_late.status() == 400 and too_late.text_at("error") == "over_budget"
  })
}

test "a second design is a revision, and anyone in the group can read either" with scenarios {
  with_server(() => {
    (ann, bob) = (sign_up("ann"), sign_up("bob"))
    challenge = set_challenge(bob)
    id = submit(ann, challenge, hopeful).text_at("designer_id")
    expect submit(ann, challenge, alternating_bit).int_at("version") == 2

    designs = bob.get("{challenge}/designs")
    expect designs.int_at("items.size") == 1 and designs.text_at("items.0.designer") == "ann"
    expect designs.json_at("items.0.sender") == json.encode(alternating_bit.sender)
    expect bob.get("{challenge}/designs/{id}/1").json_at("sender") == json.encode(hopeful.sender)
    expect bob.get("{challenge}/designs/{id}/3").status() == 404
  })
}

test "a design has to fit its challenge" with scenarios {
  with_server(() => {
    ann = sign_up("ann")
    challenge = set_challenge(ann, `{"note_types":3}`)
    expect submit(ann, challenge, alternating_bit).text_at("field") == "sender[4]"
    expect ann.get("{challenge}/designs").int_at("items.size") == 0
    expect submit(ann, "/challenges/nothing", hopeful).status() == 404
  })
}

test "revisions that are sent at once get different numbers" with scenarios {
  with_server(() => {
    ann = sign_up("ann")
    challenge = set_challenge(ann)
    replies = simulate(only: [], () => tasks.map_index(3, _ => submit(ann, challenge, hopeful)))
    expect replies.map(reply => reply.int_at("version")).sorted() == [1, 2, 3]
  })
}

test "one member can't fill the server with versions, by spreading them over challenges"
    with scenarios {
  with_server(() => {
    (ann, bob) = (sign_up("ann"), sign_up("bob"))
    (first, second) = (set_challenge(ann, `{"states":32}`), set_challenge(bob, `{"states":32}`))

    // The largest design still has room for all of its versions.
    for _ in 0..100 { expect submit(ann, first, largest).status() == 201 }
    for _ in 0..25 { expect submit(ann, second, largest).status() == 201 }
    expect submit(ann, second, largest).status() == 409

    expect submit(bob, second, largest).status() == 201
    expect attack(ann, second, ["lose sender 1"]).status() == 201
    wait(day)
    expect ranked(ann, second) == ["ann v25 breaks at 0", "bob v1 breaks at 0"]
  })
}

test "an idempotency key lasts a day" with scenarios {
  with_server(() => {
    bob = sign_up("bob")
    challenge = set_challenge(bob)
    keyed = bob.with_header("idempotency-key", "key")
    first = submit(keyed, challenge, plain)
    expect first.int_at("version") == 1

    wait(23h)
    expect submit(keyed, challenge, plain).body == first.body
    wait(2h)
    expect submit(keyed, challenge, plain).int_at("version") == 2
  })
}

// Giving a challenge a last night, and what it takes before, during and after it.
import tasks
import server/scenarios { day, move_clock, set_disk_fault, start, wait }
import ../main { with_server }
import ../samples { hopeful, rest, rounds }
import ./steps {
  attack, begin_a_slow_night, close, enter, is_refused_as_closed, play_night, practice, ranked,
  send_entry, set_challenge, sign_up, submit, wait_for_night, wait_until_the_night_is_due,
}

const bad_nights: List<Text> = [
  "0",
  "-1",
  "1.5",
  `"soon"`,
  `"3"`,
  "true",
  "[3]",
  "99999999999999999999",
]

test "a challenge may be set with a last night, which is a number from 1" with scenarios {
  with_server(() => {
    ann = sign_up("ann")
    endless = ann.get(set_challenge(ann))
    expect endless.json_at("last_night") == "null" and endless.text_at("status") == "open"
    for night in [1, Int.max_value()] {
      ending = ann.get(set_challenge(ann, last_night: night))
      expect ending.int_at("last_night") == night and ending.text_at("status") == "open"
    }

    for night in bad_nights {
      refusal = ann.post("/challenges", `{"title":"Soon","last_night":` + night + "}")
      expect refusal.status() == 400 and refusal.text_at("field") == "last_night"
    }
  })
}

test "its setter can end a challenge later, with notice and only once" with scenarios {
  with_server(() => {
    (ann, bob) = (sign_up("ann"), sign_up("bob"))
    challenge = set_challenge(ann, `{"budget":1}`)
    expect close(ann, challenge, "1").status() == 409
    play_night(ann, challenge, 1)

    expect close(ann, "/challenges/nothing", "3").status() == 404
    expect close(bob, challenge, "3").status() == 403 and close(bob, challenge, "0").status() == 403
    bad = bad_nights.map(night => close(ann, challenge, night))
      + [close(ann, challenge, "null"), ann.post("{challenge}/close", "\{}")]
    expect bad.all(reply => reply.status() == 400 and reply.text_at("field") == "last_night")
    early = close(ann, challenge, "2")
    expect early.status() == 409 and early.text_at("error") == "too_soon"

    ended = close(ann, challenge, "3")
    expect ended.status() == 200 and ended.body == ann.get(challenge).body
    expect ended.int_at("last_night") == 3 and ended.text_at("status") == "open"
    other = close(ann, challenge, "4")
    expect other.status() == 409 and other.text_at("error") == "already_set"

    play_night(ann, challenge, 2)
    expect ann.get("{challenge}/ranking").json_at("final") == "false"
    expect close(ann, challenge, "3").status() == 200
    _ = submit(ann, challenge, hopeful)
    _ = attack(bob, challenge, ["lose sender 2"])

    play_night(ann, challenge, 3)
    ranking = ann.get("{challenge}/ranking")
    expect ranking.json_at("final") == "true"
    expect ranked(ann, challenge) == ["ann v1 breaks at 1, safe to 0"]
    expect ranking.text_at("opponents.0.opponent") == "bob"
    expect close(ann, challenge, "3").status() == 200 and close(ann, challenge, "9").status() == 409
    expect close(bob, challenge, "3").status() == 403
  })
}

test "a night that's being played counts as begun, and keeps a last night that's set during it"
    with scenarios {
  with_server(() => {
    ann = sign_up("ann")
    challenge = set_challenge(ann, `{"budget":1}`)
    _ = submit(ann, challenge, hopeful)
    begin_a_slow_night(ann, challenge)
    expect close(ann, challenge, "2").status() == 409
    expect close(ann, challenge, "3").int_at("nights_played") == 0

    set_disk_fault(:ok)
    wait_for_night(ann, challenge, 1)
    expect ann.get(challenge).int_at("last_night") == 3
  })
}

test "of several last nights that are sent at once, one is kept" with scenarios {
  with_server(() => {
    ann = sign_up("ann")
    challenge = set_challenge(ann)
    replies = simulate(only: [], () => tasks.map_index(3, i => close(ann, challenge, "{i + 2}")))
    kept = ann.get(challenge).int_at("last_night")
    for i, reply in replies {
      expect reply.status() == if i + 2 == kept { 200 } else { 409 }
    }
  })
}

test "a challenge is open until its last night begins, and is judging during it" with scenarios {
  with_server(() => {
    ann = sign_up("ann")
    challenge = set_challenge(ann, `{"budget":1}`, last_night: 2)
    _ = submit(ann, challenge, hopeful)
    for night in 1..=2 {
      begin_a_slow_night(ann, challenge)
      expect ann.get(challenge).text_at("status") == if night == 1 { "open" } else { "judging" }
      replies = tasks.map_index(2, i => {
        if i == 0 { submit(ann, challenge, rounds(2)) } else { attack(ann, challenge, []) }
      })

      expect replies.all(it => if night == 1 {
        it.status() == 201
      } else {
        is_refused_as_closed(it)
      })

      expect ann.get("{challenge}/ranking").json_at("final") == "false"
      set_disk_fault(:ok)
      wait_for_night(ann, challenge, night)
    }

    expect ranked(ann, challenge) == ["ann v2 breaks at null, safe to 1"]
  })
}

test "what's sent just as the last night begins is in the final ranking, or else is refused"
    with scenarios {
  set_time_limit(2m)
  with_server(() => {
    ann = sign_up("ann")
    challenge = set_challenge(ann, `{"budget":1}`, last_night: 1)
    _ = submit(ann, challenge, rounds(2))
    wait_until_the_night_is_due(ann, challenge)
    replies = simulate(only: [], () => tasks.map_index(2, i => send_entry(ann, challenge, i)))
    expect replies.all(reply => reply.status() == 201 or is_refused_as_closed(reply))

    wait_for_night(ann, challenge, 1)
    (is_revised, is_attacked) = (replies[0].status() == 201, replies[1].status() == 201)
    (revised, unrevised) = ("ann v2 breaks at 1, safe to 0", "ann v1 breaks at null, safe to 1")
    expect ranked(ann, challenge) == [if is_revised { revised } else { unrevised }]
    expect ann.get("{challenge}/attacks").contains(`"opponent":"ann"`) == is_attacked
    expect ann.get("{challenge}/attacks/sealed").int_at("items.size") == 0
  })
}

test "a challenge with no designs closes too, and its attacks become public" with scenarios {
  with_server(() => {
    (ann, bob) = (sign_up("ann"), sign_up("bob"))
    challenge = set_challenge(ann, last_night: 1)
    _ = attack(bob, challenge, ["lose sender 1"])
    play_night(ann, challenge, 1)
    ranking = ann.get("{challenge}/ranking")
    expect ann.get(challenge).text_at("status") == "closed" and ranking.json_at("final") == "true"
    expect ranking.json_at("designs") == "[]" and ranking.json_at("opponents") == "[]"
    expect ann.get("{challenge}/attacks").text_at("items.0.opponent") == "bob"
  })
}

test "a closed challenge takes nothing new, and reads the same whatever happens" with scenarios {
  with_server(() => {
    (ann, bob) = (sign_up("ann"), sign_up("bob"))
    challenge = set_challenge(ann, last_night: 1)
    design = enter(ann, challenge, rest(4))
    _ = attack(bob, challenge, ["delay sender 1 by 2", "delay sender 2 by 6"])
    expect ann.get("{challenge}/ranking").json_at("final") == "false"
    play_night(ann, challenge, 1)
    expect ann.get("{challenge}/ranking").json_at("final") == "true"

    paths: List<Text> = [
      challenge,
      "{challenge}/ranking",
      "{challenge}/attacks",
      "{design}/failures",
    ]
    published = paths.map(path => bob.get(path).body)
    for clock_moves_by in [0s, day * -5, day * 6] {
      move_clock(clock_moves_by)
      expect is_refused_as_closed(submit(ann, challenge, rest(5)))
      expect is_refused_as_closed(submit(bob, challenge, rest(5)))
      expect is_refused_as_closed(attack(bob, challenge, ["lose sender 1"]))
      expect practice(bob, challenge, rest(5), []).status() == 200

      wait(day * 3, jumps: 10)
      start([])
      wait(2m)
      expect paths.map(path => bob.get(path).body) == published
    }

    closed = bob.get(challenge)
    expect closed.text_at("status") == "closed" and closed.int_at("nights_played") == 1
    expect closed.json_at("next_night") == "null"
  })
}

// Crashes, power losses and disk faults, at each write of an entry or a night.
import json
import sim
import tasks
import server/scenarios { set_disk_fault, start, wait }
import ../main { with_server }
import ../samples { delays, hopeful, rest, rounds, sleepy, sleepy_terms }
import ../tables { Written }
import ../terms { Terms }
import ./steps {
  attack, enter, play_night, ranked, send_entry, set_challenge, sign_up,
  skip_to_just_before_the_night, submit, wait_for_night,
}

test "whatever fails, an acknowledged entry is kept and a retry doesn't add another"
    with scenarios {
  set_time_limit(2m)
  with_server(() => {
    ann = sign_up("ann")
    challenge = set_challenge(ann)
    replies = simulate(() => tasks.map_index(2, i => send_entry(ann, challenge, i)))
    lists = [ann.get("{challenge}/designs"), ann.get("{challenge}/attacks/sealed")]
    for i, reply in replies {
      if reply.end is :status(201) { expect lists[i].int_at("items.size") == 1 }
    }

    for i in 0..2 { expect send_entry(ann, challenge, i).status() == 201 }
    expect ann.get("{challenge}/designs").int_at("items.0.version") == 1
    expect ann.get("{challenge}/attacks/sealed").int_at("items.size") == 1
  })
}

// This runs many times, each with a crash, a power loss or a disk fault at another write.
fn fail_during_a_night(only: [sim.FaultKind] = sim.FaultKind.all, except: [sim.FaultKind] = []) {
  with_server(() => {
    (ann, bob) = (sign_up("ann"), sign_up("bob"))
    challenge = set_challenge(ann, `{"budget":1}`)
    design = enter(ann, challenge, hopeful)
    _ = submit(bob, challenge, rounds(2))
    _ = attack(bob, challenge, ["lose sender 3"])
    skip_to_just_before_the_night(ann, challenge)
    simulate(only: only, except: except, () => wait(3s))

    // The night may be unfinished now, and then none of it shows.
    failures = ann.get("{design}/failures").int_at("items.size")
    expect failures == 0 or (failures == 2 and ranked(ann, challenge).size == 2)

    wait_for_night(ann, challenge, 1)
    expect ranked(ann, challenge) == ["bob v1 breaks at null", "ann v1 breaks at 1"]
    expect ann.get("{challenge}/attacks").int_at("items.size") == 2
    expect ann.get("{design}/failures").int_at("items.size") == 2
  })
}

// There are more single faults than one simulation tries, so these two share them.
test "whatever fails during a night, it's published whole and once" with scenarios {
  set_time_limit(2m)
  fail_during_a_night(except: [:power_loss])
}

test "wherever the power fails during a night, it's published whole and once" with scenarios {
  set_time_limit(2m)
  fail_during_a_night(only: [:power_loss])
}

// The budget is 1 so that the house doesn't gamble, which would make the counts vary.
test "whatever fails during a revision's night, the old results stand until the new are whole"
    with scenarios {
  set_time_limit(2m)
  with_server(() => {
    ann = sign_up("ann")
    challenge = set_challenge(ann, `{"budget":1}`)
    _ = submit(ann, challenge, Written { ..hopeful, receiver: [] })
    _ = attack(ann, challenge, ["lose sender 3"])
    play_night(ann, challenge, 1)

    revision = enter(ann, challenge, hopeful)
    _ = attack(ann, challenge, ["lose sender 2"])
    skip_to_just_before_the_night(ann, challenge)
    simulate(() => wait(3s))

    // The night may end between two reads, so this looks at the ranking on both sides of the list.
    (earlier, failures) = (ranked(ann, challenge), ann.get("{revision}/failures"))
    new_ranking: List<Text> = ["ann v2 breaks at 1"]
    if failures.int_at("items.size") == 0 {
      expect earlier == ["ann v1 breaks at 0"]
    } else {
      expect failures.int_at("items.size") == 3 and ranked(ann, challenge) == new_ranking
    }

    wait_for_night(ann, challenge, 2)
    expect ranked(ann, challenge) == new_ranking
    expect ann.get("{revision}/failures").int_at("items.size") == 3
    expect ann.get("{challenge}/attacks").int_at("items.size") == 4
  })
}

test "whatever fails, an old form is opened once, and faced before the ranking" with scenarios {
  set_time_limit(2m)
  with_server(() => {
    ann = sign_up("ann")
    challenge = set_challenge(ann, json.encode(Terms { ..sleepy_terms, budget: 1 }))
    _ = submit(ann, challenge, sleepy(1))
    _ = attack(ann, challenge, delays(1, 20))
    play_night(ann, challenge, 1)

    _ = submit(ann, challenge, sleepy(1, nap: 3))
    skip_to_just_before_the_night(ann, challenge)
    simulate(() => wait(3s))

    // Attack 2 is the house's own find.
    wait_for_night(ann, challenge, 2)
    open = ann.get("{challenge}/attacks")
    expect open.int_at("items.size") == 3
    expect open.json_at("items.2.tricks") == json.encode(delays(1, 1))
    expect ann.get("{challenge}/ranking").int_at("designs.0.failures") == 3
  })
}

// The budget is 1 so that the house doesn't gamble, and so each of the night's writes is known.
test "whatever fails during a last night, it's examined, published and closed once" with scenarios {
  set_time_limit(2m)
  with_server(() => {
    ann = sign_up("ann")
    challenge = set_challenge(ann, `{"budget":1}`, last_night: 1)
    _ = submit(ann, challenge, rounds(2))
    _ = attack(ann, challenge, ["lose sender 3"])
    skip_to_just_before_the_night(ann, challenge)
    simulate(() => wait(3s))

    expect ranked(ann, challenge) is [] | ["ann v1 breaks at null, safe to 1"]
    wait_for_night(ann, challenge, 1)
    expect ranked(ann, challenge) == ["ann v1 breaks at null, safe to 1"]
    expect ann.get("{challenge}/ranking").int_at("attacks") == 1
    expect ann.get(challenge).text_at("status") == "closed"
  })
}

// On this disk the server saves a few tasks between two crashes, and Cyd's design takes dozens.
test "an examination carries on after each crash" with scenarios {
  set_time_limit(2m)
  with_server(() => {
    (ann, cyd) = (sign_up("ann"), sign_up("cyd"))
    challenge = set_challenge(ann, last_night: 1)
    _ = submit(ann, challenge, rest(4))
    _ = submit(cyd, challenge, rest(5))
    skip_to_just_before_the_night(ann, challenge)

    set_disk_fault(:slow(1s))
    var crashes = 0
    while ann.get(challenge).text_at("status") != "closed" {
      expect crashes < 40 and ranked(ann, challenge) == []
      wait(6s)
      scenarios.power_loss()
      crashes += 1
      start([])
    }

    expect crashes > 3
    expect ranked(ann, challenge)
      == ["cyd v1 breaks at null, safe to 3", "ann v1 breaks at 2, safe to 1"]
    expect ann.get("{challenge}/ranking").int_at("attacks") == 1
  })
}

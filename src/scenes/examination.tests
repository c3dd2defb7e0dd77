// What the last night's examination finds, and the final ranking that follows from it.
import json
import server/scenarios
import ../main { with_server }
import ../samples {
  hopeful, padded, persistent, persistent_terms, plain, rest, rounds, third_time_terms,
  third_time_unlucky,
}
import ../tables { Written }
import ../terms { Terms }
import ./steps { attack, enter, play_night, practice, ranked, set_challenge, sign_up, submit }

test "the last night finds each design's cheapest break" with scenarios {
  with_server(() => {
    ann = sign_up("ann")
    challenge = set_challenge(ann, last_night: 1)
    design = enter(ann, challenge, rest(4))
    for (name, ticks) in [("cyd", 5), ("dee", 30), ("eve", 3)] {
      _ = submit(sign_up(name), challenge, rest(ticks))
    }

    play_night(ann, challenge, 1)
    expect ranked(ann, challenge) == [
      "cyd v1 breaks at null, safe to 3",
      "ann v1 breaks at 2, safe to 1",
      "eve v1 breaks at 1, safe to 0",
      "dee v1 breaks at 0",
    ]

    cheapest = ann.get("{challenge}/ranking").int_at("designs.1.broken_by_attack")
    trace = ann.get("{design}/failures/{cheapest}")
    expect trace.json_at("opponent") == "null" and trace.int_at("tricks.size") == 2
  })
}

test "the examination goes up to the budget, by every kind of schedule" with scenarios {
  with_server(() => {
    ann = sign_up("ann")
    cases = [
      (persistent, Terms { ..persistent_terms, budget: 4 }, "ann v1 breaks at 4, safe to 3"),
      (persistent, Terms { ..persistent_terms, budget: 3 }, "ann v1 breaks at null, safe to 3"),
      (persistent, Terms { ..persistent_terms, budget: 0 }, "ann v1 breaks at null, safe to 0"),
      (third_time_unlucky, third_time_terms, "ann v1 breaks at 2, safe to 1"),
    ]

    for (written, terms, expected) in cases {
      challenge = set_challenge(ann, json.encode(terms), last_night: 1)
      _ = submit(ann, challenge, written)
      play_night(ann, challenge, 1)
      expect ranked(ann, challenge) == [expected]
    }
  })
}

// The house's random schedules find the two tricks that break `rest(4)` on about a quarter of
// nights, and then they do take Bob's point. So this plays the same contest several times.
test "the examination takes no points away, and earlier nights have none" with scenarios {
  with_server(() => {
    (ann, bob) = (sign_up("ann"), sign_up("bob"))
    challenges = List.filled_by(12, _ => set_challenge(ann, last_night: 2))
    for challenge in challenges {
      _ = submit(ann, challenge, rest(4))
      _ = attack(bob, challenge, [
        "delay sender 1 by 1",
        "delay receiver 1 by 1",
        "delay sender 2 by 6",
      ])
    }

    has_point = `[{"place":1,"opponent":"bob","points":1}]`
    play_night(ann, challenges[0], 1)
    missed = challenges.filter(it => ann.get("{it}/ranking").int_at("attacks") == 1)
    for challenge in missed {
      ranking = ann.get("{challenge}/ranking")
      expect ranked(ann, challenge) == ["ann v1 breaks at 3"]
      expect ranking.json_at("final") == "false" and ranking.json_at("opponents") == has_point
    }

    play_night(ann, challenges[0], 2)
    for challenge in missed {
      expect ranked(ann, challenge) == ["ann v1 breaks at 2, safe to 1"]
      expect ann.get("{challenge}/ranking").int_at("designs.0.broken_by_attack") == 2
      expect ann.get("{challenge}/attacks").json_at("items.1.opponent") == "null"
    }

    expect missed.any(it => ann.get("{it}/ranking").json_at("opponents") == has_point)
  })
}

test "junk that hides a break from the examination doesn't win the final ranking" with scenarios {
  set_time_limit(5m)
  with_server(() => {
    (ann, bob, cyd) = (sign_up("ann"), sign_up("bob"), sign_up("cyd"))
    challenge = set_challenge(ann, last_night: 2)
    for designer in [ann, bob] { _ = submit(designer, challenge, plain) }
    _ = attack(cyd, challenge, ["lose sender 1", "lose sender 4", "lose sender 7"])
    play_night(ann, challenge, 1)

    _ = submit(bob, challenge, padded)
    losses: List<Text> = ["lose sender 15", "lose sender 18", "lose sender 21"]
    expect practice(cyd, challenge, padded, losses).json_at("failure") != "null"
    play_night(ann, challenge, 2)

    // The house's random schedules may happen to break Bob's.
    expect ranked(ann, challenge) is [
      "ann v1 breaks at 3, safe to 2",
      "bob v2 breaks at null, safe to 2" | "bob v2 breaks at 3, safe to 2",
    ]
    ranking = ann.get("{challenge}/ranking")
    expect ranking.int_at("designs.0.notes") == 9 and ranking.int_at("designs.1.notes") == 23
  })
}

test "a final ranking goes by safe_up_to, and other nights' by the tricks to break" with scenarios {
  set_time_limit(5m)
  with_server(() => {
    setter = sign_up("setter")
    (ending, endless) = (set_challenge(setter, last_night: 1), set_challenge(setter))
    short = Written { ..plain, sender: ["idle | start | send a with 1 |"] }
    for (name, written) in [
      ("short", short),
      ("once", rounds(1, gap: 7)),
      ("padded", padded),
      ("plain", plain),
      ("four", rounds(4, gap: 7)),
    ] {
      member = sign_up(name)
      _ = submit(member, ending, written)
      if name == "padded" or name == "plain" { _ = submit(member, endless, written) }
    }

    _ = attack(setter, endless, ["lose sender 1", "lose sender 4", "lose sender 7"])
    play_night(setter, ending, 1)
    expect ranked(setter, ending) is [
      "four v1 breaks at null, safe to 3",
      "plain v1 breaks at 3, safe to 2",
      "padded v1 breaks at null, safe to 2" | "padded v1 breaks at 3, safe to 2",
      "once v1 breaks at 1, safe to 0",
      "short v1 breaks at 0",
    ]
    expect ranked(setter, endless) is ["padded v1 breaks at null", "plain v1 breaks at 3"]
      | ["plain v1 breaks at 3", "padded v1 breaks at 3"]
  })
}

test "a revision is as late as its own submission, and a version that it replaced isn't played"
    with scenarios {
  with_server(() => {
    (ann, bob) = (sign_up("ann"), sign_up("bob"))
    challenge = set_challenge(ann, `{"budget":1}`, last_night: 1)
    one_parcel = Written { ..hopeful, sender: ["idle | start | send box with 1 |"] }
    replaced = enter(ann, challenge, one_parcel)
    for designer in [bob, ann] { _ = submit(designer, challenge, hopeful) }

    play_night(ann, challenge, 1)
    expect ann.get("{challenge}/ranking").json_at("final") == "true"
    expect ranked(ann, challenge)
      == ["bob v1 breaks at 1, safe to 0", "ann v2 breaks at 1, safe to 0"]

    open = ann.get("{challenge}/attacks")
    expect open.int_at("items.size") == 1 and open.json_at("items.0.opponent") == "null"
    expect open.json_at("items.0.tricks") == `["lose sender 1"]`
    expect ann.get("{replaced}/failures").json_at("items") == "[]"
  })
}

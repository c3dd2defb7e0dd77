// The old forms and the parts that join the attacks, so that no design looks tougher than it is.
import json
import random
import server/scenarios { day, TestClient, wait }
import ../game { play }
import ../main { with_server }
import ../mischief { Schedule }
import ../samples {
  counter, counter_terms, delays, parsed, repeats, sleepy, sleepy_terms, two_weaknesses,
}
import ../tables { Written }
import ./steps { attack, enter, play_night, practice, ranked, set_challenge, sign_up, submit }

// Plays a night in which Bob's long delays break Ann's design, and are shortened to the shortest.
// Ann then revises it to survive the attack, but not its shortened form. Returns the challenge.
fn revise_past_an_attack(ann: TestClient, bob: TestClient) -> Text {
  challenge = set_challenge(ann, json.encode(sleepy_terms))
  _ = submit(ann, challenge, sleepy(8))
  _ = attack(bob, challenge, delays(8, 20))
  wait(day)
  _ = submit(ann, challenge, sleepy(8, nap: 3))
  challenge
}

test "a copy breaks to the shortened form that breaks its original" with scenarios {
  with_server(() => {
    (ann, bob, cyd) = (sign_up("ann"), sign_up("bob"), sign_up("cyd"))
    challenge = revise_past_an_attack(ann, bob)
    _ = submit(cyd, challenge, sleepy(8, nap: 3))
    wait(day)
    expect ranked(bob, challenge) == ["ann v2 breaks at 8", "cyd v1 breaks at 8"]

    ranking = bob.get("{challenge}/ranking")
    expect ranking.int_at("attacks") == 2
    expect ranking.int_at("designs.0.broken_by_attack") == 1
    expect ranking.int_at("designs.0.failures") == 2
    expect ranking.int_at("designs.1.broken_by_attack") == 2
    expect ranking.int_at("designs.1.failures") == 1
    expect ranking.json_at("opponents") == `[{"place":1,"opponent":"bob","points":1}]`

    open = bob.get("{challenge}/attacks")
    expect open.json_at("items.1.opponent") == "null" and open.int_at("items.1.night") == 2
    expect open.json_at("items.1.tricks") == json.encode(delays(8, 1))

    wait(day)
    expect bob.get("{challenge}/ranking").int_at("night") == 3
    expect bob.get("{challenge}/attacks").int_at("items.size") == 2
  })
}

test "an old form is opened though nobody has copied the revision yet" with scenarios {
  with_server(() => {
    (ann, bob, cyd) = (sign_up("ann"), sign_up("bob"), sign_up("cyd"))
    challenge = revise_past_an_attack(ann, bob)
    wait(day)
    expect bob.get("{challenge}/ranking").int_at("attacks") == 2

    _ = submit(cyd, challenge, sleepy(8, nap: 3))
    wait(day)
    expect ranked(bob, challenge) == ["ann v2 breaks at 8", "cyd v1 breaks at 8"]
    expect bob.get("{challenge}/ranking").int_at("attacks") == 2
  })
}

test "an opponent who sends an old form, in any order, keeps it from the house" with scenarios {
  tricks = each(delays(8, 1), delays(8, 1).reversed())
  with_server(() => {
    (ann, bob, cyd) = (sign_up("ann"), sign_up("bob"), sign_up("cyd"))
    challenge = revise_past_an_attack(ann, bob)
    _ = submit(cyd, challenge, sleepy(8, nap: 3))
    _ = attack(bob, challenge, tricks)
    wait(day)
    expect ranked(bob, challenge) == ["ann v2 breaks at 8", "cyd v1 breaks at 8"]

    ranking = bob.get("{challenge}/ranking")
    expect ranking.int_at("attacks") == 2
    expect ranking.json_at("opponents") == `[{"place":1,"opponent":"bob","points":2}]`
    expect bob.get("{challenge}/attacks").text_at("items.1.opponent") == "bob"
  })
}

// The designs come from a small pool, so that members often have the same tables and different
// pasts. Many of them survive an attack, but not the form that it was shortened to for another.
test "the same tables break alike, whoever entered them and whatever they entered before" (
  seed: u32,
) with scenarios {
  set_time_limit(2m)
  with_server(() => {
    var rng = random.new(Int(seed)), entered = Map<Text, Written>()
    names: List<Text> = ["ann", "bob", "cyd", "dee"]
    designers = names.map(name => sign_up(name))
    reader = designers[0]
    challenge = set_challenge(reader, json.encode(sleepy_terms))
    for night in 1..=4 {
      pool = List.filled_by(2, _ => {
        copies = if rng.chance(0.7) { 8 } else { rng.between(1, 8) }
        sleepy(copies, if night == 1 or rng.chance(0.2) { none } else { rng.between(1, 12) })
      })

      for i, name in names {
        if rng.chance(0.4) { continue }
        entered[name] = pool[rng.below(2)]
        _ = submit(designers[i], challenge, entered[name])
      }

      if night == 1 or rng.chance(0.3) {
        tricks = delays(8, rng.between(10, 20))
        _ = attack(designers[rng.below(4)], challenge, tricks)
      }

      play_night(reader, challenge, night)
      ranking = reader.get("{challenge}/ranking")
      expect ranking.int_at("designs.size") == entered.size
      for a in 0..entered.size {
        for b in 0..a {
          of_a = entered[ranking.text_at("designs.{a}.designer")]
          if of_a != entered[ranking.text_at("designs.{b}.designer")] { continue }
          expect ranking.json_at("designs.{a}.tricks_to_break")
            == ranking.json_at("designs.{b}.tricks_to_break")
        }
      }
    }
  })
}

// The house's random schedules find the two tricks in most challenges, but not in all. Bob's point
// goes even on a last night, since the part is found before the examination.
test "a design isn't ranked tougher than a part of its own trace shows" with scenarios {
  (last_night, standing) = each((1, "ann v1 breaks at 2, safe to 1"), (2, "ann v1 breaks at 2"))
  with_server(() => {
    (ann, bob) = (sign_up("ann"), sign_up("bob"))
    challenges =
      List.filled_by(40, _ => set_challenge(ann, `{"parcels":1}`, last_night: last_night))
    designs = challenges.map(challenge => enter(ann, challenge, two_weaknesses))
    for challenge in challenges { _ = attack(bob, challenge, repeats(3)) }
    expect practice(bob, challenges[0], two_weaknesses, repeats(1)).json_at("failure") == "null"
    expect practice(bob, challenges[0], two_weaknesses, repeats(2)).text_at("failure")
      == "the receiver ran out of postage"

    play_night(ann, challenges[0], 1)
    for i, challenge in challenges {
      expect ranked(ann, challenge) == [standing]
      ranking = ann.get("{challenge}/ranking")
      cheapest = ann.get("{designs[i]}/failures/{ranking.int_at("designs.0.broken_by_attack")}")
      expect cheapest.json_at("opponent") == "null" and ranking.json_at("opponents") == "[]"

      bobs = ann.get("{designs[i]}/failures/1")
      expect bobs.text_at("failure") == "parcel 1 was delivered twice"
      expect bobs.json_at("tricks") == json.encode(repeats(3))
    }
  })
}

// A part may break one of these designs though no larger part does, or break another design too.
test "no smaller part of a ranked design's cheapest break also breaks it" (seed: u32)
    with scenarios {
  set_time_limit(2m)
  with_server(() => {
    var rng = random.new(Int(seed)), entered = Map<Text, Written>()
    names: List<Text> = ["ann", "bob", "cyd"]
    members = names.map(name => sign_up(name))
    challenge = set_challenge(members[0], json.encode(counter_terms))
    for night in 1..=2 {
      for i, name in names {
        if night > 1 and rng.chance(0.5) { continue }
        most = rng.between(4, 8)
        var traps = List<Int>()
        for count in 3..most {
          if rng.chance(0.4) { traps.push(count) }
        }

        entered[name] = counter(most, traps)
        _ = submit(members[i], challenge, entered[name])
      }

      tricks = List.filled_by(rng.between(6, 8), _ => "repeat sender 1 after {rng.between(1, 6)}")
      _ = attack(members[rng.below(3)], challenge, tricks)
      play_night(members[0], challenge, night)

      ranking = members[0].get("{challenge}/ranking")
      for at in 0..names.size {
        (id, version) =
          (ranking.text_at("designs.{at}.designer_id"), ranking.int_at("designs.{at}.version"))
        number = ranking.json_at("designs.{at}.broken_by_attack").to_int() else continue
        failure = members[0].get("{challenge}/designs/{id}/{version}/failures/{number}")
        whole = json.decode<Schedule>(failure.json_at("tricks"))
        design = parsed(entered[ranking.text_at("designs.{at}.designer")], counter_terms)
        for chosen in 0..(1 << whole.size) - 1 {
          var part: Schedule = []
          for i, trick in whole {
            if ((chosen >> i) & 1) == 1 { part.push(trick) }
          }

          expect play(counter_terms, design, part).fault is none
        }
      }
    }
  })
}

import random
import ./contests { attack_with, contest, refuses, submit }
import ./drawn { draw, draw_schedule, draw_tables, Drawn }
import ./mischief { Harm, Trick }
import ./nights { begin_night, play_night, play_only_the_trials }
import ./samples {
  alternating_bit, counter, counter_terms, delays, repeats, hopeful, rounds, sleepy, sleepy_terms,
  tricks,
}
import ./tables { Lines, Side, Written }

fn schedule_of(phrases: [Text]) -> Schedule { tricks(phrases.map(phrase => phrase[..])) }

test "every design faces every attack, however many tasks that takes" {
  var state = contest()
  submit(edit state, "ann", rounds(3))
  submit(edit state, "cyd", rounds(4))
  for _ in 0..120 {
    attack_with(edit state, tricks(["lose sender 2", "lose sender 5", "lose sender 8"]))
  }

  play_night(edit state)

  total = state.attack_count("c")
  expect state.trial(("c", "ann", 1)).faced == total and state.trial(("c", "cyd", 1)).faced == total
  expect state.failures.count_under(("c", "ann")) == total
  expect state.trial(("c", "ann", 1)).cheapest == Break { attack: 1, tricks: 3 }
  expect state.trial(("c", "cyd", 1)) == Trial { notes: 12, ticks: 1, rows: 7, faced: total }
}

test "what the house finds is played against everyone, and is only added once" {
  var state = contest()
  submit(edit state, "ann", alternating_bit)
  submit(edit state, "cyd", hopeful)
  submit(edit state, "dee", hopeful)
  for _ in 0..2 { play_night(edit state) }

  found = state.attacks.all().values().map(attack => attack.tricks)
  expect found == [tricks(["repeat sender 1 after 3"]), tricks(["lose sender 1"])]
  expect state.failures.has(("c", "cyd", 1, 1)) and not state.failures.has(("c", "ann", 1, 2))
}

test "a design that fails on its own is broken with no tricks" {
  var state = contest()
  submit(edit state, "ann", Written { ..hopeful, receiver: [] })
  for _ in 0..2 { play_night(edit state) }
  expect state.attack_count("c") == 1
  expect state.trial(("c", "ann", 1)).cheapest == Break { attack: 1, tricks: 0 }
}

test "a revision faces an old attack's shortened form too" {
  var state = contest()
  submit(edit state, "ann", hopeful)
  attack_with(edit state, tricks(["repeat sender 3 after 6"]))
  play_night(edit state)
  shortened = tricks(["repeat sender 3 after 1"])
  expect state.failures.get(("c", "ann", 1, 1))?.defeat.tricks == shortened

  // This stops listening after tick 3, so it survives the attack but not the published trace.
  receiver: Lines = [
    "idle | start | set t 3 |",
    "idle | get box | deliver |",
    "idle | ring t | | deaf",
  ]
  submit(edit state, "ann", Written { ..hopeful, receiver })
  submit(edit state, "cyd", Written { ..hopeful, receiver })
  play_night(edit state)
  expect state.failures.get(("c", "ann", 2, 1))?.defeat.tricks == shortened
  expect not state.failures.has(("c", "cyd", 1, 1))
}

test "no schedule that beat an earlier version beats a later one unnoticed" (
  picks: [u8; 4],
  seed: u32,
) {
  terms = Terms { budget: 5, timers: 2 }
  designs = [hopeful, alternating_bit, rounds(2), rounds(3)]
  var state = contest(terms), winners = List<(Int, Schedule)>(), rng = random.new(Int(seed))
  for i, pick in picks {
    submit(edit state, "ann", designs[pick % 4])
    for _ in 0..5 { attack_with(edit state, draw_schedule(edit rng, terms)) }

    play_night(edit state)
    key: VersionKey = ("c", "ann", i + 1)
    for (attack, schedule) in winners {
      if play(terms, state.design(key), schedule).fault is none { continue }
      expect state.failures.has(("c", "ann", i + 1, attack))
      expect state.trial(key).cheapest is some(cheapest) and cheapest.tricks <= schedule.size
    }

    for ((_, _, _, attack), failure) in state.failures.all().under(key).to_list() {
      expect play(terms, state.design(key), failure.defeat.tricks).fault == failure.defeat.fault
      winners.extend([(attack, state.attack("c", attack).tricks), (attack, failure.defeat.tricks)])
    }
  }
}

// Sends these parcels at once, each in a note of its own.
fn burst(parcels: [Int]) -> Written {
  sends = parcels.map(parcel => "send box with {parcel}").join(", ")
  Written { ..hopeful, sender: ["idle | start | {sends} |"] }
}

test "an attack costs a revision as much as it costs a newcomer with the same tables" {
  var state = contest(Terms { goal: :at_least_once, parcels: 2, budget: 7 })
  submit(edit state, "ann", burst([1, 1, 1, 1, 2, 2, 2, 2]))
  losses = List.filled_by(7, i => "lose sender {i + 1}")
  attack_with(edit state, schedule_of(losses))
  play_night(edit state)

  // The first four tricks still beat this, but now the last three do too.
  for designer in ["ann", "cyd"] { submit(edit state, designer, burst([2, 2, 2, 2, 1, 1, 1])) }
  play_night(edit state)
  expect state.trial(("c", "cyd", 1)).cheapest == Break { attack: 1, tricks: 3 }
  expect state.trial(("c", "ann", 2)).cheapest == Break { attack: 1, tricks: 3 }
}

fn State.house_attacks(self) -> List<Schedule> {
  @attacks.all().values().filter(it => it.opponent is none).map(it => it.tricks)
}

// Ann's first design has been played, and Bob's long delays were shortened to the shortest.
fn after_long_delays() -> State {
  var state = contest(sleepy_terms)
  submit(edit state, "ann", sleepy(8))
  attack_with(edit state, schedule_of(delays(8, 20)))
  play_night(edit state)
  state
}

test "a shortened form isn't opened if its attack breaks the revision as cheaply" {
  var state = after_long_delays()
  submit(edit state, "ann", sleepy(each(7, 8)))
  play_night(edit state)
  expect state.trial(("c", "ann", 2)).cheapest?.attack == 1 and state.house_attacks() == []
}

test "an old form is opened as it was shortened for the revision, once for all who share it" {
  var state = after_long_delays()
  for designer in ["cyd", "dee"] { submit(edit state, designer, sleepy(8)) }
  play_night(edit state)

  submit(edit state, "ann", sleepy(8, nap: 3))
  for designer in ["cyd", "dee"] { submit(edit state, designer, sleepy(7, nap: 3)) }
  play_night(edit state)
  expect state.house_attacks() == [schedule_of(delays(7, 1)), schedule_of(delays(8, 1))]
}

test "a break that an earlier release saved is opened on the next night, if it's still ranked" {
  is_revised_again = each(false, true)
  var state = after_long_delays()
  submit(edit state, "ann", sleepy(8, nap: 3))
  play_only_the_trials(edit state)
  expect state.trial(("c", "ann", 2)).cheapest == Break { attack: 1, tricks: 8 }

  if is_revised_again { submit(edit state, "ann", sleepy(8)) }
  play_night(edit state)
  expected: List<Schedule> = if is_revised_again { [] } else { [schedule_of(delays(8, 1))] }
  expect state.house_attacks() == expected
}

test "an old form is opened if its attack breaks the revision too, but with more tricks" {
  var state = contest(Terms { goal: :at_least_once, parcels: 2, budget: 8 })
  submit(edit state, "ann", burst([1, 1, 1, 2, 2, 2, 2, 2]))
  losses = List.filled_by(8, i => "lose sender {i + 1}")
  attack_with(edit state, schedule_of(losses))
  play_night(edit state)

  // The attack is shortened to its last five tricks now, and its old form has the first three.
  submit(edit state, "ann", burst([2, 2, 2, 1, 1, 1, 1, 1]))
  play_night(edit state)
  expect state.trial(("c", "ann", 2)).cheapest == Break { attack: 1, tricks: 3 }
  expect state.house_attacks().last() == schedule_of(losses[..3])
}

// Sends parcel 1 in notes 1 to 7, and then parcel 2 in this many more, to a receiver that stops
// listening after tick 2.
fn two_bursts(copies: Int, nap: Int? = none) -> Written {
  Written {
    sender: [
      "idle | start | {"send box with 1, ".repeat(7)} set t 1 |",
      "idle | ring t | {List.filled(copies, "send box with 2").join(", ")} |",
    ],
    receiver: sleepy(1, nap).receiver.map(row => row.replace("start | set t 1", "start | set t 2")),
  }
}

const two_parcels = Terms { ..sleepy_terms, parcels: 2 }

// Delays six notes that have parcel 2.
fn second_burst_delays(ticks: Int) -> List<Text> { copy delays(13, ticks)[7..] }

test "an old form isn't opened if a later attack breaks the revision more cheaply" {
  var state = contest(two_parcels)
  submit(edit state, "ann", two_bursts(8))
  attack_with(edit state, schedule_of(delays(7, 20)))
  play_night(edit state)

  submit(edit state, "ann", two_bursts(6, nap: 3))
  for _ in 0..attacks_per_task { attack_with(edit state, []) }
  attack_with(edit state, schedule_of(second_burst_delays(2)))
  play_night(edit state)
  expect state.failures.get(("c", "ann", 2, 1))?.defeat.tricks.size == 7
  expect state.trial(("c", "ann", 2)).cheapest?.tricks == 6 and state.house_attacks() == []
}

test "an old form isn't opened if another design's breaks the revision more cheaply" {
  var state = contest(two_parcels)
  submit(edit state, "ann", two_bursts(8))
  submit(edit state, "cyd", two_bursts(6))
  attack_with(edit state, schedule_of(delays(7, 20)))
  attack_with(edit state, schedule_of(second_burst_delays(20)))
  play_night(edit state)

  for designer in ["ann", "cyd"] { submit(edit state, designer, two_bursts(6, nap: 3)) }
  play_night(edit state)
  expect state.house_attacks() == [schedule_of(second_burst_delays(1))]
  expect state.trial(("c", "ann", 2)).cheapest == Break { attack: 3, tricks: 6 }
  expect state.trial(("c", "cyd", 2)).cheapest == Break { attack: 2, tricks: 6 }
}

test "the smallest winning part is opened once, and every design faces it" {
  var state = contest(counter_terms)
  for designer in ["ann", "cyd"] { submit(edit state, designer, counter(8, [5, 7])) }
  submit(edit state, "dee", counter(12, [5]))
  attack_with(edit state, schedule_of(repeats(8)))
  play_night(edit state)

  expect state.house_attacks() == [schedule_of(repeats(5))]
  expect state.trials.all().values().all(it => it.cheapest == Break { attack: 2, tricks: 5 })
  expect state.failures.get(("c", "ann", 1, 1))?.defeat.tricks == schedule_of(repeats(8))
}

test "a part that gives another design its cheapest break has its own parts tried" {
  var state = contest(counter_terms)
  submit(edit state, "ann", counter(8, [7]))

  // This survives eight repeats. Seven have it deliver from an empty note, and five use up its
  // postage.
  Written { sender, receiver } = counter(12, [5])
  submit(edit state, "cyd", Written {
    sender: sender + ["idle | get y | send b |"],
    receiver: receiver + ["c7 | ring t | send y |", "c7 | get b | deliver |"],
  })

  attack_with(edit state, schedule_of(repeats(8)))
  play_night(edit state)

  expect state.house_attacks() == [schedule_of(repeats(7)), schedule_of(repeats(5))]
  expect state.trial(("c", "cyd", 1)).cheapest == Break { attack: 3, tricks: 5 }
}

test "a part of a break that an earlier release saved is opened on the next night" {
  var state = contest(counter_terms)
  submit(edit state, "ann", counter(8, [6]))
  attack_with(edit state, schedule_of(repeats(8)))
  play_only_the_trials(edit state)
  expect state.trial(("c", "ann", 1)).cheapest == Break { attack: 1, tricks: 8 }

  play_night(edit state)
  expect state.trial(("c", "ann", 1)).cheapest == Break { attack: 2, tricks: 6 }
}

// Tries every trick on every note that the postage allows, whether or not it's ever sent.
fn falls_to_one_trick(terms: Terms, design: Design) -> Bool {
  var harms: List<Harm> = [:lose]
  for ticks in 1..=terms.max_delay { harms.extend([:delay(ticks), :repeat(ticks)]) }
  for side in Side.all {
    for note in 1..=terms.postage {
      for harm in harms {
        if play(terms, design, [Trick { side, note, harm }]).fault is not none { return true }
      }
    }
  }

  false
}

// The house's search is proved. This follows what it finds into the saved trials, where a win is
// dropped if it's already an attack, and a design that was played before is searched for less.
test "after a night, no design looks tougher than it is against one trick or none" (seed: u32) {
  first = draw(Int(seed))
  terms = first.terms
  var state = contest(terms), rng = random.new(Int(seed))
  for _ in 0..3 {
    for designer in ["ann", "cyd", "dee"] {
      if rng.chance(0.3) { continue }
      (sender, receiver) = draw_tables(edit rng, terms)
      submit(edit state, designer, Drawn { ..first, sender, receiver }.written())
    }

    attack_with(edit state, draw_schedule(edit rng, terms))

    play_night(edit state)
    for entrant in entrants(state, "c") {
      design = state.design(entrant.key("c"))
      cheapest = state.trial(entrant.key("c")).cheapest?.tricks
      if play(terms, design, []).fault is not none {
        expect cheapest == 0
      } else if terms.budget > 0 and falls_to_one_trick(terms, design) {
        expect cheapest == 1
      } else {
        expect cheapest is not some(0 | 1)
      }
    }
  }
}

fn State.next_report(self) -> Report {
  next_task(self, "c")?.carry_out() else panic("there's work")
}

test "one design's search doesn't count as the next design's" {
  var state = contest()
  for designer in ["ann", "cyd"] { submit(edit state, designer, hopeful) }
  begin_night(edit state)
  anns = state.next_report()
  record(edit state, anns)
  expect refuses(state, after => record(edit after, anns))
}

test "a night records no report twice, and none about a version that it isn't playing" {
  var state = contest(), out_of_turn = List<Report>()
  for designer in ["ann", "cyd"] { submit(edit state, designer, hopeful) }
  play_night(edit state)

  // These would have been due, if Ann hadn't revised her design.
  attack_with(edit state, tricks(["lose sender 2"]))
  var unrevised = copy state
  begin_night(edit unrevised)
  while next_task(unrevised, "c") is some(task) {
    if task.key.1 == "ann" { out_of_turn.push(task.carry_out()) }
    record(edit unrevised, task.carry_out())
  }

  submit(edit state, "ann", rounds(2))
  begin_night(edit state)
  while next_task(state, "c") is some(task) {
    for report in out_of_turn { expect refuses(state, after => record(edit after, report)) }
    out_of_turn.push(task.carry_out())
    record(edit state, task.carry_out())
  }
}

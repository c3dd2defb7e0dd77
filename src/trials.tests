import random
import ./contests { attack_with, contest, refuses, submit }
import ./drawn { draw, draw_schedule, draw_tables, Drawn }
import ./mischief { Harm, Trick }
import ./nights { begin_night, play_night }
import ./samples { alternating_bit, burst, hopeful, rounds, schedule_of, tricks }
import ./tables { Lines, Side, Written }

test "every design faces every attack, however many tasks that takes" {
  var state = contest()
  submit(edit state, "ann", rounds(3))
  submit(edit state, "cyd", rounds(4))
  for _ in 0..120 {
    attack_with(edit state, tricks(["lose sender 2", "lose sender 5", "lose sender 8"]))
  }

  play_night(edit state)

  total = state.attack_count("c")
  expect state.trial(("c", "ann", 1)).faced == total and state.trial(("c", "cyd", 1)).faced == total
  expect state.failures.count_under(("c", "ann")) == total
  expect state.trial(("c", "ann", 1)).cheapest == Break { attack: 1, tricks: 3 }
  expect state.trial(("c", "cyd", 1)) == Trial { notes: 12, ticks: 1, rows: 7, faced: total }
}

test "what the house finds is played against everyone, and is only added once" {
  var state = contest()
  submit(edit state, "ann", alternating_bit)
  submit(edit state, "cyd", hopeful)
  submit(edit state, "dee", hopeful)
  for _ in 0..2 { play_night(edit state) }

  found = state.attacks.all().values().map(attack => attack.tricks)
  expect found == [tricks(["repeat sender 1 after 3"]), tricks(["lose sender 1"])]
  expect state.failures.has(("c", "cyd", 1, 1)) and not state.failures.has(("c", "ann", 1, 2))
}

test "a design that fails on its own is broken with no tricks" {
  var state = contest()
  submit(edit state, "ann", Written { ..hopeful, receiver: [] })
  for _ in 0..2 { play_night(edit state) }
  expect state.attack_count("c") == 1
  expect state.trial(("c", "ann", 1)).cheapest == Break { attack: 1, tricks: 0 }
}

test "a revision faces an old attack's shortened form too" {
  var state = contest()
  submit(edit state, "ann", hopeful)
  attack_with(edit state, tricks(["repeat sender 3 after 6"]))
  play_night(edit state)
  shortened = tricks(["repeat sender 3 after 1"])
  expect state.failures.get(("c", "ann", 1, 1))?.defeat.tricks == shortened

  // This stops listening after tick 3, so it survives the attack but not the published trace.
  receiver: Lines = [
    "idle | start | set t 3 |",
    "idle | get box | deliver |",
    "idle | ring t | | deaf",
  ]
  submit(edit state, "ann", Written { ..hopeful, receiver })
  submit(edit state, "cyd", Written { ..hopeful, receiver })
  play_night(edit state)
  expect state.failures.get(("c", "ann", 2, 1))?.defeat.tricks == shortened
  expect not state.failures.has(("c", "cyd", 1, 1))
}

test "no schedule that beat an earlier version beats a later one unnoticed" (
  picks: [u8; 4],
  seed: u32,
) {
  terms = Terms { budget: 5, timers: 2 }
  designs = [hopeful, alternating_bit, rounds(2), rounds(3)]
  var state = contest(terms), winners = List<(Int, Schedule)>(), rng = random.new(Int(seed))
  for i, pick in picks {
    submit(edit state, "ann", designs[pick % 4])
    for _ in 0..5 { attack_with(edit state, draw_schedule(edit rng, terms)) }

    play_night(edit state)
    key = Entrant { designer: "ann", version: i + 1 }.key("c")
    for (attack, schedule) in winners {
      if play(terms, state.design(key), schedule).fault is none { continue }
      expect state.failures.has(("c", "ann", i + 1, attack))
      expect state.trial(key).cheapest is some(cheapest) and cheapest.tricks <= schedule.size
    }

    for ((_, _, _, attack), failure) in state.failures.all().under(key).to_list() {
      expect play(terms, state.design(key), failure.defeat.tricks).fault == failure.defeat.fault
      winners.extend([(attack, state.attack("c", attack).tricks), (attack, failure.defeat.tricks)])
    }
  }
}

test "an attack costs a revision as much as it costs a newcomer with the same tables" {
  var state = contest(Terms { goal: :at_least_once, parcels: 2, budget: 7 })
  submit(edit state, "ann", burst([1, 1, 1, 1, 2, 2, 2, 2]))
  losses = List.filled_by(7, i => "lose sender {i + 1}")
  attack_with(edit state, schedule_of(losses))
  play_night(edit state)

  // The first four tricks still beat this, but now the last three do too.
  for designer in ["ann", "cyd"] { submit(edit state, designer, burst([2, 2, 2, 2, 1, 1, 1])) }
  play_night(edit state)
  expect state.trial(("c", "cyd", 1)).cheapest == Break { attack: 1, tricks: 3 }
  expect state.trial(("c", "ann", 2)).cheapest == Break { attack: 1, tricks: 3 }
}

// Tries every trick on every note that the postage allows, whether or not it's ever sent.
fn falls_to_one_trick(terms: Terms, design: Design) -> Bool {
  var harms: List<Harm> = [:lose]
  for ticks in 1..=terms.max_delay { harms.extend([:delay(ticks), :repeat(ticks)]) }
  for side in Side.all {
    for note in 1..=terms.postage {
      for harm in harms {
        if play(terms, design, [Trick { side, note, harm }]).fault is not none { return true }
      }
    }
  }

  false
}

// The house's search is proved. This follows what it finds into the saved trials, where a win is
// dropped if it's already an attack, and a design that was played before is searched for less.
test "after a night, no design looks tougher than it is against one trick or none" (seed: u32) {
  first = draw(Int(seed))
  terms = first.terms
  var state = contest(terms), rng = random.new(Int(seed))
  for _ in 0..3 {
    for designer in ["ann", "cyd", "dee"] {
      if rng.chance(0.3) { continue }
      (sender, receiver) = draw_tables(edit rng, terms)
      submit(edit state, designer, Drawn { ..first, sender, receiver }.written())
    }

    attack_with(edit state, draw_schedule(edit rng, terms))

    play_night(edit state)
    for entrant in entrants(state, "c") {
      design = state.design(entrant.key("c"))
      cheapest = state.trial(entrant.key("c")).cheapest?.tricks
      if play(terms, design, []).fault is not none {
        expect cheapest == 0
      } else if terms.budget > 0 and falls_to_one_trick(terms, design) {
        expect cheapest == 1
      } else {
        expect cheapest is not some(0 | 1)
      }
    }
  }
}

fn State.next_report(self) -> Report {
  next_task(self, "c")?.carry_out() else panic("there's work")
}

test "one design's search doesn't count as the next design's" {
  var state = contest()
  for designer in ["ann", "cyd"] { submit(edit state, designer, hopeful) }
  begin_night(edit state)
  anns = state.next_report()
  record(edit state, anns)
  expect refuses(state, after => record(edit after, anns))
}

test "a night records no report twice, and none about a version that it isn't playing" {
  var state = contest(), out_of_turn = List<Report>()
  for designer in ["ann", "cyd"] { submit(edit state, designer, hopeful) }
  play_night(edit state)

  // These would have been due, if Ann hadn't revised her design.
  attack_with(edit state, tricks(["lose sender 2"]))
  var unrevised = copy state
  begin_night(edit unrevised)
  while next_task(unrevised, "c") is some(task) {
    if task.entrant.designer == "ann" { out_of_turn.push(task.carry_out()) }
    record(edit unrevised, task.carry_out())
  }

  submit(edit state, "ann", rounds(2))
  begin_night(edit state)
  while next_task(state, "c") is some(task) {
    for report in out_of_turn { expect refuses(state, after => record(edit after, report)) }
    out_of_turn.push(task.carry_out())
    record(edit state, task.carry_out())
  }
}

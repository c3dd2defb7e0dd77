import ./contests { attack_with, contest, house_attacks, submit }
import ./nights { play_night, play_only_the_trials }
import ./samples { burst, delays, schedule_of, sleepy, sleepy_terms }
import ./state { Break, State }
import ./tables { Written }
import ./trials { attacks_per_task }

// Ann's first design has been played, and Bob's long delays were shortened to the shortest.
fn after_long_delays() -> State {
  var state = contest(sleepy_terms)
  submit(edit state, "ann", sleepy(8))
  attack_with(edit state, schedule_of(delays(8, 20)))
  play_night(edit state)
  state
}

test "a shortened form isn't opened if its attack breaks the revision as cheaply" {
  var state = after_long_delays()
  submit(edit state, "ann", sleepy(each(7, 8)))
  play_night(edit state)
  expect state.trial(("c", "ann", 2)).cheapest?.attack == 1 and house_attacks(state) == []
}

test "an old form is opened as it was shortened for the revision, once for all who share it" {
  var state = after_long_delays()
  for designer in ["cyd", "dee"] { submit(edit state, designer, sleepy(8)) }
  play_night(edit state)

  submit(edit state, "ann", sleepy(8, nap: 3))
  for designer in ["cyd", "dee"] { submit(edit state, designer, sleepy(7, nap: 3)) }
  play_night(edit state)
  expect house_attacks(state) == [schedule_of(delays(7, 1)), schedule_of(delays(8, 1))]
}

test "a break that an earlier release saved is opened on the next night, if it's still ranked" {
  is_revised_again = each(false, true)
  var state = after_long_delays()
  submit(edit state, "ann", sleepy(8, nap: 3))
  play_only_the_trials(edit state)
  expect state.trial(("c", "ann", 2)).cheapest == Break { attack: 1, tricks: 8 }

  if is_revised_again { submit(edit state, "ann", sleepy(8)) }
  play_night(edit state)
  expected: List<Schedule> = if is_revised_again { [] } else { [schedule_of(delays(8, 1))] }
  expect house_attacks(state) == expected
}

test "an old form is opened if its attack breaks the revision too, but with more tricks" {
  var state = contest(Terms { goal: :at_least_once, parcels: 2, budget: 8 })
  submit(edit state, "ann", burst([1, 1, 1, 2, 2, 2, 2, 2]))
  losses = List.filled_by(8, i => "lose sender {i + 1}")
  attack_with(edit state, schedule_of(losses))
  play_night(edit state)

  // The attack is shortened to its last five tricks now, and its old form has the first three.
  submit(edit state, "ann", burst([2, 2, 2, 1, 1, 1, 1, 1]))
  play_night(edit state)
  expect state.trial(("c", "ann", 2)).cheapest == Break { attack: 1, tricks: 3 }
  expect house_attacks(state).last() == schedule_of(losses[..3])
}

// Sends parcel 1 in notes 1 to 7, and then parcel 2 in this many more, to a receiver that stops
// listening after tick 2.
fn two_bursts(copies: Int, nap: Int? = none) -> Written {
  Written {
    sender: [
      "idle | start | {"send box with 1, ".repeat(7)} set t 1 |",
      "idle | ring t | {List.filled(copies, "send box with 2").join(", ")} |",
    ],
    receiver: sleepy(1, nap).receiver.map(row => row.replace("start | set t 1", "start | set t 2")),
  }
}

const two_parcels = Terms { ..sleepy_terms, parcels: 2 }

// Delays six notes that have parcel 2.
fn second_burst_delays(ticks: Int) -> List<Text> { copy delays(13, ticks)[7..] }

test "an old form isn't opened if a later attack breaks the revision more cheaply" {
  var state = contest(two_parcels)
  submit(edit state, "ann", two_bursts(8))
  attack_with(edit state, schedule_of(delays(7, 20)))
  play_night(edit state)

  submit(edit state, "ann", two_bursts(6, nap: 3))
  for _ in 0..attacks_per_task { attack_with(edit state, []) }
  attack_with(edit state, schedule_of(second_burst_delays(2)))
  play_night(edit state)
  expect state.failures.get(("c", "ann", 2, 1))?.defeat.tricks.size == 7
  expect state.trial(("c", "ann", 2)).cheapest?.tricks == 6 and house_attacks(state) == []
}

test "an old form isn't opened if another design's breaks the revision more cheaply" {
  var state = contest(two_parcels)
  submit(edit state, "ann", two_bursts(8))
  submit(edit state, "cyd", two_bursts(6))
  attack_with(edit state, schedule_of(delays(7, 20)))
  attack_with(edit state, schedule_of(second_burst_delays(20)))
  play_night(edit state)

  for designer in ["ann", "cyd"] { submit(edit state, designer, two_bursts(6, nap: 3)) }
  play_night(edit state)
  expect house_attacks(state) == [schedule_of(second_burst_delays(1))]
  expect state.trial(("c", "ann", 2)).cheapest == Break { attack: 3, tricks: 6 }
  expect state.trial(("c", "cyd", 2)).cheapest == Break { attack: 2, tricks: 6 }
}

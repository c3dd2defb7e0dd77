import ./contests { attack_with, contest, house_attacks, submit }
import ./nights { play_night, play_only_the_trials }
import ./samples { counter, counter_terms, repeats, schedule_of }
import ./state { Break }
import ./tables { Written }

test "the smallest winning part is opened once, and every design faces it" {
  var state = contest(counter_terms)
  for designer in ["ann", "cyd"] { submit(edit state, designer, counter(8, [5, 7])) }
  submit(edit state, "dee", counter(12, [5]))
  attack_with(edit state, schedule_of(repeats(8)))
  play_night(edit state)

  expect house_attacks(state) == [schedule_of(repeats(5))]
  expect state.trials.all().values().all(it => it.cheapest == Break { attack: 2, tricks: 5 })
  expect state.failures.get(("c", "ann", 1, 1))?.defeat.tricks == schedule_of(repeats(8))
}

test "a part that gives another design its cheapest break has its own parts tried" {
  var state = contest(counter_terms)
  submit(edit state, "ann", counter(8, [7]))

  // This survives eight repeats. Seven have it deliver from an empty note, and five use up its
  // postage.
  Written { sender, receiver } = counter(12, [5])
  submit(edit state, "cyd", Written {
    sender: sender + ["idle | get y | send b |"],
    receiver: receiver + ["c7 | ring t | send y |", "c7 | get b | deliver |"],
  })

  attack_with(edit state, schedule_of(repeats(8)))
  play_night(edit state)

  expect house_attacks(state) == [schedule_of(repeats(7)), schedule_of(repeats(5))]
  expect state.trial(("c", "cyd", 1)).cheapest == Break { attack: 3, tricks: 5 }
}

test "a part of a break that an earlier release saved is opened on the next night" {
  var state = contest(counter_terms)
  submit(edit state, "ann", counter(8, [6]))
  attack_with(edit state, schedule_of(repeats(8)))
  play_only_the_trials(edit state)
  expect state.trial(("c", "ann", 1)).cheapest == Break { attack: 1, tricks: 8 }

  play_night(edit state)
  expect state.trial(("c", "ann", 1)).cheapest == Break { attack: 2, tricks: 6 }
}

import ./contests { attack_with, contest, refuses, submit }
import ./samples { rest, rounds, tricks }
import ./state { Break, Calendar, Credit }

// The house's random schedules find nothing against REST 4 with this seed.
const unlucky_seed = 0

fn last_night(designs: [(Str, Written)]) -> State {
  var state = contest(calendar: Calendar { nights: 0, next_night: none, last_night: 1 })
  for (designer, written) in designs { submit(edit state, designer, written) }
  entrants = trials.entrants(state, "c")
  state.playing.insert("c", Night { number: 1, seed: unlucky_seed, entrants })
  state
}

fn State.play_trials(edit self) {
  while trials.next_task(self, "c") is some(task) { trials.record(edit self, task.carry_out()) }
}

fn State.examine(edit self) {
  begin(edit self, "c")
  while next_task(self, "c") is some(task) { record(edit self, task.carry_out()) }
  @play_trials()
}

test "an opponent keeps the point for a break that the examination betters" {
  var state = last_night([("ann", rest(4))])
  three = tricks(["delay sender 1 by 1", "delay receiver 1 by 1", "delay sender 2 by 6"])
  attack_with(edit state, three)
  state.play_trials()
  expect state.trial(("c", "ann", 1)).cheapest == Break { attack: 1, tricks: 3 }

  state.examine()
  final = ranking.of_night(state, "c", Moment.epoch())
  expect final.designs[0].trial.cheapest == Break { attack: 2, tricks: 2 }
  expect final.opponents == [Credit { opponent: "Bob", points: 1 }]
}

test "a win joins the attacks once, and every design faces it" {
  var state = last_night([("ann", rest(5)), ("cyd", rest(4)), ("dee", rest(4))])
  state.play_trials()
  expect state.attack_count("c") == 0

  state.examine()
  expect state.attack_count("c") == 1 and state.trials.all().values().all(it => it.faced == 1)
  expect state.trials.all().values().map(it => it.cheapest?.tricks) == [none, some(2), some(2)]
}

test "a break that's already the cheapest isn't found again" {
  var state = last_night([("ann", rest(4))])
  two = tricks(["delay sender 1 by 2", "delay sender 2 by 6"])
  attack_with(edit state, two)
  state.play_trials()
  state.examine()
  expect state.attack_count("c") == 1 and state.examination(("c", "ann", 1)).safe_up_to() == 1
}

test "a report is only recorded once, and for its own tables" {
  var state = last_night([("ann", rounds(4))])
  state.play_trials()
  task = next_task(state, "c") else panic("there's work")
  for other in [Task { ..task, written: rest(5) }, Task { ..task, terms: Terms { max_delay: 1 } }] {
    report = other.carry_out()
    expect refuses(state, after => record(edit after, report))
  }

  report = task.carry_out()
  record(edit state, report)
  expect refuses(state, after => record(edit after, report))
  expect next_task(state, "c")?.so_far.games == games_per_task
}

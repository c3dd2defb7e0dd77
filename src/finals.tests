import ./contests { attack_with, contest, first_night_due, refuses, submit }
import ./nights { begin_night, finish_night, play_up_to_the_examination }
import ./samples { rest, rounds, tricks }
import ./state { Break, Calendar, Credit }

// With the tests' seed, the house's random schedules miss the two tricks that break `rest(4)`.
fn last_night(designs: [(Str, Written)]) -> State {
  var state = contest(calendar: Calendar { ..first_night_due, last_night: 1 })
  for (designer, written) in designs { submit(edit state, designer, written) }
  state
}

test "an opponent keeps the point for a break that the examination betters" {
  var state = last_night([("ann", rest(4))])
  three = tricks(["delay sender 1 by 1", "delay receiver 1 by 1", "delay sender 2 by 6"])
  attack_with(edit state, three)
  play_up_to_the_examination(edit state)
  expect state.trial(("c", "ann", 1)).cheapest == Break { attack: 1, tricks: 3 }

  finish_night(edit state)
  final = state.rankings.get("c") else panic("the night was published")
  expect final.designs[0].trial.cheapest == Break { attack: 2, tricks: 2 }
  expect final.opponents == [Credit { opponent: "Bob", points: 1 }]
}

test "a win joins the attacks once, and every design faces it" {
  var state = last_night([("ann", rest(5)), ("cyd", rest(4)), ("dee", rest(4))])
  play_up_to_the_examination(edit state)
  expect state.attack_count("c") == 0

  finish_night(edit state)
  expect state.attack_count("c") == 1 and state.trials.all().values().all(it => it.faced == 1)
  expect state.trials.all().values().map(it => it.cheapest?.tricks) == [none, some(2), some(2)]
}

test "a break that's already the cheapest isn't found again" {
  var state = last_night([("ann", rest(4))])
  two = tricks(["delay sender 1 by 2", "delay sender 2 by 6"])
  attack_with(edit state, two)
  play_up_to_the_examination(edit state)
  finish_night(edit state)
  expect state.attack_count("c") == 1 and state.examination(("c", "ann", 1)).safe_up_to() == 1
}

test "a report is only recorded once, and for its own tables" {
  var state = last_night([("ann", rounds(4))])
  play_up_to_the_examination(edit state)
  task = next_task(state, "c") else panic("there's work")
  for other in [Task { ..task, written: rest(5) }, Task { ..task, terms: Terms { max_delay: 1 } }] {
    report = other.carry_out()
    expect refuses(state, after => record(edit after, report))
  }

  report = task.carry_out()
  record(edit state, report)
  expect refuses(state, after => record(edit after, report))
  expect next_task(state, "c")?.so_far.games == games_per_task
}

test "an examination only begins on a last night, and only once" {
  var usual = contest(), last = last_night([])
  begin_night(edit usual)
  play_up_to_the_examination(edit last)
  expect refuses(usual, after => begin(edit after, "c"))
  expect refuses(last, after => begin(edit after, "c"))
}

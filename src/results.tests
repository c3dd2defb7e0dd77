import ./contests { contest }
import ./examination { Examination }
import ./referee { Fault }
import ./samples { hopeful, parsed, tricks }
import ./shorten { Defeat }
import ./state { Attack, Break, Calendar, Entrant, Ranking, Trial }

// Returns what's shown, after this many nights, of a failure that the second night found.
fn shown(nights: Int, fault: Fault, phrases: [Str]) -> FailureView? {
  var state = contest(calendar: Calendar { nights, next_night: none })
  state.add_attack("c", Attack { opponent: none, tricks: [], night: 1 })
  failure = Failure { defeat: Defeat { fault, tricks: tricks(phrases) }, night: 2 }
  published(state, "c", parsed(hopeful), 1, failure)
}

test "a failure is hidden until its night is over" {
  nights = each(1, 2, 3)
  expect (shown(nights, :missing(3), ["lose sender 3"]) is none) == (nights == 1)
}

test "a failure isn't shown with tricks that don't produce it" {
  expect shown(2, :missing(3), []) fails error.Error { status: 500, .. }
  expect shown(2, :missing(2), ["lose sender 3"]) fails error.Error { status: 500, .. }
}

test "a final ranking that an earlier release published keeps its order" {
  var state = contest(calendar: Calendar { nights: 2, next_night: none, last_night: 2 })
  var designs = List<Standing>()
  padded = Trial { notes: 23, ticks: 3, rows: 8 }
  plain = Trial { notes: 9, ticks: 1, rows: 6, cheapest: Break { attack: 1, tricks: 3 } }
  for (designer, trial) in [("bob", padded), ("ann", plain)] {
    entrant = Entrant { designer, version: 1 }
    state.designers.insert(("c", designer), designer)
    state.examinations.insert(entrant.key("c"), Examination { size: 3, is_over: true })
    designs.push(Standing { entrant, trial, failures: 0, submitted_at: Moment.epoch() })
  }

  ranking = Ranking { night: 2, published_at: Moment.epoch(), attacks: 1, designs, opponents: [] }
  state.rankings.insert("c", ranking)
  expect ranking_view(state, "c").designs.map(it => (it.place, it.designer, it.safe_up_to))
    == [(1, "bob", some(2)), (2, "ann", some(2))]
}

import ./referee { Fault }
import ./samples { hopeful, parsed, tricks }
import ./shorten { Defeat }
import ./state { Attack, Calendar, Challenge, Person }
import ./terms { Terms }

// Returns what's shown, after this many nights, of a failure that the second night found.
fn shown(nights: Int, fault: Fault, phrases: [Str]) -> FailureView? {
  var state = State {}
  setter = Person { id: "bo", name: "Bo" }
  challenge = Challenge { setter, title: "T", brief: "", terms: Terms {}, set_at: Moment.epoch() }
  state.challenges.insert("c", challenge)
  state.calendars.insert("c", Calendar { nights, next_night: none })
  state.add_attack("c", Attack { opponent: none, tricks: [], night: 1 })
  failure = Failure { defeat: Defeat { fault, tricks: tricks(phrases) }, night: 2 }
  published(state, "c", parsed(hopeful), 1, failure)
}

test "a failure is hidden until its night is over" {
  nights = each(1, 2, 3)
  expect (shown(nights, :missing(3), ["lose sender 3"]) is none) == (nights == 1)
}

test "a failure isn't shown with tricks that don't produce it" {
  expect shown(2, :missing(3), []) fails error.Error { status: 500, .. }
  expect shown(2, :missing(2), ["lose sender 3"]) fails error.Error { status: 500, .. }
}

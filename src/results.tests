import ./shorten { Defeat }
import ./state { Attack, Calendar }

test "a failure is hidden until its night is over" {
  nights = each(1, 2, 3)
  var state = State {}
  state.calendars.insert("c", Calendar { nights, next_night: none })
  state.add_attack("c", Attack { opponent: none, tricks: [], night: 1 })
  failure = Failure { defeat: Defeat { fault: :missing(1), tricks: [] }, night: 2 }
  expect (published(state, "c", 1, failure) is none) == (nights == 1)
}

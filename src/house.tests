import ./samples { alternating_bit, hopeful, parsed, rounds, tricks }
import ./tables { Written }

fn found(written: Written, allowance: Budget, seed: Int = 0) -> Schedule? {
  search(Terms {}, parsed(written), allowance, seed)
}

expect found(Written { sender: [], receiver: [] }, 0) == tricks([])
expect found(hopeful, 0) is none
expect found(hopeful, 1) == tricks(["lose sender 1"])
expect found(alternating_bit, 3) == tricks(["repeat sender 1 after 3"])

test "the house tries the last note at the longest delay" {
  terms = Terms { goal: :at_least_once, parcels: 1, max_delay: 20 }

  // This takes a second "go" as a new request, but only if it comes 20 ticks after the first.
  written = Written {
    sender: [
      "idle | start  | send box with 1, send box with 1 |",
      "idle | get go | set t 19 | busy",
      "busy | ring t | | late",
      "late | get go | send box |",
    ],
    receiver: ["idle | get box | deliver, send go | done", "done | get box | deliver |"],
  }

  expect search(terms, parsed(written, terms), 1, 0) == tricks(["repeat receiver 1 after 20"])
}

test "the house keeps to its allowance, and never beats a design that's sound" (seed: Int) {
  expect found(rounds(2), 1, seed) is none
  expect found(rounds(3), 2, seed) is none
  expect found(rounds(4), 3, seed) is none
}

test "its gambles find a weakness that takes two tricks" {
  expect found(rounds(2), 2, each(0..5))?.size == 2
}

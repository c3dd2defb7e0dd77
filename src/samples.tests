// Designs and tricks that several modules' tests share. A design is for the default terms unless
// its comment names others.
import ./mischief { Schedule, Trick }
import ./tables { Design, Lines, Written }
import ./terms { Terms }

pub fn tricks(phrases: [Str]) -> Schedule {
  phrases.map(phrase => Trick.read(phrase) else panic("a test's trick is well formed"))
}

pub fn schedule_of(phrases: [Text]) -> Schedule { tricks(phrases.map(phrase => phrase[..])) }

// Delays each of the sender's first notes by the same number of ticks.
pub fn delays(notes: Int, ticks: Int) -> List<Text> {
  List.filled_by(notes, i => "delay sender {i + 1} by {ticks}")
}

// Repeats the sender's first note this many times.
pub fn repeats(count: Int) -> List<Text> { List.filled(count, "repeat sender 1 after 1") }

pub fn parsed(written: Written, terms: Terms = Terms {}) -> Design {
  tables.parse(terms, written) catch _ { panic("a test's design is well formed") }
}

// Sends everything once, and hopes. One trick breaks it.
pub const hopeful = Written {
  sender: ["idle | start | send box with 1, send box with 2, send box with 3 |"],
  receiver: ["idle | get box | deliver |"],
}

// Sends these parcels at once, each in a note of its own, so it's for terms with just those
// parcels.
pub fn burst(parcels: [Int]) -> Written {
  sends = parcels.map(parcel => "send box with {parcel}").join(", ")
  Written { ..hopeful, sender: ["idle | start | {sends} |"] }
}

// The alternating bit protocol. It survives losses, but not a stale copy of parcel 1.
pub const alternating_bit = Written {
  sender: [
    "idle  | start      | send odd with 1, set retry 3  | one",
    "one   | ring retry | send odd with 1, set retry 3  |",
    "one   | get got_odd | send even with 2, set retry 3 | two",
    "two   | ring retry | send even with 2, set retry 3 |",
    "two   | get got_even | send odd with 3, set retry 3  | three",
    "three | ring retry | send odd with 3, set retry 3  |",
    "three | get got_odd | stop retry                    | done",
  ],
  receiver: [
    "idle | get odd  | deliver, send got_odd  | flip",
    "idle | get even | send got_even          |",
    "flip | get even | deliver, send got_even | idle",
    "flip | get odd  | send got_odd           |",
  ],
}

// The alternating bit, with a rest of this many ticks before each new parcel.
pub fn rest(ticks: Int) -> Written {
  Written {
    ..alternating_bit,
    sender: [
      "idle  | start        | send odd with 1, set t 3  | one",
      "one   | ring t       | send odd with 1, set t 3  |",
      "one   | get got_odd  | set t {ticks}             | rest1",
      "rest1 | ring t       | send even with 2, set t 3 | two",
      "two   | ring t       | send even with 2, set t 3 |",
      "two   | get got_even | set t {ticks}             | rest2",
      "rest2 | ring t       | send odd with 3, set t 3  | three",
      "three | ring t       | send odd with 3, set t 3  |",
      "three | get got_odd  | stop t                    | done",
    ],
  }
}

// Sends `count` rounds of all three parcels, `gap` ticks apart. Each parcel has its own type of
// note, so it takes `count` tricks to break. The rounds come after `junk` bursts of seven notes
// that the receiver ignores.
pub fn rounds(count: Int, gap: Int = 1, junk: Int = 0) -> Written {
  bursts = junk + count
  sender: Lines = List.filled_by(bursts, at => {
    cue = if at == 0 { "idle | start" } else { "s{at} | ring t" }
    round = "send a with 1, send b with 2, send c with 3"
    actions = if at < junk {
      "{"send z, ".repeat(7)}set t 1"
    } else if at < bursts - 1 {
      "{round}, set t {gap}"
    } else {
      round
    }

    "{cue} | {actions} | s{at + 1}"
  })

  Written {
    sender,
    receiver: [
      "idle | get a | deliver | one",
      "one  | get b | deliver | two",
      "two  | get c | deliver | done",
    ],
  }
}

// With a gap of seven ticks, no delay carries a note into the next round.
pub const plain = rounds(3, gap: 7)

// Three losses break this too, but it has too many schedules of three tricks to try them all.
pub const padded = rounds(3, gap: 7, junk: 2)

// For `sleepy_terms`. This sends several copies at once, and listens in tick 1. It's then deaf for
// good, or for `nap` ticks, in which case it survives long delays but not short ones.
pub fn sleepy(copies: Int, nap: Int? = none) -> Written {
  sends = List.filled(copies, "send box with 1").join(", ")
  sleep: Lines = if nap is some(ticks) {
    [
      "idle | ring t | set t {ticks} | deaf",
      "deaf | ring t | | awake",
      "awake | get box | deliver |",
    ]
  } else {
    ["idle | ring t | | deaf"]
  }

  listen: Lines = ["idle | start | set t 1 |", "idle | get box | deliver |"]
  Written { sender: ["idle | start | {sends} |"], receiver: listen + sleep }
}

pub const sleepy_terms = Terms { goal: :at_least_once, parcels: 1, budget: 8, max_delay: 20 }

// For `persistent_terms`. It resends its parcel until that's acknowledged, with time for four
// tries.
pub const persistent = Written {
  sender: [
    "idle | start  | send box with 1, set t 3 |",
    "idle | ring t | send box with 1, set t 3 |",
    "idle | get ok | stop t                   |",
  ],
  receiver: ["idle | get box | deliver, send ok |"],
}

pub const persistent_terms = Terms { goal: :at_least_once, parcels: 1, deadline: 10, max_delay: 1 }

// For `third_time_terms`, within which its only break is to repeat the first note twice.
pub const third_time_unlucky = Written {
  sender: ["idle | start | send a with 1, send b with 1, send b with 1 |"],
  receiver: [
    "idle | get a | deliver | one",
    "idle | get b | deliver | done",
    "one  | get a |         | two",
    "two  | get a | deliver |",
  ],
}

pub const third_time_terms = Terms { goal: :exactly_once, parcels: 1, budget: 2, max_delay: 1 }

// For the default terms with one parcel. Three repeats of the first note get it delivered twice,
// and two of them run the receiver out of postage.
pub const two_weaknesses = Written {
  sender: ["idle | start | send a with 1{", send b with 1".repeat(7)} |"],
  receiver: [
    "idle  | get a  | deliver         | one",
    "idle  | get b  | deliver         | one",
    "one   | get a  |                 | two",
    "two   | get a  | set t 9         | three",
    "three | get a  | deliver         |",
    "*     | ring t | send x, set t 1 |",
  ],
}

// For `counter_terms`. This counts the repeats of the first note, and delivers the parcel again at
// the `most`th. If there are just as many as one of the `traps`, it commits a foul later on.
pub fn counter(most: Int, traps: [Int]) -> Written {
  first: Lines = [
    "idle | get a | deliver, set t 20 | c0",
    "idle | get b | deliver, set t 20 | c0",
    "c{most - 1} | get a | deliver |",
  ]

  counts: Lines = List.filled_by(most - 1, i => "c{i} | get a | | c{i + 1}")
  fouls: Lines = traps.map(count => "c{count} | ring t | send x, set t 1 |")
  Written { ..two_weaknesses, receiver: first + counts + fouls }
}

pub const counter_terms = Terms { parcels: 1, budget: 8, states: 32 }

// As many rows as a table can have, each as long as it can be. They do nothing.
const longest_table: Lines = List.filled_by(100, i => "s{i / 4} | get n{i % 4} | |".pad_end(200))

// For terms that allow 26 states or more.
pub const largest = Written { sender: longest_table, receiver: longest_table }

// Builds a State for the tests that need no server. Its one challenge has the id "c".
import sim
import tasks
import ./mischief { Schedule }
import ./state { Attack, Calendar, Challenge, Person, State, Version, VersionKey }
import ./tables { Written }
import ./terms { Terms }

pub const ann = Person { id: "ann", name: "Ann" }
pub const bob = Person { id: "bob", name: "Bob" }

pub fn challenge_by(setter: Person, terms: Terms = Terms {}) -> Challenge {
  Challenge { setter, title: "Three parcels", brief: "", terms, set_at: Moment.epoch() }
}

pub const first_night_due = Calendar { nights: 0, next_night: Moment.epoch() }

// Returns a State in which Ann has set the challenge.
pub fn contest(terms: Terms = Terms {}, calendar: Calendar? = first_night_due) -> State {
  var state = State {}
  state.challenges.insert("c", challenge_by(ann, terms))
  if calendar is some(given) { state.calendars.insert("c", given) }
  state
}

// Enters a design, or revises it.
pub fn submit(edit state: State, designer: Str, written: Written) {
  state.designers.put(("c", designer), designer)
  key: VersionKey = ("c", designer, state.latest_version("c", designer) + 1)
  state.versions.insert(key, Version { written, submitted_at: Moment.epoch() })
}

// Adds an open attack of Bob's.
pub fn attack_with(edit state: State, tricks: Schedule) {
  state.add_attack("c", Attack { opponent: bob, tricks, night: 1 })
}

pub fn house_attacks(state: State) -> List<Schedule> {
  state.attacks.all().values().filter(it => it.opponent is none).map(it => it.tricks)
}

// Returns whether this edit panics. It's tried on a copy.
pub fn refuses(state: State, make_edit: concurrent fn(edit State)) -> Bool {
  sim.allow_panics(1)
  tasks.isolated(() => {
    var after = copy state
    make_edit(edit after)
  }) catch _ {
    return true
  }

  false
}

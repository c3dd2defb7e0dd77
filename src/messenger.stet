// One side of a design while it's played. This is the only code that follows a table, and all it's
// told about the world is a Cue, so it can't act on the other side, the schedule or the clock.
import ./tables { Cue, idle, Row, StateId, Table, TimerId }

// `timers` has the ticks that are left on each running timer. One with 0 left is due to ring.
pub type Messenger { pub readonly state: StateId, timers: List<Size?> }

pub fn Messenger.new(rules: Table) -> Messenger {
  Messenger { state: idle, timers: List.filled_by(rules.timers.size, _ => none) }
}

// Follows the row for a cue, and returns it so that the caller can send and deliver what it says.
// A cue that has no row is ignored.
pub fn Messenger.react(edit self, rules: Table, cue: Cue) -> read Row? {
  row = try rules.row_for(@state, cue)
  for action in row.actions {
    match action {
      :set(timer, ticks) => @timers[timer] = ticks
      :stop(timer) => @timers[timer] = none
      :send(_, _) | :deliver => {}
    }
  }

  if row.next is some(next) { @state = next }
  row
}

pub fn Messenger.pass_a_tick(edit self) {
  for edit timer in @timers {
    if timer is some(left) and left > 0 { timer = left - 1 }
  }
}

// Stops the first timer that's due, and returns it.
pub fn Messenger.take_due_timer(edit self) -> TimerId? {
  timer = try @timers.find(some(0))
  @timers[timer] = none
  timer
}

pub fn Messenger.has_running_timer(self) -> Bool { @timers.any(timer => timer is not none) }

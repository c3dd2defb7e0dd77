// One side of a design while it's played. This is the only code that follows a table, and all it's
// told about the world is a Cue, so it can't act on the other side, the schedule or the clock.
import ./alone { alarms_after, no_alarms, row_in, with_alarm }
import ./tables { Cue, idle, Row, StateId, Table, TimerId }
import ./timetable { none_before }

// `timers` has the ticks that are left on each running timer. One with 0 left is due to ring.
pub type Messenger { pub readonly state: StateId, timers: List<Size?> }

// Returns the tick at which each running timer will ring, if this one is `now`.
pub spec fn Messenger.alarms(self, now: Int) -> [Int?] {
  claim none_before(result, now)

  @timers.map(timer => if timer is some(left) { some(now + left) } else { none })
}

pub fn Messenger.new(rules: Table) -> Messenger {
  claim result.state == idle and result.alarms(0) == no_alarms(rules)

  Messenger { state: idle, timers: List.filled_by(rules.timers.size, _ => none) }
}

// Follows the row for a cue, and returns it so that the caller can send and deliver what it says.
// A cue that has no row is ignored.
pub fn Messenger.react(edit self, rules: Table, cue: Cue) -> read Row? {
  claim result == row_in(rules, old @state, cue)
  claim @state == (result?.next else old @state)
  claim every now: Int {
    @alarms(now) == alarms_after((old self).alarms(now), result?.actions else [], now)
  }

  row = try rules.row_for(@state, cue)
  for done, action in row.actions {
    invariant every now: Int {
      @alarms(now) == alarms_after((old self).alarms(now), row.actions[..done], now)
    }

    match action {
      :set(timer, ticks) => @timers[timer] = ticks
      :stop(timer) => @timers[timer] = none
      :send(_, _) | :deliver => {}
    }
  }

  if row.next is some(next) { @state = next }
  row
}

pub fn Messenger.pass_a_tick(edit self) {
  claim @state == old @state
  claim every now: Int {
    if not (old self).alarms(now).has(now) { @alarms(now + 1) == (old self).alarms(now) }
  }

  for edit timer in @timers {
    if timer is some(left) and left > 0 { timer = left - 1 }
  }
}

// Stops the first timer that's due, and returns it.
pub fn Messenger.take_due_timer(edit self) -> TimerId? {
  claim @state == old @state
  claim every now: Int { result == (old self).alarms(now).find(now) }
  claim if result is none { self == old self }
  claim every now: Int {
    if result is some(timer) {
      @alarms(now) == with_alarm((old self).alarms(now), timer, none)
    }
  }

  timer = try @timers.find(some(0))
  @timers[timer] = none
  timer
}

pub fn Messenger.has_running_timer(self) -> Bool {
  claim every now: Int {
    result or every alarm in @alarms(now) { alarm is none }
  }

  @timers.any(timer => timer is not none)
}

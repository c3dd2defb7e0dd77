// What it means for a side to act alone, in README.md's words. Nothing here runs. `game.play` is
// proved to keep to it, so it mustn't call the code that follows a table.
//
// A Player is worked out from one side's table and its own events. The other side, the schedule and
// the post are out of its sight.
import ./game { Event, Note, Reaction }
import ./referee { Fault }
import ./tables { Action, Cue, idle, Row, Side, StateId, Table, TimerId }
import ./terms { Parcel, Terms }

pub spec data Player {
  state: StateId = idle,
  alarms: List<Int?>,        // the tick at which each timer is to ring, if it's running
  cued_at: Int? = none,      // the tick of its latest cue, or none before it starts
  in_hand: Parcel? = none,   // what was in the note that cued it
  to_do: List<Action> = [],  // the sends and deliveries that are left in that cue's row
  notes_sent: Int = 0,
}

// Each of the side's events is the one that its table calls for, given its own events before that.
pub spec fn follows_table(rules: Table, side: Side, events: [Event]) -> Bool {
  last = events.last() else return true
  earlier = events[..events.size - 1]
  follows_table(rules, side, earlier)
    and (last.side != side or player_after(rules, side, earlier).may(rules, last))
}

pub spec fn player_after(rules: Table, side: Side, events: [Event]) -> Player {
  claim result.alarms.size == rules.timers.size

  last = events.last() else return Player { alarms: no_alarms(rules) }
  player = player_after(rules, side, events[..events.size - 1])
  if last.side == side { player.after(rules, last) } else { player }
}

pub spec fn Player.may(self, rules: Table, event: Event) -> Bool {
  match event.deed {
    :reacted(reaction) => {
      row = row_in(rules, @state, reaction.cue)
      @to_do.is_empty()
        and @can_notice(reaction.cue, reaction.note, event.tick)
        and reaction.row == row?.number
        and reaction.before == @state
        and reaction.after == (row?.next else @state)
    }
    :sent(note) => @cued_at == event.tick
      and @to_do.first() == some(:send(note.kind, note.parcel))
      and note.from == event.side
      and note.number == @notes_sent + 1
    :delivered(parcel) =>
      @cued_at == event.tick and @to_do.first() == some(:deliver) and @in_hand == parcel
  }
}

// A side starts once, and then only notices notes, and its own timers at the ticks they're set for.
pub spec fn Player.can_notice(self, cue: Cue, note: Note?, tick: Int) -> Bool {
  match cue {
    :start => @cued_at is none and tick == 0 and note is none
    :get(kind) => @cued_at is not none and note?.kind == kind
    :ring(timer) => timer < @alarms.size and @alarms[timer] == tick and note is none
  }
}

pub spec fn Player.after(self, rules: Table, event: Event) -> Player {
  match event.deed {
    :reacted(Reaction { cue, note, .. }) => {
      row = row_in(rules, @state, cue)
      actions = row?.actions else []
      Player {
        state: row?.next else @state,
        alarms: alarms_after(@alarms_left(cue), actions, event.tick),
        cued_at: event.tick,
        in_hand: note?.parcel,
        to_do: errands(actions),
        notes_sent: @notes_sent,
      }
    }
    :sent(_) => Player { ..self, to_do: rest_of(@to_do), notes_sent: @notes_sent + 1 }
    :delivered(_) => Player { ..self, to_do: rest_of(@to_do) }
  }
}

// A timer stops when it rings.
pub spec fn Player.alarms_left(self, cue: Cue) -> [Int?] {
  if cue is :ring(timer) { with_alarm(@alarms, timer, none) } else { @alarms }
}

// Returns the foul that a side commits if it can't do the next thing that its row says.
pub spec fn Player.foul(self, terms: Terms, side: Side) -> Fault? {
  match @to_do.first() {
    some(:send(_, _)) if @notes_sent == terms.postage => :out_of_postage(side)
    some(:deliver) if @in_hand is none => :empty_handed
    else => none
  }
}

pub spec fn row_in(rules: Table, state: StateId, cue: Cue) -> Row? {
  rules.rows.get((some(state), cue)) else rules.rows.get((none, cue))
}

pub spec fn no_alarms(rules: Table) -> [Int?] { rules.timers.map(_ => none) }

pub spec fn alarms_after(alarms: [Int?], actions: [Action], now: Int) -> [Int?] {
  claim result.size == alarms.size
  claim if not alarms.has(now) { not result.has(now) }

  last = actions.last() else return alarms
  so_far = alarms_after(alarms, actions[..actions.size - 1], now)
  match last {
    :set(timer, ticks) => with_alarm(so_far, timer, now + ticks)
    :stop(timer) => with_alarm(so_far, timer, none)
    :send(_, _) | :deliver => so_far
  }
}

pub spec fn with_alarm(alarms: [Int?], timer: TimerId, due: Int?) -> [Int?] {
  if timer < alarms.size { alarms.with_item_at(timer, due) } else { alarms }
}

pub spec fn errands(actions: [Action]) -> [Action] {
  first = actions.first() else return []
  if first is :send(_, _) | :deliver {
    [first] + errands(actions[1..])
  } else {
    errands(actions[1..])
  }
}

spec fn rest_of(actions: [Action]) -> [Action] {
  if actions.is_empty() { [] } else { actions[1..] }
}

// Each challenge's night, which opens the attacks that were sealed before it.
import settings
import server/http
import server/jobs
import server/private_rows
import server/saved_state { Tx }
import ./state { Attack, Calendar, database, Person, State }

pub fn add_work(edit router: http.Router<Text>) {
  router.background(() => jobs.when_due(database, s => s.calendars.times(it => it.due), begin))
}

// The time between nights, which main provides.
pub data Rhythm { period: Duration } where period >= 1s

pub fn read_rhythm() -> Rhythm {
  period = settings.duration("NIGHT_EVERY") else 24h
  if period < 1s {
    fail settings.invalid("NIGHT_EVERY", "it has to be at least 1s")
  }

  Rhythm { period }
}

// Periods count from 1970, so with 24h this is the next midnight in UTC.
fn night_after(now: Moment) -> Moment {
  period = settings.Given<Rhythm>.get().period
  now.round_down(period) + period
}

pub fn add_calendar(edit state: State, challenge: Str, now: Moment) {
  state.calendars.insert(challenge, Calendar { nights: 0, next_night: night_after(now) })
}

// After an outage there's one night, however many were missed.
fn begin(edit state: State, edit tx: Tx, challenge: Str) {
  var calendar = state.calendar(challenge)
  calendar.nights += 1
  calendar.next_night = night_after(tx.now)
  open_attacks(edit state, challenge, calendar.nights)
  state.calendars.put(challenge, calendar)
}

// Makes a challenge's sealed attacks public, in the order that they came.
pub fn open_attacks(edit state: State, challenge: Str, night: Int) {
  for (key, stored) in state.sealed.all().under(challenge).to_list() {
    state.sealed.remove(key)
    sealed = stored.read(private_rows.read_as(stored.owner)) else panic("its owner can read it")
    opponent = Person { id: stored.owner, name: sealed.opponent }
    state.add_attack(challenge, Attack { opponent, tricks: sealed.tricks, night })
  }
}

// Keeps each challenge's calendar: when its next night is due, and whether that night begins or is
// skipped. ./nights runs a night once it has begun.
import runtime
import serving
import settings
import tasks
import server/http
import server/rules
import server/saved_state { Tx }
import ./nights
import ./state { Calendar, ChallengeId, database, NightNumber, State }

pub fn add_work(edit router: http.Router<Text>) {
  router.background(() => watch_calendars())
  router.background(() => mend_calendars())
}

// The time between nights, which main provides.
pub data Rhythm { period: Duration } where period >= 1s

pub fn read_rhythm() -> Rhythm {
  period = settings.duration("NIGHT_EVERY") else 24h
  if period < 1s {
    fail settings.invalid("NIGHT_EVERY", "it has to be at least 1s")
  }

  Rhythm { period }
}

// Periods count from 1970, so with 24h this is the next midnight in UTC.
fn night_after(now: Moment) -> Moment {
  period = settings.Given<Rhythm>.get().period
  now.round_down(period) + period
}

pub fn add_calendar(edit state: State, challenge: Str, last_night: NightNumber?, now: Moment) {
  state.calendars.insert(challenge, Calendar {
    nights: 0,
    next_night: night_after(now),
    last_night,
  })
}

// A challenge has no `next_night` while one is being played.
pub fn mark_begun(edit state: State, challenge: Str) {
  state.calendars.put(challenge, Calendar { ..state.calendar(challenge), next_night: none })
}

// Counts a night as over, and sets the date of the next unless it was the last.
pub fn mark_over(edit state: State, challenge: Str, night: Int, now: Moment) {
  calendar = state.calendar(challenge)
  next_night: Moment? = if calendar.status() is :open { night_after(now) } else { none }
  state.calendars.put(challenge, Calendar { ..calendar, nights: night, next_night })
}

// This does the work of `jobs.when_due`, whose step can't ask how full memory is. Nor can that step
// leave the question to a job, since a full store takes none.
fn watch_calendars() {
  if runtime.read(:jobs_paused) == 1 { return }

  loop {
    due = database.state().calendars.all_by(it => it.due).through(Clock.now()).keys()
    tasks.each_index(due.size, max_tasks: 8, i => {
      begin_or_skip(due[i]) catch e { Log.line("challenge {due[i]}'s night has to wait: {e}") }
    })

    // The clock may be moved, so this looks again each second.
    now = Clock.now()
    if tasks.sleep(min(night_after(now) - now, 1s)) is not :woke { return }
  }
}

fn begin_or_skip(challenge: Str) {
  claim before nights.begin(_, _, _) { is_memory_short() returned false }

  if is_memory_short() {
    database.change(rules.no_caller(), (state, tx) => skip(edit state, edit tx, challenge))
  } else {
    database.change(rules.no_caller(), (state, tx) => begin(edit state, edit tx, challenge))
  }
}

// The store refuses designs and attacks once 75% of memory is in use, though it would still save a
// small night. What's in use wavers by up to a megabyte, so this counts that much more.
fn is_memory_short() -> Bool { serving.lasts_past(75, pages: 256) }

// The clock may be set back between finding a night and the change for it, so that asks again.
fn is_due(calendar: Calendar, now: Moment) -> Bool {
  calendar.next_night is some(due) and due <= now
}

// After an outage there's one night, however many were missed.
fn begin(edit state: State, edit tx: Tx, challenge: Str) {
  calendar = state.calendar(challenge)
  if not is_due(calendar, tx.now) { return }
  if calendar.status() is not :open { panic("no night is due after the last") }

  nights.begin(edit state, challenge, seed: Random.below(1 << 53))
  nights.add_job(state, edit tx, challenge)
}

// A night that nobody could enter doesn't count. This adds no data, so even a full store saves it.
fn skip(edit state: State, edit tx: Tx, challenge: Str) {
  calendar = state.calendar(challenge)
  if not is_due(calendar, tx.now) { return }

  state.calendars.put(challenge, Calendar { ..calendar, next_night: night_after(tx.now) })
  tx.log_after_commit("challenge {challenge}'s night was skipped, since memory is short")
}

// A saved date is too far off once a fast clock has been put right, or NIGHT_EVERY has been
// shortened. This isn't a job, since a job's own saved date would have the same trouble.
fn mend_calendars() {
  loop {
    if not far_off(database.state(), Clock.now()).is_empty() {
      database.change(rules.no_caller(), (state, tx) => {
        for challenge in far_off(state, tx.now) {
          next_night = night_after(tx.now)
          state.calendars.put(challenge, Calendar { ..state.calendar(challenge), next_night })
        }
      })
    }

    if tasks.sleep(1m) is not :woke { return }
  }
}

// Returns as many as one change should mend. A challenge may be one night ahead, so that setting
// the clock back across midnight doesn't play that night twice.
fn far_off(state: State, now: Moment) -> List<ChallengeId> {
  state.calendars.all_by(it => it.due).after(night_after(night_after(now))).limit(5_000).keys()
}

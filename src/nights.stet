// Each challenge's night. One change begins it, a chain of jobs plays it, and one change publishes
// it. Each job saves its results and adds the next, so a restart carries on where it was.
import cores
import error
import runtime
import serving
import settings
import tasks
import server/http
import server/jobs
import server/private_rows
import server/rules
import server/saved_state { Tx }
import ./finals
import ./mischief { Schedule }
import ./old_forms
import ./parts
import ./ranking
import ./state { Attack, Calendar, ChallengeId, database, Night, NightNumber, Person, State }
import ./trials { Report }

pub fn add_work(edit router: http.Router<Text>) {
  router.background(() => watch_calendars())
  router.background(() => NightWork {}.run(database, :exact, work, save, work_options))
  router.background(
    () => ExaminationWork {}.run(database, :exact, examine, save_examined, work_options)
  )
  router.background(() => mend_calendars())
}

// A job holds its challenge's id, and a challenge has one job at a time. The job's owner is the
// setter, so that setters take turns however many challenges each has.
data NightWork {}
NightWork is jobs.Queue { name = "night" }

// An examination can take hours, so it has a queue of its own, where it holds up no other night.
data ExaminationWork {}
ExaminationWork is jobs.Queue { name = "examination" }

// Giving up would stop a challenge for good. The limits leave room for the slowest designs.
const work_options = jobs.Options {
  give_up: :not_ever,
  max_concurrent: 2,
  max_concurrent_per_owner: 1,
  try_timeout: 10m,
  limits: tasks.Limits { cpu: :total(5m) },
}

// The time between nights, which main provides.
pub data Rhythm { period: Duration } where period >= 1s

pub fn read_rhythm() -> Rhythm {
  period = settings.duration("NIGHT_EVERY") else 24h
  if period < 1s {
    fail settings.invalid("NIGHT_EVERY", "it has to be at least 1s")
  }

  Rhythm { period }
}

// Periods count from 1970, so with 24h this is the next midnight in UTC.
fn night_after(now: Moment) -> Moment {
  period = settings.Given<Rhythm>.get().period
  now.round_down(period) + period
}

pub fn add_calendar(edit state: State, challenge: Str, last_night: NightNumber?, now: Moment) {
  state.calendars.insert(challenge, Calendar {
    nights: 0,
    next_night: night_after(now),
    last_night,
  })
}

// A saved date is too far off once a fast clock has been put right, or NIGHT_EVERY has been
// shortened. This isn't a job, since a job's own saved date would have the same trouble.
fn mend_calendars() {
  loop {
    if not far_off(database.state(), Clock.now()).is_empty() {
      database.change(rules.no_caller(), (state, tx) => {
        for challenge in far_off(state, tx.now) {
          next_night = night_after(tx.now)
          state.calendars.put(challenge, Calendar { ..state.calendar(challenge), next_night })
        }
      })
    }

    if tasks.sleep(1m) is not :woke { return }
  }
}

// Returns as many as one change should mend. A challenge may be one night ahead, so that setting
// the clock back across midnight doesn't play that night twice.
fn far_off(state: State, now: Moment) -> List<ChallengeId> {
  state.calendars.all_by(it => it.due).after(night_after(night_after(now))).limit(5_000).keys()
}

// This does the work of `jobs.when_due`, whose step can't ask how full memory is. Nor can that step
// leave the question to a job, since a full store takes none.
fn watch_calendars() {
  if runtime.read(:jobs_paused) == 1 { return }

  loop {
    due = database.state().calendars.all_by(it => it.due).through(Clock.now()).keys()
    tasks.each_index(due.size, max_tasks: 8, i => {
      begin_or_skip(due[i]) catch e { Log.line("challenge {due[i]}'s night has to wait: {e}") }
    })

    // The clock may be moved, so this looks again each second.
    now = Clock.now()
    if tasks.sleep(min(night_after(now) - now, 1s)) is not :woke { return }
  }
}

fn begin_or_skip(challenge: Str) {
  claim before begin(_, _, _) { is_memory_short() returned false }

  if is_memory_short() {
    database.change(rules.no_caller(), (state, tx) => skip(edit state, edit tx, challenge))
  } else {
    database.change(rules.no_caller(), (state, tx) => begin(edit state, edit tx, challenge))
  }
}

// The store refuses designs and attacks once 75% of memory is in use, though it would still save a
// small night. What's in use wavers by up to a megabyte, so this counts that much more.
fn is_memory_short() -> Bool { serving.lasts_past(75, pages: 256) }

// The clock may be set back between finding a night and the change for it, so that asks again.
fn is_due(calendar: Calendar, now: Moment) -> Bool {
  calendar.next_night is some(due) and due <= now
}

// A night that nobody could enter doesn't count. This adds no data, so even a full store saves it.
fn skip(edit state: State, edit tx: Tx, challenge: Str) {
  calendar = state.calendar(challenge)
  if not is_due(calendar, tx.now) { return }

  state.calendars.put(challenge, Calendar { ..calendar, next_night: night_after(tx.now) })
  tx.log_after_commit("challenge {challenge}'s night was skipped, since memory is short")
}

// Fixes who and what tonight will play. Whatever is submitted from now on waits for the next night,
// or is refused if there's none. After an outage there's one night, however many were missed.
fn begin(edit state: State, edit tx: Tx, challenge: Str) {
  calendar = state.calendar(challenge)
  if not is_due(calendar, tx.now) { return }
  if calendar.status() is not :open { panic("no night is due after the last") }

  number = calendar.nights + 1
  open_attacks(edit state, challenge, number)
  entrants = trials.entrants(state, challenge)
  state.playing.insert(challenge, Night { number, seed: Random.below(1 << 53), entrants })
  state.calendars.put(challenge, Calendar { ..calendar, next_night: none })
  NightWork {}.add(edit tx, state.setter_id(challenge), challenge)
}

// Makes a challenge's sealed attacks public, in the order that they came.
pub fn open_attacks(edit state: State, challenge: Str, night: Int) {
  spec earlier = (old state).attacks.count_in(:under(challenge))
  waiting = state.sealed.all().under(challenge).to_list()
  for done, (key, stored) in waiting {
    invariant state.attacks.count_in(:under(challenge)) == earlier + done
    invariant state.sealed.count_in(:under(challenge)) == waiting.size - done
    invariant every i in done..waiting.size { state.sealed.row(waiting[i].0) is not none }
    invariant every i in 0..done {
      state.attacks.row((challenge, earlier + i + 1)) is some(attack)
        and attack.was_sealed_as(waiting[i].1)
    }

    state.sealed.remove(key)
    sealed = stored.read(private_rows.read_as(stored.owner)) else panic("its owner can read it")
    opponent = Person { id: stored.owner, name: sealed.opponent }
    state.add_attack(challenge, Attack { opponent, tricks: sealed.tricks, night })
  }
}

// What one job of a night has to save.
type Step = record(Report) | open(List<Schedule>) | finish

// Does the night's next task. Once there are none, it looks for an old form to open, or else for
// parts of the cheapest breaks, which gives every entrant another.
fn work(job: jobs.Job<Text>) -> Step {
  if trials.next_task(database.state(), job.value) is some(task) {
    return :record(compute(() => task.carry_out()))
  }

  revisions = old_forms.review(database.state(), job.value)
  if compute(() => revisions.next_to_open()) is some(tricks) { return :open([tricks]) }

  breaks = parts.review(database.state(), job.value)
  wins = compute(() => breaks.to_open())
  if wins.is_empty() { :finish } else { :open(wins) }
}

fn compute<R: Copy + Owned>(f: pure fn() -> R) -> R {
  cores.compute(f) else fail error.unavailable("the task was cut short")
}

fn save(edit state: State, edit tx: Tx, challenge: Text, step: Step) {
  match step {
    :record(report) => trials.record(edit state, report)
    :open(wins) => for tricks in wins { state.add_house_attack(challenge, tricks) }
    :finish if finals.is_due(state, challenge) => {
      finals.begin(edit state, challenge)
      return ExaminationWork {}.add(edit tx, state.setter_id(challenge), challenge)
    }
    :finish => return publish(edit state, challenge, tx.now)
  }

  NightWork {}.add(edit tx, state.setter_id(challenge), challenge)
}

// Returns none once every entrant has been examined.
fn examine(job: jobs.Job<Text>) -> finals.Report? {
  task = try finals.next_task(database.state(), job.value)
  compute(() => task.carry_out())
}

// After the examination the night's own work goes on, so that every entrant faces what was found.
fn save_examined(edit state: State, edit tx: Tx, challenge: Text, report: finals.Report?) {
  if report is some(examined) {
    finals.record(edit state, examined)
    ExaminationWork {}.add(edit tx, state.setter_id(challenge), challenge)
  } else {
    NightWork {}.add(edit tx, state.setter_id(challenge), challenge)
  }
}

// All that a night found becomes visible in this one change.
fn publish(edit state: State, challenge: Str, now: Moment) {
  night = state.night(challenge)
  state.rankings.put(challenge, ranking.of_night(state, challenge, now))
  state.playing.remove(challenge)

  calendar = state.calendar(challenge)
  next_night: Moment? = if calendar.status() is :open { night_after(now) } else { none }
  state.calendars.put(challenge, Calendar { ..calendar, nights: night.number, next_night })
}

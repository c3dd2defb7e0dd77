// Each challenge's night. One change begins it, a chain of jobs plays it, and one change publishes
// it. Each job saves its results and adds the next, so a restart carries on where it was.
import cores
import error
import tasks
import server/http
import server/jobs
import server/private_rows
import server/saved_state { Tx }
import ./calendars
import ./finals
import ./mischief { Schedule }
import ./old_forms
import ./parts
import ./ranking
import ./state { Attack, database, Night, Person, State }
import ./trials { Report }

pub fn add_work(edit router: http.Router<Text>) {
  router.background(() => NightWork {}.run(database, :exact, work, save, work_options))
  router.background(
    () => ExaminationWork {}.run(database, :exact, examine, save_examined, work_options)
  )
}

// A job holds its challenge's id, and a challenge has one job at a time. The job's owner is the
// setter, so that setters take turns however many challenges each has.
data NightWork {}
NightWork is jobs.Queue { name = "night" }

// An examination can take hours, so it has a queue of its own, where it holds up no other night.
data ExaminationWork {}
ExaminationWork is jobs.Queue { name = "examination" }

// Giving up would stop a challenge for good. The limits leave room for the slowest designs.
const work_options = jobs.Options {
  give_up: :not_ever,
  max_concurrent: 2,
  max_concurrent_per_owner: 1,
  try_timeout: 10m,
  limits: tasks.Limits { cpu: :total(5m) },
}

// Fixes who and what tonight will play. Whatever is submitted from now on waits for the next night,
// or is refused if there's none. `seed` is for the house's random schedules.
pub fn begin(edit state: State, challenge: Str, seed: Int) {
  number = calendars.mark_begun(edit state, challenge)
  open_attacks(edit state, challenge, number)
  entrants = trials.entrants(state, challenge)
  state.playing.insert(challenge, Night { number, seed, entrants })
}

pub fn add_job(state: State, edit tx: Tx, challenge: Str) {
  NightWork {}.add(edit tx, state.setter_id(challenge), challenge)
}

// Makes a challenge's sealed attacks public, in the order that they came.
pub fn open_attacks(edit state: State, challenge: Str, night: Int) {
  spec earlier = (old state).attacks.count_in(:under(challenge))
  waiting = state.sealed.all().under(challenge).to_list()
  for done, (key, stored) in waiting {
    invariant state.attacks.count_in(:under(challenge)) == earlier + done
    invariant state.sealed.count_in(:under(challenge)) == waiting.size - done
    invariant every i in done..waiting.size { state.sealed.row(waiting[i].0) is not none }
    invariant every i in 0..done {
      state.attacks.row((challenge, earlier + i + 1)) is some(attack)
        and attack.was_sealed_as(waiting[i].1)
    }

    state.sealed.remove(key)
    sealed = stored.read(private_rows.read_as(stored.owner)) else panic("its owner can read it")
    opponent = Person { id: stored.owner, name: sealed.opponent }
    state.add_attack(challenge, Attack { opponent, tricks: sealed.tricks, night })
  }
}

// What one job of a night has to save.
type Step = record(Report) | open(List<Schedule>) | finish

// Does the night's next task. Once there are none, it looks for an old form to open, or else for
// parts of the cheapest breaks, which gives every entrant another.
fn work(job: jobs.Job<Text>) -> Step {
  if trials.next_task(database.state(), job.value) is some(task) {
    return :record(compute(() => task.carry_out()))
  }

  revisions = old_forms.review(database.state(), job.value)
  if compute(() => revisions.next_to_open()) is some(tricks) { return :open([tricks]) }

  breaks = parts.review(database.state(), job.value)
  wins = compute(() => breaks.to_open())
  if wins.is_empty() { :finish } else { :open(wins) }
}

fn compute<R: Copy + Owned>(f: pure fn() -> R) -> R {
  cores.compute(f) else fail error.unavailable("the task was cut short")
}

fn save(edit state: State, edit tx: Tx, challenge: Text, step: Step) {
  match step {
    :record(report) => trials.record(edit state, report)
    :open(wins) => for tricks in wins { state.add_house_attack(challenge, tricks) }
    :finish if finals.is_due(state, challenge) => {
      finals.begin(edit state, challenge)
      return ExaminationWork {}.add(edit tx, state.setter_id(challenge), challenge)
    }
    :finish => return publish(edit state, challenge, tx.now)
  }

  NightWork {}.add(edit tx, state.setter_id(challenge), challenge)
}

// Returns none once every entrant has been examined.
fn examine(job: jobs.Job<Text>) -> finals.Report? {
  task = try finals.next_task(database.state(), job.value)
  compute(() => task.carry_out())
}

// After the examination the night's own work goes on, so that every entrant faces what was found.
fn save_examined(edit state: State, edit tx: Tx, challenge: Text, report: finals.Report?) {
  if report is some(examined) {
    finals.record(edit state, examined)
    ExaminationWork {}.add(edit tx, state.setter_id(challenge), challenge)
  } else {
    NightWork {}.add(edit tx, state.setter_id(challenge), challenge)
  }
}

// All that a night found becomes visible in this one change.
fn publish(edit state: State, challenge: Str, now: Moment) {
  night = state.night(challenge)
  state.rankings.put(challenge, ranking.of_night(state, challenge, now))
  state.playing.remove(challenge)
  calendars.mark_over(edit state, challenge, night.number, now)
}

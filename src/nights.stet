// Runs a challenge's night. One change begins it, and then a chain of jobs takes it a step at a
// time, in the order that `next_step` gives. Each job saves its step and adds the next job, so a
// restart carries on where it was.
import cores
import error
import tasks
import server/http
import server/jobs
import server/private_rows
import server/saved_state { Tx }
import ./breaks
import ./calendars
import ./finals
import ./mischief { Schedule }
import ./old_forms
import ./parts
import ./ranking
import ./state { Attack, ChallengeId, database, Night, Person, State }
import ./trials

// Fixes who and what tonight will play. Whatever is submitted from now on waits for the next night,
// or is refused if there's none. `seed` is for the house's random schedules.
pub fn begin(edit state: State, challenge: Str, seed: Int) {
  require state.calendars.has(challenge)

  number = state.calendar(challenge).nights + 1
  open_attacks(edit state, challenge, number)
  entrants = trials.entrants(state, challenge)
  state.playing.insert(challenge, Night { number, seed, entrants })
  calendars.mark_begun(edit state, challenge)
}

// Makes a challenge's sealed attacks public, in the order that they came.
pub fn open_attacks(edit state: State, challenge: Str, night: Int) {
  spec earlier = (old state).attacks.count_in(:under(challenge))
  waiting = state.sealed.all().under(challenge).to_list()
  for done, (key, stored) in waiting {
    invariant state.attacks.count_in(:under(challenge)) == earlier + done
    invariant state.sealed.count_in(:under(challenge)) == waiting.size - done
    invariant every i in done..waiting.size { state.sealed.row(waiting[i].0) is not none }
    invariant every i in 0..done {
      state.attacks.row((challenge, earlier + i + 1)) is some(attack)
        and attack.was_sealed_as(waiting[i].1)
    }

    state.sealed.remove(key)
    sealed = stored.read(private_rows.read_as(stored.owner)) else panic("its owner can read it")
    opponent = Person { id: stored.owner, name: sealed.opponent }
    state.add_attack(challenge, Attack { opponent, tricks: sealed.tricks, night })
  }
}

// What one job has to save.
type Step =
  | record_trial(trials.Report)
  | open(List<Schedule>)
  | begin_examination
  | record_examination(finals.Report)
  | publish

// The order of a night. Each step is the first of these that has anything to do. So whatever joins
// the attacks at 1, 3 or 4 is faced at 2, before the night can be published.
//
// It takes a way to read the State, since that mustn't be held while `compute` waits.
fn next_step(state: fn() -> Frozen<State>, challenge: ChallengeId) -> Step {
  // 1. Once the examination has begun, at 5, it goes on until every entrant has been examined.
  if finals.next_task(state(), challenge) is some(task) {
    return :record_examination(compute(() => task.carry_out()))
  }

  // 2. The house searches each entrant, and then each entrant faces every open attack.
  if trials.next_task(state(), challenge) is some(task) {
    return :record_trial(compute(() => task.carry_out()))
  }

  // 3. An old form that gave a revision its cheapest break joins the attacks.
  review = breaks.review(state(), challenge)
  if compute(() => old_forms.next_to_open(review)) is some(tricks) { return :open([tricks]) }

  // 4. So does a smallest winning part of each cheapest break.
  wins = compute(() => parts.to_open(review))
  if not wins.is_empty() { return :open(wins) }

  // 5. A last night begins its examination.
  if finals.has_yet_to_begin(state(), challenge) { return :begin_examination }

  // 6. The night is published.
  :publish
}

fn compute<R: Copy + Owned>(f: pure fn() -> R) -> R {
  cores.compute(f) else fail error.unavailable("the task was cut short")
}

fn take_step(edit state: State, challenge: Str, step: Step, now: Moment) {
  require state.playing.has(challenge)

  match step {
    :record_trial(report) => trials.record(edit state, report)
    :open(wins) => for tricks in wins { state.add_house_attack(challenge, tricks) }
    :begin_examination => finals.begin(edit state, challenge)
    :record_examination(report) => finals.record(edit state, report)
    :publish => publish(edit state, challenge, now)
  }
}

// All that a night found becomes visible in this one change.
fn publish(edit state: State, challenge: Str, now: Moment) {
  night = state.night(challenge)
  state.rankings.put(challenge, ranking.of_night(state, challenge, now))
  state.playing.remove(challenge)
  calendars.mark_over(edit state, challenge, night.number, now)
}

// A job holds its challenge's id, and a challenge has one job at a time.
data NightWork {}
NightWork is jobs.Queue { name = "night" }

// An examination can take hours, so it has a queue of its own, where it holds up no other night.
data ExaminationWork {}
ExaminationWork is jobs.Queue { name = "examination" }

// Giving up would stop a challenge for good. The limits leave room for the slowest designs.
const work_options = jobs.Options {
  give_up: :not_ever,
  max_concurrent: 2,
  max_concurrent_per_owner: 1,
  try_timeout: 10m,
  limits: tasks.Limits { cpu: :total(5m) },
}

pub fn add_work(edit router: http.Router<Text>) {
  router.background(() => NightWork {}.run(database, :exact, work, save, work_options))
  router.background(() => ExaminationWork {}.run(database, :exact, work, save, work_options))
}

// The job's owner is the setter, so that setters take turns however many challenges each has.
pub fn add_job(state: State, edit tx: Tx, challenge: Str) {
  setter = state.setter_id(challenge)
  if finals.is_under_way(state, challenge) {
    ExaminationWork {}.add(edit tx, setter, challenge)
  } else {
    NightWork {}.add(edit tx, setter, challenge)
  }
}

fn work(job: jobs.Job<Text>) -> Step { next_step(() => database.state(), job.value) }

fn save(edit state: State, edit tx: Tx, challenge: Text, step: Step) {
  take_step(edit state, challenge, step, tx.now)
  if step is not :publish { add_job(state, edit tx, challenge) }
}

// The last night's examination of each entrant, cut into short tasks. Its wins join the attacks.
// ./examination is the search itself, and `nights.next_step` says when this has its turn.
//
// Like a trial's task, each is read from the State, carried out away from it, and then recorded.
import ./examination { Examination }
import ./mischief { Schedule }
import ./ranking
import ./state { ChallengeId, Entrant, is_true_examination, Night, State }
import ./tables { Written }
import ./terms { Budget, Terms }
import ./trials { house_allowance }

const games_per_task = 5_000

pub data Task {
  challenge: ChallengeId,
  entrant: Entrant,
  terms: Terms,
  written: Written,
  allowance: Budget?,
  so_far: Examination,
}

pub type Report { task: Task, reached: Examination, win: Schedule? }
  claim if is_true_examination(@task.terms, @task.written, @task.so_far) {
    is_true_examination(@task.terms, @task.written, @reached)
  }

// Returns whether this is a last night whose examination hasn't begun.
pub fn has_yet_to_begin(state: State, challenge: Str) -> Bool {
  require state.playing.has(challenge)

  state.calendar(challenge).status() is :judging and state.night(challenge).points is none
}

// The opponents' points are settled first, so that the house's wins can't take any away. That the
// night has them is also what shows that its examination has begun.
pub fn begin(edit state: State, challenge: Str) {
  require state.playing.has(challenge)

  if not has_yet_to_begin(state, challenge) { panic("only a last night is examined, and once") }

  points = ranking.credits(state, challenge)
  state.playing.put(challenge, Night { ..state.night(challenge), points })
}

pub fn is_under_way(state: State, challenge: Str) -> Bool {
  next_entrant(state, challenge) is not none
}

// Returns none before the examination begins, and once every entrant has been examined.
fn next_entrant(state: State, challenge: Str) -> Entrant? {
  // Every step of every night asks this, so it doesn't copy the night's list of entrants.
  if state.playing.read(challenge, night => night.points is none) == true { return none }
  state.night(challenge).entrants
    .first_where(it => not state.examination(it.key(challenge)).is_over)
}

// Returns none unless the examination is under way.
pub fn next_task(state: State, challenge: Str) -> Task? {
  require state.playing.has(challenge)

  entrant = try next_entrant(state, challenge)
  key = entrant.key(challenge)
  terms = state.terms(challenge)
  Task {
    challenge,
    entrant,
    terms,
    written: state.version(key).written,
    allowance: house_allowance(terms, state.trial(key).cheapest),
    so_far: state.examination(key),
  }
}

pub fn Task.carry_out(self) -> Report {
  design = tables.parse_accepted(@terms, @written)
  var reached = @so_far
  win = reached.carry_on(@terms, design, @allowance, games_per_task)
  Report { task: self, reached, win }
}

pub fn record(edit state: State, report: Report) {
  claim if (old state).has_true_examinations() { state.has_true_examinations() }

  Task { challenge, entrant, terms, written, so_far, .. } = report.task
  key = entrant.key(challenge)
  if terms != state.terms(challenge) or written != state.version(key).written {
    panic("a report is about the version that it names")
  }

  if so_far != state.examination(key) { panic("an examination carries on from where it was") }

  state.examinations.put(key, report.reached)
  if report.win is some(tricks) { state.add_house_attack(challenge, tricks) }
}

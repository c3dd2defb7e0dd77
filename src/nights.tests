// Plays the real night of a State from ./contests, with no store and no jobs.
import settings
import ./calendars { Rhythm }

// The seed is fixed, so that the house's random schedules find the same in every run.
pub fn begin_night(edit state: State) { begin(edit state, "c", seed: 0) }

fn take_now(edit state: State, step: Step) {
  with settings.Given = settings.give(Rhythm { period: 24h }) {
    take_step(edit state, "c", step, Moment.epoch())
  }
}

// Stops just before the first step that passes the test.
fn play_until(edit state: State, stops: fn(Step) -> Bool) {
  loop {
    step = next_step(() => Frozen.of(copy state), "c")
    if stops(step) { return }
    take_now(edit state, step)
  }
}

pub fn finish_night(edit state: State) {
  play_until(edit state, step => step is :publish)
  take_now(edit state, :publish)
}

pub fn play_night(edit state: State) {
  begin_night(edit state)
  finish_night(edit state)
}

// Plays a last night until its examination has just begun.
pub fn play_up_to_the_examination(edit state: State) {
  begin_night(edit state)
  play_until(edit state, step => step is :begin_examination)
  take_now(edit state, :begin_examination)
}

// Plays a night as builds did before old forms and parts joined the attacks.
pub fn play_only_the_trials(edit state: State) {
  begin_night(edit state)
  play_until(edit state, step => step is not :record_trial(_))
  take_now(edit state, :publish)
}

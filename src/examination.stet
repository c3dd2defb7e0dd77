// The house's search for a design's truly cheapest break. It tries every schedule of one size, and
// then goes on to the next size.
//
// A trick on a note that's never sent does nothing, and no trick affects what was sent before its
// own note. So a schedule is built in the order that its notes are sent, and each trick is aimed at
// a note that's sent under the ones before. That reaches each schedule that matters just once.
import ./game { play }
import ./house { notes_in }
import ./mischief { Harm, Schedule, Trick }
import ./tables { Design, Side }
import ./terms { Budget, Terms }

pub const max_games = 1_000_000

// How far the search of one design has got, which is saved between tasks. Every schedule with fewer
// tricks than `size` has been ruled out.
pub data Examination {
  size: Size = 0,
  games: Size = 0,
  branches: List<Branch> = [],  // Each has one more trick than the one before.
  is_over: Bool = false,
}

// The start of some schedules that are still to be tried, and the notes that are sent in its game.
pub data Branch { tricks: Schedule, notes: List<(Side, Int)>, next: Choice }

// A trick to add to a branch. `at` is a position in the branch's notes.
pub data Choice { at: Size = 0, harm: Harm = :lose }

// Returns none if not even the game with no tricks has been passed.
pub fn Examination.safe_up_to(self) -> Budget? { Budget.of(@size - 1) }

// Plays up to `games` more games, and returns the schedule that beat the design, if one did. It's
// over at a win, at `limit` games in all, or once no schedule within the allowance is left.
pub fn Examination.carry_on(
  edit self,
  terms: Terms,
  design: Design,
  allowance: Budget?,
  games: Size,
  limit: Size = max_games,
) -> Schedule? {
  require (allowance else 0) <= terms.budget

  pause_at = @games + games
  var win: Schedule? = none
  while win is none and allowance is some(most) and @size <= most and @games < limit {
    if @games == pause_at { return none }
    win = @try_next(terms, design)
  }

  self = Examination { size: @size, games: @games, is_over: true }
  win
}

// Plays one game, and returns its schedule if that beats the design.
fn Examination.try_next(edit self, terms: Terms, design: Design) -> Schedule? {
  tricks: Schedule = @branches.last()?.next_schedule() else []
  outcome = play(terms, design, tricks)
  @games += 1
  if outcome.fault is not none { return tricks }

  // The same choice may be made again, since two identical repeats send two copies.
  choice = @branches.last()?.next else Choice {}
  if edit @branches.last() is some(branch) { branch.next = choice.following(terms) }
  if tricks.size < @size {
    @branches.push(Branch { tricks, notes: notes_in(outcome), next: choice })
  }

  while @branches.last() is some(branch) and branch.next.at >= branch.notes.size {
    _ = @branches.pop()
  }

  if @branches.is_empty() { @size += 1 }
  none
}

fn Branch.next_schedule(self) -> Schedule {
  (side, note) = @notes[@next.at]
  @tricks + [Trick { side, note, harm: @next.harm }]
}

fn Choice.following(self, terms: Terms) -> Choice {
  match @harm {
    :lose => Choice { ..self, harm: :delay(1) }
    :delay(ticks) => Choice { ..self, harm: :repeat(ticks) }
    :repeat(ticks) if ticks < terms.max_delay => Choice { ..self, harm: :delay(ticks + 1) }
    :repeat(_) => Choice { at: @at + 1 }
  }
}

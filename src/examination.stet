// The house's search for a design's truly cheapest break. It tries every schedule of one size, and
// then goes on to the next size.
//
// A trick on a note that's never sent does nothing, and no trick affects what was sent before its
// own note. So a schedule is built in the order that its notes are sent, and each trick is aimed at
// a note that's sent under the ones before. That reaches each schedule that matters just once.
part proofs/examination

import ./game { beats, play }
import ./house { notes_in }
import ./mischief { Harm, includes, is_within_budget, Schedule, Trick }
import ./tables { Design, Side }
import ./terms { Budget, Terms }
import ./timetable { only_sent_notes_matter, sends }

pub const max_games = 1_000_000

// How far the search of one design has got, which is saved between tasks. Every schedule with fewer
// tricks than `size` has been ruled out.
pub data Examination {
  size: Size = 0,
  games: Size = 0,
  branches: List<Branch> = [],  // Each has one more trick than the one before.
  is_over: Bool = false,
}

// The start of some schedules that are still to be tried, and the notes that are sent in its game.
pub data Branch { tricks: Schedule, notes: List<(Side, Int)>, next: Choice }

// A trick to add to a branch. `at` is a position in the branch's notes.
pub data Choice { at: Size = 0, harm: Harm = :lose }

// Returns none if not even the game with no tricks has been passed.
pub fn Examination.safe_up_to(self) -> Budget? { Budget.of(@size - 1) }

// No smaller schedule beats the design, and the branches still lead to any of this size that does.
pub spec fn Examination.is_sound(self, terms: Terms, design: Design) -> Bool {
  (@branches.is_empty() or cover(@branches, terms, design, @size)) and every schedule: Schedule {
    if beats(terms, design, schedule) { schedule.size >= @size }
  }
}

// Plays up to `games` more games, and returns the schedule that beat the design, if one did. It's
// over at a win, at `limit` games in all, or once no schedule within the allowance is left.
pub fn Examination.carry_on(
  edit self,
  terms: Terms,
  design: Design,
  allowance: Budget?,
  games: Size,
  limit: Size = max_games,
) -> Schedule? {
  require (allowance else 0) <= terms.budget
  claim if (old self).is_sound(terms, design) { @is_sound(terms, design) }
  claim if result is some(win) { beats(terms, design, win) }
  claim @games <= max(old @games, limit)

  // It gives up for no other reason. With no allowance, even a size of 0 is past it, hence the -1.
  claim if @is_over {
    result is not none or @games >= limit or @size > (allowance else -1) or old @is_over
  } else {
    result is none and @games == old @games + games
  }

  pause_at = @games + games
  var win: Schedule? = none
  while win is none and allowance is some(most) and @size <= most and @games < limit {
    if @games == pause_at { return none }
    win = @try_next(terms, design)
  }

  self = Examination { size: @size, games: @games, is_over: true }
  win
}

// Plays one game, and returns its schedule if that beats the design.
fn Examination.try_next(edit self, terms: Terms, design: Design) -> Schedule? {
  claim @games == old @games + 1
  claim if (old self).is_sound(terms, design) { @is_sound(terms, design) }
  claim if result is some(win) { beats(terms, design, win) }

  tricks: Schedule = @branches.last()?.next_schedule() else []
  outcome = play(terms, design, tricks)
  @games += 1
  if outcome.fault is not none { return tricks }

  notes = notes_in(outcome)
  if not @branches.is_empty() {
    step_past(edit @branches, terms, design, @size, tricks, notes)
  } else if @size > 0 {
    @branches.push(Branch { tricks, notes, next: Choice {} })
    proof root_leads_everywhere(terms, design, @branches, @size)
  }

  drop_finished(edit @branches, terms, design, @size)
  if @branches.is_empty() { @size += 1 }
  none
}

// The last branch's next schedule has been passed. If that's still too short, it starts a branch.
fn step_past(
  edit branches: List<Branch>,
  terms: Terms,
  design: Design,
  size: Size,
  tricks: Schedule,
  notes: List<(Side, Int)>,
) {
  proved require branches.last() is some(last) and last.goes_on_to(tricks)
  proved require is_passed(terms, design, tricks, notes)
  claim if cover(old branches, terms, design, size) { cover(branches, terms, design, size) }

  top = branches.size - 1
  spec parent = (old branches)[top]
  choice = branches[top].next
  branches[top].next = choice.following(terms)
  if tricks.size < size {
    if notes.first_items(choice.at + 1) != branches[top].notes[..choice.at + 1] {
      panic("a trick doesn't affect what was sent up to its own note")
    }

    // The same choice may be made again, since two identical repeats send two copies.
    branches.push(Branch { tricks, notes, next: choice })
  }

  // What the last branch led to is still ahead of it, or is in the new one, or has just been
  // played.
  prove every schedule: Schedule {
    if beats(terms, design, schedule) and schedule.size == size and parent.leads_to(schedule) {
      branches[top].leads_to(schedule)
        or (tricks.size < size and branches[top + 1].leads_to(schedule))
    }
  } by {
    one_choice_is_spent(terms, parent, branches[top], tricks, schedule)
    if includes(schedule, tricks) and tricks.size >= size {
      whole_schedule_is_passed(terms, design, tricks, notes, schedule)
    }
  }
}

fn drop_finished(edit branches: List<Branch>, terms: Terms, design: Design, size: Size) {
  claim if cover(old branches, terms, design, size) { cover(branches, terms, design, size) }

  while branches.last() is some(branch) and branch.next.at >= branch.notes.size {
    proof finished_branch_is_safe(terms, design, branch)
    _ = branches.pop()
  }
}

fn Branch.next_schedule(self) -> Schedule {
  claim @goes_on_to(result)

  (side, note) = @notes[@next.at]
  @tricks + [Trick { side, note, harm: @next.harm }]
}

fn Choice.following(self, terms: Terms) -> Choice {
  claim every at: Int {
    every harm: Harm {
      if result.is_after(at, harm) and is_allowed(terms, harm) {
        @is_after(at, harm) or (at == @at and harm == @harm)
      }
    }
  }

  match @harm {
    :lose => Choice { ..self, harm: :delay(1) }
    :delay(ticks) => Choice { ..self, harm: :repeat(ticks) }
    :repeat(ticks) if ticks < terms.max_delay => Choice { ..self, harm: :delay(ticks + 1) }
    :repeat(_) => Choice { at: @at + 1 }
  }
}

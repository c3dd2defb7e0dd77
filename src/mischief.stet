// Schedules of tricks, and what they do to notes. A trick is written as one of these:
//
//     lose sender 1
//     delay receiver 2 by 5
//     repeat sender 3 after 4
part proofs/mischief

import ./tables { Side }
import ./terms { Delay, longest_delay, max_budget, max_postage, Terms }

// Each side's notes are numbered from 1, in the order that it sends them.
pub type NoteNumber = Int where 1 <= it <= max_postage

pub type Harm = lose | delay(Delay) | repeat(Delay)
pub data Trick { side: Side, note: NoteNumber, harm: Harm }

// The order of a schedule's tricks doesn't matter.
pub type Schedule = List<Trick> where it.size <= max_budget

pub Trick is Shown {
  fn text(self) -> Text {
    match @harm {
      :lose => "lose {@side.name} {@note}"
      :delay(ticks) => "delay {@side.name} {@note} by {ticks}"
      :repeat(ticks) => "repeat {@side.name} {@note} after {ticks}"
    }
  }
}

pub Trick is FromText {
  misfit = `must be like "lose sender 1", "delay receiver 2 by 5" or "repeat sender 3 after 4"`

  fn read(text: Str) -> Trick? {
    words = text.words().list()
    harm: Harm = match words {
      ["lose", _, _] => :lose
      ["delay", _, _, "by", ticks] => :delay(try Delay.of(try ticks.to_int()))
      ["repeat", _, _, "after", ticks] => :repeat(try Delay.of(try ticks.to_int()))
      else => return none
    }

    Trick {
      side: try Side.from_name(words[1]),
      note: try NoteNumber.of(try words[2].to_int()),
      harm,
    }
  }
}

// Returns how many ticks late the trick makes a note or its copy.
pub fn Trick.lateness(self) -> Int {
  match @harm {
    :lose => 0
    :delay(ticks) | :repeat(ticks) => ticks
  }
}

pub fn is_within_budget(terms: Terms, schedule: [Trick]) -> Bool {
  claim result
    == (schedule.size <= terms.budget and every trick in schedule {
      if trick.harm is :delay(ticks) | :repeat(ticks) { ticks <= terms.max_delay }
    })

  schedule.size <= terms.budget and schedule.all(trick => trick.lateness() <= terms.max_delay)
}

// Two attacks are the same if they have the same tricks, each as often, in any order.
pub fn are_same(a: Schedule, b: Schedule) -> Bool {
  claim result == every trick: Trick { a.count_of(trick) == b.count_of(trick) }

  b.all(trick => a.has(trick))
    and a.all(trick => a.count(it => it == trick) == b.count(it => it == trick))
}

// The whole has each of the part's tricks, at least as often.
pub spec fn includes(whole: [Trick], part: [Trick]) -> Bool {
  every trick: Trick { part.count_of(trick) <= whole.count_of(trick) }
}

// Returns how many ticks each copy of a note takes to arrive, which is 1 if it's left alone. A
// repeat's copy arrives whatever happens to the original, and of two delays the longer counts.
pub fn journeys(schedule: [Trick], side: Side, note: Int) -> List<Int> {
  require schedule.size <= max_budget
  claim never panics
  claim every ticks in result { 1 <= ticks <= 1 + longest_delay }
  claim result.is_sorted()

  // A note is only missing, late or doubled if a trick on that very note says so.
  spec harms =
    schedule.filter(trick => trick.side == side and trick.note == note).map(it => it.harm)
  claim result.size
    == harms.count(harm => harm is :repeat(_)) + if harms.has(:lose) { 0 } else { 1 }
  claim every ticks in result {
    ticks == 1 or any harm in harms { harm is :delay(late) | :repeat(late) and ticks == 1 + late }
  }

  // Each trick does what it says: there's a copy for each repeat, and the original unless it's
  // lost.
  claim every due: Int {
    result.count(it => it == due)
      == repeats(schedule, side, note, due - 1)
        + if not harms.has(:lose) and due == 1 + delay_of(schedule, side, note) { 1 } else { 0 }
  }

  var ticks = List<Int>(), is_lost = false, delay = 0
  for done, trick in schedule {
    invariant delay == delay_of(schedule[..done], side, note)

    // So far there's just a copy for each repeat, since the original is only added at the end.
    invariant every due: Int {
      ticks.count(it => it == due) == repeats(schedule[..done], side, note, due - 1)
    }

    if trick.side != side or trick.note != note { continue }
    match trick.harm {
      :lose => is_lost = true
      :delay(late) => delay = max(delay, late)
      :repeat(late) => ticks.push(1 + late)
    }
  }

  if not is_lost { ticks.push(1 + delay) }
  ticks.sort()
  ticks
}

// Counts the tricks that repeat this note after just this many ticks.
spec fn repeats(schedule: [Trick], side: Side, note: Int, after: Int) -> Int {
  schedule.count(
    it => it.side == side and it.note == note and it.harm is :repeat(late) and late == after
  )
}

// Returns this note's longest delay, or 0 if it has none.
spec fn delay_of(schedule: [Trick], side: Side, note: Int) -> Int {
  last = schedule.last() else return 0
  earlier = delay_of(schedule[..schedule.size - 1], side, note)
  if last.side == side and last.note == note and last.harm is :delay(late) {
    max(earlier, late)
  } else {
    earlier
  }
}

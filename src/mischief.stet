// Schedules of tricks, and what they do to notes. A trick is written as one of these:
//
//     lose sender 1
//     delay receiver 2 by 5
//     repeat sender 3 after 4
import ./tables { Side }
import ./terms { Delay, longest_delay, max_budget, max_postage, Terms }

// Each side's notes are numbered from 1, in the order that it sends them.
pub type NoteNumber = Int where 1 <= it <= max_postage

pub type Harm = lose | delay(Delay) | repeat(Delay)
pub data Trick { side: Side, note: NoteNumber, harm: Harm }

// The order of a schedule's tricks doesn't matter.
pub type Schedule = List<Trick> where it.size <= max_budget

pub Trick is Shown {
  fn text(self) -> Text {
    match @harm {
      :lose => "lose {@side.name} {@note}"
      :delay(ticks) => "delay {@side.name} {@note} by {ticks}"
      :repeat(ticks) => "repeat {@side.name} {@note} after {ticks}"
    }
  }
}

pub Trick is FromText {
  misfit = `must be like "lose sender 1", "delay receiver 2 by 5" or "repeat sender 3 after 4"`

  fn read(text: Str) -> Trick? {
    words = text.words().list()
    harm: Harm = match words {
      ["lose", _, _] => :lose
      ["delay", _, _, "by", ticks] => :delay(try Delay.of(try ticks.to_int()))
      ["repeat", _, _, "after", ticks] => :repeat(try Delay.of(try ticks.to_int()))
      else => return none
    }

    Trick {
      side: try Side.from_name(words[1]),
      note: try NoteNumber.of(try words[2].to_int()),
      harm,
    }
  }
}

// Returns how many ticks late the trick makes a note or its copy.
pub fn Trick.lateness(self) -> Int {
  match @harm {
    :lose => 0
    :delay(ticks) | :repeat(ticks) => ticks
  }
}

pub fn is_within_budget(terms: Terms, schedule: [Trick]) -> Bool {
  claim result
    == (schedule.size <= terms.budget and every trick in schedule {
      if trick.harm is :delay(ticks) | :repeat(ticks) { ticks <= terms.max_delay }
    })

  schedule.size <= terms.budget and schedule.all(trick => trick.lateness() <= terms.max_delay)
}

// Returns how many ticks each copy of a note takes to arrive, which is 1 if it's left alone. A
// repeat's copy arrives whatever happens to the original, and of two delays the longer counts.
pub fn journeys(schedule: [Trick], side: Side, note: Int) -> List<Int> {
  require schedule.size <= max_budget
  claim never panics
  claim every ticks in result { 1 <= ticks <= 1 + longest_delay }

  // A note is only missing, late or doubled if a trick on that very note says so.
  spec harms =
    schedule.filter(trick => trick.side == side and trick.note == note).map(it => it.harm)
  claim result.size
    == harms.count(harm => harm is :repeat(_)) + if harms.has(:lose) { 0 } else { 1 }
  claim every ticks in result {
    ticks == 1 or any harm in harms { harm is :delay(late) | :repeat(late) and ticks == 1 + late }
  }

  var ticks = List<Int>(), is_lost = false, delay = 0
  for trick in schedule {
    if trick.side != side or trick.note != note { continue }
    match trick.harm {
      :lose => is_lost = true
      :delay(late) => delay = max(delay, late)
      :repeat(late) => ticks.push(1 + late)
    }
  }

  if not is_lost { ticks.push(1 + delay) }
  ticks.sort()
  ticks
}

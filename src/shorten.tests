import ./drawn { draw }
import ./samples { alternating_bit, hopeful, parsed, rounds, tricks }
import ./tables { Written }

fn shortened(written: Written, phrases: [Str]) -> Defeat? {
  defeat_by(Terms {}, parsed(written), tricks(phrases))
}

expect shortened(rounds(2), ["lose sender 1"]) is none

test "tricks that don't matter go, and the rest get as mild as they can" {
  defeat = shortened(hopeful, ["lose receiver 1", "delay sender 1 by 6", "lose sender 9"])
  expect defeat == Defeat { fault: :out_of_order(2), tricks: tricks(["delay sender 1 by 1"]) }
}

test "a trick that only shifted the notes' numbers goes" {
  defeat = shortened(alternating_bit, ["lose sender 1", "repeat sender 2 after 3"])
  expect defeat == Defeat { fault: :twice(1), tricks: tricks(["repeat sender 1 after 3"]) }
}

test "a trick stays if the failure would be a different one without it" {
  both = ["lose sender 2", "lose sender 3"]
  expect shortened(hopeful, both) == Defeat { fault: :missing(2), tricks: tricks(both) }
}

test "a shortened schedule still fails, and needs each of its tricks" (seed: u32) {
  for round in 0..20 {
    drawn = draw(Int(seed) * 20 + round)
    (terms, design) = (drawn.terms, parsed(drawn.written(), drawn.terms))
    Defeat { fault, tricks: kept } = defeat_by(terms, design, drawn.schedule) else continue
    expect play(terms, design, kept).fault == fault
    for at in 0..kept.size {
      expect play(terms, design, kept[..at] + kept[at + 1..]).fault != fault
    }
  }
}

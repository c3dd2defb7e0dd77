import ./examination { Examination }
import ./state { Attack, Break, Entrant, Trial }

fn standing(name: Str, breaks_at: Int?, notes: Int, ticks: Int, rows: Int, sent: Int) -> Standing {
  cheapest = breaks_at.map(tricks => Break { attack: 1, tricks })
  Standing {
    entrant: Entrant { designer: name, version: 1 },
    trial: Trial { notes, ticks, rows, cheapest },
    failures: 0,
    submitted_at: Moment.from_seconds(sent),
  }
}

test "toughness comes first, then notes, ticks, rows and who was earlier" {
  expected = [
    standing("unbroken", none, 9, 9, 9, 9),
    standing("tough", 8, 8, 8, 8, 8),
    standing("few notes", 1, 1, 7, 7, 7),
    standing("quick", 1, 2, 1, 6, 6),
    standing("short", 1, 2, 2, 1, 5),
    standing("early", 1, 2, 2, 2, 1),
    standing("late", 1, 2, 2, 2, 2),
    standing("broken from the start", 0, 0, 0, 0, 0),
  ]

  expect toughest_first(expected.reversed()) == expected
  expect toughest_first([]) == []
}

test "in a final ranking safe_up_to comes first, then the tie-breaks, and never the break" {
  expected = [
    (standing("safe", none, 9, 9, 9, 9), 3),
    (standing("few notes", 3, 1, 7, 7, 7), 2),
    (standing("quick", none, 2, 1, 6, 6), 2),
    (standing("short", 3, 2, 2, 1, 5), 2),
    (standing("early", 8, 2, 2, 2, 1), 2),
    (standing("late", none, 2, 2, 2, 2), 2),
    (standing("frail", 1, 1, 1, 1, 1), 0),
    (standing("broken from the start", 0, 0, 0, 0, 0), safety_if_never_safe),
  ]

  var state = State {}
  for (it, safe) in expected {
    state.examinations.insert(it.entrant.key("c"), Examination { size: safe + 1, is_over: true })
  }

  standings = expected.map(((it, _)) => it)
  expect safest_first(state, "c", standings.reversed()) == standings
}

// Each item is a designer, the opponent with the cheapest break of one version, and its tricks.
fn points(breaks: [(Str, Str?, Int)]) -> List<(Text, Int)> {
  var state = State {}
  for i, (designer, by, tricks) in breaks {
    opponent = by.map(name => Person { id: name, name })
    state.add_attack("c", Attack { opponent, tricks: [], night: 1 })
    trial = Trial { notes: 1, ticks: 1, rows: 1, cheapest: Break { attack: i + 1, tricks } }
    state.trials.insert(("c", designer, i), trial)
  }

  credits(state, "c").map(credit => (credit.opponent, credit.points))
}

test "an opponent has one point for each design, however many versions they broke" {
  expect points([("ann", "bob", 1), ("ann", "bob", 2), ("ann", "dee", 3), ("cyd", "dee", 1)])
    == [("dee", 2), ("bob", 1)]
}

test "there are no points for the house, one's own design or one that needs no tricks" {
  expect points([("ann", none, 1), ("ann", "ann", 1), ("cyd", "bob", 0)]) == []
}

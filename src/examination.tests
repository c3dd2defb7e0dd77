import random
import ./drawn { draw, draw_tables, Drawn }
import ./samples {
  hopeful, parsed, persistent, persistent_terms, rest, rounds, third_time_terms, third_time_unlucky,
  tricks,
}
import ./tables { Written }

fn examine(
  written: Written,
  terms: Terms = Terms {},
  games_per_task: Size = 1_000,
  limit: Size = max_games,
) -> (Examination, Schedule?) {
  design = parsed(written, terms)
  var examination = Examination {}
  loop {
    win = examination.carry_on(terms, design, terms.budget, games_per_task, limit)
    if examination.is_over { return (examination, win) }
    expect win is none
  }
}

// Returns the size of the win, and `safe_up_to`.
fn verdict(written: Written, terms: Terms = Terms {}) -> (Int?, Int?) {
  (examination, win) = examine(written, terms)
  (win?.size, examination.safe_up_to())
}

test "the examination finds the cheapest break, or rules out the whole budget" {
  expect verdict(rest(30)) == (0, none)
  expect verdict(rest(3)) == (1, 0)
  expect verdict(rest(4)) == (2, 1)
  expect verdict(rest(5)) == (none, 3)
}

test "it aims at notes that only other tricks cause to be sent" {
  expect verdict(persistent, Terms { ..persistent_terms, budget: 4 }) == (4, 3)
  expect verdict(persistent, Terms { ..persistent_terms, budget: 3 }) == (none, 3)
  expect verdict(persistent, Terms { ..persistent_terms, budget: 0 }) == (none, 0)
}

test "it tries the same trick twice" {
  repeat = "repeat sender 1 after 1"
  expect examine(third_time_unlucky, third_time_terms).1 == tricks([repeat, repeat])
}

test "it looks no further than its allowance" {
  allowance: Budget? = each(none, some(0), some(1))
  var examination = Examination {}
  expect examination.carry_on(Terms {}, parsed(rest(4)), allowance, 1_000) is none
  expect examination.is_over and examination.safe_up_to() == allowance
}

// Nine notes allow 117 tricks, and 117 * 118 / 2 pairs. Each size plays the shorter ones again.
const games_for_two_tricks = 1 + (1 + 117) + (1 + 117 + 6_903)

test "a size only counts once its last schedule has been played within the limit" {
  limit = games_for_two_tricks + each(-1, 0, 1)
  (examination, win) = examine(rounds(3), limit: limit)
  expect win is none and examination.games == limit
  expect examination.safe_up_to() == if limit < games_for_two_tricks { 1 } else { 2 }
}

test "how it's cut into tasks makes no difference" {
  (written, limit) = (each(hopeful, rest(4), rest(5)), each(50, 5_000))
  expect examine(written, games_per_task: each(1, 7), limit: limit)
    == examine(written, limit: limit)
}

// A slow model of the examination, which shares none of its code. It tries every trick on every
// note that the postage allows, whether or not it's ever sent.
fn fewest_tricks_to_break(terms: Terms, design: Design) -> Int? {
  var all = List<Trick>(), harms: List<Harm> = [:lose]
  for ticks in 1..=terms.max_delay { harms.extend([:delay(ticks), :repeat(ticks)]) }
  for side in Side.all {
    for note in 1..=terms.postage { all.extend(harms.map(harm => Trick { side, note, harm })) }
  }

  for size in 0..=terms.budget {
    if falls_to_more(terms, design, [], all, size) { return size }
  }

  none
}

fn falls_to_more(terms: Terms, design: Design, chosen: Schedule, from: [Trick], more: Int) -> Bool {
  if more == 0 { return play(terms, design, chosen).fault is not none }
  for at, trick in from {
    if falls_to_more(terms, design, chosen + [trick], from[at..], more - 1) { return true }
  }

  false
}

// The terms are small enough for the model. Most drawn designs fall to one trick or none, so this
// goes on until it has one that doesn't.
fn compare_with_the_model(seed: Int) -> Int? {
  var rng = random.new(seed)
  loop {
    drawn = draw(rng.below(1 << 32))
    terms = Terms {
      ..drawn.terms,
      parcels: rng.between(1, 2),
      deadline: rng.between(4, 16),
      budget: 3,
      max_delay: rng.between(1, 2),
      postage: rng.between(3, 5),
    }

    (sender, receiver) = draw_tables(edit rng, terms)
    written = Drawn { ..drawn, sender, receiver }.written()
    design = parsed(written, terms)
    fewest = fewest_tricks_to_break(terms, design)
    (examination, win) = examine(written, terms)
    expect win?.size == fewest and examination.size == (fewest else terms.budget + 1)
    if win is some(schedule) { expect play(terms, design, schedule).fault is not none }
    if fewest is not some(0 | 1) { return fewest }
  }
}

test "it agrees with trying every trick on every note" (seed: u32) {
  _ = compare_with_the_model(Int(seed))
}

test "the drawn designs fall to two tricks, to three, and to none in the budget" {
  expect Set.of(List.filled_by(30, seed => compare_with_the_model(seed))).size == 3
}

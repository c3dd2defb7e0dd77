// Decides whether the parcels were delivered as the challenge asks.
import ./tables { Side }
import ./terms { Goal, Parcel, Terms }

// How a design failed. The last two are fouls, which the game calls when they happen.
pub type Fault =
  | twice(Parcel)
  | out_of_order(Parcel)
  | missing(Parcel)
  | empty_handed
  | out_of_postage(Side)

// The goals, in the challenge's own words.
pub spec fn meets_goal(terms: Terms, delivered: [Parcel]) -> Bool {
  all_arrived = every parcel in 1..=terms.parcels { delivered.has(parcel) }
  none_twice = every i in 0..delivered.size {
    every j in 0..i { delivered[j] != delivered[i] }
  }

  in_order = every i in 0..delivered.size { delivered[i] == i + 1 }
  match terms.goal {
    :at_least_once => all_arrived
    :exactly_once => all_arrived and none_twice
    :exactly_once_in_order => all_arrived and none_twice and in_order
  }
}

// What it takes for a fault to be a fair description of the deliveries. It has to be something that
// the goal forbids, and a parcel is only out of order if it overtook another.
pub spec fn is_true_of(fault: Fault, terms: Terms, delivered: [Parcel]) -> Bool {
  match fault {
    :twice(parcel) => terms.goal is not :at_least_once
      and any i in 0..delivered.size { delivered[i] == parcel and delivered[..i].has(parcel) }
    :out_of_order(parcel) => terms.goal is :exactly_once_in_order and any i in 0..delivered.size {
      delivered[i] == parcel and any earlier in 1..parcel { not delivered[..i].has(earlier) }
    }
    :missing(parcel) => parcel <= terms.parcels and not delivered.has(parcel)
    :empty_handed | :out_of_postage(_) => false
  }
}

// Returns what's wrong with a finished game's deliveries.
pub fn judge(terms: Terms, delivered: [Parcel]) -> Fault? {
  claim (result is none) == meets_goal(terms, delivered)
  claim if result is some(fault) { is_true_of(fault, terms, delivered) }
  claim if breach(terms.goal, delivered) is some(fault) { result == fault }

  if breach(terms.goal, delivered) is some(fault) { return fault }
  for parcel in 1..=terms.parcels {
    if not delivered.has(parcel) { return :missing(parcel) }
  }

  none
}

// Returns the first delivery that no later one could make up for.
pub fn breach(goal: Goal, delivered: [Parcel]) -> Fault? {
  claim result is none | some(:twice(_) | :out_of_order(_))

  if goal is :at_least_once { return none }
  for at, parcel in delivered {
    if delivered[..at].has(parcel) { return :twice(parcel) }
    if goal is :exactly_once_in_order and parcel != at + 1 { return :out_of_order(parcel) }
  }

  none
}

// Ending a game at a breach never fails a design that would have gone on to pass.
pub proof fn breach_is_final(terms: Terms, so_far: [Parcel], in_all: [Parcel], fault: Fault) {
  require so_far.is_prefix_of(in_all)
  require fault is :twice(_) | :out_of_order(_) and is_true_of(fault, terms, so_far)
  claim not meets_goal(terms, in_all)
}

// What a challenge asks of a design, and how much mischief it allows.
import json { Json }

// What the receiver has to achieve by the deadline.
pub type Goal = exactly_once_in_order | exactly_once | at_least_once

// The upper bounds keep every game short, whatever the tables and the schedule do.
pub const max_parcels = 8
pub const max_deadline = 300
pub const max_budget = 8
pub const longest_delay = 20
pub const max_postage = 100

// Parcels are numbered from 1, so this is both a parcel and a count of them.
pub type Parcel = Int where 1 <= it <= max_parcels
pub type Ticks = Int where 1 <= it <= max_deadline
pub type Budget = Int where 0 <= it <= max_budget
pub type Delay = Int where 1 <= it <= longest_delay
pub type Postage = Int where 1 <= it <= max_postage
pub type NoteTypeCount = Int where 1 <= it <= 16
pub type StateCount = Int where 1 <= it <= 32
pub type TimerCount = Int where 0 <= it <= 4

pub data Terms is Json {
  goal: Goal = :exactly_once_in_order,
  parcels: Parcel = 3,
  deadline: Ticks = 60,           // the last tick that's played
  budget: Budget = 3,             // tricks in one schedule
  max_delay: Delay = 6,           // how late one trick can make a note or its copy
  postage: Postage = 30,          // notes that each side may send
  note_types: NoteTypeCount = 4,  // for both sides together
  states: StateCount = 8,         // for each side
  timers: TimerCount = 1,         // for each side
}

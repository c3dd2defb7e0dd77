// Designs and helpers that several modules' tests share.
import ./mischief { Schedule, Trick }

pub fn tricks(phrases: [Str]) -> Schedule {
  phrases.map(phrase => Trick.read(phrase) else panic("a test's trick is well formed"))
}

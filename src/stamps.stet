// The numbers that tell one version of a heading, or one layout, from another.

// The largest whole number that JavaScript's JSON reads exactly, with all those below it.
pub const max_stamp = (1 << 53) - 1

// A longer step would make a repeat less likely, but leave room for fewer changes to a heading.
const max_step = 1_000_000_000

// Stamps rise, so an index never repeats one that it remembers. But a restore makes it forget some
// that clients still hold, and counting would give those out again. So each step is drawn at
// random, and lands on any one stamp with a chance of at most 1 in `max_step`.
pub fn after(stamp: Int) -> Int {
  claim stamp < result <= stamp + max_step

  stamp + 1 + Random.below(max_step)
}

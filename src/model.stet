// Says what a step does to the ink, in exact arithmetic. None of this runs. The tuned code is
// proved to give the same answers, so it shares no functions with that code, and has its own
// numbers.
import ./bath { full }

// Multiplies by a fraction in units of 2^-15, and rounds.
pub spec fn product(a: Int, b: Int) -> Int { (a * b + 16384).floor_div(32768) }

// How far a cell moves toward the amount that's `offset` cells after it. These are Lagrange's
// weights for the point `speed` cells upstream, with some blur. 5,376 is a sixth of what the blur
// leaves, and 1,344 is a twenty-fourth.
pub spec fn weight(speed: Int, offset: Int) -> Int {
  opaque

  squared = product(speed, speed)
  inner = 4 * 5376 - product(squared, 5376)
  outer = product(squared, 1344) - 1344
  match offset {
    -2 => product(squared, outer) + product(speed, 2 * outer)
    -1 => product(squared, inner) + product(speed, inner) + 128
    1 => product(squared, inner) - product(speed, inner) + 128
    else => product(squared, outer) - product(speed, 2 * outer)
  }
}

// A cell's amount after it's moved one way, given the five that were nearest to it.
pub spec fn moved(
  speed: Int,
  before2: Int,
  before1: Int,
  here: Int,
  after1: Int,
  after2: Int,
) -> i16 {
  opaque

  claim 0 <= result <= full

  sum = here
    + product(before2 - here, weight(speed, -2))
    + product(before1 - here, weight(speed, -1))
    + product(after1 - here, weight(speed, 1))
    + product(after2 - here, weight(speed, 2))
  i16(min(max(sum, 0), full))
}

// Whether each amount is one that a cell can have.
pub spec fn is_ink(amounts: [i16]) -> Bool {
  every at in 0..amounts.size { 0 <= amounts[at] <= full }
}

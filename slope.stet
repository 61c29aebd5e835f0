// Takes a steady drift out of a value, with no rounding.

import ./milligals { ExactDifference, Unrounded, max_exact_difference, max_unrounded }

// No two Moments are further apart than this.
pub type Microseconds = Int where 0 <= it <= 1 << 60

// A drift of `rise` exact units in each `run` microseconds.
pub data Slope { rise: ExactDifference, run: Microseconds } where run > 0

// Returns `value - rise * elapsed / run`.
pub fn Slope.remove_from(self, value: ExactDifference, elapsed: Microseconds) -> Unrounded {
  proved require @fits(elapsed)
  claim result.parts == @run
  claim result.whole * @run + result.part == value * @run - @rise * elapsed
  claim -max_unrounded <= result.whole <= max_unrounded

  // `rise * elapsed` can need more than 128 bits, so the division comes first, and its remainder is
  // multiplied separately.
  fall = -@rise
  wholes = fall.floor_div(@run) * elapsed
  parts = fall.floor_mod(@run) * elapsed
  Unrounded { whole: value + wholes + parts / @run, part: Int(parts % @run), parts: @run }
}

// Whether the drift in this much time is within the bound of an ExactDifference.
pub spec fn Slope.fits(self, elapsed: Int) -> Bool {
  -max_exact_difference * @run <= @rise * elapsed <= max_exact_difference * @run
}

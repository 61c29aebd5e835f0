// Takes a steady drift out of a value, and only then rounds it.

import ./milligals { Milligals, Places, Unrounded, is_rounded }

// No two Moments are further apart than this.
pub type Microseconds = Int where 0 <= it <= 1 << 60

// In exact units, with room for one corrected reading less another, and for their known gravities.
pub type ExactSum = i128 where -(1 << 122) <= it <= 1 << 122

// A drift of `rise` exact units in each `run` microseconds.
pub data Slope { rise: ExactSum, run: Microseconds } where run > 0

// The bound leaves room to subtract one from another.
pub type StationValue = Milligals where -(1 << 125) <= it.units <= 1 << 125

pub fn Slope.correct(self, value: ExactSum, elapsed: Microseconds, places: Places) -> StationValue {
  proved require @fits(elapsed)
  claim result.places == places and is_rounded(result, value * @run - @rise * elapsed, @run)

  @remove_from(value, elapsed).round(places)
}

// Returns `value - rise * elapsed / run`.
pub fn Slope.remove_from(self, value: ExactSum, elapsed: Microseconds) -> Unrounded {
  proved require @fits(elapsed)
  claim result.parts == @run
  claim result.whole * @run + result.part == value * @run - @rise * elapsed
  claim -(1 << 124) <= result.whole <= 1 << 124

  // `rise * elapsed` can need more than 128 bits, so the division comes first, and its remainder is
  // multiplied separately.
  fall = -@rise
  wholes = fall.floor_div(@run) * elapsed
  parts = fall.floor_mod(@run) * elapsed
  Unrounded { whole: value + wholes + parts / @run, part: Int(parts % @run), parts: @run }
}

// Whether the drift in this much time is small enough for a loop's sums to fit in 128 bits.
pub spec fn Slope.fits(self, elapsed: Int) -> Bool {
  -(1 << 122) * @run <= @rise * elapsed <= (1 << 122) * @run
}

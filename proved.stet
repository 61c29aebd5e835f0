// Rules that compare several calls. This file is only here for its proofs, and can't be imported.

import ./calibration { Calibration, Counter, starts_rise }
import ./milligals { Milligals, Places, is_rounded }

// Every interval that holds a reading gives the value that `convert` reports. A reading on a
// boundary is held by both of its neighbors.
pub proof fn either_neighbor_gives_the_value(
  calibration: Calibration,
  at: Size,
  reading: Counter,
  places: Places,
) {
  require at < calibration.intervals.size
  require calibration.intervals[at].start <= reading <= end_of(calibration, at)

  claim is_rounded(
    calibration.convert(reading, places),
    calibration.intervals[at].line_at(reading),
    1,
  )

  value_is_on_line(calibration, at, reading)
}

pub proof fn higher_reading_is_never_lower(
  calibration: Calibration,
  low: Counter,
  high: Counter,
  places: Places,
) {
  require calibration.covers(low), calibration.covers(high), low <= high

  claim calibration.convert(low, places).units <= calibration.convert(high, places).units

  exact_values_rise(calibration, low, high)
  rounding_keeps_order(
    calibration.convert(low, places),
    calibration.value_at(low),
    calibration.convert(high, places),
    calibration.value_at(high),
  )
}

spec fn end_of(calibration: Calibration, at: Int) -> Counter {
  calibration.intervals.get(at + 1)?.start else calibration.end
}

proof fn value_is_on_line(calibration: Calibration, at: Size, reading: Counter) {
  require at < calibration.intervals.size
  require calibration.intervals[at].start <= reading <= end_of(calibration, at)

  claim calibration.covers(reading)
  claim calibration.value_at(reading) == calibration.intervals[at].line_at(reading)

  starts_rise(calibration.intervals, calibration.end)
}

proof fn exact_values_rise(calibration: Calibration, low: Counter, high: Counter) {
  require calibration.covers(low), calibration.covers(high), low <= high

  claim calibration.value_at(low) <= calibration.value_at(high)
  decreases high.units - low.units

  // Go to the end of the interval that holds `low`, and carry on from there.
  at = calibration.intervals.find_last_where(interval => interval.start <= low) else 0
  next = min(end_of(calibration, at), high)
  value_is_on_line(calibration, at, low)
  value_is_on_line(calibration, at, next)
  if next < high { exact_values_rise(calibration, next, high) }
}

proof fn rounding_keeps_order(low: Milligals, exact_low: Int, high: Milligals, exact_high: Int) {
  require is_rounded(low, exact_low, 1), is_rounded(high, exact_high, 1)
  require low.places == high.places, exact_low <= exact_high

  claim low.units <= high.units
}

// Rules that compare several calls. This file is only here for its proofs, and can't be imported.

// gravimeter.stet doesn't import this file, so its own `must be proved` doesn't reach these claims.
must be proved

import ./calibration { Calibration, Counter, end_of, starts_rise }
import ./gravimeter { Drift, Ledger, Observation, can_reduce, reduce_loop }
import ./milligals { Milligals, Places, is_rounded }

// Every interval that holds a reading gives the value that `convert` reports. A reading on a
// boundary is held by both of its neighbors.
pub proof fn either_neighbor_gives_the_value(
  calibration: Calibration,
  at: Size,
  reading: Counter,
  places: Places,
) {
  require at < calibration.intervals.size
  require calibration.intervals[at].start
    <= reading
    <= end_of(calibration.intervals, calibration.end, at)

  claim is_rounded(
    calibration.convert(reading, places),
    calibration.intervals[at].line_at(reading),
    1,
  )

  value_is_on_line(calibration, at, reading)
}

pub proof fn higher_reading_is_never_lower(
  calibration: Calibration,
  low: Counter,
  high: Counter,
  places: Places,
) {
  require calibration.covers(low), calibration.covers(high), low <= high

  claim calibration.convert(low, places).units <= calibration.convert(high, places).units

  exact_values_rise(calibration, low, high)
  rounding_keeps_order(
    calibration.convert(low, places),
    calibration.value_at(low),
    calibration.convert(high, places),
    calibration.value_at(high),
  )
}

pub proof fn same_reading_closes_to_zero(
  calibration: Calibration,
  observations: [Observation],
  drift: Drift,
  places: Places,
) {
  require can_reduce(calibration, observations, drift)
  require observations[0].reading == observations[observations.size - 1].reading
  require drift == :uncorrected or drift == :per_hour(0)

  claim reduce_loop(calibration, observations, drift, places).misclosure.units == 0

  ends_are_equal(
    calibration,
    observations,
    drift,
    reduce_loop(calibration, observations, drift, places),
  )
}

pub proof fn drift_from_closure_closes_to_zero(
  calibration: Calibration,
  observations: [Observation],
  places: Places,
) {
  require can_reduce(calibration, observations, :from_closure)

  claim reduce_loop(calibration, observations, :from_closure, places).misclosure.units == 0

  ends_are_equal(
    calibration,
    observations,
    :from_closure,
    reduce_loop(calibration, observations, :from_closure, places),
  )
}

// This holds between any two entries, so it holds for the whole loop.
pub proof fn differences_add_up(
  calibration: Calibration,
  observations: [Observation],
  drift: Drift,
  places: Places,
  from: Size,
  to: Size,
) {
  require can_reduce(calibration, observations, drift), from <= to < observations.size

  spec entries = reduce_loop(calibration, observations, drift, places).entries
  claim entries[from + 1..to + 1].sum(entry => entry.difference.units)
    == entries[to].value.units - entries[from].value.units
}

// If the drift accounts for all of the change in a loop's reading, its ends have the same value.
proof fn ends_are_equal(
  calibration: Calibration,
  observations: [Observation],
  drift: Drift,
  ledger: Ledger,
) {
  require can_reduce(calibration, observations, drift), ledger.entries.size == observations.size

  spec last = observations.size - 1

  require gravimeter.is_station_value(ledger.entries[0].value, calibration, observations, drift, 0)
  require gravimeter.is_station_value(
    ledger.entries[last].value,
    calibration,
    observations,
    drift,
    last,
  )
  require ledger.entries[0].value.places == ledger.entries[last].value.places
  require drift is :from_closure
    or (observations[0].reading == observations[last].reading
      and (drift == :uncorrected or drift == :per_hour(0)))

  claim ledger.entries[0].value == ledger.entries[last].value
}

proof fn value_is_on_line(calibration: Calibration, at: Size, reading: Counter) {
  require at < calibration.intervals.size
  require calibration.intervals[at].start
    <= reading
    <= end_of(calibration.intervals, calibration.end, at)

  claim calibration.covers(reading)
  claim calibration.value_at(reading) == calibration.intervals[at].line_at(reading)

  starts_rise(calibration.intervals, calibration.end)
}

proof fn exact_values_rise(calibration: Calibration, low: Counter, high: Counter) {
  require calibration.covers(low), calibration.covers(high), low <= high

  claim calibration.value_at(low) <= calibration.value_at(high)
  decreases high.units - low.units

  // Go to the end of the interval that holds `low`, and carry on from there.
  at = calibration.intervals.find_last_where(interval => interval.start <= low) else 0
  next = min(end_of(calibration.intervals, calibration.end, at), high)
  value_is_on_line(calibration, at, low)
  value_is_on_line(calibration, at, next)
  if next < high { exact_values_rise(calibration, next, high) }
}

proof fn rounding_keeps_order(low: Milligals, exact_low: Int, high: Milligals, exact_high: Int) {
  require is_rounded(low, exact_low, 1), is_rounded(high, exact_high, 1)
  require low.places == high.places, exact_low <= exact_high

  claim low.units <= high.units
}

// Rules about tables, and the readings that they convert.

part of proved

pub proof fn printed_table_stays_as_given(rows: [Interval], end: Counter, allowance: Allowance) {
  require is_acceptable(rows, end, allowance)

  spec used = Calibration.from_printed(rows, end, allowance)
  claim used.intervals.size == rows.size and used.intervals[0] == rows[0] and used.end == end
  claim every i, interval in used.intervals {
    interval.start == rows[i].start
      and interval.factor == rows[i].factor
      and -allowance.units <= interval.base.units - rows[i].base.units <= allowance.units
  }
}

// With 18 places, a converted value is exact. Equal calibrations convert every reading alike.
pub proof fn end_value_only_catches_mistakes(
  rows: [Interval],
  end: Counter,
  allowance: Allowance,
  end_value: Base,
) {
  require is_acceptable(rows, end, allowance), end_passes(rows, end, allowance, end_value)

  spec used = Calibration.from_printed(rows, end, allowance, end_value)
  spec miss = used.convert(end, 18).units - end_value.units * 1_000_000_000
  claim -allowance.units * 1_000_000_000 <= miss <= allowance.units * 1_000_000_000
  claim used == Calibration.from_printed(rows, end, allowance)
}

// `from_printed` and `new` claim to succeed on just the tables that these two describe.
pub proof fn zero_allowance_is_strict(rows: [Interval], end: Counter) {
  claim is_acceptable(rows, end, 0) == is_sound(rows, end)
  claim if is_sound(rows, end) {
    Calibration.from_printed(rows, end, 0) == Calibration.new(rows, end)
  }
}

pub proof fn eighteen_places_are_exact(calibration: Calibration, reading: Counter) {
  require calibration.covers(reading)

  claim calibration.convert(reading, 18).units == calibration.value_at(reading)
}

// Every interval that holds a reading gives the value that `convert` reports. A reading on a
// boundary is held by both of its neighbors.
pub proof fn either_neighbor_gives_the_value(
  calibration: Calibration,
  at: Size,
  reading: Counter,
  places: Places,
) {
  require at < calibration.intervals.size
  require calibration.intervals[at].start
    <= reading
    <= end_of(calibration.intervals, calibration.end, at)

  claim is_rounded(
    calibration.convert(reading, places),
    calibration.intervals[at].line_at(reading),
    1,
  )

  value_is_on_line(calibration, at, reading)
}

proof fn value_is_on_line(calibration: Calibration, at: Size, reading: Counter) {
  require at < calibration.intervals.size
  require calibration.intervals[at].start
    <= reading
    <= end_of(calibration.intervals, calibration.end, at)

  claim calibration.covers(reading)
  claim calibration.value_at(reading) == calibration.intervals[at].line_at(reading)

  starts_rise(calibration.intervals, calibration.end)
}

pub proof fn higher_reading_is_never_lower(
  calibration: Calibration,
  low: Counter,
  high: Counter,
  places: Places,
) {
  require calibration.covers(low), calibration.covers(high), low <= high

  claim calibration.convert(low, places).units <= calibration.convert(high, places).units

  exact_values_rise(calibration, low, high)
  milligals.numerators_round_in_order(
    calibration.value_at(low),
    calibration.convert(low, places),
    calibration.value_at(high),
    calibration.convert(high, places),
    1,
  )
}

proof fn exact_values_rise(calibration: Calibration, low: Counter, high: Counter) {
  require calibration.covers(low), calibration.covers(high), low <= high

  claim calibration.value_at(low) <= calibration.value_at(high)
  decreases high.units - low.units

  // Go to the end of the interval that holds `low`, and carry on from there.
  at = calibration.intervals.find_last_where(interval => interval.start <= low) else 0
  next = min(end_of(calibration.intervals, calibration.end, at), high)

  // Both readings are on this interval's line, which rises.
  value_is_on_line(calibration, at, low)
  value_is_on_line(calibration, at, next)
  if next < high { exact_values_rise(calibration, next, high) }
}

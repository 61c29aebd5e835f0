// What several files of tests share.

import gravimeter {
  Base, Calibration, Correction, Counter, Factor, Interval, Observation, SurveyObservation,
}

// The package has a constant of its own for this, which the models mustn't share.
pub const billion = 1_000_000_000

pub type AnyFactor = Factor where it > 0
pub type SmallFactor = Factor where 0 < it < 10

pub fn row(start: Counter, base: Base, factor: Factor) -> Interval {
  Interval { start, base, factor }
}

// One milligal to each counter unit, so that a test's values can be read off its readings.
pub fn unit_meter() -> Calibration { Calibration.new([row(0, 0, 1)], 1000) }

// A maker's table, with rounded bases. It ends at 2300.
pub fn printed_table() -> List<Interval> {
  [row(2000, 2046.90, 1.02345), row(2100, 2149.24, 1.02331), row(2200, 2251.58, 1.02318)]
}

pub fn seen(
  station: Str,
  clock: Duration,
  reading: Counter,
  correction: Correction = 0,
) -> SurveyObservation {
  SurveyObservation { station, time: Moment.epoch() + clock, reading, correction }
}

// A loop's observations are a survey's, without corrections.
pub fn as_loop(observations: [SurveyObservation]) -> List<Observation> {
  require observations.all(one => one.correction == 0)

  observations.map(one => Observation {
    station: one.station,
    time: one.time,
    reading: one.reading,
  })
}

// The largest numbers, and the longest time.
pub const top_reading: Counter = 999_999_999.999999999
pub const top_base: Base = 999_999_999.999999999
pub const top_factor: Factor = 999_999_999.999999999
pub const top_units = 999_999_999_999_999_999

pub fn widest_row(base: Base = top_base) -> Interval { row(0, base, top_factor) }

pub fn widest_meter(base: Base = top_base) -> Calibration {
  Calibration.new([widest_row(base)], top_reading)
}

pub fn earliest() -> Moment {
  Moment.checked_from_micros(-(1 << 59)) else panic("that's in range")
}

pub fn latest() -> Moment {
  Moment.checked_from_micros(1 << 59) else panic("that's in range")
}

// Converts a gravimeter's counter readings to milligals, in exact fixed point.
//
// Make a `Calibration` from the maker's table. Its `convert` takes one reading, and `reduce_loop`
// turns a day's loop of timed readings into a ledger of station values. `reduce_survey` ties timed
// readings to known stations, and gives the gravity of each reading and of each station.

pub module

part survey, survey_checks, stations
part spec/survey, spec/stations

must be proved
must not panic
must terminate

import decimal
import ./calibration as tables
import ./milligals { Fraction, Unrounded, UnroundedValue, is_halfway, is_rounded, round_halfway }
import ./slope { Slope, StationValue }

pub type Milligals = milligals.Milligals
pub type Places = milligals.Places

pub type Counter = tables.Counter
pub type Base = tables.Base
pub type Factor = tables.Factor
pub type Allowance = tables.Allowance
pub type Interval = tables.Interval
pub type Calibration = tables.Calibration
pub type TableError = tables.TableError
pub type OutOfOrder = tables.OutOfOrder
pub type BoundaryMismatch = tables.BoundaryMismatch
pub type BaseError = tables.BaseError
pub type OutsideTable = tables.OutsideTable

// The Decimals beneath Counter, Base, Factor and Allowance, without their ranges.
pub type CounterNumber = tables.CounterNumber
pub type BaseNumber = tables.BaseNumber
pub type FactorNumber = tables.FactorNumber
pub type AllowanceNumber = tables.AllowanceNumber

pub data Observation { station: Text, time: Moment, reading: Counter }

pub type DriftRateNumber = Decimal(9)

// In mGal per hour. It's positive if the meter reads higher as time passes.
pub type DriftRate = DriftRateNumber where -1_000_000_000 < it < 1_000_000_000

pub type GravityNumber = Decimal(9)
pub type CorrectionNumber = Decimal(9)

// A station's known gravity, in mGal.
pub type Gravity = GravityNumber where -1_000_000_000 < it < 1_000_000_000

// What's added to a converted reading for the tide and the meter's height, in mGal.
pub type Correction = CorrectionNumber where -1_000_000_000 < it < 1_000_000_000

// The drift to subtract from each value, counted from the loop's first observation.
// `from_closure` is the steady drift that brings the last value back to the first.
pub type Drift = uncorrected | per_hour(DriftRate) | from_closure

// `difference` is this value less the one before it, and is zero in the first entry.
pub data Entry { station: Text, value: Milligals, difference: Milligals }

// There's an entry for each observation, in order. `misclosure` is the last value less the first,
// and `raw_misclosure` is what that would be if no drift were subtracted.
pub data Ledger { entries: List<Entry>, misclosure: Milligals, raw_misclosure: Milligals }

// An `index` is a position in the list of observations, counted from 0.
pub type LoopError =
  | too_short
  | not_closed(first: Text, last: Text)
  | time_runs_back(index: Size, station: Text)
  | outside_table(index: Size, station: Text, cause: OutsideTable)
  | no_time_elapsed

LoopError is Shown {
  fn text(self) -> Text {
    match self {
      :too_short => "a loop needs at least two observations"
      :not_closed(first, last) => "the loop starts at {first}, but ends at {last}"
      :time_runs_back(index, station) =>
        "observation {index + 1}, at {station}, is earlier than the one before it"
      :outside_table(index, station, cause) => "observation {index + 1}, at {station}: {cause}"
      :no_time_elapsed => "the loop starts and ends at the same time, so its closure gives no drift"
    }
  }
}

// Each of these returns none if the text isn't a number, is out of range, or would need rounding.
pub fn read_counter(text: Str) -> Counter? {
  claim every counter: Counter { (result == counter) == spells(text, counter.units) }

  Counter.of(try tables.CounterNumber.read(text))
}

pub fn read_base(text: Str) -> Base? {
  claim every base: Base { (result == base) == spells(text, base.units) }

  Base.of(try tables.BaseNumber.read(text))
}

pub fn read_factor(text: Str) -> Factor? {
  claim every factor: Factor { (result == factor) == spells(text, factor.units) }

  Factor.of(try tables.FactorNumber.read(text))
}

pub fn read_allowance(text: Str) -> Allowance? {
  claim every allowance: Allowance { (result == allowance) == spells(text, allowance.units) }

  Allowance.of(try tables.AllowanceNumber.read(text))
}

pub fn read_drift_rate(text: Str) -> DriftRate? {
  claim every drift_rate: DriftRate { (result == drift_rate) == spells(text, drift_rate.units) }

  DriftRate.of(try DriftRateNumber.read(text))
}

pub fn read_gravity(text: Str) -> Gravity? {
  claim every gravity: Gravity { (result == gravity) == spells(text, gravity.units) }

  Gravity.of(try GravityNumber.read(text))
}

pub fn read_correction(text: Str) -> Correction? {
  claim every correction: Correction { (result == correction) == spells(text, correction.units) }

  Correction.of(try CorrectionNumber.read(text))
}

// Works out the value at each station of a loop, which has to end at the station where it began.
pub fn reduce_loop(
  calibration: Calibration,
  observations: [Observation],
  drift: Drift,
  places: Places,
) -> Ledger fails LoopError {
  claim succeeds == can_reduce(calibration, observations, drift)
  claim if fails LoopError(error) { error.is_first_fault(calibration, observations, drift) }
  claim if succeeds {
    result.entries.size == observations.size and result.is_balanced(places)
  }

  claim if succeeds {
    every i, entry in result.entries {
      entry.station == observations[i].station
        and is_station_value(entry.value, calibration, observations, drift, i)
    }
  }

  claim if succeeds {
    first = calibration.convert(observations[0].reading, places)
    last = calibration.convert(observations[observations.size - 1].reading, places)
    result.raw_misclosure.units == last.units - first.units
      and result.raw_misclosure.places == places
  }

  check_loop(observations)
  check_readings(calibration, observations)
  last = observations.size - 1
  if drift is :from_closure and observations[last].time == observations[0].time {
    fail :no_time_elapsed
  }

  values = List.filled_by(
    observations.size,
    at => station_value(calibration, observations, drift, at, places),
  )
  raw_first = station_value(calibration, observations, :uncorrected, 0, places)
  raw_last = station_value(calibration, observations, :uncorrected, last, places)
  Ledger {
    entries: List.filled_by(values.size, at => entry_at(observations[at].station, values, at)),
    misclosure: change(values[0], values[last]),
    raw_misclosure: change(raw_first, raw_last),
  }
}

fn check_loop(observations: [Observation]) fails LoopError {
  claim succeeds == is_loop(observations)

  if observations.size < 2 { fail :too_short }
  first = observations[0].station
  last = observations[observations.size - 1].station
  if first != last { fail :not_closed(first, last) }
  for at in 1..observations.size {
    if observations[at].time < observations[at - 1].time {
      fail :time_runs_back(at, observations[at].station)
    }
  }
}

fn check_readings(calibration: Calibration, observations: [Observation]) fails LoopError {
  claim succeeds == is_covered(calibration, observations)

  for at, observation in observations {
    calibration.check_covers(observation.reading) catch cause {
      fail :outside_table(at, observation.station, cause)
    }
  }
}

fn station_value(
  calibration: Calibration,
  observations: [Observation],
  drift: Drift,
  at: Size,
  places: Places,
) -> StationValue {
  proved require at < observations.size, can_reduce(calibration, observations, drift)
  claim result.places == places
  claim is_station_value(result, calibration, observations, drift, at)

  exact = calibration.exact_at(observations[at].reading)
  elapsed = (observations[at].time - observations[0].time).micros()
  slope_of(calibration, observations, drift).correct(exact, elapsed, places)
}

fn slope_of(calibration: Calibration, observations: [Observation], drift: Drift) -> Slope {
  proved require can_reduce(calibration, observations, drift)
  claim result.rise == drift_amount(calibration, observations, drift)
  claim result.run == drift_period(observations, drift)

  match drift {
    :uncorrected => Slope { rise: 0, run: 1 }
    :per_hour(rate) => Slope { rise: i128(rate.units) * 1_000_000_000, run: 1h.micros() }
    :from_closure => {
      first = observations[0]
      last = observations[observations.size - 1]
      Slope {
        rise: calibration.exact_at(last.reading) - calibration.exact_at(first.reading),
        run: (last.time - first.time).micros(),
      }
    }
  }
}

// Differences are taken between the reported values. If each were rounded by itself, they wouldn't
// add up.
fn entry_at(station: Str, values: [StationValue], at: Size) -> Entry {
  require at < values.size

  Entry { station, value: values[at], difference: change(values[max(at - 1, 0)], values[at]) }
}

fn change(from: StationValue, to: StationValue) -> Milligals {
  Milligals { units: to.units - from.units, places: to.places }
}

pub spec fn can_reduce(
  calibration: Calibration,
  observations: [Observation],
  drift: Drift,
) -> Bool {
  is_loop(observations)
    and is_covered(calibration, observations)
    and (drift is not :from_closure
      or observations[0].time < observations[observations.size - 1].time)
}

// Whether the observations return to their first station, and are in order of time.
pub spec fn is_loop(observations: [Observation]) -> Bool {
  observations.size >= 2
    and observations[0].station == observations[observations.size - 1].station
    and every j in 0..observations.size {
      every i in 0..j { observations[i].time <= observations[j].time }
    }
}

pub spec fn is_covered(calibration: Calibration, observations: [Observation]) -> Bool {
  every observation in observations { calibration.covers(observation.reading) }
}

// Whether this is the first thing that's wrong with a loop, in the order of the cases, and names
// the first observation that has that fault.
pub spec fn LoopError.is_first_fault(
  self,
  calibration: Calibration,
  observations: [Observation],
  drift: Drift,
) -> Bool {
  if observations.size < 2 { return self is :too_short }
  start = observations[0]
  end = observations[observations.size - 1]
  match self {
    :too_short => false
    :not_closed(first, last) => first == start.station and last == end.station and first != last
    :time_runs_back(index, station) => start.station == end.station
      and 0 < index < observations.size
      and station == observations[index].station
      and observations[index].time < observations[index - 1].time
      and every i in 1..index { observations[i - 1].time <= observations[i].time }
    :outside_table(index, station, cause) => is_loop(observations)
      and index < observations.size
      and station == observations[index].station
      and cause.describes(calibration, observations[index].reading)
      and every i in 0..index { calibration.covers(observations[i].reading) }
    :no_time_elapsed => is_loop(observations)
      and is_covered(calibration, observations)
      and drift is :from_closure
      and start.time == end.time
  }
}

// The exact value of observation `at`, less its exact drift.
internal spec fn less_drift(
  calibration: Calibration,
  observations: [Observation],
  drift: Drift,
  at: Int,
) -> Fraction {
  exact = calibration.value_at(observations[at].reading)
  since = observations[at].time.micros() - observations[0].time.micros()
  period = drift_period(observations, drift)
  Fraction {
    numerator: exact * period - drift_amount(calibration, observations, drift) * since,
    denominator: period,
  }
}

// Whether `value` is `less_drift`, rounded once.
pub spec fn is_station_value(
  value: Milligals,
  calibration: Calibration,
  observations: [Observation],
  drift: Drift,
  at: Int,
) -> Bool {
  less_drift(calibration, observations, drift, at).rounds_to(value)
}

// The meter drifts by this many exact units in each `drift_period`.
pub spec fn drift_amount(
  calibration: Calibration,
  observations: [Observation],
  drift: Drift,
) -> Int {
  match drift {
    :uncorrected => 0
    :per_hour(rate) => rate.units * 1_000_000_000
    :from_closure => calibration.value_at(observations[observations.size - 1].reading)
      - calibration.value_at(observations[0].reading)
  }
}

// In microseconds.
pub spec fn drift_period(observations: [Observation], drift: Drift) -> Int {
  match drift {
    :uncorrected => 1
    :per_hour(_) => 3_600_000_000
    :from_closure =>
      observations[observations.size - 1].time.micros() - observations[0].time.micros()
  }
}

// Whether the differences and the misclosure are exactly what the values make them.
pub spec fn Ledger.is_balanced(self, places: Places) -> Bool {
  differences_follow(@entries, places)
    and (every entry in @entries { entry.value.places == places })
    and @misclosure.places == places
    and @misclosure.units == @entries[@entries.size - 1].value.units - @entries[0].value.units
}

// Whether the first entry's difference is zero, and each other's is its value less the one before.
spec fn differences_follow(entries: [Entry], places: Places) -> Bool {
  entries.size > 0
    and (every entry in entries { entry.difference.places == places })
    and entries[0].difference.units == 0
    and every i in 1..entries.size {
      entries[i].difference.units == entries[i].value.units - entries[i - 1].value.units
    }
}

// Whether the whole of `text` is a decimal number that's exactly `units / 10^9`.
pub spec fn spells(text: Str, units: Int) -> Bool { decimal.read(text, 9) == units }

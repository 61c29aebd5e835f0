// Converts a gravimeter's counter readings to milligals, in exact fixed point.
//
// Make a `Calibration` from the maker's table. Its `convert` takes one reading, and `reduce_loop`
// turns a day's loop of timed readings into a ledger of station values. `reduce_survey` ties timed
// readings to known stations, and gives the gravity of each reading and of each station.

pub module

part observations, loops, survey, survey_checks, stations

// These say what the claims in the other parts mean, and never run. A caller's own claims can name
// what's `pub` in them.
part spec/observations, spec/loops, spec/survey, spec/stations

must be proved
must not panic
must terminate

import decimal
import ./calibration as tables
import ./milligals {
  ExactAdjusted, Fraction, RoundedValue, Unrounded, UnroundedValue, change, in_exact_units,
  is_halfway, round_halfway, rounded,
}
import ./slope { Slope }

pub type Milligals = milligals.Milligals
pub type Places = milligals.Places

pub type Counter = tables.Counter
pub type Base = tables.Base
pub type Factor = tables.Factor
pub type Allowance = tables.Allowance
pub type Interval = tables.Interval
pub type Calibration = tables.Calibration
pub type TableError = tables.TableError
pub type OutOfOrder = tables.OutOfOrder
pub type BoundaryMismatch = tables.BoundaryMismatch
pub type BaseError = tables.BaseError
pub type OutsideTable = tables.OutsideTable

// The Decimals beneath Counter, Base, Factor and Allowance, without their ranges.
pub type CounterNumber = tables.CounterNumber
pub type BaseNumber = tables.BaseNumber
pub type FactorNumber = tables.FactorNumber
pub type AllowanceNumber = tables.AllowanceNumber

pub type DriftRateNumber = Decimal(9)

// In mGal per hour. It's positive if the meter reads higher as time passes.
pub type DriftRate = DriftRateNumber where -1_000_000_000 < it < 1_000_000_000

pub type GravityNumber = Decimal(9)
pub type CorrectionNumber = Decimal(9)

// A station's known gravity, in mGal.
pub type Gravity = GravityNumber where -1_000_000_000 < it < 1_000_000_000

// What's added to a converted reading for the tide and the meter's height, in mGal.
pub type Correction = CorrectionNumber where -1_000_000_000 < it < 1_000_000_000

// Each of these returns none if the text isn't a number, is out of range, or would need rounding.
pub fn read_counter(text: Str) -> Counter? {
  claim every counter: Counter { (result == counter) == spells(text, counter.units) }

  Counter.of(try tables.CounterNumber.read(text))
}

pub fn read_base(text: Str) -> Base? {
  claim every base: Base { (result == base) == spells(text, base.units) }

  Base.of(try tables.BaseNumber.read(text))
}

pub fn read_factor(text: Str) -> Factor? {
  claim every factor: Factor { (result == factor) == spells(text, factor.units) }

  Factor.of(try tables.FactorNumber.read(text))
}

pub fn read_allowance(text: Str) -> Allowance? {
  claim every allowance: Allowance { (result == allowance) == spells(text, allowance.units) }

  Allowance.of(try tables.AllowanceNumber.read(text))
}

pub fn read_drift_rate(text: Str) -> DriftRate? {
  claim every drift_rate: DriftRate { (result == drift_rate) == spells(text, drift_rate.units) }

  DriftRate.of(try DriftRateNumber.read(text))
}

pub fn read_gravity(text: Str) -> Gravity? {
  claim every gravity: Gravity { (result == gravity) == spells(text, gravity.units) }

  Gravity.of(try GravityNumber.read(text))
}

pub fn read_correction(text: Str) -> Correction? {
  claim every correction: Correction { (result == correction) == spells(text, correction.units) }

  Correction.of(try CorrectionNumber.read(text))
}

// Whether the whole of `text` is a decimal number that's exactly `units / 10^9`.
pub spec fn spells(text: Str, units: Int) -> Bool { decimal.read(text, 9) == units }

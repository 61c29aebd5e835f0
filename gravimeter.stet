// Converts a gravimeter's counter readings to milligals, in exact fixed point.
//
// Make a `Calibration` from the maker's table. Its `convert` takes one reading, and `reduce_loop`
// turns a day's loop of timed readings into a ledger of station values.

pub module

must be proved
must not panic

import ./calibration as tables { ExactValue }
import ./milligals { Unrounded, is_rounded }

pub type Milligals = milligals.Milligals
pub type Places = milligals.Places

pub type Counter = tables.Counter
pub type Base = tables.Base
pub type Factor = tables.Factor
pub type Interval = tables.Interval
pub type Calibration = tables.Calibration
pub type TableError = tables.TableError
pub type OutOfOrder = tables.OutOfOrder
pub type BoundaryMismatch = tables.BoundaryMismatch
pub type OutsideTable = tables.OutsideTable

pub data Observation { station: Text, time: Moment, reading: Counter }

// `difference` is this value less the one before it, and is zero in the first entry.
pub data Entry { station: Text, value: Milligals, difference: Milligals }

// There's an entry for each observation, in order. `misclosure` is the last value less the first.
pub data Ledger { entries: List<Entry>, misclosure: Milligals }

// An `index` is a position in the list of observations, counted from 0.
pub type LoopError =
  | too_short
  | not_closed(first: Text, last: Text)
  | time_runs_back(index: Size, station: Text)
  | outside_table(index: Size, station: Text, cause: OutsideTable)

LoopError is Shown {
  fn text(self) -> Text {
    match self {
      :too_short => "a loop needs at least two observations"
      :not_closed(first, last) => "the loop starts at {first}, but ends at {last}"
      :time_runs_back(index, station) =>
        "observation {index + 1}, at {station}, is earlier than the one before it"
      :outside_table(index, station, cause) => "observation {index + 1}, at {station}: {cause}"
    }
  }
}

// Works out the value at each station of a loop, which has to end at the station where it began.
pub fn reduce_loop(calibration: Calibration, observations: [Observation], places: Places) -> Ledger
    fails LoopError {
  claim succeeds == (is_loop(observations) and is_covered(calibration, observations))
  claim if succeeds {
    result.entries.size == observations.size and result.is_balanced(places)
  }

  claim if succeeds {
    every i, entry in result.entries {
      entry.station == observations[i].station
        and is_rounded(entry.value, calibration.value_at(observations[i].reading), 1)
    }
  }

  check_loop(observations)
  exact = exact_values(calibration, observations)
  values = exact.map(whole => Unrounded { whole }.round(places))

  // Differences are taken between the reported values. If each were rounded by itself, they
  // wouldn't add up.
  entries = List.filled_by(values.size, at => Entry {
    station: observations[at].station,
    value: values[at],
    difference: change(values[max(at - 1, 0)], values[at]),
  })

  Ledger { entries, misclosure: change(values[0], values[values.size - 1]) }
}

fn check_loop(observations: [Observation]) fails LoopError {
  claim succeeds == is_loop(observations)

  if observations.size < 2 { fail :too_short }
  first = observations[0].station
  last = observations[observations.size - 1].station
  if first != last { fail :not_closed(first, last) }
  for at in 1..observations.size {
    if observations[at].time < observations[at - 1].time {
      fail :time_runs_back(at, observations[at].station)
    }
  }
}

fn exact_values(calibration: Calibration, observations: [Observation]) -> List<ExactValue>
    fails LoopError {
  claim succeeds == is_covered(calibration, observations)
  claim if succeeds {
    result.size == observations.size
      and every i, value in result { value == calibration.value_at(observations[i].reading) }
  }

  var values = List<ExactValue>()
  for at, observation in observations {
    value = calibration.exact_at(observation.reading) catch cause {
      fail :outside_table(at, observation.station, cause)
    }

    values.push(value)
  }

  values
}

fn change(from: Milligals, to: Milligals) -> Milligals {
  require -(1 << 125) <= from.units <= 1 << 125, -(1 << 125) <= to.units <= 1 << 125

  Milligals { units: to.units - from.units, places: to.places }
}

// Whether the observations return to their first station, and are in order of time.
pub spec fn is_loop(observations: [Observation]) -> Bool {
  observations.size >= 2
    and observations[0].station == observations[observations.size - 1].station
    and every i in 1..observations.size { observations[i - 1].time <= observations[i].time }
}

pub spec fn is_covered(calibration: Calibration, observations: [Observation]) -> Bool {
  every observation in observations { calibration.covers(observation.reading) }
}

// Whether the differences and the misclosure are exactly what the values make them.
pub spec fn Ledger.is_balanced(self, places: Places) -> Bool {
  @entries.size > 0
    and (every entry in @entries {
      entry.value.places == places and entry.difference.places == places
    })
    and @entries[0].difference.units == 0
    and (every i in 1..@entries.size {
      @entries[i].difference.units == @entries[i].value.units - @entries[i - 1].value.units
    })
    and @misclosure.places == places
    and @misclosure.units == @entries[@entries.size - 1].value.units - @entries[0].value.units
}

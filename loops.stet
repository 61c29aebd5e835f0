// Reduces a day's loop to values on the meter's scale, and a misclosure.

part of gravimeter

pub data Observation { station: Text, time: Moment, reading: Counter }

// The drift to subtract from each value, counted from the loop's first observation.
// `from_closure` is the steady drift that brings the last value back to the first.
pub type Drift = uncorrected | per_hour(DriftRate) | from_closure

// There's an entry for each observation, in order. `misclosure` is the last value less the first,
// and `raw_misclosure` is what that would be if no drift were subtracted.
pub data Ledger { entries: List<Entry>, misclosure: Milligals, raw_misclosure: Milligals }

// An `index` is a position in the list of observations, counted from 0.
pub type LoopError =
  | too_short
  | not_closed(first: Text, last: Text)
  | time_runs_back(index: Size, station: Text)
  | outside_table(index: Size, station: Text, cause: OutsideTable)
  | no_time_elapsed

LoopError is Shown {
  fn text(self) -> Text {
    match self {
      :too_short => "a loop needs at least two observations"
      :not_closed(first, last) => "the loop starts at {first}, but ends at {last}"
      :time_runs_back(index, station) => time_runs_back_text(index, station)
      :outside_table(index, station, cause) => outside_table_text(index, station, cause)
      :no_time_elapsed => "the loop starts and ends at the same time, so its closure gives no drift"
    }
  }
}

// Works out the value at each station of a loop, which has to end at the station where it began.
pub fn reduce_loop(
  calibration: Calibration,
  observations: [Observation],
  drift: Drift,
  places: Places,
) -> Ledger fails LoopError {
  claim succeeds == can_reduce(calibration, observations, drift)
  claim if fails LoopError(error) { error.is_first_fault(calibration, observations, drift) }
  claim if succeeds {
    result.entries.size == observations.size and result.is_balanced(places)
  }

  claim if succeeds {
    every i, entry in result.entries {
      entry.station == observations[i].station
        and is_station_value(entry.value, calibration, observations, drift, i)
    }
  }

  claim if succeeds {
    first = calibration.convert(observations[0].reading, places)
    last = calibration.convert(observations[observations.size - 1].reading, places)
    result.raw_misclosure.units == last.units - first.units
      and result.raw_misclosure.places == places
  }

  check_loop(calibration, observations, drift)
  last = observations.size - 1
  values = List.filled_by(
    observations.size,
    at => station_value(calibration, observations, drift, at, places),
  )
  raw_first = station_value(calibration, observations, :uncorrected, 0, places)
  raw_last = station_value(calibration, observations, :uncorrected, last, places)
  Ledger {
    entries: List.filled_by(values.size, at => entry_at(observations[at].station, values, at)),
    misclosure: change(values[0], values[last]),
    raw_misclosure: change(raw_first, raw_last),
  }
}

// Makes every refusal, in the order of LoopError's cases.
fn check_loop(calibration: Calibration, observations: [Observation], drift: Drift) fails LoopError {
  claim succeeds == can_reduce(calibration, observations, drift)
  claim if fails LoopError(error) { error.is_first_fault(calibration, observations, drift) }

  if observations.size < 2 { fail :too_short }
  first = observations[0]
  last = observations[observations.size - 1]
  if first.station != last.station { fail :not_closed(first.station, last.station) }
  if find_time_running_back(observations) is some(at) {
    fail :time_runs_back(at, observations[at].station)
  }

  if find_outside_table(calibration, observations) is some((at, cause)) {
    fail :outside_table(at, observations[at].station, cause)
  }

  if drift is :from_closure and last.time == first.time { fail :no_time_elapsed }
}

fn station_value(
  calibration: Calibration,
  observations: [Observation],
  drift: Drift,
  at: Size,
  places: Places,
) -> RoundedValue {
  proved require at < observations.size, can_reduce(calibration, observations, drift)
  claim result.places == places
  claim is_station_value(result, calibration, observations, drift, at)

  exact = calibration.exact_at(observations[at].reading)
  elapsed = (observations[at].time - observations[0].time).micros()
  rounded(slope_of(calibration, observations, drift).remove_from(exact, elapsed), places)
}

fn slope_of(calibration: Calibration, observations: [Observation], drift: Drift) -> Slope {
  proved require can_reduce(calibration, observations, drift)
  claim result.rise == drift_amount(calibration, observations, drift)
  claim result.run == drift_period(observations, drift)

  match drift {
    :uncorrected => Slope { rise: 0, run: 1 }
    :per_hour(rate) => Slope { rise: in_exact_units(rate.units), run: 1h.micros() }
    :from_closure => {
      first = observations[0]
      last = observations[observations.size - 1]
      Slope {
        rise: calibration.exact_at(last.reading) - calibration.exact_at(first.reading),
        run: (last.time - first.time).micros(),
      }
    }
  }
}

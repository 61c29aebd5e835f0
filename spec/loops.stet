// What a loop's claims mean: which loops are refused, and what an accepted one comes to.

part of gravimeter

pub spec fn can_reduce(
  calibration: Calibration,
  observations: [Observation],
  drift: Drift,
) -> Bool {
  is_loop(observations)
    and is_covered(calibration, observations)
    and (drift is not :from_closure
      or observations[0].time < observations[observations.size - 1].time)
}

// Whether the observations return to their first station, and are in order of time.
pub spec fn is_loop(observations: [Observation]) -> Bool {
  observations.size >= 2
    and observations[0].station == observations[observations.size - 1].station
    and every j in 0..observations.size {
      every i in 0..j { observations[i].time <= observations[j].time }
    }
}

pub spec fn is_covered(calibration: Calibration, observations: [Observation]) -> Bool {
  every observation in observations { calibration.covers(observation.reading) }
}

// Whether this is the first thing that's wrong with a loop, in the order of the cases, and names
// the first observation that has that fault.
pub spec fn LoopError.is_first_fault(
  self,
  calibration: Calibration,
  observations: [Observation],
  drift: Drift,
) -> Bool {
  if observations.size < 2 { return self is :too_short }
  start = observations[0]
  end = observations[observations.size - 1]
  match self {
    :too_short => false
    :not_closed(first, last) => first == start.station and last == end.station and first != last
    :time_runs_back(index, station) => start.station == end.station
      and 0 < index < observations.size
      and station == observations[index].station
      and observations[index].time < observations[index - 1].time
      and every i in 1..index { observations[i - 1].time <= observations[i].time }
    :outside_table(index, station, cause) => is_loop(observations)
      and index < observations.size
      and station == observations[index].station
      and cause.describes(calibration, observations[index].reading)
      and every i in 0..index { calibration.covers(observations[i].reading) }
    :no_time_elapsed => is_loop(observations)
      and is_covered(calibration, observations)
      and drift is :from_closure
      and start.time == end.time
  }
}

// The exact value of observation `at`, less its exact drift.
internal spec fn less_drift(
  calibration: Calibration,
  observations: [Observation],
  drift: Drift,
  at: Int,
) -> Fraction {
  exact = calibration.value_at(observations[at].reading)
  since = observations[at].time.micros() - observations[0].time.micros()
  period = drift_period(observations, drift)
  Fraction {
    numerator: exact * period - drift_amount(calibration, observations, drift) * since,
    denominator: period,
  }
}

// Whether `value` is `less_drift`, rounded once.
pub spec fn is_station_value(
  value: Milligals,
  calibration: Calibration,
  observations: [Observation],
  drift: Drift,
  at: Int,
) -> Bool {
  less_drift(calibration, observations, drift, at).rounds_to(value)
}

// The meter drifts by this many exact units in each `drift_period`.
pub spec fn drift_amount(
  calibration: Calibration,
  observations: [Observation],
  drift: Drift,
) -> Int {
  match drift {
    :uncorrected => 0
    :per_hour(rate) => rate.units * 1_000_000_000
    :from_closure => calibration.value_at(observations[observations.size - 1].reading)
      - calibration.value_at(observations[0].reading)
  }
}

// In microseconds.
pub spec fn drift_period(observations: [Observation], drift: Drift) -> Int {
  match drift {
    :uncorrected => 1
    :per_hour(_) => 3_600_000_000
    :from_closure =>
      observations[observations.size - 1].time.micros() - observations[0].time.micros()
  }
}

// Whether the differences and the misclosure are exactly what the values make them.
pub spec fn Ledger.is_balanced(self, places: Places) -> Bool {
  differences_follow(@entries, places)
    and (every entry in @entries { entry.value.places == places })
    and @misclosure.places == places
    and @misclosure.units == @entries[@entries.size - 1].value.units - @entries[0].value.units
}

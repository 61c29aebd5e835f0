// What loops and surveys both do with their observations.

part of gravimeter

// `difference` is this value less the one before it, and is zero in the first entry.
pub data Entry { station: Text, value: Milligals, difference: Milligals }

// What the checks below need of a loop's or a survey's observation.
trait TimedReading {
  observed_at(self) -> Moment
  dial(self) -> Counter
}

Observation is TimedReading {
  fn observed_at(self) -> Moment { @time }
  fn dial(self) -> Counter { @reading }
}

SurveyObservation is TimedReading {
  fn observed_at(self) -> Moment { @time }
  fn dial(self) -> Counter { @reading }
}

// Finds the first observation that's earlier than the one before it.
fn find_time_running_back<T: TimedReading>(observations: [T]) -> Size? {
  for at in 1..observations.size {
    if observations[at].observed_at() < observations[at - 1].observed_at() { return at }
  }

  none
}

// Finds the first observation whose reading the table doesn't cover.
fn find_outside_table<T: TimedReading>(
  calibration: Calibration,
  observations: [T],
) -> (Size, OutsideTable)? {
  for at, observation in observations {
    calibration.check_covers(observation.dial()) catch cause { return (at, cause) }
  }

  none
}

fn time_runs_back_text(index: Size, station: Str) -> Text {
  "observation {index + 1}, at {station}, is earlier than the one before it"
}

fn outside_table_text(index: Size, station: Str, cause: OutsideTable) -> Text {
  "observation {index + 1}, at {station}: {cause}"
}

// Differences are taken between the reported values. If each were rounded by itself, they wouldn't
// add up.
fn entry_at(station: Str, values: [RoundedValue], at: Size) -> Entry {
  require at < values.size

  Entry { station, value: values[at], difference: change(values[max(at - 1, 0)], values[at]) }
}

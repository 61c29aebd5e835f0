// Reduces a survey to the gravity of its known stations.

part of gravimeter

pub data KnownStation { name: Text, gravity: Gravity }

// Its corrected value is its exact converted reading plus its correction.
pub data SurveyObservation {
  station: Text,
  time: Moment,
  reading: Counter,
  correction: Correction = 0,
}

// It runs from one control visit to the next, which are given by their positions in the list of
// observations, counted from 0. `misclosure` is the later one's rounded offset less the earlier's.
pub data Stretch { from: Size, to: Size, misclosure: Milligals }

// There's an entry for each observation, in order, whose value is its gravity. `misclosure` is the
// last rounded offset less the first.
pub data Survey { entries: List<Entry>, stretches: List<Stretch>, misclosure: Milligals }

// An `index`, a `from` or a `to` is a position in the list of observations, counted from 0.
pub type SurveyError =
  | listed_twice(station: Text)
  | too_short
  | end_not_known(index: Size, station: Text)
  | time_runs_back(index: Size, station: Text)
  | outside_table(index: Size, station: Text, cause: OutsideTable)
  | no_time_elapsed(from: Size, from_station: Text, to: Size, to_station: Text)

SurveyError is Shown {
  fn text(self) -> Text {
    match self {
      :listed_twice(station) => "the known station {station} is listed twice"
      :too_short => "a survey needs at least two observations"
      :end_not_known(index, station) =>
        "observation {index + 1}, at {station}, isn't at a known station, "
          + "and a survey has to start and end at one"
      :time_runs_back(index, station) => "{LoopError.time_runs_back(index, station)}"
      :outside_table(index, station, cause) => "{LoopError.outside_table(index, station, cause)}"
      :no_time_elapsed(from, from_station, to, to_station) =>
        "the stretch from observation {from + 1}, at {from_station}, "
          + "to observation {to + 1}, at {to_station}, "
          + "takes no time, but has an observation between them"
    }
  }
}

// A corrected value, or an offset, in exact units. The bound follows from ExactValue, Correction
// and Gravity.
type SurveyValue = i128 where -(1 << 121) <= it <= 1 << 121

// An observation at a known station. Its offset is its corrected value less the known gravity.
type ControlVisit { index: Size, time: Moment, gravity: Gravity, offset: SurveyValue }

// Works out the gravity at each observation. The first and last have to be at known stations, and
// the meter's offset changes steadily with time from each visit to a known station to the next.
pub fn reduce_survey(
  calibration: Calibration,
  known: [KnownStation],
  observations: [SurveyObservation],
  places: Places,
) -> Survey fails SurveyError {
  gravities = gravities_by_name(known)
  check_survey(calibration, gravities, observations)
  visits = control_visits(calibration, gravities, observations)
  check_stretches(observations, visits)

  values = List.filled_by(
    observations.size,
    at => gravity_at(calibration, observations, visits, at, places),
  )
  Survey {
    entries: List.filled_by(values.size, at => entry_at(observations[at].station, values, at)),
    stretches: List.filled_by(visits.size - 1, at => Stretch {
      from: visits[at].index,
      to: visits[at + 1].index,
      misclosure: misclosure_between(visits[at], visits[at + 1], places),
    }),
    misclosure: misclosure_between(visits[0], visits[visits.size - 1], places),
  }
}

fn gravities_by_name(known: [KnownStation]) -> Map<Text, Gravity> fails SurveyError {
  var gravities = Map<Text, Gravity>()
  for station in known {
    if gravities.has(station.name) { fail :listed_twice(station.name) }
    gravities[station.name] = station.gravity
  }

  gravities
}

fn check_survey(
  calibration: Calibration,
  gravities: Map<Text, Gravity>,
  observations: [SurveyObservation],
) fails SurveyError {
  if observations.size < 2 { fail :too_short }
  for at in [0, observations.size - 1] {
    station = observations[at].station
    if not gravities.has(station) { fail :end_not_known(at, station) }
  }

  for at in 1..observations.size {
    if observations[at].time < observations[at - 1].time {
      fail :time_runs_back(at, observations[at].station)
    }
  }

  for at, observation in observations {
    calibration.check_covers(observation.reading) catch cause {
      fail :outside_table(at, observation.station, cause)
    }
  }
}

fn control_visits(
  calibration: Calibration,
  gravities: Map<Text, Gravity>,
  observations: [SurveyObservation],
) -> List<ControlVisit> {
  var visits = List<ControlVisit>()
  for index, observation in observations {
    gravity = gravities.get(observation.station) else continue
    offset = corrected(calibration, observation) - in_exact_units(gravity.units)
    visits.push(ControlVisit { index, time: observation.time, gravity, offset })
  }

  visits
}

// Between two control visits at the same time, nothing says which offset an observation has.
fn check_stretches(observations: [SurveyObservation], visits: [ControlVisit]) fails SurveyError {
  for at in 1..visits.size {
    from = visits[at - 1].index
    to = visits[at].index
    if visits[at - 1].time == visits[at].time and to > from + 1 {
      fail :no_time_elapsed(from, observations[from].station, to, observations[to].station)
    }
  }
}

fn gravity_at(
  calibration: Calibration,
  observations: [SurveyObservation],
  visits: [ControlVisit],
  at: Size,
  places: Places,
) -> StationValue {
  // Its stretch is found by position, since several control visits may share its time.
  next = visits.partition_point(visit => visit.index < at)
  to = visits[next]
  if to.index == at { return rounded(in_exact_units(to.gravity.units), places) }

  from = visits[next - 1]
  drift = Slope { rise: to.offset - from.offset, run: (to.time - from.time).micros() }
  elapsed = (observations[at].time - from.time).micros()
  drift.correct(corrected(calibration, observations[at]) - from.offset, elapsed, places)
}

// The offsets are rounded before they're subtracted. If each stretch's misclosure were rounded by
// itself, they wouldn't add up to the survey's.
fn misclosure_between(from: ControlVisit, to: ControlVisit, places: Places) -> Milligals {
  change(rounded(from.offset, places), rounded(to.offset, places))
}

fn rounded(exact: SurveyValue, places: Places) -> StationValue {
  Unrounded { whole: exact }.round(places)
}

fn corrected(calibration: Calibration, observation: SurveyObservation) -> SurveyValue {
  calibration.exact_at(observation.reading) + in_exact_units(observation.correction.units)
}

fn in_exact_units(billionths: Int) -> i128 { i128(billionths) * 1_000_000_000 }

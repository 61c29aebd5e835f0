// The reasons to refuse a survey, and their order.

part of gravimeter

// An `index`, a `from` or a `to` is a position in the list of observations, counted from 0.
pub type SurveyError =
  | listed_twice(station: Text)
  | too_short
  | end_not_known(index: Size, station: Text)
  | time_runs_back(index: Size, station: Text)
  | outside_table(index: Size, station: Text, cause: OutsideTable)
  | no_time_elapsed(from: Size, from_station: Text, to: Size, to_station: Text)
  | resembles_known(index: Size, station: Text, known: Text)

SurveyError is Shown {
  fn text(self) -> Text {
    match self {
      :listed_twice(station) => "the known station {station} is listed twice"
      :too_short => "a survey needs at least two observations"
      :end_not_known(index, station) =>
        "observation {index + 1}, at {station}, isn't at a known station, "
          + "and a survey has to start and end at one"
      :time_runs_back(index, station) => time_runs_back_text(index, station)
      :outside_table(index, station, cause) => outside_table_text(index, station, cause)
      :no_time_elapsed(from, from_station, to, to_station) =>
        "the stretch from observation {from + 1}, at {from_station}, "
          + "to observation {to + 1}, at {to_station}, "
          + "takes no time, but has an observation between them"
      :resembles_known(index, station, known) =>
        "observation {index + 1}, at \"{station}\", isn't at a known station, "
          + "but resembles the known \"{known}\""
    }
  }
}

// Makes every refusal, in the order of SurveyError's cases. It returns the control visits, which
// the last check needs too.
fn check_survey(
  calibration: Calibration,
  known: [KnownStation],
  observations: [SurveyObservation],
) -> List<ControlVisit> fails SurveyError {
  claim succeeds == can_reduce_survey(calibration, known, observations)
  claim if fails SurveyError(error) { error.is_first_fault(calibration, known, observations) }
  claim if succeeds {
    are_the_control_visits(result, calibration, known, observations)
  }

  gravities = check_known_stations(known)
  if observations.size < 2 { fail :too_short }
  for at in [0, observations.size - 1] {
    station = observations[at].station
    if not gravities.has(station) { fail :end_not_known(at, station) }
  }

  if find_time_running_back(observations) is some(at) {
    fail :time_runs_back(at, observations[at].station)
  }

  if find_outside_table(calibration, observations) is some((at, cause)) {
    fail :outside_table(at, observations[at].station, cause)
  }

  check_stretches(known, gravities, observations)
  visits = control_visits(calibration, known, gravities, observations)
  check_spellings(calibration, known, observations, visits)
  visits
}

// Returns each known gravity, by its station's name.
fn check_known_stations(known: [KnownStation]) -> Map<Text, Gravity> fails SurveyError {
  claim succeeds == names_differ(known, known.size)
  claim if succeeds { are_by_name(result, known) }
  claim if fails SurveyError(error) {
    error is :listed_twice(station) and is_first_repeat(known, station)
  }

  var gravities = Map<Text, Gravity>()
  for at, station in known {
    invariant names_differ(known, at)
    invariant are_by_name(gravities, known[..at])

    if gravities.has(station.name) { fail :listed_twice(station.name) }
    gravities[station.name] = station.gravity
  }

  gravities
}

// Between two control visits at the same time, nothing says which offset an observation has.
// `known` is only here for the claims.
fn check_stretches(
  known: [KnownStation],
  gravities: Map<Text, Gravity>,
  observations: [SurveyObservation],
) fails SurveyError {
  proved require are_by_name(gravities, known), has_known_ends(known, observations)
  claim succeeds == stretches_take_time(known, observations, observations.size)
  claim if fails SurveyError(error) { error.is_first_timeless_stretch(known, observations) }

  var from = 0
  for to in 1..observations.size {
    invariant 0 <= from < to and is_control(known, observations[from])
    invariant every i in from + 1..to { not is_control(known, observations[i]) }

    if not gravities.has(observations[to].station) { continue }
    if observations[from].time == observations[to].time and from + 1 < to {
      fail :no_time_elapsed(from, observations[from].station, to, observations[to].station)
    }

    from = to
  }
}

// A misspelled known station would be taken as a new one, and its control visit would be lost.
// `calibration` is only here for the claims.
fn check_spellings(
  calibration: Calibration,
  known: [KnownStation],
  observations: [SurveyObservation],
  visits: [ControlVisit],
) fails SurveyError {
  proved require are_the_control_visits(visits, calibration, known, observations)
  claim succeeds == none_is_misspelled(known, observations, observations.size)
  claim if fails SurveyError(error) { error.is_first_misspelling(known, observations) }

  spellings = spellings_by_plain_name(known)
  for next in 1..visits.size {
    for at in visits[next - 1].index + 1..visits[next].index {
      invariant none_is_misspelled(known, observations, at)

      station = observations[at].station
      if spellings.get(plain_name(station)) is some(spelling) {
        fail :resembles_known(at, station, spelling)
      }
    }
  }
}

// Where several known stations resemble each other, it has the name of the one that's listed first.
fn spellings_by_plain_name(known: [KnownStation]) -> Map<Text, Text> {
  claim every name: Text { result.get(plain_name(name)) == first_spelling(known, name) }

  var spellings = Map<Text, Text>()
  for station in known {
    plain = plain_name(station.name)
    if not spellings.has(plain) { spellings[plain] = station.name }
  }

  spellings
}

// Names resemble each other if this makes them equal.
fn plain_name(name: Str) -> Text { name.trim().lower_ascii() }

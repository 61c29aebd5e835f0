// Reduces a survey to the gravity of its known stations.

part of gravimeter

pub data KnownStation { name: Text, gravity: Gravity }

// Its corrected value is its exact converted reading plus its correction.
pub data SurveyObservation {
  station: Text,
  time: Moment,
  reading: Counter,
  correction: Correction = 0,
}

// It runs from one control visit to the next, which are given by their positions in the list of
// observations, counted from 0. `misclosure` is the later one's rounded offset less the earlier's.
pub data Stretch { from: Size, to: Size, misclosure: Milligals }

// There's an entry for each observation, in order, whose value is its gravity. `misclosure` is the
// last rounded offset less the first. `stations` has each one that was visited, in the order of
// first visits.
pub data Survey {
  entries: List<Entry>,
  stretches: List<Stretch>,
  misclosure: Milligals,
  stations: List<SurveyStation>,
}

// An `index`, a `from` or a `to` is a position in the list of observations, counted from 0.
pub type SurveyError =
  | listed_twice(station: Text)
  | too_short
  | end_not_known(index: Size, station: Text)
  | time_runs_back(index: Size, station: Text)
  | outside_table(index: Size, station: Text, cause: OutsideTable)
  | no_time_elapsed(from: Size, from_station: Text, to: Size, to_station: Text)
  | resembles_known(index: Size, station: Text, known: Text)

SurveyError is Shown {
  fn text(self) -> Text {
    match self {
      :listed_twice(station) => "the known station {station} is listed twice"
      :too_short => "a survey needs at least two observations"
      :end_not_known(index, station) =>
        "observation {index + 1}, at {station}, isn't at a known station, "
          + "and a survey has to start and end at one"
      :time_runs_back(index, station) => "{LoopError.time_runs_back(index, station)}"
      :outside_table(index, station, cause) => "{LoopError.outside_table(index, station, cause)}"
      :no_time_elapsed(from, from_station, to, to_station) =>
        "the stretch from observation {from + 1}, at {from_station}, "
          + "to observation {to + 1}, at {to_station}, "
          + "takes no time, but has an observation between them"
      :resembles_known(index, station, known) =>
        "observation {index + 1}, at \"{station}\", isn't at a known station, "
          + "but resembles the known \"{known}\""
    }
  }
}

// A corrected value, or an offset, in exact units. The bound follows from ExactValue, Correction
// and Gravity.
type SurveyValue = i128 where -(1 << 121) <= it <= 1 << 121

// An observation at a known station. Its offset is its corrected value less the known gravity.
type ControlVisit { index: Size, time: Moment, gravity: Gravity, offset: SurveyValue }

// Works out the gravity at each observation. The first and last have to be at known stations, and
// the meter's offset changes steadily with time from each visit to a known station to the next.
pub fn reduce_survey(
  calibration: Calibration,
  known: [KnownStation],
  observations: [SurveyObservation],
  places: Places,
) -> Survey fails SurveyError {
  claim never panics
  claim succeeds == can_reduce_survey(calibration, known, observations)
  claim if fails SurveyError(error) { error.is_first_fault(calibration, known, observations) }
  claim if succeeds {
    result.has_gravities(calibration, known, observations, places)
  }

  claim if succeeds { result.has_differences(places) }
  claim if succeeds { result.has_stretches(known, observations) }
  claim if succeeds {
    result.has_misclosures(calibration, known, observations, places)
  }

  claim if succeeds {
    result.has_stations(calibration, known, observations, places)
  }

  // No control visit is lost to a slip of case or a stray space.
  claim if succeeds {
    every observation in observations {
      every station in known {
        if resembles(observation.station, station.name) { is_control(known, observation) }
      }
    }
  }

  visits = control_visits(calibration, known, observations)
  gravities = List.filled_by(
    observations.size,
    at => gravity_at(calibration, known, observations, visits, at),
  )
  values = gravities.map(gravity => reported(gravity, places))
  prove every at, value in values { is_gravity(value, calibration, known, observations, at) } by {
    exact_gravity_rounds_to_gravity(value, calibration, known, observations, at)
  }

  entries = List.filled_by(values.size, at => entry_at(observations[at].station, values, at))
  prove identical(entries.map(entry => entry.value), values)
  prove identical(fractions(gravities), exact_gravities(calibration, known, observations))
  Survey {
    entries,
    stretches: List.filled_by(visits.size - 1, at => Stretch {
      from: visits[at].index,
      to: visits[at + 1].index,
      misclosure: misclosure_between(visits[at], visits[at + 1], places),
    }),
    misclosure: misclosure_between(visits[0], visits[visits.size - 1], places),
    stations: list_stations(observations, gravities, values, places),
  }
}

// Checks a survey, and finds its control visits.
fn control_visits(
  calibration: Calibration,
  known: [KnownStation],
  observations: [SurveyObservation],
) -> List<ControlVisit> fails SurveyError {
  claim succeeds == can_reduce_survey(calibration, known, observations)
  claim if fails SurveyError(error) { error.is_first_fault(calibration, known, observations) }
  claim if succeeds {
    result.size >= 2
      and result[0].index == 0
      and result[result.size - 1].index == observations.size - 1
      and are_in_turn(result, calibration, known, observations)
  }

  gravities = gravities_by_name(known)
  check_survey(calibration, gravities, observations)
  prove every observation in observations {
    gravities.has(observation.station) == is_control(known, observation)
  }

  var visits = List<ControlVisit>()
  for index, observation in observations {
    invariant (visits.size == 0) == (index == 0)
    invariant are_in_turn(visits, calibration, known, observations)
    invariant stretches_take_time(known, observations, index)
    invariant if index > 0 {
      visits[0].index == 0
        and visits[visits.size - 1].index < index
        and every i in visits[visits.size - 1].index + 1..index {
          not is_control(known, observations[i])
        }
    }

    gravity = gravities.get(observation.station) else continue

    // Between two control visits at the same time, nothing says which offset an observation has.
    if visits.last() is some(from) and from.time == observation.time and from.index + 1 < index {
      fail :no_time_elapsed(
        from.index,
        observations[from.index].station,
        index,
        observation.station,
      )
    }

    offset = corrected(calibration, observation) - in_exact_units(gravity.units)
    visits.push(ControlVisit { index, time: observation.time, gravity, offset })
  }

  check_spellings(known, gravities, observations)
  visits
}

fn gravities_by_name(known: [KnownStation]) -> Map<Text, Gravity> fails SurveyError {
  claim succeeds == names_differ(known, known.size)
  claim if succeeds {
    every name: Text { result.get(name) == known_gravity(known, name) }
  }

  claim if fails SurveyError(error) {
    error is :listed_twice(station) and is_first_repeat(known, station)
  }

  var gravities = Map<Text, Gravity>()
  for at, station in known {
    invariant names_differ(known, at)
    invariant every name: Text { gravities.get(name) == known_gravity(known[..at], name) }

    if gravities.has(station.name) { fail :listed_twice(station.name) }
    gravities[station.name] = station.gravity
  }

  gravities
}

fn check_survey(
  calibration: Calibration,
  gravities: Map<Text, Gravity>,
  observations: [SurveyObservation],
) fails SurveyError {
  if observations.size < 2 { fail :too_short }
  for at in [0, observations.size - 1] {
    station = observations[at].station
    if not gravities.has(station) { fail :end_not_known(at, station) }
  }

  for at in 1..observations.size {
    if observations[at].time < observations[at - 1].time {
      fail :time_runs_back(at, observations[at].station)
    }
  }

  for at, observation in observations {
    calibration.check_covers(observation.reading) catch cause {
      fail :outside_table(at, observation.station, cause)
    }
  }
}

// A misspelled known station would be taken as a new one, and its control visit would be lost.
fn check_spellings(
  known: [KnownStation],
  gravities: Map<Text, Gravity>,
  observations: [SurveyObservation],
) fails SurveyError {
  proved require every observation in observations {
    gravities.has(observation.station) == is_control(known, observation)
  }

  claim succeeds == none_is_misspelled(known, observations, observations.size)
  claim if fails SurveyError(error) { error.is_first_misspelling(known, observations) }

  spellings = spellings_by_plain_name(known)
  for at, observation in observations {
    invariant none_is_misspelled(known, observations, at)

    if gravities.has(observation.station) { continue }
    if spellings.get(plain_name(observation.station)) is some(spelling) {
      fail :resembles_known(at, observation.station, spelling)
    }
  }
}

// Where several known stations resemble each other, it has the name of the one that's listed first.
fn spellings_by_plain_name(known: [KnownStation]) -> Map<Text, Text> {
  claim every plain: Text { result.get(plain) == first_spelling(known, plain) }

  var spellings = Map<Text, Text>()
  for station in known {
    plain = plain_name(station.name)
    if not spellings.has(plain) { spellings[plain] = station.name }
  }

  spellings
}

// Names resemble each other if this makes them equal.
fn plain_name(name: Str) -> Text { name.trim().lower_ascii() }

// `known` is only here for the claims.
fn gravity_at(
  calibration: Calibration,
  known: [KnownStation],
  observations: [SurveyObservation],
  visits: [ControlVisit],
  at: Size,
) -> UnroundedValue {
  // With all of `can_reduce_survey` here, a caller that says `must not panic` can't be released.
  proved require at < observations.size, times_rise(observations, observations.size)
  proved require readings_are_covered(calibration, observations, observations.size)
  proved require stretches_take_time(known, observations, observations.size)
  proved require visits.size >= 2, visits[0].index == 0
  proved require visits[visits.size - 1].index == observations.size - 1
  proved require are_in_turn(visits, calibration, known, observations)
  claim result.fraction() == exact_gravity(calibration, known, observations, at)

  // Its stretch is found by position, since several control visits may share its time.
  next = visits.partition_point(visit => visit.index < at)
  to = visits[next]
  if to.index == at { return Unrounded { whole: in_exact_units(to.gravity.units) } }

  from = visits[next - 1]
  observation = observations[at]
  gravity_between(from, to, corrected(calibration, observation), observation.time)
}

fn gravity_between(
  from: ControlVisit,
  to: ControlVisit,
  value: SurveyValue,
  time: Moment,
) -> UnroundedValue {
  proved require from.time <= time <= to.time, from.time < to.time
  claim result.fraction() == less_offset(value, time, from.offset, from.time, to.offset, to.time)

  drift = Slope { rise: to.offset - from.offset, run: (to.time - from.time).micros() }
  drift.remove_from(value - from.offset, (time - from.time).micros())
}

fn reported(exact: UnroundedValue, places: Places) -> StationValue {
  claim result.places == places and exact.fraction().rounds_to(result)

  exact.round(places)
}

// The offsets are rounded before they're subtracted. If each stretch's misclosure were rounded by
// itself, they wouldn't add up to the survey's.
fn misclosure_between(from: ControlVisit, to: ControlVisit, places: Places) -> Milligals {
  claim result.places == places
  claim result.units == rounded_units(to.offset, places) - rounded_units(from.offset, places)

  change(rounded(from.offset, places), rounded(to.offset, places))
}

fn rounded(exact: SurveyValue, places: Places) -> StationValue {
  claim result.places == places and is_rounded(result, exact, 1)
  claim result.units == rounded_units(exact, places)

  Unrounded { whole: exact }.round(places)
}

fn corrected(calibration: Calibration, observation: SurveyObservation) -> SurveyValue {
  proved require calibration.covers(observation.reading)

  calibration.exact_at(observation.reading) + in_exact_units(observation.correction.units)
}

fn in_exact_units(billionths: Int) -> i128 { i128(billionths) * 1_000_000_000 }

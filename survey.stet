// Reduces a survey to the gravity of its known stations.

part of gravimeter

pub data KnownStation { name: Text, gravity: Gravity }

// Its corrected value is its exact converted reading plus its correction.
pub data SurveyObservation {
  station: Text,
  time: Moment,
  reading: Counter,
  correction: Correction = 0,
}

// It runs from one control visit to the next, which are given by their positions in the list of
// observations, counted from 0. `misclosure` is the later one's rounded offset less the earlier's.
pub data Stretch { from: Size, to: Size, misclosure: Milligals }

// There's an entry for each observation, in order, whose value is its gravity. `misclosure` is the
// last rounded offset less the first. `stations` has each one that was visited, in the order of
// first visits.
pub data Survey {
  entries: List<Entry>,
  stretches: List<Stretch>,
  misclosure: Milligals,
  stations: List<SurveyStation>,
}

// An `index`, a `from` or a `to` is a position in the list of observations, counted from 0.
pub type SurveyError =
  | listed_twice(station: Text)
  | too_short
  | end_not_known(index: Size, station: Text)
  | time_runs_back(index: Size, station: Text)
  | outside_table(index: Size, station: Text, cause: OutsideTable)
  | no_time_elapsed(from: Size, from_station: Text, to: Size, to_station: Text)
  | resembles_known(index: Size, station: Text, known: Text)

SurveyError is Shown {
  fn text(self) -> Text {
    match self {
      :listed_twice(station) => "the known station {station} is listed twice"
      :too_short => "a survey needs at least two observations"
      :end_not_known(index, station) =>
        "observation {index + 1}, at {station}, isn't at a known station, "
          + "and a survey has to start and end at one"
      :time_runs_back(index, station) => "{LoopError.time_runs_back(index, station)}"
      :outside_table(index, station, cause) => "{LoopError.outside_table(index, station, cause)}"
      :no_time_elapsed(from, from_station, to, to_station) =>
        "the stretch from observation {from + 1}, at {from_station}, "
          + "to observation {to + 1}, at {to_station}, "
          + "takes no time, but has an observation between them"
      :resembles_known(index, station, known) =>
        "observation {index + 1}, at \"{station}\", isn't at a known station, "
          + "but resembles the known \"{known}\""
    }
  }
}

// A corrected value, or an offset, in exact units. The bound follows from ExactValue, Correction
// and Gravity.
type SurveyValue = i128 where -(1 << 121) <= it <= 1 << 121

// An observation at a known station. Its offset is its corrected value less the known gravity.
type ControlVisit { index: Size, time: Moment, gravity: Gravity, offset: SurveyValue }

// Works out the gravity at each observation. The first and last have to be at known stations, and
// the meter's offset changes steadily with time from each visit to a known station to the next.
pub fn reduce_survey(
  calibration: Calibration,
  known: [KnownStation],
  observations: [SurveyObservation],
  places: Places,
) -> Survey fails SurveyError {
  claim never panics
  claim succeeds == can_reduce_survey(calibration, known, observations)
  claim if fails SurveyError(error) { error.is_first_fault(calibration, known, observations) }
  claim if succeeds {
    result.has_gravities(calibration, known, observations, places)
  }

  claim if succeeds { result.has_differences(places) }
  claim if succeeds { result.has_stretches(known, observations) }
  claim if succeeds {
    result.has_misclosures(calibration, known, observations, places)
  }

  claim if succeeds {
    result.has_stations(calibration, known, observations, places)
  }

  // No control visit is lost to a slip of case or a stray space.
  claim if succeeds {
    every observation in observations {
      every station in known {
        if resembles(observation.station, station.name) { is_control(known, observation) }
      }
    }
  }

  visits = control_visits(calibration, known, observations)
  gravities = List.filled_by(
    observations.size,
    at => gravity_at(calibration, known, observations, visits, at),
  )
  values = gravities.map(gravity => reported(gravity, places))
  prove every at, value in values { is_gravity(value, calibration, known, observations, at) } by {
    exact_gravity_rounds_to_gravity(value, calibration, known, observations, at)
  }

  entries = List.filled_by(values.size, at => entry_at(observations[at].station, values, at))
  prove identical(entries.map(entry => entry.value), values)
  prove identical(fractions(gravities), exact_gravities(calibration, known, observations))
  Survey {
    entries,
    stretches: List.filled_by(visits.size - 1, at => Stretch {
      from: visits[at].index,
      to: visits[at + 1].index,
      misclosure: misclosure_between(visits[at], visits[at + 1], places),
    }),
    misclosure: misclosure_between(visits[0], visits[visits.size - 1], places),
    stations: list_stations(observations, gravities, values, places),
  }
}

// Checks a survey, and finds its control visits.
fn control_visits(
  calibration: Calibration,
  known: [KnownStation],
  observations: [SurveyObservation],
) -> List<ControlVisit> fails SurveyError {
  claim succeeds == can_reduce_survey(calibration, known, observations)
  claim if fails SurveyError(error) { error.is_first_fault(calibration, known, observations) }
  claim if succeeds {
    result.size >= 2
      and result[0].index == 0
      and result[result.size - 1].index == observations.size - 1
      and are_in_turn(result, calibration, known, observations)
  }

  gravities = gravities_by_name(known)
  check_survey(calibration, gravities, observations)
  prove every observation in observations {
    gravities.has(observation.station) == is_control(known, observation)
  }

  var visits = List<ControlVisit>()
  for index, observation in observations {
    invariant (visits.size == 0) == (index == 0)
    invariant are_in_turn(visits, calibration, known, observations)
    invariant stretches_take_time(known, observations, index)
    invariant if index > 0 {
      visits[0].index == 0
        and visits[visits.size - 1].index < index
        and every i in visits[visits.size - 1].index + 1..index {
          not is_control(known, observations[i])
        }
    }

    gravity = gravities.get(observation.station) else continue

    // Between two control visits at the same time, nothing says which offset an observation has.
    if visits.last() is some(from) and from.time == observation.time and from.index + 1 < index {
      fail :no_time_elapsed(
        from.index,
        observations[from.index].station,
        index,
        observation.station,
      )
    }

    offset = corrected(calibration, observation) - in_exact_units(gravity.units)
    visits.push(ControlVisit { index, time: observation.time, gravity, offset })
  }

  check_spellings(known, gravities, observations)
  visits
}

fn gravities_by_name(known: [KnownStation]) -> Map<Text, Gravity> fails SurveyError {
  claim succeeds == names_differ(known, known.size)
  claim if succeeds {
    every name: Text { result.get(name) == known_gravity(known, name) }
  }

  claim if fails SurveyError(error) {
    error is :listed_twice(station) and is_first_repeat(known, station)
  }

  var gravities = Map<Text, Gravity>()
  for at, station in known {
    invariant names_differ(known, at)
    invariant every name: Text { gravities.get(name) == known_gravity(known[..at], name) }

    if gravities.has(station.name) { fail :listed_twice(station.name) }
    gravities[station.name] = station.gravity
  }

  gravities
}

fn check_survey(
  calibration: Calibration,
  gravities: Map<Text, Gravity>,
  observations: [SurveyObservation],
) fails SurveyError {
  if observations.size < 2 { fail :too_short }
  for at in [0, observations.size - 1] {
    station = observations[at].station
    if not gravities.has(station) { fail :end_not_known(at, station) }
  }

  for at in 1..observations.size {
    if observations[at].time < observations[at - 1].time {
      fail :time_runs_back(at, observations[at].station)
    }
  }

  for at, observation in observations {
    calibration.check_covers(observation.reading) catch cause {
      fail :outside_table(at, observation.station, cause)
    }
  }
}

// A misspelled known station would be taken as a new one, and its control visit would be lost.
fn check_spellings(
  known: [KnownStation],
  gravities: Map<Text, Gravity>,
  observations: [SurveyObservation],
) fails SurveyError {
  proved require every observation in observations {
    gravities.has(observation.station) == is_control(known, observation)
  }

  claim succeeds == none_is_misspelled(known, observations, observations.size)
  claim if fails SurveyError(error) { error.is_first_misspelling(known, observations) }

  spellings = spellings_by_plain_name(known)
  for at, observation in observations {
    invariant none_is_misspelled(known, observations, at)

    if gravities.has(observation.station) { continue }
    if spellings.get(plain_name(observation.station)) is some(spelling) {
      fail :resembles_known(at, observation.station, spelling)
    }
  }
}

// Where several known stations resemble each other, it has the name of the one that's listed first.
fn spellings_by_plain_name(known: [KnownStation]) -> Map<Text, Text> {
  claim every plain: Text { result.get(plain) == first_spelling(known, plain) }

  var spellings = Map<Text, Text>()
  for station in known {
    plain = plain_name(station.name)
    if not spellings.has(plain) { spellings[plain] = station.name }
  }

  spellings
}

// Names resemble each other if this makes them equal.
fn plain_name(name: Str) -> Text { name.trim().lower_ascii() }

// `known` is only here for the claims.
fn gravity_at(
  calibration: Calibration,
  known: [KnownStation],
  observations: [SurveyObservation],
  visits: [ControlVisit],
  at: Size,
) -> UnroundedValue {
  // With all of `can_reduce_survey` here, a caller that says `must not panic` can't be released.
  proved require at < observations.size, times_rise(observations, observations.size)
  proved require readings_are_covered(calibration, observations, observations.size)
  proved require stretches_take_time(known, observations, observations.size)
  proved require visits.size >= 2, visits[0].index == 0
  proved require visits[visits.size - 1].index == observations.size - 1
  proved require are_in_turn(visits, calibration, known, observations)
  claim result.fraction() == exact_gravity(calibration, known, observations, at)

  // Its stretch is found by position, since several control visits may share its time.
  next = visits.partition_point(visit => visit.index < at)
  to = visits[next]
  if to.index == at { return Unrounded { whole: in_exact_units(to.gravity.units) } }

  from = visits[next - 1]
  observation = observations[at]
  gravity_between(from, to, corrected(calibration, observation), observation.time)
}

fn gravity_between(
  from: ControlVisit,
  to: ControlVisit,
  value: SurveyValue,
  time: Moment,
) -> UnroundedValue {
  proved require from.time <= time <= to.time, from.time < to.time
  claim result.fraction() == less_offset(value, time, from.offset, from.time, to.offset, to.time)

  drift = Slope { rise: to.offset - from.offset, run: (to.time - from.time).micros() }
  drift.remove_from(value - from.offset, (time - from.time).micros())
}

fn reported(exact: UnroundedValue, places: Places) -> StationValue {
  claim result.places == places and exact.fraction().rounds_to(result)

  exact.round(places)
}

// The offsets are rounded before they're subtracted. If each stretch's misclosure were rounded by
// itself, they wouldn't add up to the survey's.
fn misclosure_between(from: ControlVisit, to: ControlVisit, places: Places) -> Milligals {
  claim result.places == places
  claim result.units == rounded_units(to.offset, places) - rounded_units(from.offset, places)

  change(rounded(from.offset, places), rounded(to.offset, places))
}

fn rounded(exact: SurveyValue, places: Places) -> StationValue {
  claim result.places == places and is_rounded(result, exact, 1)
  claim result.units == rounded_units(exact, places)

  Unrounded { whole: exact }.round(places)
}

fn corrected(calibration: Calibration, observation: SurveyObservation) -> SurveyValue {
  proved require calibration.covers(observation.reading)

  calibration.exact_at(observation.reading) + in_exact_units(observation.correction.units)
}

fn in_exact_units(billionths: Int) -> i128 { i128(billionths) * 1_000_000_000 }

pub spec fn can_reduce_survey(
  calibration: Calibration,
  known: [KnownStation],
  observations: [SurveyObservation],
) -> Bool {
  names_differ(known, known.size)
    and has_known_ends(known, observations)
    and times_rise(observations, observations.size)
    and readings_are_covered(calibration, observations, observations.size)
    and stretches_take_time(known, observations, observations.size)
    and none_is_misspelled(known, observations, observations.size)
}

// Whether no name is listed twice among the first `count` known stations.
spec fn names_differ(known: [KnownStation], count: Int) -> Bool {
  every j in 0..count {
    every i in 0..j { known[i].name != known[j].name }
  }
}

spec fn has_known_ends(known: [KnownStation], observations: [SurveyObservation]) -> Bool {
  observations.size >= 2
    and is_control(known, observations[0])
    and is_control(known, observations[observations.size - 1])
}

// Whether the first `count` observations are in order of time.
spec fn times_rise(observations: [SurveyObservation], count: Int) -> Bool {
  every j in 0..count {
    every i in 0..j { observations[i].time <= observations[j].time }
  }
}

spec fn readings_are_covered(
  calibration: Calibration,
  observations: [SurveyObservation],
  count: Int,
) -> Bool {
  every i in 0..count { calibration.covers(observations[i].reading) }
}

// Whether each stretch among the first `count` observations takes time, if it has an observation
// between its control visits.
spec fn stretches_take_time(
  known: [KnownStation],
  observations: [SurveyObservation],
  count: Int,
) -> Bool {
  every to in 0..count {
    every from in 0..to - 1 {
      if is_stretch(known, observations, from, to) {
        observations[from].time != observations[to].time
      }
    }
  }
}

// Whether each of the first `count` observations is at a known station, or else resembles none.
spec fn none_is_misspelled(
  known: [KnownStation],
  observations: [SurveyObservation],
  count: Int,
) -> Bool {
  every i in 0..count {
    is_control(known, observations[i])
      or every station in known { not resembles(observations[i].station, station.name) }
  }
}

// Whether this is the first thing that's wrong with a survey, in the order of the cases, and names
// the first station, observation or stretch that has that fault.
pub spec fn SurveyError.is_first_fault(
  self,
  calibration: Calibration,
  known: [KnownStation],
  observations: [SurveyObservation],
) -> Bool {
  size = observations.size
  if not names_differ(known, known.size) {
    return self is :listed_twice(station) and is_first_repeat(known, station)
  }

  if size < 2 { return self is :too_short }
  if not has_known_ends(known, observations) {
    end = if is_control(known, observations[0]) { size - 1 } else { 0 }
    return self is :end_not_known(index, station)
      and index == end
      and station == observations[end].station
  }

  if not times_rise(observations, size) {
    return self is :time_runs_back(index, station)
      and 0 < index < size
      and station == observations[index].station
      and observations[index].time < observations[index - 1].time
      and times_rise(observations, index)
  }

  if not readings_are_covered(calibration, observations, size) {
    return self is :outside_table(index, station, cause)
      and index < size
      and station == observations[index].station
      and cause.describes(calibration, observations[index].reading)
      and readings_are_covered(calibration, observations, index)
  }

  if not stretches_take_time(known, observations, size) {
    return self is :no_time_elapsed(from, from_station, to, to_station)
      and is_stretch(known, observations, from, to)
      and from + 1 < to
      and observations[from].time == observations[to].time
      and from_station == observations[from].station
      and to_station == observations[to].station
      and stretches_take_time(known, observations, to)
  }

  @is_first_misspelling(known, observations)
}

// Whether this names the first misspelled observation, and the first known station that it
// resembles.
spec fn SurveyError.is_first_misspelling(
  self,
  known: [KnownStation],
  observations: [SurveyObservation],
) -> Bool {
  self is :resembles_known(index, station, spelling)
    and index < observations.size
    and station == observations[index].station
    and not is_control(known, observations[index])
    and none_is_misspelled(known, observations, index)
    and known.find_where(other => resembles(station, other.name)) is some(listed)
    and spelling == known[listed].name
}

spec fn first_spelling(known: [KnownStation], plain: Str) -> Text? {
  at = try known.find_where(station => station.name.trim().lower_ascii() == plain)
  known[at].name
}

// Whether this is the name of the first entry that repeats an earlier one's.
spec fn is_first_repeat(known: [KnownStation], name: Str) -> Bool {
  any at in 0..known.size {
    known[at].name == name and names_differ(known, at) and not names_differ(known, at + 1)
  }
}

pub spec fn known_gravity(known: [KnownStation], name: Str) -> Gravity? {
  at = try known.find_where(station => station.name == name)
  known[at].gravity
}

pub spec fn is_control(known: [KnownStation], observation: SurveyObservation) -> Bool {
  known_gravity(known, observation.station) is not none
}

// Whether two names are equal, apart from the case of A to Z and ASCII whitespace at their ends.
spec fn resembles(one: Str, other: Str) -> Bool {
  one.trim().lower_ascii() == other.trim().lower_ascii()
}

// Whether `from` is a control visit, and `to` is the next one.
pub spec fn is_stretch(
  known: [KnownStation],
  observations: [SurveyObservation],
  from: Int,
  to: Int,
) -> Bool {
  0 <= from < to < observations.size
    and is_control(known, observations[from])
    and is_control(known, observations[to])
    and every i in from + 1..to { not is_control(known, observations[i]) }
}

// In exact units.
pub spec fn exact_corrected(calibration: Calibration, observation: SurveyObservation) -> Int {
  calibration.value_at(observation.reading) + observation.correction.units * 1_000_000_000
}

// A control visit's offset, in exact units.
pub spec fn exact_offset(
  calibration: Calibration,
  known: [KnownStation],
  visit: SurveyObservation,
) -> Int {
  gravity = known_gravity(known, visit.station) else return 0
  exact_corrected(calibration, visit) - gravity.units * 1_000_000_000
}

// Whether `value` is the exact corrected value of observation `at`, less its exact offset, rounded
// once.
pub spec fn is_gravity(
  value: Milligals,
  calibration: Calibration,
  known: [KnownStation],
  observations: [SurveyObservation],
  at: Int,
) -> Bool {
  observation = observations[at]
  if is_control(known, observation) {
    offset = exact_offset(calibration, known, observation)
    return is_rounded(value, exact_corrected(calibration, observation) - offset, 1)
  }

  every from in 0..at {
    every to in at + 1..observations.size {
      if is_stretch(known, observations, from, to) {
        is_less_offset(
          value,
          exact_corrected(calibration, observation),
          observation.time,
          exact_offset(calibration, known, observations[from]),
          observations[from].time,
          exact_offset(calibration, known, observations[to]),
          observations[to].time,
        )
      }
    }
  }
}

// Whether `value` is `exact` less the offset at `time`, rounded once, where the offset changes
// steadily from the first to the last.
pub spec fn is_less_offset(
  value: Milligals,
  exact: Int,
  time: Moment,
  first_offset: Int,
  first_time: Moment,
  last_offset: Int,
  last_time: Moment,
) -> Bool {
  opaque

  period = last_time.micros() - first_time.micros()
  since = time.micros() - first_time.micros()
  is_rounded(value, (exact - first_offset) * period - (last_offset - first_offset) * since, period)
}

// The gravity of observation `at` before it's rounded, in a survey that can be reduced.
internal spec fn exact_gravity(
  calibration: Calibration,
  known: [KnownStation],
  observations: [SurveyObservation],
  at: Int,
) -> Fraction {
  opaque

  observation = observations[at]
  exact = exact_corrected(calibration, observation)
  if is_control(known, observation) {
    return Fraction {
      numerator: exact - exact_offset(calibration, known, observation),
      denominator: 1,
    }
  }

  from = observations[observations[..at].find_last_where(other => is_control(known, other)) else 0]
  to = observations[at + (observations[at..].find_where(other => is_control(known, other)) else 0)]
  less_offset(
    exact,
    observation.time,
    exact_offset(calibration, known, from),
    from.time,
    exact_offset(calibration, known, to),
    to.time,
  )
}

// What `is_less_offset` rounds.
spec fn less_offset(
  exact: Int,
  time: Moment,
  first_offset: Int,
  first_time: Moment,
  last_offset: Int,
  last_time: Moment,
) -> Fraction {
  opaque

  period = last_time.micros() - first_time.micros()
  since = time.micros() - first_time.micros()
  Fraction {
    numerator: (exact - first_offset) * period - (last_offset - first_offset) * since,
    denominator: period,
  }
}

proof fn exact_gravity_rounds_to_gravity(
  value: Milligals,
  calibration: Calibration,
  known: [KnownStation],
  observations: [SurveyObservation],
  at: Int,
) {
  require can_reduce_survey(calibration, known, observations), 0 <= at < observations.size
  require exact_gravity(calibration, known, observations, at).rounds_to(value)

  claim is_gravity(value, calibration, known, observations, at)
}

pub spec fn Survey.has_gravities(
  self,
  calibration: Calibration,
  known: [KnownStation],
  observations: [SurveyObservation],
  places: Places,
) -> Bool {
  @entries.size == observations.size and every i, entry in @entries {
    entry.station == observations[i].station
      and entry.value.places == places
      and is_gravity(entry.value, calibration, known, observations, i)
  }
}

pub spec fn Survey.has_differences(self, places: Places) -> Bool {
  @entries.size > 0
    and (every entry in @entries { entry.difference.places == places })
    and @entries[0].difference.units == 0
    and every i in 1..@entries.size {
      @entries[i].difference.units == @entries[i].value.units - @entries[i - 1].value.units
    }
}

// Whether the stretches run end to end, from the first observation to the last.
pub spec fn Survey.has_stretches(
  self,
  known: [KnownStation],
  observations: [SurveyObservation],
) -> Bool {
  @stretches.size > 0
    and @stretches[0].from == 0
    and @stretches[@stretches.size - 1].to == observations.size - 1
    and (every i in 1..@stretches.size { @stretches[i].from == @stretches[i - 1].to })
    and every stretch in @stretches { is_stretch(known, observations, stretch.from, stretch.to) }
}

pub spec fn Survey.has_misclosures(
  self,
  calibration: Calibration,
  known: [KnownStation],
  observations: [SurveyObservation],
  places: Places,
) -> Bool {
  last = observations.size - 1
  @misclosure.places == places
    and is_misclosure(@misclosure, calibration, known, observations[0], observations[last])
    and every stretch in @stretches {
      stretch.misclosure.places == places
        and is_misclosure(
          stretch.misclosure,
          calibration,
          known,
          observations[stretch.from],
          observations[stretch.to],
        )
    }
}

// Whether `value` is the offset at `to`, rounded once, less the one at `from`, rounded once.
pub spec fn is_misclosure(
  value: Milligals,
  calibration: Calibration,
  known: [KnownStation],
  from: SurveyObservation,
  to: SurveyObservation,
) -> Bool {
  value.units
    == rounded_units(exact_offset(calibration, known, to), value.places)
      - rounded_units(exact_offset(calibration, known, from), value.places)
}

// This many exact units, rounded half to even, in units of the last place.
pub spec fn rounded_units(exact: Int, places: Places) -> Int {
  opaque

  step = Int(10).power(18 - places)
  below = exact.floor_div(step)
  twice_over = 2 * (exact - below * step)
  if twice_over > step or (twice_over == step and below % 2 != 0) { below + 1 } else { below }
}

// Whether each of these is a control visit of the survey, and is the next after the one before it.
spec fn are_in_turn(
  visits: [ControlVisit],
  calibration: Calibration,
  known: [KnownStation],
  observations: [SurveyObservation],
) -> Bool {
  (every visit in visits {
    visit.index < observations.size
      and visit.time == observations[visit.index].time
      and known_gravity(known, observations[visit.index].station) == visit.gravity
      and visit.offset == exact_offset(calibration, known, observations[visit.index])
  })
    and every i in 1..visits.size {
      is_stretch(known, observations, visits[i - 1].index, visits[i].index)
    }
}

// Rules about a survey's entries and stretches.

part of proved

pub proof fn control_visit_has_its_known_gravity(
  calibration: Calibration,
  known: [KnownStation],
  observations: [SurveyObservation],
  places: Places,
  at: Size,
  listed: Size,
) {
  require can_reduce_survey(calibration, known, observations)
  require at < observations.size, listed < known.size
  require observations[at].station == known[listed].name

  spec gravity = reduce_survey(calibration, known, observations, places).entries[at].value
  claim gravity.places == places
  claim is_rounded(gravity, known[listed].gravity.units * 1_000_000_000, 1)
}

pub proof fn stretch_stands_alone(
  calibration: Calibration,
  known: [KnownStation],
  observations: [SurveyObservation],
  places: Places,
  number: Size,
  at: Size,
) {
  require can_reduce_survey(calibration, known, observations)

  spec whole = reduce_survey(calibration, known, observations, places)

  require number < whole.stretches.size

  spec stretch = whole.stretches[number]

  require stretch.from <= at <= stretch.to

  spec own = observations[stretch.from..stretch.to + 1]
  claim can_reduce_survey(calibration, known, own)

  spec alone = reduce_survey(calibration, known, own, places)
  claim alone.entries[at - stretch.from].value == whole.entries[at].value
  claim alone.misclosure == stretch.misclosure
  claim alone.stretches.size == 1 and alone.stretches[0].misclosure == stretch.misclosure

  stretch_gets_the_same_answers(calibration, known, observations, places, whole, number, at, own)
}

proof fn stretch_gets_the_same_answers(
  calibration: Calibration,
  known: [KnownStation],
  observations: [SurveyObservation],
  places: Places,
  whole: Survey,
  number: Size,
  at: Size,
  own: [SurveyObservation],
) {
  require can_reduce_survey(calibration, known, observations)
  require whole.has_gravities(calibration, known, observations, places)
  require whole.has_stretches(known, observations), number < whole.stretches.size
  require whole.has_misclosures(calibration, known, observations, places)

  spec stretch = whole.stretches[number]

  require stretch.from <= at <= stretch.to, own == observations[stretch.from..stretch.to + 1]
  require can_reduce_survey(calibration, known, own), is_stretch(known, own, 0, own.size - 1)

  spec alone = reduce_survey(calibration, known, own, places)
  claim alone.entries[at - stretch.from].value == whole.entries[at].value
  claim alone.misclosure == stretch.misclosure
  claim alone.stretches.size == 1 and alone.stretches[0].misclosure == stretch.misclosure

  one_stretch_is_the_survey(calibration, known, own, places, alone)
  stretch_decides_gravity(
    calibration,
    known,
    observations,
    stretch.from,
    stretch.to,
    at,
    whole.entries[at].value,
    alone.entries[at - stretch.from].value,
  )
}

proof fn one_stretch_is_the_survey(
  calibration: Calibration,
  known: [KnownStation],
  observations: [SurveyObservation],
  places: Places,
  survey: Survey,
) {
  require is_stretch(known, observations, 0, observations.size - 1)
  require survey.has_stretches(known, observations)
  require survey.has_misclosures(calibration, known, observations, places)

  claim survey.stretches.size == 1 and survey.stretches[0].misclosure == survey.misclosure
}

proof fn stretch_decides_gravity(
  calibration: Calibration,
  known: [KnownStation],
  observations: [SurveyObservation],
  from: Size,
  to: Size,
  at: Size,
  in_whole: Milligals,
  alone: Milligals,
) {
  require can_reduce_survey(calibration, known, observations)
  require is_stretch(known, observations, from, to), from <= at <= to
  require is_gravity(in_whole, calibration, known, observations, at)
  require is_gravity(alone, calibration, known, observations[from..to + 1], at - from)
  require in_whole.places == alone.places

  claim in_whole == alone

  stretch_can_be_reduced(calibration, known, observations, from, to)
  if from < at < to {
    offset_gives_one_answer(
      in_whole,
      alone,
      exact_corrected(calibration, observations[at]),
      observations[at].time,
      exact_offset(calibration, known, observations[from]),
      observations[from].time,
      exact_offset(calibration, known, observations[to]),
      observations[to].time,
    )
  }
}

proof fn stretch_can_be_reduced(
  calibration: Calibration,
  known: [KnownStation],
  observations: [SurveyObservation],
  from: Size,
  to: Size,
) {
  require can_reduce_survey(calibration, known, observations)
  require is_stretch(known, observations, from, to)

  claim can_reduce_survey(calibration, known, observations[from..to + 1])
  claim is_stretch(known, observations[from..to + 1], 0, to - from)
}

proof fn offset_gives_one_answer(
  one: Milligals,
  other: Milligals,
  exact: Int,
  time: Moment,
  first_offset: Int,
  first_time: Moment,
  last_offset: Int,
  last_time: Moment,
) {
  require is_less_offset(one, exact, time, first_offset, first_time, last_offset, last_time)
  require is_less_offset(other, exact, time, first_offset, first_time, last_offset, last_time)
  require one.places == other.places, first_time < last_time

  claim one == other

  gravity = gravimeter.less_offset(exact, time, first_offset, first_time, last_offset, last_time)
  milligals.rounding_has_one_answer(one, other, gravity.numerator, gravity.denominator)
}

pub proof fn survey_adds_up(
  calibration: Calibration,
  known: [KnownStation],
  observations: [SurveyObservation],
  places: Places,
) {
  require can_reduce_survey(calibration, known, observations)

  spec survey = reduce_survey(calibration, known, observations, places)
  claim survey.entries.sum(entry => entry.difference.units)
    == survey.entries[observations.size - 1].value.units - survey.entries[0].value.units
  claim survey.stretches.sum(stretch => stretch.misclosure.units) == survey.misclosure.units

  first_differences_add_up(survey, places, observations.size)
  first_misclosures_add_up(calibration, known, observations, places, survey, survey.stretches.size)
}

proof fn first_differences_add_up(survey: Survey, places: Places, count: Size) {
  require survey.has_differences(places), 1 <= count <= survey.entries.size

  claim survey.entries[..count].sum(entry => entry.difference.units)
    == survey.entries[count - 1].value.units - survey.entries[0].value.units

  if count > 1 { first_differences_add_up(survey, places, count - 1) }
}

proof fn first_misclosures_add_up(
  calibration: Calibration,
  known: [KnownStation],
  observations: [SurveyObservation],
  places: Places,
  survey: Survey,
  count: Size,
) {
  require survey.has_stretches(known, observations), 1 <= count <= survey.stretches.size
  require survey.has_misclosures(calibration, known, observations, places)

  spec last = observations[survey.stretches[count - 1].to]
  claim survey.stretches[..count].sum(stretch => stretch.misclosure.units)
    == gravimeter.rounded_units(exact_offset(calibration, known, last), places)
      - gravimeter.rounded_units(exact_offset(calibration, known, observations[0]), places)

  if count > 1 {
    first_misclosures_add_up(calibration, known, observations, places, survey, count - 1)
  }
}

// However its times fall, an observation's gravity is between the two that it would get from each
// of its control visits alone, give or take the half unit that rounding moves it.
pub proof fn drift_never_overshoots(
  calibration: Calibration,
  known: [KnownStation],
  observations: [SurveyObservation],
  places: Places,
  from: Size,
  at: Size,
  to: Size,
) {
  require can_reduce_survey(calibration, known, observations)
  require is_stretch(known, observations, from, to), from < at < to

  spec gravity = reduce_survey(calibration, known, observations, places).entries[at].value
  spec exact = exact_corrected(calibration, observations[at])
  spec first = exact_offset(calibration, known, observations[from])
  spec last = exact_offset(calibration, known, observations[to])
  claim gravity.places == places
    and is_in_range(gravity, exact - max(first, last), exact - min(first, last))

  offset_stays_in_range(
    gravity,
    exact,
    observations[at].time,
    first,
    observations[from].time,
    last,
    observations[to].time,
  )
}

// Whether `value` is within half a unit of its last place of the range from `low` to `high`, which
// are in exact units.
spec fn is_in_range(value: Milligals, low: Int, high: Int) -> Bool {
  unit = Int(10).power(18 - value.places)
  2 * low - unit <= 2 * value.units * unit <= 2 * high + unit
}

proof fn offset_stays_in_range(
  value: Milligals,
  exact: Int,
  time: Moment,
  first_offset: Int,
  first_time: Moment,
  last_offset: Int,
  last_time: Moment,
) {
  require is_less_offset(value, exact, time, first_offset, first_time, last_offset, last_time)
  require first_time <= time <= last_time, first_time < last_time

  spec low = exact - max(first_offset, last_offset)
  spec high = exact - min(first_offset, last_offset)
  claim is_in_range(value, low, high)
}

// Rounding can't hide a jolt, or make one up. A stretch's misclosure is within one unit of the last
// place of the exact change in its offset.
pub proof fn misclosure_is_near_the_exact_one(
  calibration: Calibration,
  known: [KnownStation],
  observations: [SurveyObservation],
  places: Places,
  number: Size,
) {
  require can_reduce_survey(calibration, known, observations)

  spec stretches = reduce_survey(calibration, known, observations, places).stretches

  require number < stretches.size

  spec first = exact_offset(calibration, known, observations[stretches[number].from])
  spec last = exact_offset(calibration, known, observations[stretches[number].to])
  spec unit = Int(10).power(18 - places)
  claim -unit <= stretches[number].misclosure.units * unit - (last - first) <= unit

  rounding_moves_half_a_unit(first, places)
  rounding_moves_half_a_unit(last, places)
}

proof fn rounding_moves_half_a_unit(exact: Int, places: Places) {
  spec unit = Int(10).power(18 - places)
  claim -unit <= 2 * (gravimeter.rounded_units(exact, places) * unit - exact) <= unit
}

// What a survey's claims mean: which surveys are refused, and what an accepted one comes to.

part of gravimeter

pub spec fn can_reduce_survey(
  calibration: Calibration,
  known: [KnownStation],
  observations: [SurveyObservation],
) -> Bool {
  names_differ(known, known.size)
    and has_known_ends(known, observations)
    and times_rise(observations, observations.size)
    and readings_are_covered(calibration, observations, observations.size)
    and stretches_take_time(known, observations, observations.size)
    and none_is_misspelled(known, observations, observations.size)
}

// Whether no name is listed twice among the first `count` known stations.
spec fn names_differ(known: [KnownStation], count: Int) -> Bool {
  every j in 0..count {
    every i in 0..j { known[i].name != known[j].name }
  }
}

spec fn has_known_ends(known: [KnownStation], observations: [SurveyObservation]) -> Bool {
  observations.size >= 2
    and is_control(known, observations[0])
    and is_control(known, observations[observations.size - 1])
}

// Whether the first `count` observations are in order of time.
spec fn times_rise(observations: [SurveyObservation], count: Int) -> Bool {
  every j in 0..count {
    every i in 0..j { observations[i].time <= observations[j].time }
  }
}

spec fn readings_are_covered(
  calibration: Calibration,
  observations: [SurveyObservation],
  count: Int,
) -> Bool {
  every i in 0..count { calibration.covers(observations[i].reading) }
}

// Whether each stretch among the first `count` observations takes time, if it has an observation
// between its control visits.
spec fn stretches_take_time(
  known: [KnownStation],
  observations: [SurveyObservation],
  count: Int,
) -> Bool {
  every to in 0..count {
    every from in 0..to - 1 {
      if is_stretch(known, observations, from, to) {
        observations[from].time != observations[to].time
      }
    }
  }
}

// Whether each of the first `count` observations is at a known station, or else resembles none.
spec fn none_is_misspelled(
  known: [KnownStation],
  observations: [SurveyObservation],
  count: Int,
) -> Bool {
  every i in 0..count {
    is_control(known, observations[i])
      or every station in known { not resembles(observations[i].station, station.name) }
  }
}

// Whether this is the first thing that's wrong with a survey, in the order of the cases, and names
// the first station, observation or stretch that has that fault.
pub spec fn SurveyError.is_first_fault(
  self,
  calibration: Calibration,
  known: [KnownStation],
  observations: [SurveyObservation],
) -> Bool {
  size = observations.size
  if not names_differ(known, known.size) {
    return self is :listed_twice(station) and is_first_repeat(known, station)
  }

  if size < 2 { return self is :too_short }
  if not has_known_ends(known, observations) {
    end = if is_control(known, observations[0]) { size - 1 } else { 0 }
    return self is :end_not_known(index, station)
      and index == end
      and station == observations[end].station
  }

  if not times_rise(observations, size) {
    return self is :time_runs_back(index, station)
      and 0 < index < size
      and station == observations[index].station
      and observations[index].time < observations[index - 1].time
      and times_rise(observations, index)
  }

  if not readings_are_covered(calibration, observations, size) {
    return self is :outside_table(index, station, cause)
      and index < size
      and station == observations[index].station
      and cause.describes(calibration, observations[index].reading)
      and readings_are_covered(calibration, observations, index)
  }

  if not stretches_take_time(known, observations, size) {
    return @is_first_timeless_stretch(known, observations)
  }

  @is_first_misspelling(known, observations)
}

// Whether this names the first stretch that takes no time, but has an observation in it.
spec fn SurveyError.is_first_timeless_stretch(
  self,
  known: [KnownStation],
  observations: [SurveyObservation],
) -> Bool {
  self is :no_time_elapsed(from, from_station, to, to_station)
    and is_stretch(known, observations, from, to)
    and from + 1 < to
    and observations[from].time == observations[to].time
    and from_station == observations[from].station
    and to_station == observations[to].station
    and stretches_take_time(known, observations, to)
}

// Whether this names the first misspelled observation, and the first known station that it
// resembles.
spec fn SurveyError.is_first_misspelling(
  self,
  known: [KnownStation],
  observations: [SurveyObservation],
) -> Bool {
  self is :resembles_known(index, station, spelling)
    and index < observations.size
    and station == observations[index].station
    and not is_control(known, observations[index])
    and none_is_misspelled(known, observations, index)
    and first_spelling(known, station) == spelling
}

// Whether this is the name of the first entry that repeats an earlier one's.
spec fn is_first_repeat(known: [KnownStation], name: Str) -> Bool {
  any at in 0..known.size {
    known[at].name == name and names_differ(known, at) and not names_differ(known, at + 1)
  }
}

pub spec fn known_gravity(known: [KnownStation], name: Str) -> Gravity? {
  at = try known.find_where(station => station.name == name)
  known[at].gravity
}

pub spec fn is_control(known: [KnownStation], observation: SurveyObservation) -> Bool {
  known_gravity(known, observation.station) is not none
}

// Whether two names are equal, apart from the case of A to Z and ASCII whitespace at their ends.
spec fn resembles(one: Str, other: Str) -> Bool {
  one.trim().lower_ascii() == other.trim().lower_ascii()
}

// The name of the first known station that this one resembles.
spec fn first_spelling(known: [KnownStation], name: Str) -> Text? {
  at = try known.find_where(station => resembles(name, station.name))
  known[at].name
}

// Whether `from` is a control visit, and `to` is the next one.
pub spec fn is_stretch(
  known: [KnownStation],
  observations: [SurveyObservation],
  from: Int,
  to: Int,
) -> Bool {
  0 <= from < to < observations.size
    and is_control(known, observations[from])
    and is_control(known, observations[to])
    and every i in from + 1..to { not is_control(known, observations[i]) }
}

// In exact units.
pub spec fn exact_corrected(calibration: Calibration, observation: SurveyObservation) -> Int {
  calibration.value_at(observation.reading) + observation.correction.units * 1_000_000_000
}

// A control visit's offset, in exact units.
pub spec fn exact_offset(
  calibration: Calibration,
  known: [KnownStation],
  visit: SurveyObservation,
) -> Int {
  gravity = known_gravity(known, visit.station) else return 0
  exact_corrected(calibration, visit) - gravity.units * 1_000_000_000
}

// The exact corrected value of observation `at` less its exact offset, in a survey that can be
// reduced.
internal spec fn exact_gravity(
  calibration: Calibration,
  known: [KnownStation],
  observations: [SurveyObservation],
  at: Int,
) -> Fraction {
  observation = observations[at]
  exact = exact_corrected(calibration, observation)
  if is_control(known, observation) {
    return Fraction {
      numerator: exact - exact_offset(calibration, known, observation),
      denominator: 1,
    }
  }

  from = observations[observations[..at].find_last_where(other => is_control(known, other)) else 0]
  to = observations[at + (observations[at..].find_where(other => is_control(known, other)) else 0)]
  less_offset(
    exact,
    observation.time,
    exact_offset(calibration, known, from),
    from.time,
    exact_offset(calibration, known, to),
    to.time,
  )
}

// `exact` less the offset at `time`, where the offset changes steadily from the first to the last.
internal spec fn less_offset(
  exact: Int,
  time: Moment,
  first_offset: Int,
  first_time: Moment,
  last_offset: Int,
  last_time: Moment,
) -> Fraction {
  opaque

  period = last_time.micros() - first_time.micros()
  since = time.micros() - first_time.micros()
  Fraction {
    numerator: (exact - first_offset) * period - (last_offset - first_offset) * since,
    denominator: period,
  }
}

// Whether `value` is `exact_gravity`, rounded once.
pub spec fn is_gravity(
  value: Milligals,
  calibration: Calibration,
  known: [KnownStation],
  observations: [SurveyObservation],
  at: Int,
) -> Bool {
  exact_gravity(calibration, known, observations, at).rounds_to(value)
}

// Whether `value` is `less_offset`, rounded once.
pub spec fn is_less_offset(
  value: Milligals,
  exact: Int,
  time: Moment,
  first_offset: Int,
  first_time: Moment,
  last_offset: Int,
  last_time: Moment,
) -> Bool {
  less_offset(exact, time, first_offset, first_time, last_offset, last_time).rounds_to(value)
}

pub spec fn Survey.has_gravities(
  self,
  calibration: Calibration,
  known: [KnownStation],
  observations: [SurveyObservation],
  places: Places,
) -> Bool {
  @entries.size == observations.size and every i, entry in @entries {
    entry.station == observations[i].station
      and entry.value.places == places
      and is_gravity(entry.value, calibration, known, observations, i)
  }
}

pub spec fn Survey.has_differences(self, places: Places) -> Bool {
  differences_follow(@entries, places)
}

// Whether the stretches run end to end, from the first observation to the last.
pub spec fn Survey.has_stretches(
  self,
  known: [KnownStation],
  observations: [SurveyObservation],
) -> Bool {
  @stretches.size > 0
    and @stretches[0].from == 0
    and @stretches[@stretches.size - 1].to == observations.size - 1
    and (every i in 1..@stretches.size { @stretches[i].from == @stretches[i - 1].to })
    and every stretch in @stretches { is_stretch(known, observations, stretch.from, stretch.to) }
}

pub spec fn Survey.has_misclosures(
  self,
  calibration: Calibration,
  known: [KnownStation],
  observations: [SurveyObservation],
  places: Places,
) -> Bool {
  last = observations.size - 1
  @misclosure.places == places
    and is_misclosure(@misclosure, calibration, known, observations[0], observations[last])
    and every stretch in @stretches {
      stretch.misclosure.places == places
        and is_misclosure(
          stretch.misclosure,
          calibration,
          known,
          observations[stretch.from],
          observations[stretch.to],
        )
    }
}

// Whether `value` is the offset at `to`, rounded once, less the one at `from`, rounded once.
pub spec fn is_misclosure(
  value: Milligals,
  calibration: Calibration,
  known: [KnownStation],
  from: SurveyObservation,
  to: SurveyObservation,
) -> Bool {
  value.units
    == rounded_units(exact_offset(calibration, known, to), value.places)
      - rounded_units(exact_offset(calibration, known, from), value.places)
}

// This is here so that a caller's claims can name it, since they can't import milligals.stet.
pub spec fn rounded_units(exact: Int, places: Places) -> Int {
  milligals.rounded_units(exact, places)
}

// Whether these are just the known gravities, each under its station's name.
spec fn are_by_name(gravities: Map<Text, Gravity>, known: [KnownStation]) -> Bool {
  every name: Text { gravities.get(name) == known_gravity(known, name) }
}

// Whether these are all of a survey's control visits, from its first observation to its last.
spec fn are_the_control_visits(
  visits: [ControlVisit],
  calibration: Calibration,
  known: [KnownStation],
  observations: [SurveyObservation],
) -> Bool {
  visits.size >= 2
    and visits[0].index == 0
    and visits[visits.size - 1].index == observations.size - 1
    and are_in_turn(visits, calibration, known, observations)
}

// Whether each of these is a control visit of the survey, and is the next after the one before it.
spec fn are_in_turn(
  visits: [ControlVisit],
  calibration: Calibration,
  known: [KnownStation],
  observations: [SurveyObservation],
) -> Bool {
  (every visit in visits {
    visit.index < observations.size
      and visit.time == observations[visit.index].time
      and known_gravity(known, observations[visit.index].station) == visit.gravity
      and visit.offset == exact_offset(calibration, known, observations[visit.index])
  })
    and every i in 1..visits.size {
      is_stretch(known, observations, visits[i - 1].index, visits[i].index)
    }
}

// Reduces a survey to the gravity of its known stations.

part of gravimeter

pub data KnownStation { name: Text, gravity: Gravity }

// Its corrected value is its exact converted reading plus its correction.
pub data SurveyObservation {
  station: Text,
  time: Moment,
  reading: Counter,
  correction: Correction = 0,
}

// It runs from one control visit to the next, which are given by their positions in the list of
// observations, counted from 0. `misclosure` is the later one's rounded offset less the earlier's.
pub data Stretch { from: Size, to: Size, misclosure: Milligals }

// There's an entry for each observation, in order, whose value is its gravity. `misclosure` is the
// last rounded offset less the first. `stations` has each one that was visited, in the order of
// first visits.
pub data Survey {
  entries: List<Entry>,
  stretches: List<Stretch>,
  misclosure: Milligals,
  stations: List<SurveyStation>,
}

// An observation at a known station. Its offset is its corrected value less the known gravity.
type ControlVisit { index: Size, time: Moment, gravity: Gravity, offset: ExactAdjusted }

// Works out the gravity at each observation. The first and last have to be at known stations, and
// the meter's offset changes steadily with time from each visit to a known station to the next.
pub fn reduce_survey(
  calibration: Calibration,
  known: [KnownStation],
  observations: [SurveyObservation],
  places: Places,
) -> Survey fails SurveyError {
  claim never panics
  claim succeeds == can_reduce_survey(calibration, known, observations)
  claim if fails SurveyError(error) { error.is_first_fault(calibration, known, observations) }
  claim if succeeds {
    result.has_gravities(calibration, known, observations, places)
  }

  claim if succeeds { result.has_differences(places) }
  claim if succeeds { result.has_stretches(known, observations) }
  claim if succeeds {
    result.has_misclosures(calibration, known, observations, places)
  }

  claim if succeeds {
    result.has_stations(calibration, known, observations, places)
  }

  // No control visit is lost to a slip of case or a stray space.
  claim if succeeds {
    every observation in observations {
      every station in known {
        if resembles(observation.station, station.name) { is_control(known, observation) }
      }
    }
  }

  visits = check_survey(calibration, known, observations)
  gravities = List.filled_by(
    observations.size,
    at => gravity_at(calibration, known, observations, visits, at),
  )
  values = gravities.map(gravity => rounded(gravity, places))
  entries = List.filled_by(values.size, at => entry_at(observations[at].station, values, at))
  prove identical(entries.map(entry => entry.value), values)
  prove identical(fractions(gravities), exact_gravities(calibration, known, observations))
  Survey {
    entries,
    stretches: List.filled_by(visits.size - 1, at => Stretch {
      from: visits[at].index,
      to: visits[at + 1].index,
      misclosure: misclosure_between(visits[at], visits[at + 1], places),
    }),
    misclosure: misclosure_between(visits[0], visits[visits.size - 1], places),
    stations: list_stations(observations, gravities, values, places),
  }
}

// `known` is only here for the claims.
fn control_visits(
  calibration: Calibration,
  known: [KnownStation],
  gravities: Map<Text, Gravity>,
  observations: [SurveyObservation],
) -> List<ControlVisit> {
  proved require are_by_name(gravities, known), has_known_ends(known, observations)
  proved require readings_are_covered(calibration, observations, observations.size)
  claim are_the_control_visits(result, calibration, known, observations)

  var visits = List<ControlVisit>()
  for index, observation in observations {
    invariant (visits.size == 0) == (index == 0)
    invariant are_in_turn(visits, calibration, known, observations)
    invariant if index > 0 {
      visits[0].index == 0
        and visits[visits.size - 1].index < index
        and every i in visits[visits.size - 1].index + 1..index {
          not is_control(known, observations[i])
        }
    }

    gravity = gravities.get(observation.station) else continue
    offset = corrected(calibration, observation) - in_exact_units(gravity.units)
    visits.push(ControlVisit { index, time: observation.time, gravity, offset })
  }

  visits
}

// `known` is only here for the claims.
fn gravity_at(
  calibration: Calibration,
  known: [KnownStation],
  observations: [SurveyObservation],
  visits: [ControlVisit],
  at: Size,
) -> UnroundedValue {
  // With all of `can_reduce_survey` here, a caller that says `must not panic` can't be released.
  proved require at < observations.size, times_rise(observations, observations.size)
  proved require readings_are_covered(calibration, observations, observations.size)
  proved require stretches_take_time(known, observations, observations.size)
  proved require are_the_control_visits(visits, calibration, known, observations)
  claim result.fraction() == exact_gravity(calibration, known, observations, at)

  // Its stretch is found by position, since several control visits may share its time.
  next = visits.partition_point(visit => visit.index < at)
  to = visits[next]
  if to.index == at { return Unrounded { whole: in_exact_units(to.gravity.units) } }

  from = visits[next - 1]
  observation = observations[at]
  gravity_between(from, to, corrected(calibration, observation), observation.time)
}

fn gravity_between(
  from: ControlVisit,
  to: ControlVisit,
  value: ExactAdjusted,
  time: Moment,
) -> UnroundedValue {
  proved require from.time <= time <= to.time, from.time < to.time
  claim result.fraction() == less_offset(value, time, from.offset, from.time, to.offset, to.time)

  drift = Slope { rise: to.offset - from.offset, run: (to.time - from.time).micros() }
  drift.remove_from(value - from.offset, (time - from.time).micros())
}

// The offsets are rounded before they're subtracted. If each stretch's misclosure were rounded by
// itself, they wouldn't add up to the survey's.
fn misclosure_between(from: ControlVisit, to: ControlVisit, places: Places) -> Milligals {
  claim result.places == places
  claim result.units == rounded_units(to.offset, places) - rounded_units(from.offset, places)

  earlier = rounded(Unrounded { whole: from.offset }, places)
  later = rounded(Unrounded { whole: to.offset }, places)
  change(earlier, later)
}

fn corrected(calibration: Calibration, observation: SurveyObservation) -> ExactAdjusted {
  proved require calibration.covers(observation.reading)

  calibration.exact_at(observation.reading) + in_exact_units(observation.correction.units)
}

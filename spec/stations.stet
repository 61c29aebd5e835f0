// What the claims about a survey's stations mean, and the lemmas that their proofs use.

part of gravimeter

// The stations' names, each once, in the order of first visits.
pub spec fn names_in(observations: [SurveyObservation]) -> [Text] {
  claim every name in result {
    any observation in observations { observation.station == name }
  }

  claim every observation in observations { result.has(observation.station) }
  claim every j in 0..result.size {
    every i in 0..j { result[i] != result[j] }
  }

  last = observations.last() else return []
  earlier = names_in(observations[..observations.size - 1])
  if earlier.has(last.station) { earlier } else { earlier + [last.station] }
}

// The positions of the observations at a station.
pub spec fn visits_to(name: Str, observations: [SurveyObservation]) -> [Int] {
  claim result.size == observations.count(observation => observation.station == name)
  claim every at in result {
    0 <= at < observations.size and observations[at].station == name
  }

  claim every at, observation in observations {
    if observation.station == name { result.has(at) }
  }

  last = observations.last() else return []
  earlier = visits_to(name, observations[..observations.size - 1])
  if last.station == name { earlier + [observations.size - 1] } else { earlier }
}

pub spec fn Survey.has_stations(
  self,
  calibration: Calibration,
  known: [KnownStation],
  observations: [SurveyObservation],
  places: Places,
) -> Bool {
  exact = exact_gravities(calibration, known, observations)
  values = @entries.map(entry => entry.value)
  @stations.map(station => station.name) == names_in(observations) and every station in @stations {
    station.combines(visits_to(station.name, observations), exact, values, places)
  }
}

spec fn exact_gravities(
  calibration: Calibration,
  known: [KnownStation],
  observations: [SurveyObservation],
) -> [Fraction] {
  range_list(0, observations.size).map(at => exact_gravity(calibration, known, observations, at))
}

// Whether this is what the observations at the positions `visits` come to. `exact` has every
// observation's exact gravity, and `values` has the gravity in its entry.
spec fn SurveyStation.combines(
  self,
  visits: [Int],
  exact: [Fraction],
  values: [Milligals],
  places: Places,
) -> Bool {
  (every at in visits { 0 <= at < exact.size and at < values.size })
    and @visits == visits.size
    and @gravity.places == places
    and @spread.places == places
    and is_median(@gravity, visits, exact)
    and @spans(visits, values)
    and is_in_the_middle(@gravity, visits.map(at => values[at]))
}

// Whether `value` is halfway between the middle two of the visits' exact gravities, rounded once.
// With an odd number of visits, both are the middle one.
spec fn is_median(value: Milligals, visits: [Int], exact: [Fraction]) -> Bool {
  opaque

  (every at in visits { 0 <= at < exact.size }) and any low in visits {
    any high in visits {
      has_rank(exact[low], (visits.size - 1) / 2, visits.map(at => exact[at]))
        and has_rank(exact[high], visits.size / 2, visits.map(at => exact[at]))
        and is_halfway(value, exact[low], exact[high])
    }
  }
}

// Whether `gravity` could be at position `rank`, if they were all put in order of size.
spec fn has_rank(gravity: Fraction, rank: Int, all: [Fraction]) -> Bool {
  all.count(other => other.is_below(gravity)) <= rank
    and all.count(other => gravity.is_below(other)) <= all.size - 1 - rank
}

// Whether the spread runs from the visits' lowest entry to their highest, with the gravity in it.
spec fn SurveyStation.spans(self, visits: [Int], values: [Milligals]) -> Bool {
  opaque

  (every at in visits { 0 <= at < values.size }) and any lowest in visits {
    any highest in visits {
      (every at in visits {
        values[lowest].units <= values[at].units <= values[highest].units
      })
        and @spread.units == values[highest].units - values[lowest].units
        and values[lowest].units <= @gravity.units <= values[highest].units
    }
  }
}

// Whether at least half of the entries are at or below `gravity`, and at least half are at or above
// it. So one misread dial among three or more can't take it outside the range of the others.
spec fn is_in_the_middle(gravity: Milligals, entries: [Milligals]) -> Bool {
  opaque

  2 * entries.count(entry => entry.units <= gravity.units) >= entries.size
    and 2 * entries.count(entry => entry.units >= gravity.units) >= entries.size
}

spec fn fractions(gravities: [UnroundedValue]) -> [Fraction] {
  gravities.map(gravity => gravity.fraction())
}

spec fn are_rounded(values: [Milligals], gravities: [UnroundedValue], places: Places) -> Bool {
  values.size == gravities.size and every at, value in values {
    value.places == places and gravities[at].fraction().rounds_to(value)
  }
}

// Whether `rising` is `visits`, in order of their exact gravities.
spec fn is_in_order(rising: [Int], visits: [Int], exact: [Fraction]) -> Bool {
  is_permutation(rising, visits)
    and rising.size == visits.size
    and (every at in rising { 0 <= at < exact.size })
    and every j in 0..rising.size {
      every i in 0..=j { not exact[rising[j]].is_below(exact[rising[i]]) }
    }
}

proof fn middle_two_give_the_median(
  value: Milligals,
  visits: [Int],
  rising: [Int],
  exact: [Fraction],
) {
  require visits.size > 0, is_in_order(rising, visits, exact)
  require every at in visits { 0 <= at < exact.size }
  require is_halfway(value, exact[rising[(visits.size - 1) / 2]], exact[rising[visits.size / 2]])

  claim is_median(value, visits, exact)

  position_is_rank(visits, rising, exact, (visits.size - 1) / 2)
  position_is_rank(visits, rising, exact, visits.size / 2)
}

proof fn position_is_rank(visits: [Int], rising: [Int], exact: [Fraction], rank: Int) {
  require is_in_order(rising, visits, exact), 0 <= rank < visits.size
  require every at in visits { 0 <= at < exact.size }

  claim visits.has(rising[rank])
  claim has_rank(exact[rising[rank]], rank, visits.map(at => exact[at]))

  gravity = exact[rising[rank]]
  sorted = rising.map(at => exact[at])
  prove sorted[rank..].count(other => other.is_below(gravity)) == 0
  prove sorted[..rank + 1].count(other => gravity.is_below(other)) == 0
}

// Rounding keeps the visits' order, so the lowest and highest entries are at the ends.
proof fn entries_are_in_order_too(
  station: SurveyStation,
  visits: [Int],
  rising: [Int],
  exact: [Fraction],
  values: [Milligals],
  places: Places,
) {
  require visits.size > 0, is_in_order(rising, visits, exact), values.size == exact.size
  require every at in visits { 0 <= at < exact.size }
  require every at, value in values {
    value.places == places and exact[at].denominator > 0 and exact[at].rounds_to(value)
  }

  spec last = visits.size - 1
  spec low = exact[rising[last / 2]]
  spec high = exact[rising[visits.size / 2]]

  require station.gravity.places == places, is_halfway(station.gravity, low, high)
  require station.spread.units == values[rising[last]].units - values[rising[0]].units

  claim station.spans(visits, values)
  claim is_in_the_middle(station.gravity, visits.map(at => values[at]))

  prove every j in 0..=last {
    every i in 0..=j { values[rising[i]].units <= values[rising[j]].units }
  } by {
    milligals.fractions_round_in_order(
      exact[rising[i]],
      values[rising[i]],
      exact[rising[j]],
      values[rising[j]],
    )
  }

  milligals.halfway_rounds_between(
    station.gravity,
    low,
    values[rising[last / 2]],
    high,
    values[rising[visits.size / 2]],
  )
  permutation_has_same_items(rising, visits)
  middle_two_are_in_the_middle(
    station.gravity,
    rising.map(at => values[at]),
    visits.map(at => values[at]),
  )
}

proof fn middle_two_are_in_the_middle(
  gravity: Milligals,
  sorted: [Milligals],
  entries: [Milligals],
) {
  require is_permutation(sorted, entries), sorted.size > 0
  require every j in 0..sorted.size {
    every i in 0..=j { sorted[i].units <= sorted[j].units }
  }

  require sorted[(sorted.size - 1) / 2].units <= gravity.units <= sorted[sorted.size / 2].units

  claim is_in_the_middle(gravity, entries)

  half = (sorted.size + 1) / 2
  prove sorted[..half].count(entry => entry.units <= gravity.units) == half
  prove sorted[sorted.size / 2..].count(entry => entry.units >= gravity.units) == half
}

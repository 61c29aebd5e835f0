// Combines a survey's visits into one gravity for each station.

part of gravimeter

// `gravity` is the median of its visits' exact gravities, rounded once. `spread` is the highest
// gravity among its entries less the lowest.
pub data SurveyStation { name: Text, visits: Size, gravity: Milligals, spread: Milligals }

// `gravities` has each observation's exact gravity, and `values` has the same ones rounded.
fn list_stations(
  observations: [SurveyObservation],
  gravities: [UnroundedValue],
  values: [RoundedValue],
  places: Places,
) -> List<SurveyStation> {
  proved require gravities.size == observations.size, are_rounded(values, gravities, places)
  claim result.map(station => station.name) == names_in(observations)
  claim every station in result {
    station.combines(visits_to(station.name, observations), fractions(gravities), values, places)
  }

  // With `Map.map` in place of this loop, a caller's release would have to meet the requirements of
  // `combine_visits` for any Map at all, and would fail.
  var stations = List<SurveyStation>()
  for name, visits in visits_by_name(observations) {
    stations.push(combine_visits(name, visits, gravities, values, places))
  }

  stations
}

// Finds the positions of each station's observations. A Map keeps its names in the order that they
// were added.
fn visits_by_name(observations: [SurveyObservation]) -> Map<Text, List<Int>> {
  claim result.keys() == names_in(observations)
  claim every name, visits in result { visits == visits_to(name, observations) and visits.size > 0 }

  var by_name = Map<Text, List<Int>>()
  for at, observation in observations {
    invariant by_name.keys() == names_in(observations[..at])
    invariant every name, visits in by_name {
      visits == visits_to(name, observations[..at]) and visits.size > 0
    }

    by_name.get_or_insert(observation.station, []).push(at)
  }

  by_name
}

fn combine_visits(
  name: Str,
  visits: [Int],
  gravities: [UnroundedValue],
  values: [RoundedValue],
  places: Places,
) -> SurveyStation {
  proved require visits.size > 0, every at in visits { 0 <= at < gravities.size }
  proved require are_rounded(values, gravities, places)
  claim result.name == name and result.combines(visits, fractions(gravities), values, places)

  rising = sorted_by_gravity(visits, gravities)
  count = rising.size

  // With an odd number of visits, these two are the same one.
  low = rising[(count - 1) / 2]
  high = rising[count / 2]
  station = SurveyStation {
    name,
    visits: count,
    gravity: round_halfway(gravities[low], gravities[high], places),
    spread: change(values[rising[0]], values[rising[count - 1]]),
  }

  proof middle_two_give_the_median(station.gravity, visits, rising, fractions(gravities))
  proof entries_are_in_order_too(station, visits, rising, fractions(gravities), values, places)
  station
}

fn sorted_by_gravity(visits: [Int], gravities: [UnroundedValue]) -> List<Int> {
  proved require every at in visits { 0 <= at < gravities.size }
  claim is_in_order(result, visits, fractions(gravities))

  var rising = copy visits

  // Comparing fractions is a valid order, which the sort needs.
  prove every a in visits {
    every b in visits {
      every c in visits {
        if gravities[a].is_below(gravities[c]) {
          gravities[a].is_below(gravities[b]) or gravities[b].is_below(gravities[c])
        }
      }
    }
  }

  rising.sort_with((one, other) => gravities[one].is_below(gravities[other]))
  rising
}

// Combines a survey's visits into one gravity for each station.

part of gravimeter

// `gravity` is the median of its visits' exact gravities, rounded once. `spread` is the highest
// gravity among its entries less the lowest.
pub data SurveyStation { name: Text, visits: Size, gravity: Milligals, spread: Milligals }

// `gravities` has each observation's exact gravity.
fn list_stations(
  observations: [SurveyObservation],
  gravities: [UnroundedValue],
  places: Places,
) -> List<SurveyStation> {
  proved require gravities.size == observations.size

  // A Map keeps its names in the order that they were added.
  var by_name = Map<Text, List<UnroundedValue>>()
  for at, observation in observations {
    by_name.get_or_insert(observation.station, []).push(gravities[at])
  }

  by_name.map((name, own) => combine_visits(name, own, places))
}

fn combine_visits(name: Str, gravities: [UnroundedValue], places: Places) -> SurveyStation {
  proved require gravities.size > 0

  var rising = copy gravities
  rising.sort_with((one, other) => one.is_below(other))
  visits = rising.size
  SurveyStation {
    name,
    visits,
    // With an odd number of visits, these two are the same one.
    gravity: round_halfway(rising[(visits - 1) / 2], rising[visits / 2], places),
    spread: change(reported(rising[0], places), reported(rising[visits - 1], places)),
  }
}

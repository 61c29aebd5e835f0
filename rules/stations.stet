// Rules about a survey's list of stations.

part of proved

pub proof fn observation_counts_at_one_station(
  calibration: Calibration,
  known: [KnownStation],
  observations: [SurveyObservation],
  places: Places,
  at: Size,
) {
  require can_reduce_survey(calibration, known, observations), at < observations.size

  spec survey = reduce_survey(calibration, known, observations, places)
  spec stations = survey.stations
  claim any station in stations { station.name == observations[at].station }
  claim every j in 0..stations.size {
    every i in 0..j { stations[i].name != stations[j].name }
  }

  claim every station in stations {
    station.visits > 0
      and station.visits == observations.count(observation => observation.station == station.name)
  }

  observation_is_listed(calibration, known, observations, places, survey, at)
}

proof fn observation_is_listed(
  calibration: Calibration,
  known: [KnownStation],
  observations: [SurveyObservation],
  places: Places,
  survey: Survey,
  at: Size,
) {
  require survey.has_stations(calibration, known, observations, places), at < observations.size

  claim any station in survey.stations { station.name == observations[at].station }
}

pub proof fn station_is_within_its_entries(
  calibration: Calibration,
  known: [KnownStation],
  observations: [SurveyObservation],
  places: Places,
  number: Size,
) {
  require can_reduce_survey(calibration, known, observations)

  spec survey = reduce_survey(calibration, known, observations, places)

  require number < survey.stations.size

  spec station = survey.stations[number]
  claim station.gravity.places == places
  claim any entry in survey.entries {
    entry.station == station.name and entry.value.units <= station.gravity.units
  }

  claim any entry in survey.entries {
    entry.station == station.name and entry.value.units >= station.gravity.units
  }

  station_has_end_entries(calibration, known, observations, places, survey, number)
}

// A station's spread is the difference of two of its entries, and its gravity is between them.
proof fn station_has_end_entries(
  calibration: Calibration,
  known: [KnownStation],
  observations: [SurveyObservation],
  places: Places,
  survey: Survey,
  number: Size,
) {
  require survey.entries.size == observations.size, number < survey.stations.size
  require every at, entry in survey.entries { entry.station == observations[at].station }
  require survey.has_stations(calibration, known, observations, places)

  spec station = survey.stations[number]
  claim station.gravity.places == places and station.spread.places == places
  claim any lowest in survey.entries {
    any highest in survey.entries {
      lowest.station == station.name
        and highest.station == station.name
        and lowest.value.units <= station.gravity.units <= highest.value.units
        and station.spread.units == highest.value.units - lowest.value.units
    }
  }
}

pub proof fn known_station_is_listed_at_its_gravity(
  calibration: Calibration,
  known: [KnownStation],
  observations: [SurveyObservation],
  places: Places,
  number: Size,
  listed: Size,
) {
  require can_reduce_survey(calibration, known, observations), listed < known.size

  spec survey = reduce_survey(calibration, known, observations, places)

  require number < survey.stations.size, survey.stations[number].name == known[listed].name

  spec station = survey.stations[number]
  spec exact = known[listed].gravity.units * 1_000_000_000
  claim station.gravity.places == places and is_rounded(station.gravity, exact, 1)
  claim station.spread.places == places and station.spread.units == 0

  known_station_has_one_gravity(calibration, known, observations, places, survey, number, listed)
}

proof fn known_station_has_one_gravity(
  calibration: Calibration,
  known: [KnownStation],
  observations: [SurveyObservation],
  places: Places,
  survey: Survey,
  number: Size,
  listed: Size,
) {
  require can_reduce_survey(calibration, known, observations), listed < known.size
  require survey.has_gravities(calibration, known, observations, places)
  require survey.has_stations(calibration, known, observations, places)
  require number < survey.stations.size, survey.stations[number].name == known[listed].name

  spec station = survey.stations[number]
  spec exact = known[listed].gravity.units * 1_000_000_000
  claim station.gravity.places == places and is_rounded(station.gravity, exact, 1)
  claim station.spread.places == places and station.spread.units == 0

  prove every entry in survey.entries {
    if entry.station == station.name {
      entry.value.places == places and is_rounded(entry.value, exact, 1)
    }
  }

  prove every one in survey.entries {
    every other in survey.entries {
      if one.station == station.name and other.station == station.name { one.value == other.value }
    }
  }

  station_has_end_entries(calibration, known, observations, places, survey, number)
}

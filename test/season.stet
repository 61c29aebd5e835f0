// Reduces a season of 200,000 observations against 20,000 known stations in a built program, with
// short stretches and with long ones, and at a few stations or at different ones. Checks each
// answer and how long it took.

import gravimeter {
  Calibration, Counter, Gravity, Interval, KnownStation, Survey, SurveyObservation,
}

const known_count = 20_000
const observation_count = 200_000
const time_limit = 3s

// The gravity where observation `at` is made. The known station with that gravity is named for it.
fn gravity_at(at: Int) -> Int { at * 7919 % known_count }

// The meter reads 500 mGal high at first, and gains 1 mGal each minute.
fn season(stretch_length: Int) -> List<SurveyObservation> {
  List.filled_by(observation_count, at => {
    is_control = at % stretch_length == 0 or at == observation_count - 1
    SurveyObservation {
      station: if is_control { "Benchmark {gravity_at(at)}" } else { "Station {at}" },
      time: Moment.epoch() + 1m * at,
      reading: Counter(gravity_at(at) + 500 + at),
    }
  })
}

// Between two visits to a benchmark, a few stations take turns. Each one's visits have the
// gravities 0, 1, 2 and so on, in a scrambled order. `visits` is how many each station gets.
fn revisits(station_count: Int, visits: Int) -> List<SurveyObservation> {
  last = station_count * visits + 1
  List.filled_by(last + 1, at => {
    is_control = at == 0 or at == last
    gravity = if is_control { 0 } else { (at - 1) / station_count * 7919 % visits }
    SurveyObservation {
      station: if is_control { "Benchmark 0" } else { "Station {(at - 1) % station_count}" },
      time: Moment.epoch() + 1m * at,
      reading: Counter(gravity + 500 + at),
    }
  })
}

fn timed_survey(
  calibration: Calibration,
  known: [KnownStation],
  observations: [SurveyObservation],
) -> Survey {
  started = Clock.monotonic()
  survey = gravimeter.reduce_survey(calibration, known, observations, 3)
  took = Clock.monotonic() - started
  Console.print("{survey.stretches.size} stretches and {survey.stations.size} stations took {took}")

  if took > time_limit { panic("the season took too long") }
  survey
}

fn check_season(calibration: Calibration, known: [KnownStation], stretch_length: Int) {
  observations = season(stretch_length)
  survey = timed_survey(calibration, known, observations)
  check_stretches(survey, stretch_length)
  check_entries(survey)
  check_stations(survey, observations)
}

fn check_stretches(survey: Survey, stretch_length: Int) {
  if survey.stretches.size != (observation_count - 1).ceil_div(stretch_length) {
    panic("the number of stretches is wrong")
  }

  if survey.misclosure.units != (observation_count - 1) * 1000 { panic("the misclosure is wrong") }
}

fn check_entries(survey: Survey) {
  for at in 0..observation_count {
    if survey.entries[at].value.units != gravity_at(at) * 1000 { panic("a gravity is wrong") }
  }
}

fn check_stations(survey: Survey, observations: [SurveyObservation]) {
  var expected = Map<Text, (Int, Int)>()
  for at, observation in observations {
    expected.get_or_insert(observation.station, (0, gravity_at(at))).0 += 1
  }

  if survey.stations.size != expected.size { panic("the number of stations is wrong") }
  for at, entry in expected.entry_list() {
    (visits, gravity) = entry.value
    station = survey.stations[at]
    if station.name != entry.key or station.visits != visits { panic("a station is wrong") }
    if station.gravity.units != gravity * 1000 or station.spread.units != 0 {
      panic("a station's gravity or spread is wrong")
    }
  }
}

fn check_medians(calibration: Calibration, known: [KnownStation], station_count: Int) {
  visits = observation_count / station_count
  survey = timed_survey(calibration, known, revisits(station_count, visits))
  if survey.stations.size != station_count + 1 { panic("the number of stations is wrong") }
  for at, station in survey.stations[1..] {
    if station.name != "Station {at}" or station.visits != visits { panic("a station is wrong") }
    if station.gravity.units != (visits - 1) * 500 { panic("a median is wrong") }
    if station.spread.units != (visits - 1) * 1000 { panic("a spread is wrong") }
  }
}

// Every name before the misspelled one is different, and has to be looked up.
fn check_late_misspelling(calibration: Calibration, known: [KnownStation]) {
  var observations = season(observation_count)
  at = observation_count - 2
  observations[at].station = "benchmark 19999 "
  started = Clock.monotonic()
  _ = gravimeter.reduce_survey(calibration, known, observations, 3) catch e {
    if Clock.monotonic() - started > time_limit { panic("the refusal took too long") }
    if e != :resembles_known(at, "benchmark 19999 ", "Benchmark 19999") {
      panic("the refusal is wrong")
    }

    return
  }

  panic("the misspelling was accepted")
}

fn main() {
  calibration = Calibration.new([Interval { start: 0, base: 0, factor: 1 }], 1_000_000)
  known =
    List.filled_by(known_count, at => KnownStation { name: "Benchmark {at}", gravity: Gravity(at) })

  for length in [1, 2, 1000, observation_count] { check_season(calibration, known, length) }
  for station_count in [1, 4, 1000] { check_medians(calibration, known, station_count) }
  check_late_misspelling(calibration, known)
}

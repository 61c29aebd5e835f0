// Reduces a season of 200,000 observations against 20,000 known stations in a built program, with
// short stretches and with long ones, and checks each answer and how long it took.

import gravimeter { Calibration, Counter, Gravity, Interval, KnownStation, SurveyObservation }

const known_count = 20_000
const observation_count = 200_000
const time_limit = 3s

// The gravity where observation `at` is made. The known station with that gravity is named for it.
fn gravity_at(at: Int) -> Int { at * 7919 % known_count }

// The meter reads 500 mGal high at first, and gains 1 mGal each minute.
fn season(stretch_length: Int) -> List<SurveyObservation> {
  List.filled_by(observation_count, at => {
    is_control = at % stretch_length == 0 or at == observation_count - 1
    SurveyObservation {
      station: if is_control { "Benchmark {gravity_at(at)}" } else { "Station {at}" },
      time: Moment.epoch() + 1m * at,
      reading: Counter(gravity_at(at) + 500 + at),
    }
  })
}

fn main() {
  calibration = Calibration.new([Interval { start: 0, base: 0, factor: 1 }], 1_000_000)
  known =
    List.filled_by(known_count, at => KnownStation { name: "Benchmark {at}", gravity: Gravity(at) })

  for stretch_length in [1, 2, 1000, observation_count] {
    observations = season(stretch_length)
    started = Clock.monotonic()
    survey = gravimeter.reduce_survey(calibration, known, observations, 3)
    took = Clock.monotonic() - started
    Console.print("{survey.stretches.size} stretches took {took}")

    if took > time_limit { panic("the season took too long") }
    if survey.stretches.size != (observation_count - 1).ceil_div(stretch_length) {
      panic("the number of stretches is wrong")
    }

    if survey.misclosure.units != (observation_count - 1) * 1000 {
      panic("the misclosure is wrong")
    }

    for at in 0..observation_count {
      if survey.entries[at].value.units != gravity_at(at) * 1000 { panic("a gravity is wrong") }
    }
  }
}

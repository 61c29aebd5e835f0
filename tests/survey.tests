// Surveys that are tied to known stations.

import gravimeter { Calibration, Gravity, KnownStation, Survey, SurveyObservation, reduce_survey }
import ./helpers { printed_table, seen, top_reading, unit_meter, widest_meter }

fn network() -> List<KnownStation> {
  [
    KnownStation { name: "A", gravity: 100 },
    KnownStation { name: "B", gravity: 150 },
    KnownStation { name: "C", gravity: -7 },
  ]
}

fn gravities(survey: Survey) -> List<Text> { survey.entries.map(entry => "{entry.value}") }
fn differences(survey: Survey) -> List<Text> { survey.entries.map(entry => "{entry.difference}") }

fn stretches(survey: Survey) -> List<Text> {
  survey.stretches.map(stretch => "{stretch.from} to {stretch.to}: {stretch.misclosure}")
}

fn stations(survey: Survey) -> List<Text> {
  survey.stations.map(one => "{one.name}, {one.visits}, {one.gravity}, {one.spread}")
}

fn refusal(known: [KnownStation], observations: [SurveyObservation]) -> Text {
  _ = reduce_survey(unit_meter(), known, observations, 3) catch e { return "{e}" }
  "accepted"
}

test "a day with corrections and a midday visit to the base gives gravities" {
  calibration = Calibration.from_printed(printed_table(), 2300, 0.005)
  known = [KnownStation { name: "Base", gravity: 979_812.345 }]
  observations = [
    seen("Base", 8h, 2090, 0.02),
    seen("Ridge", 9h, 2210.5, 0.045),
    seen("Base", 10h, 2090.03, 0.06),
    seen("Quarry", 11h, 2051.306, 0.031),
    seen("Base", 13h, 2090.05, -0.012),
  ]
  survey = reduce_survey(calibration, known, observations, 3)
  expect survey.entries.map(entry => entry.station) == ["Base", "Ridge", "Base", "Quarry", "Base"]
  expect gravities(survey) == ["979812.345", "979935.644", "979812.345", "979772.701", "979812.345"]
  expect differences(survey) == ["0.000", "123.299", "-123.299", "-39.644", "39.644"]
  expect stretches(survey) == ["0 to 2: 0.070", "2 to 4: -0.051"]
  expect "{survey.misclosure}" == "0.019"
  expect stations(survey)
    == ["Base, 3, 979812.345, 0.000", "Ridge, 1, 979935.644, 0.000", "Quarry, 1, 979772.701, 0.000"]

  afternoon = reduce_survey(calibration, known, observations[2..], 3)
  expect gravities(afternoon) == ["979812.345", "979772.701", "979812.345"]
  expect stretches(afternoon) == ["0 to 2: -0.051"]
  expect "{afternoon.misclosure}" == "-0.051"
}

test "a survey may end at another known station" {
  observations = [seen("A", 8h, 10), seen("X", 9h, 30), seen("Y", 10h, 45), seen("B", 11h, 60.1)]
  survey = reduce_survey(unit_meter(), network(), observations, 3)
  expect gravities(survey) == ["100.000", "119.967", "134.933", "150.000"]
  expect differences(survey) == ["0.000", "19.967", "14.966", "15.067"]
  expect stretches(survey) == ["0 to 3: 0.100"]
  expect "{survey.misclosure}" == "0.100"
  expect gravities(reduce_survey(unit_meter(), network(), observations, 18))[1]
    == "119.966666666666666667"
}

test "a gravity is rounded once, half to even, after its correction" {
  observations = [
    seen("A", 8h, 10),
    seen("X", 8h + 10m, 15.0005),
    seen("Y", 8h + 20m, 15.0015),
    seen("Z", 8h + 30m, 15.0004, 0.0004),
    seen("A", 9h, 10),
  ]
  survey = reduce_survey(unit_meter(), network(), observations, 3)
  expect gravities(survey) == ["100.000", "105.000", "105.002", "105.001", "100.000"]
  expect "{survey.misclosure}" == "0.000"
}

test "a known gravity with more places is rounded, and so is each offset" {
  observations = [seen("A", 8h, 10.0029), seen("A", 9h, 10.0033), seen("A", 10h, 10.0037)]
  known = [KnownStation { name: "A", gravity: 100.0025 }]
  survey = reduce_survey(unit_meter(), known, observations, 3)
  expect gravities(survey) == ["100.002", "100.002", "100.002"]
  expect stations(survey) == ["A, 3, 100.002, 0.000"]
  expect stretches(survey) == ["0 to 1: 0.001", "1 to 2: 0.000"]
  expect "{survey.misclosure}" == "0.001"
}

test "two control visits may share a time, unless an observation is between them" {
  var observations = [
    seen("A", 8h, 10),
    seen("A", 8h, 10.004),
    seen("X", 8h, 20),
    seen("X", 9h, 20.003),
    seen("A", 10h, 10.008),
  ]
  survey = reduce_survey(unit_meter(), network(), observations, 3)
  expect gravities(survey) == ["100.000", "100.000", "109.996", "109.997", "100.000"]
  expect stretches(survey) == ["0 to 1: 0.004", "1 to 4: 0.004"]
  expect "{survey.misclosure}" == "0.008"

  observations.swap(1, 2)
  expect reduce_survey(unit_meter(), network(), observations, 3) fails :no_time_elapsed(
    0,
    "A",
    2,
    "A",
  )
}

test "a stretch has no longest time" {
  (end, gravity) = each((10h, "120.000"), (24h + 10h, "120.092"))
  observations = [seen("A", 8h, 10), seen("X", 9h, 30.1), seen("A", end, 10.2)]
  survey = reduce_survey(unit_meter(), network()[..1], observations, 3)
  expect gravities(survey)[1] == gravity
  expect "{survey.misclosure}" == "0.200"
}

test "a known station that's never visited or resembled changes nothing" (gravity: Gravity) {
  observations = [seen("A", 8h, 10), seen("X", 9h, 30), seen("B", 11h, 60.1)]
  var known = network()
  known.insert(each(0..=3), KnownStation { name: "Z", gravity })
  expect reduce_survey(unit_meter(), known, observations, 3)
    == reduce_survey(unit_meter(), network()[..2], observations, 3)
}

test "a jolt to the meter shows in the misclosure of its own stretch" {
  observations = [seen("A", 8h, 10), seen("A", 9h, 10), seen("A", 10h, 10.3), seen("A", 11h, 10.3)]
  expect stretches(reduce_survey(unit_meter(), network(), observations, 1))
    == ["0 to 1: 0.0", "1 to 2: 0.3", "2 to 3: 0.0"]
}

test "a mistyped gravity shows in each stretch that joins its station to another" {
  var known = network()
  known[1].gravity = 105
  observations = [seen("A", 8h, 10), seen("B", 9h, 60), seen("B", 10h, 60), seen("A", 11h, 10)]
  survey = reduce_survey(unit_meter(), known, observations, 0)
  expect stretches(survey) == ["0 to 1: 45", "1 to 2: 0", "2 to 3: -45"]
  expect survey.misclosure.units == 0
}

test "the largest numbers are reduced exactly" {
  known = [
    KnownStation { name: "A", gravity: 999_999_999.999999999 },
    KnownStation { name: "B", gravity: -999_999_999.999999999 },
  ]
  observations = [
    seen("A", 8h, 0, -999_999_999.999999999),
    seen("X", 9h, 0),
    seen("B", 11h, top_reading, 999_999_999.999999999),
  ]
  survey = reduce_survey(widest_meter(base: 0), known, observations, 18)
  expect gravities(survey) == [
    "999999999.999999999000000000",
    "-333333332666666666.000000000666666667",
    "-999999999.999999999000000000",
  ]
  expect "{survey.misclosure}" == "1000000003999999997.999999996000000001"
}

test "a misread dial shows in a station's spread, and doesn't spoil its gravity" {
  observations = [
    seen("A", 8h, 10),
    seen("X", 8h + 30m, 30.004),
    seen("X", 9h + 30m, 31.002),
    seen("A", 10h, 10),
    seen("X", 10h + 30m, 30.001),
    seen("A", 11h, 10),
  ]
  survey = reduce_survey(unit_meter(), network(), observations, 3)
  expect gravities(survey) == ["100.000", "120.004", "121.002", "100.000", "120.001", "100.000"]
  expect stations(survey) == ["A, 3, 100.000, 0.000", "X, 3, 120.004, 1.001"]
}

test "a repeated line is two visits" {
  var observations: List<SurveyObservation> = [
    seen("A", 8h, 10),
    seen("X", 9h, 30),
    seen("X", 10h, 31),
    seen("X", 11h, 30),
    seen("A", 12h, 10),
  ]
  expect stations(reduce_survey(unit_meter(), network()[..1], observations, 3))[1]
    == "X, 3, 120.000, 1.000"

  observations.insert(2, seen("X", 10h, 31))
  expect stations(reduce_survey(unit_meter(), network()[..1], observations, 3))[1]
    == "X, 4, 120.500, 1.000"
}

test "a misread control visit shows only in the stretches" {
  observations = [
    seen("A", 8h, 10),
    seen("X", 9h, 30),
    seen("A", 10h, 11),
    seen("X", 11h, 30),
    seen("X", 11h, 30),
    seen("A", 12h, 10),
  ]
  survey = reduce_survey(unit_meter(), network()[..1], observations, 3)
  expect stations(survey) == ["A, 3, 100.000, 0.000", "X, 3, 119.500, 0.000"]
  expect stretches(survey) == ["0 to 2: 1.000", "2 to 5: -1.000"]
  expect "{survey.misclosure}" == "0.000"
}

test "a station with two visits is halfway between them, whatever their stretches' drift" {
  observations = [
    seen("A", 8h, 10),
    seen("X", 9h, 30.01),
    seen("A", 10h, 10.02),
    seen("X", 11h, 30.036),
    seen("B", 14h, 60.06),
  ]
  survey = reduce_survey(unit_meter(), network(), observations, 3)
  expect gravities(survey) == ["100.000", "120.000", "100.000", "120.006", "150.000"]
  expect stations(survey)
    == ["A, 2, 100.000, 0.000", "X, 2, 120.003, 0.006", "B, 1, 150.000, 0.000"]
}

test "a station's tie goes to even, on both sides of zero" {
  observations = [
    seen("C", 8h, 10),
    seen("Y", 8h + 10m, 20),
    seen("X", 8h + 20m, 8.999),
    seen("Y", 8h + 30m, 20.001),
    seen("X", 8h + 40m, 8.998),
    seen("C", 9h, 10),
  ]
  expect stations(reduce_survey(unit_meter(), network(), observations, 3))
    == ["C, 2, -7.000, 0.000", "Y, 2, 3.000, 0.001", "X, 2, -8.002, 0.001"]
}

test "stations are listed by their exact names, in the order of first visits" {
  observations = [
    seen("B", 8h, 60),
    seen("x", 8h + 10m, 20),
    seen("X", 8h + 20m, 30.009),
    seen("X", 8h + 20m, 30),
    seen("X", 8h + 30m, 30.5),
    seen("X", 8h + 40m, 30.003),
    seen("A", 9h, 10),
  ]
  expect stations(reduce_survey(unit_meter(), network(), observations, 3)) == [
    "B, 1, 150.000, 0.000",
    "x, 1, 110.000, 0.000",
    "X, 4, 120.006, 0.500",
    "A, 1, 100.000, 0.000",
  ]
}

test "a station with the largest numbers is listed exactly" {
  known = [KnownStation { name: "A", gravity: 999_999_999.999999999 }]
  observations = [
    seen("A", 8h, 0, -999_999_999.999999999),
    seen("X", 9h, top_reading, 999_999_999.999999999),
    seen("X", 10h, 0, -999_999_999.999999999),
    seen("A", 11h, 0, -999_999_999.999999999),
  ]
  survey = reduce_survey(widest_meter(base: 0), known, observations, 18)
  expect stations(survey) == [
    "A, 2, 999999999.999999999000000000, 0.000000000000000000",
    "X, 2, 500000001999999998.999999998000000000, 1000000001999999997.999999998000000001",
  ]
}

// Halfway between the entries is 120.0015, which would round to 120.002.
test "a station's gravity is rounded once, from its visits' exact gravities" {
  observations = [
    seen("A", 8h, 10),
    seen("X", 9h, 30.0006),
    seen("X", 10h, 30.0016),
    seen("A", 11h, 10),
  ]
  survey = reduce_survey(unit_meter(), network(), observations, 3)
  expect gravities(survey)[1..3] == ["120.001", "120.002"]
  expect stations(survey)[1] == "X, 2, 120.001, 0.001"
}

// The first two visits have the same entry, and the first is the higher.
test "the middle two visits are chosen by their exact gravities" {
  observations = [
    seen("A", 8h, 10),
    seen("X", 9h, 30.0014),
    seen("X", 9h, 30.0006),
    seen("X", 9h, 30.0018),
    seen("X", 9h, 30.0024),
    seen("A", 11h, 10),
  ]
  expect stations(reduce_survey(unit_meter(), network(), observations, 3))[1]
    == "X, 4, 120.002, 0.001"
}

test "a survey is refused for the first of its faults" {
  var observations = [seen("X", 9h, 2000), seen("a", 8h, 10)]
  expect refusal(network() + [KnownStation { name: "C", gravity: -7 }], observations)
    == "the known station C is listed twice"

  expect refusal(network(), observations)
    == "observation 1, at X, isn't at a known station, and a survey has to start and end at one"

  observations[0].station = "A"
  expect refusal(network(), observations)
    == "observation 2, at a, isn't at a known station, and a survey has to start and end at one"

  observations[1].station = "B"
  expect refusal(network(), observations)
    == "observation 2, at B, is earlier than the one before it"

  observations[1].time = Moment.epoch() + 10h
  expect refusal(network(), observations)
    == "observation 1, at A: reading 2000 is outside the table, which covers 0 to 1000"
}

test "the station whose second listing comes first is named, even with no observations" {
  known = ["A", "B", "B", "A"].map(name => KnownStation { name, gravity: 100 })
  expect reduce_survey(unit_meter(), known, [], 3) fails :listed_twice("B")
}

test "a survey needs two observations, wherever they are" {
  expect refusal([], []) == "a survey needs at least two observations"
  expect refusal(network(), [seen(each("A", "X"), 8h, 10)])
    == "a survey needs at least two observations"
}

test "the first stretch that takes no time is named, once every reading is in the table" {
  var observations = [
    seen("A", 8h, 10),
    seen("B", 9h, 60),
    seen("X", 9h, 20),
    seen("C", 9h, 5),
    seen("Y", 9h, 20),
    seen("A", 9h, 10),
  ]
  expect refusal(network(), observations)
    == "the stretch from observation 2, at B, to observation 4, at C, takes no time, "
      + "but has an observation between them"

  observations[5].reading = 1000.5
  expect reduce_survey(unit_meter(), network(), observations, 3) fails :outside_table(5, "A", _)
}

test "a misspelled known station is refused, and doesn't lose a control visit" {
  var observations = [
    seen("A", 8h, 10),
    seen("X", 9h, 30.2),
    seen("A", 10h, 10.4),
    seen("A", 12h, 10),
  ]
  survey = reduce_survey(unit_meter(), network()[..1], observations, 3)
  expect gravities(survey)[1] == "120.000"
  expect stretches(survey) == ["0 to 2: 0.400", "2 to 3: -0.400"]

  typed = each("a", "A ", " a")
  observations[2].station = typed
  expect refusal(network()[..1], observations)
    == "observation 3, at \"{typed}\", isn't at a known station, but resembles the known \"A\""
}

test "the first misspelled observation is named, whether or not its station is visited" {
  observations = [seen("A", 8h, 10), seen("b", 9h, 60), seen("a", 10h, 10), seen("A", 11h, 10)]
  expect reduce_survey(unit_meter(), network()[..2], observations, 3) fails :resembles_known(
    1,
    "b",
    "B",
  )
}

test "known stations may resemble each other, and a misspelling names the first listed" {
  known = [KnownStation { name: "Base", gravity: 100 }, KnownStation { name: "base", gravity: 150 }]
  var observations = [seen("Base", 8h, 10), seen("base", 9h, 60.02), seen("Base", 10h, 10)]
  survey = reduce_survey(unit_meter(), known, observations, 3)
  expect gravities(survey) == ["100.000", "150.000", "100.000"]
  expect stretches(survey) == ["0 to 1: 0.020", "1 to 2: -0.020"]

  observations[1].station = "base "
  expect reduce_survey(unit_meter(), known, observations, 3) fails :resembles_known(
    1,
    "base ",
    "Base",
  )
}

test "inner spaces and the case of other letters make a different station" {
  known = [KnownStation { name: "B 1", gravity: 100 }, KnownStation { name: "Ås", gravity: 150 }]
  observations = [
    seen("B 1", 8h, 10),
    seen("x", 8h + 10m, 20),
    seen("X", 8h + 20m, 30),
    seen("B1", 8h + 30m, 40),
    seen("ås", 8h + 40m, 50),
    seen("B 1", 9h, 10),
  ]
  expect stations(reduce_survey(unit_meter(), known, observations, 3)) == [
    "B 1, 2, 100.000, 0.000",
    "x, 1, 110.000, 0.000",
    "X, 1, 120.000, 0.000",
    "B1, 1, 130.000, 0.000",
    "ås, 1, 140.000, 0.000",
  ]
}

test "just five characters are ignored at the ends of a name" {
  code = each(0..=255)
  stray = "{Char(u8(code))}"
  typed = each("{stray}A", "A{stray}{stray}")
  observations = [seen("A", 8h, 10), seen(typed, 9h, 10), seen("A", 10h, 10)]
  expect (refusal(network(), observations) != "accepted") == [9, 10, 12, 13, 32].has(code)
}

test "a misspelling is the last reason to refuse a survey" {
  known = network()[..1]
  expect reduce_survey(
    unit_meter(),
    known,
    [seen("a", 8h, 10), seen("A", 9h, 10)],
    3,
  ) fails :end_not_known(0, "a")

  start = [seen("A", 8h, 10), seen("a", 9h, 10)]
  outside = start[..] + [seen("X", 10h, 2000), seen("A", 11h, 10)]
  expect reduce_survey(unit_meter(), known, outside, 3) fails :outside_table(2, "X", _)

  timeless = start[..] + [seen("A", 11h, 10), seen("X", 11h, 20), seen("A", 11h, 10)]
  expect reduce_survey(unit_meter(), known, timeless, 3) fails :no_time_elapsed(2, "A", 4, "A")
}

// Loops that end at the station where they began.

import gravimeter { Calibration, Ledger, LoopError, Observation, OutsideTable, reduce_loop }
import ./helpers { as_loop, row, seen, unit_meter }

fn meter() -> Calibration {
  Calibration.new([row(2000, 2046.9, 1.02345), row(2100, 2149.245, 1.02331)], 2200)
}

fn values(ledger: Ledger) -> List<Text> { ledger.entries.map(entry => "{entry.value}") }
fn differences(ledger: Ledger) -> List<Text> { ledger.entries.map(entry => "{entry.difference}") }

fn refusal(observations: [Observation]) -> Text {
  _ = reduce_loop(meter(), observations, :uncorrected, 3) catch e { return "{e}" }
  "accepted"
}

test "a loop gives each station's value, and its misclosure" {
  observations = as_loop([seen("A", 0m, 2090), seen("B", 30m, 2110), seen("A", 1h, 2090.02)])
  ledger = reduce_loop(meter(), observations, :uncorrected, 3)
  expect ledger.entries.map(entry => entry.station) == ["A", "B", "A"]
  expect values(ledger) == ["2139.010", "2159.478", "2139.031"]
  expect differences(ledger) == ["0.000", "20.468", "-20.447"]
  expect "{ledger.misclosure}" == "0.021"
}

test "a loop closes even where differences that were each rounded wouldn't" {
  // Rounded one by one, the steps of 0.4, 0.4 and -0.8 would add up to -1.
  observations =
    as_loop([seen("A", 0m, 0), seen("B", 1m, 0.4), seen("C", 2m, 0.8), seen("A", 3m, 0)])
  ledger = reduce_loop(unit_meter(), observations, :uncorrected, 0)
  expect differences(ledger) == ["0", "0", "1", "-1"]
  expect ledger.misclosure.units == 0
}

test "observations may share a time" {
  expect refusal(as_loop([seen("A", 0m, 2090), seen("A", 0m, 2091)])) == "accepted"
}

test "observations that aren't a loop are refused" {
  expect refusal([]) == "a loop needs at least two observations"
  expect refusal(as_loop([seen("A", 0m, 2090)])) == "a loop needs at least two observations"
  expect refusal(as_loop([seen("A", 0m, 2090), seen("B", 1m, 2090)]))
    == "the loop starts at A, but ends at B"
  expect refusal(as_loop([seen("A", 0m, 2090), seen("B", 2m, 2090), seen("A", 1m, 2090)]))
    == "observation 3, at A, is earlier than the one before it"
}

test "a reading outside the table is named by its observation" {
  expect refusal(as_loop([seen("A", 0m, 2090), seen("B", 1m, 209), seen("A", 2m, 2090)]))
    == "observation 2, at B: reading 209 is outside the table, which covers 2000 to 2200"
}

test "the first observation that's out of order is named, with its own station" {
  observations = as_loop([
    seen("A", 0m, 2090),
    seen("B", 5m, 2090),
    seen("C", 4m, 2090),
    seen("D", 3m, 2090),
    seen("A", 9m, 2090),
  ])
  expect reduce_loop(meter(), observations, :uncorrected, 3) fails :time_runs_back(2, "C")
  expect refusal(observations) == "observation 3, at C, is earlier than the one before it"
}

test "the first reading outside the table is named, even if it's above the end" {
  observations = as_loop([seen("A", 0m, 2090), seen("B", 1m, 2200.5), seen("A", 2m, 209)])
  expect refusal(observations)
    == "observation 2, at B: reading 2200.5 is outside the table, which covers 2000 to 2200"
}

test "station names are compared exactly" {
  expect refusal(as_loop([seen("Base", 0m, 2090), seen("base", 1m, 2090)]))
    == "the loop starts at Base, but ends at base"
}

test "a loop doesn't look for names that resemble each other" {
  observations = as_loop([seen("A", 8h, 10), seen("a", 9h, 30), seen("A", 10h, 10)])
  expect values(reduce_loop(unit_meter(), observations, :uncorrected, 3))
    == ["10.000", "30.000", "10.000"]
}

test "a known drift is subtracted, counting from the first observation" {
  observations = as_loop([seen("A", 8h, 10), seen("B", 510m, 20), seen("A", 10h, 10.05)])
  ledger = reduce_loop(unit_meter(), observations, :per_hour(0.02), 3)
  expect values(ledger) == ["10.000", "19.990", "10.010"]
  expect "{ledger.misclosure}" == "0.010"
  expect "{ledger.raw_misclosure}" == "0.050"

  falling = reduce_loop(unit_meter(), observations, :per_hour(-0.02), 3)
  expect values(falling) == ["10.000", "20.010", "10.090"]
}

test "neither a value nor its drift is rounded before the subtraction" {
  // 1.4 - 0.6 rounds to 1, and 1.6 - 1.2 to 0. Rounding the parts first would give 0 and 1.
  observations = as_loop([seen("A", 0m, 0), seen("B", 1h, 1.4), seen("A", 2h, 1.6)])
  expect values(reduce_loop(unit_meter(), observations, :per_hour(0.6), 0)) == ["0", "1", "0"]
}

test "a drift smaller than the eighteenth place still breaks a tie" {
  observations = as_loop([seen("A", 0m, 1.5), seen("A", 1us, 1.5)])
  expect values(reduce_loop(unit_meter(), observations, :per_hour(0.000000001), 0)) == ["2", "1"]
}

test "a drift from the closure is shared out by time" {
  observations = as_loop([seen("A", 0h, 10), seen("B", 1h, 20), seen("A", 3h, 10.1)])
  ledger = reduce_loop(unit_meter(), observations, :from_closure, 18)
  expect values(ledger)
    == ["10.000000000000000000", "19.966666666666666667", "10.000000000000000000"]
  expect ledger.misclosure.units == 0
  expect "{ledger.raw_misclosure}" == "0.100000000000000000"
}

test "a loop's closure ignores a visit along the way" {
  observations =
    as_loop([seen("A", 8h, 10), seen("X", 9h, 30.2), seen("A", 10h, 10.4), seen("A", 12h, 10.08)])
  ledger = reduce_loop(unit_meter(), observations, :from_closure, 3)
  expect values(ledger) == ["10.000", "30.180", "10.360", "10.000"]
  expect "{ledger.misclosure} {ledger.raw_misclosure}" == "0.000 0.080"
}

test "a loop that takes no time is accepted with a known rate" {
  observations = as_loop([seen("A", 8h, 10), seen("X", 8h, 30), seen("A", 8h, 10.1)])
  ledger = reduce_loop(unit_meter(), observations, :per_hour(0.5), 3)
  expect values(ledger) == ["10.000", "30.000", "10.100"]
  expect "{ledger.misclosure} {ledger.raw_misclosure}" == "0.100 0.100"
}

test "a loop that takes no time gives no drift from its closure" {
  observations = as_loop([seen("A", 1h, 10), seen("A", 1h, 10.1)])
  expect reduce_loop(unit_meter(), observations, :from_closure, 3) fails :no_time_elapsed
}

test "each error of a loop has its own text" {
  cause = OutsideTable { reading: 0.5, first: 1.25, last: 70 }
  errors: List<LoopError> = [
    :too_short,
    :not_closed("Base", "Ridge"),
    :time_runs_back(4, "Quarry"),
    :outside_table(0, "Bridge", cause),
    :no_time_elapsed,
  ]
  expect errors.map(error => "{error}") == [
    "a loop needs at least two observations",
    "the loop starts at Base, but ends at Ridge",
    "observation 5, at Quarry, is earlier than the one before it",
    "observation 1, at Bridge: reading 0.5 is outside the table, which covers 1.25 to 70",
    "the loop starts and ends at the same time, so its closure gives no drift",
  ]
}

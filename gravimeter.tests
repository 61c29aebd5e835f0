fn meter() -> Calibration {
  Calibration.new(
    [
      Interval { start: 2000, base: 2046.9, factor: 1.02345 },
      Interval { start: 2100, base: 2149.245, factor: 1.02331 },
    ],
    2200,
  )
}

// One milligal to each counter unit, so that a test's values can be read off its readings.
fn unit_meter() -> Calibration {
  Calibration.new([Interval { start: 0, base: 0, factor: 1 }], 1000)
}

fn seen(station: Str, after: Duration, reading: Counter) -> Observation {
  Observation { station, time: Moment.epoch() + after, reading }
}

fn Ledger.values(self) -> List<Text> { @entries.map(entry => "{entry.value}") }
fn Ledger.differences(self) -> List<Text> { @entries.map(entry => "{entry.difference}") }

fn refusal(observations: [Observation]) -> Text {
  _ = reduce_loop(meter(), observations, :uncorrected, 3) catch e { return "{e}" }
  "accepted"
}

test "a loop gives each station's value, and its misclosure" {
  observations = [seen("A", 0m, 2090), seen("B", 30m, 2110), seen("A", 1h, 2090.02)]
  ledger = reduce_loop(meter(), observations, :uncorrected, 3)
  expect ledger.entries.map(entry => entry.station) == ["A", "B", "A"]
  expect ledger.values() == ["2139.010", "2159.478", "2139.031"]
  expect ledger.differences() == ["0.000", "20.468", "-20.447"]
  expect "{ledger.misclosure}" == "0.021"
}

test "a loop closes even where differences that were each rounded wouldn't" {
  // Rounded one by one, the steps of 0.4, 0.4 and -0.8 would add up to -1.
  observations = [seen("A", 0m, 0), seen("B", 1m, 0.4), seen("C", 2m, 0.8), seen("A", 3m, 0)]
  ledger = reduce_loop(unit_meter(), observations, :uncorrected, 0)
  expect ledger.differences() == ["0", "0", "1", "-1"]
  expect ledger.misclosure.units == 0
}

test "observations may share a time" {
  expect refusal([seen("A", 0m, 2090), seen("A", 0m, 2091)]) == "accepted"
}

test "observations that aren't a loop are refused" {
  expect refusal([]) == "a loop needs at least two observations"
  expect refusal([seen("A", 0m, 2090)]) == "a loop needs at least two observations"
  expect refusal([seen("A", 0m, 2090), seen("B", 1m, 2090)])
    == "the loop starts at A, but ends at B"
  expect refusal([seen("A", 0m, 2090), seen("B", 2m, 2090), seen("A", 1m, 2090)])
    == "observation 3, at A, is earlier than the one before it"
}

test "a reading outside the table is named by its observation" {
  expect refusal([seen("A", 0m, 2090), seen("B", 1m, 209), seen("A", 2m, 2090)])
    == "observation 2, at B: reading 209 is outside the table, which covers 2000 to 2200"
}

test "the first observation that's out of order is named, with its own station" {
  observations = [
    seen("A", 0m, 2090),
    seen("B", 5m, 2090),
    seen("C", 4m, 2090),
    seen("D", 3m, 2090),
    seen("A", 9m, 2090),
  ]
  expect reduce_loop(meter(), observations, :uncorrected, 3) fails :time_runs_back(2, "C")
  expect refusal(observations) == "observation 3, at C, is earlier than the one before it"
}

test "the first reading outside the table is named, even if it's above the end" {
  observations = [seen("A", 0m, 2090), seen("B", 1m, 2200.5), seen("A", 2m, 209)]
  expect refusal(observations)
    == "observation 2, at B: reading 2200.5 is outside the table, which covers 2000 to 2200"
}

test "station names are compared exactly" {
  expect refusal([seen("Base", 0m, 2090), seen("base", 1m, 2090)])
    == "the loop starts at Base, but ends at base"
}

test "a loop doesn't look for names that resemble each other" {
  observations = [seen("A", 8h, 10), seen("a", 9h, 30), seen("A", 10h, 10)]
  expect reduce_loop(unit_meter(), observations, :uncorrected, 3).values()
    == ["10.000", "30.000", "10.000"]
}

test "a known drift is subtracted, counting from the first observation" {
  observations = [seen("A", 8h, 10), seen("B", 510m, 20), seen("A", 10h, 10.05)]
  ledger = reduce_loop(unit_meter(), observations, :per_hour(0.02), 3)
  expect ledger.values() == ["10.000", "19.990", "10.010"]
  expect "{ledger.misclosure}" == "0.010"
  expect "{ledger.raw_misclosure}" == "0.050"

  falling = reduce_loop(unit_meter(), observations, :per_hour(-0.02), 3)
  expect falling.values() == ["10.000", "20.010", "10.090"]
}

test "neither a value nor its drift is rounded before the subtraction" {
  // 1.4 - 0.6 rounds to 1, and 1.6 - 1.2 to 0. Rounding the parts first would give 0 and 1.
  observations = [seen("A", 0m, 0), seen("B", 1h, 1.4), seen("A", 2h, 1.6)]
  expect reduce_loop(unit_meter(), observations, :per_hour(0.6), 0).values() == ["0", "1", "0"]
}

test "a drift smaller than the eighteenth place still breaks a tie" {
  observations = [seen("A", 0m, 1.5), seen("A", 1us, 1.5)]
  expect reduce_loop(unit_meter(), observations, :per_hour(0.000000001), 0).values() == ["2", "1"]
}

test "a drift from the closure is shared out by time" {
  observations = [seen("A", 0h, 10), seen("B", 1h, 20), seen("A", 3h, 10.1)]
  ledger = reduce_loop(unit_meter(), observations, :from_closure, 18)
  expect ledger.values()
    == ["10.000000000000000000", "19.966666666666666667", "10.000000000000000000"]
  expect ledger.misclosure.units == 0
  expect "{ledger.raw_misclosure}" == "0.100000000000000000"
}

test "a loop's closure ignores a visit along the way" {
  observations = [
    seen("A", 8h, 10),
    seen("X", 9h, 30.2),
    seen("A", 10h, 10.4),
    seen("A", 12h, 10.08),
  ]
  ledger = reduce_loop(unit_meter(), observations, :from_closure, 3)
  expect ledger.values() == ["10.000", "30.180", "10.360", "10.000"]
  expect "{ledger.misclosure} {ledger.raw_misclosure}" == "0.000 0.080"
}

test "a loop that takes no time is accepted with a known rate" {
  observations = [seen("A", 8h, 10), seen("X", 8h, 30), seen("A", 8h, 10.1)]
  ledger = reduce_loop(unit_meter(), observations, :per_hour(0.5), 3)
  expect ledger.values() == ["10.000", "30.000", "10.100"]
  expect "{ledger.misclosure} {ledger.raw_misclosure}" == "0.100 0.100"
}

test "a loop that takes no time gives no drift from its closure" {
  observations = [seen("A", 1h, 10), seen("A", 1h, 10.1)]
  expect reduce_loop(unit_meter(), observations, :from_closure, 3) fails :no_time_elapsed
}

test "each error of a loop has its own text" {
  cause = OutsideTable { reading: 0.5, first: 1.25, last: 70 }
  errors: List<LoopError> = [
    :too_short,
    :not_closed("Base", "Ridge"),
    :time_runs_back(4, "Quarry"),
    :outside_table(0, "Bridge", cause),
    :no_time_elapsed,
  ]
  expect errors.map(error => "{error}") == [
    "a loop needs at least two observations",
    "the loop starts at Base, but ends at Ridge",
    "observation 5, at Quarry, is earlier than the one before it",
    "observation 1, at Bridge: reading 0.5 is outside the table, which covers 1.25 to 70",
    "the loop starts and ends at the same time, so its closure gives no drift",
  ]
}

test "numbers are read from text exactly" {
  expect read_counter("2093.417") == 2093.417
  expect read_base("-999999999.999999999") == -999_999_999.999999999
  expect read_factor("1.02345") == 1.02345
  expect read_drift_rate("-0.015") == -0.015
  expect read_allowance("0.005") == 0.005
  expect read_gravity("979812.345") == 979_812.345
  expect read_correction("-0.012") == -0.012
}

test "every digit is read, up to both ends of each range" {
  expect read_counter("2093.123456789") == 2093.123456789
  expect read_counter("0") == 0
  expect read_allowance("0") == 0

  top = "999999999.999999999"
  expect read_counter(top) == 999_999_999.999999999
  expect read_base(top) == 999_999_999.999999999
  expect read_factor(top) == 999_999_999.999999999
  expect read_drift_rate(top) == 999_999_999.999999999
  expect read_allowance(top) == 999_999_999.999999999
  expect read_gravity(top) == 999_999_999.999999999
  expect read_correction(top) == 999_999_999.999999999
  expect read_factor("-{top}") == -999_999_999.999999999
  expect read_drift_rate("-{top}") == -999_999_999.999999999
  expect read_gravity("-{top}") == -999_999_999.999999999
  expect read_correction("-{top}") == -999_999_999.999999999
}

test "a number may have a sign, spare zeros or an exponent" {
  text = each("+2093.5", "0000000000002093.5", "2093.50000000000000000000", "2.0935e3")
  expect read_counter(text) == 2093.5 and read_base(text) == 2093.5
  expect read_factor(text) == 2093.5 and read_drift_rate(text) == 2093.5
  expect read_allowance(text) == 2093.5
  expect read_gravity(text) == 2093.5 and read_correction(text) == 2093.5
}

test "an exponent has up to three digits, and may have a sign" {
  expect read_counter(each("20935e-1", "2.0935E+003")) == 2093.5
  expect read_counter("1e-9") == 0.000000001
  expect read_counter(each("2.0935e0003", "1e-10", "1e9")) is none
}

test "text that's only partly a number is refused" {
  text =
    each(" 2093.5", "2093.5 ", "2093,5", "2,093.5", "2093.5.1", "2093.123456789 mGal", "-", ".")
  expect read_counter(text) is none and read_base(text) is none
  expect read_factor(text) is none and read_drift_rate(text) is none
  expect read_allowance(text) is none
  expect read_gravity(text) is none and read_correction(text) is none
}

test "text that doesn't fit is refused, and isn't rounded" {
  text = each("", "dial", "1.0000000001", "999999999.9999999991", "1000000000", "-1000000000")
  expect read_counter(text) is none and read_base(text) is none
  expect read_factor(text) is none and read_drift_rate(text) is none
  expect read_allowance(text) is none
  expect read_gravity(text) is none and read_correction(text) is none
  expect read_counter("-0.001") is none
  expect read_allowance("-0.000000001") is none
}

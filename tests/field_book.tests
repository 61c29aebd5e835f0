// Uses the package as another program does, with every number read from text.

import gravimeter { Calibration, Counter, Interval, KnownStation }
import ./helpers { as_loop, seen }

fn typed_row(start: Str, base: Str, factor: Str) -> Interval {
  Interval {
    start: gravimeter.read_counter(start) else panic("the test's starts are valid"),
    base: gravimeter.read_base(base) else panic("the test's bases are valid"),
    factor: gravimeter.read_factor(factor) else panic("the test's factors are valid"),
  }
}

fn dial(text: Str) -> Counter {
  gravimeter.read_counter(text) else panic("the test's readings are valid")
}

test "a table, a loop and a drift that are typed in give a ledger" {
  rows = [typed_row("2000", "2046.9", "1.02345"), typed_row("2100", "2149.245", "1.02331")]
  visits = as_loop([
    seen("Base", 0m, dial("2090")),
    seen("Ridge", 30m, dial("2110.5")),
    seen("Base", 1h, dial("2090.02")),
  ])
  rate = gravimeter.read_drift_rate("0.015") else panic("that's a valid rate")
  ledger = gravimeter.reduce_loop(Calibration.new(rows, 2200), visits, :per_hour(rate), 3)
  expect ledger.entries.map(entry => "{entry.value}") == ["2139.010", "2159.982", "2139.016"]
  expect "{ledger.misclosure} {ledger.raw_misclosure}" == "0.006 0.021"
}

test "a table with rounded bases is rejected, until it has the base that the error gives" {
  first = typed_row("2000", "2046.90", "1.02345")
  _ = Calibration.new([first, typed_row("2100", "2149.24", "1.02331")], 2200) catch e {
    :boundary_mismatch(found) = e else panic("only the boundary is wrong")
    mended = Calibration.new([first, typed_row("2100", "{found.from_below}", "1.02331")], 2200)
    expect mended.intervals[1].base == 2149.245
    return
  }

  panic("the table was accepted")
}

test "a table with rounded bases is accepted with an allowance that's typed in" {
  rows = [typed_row("2000", "2046.90", "1.02345"), typed_row("2100", "2149.24", "1.02331")]
  allowance = gravimeter.read_allowance("0.005") else panic("that's a valid allowance")
  expect Calibration.from_printed(rows, 2200, allowance).intervals[1].base == 2149.245
}

test "a known gravity and a correction that are typed in give a survey" {
  calibration = Calibration.new([typed_row("0", "0", "1")], 1000)
  gravity = gravimeter.read_gravity("979812.345") else panic("that's a valid gravity")
  correction = gravimeter.read_correction("+0.02") else panic("that's a valid correction")
  visits = [seen("Base", 0h, 10), seen("Ridge", 1h, 30, correction), seen("Base", 2h, 10)]
  survey =
    gravimeter.reduce_survey(calibration, [KnownStation { name: "Base", gravity }], visits, 3)
  expect "{survey.entries[1].value}" == "979832.365"
}

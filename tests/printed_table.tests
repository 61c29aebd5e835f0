// Tables as their makers print them, with rounded bases.

import gravimeter { Allowance, Base, BoundaryMismatch, Calibration, Counter, Interval, Milligals }
import ./helpers { as_loop, printed_table, row, seen, top_base, top_reading, widest_row }

fn refusal(rows: [Interval], end: Counter, allowance: Allowance, end_value: Base? = none) -> Text {
  _ = Calibration.from_printed(rows, end, allowance, end_value) catch e { return "{e}" }
  "accepted"
}

fn beyond(boundary: Str, worked_out: Str, as_printed: Str) -> Text {
  "the base at boundary {boundary} works out to {worked_out} mGal, "
    + "and the printed {as_printed} mGal is further from that than the allowance"
}

fn unfit(boundary: Str, worked_out: Str) -> Text {
  "the base at boundary {boundary} works out to {worked_out} mGal, "
    + "which doesn't fit in nine digits on each side of the point"
}

test "a printed table is accepted, and its rows show the worked-out bases" {
  calibration = Calibration.from_printed(printed_table(), 2300, 0.005)
  expect calibration.intervals
    == [row(2000, 2046.9, 1.02345), row(2100, 2149.245, 1.02331), row(2200, 2251.576, 1.02318)]
  expect calibration.end == 2300
  expect "{calibration.convert(2100, 3)}" == "2149.245"
  expect "{calibration.convert(2110.5, 3)}" == "2159.990"
  expect "{calibration.convert(2300, 3)}" == "2353.894"
}

test "a loop is reduced through a printed table" {
  observations =
    as_loop([seen("Base", 8h, 2090), seen("Ridge", 8h + 30m, 2210.5), seen("Base", 9h, 2090.02)])
  calibration = Calibration.from_printed(printed_table(), 2300, 0.005)
  ledger = gravimeter.reduce_loop(calibration, observations, :per_hour(0.015), 3)
  expect ledger.entries.map(entry => "{entry.value}") == ["2139.010", "2262.312", "2139.016"]
  expect ledger.entries.map(entry => "{entry.difference}") == ["0.000", "123.302", "-123.296"]
  expect "{ledger.misclosure} {ledger.raw_misclosure}" == "0.006 0.021"
}

test "a printed base may be below its worked-out one by the allowance, and no more" {
  expect refusal(printed_table(), 2300, each(0.004999999, 0))
    == beyond("2100", "2149.245", "2149.24")
}

test "a printed base may be above its worked-out one by the allowance, and no more" {
  var rows = printed_table()
  rows[1].base = 2149.25
  expect refusal(rows, 2300, 0.005) == "accepted"
  expect refusal(rows, 2300, 0.004999999) == beyond("2100", "2149.245", "2149.25")
}

test "Calibration.new still rejects a printed table" {
  expect Calibration.new(printed_table(), 2300) fails :boundary_mismatch(BoundaryMismatch {
    boundary: 2100,
    from_below: Milligals { units: 2_149_245_000_000_000_000_000, places: 18 },
    from_above: Milligals { units: 2_149_240_000_000_000_000_000, places: 18 },
  })
}

test "a mistyped base is caught" {
  var rows = printed_table()
  rows[2].base = 2215.58
  expect Calibration.from_printed(rows, 2300, 0.01) fails :beyond_allowance(2200, _, 2215.58)
  expect refusal(rows, 2300, 0.01) == beyond("2200", "2251.576", "2215.58")
}

test "the rows' factors and order are checked before any base" {
  expect Calibration.from_printed([], 2300, 0.01) fails :empty

  var rows = printed_table()
  rows[1].base = 2194.24
  expect refusal(rows, 2200, 0.01) == "the table goes from 2200 to 2200, which isn't higher"
  rows[2].factor = 0
  expect refusal(rows, 2300, 0.01) == "the interval at 2200 has a factor of 0, which isn't positive"
}

test "a base follows from the worked-out one before it, so small misses add up" {
  rows = [
    row(0, 0, 1.00004),
    row(100, 100, 1.00004),
    row(200, 200, 1.00004),
    row(300, 300, 1.00004),
  ]
  expect refusal(rows, 400, 0.01) == beyond("300", "300.012", "300")
  expect refusal(rows, 400, 0.012) == "accepted"
}

test "a base that needs a tenth place is rejected, for the allowance if it misses that too" {
  rows = [row(0, 0, 1.000000001), row(0.5, 0.5, 1)]
  expect Calibration.from_printed(rows, 1, 0.01) fails :does_not_fit(0.5, _)
  expect refusal(rows, 1, 0.01) == unfit("0.5", "0.5000000005")
  expect refusal(rows, 1, 0) == beyond("0.5", "0.5000000005", "0.5")
}

test "a base that needs a tenth digit before the point is rejected" {
  rows = [row(0, 999_999_999, 1), row(1, 999_999_999.999, 1)]
  expect refusal(rows, 2, 0.01) == unfit("1", "1000000000")
  expect refusal(rows, 2, 0) == beyond("1", "1000000000", "999999999.999")
  expect refusal([row(0, 999_999_999, 0.999999999), rows[1]], 2, 0.01) == "accepted"
}

test "the lowest wrong boundary is named, whichever fault it has" {
  expect refusal([row(0, 0, 1.000000001), row(0.5, 0.5, 1), row(1, 7, 1)], 2, 0.01)
    == unfit("0.5", "0.5000000005")
  expect refusal([row(0, 0, 1), row(1, 7, 1.000000001), row(1.5, 1.5, 1)], 2, 0.01)
    == beyond("1", "1", "7")
}

test "a table of one row is used as given, though its end's value wouldn't fit in a base" {
  rows = [row(0, 999_999_999, 1.000000001)]
  expect Calibration.from_printed(rows, 1.5, 0).intervals == rows
}

test "the largest numbers are compared and reported exactly" {
  most: Allowance = 999_999_999.999999999
  widest = Interval { ..widest_row(), start: 0.000000001 }
  expect refusal([widest, row(999_999_999.999999998, -top_base, 1)], top_reading, most) == beyond(
    "999999999.999999998",
    "1000000000999999995.999999999000000003",
    "-999999999.999999999",
  )
  expect refusal([widest, row(1.000000001, top_base, 1)], top_reading, most)
    == unfit("1.000000001", "1999999999.999999998")
}

test "an end value within the allowance is accepted, and changes nothing" {
  end_value: Base = each(2353.89, 2353.889, 2353.899)
  calibration = Calibration.from_printed(printed_table(), 2300, 0.005, end_value)
  expect "{calibration.convert(2300, 3)}" == "2353.894"
  expect calibration == Calibration.from_printed(printed_table(), 2300, 0.005)
}

test "an end value may miss by the allowance in either direction, and no more" {
  expect refusal(printed_table(), 2300, 0.005, 2353.888999999)
    == beyond("2300", "2353.894", "2353.888999999")
  expect refusal(printed_table(), 2300, 0.005, 2353.899000001)
    == beyond("2300", "2353.894", "2353.899000001")
}

test "only an end value catches a mistyped last factor" {
  var rows = printed_table()
  rows[2].factor = 1.20318
  expect refusal(rows, 2300, 0.005, 2353.89) == beyond("2300", "2371.894", "2353.89")
  expect refusal(rows, 2300, 0.005) == "accepted"
}

test "only an end value catches a mistyped end" {
  expect refusal(printed_table(), 23000, 0.005, 2353.89) == beyond("23000", "23533.72", "2353.89")
  expect refusal(printed_table(), 23000, 0.005) == "accepted"
}

test "an end value can catch an earlier factor that the next base lets through" {
  var rows = printed_table()
  rows[1].factor = 1.02339
  expect refusal(rows, 2300, 0.005, 2353.89) == beyond("2300", "2353.902", "2353.89")
  expect refusal(rows, 2300, 0.005) == "accepted"
}

test "the end value is checked last" {
  var rows = printed_table()
  rows[2].factor = 1.20318
  rows[1].base = 2149.42
  expect refusal(rows, 2300, 0.005, 2353.89) == beyond("2100", "2149.245", "2149.42")
  expect refusal([row(0, 0, 1.000000001), row(0.5, 0.5, 1)], 1, 0.01, 7)
    == unfit("0.5", "0.5000000005")
  expect refusal([], 2300, 0.005, 2353.89) == "the table has no intervals"
}

test "the exact value at the end may have more places than a base" {
  rows = [row(0, 0, 1.000000001)]
  calibration = Calibration.from_printed(rows, 0.5, 0.000000001, 0.5)
  expect "{calibration.convert(0.5, 10)}" == "0.5000000005"
  expect refusal(rows, 0.5, 0, 0.5) == beyond("0.5", "0.5000000005", "0.5")
}

test "the exact value at the end may be larger than a base" {
  expect refusal([row(0, 999_999_999, 1)], 1, 0.001, 999_999_999.999) == "accepted"

  expect refusal([widest_row()], top_reading, 999_999_999.999999999, -top_base) == beyond(
    "999999999.999999999",
    "1000000000999999997.999999999000000001",
    "-999999999.999999999",
  )
}

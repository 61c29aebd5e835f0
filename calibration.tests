import ./tests/helpers { top_reading, widest_meter, widest_row }

// The first rows of a table like a LaCoste & Romberg meter's.
fn rows() -> List<Interval> {
  [
    Interval { start: 0, base: 0, factor: 1.02345 },
    Interval { start: 100, base: 102.345, factor: 1.02331 },
    Interval { start: 200, base: 204.676, factor: 1.0232 },
  ]
}

fn refusal(intervals: [Interval], end: Counter) -> Text {
  _ = Calibration.new(intervals, end) catch e { return "{e}" }
  "accepted"
}

test "a table whose intervals agree is accepted" {
  expect Calibration.new(rows(), 300).intervals == rows()
}

test "a table whose intervals disagree is rejected, and the error names the boundary" {
  var intervals = rows()
  intervals[2].base = 204.68
  expect Calibration.new(intervals, 300) fails :boundary_mismatch(BoundaryMismatch {
    boundary: 200,
    ..,
  })

  expect refusal(intervals, 300)
    == "the intervals disagree at boundary 200: "
      + "the one below gives 204.676 mGal, and the one above gives 204.68 mGal"
}

test "a wrong base upsets two boundaries, and the first is named" {
  var intervals = rows()
  intervals[1].base = 102.346
  expect Calibration.new(intervals, 300) fails :boundary_mismatch(BoundaryMismatch {
    boundary: 100,
    ..,
  })
}

test "a disagreement in the eighteenth place is enough" {
  intervals = [
    Interval { start: 0, base: 5, factor: 0.000000001 },
    Interval { start: 0.000000001, base: 5, factor: 1 },
  ]
  expect refusal(intervals, 1)
    == "the intervals disagree at boundary 0.000000001: "
      + "the one below gives 5.000000000000000001 mGal, and the one above gives 5 mGal"
}

test "after a start that isn't whole, a boundary can need more places than a base has" {
  intervals = [
    Interval { start: 0, base: 0, factor: 2 },
    Interval { start: 0.5, base: 1, factor: 0.000000001 },
    Interval { start: 1, base: 1, factor: 1 },
  ]
  expect refusal(intervals, 2)
    == "the intervals disagree at boundary 1: "
      + "the one below gives 1.0000000005 mGal, and the one above gives 1 mGal"
}

test "a table needs an interval" { expect refusal([], 300) == "the table has no intervals" }

test "a table's starts have to rise to its end" {
  expect refusal(rows().reversed(), 300) == "the table goes from 200 to 100, which isn't higher"
  expect refusal([rows()[0], rows()[0]], 300) == "the table goes from 0 to 0, which isn't higher"
  expect refusal(rows(), 200) == "the table goes from 200 to 200, which isn't higher"
}

test "a factor has to be positive, even the last, which no boundary checks" {
  var intervals = rows()
  intervals[2].factor = -1.0232
  expect refusal(intervals, 300)
    == "the interval at 200 has a factor of -1.0232, which isn't positive"
  intervals[2].factor = 0
  expect Calibration.new(intervals, 300) fails :factor_not_positive(_)
}

test "a wrong factor or order is named before a wrong boundary that's lower" {
  var intervals = rows()
  intervals[1].base = 102.346
  expect refusal(intervals, 150) == "the table goes from 200 to 150, which isn't higher"
  intervals[2].factor = 0
  expect refusal(intervals, 150) == "the interval at 200 has a factor of 0, which isn't positive"
}

test "an error prints every digit of its numbers" {
  first = Interval { ..widest_row(), start: 0.000000001 }
  second = Interval { start: 999_999_999.999999998, base: -0.000000001, factor: 1 }
  expect refusal([first, second], top_reading)
    == "the intervals disagree at boundary 999999999.999999998: "
      + "the one below gives 1000000000999999995.999999999000000003 mGal, "
      + "and the one above gives -0.000000001 mGal"
  expect refusal([second, first], top_reading)
    == "the table goes from 999999999.999999998 to 0.000000001, which isn't higher"
  expect refusal([Interval { ..second, factor: -999_999_999.999999999 }], top_reading)
    == "the interval at 999999999.999999998 has a factor of -999999999.999999999, which isn't positive"
  expect "{OutsideTable { reading: top_reading, first: first.start, last: second.start }}"
    == "reading 999999999.999999999 is outside the table, "
      + "which covers 0.000000001 to 999999999.999999998"
}

test "a reading is converted by its own interval" {
  calibration = Calibration.new(rows(), 300)
  expect "{calibration.convert(50, 4)}" == "51.1725"
  expect "{calibration.convert(123.456, 8)}" == "126.34775936"
  expect "{calibration.convert(299.999, 3)}" == "306.995"
}

test "a reading on a boundary or an end of the table is converted" {
  calibration = Calibration.new(rows(), 300)
  expect "{calibration.convert(0, 3)}" == "0.000"
  expect "{calibration.convert(100, 18)}" == "102.345000000000000000"
  expect "{calibration.convert(300, 3)}" == "306.996"
}

test "a reading outside the table is refused" {
  calibration = Calibration.new(rows()[1..], 300)
  reading: Counter = each(0, 99.999999999, 300.000000001, 999_999_999.999999999)
  expect calibration.convert(reading, 3) fails OutsideTable { first: 100, last: 300, .. }
  expect calibration.convert(300.000000001, 3) fails OutsideTable { reading: 300.000000001, .. }
  expect "{OutsideTable { reading: 300.5, first: 100, last: 300 }}"
    == "reading 300.5 is outside the table, which covers 100 to 300"
}

test "the sum of the base and the product is rounded, and not each of them" {
  calibration = Calibration.new([Interval { start: 0, base: 0.001, factor: 0.5 }], 1)
  expect "{calibration.convert(0.001, 3)}" == "0.002"
  expect "{calibration.convert(0.003, 3)}" == "0.002"
}

test "a value just under a tie isn't first rounded to the tie" {
  calibration = Calibration.new([Interval { start: 0, base: 0.001499999, factor: 0.999999999 }], 1)
  expect "{calibration.convert(0.000000001, 18)}" == "0.001499999999999999"
  expect "{calibration.convert(0.000000001, 3)}" == "0.001"
}

test "the largest product is exact" {
  expect "{widest_meter().convert(top_reading, 18)}" == "1000000000999999997.999999999000000001"
}

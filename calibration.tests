// The first rows of a table like a LaCoste & Romberg meter's.
fn rows() -> List<Interval> {
  [
    Interval { start: 0, base: 0, factor: 1.02345 },
    Interval { start: 100, base: 102.345, factor: 1.02331 },
    Interval { start: 200, base: 204.676, factor: 1.0232 },
  ]
}

fn refusal(intervals: [Interval], end: Counter) -> Text {
  _ = Calibration.new(intervals, end) catch e { return "{e}" }
  "accepted"
}

test "a table whose intervals agree is accepted" {
  expect Calibration.new(rows(), 300).intervals == rows()
}

test "a table whose intervals disagree is rejected, and the error names the boundary" {
  var intervals = rows()
  intervals[2].base = 204.68
  expect Calibration.new(intervals, 300) fails :boundary_mismatch(BoundaryMismatch {
    boundary: 200,
    ..,
  })

  expect refusal(intervals, 300)
    == "the intervals disagree at boundary 200: "
      + "the one below gives 204.676 mGal, and the one above gives 204.68 mGal"
}

test "a wrong base upsets two boundaries, and the first is named" {
  var intervals = rows()
  intervals[1].base = 102.346
  expect Calibration.new(intervals, 300) fails :boundary_mismatch(BoundaryMismatch {
    boundary: 100,
    ..,
  })
}

test "a disagreement in the eighteenth place is enough" {
  intervals = [
    Interval { start: 0, base: 5, factor: 0.000000001 },
    Interval { start: 0.000000001, base: 5, factor: 1 },
  ]
  expect refusal(intervals, 1)
    == "the intervals disagree at boundary 0.000000001: "
      + "the one below gives 5.000000000000000001 mGal, and the one above gives 5 mGal"
}

test "a table needs an interval" { expect refusal([], 300) == "the table has no intervals" }

test "a table's starts have to rise to its end" {
  expect refusal(rows().reversed(), 300) == "the table goes from 200 to 100, which isn't higher"
  expect refusal([rows()[0], rows()[0]], 300) == "the table goes from 0 to 0, which isn't higher"
  expect refusal(rows(), 200) == "the table goes from 200 to 200, which isn't higher"
}

test "a factor has to be positive, even the last, which no boundary checks" {
  var intervals = rows()
  intervals[2].factor = -1.0232
  expect refusal(intervals, 300)
    == "the interval at 200 has a factor of -1.0232, which isn't positive"
  intervals[2].factor = 0
  expect Calibration.new(intervals, 300) fails :factor_not_positive(_)
}

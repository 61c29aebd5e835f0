// A surveyor finds a mistake by an error's text, so it has to give the error's own numbers and
// names, whatever they are.

import decimal { Unbounded }
import gravimeter {
  Base, BaseError, BoundaryMismatch, Counter, Interval, LoopError, Milligals, OutOfOrder,
  OutsideTable, SurveyError, TableError,
}

const punctuation = ascii_set(",:")

fn numbers_in(text: Str) -> List<Unbounded> {
  text.words().filter_map(word => Unbounded.read(word.trim_chars(punctuation)))
}

test "a table's error gives the boundary, and the value from each side" (found: BoundaryMismatch) {
  expected = numbers_in("{found.boundary} {found.from_below} {found.from_above}")
  expect expected.size == 3
  expect numbers_in("{TableError.boundary_mismatch(found)}") == expected
}

test "a table's error gives the row that's wrong" (row: Interval, pair: OutOfOrder) {
  expect numbers_in("{TableError.factor_not_positive(row)}")
    == [Unbounded.of(row.start), Unbounded.of(row.factor)]
  expect numbers_in("{TableError.out_of_order(pair)}")
    == [Unbounded.of(pair.start), Unbounded.of(pair.next)]
}

test "a base's error gives the boundary, the worked-out base and any printed one" (
  boundary: Counter,
  worked_out: Milligals,
  printed: Base,
) {
  expected = numbers_in("{boundary} {worked_out} {printed}")
  expect expected.size == 3
  expect numbers_in("{BaseError.beyond_allowance(boundary, worked_out, printed)}") == expected
  expect numbers_in("{BaseError.does_not_fit(boundary, worked_out)}") == expected[..2]
}

test "a refused reading's error gives it, and the table's ends" (error: OutsideTable) {
  expect numbers_in("{error}")
    == [Unbounded.of(error.reading), Unbounded.of(error.first), Unbounded.of(error.last)]
}

test "a loop's error counts its observation from 1, and gives whole station names" (
  index: Size,
  station: Text,
  other: Text,
  cause: OutsideTable,
) {
  named = "observation {index + 1}, at {station}"
  expect "{LoopError.time_runs_back(index, station)}".starts_with("{named}, ")
  expect "{LoopError.outside_table(index, station, cause)}" == "{named}: {cause}"
  expect "{LoopError.not_closed(station, other)}"
    == "the loop starts at {station}, but ends at {other}"
}

test "a survey's error counts its observations from 1, and gives whole station names" (
  index: Size,
  station: Text,
  later: Size,
  other: Text,
  cause: OutsideTable,
) {
  named = "observation {index + 1}, at {station}"
  expect "{SurveyError.listed_twice(station)}" == "the known station {station} is listed twice"
  expect "{SurveyError.end_not_known(index, station)}".starts_with("{named}, ")
  expect "{SurveyError.time_runs_back(index, station)}".starts_with("{named}, ")
  expect "{SurveyError.outside_table(index, station, cause)}" == "{named}: {cause}"
  expect "{SurveyError.no_time_elapsed(index, station, later, other)}".starts_with(
    "the stretch from {named}, to observation {later + 1}, at {other}, "
  )
  expect "{SurveyError.resembles_known(index, station, other)}"
    == "observation {index + 1}, at \"{station}\", isn't at a known station, "
      + "but resembles the known \"{other}\""
}

// A maker's calibration table, and the conversion of a counter reading through it.

import u128
import ./milligals {
  ExactReading, Milligals, Places, Unrounded, exact_units_per_billionth, in_exact_units, is_rounded,
}

// Each number that comes in has up to nine digits on either side of the point. That leaves room in
// 128 bits for a reading times a factor, and for the sums that a loop makes of such products.
pub type CounterNumber = Decimal(9)
pub type BaseNumber = Decimal(9)
pub type FactorNumber = Decimal(9)
pub type AllowanceNumber = Decimal(9)

// A position of the dial, in counter units.
pub type Counter = CounterNumber where 0 <= it < 1_000_000_000

// The value at an interval's start, in mGal.
pub type Base = BaseNumber where -1_000_000_000 < it < 1_000_000_000

// In mGal per counter unit. A table rejects one that isn't positive, with an error that says where.
pub type Factor = FactorNumber where -1_000_000_000 < it < 1_000_000_000

// How far a printed base may be from the one that's worked out, in mGal.
pub type Allowance = AllowanceNumber where 0 <= it < 1_000_000_000

// A row of the table. It runs from its start to the next row's.
pub data Interval { start: Counter, base: Base, factor: Factor }

pub type Calibration { pub readonly intervals: List<Interval>, pub readonly end: Counter }
  claim is_sound(@intervals, @end)

pub type TableError =
  | empty
  | factor_not_positive(Interval)
  | out_of_order(OutOfOrder)
  | boundary_mismatch(BoundaryMismatch)

// An interval starts at `start`, and the next start, or the table's end, isn't above that.
pub data OutOfOrder { start: Counter, next: Counter }

// The exact values that the intervals on each side give to a reading on their boundary.
pub data BoundaryMismatch { boundary: Counter, from_below: Milligals, from_above: Milligals }

TableError is Shown {
  fn text(self) -> Text {
    match self {
      :empty => "the table has no intervals"
      :factor_not_positive(interval) => "the interval at {brief(interval.start)} has a factor of {brief(interval.factor)}, which isn't positive"
      :out_of_order(pair) =>
        "the table goes from {brief(pair.start)} to {brief(pair.next)}, which isn't higher"
      :boundary_mismatch(mismatch) =>
        "the intervals disagree at boundary {brief(mismatch.boundary)}: "
          + "the one below gives {brief(mismatch.from_below)} mGal, "
          + "and the one above gives {brief(mismatch.from_above)} mGal"
    }
  }
}

// What's wrong with a base of a printed table, or with its end value, whose boundary is the table's
// end. `worked_out` is exact.
pub type BaseError =
  | beyond_allowance(boundary: Counter, worked_out: Milligals, printed: Base)
  | does_not_fit(boundary: Counter, worked_out: Milligals)

BaseError is Shown {
  fn text(self) -> Text {
    match self {
      :beyond_allowance(boundary, worked_out, printed) =>
        "the base at boundary {brief(boundary)} works out to {brief(worked_out)} mGal, "
          + "and the printed {brief(printed)} mGal is further from that than the allowance"
      :does_not_fit(boundary, worked_out) =>
        "the base at boundary {brief(boundary)} works out to {brief(worked_out)} mGal, "
          + "which doesn't fit in nine digits on each side of the point"
    }
  }
}

// A reading that the table doesn't cover. It covers `first` to `last`, including both.
pub data OutsideTable { reading: Counter, first: Counter, last: Counter }

OutsideTable is Shown {
  fn text(self) -> Text {
    "reading {brief(@reading)} is outside the table, which covers {brief(@first)} to {brief(@last)}"
  }
}

fn brief<T: Shown>(number: T) -> Text { "{number}".without_trailing_zeros() }

// Checks a table, whose last interval runs to `end`. It names the lowest boundary that's wrong, if
// the factors and the order are right.
pub fn Calibration.new(intervals: [Interval], end: Counter) -> Calibration fails TableError {
  claim succeeds == is_sound(intervals, end)
  claim if succeeds { result.intervals == intervals and result.end == end }
  claim if fails TableError(error) { error.is_first_fault(intervals, end) }

  check_rows(intervals, end)
  for at in 1..intervals.size {
    if mismatch(intervals[at - 1], intervals[at]) is some(found) { fail :boundary_mismatch(found) }
  }

  Calibration { intervals, end }
}

// Takes a table as its maker printed it, with rounded bases. Each base after the first is worked
// out exactly, and the printed one only has to be within `allowance` of that. It names the lowest
// boundary that's wrong, if the factors and the order are right. `end_value` is what the maker
// printed for `end`. It's checked last, and nothing else catches a mistyped end or last factor.
pub fn Calibration.from_printed(
  rows: [Interval],
  end: Counter,
  allowance: Allowance,
  end_value: Base? = none,
) -> Calibration fails TableError | BaseError {
  // The rules in proved.stet need to know that this call returns.
  claim never panics
  claim terminates

  claim succeeds
    == (is_acceptable(rows, end, allowance) and end_passes(rows, end, allowance, end_value))
  claim if succeeds { result.intervals.size == rows.size and result.end == end }
  claim if succeeds {
    every i, interval in result.intervals { interval.is_worked_out_from(rows, i) }
  }

  claim if fails TableError(error) {
    error is not :boundary_mismatch(_) and error.is_first_fault(rows, end)
  }

  claim if fails BaseError(error) {
    if is_acceptable(rows, end, allowance) {
      error.describes_end(rows, end, end_value)
    } else {
      error.is_first_fault(rows, end, allowance)
    }
  }

  check_rows(rows, end)
  var intervals = copy rows
  for at in 1..rows.size {
    invariant intervals.size == rows.size
    invariant every i in 0..at { intervals[i].is_worked_out_from(rows, i) }
    invariant every i in at..rows.size { intervals[i] == rows[i] }
    invariant bases_pass(rows, allowance, at)

    intervals[at].base = work_out_base(intervals[at - 1], rows[at], allowance)
  }

  if end_value is some(printed) {
    check_printed(end, intervals[rows.size - 1].exact_at(end), printed, allowance)
  }

  Calibration { intervals, end }
}

// Converts a reading to milligals, rounded half to even. With 18 places, the value is exact.
pub fn Calibration.convert(self, reading: Counter, places: Places) -> Milligals fails OutsideTable {
  claim succeeds == @covers(reading)
  claim if succeeds {
    result.places == places and is_rounded(result, @value_at(reading), 1)
  }

  claim if fails OutsideTable(error) { error.describes(self, reading) }

  @check_covers(reading)
  Unrounded { whole: @exact_at(reading) }.round(places)
}

internal fn Calibration.check_covers(self, reading: Counter) fails OutsideTable {
  claim succeeds == @covers(reading)
  claim if fails OutsideTable(error) { error.describes(self, reading) }

  first = @intervals[0].start
  if reading < first or reading > @end { fail OutsideTable { reading, first, last: @end } }
}

// Returns a reading's value in exact units.
internal fn Calibration.exact_at(self, reading: Counter) -> ExactReading {
  proved require @covers(reading)
  claim result == @value_at(reading)

  proof starts_rise(@intervals, @end)
  started = @intervals.partition_point(interval => interval.start <= reading)
  @intervals[started - 1].exact_at(reading)
}

// Checks everything about a table but its bases.
fn check_rows(intervals: [Interval], end: Counter) fails TableError {
  if intervals.is_empty() { fail :empty }
  for at, interval in intervals {
    next = intervals.get(at + 1)?.start else end
    if interval.factor <= 0 { fail :factor_not_positive(interval) }
    if next <= interval.start {
      fail :out_of_order(OutOfOrder { start: interval.start, next })
    }
  }
}

fn mismatch(below: Interval, above: Interval) -> BoundaryMismatch? {
  require below.factor > 0, above.factor > 0, below.start <= above.start

  from_below = Milligals { units: below.exact_at(above.start), places: milligals.exact_places }
  from_above = Milligals { units: above.exact_at(above.start), places: milligals.exact_places }
  if from_below == from_above { return none }
  BoundaryMismatch { boundary: above.start, from_below, from_above }
}

// Returns the base that makes a printed row agree with the interval below it.
fn work_out_base(below: Interval, row: Interval, allowance: Allowance) -> Base fails BaseError {
  require below.factor > 0, below.start <= row.start

  exact = below.exact_at(row.start)
  check_printed(row.start, exact, row.base, allowance)

  worked_out = Milligals { units: exact, places: milligals.exact_places }
  if exact % exact_units_per_billionth != 0 { fail :does_not_fit(row.start, worked_out) }

  // It's within the allowance of a base, so an Int holds it.
  Base.of(BaseNumber.units(Int(exact / exact_units_per_billionth)))
    else fail :does_not_fit(row.start, worked_out)
}

// Checks what's printed for a boundary against the exact value there.
fn check_printed(boundary: Counter, exact: ExactReading, printed: Base, allowance: Allowance)
    fails BaseError {
  miss = exact - in_exact_units(printed.units)
  if max(miss, -miss) > in_exact_units(allowance.units) {
    worked_out = Milligals { units: exact, places: milligals.exact_places }
    fail :beyond_allowance(boundary, worked_out, printed)
  }
}

// Returns the value that this interval gives to a reading, in exact units.
fn Interval.exact_at(self, reading: Counter) -> ExactReading {
  require @factor > 0, @start <= reading
  claim result == @line_at(reading)

  rise = u128.mul_wide(u64(reading.units - @start.units), u64(@factor.units))
  in_exact_units(@base.units) + rise.wrap_to_i128()
}

pub spec fn Calibration.covers(self, reading: Counter) -> Bool {
  @intervals[0].start <= reading <= @end
}

// A reading's value in exact units, by the last interval that starts at or below it.
pub spec fn Calibration.value_at(self, reading: Counter) -> Int {
  at = @intervals.find_last_where(interval => interval.start <= reading) else 0
  @intervals[at].line_at(reading)
}

// The maker's formula, base + (reading - start) × factor, in exact units.
pub spec fn Interval.line_at(self, reading: Counter) -> Int {
  @base.units * 1_000_000_000 + (reading.units - @start.units) * @factor.units
}

// Whether a table's factors are positive, its starts rise to its end, and its intervals agree at
// every boundary.
pub spec fn is_sound(intervals: [Interval], end: Counter) -> Bool {
  intervals.size > 0
    and intervals[intervals.size - 1].start < end
    and (every interval in intervals { interval.factor > 0 })
    and (every i in 1..intervals.size { intervals[i - 1].start < intervals[i].start })
    and every i in 1..intervals.size { agree(intervals[i - 1], intervals[i]) }
}

spec fn agree(below: Interval, above: Interval) -> Bool {
  below.line_at(above.start) == above.line_at(above.start)
}

// Whether this is the first thing that's wrong with a table, and has the table's own numbers. Each
// row's factor and order come first, and then the boundaries.
pub spec fn TableError.is_first_fault(self, intervals: [Interval], end: Counter) -> Bool {
  match self {
    :empty => intervals.size == 0
    :factor_not_positive(interval) => any at in 0..intervals.size {
      interval == intervals[at] and interval.factor <= 0 and rows_rise(intervals, end, at)
    }
    :out_of_order(pair) => any at in 0..intervals.size {
      pair.start == intervals[at].start
        and pair.next == end_of(intervals, end, at)
        and pair.next <= pair.start
        and intervals[at].factor > 0
        and rows_rise(intervals, end, at)
    }
    :boundary_mismatch(found) => rows_rise(intervals, end, intervals.size)
      and any at in 1..intervals.size {
        found.describes(intervals[at - 1], intervals[at])
          and every i in 1..at { agree(intervals[i - 1], intervals[i]) }
      }
  }
}

// Whether each of the first `count` intervals has a positive factor, and ends above its start.
spec fn rows_rise(intervals: [Interval], end: Counter, count: Int) -> Bool {
  every i in 0..count {
    intervals[i].factor > 0 and intervals[i].start < end_of(intervals, end, i)
  }
}

pub spec fn end_of(intervals: [Interval], end: Counter, at: Int) -> Counter {
  intervals.get(at + 1)?.start else end
}

spec fn BoundaryMismatch.describes(self, below: Interval, above: Interval) -> Bool {
  not agree(below, above)
    and @boundary == above.start
    and @from_below.units == below.line_at(@boundary)
    and @from_above.units == above.line_at(@boundary)
    and @from_below.places == 18
    and @from_above.places == 18
}

// The base of row `at` in exact units: the first base, plus the width times the factor of each
// interval below it.
pub spec fn worked_out_base(rows: [Interval], at: Int) -> Int {
  if not (0 <= at < rows.size) { return 0 }
  if at == 0 { return rows[0].base.units * 1_000_000_000 }
  width = rows[at].start.units - rows[at - 1].start.units
  worked_out_base(rows, at - 1) + width * rows[at - 1].factor.units
}

// Whether this is the printed row `at`, with its worked-out base.
pub spec fn Interval.is_worked_out_from(self, rows: [Interval], at: Int) -> Bool {
  0 <= at < rows.size
    and @start == rows[at].start
    and @factor == rows[at].factor
    and @base.units * 1_000_000_000 == worked_out_base(rows, at)
}

// Whether a printed table's factors are positive, its starts rise to its end, and every base
// passes.
pub spec fn is_acceptable(rows: [Interval], end: Counter, allowance: Allowance) -> Bool {
  rows.size > 0 and rows_rise(rows, end, rows.size) and bases_pass(rows, allowance, rows.size)
}

// Whether each of the first `count` worked-out bases is near enough to its printed one, and fits.
spec fn bases_pass(rows: [Interval], allowance: Allowance, count: Int) -> Bool {
  every i in 1..count {
    is_within(worked_out_base(rows, i), rows[i].base, allowance)
      and fits_in_base(worked_out_base(rows, i))
  }
}

// Whether the end value, if there is one, is near enough to the worked-out one.
pub spec fn end_passes(
  rows: [Interval],
  end: Counter,
  allowance: Allowance,
  end_value: Base?,
) -> Bool {
  printed = end_value else return true
  is_within(worked_out_end(rows, end), printed, allowance)
}

// The value at a printed table's end, in exact units.
spec fn worked_out_end(rows: [Interval], end: Counter) -> Int {
  last = rows.last() else return 0
  worked_out_base(rows, rows.size - 1) + (end.units - last.start.units) * last.factor.units
}

spec fn is_within(exact: Int, printed: Base, allowance: Allowance) -> Bool {
  (printed.units - allowance.units) * 1_000_000_000
    <= exact
    <= (printed.units + allowance.units) * 1_000_000_000
}

// Whether this many exact units have at most nine digits on each side of the point.
spec fn fits_in_base(exact: Int) -> Bool {
  exact % 1_000_000_000 == 0 and -Int(10).power(27) < exact < Int(10).power(27)
}

// Whether this is about the lowest wrong boundary of a table whose factors and order are right.
pub spec fn BaseError.is_first_fault(
  self,
  rows: [Interval],
  end: Counter,
  allowance: Allowance,
) -> Bool {
  rows_rise(rows, end, rows.size) and any at in 1..rows.size {
    bases_pass(rows, allowance, at) and @describes(rows[at], worked_out_base(rows, at), allowance)
  }
}

spec fn BaseError.describes(self, row: Interval, exact: Int, allowance: Allowance) -> Bool {
  match self {
    :beyond_allowance(boundary, worked_out, printed) => not is_within(exact, row.base, allowance)
      and boundary == row.start
      and worked_out.units == exact
      and worked_out.places == 18
      and printed == row.base
    :does_not_fit(boundary, worked_out) => is_within(exact, row.base, allowance)
      and not fits_in_base(exact)
      and boundary == row.start
      and worked_out.units == exact
      and worked_out.places == 18
  }
}

pub spec fn BaseError.describes_end(
  self,
  rows: [Interval],
  end: Counter,
  end_value: Base?,
) -> Bool {
  self is :beyond_allowance(boundary, worked_out, printed)
    and boundary == end
    and worked_out.units == worked_out_end(rows, end)
    and worked_out.places == 18
    and end_value == printed
}

pub spec fn OutsideTable.describes(self, calibration: Calibration, reading: Counter) -> Bool {
  not calibration.covers(reading)
    and @reading == reading
    and @first == calibration.intervals[0].start
    and @last == calibration.end
}

pub proof fn starts_rise(intervals: [Interval], end: Counter) {
  require is_sound(intervals, end)
  claim every j in 0..intervals.size {
    every i in 0..j { intervals[i].start < intervals[j].start }
  }
}

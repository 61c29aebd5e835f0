// Compares drawn printed tables with the rules for them, done in big integers.

import big { Integer }
import gravimeter { Allowance, Base, BaseError, Calibration, Counter, Factor, Interval }
import ./helpers { AnyFactor, SmallFactor, billion, top_reading }

// These are in units of 10^-18 mGal.
fn exact(units: Int) -> Integer { Integer.from_int(units).mul_int(billion) }

fn model_base(rows: [Interval], at: Size) -> Integer {
  var total = exact(rows[0].base.units)
  for i in 0..at {
    width = Integer.from_int(rows[i + 1].start.units - rows[i].start.units)
    total = total.add(width.mul_int(rows[i].factor.units))
  }

  total
}

// The end's value is the base that one more row would have.
fn model_end_value(rows: [Interval], end: Counter) -> Integer {
  model_base(rows + [Interval { start: end, base: 0, factor: 1 }], rows.size)
}

fn is_beyond(worked_out: Integer, printed: Base, allowance: Allowance) -> Bool {
  worked_out.sub(exact(printed.units)).abs().compare(exact(allowance.units)) > 0
}

type Outcome = accepted(List<Integer>) | beyond(Counter, Integer, Base) | unfit(Counter, Integer)

fn model_outcome(
  rows: [Interval],
  end: Counter,
  allowance: Allowance,
  end_value: Base? = none,
) -> Outcome {
  bases = List.filled_by(rows.size, at => model_base(rows, at))
  for at, row in rows {
    if is_beyond(bases[at], row.base, allowance) { return :beyond(row.start, bases[at], row.base) }

    digits = bases[at].abs().decimal().pad_start(27, '0')
    if digits.size > 27 or not digits.ends_with("000000000") { return :unfit(row.start, bases[at]) }
  }

  at_end = model_end_value(rows, end)
  if end_value is some(printed) and is_beyond(at_end, printed, allowance) {
    return :beyond(end, at_end, printed)
  }

  :accepted(bases)
}

fn outcome(
  rows: [Interval],
  end: Counter,
  allowance: Allowance,
  end_value: Base? = none,
) -> Outcome {
  calibration = Calibration.from_printed(rows, end, allowance, end_value) catch BaseError(error) {
    return match error {
      :beyond_allowance(boundary, worked_out, printed) =>
        :beyond(boundary, Integer.from_i128(worked_out.units), printed)
      :does_not_fit(boundary, worked_out) => :unfit(boundary, Integer.from_i128(worked_out.units))
    }
  }

  :accepted(calibration.intervals.map(interval => exact(interval.base.units)))
}

fn rounded(value: Integer, step: Base) -> Base {
  steps = value.div_rounded(exact(step.units), :half_even)?.to_int() else panic("it's small")
  Base.units(steps * step.units)
}

type Halves = Int where 1 <= it <= 4
type Slip = Int where -2 <= it <= 2
type SmallBase = Base where -1000 < it < 1000
type SmallAllowance = Allowance where it <= 0.000000003

// Widths are in halves of a unit, and bases slip in their ninth place, so each fault comes up
// often, and so does a miss of exactly the allowance.
test "a table that's nearly right matches the model" (
  first: SmallBase,
  steps: [(Halves, SmallFactor, Slip); 4],
  allowance: SmallAllowance,
  end_slip: Slip,
) {
  var rows = List<Interval>(), end = 0
  for at, (halves, factor, slip) in steps {
    rows.push(Interval { start: Counter.units(end), base: first, factor })
    rows[at].base = Base.units(rounded(model_base(rows, at), 0.000000001).units + slip)
    end += halves * billion / 2
  }

  last = Counter.units(end)
  near = Base.units(rounded(model_end_value(rows, last), 0.000000001).units + end_slip)
  end_value = each(none, some(near))
  expect outcome(rows, last, allowance, end_value)
    == model_outcome(rows, last, allowance, end_value)

  strict = some(Calibration.new(rows, last).intervals) catch _ { none }
  expect (some(Calibration.from_printed(rows, last, 0).intervals) catch _ { none }) == strict
}

type Start = Counter where it < top_reading

test "numbers of any size match the model" (
  drawn: [(Start, Base, AnyFactor); 3],
  allowance: Allowance,
  drawn_end_value: Base,
) {
  var rows = drawn.map(((start, base, factor)) => Interval { start, base, factor })
  rows.sort_by(row => row.start)
  rows.dedup_by(row => row.start)
  end = top_reading
  end_value = each(none, some(drawn_end_value))
  expect outcome(rows, end, allowance, end_value) == model_outcome(rows, end, allowance, end_value)
}

// A factor near 1, in units of its fifth place.
type MakersFactor = Int where 95_000 <= it <= 110_000

test "bases printed to 0.01 need an allowance of 0.005, or 0.01 in an excerpt" (
  factors: [MakersFactor; 70],
) {
  var rows = List<Interval>()
  for at, factor in factors {
    rows.push(Interval { start: Counter(100 * at), base: 0, factor: Factor.units(factor * 10_000) })
    rows[at].base = rounded(model_base(rows, at), 0.01)
  }

  expect outcome(rows, 7000, 0.005) == :accepted(List.filled_by(70, at => model_base(rows, at)))

  end_value = rounded(model_end_value(rows, 7000), 0.01)
  expect outcome(rows, 7000, 0.005, end_value) is :accepted(_)
  for from in 1..70 {
    expect Calibration.from_printed(rows[from..], 7000, 0.01).intervals[0] == rows[from]
    expect outcome(rows[from..], 7000, 0.01, end_value) is :accepted(_)
  }
}

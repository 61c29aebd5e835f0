// Compares the package, as a user sees it, with the spec's arithmetic done in big integers.

import big { Integer }
import gravimeter { Base, Calibration, Counter, Drift, Interval, Observation, Places }
import ./helpers { AnyFactor, SmallFactor, billion, earliest, latest, top_reading, widest_meter }

// In units of 10^-18 mGal.
fn model_value(intervals: [Interval], reading: Counter) -> Integer {
  row = intervals.last_where(each => each.start <= reading) else panic("the table covers it")
  product = Integer.from_int(reading.units - row.start.units).mul_int(row.factor.units)
  product.add(Integer.from_int(row.base.units).mul_int(billion))
}

fn model_station(
  intervals: [Interval],
  visits: [Observation],
  at: Size,
  drift: Drift,
  places: Places,
) -> Integer? {
  first = visits[0]
  last = visits[visits.size - 1]
  (amount, period) = match drift {
    :uncorrected => (Integer.from_int(0), 1h)
    :per_hour(rate) => (Integer.from_int(rate.units).mul_int(billion), 1h)
    :from_closure => (
      model_value(intervals, last.reading).sub(model_value(intervals, first.reading)),
      last.time - first.time,
    )
  }

  value = model_value(intervals, visits[at].reading).mul_int(period.micros())
  drifted = amount.mul_int((visits[at].time - first.time).micros())
  value.sub(drifted)
    .div_rounded(Integer.from_int(10).pow(18 - places).mul_int(period.micros()), :half_even)
}

fn matches_model(
  calibration: Calibration,
  visits: [Observation],
  drift: Drift,
  places: Places,
) -> Bool {
  expected = List.filled_by(
    visits.size,
    at => model_station(calibration.intervals, visits, at, drift, places),
  )
  ledger = gravimeter.reduce_loop(calibration, visits, drift, places) catch e {
    return e is :no_time_elapsed and expected[0] is none
  }

  ledger.entries.map(entry => some(Integer.from_i128(entry.value.units))) == expected
    and ledger.entries.sum(entry => entry.difference.units) == ledger.misclosure.units
}

fn loop_of(stops: [(Moment, Counter)]) -> List<Observation> {
  stops
    .sorted_by(stop => stop.0)
    .map(((time, reading)) => Observation { station: "A", time, reading })
}

type Quarter = Int where 0 <= it <= 1600

// Readings are in quarters of a unit and times in minutes, so boundaries and ties come up often.
test "a day's loop matches the model" (
  factors: [SmallFactor; 4],
  ends: [(u8, Quarter); 2],
  more: List<(u8, Quarter)>,
  drift: Drift,
  places: Places,
) {
  var intervals = List<Interval>(), base = 0
  for at, factor in factors {
    intervals.push(Interval { start: Counter(100 * at), base: Base.units(base), factor })
    base += 100 * factor.units
  }

  stops = (more + [ends[0], ends[1]]).map(
    ((minutes, quarters)) => (
      Moment.epoch() + 1m * Int(minutes),
      Counter.units(quarters * billion / 4),
    )
  )
  expect matches_model(Calibration.new(intervals, 400), loop_of(stops), drift, places)
}

test "numbers and times of any size match the model" (
  base: Base,
  factor: AnyFactor,
  stops: [(Moment, Counter); 3],
  drift: Drift,
  places: Places,
) {
  calibration = Calibration.new([Interval { start: 0, base, factor }], top_reading)
  expect matches_model(calibration, loop_of(stops), drift, places)
}

test "the largest numbers over the longest time match the model" {
  visits = loop_of([
    (earliest(), each(0, top_reading)),
    (latest() - 1us, each(0, top_reading)),
    (latest(), each(0, top_reading)),
  ])
  drift: Drift =
    each(:from_closure, :per_hour(999_999_999.999999999), :per_hour(-999_999_999.999999999))
  expect matches_model(widest_meter(), visits, drift, each(0, 3, 18))
}

// Rules about loops.

part of proved

pub proof fn same_reading_closes_to_zero(
  calibration: Calibration,
  observations: [Observation],
  drift: Drift,
  places: Places,
) {
  require can_reduce(calibration, observations, drift)
  require observations[0].reading == observations[observations.size - 1].reading
  require drift == :uncorrected or drift == :per_hour(0)

  claim reduce_loop(calibration, observations, drift, places).misclosure.units == 0

  ends_are_equal(
    calibration,
    observations,
    drift,
    reduce_loop(calibration, observations, drift, places),
  )
}

pub proof fn drift_from_closure_closes_to_zero(
  calibration: Calibration,
  observations: [Observation],
  places: Places,
) {
  require can_reduce(calibration, observations, :from_closure)

  claim reduce_loop(calibration, observations, :from_closure, places).misclosure.units == 0

  ends_are_equal(
    calibration,
    observations,
    :from_closure,
    reduce_loop(calibration, observations, :from_closure, places),
  )
}

// If the drift accounts for all of the change in a loop's reading, its ends have the same value.
proof fn ends_are_equal(
  calibration: Calibration,
  observations: [Observation],
  drift: Drift,
  ledger: Ledger,
) {
  require can_reduce(calibration, observations, drift), ledger.entries.size == observations.size

  spec last = observations.size - 1

  require gravimeter.is_station_value(ledger.entries[0].value, calibration, observations, drift, 0)
  require gravimeter.is_station_value(
    ledger.entries[last].value,
    calibration,
    observations,
    drift,
    last,
  )
  require ledger.entries[0].value.places == ledger.entries[last].value.places
  require drift is :from_closure
    or (observations[0].reading == observations[last].reading
      and (drift == :uncorrected or drift == :per_hour(0)))

  claim ledger.entries[0].value == ledger.entries[last].value

  // The ends are equal before they're rounded.
  exact = gravimeter.less_drift(calibration, observations, drift, 0)
  milligals.rounding_has_one_answer(
    ledger.entries[0].value,
    ledger.entries[last].value,
    exact.numerator,
    exact.denominator,
  )
}

// This holds between any two entries, so it holds for the whole loop.
pub proof fn differences_add_up(
  calibration: Calibration,
  observations: [Observation],
  drift: Drift,
  places: Places,
  from: Size,
  to: Size,
) {
  require can_reduce(calibration, observations, drift), from <= to < observations.size

  spec entries = reduce_loop(calibration, observations, drift, places).entries
  claim entries[from + 1..to + 1].sum(entry => entry.difference.units)
    == entries[to].value.units - entries[from].value.units
}

// So a reading gets the same value at every visit, in every loop.
pub proof fn without_drift_a_station_is_its_reading(
  calibration: Calibration,
  observations: [Observation],
  drift: Drift,
  places: Places,
  at: Size,
) {
  require can_reduce(calibration, observations, drift), at < observations.size
  require drift == :uncorrected or drift == :per_hour(0)

  claim reduce_loop(calibration, observations, drift, places).entries[at].value
    == calibration.convert(observations[at].reading, places)

  value = reduce_loop(calibration, observations, drift, places).entries[at].value
  converted = calibration.convert(observations[at].reading, places)
  exact = calibration.value_at(observations[at].reading)
  period = gravimeter.drift_period(observations, drift)

  // Over the loop's denominator, both are roundings of the same fraction.
  milligals.scaling_keeps_rounding(converted, exact, 1, period)
  milligals.rounding_has_one_answer(value, converted, exact * period, period)
}

// Rounding doesn't build up along a loop. However far apart two entries are, the difference of
// their values is within one unit of the last place of the exact one. Both sides are multiplied by
// `period`.
pub proof fn rounding_never_builds_up(
  calibration: Calibration,
  observations: [Observation],
  drift: Drift,
  places: Places,
  from: Size,
  to: Size,
) {
  require can_reduce(calibration, observations, drift), from <= to < observations.size

  spec entries = reduce_loop(calibration, observations, drift, places).entries
  spec period = gravimeter.drift_period(observations, drift)
  spec unit = Int(10).power(18 - places) * period
  spec exact_from = gravimeter.less_drift(calibration, observations, drift, from).numerator
  spec exact_to = gravimeter.less_drift(calibration, observations, drift, to).numerator
  spec reported = entries[to].value.units - entries[from].value.units
  claim -unit <= reported * unit - (exact_to - exact_from) <= unit

  two_roundings_lose_one_unit(entries[from].value, exact_from, entries[to].value, exact_to, period)
}

proof fn two_roundings_lose_one_unit(
  from: Milligals,
  exact_from: Int,
  to: Milligals,
  exact_to: Int,
  denominator: Int,
) {
  require is_rounded(from, exact_from, denominator), is_rounded(to, exact_to, denominator)
  require from.places == to.places

  spec unit = Int(10).power(18 - to.places) * denominator
  claim -unit <= (to.units - from.units) * unit - (exact_to - exact_from) <= unit
}

// Rules that compare several calls. This file is only here for its proofs, and can't be imported.

// gravimeter.stet doesn't import this file, so its own `must be proved` doesn't reach these claims.
must be proved

import ./calibration {
  Allowance, Base, Calibration, Counter, Interval, end_of, end_passes, is_acceptable, is_sound,
  starts_rise, worked_out_base,
}
import ./gravimeter {
  Drift, KnownStation, Ledger, Observation, Survey, SurveyObservation, is_gravity, is_less_offset,
  can_reduce, can_reduce_survey, exact_corrected, exact_offset, is_control, is_stretch, reduce_loop,
  reduce_survey,
}
import ./milligals { Milligals, Places, is_rounded }

// Every interval that holds a reading gives the value that `convert` reports. A reading on a
// boundary is held by both of its neighbors.
pub proof fn either_neighbor_gives_the_value(
  calibration: Calibration,
  at: Size,
  reading: Counter,
  places: Places,
) {
  require at < calibration.intervals.size
  require calibration.intervals[at].start
    <= reading
    <= end_of(calibration.intervals, calibration.end, at)

  claim is_rounded(
    calibration.convert(reading, places),
    calibration.intervals[at].line_at(reading),
    1,
  )

  value_is_on_line(calibration, at, reading)
}

pub proof fn higher_reading_is_never_lower(
  calibration: Calibration,
  low: Counter,
  high: Counter,
  places: Places,
) {
  require calibration.covers(low), calibration.covers(high), low <= high

  claim calibration.convert(low, places).units <= calibration.convert(high, places).units

  exact_values_rise(calibration, low, high)
  rounding_keeps_order(
    calibration.convert(low, places),
    calibration.value_at(low),
    calibration.convert(high, places),
    calibration.value_at(high),
  )
}

pub proof fn printed_table_stays_as_given(rows: [Interval], end: Counter, allowance: Allowance) {
  require is_acceptable(rows, end, allowance)

  spec used = Calibration.from_printed(rows, end, allowance)
  claim used.intervals.size == rows.size and used.intervals[0] == rows[0] and used.end == end
  claim every i, interval in used.intervals {
    interval.start == rows[i].start
      and interval.factor == rows[i].factor
      and -allowance.units <= interval.base.units - rows[i].base.units <= allowance.units
  }
}

// With 18 places, a converted value is exact. Equal calibrations convert every reading alike.
pub proof fn end_value_only_catches_mistakes(
  rows: [Interval],
  end: Counter,
  allowance: Allowance,
  end_value: Base,
) {
  require is_acceptable(rows, end, allowance), end_passes(rows, end, allowance, end_value)

  spec used = Calibration.from_printed(rows, end, allowance, end_value)
  spec miss = used.convert(end, 18).units - end_value.units * 1_000_000_000
  claim -allowance.units * 1_000_000_000 <= miss <= allowance.units * 1_000_000_000
  claim used == Calibration.from_printed(rows, end, allowance)
}

// `from_printed` and `new` claim to succeed on just the tables that these two describe.
pub proof fn zero_allowance_is_strict(rows: [Interval], end: Counter) {
  claim is_acceptable(rows, end, 0) == is_sound(rows, end)
  claim if is_sound(rows, end) {
    Calibration.from_printed(rows, end, 0) == Calibration.new(rows, end)
  }
}

pub proof fn same_reading_closes_to_zero(
  calibration: Calibration,
  observations: [Observation],
  drift: Drift,
  places: Places,
) {
  require can_reduce(calibration, observations, drift)
  require observations[0].reading == observations[observations.size - 1].reading
  require drift == :uncorrected or drift == :per_hour(0)

  claim reduce_loop(calibration, observations, drift, places).misclosure.units == 0

  ends_are_equal(
    calibration,
    observations,
    drift,
    reduce_loop(calibration, observations, drift, places),
  )
}

pub proof fn drift_from_closure_closes_to_zero(
  calibration: Calibration,
  observations: [Observation],
  places: Places,
) {
  require can_reduce(calibration, observations, :from_closure)

  claim reduce_loop(calibration, observations, :from_closure, places).misclosure.units == 0

  ends_are_equal(
    calibration,
    observations,
    :from_closure,
    reduce_loop(calibration, observations, :from_closure, places),
  )
}

// This holds between any two entries, so it holds for the whole loop.
pub proof fn differences_add_up(
  calibration: Calibration,
  observations: [Observation],
  drift: Drift,
  places: Places,
  from: Size,
  to: Size,
) {
  require can_reduce(calibration, observations, drift), from <= to < observations.size

  spec entries = reduce_loop(calibration, observations, drift, places).entries
  claim entries[from + 1..to + 1].sum(entry => entry.difference.units)
    == entries[to].value.units - entries[from].value.units
}

pub proof fn eighteen_places_are_exact(calibration: Calibration, reading: Counter) {
  require calibration.covers(reading)

  claim calibration.convert(reading, 18).units == calibration.value_at(reading)
}

// So a reading gets the same value at every visit, in every loop.
pub proof fn without_drift_a_station_is_its_reading(
  calibration: Calibration,
  observations: [Observation],
  drift: Drift,
  places: Places,
  at: Size,
) {
  require can_reduce(calibration, observations, drift), at < observations.size
  require drift == :uncorrected or drift == :per_hour(0)

  claim reduce_loop(calibration, observations, drift, places).entries[at].value
    == calibration.convert(observations[at].reading, places)

  rounding_has_one_answer(
    reduce_loop(calibration, observations, drift, places).entries[at].value,
    calibration.convert(observations[at].reading, places),
    calibration.value_at(observations[at].reading),
    gravimeter.drift_period(observations, drift),
  )
}

// Rounding doesn't build up along a loop. However far apart two entries are, the difference of
// their values is within one unit of the last place of the exact one. Both sides are multiplied by
// `period`.
pub proof fn rounding_never_builds_up(
  calibration: Calibration,
  observations: [Observation],
  drift: Drift,
  places: Places,
  from: Size,
  to: Size,
) {
  require can_reduce(calibration, observations, drift), from <= to < observations.size

  spec entries = reduce_loop(calibration, observations, drift, places).entries
  spec period = gravimeter.drift_period(observations, drift)
  spec unit = Int(10).power(18 - places) * period
  spec exact_from = gravimeter.less_drift(calibration, observations, drift, from).numerator
  spec exact_to = gravimeter.less_drift(calibration, observations, drift, to).numerator
  spec reported = entries[to].value.units - entries[from].value.units
  claim -unit <= reported * unit - (exact_to - exact_from) <= unit

  two_roundings_lose_one_unit(entries[from].value, exact_from, entries[to].value, exact_to, period)
}

pub proof fn control_visit_has_its_known_gravity(
  calibration: Calibration,
  known: [KnownStation],
  observations: [SurveyObservation],
  places: Places,
  at: Size,
  listed: Size,
) {
  require can_reduce_survey(calibration, known, observations)
  require at < observations.size, listed < known.size
  require observations[at].station == known[listed].name

  spec gravity = reduce_survey(calibration, known, observations, places).entries[at].value
  claim gravity.places == places
  claim is_rounded(gravity, known[listed].gravity.units * 1_000_000_000, 1)
}

pub proof fn stretch_stands_alone(
  calibration: Calibration,
  known: [KnownStation],
  observations: [SurveyObservation],
  places: Places,
  number: Size,
  at: Size,
) {
  require can_reduce_survey(calibration, known, observations)

  spec whole = reduce_survey(calibration, known, observations, places)

  require number < whole.stretches.size

  spec stretch = whole.stretches[number]

  require stretch.from <= at <= stretch.to

  spec own = observations[stretch.from..stretch.to + 1]
  claim can_reduce_survey(calibration, known, own)

  spec alone = reduce_survey(calibration, known, own, places)
  claim alone.entries[at - stretch.from].value == whole.entries[at].value
  claim alone.misclosure == stretch.misclosure
  claim alone.stretches.size == 1 and alone.stretches[0].misclosure == stretch.misclosure

  stretch_gets_the_same_answers(calibration, known, observations, places, whole, number, at, own)
}

pub proof fn survey_adds_up(
  calibration: Calibration,
  known: [KnownStation],
  observations: [SurveyObservation],
  places: Places,
) {
  require can_reduce_survey(calibration, known, observations)

  spec survey = reduce_survey(calibration, known, observations, places)
  claim survey.entries.sum(entry => entry.difference.units)
    == survey.entries[observations.size - 1].value.units - survey.entries[0].value.units
  claim survey.stretches.sum(stretch => stretch.misclosure.units) == survey.misclosure.units

  first_differences_add_up(survey, places, observations.size)
  first_misclosures_add_up(calibration, known, observations, places, survey, survey.stretches.size)
}

// However its times fall, an observation's gravity is between the two that it would get from each
// of its control visits alone, give or take the half unit that rounding moves it.
pub proof fn drift_never_overshoots(
  calibration: Calibration,
  known: [KnownStation],
  observations: [SurveyObservation],
  places: Places,
  from: Size,
  at: Size,
  to: Size,
) {
  require can_reduce_survey(calibration, known, observations)
  require is_stretch(known, observations, from, to), from < at < to

  spec gravity = reduce_survey(calibration, known, observations, places).entries[at].value
  spec exact = exact_corrected(calibration, observations[at])
  spec first = exact_offset(calibration, known, observations[from])
  spec last = exact_offset(calibration, known, observations[to])
  claim gravity.places == places
    and is_in_range(gravity, exact - max(first, last), exact - min(first, last))

  offset_stays_in_range(
    gravity,
    exact,
    observations[at].time,
    first,
    observations[from].time,
    last,
    observations[to].time,
  )
}

// Rounding can't hide a jolt, or make one up. A stretch's misclosure is within one unit of the last
// place of the exact change in its offset.
pub proof fn misclosure_is_near_the_exact_one(
  calibration: Calibration,
  known: [KnownStation],
  observations: [SurveyObservation],
  places: Places,
  number: Size,
) {
  require can_reduce_survey(calibration, known, observations)

  spec stretches = reduce_survey(calibration, known, observations, places).stretches

  require number < stretches.size

  spec first = exact_offset(calibration, known, observations[stretches[number].from])
  spec last = exact_offset(calibration, known, observations[stretches[number].to])
  spec unit = Int(10).power(18 - places)
  claim -unit <= stretches[number].misclosure.units * unit - (last - first) <= unit

  rounding_moves_half_a_unit(first, places)
  rounding_moves_half_a_unit(last, places)
}

pub proof fn observation_counts_at_one_station(
  calibration: Calibration,
  known: [KnownStation],
  observations: [SurveyObservation],
  places: Places,
  at: Size,
) {
  require can_reduce_survey(calibration, known, observations), at < observations.size

  spec survey = reduce_survey(calibration, known, observations, places)
  spec stations = survey.stations
  claim any station in stations { station.name == observations[at].station }
  claim every j in 0..stations.size {
    every i in 0..j { stations[i].name != stations[j].name }
  }

  claim every station in stations {
    station.visits > 0
      and station.visits == observations.count(observation => observation.station == station.name)
  }

  observation_is_listed(calibration, known, observations, places, survey, at)
}

pub proof fn station_is_within_its_entries(
  calibration: Calibration,
  known: [KnownStation],
  observations: [SurveyObservation],
  places: Places,
  number: Size,
) {
  require can_reduce_survey(calibration, known, observations)

  spec survey = reduce_survey(calibration, known, observations, places)

  require number < survey.stations.size

  spec station = survey.stations[number]
  claim station.gravity.places == places
  claim any entry in survey.entries {
    entry.station == station.name and entry.value.units <= station.gravity.units
  }

  claim any entry in survey.entries {
    entry.station == station.name and entry.value.units >= station.gravity.units
  }

  station_has_end_entries(calibration, known, observations, places, survey, number)
}

pub proof fn known_station_is_listed_at_its_gravity(
  calibration: Calibration,
  known: [KnownStation],
  observations: [SurveyObservation],
  places: Places,
  number: Size,
  listed: Size,
) {
  require can_reduce_survey(calibration, known, observations), listed < known.size

  spec survey = reduce_survey(calibration, known, observations, places)

  require number < survey.stations.size, survey.stations[number].name == known[listed].name

  spec station = survey.stations[number]
  spec exact = known[listed].gravity.units * 1_000_000_000
  claim station.gravity.places == places and is_rounded(station.gravity, exact, 1)
  claim station.spread.places == places and station.spread.units == 0

  known_station_has_one_gravity(calibration, known, observations, places, survey, number, listed)
}

// Whether `value` is within half a unit of its last place of the range from `low` to `high`, which
// are in exact units.
spec fn is_in_range(value: Milligals, low: Int, high: Int) -> Bool {
  unit = Int(10).power(18 - value.places)
  2 * low - unit <= 2 * value.units * unit <= 2 * high + unit
}

// If the drift accounts for all of the change in a loop's reading, its ends have the same value.
proof fn ends_are_equal(
  calibration: Calibration,
  observations: [Observation],
  drift: Drift,
  ledger: Ledger,
) {
  require can_reduce(calibration, observations, drift), ledger.entries.size == observations.size

  spec last = observations.size - 1

  require gravimeter.is_station_value(ledger.entries[0].value, calibration, observations, drift, 0)
  require gravimeter.is_station_value(
    ledger.entries[last].value,
    calibration,
    observations,
    drift,
    last,
  )
  require ledger.entries[0].value.places == ledger.entries[last].value.places
  require drift is :from_closure
    or (observations[0].reading == observations[last].reading
      and (drift == :uncorrected or drift == :per_hour(0)))

  claim ledger.entries[0].value == ledger.entries[last].value
}

proof fn stretch_can_be_reduced(
  calibration: Calibration,
  known: [KnownStation],
  observations: [SurveyObservation],
  from: Size,
  to: Size,
) {
  require can_reduce_survey(calibration, known, observations)
  require is_stretch(known, observations, from, to)

  claim can_reduce_survey(calibration, known, observations[from..to + 1])
  claim is_stretch(known, observations[from..to + 1], 0, to - from)
}

proof fn stretch_gets_the_same_answers(
  calibration: Calibration,
  known: [KnownStation],
  observations: [SurveyObservation],
  places: Places,
  whole: Survey,
  number: Size,
  at: Size,
  own: [SurveyObservation],
) {
  require can_reduce_survey(calibration, known, observations)
  require whole.has_gravities(calibration, known, observations, places)
  require whole.has_stretches(known, observations), number < whole.stretches.size
  require whole.has_misclosures(calibration, known, observations, places)

  spec stretch = whole.stretches[number]

  require stretch.from <= at <= stretch.to, own == observations[stretch.from..stretch.to + 1]
  require can_reduce_survey(calibration, known, own), is_stretch(known, own, 0, own.size - 1)

  spec alone = reduce_survey(calibration, known, own, places)
  claim alone.entries[at - stretch.from].value == whole.entries[at].value
  claim alone.misclosure == stretch.misclosure
  claim alone.stretches.size == 1 and alone.stretches[0].misclosure == stretch.misclosure

  one_stretch_is_the_survey(calibration, known, own, places, alone)
  stretch_decides_gravity(
    calibration,
    known,
    observations,
    stretch.from,
    stretch.to,
    at,
    whole.entries[at].value,
    alone.entries[at - stretch.from].value,
  )
}

proof fn one_stretch_is_the_survey(
  calibration: Calibration,
  known: [KnownStation],
  observations: [SurveyObservation],
  places: Places,
  survey: Survey,
) {
  require is_stretch(known, observations, 0, observations.size - 1)
  require survey.has_stretches(known, observations)
  require survey.has_misclosures(calibration, known, observations, places)

  claim survey.stretches.size == 1 and survey.stretches[0].misclosure == survey.misclosure
}

proof fn stretch_decides_gravity(
  calibration: Calibration,
  known: [KnownStation],
  observations: [SurveyObservation],
  from: Size,
  to: Size,
  at: Size,
  in_whole: Milligals,
  alone: Milligals,
) {
  require can_reduce_survey(calibration, known, observations)
  require is_stretch(known, observations, from, to), from <= at <= to
  require is_gravity(in_whole, calibration, known, observations, at)
  require is_gravity(alone, calibration, known, observations[from..to + 1], at - from)
  require in_whole.places == alone.places

  claim in_whole == alone

  stretch_can_be_reduced(calibration, known, observations, from, to)
  if from < at < to {
    offset_gives_one_answer(
      in_whole,
      alone,
      exact_corrected(calibration, observations[at]),
      observations[at].time,
      exact_offset(calibration, known, observations[from]),
      observations[from].time,
      exact_offset(calibration, known, observations[to]),
      observations[to].time,
    )
  }
}

proof fn offset_gives_one_answer(
  one: Milligals,
  other: Milligals,
  exact: Int,
  time: Moment,
  first_offset: Int,
  first_time: Moment,
  last_offset: Int,
  last_time: Moment,
) {
  require is_less_offset(one, exact, time, first_offset, first_time, last_offset, last_time)
  require is_less_offset(other, exact, time, first_offset, first_time, last_offset, last_time)
  require one.places == other.places, first_time < last_time

  claim one == other

  period = last_time.micros() - first_time.micros()
  since = time.micros() - first_time.micros()
  numerator = (exact - first_offset) * period - (last_offset - first_offset) * since
  fraction_rounds_one_way(one, other, numerator, period)
}

proof fn fraction_rounds_one_way(
  one: Milligals,
  other: Milligals,
  numerator: Int,
  denominator: Int,
) {
  require is_rounded(one, numerator, denominator), is_rounded(other, numerator, denominator)
  require one.places == other.places, denominator > 0

  claim one == other
}

proof fn offset_stays_in_range(
  value: Milligals,
  exact: Int,
  time: Moment,
  first_offset: Int,
  first_time: Moment,
  last_offset: Int,
  last_time: Moment,
) {
  require is_less_offset(value, exact, time, first_offset, first_time, last_offset, last_time)
  require first_time <= time <= last_time, first_time < last_time

  spec low = exact - max(first_offset, last_offset)
  spec high = exact - min(first_offset, last_offset)
  claim is_in_range(value, low, high)
}

proof fn rounding_moves_half_a_unit(exact: Int, places: Places) {
  spec unit = Int(10).power(18 - places)
  claim -unit <= 2 * (gravimeter.rounded_units(exact, places) * unit - exact) <= unit
}

proof fn first_differences_add_up(survey: Survey, places: Places, count: Size) {
  require survey.has_differences(places), 1 <= count <= survey.entries.size

  claim survey.entries[..count].sum(entry => entry.difference.units)
    == survey.entries[count - 1].value.units - survey.entries[0].value.units

  if count > 1 { first_differences_add_up(survey, places, count - 1) }
}

proof fn first_misclosures_add_up(
  calibration: Calibration,
  known: [KnownStation],
  observations: [SurveyObservation],
  places: Places,
  survey: Survey,
  count: Size,
) {
  require survey.has_stretches(known, observations), 1 <= count <= survey.stretches.size
  require survey.has_misclosures(calibration, known, observations, places)

  spec last = observations[survey.stretches[count - 1].to]
  claim survey.stretches[..count].sum(stretch => stretch.misclosure.units)
    == gravimeter.rounded_units(exact_offset(calibration, known, last), places)
      - gravimeter.rounded_units(exact_offset(calibration, known, observations[0]), places)

  if count > 1 {
    first_misclosures_add_up(calibration, known, observations, places, survey, count - 1)
  }
}

proof fn observation_is_listed(
  calibration: Calibration,
  known: [KnownStation],
  observations: [SurveyObservation],
  places: Places,
  survey: Survey,
  at: Size,
) {
  require survey.has_stations(calibration, known, observations, places), at < observations.size

  claim any station in survey.stations { station.name == observations[at].station }
}

// A station's spread is the difference of two of its entries, and its gravity is between them.
proof fn station_has_end_entries(
  calibration: Calibration,
  known: [KnownStation],
  observations: [SurveyObservation],
  places: Places,
  survey: Survey,
  number: Size,
) {
  require survey.entries.size == observations.size, number < survey.stations.size
  require every at, entry in survey.entries { entry.station == observations[at].station }
  require survey.has_stations(calibration, known, observations, places)

  spec station = survey.stations[number]
  claim station.gravity.places == places and station.spread.places == places
  claim any lowest in survey.entries {
    any highest in survey.entries {
      lowest.station == station.name
        and highest.station == station.name
        and lowest.value.units <= station.gravity.units <= highest.value.units
        and station.spread.units == highest.value.units - lowest.value.units
    }
  }
}

proof fn known_station_has_one_gravity(
  calibration: Calibration,
  known: [KnownStation],
  observations: [SurveyObservation],
  places: Places,
  survey: Survey,
  number: Size,
  listed: Size,
) {
  require can_reduce_survey(calibration, known, observations), listed < known.size
  require survey.has_gravities(calibration, known, observations, places)
  require survey.has_stations(calibration, known, observations, places)
  require number < survey.stations.size, survey.stations[number].name == known[listed].name

  spec station = survey.stations[number]
  spec exact = known[listed].gravity.units * 1_000_000_000
  claim station.gravity.places == places and is_rounded(station.gravity, exact, 1)
  claim station.spread.places == places and station.spread.units == 0

  prove every entry in survey.entries {
    if entry.station == station.name {
      entry.value.places == places and is_rounded(entry.value, exact, 1)
    }
  }

  prove every one in survey.entries {
    every other in survey.entries {
      if one.station == station.name and other.station == station.name { one.value == other.value }
    }
  }

  station_has_end_entries(calibration, known, observations, places, survey, number)
}

proof fn value_is_on_line(calibration: Calibration, at: Size, reading: Counter) {
  require at < calibration.intervals.size
  require calibration.intervals[at].start
    <= reading
    <= end_of(calibration.intervals, calibration.end, at)

  claim calibration.covers(reading)
  claim calibration.value_at(reading) == calibration.intervals[at].line_at(reading)

  starts_rise(calibration.intervals, calibration.end)
}

proof fn exact_values_rise(calibration: Calibration, low: Counter, high: Counter) {
  require calibration.covers(low), calibration.covers(high), low <= high

  claim calibration.value_at(low) <= calibration.value_at(high)
  decreases high.units - low.units

  // Go to the end of the interval that holds `low`, and carry on from there.
  at = calibration.intervals.find_last_where(interval => interval.start <= low) else 0
  next = min(end_of(calibration.intervals, calibration.end, at), high)

  // Both readings are on this interval's line, which rises.
  value_is_on_line(calibration, at, low)
  value_is_on_line(calibration, at, next)
  if next < high { exact_values_rise(calibration, next, high) }
}

proof fn rounding_keeps_order(low: Milligals, exact_low: Int, high: Milligals, exact_high: Int) {
  require is_rounded(low, exact_low, 1), is_rounded(high, exact_high, 1)
  require low.places == high.places, exact_low <= exact_high

  claim low.units <= high.units
}

proof fn rounding_has_one_answer(scaled: Milligals, plain: Milligals, exact: Int, scale: Int) {
  require is_rounded(scaled, exact * scale, scale), is_rounded(plain, exact, 1)
  require scaled.places == plain.places, scale > 0

  claim scaled == plain
}

proof fn two_roundings_lose_one_unit(
  from: Milligals,
  exact_from: Int,
  to: Milligals,
  exact_to: Int,
  denominator: Int,
) {
  require is_rounded(from, exact_from, denominator), is_rounded(to, exact_to, denominator)
  require from.places == to.places

  spec unit = Int(10).power(18 - to.places) * denominator
  claim -unit <= (to.units - from.units) * unit - (exact_to - exact_from) <= unit
}

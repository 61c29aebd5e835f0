// Compares surveys, as a user sees them, with their rules worked out slowly in big integers.

import big { Integer }
import gravimeter {
  Base, Calibration, Correction, Counter, Gravity, Interval, KnownStation, Milligals, OutsideTable,
  Places, SurveyError, SurveyObservation, SurveyStation,
}
import ./helpers { AnyFactor, billion, earliest, latest, top_factor, top_reading, top_units }

// A survey's inputs. Its table has one row.
data Inputs {
  row: Interval,
  end: Counter,
  known: List<KnownStation>,
  seen: List<SurveyObservation>,
}

fn Inputs.known_gravity(self, at: Size) -> Gravity? {
  @known.first_where(station => station.name == @seen[at].station)?.gravity
}

fn Inputs.controls(self) -> List<Size> {
  List.filled_by(@seen.size, at => Size(at)).filter(at => @known_gravity(at) is not none)
}

fn Inputs.fault(self) -> SurveyError? {
  for at, station in @known {
    if @known[..at].any(other => other.name == station.name) { return :listed_twice(station.name) }
  }

  if @seen.size < 2 { return :too_short }
  for at in [0, @seen.size - 1] {
    if @known_gravity(at) is none { return :end_not_known(at, @seen[at].station) }
  }

  for at, visit in @seen {
    if @seen[..at].any(other => other.time > visit.time) {
      return :time_runs_back(at, visit.station)
    }
  }

  for at, visit in @seen {
    cause = OutsideTable { reading: visit.reading, first: @row.start, last: @end }
    if not (@row.start <= visit.reading <= @end) { return :outside_table(at, visit.station, cause) }
  }

  for at in 0..@seen.size {
    (from, to) = @controls_around(at)
    if from != to and @seen[from].time == @seen[to].time {
      return :no_time_elapsed(from, @seen[from].station, to, @seen[to].station)
    }
  }

  for at, visit in @seen {
    if @known_gravity(at) is not none { continue }
    for station in @known {
      if folded(station.name) == folded(visit.station) {
        return :resembles_known(at, visit.station, station.name)
      }
    }
  }

  none
}

// A name's bytes, with a to z as capitals, and with no blanks at its ends.
fn folded(name: Str) -> List<u8> {
  blanks: List<u8> = [9, 10, 12, 13, 32]
  first = name.bytes.find_where(byte => not blanks.has(byte)) else return []
  last = name.bytes.find_last_where(byte => not blanks.has(byte)) else return []
  name.bytes[first..last + 1].map(byte => if byte is 'a'..='z' { byte - 32 } else { byte })
}

// For a control visit, both are that visit.
fn Inputs.controls_around(self, at: Size) -> (Size, Size) {
  from = @controls().filter(control => control <= at).max() else panic("the first is known")
  to = @controls().filter(control => control >= at).min() else panic("the last is known")
  (from, to)
}

// In units of 10^-18 mGal.
fn Inputs.corrected(self, at: Size) -> Integer {
  Integer.from_int(@seen[at].reading.units - @row.start.units)
    .mul_int(@row.factor.units)
    .add(Integer.from_int(@row.base.units + @seen[at].correction.units).mul_int(billion))
}

fn Inputs.offset(self, at: Size) -> Integer {
  gravity = @known_gravity(at) else panic("only a control visit has an offset")
  @corrected(at).sub(Integer.from_int(gravity.units).mul_int(billion))
}

// In units of 10^-18 mGal. The denominator is positive.
data Ratio { numerator: Integer, denominator: Int }

// The offset is a mean of the two around it, each weighted by the time to the other.
fn Inputs.exact_gravity(self, at: Size) -> Ratio {
  (from, to) = @controls_around(at)
  if from == to {
    return Ratio { numerator: @corrected(at).sub(@offset(at)), denominator: 1 }
  }

  since = (@seen[at].time - @seen[from].time).micros()
  until = (@seen[to].time - @seen[at].time).micros()
  weighted = @offset(from).mul_int(until).add(@offset(to).mul_int(since))
  Ratio {
    numerator: @corrected(at).mul_int(since + until).sub(weighted),
    denominator: since + until,
  }
}

fn Inputs.gravity(self, at: Size, places: Places) -> Integer {
  exact = @exact_gravity(at)
  rounded(exact.numerator, exact.denominator, places)
}

// In the order of first visits.
fn Inputs.names(self) -> List<Text> {
  var names = List<Text>()
  for visit in @seen { names.push_unique(visit.station) }
  names
}

// Puts the visits' exact gravities over one denominator, so that they can be sorted as integers.
fn Inputs.median(self, visits: [Size], places: Places) -> Integer {
  var common = Integer.from_int(1), numerators = List<Integer>()
  for at in visits {
    exact = @exact_gravity(at)
    numerators = numerators.map(numerator => numerator.mul_int(exact.denominator))
    numerators.push(exact.numerator.mul(common))
    common = common.mul_int(exact.denominator)
  }

  numerators.sort_with(is_less)
  step = Integer.from_int(10).pow(18 - places).mul(common)
  middle = visits.size / 2
  median = if visits.size % 2 == 1 {
    numerators[middle].div_rounded(step, :half_even)
  } else {
    numerators[middle - 1].add(numerators[middle]).div_rounded(step.mul_int(2), :half_even)
  }

  median else panic("no denominator is zero")
}

fn Inputs.has_station(self, station: SurveyStation, places: Places) -> Bool {
  visits =
    List.filled_by(@seen.size, at => Size(at)).filter(at => @seen[at].station == station.name)
  var entries = visits.map(at => @gravity(at, places))
  entries.sort_with(is_less)
  station.visits == visits.size
    and is_exactly(station.gravity, @median(visits, places), places)
    and is_exactly(station.spread, entries[entries.size - 1].sub(entries[0]), places)
}

fn Inputs.misclosure(self, from: Size, to: Size, places: Places) -> Integer {
  rounded(@offset(to), 1, places).sub(rounded(@offset(from), 1, places))
}

fn rounded(numerator: Integer, denominator: Int, places: Places) -> Integer {
  step = Integer.from_int(10).pow(18 - places).mul_int(denominator)
  numerator.div_rounded(step, :half_even) else panic("a stretch with a station in it takes time")
}

fn is_less(one: Integer, other: Integer) -> Bool { one.compare(other) < 0 }

fn is_exactly(value: Milligals, units: Integer, places: Places) -> Bool {
  Integer.from_i128(value.units) == units and value.places == places
}

fn matches_model(inputs: Inputs, places: Places) -> Bool {
  calibration = Calibration.new([inputs.row], inputs.end) catch _ { panic("the table is sound") }
  survey = gravimeter.reduce_survey(calibration, inputs.known, inputs.seen, places) catch e {
    return inputs.fault() == e
  }

  if inputs.fault() is not none { return false }
  for at, entry in survey.entries {
    gravity = inputs.gravity(at, places)
    difference = gravity.sub(inputs.gravity(max(at - 1, 0), places))
    if not is_exactly(entry.value, gravity, places) { return false }
    if not is_exactly(entry.difference, difference, places) { return false }
  }

  controls = inputs.controls()
  survey.entries.map(entry => entry.station) == inputs.seen.map(visit => visit.station)
    and survey.stretches.map(stretch => stretch.from) == controls[..controls.size - 1]
    and survey.stretches.map(stretch => stretch.to) == controls[1..]
    and survey.stretches.all(
      stretch => is_exactly(
        stretch.misclosure,
        inputs.misclosure(stretch.from, stretch.to, places),
        places,
      )
    )
    and is_exactly(survey.misclosure, inputs.misclosure(0, inputs.seen.size - 1, places), places)
    and survey.stations.map(station => station.name) == inputs.names()
    and survey.stations.all(station => inputs.has_station(station, places))
}

type Place = base | pier | ridge | quarry
type Few = Int where 0 <= it <= 5

data Stop { place: Place, time: Moment, reading: Counter, correction: Correction }

// Puts the stops in order of time, and moves the first and the last to known stations.
fn tied_inputs(base: Base, factor: AnyFactor, gravities: [Gravity; 2], stops: [Stop]) -> Inputs {
  var seen = stops.sorted_by(stop => stop.time).map(stop => SurveyObservation {
    station: stop.place.name,
    time: stop.time,
    reading: stop.reading,
    correction: stop.correction,
  })

  for at in [0, seen.size - 1] {
    if seen[at].station != "pier" { seen[at].station = "base" }
  }

  known = [
    KnownStation { name: "base", gravity: gravities[0] },
    KnownStation { name: "pier", gravity: gravities[1] },
  ]
  Inputs { row: Interval { start: 0, base, factor }, end: top_reading, known, seen }
}

test "surveys with numbers and times of any size match the model" (
  base: Base,
  factor: AnyFactor,
  gravities: [Gravity; 2],
  stops: [Stop; 6],
  places: Places,
) {
  expect matches_model(tied_inputs(base, factor, gravities, stops), places)
}

fn quarters(count: Few) -> Int { count * billion / 4 }

// Values are in quarters and times in whole hours, so ties and shared times come up often.
test "surveys with ties and shared times match the model" (
  gravities: [Few; 2],
  drawn: [(Place, Few, Few, Few); 7],
) {
  stops = drawn.map(((place, hours, reading, correction)) => Stop {
    place,
    time: Moment.epoch() + 1h * hours,
    reading: Counter.units(quarters(reading)),
    correction: Correction.units(-quarters(correction)),
  })

  known = [Gravity.units(quarters(gravities[0])), Gravity.units(quarters(gravities[1]))]
  expect matches_model(tied_inputs(0, 1, known, stops), each(0, 1))
}

// Readings are a few units of the eighteenth place, and drift splits those into fractions. So the
// order of a station's visits, and which way it rounds, often turn on less than one such unit.
test "stations whose visits differ by the smallest amounts match the model" (
  drawn: [(Place, Few); 10],
) {
  stops = List.filled_by(drawn.size, at => {
    (place, reading) = drawn[at]
    Stop {
      place: if place is :base { :base } else { :ridge },
      time: Moment.epoch() + 1h * at,
      reading: Counter.units(reading),
      correction: 0,
    }
  })

  expect matches_model(tied_inputs(0, 0.000000001, [0, 0], stops), each(17, 18))
}

// Most stations are known and times mostly rise, so that the later checks are reached too.
test "surveys with any faults get the model's error" (extra: Place, drawn: [(Place, Few, Few); 4]) {
  listed: List<Place> = [:base, :pier, extra]
  known = listed.map(place => KnownStation { name: place.name, gravity: 100 })
  seen = List.filled_by(each(0..=4), at => {
    (place, delay, reading) = drawn[at]
    time = Moment.epoch() + 1h * (3 * at + delay)
    SurveyObservation { station: place.name, time, reading: Counter(reading) }
  })

  row = Interval { start: 1, base: 0, factor: 1 }
  expect matches_model(Inputs { row, end: 4, known, seen }, 3)
}

// Each pair after the letters is 32 apart too, as a capital and its small letter are.
const name_parts: List<Text> = ["", "a", "A", "z", "Z", "@", "`", "[", "\{", "å", "Å", "a z", "az"]
const name_ends: List<Text> = ["", "", " ", "\t\r\n\u{c}", "\u{b}", "\u{a0}"]

type Part = Int where 0 <= it < name_parts.size
type Spelling { before: Few, part: Part, after: Few }

fn Spelling.name(self) -> Text { name_ends[@before] + name_parts[@part] + name_ends[@after] }

// Times may be shared, so a misspelling can come with a stretch that takes no time.
test "surveys with names that nearly match get the model's answer" (
  listed: [Spelling; 3],
  drawn: [(Spelling, Bool); 3],
) {
  known = listed.map(spelling => KnownStation { name: spelling.name(), gravity: 100 })
  control = SurveyObservation { station: known[2].name, time: Moment.epoch(), reading: 1 }
  var seen: List<SurveyObservation> = [control], time = control.time
  for (spelling, is_later) in drawn {
    if is_later { time += 1h }
    seen.push(SurveyObservation { station: spelling.name(), time, reading: 2 })
  }

  seen.push(SurveyObservation { ..control, time })
  row = Interval { start: 1, base: 0, factor: 1 }
  expect matches_model(Inputs { row, end: 4, known, seen }, 3)
}

// `most` is the base and one known gravity, in billionths. The other gravity is its opposite.
fn largest_inputs(most: Int, stops: [Stop]) -> Inputs {
  tied_inputs(Base.units(most), top_factor, [Gravity.units(-most), Gravity.units(most)], stops)
}

test "the largest numbers over the longest time match the model" {
  most = top_units * each(-1, 1)
  stops = [
    Stop {
      place: :base,
      time: earliest(),
      reading: each(0, top_reading),
      correction: Correction.units(most),
    },
    Stop {
      place: :ridge,
      time: each(earliest() + 1us, latest() - 1us),
      reading: each(0, top_reading),
      correction: Correction.units(-most),
    },
    Stop {
      place: :pier,
      time: latest(),
      reading: each(0, top_reading),
      correction: Correction.units(-most),
    },
  ]
  inputs = largest_inputs(most, stops)
  expect inputs.fault() is none and matches_model(inputs, each(0, 3, 18))
}

test "a station with the largest numbers in two of the longest stretches matches the model" {
  most = top_units * each(-1, 1)
  correction = Correction.units(most)
  stops = [
    Stop { place: :base, time: earliest(), reading: each(0, top_reading), correction },
    Stop { place: :ridge, time: earliest() + 1us, reading: each(0, top_reading), correction },
    Stop { place: :pier, time: Moment.epoch() + 1us, reading: each(0, top_reading), correction: 0 },
    Stop { place: :ridge, time: latest() - 1us, reading: each(0, top_reading), correction },
    Stop { place: :base, time: latest(), reading: each(0, top_reading), correction },
  ]
  inputs = largest_inputs(most, stops)
  expect inputs.fault() is none and matches_model(inputs, each(0, 18))
}

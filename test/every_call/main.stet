// Makes every one of the package's calls, and prints every kind of result and error. Its numbers
// and names come from standard input, so a proof can assume nothing about them. test/every_call.sh
// releases it as a program of its own.

must not panic

import gravimeter {
  Calibration, Drift, Interval, KnownStation, Observation, Places, SurveyObservation,
}
import io
import time

// What the lines so far have given.
type FieldBook {
  places: Places = 0,
  rows: List<Interval> = [],
  calibration: Calibration? = none,
  known: List<KnownStation> = [],
  seen: List<SurveyObservation> = [],
}

type Unreadable {}

Unreadable is Shown {
  fn text(self) -> Text { "the line can't be read" }
}

fn needed<T>(take value: T?) -> T { value else fail Unreadable {} }

fn FieldBook.follow(edit self, words: [Str]) {
  match words {
    ["places", count] => @places = needed(Places.of(needed(count.to_int())))
    ["row", start, base, factor] => @rows.push(Interval {
      start: needed(gravimeter.read_counter(start)),
      base: needed(gravimeter.read_base(base)),
      factor: needed(gravimeter.read_factor(factor)),
    })
    ["exact", end] => @calibration = Calibration.new(@rows, needed(gravimeter.read_counter(end)))
    ["printed", end, allowance] => @calibration = Calibration.from_printed(
      @rows,
      needed(gravimeter.read_counter(end)),
      needed(gravimeter.read_allowance(allowance)),
    )
    ["printed", end, allowance, end_value] => @calibration = Calibration.from_printed(
      @rows,
      needed(gravimeter.read_counter(end)),
      needed(gravimeter.read_allowance(allowance)),
      needed(gravimeter.read_base(end_value)),
    )
    ["known", name, gravity] =>
      @known.push(KnownStation { name, gravity: needed(gravimeter.read_gravity(gravity)) })
    ["seen", station, moment, reading, correction] => @seen.push(SurveyObservation {
      station,
      time: needed(time.parse(moment)),
      reading: needed(gravimeter.read_counter(reading)),
      correction: needed(gravimeter.read_correction(correction)),
    })
    ["convert", reading] => {
      value = needed(@calibration).convert(needed(gravimeter.read_counter(reading)), @places)
      Console.print("{value}")
    }
    ["loop"] => @print_loop(:uncorrected)
    ["loop", "closure"] => @print_loop(:from_closure)
    ["loop", rate] => @print_loop(:per_hour(needed(gravimeter.read_drift_rate(rate))))
    ["survey"] => @print_survey()
    else => fail Unreadable {}
  }
}

fn FieldBook.print_loop(self, drift: Drift) {
  observations =
    @seen.map(one => Observation { station: one.station, time: one.time, reading: one.reading })
  ledger = gravimeter.reduce_loop(needed(@calibration), observations, drift, @places)
  for entry in ledger.entries {
    Console.print("{entry.station} {entry.value} {entry.difference}")
  }

  Console.print("misclosure {ledger.misclosure}, raw {ledger.raw_misclosure}")
}

fn FieldBook.print_survey(self) {
  survey = gravimeter.reduce_survey(needed(@calibration), @known, @seen, @places)
  for entry in survey.entries {
    Console.print("{entry.station} {entry.value} {entry.difference}")
  }

  for one in survey.stretches { Console.print("{one.from} to {one.to}: {one.misclosure}") }
  Console.print("misclosure {survey.misclosure}")
  for one in survey.stations {
    Console.print("{one.name}, {one.visits}, {one.gravity}, {one.spread}")
  }
}

fn main() {
  var book = FieldBook {}
  input = io.read_stdin().utf8_lossy()
  for line in input.lines() {
    book.follow(line.words().list()) catch e { Console.print("refused: {e}") }
  }
}

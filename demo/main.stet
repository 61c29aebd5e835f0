// Reduces a morning's loop, and shows what a mistyped table gets.

import gravimeter { Calibration, Counter, Interval, Observation }
import time

fn makers_table() -> List<Interval> {
  [
    Interval { start: 2000, base: 2046.9, factor: 1.02345 },
    Interval { start: 2100, base: 2149.245, factor: 1.02331 },
    Interval { start: 2200, base: 2251.576, factor: 1.0232 },
  ]
}

fn observed(station: Str, clock: Str, reading: Counter) -> Observation {
  moment = time.parse("2026-06-01T{clock}:00Z") else panic("the demo's times are valid")
  Observation { station, time: moment, reading }
}

fn print_row(station: Str, value: Str, difference: Str) {
  Console.print("{station.pad_end(8)}{value.pad_start(10)}{difference.pad_start(12)}")
}

fn main() {
  calibration = Calibration.new(makers_table(), 2300)
  observations = [
    observed("Base", "08:00", 2093.417),
    observed("Bridge", "08:40", 2100),
    observed("Quarry", "09:35", 2214.862),
    observed("Ridge", "10:20", 2051.306),
    observed("Base", "11:30", 2093.458),
  ]

  ledger = gravimeter.reduce_loop(calibration, observations, :per_hour(0.01), 3)
  print_row("Station", "mGal", "Difference")
  for entry in ledger.entries {
    print_row(entry.station, "{entry.value}", "{entry.difference}")
  }

  Console.print("Misclosure: {ledger.misclosure} mGal, or {ledger.raw_misclosure} before drift")

  var mistyped = makers_table()
  mistyped[2].base = 2251.567
  _ = Calibration.new(mistyped, 2300) catch e { Console.print("A mistyped table: {e}") }
}

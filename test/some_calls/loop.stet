// Reduces a loop through a table of exact bases.

import gravimeter { Calibration, Interval, Observation }
import time

fn main() {
  rows = [
    Interval { start: 2000, base: 2046.9, factor: 1.02345 },
    Interval { start: 2100, base: 2149.245, factor: 1.02331 },
  ]
  calibration = Calibration.new(rows, 2200)          // The last interval ends at 2200.
  Console.print("{calibration.convert(2110.5, 3)}")  // 2159.990

  start = time.parse("2026-06-01T08:00:00Z") else panic("that's a valid time")
  observations = [
    Observation { station: "Base", time: start, reading: 2090 },
    Observation { station: "Ridge", time: start + 30m, reading: 2110.5 },
    Observation { station: "Base", time: start + 1h, reading: 2090.02 },
  ]
  ledger = gravimeter.reduce_loop(calibration, observations, :per_hour(0.015), 3)
  for entry in ledger.entries {
    Console.print("{entry.station} {entry.value} {entry.difference}")
  }

  Console.print("misclosure {ledger.misclosure}")  // misclosure 0.006
}

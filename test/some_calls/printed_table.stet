// Converts a reading through a printed table.

import gravimeter { Calibration, Interval }

fn main() {
  printed = [
    Interval { start: 2000, base: 2046.90, factor: 1.02345 },
    Interval { start: 2100, base: 2149.24, factor: 1.02331 },
    Interval { start: 2200, base: 2251.58, factor: 1.02318 },
  ]
  calibration = Calibration.from_printed(printed, 2300, 0.005, end_value: 2353.89)
  Console.print("{calibration.intervals[1].base}")  // 2149.245000000
  Console.print("{calibration.convert(2300, 3)}")   // 2353.894
}

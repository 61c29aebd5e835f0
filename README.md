# gravimeter

A Stet package that converts a spring gravimeter's counter readings to milligals through the maker's
interval table, and reduces a day's loop to station values and a misclosure. The arithmetic is exact,
and each value is rounded once, half to even.

Add it to a program with `stet add PATH/TO/gravimeter survey/gravimeter`, and then:

```stet
import survey/gravimeter { Calibration, Interval, Observation }
import time

fn main() {
  rows = [
    Interval { start: 2000, base: 2046.9, factor: 1.02345 },
    Interval { start: 2100, base: 2149.245, factor: 1.02331 },
  ]
  calibration = Calibration.new(rows, 2200)  // The last interval ends at 2200.
  Console.print("{calibration.convert(2110.5, 3)}")  // 2159.990

  start = time.parse("2026-06-01T08:00:00Z") else panic("that's a valid time")
  observations = [
    Observation { station: "Base", time: start, reading: 2090 },
    Observation { station: "Ridge", time: start + 30m, reading: 2110.5 },
    Observation { station: "Base", time: start + 1h, reading: 2090.02 },
  ]
  ledger = gravimeter.reduce_loop(calibration, observations, :per_hour(0.015), 3)
  for entry in ledger.entries { Console.print("{entry.station} {entry.value} {entry.difference}") }
  Console.print("misclosure {ledger.misclosure}")  // misclosure 0.006
}
```

demo/main.stet is a longer example, which `stet run demo/main.stet` builds and runs.

## A table as it's printed
Makers round each base that they print, so it misses the interval below by a little, and
`Calibration.new` rejects the table. Give it to `Calibration.from_printed`, with an allowance in mGal:

```stet
import survey/gravimeter { Calibration, Interval }

fn main() {
  printed = [
    Interval { start: 2000, base: 2046.90, factor: 1.02345 },
    Interval { start: 2100, base: 2149.24, factor: 1.02331 },
    Interval { start: 2200, base: 2251.58, factor: 1.02318 },
  ]
  calibration = Calibration.from_printed(printed, 2300, 0.005)
  Console.print("{calibration.intervals[1].base}")  // 2149.245000000
  Console.print("{calibration.convert(2300, 3)}")  // 2353.894
}
```

The first base, the starts, the factors and the end are used as given. Each later base is worked out
exactly, as the worked-out base before it plus that interval's width times its factor. The printed
one only catches typing mistakes: if it's further from the worked-out one than the allowance, the
table is rejected. The result is an ordinary calibration, whose `intervals` have the worked-out bases.

Choose the smallest allowance that the maker's rounding needs, since a mistake within it goes unseen:

| With bases printed to 0.01 mGal | Allowance |
|-|-|
| A table from an exact first base | 0.005 |
| An excerpt whose first base is itself rounded | 0.01 |

Those suppose that the maker worked out the bases from the factors as they're printed. An error names
the boundary where a mistake first shows, and the mistake may be in a start, a factor or the first
base below it. No boundary checks the last row's factor.

## The calls
| Call | What it does | Fails with |
|-|-|-|
| `Calibration.new(intervals, end)` | Checks a table. In each interval, a value is `base + (reading - start) × factor`. | `TableError`: no intervals, a factor that isn't positive, starts that don't rise to `end`, or a boundary where two intervals disagree |
| `Calibration.from_printed(rows, end, allowance)` | Works out a printed table's later bases, and checks the printed ones against them. | First `TableError`, for the first three reasons above. Then `BaseError`, at the lowest wrong boundary: `:beyond_allowance`, or else `:does_not_fit` if the worked-out base needs more than nine digits on either side of the point |
| `calibration.convert(reading, places)` | Converts one reading, to between 0 and 18 decimal places. With 18, the value is exact. | `OutsideTable`, if the reading is below the first start or above `end` |
| `reduce_loop(calibration, observations, drift, places)` | Returns a `Ledger`, with a value and a difference for each observation, the `misclosure`, and the `raw_misclosure` before drift. | `LoopError`: fewer than two observations, a last station that isn't the first, time that runs backward, a reading outside the table, or `:from_closure` on a loop that takes no time |

| Drift | What's subtracted from each value |
|-|-|
| `:uncorrected` | Nothing |
| `:per_hour(rate)` | `rate` mGal for each hour since the first observation |
| `:from_closure` | The steady drift that brings the last value back to the first |

Differences and misclosures are subtractions of the reported values, which is why they add up.

Readings, bases, factors, allowances and rates have up to nine digits on each side of the point, and
a reading or an allowance can't be negative. To get one from text, call `read_counter`, `read_base`,
`read_factor`, `read_allowance` or `read_drift_rate`, which return none for a number that doesn't fit,
and never round it. A result is a `Milligals`, which is `units / 10^places` and prints with all of its
places.

Since a base has nine places, each interval but the last needs a width times its factor that fits in
nine places too. It always does if the starts are whole. If they aren't, it's enough that the width
and the factor have at most nine places between them. A width of 0.5 with a factor of 1.000000001
gives 0.5000000005, and neither call accepts that table.

## What's proved
- `Calibration.new` accepts a table exactly when it has an interval, its factors are positive, its
  starts rise to its end, and its intervals agree at every boundary. An error holds the first wrong
  factor or start, or else the lowest wrong boundary and the exact value from each side of it.
- `Calibration.from_printed` accepts a table exactly when it has an interval, its factors are positive,
  its starts rise to its end, and each worked-out base fits and is within the allowance of the printed
  one. An error holds the first wrong factor or start, or else the lowest wrong boundary and its exact
  worked-out base. If that misses the allowance, the error says so, and holds the printed base too.
- In an accepted printed table, each base that's used is exactly the worked-out one, and is within
  the allowance of the printed one. The first base, the starts, the factors and the end are as given.
- With an allowance of zero, the two calls accept the same tables, and make equal calibrations.
- Every rule below holds however the calibration was made.
- Every reading in the table is converted, and one on a boundary gets the same value from either
  neighbor. One outside it is refused, with an error that holds the reading and the table's ends.
- A converted reading or a station's value is the exact value, less any exact drift, rounded once,
  half to even. With 18 places, a converted reading is exact. With no drift, a station's value is
  what `convert` gives its reading.
- Rounding doesn't build up along a loop. The difference between any two of its values misses the
  exact difference by at most one unit of the last place.
- A higher reading never converts to a lower value, at the same number of places.
- A loop that returns to its starting reading with no drift closes to exactly zero. So does any loop
  whose drift is taken from its closure.
- The differences between any two entries of a ledger add up to exactly the difference of their values.
- The misclosure is the last value less the first. The raw one is the same, of what `convert` gives
  those two readings.
- Each `read_` call returns exactly the number that its whole text spells, or none if there's no such
  number in its range. What a text spells is decided by Stet's own `decimal.read`.
- A loop is refused exactly when one of the reasons under "The calls" applies. The error gives the
  first that does. For a wrong time or reading, it names the first such observation and its station.
- A `Milligals` prints as exactly its value, with its sign and all of its places.
- No call overflows, panics or runs forever.

`stet prove` fails if any of these is left to tests. The proofs assume that Stet's standard library
keeps its own claims, and that memory doesn't run out. They're about what the calls return: a `Ledger`
or a `Milligals` is plain data, which a caller can build or change.

## What's checked at run time
The package's own code has no check that can panic. But a `Counter`, `Base`, `Factor`, `Allowance`,
`DriftRate` or `Places` that a caller makes from a plain number is checked in the caller's code, which
panics if it's out of range. The `read_` calls, and ones such as `Counter.of`, return none instead.

## What's only tested
- The text of each error, and of the numbers in it.
- That the ranges are as wide as this page says, and which spellings of a number are accepted.
- That the allowances suggested above are enough, on drawn tables of 70 rows and their excerpts.
- That a new program can add the package, and run the examples above.

In case a claim and the code share a mistake, rounding, printed tables and whole loops are also
compared with a model in big integers, up to the largest numbers and times.

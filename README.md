# gravimeter

A Stet package that converts a spring gravimeter's counter readings to milligals through the maker's
interval table, reduces a day's loop to station values and a misclosure, and reduces a survey to known
gravity. The arithmetic is exact, and each value is rounded once, half to even.

Add it to a program with `stet add PATH/TO/gravimeter survey/gravimeter`, and then:

```stet
import survey/gravimeter { Calibration, Interval, Observation }
import time

fn main() {
  rows = [
    Interval { start: 2000, base: 2046.9, factor: 1.02345 },
    Interval { start: 2100, base: 2149.245, factor: 1.02331 },
  ]
  calibration = Calibration.new(rows, 2200)  // The last interval ends at 2200.
  Console.print("{calibration.convert(2110.5, 3)}")  // 2159.990

  start = time.parse("2026-06-01T08:00:00Z") else panic("that's a valid time")
  observations = [
    Observation { station: "Base", time: start, reading: 2090 },
    Observation { station: "Ridge", time: start + 30m, reading: 2110.5 },
    Observation { station: "Base", time: start + 1h, reading: 2090.02 },
  ]
  ledger = gravimeter.reduce_loop(calibration, observations, :per_hour(0.015), 3)
  for entry in ledger.entries { Console.print("{entry.station} {entry.value} {entry.difference}") }
  Console.print("misclosure {ledger.misclosure}")  // misclosure 0.006
}
```

demo/main.stet is a longer example, which `stet run demo/main.stet` builds and runs.

## A table as it's printed
Makers round each base that they print, so it misses the interval below by a little, and
`Calibration.new` rejects the table. Give it to `Calibration.from_printed`, with an allowance in mGal
and the value that's printed for the table's end:

```stet
import survey/gravimeter { Calibration, Interval }

fn main() {
  printed = [
    Interval { start: 2000, base: 2046.90, factor: 1.02345 },
    Interval { start: 2100, base: 2149.24, factor: 1.02331 },
    Interval { start: 2200, base: 2251.58, factor: 1.02318 },
  ]
  calibration = Calibration.from_printed(printed, 2300, 0.005, end_value: 2353.89)
  Console.print("{calibration.intervals[1].base}")  // 2149.245000000
  Console.print("{calibration.convert(2300, 3)}")  // 2353.894
}
```

The first base, the starts, the factors and the end are used as given. Each later base is worked out
exactly, as the worked-out base before it plus that interval's width times its factor. The printed
one only catches typing mistakes: if it's further from the worked-out one than the allowance, the
table is rejected. The result is an ordinary calibration, whose `intervals` have the worked-out bases.

**Give the `end_value`,** since nothing else catches a mistyped end or last factor. It has a base's range,
and is checked last: if it's further than the allowance from the exact value at the end, the table is
rejected, with the end as the boundary. It changes no value. If it's left out or is none, the end isn't
checked, so deal with a none from `read_base` before you pass its result on.

Choose the smallest allowance that the maker's rounding needs, since a mistake within it goes unseen:

| With bases printed to 0.01 mGal | Allowance |
|-|-|
| A table from an exact first base | 0.005 |
| An excerpt whose first base is itself rounded | 0.01 |

Those suppose that the maker worked out the bases from the factors as they're printed. An error names
the boundary where a mistake first shows, and the mistake may be in a start, a factor or the first
base below it.

## A survey
A loop gives values on the meter's scale. To get gravity, tie the observations to known stations:

```stet
import survey/gravimeter {
  Calibration, Correction, Counter, Interval, KnownStation, SurveyObservation,
}
import time

fn seen(station: Str, clock: Str, reading: Counter, correction: Correction) -> SurveyObservation {
  moment = time.parse("2026-06-01T{clock}:00Z") else panic("these times are valid")
  SurveyObservation { station, time: moment, reading, correction }
}

fn main() {
  printed = [
    Interval { start: 2000, base: 2046.90, factor: 1.02345 },
    Interval { start: 2100, base: 2149.24, factor: 1.02331 },
    Interval { start: 2200, base: 2251.58, factor: 1.02318 },
  ]
  calibration = Calibration.from_printed(printed, 2300, 0.005, end_value: 2353.89)
  known = [KnownStation { name: "Base", gravity: 979_812.345 }]
  observations = [
    seen("Base", "08:00", 2090, 0.02),
    seen("Ridge", "09:00", 2210.5, 0.045),
    seen("Base", "10:00", 2090.03, 0.06),
    seen("Quarry", "11:00", 2051.306, 0.031),
    seen("Ridge", "12:00", 2211.562, 0.008),  // This dial was misread by one unit.
    seen("Ridge", "12:10", 2210.561, 0.005),
    seen("Base", "13:00", 2090.05, -0.012),
  ]

  survey = gravimeter.reduce_survey(calibration, known, observations, 3)
  for entry in survey.entries { Console.print("{entry.station} {entry.value} {entry.difference}") }
  for stretch in survey.stretches {
    // Positions are counted from 0.
    Console.print("stretch {stretch.from + 1} to {stretch.to + 1}: {stretch.misclosure}")
  }

  Console.print("misclosure {survey.misclosure}")
  for station in survey.stations {
    Console.print(
      "{station.name}: visits {station.visits}, gravity {station.gravity}, spread {station.spread}"
    )
  }
}
```

It prints each observation's gravity and its difference from the one before, then the misclosures, and
then the list of stations:

```text
Base 979812.345 0.000
Ridge 979935.644 123.299
Base 979812.345 -123.299
Quarry 979772.701 -39.644
Ridge 979936.692 163.991
Ridge 979935.668 -1.024
Base 979812.345 -123.323
stretch 1 to 3: 0.070
stretch 3 to 7: -0.051
misclosure 0.019
Base: visits 3, gravity 979812.345, spread 0.000
Ridge: visits 3, gravity 979935.668, spread 1.048
Quarry: visits 1, gravity 979772.701, spread 0.000
```

**A correction is added** to the converted reading, to give the *corrected value*. So if the tide makes
the meter read 0.02 mGal low, the correction is +0.02. A meter above the station's mark reads low too,
so its height gives a positive correction. The crew works it out, in mGal, and it's zero if left out.

Every observation at a known station is a *control visit*, whose *offset* is its corrected value less
the known gravity. A survey starts and ends with one, at the same station or different ones. A
*stretch* runs from one control visit to the next, and along it the offset changes steadily with time.
An observation's gravity is its corrected value less its offset.

A stretch's misclosure is its later offset less its earlier one, each rounded once. The survey's is
the same, of the last and first offsets.

**Check each stretch's misclosure.** A mistyped known gravity, a dial that's misread at a control visit
or a jolt to the meter shows there. It's treated as drift, so the control visits still come out at
their known gravities, and it may cancel out of the survey's misclosure. A mistyped gravity shows only
in a stretch that joins its station to a different one. In a survey that visits just one known
station, as above, it shifts every gravity alike and goes unseen.

**A misspelled known station is refused,** if its name isn't known but *resembles* one that is. Two
names resemble each other if they're equal once the letters A to Z are put in one case, and spaces,
tabs, line feeds, carriage returns and form feeds are taken off both ends. So "base" and "Base " both
resemble "Base". Nothing else counts: "Bsae" for "Base", "B1" for "B 1" or "ås" for "Ås" is taken as a
new station, and its control visit is lost. Otherwise names are compared exactly. Known stations may
resemble each other, and so may stations that aren't known.

**`stations` has one gravity for each station** that was visited, in the order of first visits. It's the
median of all its visits, in whichever stretches they fall: the middle one by size, or halfway between
the middle two. So with three visits or more, one misread dial at that station doesn't spoil it, as
Ridge shows. Its `spread` is its highest entry less its lowest, and a wide one marks a station to read
again. With one visit, or at a known station, the spread is always zero, so it says nothing about the
reading.

**The median doesn't guard against a misread control visit.** That moves the other stations' entries in
the stretches on both sides of it, so a station can be wrong and still have a spread of zero.

**Check the dates, and look for repeated lines.** A stretch has no longest time, so a date that's typed
too late at the last control visit thins out the drift, and changes gravities but no misclosure. A line
that's entered twice counts as two visits, so a repeated misreading can spoil the median.

The median is taken of the exact gravities, and then rounded once, half to even. With an even number
of visits, its last place can differ by one from what the rounded entries would give. Visits at exactly
120.0006 and 120.0016 have the entries 120.001 and 120.002, and the station is listed at 120.001.

## The calls
| Call | What it does | Fails with |
|-|-|-|
| `Calibration.new(intervals, end)` | Checks a table. In each interval, a value is `base + (reading - start) × factor`. | `TableError`: no intervals, a factor that isn't positive, starts that don't rise to `end`, or a boundary where two intervals disagree |
| `Calibration.from_printed(rows, end, allowance, end_value)` | Works out a printed table's later bases, and checks the printed ones against them. Then it checks `end_value`, which is optional. | First `TableError`, for the first three reasons above. Then `BaseError`, at the lowest wrong boundary: `:beyond_allowance`, or else `:does_not_fit` if the worked-out base needs more than nine digits on either side of the point. Last, `:beyond_allowance` at `end`, for the end value |
| `calibration.convert(reading, places)` | Converts one reading, to between 0 and 18 decimal places. With 18, the value is exact. | `OutsideTable`, if the reading is below the first start or above `end` |
| `reduce_loop(calibration, observations, drift, places)` | Returns a `Ledger`, with a value and a difference for each observation, the `misclosure`, and the `raw_misclosure` before drift. | `LoopError`: fewer than two observations, a last station that isn't the first, time that runs backward, a reading outside the table, or `:from_closure` on a loop that takes no time |
| `reduce_survey(calibration, known, observations, places)` | Returns a `Survey`, with a gravity (as `value`) and a difference for each observation, the `stretches`, the `misclosure`, and the `stations`, each with its `name`, `visits`, `gravity` and `spread`. | `SurveyError`: a known station that's listed twice, fewer than two observations, a first or else a last observation that isn't at a known station, time that runs backward, a reading outside the table, a stretch that takes no time and has an observation between its control visits, or an observation whose name isn't known but resembles a known station's |

| A loop's drift | What's subtracted from each value |
|-|-|
| `:uncorrected` | Nothing |
| `:per_hour(rate)` | `rate` mGal for each hour since the first observation |
| `:from_closure` | The steady drift that brings the last value back to the first |

A loop's differences and misclosures are subtractions of the reported values, which is why they add up.

Readings, bases, factors, allowances, rates, gravities and corrections have up to nine digits on each
side of the point, and a reading or an allowance can't be negative. To get one from text, call
`read_counter`, `read_base`, `read_factor`, `read_allowance`, `read_drift_rate`, `read_gravity` or
`read_correction`, which return none for a number that doesn't fit, and never round it. A result is a
`Milligals`, which is `units / 10^places` and prints with all of its places.

Since a base has nine places, each interval but the last needs a width times its factor that fits in
nine places too. It always does if the starts are whole. If they aren't, it's enough that the width
and the factor have at most nine places between them. A width of 0.5 with a factor of 1.000000001
gives 0.5000000005, and neither call accepts that table.

## What's proved
**Tables**
- `Calibration.new` accepts a table exactly when it has an interval, its factors are positive, its
  starts rise to its end, and its intervals agree at every boundary.
- `Calibration.from_printed` accepts a table exactly when it has an interval, its factors are positive,
  its starts rise to its end, each worked-out base fits and is within the allowance of the printed
  one, and any end value is within the allowance of the exact value at the end. It uses exactly the
  worked-out bases. The first base, the starts, the factors and the end are as given.
- A table that's accepted with an end value converts its end to within the allowance of that value,
  before rounding. It makes the same calibration as it would without one.
- With an allowance of zero and no end value, the two calls accept the same tables, and make equal
  calibrations.
- An error holds the first wrong factor or start, or else the lowest wrong boundary. With a boundary,
  `new` gives the exact value from each side. `from_printed` gives the exact worked-out base, and the
  printed one too if they're further apart than the allowance. It names the end, with the exact value
  there and the end value, only if nothing else is wrong.

**Readings,** with a calibration from either call
- Every reading in the table is converted. One outside it is refused, with an error that holds the
  reading and the table's ends.
- A converted reading is the exact value, rounded once, half to even. With 18 places, it's exact.
- A reading on a boundary gets the same value from either neighbor.
- A higher reading never converts to a lower value, at the same number of places.

**Loops**
- A loop is refused exactly when one of its reasons under "The calls" applies. The error gives the
  first that does. For a wrong time or reading, it names the first such observation and its station.
- Each value is the exact value less any exact drift, rounded once, half to even. With no drift, it's
  what `convert` gives the reading.
- The misclosure is the last value less the first. The raw one is what that would be with no drift.
- A loop that returns to its starting reading with no drift closes to exactly zero. So does any loop
  whose drift is taken from its closure.
- The differences between any two entries add up to exactly the difference of their values. That
  misses the exact difference by at most one unit of the last place, so rounding doesn't build up.

**Surveys**
- A survey is refused exactly when one of its reasons under "The calls" applies. The error gives the
  first that does, and names the first observation or stretch with that fault, or the station whose
  second listing comes first. For a misspelling, it also names the first-listed known station that the
  name resembles, visited or not.
- In an accepted survey, every observation whose name resembles a known station's is a control visit.
  Which names resemble each other is decided by Stet's own `trim` and `lower_ascii`.
- There's an entry for each observation, in order, and a stretch from each control visit to the next.
- An entry's gravity is the exact corrected value less the exact offset, rounded once, half to even.
- A control visit comes out at its station's known gravity, rounded to the places asked for.
- Drift never overshoots. An entry's gravity is between what it would be with the offset at the start
  of its stretch and with the offset at the end, to within half a unit of the last place.
- A misclosure is the later offset, rounded, less the earlier one, rounded. A stretch's misses the exact
  change by at most one unit of the last place, so rounding can't hide a jolt that's bigger than that.
- Each difference is an entry's gravity less the one before. The differences add up to exactly the
  last gravity less the first, and the stretches' misclosures add up to exactly the survey's.
- A stretch that's reduced by itself is accepted. Its entries' gravities and its misclosure are the
  same as in the whole survey.

**A survey's stations**
- Each station that was visited is listed once, in the order of first visits, and no other is. Every
  observation counts as a visit to the one with its name.
- A station's gravity is the median of its visits' exact gravities, rounded once, half to even. Its
  spread is its highest entry less its lowest.
- Its gravity is never below its lowest entry, or above its highest. At least half of its entries are
  at or below it, and at least half are at or above it. So with three visits or more, one wrong entry
  can't take it outside the range of the others. But one misread control visit can make them all wrong.
- A known station that's visited is listed at its known gravity, rounded to the places asked for, with
  a spread of zero.

**Numbers, and every call**
- Each `read_` call returns exactly the number that its whole text spells, or none if there's no such
  number in its range. What a text spells is decided by Stet's own `decimal.read`.
- A `Milligals` prints as exactly its value, with its sign and all of its places.
- No call overflows, panics or runs forever.

`stet prove` fails if any of these is left to tests. The proofs assume that Stet's standard library
keeps its own claims, and that memory doesn't run out. They're about what the calls return: a `Ledger`,
a `Survey` or a `Milligals` is plain data, which a caller can build or change.

They take the field book as it's given. A known station's zero spread and a `:from_closure` loop's zero
misclosure hold even if a reading is wrong.

## What's checked at run time
The package's own code has no check that can panic. But a `Counter`, `Base`, `Factor`, `Allowance`,
`DriftRate`, `Gravity`, `Correction` or `Places` that a caller makes from a plain number is checked in
the caller's code, which panics if it's out of range. The `read_` calls, and ones such as `Counter.of`,
return none instead.

## What's only tested
- The text of each error, and of the numbers in it.
- That names resemble each other in just the ways that this page lists.
- That the ranges are as wide as this page says, and which spellings of a number are accepted.
- That the allowances suggested above are enough, on drawn tables of 70 rows and their excerpts.
- That a season of 200,000 observations against 20,000 known stations takes under three seconds, with
  short stretches or long ones, at a few stations or all different ones. It takes about a tenth of a
  second.
- That a new program that adds the package passes `stet prove` and `stet release` with no proofs of its
  own. That's tried with each example above, and with a program that makes every call, both with
  and without `must not panic`.

In case a claim and the code share a mistake, rounding, printed tables, whole loops and whole surveys
are also compared with a model in big integers, up to the largest numbers and times.

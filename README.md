# gravimeter

This Stet package is for programs that reduce a gravity crew's field book. It takes the table that's
printed for a spring gravimeter, and a day's readings of the meter's dial, and gives each station's
gravity in milligals (mGal). The arithmetic is exact, and each value is rounded once, half to even.

## From a printed table to each station's gravity
In your project, run `stet add PATH/TO/gravimeter survey/gravimeter`. Then save this as src/main.stet,
and run `stet run src/main.stet`.

```stet
import survey/gravimeter {
  Calibration, Correction, Counter, Interval, KnownStation, SurveyObservation,
}
import time

fn seen(station: Str, clock: Str, reading: Counter, correction: Correction) -> SurveyObservation {
  moment = time.parse("2026-06-01T{clock}:00Z") else panic("these times are valid")
  SurveyObservation { station, time: moment, reading, correction }
}

fn main() {
  printed = [
    Interval { start: 2000, base: 2046.90, factor: 1.02345 },
    Interval { start: 2100, base: 2149.24, factor: 1.02331 },
    Interval { start: 2200, base: 2251.58, factor: 1.02318 },
  ]

  // The table ends at 2300, and its printed values may be off by 0.005 mGal.
  calibration = Calibration.from_printed(printed, 2300, 0.005, end_value: 2353.89)
  known = [KnownStation { name: "Base", gravity: 979_812.345 }]
  observations = [
    seen("Base", "08:00", 2090, 0.02),
    seen("Ridge", "09:00", 2210.5, 0.045),
    seen("Base", "10:00", 2090.03, 0.06),
    seen("Quarry", "11:00", 2051.306, 0.031),
    seen("Ridge", "12:00", 2211.562, 0.008),  // This dial was misread by one unit.
    seen("Ridge", "12:10", 2210.561, 0.005),
    seen("Base", "13:00", 2090.05, -0.012),
  ]

  survey = gravimeter.reduce_survey(calibration, known, observations, 3)  // To three places.
  for station in survey.stations {
    Console.print(
      "{station.name}: visits {station.visits}, gravity {station.gravity}, spread {station.spread}"
    )
  }

  for stretch in survey.stretches {
    // Positions are counted from 0.
    Console.print("stretch {stretch.from + 1} to {stretch.to + 1}: {stretch.misclosure}")
  }

  Console.print("misclosure {survey.misclosure}")
  for entry in survey.entries { Console.print("{entry.station} {entry.value} {entry.difference}") }
}
```

It prints the stations, then the misclosures, and then each observation's gravity and its difference
from the one before:

```text
Base: visits 3, gravity 979812.345, spread 0.000
Ridge: visits 3, gravity 979935.668, spread 1.048
Quarry: visits 1, gravity 979772.701, spread 0.000
stretch 1 to 3: 0.070
stretch 3 to 7: -0.051
misclosure 0.019
Base 979812.345 0.000
Ridge 979935.644 123.299
Base 979812.345 -123.299
Quarry 979772.701 -39.644
Ridge 979936.692 163.991
Ridge 979935.668 -1.024
Base 979812.345 -123.323
```

**The table.** In each interval, a reading's value is `base + (reading - start) × factor`. Makers round
the bases that they print, so `from_printed` keeps the first base and works out each later one exactly
from the interval below. The printed bases and the optional `end_value` only catch typing mistakes: each
has to be within the *allowance* of the exact value. For bases printed to 0.01 mGal, allow 0.005, or 0.01
in an excerpt whose first base is itself rounded. That supposes that the maker worked out the bases from
the factors as they're printed.

**Corrections.** The crew works out a correction for the tide and the meter's height, in mGal. It's added
to the converted reading, and is zero if it's left out. If the tide makes the meter read 0.02 mGal low,
the correction is +0.02. A meter above the station's mark reads low too.

**Drift.** An observation at a known station is a *control visit*, and its *offset* is its corrected value
less the known gravity. A survey starts and ends with one, at the same station or different ones. Along a
*stretch*, from one control visit to the next, the offset changes steadily with time. An observation's
gravity is its corrected value less the offset at that time. A *misclosure* is the last offset of a
stretch or a survey less the first, each rounded once.

**Stations.** Each station that was visited is listed once, in the order of first visits. Its gravity is
the median of all its visits: the middle one by size, or halfway between the middle two. So with three
visits or more, one misread dial there doesn't spoil it, as Ridge shows. Its *spread* is its highest
entry less its lowest, and a wide one marks a station to read again. The median is taken before rounding,
so with an even number of visits its last place can differ by one from what the entries would give.

## Mistakes that can go unseen
- **Give the `end_value`,** since nothing else catches a mistyped end or last factor. If it's none, the end
  isn't checked, so deal with a none from `read_base` before you pass its result on.
- **Choose the smallest allowance** that the maker's rounding needs, since a mistake within it is accepted.
- **Check each stretch's misclosure.** A mistyped known gravity, a misread control visit or a jolt to the
  meter is treated as drift. It shows in a stretch, but may cancel out of the survey's misclosure.
- **Check the known gravities.** A mistyped one shows only in a stretch that joins its station to a
  different one. If a survey visits just one known station, as above, every gravity shifts alike.
- **Don't rely on a zero.** A misread control visit moves the entries in the stretches on both sides of it,
  so a station can be wrong and still have no spread. A known station, or one with a single visit, never
  has a spread, and a loop whose drift is taken from its closure never has a misclosure.
- **Check the names.** A misspelled known station is caught only if it *resembles* the right name, which
  means that they differ just in the case of A to Z, or in spaces, tabs, line feeds, carriage returns and
  form feeds at their ends. "Bsae" for "Base", "B1" for "B 1" or "ås" for "Ås" is taken as a new station,
  and its control visit is lost.
- **Check the dates.** A stretch has no longest time, so a date that's typed too late at the last control
  visit thins out the drift. That changes gravities, but no misclosure.
- **Look for repeated lines.** A line that's entered twice counts as two visits, so a repeated misreading
  can spoil the median.

## The other calls
`Calibration.new(intervals, end)` takes a table whose bases are exact. With a calibration from either
call, `calibration.convert(reading, places)` converts one reading.

`reduce_loop(calibration, observations, drift, places)` needs no known station, and gives values on the
meter's own scale. It returns a `Ledger`, with a value and a difference for each observation. Its
`misclosure` is the last value less the first, and its `raw_misclosure` is the same before drift is
subtracted. To see a loop, run `stet run demo/main.stet`. There are three kinds of drift:
- `:uncorrected` subtracts nothing.
- `:per_hour(rate)` subtracts that many mGal for each hour since the first observation.
- `:from_closure` subtracts the steady drift that brings the last value back to the first.

To get a number from text, call `read_counter`, `read_base`, `read_factor`, `read_allowance`,
`read_drift_rate`, `read_gravity` or `read_correction`. They return none if it doesn't fit, and never
round it.

## What's refused
A call fails for the first of its reasons that applies, and the error says where the fault is.

A table is refused with a `TableError` if it has no intervals, or else for the first row whose factor
isn't positive or whose start isn't below the next start or the end. After that:
- `Calibration.new` gives a `TableError` for the lowest boundary where two intervals disagree.
- `Calibration.from_printed` gives a `BaseError` for the lowest boundary whose base is beyond the
  allowance, or else doesn't fit the limits below. It checks the end value last. The mistake may be in a
  start, a factor or the first base below the boundary that's named.

`convert` fails with `OutsideTable` if the reading is below the table's first start or above its end.

A survey is refused with a `SurveyError` for these reasons:
1. A known station is listed twice.
2. There are fewer than two observations.
3. The first observation, or else the last, isn't at a known station.
4. An observation is earlier than the one before it.
5. A reading is outside the table.
6. A stretch takes no time, but has an observation between its control visits.
7. An observation's station isn't known, but its name resembles a known one.

A loop is refused with a `LoopError` for these:
1. There are fewer than two observations.
2. It doesn't end at the station where it began.
3. An observation is earlier than the one before it.
4. A reading is outside the table.
5. It takes no time, and its drift is `:from_closure`.

## Limits
- Every number that you give in mGal or counter units, and every factor and rate, has up to nine digits on
  each side of the point. A reading or an allowance can't be negative.
- A result is a `Milligals`, which is `units / 10^places`, and prints with all of its places. You
  may ask for 0 to 18, and with 18 a converted reading is exact.
- If you make a `Counter`, a `Gravity`, a `Places` or the like from a plain number that's out of range,
  your program panics. The `read_` calls, and ones such as `Counter.of`, return none instead.
- Each interval but the last needs a width times its factor that fits in nine places, as a base does. It
  always does if the starts are whole, or if the width and the factor have at most nine places between
  them.

## What's proved
- **Refusals.** A table, a reading, a loop or a survey is refused exactly when a reason above applies. The
  error gives the first one, with the right place and numbers.
- **Values.** Worked-out bases, converted readings, loops and surveys come to just what this page
  describes, with each value rounded once, half to even. An end value changes none of them.
- **Tables.** A reading on a boundary gets the same value from either interval, and a higher reading
  never converts to a lower value.
- **Adding up.** Differences add up to exactly the last value less the first, and the stretches'
  misclosures to the survey's. A loop that returns to its starting reading with no drift closes to zero.
- **Rounding doesn't build up.** A stretch's misclosure, or the difference of any two values in a loop, is
  within one unit of the last place of the exact one.
- **Surveys.** A control visit comes out at its known gravity, rounded. Apart from rounding, drift never
  overshoots the offsets at a stretch's ends. A stretch that's reduced alone gets the same gravities and
  misclosure.
- **Stations.** At least half of a station's entries are at or below its gravity, and at least half are
  at or above it.
- **Numbers.** A `read_` call returns exactly the number that its text spells, if that's in range, and a
  `Milligals` prints as exactly its value.
- **No call overflows, panics or runs forever.**

The proofs take the field book as it's given, and cover results as the calls return them. They assume
that memory doesn't run out, and that Stet's standard library keeps its own claims. That library decides
what a text spells, and how a name is trimmed and put in one case.

## What's only tested
- The errors have the right text.
- Names resemble each other in just the ways that this page lists.
- The ranges are as wide as this page says, and the usual spellings of a number are accepted.
- The suggested allowances are enough, on drawn tables of 70 rows and their excerpts.
- A season of 200,000 observations against 20,000 known stations takes under three seconds, with
  short stretches or long ones, at a few stations or all different ones. It usually takes about a tenth
  of a second.
- A program that adds the package can be proved and released with no proofs of its own. That's tried with
  the example above, with two smaller programs, and with one that makes every call.

In case a claim and the code share a mistake, rounding, printed tables, loops and surveys are also
compared with a model in big integers, up to the largest numbers and times.

# Reviews

## 2027-01-07, at c39d24f
One bug was found. No answer or error was wrong.

### Bug: a program that calls `reduce_survey` can't be released
- **Input.** Make a new folder with a copy of package.stet, and with README.md's third example, under
  "A survey", as src/main.stet. Run `stet add PATH/TO/gravimeter survey/gravimeter`, and then
  `stet release`.
- **The right answer.** It passes, and writes out/main. SPEC.md asks for "a package that other programs
  import", and `stet release` is how a program ships. README.md's other two examples are released this
  way, and so is the survey example at 6734cb1, before surveys listed their stations.
- **What it did.** It exits with 1, and builds nothing:

  ```text
  deps/survey.gravimeter/stations.stet:52: a caller doesn't meet this `proved require`. Fails in `Map.map` when self = Map { "": [] }.
  deps/survey.gravimeter/survey.stet:220: not proved: `reduce_survey` calls it, and doesn't prove it. The search got stuck at line 91.
  release: FAILED: callers have yet to meet the `proved require` at deps/survey.gravimeter/stations.stet:52.
  ```

  The program's `stet prove` fails too, with or without `--thorough`. The example from 6734cb1, which
  never reads `stations`, fails in the same way with today's package, so an upgrade stops a program
  that could ship before.
- **What still passes.** In that program, `stet build` and `stet prove deps` pass, and the built program
  prints the right list. The package's own `stet release` passes. test/readme.sh only runs the examples.

### What else was tried
All of it ran in new programs that add the package. The first two ran in both a plain build and a
development one, against a separate model in Python's exact fractions.
- 60,000 drawn tables with a loop or a survey, of which about 38,500 had one fault or several. They
  reached every error, with names that look like numbers or hold braces, tabs, NULs or accents. Every
  answer agreed, and so did each error's whole text.
- A table of 200,000 rows, with a survey and each kind of loop, of 200,000 observations. Also one
  station's visits in orders that slow some sorts, 100,000 visits that differ only at the 18th place or
  beyond, and 200,000 control visits at one time. The slowest reduction took 0.10 s.
- Numbers that don't come through a `read_` call: literals, `Counter.of`, floats, other Decimals, CSV and
  JSON. None that was out of range got in, and none was rounded unless the caller asked.
- Passing a gravity as a reading, ordering `Milligals` with `<`, and decoding a `Calibration` from JSON,
  which the compiler refuses.
- One calibration used by 32 tasks, each with the same survey moved by whole years. All agreed. Changing
  the rows afterward didn't change the calibration.

### For the owner to decide
These follow the rules as they're written, and are numbered on from the last review's five, which are
still open. In 6 to 8, the table gives each reading its own value, and there are three places. In 6 and
7, A is known at 100.

6. **Should a stretch have a longest time?** A mistyped date at the last control visit goes unseen. In
   A 08:00 10, three visits of X 09:00 30.1, A 10:00 10.2, X is 120.000. With the last one dated a day
   late, X is 120.092. Its spread is still 0.000, and the misclosures are still 0.200.
7. **Should a line that's entered twice be refused?** It counts as two visits, which can undo the median.
   In A 08:00 10, X 09:00 30, X 10:00 31 (for 30), X 11:00 30, A 12:00 10, X is 120.000. With the misread
   line entered twice, X is 120.500, and its spread is 1.000 either way. But a crew may also get the same
   reading twice in a minute.
8. **Should `:from_closure` use a visit to the loop's first station along the way?** NOTES.md says that it
   doesn't. In the loop A 08:00 10, X 09:00 30.2, A 10:00 10.4, A 12:00 10, X is 20.200 above A, where a
   survey of the same readings gives 20.000. Both misclosures are 0.000. Only A's middle entry shows it.
9. **Should a table's end be checked against its intervals' widths?** With 23000 typed for 2300 in
   README.md's printed table, a reading of 2910.5, typed for 2210.5, is converted to 2978.545 and isn't
   refused. README.md names the unchecked last factor, but not the unchecked end.

## 2027-01-07, at 1316bca
No bug was found in the code. README.md promised too much about a misread dial: see question 1.

### What was tried
All of it ran in a new, built program that adds the package.
- 40,000 drawn conversions, loops and surveys, against a separate model in Python's exact fractions.
  They had printed tables with and without a typo, readings on boundaries, many ties, shared times,
  the largest numbers, times 30,000 years apart, 0 to 18 places, and empty or look-alike names. Every
  answer agreed.
- 200,000 spellings for `read_counter` and `read_gravity`, including exponents, numbers that would
  wrap in 64 bits, and a million digits. Each was read exactly or refused, as it should be.
- Surveys of 200,000 observations: at one station with equal, rising, falling or alternating readings,
  at known stations only, and at different ones with 250-byte names. The slowest took 0.11 s.
- Building or changing a `Calibration` by hand, which the compiler refuses.
- Five slips in a copy: a panic and an endless loop in an error's text, two claims left to tests, and
  a wrong median. `stet prove` refused each.

### For the owner to decide
Each of these follows the rules as they're written, but can hurt a crew. In 1, 2 and 5, the table gives
each reading its own value, A is known at 100, and there are three places.

1. **Should a station be marked when one of its stretches has a wide misclosure?** The median doesn't
   guard against a dial that's misread at a known station. In A 08:00 10, X 09:00 30, A 10:00 11 (for
   10), X 11:00 30, X 11:00 30, A 12:00 10, X should be 120.000. It's listed with three visits at
   119.500. Its spread, A's spread and the survey's misclosure are all 0.000. Only the stretches'
   misclosures show it, as 1.000 and -1.000. README.md said that with three visits "one misread dial
   doesn't spoil it". That's true only of the station's own dial.
2. **Should a name that differs from a known one only in case or spaces be refused?** It's taken as a
   new station, so a control visit is lost. In A 08:00 10, X 09:00 30.2, A 10:00 10.4, A 12:00 10, X is
   120.000, and the stretches' misclosures are 0.400 and -0.400. With "a" at 10:00, X is 120.200, and
   the one misclosure is 0.000. The only sign is an extra station in the list.
3. **Should a table be able to give the value at its end, to check the last factor?** In README.md's
   survey, with 1.20318 typed for 1.02318, the table is accepted, Ridge moves by 1.9 mGal, and no
   misclosure changes. A typo within the allowance goes unseen too: 1.02339 for 1.02331 passes at
   0.005, and moves the value at 2300 from 2353.894 to 2353.902. README.md names both gaps.
4. **Is a survey with just one known station enough?** In README.md's survey, 979821.345 typed for
   979812.345 moves every gravity by 9 mGal, and no misclosure or spread changes. README.md says so.
5. **Is the median of the exact gravities, or of the entries?** This is NOTES.md's open question. Visits
   at exactly 120.0006 and 120.0016 are listed at 120.001, where a crew that works from the entries
   gets 120.002.

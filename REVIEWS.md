# Reviews

## 2027-01-07, at 1316bca
No bug was found in the code. README.md promised too much about a misread dial: see question 1.

### What was tried
All of it ran in a new, built program that adds the package.
- 40,000 drawn conversions, loops and surveys, against a separate model in Python's exact fractions.
  They had printed tables with and without a typo, readings on boundaries, many ties, shared times,
  the largest numbers, times 30,000 years apart, 0 to 18 places, and empty or look-alike names. Every
  answer agreed.
- 200,000 spellings for `read_counter` and `read_gravity`, including exponents, numbers that would
  wrap in 64 bits, and a million digits. Each was read exactly or refused, as it should be.
- Surveys of 200,000 observations: at one station with equal, rising, falling or alternating readings,
  at known stations only, and at different ones with 250-byte names. The slowest took 0.11 s.
- Building or changing a `Calibration` by hand, which the compiler refuses.
- Five slips in a copy: a panic and an endless loop in an error's text, two claims left to tests, and
  a wrong median. `stet prove` refused each.

### For the owner to decide
Each of these follows the rules as they're written, but can hurt a crew. In 1, 2 and 5, the table gives
each reading its own value, A is known at 100, and there are three places.

1. **Should a station be marked when one of its stretches has a wide misclosure?** The median doesn't
   guard against a dial that's misread at a known station. In A 08:00 10, X 09:00 30, A 10:00 11 (for
   10), X 11:00 30, X 11:00 30, A 12:00 10, X should be 120.000. It's listed with three visits at
   119.500. Its spread, A's spread and the survey's misclosure are all 0.000. Only the stretches'
   misclosures show it, as 1.000 and -1.000. README.md said that with three visits "one misread dial
   doesn't spoil it". That's true only of the station's own dial.
2. **Should a name that differs from a known one only in case or spaces be refused?** It's taken as a
   new station, so a control visit is lost. In A 08:00 10, X 09:00 30.2, A 10:00 10.4, A 12:00 10, X is
   120.000, and the stretches' misclosures are 0.400 and -0.400. With "a" at 10:00, X is 120.200, and
   the one misclosure is 0.000. The only sign is an extra station in the list.
3. **Should a table be able to give the value at its end, to check the last factor?** In README.md's
   survey, with 1.20318 typed for 1.02318, the table is accepted, Ridge moves by 1.9 mGal, and no
   misclosure changes. A typo within the allowance goes unseen too: 1.02339 for 1.02331 passes at
   0.005, and moves the value at 2300 from 2353.894 to 2353.902. README.md names both gaps.
4. **Is a survey with just one known station enough?** In README.md's survey, 979821.345 typed for
   979812.345 moves every gravity by 9 mGal, and no misclosure or spread changes. README.md says so.
5. **Is the median of the exact gravities, or of the entries?** This is NOTES.md's open question. Visits
   at exactly 120.0006 and 120.0016 are listed at 120.001, where a crew that works from the entries
   gets 120.002.

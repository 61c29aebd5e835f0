# Notes

## Open questions about the spec
- **Should a printed table's own rounding be forgiven?** Makers often print each base rounded, say to 0.01 mGal, so it misses the interval before it by a little. The spec rejects a table whose intervals disagree, so such a table is rejected, with no tolerance. The error gives the base that would agree, for one boundary at a time. The alternative is a call that works out every later base from the first base and the factors.
- **Does a base need more than nine places?** It has nine, and a boundary's exact value can need 18. Then no base agrees, and the table can't be entered: `read_base` refuses the value that the error gives. That can't happen if every interval starts at a whole counter unit. The alternative is a base with 18 places, which wouldn't fit in a Decimal.
- **What is rounded "once per tie"?** To a surveyor, a tie is also the difference between two stations. Differences that were each rounded wouldn't add up exactly, so each station's value is rounded once, and differences and misclosures are subtractions of those values. One of them can be up to one unit of the last place from the exact difference. So an exact misclosure of 0.001 is reported as 0.002 if the loop goes from 0.0005 to 0.0015, and as 0.000 if it goes from 0.0015 to 0.0025. The alternative is to round the exact misclosure, which then wouldn't always be the sum of the differences.
- **May a factor be zero or negative?** The spec only says what holds with positive ones. Any other is taken for a typing mistake, and the table is rejected.
- **Which drift settings are there?** The spec names none. There are three: no drift, a known rate, and a rate taken from the loop's own closure. All are linear in time. The closure's rate comes from the first and last observations, and ignores any visit to that station in between.
- **May a loop end at another station?** The spec doesn't say. It's refused, since its misclosure would include the real difference between the two stations. The alternative is to take their known values too.

## Rules that must always hold
1. A reading on a boundary gets the same value from either neighboring interval. A table where they disagree is rejected, and the error names the boundary.
2. A converted reading or a station's value is the exact value, less any drift, rounded once, half to even.
3. A higher reading never converts to a lower value.
4. A loop that returns to its starting reading with no drift closes to exactly zero.
5. The station differences along a loop add up to exactly the difference of its end values.

## Other rules
- Observations may share a time, since field books often give only the minute.
- A station that's visited more than once gets an entry for each visit. Visits aren't averaged.
- Station names are compared exactly, so a loop from "Base" to "base" isn't closed.
- An error's text counts observations from 1, and its `index` counts them from 0.
- A table with several wrong boundaries is rejected for the lowest. Its factors and order are checked first.
- A number in text may have a sign, spare zeros or an exponent of up to three digits, as in "2.0935e3". Spaces and commas are refused.

# Notes

## Open questions about the spec
None.

## Rules that must always hold
1. However a calibration was made, a reading on a boundary gets the same value from either neighboring interval. `Calibration.new` rejects a table where they disagree, and the error names the boundary.
2. A converted reading or a station's value in a loop is the exact value, less any drift, rounded once, half to even. A loop's differences and misclosures are subtractions of those values.
3. However a calibration was made, a higher reading never converts to a lower value.
4. A loop that returns to its starting reading with no drift closes to exactly zero.
5. The station differences along a loop add up to exactly the difference of its end values.
6. In an accepted printed table, every base that's used is within the allowance of the printed one. The first base, the starts, the factors and the end are as they were given.
7. With an allowance of zero and no end value, `Calibration.from_printed` accepts exactly the tables that `Calibration.new` does, and they give the same values.
8. In a survey, a gravity is the exact corrected value less the exact offset, rounded once, half to even. A misclosure is the later offset, rounded once, less the earlier offset, rounded once.
9. A control visit always comes out at its station's known gravity, rounded to the places asked for.
10. A stretch stands alone: reduced by itself, it gets the same gravities and the same misclosure as in the whole survey.
11. A survey's differences add up to exactly the last gravity less the first, and its stretches' misclosures add up to exactly the survey's.
12. Every observation in a survey counts as a visit to exactly one listed station, the one with its name.
13. A station's gravity is the median of its visits' exact gravities, rounded once, half to even. Its spread is its highest entry less its lowest.
14. A station's gravity is never below the lowest of its entries, or above the highest.
15. A known station that's visited is listed at its known gravity, rounded to the places asked for, with a spread of zero.
16. A program that imports the package can be proved and released with no proofs of its own, whichever calls it makes.
17. In an accepted survey, every observation whose name resembles a known station's is a control visit.
18. A table that's accepted with an end value converts its end to within the allowance of that value, before rounding, and converts every reading as it would without one.

## Other rules
- A printed table's later bases are worked out exactly, each from the worked-out base before it. The printed ones only catch typing mistakes, and may miss by the allowance in either direction, but no more.
- A base has nine digits on each side of the point. A printed table is rejected if a worked-out base needs more. Where the same boundary also misses the allowance, the error is the one about the allowance.
- A printed table's end value is checked last, against the exact value at the end, which needn't fit a base. A miss gets the same error and text as a printed base's, with the end as the boundary.
- A factor that isn't positive is rejected.
- A loop has three drift settings, all linear in time: no drift, a known rate, and a rate taken from the loop's own closure. The closure's rate comes from the first and last observations, and ignores any visit to that station in between.
- A loop ends at the station where it began.
- Observations may share a time, since field books often give only the minute. Two control visits in a row that share one each keep their own offset, but a stretch that takes no time can't have an observation between them.
- A station that's visited more than once gets an entry for each visit. A survey also lists it once, in the order of first visits, and counts its visits in every stretch. A loop has no such list.
- Station names are compared exactly, so a loop from "Base" to "base" isn't closed. A survey that starts or ends at "base", where only "Base" is known, is refused for that end, and not for the resemblance.
- One known station is enough, and a stretch has no longest time. A line that's entered twice is two visits. A station isn't marked for its stretches' misclosures.
- A known station that's listed twice is refused, even with the same gravity, and even if it's never visited. The error names the one whose second listing comes first, which is B in A, B, B, A.
- A known station that's never visited isn't among a survey's stations. It changes nothing, unless an observation is refused for resembling it.
- A season of 200,000 observations against 20,000 known stations takes a few seconds at most, whether its stretches are short or long, and whether it visits a few stations or all different ones.
- An error's text counts observations from 1, and its `index` counts them from 0. A stretch's `from` and `to` count from 0 too.
- A table with several wrong boundaries is rejected for the lowest. Its factors and order are checked first.
- A number in text may have a sign, spare zeros or an exponent of up to three digits, as in "2.0935e3". Spaces and commas are refused.

# Notes

## Open questions about the spec
None.

## Rules that must always hold
1. However a calibration was made, a reading on a boundary gets the same value from either neighboring interval, and a higher reading never converts to a lower value. `Calibration.new` rejects a table whose intervals disagree, and the error names the boundary.
2. In an accepted printed table, the first base, the starts, the factors and the end are as they were given. Every base that's used is within the allowance of the printed one. Any end value is within the allowance of the exact value at the end, and changes no converted reading.
3. With an allowance of zero and no end value, `Calibration.from_printed` accepts exactly the tables that `Calibration.new` does, and they give the same values.
4. Every value is worked out exactly, and then rounded once, half to even. That holds of a converted reading, a loop's value less its drift, a survey's corrected value less its offset, an offset itself, and the median of a station's visits.
5. Every difference, misclosure and spread is one such rounded value less another. So the differences in a loop or a survey add up to exactly its last value less its first, and the stretches' misclosures add up to exactly the survey's.
6. A loop that returns to its starting reading with no drift closes to exactly zero.
7. A known station that's visited comes out at its known gravity, rounded to the places asked for, at every visit and in the list of stations, where its spread is zero.
8. A stretch stands alone: reduced by itself, it gets the same gravities and the same misclosure as in the whole survey.
9. Every observation in a survey counts as a visit to exactly one listed station, the one with its name. A station's gravity is never below the lowest of its entries, or above the highest.
10. In an accepted survey, every observation whose name resembles a known station's is a control visit.
11. A program that imports the package can be proved and released with no proofs of its own, whichever calls it makes.

## Other rules
- A calibration from a printed table has the worked-out bases in its `intervals`.
- An end value has a base's range, but the exact value that it's checked against needn't fit a base. A miss gets the same error and text as a printed base's, with the end as the boundary.
- A loop's closure gives its drift from the first and last observations, and ignores any visit to that station in between.
- Observations may share a time, since field books often give only the minute. Two control visits in a row that share one each keep their own offset.
- Station names are compared exactly, so a loop from "Base" to "base" isn't closed, and only a survey looks for names that resemble each other. Known stations may resemble each other, and so may stations that aren't known.
- The error for a misspelling names the first-listed known station that it resembles. Apart from that check, a known station that's never visited changes no result.
- A known station that's listed twice is refused even with the same gravity, and even if it's never visited. The error names the one whose second listing comes first, which is B in A, B, B, A.
- Where several observations or stretches have the same fault, the error names the first. Its text counts observations from 1, and its `index`, `from` and `to` count them from 0.
- A number in text may have a sign, spare zeros or an exponent of up to three digits, which may have a sign too, as in "2.0935e3" or "20935e-1". Spaces and commas are refused.

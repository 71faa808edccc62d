# Notes

## Open questions
- The spec doesn't say what an exported table looks like. We take it to be delimited text, such as CSV or TSV, with a header row.
- It doesn't say what a missing value looks like. We take an empty cell, `NULL`, `null` and `\N`, quoted or not. `NA` is a value, since it's also Namibia's code.
- It speaks only of pairs of columns, so we don't look for keys that span several columns.

## Rules that must always hold
1. Overlap counts and predicted join sizes are exactly what a plain, row-by-row join gives.
2. A missing value never matches anything, not even another missing value.
3. Values match only if they're spelled the same: `007` is never `7`.
4. A column with duplicates is never proposed as a unique key.
5. If several keys could explain a column, I see them all, together.
6. Two columns of small counters are never called a link on their values alone.
7. No join is suggested that would multiply my rows, unless it comes with a warning.

# Notes

## Rules that must always hold
1. Overlap counts and predicted join sizes are exactly what a plain, row-by-row join gives, on one column or on all the parts of a key of several.
2. A missing value never matches anything, not even another missing value, however it's padded. It never stops a column from being a unique key.
3. Values match only if they're spelled the same: `007` is never `7`. On a key of several columns, every part must be present and spelled the same, so `("1", "23")` is never `("12", "3")`, whatever characters the parts contain.
4. A column or a combination with duplicates is never proposed as a unique key, or offered as `instead`.
5. If several keys could explain a column, they're all shown, together. The exception is a key whose reverse is the better link, which is shown only under that key, and doesn't make the column AMBIGUOUS.
6. Two columns of small counters are never linked on their values alone, for sharing a name for a row's position, or just for sharing a file name that says nothing.
   - The exception is that files in one subfolder whose names say nothing pass for parts of one table, if the subfolder's name says something. So the `id` counters of `legacy/0001` and `legacy/0002` can be linked, and so can those of `book/Sheet1` and `book/Sheet2`, or of `db/table1` and `db/table2`.
   - A column is small if most of its distinct values are integers, and at most a quarter of those are above its limit, and at most a quarter below minus that. The limit is 1,000, or ten times the number of those integers if that's more. So 963..1012 is small and 964..1013 isn't, and a counter from 1 is small at any length. It's enough for one of the two columns to be small.
7. No join that would multiply rows is suggested without a warning.
8. With `--table`, every link or warning from or to a named table is kept, with the verdict, score and counts that it has in the whole map.
9. A column that names another table and shares a value with its identifier is linked to it, and warned of if that multiplies rows.

## Other rules

### Files
- A table's name is its path below the folder, or its file's name, without the extension. Tables whose names clash go by their whole paths.
- Hidden files and folders are passed over.
- A file that's reached both directly and through a symbolic link goes by its direct name, whichever comes first. One that's reached only through links goes by its own name in a linked folder, or else by the first link's. A link partway along an operand, as `latest` is in `latest/customers.csv`, counts as direct, since the program may look only at what's named.
- A .tsv file is split at tabs and a .psv file at bars. Any other is split at the commonest of comma, tab, semicolon and bar in its header.
- Quoting is CSV's in every file, but a quote in the middle of an unquoted cell is an ordinary character. So is one after a space, so `a, "NULL"` and `a, ""` end in a value.
- A blank or repeated column name gets its position added, as in `id#3`. Spaces around a column's name are dropped.
- A blank line is skipped, except in a table of one column, where it's a missing value.
- A table is skipped whole if it can't be read, is UTF-16 (going by a byte order mark, or a zero byte in its header), has a malformed row, or is seen to shrink or change its header during the run, since counts from part of it would be wrong. A missing operand or a folder that can't be listed stops the run.
- In an error's line number, each LF, CRLF and lone CR counts as one line ending, inside quotes too.

### Values
- A missing value is missing whether it's quoted or not, and spaces and tabs around the text of `--missing` are ignored. With `--keep-nulls`, a cell of only spaces and tabs is still missing, and ` NULL` is a value, which isn't `NULL`. `NA` is a value, since it's also Namibia's code.
- Values are compared byte for byte after unquoting, so case and spaces matter. Spaces around a value don't stop it from being a small number, a date or an amount. Bytes that aren't UTF-8 are compared exactly, and shown as U+FFFD.
- Integers that aren't small are a run of numbers if their middle half spans at most five times their count, and otherwise they're distinctive. With no help from the names, a run is at best a possible link, and only if ten values are shared and the referring column has more than one extra row for ten values. So 200 rows of 1001..1050 are a possible link to ids 1001..1050, and so are the years 1990..2020 to ids 1900..2059.
- An amount is written like `12.50`, `12,5`, `.5`, `1.5e-05`, `1,000,000` or `1.000,25`, with or without a minus sign. One of those, or a whole number, is also an amount if it has `$`, `€`, `£` or `¥` before or after it, or `%` after it, with only ordinary spaces between.
- A date is a day, a month and a year, and starts with a digit, as `2024-01-31`, `1/2/24` and `31-JAN-24` do. The same one of `-`, `/` and `.` comes between its parts. Its month is a number or three letters, and letters may also have one space or nothing on each side. A time may follow after a space or a `T`, or after a colon if the month is letters.
- No other spelling counts as a date or an amount. So `Jan 5, 2024`, `2024-01`, `+1.5` and `12 kg` are distinctive, and `20240131` is an integer.

### Links and warnings
- A column with missing values but no duplicates counts as unique, with a slightly lower score. A column with no values doesn't.
- Containment is the share of a column's distinct values that the target has. A row with a missing value isn't an orphan, but a left join keeps it.
- A column with duplicates is shown as a damaged key if it has at most one extra row for ten values, or if it's named as its table's identifier and either comes first or is named by the referring column, as `customers.id` is by `customer_id`.
- A column gets neither link nor warning with one whose name ends in `id`, if it's called just `number`, `num`, `no`, `nr` or `code`, holds small numbers with more than one extra row for ten values, and its table has its own id column, such as `id` or `address_id` in `addresses`. A `key` or a `uuid` doesn't count as that column. It still refers to a table that it names, such as `codes`. If both are likely references to one key, rule 7 comes first, and they're still warned of.
- If two columns could each refer to the other, only the better direction is shown, going by names and then by score. In a tie, both are. But a column with duplicates hides its link to a unique key only if that key's name points to it, as `profiles.customer_id` does to `customers.id`.
- Columns of one table are compared too, which finds `manager_id`.
- A join is warned of if a damaged key repeats rows of the column that refers to it, or if two related columns each repeat the other's rows. Columns are related by their names, by sharing most of their distinctive values, or by being likely references to one key. Joining a sound key to its references isn't warned of, and nor is joining unrelated columns.

### Names
- Names are understood as English. A name that two columns share suggests a link only if it has a word such as `id` or `code`, or if the target is its table's first column.
- A column spells out a table's whole name if it has that name alone, before words such as `id` and `code`, or after `id`, `fk` or `pk`. A name of several words may also follow others, as in `billing_country_code`. The whole name is the file's, or that of a folder that the table goes by, with or without its suffix, and whatever its punctuation and plurals.
- So `customer_data.customer_id` and `customers_archive.customer_id` name `customers`. A column that spells out its own table's whole name is that table's identifier, and doesn't name another table that's called the same.
- Beside `id` or `book_copy_id` in `book_copies`, `book_id` isn't what `book_copy_id` refers to.
- Three or four letters may be short for a longer word, so `cust_id` is the key of `customers`. They aren't short for a table if another table is about just that, so beside `books`, `bookmark_id` doesn't refer to `books`.
- Three letters run together with `id`, as in `jobid`, count as `job_id` does in every table, if one of the tables given is called those letters or their plural. Otherwise they're a plain word, as `valid` is. So are `keyid`, `refid` and `numid`, since `key_id` would be taken for its own table's key.
- Names for a row's position, in any case of letters, are those such as `row_id`, `ROWNUM` and `seqno`; `OBJECTID` as one word, `FID` and `ogc_fid`; `Sr No` and `Sl No`, with any punctuation or none; and `_c` followed by digits. Numbers may follow any of them, as in `OBJECTID_12` and `row_id_1`. Such a name can still name a table, as `ObjectID` does `objects`, but not for short, as `rec_no` would `resources`. `object_id` isn't one, so `photos.object_id` can refer to `parks.OBJECTID`, but never the reverse.
- A name says nothing if it has only numbers and words such as `data` and `export`. Nor does `part` or `sheet` with a number, even a date, any name that starts with `part-0`, or a folder with `=` in its name. A file's name that's a plural, such as `datasets`, does say something.
- A table whose own name says nothing is taken to be about the nearest folder in its name that says something. If there's none, it's never taken for a copy of another table.
- These suffixes don't change what a file or folder is about: a date, ten or thirteen digits, a year and quarter in either order, a version such as `v2`, and a number in parentheses. Any numbers, a time, or words such as `backup` may follow one. Numbers before it still count, as in `F0101_v2`.
- Such a date has its year first or last, and its month as a number, a name or three letters. A year of two digits needs dashes, dots or a month's name, so `plot_10_20_30` has no date. A year alone is dropped from any word of three or more letters.

### Keys of two or three columns
- In telling whether two columns are namesakes, spaces and every ASCII symbol count as punctuation, but `€` doesn't. A plural is another name, and `a_id` is a bare name, as any single letter is.
- Two columns that each lack a namesake in the other's table pair up if the map links them either way. A coincidence doesn't count as a link, and a warning that `--warnings` cuts off still counts as a warning.
- Every set of two or three pairs within README.md's limits is tried, if it uses no column twice.
- A unique key has no smaller part that's unique, and a damaged key has none that's unique or damaged. A part is judged on all of the rows where it has a value, and never by its name.
- A pair of namesakes that share only a label counts as small numbers, dates, amounts or flags if either holds them. A name is more than a label if either spelling has a word such as `id` or `code`, or if the target's column comes first or is named for its table. So `(year, month)` can be a key if `year` comes first.
- Even a damaged target gives no link unless it has at least half of the source's distinct values, and one at least. Shares aren't rounded, so a link is likely from exactly 90%.
- If the same pairs qualify in both directions, the one with the smaller share is dropped, unless its target is unique and the other's is damaged. In a tie, both stay.
- These links go by source table and then by column positions, so (1, 2) comes before (1, 2, 3) and then (1, 3). The source's columns are in its table's order, and the target's in matching order.
- The targets of the same columns go under one heading: by verdict, then larger share, then table and column positions. Equally common orphans go by their first part's bytes, and then the next's.
- A damaged key that multiplies rows gets a WARNING line, and a row among the joins that multiply. That comes after single-column rows of the same size, and otherwise in the map's order. If both directions multiply, only the first in the map gets a row.
- A single-column warning has an `instead` for each likely or possible link that includes its pair, either way round, in the map's order.
- A table that's read again for these keys is read as far as it went the first time, so rows that were added meanwhile are left out. If it can't be, or is seen to have been replaced or rewritten, it's skipped whole, and listed after the other skipped tables.

### The map for one table
- `--table` takes a name as the file spells it, or as the text map prints it. The text has U+FFFD for a control character or a byte that isn't UTF-8, and that spelling names every table that's printed so. The JSON's spelling works only if the file's name is UTF-8.
- A heading is kept, whole, if its column is in a named table or any of its targets is, even by coincidence.
- A join that multiplies rows is kept if either side is in a named table, or if it's a link that's shown and that multiplies. Two other tables' references to a named table's key aren't enough.
- Each NAME that wasn't read is reported once, even if no table was read at all. A table that's skipped at its second reading wasn't read.

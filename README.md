# joinkeys

Finds the undocumented links between exported tables, and warns of joins that would multiply rows. For each link it shows the evidence, the orphaned values and the exact size of the join.

    stet build -o tmp/joinkeys
    tmp/joinkeys example
    tmp/joinkeys --json --missing NA example/orders.csv example/customers.csv

Part of the example's map:

    orders.customer_id: 6 rows, 1 with no value
      -> customers.id: likely, score 66, many to one
           overlap:  3 of 4 values found among the target's 4
           evidence: it names the table, and the values are small numbers
           join:     4 rows inner, 6 left
           orphans:  1 value in 1 row: "7" (1)

    orders.sku: 6 rows, AMBIGUOUS
      -> products_2024.sku: likely, score 82, many to one
           overlap:  3 of 3 values found among the target's 3
           evidence: they share a key's name, and the values are distinctive
           join:     6 rows inner, 6 left
      -> products.sku: likely, score 81, many to one
           overlap:  3 of 3 values found among the target's 4
           evidence: they share a key's name, and the values are distinctive
           join:     6 rows inner, 6 left

    Joins that would multiply rows:
      column              matching rows  joined to            matching rows  result
      tickets.shop_id                 3  shops.id                         3       5
      orders.customer_id              2  tickets.customer_id              2       4

Name any number of tables, or folders to search for .csv, .tsv and .psv files. A table needs a header row. Values match only if they're spelled the same, so `007` isn't `7`. Empty cells, `NULL`, `null` and `\N` are missing, and never match.

| Option | What it does |
|-|-|
| `--json` | Prints the whole map as JSON, with every column's counts and every warning |
| `--coincidences` | Also lists the overlaps that were judged to be chance. Look here for a reference to a counter whose name gives no hint |
| `--orphans N` | Shows the N commonest orphans of each link (5) |
| `--warnings N` | Lists the N largest joins that multiply rows (50) |
| `--missing TEXT` | Adds a way that a missing value is written, and can be repeated |
| `--keep-nulls` | Treats `NULL`, `null` and `\N` as ordinary values |
| `--separator CHAR` | Sets the separator, which may be `tab`. Otherwise it's guessed for each file |

It exits with 1 if it had to skip a table, 2 if it could make no map, and 3 if output was lost.

## Reading the map

A score from 0 to 100 ranks a column's explanations, and isn't a probability. Names, distinctive values and covering much of the target raise it. Orphans lower it, and so do duplicates or missing values in the target. The weights are in src/evidence.stet.

- **likely:** the target is unique, and the score is at least 60.
- **possible:** the target is unique, but the evidence is weaker or there are many orphans.
- **NOT A UNIQUE KEY:** the target looks meant to be a key, but has duplicates.
- **coincidence:** at least half of the values are in a unique column, but little else connects them.
- **AMBIGUOUS:** the two best explanations are less than 10 points apart.

Only single columns are compared, so a key that spans several isn't found.

## How it works

1. **Reading** (sources, tables, grids, cells). Tables are read on all cores, a batch at a time, and split with bit masks. Text with stray quotes, blank lines or mixed line endings takes a plainer way.
2. **Counting** (counters). A column's first values choose a pattern: ids and amounts (numerals, numbers), timestamps (stamps), UUIDs or short labels (uuids, labels, pairs). Values that fit are counted as numbers, and the rest as text (dictionary). The choice changes only the speed. A column of dates, amounts or small numbers then drops its values if no name could link it (catalog).
3. **Coding** (codes). Every value gets a 32-bit code that all columns share, by arithmetic for whole numbers (pages) and by hashing for the rest (shards). A key whose codes have no gaps is kept as a range (rising).
4. **Searching** (neighbors, search, evidence). Each pair of columns that could be a link at its best is intersected, eight codes at a time with vector instructions (overlap). Two ranges need only their ends.

`python3 bench/load.py FOLDER` writes 600 tables with 5,400 columns and 14 million rows (1.4 GB). On four cores, with the files in the cache, they take about 0.35 seconds and 250 MB of memory. With `--coincidences` no values can be dropped, and they take 1.1 seconds and 1.2 GB. Nor are any dropped if a table comes from a pipe.

The distinct values have to fit in memory. A table may have 3 billion rows, and the columns that keep their values 2^32 distinct ones between them. Both limits are checked as it runs.

## What's proved, and what's tested

Proved, of the functions that profile a column and judge a pair:
- A column is marked as having duplicates exactly when one of the counts that it was given is above 1, and a link to such a column is never likely or possible.
- A column that was classed as small numbers, or as dates, amounts or flags, is never linked unless the names suggest it.
- Columns with no shared value are never linked.
- A column that names a table, and shares a value with its unique key, is judged likely or possible however many orphans it has.
- A pair that would be dismissed at its greatest overlap would be dismissed at any smaller one.

What feeds those functions and uses their answers is only tested: reading, counting and coding the values, finding the repeated ones, classing them, comparing names, and building the report.
- Overlaps, orphans and join sizes are compared with plain row-by-row joins, on generated tables with missing values and leading zeros. The same tests check that no proposed key has duplicates, and that every suggested join that multiplies rows has a warning.
- Whole catalogs are compared with a plain version that keeps each column in a Map (src/plain.tests), on the example and on generated tables that mix and damage every pattern.
- The vector code is compared with plain versions, and the search with one that skips no pair. The rule for dropping a column's values is checked against the name rules, on a list of names.
- test/large.py recounts every column, link and warning in smaller copies of the load above.
- test/warehouse.py plants links in 200 tables, checks that the built program ranks each first and links no other column, and recounts the joins in Python.

The weights were chosen by judgment, and have been tried only on generated data.

# joinkeys

joinkeys is a command for people who have a pile of exported tables and no record of how they connect. It compares the columns' values and names to find out which columns refer to which keys. For each link it shows the evidence, the values that have no match and the exact size of the join. It also warns of joins that would multiply rows.

## Mapping a folder of tables

From the top of this repository, build the program and run it on the six small tables in example/:

    stet build -o tmp/joinkeys
    tmp/joinkeys example

It prints this map:

    6 tables, 15 columns, 23 rows

    orders.customer_id: 6 rows, 1 with no value
      -> customers.id: likely, score 66, many to one
           overlap:  3 of 4 values found among the target's 4
           evidence: it names the table, and the values are small numbers
           join:     4 rows inner, 6 left
           orphans:  1 value in 1 row: "7" (1)

    orders.sku: 6 rows, AMBIGUOUS
      -> products_2024.sku: likely, score 82, many to one
           overlap:  3 of 3 values found among the target's 3
           evidence: they share a key's name, and the values are distinctive
           join:     6 rows inner, 6 left
      -> products.sku: likely, score 81, many to one
           overlap:  3 of 3 values found among the target's 4
           evidence: they share a key's name, and the values are distinctive
           join:     6 rows inner, 6 left

    products_2024.sku: 3 rows
      -> products.sku: likely, score 81, one to one
           overlap:  3 of 3 values found among the target's 4
           evidence: they share a key's name, and the values are distinctive
           join:     3 rows inner, 3 left

    tickets.customer_id: 3 rows, 1 with no value
      -> customers.id: likely, score 86, many to one
           overlap:  1 of 1 value found among the target's 4
           evidence: it names the table, and the values are small numbers
           join:     2 rows inner, 3 left

    tickets.shop_id: 3 rows
      -> shops.id: NOT A UNIQUE KEY, score 53, many to many
           overlap:  2 of 2 values found among the target's 2
           evidence: it names the table, and the values are small numbers
           join:     5 rows inner, 5 left
           WARNING:  the join turns 3 matching rows into 5

    Joins that would multiply rows:
      column              matching rows  joined to            matching rows  result
      tickets.shop_id                 3  shops.id                         3       5
      orders.customer_id              2  tickets.customer_id              2       4

Each heading is a column, and each arrow below it is a key that the column may refer to. So `orders.customer_id` likely refers to `customers.id`, though it has an orphan, `7`, which matches no customer. Two tables explain `orders.sku` about equally well. `shops.id` has a duplicate, so joining tickets to it would turn three rows into five.

To map your own tables, name any number of files, or folders to search for .csv, .tsv and .psv files. A table is delimited text with a header row. A file that's reached twice is read once, even by a symbolic link from one named folder into another.

Values match only if they're spelled the same, so `007` isn't `7`. Empty cells, `NULL`, `null` and `\N` are missing, with or without spaces and tabs around them, and never match.

| Option | What it does |
|-|-|
| `--json` | Prints the whole map as JSON, with every column's counts and every warning |
| `--table NAME` | Narrows the map, or its JSON, to the part about that table, and can be repeated |
| `--coincidences` | Also lists the overlaps that were judged to be chance. Look here for a reference to a counter whose name gives no hint |
| `--orphans N` | Shows the N commonest orphans of each link, or 5 by default |
| `--warnings N` | Lists the N largest joins that multiply rows, or 50 by default |
| `--missing TEXT` | Adds a way that a missing value is written, and can be repeated |
| `--keep-nulls` | Treats `NULL`, `null` and `\N` as ordinary values |
| `--separator CHAR` | Sets the separator, which may be `tab`. Otherwise it's guessed for each file |

For example, these show just the part about orders, and compare two files with the result as JSON:

    tmp/joinkeys --table orders example
    tmp/joinkeys --json --missing NA example/orders.csv example/customers.csv

The program exits with 1 if it had to skip a table, 2 if it could make no map, and 3 if output was lost.

## Reading the map

A score from 0 to 100 ranks a single column's explanations, and isn't a probability. Names, distinctive values and covering much of the target raise it. Orphans lower it, and so do duplicates or missing values in the target. The weights are in src/evidence.stet.

- **likely:** the target is unique, and the score is at least 60.
- **possible:** the target is unique, but the evidence is weaker or there are many orphans.
- **NOT A UNIQUE KEY:** the target looks meant to be a key, but has duplicates. A house number in `addresses.number` isn't taken for what `address_id` refers to, if there's an `addresses.id`.
- **coincidence:** at least half of the values are in a unique column, but little else connects them.
- **AMBIGUOUS:** the two best explanations are less than 10 points apart.

Small numbers, dates and amounts match by chance too often, so they're linked only if their names suggest it. Sharing a name for a row's position, such as `ROWNUM`, `OBJECTID`, `FID_1`, `Sr No` or `_c0`, is no help.

A column names a table if it spells out the table's whole name, as `reason_code` does `reason_codes`, or what the table is about, as `customer_id` does `dbo.DimCustomers`. A date, a time, a quarter, a version or a download's number at the end of the name makes no difference. A file whose name says nothing, such as `data_0`, `Sheet1` or `dt=2024-01-01/part-1`, goes by its folder. NOTES.md has the rules in full.

### Keys of two or three columns

These links follow the single-column ones, and have no score or evidence. A sound one is offered under the warnings that it would avoid. The tables in example/ have none, but one looks like this:

    returns.(order_id, line_no): 5 rows, 1 with no value
      -> order_lines.(order_id, line_no): possible, many to one
           overlap:  2 of 3 values found among the target's 5
           join:     3 rows inner, 5 left
           orphans:  1 value in 1 row: ("2", "3") (1)

    Joins that would multiply rows:
      column                matching rows  joined to         matching rows  result
      order_lines.order_id              5  returns.order_id              5       9
        instead: returns.(order_id, line_no) -> order_lines.(order_id, line_no)

A row has a value only if it has every part. A unique target is **likely** if it has 90% of the source's distinct values, and **possible** if it has half. One with at most one extra row for ten values is **NOT A UNIQUE KEY**. The heading says **AMBIGUOUS** if two are likely.

In JSON these links are in `composite_relationships`, which is shaped like `relationships` without `score`, `names` and the kind of `values`. A source or target has a list of `columns` in place of `column`, and so do the `left` and `right` of a damaged key's warning. An orphan has a list of `values` in place of `value`. Every warning has a list `instead`, whose items have a `source` and a `target`.

### The map for one table

`--table NAME` shows what that table's columns refer to, which columns refer to it, and its joins that multiply rows. Every table is still read and compared, so the verdicts, scores and counts are the whole map's.

- NAME is the table's whole name as the text map prints it, such as `help/tickets`. If no table of that name was read, or it was skipped, there's no map and the exit code is 2.
- A column that may refer to the table keeps all of its explanations, so `--table products` still shows that `orders.sku` may mean `products_2024.sku`. If such a rival multiplies rows, it keeps its warning too.
- `--warnings` counts only the joins that are left, and "Tables with no links" lists only named tables. The first line and the skipped tables stay whole, as do `tables` and `skipped` in JSON.

## What's proved, and what's only tested

In short, once the values have been read and given their codes, it's proved that the overlaps and join sizes are exact, that a column with duplicates is never proposed as a unique key, and that no link multiplies rows without a warning. Reading the files, understanding names and printing the map are only tested. The steps between reading and coding are proved in parts.

A proof covers the calls that return, so none rules out a crash. The names in parentheses below are modules in src/, and the longer proofs are in src/proofs.

**The rules for names, and the weights, are only tested.** They decide which columns count as related, so every promise below about finding a link or a warning depends on them. "Limits", below, lists some plain cases that they miss.

### Single columns
These are proved, once the columns' values are coded:
- **Counts are exact** (overlap, search). The shared values, each side's matched rows and the inner join's size of every link and warning are what a plain, value-by-value count gives.
- **Rival keys are all listed** (neighbors, search). Most pairs of columns are skipped, but that loses no key that the rules would accept. An accepted key is left out only if the reverse direction is the better link. Even then, a column with duplicates keeps a unique key, unless that key's own name points back to the column. A column's links are together, best first, and AMBIGUOUS follows the rule above.
- **No link multiplies rows without a warning** (search). If a link would give any row two partners, the pair is among the warnings, and every warning is of a join that does multiply rows.
- **Two columns that would multiply each other's rows are warned of** if they're likely references to one key, or are judged to be related and to have no key (search). That no pair is warned of twice is only tested.
- **A column with a value in two rows is never a likely or possible key** (profiles, evidence, search).
- **Columns that are classed as small numbers, dates, amounts or flags are linked only if the names suggest it** (evidence). Columns with no shared value are never linked.
- **Orphans never rule out a column that's recognized as naming a table** (evidence). If it shares a value with that table's identifier, it's judged likely or possible, or NOT A UNIQUE KEY if the identifier has duplicates.
- **House numbers aren't linked to an id, or judged to be related to one** (search). That's a column of small numbers with more than one extra row for ten values, which is called just `number`, `code` or the like, beside its table's own id. The exception is that it may refer to a table of that name, such as `codes`. That it gets no warning is only tested.
- **The report's data has every single-column link and warning that was found,** with those counts, and with each column's links under one heading. Its numbers of orphans and left-join rows follow from those, and from the column's numbers of rows, distinct values and missing values (report).

### Keys of several columns
These are proved, once the keys' combined values are coded:
- **Counts are exact** (composites), in the same sense as above, and each verdict follows from the share of values found and from whether the target has duplicates.
- **A combination with a value in two rows is never a likely or possible key,** and only a likely or possible link is offered as `instead` (composites, report).
- **A link whose join has more rows than it matches is among the warnings,** or else its reverse is. The report's data has every link that was found, with its counts (composites, report).
- **Parts never run together** (tuples). Whatever bytes they have, two lists of parts are packed alike only if they're the same. The loop that feeds it each row's cells is only tested.

It's only tested that every such key is found, and that each link is counted on the values of the columns that it names. So are the choice of direction, the order, AMBIGUOUS and which warning gets which `instead`.

### Narrowing the map
These are proved of the report's data, as `--table` narrows it (narrowing):
- **Every link and warning from or to a named table is kept, unchanged.** The headings that are left are exactly those with such a link, whole and in order. No warning is made up, and the lists of tables and skipped files don't change.
- **A link that's left and that multiplies rows keeps its warning,** whichever side the warning lists first. One case is only tested: a key of several columns whose warning lists them in another order.

Which tables a NAME stands for, that the other warnings are left out, and the warnings' order are only tested.

### From files to codes
These steps on the way to the coded columns are proved:
- **Where "small" ends** (profiles). A column of mostly integers is small exactly when rule 6 in NOTES.md says so, with or without spaces around them. The proof assumes that counting left the numbers in order, and took no integer for an id with a prefix. Telling dates, amounts and flags from text is only tested.
- **Packing keeps the spelling** (numerals, stamps, uuids, labels). Two values that a pattern accepts get the same number exactly when they're spelled the same, and spelling the number gives the value back. That covers the vector code for one cell too, but not the loops that feed it cells, or the check of a numeral's prefix there.
- **Whole numbers get one code each** (pages). Different spellings get different keys, a value gets the same key whether it was packed or not, and each key gets a code of its own with all its rows. The proof assumes that counting made the numbers distinct, in order and below 10^8. Merging two ordered lists of counts loses none (numbers).
- **The hash table that codes other values** never takes a different value for an earlier one, and never misses an equal one with the same hash (shards). Comparing and hashing the values, dividing them among shards and putting their codes in order are only tested.
- **Dropping a column's values loses no link** (mentions, catalog, search). A column is emptied only if it would be judged unrelated to, or a coincidence with, every column whose name was collected. So a new name rule doesn't pass the proof until the rule for dropping allows for it. Collecting the names from the headers is only tested.

### Checked as it runs
The program checks that a column's or a combination's codes rise, and its counts add up to no more than 3 billion. It checks that a column with codes has as many as it had distinct values, and has a repeat exactly if its profile says so. If one of these fails, the program stops with a panic and prints no map.

### Only tested
Besides what's named above, these are only tested: finding, reading and splitting the files, leaving out missing values, counting each column's values, sending each to the right coder, the limits on size, the examples of orphans, the totals in a link's heading, the target's number of values, labels such as "many to one", and the text and JSON.
- src/main.tests and src/commands/ run the whole command on a simulated machine, and check what it prints.
- Overlaps, orphans and join sizes are compared with plain row-by-row joins, on generated tables with missing values and leading zeros. The printed text is checked for every rival and warning.
- Whole catalogs are compared with a plain version that keeps each column in a Map (src/plain.tests), on the example and on generated tables that mix, pad and damage every pattern.
- The vector code is compared with plain versions, and the search with one that skips no pair. The hash tables are given hashes that collide.
- Tables are given generated names (src/renaming.tests): ones that say nothing, start alike, have awkward words or end as downloads do. Each reference must be found, and warned of if its key is damaged. Counters mustn't be linked for such a name, or for a position's.
- Maps of generated headers are compared with and without dropping values.
- Both sides of the line for small numbers are tried, and both sides of each limit on size. slow/most_rows.sh, which is run by hand, pipes 3 billion rows through the built program. The 2^32 values are given to the coder as ranges, and never read from files.
- test/composites.py compares the keys of several columns, their warnings and `instead` with a plain model in Python, on 1,000 generated exports and a large one.
- test/links.py reaches one file directly and through symbolic links, in every order, and crosses links between named folders.
- test/parts.py checks the examples of orphans in tables of 100 parts, and that they add little to the time.
- test/large.py recounts every column, link and warning in smaller copies of bench/load.py's tables, and compares `--table` with the whole map.
- test/warehouse.py plants links in 200 tables, checks that the built program ranks each first and links no other column, and recounts the joins in Python.

The weights were chosen by judgment, and have been tried only on generated data.

## Limits

### Files
- Only .csv, .tsv and .psv files are found in a folder. Others, such as `customers.csv.gz` and `shops.txt`, are left out with no word, and so are the tables in a linked subfolder that leads outside.
- The first row is always taken for the header. A table that has none loses that row, and any duplicate in it.
- Quotes are special even in a .tsv file. If one cell is `"big` and a later one in its column is `pipe 12"`, the rows between them silently become one cell.
- A table's parts aren't counted together. Each file is a key of its own, so an id that's in two parts isn't seen as a duplicate, and each part calls the other's ids orphans.
- If a file's name isn't UTF-8, `--table` refuses it as the JSON spells it. The text map's spelling works.
- A symbolic link that leads out of its own named folder is never followed. So it's reported as skipped if it ends at a file that isn't itself among the tables, such as a hidden one, or if its path goes through a linked folder. That report has advice about package.stet, which a user can't act on.

### Values
- Nothing points out ids that differ only in spelling, such as `1` beside `001` or `1.0`. They just give no link.
- `NaN` is an ordinary value, so it matches itself and can spoil a key. Pass `--missing NaN` if it means that a value is missing.
- Dates and amounts that are written in other ways than NOTES.md lists pass for distinctive, so two unrelated columns of them can be a likely link. Examples are `Jan 5, 2024`, `10 January 2024`, `1/10/2024, 12:00:00 AM`, `10. 1. 2024`, `2024-01-10Z`, `1 010,50`, `(10.50)`, `R$ 10,50`, and `10,50 €` with a no-break space.
- "Small" ends at about 1,000, or at ten times a column's distinct values if that's more. So years, or ids from 1001, may be a possible link on their values alone.

### Names
- A shared name can link unrelated counters, even as a likely link. `object_id`, `line_no` and `prepaid` do so because they look like keys, and any name, such as `position`, does if it's a table's first column.
- `query (1)` and `query (2)` pass for one table, so their `id` counters can be linked. So do `engine_v6` and `engine_v8`, and names that differ only in ten or thirteen digits. Other numbers tell tables apart, as in `F0101` and `F4211`, or `customers_1` and `customers_2`, neither of which is named by `customer_id`.
- Files in one subfolder whose names say nothing pass for parts of one table, even `book/Sheet1` and `book/Sheet2`, so their `id` counters can be linked. A folder counts only if it's in the printed name, so name the folder above `customers/data_0.csv`.
- Only a few words say nothing. `Book1`, `output` and `part-r-00000` are taken for what a table is about.
- `book_id` is taken for the key of `bookmarks` unless there's a table of `books`. If there's a table called `cust`, `cust_id` refers to it, and is no longer the key of `customers`.
- Words such as `copy`, `data` and `master` are about storage, so `book_id` names `book_copies` as well as `books`, and can be offered as a key of `book_copies`.
- A whole name counts even if it's a common one. With a table called `codes` or `ids`, every `code` or `id` names it.
- A number after `id` hides a reference. `user_id1`, `user_id_2` and the second `user_id` of a header don't name `users`, though `user1_id` does.
- Within one table, `manager_rating` and `parent_age` can be linked to the `id`, as `manager_id` is. `previous_id` is missed, though `prev_id` and `next_id` are found.
- A folder such as `table=customers` says nothing about its tables, like any with `=` in its name.

### Keys of two or three columns
- A key has two or three columns, with none to spare, and they're all among the target's first four. The source's may be anywhere, but in another table.
- Columns pair up if they're namesakes, which have the same name but for case and punctuation, or if neither has a namesake and the map already links them or warns of their join. Bare names such as `id`, `code` and `x`, and names for a row's position, aren't namesakes.
- So `(order_id, seq)` isn't found, and nor is `(order_id, line_no)` in the fourth and fifth columns. The join on `order_id` is still warned of, with no `instead`.
- Small numbers, dates, amounts and flags that share only a label, such as `quantity`, can't make up a whole key. The name of the target's first column counts as more than a label.
- A table from a pipe takes no part, since the tables have to be read again. One that's seen to change in between is skipped, unless it has only grown.
- `--coincidences` adds none of these links.

### Size and time
- The distinct values have to fit in memory. A table may have 3 billion rows, and the columns that keep their values 2^32 distinct ones between them. Both limits are checked as it runs.
- So is a separate limit of 2^32 on the combined values that are compared at once, for keys of several columns. Those have to fit in memory too, at about 35 bytes each plus their text. All of the targets' are held together, and the sources' a few million at a time, or as many as the keys have.
- The time to find those keys grows with the cube of the number of a table's columns that pair up with the same key. It takes 30 seconds for 200,000 rows with 25 columns of codes, beside a table that's keyed by three such codes. The search shows no progress, and can't be turned off.

## How it works

1. **Reading** (sources, routes, loading, reading, tables, grids, cells). Tables are found, read on all cores a batch at a time, and split with bit masks. Text with stray quotes, blank lines or mixed line endings takes a plainer way.
2. **Counting** (counters). A column's first values choose a pattern: ids and amounts (numerals, numbers), timestamps (stamps), UUIDs or short labels (uuids, labels, pairs). Values that fit are counted as numbers, and the rest as text (dictionary). The choice changes only the speed. A column of dates, amounts or small numbers then drops its values if no name could link it (catalog, mentions).
3. **Coding** (codes). Every value gets a 32-bit code that all columns share, by arithmetic for whole numbers (pages) and by hashing for the rest (shards). A key whose codes have no gaps is kept as a range (rising).
4. **Searching** (neighbors, search, evidence). Names are taken apart once (words, suffixes, table_names, positions, wordings), and compared for each pair (names). Each pair of columns that could be a link at its best is intersected, eight codes at a time with vector instructions (overlap). Two ranges need only their ends. Last, the references to each key are intersected with each other, for warnings.
5. **Combining** (candidates, composites, rereading, tuples). The sets of pairs that the single columns' counts don't rule out have their targets read again, and then their sources if the target is a key. A row's parts are packed into one value, which is counted as text, coded and intersected as above.

A column with many links has its values ranked once, for all of their examples of orphans (orphans). So two tables of 200 parts each, with 10 million UUIDs in each table, take about two seconds.

`python3 bench/load.py FOLDER` writes 600 tables with 5,400 columns and 14 million rows (1.4 GB). On four cores, with the files in the cache, the first four steps take about 0.35 seconds and 250 MB of memory. With `--coincidences` no values can be dropped, and they take 1.1 seconds and 1.2 GB. Nor are any dropped if a table comes from a pipe.

The fifth step costs next to nothing if there's no set of pairs to try. That load has about 400, which make the run two and a half times as long, and bring it to 780 MB. A key of 100 million rows with a source of 20 million takes about 35 seconds and 5.3 GB.

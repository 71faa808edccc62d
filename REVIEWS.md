# Reviews

Only the bugs that are still open are listed. They keep their numbers.

## 2027-01-09, of e6a3271

One minor bug is still open. No count was wrong, and nothing panicked.

### What I tried
- About 2,900 generated exports, of up to 300,000 rows a table, which mix ids, amounts, times, UUIDs, padding, quoting, separators and line endings. Every column's counts, and about 19,000 links and warnings with their orphans, matched a plain join in Python. `--table` and `--coincidences` agreed with the whole map each time.
- About 90 ways to name a table and its reference, as databases and exporters do.
- Headers with a line break, file names that aren't UTF-8, symbolic links, a named pipe, odd option values, and the map fed back in. A table was cut short, replaced, added to and deleted during a run.
- 365 daily files of one table (6 seconds), 3,000 small tables that share a column (3.5 seconds and 2.2 GB), and a table of 20,000 columns (0.2 seconds).

### Bugs
**4. `--table` refuses a name as the JSON prints it, if the file's name isn't UTF-8.** This one is minor.
- Input: a table whose file is made by `printf 'caf\351.csv'`. Run with `--json`, and pass the name in `tables` to `--table`.
- Right answer: that table's map. NOTES.md says that `--table` takes a name as the text or the JSON prints it.
- The JSON has `caf` and U+10FEE9, and passing that gives `no table named caf\x{f4}\x{8f}\x{bb}\x{a9}` and exit code 2. The text map's spelling works.

### For the owner to decide
README.md or NOTES.md names each of these gaps, so they aren't counted as bugs. I tried each, and it could hurt a user.
- **Should a quote be special in a .tsv file?** If one row has the cell `"big` and a later one has `pipe 12"` in the same column, the rows between them silently become one cell. A key's duplicate was hidden that way, and a value that it has was called an orphan.
- **Should a linked subfolder that leads outside be reported?** Its tables are left out with no word, and exit code 0. A linked file is reported as skipped, though along with advice about package.stet that a user can't act on.
- **Should lost leading zeros be pointed out?** `customer_id` of 1 and 2 beside `customers.id` of 001 and 002 gives only "No links were found."
- **Are these likely links wanted?** `staff.hired -> invoices.due` scores 70 on dates such as `Jan 5, 2024`, and `teams.position -> songs.position` scores 71 on two counters that each come first.
- **Should `NaN` be missing by default?** Two of them in each table match each other, stop `customers.email` from being a key, and give a false warning.
- **Should `(order_id, seq)` be found?** It isn't, since `seq` names a position, and nor is `(order_id, line_no)` in the fourth and fifth columns. The join on `order_id` is warned of, with no `instead`.
- **Is the cubic time acceptable?** 200,000 claims with 25 columns of diagnosis codes, beside a table keyed by three such codes, take 30 seconds for 31 MB. There's no sign of progress, and no option to leave these keys out.

## 2027-01-09, second review, of 65a617e

Three bugs are still open, and each gives a wrong map with exit code 0. No count was wrong, and nothing panicked.

### What I tried
- 2,000 generated files against a plain parser in Python, with odd separators, mixed line endings and `--missing` values that look like the data. Many were damaged or cut short at the edge of a batch. The columns' counts matched, and so did the fault and line of the 687 that were skipped.
- NOTES.md's rules for positions, dates and amounts, on spellings that they include. References within one table, lookup tables, and the names that downloads get.
- Tables split into 200 parts, one of 20,000 text columns (1.7 seconds), and 5,000 operands with only 256 open files allowed.
- Standard input, a full or closed output, odd file names, and looping, dangling and crossing symbolic links.

### Bugs, worst first
A file's lines are separated by ` / ` below. Each run is `joinkeys FOLDER`.

**9. Dates and amounts that NOTES.md's definitions include are linked on their values alone.**
- Input: a.csv is `name;due` and twelve rows, from `p10;10 January 2024` to `p21;21 January 2024`. b.csv is `who;paid`, with each of those dates in two rows.
- Right answer: no link, as with `10 Jan 2024`. NOTES.md says that a date has three parts and starts with a digit, and that an amount has a decimal point or comma, or a sign such as `€`. README.md says that those need help from their names.
- It printed `b.paid -> a.due: likely, score 74`, with "the names say nothing, and the values are distinctive".
- The same happens to `1/10/2024, 12:00:00 AM`, `10. 1. 2024`, `2024-01-10Z`, `1 010,50`, `(10.50)` and `R$ 10,50`. It also happens to `10,50 €` if its space is a no-break one.

**10. Within one table, a rating is linked to the `id`, and `previous_id` isn't.**
- Input: employees.csv is `id,manager_rating / 1,5 / 2,1 / 3,2 / 4,3 / 5,5`.
- Right answer: no link. A rating isn't a reference, and these are the small numbers that SPEC.md calls a coincidence.
- It printed `employees.manager_rating -> employees.id: likely, score 60`. With 1,000 rows it's a possible link, and so is `parent_age`.
- Input: pages.csv is `id,previous_id / 1, / 2,1 / 3,2 / 4,3`.
- Right answer: `pages.previous_id -> pages.id` is possible, as it is for `prev_id` and `next_id`. The program's own list of such words has `previous`.
- It printed "No links were found."

**11. `user_id1` and `user_id2` aren't linked to `users.id`.**
- Input: users.csv is `id,name / 1,a / 2,b / 3,c`, and friendships.csv is `user_id1,user_id2 / 1,2 / 1,3 / 2,3`.
- Right answer: both refer to `users.id`, as `user1_id` and `user2_id` do.
- It printed "No links were found." It does the same for `user_id_1` and `user_id_2`, and it finds no link to the second `user_id` of a header that has two.

### For the owner to decide
README.md or NOTES.md names each of these gaps, and the first review didn't list them. I tried each, and it could hurt a user.
- **Should a table's parts be counted together?** NOTES.md calls numbered files parts of one table, but each is a key of its own. If customers/part-00000.csv has ids 1, 2 and 3, and part-00001.csv has 4, 5 and 1, both are offered as unique keys, with no warning of the duplicate. Each also calls the other's ids orphans.
- **Should a folder's other files be reported?** `customers.csv.gz` and `shops.txt` are left out with no word, and exit code 0.
- **Should a missing header be pointed out?** A customers.csv of `1,a / 2,b / 1,d` loses its first row to the header, and with it the duplicate. The exit code is 0.
- **Should `1.0` beside `1` be pointed out?** pandas writes a column of ids that way if it has a missing value. A `customer_id` of `1.0` and `2.0` beside a `customers.id` of 1, 2 and 3 gives only "No links were found."

# Reviews

## 2027-01-09, of e6a3271

Four bugs, the first three of which give a wrong map with exit code 0. No count was wrong, and nothing panicked.

### What I tried
- About 2,900 generated exports, of up to 300,000 rows a table, which mix ids, amounts, times, UUIDs, padding, quoting, separators and line endings. Every column's counts, and about 19,000 links and warnings with their orphans, matched a plain join in Python. `--table` and `--coincidences` agreed with the whole map each time.
- About 90 ways to name a table and its reference, as databases and exporters do.
- Headers with a line break, file names that aren't UTF-8, symbolic links, a named pipe, odd option values, and the map fed back in. A table was cut short, replaced, added to and deleted during a run.
- 365 daily files of one table (6 seconds), 3,000 small tables that share a column (3.5 seconds and 2.2 GB), and a table of 20,000 columns (0.2 seconds).

### Bugs, worst first
A file's lines are separated by ` / ` below. Each run is `joinkeys FOLDER`.

**1. `bookmarks.book_id` isn't linked to `books.book_id`, and their multiplying join isn't warned of.**
- Input: books.csv is `book_id,title / 1,a / 1,b / 2,c / 3,d`, and bookmarks.csv is `id,book_id / 1,1 / 2,1 / 3,2 / 4,9`.
- Right answer: `bookmarks.book_id -> books.book_id` is NOT A UNIQUE KEY, with a warning that 3 rows become 5. The column names the table and has its key's very name, so README.md and NOTES.md promise both. The program gives just that if bookmarks.csv is renamed marks.csv.
- It printed "No links were found." and no warning. Without the row `1,b` there's still no link, and `--coincidences` calls the pair chance, since "the names say nothing".
- The link to `id` is also lost for `postmeta.post_id` and `posts`, `jobhistory.job_id` and `jobs`, `shipments.ship_id` and `ships`, `userprofiles.user_id` and `users`, and `customer_data.customer_id` and `customers`.
- With `users(user_id, name)`, `orders(order_id, user_id)` and `userroles(user_id, role)`, the link from `userroles` to `users` is lost, and `userroles.user_id` is offered to `orders` as a damaged key. Called `user_roles`, it comes out right.

**2. With one folder for each table, unrelated `id` counters are linked, and the real link is lost.**
- Input: customers/data_0.csv is `id,name / 1,n1 / 2,n2 / 3,n3`, and orders/data_0.csv is `id,customer_id / 1,1 / 2,1 / 3,2 / 4,2`.
- Right answer: `orders/data_0.customer_id -> customers/data_0.id` is likely, and there's no other link, as when both files are called data.csv or part-00000.csv. NOTES.md says that a table whose own name says nothing is about its folder, and SPEC.md gives two small counters as its example of a coincidence.
- It printed only `customers/data_0.id -> orders/data_0.id: possible, score 59`, with "the names are related".
- The same happens if both files are called `data_0_0_0`, `export_1`, `part_0001`, `part-1`, `0000_part_00` or `Sheet1`, or are below a partition's folder, as in `dt=2024-01-01/part-00000` and `year=2024/data`. Exporters choose such names by default.

**3. `book_copy_id` isn't linked to `book_copies.id`.**
- Input: book_copies.csv is `id,name / 1,a / 2,b / 3,c`, and loans.csv is `id,book_copy_id / 1,1 / 2,1 / 3,2 / 4,2`.
- Right answer: `loans.book_copy_id -> book_copies.id` is likely, since the column spells out the table's whole name. `book_cover_id` and `book_covers` get that, with a score of 88.
- It printed "No links were found." With a second row for id 1, it also gave no warning, though the join turns 4 rows into 6.
- The same happens to `material_master_id` and `material_master`, `pricing_table_id` and `pricing_tables`, and `user_data_id` and `user_data`.

**4. `--table` refuses a name as the JSON prints it, if the file's name isn't UTF-8.** This one is minor.
- Input: a table whose file is made by `printf 'caf\351.csv'`. Run with `--json`, and pass the name in `tables` to `--table`.
- Right answer: that table's map. NOTES.md says that `--table` takes a name as the text or the JSON prints it.
- The JSON has `caf` and U+10FEE9, and passing that gives `no table named caf\x{f4}\x{8f}\x{bb}\x{a9}` and exit code 2. The text map's spelling works.

### For the owner to decide
README.md or NOTES.md names each of these gaps, so they aren't counted as bugs. I tried each, and it could hurt a user.
- **Should a quote be special in a .tsv file?** If one row has the cell `"big` and a later one has `pipe 12"` in the same column, the rows between them silently become one cell. A key's duplicate was hidden that way, and a value that it has was called an orphan.
- **Should a linked subfolder that leads outside be reported?** Its tables are left out with no word, and exit code 0. A linked file is reported as skipped, though along with advice about package.stet that a user can't act on.
- **Should lost leading zeros be pointed out?** `customer_id` of 1 and 2 beside `customers.id` of 001 and 002 gives only "No links were found."
- **Are these likely links wanted?** `staff.hired -> invoices.due` scores 70 on dates such as `Jan 5, 2024`, and `teams.position -> songs.position` scores 71 on two counters that each come first.
- **Should `NaN` be missing by default?** Two of them in each table match each other, stop `customers.email` from being a key, and give a false warning.
- **Should `(order_id, seq)` be found?** It isn't, since `seq` names a position, and nor is `(order_id, line_no)` in the fourth and fifth columns. The join on `order_id` is warned of, with no `instead`.
- **Is the cubic time acceptable?** 200,000 claims with 25 columns of diagnosis codes, beside a table keyed by three such codes, take 30 seconds for 31 MB. There's no sign of progress, and no option to leave these keys out.

## 2027-01-09, second review, of 65a617e

Eight more bugs, numbered on from the first review's. Six give a wrong map with exit code 0, and one takes minutes where seconds would do. No count was wrong, and nothing panicked. The code hasn't changed since the first review, so its four bugs are still open.

### What I tried
- 2,000 generated files against a plain parser in Python, with odd separators, mixed line endings and `--missing` values that look like the data. Many were damaged or cut short at the edge of a batch. The columns' counts matched, and so did the fault and line of the 687 that were skipped.
- NOTES.md's rules for positions, dates and amounts, on spellings that they include. References within one table, lookup tables, and the names that downloads get.
- Tables split into 200 parts, one of 20,000 text columns (1.7 seconds), and 5,000 operands with only 256 open files allowed.
- Standard input, a full or closed output, odd file names, and looping, dangling and crossing symbolic links.

### Bugs, worst first
A file's lines are separated by ` / ` below. Each run is `joinkeys FOLDER`, unless it says otherwise.

**5. `reason_code` isn't linked to `reason_codes.code`, and their multiplying join isn't warned of.**
- Input: reason_codes.csv is `code,label / 1,a / 1,z / 2,b / 3,c`, and returns.csv is `id,reason_code / 1,1 / 2,1 / 3,2 / 4,2`.
- Right answer: `returns.reason_code -> reason_codes.code` is NOT A UNIQUE KEY, with a warning that 4 rows become 6. The column spells out the table's whole name, and the program gives just that if the file is called reasons.csv.
- It printed "No links were found." and no warning. Without the row `1,z` there's still no link, and `--coincidences` says that "the names say nothing".
- The same happens to `status_codes`, `tax_codes`, `serial_numbers.number` and `api_keys.key`, and to `country_codes` with a few values such as `US` and `GB`.
- Orphans can also rule out such a table's link. `promo_code_id` of 1, 1, 2, 9 and 8 has none to a `promo_codes.id` of 1, 2 and 3, though `promo_id` has one to `promos.id`.

**6. A table loses the links to its `id` if its file's name ends in a time or a download's number.**
- Input: `customers_2024-01-31T10-30-00.csv` is `id,name / 1,a / 1,z / 2,b / 3,c`, and orders.csv is `id,customer_id / 1,1 / 2,1 / 3,2 / 4,2`.
- Right answer: `orders.customer_id` refers to that `id`, which is NOT A UNIQUE KEY, with a warning that 4 rows become 6. It gives that for `customers_2024-01-31.csv`, and README.md and NOTES.md set no such limit on a table's name.
- It printed "No links were found." and no warning. A sound key isn't found either, nor is it in `customers (1).csv`, `customers_01-31-2024.csv`, `customers_1706659200.csv`, `customers_2024_Q1.csv` or `customers_v2.csv`.
- With the same sound table in customers.csv and `customers (1).csv`, only the first is offered to `customer_id`, with no AMBIGUOUS. Rule 5 asks for both.

**7. Two tables that are split into parts take three minutes, nearly all of it for the examples of orphans.**
- Input: orders/part-00000.csv to part-00199.csv each have an `id` column of 100,000 random UUIDs. payments/part-00000.csv to part-00199.csv have the same UUIDs in `order_id`, shuffled, 100,000 to a file. That's 1.4 GB, like README.md's load, and Spark writes 200 parts by default.
- Right answer: the map in a few seconds. With `--orphans 0`, all of its links and counts take 1.4 seconds.
- `--table payments/part-00000` took 177 seconds on four cores, to print 1,003 lines. With 50,000 rows to a file, the whole map took 57 seconds, against 0.7 with `--orphans 0`.

**8. Two row counters are a likely link for sharing the name `rec_no`.**
- Input: resources.csv is `rec_no,name / 1,a / 2,b / 3,c / 4,d`, and employees.csv is `rec_no,surname / 1,x / 2,y / 3,z`.
- Right answer: no link, by rule 8, as when resources.csv is called assets.csv. NOTES.md lets such a name stand for a table, but `rec` doesn't mean "resource".
- It printed `employees.rec_no -> resources.rec_no: likely, score 88`, with "it names the table". It does the same for `RecId`, and for a table called `references`.

**9. Dates and amounts that NOTES.md's definitions include are linked on their values alone.**
- Input: a.csv is `name;due` and twelve rows, from `p10;10 January 2024` to `p21;21 January 2024`. b.csv is `who;paid`, with each of those dates in two rows.
- Right answer: no link, as with `10 Jan 2024`. NOTES.md says that a date has three parts and starts with a digit, and that an amount has a decimal point or comma, or a sign such as `€`. README.md says that those need help from their names.
- It printed `b.paid -> a.due: likely, score 74`, with "the names say nothing, and the values are distinctive".
- The same happens to `1/10/2024, 12:00:00 AM`, `10. 1. 2024`, `2024-01-10Z`, `1 010,50`, `(10.50)` and `R$ 10,50`. It also happens to `10,50 €` if its space is a no-break one.

**10. Within one table, a rating is linked to the `id`, and `previous_id` isn't.**
- Input: employees.csv is `id,manager_rating / 1,5 / 2,1 / 3,2 / 4,3 / 5,5`.
- Right answer: no link. A rating isn't a reference, and these are the small numbers that SPEC.md calls a coincidence.
- It printed `employees.manager_rating -> employees.id: likely, score 60`. With 1,000 rows it's a possible link, and so is `parent_age`.
- Input: pages.csv is `id,previous_id / 1, / 2,1 / 3,2 / 4,3`.
- Right answer: `pages.previous_id -> pages.id` is possible, as it is for `prev_id` and `next_id`. The program's own list of such words has `previous`.
- It printed "No links were found."

**11. `user_id1` and `user_id2` aren't linked to `users.id`.**
- Input: users.csv is `id,name / 1,a / 2,b / 3,c`, and friendships.csv is `user_id1,user_id2 / 1,2 / 1,3 / 2,3`.
- Right answer: both refer to `users.id`, as `user1_id` and `user2_id` do.
- It printed "No links were found." It does the same for `user_id_1` and `user_id_2`, and it finds no link to the second `user_id` of a header that has two.

**12. A symbolic link from one named folder into another is reported as a skipped table.** This one is minor.
- Input: a/orders.csv is any table, and b/latest.csv is a link to `../a/orders.csv`. Run `joinkeys a b`.
- Right answer: the table is read once, with exit code 0. NOTES.md says so of a file that's reached twice, and this link doesn't lead out of the named folders.
- It read the table, but also printed `skipped b/latest.csv: access is denied`, and exited with 1.

### For the owner to decide
README.md or NOTES.md names each of these gaps, and the first review didn't list them. I tried each, and it could hurt a user.
- **Should a table's parts be counted together?** NOTES.md calls numbered files parts of one table, but each is a key of its own. If customers/part-00000.csv has ids 1, 2 and 3, and part-00001.csv has 4, 5 and 1, both are offered as unique keys, with no warning of the duplicate. Each also calls the other's ids orphans.
- **Should a folder's other files be reported?** `customers.csv.gz` and `shops.txt` are left out with no word, and exit code 0.
- **Should a missing header be pointed out?** A customers.csv of `1,a / 2,b / 1,d` loses its first row to the header, and with it the duplicate. The exit code is 0.
- **Should `1.0` beside `1` be pointed out?** pandas writes a column of ids that way if it has a missing value. A `customer_id` of `1.0` and `2.0` beside a `customers.id` of 1, 2 and 3 gives only "No links were found."

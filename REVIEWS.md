# Reviews

## 2027-01-09, of e6a3271

Four bugs, the first three of which give a wrong map with exit code 0. No count was wrong, and nothing panicked.

### What I tried
- About 2,900 generated exports, of up to 300,000 rows a table, which mix ids, amounts, times, UUIDs, padding, quoting, separators and line endings. Every column's counts, and about 19,000 links and warnings with their orphans, matched a plain join in Python. `--table` and `--coincidences` agreed with the whole map each time.
- About 90 ways to name a table and its reference, as databases and exporters do.
- Headers with a line break, file names that aren't UTF-8, symbolic links, a named pipe, odd option values, and the map fed back in. A table was cut short, replaced, added to and deleted during a run.
- 365 daily files of one table (6 seconds), 3,000 small tables that share a column (3.5 seconds and 2.2 GB), and a table of 20,000 columns (0.2 seconds).

### Bugs, worst first
A file's lines are separated by ` / ` below. Each run is `joinkeys FOLDER`.

**1. `bookmarks.book_id` isn't linked to `books.book_id`, and their multiplying join isn't warned of.**
- Input: books.csv is `book_id,title / 1,a / 1,b / 2,c / 3,d`, and bookmarks.csv is `id,book_id / 1,1 / 2,1 / 3,2 / 4,9`.
- Right answer: `bookmarks.book_id -> books.book_id` is NOT A UNIQUE KEY, with a warning that 3 rows become 5. The column names the table and has its key's very name, so README.md and NOTES.md promise both. The program gives just that if bookmarks.csv is renamed marks.csv.
- It printed "No links were found." and no warning. Without the row `1,b` there's still no link, and `--coincidences` calls the pair chance, since "the names say nothing".
- The link to `id` is also lost for `postmeta.post_id` and `posts`, `jobhistory.job_id` and `jobs`, `shipments.ship_id` and `ships`, `userprofiles.user_id` and `users`, and `customer_data.customer_id` and `customers`.
- With `users(user_id, name)`, `orders(order_id, user_id)` and `userroles(user_id, role)`, the link from `userroles` to `users` is lost, and `userroles.user_id` is offered to `orders` as a damaged key. Called `user_roles`, it comes out right.

**2. With one folder for each table, unrelated `id` counters are linked, and the real link is lost.**
- Input: customers/data_0.csv is `id,name / 1,n1 / 2,n2 / 3,n3`, and orders/data_0.csv is `id,customer_id / 1,1 / 2,1 / 3,2 / 4,2`.
- Right answer: `orders/data_0.customer_id -> customers/data_0.id` is likely, and there's no other link, as when both files are called data.csv or part-00000.csv. NOTES.md says that a table whose own name says nothing is about its folder, and SPEC.md gives two small counters as its example of a coincidence.
- It printed only `customers/data_0.id -> orders/data_0.id: possible, score 59`, with "the names are related".
- The same happens if both files are called `data_0_0_0`, `export_1`, `part_0001`, `part-1`, `0000_part_00` or `Sheet1`, or are below a partition's folder, as in `dt=2024-01-01/part-00000` and `year=2024/data`. Exporters choose such names by default.

**3. `book_copy_id` isn't linked to `book_copies.id`.**
- Input: book_copies.csv is `id,name / 1,a / 2,b / 3,c`, and loans.csv is `id,book_copy_id / 1,1 / 2,1 / 3,2 / 4,2`.
- Right answer: `loans.book_copy_id -> book_copies.id` is likely, since the column spells out the table's whole name. `book_cover_id` and `book_covers` get that, with a score of 88.
- It printed "No links were found." With a second row for id 1, it also gave no warning, though the join turns 4 rows into 6.
- The same happens to `material_master_id` and `material_master`, `pricing_table_id` and `pricing_tables`, and `user_data_id` and `user_data`.

**4. `--table` refuses a name as the JSON prints it, if the file's name isn't UTF-8.** This one is minor.
- Input: a table whose file is made by `printf 'caf\351.csv'`. Run with `--json`, and pass the name in `tables` to `--table`.
- Right answer: that table's map. NOTES.md says that `--table` takes a name as the text or the JSON prints it.
- The JSON has `caf` and U+10FEE9, and passing that gives `no table named caf\x{f4}\x{8f}\x{bb}\x{a9}` and exit code 2. The text map's spelling works.

### For the owner to decide
README.md or NOTES.md names each of these gaps, so they aren't counted as bugs. I tried each, and it could hurt a user.
- **Should a quote be special in a .tsv file?** If one row has the cell `"big` and a later one has `pipe 12"` in the same column, the rows between them silently become one cell. A key's duplicate was hidden that way, and a value that it has was called an orphan.
- **Should a linked subfolder that leads outside be reported?** Its tables are left out with no word, and exit code 0. A linked file is reported as skipped, though along with advice about package.stet that a user can't act on.
- **Should lost leading zeros be pointed out?** `customer_id` of 1 and 2 beside `customers.id` of 001 and 002 gives only "No links were found."
- **Are these likely links wanted?** `staff.hired -> invoices.due` scores 70 on dates such as `Jan 5, 2024`, and `teams.position -> songs.position` scores 71 on two counters that each come first.
- **Should `NaN` be missing by default?** Two of them in each table match each other, stop `customers.email` from being a key, and give a false warning.
- **Should `(order_id, seq)` be found?** It isn't, since `seq` names a position, and nor is `(order_id, line_no)` in the fourth and fifth columns. The join on `order_id` is warned of, with no `instead`.
- **Is the cubic time acceptable?** 200,000 claims with 25 columns of diagnosis codes, beside a table keyed by three such codes, take 30 seconds for 31 MB. There's no sign of progress, and no option to leave these keys out.

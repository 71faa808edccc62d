#!/bin/sh
# Pipes 3 billion rows through the built program, and then one more. It takes a few minutes.
#
# usage: PROGRAM=path/to/joinkeys slow/most_rows.sh
set -eu

# A table of one column, whose first and last rows have a value.
table_of() {
  printf 'id\n7\n'
  yes '' | head -c $(($1 - 2))
  echo 7
}

map=$(table_of 3000000000 | "$PROGRAM" --json /dev/stdin)
for expected in '"rows": 3000000000,' '"missing_rows": 2999999998,' '"is_unique": false'; do
  echo "$map" | grep -qF "$expected" || { echo "expected $expected in: $map"; exit 1; }
done

said=$(table_of 3000000001 | { "$PROGRAM" /dev/stdin 2>&1 || echo "exit $?"; })
[ "$said" = "joinkeys: skipped /dev/stdin: it has more than 3,000,000,000 rows
joinkeys: there are no tables to compare
exit 2" ] || { echo "one row too many gave: $said"; exit 1; }

#!/bin/sh
# Tries the built program, $PROGRAM, on what a simulated machine can't show: pipes, a full disk and
# a name that isn't UTF-8. It runs in an empty folder.
set -eu

expect_exit() {
  expected_code=$1
  shift
  code=0
  "$@" 2> err || code=$?
  if [ "$code" != "$expected_code" ]; then
    echo "$*: expected exit code $expected_code, but got $code: $(cat err)" >&2
    exit 1
  fi
}

expect_text() {
  grep -qF -- "$2" "$1" || { echo "expected '$2' in $1, but got: $(cat "$1")"; exit 1; }
}

mkdir tables
printf 'id\n1\n2\n' > tables/customers.csv

printf 'customer_id\n1\n1\n' | expect_exit 0 "$PROGRAM" tables /dev/stdin > out
expect_text out likely

mkdir halls
printf 'hall_id,seat_no\n1,1\n1,2\n2,1\n' | tee halls/seats.csv > halls/tickets.csv
cat halls/seats.csv | expect_exit 0 "$PROGRAM" halls /dev/stdin > out
expect_text out '-> seats.(hall_id, seat_no): likely'
expect_text out 'stdin.hall_id'
if grep -F 'stdin.(' out; then exit 1; fi

expect_exit 3 "$PROGRAM" tables > /dev/full
expect_text err 'the output is incomplete'

# This name isn't UTF-8. It can be given as it is, or as the map prints it.
mkdir shop
cp tables/customers.csv shop
printf 'customer_id\n1\n1\n' > shop/orders.csv
latin_name=$(printf 'caf\351')
printed_name=$(printf 'caf\357\277\275')
cp shop/orders.csv "shop/$latin_name.csv"
for name in "$latin_name" "$printed_name"; do
  expect_exit 0 "$PROGRAM" --table "$name" shop > out
  expect_text out "$printed_name.customer_id: 2 rows"
  if grep -F 'orders.customer_id:' out; then exit 1; fi
done

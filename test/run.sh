#!/bin/sh
# Tests the output and exit codes of the built program, $PROGRAM. It runs in an empty folder.
set -eu

# Runs a command, saves what it prints in the files out and err, and checks its exit code.
expect_exit() {
  expected_code=$1
  shift
  code=0
  "$@" > out 2> err || code=$?
  if [ "$code" != "$expected_code" ]; then
    echo "$*: expected exit code $expected_code, but got $code: $(cat err)"
    exit 1
  fi
}

expect_text() {
  grep -qF -- "$2" "$1" || { echo "expected '$2' in $1, but got: $(cat "$1")"; exit 1; }
}

schedule() { printf 'name,category,size,discount,starts,ends\n%s\n' "$1" > shop/promotions.csv; }

mkdir shop
printf 'sku,category,size,price\r\nTEE,tops,M,20\r\n' > shop/stock.csv
chmod 640 shop/stock.csv
cp shop/stock.csv original
expect_exit 0 "$PROGRAM" --shop shop init stock.csv

schedule 'Winter,tops,,20%,2020-01-01,2999-01-01'
expect_exit 0 "$PROGRAM" --shop shop apply
expect_text shop/stock.csv 'TEE,tops,M,16.00'
test "$(stat -c %a shop/stock.csv)" = 640

schedule ''
expect_exit 0 "$PROGRAM" --shop shop apply
cmp original shop/stock.csv

expect_exit 0 "$PROGRAM" --help
expect_text out usage

wait_for_text() {
  for _ in $(seq 300); do
    grep -qF -- "$2" "$1" && return
    sleep 0.1
  done
  expect_text "$1" "$2"
}

timeout 120 "$PROGRAM" --shop shop run > log 2>&1 &
daemon=$!
trap 'kill $daemon' EXIT

schedule 'Winter,tops,,20%,2020-01-01,2999-01-01'
wait_for_text log '20.00 -> 16.00'

# While another program has the file open for writing, the sale's end waits for it.
exec 3>> shop/stock.csv
schedule ''
wait_for_text log 'stock.csv: another program is writing it'
printf 'HAT,hats,S,9\r\n' >&3
exec 3>&-
wait_for_text shop/stock.csv 'TEE,tops,M,20'
expect_text shop/stock.csv 'HAT,hats,S,9'

trap - EXIT
kill $daemon
wait $daemon

# She restores the folder from a backup, while `run` is running inside it.
schedule "Winter,tops,,20%,2020-01-01,$(date -u -d '+5 seconds' +%FT%TZ)"
(cd shop && exec timeout 120 "$PROGRAM" run) > log 2>&1 &
daemon=$!
trap 'kill $daemon' EXIT

wait_for_text shop/stock.csv 'TEE,tops,M,16.00'
wait_for_text log '20.00 -> 16.00'
cp -a shop backup
mv shop shop.old
mv backup shop
wait_for_text log '16.00 -> 20.00'
expect_text shop/stock.csv 'TEE,tops,M,20'
expect_text shop.old/stock.csv 'TEE,tops,M,16.00'

trap - EXIT
kill $daemon
wait $daemon

# Her shell is still in a folder that has been deleted.
schedule 'Winter,tops,,50%,2020-01-01,2999-01-01'
(cd shop.old && rm -r ../shop.old && exec timeout 120 "$PROGRAM" --shop ../shop run) > log 2>&1 &
daemon=$!
trap 'kill $daemon' EXIT
wait_for_text shop/stock.csv 'TEE,tops,M,10.00'

trap - EXIT
kill $daemon
wait $daemon

#!/bin/sh
# Tests the output and exit codes of the built program, $PROGRAM. It runs in an empty folder.
set -eu

# Runs a command, saves what it prints in the files out and err, and checks its exit code.
expect_exit() {
  expected_code=$1
  shift
  code=0
  "$@" > out 2> err || code=$?
  if [ "$code" != "$expected_code" ]; then
    echo "$*: expected exit code $expected_code, but got $code: $(cat err)"
    exit 1
  fi
}

expect_text() {
  grep -qF -- "$2" "$1" || { echo "expected '$2' in $1, but got: $(cat "$1")"; exit 1; }
}

demo=$(dirname "$0")/../demo

expect_exit 0 "$PROGRAM" plan "$demo/titles.csv" "$demo/volumes.csv" --copies 1
expect_text out 'Withdraw E202 (East) [v.1:no.7-v.2:no.6] good, 52 mm'
expect_text out 'Shelf space freed: 245.5 mm of 420.5 mm'
expect_text out 'Held by nobody: v.3:no.7-8, v.5 (6 issues)'

expect_exit 0 "$PROGRAM" compare "$demo/titles.csv" "$demo/volumes.csv"
expect_text out 'Coastal Botany,C101,overlaps,E202,6,12,12'

# A pipe can only be read once, whether or not its records are good.
mv out from_file
cat "$demo/volumes.csv" | expect_exit 0 "$PROGRAM" compare "$demo/titles.csv" /dev/stdin
cmp out from_file
{ cat "$demo/volumes.csv"; tail -n 1 "$demo/volumes.csv"; } |
  expect_exit 1 "$PROGRAM" compare "$demo/titles.csv" /dev/stdin
expect_text err ':15: barcode: H310 is already on line 14'

expect_exit 1 "$PROGRAM" compare "$demo/volumes.csv" "$demo/titles.csv"
expect_text err 'volumes.csv:1: the header lacks volumes, issues'

expect_exit 2 "$PROGRAM" compare missing missing
expect_text err 'no such file or folder'

# One range can pass over a great many supplements.
printf 'title,volumes,issues\nA,v.1-500000,no.1-4\nA,v.1-500000,suppl.\n' > titles
printf 'barcode,title,holdings,condition,width_mm\na,A,v.1-500000,good,9\nb,A,v.1-500000,poor,9\n' > volumes
expect_exit 0 timeout 60 "$PROGRAM" plan -c 1 --csv titles volumes
expect_text out 'A,b,,v.1-500000,poor,9.0,a'

# A list that couldn't be saved whole doesn't pass for a finished one.
if [ -w /dev/full ]; then
  expect_exit 3 sh -c '"$0" plan -c 1 --csv "$1/titles.csv" "$1/volumes.csv" > /dev/full' "$PROGRAM" "$demo"
  expect_text err 'the output is incomplete'
fi

expect_exit 0 "$PROGRAM" --help
expect_text out usage

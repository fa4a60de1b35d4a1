#!/bin/sh
# Runs the built program on the depot that it's tuned on. The checksums are of what the plain program
# printed before any tuning, but for four titles that the flow improves at 3 copies. A change that's
# meant to alter the output has to alter them too.
set -eu

expect_checksum() {
  found=$(cksum)
  [ "$found" = "$1" ] || { echo "$2: expected the checksum $1, but got $found"; exit 1; }
}

expect_output() {
  checksum=$1
  shift
  { "$PROGRAM" "$@" titles.csv volumes.csv || echo "it exited with $?"; } |
    expect_checksum "$checksum" "$*"
}

python3 "$(dirname "$0")/../bench/depot.py"
expect_checksum "53739464 115321638" "the depot that bench/depot.py wrote" < volumes.csv

expect_output "857786841 203988079" plan -c 1
expect_output "3000623701 285867634" plan -c 2
expect_output "2788690090 344168035" plan -c 3
expect_output "4054015989 131179584" plan -c 1 --csv
expect_output "742037773 148506528" plan -c 2 --csv
expect_output "2086720335 151209279" plan -c 3 --csv
expect_output "1683183367 986549494" compare

# A copy that's listed twice is noticed, however far apart its rows are.
sed -n 2p volumes.csv > again
cat again >> volumes.csv
code=0
"$PROGRAM" plan -c 1 titles.csv volumes.csv > out 2> err || code=$?
[ "$code" = 1 ] && [ ! -s out ] && grep -q 'is already on line 2$' err ||
  { echo "a repeated barcode gave exit code $code: $(cat err)"; exit 1; }

#!/bin/sh
# Runs the built program, $PROGRAM, on the example district. It starts in an empty folder.
set -eu
here=$(dirname "$0")

expect_exit() {
  expected=$1
  shift
  code=0
  "$PROGRAM" "$@" 2> err || code=$?
  [ "$code" = "$expected" ] || { echo "$*: exit code $code, not $expected: $(cat err)" >&2; exit 1; }
}

"$PROGRAM" --help | grep -q usage
"$PROGRAM" open ledger.json "$here/../example/start" > opened
"$PROGRAM" parcels ledger.json | cmp - opened

for year in 2024 2025; do
  "$PROGRAM" close ledger.json $year "$here/../example/$year" | diff "$here/statements/$year.txt" -
done
"$PROGRAM" statement ledger.json 2024 | diff "$here/statements/2024.txt" -

expect_exit 1 close ledger.json 2025 "$here/../example/2025"
expect_exit 2 parcels missing.json
if [ -w /dev/full ]; then expect_exit 3 statement ledger.json 2024 > /dev/full; fi

#!/bin/sh
# Runs the built program, $PROGRAM, on the example district. It starts in an empty folder.
set -eu
example=$(dirname "$0")/../example

"$PROGRAM" --help | grep -q usage
"$PROGRAM" open ledger.json "$example/start" > opened
"$PROGRAM" parcels ledger.json | cmp - opened

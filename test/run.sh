#!/bin/sh
# Rides the built program, $PROGRAM, to the top.
set -eu

printf 'Ann, Bo\nCy\n\n' | "$PROGRAM" > out
grep -q '^== THE TOP' out
grep -q '^Cy, to Bo:' out

"$PROGRAM" --help > out
grep -q -- --ticket out

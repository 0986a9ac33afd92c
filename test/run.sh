#!/bin/sh
# Rides the built program, $PROGRAM, to the top.
set -eu

# The poem is read to its end, and the steward's farewell comes last.
rode_once() {
  grep -qx 'Nobody complains. The doors open.' out
  grep '^STEWARD' out | tail -n 1 | grep -q 'barley sugars after 1 ride,'
}

printf 'Ann, Bo\nCy\n\n' | "$PROGRAM" > out
grep -q '^== THE TOP' out
grep -q '^Cy, to Bo:' out

"$PROGRAM" --help > out
grep -q -- --ticket out

# A folder can't be read as input.
code=0
"$PROGRAM" --ticket 3 < . > out 2> errors || code=$?
test "$code" = 1
grep -q '^complaints:' errors

# There's no limit on names, so try far more than there are voices.
seq -f 'Rider%g' 2000 | "$PROGRAM" > out
test "$(grep -c '^Rider[0-9]*, .*to .*:$' out)" = 10000
rode_once

# They may all be on one line, each with a mark of direction and a pronoun to refuse.
seq -f "Rider%g$(printf '\342\200\216') and me and" 2000 | tr '\n' ' ' | "$PROGRAM" > out
test "$(grep -c '^Rider[0-9]*, .*to .*:$' out)" = 10000
test "$(grep -c 'put "me" on the card' out)" = 2000

# There's no limit on their length either, and they needn't be valid text.
{ head -c 100000 /dev/zero | tr '\0' x; printf ',\377\033[2J\n'; } | "$PROGRAM" > out
rode_once
if grep -q "$(printf '\033')" out; then echo 'an escape got through'; exit 1; fi

# A crowd takes the whole purse in single bets, and refuses any number more, of any length.
{
  seq -f 'Rider%g' 2000
  echo
  head -c 100000 /dev/zero | tr '\0' 9
  echo ' on Rider1'
  seq -f '1 on Rider%g' 2000
} | "$PROGRAM" --ticket 1 > out
test "$(grep -c '^    1 on  Rider[0-9]*  *at 1999 to 1  came' out)" = 10
test "$(grep -c '^STEWARD: Not a stake' out)" = 1991
rode_once

# Two wins make the fare home.
printf 'Ann, Bo, Cy, Di, Ed\n\nEd\n\n\n\n\n\nagain\n4 on Ed\n' | "$PROGRAM" --ticket 3 > out
grep -q '^STEWARD: 30 barley sugars after 2 rides, and you have made the fare home!' out

# In a crowd, any number of titles are refused, of any length, and then one is taken.
{
  seq -f 'Rider%g' 2000
  printf '\n1\n\n\n\n\n'
  seq 100000 | tr '\n' ' '
  printf '\n\377\033[2J'
  head -c 100000 /dev/zero | tr '\0' x
  echo
  seq -f 'the zebra%g' 2000
  echo 'the goose, the tuba!'
} | "$PROGRAM" --ticket 1 > out
test "$(grep -c "^STEWARD: That's too long" out)" = 1
test "$(grep -c '^STEWARD: Nobody dropped' out)" = 2001
grep -qx '        THE GOOSE THE TUBA' out
if grep -q "$(printf '\033')" out; then echo 'an escape got through'; exit 1; fi
rode_once

# In a crowd, nobody is called "the" anything to his face, however many of them his name has.
{
  seq 50000 | sed 's/.*/the/' | tr '\n' ' '
  seq -f 'the O’Rider%g' 2000
  printf '\302\240\n3 on No. 2000.\n'
} | "$PROGRAM" --ticket 1 > out
tr -s ' \n' ' ' < out > unwrapped
grep -q 'fine word, O’Rider' unwrapped
if grep -q 'fine word, the ' unwrapped; then echo 'somebody kept his "the"'; exit 1; fi
grep -q '^STEWARD: 3 barley sugars on the O’Rider2000\.' out
rode_once

#!/bin/sh
# Plays a short game on the built program, $PROGRAM. It runs in an empty folder.
set -eu

printf '%s\n' 'sign 1 1' 'sign 5 2' 'build 2' 'local G,5-6' 'sign 2 5' trial next > moves
"$PROGRAM" --seed 1 --years 1 < moves > out
grep -q '^ANNUAL STATEMENT, YEAR 1$' out
grep -q '^Nobody is leaving\.$' out
tail -n 1 out | grep -q '^The tower sells for '

# The same seed gives the same game.
"$PROGRAM" --seed 1 --years 1 < moves | cmp - out

# Bytes that aren't text are a mistake like any other, and the end of the input ends the game.
printf '\377\376\nbuild 99999999999999\n' | "$PROGRAM" > out
grep -q "^That isn't a command" out
grep -q '^That costs more than' out

#!/bin/sh
# Runs the built program, $PROGRAM, on full-size input. It starts in an empty folder.
set -eu

"$PROGRAM" --help | grep -q usage

# The product of five different primes has one solution, in 1,680 arrangements.
"$PROGRAM" solve 11 7 5 3 2 --price 2310 > out
printf '2310 from 2 3 5 7 11: 1 way, grade 3\n  grade 3  2 × 3 × 5 × 7 × 11\n' | diff - out

# A school year of cards, each with tags of its own.
"$PROGRAM" cards --count 180 --seed 1 --out year > out
test "$(ls year/*.card.svg | wc -l)" -eq 180
test "$(ls year/*.key.svg | wc -l)" -eq 180

# Five tags are the slowest to deal, since most of their prices have too many ways.
"$PROGRAM" cards --count 12 --deal 5 --seed 1 --out five > out
for grade in 1 2 3 4; do test "$(ls five/grade$grade-*.card.svg | wc -l)" -eq 3; done

# Of the 2,002 hands of five, only the highest adds up to 83.
status=0
"$PROGRAM" cards --count 2 --deal 5 --grade 1 --min-price 83 --max-price 83 --out rare 2> out || status=$?
test "$status" -eq 1
grep -q 'found 1 of 2 cards' out
test ! -e rare

# If the table can't be printed, the seed is still given.
status=0
"$PROGRAM" cards --seed 7 --out unlisted > /dev/full 2> out || status=$?
test "$status" -eq 3
grep -q 'seed 7$' out

#!/bin/sh
# Runs the built program, $PROGRAM, on full-size input. It starts in an empty folder.
set -eu

"$PROGRAM" --help | grep -q usage

# The product of five different primes has one solution, in 1,680 arrangements.
"$PROGRAM" solve 11 7 5 3 2 --price 2310 > out
printf '2310 from 2 3 5 7 11: 1 way, grade 3\n  grade 3  2 × 3 × 5 × 7 × 11\n' | diff - out

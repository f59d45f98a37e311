#!/bin/sh
# All but one of 4,096 processes die, one in each tick. There are as many crash notices whichever
# end they die from, so it shouldn't take far longer when each casualty is the root.
set -eu

# Kills the ranks that it reads, and prints the run's CPU time in milliseconds.
cpu_ms() (
  "$PROGRAM" -n 4096 $(awk '{ print "--crash", $1 ":" NR }') > out
  grep -q '^1 of 4096 survived and agreed' out
  times > spent
  awk -F '[ms ]' 'END { printf "%d\n", 60000 * $1 + 1000 * $2 }' spent
)

leaves=$(seq 4095 -1 1 | cpu_ms)
roots=$(seq 0 4094 | cpu_ms)
echo "leaves first: $leaves ms, roots first: $roots ms"
[ "$roots" -le $((6 * leaves)) ]

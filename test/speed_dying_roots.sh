#!/bin/sh
# All but one of 4,096 processes die, one in each tick. There are as many crash notices whichever
# end they die from, so it shouldn't take far longer when each casualty is the root.
set -eu
. "$(dirname "$0")/timing.sh"

# Kills the ranks that it reads, in that order, and prints the run's CPU time in milliseconds.
time_deaths() {
  cpu_ms -n 4096 $(awk '{ print "--crash", $1 ":" NR }')
  grep -q '^1 of 4096 survived and agreed' out
}

leaves=$(seq 4095 -1 1 | time_deaths)
roots=$(seq 0 4094 | time_deaths)
echo "leaves first: $leaves ms, roots first: $roots ms"
[ "$roots" -le $((6 * leaves)) ]

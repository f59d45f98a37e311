#!/bin/sh
# Runs the built program, $PROGRAM, on thousands of processes.
set -eu

expect_line() {
  grep -qE -- "$1" out || { echo "expected '$1', but got:"; cut -c1-200 out; exit 1; }
}

# With no crashes, a vote takes 12 levels up and 12 down, and one message each way on each link.
"$PROGRAM" -n 4096 --steps 1 > out
expect_line '^step 1: keep$'
expect_line '^  message depth: 24,'
expect_line '^4096 of 4096 survived and agreed, with 8,190 messages$'

# The root and its replacement die during the vote, and a leaf's failed check still gets through.
"$PROGRAM" -n 4096 --steps 1 --crash 0:60 --crash 1:90 --fail 4095:1:mass > out
expect_line '^step 1: discard \(1 failed check, 2 new casualties\)$'
expect_line '^  failed checks: mass$'
expect_line '^  casualties:    0-1$'

"$PROGRAM" -n 10000 --steps 10 --random-crashes 1000 > out
expect_line '^9000 of 10000 survived and agreed'

"$PROGRAM" -n 2000 --random-crashes 1999 > out
expect_line '^1 of 2000 survived and agreed'

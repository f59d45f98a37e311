#!/bin/sh
# Runs the built program, $PROGRAM, on thousands of processes.
set -eu

# Takes the exit code that's expected, and the program's arguments. Leaves its output in `out`.
expect_exit() {
  expected=$1
  shift
  status=0
  "$PROGRAM" "$@" > out || status=$?
  [ $status -eq "$expected" ] && return
  echo "$*: expected exit code $expected, but got $status"
  exit 1
}

expect_line() {
  grep -qE -- "$1" out || { echo "expected '$1', but got:"; cut -c1-200 out; exit 1; }
}

# With no crashes, a vote takes 12 levels up and 12 down, and one message each way on each link.
expect_exit 0 -n 4096 --steps 1
expect_line '^step 1: keep$'
expect_line '^  message depth: 24,'
expect_line '^4096 of 4096 survived and agreed, with 8,190 messages$'

# The root and its replacement die during the vote, and a leaf's failed check still gets through.
expect_exit 0 -n 4096 --steps 1 --crash 0:60 --crash 1:90 --fail 4095:1:mass
expect_line '^step 1: discard \(1 failed check, 2 new casualties\)$'
expect_line '^  failed checks: mass$'
expect_line '^  casualties:    0-1$'

expect_exit 0 -n 10000 --steps 10 --random-crashes 1000
expect_line '^9000 of 10000 survived and agreed'

expect_exit 0 -n 2000 --random-crashes 1999
expect_line '^1 of 2000 survived and agreed'

# With retries, the job finishes. Casualties use none.
expect_exit 0 -n 4096 --steps 20 --random-crashes 10 --retries 0
expect_line '^4086 of 4096 survived and agreed'
expect_line '^steps kept: 20 of 20, '

# Retries that aren't used, and tries and steps that aren't reached, cost nothing.
most=4294967295
expect_exit 0 -n 4096 --retries $most --fail 9:2:cfl:1-40 --fail 9:3:nan:2-$most
expect_line '^steps kept: 3 of 3, tries: 43, '

expect_exit 3 -n 2 --steps $most --retries 2000 --fail 1:2:nan:all --work 1 --latency 1
expect_line "^steps kept: 1 of $most, tries: 2002, ticks lost: 6003 of 6006$"
expect_line '^gave up on step 2: nan$'

# A job with more steps than fit stops by itself, though its processes return on both sides of the
# limit. The root decides step 1 by tick 170, and the last process only hears at tick 226.
expect_exit 4 -n 4096 --steps $most --time-limit 200
expect_line '^  message depth: 24, done at tick 226$'
expect_line '^out of time: resume at step 3$'

expect_exit 4 -n 4096 --steps 20 --random-crashes 10 --retries 2 --time-limit 3000
kept=$(grep -c ': keep$' out)
[ "$(tail -n 1 out)" = "out of time: resume at step $((kept + 1))" ]

#!/bin/sh
# Runs the built program, $PROGRAM, where its standard output can't be written.
set -u

failed=0
complaint="The program couldn't write its standard output."

# Takes the exit code that the last run should have had. It complains exactly if that's 101.
expect_exit() {
  [ "$1" -eq 101 ] && complaints=1 || complaints=0
  [ "$(cat status)" -eq "$1" ] && [ "$(grep -cxF "$complaint" errors)" -eq $complaints ] && return
  echo "$2: expected exit code $1, but got $(cat status), and: $(cat errors)"
  failed=1
}

# Takes the exit code that's expected, and the program's arguments.
without_output() {
  code=$1
  shift
  "$PROGRAM" "$@" > /dev/full 2> errors
  echo $? > status
  expect_exit "$code" "$* on a full disk"

  "$PROGRAM" "$@" >&- 2> errors
  echo $? > status
  expect_exit "$code" "$* with standard output closed"
}

without_output 101 --help
without_output 101 -n 3
without_output 101 -n 3 --time-limit 0
without_output 101 -n 3 --retries 0 --fail 0:1:a
without_output 101 -n 2 --crash 0:0 --crash 1:0 --trace
without_output 101 -n 3 --steps 100000 --time-limit 100000 --trace

# These have nothing to lose.
without_output 2 -n 0
without_output 1 -n 2 --crash 0:0 --crash 1:0

# A closed pipe ends it quietly. The output is far more than a pipe holds.
{ "$PROGRAM" -n 3 --steps 100000 --time-limit 1000000 2> errors; echo $? > status; } | true
expect_exit 141 "a closed pipe"

exit $failed

// Redoing a discarded step, and giving up.
import server/scenarios
import ../main { expect_run, lockstep, run_tool }

with scenarios

test "a step with a failed check is redone" {
  options = "-n 3 --steps 2 --retries 1 --fail 2:1:mass"
  expect_run("{options} {lockstep}", prints: """
    step 1 try 1: discard (1 failed check)
      failed checks: mass
      casualties:    none
      message depth: 2, done at tick 3
    step 1 try 2: keep
      failed checks: none
      casualties:    none
      message depth: 2, done at tick 6
    step 2 try 1: keep
      failed checks: none
      casualties:    none
      message depth: 2, done at tick 9
    3 of 3 survived and agreed, with 12 messages
    steps kept: 2 of 2, tries: 3, ticks lost: 3 of 9
    """)
}

test "a trace names each try" {
  options = "-n 2 --steps 1 --retries 1 --fail 1:1:mass --trace"
  expect_run("{options} {lockstep}", prints: """
    tick 1: 0 votes in step 1 try 1
    tick 1: 1 votes in step 1 try 1
    tick 2: 0 gets 1's report on step 1 try 1
    tick 2: 0 returns from step 1 try 1: failed checks mass, casualties none
    tick 3: 1 gets 0's decision on step 1 try 1
    tick 3: 1 returns from step 1 try 1: failed checks mass, casualties none
    tick 3: 0 votes in step 1 try 2
    tick 4: 1 votes in step 1 try 2
    tick 5: 0 gets 1's report on step 1 try 2
    tick 5: 0 returns from step 1 try 2: failed checks none, casualties none
    tick 6: 1 gets 0's decision on step 1 try 2
    tick 6: 1 returns from step 1 try 2: failed checks none, casualties none
    step 1 try 1: discard (1 failed check)
      failed checks: mass
      casualties:    none
      message depth: 2, done at tick 3
    step 1 try 2: keep
      failed checks: none
      casualties:    none
      message depth: 2, done at tick 6
    2 of 2 survived and agreed, with 4 messages
    steps kept: 1 of 1, tries: 2, ticks lost: 3 of 6
    """)
}

test "casualties use no retries" {
  options = "-n 4 --steps 2 --retries 0 --crash 0:0 --crash 3:6 --crash 2:20"
  expect_run("{options} {lockstep}", prints: """
    step 1 try 1: discard (1 new casualty)
      failed checks: none
      casualties:    0
      message depth: 2, done at tick 3
    step 1 try 2: keep
      failed checks: none
      casualties:    0
      message depth: 2, done at tick 6
    step 2 try 1: discard (1 new casualty)
      failed checks: none
      casualties:    0 3
      message depth: 2, done at tick 9
    step 2 try 2: keep
      failed checks: none
      casualties:    0 3
      message depth: 2, done at tick 12
    1 of 4 survived and agreed, with 13 messages
    crashed after voting in the last step, and not listed: 2
    steps kept: 2 of 2, tries: 4, ticks lost: 6 of 12
    """)
}

test "a try that was redone for free still counts in the numbering" {
  options = "-n 4 --steps 2 --retries 1 --fail 1:1:mass:2 --fail 2:2:nan --crash 3:0"
  expect_run("{options} {lockstep}", prints: """
    step 1 try 1: discard (1 new casualty)
      failed checks: none
      casualties:    3
      message depth: 2, done at tick 3
    step 1 try 2: discard (1 failed check)
      failed checks: mass
      casualties:    3
      message depth: 2, done at tick 6
    step 1 try 3: keep
      failed checks: none
      casualties:    3
      message depth: 2, done at tick 9
    step 2 try 1: discard (1 failed check)
      failed checks: nan
      casualties:    3
      message depth: 2, done at tick 12
    step 2 try 2: keep
      failed checks: none
      casualties:    3
      message depth: 2, done at tick 15
    3 of 4 survived and agreed, with 20 messages
    steps kept: 2 of 2, tries: 5, ticks lost: 9 of 15
    """)
}

test "a check that always fails stops mattering once its process dies" {
  options = "-n 3 --steps 1 --retries 4294967295 --fail 2:1:nan:all --fail 0:1:mass:9 --crash 2:7"
  expect_run("{options} {lockstep}", prints: """
    step 1 try 1: discard (1 failed check)
      failed checks: nan
      casualties:    none
      message depth: 2, done at tick 3
    step 1 try 2: discard (1 failed check)
      failed checks: nan
      casualties:    none
      message depth: 2, done at tick 6
    step 1 try 3: discard (1 new casualty)
      failed checks: none
      casualties:    2
      message depth: 2, done at tick 9
    step 1 try 4: keep
      failed checks: none
      casualties:    2
      message depth: 2, done at tick 12
    2 of 3 survived and agreed, with 12 messages
    steps kept: 1 of 1, tries: 4, ticks lost: 9 of 12
    """)
}

test "a step is redone as often as random crashes call for" {
  options = "-n 200 --steps 4 --retries 1 --random-crashes 12 --crash 0:70 --fail 199:3:mass"
  expect_run("{options} --seed 11", prints: """
    step 1 try 1: discard (5 new casualties)
      failed checks: none
      casualties:    0 19 21 65 105
      message depth: 14, done at tick 204
    step 1 try 2: discard (1 new casualty)
      failed checks: none
      casualties:    0 19 21 65 105 129
      message depth: 14, done at tick 328
    step 1 try 3: keep
      failed checks: none
      casualties:    0 19 21 65 105 129
      message depth: 14, done at tick 450
    step 2 try 1: discard (1 new casualty)
      failed checks: none
      casualties:    0 19 21 51 65 105 129
      message depth: 14, done at tick 580
    step 2 try 2: discard (1 new casualty)
      failed checks: none
      casualties:    0 19 21-22 51 65 105 129
      message depth: 14, done at tick 709
    step 2 try 3: keep
      failed checks: none
      casualties:    0 19 21-22 51 65 105 129
      message depth: 14, done at tick 854
    step 3 try 1: discard (1 failed check, 1 new casualty)
      failed checks: mass
      casualties:    0 19 21-22 51 53 65 105 129
      message depth: 14, done at tick 984
    step 3 try 2: keep
      failed checks: none
      casualties:    0 19 21-22 51 53 65 105 129
      message depth: 14, done at tick 1123
    step 4 try 1: discard (4 new casualties)
      failed checks: none
      casualties:    0 19 21-22 45 51 53 65 75 90 105 129 199
      message depth: 14, done at tick 1265
    step 4 try 2: keep
      failed checks: none
      casualties:    0 19 21-22 45 51 53 65 75 90 105 129 199
      message depth: 14, done at tick 1406
    187 of 200 survived and agreed, with 3,835 messages
    steps kept: 4 of 4, tries: 10, ticks lost: 859 of 1406
    """)
}

test "a dying process that goes on to the next step leaves no flag in the redone one" {
  // Rank 2 alone hears that the root kept step 1. It fails a check in step 2, and dies.
  options = "-n 3 --steps 2 --retries 0 --fail 2:2:nan --crash 0:3 --crash 2:5 --seed 4"
  outcome = run_tool("{options} --trace {lockstep}")
  expect outcome.exit_code == 0
  expect outcome.stdout.lines().filter(line => line.starts_with("tick"))[9..] == [
    "tick 3: 2 returns from step 1 try 1: failed checks none, casualties none",
    "tick 4: 1 is told that 0 crashed",
    "tick 4: 2 is told that 0 crashed",
    "tick 4: 2 votes in step 2 try 1",
    "tick 5: 2 crashes",
    "tick 5: 2's decision on step 1 try 1 is lost on its way to 1",
    "tick 5: 2's report on step 2 try 1 is lost on its way to 1",
    "tick 6: 1 is told that 2 crashed",
    "tick 6: 1 returns from step 1 try 1: failed checks none, casualties 0 2",
    "tick 7: 1 votes in step 1 try 2",
    "tick 7: 1 returns from step 1 try 2: failed checks none, casualties 0 2",
    "tick 8: 1 votes in step 2 try 1",
    "tick 8: 1 returns from step 2 try 1: failed checks none, casualties 0 2",
  ]
}

test "with no retries, a failed check in step 1 ends the job" {
  options = "-n 3 --steps 3 --retries 0 --fail 0:1:a"
  expect_run("{options} {lockstep}", exit_code: 3, prints: """
    step 1 try 1: discard (1 failed check)
      failed checks: a
      casualties:    none
      message depth: 2, done at tick 3
    3 of 3 survived and agreed, with 4 messages
    steps kept: 0 of 3, tries: 1, ticks lost: 3 of 3
    gave up on step 1: a
    """)
}

test "the survivors give up when a step's retries run out" {
  options = "-n 7 --steps 3 --retries 2 --fail 5:2:cfl:all --fail 3:2:nan:2-3 --fail 1:3:mass"
  expect_run("{options} {lockstep}", exit_code: 3, prints: """
    step 1 try 1: keep
      failed checks: none
      casualties:    none
      message depth: 4, done at tick 5
    step 2 try 1: discard (1 failed check)
      failed checks: cfl
      casualties:    none
      message depth: 4, done at tick 10
    step 2 try 2: discard (2 failed checks)
      failed checks: cfl nan
      casualties:    none
      message depth: 4, done at tick 15
    step 2 try 3: discard (2 failed checks)
      failed checks: cfl nan
      casualties:    none
      message depth: 4, done at tick 20
    7 of 7 survived and agreed, with 48 messages
    steps kept: 1 of 3, tries: 4, ticks lost: 15 of 20
    gave up on step 2: cfl nan
    """)
}

test "a failed check needs a retry even if the try also has a new casualty" {
  options = "-n 4 --steps 2 --retries 0 --fail 0:1:mass --crash 3:0 --crash 2:30"
  expect_run("{options} {lockstep}", exit_code: 3, prints: """
    step 1 try 1: discard (1 failed check, 1 new casualty)
      failed checks: mass
      casualties:    3
      message depth: 2, done at tick 3
    2 of 4 survived and agreed, with 4 messages
    crashed after voting in the last step, and not listed: 2
    steps kept: 0 of 2, tries: 1, ticks lost: 3 of 3
    gave up on step 1: mass
    """)
}

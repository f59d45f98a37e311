// Failed checks, and how they're listed.
import server/scenarios
import ../main { expect_run, lockstep }

with scenarios

test "a step is discarded for a failed check, and the next one is kept" {
  failures = "--fail 6:1:mass --fail 3:1:cfl --fail 0:1:mass"
  expect_run("-n 7 --steps 2 {failures} {lockstep}", prints: """
    step 1: discard (2 failed checks)
      failed checks: cfl mass
      casualties:    none
      message depth: 4, done at tick 5
    step 2: keep
      failed checks: none
      casualties:    none
      message depth: 4, done at tick 10
    7 of 7 survived and agreed, with 24 messages
    """)
}

test "failed checks may be repeated, overlap and come in any order" {
  options = "-n 5 --steps 3 --retries 3 --fail 4:3:nan --fail 4:1:mass:2-3 --fail 4:1:mass:1-2"
    + " --fail 4:1:cfl:2 --fail 0:1:sum --fail 1:1:sum --fail 2:1:sum --fail 3:1:sum"
    + " --fail 4:1:sum --fail 4:3:nan --fail 0:2:late:2-4294967295"
  expect_run("{options} {lockstep}", prints: """
    step 1 try 1: discard (2 failed checks)
      failed checks: mass sum
      casualties:    none
      message depth: 4, done at tick 5
    step 1 try 2: discard (2 failed checks)
      failed checks: cfl mass
      casualties:    none
      message depth: 4, done at tick 10
    step 1 try 3: discard (1 failed check)
      failed checks: mass
      casualties:    none
      message depth: 4, done at tick 15
    step 1 try 4: keep
      failed checks: none
      casualties:    none
      message depth: 4, done at tick 20
    step 2 try 1: keep
      failed checks: none
      casualties:    none
      message depth: 4, done at tick 25
    step 3 try 1: discard (1 failed check)
      failed checks: nan
      casualties:    none
      message depth: 4, done at tick 30
    step 3 try 2: keep
      failed checks: none
      casualties:    none
      message depth: 4, done at tick 35
    5 of 5 survived and agreed, with 56 messages
    steps kept: 3 of 3, tries: 7, ticks lost: 20 of 35
    """)
}

test "failed checks are listed in byte order, whatever their names look like" {
  failures =
    "--fail 3:1:mass --fail 1:1:None --fail 2:1:_x --fail 0:1:10 --fail 3:1:9" + " --fail 2:1:all"
  expect_run("-n 4 --steps 1 {failures} {lockstep}", prints: """
    step 1: discard (6 failed checks)
      failed checks: 10 9 None _x all mass
      casualties:    none
      message depth: 4, done at tick 5
    4 of 4 survived and agreed, with 6 messages
    """)
}

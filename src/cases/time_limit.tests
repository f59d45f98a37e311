// Stopping at a time limit, and where to resume.
import server/scenarios
import ../main { expect_no_survivors, expect_run, lockstep, run_tool }

with scenarios

test "once time is up, the job finishes its try and says where to resume" {
  options = "-n 3 --steps 5 --time-limit 4"
  expect_run("{options} {lockstep}", exit_code: 4, prints: """
    step 1: keep
      failed checks: none
      casualties:    none
      message depth: 2, done at tick 3
    step 2: keep
      failed checks: none
      casualties:    none
      message depth: 2, done at tick 6
    3 of 3 survived and agreed, with 8 messages
    out of time: resume at step 3
    """)
}

test "time is up from the start of its tick, and the trace doesn't mention it" {
  options = "-n 1 --steps 4 --retries 0 --time-limit 2 --trace"
  expect_run("{options} {lockstep}", exit_code: 4, prints: """
    tick 1: 0 votes in step 1 try 1
    tick 1: 0 returns from step 1 try 1: failed checks none, casualties none
    tick 2: 0 votes in step 2 try 1
    tick 2: 0 returns from step 2 try 1: failed checks none, casualties none
    step 1 try 1: keep
      failed checks: none
      casualties:    none
      message depth: 0, done at tick 1
    step 2 try 1: keep
      failed checks: none
      casualties:    none
      message depth: 0, done at tick 2
    1 of 1 survived and agreed, with 0 messages
    steps kept: 2 of 4, tries: 2, ticks lost: 0 of 2
    out of time: resume at step 3
    """)
}

test "a try that the root began in time is made, though the leaves only hear after the limit" {
  expect_run("-n 7 --steps 9 --time-limit 4 {lockstep}", exit_code: 4, prints: """
    step 1: keep
      failed checks: none
      casualties:    none
      message depth: 4, done at tick 5
    step 2: keep
      failed checks: none
      casualties:    none
      message depth: 4, done at tick 10
    7 of 7 survived and agreed, with 24 messages
    out of time: resume at step 3
    """)
}

test "a limit of 0 stops after the first step" {
  options = "-n 3 --steps 3 --time-limit 0"
  expect_run("{options} {lockstep}", exit_code: 4, prints: """
    step 1: keep
      failed checks: none
      casualties:    none
      message depth: 2, done at tick 3
    3 of 3 survived and agreed, with 4 messages
    out of time: resume at step 2
    """)
}

test "a limit of 0 allows one try, and without retries a discarded step isn't resumed" {
  options = "-n 4 --steps 3 --time-limit 0 --fail 3:1:mass --fail 2:2:nan --crash 0:0"
  expect_run("{options} {lockstep}", exit_code: 4, prints: """
    step 1: discard (1 failed check, 1 new casualty)
      failed checks: mass
      casualties:    0
      message depth: 2, done at tick 3
    3 of 4 survived and agreed, with 5 messages
    out of time: resume at step 2
    """)
}

test "with retries, a job that runs out of time after a discard resumes at the same step" {
  options = "-n 7 --steps 3 --retries 2 --time-limit 6 --fail 5:2:cfl:1-2 --crash 6:40"
  expect_run("{options} {lockstep}", exit_code: 4, prints: """
    step 1 try 1: keep
      failed checks: none
      casualties:    none
      message depth: 4, done at tick 5
    step 2 try 1: discard (1 failed check)
      failed checks: cfl
      casualties:    none
      message depth: 4, done at tick 10
    6 of 7 survived and agreed, with 24 messages
    crashed after voting in the last step, and not listed: 6
    steps kept: 1 of 3, tries: 2, ticks lost: 5 of 10
    out of time: resume at step 2
    """)
}

test "a job that finishes its last step after the limit isn't out of time" {
  options = "-n 3 --steps 2 --retries 1 --time-limit 7 --fail 2:2:mass"
  expect_run("{options} {lockstep}", prints: """
    step 1 try 1: keep
      failed checks: none
      casualties:    none
      message depth: 2, done at tick 3
    step 2 try 1: discard (1 failed check)
      failed checks: mass
      casualties:    none
      message depth: 2, done at tick 6
    step 2 try 2: keep
      failed checks: none
      casualties:    none
      message depth: 2, done at tick 9
    3 of 3 survived and agreed, with 12 messages
    steps kept: 2 of 2, tries: 3, ticks lost: 3 of 9
    """)
}

test "a job that gives up after the limit isn't out of time" {
  options = "-n 3 --steps 3 --retries 0 --time-limit 4 --fail 1:2:nan"
  expect_run("{options} {lockstep}", exit_code: 3, prints: """
    step 1 try 1: keep
      failed checks: none
      casualties:    none
      message depth: 2, done at tick 3
    step 2 try 1: discard (1 failed check)
      failed checks: nan
      casualties:    none
      message depth: 2, done at tick 6
    3 of 3 survived and agreed, with 8 messages
    steps kept: 1 of 3, tries: 2, ticks lost: 3 of 6
    gave up on step 2: nan
    """)
}

test "a limit that's never reached changes nothing" {
  options =
    "-n 15 --steps 2 --retries 1 --time-limit 4294967295 --fail 9:1:mass --crash 0:60 --seed 7"
  expect_run(options, prints: """
    step 1 try 1: discard (1 failed check, 1 new casualty)
      failed checks: mass
      casualties:    0
      message depth: 6, done at tick 98
    step 1 try 2: keep
      failed checks: none
      casualties:    0
      message depth: 6, done at tick 159
    step 2 try 1: keep
      failed checks: none
      casualties:    0
      message depth: 6, done at tick 235
    14 of 15 survived and agreed, with 80 messages
    steps kept: 2 of 2, tries: 3, ticks lost: 98 of 235
    """)
}

test "the survivors may stop short of a try that only the dead began" {
  // Rank 1 votes in step 2 and dies.
  options = "-n 3 --steps 2 --work 1 --latency 5 --notice-delay 1 --seed 3380 --random-crashes 2"
  outcome = run_tool("{options} --time-limit 7 --trace")
  expect outcome.stdout.contains("tick 5: 1 votes in step 2\n")
  expect outcome.exit_code == 4 and outcome.stdout.ends_with("out of time: resume at step 2\n")

  expect_run("{options} --time-limit 7", exit_code: 4, prints: """
    step 1: discard (2 new casualties)
      failed checks: none
      casualties:    0-1
      message depth: 1, done at tick 7
    1 of 3 survived and agreed, with 4 messages
    out of time: resume at step 2
    """)
}

test "--help only promises to finish a try that a survivor has begun" {
  help = run_tool("--help").stdout.replace("\n", " ")
  expect help.contains("A try that only the dead began may be dropped.")
  expect not help.contains("always finished")
}

test "crashes past the time limit still happen, and may leave nobody" {
  expect_no_survivors("-n 2 --time-limit 0 --crash 0:900 --crash 1:999")
}

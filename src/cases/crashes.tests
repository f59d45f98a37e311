// Casualties, the tree mending itself, and runs that nobody survives.
import server/scenarios
import ../main { expect_no_survivors, expect_run, lockstep, run_tool }

with scenarios

test "a casualty discards one step, and stays on the list" {
  // Rank 0 dies before it votes, so its failed check is never heard of. The others each report
  // to it just before their notices come, which wastes two messages.
  expect_run("-n 3 --steps 2 --crash 0:0 --fail 0:1:cfl {lockstep}", prints: """
    step 1: discard (1 new casualty)
      failed checks: none
      casualties:    0
      message depth: 2, done at tick 3
    step 2: keep
      failed checks: none
      casualties:    0
      message depth: 2, done at tick 6
    2 of 3 survived and agreed, with 6 messages
    """)
}

test "each step with a new casualty is discarded, and no other is" {
  // Rank 4 dies at the tick of its vote in step 2.
  expect_run("-n 7 --steps 3 --crash 3:0 --crash 4:6 {lockstep}", prints: """
    step 1: discard (1 new casualty)
      failed checks: none
      casualties:    3
      message depth: 4, done at tick 5
    step 2: discard (1 new casualty)
      failed checks: none
      casualties:    3-4
      message depth: 4, done at tick 10
    step 3: keep
      failed checks: none
      casualties:    3-4
      message depth: 4, done at tick 15
    5 of 7 survived and agreed, with 26 messages
    """)
}

test "a process that dies after its vote was counted discards the next step" {
  // Step 2's reports reach rank 1 at tick 7, and rank 1 passes them on before it hears of rank 4.
  crashes = "--crash 5:0 --crash 6:0 --crash 4:8"
  output = run_tool("-n 7 --steps 4 {crashes} --fail 0:3:mass {lockstep}").stdout
  expect output.lines().filter(line => line.starts_with("step")) == [
    "step 1: discard (2 new casualties)",
    "step 2: keep",
    "step 3: discard (1 failed check, 1 new casualty)",
    "step 4: keep",
  ]
}

test "a rank that's named twice dies at the earlier tick" {
  options = "-n 7 --steps 4 --crash 4:30 --crash 5:0 --crash 6:0 --crash 4:8 --fail 0:3:mass"
  expect_run("{options} {lockstep}", prints: """
    step 1: discard (2 new casualties)
      failed checks: none
      casualties:    5-6
      message depth: 4, done at tick 5
    step 2: keep
      failed checks: none
      casualties:    5-6
      message depth: 4, done at tick 10
    step 3: discard (1 failed check, 1 new casualty)
      failed checks: mass
      casualties:    4-6
      message depth: 4, done at tick 15
    step 4: keep
      failed checks: none
      casualties:    4-6
      message depth: 4, done at tick 20
    4 of 7 survived and agreed, with 27 messages
    """)
}

test "a crash after the last vote is mentioned apart from the agreed list" {
  expect_run("-n 2 --steps 1 --crash 1:99 {lockstep}", prints: """
    step 1: keep
      failed checks: none
      casualties:    none
      message depth: 2, done at tick 3
    1 of 2 survived and agreed, with 2 messages
    crashed after voting in the last step, and not listed: 1
    """)
}

test "a trace shows a replacement root recovering the decision of a dead one" {
  expect_run("-n 3 --steps 1 --crash 0:3 --seed 3 --trace {lockstep}", prints: """
    tick 1: 0 votes in step 1
    tick 1: 1 votes in step 1
    tick 1: 2 votes in step 1
    tick 2: 0 gets 1's report on step 1
    tick 2: 0 gets 2's report on step 1
    tick 2: 0 returns from step 1: failed checks none, casualties none
    tick 3: 0 crashes
    tick 3: 0's decision on step 1 is lost on its way to 1
    tick 3: 2 gets 0's decision on step 1
    tick 3: 2 returns from step 1: failed checks none, casualties none
    tick 4: 1 is told that 0 crashed
    tick 4: 2 is told that 0 crashed
    tick 5: 1 gets 2's decision on step 1
    tick 5: 1 returns from step 1: failed checks none, casualties none
    step 1: keep
      failed checks: none
      casualties:    none
      message depth: 3, done at tick 5
    2 of 3 survived and agreed, with 5 messages
    crashed after voting in the last step, and not listed: 0
    """)
}

test "a trace shows a dead process's report being ignored, lost or undeliverable" {
  options = "-n 5 --steps 1 --fail 4:1:cfl --random-crashes 3 --work 2 --latency 4 --notice-delay 2"
  expect_run("{options} --seed 2626 --trace", prints: """
    tick 1: 1 votes in step 1
    tick 2: 0 votes in step 1
    tick 2: 0 crashes
    tick 2: 2 votes in step 1
    tick 2: 3 votes in step 1
    tick 2: 4 votes in step 1
    tick 3: 4 crashes
    tick 3: 2 is told that 0 crashed
    tick 4: 1 is told that 0 crashed
    tick 4: 3 is told that 0 crashed
    tick 4: 1 is told that 4 crashed
    tick 4: 3 is told that 4 crashed
    tick 5: 2 crashes
    tick 5: 2's report on step 1 finds 0 dead
    tick 5: 1 ignores 4's report on step 1, knowing of the crash
    tick 5: 2's report on step 1 is lost on its way to 1
    tick 6: 1 gets 3's report on step 1
    tick 7: 1 is told that 2 crashed
    tick 7: 1 returns from step 1: failed checks none, casualties 0 2 4
    tick 7: 3 is told that 2 crashed
    tick 8: 3 gets 1's decision on step 1
    tick 8: 3 returns from step 1: failed checks none, casualties 0 2 4
    step 1: discard (3 new casualties)
      failed checks: none
      casualties:    0 2 4
      message depth: 2, done at tick 8
    2 of 5 survived and agreed, with 5 messages
    """)
}

test "the root hears from all the orphans of a block of low ranks" {
  options = "-n 31 --steps 4 --fail 30:1:mass --fail 19:2:cfl --fail 14:4:nan --crash 1:0"
    + " --crash 2:0 --crash 3:0 --crash 4:0 --crash 5:0 --crash 6:0 --crash 9:6"
  expect_run("{options} {lockstep}", prints: """
    step 1: discard (1 failed check, 6 new casualties)
      failed checks: mass
      casualties:    1-6
      message depth: 4, done at tick 5
    step 2: discard (1 failed check, 1 new casualty)
      failed checks: cfl
      casualties:    1-6 9
      message depth: 4, done at tick 10
    step 3: keep
      failed checks: none
      casualties:    1-6 9
      message depth: 4, done at tick 15
    step 4: discard (1 failed check)
      failed checks: nan
      casualties:    1-6 9
      message depth: 4, done at tick 20
    24 of 31 survived and agreed, with 190 messages
    """)
}

test "a replacement root takes over the orphans of a block of low ranks" {
  options = "-n 31 --steps 3 --retries 1 --fail 15:2:mass:1-2 --crash 1:0 --crash 2:0 --crash 3:0"
    + " --crash 4:0 --crash 5:0 --crash 6:0 --crash 0:11"
  expect_run("{options} {lockstep}", exit_code: 3, prints: """
    step 1 try 1: discard (6 new casualties)
      failed checks: none
      casualties:    1-6
      message depth: 4, done at tick 5
    step 1 try 2: keep
      failed checks: none
      casualties:    1-6
      message depth: 4, done at tick 10
    step 2 try 1: discard (1 failed check, 1 new casualty)
      failed checks: mass
      casualties:    0-6
      message depth: 4, done at tick 15
    step 2 try 2: discard (1 failed check)
      failed checks: mass
      casualties:    0-6
      message depth: 4, done at tick 20
    24 of 31 survived and agreed, with 202 messages
    steps kept: 1 of 3, tries: 4, ticks lost: 15 of 20
    gave up on step 2: mass
    """)
}

test "high ranks and low ones die in a large job" {
  options = "-n 3000 --steps 3 --fail 2997:3:mass --crash 2999:0 --crash 63:0 --crash 64:0"
    + " --crash 2998:23"
  expect_run("{options} {lockstep}", prints: """
    step 1: discard (3 new casualties)
      failed checks: none
      casualties:    63-64 2999
      message depth: 22, done at tick 23
    step 2: discard (1 new casualty)
      failed checks: none
      casualties:    63-64 2998-2999
      message depth: 22, done at tick 46
    step 3: discard (1 failed check)
      failed checks: mass
      casualties:    63-64 2998-2999
      message depth: 22, done at tick 69
    2996 of 3000 survived and agreed, with 17,972 messages
    """)
}

test "a run with no survivors exits with 1" {
  expect_no_survivors("-n 3 --random-crashes 3{each("", " --retries 1")}")
}

test "a run with no survivors still prints its trace" {
  trace = "tick 0: 0 crashes\ntick 0: 1 crashes\n"
  expect_no_survivors("-n 2 --steps 3 --crash 0:0 --crash 1:0 --trace {lockstep}", trace)
}

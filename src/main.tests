// Helpers for the tests in cases/, which run the real main on a simulated machine.
import server/scenarios { CommandResult, run_command }

fn with_tool(scene: fn()) { scenarios.run(main, autostart: false, scene) }

// With these options every delay is one tick, so a run can be worked out by hand.
pub const lockstep = "--work 1 --latency 1 --notice-delay 1"

pub fn run_tool(arguments: Str) -> CommandResult {
  var outcome = CommandResult {}
  scenarios.run(main, autostart: false, () => { outcome = run_command(arguments) })
  outcome
}

// The command prints just these lines, and nothing on standard error.
pub fn expect_run(arguments: Str, exit_code: Int = 0, prints: Str) {
  expect run_tool(arguments) == CommandResult { exit_code, stdout: "{prints}\n" }
}

// The command exits with 1, and prints no more than its trace.
pub fn expect_no_survivors(arguments: Str, trace: Str = "") {
  stderr = "survivors: every process crashed, so nobody is left to agree\n"
  expect run_tool(arguments) == CommandResult { exit_code: 1, stdout: trace, stderr }
}

test "a step is discarded for a failed check, and the next one is kept" with scenarios {
  with_tool(() => {
    failures = "--fail 6:1:mass --fail 3:1:cfl --fail 0:1:mass"
    expect run_command("-n 7 --steps 2 {failures} {lockstep}") == CommandResult {
      stdout: """
        step 1: discard (2 failed checks)
          failed checks: cfl mass
          casualties:    none
          message depth: 4, done at tick 5
        step 2: keep
          failed checks: none
          casualties:    none
          message depth: 4, done at tick 10
        7 of 7 survived and agreed, with 24 messages

        """,
    }
  })
}

test "the seed decides the run" with scenarios {
  with_tool(() => {
    first = run_command("-n 50 --random-crashes 10 --seed 7")
    expect first.stdout.contains("40 of 50 survived")
    expect run_command("-n 50 --random-crashes 10 --seed 7") == first
    expect run_command("-n 50 --random-crashes 10 --seed 8") != first
  })
}

test "each delay's option, or its default, reaches the network" with scenarios {
  (options, work, latency, notice_delay) =
    each(("--work 3 --latency 7 --notice-delay 12", 3, 7, 12), ("", 50, 10, 100))

  plan = Plan { size: 30, steps: 3, seed: 1, work, latency, notice_delay, random_crashes: 5 }
  var trace = ""
  simulation = simulator.run(
    plan,
    (tick, happening) => trace.add("{story.line(tick, happening, plan.policy())}\n"),
  )
  stdout = trace + (report.agreed(simulation) else panic("25 survive"))
  with_tool(() => {
    expect run_command("-n 30 --random-crashes 5 --trace {options}".trim())
      == CommandResult { stdout }
  })
}

const bad_failure = "--fail must be RANK:STEP:CHECK, as in 17:1:mass, where CHECK has letters, digits or _ and isn't none"
  + ". With --retries it may end in :2, :1-3 or :all, for tries from 1 to 4294967295"

test "a plan that can't happen exits with 2" with scenarios {
  (arguments, message) = each(
    ("-n 0", "--processes must be 1 to 4294967295"),
    ("--retries -1", "--retries must be 0 to 4294967295"),
    ("--retries 4294967296", "--retries must be 0 to 4294967295"),
    ("-n 3 --time-limit 4294967296", "--time-limit must be 0 to 4294967295"),
    ("--time-limit -1", "--time-limit must be 0 to 4294967295"),
    ("--crash 1", "--crash must be RANK:TICK, as in 0:250"),
    ("--crash 1:-5", "--crash must be RANK:TICK, as in 0:250"),
    ("--fail 1:1:", bad_failure),
    ("-n 3 --retries 1 --fail 1:1:mass:3-2", bad_failure),
    ("--fail 1:1:mass:1", "--fail can only name tries with --retries"),
    ("--fail 1:1:mass:all", "--fail can only name tries with --retries"),
    ("-n 4 --crash 4:0", "rank 4 can't crash, since the ranks are 0 to 3"),
    ("-n 4 --fail 4:1:cfl", "rank 4 can't fail a check, since the ranks are 0 to 3"),
    ("--fail 0:0:cfl", "no check can fail in step 0, since the steps are 1 to 3"),
    ("--fail 0:4:cfl", "no check can fail in step 4, since the steps are 1 to 3"),
    ("-n 4 --crash 0:9 --random-crashes 4", "4 can't crash at random, since only 3 may be chosen"),
  )

  with_tool(() => {
    stderr = "survivors: {message} (see --help)\n"
    expect run_command(arguments) == CommandResult { exit_code: 2, stderr }
  })
}

test "a check can't be called none, which would read as if nothing had failed" with scenarios {
  with_tool(() => {
    outcome = run_command("-n 3 --steps 1 --fail 1:1:none")
    expect outcome.exit_code == 2 and outcome.stdout == ""
  })
}

test "a time limit has to be a whole number" with scenarios {
  with_tool(() => {
    outcome = run_command("-n 3 --time-limit {each("soon", "1.5", "5s", "99999999999999999999")}")
    expect outcome.exit_code == 2 and outcome.stdout == ""
    expect outcome.stderr.contains("--time-limit")
  })
}

test "failed checks may be repeated, overlap and come in any order" with scenarios {
  with_tool(() => {
    options = "-n 5 --steps 3 --retries 3 --fail 4:3:nan --fail 4:1:mass:2-3 --fail 4:1:mass:1-2"
      + " --fail 4:1:cfl:2 --fail 0:1:sum --fail 1:1:sum --fail 2:1:sum --fail 3:1:sum"
      + " --fail 4:1:sum --fail 4:3:nan --fail 0:2:late:2-4294967295"
    expect run_command("{options} {lockstep}") == CommandResult {
      stdout: """
        step 1 try 1: discard (2 failed checks)
          failed checks: mass sum
          casualties:    none
          message depth: 4, done at tick 5
        step 1 try 2: discard (2 failed checks)
          failed checks: cfl mass
          casualties:    none
          message depth: 4, done at tick 10
        step 1 try 3: discard (1 failed check)
          failed checks: mass
          casualties:    none
          message depth: 4, done at tick 15
        step 1 try 4: keep
          failed checks: none
          casualties:    none
          message depth: 4, done at tick 20
        step 2 try 1: keep
          failed checks: none
          casualties:    none
          message depth: 4, done at tick 25
        step 3 try 1: discard (1 failed check)
          failed checks: nan
          casualties:    none
          message depth: 4, done at tick 30
        step 3 try 2: keep
          failed checks: none
          casualties:    none
          message depth: 4, done at tick 35
        5 of 5 survived and agreed, with 56 messages
        steps kept: 3 of 3, tries: 7, ticks lost: 20 of 35

        """,
    }
  })
}

// The seed, the delays, and bad command lines.
import server/scenarios { CommandResult }
import ../ending { Ending }
import ../main { run_tool }
import ../plan { Plan }
import ../report
import ../simulator
import ../story

with scenarios

test "the seed decides the run" {
  first = run_tool("-n 50 --random-crashes 10 --seed 7")
  expect first.stdout.contains("40 of 50 survived")
  expect run_tool("-n 50 --random-crashes 10 --seed 7") == first
  expect run_tool("-n 50 --random-crashes 10 --seed 8") != first
}

test "each delay's option, or its default, reaches the network" {
  (options, work, latency, notice_delay) =
    each(("--work 3 --latency 7 --notice-delay 12", 3, 7, 12), ("", 50, 10, 100))

  plan = Plan { size: 30, steps: 3, seed: 1, work, latency, notice_delay, random_crashes: 5 }
  var trace = ""
  simulation = simulator.run(
    plan,
    (tick, happening) => trace.add("{story.line(tick, happening, plan.policy())}\n"),
  )
  ending = Ending.of(simulation.job) else panic("25 survive")
  stdout = trace + report.summary(simulation, ending)
  expect run_tool("-n 30 --random-crashes 5 --trace {options}".trim()) == CommandResult { stdout }
}

const bad_failure = "--fail must be RANK:STEP:CHECK, as in 17:1:mass, where CHECK has letters, digits or _ and isn't none"
  + ". With --retries it may end in :2, :1-3 or :all, for tries from 1 to 4294967295"

test "a bad command line exits with 2" {
  (arguments, message) = each(
    ("-n 0", "--processes must be 1 to 4294967295"),
    ("--retries -1", "--retries must be 0 to 4294967295"),
    ("--retries 4294967296", "--retries must be 0 to 4294967295"),
    ("-n 3 --time-limit 4294967296", "--time-limit must be 0 to 4294967295"),
    ("--time-limit -1", "--time-limit must be 0 to 4294967295"),
    ("-n 3 --time-limit 99999999999999999999", "--time-limit is out of range"),
    ("-n 3 --time-limit soon", "--time-limit has to be an integer"),
    ("-n 3 --time-limit 1.5", "--time-limit has to be an integer"),
    ("-n 3 --time-limit 5s", "--time-limit has to be an integer"),
    ("--crash 1", "--crash must be RANK:TICK, as in 0:250"),
    ("--crash 1:-5", "--crash must be RANK:TICK, as in 0:250"),
    ("--fail 1:1:", bad_failure),
    ("-n 3 --steps 1 --fail 1:1:none", bad_failure),  // It would read as if nothing had failed.
    ("-n 3 --retries 1 --fail 1:1:mass:3-2", bad_failure),
    ("--fail 1:1:mass:1", "--fail can only name tries with --retries"),
    ("-n 3 --fail 1:1:mass:1", "--fail can only name tries with --retries"),
    ("--fail 1:1:mass:all", "--fail can only name tries with --retries"),
    ("-n 4 --crash 4:0", "rank 4 can't crash, since the ranks are 0 to 3"),
    ("-n 4 --fail 4:1:cfl", "rank 4 can't fail a check, since the ranks are 0 to 3"),
    ("--fail 0:0:cfl", "no check can fail in step 0, since the steps are 1 to 3"),
    ("--fail 0:4:cfl", "no check can fail in step 4, since the steps are 1 to 3"),
    ("-n 4 --crash 0:9 --random-crashes 4", "4 can't crash at random, since only 3 may be chosen"),
    (
      "-n 4 --crash 0:9 --crash 0:20 --random-crashes 4",
      "4 can't crash at random, since only 3 may be chosen",
    ),
  )

  stderr = "survivors: {message} (see --help)\n"
  expect run_tool(arguments) == CommandResult { exit_code: 2, stderr }
}

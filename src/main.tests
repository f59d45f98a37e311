// Helpers for the tests in cases/, which run the real main on a simulated machine.
import server/scenarios { CommandResult, run_command }

// With these options every delay is one tick, so a run can be worked out by hand.
pub const lockstep = "--work 1 --latency 1 --notice-delay 1"

pub fn run_tool(arguments: Str) -> CommandResult {
  var outcome = CommandResult {}
  scenarios.run(main, autostart: false, () => { outcome = run_command(arguments) })
  outcome
}

// The command prints just these lines, and nothing on standard error.
pub fn expect_run(arguments: Str, exit_code: Int = 0, prints: Str) {
  expect run_tool(arguments) == CommandResult { exit_code, stdout: "{prints}\n" }
}

// The command exits with 1, and prints no more than its trace.
pub fn expect_no_survivors(arguments: Str, trace: Str = "") {
  stderr = "survivors: every process crashed, so nobody is left to agree\n"
  expect run_tool(arguments) == CommandResult { exit_code: 1, stdout: trace, stderr }
}

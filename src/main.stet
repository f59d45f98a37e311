// The command: reads a plan from the arguments, simulates it, and prints what was agreed.
import cli
import io
import system { Stdout }
import ./ending { Ending }
import ./plan { Count, Crash, Failure, Plan, Positive }
import ./report
import ./simulator
import ./story

// Simulates processes that agree on each time step's failed checks and casualties, while some die.
// Ranks count from 0 and steps from 1. Each delay is random, from 1 tick to the number given.
// With --retries, a try that's only discarded for new casualties is redone for free. If a check
// fails and its step has no retry left, the survivors give up, and the exit code is 3.
// TRIES needs --retries. It's one try, a range or every try, as in 2, 1-3 or all.
// With --time-limit, the first try is always made, and a survivor finishes each try that it begins.
// A try that only the dead began may be dropped. If the survivors had another try to make, the
// last line names the step to resume at, and the exit code is 4.
data Options {
  processes: Positive = 4096,    // how many processes start
  steps: Positive = 3,           // how many time steps they vote on
  retries: Count?,               // redo each discarded step, up to N times for failed checks
  time_limit: Count?,            // begin no more tries from the start of this tick
  failures: List<Failure>,       // fail a check in a step's first try, or in its TRIES
  crashes: List<Crash>,          // kill a process at a tick
  random_crashes: Count = 0,     // kill N other processes, at random moments
  work: Positive = 50,           // the longest time from a try's start to a process's vote
  latency: Positive = 10,        // the longest time that a message takes
  notice_delay: Positive = 100,  // the longest time that a crash notice takes
  seed: Int = 1,                 // the same seed and options give the same run
  trace: Bool,                   // print every vote, crash, notice, message and return
}

Options is cli.Cli {
  processes as "-n --processes",
  time_limit as "--time-limit TICK",
  failures as "--fail RANK:STEP:CHECK[:TRIES]",
  crashes as "--crash RANK:TICK",
  work as "--work TICKS",
  latency as "--latency TICKS",
  notice_delay as "--notice-delay TICKS"
}

fn Options.plan(self) -> Plan {
  Plan {
    size: @processes,
    steps: @steps,
    retries: @retries,
    time_limit: @time_limit,
    seed: @seed,
    work: @work,
    latency: @latency,
    notice_delay: @notice_delay,
    failures: @failures,
    crashes: @crashes,
    random_crashes: @random_crashes,
  }
}

fn main() -> u8 {
  // However the job ends, it exits with 101 unless all that it printed is known to be written.
  claim after Console.print(_) returned _ { result == 101 or Stdout.flush returned :done }
  claim after Console.line(_) returned _ { result == 101 or Stdout.flush returned :done }
  claim never uses Stdout except [Console.print, Console.line, Stdout.flush]

  code = run()
  if Stdout.flush() is :done { return code }
  io.report(101, "The program couldn't write its standard output.")
}

// Returns the exit code for how the job ended.
fn run() -> u8 {
  options = cli.read<Options>("survivors") catch e { return cli.report(e) }
  wanted = options.plan()
  if wanted.problem() is some(problem) { return cli.report(cli.invalid("survivors", problem)) }

  simulation = simulator.run(wanted, (tick, happening) => {
    if options.trace { Console.print(story.line(tick, happening, wanted.policy())) }
  })

  ending = Ending.of(simulation.job)
    else return io.report(1, "survivors: every process crashed, so nobody is left to agree")

  for line in report.summary(simulation, ending).lines() { Console.print(line) }
  match ending {
    :finished => 0
    :gave_up(_, _) => 3
    :out_of_time(_) => 4
  }
}

// What the command prints once a run is over.
import bitset { BitSet }
import ./cluster { Cluster }
import ./ending { Ending }
import ./node { Checks, Decision }
import ./simulator { Simulation }
import ./timeline { Tick }
import ./verdict { Verdict }

// Says what the survivors agreed on in each try, and how the job ended.
pub fn summary(simulation: Simulation, ending: Ending) -> Text {
  job = simulation.job
  decisions = agreed_decisions(job)
  var output = try_lines(simulation, decisions)
  output.add(survivor_lines(job, decisions[decisions.size - 1]))
  if job.policy.retries is not none { output.add(totals_line(simulation, decisions)) }
  output.add(ending_line(ending))
  output
}

// Returns the results that all the survivors have. There has to be a survivor.
fn agreed_decisions(job: Cluster) -> [Frozen<Decision>] {
  survivors = job.survivors()
  decisions = job.returned[survivors[0]]
  for rank in survivors {
    is_stuck = not job.nodes[rank].has_stopped() or job.returned[rank].size != decisions.size
    if is_stuck { panic("a survivor is stuck in a vote") }
  }

  decisions
}

fn try_lines(simulation: Simulation, decisions: [Frozen<Decision>]) -> Text {
  var output = ""
  for index, decision in decisions {
    name = simulation.job.policy.name(decision.attempt)
    cost = simulation.costs[decision.round]
    output.add("{name}: {Verdict.of(decisions, index).describe()}\n")
    output.add("  failed checks: {flags(decision.failed)}\n")
    output.add("  casualties:    {ranges(decision.casualties)}\n")
    output.add("  message depth: {cost.depth}, done at tick {cost.end}\n")
  }

  output
}

// Counts the survivors, and names any of the dead that the `last` decision doesn't list.
fn survivor_lines(job: Cluster, last: Decision) -> Text {
  messages = job.sent_count.with_noun("message", "messages")
  count = "{job.survivors().size} of {job.nodes.size} survived and agreed, with {messages}\n"
  var unlisted = job.crashed
  unlisted.remove_all(last.casualties)
  if unlisted.is_empty() { return count }
  "{count}crashed after voting in the last step, and not listed: {ranges(unlisted)}\n"
}

// A try lasts from the end of the one before to its own, and that time is lost if it's discarded.
fn totals_line(simulation: Simulation, decisions: [Frozen<Decision>]) -> Text {
  var kept = 0, ticks_lost: Tick = 0, elapsed: Tick = 0
  for index, decision in decisions {
    end = simulation.costs[decision.round].end
    if Verdict.of(decisions, index) is :keep { kept += 1 } else { ticks_lost += end - elapsed }
    elapsed = end
  }

  steps = simulation.plan.steps
  "steps kept: {kept} of {steps}, tries: {decisions.size}, ticks lost: {ticks_lost} of {elapsed}\n"
}

fn ending_line(ending: Ending) -> Text {
  match ending {
    :finished => ""
    :gave_up(step, failed) => "gave up on step {step}: {flags(failed)}\n"
    :out_of_time(resume_step) => "out of time: resume at step {resume_step}\n"
  }
}

fn listing(items: [Text]) -> Text {
  if items.is_empty() { "none" } else { items.join(" ") }
}

pub fn flags(failed: Checks) -> Text { listing(failed.keys().sorted()) }

// Lists ranks in order, with each unbroken run written as in 4-7.
pub fn ranges(ranks: BitSet) -> Text {
  var runs = List<Text>()
  for first in ranks.iter() {
    if ranks.has(first - 1) { continue }
    var last = first
    while ranks.has(last + 1) { last += 1 }
    runs.push(if last == first { "{first}" } else { "{first}-{last}" })
  }

  listing(runs)
}

expect ranges(BitSet.new()) == "none"
expect ranges(BitSet.of([0, 2, 3, 62, 63, 64, 70])) == "0 2-3 62-64 70"

// What the command prints once a run is over.
import bitset { BitSet }
import ./node { Checks, Decision }
import ./simulator { Simulation }
import ./timeline { Tick }
import ./verdict { Verdict }

// Returns what the survivors agreed on in each try, or none if nobody survived.
pub fn agreed(simulation: Simulation) -> Text? {
  job = simulation.job
  survivors = job.survivors()
  decisions = job.returned[try survivors.first()]
  if survivors.any(
    rank => not job.nodes[rank].has_stopped() or job.returned[rank].size != decisions.size
  ) {
    panic("a survivor is stuck in a vote")
  }

  var output = ""
  for index, decision in decisions {
    cost = simulation.costs[decision.round]
    output.add("{job.policy.name(decision.attempt)}: {Verdict.of(decisions, index).describe()}\n")
    output.add("  failed checks: {flags(decision.failed)}\n")
    output.add("  casualties:    {ranges(decision.casualties)}\n")
    output.add("  message depth: {cost.depth}, done at tick {cost.end}\n")
  }

  output.add("{survivors.size} of {job.nodes.size} survived and agreed, ")
  output.add("with {job.sent_count.with_noun("message", "messages")}\n")
  last = decisions[decisions.size - 1]
  unlisted = without(job.crashed, last.casualties)
  if not unlisted.is_empty() {
    output.add("crashed after voting in the last step, and not listed: {ranges(unlisted)}\n")
  }

  if job.policy.retries is not none { output.add("{totals(simulation, decisions)}\n") }
  if job.has_given_up() {
    output.add("gave up on step {last.attempt.step}: {flags(last.failed)}\n")
  }

  if job.resume_step() is some(step) { output.add("out of time: resume at step {step}\n") }
  output
}

// A try lasts from the end of the one before to its own, and that time is lost if it's discarded.
fn totals(simulation: Simulation, decisions: [Frozen<Decision>]) -> Text {
  var kept = 0, ticks_lost: Tick = 0, elapsed: Tick = 0
  for index, decision in decisions {
    end = simulation.costs[decision.round].end
    if Verdict.of(decisions, index) is :keep { kept += 1 } else { ticks_lost += end - elapsed }
    elapsed = end
  }

  steps = simulation.plan.steps
  "steps kept: {kept} of {steps}, tries: {decisions.size}, ticks lost: {ticks_lost} of {elapsed}"
}

fn without(take ranks: BitSet, others: BitSet) -> BitSet {
  ranks.remove_all(others)
  ranks
}

fn listing(items: [Text]) -> Text {
  if items.is_empty() { "none" } else { items.join(" ") }
}

pub fn flags(failed: Checks) -> Text { listing(failed.keys().sorted()) }

// Lists ranks in order, with each unbroken run written as in 4-7.
pub fn ranges(ranks: BitSet) -> Text {
  var runs = List<Text>()
  for first in ranks.iter() {
    if ranks.has(first - 1) { continue }
    var last = first
    while ranks.has(last + 1) { last += 1 }
    runs.push(if last == first { "{first}" } else { "{first}-{last}" })
  }

  listing(runs)
}

expect ranges(BitSet.new()) == "none"
expect ranges(BitSet.of([0, 2, 3, 62, 63, 64, 70])) == "0 2-3 62-64 70"

// Generates plans for other modules' tests. A seed fixes the plan.
import random
import ./plan { Count, Crash, Failure, Plan, Positive }
import ./simulator

pub fn random_plan(seed: u32) -> Plan {
  var rng = random.new(seed)
  size = rng.between(1, 100)
  steps = rng.between(1, 4)
  failures = List.filled_by(rng.below(8), index => {
    Failure { rank: rng.below(size), step: rng.between(1, steps), check: "check{index}" }
  })

  crashes = List.filled_by(rng.below(min(size, 6)), rank => Crash { rank, tick: rng.below(300) })
  Plan {
    size,
    steps,
    seed,
    work: rng.between(1, 40),
    latency: rng.between(1, 20),
    notice_delay: rng.between(1, 100),
    failures,
    crashes,
    random_crashes: rng.below(size - crashes.size + 1),
  }
}

pub fn random_plan_with_retries(seed: u32) -> Plan {
  var rng = random.new(~seed), plan = random_plan(seed)
  plan.retries = Count(rng.below(5))
  for edit failure in plan.failures {
    first = Positive(rng.between(1, 3))
    failure.tries = match rng.below(8) {
      0 => some(:all)
      1 | 2 => none
      else => some(:range(first, Positive(first + rng.below(3))))
    }
  }

  plan
}

// Its limit falls anywhere from the start of the run to just past the last return.
pub fn random_plan_with_time_limit(seed: u32) -> Plan {
  var rng = random.new(Int(seed) + (1 << 32))
  plan = if rng.chance(0.5) { random_plan(seed) } else { random_plan_with_retries(seed) }
  end = simulator.run(plan, (_, _) => {}).costs.map((_, cost) => cost.end).max() else 0
  Plan { ..plan, time_limit: Count(rng.between(0, Int(end) + 1)) }
}

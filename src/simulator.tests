import ./history { random_plan, random_plan_with_retries }
import ./oracle { expect_finished, expect_safe }
import ./plan { Crash, Failure }

fn run_checked(plan: Plan) -> Simulation {
  simulation = run(plan, (_, _) => {})
  expect_safe(simulation.job, plan.policy(), plan.failures)
  expect_finished(simulation.job, plan.policy())
  simulation
}

test "with no crashes, a step takes one message each way on each link" {
  job = run_checked(Plan { size: 100, steps: 3, work: 50, latency: 20 }).job
  expect job.sent_count == 3 * 2 * 99
}

test "the root may die at any tick" {
  failures: List<Failure> = [Failure { rank: 14, step: 1, check: "cfl" }]
  for tick in 0..60 {
    crashes: List<Crash> = [Crash { rank: 0, tick }]
    plan = Plan { size: 15, steps: 2, latency: 5, notice_delay: 8, failures, crashes }
    expect run_checked(plan).job.returned[1][0].failed.has("cfl")
  }
}

test "a thousand processes finish while each replacement root dies in turn" {
  crashes = List.filled_by(20, rank => Crash { rank, tick: 60 + 9 * rank })
  plan = Plan { size: 1000, steps: 2, latency: 10, notice_delay: 10, crashes }
  expect run_checked(plan).job.returned[999][1].casualties.count() == 20
}

test "everyone may die" {
  expect run_checked(Plan { size: 9, steps: 2, random_crashes: 9 }).job.survivors().is_empty()
}

test "random runs keep every rule" (seed: u32) { _ = run_checked(random_plan(seed)) }

test "random runs with retries keep every rule" (seed: u32) {
  _ = run_checked(random_plan_with_retries(seed))
}

test "with no crashes, the depth of each step is down the tree and back" {
  (size, depth) = each((1, 0), (2, 2), (3, 2), (4, 4), (100, 12), (1024, 20))
  simulation = run_checked(Plan { size, steps: 3, work: 50, latency: 20 })
  for step in 1..=3 { expect simulation.costs[step].depth == depth }
}

test "a decision that a replacement root recovers has a longer chain" {
  // The root decides at tick 2, and dies as its two messages arrive. If only rank 2's survives,
  // the decision goes on from there to rank 1. If neither does, rank 2 reports, and rank 1 answers.
  var outcomes = Set<(Size, Size)>()
  for seed in 0..40 {
    simulation = run_checked(Plan { size: 3, seed, crashes: [Crash { rank: 0, tick: 3 }] })
    depth = simulation.costs[1].depth
    outcomes.add((simulation.job.returned[1][0].casualties.count(), depth))
  }

  expect outcomes.keys().sorted() == [(0, 2), (0, 3), (1, 2)]
}

test "a run goes on past tick 2^56" {
  // Millions of steps with the longest delays get this far too, but a late crash is quicker.
  crashes: List<Crash> = [Crash { rank: 0, tick: 1 << 56 }]
  expect run_checked(Plan { size: 2, crashes }).job.nodes[1].dead.has(0)
}

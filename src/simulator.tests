import ./history { History }
import ./oracle { expect_safe, expect_stopped, move_after }
import ./plan { Count, Crash, Failure }
import ./random_plans { random_plan, random_plan_with_retries, random_plan_with_time_limit }

fn run_checked(plan: Plan) -> Simulation {
  simulation = run(plan, (_, _) => {})
  expect_safe(simulation.job, plan.policy(), plan.failures)
  expect_stopped(simulation.job, plan.policy())
  simulation
}

test "with no crashes, a step takes one message each way on each link" {
  job = run_checked(Plan { size: 100, steps: 3, work: 50, latency: 20 }).job
  expect job.sent_count == 3 * 2 * 99
}

test "the root may die at any tick" {
  failures: List<Failure> = [Failure { rank: 14, step: 1, check: "cfl" }]
  for tick in 0..60 {
    crashes: List<Crash> = [Crash { rank: 0, tick }]
    plan = Plan { size: 15, steps: 2, latency: 5, notice_delay: 8, failures, crashes }
    expect run_checked(plan).job.returned[1][0].failed.has("cfl")
  }
}

test "a thousand processes finish while each replacement root dies in turn" {
  crashes = List.filled_by(20, rank => Crash { rank, tick: 60 + 9 * rank })
  plan = Plan { size: 1000, steps: 2, latency: 10, notice_delay: 10, crashes }
  expect run_checked(plan).job.returned[999][1].casualties.count() == 20
}

test "everyone may die" {
  expect run_checked(Plan { size: 9, steps: 2, random_crashes: 9 }).job.survivors().is_empty()
}

test "random runs keep every rule" (seed: u32) { _ = run_checked(random_plan(seed)) }

test "random runs with retries keep every rule" (seed: u32) {
  _ = run_checked(random_plan_with_retries(seed))
}

test "with no crashes, the depth of each step is down the tree and back" {
  (size, depth) = each((1, 0), (2, 2), (3, 2), (4, 4), (100, 12), (1024, 20))
  simulation = run_checked(Plan { size, steps: 3, work: 50, latency: 20 })
  for step in 1..=3 { expect simulation.costs[step].depth == depth }
}

test "a decision that a replacement root recovers has a longer chain" {
  // The root decides at tick 2, and dies as its two messages arrive. If only rank 2's survives,
  // the decision goes on from there to rank 1. If neither does, rank 2 reports, and rank 1 answers.
  var outcomes = Set<(Size, Size)>()
  for seed in 0..40 {
    simulation = run_checked(Plan { size: 3, seed, crashes: [Crash { rank: 0, tick: 3 }] })
    depth = simulation.costs[1].depth
    outcomes.add((simulation.job.returned[1][0].casualties.count(), depth))
  }

  expect outcomes.keys().sorted() == [(0, 2), (0, 3), (1, 2)]
}

test "a run goes on past tick 2^56" {
  // Millions of steps with the longest delays get this far too, but a late crash is quicker.
  crashes: List<Crash> = [Crash { rank: 0, tick: 1 << 56 }]
  expect run_checked(Plan { size: 2, crashes }).job.nodes[1].dead.has(0)
}

// The trace's lines for the ticks before `end`.
fn trace_before(plan: Plan, end: Tick) -> List<Text> {
  var lines = List<Text>()
  _ = run(plan, (tick, happening) => {
    if tick < end { lines.push(story.line(tick, happening, plan.policy())) }
  })

  lines
}

// Rules 5 and 8, judged by the ticks at which things happened.
fn expect_timely(plan: Plan) {
  limit = plan.time_limit else panic("the plan has no limit")
  expect trace_before(plan, limit) == trace_before(Plan { ..plan, time_limit: none }, limit)

  History { simulation, record } = History.of(plan)
  job = simulation.job
  expect_safe(job, plan.policy(), plan.failures)
  expect_stopped(job, plan.policy())

  var under_way = 1
  for (rank, round), instant in record.returns {
    if instant.tick >= limit { continue }
    under_way = max(under_way, round + 1)

    // A survivor that returned in time went on to any try that was left, and saw it through.
    move = move_after(job.returned[rank][..round], plan.policy())
    expect move is not :run_out_of_time(_)
    if move is :vote(_, _) and job.is_alive(rank) { expect record.returns.has((rank, round + 1)) }
  }

  expect job.survivors().all(rank => record.returns.has((rank, 1)))
  expect job.votes_cast.all(round => round <= under_way)
}

test "random runs with a time limit keep every rule" (seed: u32) {
  expect_timely(random_plan_with_time_limit(seed))
}

test "time may be up at any tick, while roots die" {
  retries = each<Count?>(none, 1)
  plan = Plan { size: 7, steps: 3, retries, work: 2, latency: 3, notice_delay: 4 }
  for tick in 0..20 {
    crashes: List<Crash> = [Crash { rank: 0, tick }, Crash { rank: 1, tick: tick + 6 }]
    for limit in 0..40 {
      expect_timely(Plan { ..plan, crashes, seed: limit, time_limit: Count(limit) })
    }
  }
}

test "a try is under way as soon as the root begins it" {
  // The root decides at ticks 3, 8 and 13, and the leaves hear two ticks later.
  (time_limit, tries) = each<(Count, Size)>((0, 1), (3, 1), (4, 2), (5, 2), (8, 2), (9, 3))
  job = run_checked(Plan { size: 7, steps: 9, time_limit }).job
  expect job.returned.all(decisions => decisions.size == tries)
  expect job.sent_count == tries * 2 * 6
}

test "a try that a dying root began is only made if a survivor hears of it" {
  // The root decides at tick 2, and dies as time is up. If its decision is lost, rank 1 makes
  // another, which lists the root.
  crashes: List<Crash> = [Crash { rank: 0, tick: 3 }]
  var outcomes = Set<(Size, Size)>()
  for seed in 0..40 {
    returned = run_checked(Plan { size: 3, steps: 9, time_limit: 3, seed, crashes }).job.returned[1]
    outcomes.add((returned[0].casualties.count(), returned.size))
  }

  expect outcomes.keys().sorted() == [(0, 2), (1, 1)]
}

// The simulated network does what the options and NOTES.md say. The range for each count allows
// about four standard deviations either way, so it doesn't depend on lucky seeds.
import ./ending { Ending }
import ./history { History, Record, Trip }
import ./plan { Crash, Failure, Plan }
import ./timeline { Tick }

// Runs in which many die while messages are in flight.
fn stormy_runs(count: Size) -> List<Record> {
  plan = Plan { size: 20, steps: 3, work: 3, latency: 7, notice_delay: 12, random_crashes: 12 }
  List.filled_by(count, seed => History.of(Plan { ..plan, seed }).record)
}

fn stormy_trips(count: Size) -> List<Trip> { stormy_runs(count).flat_map(run => run.trips) }

fn distinct(ticks: [Tick]) -> List<Tick> { Set.of(ticks).keys().sorted() }

fn one_to(last: Size) -> List<Tick> { List.filled_by(last, index => i128(index) + 1) }

test "votes, messages and notices each take from one tick to their own limit" {
  (work, latency, notice_delay) = each((3, 7, 12), (12, 3, 7), (7, 12, 3))
  plan = Plan { size: 60, steps: 3, work, latency, notice_delay, random_crashes: 10 }
  run = History.of(plan).record
  votes = run.votes.map(((rank, round), tick) => {
    tick - (run.beginning(rank, round) else panic("{rank} voted too early"))
  })

  expect distinct(votes) == one_to(work)
  expect distinct(run.trips.map(trip => trip.end.tick - trip.start.tick)) == one_to(latency)

  notices = run.notices.map(((_, casualty), tick) => tick - run.crashes[casualty])
  expect distinct(notices) == one_to(notice_delay)
}

test "every survivor is told of every crash" {
  for run in stormy_runs(10) {
    expect run.crashes.size == 12
    for rank in 0..20 {
      for casualty, _ in run.crashes {
        expect run.crashes.has(rank) or run.notices.has((rank, casualty))
      }
    }
  }
}

test "only a dead sender's message is lost, and half of its reports and decisions are" {
  trips = stormy_trips(300)
  expect trips.all(trip => trip.outlived_sender or trip.fate is not :lost)

  for is_report in [true, false] {
    at_risk =
      trips.filter(trip => trip.outlived_sender and (trip.message.votes is not none) == is_report)
    lost = at_risk.count(trip => trip.fate is :lost)
    expect at_risk.size >= 400
    expect 40 <= 100 * lost / at_risk.size < 60
  }
}

test "a message may overtake an earlier one on the same link" {
  expect stormy_runs(20).any(run => run.trips.any(first => run.trips.any(second => {
    (first.message.sender, first.message.recipient)
        == (second.message.sender, second.message.recipient)
      and first.start.tick < second.start.tick
      and second.end.tick < first.end.tick
  })))
}

test "news of a death may outrun its notice" {
  expect stormy_runs(5).any(run => run.trips.any(trip => trip.message.dead.list().any(casualty => {
    run.notices.get((trip.message.sender, casualty)) is some(told) and told > trip.start.tick
  })))
}

test "random crashes fall evenly on the ranks, and on the steps while their votes are running" {
  var ticks = List<Tick>(), by_rank = Map<Size, Int>()
  for seed in 0..840 {
    for rank, tick in History.of(Plan {
      size: 8,
      steps: 3,
      seed,
      random_crashes: 1,
    }).record.crashes {
      ticks.push(tick)
      by_rank.increment(rank)
    }
  }

  expect by_rank.size == 8 and by_rank.all((_, count) => 65 <= count <= 145)

  // Every delay is one tick, so a step takes seven: one to vote, three up and three down. The root
  // is the first to begin each, at ticks 0, 4 and 11. So ticks 5 to 7 are in two steps.
  expect distinct(ticks) == one_to(18)
  expect 110 <= ticks.count(tick => tick <= 4) <= 210
  expect 185 <= ticks.count(tick => 5 <= tick <= 7) <= 295
  expect 110 <= ticks.count(tick => 8 <= tick <= 11) <= 210
  expect 225 <= ticks.count(tick => tick >= 12) <= 335
}

test "random crashes are spread over a longer time when work and messages are slower" {
  var ticks = List<Tick>()
  for seed in 0..30 {
    plan = Plan { size: 8, seed, work: 4, latency: 5, notice_delay: 50, random_crashes: 8 }
    ticks.extend(History.of(plan).record.crashes.values())
  }

  // A message takes three ticks on average, and there are three levels to go up and down.
  expect distinct(ticks) == one_to(4 + 2 * 3 * 3)
}

test "a random crash waits for its step to begin, and doesn't happen if nobody begins it" {
  // Every try takes seven ticks, and the root is the first to return from each. It begins step 2 at
  // tick 67, after ten tries of step 1, or else gives up there.
  failures: List<Failure> = [Failure { rank: 7, step: 1, check: "cfl", tries: :range(1, 9) }]
  plan = Plan { size: 8, steps: 2, retries: 9, failures, random_crashes: 1 }
  var ticks = List<Tick>()
  for seed in 0..300 {
    crashes = History.of(Plan { ..plan, seed }).record.crashes
    early = crashes.values().filter(tick => tick <= 7)
    expect History.of(Plan { ..plan, seed, retries: 8 }).record.crashes.values() == early
    ticks.extend(crashes.values())
  }

  expect ticks.size == 300
  expect distinct(ticks) == one_to(7) + one_to(7).map(tick => 67 + tick)
}

test "a step's random crashes happen even if only a dying process begins it" {
  // The root keeps step 1 at tick 2, and dies. If neither child hears of it, they give up on
  // step 1.
  failures: List<Failure> = List.filled_by(2, child => Failure {
    rank: child + 1,
    step: 1,
    check: "cfl",
    tries: :range(2, 2),
  })

  crashes: List<Crash> = [Crash { rank: 0, tick: 3 }]
  var gave_up = 0
  for seed in 0..200 {
    plan = Plan { size: 3, steps: 2, retries: 0, seed, failures, crashes, random_crashes: 1 }
    run = History.of(plan)
    expect run.record.crashes.size == 2 or not run.record.returns.has((0, 1))
    ending = Ending.of(run.simulation.job)
    if ending is some(:gave_up(_, _)) and run.record.returns.has((0, 1)) { gave_up += 1 }
  }

  expect gave_up > 0
}

test "past the time limit, a random crash only happens if its step was begun" {
  // The root would begin step 2 at tick 4, and a crash in step 1 may come as late as tick 7.
  plan = Plan { size: 8, steps: 2, random_crashes: 1 }
  var ticks = List<Tick>()
  for seed in 0..200 {
    // With retries that never keep step 1, the same crashes are drawn, and nobody begins step 2.
    failures = List.filled_by(2, rank => Failure { rank, step: 1, check: "cfl" })
    in_step_1 = History.of(Plan { ..plan, seed, retries: 0, failures }).record.crashes
    expect History.of(Plan { ..plan, seed, time_limit: 0 }).record.crashes == in_step_1
    ticks.extend(in_step_1.values())
  }

  expect distinct(ticks) == one_to(7) and 70 <= ticks.size <= 130
}

test "a named rank dies at its earliest tick, and is never picked at random" (seed: u32) {
  crashes: List<Crash> = [
    Crash { rank: 2, tick: 900 },
    Crash { rank: 0, tick: 700 },
    Crash { rank: 2, tick: 500 },
    Crash { rank: 0, tick: 800 },
  ]

  run = History.of(Plan { size: 6, steps: 2, seed, crashes, random_crashes: 4 }).record
  expect run.crashes.size == 6 and run.crashes[2] == 500 and run.crashes[0] == 700
}

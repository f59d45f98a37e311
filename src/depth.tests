// Compares the meter with a slow search for the longest chain among all the messages of a run.
import ./history { History, Record, Trip }
import ./plan { Plan }
import ./random_plans { random_plan, random_plan_with_retries }
import ./retry { Policy }

// Its recipient was still in the round, and took in the round's decision or a report on it.
fn is_link(trip: Trip, round: Size) -> Bool {
  carried = trip.message.latest.round
  is_about_round = carried == round or (trip.message.votes is not none and carried == round - 1)
  is_about_round and trip.fate is :accepted and trip.recipient_rounds < round
}

// The length of the longest of `chains` that had reached `rank` by a point in the run.
fn longest_to(chains: [(Trip, Size)], rank: Rank, order: Size) -> Size {
  arrived = chains.filter_map(((last, length)) => {
    if last.message.recipient == rank and last.end.order <= order { length } else { none }
  })

  arrived.max() else 0
}

fn slow_depth(run: Record, round: Size) -> Size? {
  var chains = List<(Trip, Size)>()
  for trip in run.trips.filter(trip => is_link(trip, round)) {
    chains.push((trip, longest_to(chains, trip.message.sender, trip.start.order) + 1))
  }

  depths = run.returns.filter_map(((rank, returned_from), instant) => {
    if returned_from == round { longest_to(chains, rank, instant.order) } else { none }
  })

  depths.max()
}

fn expect_true_depths(plan: Plan) {
  run = History.of(plan)
  for round in 1..=max(plan.steps, run.simulation.job.votes_cast.max() else 0) {
    expect run.simulation.costs.get(round)?.depth == slow_depth(run.record, round)
  }
}

test "each step's depth is its longest chain of messages" (seed: u32) {
  expect_true_depths(random_plan(seed))
}

test "each try has a depth of its own" (seed: u32) {
  expect_true_depths(random_plan_with_retries(seed))
}

test "messages that are ignored, lost or too late add nothing to the depth" {
  // Quick notices overtake slow messages, and in a small job one wrong link changes the depth.
  (size, random_crashes) = each((4, 2), (7, 3), (15, 8))
  notice_delay = each(2, 30)
  for seed in 0..150 {
    expect_true_depths(Plan { size, steps: 3, seed, latency: 10, notice_delay, random_crashes })
  }
}

const one_step = Policy { steps: 1 }

// A process that has returned from step 1.
fn returned_node() -> Node {
  var node = Node(0, 1, one_step)
  node.vote(Set())
  _ = node.act(is_time_up: false)
  node
}

fn DepthMeter.carry(edit self, sender: Node, recipient: Node, is_report: Bool) {
  message = Message {
    sender: sender.rank,
    recipient: recipient.rank,
    dead: sender.dead,
    latest: sender.latest,
    next: sender.next,
    votes: if is_report { Set<Text>() } else { none },
  }

  @sent(0, message)
  @arriving(0, message, recipient)
}

test "a report to a process that has already returned doesn't deepen its answer" {
  var meter = DepthMeter(size: 4)
  meter.carry(Node(3, 4, one_step), returned_node(), is_report: true)
  meter.carry(returned_node(), Node(3, 4, one_step), is_report: false)
  expect meter.depth(0, 1) == 0 and meter.depth(3, 1) == 1
}

test "a decision with a short chain doesn't hide a longer chain of reports" {
  var meter = DepthMeter(size: 8)
  meter.carry(Node(7, 8, one_step), Node(3, 8, one_step), is_report: true)
  meter.carry(Node(3, 8, one_step), Node(1, 8, one_step), is_report: true)
  meter.carry(returned_node(), Node(1, 8, one_step), is_report: false)
  expect meter.depth(1, 1) == 2
}

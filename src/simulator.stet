// Runs a cluster on a simulated network. Messages overtake each other, crash notices come late, and
// a message that's in flight when its sender dies is lost half of the time. A seed fixes the run.
part proofs/schedule

import bitset { BitSet }
import random
import ./cluster { Cluster, MessageId }
import ./depth { DepthMeter }
import ./node { Message }
import ./plan { Plan }
import ./story { Fate, Happening, Parcel }
import ./timeline { Tick, Timeline }
import ./tree { Rank }

type Event = vote(Rank) | crash(Rank) | notice(rank: Rank, casualty: Rank) | arrival(MessageId)

// The greatest message depth at which any process returned from a try, and when the last one did.
pub data TryCost { depth: Size = 0, end: Tick = 0 }

pub type Simulation {
  pub readonly job: Cluster,
  pub readonly plan: Plan,
  meter: DepthMeter,
  rng: random.Rng,
  pub readonly costs: Map<Size, TryCost> = Map(),  // By round.
  timeline: Timeline<Event> = Timeline(),
  doomed: Map<Size, List<Rank>> = Map(),  // The random crashes of steps that haven't begun.
  news: List<Happening> = [],             // What has happened that `watch` hasn't been told.
}
  claim @job.nodes.size == @plan.size and identical(@job.failures, @plan.failures)
  claim @job.policy.steps == @plan.steps and @job.policy.retries == @plan.retries

  claim if @job.is_time_up { @has_reached_time_limit() }

  // The network loses nothing that a survivor is waiting for.
  claim @job.is_on_track()

spec fn Simulation.has_reached_time_limit(self) -> Bool {
  @plan.time_limit is some(limit) and limit <= @timeline.now
}

// Runs until nothing is left to happen, and tells `watch` of each thing that does.
pub fn run(plan: Plan, watch: fn(Tick, Happening)) -> Simulation {
  require plan.problem() is none
  claim identical(result.plan, plan)
  claim if plan.time_limit is none { not result.job.is_time_up }

  // Every survivor finishes the last step, gives up or runs out of time.
  claim every rank in 0..plan.size {
    result.job.crashed.has(rank) or result.job.nodes[rank].has_stopped()
  }

  // Without retries, it returns from every step, unless it runs out of time.
  claim every rank in 0..plan.size {
    if plan.retries is none and not result.job.crashed.has(rank) {
      result.job.returned[rank].size == plan.steps or result.job.has_heard_time_is_up(rank)
    }
  }

  // Time is up for just those events that come at the limit's tick or later.
  claim before Simulation.handle(state, _) {
    state.job.is_time_up == state.has_reached_time_limit()
  }

  // Only a dead sender's message is ever lost.
  claim before Cluster.lose(job, id) {
    job.in_flight.get(id) is some(message) and job.crashed.has(message.sender)
  }

  var simulation = Simulation(plan)
  while simulation.timeline.advance() is some(events) {
    invariant identical(simulation.plan, plan) and simulation.forgets_nothing([])

    simulation.read_clock()
    for index, event in events {
      invariant identical(simulation.plan, plan) and simulation.forgets_nothing(events[index..])
      invariant simulation.job.is_time_up == simulation.has_reached_time_limit()

      // With many crashes, most of the time goes in waiting for each notified process's memory.
      if events.get(index + 8) is some(:notice(rank, _)) { simulation.job.nodes.prefetch(rank) }
      simulation.handle(event)
      for happening in simulation.news { watch(simulation.timeline.now, happening) }
      simulation.news.clear()
    }
  }

  proof nothing_is_due(simulation.job)
  prove every rank in 0..plan.size {
    if simulation.job.is_alive(rank) { simulation.job.nodes[rank].has_stopped() }
  } by {
    cluster.survivors_return(simulation.job, rank)
  }

  prove every rank in 0..plan.size {
    if plan.retries is none and simulation.job.is_alive(rank) {
      simulation.job.returned[rank].size == plan.steps or simulation.job.has_heard_time_is_up(rank)
    }
  } by {
    cluster.each_step_has_one_try(simulation.job, rank)
  }

  simulation
}

fn Simulation.new(plan: Plan) -> Simulation {
  claim identical(result.plan, plan) and result.forgets_nothing([])

  job = Cluster(plan.size, plan.policy(), plan.failures)
  meter = DepthMeter(plan.size)
  var simulation = Simulation { job, plan, meter, rng: random.new(plan.seed) }
  for crash in plan.crashes { simulation.timeline.schedule(crash.tick, :crash(crash.rank)) }
  simulation.choose_random_crashes()
  for rank in 0..plan.size {
    invariant every begun in 0..rank { simulation.timeline.has(:vote(begun)) }

    simulation.begin_try(rank)
  }

  prove every event: Event {
    if is_due(event, simulation.job) {
      event is :vote(rank) and rank < plan.size and simulation.timeline.has(:vote(rank))
    }
  }

  simulation
}

fn Simulation.choose_random_crashes(edit self) {
  spared = BitSet.of(@plan.crashes.map(crash => crash.rank)).complement(@plan.size).list()
  for rank in @rng.sample(spared, @plan.random_crashes) {
    @doomed.get_or_insert(@rng.between(1, @plan.steps), []).push(rank)
  }
}

// The first process to begin a step starts the clock on its random crashes. They're spread over
// about the time that a try takes if nobody dies, so that they land during the vote.
fn Simulation.begin_try(edit self, rank: Rank) {
  claim @has_only_scheduled_since(old self) and @timeline.has(:vote(rank))

  @schedule_within(@plan.work, :vote(rank))
  victims = @doomed.swap_remove(@job.nodes[rank].next.step) else return
  span = @plan.work + tree.height(@plan.size) * (@plan.latency + 1)
  for victim in victims { @schedule_within(span, :crash(victim)) }
}

fn Simulation.schedule_within(edit self, longest: Size, event: Event) {
  claim @has_only_scheduled_since(old self) and @timeline.has(event)

  @timeline.schedule(@rng.between(1, longest), event)
}

fn Simulation.read_clock(edit self) {
  if @plan.time_limit is some(limit) and @timeline.now >= limit { @job.reach_time_limit() }
}

fn Simulation.handle(edit self, event: Event) {
  claim @has_handled(old self, event)

  match event {
    :vote(rank) => @vote(rank)
    :crash(rank) => @crash(rank)
    :notice(rank, casualty) => @notify(rank, casualty)
    :arrival(id) => @deliver(id)
  }
}

fn Simulation.vote(edit self, rank: Rank) {
  claim @has_handled(old self, :vote(rank))

  if not @job.is_alive(rank) { return }
  rounds_before = @rounds_returned(rank)
  @news.push(:voted(rank, @job.nodes[rank].next))
  sent = @job.vote(rank)
  @follow_up(rank, rounds_before, sent)
}

fn Simulation.crash(edit self, casualty: Rank) {
  claim @has_handled(old self, :crash(casualty))

  if not @job.is_alive(casualty) { return }
  @news.push(:crashed(casualty))
  @job.crash(casualty)
  survivors = @job.survivors()
  for index, rank in survivors {
    invariant every told in survivors[..index] { @timeline.has(:notice(told, casualty)) }

    @schedule_within(@plan.notice_delay, :notice(rank, casualty))
  }
}

fn Simulation.notify(edit self, rank: Rank, casualty: Rank) {
  claim @has_handled(old self, :notice(rank, casualty))

  if not @job.is_alive(rank) { return }
  rounds_before = @rounds_returned(rank)
  @news.push(:noticed(rank, casualty))
  sent = @job.notify(rank, casualty)
  @follow_up(rank, rounds_before, sent)
}

fn Simulation.deliver(edit self, id: MessageId) {
  claim @has_handled(old self, :arrival(id))

  message = @job.in_flight[id]
  is_lost = not @job.is_alive(message.sender) and @rng.chance(0.5)
  fate = if is_lost { Fate.lost } else { @reception(message) }
  @news.push(:carried(Parcel.of(message), fate))
  if is_lost {
    @meter.lost(id)
    return @job.lose(id)
  }

  rank = message.recipient
  @meter.arriving(id, message, @job.nodes[rank])
  rounds_before = @rounds_returned(rank)
  sent = @job.deliver(id)
  @follow_up(rank, rounds_before, sent)
}

fn Simulation.reception(self, message: Message) -> Fate {
  if not @job.is_alive(message.recipient) { return :undeliverable }
  if @job.nodes[message.recipient].ignores(message) { :ignored } else { :accepted }
}

// Carries the messages that a process has just sent, and starts its next try if it has returned.
fn Simulation.follow_up(edit self, rank: Rank, rounds_before: Size, sent: [MessageId]) {
  claim @has_only_scheduled_since(old self)
  claim every id in sent { @timeline.has(:arrival(id)) }
  claim if rounds_before < @rounds_returned(rank) and not @job.nodes[rank].has_stopped() {
    @timeline.has(:vote(rank))
  }

  for id in sent {
    @meter.sent(id, @job.in_flight[id])
    @schedule_within(@plan.latency, :arrival(id))
  }

  round = @rounds_returned(rank)
  if round == rounds_before { return }
  @news.push(:returned(rank, @job.returned[rank][round - 1]))
  edit cost = @costs.get_or_insert(round, TryCost {})
  cost = TryCost { depth: max(cost.depth, @meter.depth(rank, round)), end: @timeline.now }
  if not @job.nodes[rank].has_stopped() { @begin_try(rank) }
}

fn Simulation.rounds_returned(self, rank: Rank) -> Size { @job.returned[rank].size }

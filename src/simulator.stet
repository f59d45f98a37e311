// Runs a cluster on a simulated network. Messages overtake each other, crash notices come late, and
// a message that's in flight when its sender dies is lost half of the time. A seed fixes the run.
import bitset { BitSet }
import random
import ./cluster { Cluster, MessageId }
import ./depth { DepthMeter }
import ./node { Message }
import ./plan { Plan }
import ./story { Fate, Happening, Parcel }
import ./timeline { Tick, Timeline }
import ./tree { Rank }

type Event = vote(Rank) | crash(Rank) | notice(rank: Rank, casualty: Rank) | arrival(MessageId)

// The greatest message depth at which any process returned from a step, and when the last one did.
pub data StepCost { depth: Size = 0, end: Tick = 0 }

pub type Simulation {
  pub readonly job: Cluster,
  pub readonly plan: Plan,
  meter: DepthMeter,
  rng: random.Rng,
  pub readonly costs: Map<Size, StepCost> = Map(),  // By step.
  timeline: Timeline<Event> = Timeline(),
  doomed: Map<Size, List<Rank>> = Map(),  // The random crashes of steps that haven't begun.
  news: List<Happening> = [],             // What has happened that `watch` hasn't been told.
}

// Runs until nothing is left to happen, and tells `watch` of each thing that does.
pub fn run(plan: Plan, watch: fn(Tick, Happening)) -> Simulation {
  require plan.problem() is none

  var simulation = Simulation(plan)
  while simulation.timeline.advance() is some(events) {
    for event in events {
      simulation.handle(event)
      for happening in simulation.news { watch(simulation.timeline.now, happening) }
      simulation.news.clear()
    }
  }

  simulation
}

fn Simulation.new(plan: Plan) -> Simulation {
  job = Cluster(plan.size, plan.failures)
  meter = DepthMeter(plan.size, plan.steps)
  var simulation = Simulation { job, plan, meter, rng: random.new(plan.seed) }
  for crash in plan.crashes { simulation.timeline.schedule(crash.tick, :crash(crash.rank)) }
  simulation.choose_random_crashes()
  for rank in 0..plan.size { simulation.begin_step(rank, 1) }
  simulation
}

fn Simulation.choose_random_crashes(edit self) {
  spared = BitSet.of(@plan.crashes.map(crash => crash.rank)).complement(@plan.size).list()
  for rank in @rng.sample(spared, @plan.random_crashes) {
    @doomed.get_or_insert(@rng.between(1, @plan.steps), []).push(rank)
  }
}

// The first process to begin a step starts the clock on its random crashes. They're spread over
// about the time that the step takes if nobody dies, so that they land during the vote.
fn Simulation.begin_step(edit self, rank: Rank, step: Size) {
  @schedule_within(@plan.work, :vote(rank))
  victims = @doomed.swap_remove(step) else return
  span = @plan.work + tree.height(@plan.size) * (@plan.latency + 1)
  for victim in victims { @schedule_within(span, :crash(victim)) }
}

fn Simulation.schedule_within(edit self, longest: Size, event: Event) {
  @timeline.schedule(@rng.between(1, longest), event)
}

fn Simulation.handle(edit self, event: Event) {
  match event {
    :vote(rank) => @vote(rank)
    :crash(rank) => @crash(rank)
    :notice(rank, casualty) => @notify(rank, casualty)
    :arrival(id) => @deliver(id)
  }
}

fn Simulation.vote(edit self, rank: Rank) {
  if not @job.is_alive(rank) { return }
  finished = @finished(rank)
  @news.push(:voted(rank, finished + 1))
  sent = @job.vote(rank)
  @follow_up(rank, finished, sent)
}

fn Simulation.crash(edit self, casualty: Rank) {
  if not @job.is_alive(casualty) { return }
  @news.push(:crashed(casualty))
  @job.crash(casualty)
  for rank in @job.survivors() {
    @schedule_within(@plan.notice_delay, :notice(rank, casualty))
  }
}

fn Simulation.notify(edit self, rank: Rank, casualty: Rank) {
  if not @job.is_alive(rank) { return }
  finished = @finished(rank)
  @news.push(:noticed(rank, casualty))
  sent = @job.notify(rank, casualty)
  @follow_up(rank, finished, sent)
}

fn Simulation.deliver(edit self, id: MessageId) {
  message = @job.in_flight[id]
  is_lost = not @job.is_alive(message.sender) and @rng.chance(0.5)
  fate = if is_lost { Fate.lost } else { @reception(message) }
  @news.push(:carried(Parcel.of(message), fate))
  if is_lost {
    @meter.lost(id)
    return @job.lose(id)
  }

  rank = message.recipient
  @meter.arriving(id, message, @job.nodes[rank])
  finished = @finished(rank)
  sent = @job.deliver(id)
  @follow_up(rank, finished, sent)
}

fn Simulation.reception(self, message: Message) -> Fate {
  if not @job.is_alive(message.recipient) { return :undeliverable }
  if @job.nodes[message.recipient].dead.has(message.sender) { :ignored } else { :accepted }
}

// Carries the messages that a process has just sent, and starts its next step if it has returned.
fn Simulation.follow_up(edit self, rank: Rank, finished_before: Size, sent: [MessageId]) {
  for id in sent {
    @meter.sent(id, @job.in_flight[id])
    @schedule_within(@plan.latency, :arrival(id))
  }

  finished = @finished(rank)
  if finished == finished_before { return }
  @news.push(:returned(rank, @job.returned[rank][finished - 1]))
  edit cost = @costs.get_or_insert(finished, StepCost {})
  cost = StepCost { depth: max(cost.depth, @meter.depth(rank, finished)), end: @timeline.now }
  if finished < @plan.steps { @begin_step(rank, finished + 1) }
}

// How many steps a process has returned from.
fn Simulation.finished(self, rank: Rank) -> Size { @job.returned[rank].size }

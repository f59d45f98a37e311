// Records when everything happened in a run. The simulator doesn't say when a message is sent, so
// this plays what it does say on a second cluster, and checks on the way that all of it is true.
import ./cluster { Cluster, MessageId }
import ./node { Message }
import ./oracle { move_after }
import ./plan { Count, Plan }
import ./simulator { Simulation }
import ./story { Fate, Happening, Parcel }
import ./timeline { Tick }
import ./tree { Rank }

// `order` counts the happenings of the whole run, so it also orders those within a tick.
pub data Instant { tick: Tick, order: Size }

pub data Trip {
  message: Message,
  start: Instant,
  end: Instant,
  fate: Fate,
  outlived_sender: Bool,
  recipient_rounds: Size,  // How many rounds the recipient had returned from before it ended.
}

pub data History { simulation: Simulation, record: Record }

pub data Record {
  votes: Map<(Rank, Size), Tick> = Map(),       // By rank and round.
  returns: Map<(Rank, Size), Instant> = Map(),  // By rank and round.
  crashes: Map<Rank, Tick> = Map(),
  notices: Map<(Rank, Rank), Tick> = Map(),  // By recipient and casualty.
  trips: List<Trip> = [],                    // In the order that they ended.
}

type Replay {
  job: Cluster,
  time_limit: Count?,
  now: Instant = Instant { tick: 0, order: 0 },
  starts: Map<MessageId, Instant> = Map(),
  record: Record = Record {},
}

pub fn History.of(plan: Plan) -> History {
  job = Cluster(plan.size, plan.policy(), plan.failures)
  var replay = Replay { job, time_limit: plan.time_limit }
  simulation = simulator.run(plan, (tick, happening) => replay.follow(tick, happening))
  expect replay.job.in_flight.is_empty() and replay.job.sent_count == simulation.job.sent_count
  expect replay.job.returned == simulation.job.returned
  expect replay.job.crashed == simulation.job.crashed
  expect replay.record.returns.size == simulation.job.returned.sum(decisions => decisions.size)
  History { simulation, record: replay.record }
}

fn Replay.follow(edit self, tick: Tick, happening: Happening) {
  expect tick >= @now.tick
  @now = Instant { tick, order: @now.order + 1 }
  if @time_limit is some(limit) and tick >= limit { @job.reach_time_limit() }
  match happening {
    :voted(rank, attempt) => {
      expect move_after(@job.returned[rank], @job.policy) == :vote(attempt.step, attempt.number)
      round = @job.returned[rank].size + 1
      @record.votes[(rank, round)] = tick
      @start(@job.vote(rank))
      expect @job.votes_cast[rank] == round
    }
    :crashed(rank) => {
      expect @job.is_alive(rank)
      @record.crashes[rank] = tick
      @job.crash(rank)
    }
    :noticed(rank, casualty) => {
      expect not @record.notices.has((rank, casualty))
      @record.notices[(rank, casualty)] = tick
      @start(@job.notify(rank, casualty))
    }
    :carried(parcel, fate) => @carry(parcel, fate)
    :returned(rank, decision) => {
      expect @job.returned[rank].last() == decision
      expect move_after(@job.returned[rank][..decision.round - 1], @job.policy)
        == :vote(decision.attempt.step, decision.attempt.number)
      @record.returns[(rank, decision.round)] = @now
    }
  }
}

fn Replay.start(edit self, sent: [MessageId]) {
  for id in sent { @starts[id] = @now }
}

fn Replay.carry(edit self, parcel: Parcel, fate: Fate) {
  // No process sends the same thing twice, so a parcel names one message.
  ids = @job.in_flight.filter_map((id, message) => if Parcel.of(message) == parcel {
    id
  } else {
    none
  })

  expect ids.size == 1

  message = @job.in_flight[ids[0]]
  recipient = @job.nodes[message.recipient]

  // The parcel names the try as its sender counted it.
  earlier = if parcel.is_report { message.latest.round } else { message.latest.round - 1 }
  expect move_after(@job.returned[message.sender][..earlier], @job.policy)
    == :vote(parcel.attempt.step, parcel.attempt.number)

  @record.trips.push(Trip {
    message,
    start: @starts[ids[0]],
    end: @now,
    fate,
    outlived_sender: @job.crashed.has(message.sender),
    recipient_rounds: recipient.latest.round,
  })

  if fate is :lost { return @job.lose(ids[0]) }
  expect (fate is :undeliverable) == @job.crashed.has(recipient.rank)
  if fate is not :undeliverable {
    expect (fate is :ignored) == recipient.dead.has(message.sender)
  }

  @start(@job.deliver(ids[0]))
}

// When a process began a round, if it did.
pub fn Record.beginning(self, rank: Rank, round: Size) -> Tick? {
  if round == 1 { 0 } else { @returns.get((rank, round - 1))?.tick }
}

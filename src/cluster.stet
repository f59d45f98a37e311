// All the processes of a job, and the messages between them. Each public method is one thing that
// can happen. The caller chooses their order, so there's no time here.
import bitset { BitSet }
import ./node { Checks, Decision, Message, Node }
import ./plan { Failure }
import ./tree { Rank }

pub type MessageId = Size

pub type Cluster {
  pub readonly nodes: List<Node>,
  pub readonly failures: List<Failure>,  // The checks that fail, if their processes get to vote.
  pub readonly crashed: BitSet = BitSet.new(),
  pub readonly in_flight: Map<MessageId, Message> = Map(),
  pub readonly sent_count: Size = 0,

  // For each rank, the decisions that it has returned to the climate model, from step 1 on.
  pub readonly returned: List<List<Frozen<Decision>>>,
}

pub fn Cluster.new(size: Size, take failures: List<Failure>) -> Cluster {
  Cluster {
    nodes: List.filled_by(size, rank => Node(rank, size)),
    failures,
    returned: List.filled_by(size, _ => List<Frozen<Decision>>()),
  }
}

pub fn Cluster.is_alive(self, rank: Int) -> Bool {
  0 <= rank < @nodes.size and not @crashed.has(rank)
}

pub fn Cluster.survivors(self) -> List<Rank> { @crashed.complement(@nodes.size).list() }

// A process votes on its next step. Like `notify` and `deliver`, returns the messages that it sent.
pub fn Cluster.vote(edit self, rank: Rank) -> List<MessageId> {
  require @is_alive(rank) and not @nodes[rank].has_voted

  failed = failed_checks(@failures, rank, @nodes[rank].latest.step + 1)
  @nodes[rank].vote(failed)
  @act(rank)
}

fn failed_checks(failures: [Failure], rank: Rank, step: Int) -> Checks {
  var failed = Set<Text>()
  for failure in failures {
    if failure.rank == rank and failure.step == step { failed.add(failure.check) }
  }

  failed
}

// A process stops for good, and nobody knows yet.
pub fn Cluster.crash(edit self, rank: Rank) {
  require rank < @nodes.size

  @crashed.add(rank)
}

// A process gets a crash notice, which may be late but is never wrong.
pub fn Cluster.notify(edit self, rank: Rank, casualty: Rank) -> List<MessageId> {
  require @is_alive(rank) and @crashed.has(casualty)

  @nodes[rank].notice(casualty)
  @act(rank)
}

// A message arrives, though its recipient may be dead.
pub fn Cluster.deliver(edit self, id: MessageId) -> List<MessageId> {
  message = @in_flight.swap_remove(id) else panic("message {id} isn't in flight")
  rank = message.recipient
  if not @is_alive(rank) { return [] }
  @nodes[rank].receive(message)
  @record_return(rank)
  @act(rank)
}

// A message never arrives. Survivors only finish if this is kept to messages from the dead.
pub fn Cluster.lose(edit self, id: MessageId) { @in_flight.swap_remove(id) }

fn Cluster.act(edit self, rank: Rank) -> List<MessageId> {
  outgoing = @nodes[rank].act()
  @record_return(rank)
  var sent = List<MessageId>()
  for message in take outgoing {
    sent.push(@sent_count)
    @in_flight[@sent_count] = message
    @sent_count += 1
  }

  sent
}

fn Cluster.record_return(edit self, rank: Rank) {
  latest = @nodes[rank].latest
  if latest.step > @returned[rank].size { @returned[rank].push(latest) }
}

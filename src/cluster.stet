// All the processes of a job, and the messages between them. Each public method is one thing that
// can happen. The caller chooses their order, so there are no ticks here.
//
// This file has the state, the claims that always hold of it, and the code that runs. What follows
// from those claims is in promises.stet, and why they hold is in proofs/.
part promises, terms
part proofs/flags, proofs/pace, proofs/agreement, proofs/tries, proofs/progress, proofs/events

import bitset { BitSet }
import ./failure_index { FailureIndex, are_failed_by }
import ./node { Checks, Decision, Message, Node }
import ./plan { Failure }
import ./retry { Policy, Try }
import ./tree { Rank, are_linked, is_lowest, is_under, leads }

pub type MessageId = Size

pub type Cluster {
  pub readonly nodes: List<Node>,
  pub readonly policy: Policy,
  pub readonly failures: List<Failure>,  // The checks that fail, if their processes get to vote.
  failure_index: FailureIndex,
  pub readonly crashed: BitSet = BitSet.new(),
  pub readonly in_flight: Map<MessageId, Message> = Map(),
  pub readonly sent_count: Size = 0,
  pub readonly is_time_up: Bool = false,

  // For each rank, how many times it has voted, which is the last round that it voted in.
  pub readonly votes_cast: List<Size>,

  // For each rank, the try that it took each of those votes to be in.
  ballots: ProofOnly<List<List<Try>>>,

  // For each rank, the decisions that it has returned to the climate model, from round 1 on.
  pub readonly returned: List<List<Frozen<Decision>>>,

  // Once time is up, the last round that anybody had begun by then.
  under_way: ProofOnly<Size> = proof_only(0),

  // What the latest root to decide had returned by then.
  chosen: ProofOnly<List<Frozen<Decision>>> = proof_only([]),
}
  claim @returned.size == @nodes.size and @votes_cast.size == @nodes.size
  claim @failure_index.holds(@failures)
  claim @ballots.size == @nodes.size
    and every rank, count in @votes_cast { @ballots[rank].size == count }
  claim every rank, process in @nodes {
    process.rank == rank and process.size == @nodes.size and process.policy == @policy
  }
  claim every decisions in @returned {
    every decision in decisions { is_right(decision, @failures, @ballots, @crashed) }
  }
  claim every decisions in @returned { keeps_casualties(decisions) }

  // Each result, and each next move, is for the try that the process's own results call for.
  claim every decisions in @returned { are_in_order(decisions, @policy) }
  claim all_know_their_try(@nodes, @returned, @policy)

  // No result says that time is up too soon or too late, and nobody goes on after one that does.
  claim every process in @nodes { is_timely(process.latest, @is_time_up, @under_way) }
  claim every _, message in @in_flight { is_timely(message.latest, @is_time_up, @under_way) }
  claim every decisions in @returned { ends_when_time_is_up(decisions) }

  // Each process keeps the last decision that it returned, and no survivor lacks an earlier one.
  claim every rank, decisions in @returned {
    decisions.size == @nodes[rank].latest.round
      and (every index, decision in decisions { decision.round == index + 1 })
      and if decisions.size > 0 {
        identical(decisions[decisions.size - 1], @nodes[rank].latest)
      }
  }

  claim every ahead in 0..@nodes.size {
    every behind in 0..@nodes.size {
      if not @crashed.has(behind) {
        @nodes[ahead].latest.round <= @nodes[behind].latest.round + 1
      }
    }
  }

  // Nothing meets these claims by forgetting a failure, making up a vote, killing a process or
  // taking a result back.
  claim every method except [vote] {
    identical(@votes_cast, old @votes_cast) and identical(@ballots, old @ballots)
  }
  claim every method {
    identical(@failures, old @failures) and @policy == old @policy
  }
  claim every method except [crash] { identical(@crashed, old @crashed) }
  claim every method except [reach_time_limit] { @is_time_up == old @is_time_up }
  claim every method {
    if old @is_time_up { @is_time_up and @under_way == old @under_way }
  }
  claim every method { only_grew(old @returned, @returned) }

  // A job stays on track unless a living process's message is lost. `act` and `send` run midway.
  claim every method except [lose, act, send] {
    if (old self).is_on_track() { @is_on_track() }
  }

  // The rest are what the proof needs to hold along the way.
  claim @sent_count <= sends_used(@nodes)
  claim every id, _ in @in_flight { id < @sent_count }
  claim every process in @nodes { node_is_truthful(process, @failures, @ballots, @crashed) }
  claim every _, message in @in_flight {
    message_is_truthful(message, @failures, @ballots, @crashed)
  }
  claim every process in @nodes { node_keeps_pace(process, @nodes, @crashed) }
  claim every _, message in @in_flight { message_keeps_pace(message, @nodes, @crashed) }
  claim none_outruns_an_ancestor(@nodes, @crashed)
  claim reporters_are_held(@nodes, @in_flight, @crashed)
  claim keeps_casualties(@chosen)
  claim follows_the_chosen(@chosen, @returned, @nodes, @in_flight, @crashed)
  claim are_in_order(@chosen, @policy)
  claim heeded_are_in_step(@chosen, @nodes, @in_flight, @crashed, @policy)
  claim every process in @nodes {
    if process.latest.round == 0 {
      not process.latest.was_time_up and every rank: Int { not process.latest.casualties.has(rank) }
    }
  }

pub fn Cluster.new(size: Size, policy: Policy, take failures: List<Failure>) -> Cluster {
  claim result.nodes.size == size and result.policy == policy
  claim identical(result.failures, old failures)
  claim result.is_on_track() and result.in_flight.is_empty()
  claim every rank: Int { not result.crashed.has(rank) }
  claim every rank in 0..size { result.votes_cast[rank] == 0 }

  Cluster {
    nodes: List.filled_by(size, rank => Node(rank, size, policy)),
    policy,
    failure_index: FailureIndex(failures),
    failures,
    votes_cast: List.filled(size, Size(0)),
    ballots: proof_only(range_list(0, size).map(_ => List<Try>())),
    returned: List.filled_by(size, _ => List<Frozen<Decision>>()),
  }
}

pub fn Cluster.is_alive(self, rank: Int) -> Bool {
  0 <= rank < @nodes.size and not @crashed.has(rank)
}

pub fn Cluster.survivors(self) -> List<Rank> {
  claim every rank: Rank { result.has(rank) == @is_alive(rank) }

  @crashed.complement(@nodes.size).list()
}

// A process votes on its next try. Like `notify` and `deliver`, returns the messages that it sent.
pub fn Cluster.vote(edit self, rank: Rank) -> List<MessageId> {
  require @is_alive(rank) and not @nodes[rank].has_voted and not @nodes[rank].has_stopped()
  claim @votes_cast == (old @votes_cast).with_item_at(rank, old @votes_cast[rank] + 1)
  claim @ballots == (old @ballots).with_item_at(rank, old @ballots[rank] + [old @nodes[rank].next])
  claim @has_only_moved(old self, rank, result)

  failed = @failure_index.failed_checks(rank, @nodes[rank].next)
  spec earlier = @nodes
  spec earlier_ballots = @ballots
  @nodes[rank].vote(failed)
  @votes_cast[rank] += 1
  @ballots = proof_only(@ballots.with_item_at(rank, @ballots[rank] + [@nodes[rank].next]))
  proof voting_keeps_truth(earlier_ballots, @ballots, @failures, @crashed)
  proof voter_stays_truthful(
    earlier[rank],
    @nodes[rank],
    failed,
    earlier_ballots,
    @ballots,
    @failures,
    @crashed,
  )
  @act(rank)
}

// A process stops for good, and nobody knows yet.
pub fn Cluster.crash(edit self, rank: Rank) {
  require rank < @nodes.size

  @crashed.add(rank)
}

// The clock reaches the time limit. That moves nobody, until a root next decides.
pub fn Cluster.reach_time_limit(edit self) {
  claim @is_time_up and identical(@nodes, old @nodes) and identical(@in_flight, old @in_flight)

  // The round under way is the one after the furthest that anybody has returned from.
  claim if not old @is_time_up {
    @under_way == 1 or any decisions in @returned { @under_way == decisions.size + 1 }
  }

  spec furthest = @returned.map(decisions => decisions.size).max() else 0
  @under_way = proof_only(if @is_time_up { @under_way } else { furthest + 1 })
  @is_time_up = true
}

// A process gets a crash notice, which may be late but is never wrong.
pub fn Cluster.notify(edit self, rank: Rank, casualty: Rank) -> List<MessageId> {
  require @is_alive(rank) and @crashed.has(casualty)
  claim @has_only_moved(old self, rank, result) and @nodes[rank].dead.has(casualty)

  @nodes[rank].notice(casualty)
  @act(rank)
}

// A message arrives, though its recipient may be dead.
pub fn Cluster.deliver(edit self, id: MessageId) -> List<MessageId> {
  claim (old @in_flight).get(id) is some(message)
    and @has_only_moved(old self, message.recipient, result)
  claim not @in_flight.has(id) or result.has(id)

  message = @in_flight.swap_remove(id) else panic("message {id} isn't in flight")
  rank = message.recipient
  if not @is_alive(rank) { return [] }
  @nodes[rank].receive(message)
  record_return(edit @returned[rank], @nodes[rank].latest)
  proof receiving_keeps_claims(old self, id, message, @nodes, @returned[rank], @in_flight)
  @act(rank)
}

// A message never arrives. Survivors may get stuck, unless its sender is dead.
pub fn Cluster.lose(edit self, id: MessageId) {
  claim if (old self).is_on_track()
      and (old @in_flight).get(id) is some(message)
      and @crashed.has(message.sender) {
    @is_on_track()
  }

  @in_flight.swap_remove(id)
}

// Lets a process respond to the input that it has just had, and sends its messages.
fn Cluster.act(edit self, rank: Rank) -> List<MessageId> {
  proved require @is_alive(rank)
  claim @nodes[rank].is_settled() and @has_only_moved(old self, rank, result)
  claim if all_keep_their_word(old @nodes, old @in_flight, @crashed) {
    all_keep_their_word(@nodes, @in_flight, @crashed)
  }

  outgoing = @nodes[rank].act(@is_time_up)
  record_return(edit @returned[rank], @nodes[rank].latest)
  spec has_decided = @nodes[rank].latest.round > old @nodes[rank].latest.round
  @chosen = proof_only(if has_decided { @returned[rank] } else { @chosen })
  proof acting_keeps_claims(old self, rank, @nodes, @returned[rank])

  var sent = List<MessageId>()
  for index, message in outgoing {
    invariant sent.size == index and @sent_count == old @sent_count + index
    invariant have_set_off(outgoing, sent, old @in_flight, @in_flight)

    sent.push(@send(message))
  }

  proof acting_keeps_words(old self, @nodes, @in_flight, rank, outgoing, sent)
  sent
}

fn Cluster.send(edit self, message: Message) -> MessageId {
  proved require @is_alive(message.sender) and @nodes[message.sender].may_send(message)
  proved require @sent_count < sends_used(@nodes)
  claim @sent_count == old @sent_count + 1
  claim identical(@nodes, old @nodes) and identical(@returned, old @returned)
  claim not (old @in_flight).has(result) and identical(@in_flight.get(result), some(message))
  claim every id: MessageId {
    id == result or identical(@in_flight.get(id), (old @in_flight).get(id))
  }

  proof same_results_same_tries(@returned[message.sender], @chosen, @policy)
  id = @sent_count
  spec earlier = @in_flight
  @in_flight[id] = message
  proof sending_keeps_holds(@nodes, earlier, @in_flight, @crashed, message)
  @sent_count += 1
  id
}

// Adds `latest` to a process's results, if it has only just returned it.
fn record_return(edit decisions: List<Frozen<Decision>>, latest: Frozen<Decision>) {
  if latest.round > decisions.size { decisions.push(latest) }
}

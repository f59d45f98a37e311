// All the processes of a job, and the messages between them. Each public method is one thing that
// can happen. The caller chooses their order, so there are no ticks here.
part proofs/flags, proofs/pace, proofs/agreement, proofs/tries, proofs/progress

import bitset { BitSet }
import ./failure_index { FailureIndex, are_failed_by }
import ./node { Checks, Decision, Message, Node }
import ./plan { Failure }
import ./retry { Policy, Try }
import ./tree { Rank, are_linked, is_lowest, is_under, leads }

pub type MessageId = Size

pub type Cluster {
  pub readonly nodes: List<Node>,
  pub readonly policy: Policy,
  pub readonly failures: List<Failure>,  // The checks that fail, if their processes get to vote.
  failure_index: FailureIndex,
  pub readonly crashed: BitSet = BitSet.new(),
  pub readonly in_flight: Map<MessageId, Message> = Map(),
  pub readonly sent_count: Size = 0,
  pub readonly is_time_up: Bool = false,

  // For each rank, how many times it has voted, which is the last round that it voted in.
  pub readonly votes_cast: List<Size>,

  // For each rank, the try that it took each of those votes to be in.
  ballots: ProofOnly<List<List<Try>>>,

  // For each rank, the decisions that it has returned to the climate model, from round 1 on.
  pub readonly returned: List<List<Frozen<Decision>>>,

  // Once time is up, the last round that anybody had begun by then.
  under_way: ProofOnly<Size> = proof_only(0),

  // What the latest root to decide had returned by then.
  chosen: ProofOnly<List<Frozen<Decision>>> = proof_only([]),
}
  claim @returned.size == @nodes.size and @votes_cast.size == @nodes.size
  claim @failure_index.holds(@failures)
  claim @ballots.size == @nodes.size
    and every rank, count in @votes_cast { @ballots[rank].size == count }
  claim every rank, process in @nodes {
    process.rank == rank and process.size == @nodes.size and process.policy == @policy
  }
  claim every decisions in @returned {
    every decision in decisions { is_right(decision, @failures, @ballots, @crashed) }
  }
  claim every decisions in @returned { keeps_casualties(decisions) }

  // Each result, and each next move, is for the try that the process's own results call for.
  claim every decisions in @returned { are_in_order(decisions, @policy) }
  claim all_know_their_try(@nodes, @returned, @policy)

  // No result says that time is up too soon or too late, and nobody goes on after one that does.
  claim every process in @nodes { is_timely(process.latest, @is_time_up, @under_way) }
  claim every _, message in @in_flight { is_timely(message.latest, @is_time_up, @under_way) }
  claim every decisions in @returned { ends_when_time_is_up(decisions) }

  // Each process keeps the last decision that it returned, and no survivor lacks an earlier one.
  claim every rank, decisions in @returned {
    decisions.size == @nodes[rank].latest.round
      and (every index, decision in decisions { decision.round == index + 1 })
      and if decisions.size > 0 {
        identical(decisions[decisions.size - 1], @nodes[rank].latest)
      }
  }

  claim every ahead in 0..@nodes.size {
    every behind in 0..@nodes.size {
      if not @crashed.has(behind) {
        @nodes[ahead].latest.round <= @nodes[behind].latest.round + 1
      }
    }
  }

  // Nothing meets these claims by forgetting a failure, making up a vote, killing a process or
  // taking a result back.
  claim every method except [vote] {
    identical(@votes_cast, old @votes_cast) and identical(@ballots, old @ballots)
  }
  claim every method {
    identical(@failures, old @failures) and @policy == old @policy
  }
  claim every method except [crash] { identical(@crashed, old @crashed) }
  claim every method except [reach_time_limit] { @is_time_up == old @is_time_up }
  claim every method {
    if old @is_time_up { @is_time_up and @under_way == old @under_way }
  }
  claim every method { only_grew(old @returned, @returned) }

  // A job stays on track unless a living process's message is lost. `act` and `send` run midway.
  claim every method except [lose, act, send] {
    if (old self).is_on_track() { @is_on_track() }
  }

  // The rest are what the proof needs to hold along the way.
  claim @sent_count <= sends_used(@nodes)
  claim every id, _ in @in_flight { id < @sent_count }
  claim every process in @nodes { node_is_truthful(process, @failures, @ballots, @crashed) }
  claim every _, message in @in_flight {
    message_is_truthful(message, @failures, @ballots, @crashed)
  }
  claim every process in @nodes { node_keeps_pace(process, @nodes, @crashed) }
  claim every _, message in @in_flight { message_keeps_pace(message, @nodes, @crashed) }
  claim none_outruns_an_ancestor(@nodes, @crashed)
  claim reporters_are_held(@nodes, @in_flight, @crashed)
  claim keeps_casualties(@chosen)
  claim follows_the_chosen(@chosen, @returned, @nodes, @in_flight, @crashed)
  claim are_in_order(@chosen, @policy)
  claim heeded_are_in_step(@chosen, @nodes, @in_flight, @crashed, @policy)
  claim every process in @nodes {
    if process.latest.round == 0 {
      not process.latest.was_time_up and every rank: Int { not process.latest.casualties.has(rank) }
    }
  }

// Only the dead are listed, and everyone else voted in the try. Only checks that failed in a vote
// are flagged, and every one is flagged unless its process is listed. So a survivor's always is.
spec fn is_right(
  decision: Decision,
  failures: [Failure],
  ballots: [List<Try>],
  crashed: BitSet,
) -> Bool {
  is_within(decision.casualties, crashed)
    and (every rank, cast in ballots {
      decision.round == 0
        or has_ballot(cast, decision.round, decision.attempt)
        or decision.casualties.has(rank)
    })
    and invents_nothing(decision.failed, failures, ballots, decision.round, decision.attempt)
    and every failure in failures {
      if failure.is_in(decision.attempt) and decision.round > 0 and failure.rank < ballots.size {
        decision.failed.has(failure.check) or decision.casualties.has(failure.rank)
      }
    }
}

// A casualty stays on the list in all later rounds.
spec fn keeps_casualties(decisions: [Frozen<Decision>]) -> Bool {
  every later in 0..decisions.size {
    every earlier in 0..later {
      is_within(decisions[earlier].casualties, decisions[later].casualties)
    }
  }
}

pub spec fn was_listed_before(decisions: [Frozen<Decision>], index: Int, rank: Int) -> Bool {
  0 < index <= decisions.size and decisions[index - 1].casualties.has(rank)
}

// The try had no failed check and no new casualty.
pub spec fn is_kept(decisions: [Frozen<Decision>], index: Int) -> Bool {
  0 <= index < decisions.size and decisions[index].failed.is_empty() and every rank: Int {
    if decisions[index].casualties.has(rank) { was_listed_before(decisions, index, rank) }
  }
}

// `attempt` is the try that's called for after the first `count` of these results.
spec fn comes_next(
  attempt: Try,
  decisions: [Frozen<Decision>],
  count: Int,
  policy: Policy,
) -> Bool {
  opaque

  if count == 0 { return attempt == Try {} }
  if not 0 < count <= decisions.size { return false }
  last = decisions[count - 1]
  policy.follows(attempt, last.attempt, not last.failed.is_empty(), is_kept(decisions, count - 1))
}

spec fn are_in_order(decisions: [Frozen<Decision>], policy: Policy) -> Bool {
  every index, decision in decisions {
    comes_next(decision.attempt, decisions, index, policy) and policy.allows(decision.attempt)
  }
}

// It only says that time is up if it is, and then any decision on the round under way says so.
spec fn is_timely(decision: Decision, is_time_up: Bool, under_way: Int) -> Bool {
  if not is_time_up { return not decision.was_time_up }
  decision.round < under_way or (decision.round == under_way and decision.was_time_up)
}

spec fn ends_when_time_is_up(decisions: [Frozen<Decision>]) -> Bool {
  every index, decision in decisions { not decision.was_time_up or index == decisions.size - 1 }
}

// Time is up, and the last result that the process returned says so.
pub spec fn Cluster.has_heard_time_is_up(self, rank: Int) -> Bool {
  @is_time_up
    and 0 <= rank < @returned.size
    and @returned[rank].last() is some(decision)
    and decision.was_time_up
}

spec fn is_within(ranks: BitSet, others: BitSet) -> Bool {
  every rank: Int {
    if ranks.has(rank) { others.has(rank) }
  }
}

spec fn has_ballot(cast: [Try], round: Int, attempt: Try) -> Bool {
  1 <= round <= cast.size and cast[round - 1] == attempt
}

// The process voted in the decision's round, and took it for the same step and try.
pub spec fn Cluster.has_voted_in(self, rank: Int, decision: Decision) -> Bool {
  0 <= rank < @nodes.size
    and @votes_cast[rank] >= decision.round
    and has_ballot(@ballots[rank], decision.round, decision.attempt)
}

// Each of the checks was failed in the try by a process that lived to vote in it.
spec fn invents_nothing(
  failed: Checks,
  failures: [Failure],
  ballots: [List<Try>],
  round: Int,
  attempt: Try,
) -> Bool {
  every check in failed {
    any failure in failures {
      failure.is_in(attempt)
        and failure.check == check
        and failure.rank < ballots.size
        and has_ballot(ballots[failure.rank], round, attempt)
    }
  }
}

spec fn only_grew(earlier: [List<Frozen<Decision>>], now: [List<Frozen<Decision>>]) -> Bool {
  earlier.size == now.size and every rank, decisions in earlier {
    decisions.size <= now[rank].size
      and every index, decision in decisions { identical(decision, now[rank][index]) }
  }
}

// No process is sitting on a message, and none that one survivor needs from another has been lost.
pub spec fn Cluster.is_on_track(self) -> Bool {
  (every process in @nodes { process.is_settled() })
    and all_keep_their_word(@nodes, @in_flight, @crashed)
}

// Each survivor has cast any vote that it owes, knows of every crash, and has got every message
// that another survivor sent it.
pub spec fn Cluster.has_nothing_due(self) -> Bool {
  (every rank, process in @nodes {
    if not @crashed.has(rank) {
      (process.has_voted or process.has_stopped()) and is_within(@crashed, process.dead)
    }
  })
    and every _, message in @in_flight {
      @crashed.has(message.sender) or @crashed.has(message.recipient)
    }
}

// A job never gets stuck: by the time that nothing is due, every survivor has finished the last
// step, given up or run out of time.
pub proof fn survivors_return(job: Cluster, rank: Rank) {
  require job.is_on_track() and job.has_nothing_due() and job.is_alive(rank)
  claim job.nodes[rank].has_stopped()

  none_is_stuck(job, rank)
}

// Since `before`, only `rank` has changed. It has forgotten no death, nor its vote unless it has
// returned from that round. All that's newly in flight is in `sent`.
pub spec fn Cluster.has_only_moved(self, before: Cluster, rank: Rank, sent: [MessageId]) -> Bool {
  rank < before.nodes.size
    and @nodes.size == before.nodes.size
    and identical(@nodes, before.nodes.with_item_at(rank, @nodes[rank]))
    and is_within(before.nodes[rank].dead, @nodes[rank].dead)
    and (@nodes[rank].latest.round > before.nodes[rank].latest.round
      or (@nodes[rank].latest.round == before.nodes[rank].latest.round
        and @nodes[rank].next == before.nodes[rank].next
        and @nodes[rank].has_voted >= before.nodes[rank].has_voted))
    and every id, _ in @in_flight { before.in_flight.has(id) or sent.has(id) }
}

// Any two survivors that have returned from a round returned the same flags and casualties.
pub proof fn survivors_agree(job: Cluster, a: Rank, b: Rank, index: Size) {
  require job.is_alive(a) and index < job.returned[a].size
  require job.is_alive(b) and index < job.returned[b].size
  claim identical(job.returned[a][index], job.returned[b][index])
}

// Two survivors that have stopped made the same tries, and so stopped at the same point.
pub proof fn survivors_stop_together(job: Cluster, a: Rank, b: Rank) {
  require job.is_alive(a) and job.nodes[a].has_stopped()
  require job.is_alive(b) and job.nodes[b].has_stopped()
  claim job.returned[a].size == job.returned[b].size and job.nodes[a].next == job.nodes[b].next

  same_results_same_tries(job.returned[a], job.chosen, job.policy)
  same_results_same_tries(job.returned[b], job.chosen, job.policy)
}

// With retries, a process is never in a step until it has kept all those before, or after it has
// kept that one. So one that's past the last step has kept them all.
pub proof fn no_step_is_skipped_or_repeated(job: Cluster, rank: Rank) {
  require rank < job.nodes.size and job.policy.retries is not none
  claim has_kept_just_those_before(
    job.nodes[rank].next.step,
    job.returned[rank],
    job.returned[rank].size,
  )

  steps_are_kept_in_order(
    job.nodes[rank].next,
    job.returned[rank],
    job.returned[rank].size,
    job.policy,
  )
}

// Of the first `count` tries, some try of each earlier step was kept, and none of any other step.
pub spec fn has_kept_just_those_before(
  step: Int,
  decisions: [Frozen<Decision>],
  count: Int,
) -> Bool {
  (every earlier in 1..step {
    any index in 0..count {
      is_kept(decisions, index) and decisions[index].attempt.step == earlier
    }
  })
    and every index in 0..count {
      if is_kept(decisions, index) { decisions[index].attempt.step < step }
    }
}

// Tries count from 1 within their step. A process gives up just when its step has had more tries
// with a failed check than it has retries, and only stops otherwise after the last step, or for
// time.
pub proof fn only_failed_checks_use_retries(job: Cluster, rank: Rank, retries: Size) {
  require rank < job.nodes.size and job.policy.retries == retries

  spec next = job.nodes[rank].next
  spec failed = failed_tries_of(next.step, job.returned[rank])
  claim next.number == tries_of(next.step, job.returned[rank]) + 1
  claim job.policy.gives_up_before(next) == (failed > retries)
  claim job.nodes[rank].has_stopped()
    == (failed > retries or next.step > job.policy.steps or job.has_heard_time_is_up(rank))

  tries_are_counted(next, job.returned[rank], job.returned[rank].size, job.policy)
}

pub spec fn tries_of(step: Int, decisions: [Frozen<Decision>]) -> Int {
  decisions.count(decision => decision.attempt.step == step)
}

pub spec fn failed_tries_of(step: Int, decisions: [Frozen<Decision>]) -> Int {
  decisions.count(decision => decision.attempt.step == step and not decision.failed.is_empty())
}

// Without retries, a process tries each step once, and stops after the last, or for time.
pub proof fn each_step_has_one_try(job: Cluster, rank: Rank) {
  require rank < job.nodes.size and job.policy.retries is none
  claim every index, decision in job.returned[rank] {
    decision.attempt.step == index + 1 and decision.attempt.number == 1
  }

  claim job.nodes[rank].next.step == job.returned[rank].size + 1
  claim job.nodes[rank].has_stopped()
    == (job.returned[rank].size == job.policy.steps or job.has_heard_time_is_up(rank))

  rounds_are_steps(job.nodes[rank].next, job.returned[rank], job.returned[rank].size, job.policy)
}

// A process only stops between tries, after at least one. It has returned from all that it voted
// in.
pub proof fn no_try_is_cut_short(job: Cluster, rank: Rank) {
  require rank < job.nodes.size and job.nodes[rank].has_stopped() and job.policy.steps > 0
  claim job.returned[rank].size == job.votes_cast[rank] and job.returned[rank].size > 0
}

// Until time is up, the limit stops nobody.
pub proof fn none_stops_early(job: Cluster, rank: Rank) {
  require rank < job.nodes.size and not job.is_time_up
  claim job.nodes[rank].has_stopped() == not job.policy.allows(job.nodes[rank].next)
}

// Once time is up, nobody begins a try beyond the one that was under way.
pub proof fn none_overruns(job: Cluster, rank: Rank) {
  require rank < job.nodes.size and job.is_time_up
  claim job.votes_cast[rank] <= job.under_way
  claim job.nodes[rank].has_stopped() or job.returned[rank].size < job.under_way
}

// Messages can't go round forever: there's a limit on how many any order of events can send.
pub proof fn messages_are_bounded(job: Cluster, rounds: Size) {
  require every decisions in job.returned { decisions.size <= rounds }
  claim job.sent_count <= job.nodes.size * (2 * job.nodes.size * (rounds + 1))

  prove every rank, process in job.nodes {
    process.sends_used() <= 2 * job.nodes.size * (rounds + 1)
  } by {
    prove job.returned[rank].size <= rounds

    // In each round, a process sends each rank at most one decision and one report.
    node.sends_are_limited(process, rounds)
  }
}

// A check that a survivor fails is in every result for that try.
pub proof fn survivors_are_heard(job: Cluster, failure: Failure, rank: Rank, index: Size) {
  require job.failures.has(failure) and job.is_alive(failure.rank)
  require rank < job.returned.size and index < job.returned[rank].size
  require failure.is_in(job.returned[rank][index].attempt)
  claim job.returned[rank][index].failed.has(failure.check)
}

// Each process either voted in a try or is on that try's list.
pub proof fn voted_or_listed(job: Cluster, rank: Rank, index: Size, other: Rank) {
  require rank < job.returned.size and index < job.returned[rank].size and other < job.nodes.size
  claim job.has_voted_in(other, job.returned[rank][index])
    or job.returned[rank][index].casualties.has(other)
}

// A check is only flagged if a process that failed it in that try got to vote.
pub proof fn flags_were_voted(job: Cluster, rank: Rank, index: Size, check: Text) {
  require rank < job.returned.size and index < job.returned[rank].size
  require job.returned[rank][index].failed.has(check)
  claim any failure in job.failures {
    failure.check == check
      and failure.is_in(job.returned[rank][index].attempt)
      and job.has_voted_in(failure.rank, job.returned[rank][index])
  }
}

// If a process has returned a decision that a survivor still lacks, it still holds that decision.
pub proof fn decisions_are_kept(job: Cluster, holder: Rank, asker: Rank, index: Size) {
  require holder < job.returned.size and job.is_alive(asker)
  require job.returned[asker].size <= index < job.returned[holder].size
  claim identical(job.nodes[holder].latest, job.returned[holder][index])
}

pub fn Cluster.new(size: Size, policy: Policy, take failures: List<Failure>) -> Cluster {
  claim result.nodes.size == size and result.policy == policy
  claim identical(result.failures, old failures)
  claim result.is_on_track() and result.in_flight.is_empty()
  claim every rank: Int { not result.crashed.has(rank) }
  claim every rank in 0..size { result.votes_cast[rank] == 0 }

  Cluster {
    nodes: List.filled_by(size, rank => Node(rank, size, policy)),
    policy,
    failure_index: FailureIndex(failures),
    failures,
    votes_cast: List.filled(size, Size(0)),
    ballots: proof_only(range_list(0, size).map(_ => List<Try>())),
    returned: List.filled_by(size, _ => List<Frozen<Decision>>()),
  }
}

pub fn Cluster.is_alive(self, rank: Int) -> Bool {
  0 <= rank < @nodes.size and not @crashed.has(rank)
}

pub fn Cluster.survivors(self) -> List<Rank> {
  claim every rank: Rank { result.has(rank) == @is_alive(rank) }

  @crashed.complement(@nodes.size).list()
}

// A process votes on its next try. Like `notify` and `deliver`, returns the messages that it sent.
pub fn Cluster.vote(edit self, rank: Rank) -> List<MessageId> {
  require @is_alive(rank) and not @nodes[rank].has_voted and not @nodes[rank].has_stopped()
  claim @votes_cast == (old @votes_cast).with_item_at(rank, old @votes_cast[rank] + 1)
  claim @ballots == (old @ballots).with_item_at(rank, old @ballots[rank] + [old @nodes[rank].next])
  claim @has_only_moved(old self, rank, result)

  failed = @failure_index.failed_checks(rank, @nodes[rank].next)
  spec earlier = @nodes
  spec earlier_ballots = @ballots
  @nodes[rank].vote(failed)
  @votes_cast[rank] += 1
  @ballots = proof_only(@ballots.with_item_at(rank, @ballots[rank] + [@nodes[rank].next]))
  proof voting_keeps_truth(earlier_ballots, @ballots, @failures, @crashed)
  proof voter_stays_truthful(
    earlier[rank],
    @nodes[rank],
    failed,
    earlier_ballots,
    @ballots,
    @failures,
    @crashed,
  )
  @act(rank)
}

// A process stops for good, and nobody knows yet.
pub fn Cluster.crash(edit self, rank: Rank) {
  require rank < @nodes.size

  @crashed.add(rank)
}

// The clock reaches the time limit. That moves nobody, until a root next decides.
pub fn Cluster.reach_time_limit(edit self) {
  claim @is_time_up and identical(@nodes, old @nodes) and identical(@in_flight, old @in_flight)

  // The round under way is the one after the furthest that anybody has returned from.
  claim if not old @is_time_up {
    @under_way == 1 or any decisions in @returned { @under_way == decisions.size + 1 }
  }

  spec furthest = @returned.map(decisions => decisions.size).max() else 0
  @under_way = proof_only(if @is_time_up { @under_way } else { furthest + 1 })
  @is_time_up = true
}

// A process gets a crash notice, which may be late but is never wrong.
pub fn Cluster.notify(edit self, rank: Rank, casualty: Rank) -> List<MessageId> {
  require @is_alive(rank) and @crashed.has(casualty)
  claim @has_only_moved(old self, rank, result) and @nodes[rank].dead.has(casualty)

  @nodes[rank].notice(casualty)
  @act(rank)
}

// A message arrives, though its recipient may be dead.
pub fn Cluster.deliver(edit self, id: MessageId) -> List<MessageId> {
  claim (old @in_flight).get(id) is some(message)
    and @has_only_moved(old self, message.recipient, result)
  claim not @in_flight.has(id) or result.has(id)

  spec earlier_nodes = @nodes
  spec earlier_flight = @in_flight
  message = @in_flight.swap_remove(id) else panic("message {id} isn't in flight")
  rank = message.recipient
  if not @is_alive(rank) { return [] }

  // A survivor voted in any round that's been decided, so it never skips one.
  prove message.latest.round <= @votes_cast[rank]
  prove node_is_truthful(@nodes[rank], @failures, @ballots, @crashed)
  prove message_is_truthful(message, @failures, @ballots, @crashed)
  spec earlier_returned = @returned[rank]
  proof same_results_same_tries(earlier_returned, @chosen, @policy)
  @nodes[rank].receive(message)
  record_return(edit @returned[rank], @nodes[rank].latest)
  prove starts(@returned[rank], @chosen)
  prove keeps_casualties(@returned[rank])
  prove if @nodes[rank].latest.round > earlier_nodes[rank].latest.round {
    are_in_order(@returned[rank], @policy)
      and comes_next(@nodes[rank].next, @returned[rank], @returned[rank].size, @policy)
  } by {
    returning_keeps_order(earlier_nodes[rank], @nodes[rank], earlier_returned, @returned[rank])
  }

  // So a report that it counts is for the try that it's in.
  proof same_results_same_tries(@returned[rank], @chosen, @policy)
  prove if would_accept(earlier_nodes, message)
      and message.latest.round == @nodes[rank].latest.round {
    message.next == @nodes[rank].next
  }

  prove node_is_truthful(@nodes[rank], @failures, @ballots, @crashed)
  proof receiving_keeps_holds(earlier_nodes, @nodes, earlier_flight, @in_flight, @crashed, id)
  prove message_keeps_pace(message, earlier_nodes, @crashed)
  prove message.sender < @nodes.size and message.latest.round <= @nodes[message.sender].latest.round
  proof receiving_keeps_words(
    earlier_nodes, @nodes, earlier_flight, @in_flight, @crashed, id, message,
  )
  @act(rank)
}

// A message never arrives. Survivors may get stuck, unless its sender is dead.
pub fn Cluster.lose(edit self, id: MessageId) {
  claim if (old self).is_on_track()
      and (old @in_flight).get(id) is some(message)
      and @crashed.has(message.sender) {
    @is_on_track()
  }

  @in_flight.swap_remove(id)
}

fn Cluster.act(edit self, rank: Rank) -> List<MessageId> {
  proved require @is_alive(rank)
  claim @nodes[rank].is_settled() and @has_only_moved(old self, rank, result)
  claim if all_keep_their_word(old @nodes, old @in_flight, @crashed) {
    all_keep_their_word(@nodes, @in_flight, @crashed)
  }

  spec earlier_round = @nodes[rank].latest.round
  spec earlier = @nodes
  proof none_outruns_a_ready_root(@nodes, @in_flight, @crashed, rank)
  spec earlier_returned = @returned[rank]
  proof same_results_same_tries(earlier_returned, @chosen, @policy)
  outgoing = @nodes[rank].act(@is_time_up)
  record_return(edit @returned[rank], @nodes[rank].latest)
  proof same_results_same_tries(earlier_returned, @returned[rank], @policy)
  prove if @nodes[rank].latest.round > earlier_round {
    are_in_order(@returned[rank], @policy)
      and comes_next(@nodes[rank].next, @returned[rank], @returned[rank].size, @policy)
  } by {
    returning_keeps_order(earlier[rank], @nodes[rank], earlier_returned, @returned[rank])
  }

  prove keeps_casualties(@returned[rank])
  proof acting_keeps_holds(earlier, @nodes, @in_flight, @crashed, rank)
  @chosen =
    proof_only(if @nodes[rank].latest.round > earlier_round { @returned[rank] } else { @chosen })
  var sent = List<MessageId>()
  spec earlier_flight = @in_flight
  for index, message in outgoing {
    invariant every id, other in earlier_flight { identical(@in_flight.get(id), some(other)) }
    invariant every id, _ in @in_flight { earlier_flight.has(id) or sent.has(id) }
    invariant sent.size == index and @sent_count == old @sent_count + index
    invariant every at in 0..index { identical(@in_flight.get(sent[at]), some(outgoing[at])) }

    sent.push(@send(message))
  }

  proof acting_keeps_words(
    earlier, @nodes, earlier_flight, @in_flight, @crashed, rank, outgoing, sent,
  )
  sent
}

fn Cluster.send(edit self, message: Message) -> MessageId {
  proved require @is_alive(message.sender) and @nodes[message.sender].may_send(message)
  proved require @sent_count < sends_used(@nodes)
  claim @sent_count == old @sent_count + 1
  claim identical(@nodes, old @nodes) and identical(@returned, old @returned)
  claim not (old @in_flight).has(result) and identical(@in_flight.get(result), some(message))
  claim every id: MessageId {
    id == result or identical(@in_flight.get(id), (old @in_flight).get(id))
  }

  proof same_results_same_tries(@returned[message.sender], @chosen, @policy)
  id = @sent_count
  spec earlier = @in_flight
  @in_flight[id] = message
  proof sending_keeps_holds(@nodes, earlier, @in_flight, @crashed, message)
  @sent_count += 1
  id
}

fn record_return(edit decisions: List<Frozen<Decision>>, latest: Frozen<Decision>) {
  if latest.round > decisions.size { decisions.push(latest) }
}

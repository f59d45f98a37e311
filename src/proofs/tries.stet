// Why a vote is never counted in the wrong try. A process's next try depends only on the results
// that it has returned, and the living only listen to those whose results are the chosen ones.
part of cluster

// Each process has worked out its next try from its own results.
spec fn all_know_their_try(
  nodes: [Node],
  returned: [List<Frozen<Decision>>],
  policy: Policy,
) -> Bool {
  nodes.size == returned.size and every rank, decisions in returned {
    comes_next(nodes[rank].next, decisions, decisions.size, policy)
  }
}

// The message's sender has returned only chosen decisions, and has gone on to the try after them.
spec fn is_in_step(message: Message, chosen: [Frozen<Decision>], policy: Policy) -> Bool {
  comes_next(message.next, chosen, message.latest.round, policy)
}

spec fn heeded_are_in_step(
  chosen: [Frozen<Decision>],
  nodes: [Node],
  in_flight: Map<MessageId, Message>,
  crashed: BitSet,
  policy: Policy,
) -> Bool {
  every _, message in in_flight {
    if would_accept(nodes, message) and not crashed.has(message.recipient) {
      is_in_step(message, chosen, policy)
    }
  }
}

// Lists that start alike call for the same tries, as far as the shorter goes.
proof fn same_results_same_tries(
  decisions: [Frozen<Decision>],
  longer: [Frozen<Decision>],
  policy: Policy,
) {
  require starts(decisions, longer)
  claim every count in 0..=decisions.size {
    every attempt: Try {
      comes_next(attempt, decisions, count, policy) == comes_next(attempt, longer, count, policy)
    }
  }
}

proof fn only_one_comes_next(
  a: Try,
  b: Try,
  decisions: [Frozen<Decision>],
  count: Int,
  policy: Policy,
) {
  about comes_next(a, decisions, count, policy), comes_next(b, decisions, count, policy)
  claim if comes_next(a, decisions, count, policy) and comes_next(b, decisions, count, policy) {
    a == b
  }
}

// `now` is what `record_return` makes of `earlier`.
spec fn is_recorded(
  latest: Frozen<Decision>,
  earlier: [Frozen<Decision>],
  now: [Frozen<Decision>],
) -> Bool {
  if latest.round > earlier.size {
    identical(now, earlier + [latest])
  } else {
    identical(now, earlier)
  }
}

// A process is still in its try, or has returned from it and worked out the right one to follow it.
proof fn returning_keeps_order(job: Cluster, rank: Rank, after: Node, results: [Frozen<Decision>]) {
  spec before = job.nodes[rank]

  require rank < job.nodes.size and is_recorded(after.latest, job.returned[rank], results)
  require if after.latest.round > before.latest.round {
    before.has_voted
      and after.latest.attempt == before.next
      and after.policy == before.policy
      and after.has_counted_since(before)
  } else {
    after.next == before.next
  }

  claim are_in_order(results, job.policy)
  claim comes_next(after.next, results, results.size, job.policy)
}

proof fn steps_are_kept_in_order(
  next: Try,
  decisions: [Frozen<Decision>],
  count: Int,
  policy: Policy,
) {
  require 0 <= count <= decisions.size and policy.retries is not none
  require are_in_order(decisions, policy) and comes_next(next, decisions, count, policy)
  claim has_kept_just_those_before(next.step, decisions, count)

  if count > 0 {
    steps_are_kept_in_order(decisions[count - 1].attempt, decisions, count - 1, policy)
  }
}

proof fn tries_are_counted(next: Try, decisions: [Frozen<Decision>], count: Int, policy: Policy) {
  require 0 <= count <= decisions.size and policy.retries is not none
  require are_in_order(decisions, policy) and comes_next(next, decisions, count, policy)
  claim every index in 0..count { decisions[index].attempt.step <= next.step }
  claim next.number == tries_of(next.step, decisions[..count]) + 1
  claim next.retries_used == failed_tries_of(next.step, decisions[..count])

  if count > 0 {
    tries_are_counted(decisions[count - 1].attempt, decisions, count - 1, policy)
  }
}

proof fn rounds_are_steps(next: Try, decisions: [Frozen<Decision>], count: Int, policy: Policy) {
  require 0 <= count <= decisions.size and policy.retries is none
  require are_in_order(decisions, policy) and comes_next(next, decisions, count, policy)
  claim next.step == count + 1 and next.number == 1
  claim every index in 0..count {
    decisions[index].attempt.step == index + 1 and decisions[index].attempt.number == 1
  }

  if count > 0 {
    rounds_are_steps(decisions[count - 1].attempt, decisions, count - 1, policy)
  }
}

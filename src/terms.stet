// The terms that the claims in cluster.stet and promises.stet are written in. None of this runs.
part of cluster

// ---- A try's result

// Only the dead are listed, and everyone else voted in the try. Only checks that failed in a vote
// are flagged, and every one is flagged unless its process is listed. So a survivor's always is.
spec fn is_right(
  decision: Decision,
  failures: [Failure],
  ballots: [List<Try>],
  crashed: BitSet,
) -> Bool {
  is_within(decision.casualties, crashed)
    and (every rank, cast in ballots {
      decision.round == 0
        or has_ballot(cast, decision.round, decision.attempt)
        or decision.casualties.has(rank)
    })
    and invents_nothing(decision.failed, failures, ballots, decision.round, decision.attempt)
    and every failure in failures {
      if failure.is_in(decision.attempt) and decision.round > 0 and failure.rank < ballots.size {
        decision.failed.has(failure.check) or decision.casualties.has(failure.rank)
      }
    }
}

// Each of the checks was failed in the try by a process that lived to vote in it.
spec fn invents_nothing(
  failed: Checks,
  failures: [Failure],
  ballots: [List<Try>],
  round: Int,
  attempt: Try,
) -> Bool {
  every check in failed {
    any failure in failures {
      failure.is_in(attempt)
        and failure.check == check
        and failure.rank < ballots.size
        and has_ballot(ballots[failure.rank], round, attempt)
    }
  }
}

spec fn has_ballot(cast: [Try], round: Int, attempt: Try) -> Bool {
  1 <= round <= cast.size and cast[round - 1] == attempt
}

// The process voted in the decision's round, and took it for the same step and try.
pub spec fn Cluster.has_voted_in(self, rank: Int, decision: Decision) -> Bool {
  0 <= rank < @nodes.size
    and @votes_cast[rank] >= decision.round
    and has_ballot(@ballots[rank], decision.round, decision.attempt)
}

spec fn is_within(ranks: BitSet, others: BitSet) -> Bool {
  every rank: Int {
    if ranks.has(rank) { others.has(rank) }
  }
}

// A casualty stays on the list in all later rounds.
spec fn keeps_casualties(decisions: [Frozen<Decision>]) -> Bool {
  every later in 0..decisions.size {
    every earlier in 0..later {
      is_within(decisions[earlier].casualties, decisions[later].casualties)
    }
  }
}

pub spec fn was_listed_before(decisions: [Frozen<Decision>], index: Int, rank: Int) -> Bool {
  0 < index <= decisions.size and decisions[index - 1].casualties.has(rank)
}

// The try had no failed check and no new casualty.
pub spec fn is_kept(decisions: [Frozen<Decision>], index: Int) -> Bool {
  0 <= index < decisions.size and decisions[index].failed.is_empty() and every rank: Int {
    if decisions[index].casualties.has(rank) { was_listed_before(decisions, index, rank) }
  }
}

spec fn only_grew(earlier: [List<Frozen<Decision>>], now: [List<Frozen<Decision>>]) -> Bool {
  earlier.size == now.size and every rank, decisions in earlier {
    decisions.size <= now[rank].size
      and every index, decision in decisions { identical(decision, now[rank][index]) }
  }
}

// ---- The order of tries

// `attempt` is the try that's called for after the first `count` of these results.
spec fn comes_next(
  attempt: Try,
  decisions: [Frozen<Decision>],
  count: Int,
  policy: Policy,
) -> Bool {
  opaque

  if count == 0 { return attempt == Try {} }
  if not 0 < count <= decisions.size { return false }
  last = decisions[count - 1]
  policy.follows(attempt, last.attempt, not last.failed.is_empty(), is_kept(decisions, count - 1))
}

spec fn are_in_order(decisions: [Frozen<Decision>], policy: Policy) -> Bool {
  every index, decision in decisions {
    comes_next(decision.attempt, decisions, index, policy) and policy.allows(decision.attempt)
  }
}

// Of the first `count` tries, some try of each earlier step was kept, and none of any other step.
pub spec fn has_kept_just_those_before(
  step: Int,
  decisions: [Frozen<Decision>],
  count: Int,
) -> Bool {
  (every earlier in 1..step {
    any index in 0..count {
      is_kept(decisions, index) and decisions[index].attempt.step == earlier
    }
  })
    and every index in 0..count {
      if is_kept(decisions, index) { decisions[index].attempt.step < step }
    }
}

pub spec fn tries_of(step: Int, decisions: [Frozen<Decision>]) -> Int {
  decisions.count(decision => decision.attempt.step == step)
}

pub spec fn failed_tries_of(step: Int, decisions: [Frozen<Decision>]) -> Int {
  decisions.count(decision => decision.attempt.step == step and not decision.failed.is_empty())
}

// ---- The time limit

// It only says that time is up if it is, and then any decision on the round under way says so.
spec fn is_timely(decision: Decision, is_time_up: Bool, under_way: Int) -> Bool {
  if not is_time_up { return not decision.was_time_up }
  decision.round < under_way or (decision.round == under_way and decision.was_time_up)
}

spec fn ends_when_time_is_up(decisions: [Frozen<Decision>]) -> Bool {
  every index, decision in decisions { not decision.was_time_up or index == decisions.size - 1 }
}

// Time is up, and the last result that the process returned says so.
pub spec fn Cluster.has_heard_time_is_up(self, rank: Int) -> Bool {
  @is_time_up
    and 0 <= rank < @returned.size
    and @returned[rank].last() is some(decision)
    and decision.was_time_up
}

// ---- Progress

// No process is sitting on a message, and none that one survivor needs from another has been lost.
pub spec fn Cluster.is_on_track(self) -> Bool {
  (every process in @nodes { process.is_settled() })
    and all_keep_their_word(@nodes, @in_flight, @crashed)
}

// Each survivor has cast any vote that it owes, knows of every crash, and has got every message
// that another survivor sent it.
pub spec fn Cluster.has_nothing_due(self) -> Bool {
  (every rank, process in @nodes {
    if not @crashed.has(rank) {
      (process.has_voted or process.has_stopped()) and is_within(@crashed, process.dead)
    }
  })
    and every _, message in @in_flight {
      @crashed.has(message.sender) or @crashed.has(message.recipient)
    }
}

// Since `before`, only `rank` has changed. It has forgotten no death, nor its vote unless it has
// returned from that round. All that's newly in flight is in `sent`.
pub spec fn Cluster.has_only_moved(self, before: Cluster, rank: Rank, sent: [MessageId]) -> Bool {
  rank < before.nodes.size
    and @nodes.size == before.nodes.size
    and identical(@nodes, before.nodes.with_item_at(rank, @nodes[rank]))
    and is_within(before.nodes[rank].dead, @nodes[rank].dead)
    and (@nodes[rank].latest.round > before.nodes[rank].latest.round
      or (@nodes[rank].latest.round == before.nodes[rank].latest.round
        and @nodes[rank].next == before.nodes[rank].next
        and @nodes[rank].has_voted >= before.nodes[rank].has_voted))
    and every id, _ in @in_flight { before.in_flight.has(id) or sent.has(id) }
}

// Why no vote or flag is lost or invented: every partial tally is already right for the subtrees
// that it covers.
part of cluster

// Apart from those known to be dead, all under `top` voted in the try, and their flags are in.
spec fn counts_subtree(
  failed: Checks,
  dead: BitSet,
  top: Int,
  round: Int,
  attempt: Try,
  failures: [Failure],
  ballots: [List<Try>],
) -> Bool {
  (every rank, cast in ballots {
    if is_under(rank, top) { has_ballot(cast, round, attempt) or dead.has(rank) }
  })
    and every failure in failures {
      if failure.is_in(attempt) and failure.rank < ballots.size and is_under(failure.rank, top) {
        failed.has(failure.check) or dead.has(failure.rank)
      }
    }
}

spec fn node_is_truthful(
  process: Node,
  failures: [Failure],
  ballots: [List<Try>],
  crashed: BitSet,
) -> Bool {
  round = process.latest.round + 1
  process.rank < ballots.size
    and ballots[process.rank].size == (if process.has_voted { round } else { round - 1 })
    and (not process.has_voted or has_ballot(ballots[process.rank], round, process.next))
    and is_within(process.latest.casualties, process.dead)
    and is_within(process.dead, crashed)
    and is_right(process.latest, failures, ballots, crashed)
    and invents_nothing(process.failed, failures, ballots, round, process.next)
    and every failure in failures {
      if process.has_voted and failure.is_in(process.next) and failure.rank == process.rank {
        process.failed.has(failure.check)
      }
    }
    and every child in process.heard {
      counts_subtree(process.failed, process.dead, child, round, process.next, failures, ballots)
    }
}

spec fn message_is_truthful(
  message: Message,
  failures: [Failure],
  ballots: [List<Try>],
  crashed: BitSet,
) -> Bool {
  round = message.latest.round + 1
  message.sender < ballots.size
    and message.recipient < ballots.size
    and is_within(message.latest.casualties, message.dead)
    and is_within(message.dead, crashed)
    and is_right(message.latest, failures, ballots, crashed)
    and if message.votes is some(votes) {
      invents_nothing(votes, failures, ballots, round, message.next)
        and counts_subtree(
          votes, message.dead, message.sender, round, message.next, failures, ballots,
        )
    }
}

spec fn keeps_ballots(earlier: [List<Try>], now: [List<Try>]) -> Bool {
  earlier.size == now.size and every rank, cast in earlier {
    cast.size <= now[rank].size and every index, attempt in cast { now[rank][index] == attempt }
  }
}

// One more vote makes nothing untrue.
proof fn voting_keeps_truth(
  earlier: [List<Try>],
  now: [List<Try>],
  failures: [Failure],
  crashed: BitSet,
) {
  require keeps_ballots(earlier, now)
  claim every decision: Decision {
    if is_right(decision, failures, earlier, crashed) { is_right(decision, failures, now, crashed) }
  }

  claim every message: Message {
    if message_is_truthful(message, failures, earlier, crashed) {
      message_is_truthful(message, failures, now, crashed)
    }
  }

  claim every process: Node {
    if node_is_truthful(process, failures, earlier, crashed)
        and now[process.rank].size == earlier[process.rank].size {
      node_is_truthful(process, failures, now, crashed)
    }
  }
}

// The voter's tally gains just the checks that it fails in the try that it's in.
proof fn voter_stays_truthful(
  before: Node,
  after: Node,
  failed: Checks,
  earlier: [List<Try>],
  now: [List<Try>],
  failures: [Failure],
  crashed: BitSet,
) {
  require node_is_truthful(before, failures, earlier, crashed) and keeps_ballots(earlier, now)
  require after.rank == before.rank and after.next == before.next and after.has_voted
  require identical(after.latest, before.latest) and identical(after.dead, before.dead)
  require identical(after.heard, before.heard)
  require every check: Text {
    after.failed.has(check) == (before.failed.has(check) or failed.has(check))
  }

  require now[after.rank].size == after.latest.round + 1
  require has_ballot(now[after.rank], after.latest.round + 1, after.next)
  require are_failed_by(failed, failures, after.rank, after.next)
  claim node_is_truthful(after, failures, now, crashed)
}

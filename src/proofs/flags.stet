// Why no vote or flag is lost or invented: every partial tally is already right for the subtrees
// that it covers.
part of cluster

// Apart from those known to be dead, all under `top` voted in the round, and their flags are in.
spec fn counts_subtree(
  failed: Checks,
  dead: BitSet,
  top: Int,
  round: Int,
  attempt: Try,
  failures: [Failure],
  votes_cast: [Size],
) -> Bool {
  (every rank, count in votes_cast {
    if is_under(rank, top) { count >= round or dead.has(rank) }
  })
    and every failure in failures {
      if failure.is_in(attempt) and failure.rank < votes_cast.size and is_under(failure.rank, top) {
        failed.has(failure.check) or dead.has(failure.rank)
      }
    }
}

spec fn node_is_truthful(
  process: Node,
  failures: [Failure],
  votes_cast: [Size],
  crashed: BitSet,
) -> Bool {
  round = process.latest.round + 1
  process.rank < votes_cast.size
    and votes_cast[process.rank] == (if process.has_voted { round } else { round - 1 })
    and is_within(process.latest.casualties, process.dead)
    and is_within(process.dead, crashed)
    and is_right(process.latest, failures, votes_cast, crashed)
    and invents_nothing(process.failed, failures, votes_cast, round, process.next)
    and every failure in failures {
      if process.has_voted and failure.is_in(process.next) and failure.rank == process.rank {
        process.failed.has(failure.check)
      }
    }
    and every child in process.heard {
      counts_subtree(process.failed, process.dead, child, round, process.next, failures, votes_cast)
    }
}

spec fn message_is_truthful(
  message: Message,
  failures: [Failure],
  votes_cast: [Size],
  crashed: BitSet,
) -> Bool {
  round = message.latest.round + 1
  message.sender < votes_cast.size
    and message.recipient < votes_cast.size
    and is_within(message.latest.casualties, message.dead)
    and is_within(message.dead, crashed)
    and is_right(message.latest, failures, votes_cast, crashed)
    and if message.votes is some(votes) {
      invents_nothing(votes, failures, votes_cast, round, message.next)
        and counts_subtree(
          votes, message.dead, message.sender, round, message.next, failures, votes_cast,
        )
    }
}

// Why no flag is lost or invented: every partial tally is already right for the subtrees it covers.
part of cluster

// Each check that fails under `top` in the step is flagged, or its process is known to be dead.
spec fn counts_subtree(
  failed: Checks,
  dead: BitSet,
  top: Int,
  step: Int,
  failures: [Failure],
  size: Int,
) -> Bool {
  every failure in failures {
    if failure.step == step and failure.rank < size and is_under(failure.rank, top) {
      failed.has(failure.check) or dead.has(failure.rank)
    }
  }
}

spec fn node_is_truthful(process: Node, failures: [Failure], crashed: BitSet) -> Bool {
  step = process.latest.step + 1
  is_within(process.dead, crashed)
    and is_right(process.latest, failures, process.size, crashed)
    and invents_nothing(process.failed, failures, step)
    and every failure in failures {
      if process.has_voted and failure.step == step and failure.rank == process.rank {
        process.failed.has(failure.check)
      }
    }
    and every child in process.heard {
      counts_subtree(process.failed, process.dead, child, step, failures, process.size)
    }
}

spec fn message_is_truthful(
  message: Message,
  failures: [Failure],
  size: Int,
  crashed: BitSet,
) -> Bool {
  step = message.latest.step + 1
  message.sender < size
    and message.recipient < size
    and is_within(message.dead, crashed)
    and is_right(message.latest, failures, size, crashed)
    and if message.votes is some(votes) {
      invents_nothing(votes, failures, step)
        and counts_subtree(votes, message.dead, message.sender, step, failures, size)
    }
}

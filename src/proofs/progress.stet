// Why no survivor is left waiting: whatever a living process thinks that it has told a living
// neighbor has either been taken in or is still in flight.
part of cluster

// `process` has returned from `round`. For a report, it has also counted `sender`'s, or no longer
// needs it.
spec fn has_taken_in(process: Node, sender: Int, round: Int, is_report: Bool) -> Bool {
  process.latest.round > round
    or (process.latest.round == round and (not is_report or process.heard.has(sender)))
}

spec fn is_coming(
  sender: Size,
  recipient: Size,
  round: Size,
  is_report: Bool,
  nodes: [Node],
  in_flight: Map<MessageId, Message>,
  crashed: BitSet,
) -> Bool {
  recipient >= nodes.size
    or crashed.has(sender)
    or crashed.has(recipient)
    or has_taken_in(nodes[recipient], sender, round, is_report)
    or any _, message in in_flight {
      message.sender == sender
        and message.recipient == recipient
        and message.latest.round == round
        and (not is_report or message.votes is not none)
    }
}

spec fn keeps_its_word(
  process: Node,
  nodes: [Node],
  in_flight: Map<MessageId, Message>,
  crashed: BitSet,
) -> Bool {
  round = process.latest.round
  (every other in process.informed {
    is_coming(process.rank, other, round, false, nodes, in_flight, crashed)
  })
    and if process.reported_to is some(above) {
      is_coming(process.rank, above, round, true, nodes, in_flight, crashed)
    }
}

spec fn all_keep_their_word(
  nodes: [Node],
  in_flight: Map<MessageId, Message>,
  crashed: BitSet,
) -> Bool {
  opaque
  every process in nodes { keeps_its_word(process, nodes, in_flight, crashed) }
}

spec fn sends_used(nodes: [Node]) -> Int { nodes.sum(process => process.sends_used()) }

// A process only moves on, and until it does, it forgets no report.
spec fn has_moved_on(earlier: Node, now: Node) -> Bool {
  now.rank == earlier.rank
    and now.latest.round >= earlier.latest.round
    and (now.latest.round > earlier.latest.round
      or every child in earlier.heard { now.heard.has(child) })
}

spec fn is_still_coming(
  earlier: [Node],
  now: [Node],
  earlier_flight: Map<MessageId, Message>,
  in_flight: Map<MessageId, Message>,
  crashed: BitSet,
) -> Bool {
  every sender in earlier {
    every recipient: Rank {
      every is_report: Bool {
        round = sender.latest.round
        if is_coming(sender.rank, recipient, round, is_report, earlier, earlier_flight, crashed) {
          is_coming(sender.rank, recipient, round, is_report, now, in_flight, crashed)
        }
      }
    }
  }
}

// A survivor's message only leaves the network by being taken in.
proof fn receiving_keeps_words(
  earlier: [Node],
  now: [Node],
  earlier_flight: Map<MessageId, Message>,
  in_flight: Map<MessageId, Message>,
  crashed: BitSet,
  id: MessageId,
  message: Message,
) {
  spec rank = message.recipient

  require identical(earlier_flight.get(id), some(message))
  require every other, kept in earlier_flight {
    other == id or identical(in_flight.get(other), some(kept))
  }

  require rank < earlier.size and now.size == earlier.size
  require identical(now, earlier.with_item_at(rank, now[rank]))
    and has_moved_on(earlier[rank], now[rank])
  require crashed.has(message.sender)
    or has_taken_in(now[rank], message.sender, message.latest.round, message.votes is not none)

  // It has marked nobody but the sender, who needs no telling.
  spec is_same_round = now[rank].latest.round == earlier[rank].latest.round

  require every other in now[rank].informed {
    (is_same_round and earlier[rank].informed.has(other))
      or (other < now.size and now[other].latest.round >= now[rank].latest.round)
  }

  require now[rank].reported_to is none
    or (is_same_round and now[rank].reported_to == earlier[rank].reported_to)

  claim if all_keep_their_word(earlier, earlier_flight, crashed) {
    all_keep_their_word(now, in_flight, crashed)
  }

  prove is_still_coming(earlier, now, earlier_flight, in_flight, crashed)
}

// The first of the `outgoing` messages have been added to those in flight, under these `ids`.
spec fn have_set_off(
  outgoing: [Message],
  ids: [MessageId],
  earlier: Map<MessageId, Message>,
  now: Map<MessageId, Message>,
) -> Bool {
  ids.size <= outgoing.size
    and (every at, id in ids { identical(now.get(id), some(outgoing[at])) })
    and (every id, other in earlier { identical(now.get(id), some(other)) })
    and every id, _ in now { earlier.has(id) or ids.has(id) }
}

// What was coming still is, and what the process has just marked as sent is in flight.
proof fn acting_keeps_words(
  job: Cluster,
  now: [Node],
  in_flight: Map<MessageId, Message>,
  rank: Size,
  outgoing: [Message],
  ids: [MessageId],
) {
  require rank < job.nodes.size and now.size == job.nodes.size
  require identical(now, job.nodes.with_item_at(rank, now[rank]))
    and has_moved_on(job.nodes[rank], now[rank])
  require now[rank].has_really_sent(job.nodes[rank], outgoing)
  require ids.size == outgoing.size and have_set_off(outgoing, ids, job.in_flight, in_flight)
  require every message in outgoing {
    message.sender == now[rank].rank and message.latest.round == now[rank].latest.round
  }

  claim if all_keep_their_word(job.nodes, job.in_flight, job.crashed) {
    all_keep_their_word(now, in_flight, job.crashed)
  }

  prove is_still_coming(job.nodes, now, job.in_flight, in_flight, job.crashed)
}

proof fn neighbor_is_not_behind(job: Cluster, rank: Rank, other: Rank) {
  require job.is_on_track() and job.has_nothing_due()
  require job.is_alive(rank) and job.is_alive(other) and are_linked(job.crashed, rank, other)
  claim job.nodes[rank].latest.round <= job.nodes[other].latest.round

  // It knows of every death, so it has informed this neighbor, and nothing is still on its way.
  spec process = job.nodes[rank]
  prove are_linked(process.dead, rank, other) and not process.dead.has(other)
  prove process.latest.round == 0 or process.informed.has(other)
  prove keeps_its_word(process, job.nodes, job.in_flight, job.crashed)
}

// Once the network is quiet, neighbors have returned from the same rounds.
proof fn neighbors_are_level(job: Cluster, leader: Rank, child: Rank) {
  require job.is_on_track() and job.has_nothing_due()
  require job.is_alive(leader) and job.is_alive(child) and leads(job.crashed, leader, child)
  claim job.nodes[leader].latest.round == job.nodes[child].latest.round
  claim job.nodes[leader].next == job.nodes[child].next

  neighbor_is_not_behind(job, leader, child)
  neighbor_is_not_behind(job, child, leader)
  same_results_same_tries(job.returned[leader], job.chosen, job.policy)
  same_results_same_tries(job.returned[child], job.chosen, job.policy)
}

// From the leaves up, a survivor that's still in a round would have all of its children's reports.
proof fn stuck_has_all_votes(job: Cluster, rank: Rank) {
  require job.is_on_track() and job.has_nothing_due()
  require job.is_alive(rank) and not job.nodes[rank].has_stopped()
  claim job.nodes[rank].has_all_votes()
  decreases job.nodes.size - rank

  prove every child in 0..job.nodes.size {
    if leads(job.nodes[rank].dead, rank, child) and not job.nodes[rank].dead.has(child) {
      job.nodes[rank].heard.has(child)
    }
  } by {
    neighbors_are_level(job, rank, child)
    stuck_has_all_votes(job, child)

    // The child is settled, so it has reported, and the report is no longer in flight.
    prove job.nodes[child].reported_to == rank
  }
}

// So it would have reported to a lower survivor that's stuck too, and there can't always be one.
proof fn none_is_stuck(job: Cluster, rank: Rank) {
  require job.is_on_track() and job.has_nothing_due() and job.is_alive(rank)
  claim job.nodes[rank].has_stopped()
  decreases rank

  if not job.nodes[rank].has_stopped() {
    stuck_has_all_votes(job, rank)
    if job.nodes[rank].reported_to is some(above) {
      neighbors_are_level(job, above, rank)
      none_is_stuck(job, above)
    }
  }
}

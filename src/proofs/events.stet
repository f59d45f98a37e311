// Why `deliver` and `act` keep the cluster's claims. Each lemma takes the `job` as it was before
// the event, and what has changed since, and draws on the other files here.
part of cluster

proof fn receiving_keeps_claims(
  job: Cluster,
  id: MessageId,
  message: Message,
  nodes: [Node],
  results: [Frozen<Decision>],
  in_flight: Map<MessageId, Message>,
) {
  spec rank = message.recipient

  require identical(job.in_flight.get(id), some(message)) and job.is_alive(rank)
  require every other, kept in in_flight { identical(job.in_flight.get(other), some(kept)) }
  require every other, kept in job.in_flight {
    other == id or identical(in_flight.get(other), some(kept))
  }

  require nodes.size == job.nodes.size
    and identical(nodes, job.nodes.with_item_at(rank, nodes[rank]))
  require nodes[rank].has_received_since(job.nodes[rank], message)
  require is_recorded(nodes[rank].latest, job.returned[rank], results)

  claim results.size == nodes[rank].latest.round
  claim starts(results, job.chosen) and keeps_casualties(results)
  claim are_in_order(results, job.policy)
  claim comes_next(nodes[rank].next, results, results.size, job.policy)
  claim node_is_truthful(nodes[rank], job.failures, job.ballots, job.crashed)
  claim reporters_are_held(nodes, in_flight, job.crashed)
  claim if all_keep_their_word(job.nodes, job.in_flight, job.crashed) {
    all_keep_their_word(nodes, in_flight, job.crashed)
  }

  // A survivor voted in any round that's been decided, so it never skips one.
  prove message.latest.round <= job.votes_cast[rank]
  prove node_is_truthful(job.nodes[rank], job.failures, job.ballots, job.crashed)
  prove message_is_truthful(message, job.failures, job.ballots, job.crashed)
  same_results_same_tries(job.returned[rank], job.chosen, job.policy)
  prove starts(results, job.chosen)
  prove keeps_casualties(results)
  returning_keeps_order(job, rank, nodes[rank], results)

  // So a report that it counts is for the try that it's in.
  same_results_same_tries(results, job.chosen, job.policy)
  prove if would_accept(job.nodes, message) and message.latest.round == nodes[rank].latest.round {
    message.next == nodes[rank].next
  }

  prove node_is_truthful(nodes[rank], job.failures, job.ballots, job.crashed)
  receiving_keeps_holds(job.nodes, nodes, job.in_flight, in_flight, job.crashed, id)
  prove message_keeps_pace(message, job.nodes, job.crashed)
  prove message.sender < nodes.size and message.latest.round <= nodes[message.sender].latest.round
  receiving_keeps_words(job.nodes, nodes, job.in_flight, in_flight, job.crashed, id, message)
}

proof fn acting_keeps_claims(job: Cluster, rank: Rank, nodes: [Node], results: [Frozen<Decision>]) {
  spec before = job.nodes[rank]
  spec after = nodes[rank]

  require job.is_alive(rank)
  require nodes.size == job.nodes.size and identical(nodes, job.nodes.with_item_at(rank, after))
  require identical(after.dead, before.dead) and after.policy == before.policy
  require after.has_only_sent_since(before) or after.has_decided_since(before)
  require is_recorded(after.latest, job.returned[rank], results)

  claim keeps_casualties(results) and are_in_order(results, job.policy)
  claim comes_next(after.next, results, results.size, job.policy)
  claim reporters_are_held(nodes, job.in_flight, job.crashed)

  // If it has decided, its results can replace the chosen ones.
  claim if after.latest.round > before.latest.round {
    follows_the_chosen(
      results,
      job.returned.with_item_at(rank, results),
      nodes,
      job.in_flight,
      job.crashed,
    ) and heeded_are_in_step(results, nodes, job.in_flight, job.crashed, job.policy)
  }

  none_outruns_a_ready_root(job.nodes, job.in_flight, job.crashed, rank)
  same_results_same_tries(job.returned[rank], job.chosen, job.policy)
  same_results_same_tries(job.returned[rank], results, job.policy)
  returning_keeps_order(job, rank, after, results)
  acting_keeps_holds(job.nodes, nodes, job.in_flight, job.crashed, rank)
}

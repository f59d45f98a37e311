// Why survivors agree. A subtree that has reported to a living process can't return from the round
// until that process does. So when a root has every report and decides, any earlier decision on the
// round is held only by the dead, or is in messages that will be ignored, and it's safe to replace.
part of cluster

// Decisions reach a subtree only through its top, for as long as that lives.
spec fn none_outruns_an_ancestor(nodes: [Node], crashed: BitSet) -> Bool {
  every rank in 0..nodes.size {
    every ancestor in 0..nodes.size {
      if is_under(rank, ancestor) and not crashed.has(ancestor) {
        nodes[rank].latest.round <= nodes[ancestor].latest.round
      }
    }
  }
}

spec fn would_accept(nodes: [Node], message: Message) -> Bool {
  message.recipient < nodes.size and not nodes[message.recipient].dead.has(message.sender)
}

// Nobody under `top` has a decision that's later than `round`, or would accept one that's in
// flight.
spec fn is_held(top: Int, round: Int, nodes: [Node], in_flight: Map<MessageId, Message>) -> Bool {
  (every rank in 0..nodes.size {
    if is_under(rank, top) { nodes[rank].latest.round <= round }
  })
    and every _, message in in_flight {
      if is_under(message.recipient, top) and would_accept(nodes, message) {
        message.latest.round <= round
      }
    }
}

// It's a report, to a living process that hasn't returned from the round that it's about.
spec fn is_awaited(report: Message, nodes: [Node], crashed: BitSet) -> Bool {
  report.votes is not none
    and report.recipient < nodes.size
    and not crashed.has(report.recipient)
    and nodes[report.recipient].latest.round <= report.latest.round
}

// A subtree is held from when it reports until the recipient returns from that round or dies.
spec fn reporters_are_held(
  nodes: [Node],
  in_flight: Map<MessageId, Message>,
  crashed: BitSet,
) -> Bool {
  (every leader in 0..nodes.size {
    every child in nodes[leader].heard {
      if not crashed.has(leader) { is_held(child, nodes[leader].latest.round, nodes, in_flight) }
    }
  })
    and every _, report in in_flight {
      if is_awaited(report, nodes, crashed) {
        is_held(report.sender, report.latest.round, nodes, in_flight)
      }
    }
}

spec fn starts(decisions: [Frozen<Decision>], chosen: [Frozen<Decision>]) -> Bool {
  decisions.size <= chosen.size
    and every index, decision in decisions { identical(decision, chosen[index]) }
}

// The living have returned only chosen decisions, and would adopt no others.
spec fn follows_the_chosen(
  chosen: [Frozen<Decision>],
  returned: [List<Frozen<Decision>>],
  nodes: [Node],
  in_flight: Map<MessageId, Message>,
  crashed: BitSet,
) -> Bool {
  (every rank, decisions in returned {
    if not crashed.has(rank) { starts(decisions, chosen) }
  })
    and every _, message in in_flight {
      round = message.latest.round
      if would_accept(nodes, message)
          and not crashed.has(message.recipient)
          and round > nodes[message.recipient].latest.round {
        round <= chosen.size and identical(message.latest, chosen[round - 1])
      }
    }
}

spec fn links_are_sound(
  nodes: [Node],
  in_flight: Map<MessageId, Message>,
  crashed: BitSet,
) -> Bool {
  (every rank, process in nodes {
    process.rank == rank and node_keeps_pace(process, nodes, crashed)
  }) and every _, message in in_flight { message_keeps_pace(message, nodes, crashed) }
}

// A message that enters a held subtree is from inside it or from its leader, so it has nothing new.
proof fn stays_held(
  nodes: [Node],
  earlier: Map<MessageId, Message>,
  now: Map<MessageId, Message>,
  crashed: BitSet,
  sent: Message,
  leader: Int,
  top: Int,
  round: Int,
) {
  require every id, message in now {
    identical(message, sent) or identical(earlier.get(id), some(message))
  }

  require message_keeps_pace(sent, nodes, crashed) and not crashed.has(sent.sender)
  require leads(crashed, leader, top) and not crashed.has(leader)
  require leader < nodes.size and nodes[leader].latest.round <= round
  require is_held(top, round, nodes, earlier)
  claim is_held(top, round, nodes, now)
}

// Once a process has moved on to a living leader that's no further on, its subtree is held.
proof fn becomes_held(
  nodes: [Node],
  in_flight: Map<MessageId, Message>,
  crashed: BitSet,
  leader: Size,
  top: Size,
) {
  require top < nodes.size and leads(nodes[top].dead, leader, top) and leads(crashed, leader, top)
  require not crashed.has(leader) and not crashed.has(top)
  require nodes[leader].latest.round <= nodes[top].latest.round
  require none_outruns_an_ancestor(nodes, crashed)
  require every _, message in in_flight { message_keeps_pace(message, nodes, crashed) }
  claim is_held(top, nodes[top].latest.round, nodes, in_flight)
}

proof fn sending_keeps_holds(
  nodes: [Node],
  earlier: Map<MessageId, Message>,
  now: Map<MessageId, Message>,
  crashed: BitSet,
  sent: Message,
) {
  require every id, message in now {
    identical(message, sent) or identical(earlier.get(id), some(message))
  }

  require message_keeps_pace(sent, nodes, crashed) and not crashed.has(sent.sender)
  require sent.latest.round == nodes[sent.sender].latest.round
  require if sent.votes is not none { leads(nodes[sent.sender].dead, sent.recipient, sent.sender) }
  require links_are_sound(nodes, earlier, crashed) and none_outruns_an_ancestor(nodes, crashed)
  require reporters_are_held(nodes, earlier, crashed)
  claim reporters_are_held(nodes, now, crashed)

  // The subtrees whose reports have been counted stay held.
  prove every leader in 0..nodes.size {
    every child in nodes[leader].heard {
      if not crashed.has(leader) { is_held(child, nodes[leader].latest.round, nodes, now) }
    }
  } by {
    if not crashed.has(leader) {
      // `sent` brings them nothing new.
      stays_held(nodes, earlier, now, crashed, sent, leader, child, nodes[leader].latest.round)
    }
  }

  prove every _, report in now {
    if is_awaited(report, nodes, crashed) {
      is_held(report.sender, report.latest.round, nodes, now)
    }
  } by {
    if identical(report, sent) {
      becomes_held(nodes, earlier, crashed, sent.recipient, sent.sender)
    }

    // Whether its report is new or old, the subtree stays held with `sent` in flight.
    stays_held(
      nodes, earlier, now, crashed, sent, report.recipient, report.sender, report.latest.round,
    )
  }
}

// When a root has every report, no survivor has a decision on that round, or would accept one.
proof fn none_outruns_a_ready_root(
  nodes: [Node],
  in_flight: Map<MessageId, Message>,
  crashed: BitSet,
  root: Size,
) {
  require root < nodes.size and nodes[root].size == nodes.size and not crashed.has(root)
  require is_within(nodes[root].dead, crashed)
  require links_are_sound(nodes, in_flight, crashed)
    and reporters_are_held(nodes, in_flight, crashed)
  claim if nodes[root].has_heard_all_under(0) {
    (every rank in 0..nodes.size {
      crashed.has(rank) or nodes[rank].latest.round <= nodes[root].latest.round
    })
      and every _, message in in_flight {
        if would_accept(nodes, message) and not crashed.has(message.recipient) {
          message.latest.round <= nodes[root].latest.round
        }
      }
  }
}

// Only a root decides, and a root isn't in a subtree that a living process leads.
proof fn acting_keeps_holds(
  earlier: [Node],
  now: [Node],
  in_flight: Map<MessageId, Message>,
  crashed: BitSet,
  rank: Size,
) {
  require rank < earlier.size
    and now.size == earlier.size
    and identical(now, earlier.with_item_at(rank, now[rank]))
  require identical(now[rank].dead, earlier[rank].dead) and is_within(earlier[rank].dead, crashed)
  require now[rank].has_only_sent_since(earlier[rank]) or now[rank].has_decided_since(earlier[rank])
  require links_are_sound(earlier, in_flight, crashed)
    and reporters_are_held(earlier, in_flight, crashed)
  claim reporters_are_held(now, in_flight, crashed)

  prove if now[rank].has_decided_since(earlier[rank]) { is_lowest(crashed, rank) }
}

// A held subtree adopts nothing new, and a report that's counted was already holding its subtree.
proof fn receiving_keeps_holds(
  earlier: [Node],
  now: [Node],
  earlier_flight: Map<MessageId, Message>,
  in_flight: Map<MessageId, Message>,
  crashed: BitSet,
  id: MessageId,
) {
  require earlier_flight.get(id) is some(message)
    and message.recipient < earlier.size
    and now.size == earlier.size
    and identical(now, earlier.with_item_at(message.recipient, now[message.recipient]))
    and now[message.recipient].has_received_since(earlier[message.recipient], message)
  require every other, message in in_flight { identical(earlier_flight.get(other), some(message)) }
  require reporters_are_held(earlier, earlier_flight, crashed)
  claim reporters_are_held(now, in_flight, crashed)

  prove every top: Size {
    every round: Size {
      if is_held(top, round, earlier, earlier_flight) { is_held(top, round, now, in_flight) }
    }
  }
}

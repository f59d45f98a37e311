// Why no survivor falls two rounds behind: a report shows that its whole subtree has caught up.
part of cluster

// `child` has reported to `leader`, at a time when they'd all returned from `round`.
spec fn has_caught_up(leader: Int, child: Int, round: Int, nodes: [Node], crashed: BitSet) -> Bool {
  leads(crashed, leader, child) and every rank in 0..nodes.size {
    if is_under(rank, child) and not crashed.has(rank) { nodes[rank].latest.round >= round }
  }
}

spec fn node_keeps_pace(process: Node, nodes: [Node], crashed: BitSet) -> Bool {
  every child in process.heard {
    has_caught_up(process.rank, child, process.latest.round, nodes, crashed)
  }
}

spec fn message_keeps_pace(message: Message, nodes: [Node], crashed: BitSet) -> Bool {
  message.sender < nodes.size
    and message.latest.round <= nodes[message.sender].latest.round
    and are_linked(crashed, message.sender, message.recipient)
    and if message.votes is not none {
      has_caught_up(message.recipient, message.sender, message.latest.round, nodes, crashed)
    }
}

// Why messages can't go round forever: in a round, a process informs each rank at most once, and
// reports to each at most once.
part of node

// How many of its two messages to `other` it can no longer send in this round.
spec fn Node.used_on(self, other: Int) -> Int {
  is_informed = Rank.of(other) is some(rank) and @informed.has(rank)
  Int(is_informed) + Int(@dead.has(other) or (@reported_to is some(above) and above == other))
}

spec fn Node.used_below(self, limit: Int) -> Int {
  claim 0 <= result <= 2 * max(limit, 0)

  if limit <= 0 { 0 } else { @used_below(limit - 1) + @used_on(limit - 1) }
}

// Never goes down, and goes up by at least one for each message that the process sends.
pub spec fn Node.sends_used(self) -> Int {
  opaque

  2 * @size * @latest.round + @used_below(@size)
}

pub proof fn sends_are_limited(process: Node, rounds: Size) {
  require process.latest.round <= rounds
  claim 0 <= process.sends_used() <= 2 * process.size * (rounds + 1)
}

proof fn used_adds_up(earlier: Node, now: Node, limit: Int) {
  require every other in 0..limit { earlier.used_on(other) <= now.used_on(other) }
  claim earlier.used_below(limit) <= now.used_below(limit)
  claim every other in 0..limit {
    earlier.used_below(limit) - earlier.used_on(other) <= now.used_below(limit) - now.used_on(other)
  }

  if limit > 0 { used_adds_up(earlier, now, limit - 1) }
}

// Nothing is freed until the round ends, and a new round counts the last one as all used.
proof fn sends_stay_used(earlier: Node, now: Node) {
  require earlier.size == now.size and earlier.latest.round <= now.latest.round
  require earlier.latest.round < now.latest.round
    or every other in 0..now.size { earlier.used_on(other) <= now.used_on(other) }
  claim earlier.sends_used() <= now.sends_used()
}

proof fn one_send_is_used(earlier: Node, now: Node, recipient: Rank) {
  require earlier.size == now.size and earlier.latest.round == now.latest.round
  require every other in 0..now.size { earlier.used_on(other) <= now.used_on(other) }
  claim if recipient < now.size and earlier.used_on(recipient) < now.used_on(recipient) {
    earlier.sends_used() < now.sends_used()
  }

  used_adds_up(earlier, now, now.size)
}

// The rules that one process follows. A Node knows nothing of ticks or of the network. Its host
// hands it an input (`vote`, `notice` or `receive`), calls `act` with whether time is up, and sends
// the messages that it gets.
//
// A process "returns" from a round. It "finishes" the job if it gets through the last step, and it
// "stops" when it finishes, gives up or runs out of time.
part proofs/traffic

import bitset { BitSet }
import ./neighbors { Neighbors }
import ./retry { Policy, Try }
import ./tree { Rank, are_linked, is_lowest, is_under, leads }

// The flags of a vote: the names of the checks that failed.
pub type Checks = Set<Text>

// The ranks of the dead. In a large job it's slow to copy or search, so processes share one copy
// once they know the same. `==` on two holders of one copy doesn't look inside it, but that was
// only measured, and Stet doesn't promise it. The pair "a high rank dies" in
// test/speed_long_jobs.sh would fail if it changed.
pub type Deaths = Frozen<BitSet>

// What a round came to. A round is one whole vote. They count from 1 through the whole job, and
// every process starts with an empty round 0.
pub data Decision {
  round: Size,
  attempt: Try,  // The try that the round was.
  failed: Checks,
  casualties: Deaths,  // Includes those of earlier rounds.

  // Whether time was up when the root decided. Processes return at different ticks, so if each read
  // the clock for itself, some would begin another try and wait forever for those that had stopped.
  was_time_up: Bool = false,
}

// No check failed, and it lists nobody that the `previous` round didn't.
pub spec fn Decision.is_kept_after(self, previous: Decision) -> Bool {
  @failed.is_empty() and every rank: Int {
    if @casualties.has(rank) { previous.casualties.has(rank) }
  }
}

fn Decision.has_new_casualty_since(self, previous: Decision) -> Bool {
  // Most rounds share one copy of their list with the round before. `!=` sees that at once, where
  // `has_all` would search it.
  previous.casualties != @casualties and not previous.casualties.has_all(@casualties)
}

// Every message carries all that its sender knows, so messages may arrive in any order.
pub data Message {
  sender: Rank,
  recipient: Rank,
  dead: Deaths,
  latest: Frozen<Decision>,
  next: Try,  // The round after `latest`, as the sender counts it. The recipient counts for itself.
  // In a report to a parent, the whole subtree's flags for the round after `latest`.
  votes: Checks?,
}

pub type Node {
  pub readonly rank: Rank,
  pub readonly size: Size,
  pub readonly policy: Policy,
  pub readonly dead: Deaths,
  neighbors: Neighbors,

  // One decision is enough. Every survivor voted in its round, and so had returned the one before.
  pub readonly latest: Frozen<Decision>,
  // The neighbors that have `latest`, or have been sent it.
  pub readonly informed: Set<Rank> = Set(),

  // The vote on the round after `latest`.
  pub readonly next: Try = Try {},
  pub readonly has_voted: Bool = false,
  pub readonly failed: Checks = Set(),
  pub readonly heard: Set<Rank> = Set(),  // The children whose reports are in `failed`.
  pub readonly reported_to: Rank? = none,
}
  claim if @reported_to is some(above) { leads(@dead, above, @rank) }
  claim if @has_voted { not @has_stopped() }
  claim every method { (old self).sends_used() <= @sends_used() }

  // What it remembers of its neighbors is never out of date.
  claim @neighbors.are_current(@rank, @size, @dead)
  claim @neighbors.heard_count <= @neighbors.children.size
  claim every at, child in @neighbors.children {
    (at >= @neighbors.heard_count or @heard.has(child))
      and (at >= @neighbors.informed_count or @latest.round == 0 or @informed.has(child))
  }

// Its own vote is in, and so is a report for everyone under `top` that it doesn't know to be dead.
pub spec fn Node.has_heard_all_under(self, top: Int) -> Bool {
  @has_voted and every other in 0..@size {
    if is_under(other, top) and other != @rank and not @dead.has(other) {
      any child in @heard { is_under(other, child) }
    }
  }
}

// Its own vote is in, and so is a report from each of its children.
pub spec fn Node.has_all_votes(self) -> Bool {
  @has_voted and every child in 0..@size {
    if leads(@dead, @rank, child) and not @dead.has(child) { @heard.has(child) }
  }
}

// It's sitting on nothing: its neighbors have been told of `latest`, and its parent of any full
// tally.
pub spec fn Node.is_settled(self) -> Bool {
  (every other in 0..@size {
    if @latest.round > 0 and are_linked(@dead, @rank, other) and not @dead.has(other) {
      @informed.has(other)
    }
  })
    and if @has_all_votes() {
      @reported_to is some(above) and leads(@dead, above, @rank) and not @dead.has(above)
    }
}

// Since `before`, it has only marked a neighbor as informed or reported to if `sent` bears that
// out.
pub spec fn Node.has_really_sent(self, before: Node, sent: [Message]) -> Bool {
  is_same_round = @latest.round == before.latest.round
  (every other in @informed {
    (is_same_round and before.informed.has(other))
      or any message in sent { message.recipient == other }
  })
    and if @reported_to is some(above) {
      (is_same_round and before.reported_to == above)
        or any message in sent { message.recipient == above and message.votes is not none }
    }
}

// The message goes to a neighbor, and tells the truth. If it's a report, it's a complete one.
pub spec fn Node.may_send(self, message: Message) -> Bool {
  message.sender == @rank
    and message.recipient < @size
    and are_linked(@dead, @rank, message.recipient)
    and identical(message.dead, @dead)
    and identical(message.latest, @latest)
    and message.next == @next
    and if message.votes is some(votes) {
      leads(@dead, message.recipient, @rank)
        and @has_heard_all_under(@rank)
        and identical(votes, @failed)
    }
}

// It has moved on from the try that it was in `before`, as its own results call for.
pub spec fn Node.has_counted_since(self, before: Node) -> Bool {
  is_kept = @latest.is_kept_after(before.latest)
  @policy.follows(@next, before.next, not @latest.failed.is_empty(), is_kept)
}

// It's the root, and has turned all the votes that it had `before` into a decision.
pub spec fn Node.has_decided_since(self, before: Node) -> Bool {
  is_lowest(before.dead, before.rank)
    and before.has_heard_all_under(0)
    and @latest.round == before.latest.round + 1
    and @latest.attempt == before.next
    and @has_counted_since(before)
    and identical(@latest.failed, before.failed)
    and identical(@latest.casualties, before.dead)
    and not @has_voted
    and @failed.is_empty()
    and @heard.is_empty()
}

// It has taken nothing in and decided nothing since `before`.
pub spec fn Node.has_only_sent_since(self, before: Node) -> Bool {
  identical(@latest, before.latest)
    and @next == before.next
    and @has_voted == before.has_voted
    and identical(@failed, before.failed)
    and identical(@heard, before.heard)
}

// Since `before`, it has ignored the message, or else has taken in its deaths, any later decision,
// and any report on the round that it's now in.
pub spec fn Node.has_received_since(self, before: Node, message: Message) -> Bool {
  is_heeded = not before.dead.has(message.sender)
  is_adopted = is_heeded and message.latest.round > before.latest.round
  is_current = is_heeded and message.latest.round >= before.latest.round
  is_counted = is_current and message.votes is not none
  @rank == before.rank
    and @policy == before.policy
    and (every rank: Int {
      @dead.has(rank) == (before.dead.has(rank) or (is_heeded and message.dead.has(rank)))
    })
    and (every child: Rank {
      @heard.has(child)
        == ((not is_adopted and before.heard.has(child))
          or (is_counted and child == message.sender))
    })
    and (every other in @informed {
      (not is_adopted and before.informed.has(other)) or (is_current and other == message.sender)
    })
    and (every check: Text {
      @failed.has(check)
        == ((not is_adopted and before.failed.has(check))
          or (is_current and message.votes is some(votes) and votes.has(check)))
    })
    and if is_adopted {
      identical(@latest, message.latest)
        and @has_counted_since(before)
        and not @has_voted
        and @reported_to is none
    } else {
      identical(@latest, before.latest)
        and @next == before.next
        and @has_voted == before.has_voted
        and @reported_to == before.reported_to
    }
}

pub fn Node.new(rank: Rank, size: Size, policy: Policy) -> Node {
  dead = Frozen.of(BitSet.new())
  start = Decision { round: 0, attempt: Try { step: 0 }, failed: Set(), casualties: dead }
  Node {
    rank,
    size,
    policy,
    dead,
    neighbors: Neighbors(rank, size, dead),
    latest: Frozen.of(start),
  }
}

// It has finished the last step, given up or run out of time. It votes no more, but still takes its
// other inputs.
pub fn Node.has_stopped(self) -> Bool { not @policy.allows(@next) or @latest.was_time_up }

// Contributes this process's own flags to the round after `latest`.
pub fn Node.vote(edit self, failed: Checks) {
  require not @has_voted and not @has_stopped()

  @has_voted = true
  @failed.add_all(failed)
}

// Takes in a crash notice.
pub fn Node.notice(edit self, casualty: Rank) {
  _ = @dead.edit_value(dead => dead.add(casualty))
  @neighbors.mend(@rank, @size, @dead)
}

// Nothing is taken from a known casualty. This process may already have told a new parent that it
// has no decision. If it took one from the dead now, a replacement root could make another.
pub fn Node.ignores(self, message: Message) -> Bool { @dead.has(message.sender) }

pub fn Node.receive(edit self, message: Message) {
  claim @has_received_since(old self, message)

  if @ignores(message) { return }

  if merge(edit @dead, message.dead) { @neighbors.mend(@rank, @size, @dead) }
  if message.latest.round > @latest.round { @return_from_round(message.latest) }
  proof sends_stay_used(old self, self)

  // A sender that's behind is a neighbor, so `act` sends it the decision that it lacks.
  if message.latest.round < @latest.round { return }

  @informed.add(message.sender)
  if message.votes is some(votes) {
    @heard.add(message.sender)
    @failed.add_all(votes)
  }

  proof sends_stay_used(old self, self)
}

// Adds the deaths in `news` to those that are `known`, and returns true if any was new.
fn merge(edit known: Deaths, news: Deaths) -> Bool {
  claim every rank: Int { known.has(rank) == ((old known).has(rank) or news.has(rank)) }
  claim result or every rank: Int { known.has(rank) == (old known).has(rank) }

  if known == news {
    known = news  // Sharing one copy makes the next comparison quick.
    return false
  }

  if known.has_all(news) { return false }
  known.edit_value(dead => dead.add_all(news))
  true
}

// Decides or reports if the votes are in, and passes `latest` to each neighbor that may lack it.
// That one rule announces a decision, answers a late orphan, and shows a replacement root what was
// decided before it.
pub fn Node.act(edit self, is_time_up: Bool) -> List<Message> {
  claim @rank == old @rank and @size == old @size and identical(@dead, old @dead)
  claim @policy == old @policy
  claim @has_only_sent_since(old self) or @has_decided_since(old self)
  claim if @latest.round > old @latest.round { @latest.was_time_up == is_time_up }
  claim if @rank < @size {
    every message in result { @may_send(message) }
  }

  claim @is_settled() and @has_really_sent(old self, result)
  claim if @rank < @size { (old self).sends_used() + result.size <= @sends_used() }

  has_all_votes = @has_voted and @neighbors.have_all_reported(@heard)
  var outgoing = List<Message>()
  if @neighbors.parent is some(above) {
    if has_all_votes and @reported_to != above {
      @reported_to = above
      @informed.add(above)
      outgoing.push(@message_to(above, @failed))
      proof one_send_is_used(old self, self, above)
    }

    @inform(above, edit outgoing)
  } else if has_all_votes {
    @return_from_round(Frozen.of(Decision {
      round: @latest.round + 1,
      attempt: @next,
      failed: @failed,
      casualties: @dead,
      was_time_up: is_time_up,
    }))
  }

  spec settled = self
  while @neighbors.next_to_inform() is some(child) {
    // Each message uses up one of the round's sends, which is what bounds the traffic.
    invariant (old self).sends_used() + (if @rank < @size { outgoing.size } else { 0 })
      <= @sends_used()
    invariant every other in settled.informed { @informed.has(other) }
    invariant if @rank < @size {
      every message in outgoing { settled.may_send(message) }
    }

    @inform(child, edit outgoing)
    @neighbors.mark_informed()
  }

  outgoing
}

fn Node.inform(edit self, neighbor: Rank, edit outgoing: List<Message>) {
  claim if neighbor < @size {
    outgoing.size - old outgoing.size <= @sends_used() - (old self).sends_used()
  }

  if @latest.round > 0 and @informed.add(neighbor) { outgoing.push(@message_to(neighbor, none)) }
  proof one_send_is_used(old self, self, neighbor)
}

fn Node.message_to(self, recipient: Rank, take votes: Checks?) -> Message {
  Message { sender: @rank, recipient, dead: @dead, latest: @latest, next: @next, votes }
}

// Returns the decision to the climate model, and gets ready for the next round.
fn Node.return_from_round(edit self, take decision: Frozen<Decision>) {
  proved require decision.round > @latest.round
  claim @has_counted_since(old self)

  // Searching the lists is slow in a large job, and only matters if steps are redone.
  casualty_forces_redo = @policy.retries is not none and decision.has_new_casualty_since(@latest)
  @next = @policy.after(@next, not decision.failed.is_empty(), casualty_forces_redo)
  @latest = decision
  @informed.clear()
  @has_voted = false
  @failed.clear()
  @heard.clear()
  @reported_to = none
  @neighbors.begin_round()
}

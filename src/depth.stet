// Measures message depth: the longest chain of a round's messages, each sent after the one before
// it arrived, that leads a process to return from that round.
import ./cluster { MessageId }
import ./node { Message, Node }
import ./tree { Rank }

// A report ends two chains, since it carries a decision as well as the next round's votes.
data Stamp { decision: Size, votes: Size }

pub type DepthMeter {
  depths: List<List<Size>>,  // By rank, and then by round, as far as messages have reached it.
  stamps: Map<MessageId, Stamp> = Map(),
}

pub fn DepthMeter.new(size: Size) -> DepthMeter {
  DepthMeter { depths: List.filled(size, List<Size>()) }
}

// A process that has got none of a round's messages is at depth 0.
pub fn DepthMeter.depth(self, rank: Rank, round: Size) -> Size { @depths[rank].get(round) else 0 }

pub fn DepthMeter.sent(edit self, id: MessageId, message: Message) {
  round = message.latest.round
  decision = @depth(message.sender, round) + 1
  @stamps[id] = Stamp { decision, votes: @depth(message.sender, round + 1) + 1 }
}

// Call this before the recipient takes the message in. What it will ignore doesn't count.
pub fn DepthMeter.arriving(edit self, id: MessageId, message: Message, recipient: Node) {
  stamp = @stamps.swap_remove(id) else panic("every message was stamped")
  if recipient.ignores(message) { return }
  round = message.latest.round
  edit depths = @depths[recipient.rank]
  depths.grow_to(round + 2, 0)
  if round > recipient.latest.round { depths[round] = max(depths[round], stamp.decision) }
  if round >= recipient.latest.round and message.votes is not none {
    depths[round + 1] = max(depths[round + 1], stamp.votes)
  }
}

pub fn DepthMeter.lost(edit self, id: MessageId) { @stamps.swap_remove(id) }

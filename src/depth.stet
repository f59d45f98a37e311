// Measures message depth: the longest chain of a step's messages, each sent after the one before
// it arrived, that leads a process to return from that step.
import ./cluster { MessageId }
import ./node { Message, Node }
import ./tree { Rank }

// A report ends two chains, since it carries a decision as well as the next step's votes.
data Stamp { decision: Size, votes: Size }

pub type DepthMeter {
  depths: List<List<Size>>,  // By rank, and then by step.
  stamps: Map<MessageId, Stamp> = Map(),
}

pub fn DepthMeter.new(size: Size, steps: Size) -> DepthMeter {
  // There's room for step 0, and for the step that would follow the last.
  DepthMeter { depths: List.filled(size, List.filled(steps + 2, Size(0))) }
}

pub fn DepthMeter.depth(self, rank: Rank, step: Size) -> Size { @depths[rank][step] }

pub fn DepthMeter.sent(edit self, id: MessageId, message: Message) {
  step = message.latest.step
  decision = @depth(message.sender, step) + 1
  @stamps[id] = Stamp { decision, votes: @depth(message.sender, step + 1) + 1 }
}

// Call this before the recipient takes the message in. What it will ignore doesn't count.
pub fn DepthMeter.arriving(edit self, id: MessageId, message: Message, recipient: Node) {
  stamp = @stamps.swap_remove(id) else panic("every message was stamped")
  if recipient.dead.has(message.sender) { return }
  step = message.latest.step
  edit depths = @depths[recipient.rank]
  if step > recipient.latest.step { depths[step] = max(depths[step], stamp.decision) }
  if step >= recipient.latest.step and message.votes is not none {
    depths[step + 1] = max(depths[step + 1], stamp.votes)
  }
}

pub fn DepthMeter.lost(edit self, id: MessageId) { @stamps.swap_remove(id) }

const policy = Policy { steps: 2, retries: 1 }

fn voter(rank: Rank, size: Size, failed: [Text] = []) -> Node {
  var node = Node(rank, size, policy)
  node.vote(Set.of(failed))
  node
}

fn Node.recipients(edit self) -> List<Rank> {
  @act(is_time_up: false).map(message => message.recipient)
}

// Hands `recipient` what this node now sends it. Its other messages are lost.
fn Node.tell(edit self, edit recipient: Node) {
  for message in @act(is_time_up: false) {
    if message.recipient == recipient.rank { recipient.receive(message) }
  }
}

test "a lone process decides as soon as it votes" {
  var node = voter(0, 1, ["mass"])
  expect node.act(is_time_up: false).is_empty()
  expect node.latest.round == 1 and node.latest.failed.keys() == ["mass"]
}

test "a process reports once, when it and its children have voted" {
  var middle = Node(1, 4, policy), leaf = voter(3, 4, ["cfl"])
  leaf.tell(edit middle)
  expect middle.act(is_time_up: false).is_empty()

  middle.vote(Set.of(["mass"]))
  reports = middle.act(is_time_up: false)
  expect reports.map(report => report.recipient) == [0]
  expect reports[0].votes == Set.of<Text>(["cfl", "mass"])
  expect middle.act(is_time_up: false).is_empty()
}

test "an orphan reports again, to its nearest living ancestor" {
  var leaf = voter(3, 4)
  expect leaf.recipients() == [1]
  leaf.notice(1)
  expect leaf.recipients() == [0]
}

test "a parent waits for a dead child's children, and lists the child" {
  var root = voter(0, 4), leaf = voter(3, 4, ["cfl"])
  root.notice(1)
  root.notice(2)
  expect root.act(is_time_up: false).is_empty() and root.latest.round == 0

  leaf.notice(1)
  leaf.tell(edit root)
  expect root.recipients() == [3]
  expect root.latest.failed.keys() == ["cfl"] and root.latest.casualties.list() == [1, 2]
}

// Returns a root that has all the votes, and so decides when it next acts, and its two children.
fn ready_trio() -> (Node, Node, Node) {
  var root = voter(0, 3, ["energy"]), left = voter(1, 3), right = voter(2, 3)
  left.tell(edit root)
  right.tell(edit root)
  (root, left, right)
}

test "a replacement root adopts a decision that reached one survivor" {
  var (root, left, right) = ready_trio()
  root.tell(edit right)
  left.notice(0)
  expect left.act(is_time_up: false).is_empty() and left.latest.round == 0

  right.notice(0)
  right.tell(edit left)
  expect left.latest.round == 1
  expect left.latest.failed.keys() == ["energy"] and left.latest.casualties.is_empty()
}

test "a decision that arrives after its sender's crash notice is ignored" {
  var (root, left, right) = ready_trio()
  right.notice(0)
  right.tell(edit left)
  root.tell(edit right)
  expect right.latest.round == 0

  left.tell(edit right)
  expect right.latest.round == 1
  expect right.latest.failed.is_empty() and right.latest.casualties.list() == [0]
}

test "a process that has moved on still answers an orphan who asks" {
  var (root, left, right) = ready_trio()
  root.tell(edit left)
  left.vote(Set())
  right.notice(0)
  right.tell(edit left)
  left.tell(edit right)
  expect right.latest.round == 1 and right.latest.failed.keys() == ["energy"]
}

test "a process that has given up still answers an orphan, who then gives up too" {
  var (root, left, right) = ready_trio()
  for message in root.act(is_time_up: false) {
    if message.recipient == 1 { left.receive(message) } else { right.receive(message) }
  }

  root.vote(Set())
  left.vote(Set.of(["mass"]))
  right.vote(Set())
  left.tell(edit root)
  right.tell(edit root)
  root.tell(edit left)
  expect left.has_stopped() and not right.has_stopped()

  right.notice(0)
  right.tell(edit left)
  left.tell(edit right)
  expect right.has_stopped() and right.latest.failed.keys() == ["mass"]
}

test "a process that hears after the limit of a decision from before it joins the next try" {
  var (root, left, _) = ready_trio()
  root.tell(edit left)
  _ = left.act(is_time_up: true)
  expect left.latest.round == 1 and not left.has_stopped() and not root.has_stopped()
}

test "a decision that's made once time is up stops each process that it reaches" {
  var (root, left, right) = ready_trio()
  for message in root.act(is_time_up: true) {
    if message.recipient == 2 { right.receive(message) }
  }

  expect root.has_stopped() and right.has_stopped() and not left.has_stopped()

  // A process that has run out of time still shows the decision to a replacement root.
  right.notice(0)
  right.tell(edit left)
  expect left.has_stopped() and left.latest == root.latest
}

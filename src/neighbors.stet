// A process's parent and children, and how far through the children it has got in this round. One
// process may adopt thousands of orphans, so it mustn't go over them all for every message.
import bitset { BitSet }
import ./tree { Rank, covers, is_lowest, is_under, leads }

pub type Neighbors {
  pub readonly parent: Rank?,
  pub readonly children: List<Rank>,

  // This many children, from the first, are known to have reported.
  pub readonly heard_count: Size = 0,
  // This many have the latest decision, or have been sent it.
  pub readonly informed_count: Size = 0,
}

// They're the parent and the children that the tree gives `rank`, with these deaths.
pub spec fn Neighbors.are_current(self, rank: Rank, size: Size, dead: BitSet) -> Bool {
  (@parent is none) == is_lowest(dead, rank)
    and (if @parent is some(leader) { leads(dead, leader, rank) and not dead.has(leader) })
    and (every child in @children {
      child < size and leads(dead, rank, child) and not dead.has(child)
    })
    and (every child in 0..size {
      if leads(dead, rank, child) and not dead.has(child) { @children.has(child) }
    })
    and covers(@children, if @parent is none { 0 } else { rank }, rank, size, dead)
}

pub fn Neighbors.new(rank: Rank, size: Size, dead: BitSet) -> Neighbors {
  claim result.are_current(rank, size, dead)

  Neighbors { parent: tree.parent(rank, dead), children: tree.children(rank, size, dead) }
}

// Call this when `dead` has grown. Only a neighbor's death changes who the neighbors are.
pub fn Neighbors.mend(edit self, rank: Rank, size: Size, dead: BitSet) {
  is_orphan = @parent is some(leader) and dead.has(leader)
  if is_orphan or @children.any(child => dead.has(child)) { self = Neighbors(rank, size, dead) }
}

pub fn Neighbors.begin_round(edit self) {
  @heard_count = 0
  @informed_count = 0
}

// Returns true if every child is in `heard`, which only grows during a round.
pub fn Neighbors.have_all_reported(edit self, heard: Set<Rank>) -> Bool {
  proved require @heard_count <= @children.size
  proved require every at in 0..@heard_count { heard.has(@children[at]) }
  claim result == every child in @children { heard.has(child) }
  claim @heard_count <= @children.size and every at in 0..@heard_count { heard.has(@children[at]) }

  while @heard_count < @children.size and heard.has(@children[@heard_count]) { @heard_count += 1 }
  @heard_count == @children.size
}

// Returns the first child that may lack the latest decision.
pub fn Neighbors.next_to_inform(self) -> Rank? { @children.get(@informed_count) }

// Call this once that child has the decision, or has been sent it.
pub fn Neighbors.mark_informed(edit self) { @informed_count += 1 }

// The tree that votes climb, as one process sees it.
//
// While everyone lives it's a binary heap: 0 is the root, and the children of r are 2r+1 and 2r+2.
// It's never rebuilt. Each process works out its own neighbors from the deaths that it knows of.
part proofs/tree

import bitset { BitSet }

pub type Rank = Size

// `rank` is `top` or one of its descendants, dead or alive.
pub spec fn is_under(rank: Int, top: Int) -> Bool {
  claim if result { top <= rank }

  if rank <= top or rank <= 0 { rank == top } else { is_under((rank - 1) / 2, top) }
}

pub spec fn is_lowest(dead: BitSet, rank: Int) -> Bool {
  every lower in 0..rank { dead.has(lower) }
}

// Everyone that `child` would sooner have as its parent than `leader` is dead.
pub spec fn leads(dead: BitSet, leader: Int, child: Int) -> Bool {
  0 <= leader < child
    and (is_under(child, leader) or is_lowest(dead, leader))
    and every between in leader + 1..child {
      if is_under(child, between) { dead.has(between) }
    }
}

pub spec fn are_linked(dead: BitSet, a: Int, b: Int) -> Bool {
  leads(dead, a, b) or leads(dead, b, a)
}

// Everyone under `top`, apart from `rank` and the dead, is under one of `tops`.
pub spec fn covers(tops: [Rank], top: Int, rank: Int, size: Int, dead: BitSet) -> Bool {
  every other in 0..size {
    if is_under(other, top) and other != rank and not dead.has(other) {
      any each_top in tops { is_under(other, each_top) }
    }
  }
}

// Returns the nearest living ancestor. A process that has none attaches to the lowest living rank,
// which is the root, and so has no parent.
pub fn parent(rank: Rank, dead: BitSet) -> Rank? {
  claim (result is none) == is_lowest(dead, rank)
  claim if result is some(leader) { leads(dead, leader, rank) and not dead.has(leader) }

  var ancestor = rank
  while ancestor > 0 {
    invariant every passed in ancestor..rank {
      if is_under(rank, passed) { dead.has(passed) }
    }

    proof next_ancestor(rank, ancestor)
    ancestor = (ancestor - 1) / 2
    if not dead.has(ancestor) { return ancestor }
  }

  dead.complement(rank).first_from(0)
}

// Returns the living processes whose parent is `rank`, in a job of `size` processes.
pub fn children(rank: Rank, size: Size, dead: BitSet) -> List<Rank> {
  claim every child in result {
    child < size and leads(dead, rank, child) and not dead.has(child)
  }

  claim every child in 0..size {
    if leads(dead, rank, child) and not dead.has(child) { result.has(child) }
  }

  claim covers(result, if is_lowest(dead, rank) { 0 } else { rank }, rank, size, dead)

  is_root = parent(rank, dead) is none
  nearest_living(if is_root { 0 } else { rank }, rank, size, dead)
}

// Returns the first living process on each path down from `top`, passing through `skipped`.
fn nearest_living(top: Size, skipped: Rank, size: Size, dead: BitSet) -> List<Rank> {
  claim every found in result {
    found < size and found != skipped and not dead.has(found) and is_under(found, top)
  }

  claim every found in result {
    every passed in top..found {
      if is_under(found, passed) { passed == skipped or dead.has(passed) }
    }
  }

  claim covers(result, top, skipped, size, dead)

  proof two_subtrees(top)
  if top >= size { return [] }
  if top != skipped and not dead.has(top) { return [top] }
  left = nearest_living(2 * top + 1, skipped, size, dead)
  right = nearest_living(2 * top + 2, skipped, size, dead)
  left + right
}

// Returns the number of levels below the root, while everyone lives.
pub fn height(size: Size) -> Size {
  var levels = 0, width = size
  while width > 1 {
    width /= 2
    levels += 1
  }

  levels
}

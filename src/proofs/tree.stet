// Lemmas about the shape of the tree.
part of tree

pub proof fn under_is_transitive(low: Int, middle: Int, high: Int) {
  about is_under(low, middle), is_under(middle, high)
  claim if is_under(low, middle) and is_under(middle, high) { is_under(low, high) }

  if low > middle and low > 0 { under_is_transitive((low - 1) / 2, middle, high) }
}

pub proof fn ancestors_are_in_line(rank: Int, nearer: Int, further: Int) {
  about is_under(rank, nearer), is_under(rank, further)
  claim if is_under(rank, nearer) and is_under(rank, further) and further <= nearer {
    is_under(nearer, further)
  }

  if rank > nearer and rank > 0 { ancestors_are_in_line((rank - 1) / 2, nearer, further) }
}

pub proof fn all_are_under_zero(rank: Int) {
  about is_under(rank, 0)
  claim if rank >= 0 { is_under(rank, 0) }

  if rank > 0 { all_are_under_zero((rank - 1) / 2) }
}

proof fn next_ancestor(rank: Int, ancestor: Int) {
  require ancestor > 0 and is_under(rank, ancestor)
  claim is_under(rank, (ancestor - 1) / 2)
  claim every between in (ancestor - 1) / 2 + 1..ancestor { not is_under(rank, between) }

  prove is_under(ancestor, (ancestor - 1) / 2)
  prove every between in (ancestor - 1) / 2 + 1..ancestor { not is_under(rank, between) } by {
    ancestors_are_in_line(rank, ancestor, between)
    prove not is_under(ancestor, between)
  }
}

proof fn two_subtrees(top: Size) {
  claim every rank: Size {
    is_under(rank, top)
      == (rank == top or is_under(rank, 2 * top + 1) or is_under(rank, 2 * top + 2))
  }

  prove every rank: Size {
    is_under(rank, top)
      == (rank == top or is_under(rank, 2 * top + 1) or is_under(rank, 2 * top + 2))
  } by {
    in_a_subtree(rank, top)
  }
}

proof fn in_a_subtree(rank: Int, top: Int) {
  require top >= 0
  claim is_under(rank, top)
    == (rank == top or is_under(rank, 2 * top + 1) or is_under(rank, 2 * top + 2))

  if rank > top { in_a_subtree((rank - 1) / 2, top) }
}

// The only living process outside a subtree that's linked to it is the one that leads its top.
pub proof fn living_neighbors_of_subtree(
  dead: BitSet,
  leader: Int,
  top: Int,
  inside: Int,
  other: Int,
) {
  require leads(dead, leader, top) and not dead.has(leader)
  require is_under(inside, top) and are_linked(dead, other, inside) and not dead.has(other)
  claim other == leader or is_under(other, top)
}

// If a subtree's living top has moved on to a living leader, any other link from outside the
// subtree is to that top, from a process that it knows to be dead.
pub proof fn past_neighbors_of_subtree(
  dead: BitSet,
  known: BitSet,
  leader: Int,
  top: Int,
  inside: Int,
  other: Int,
) {
  require leads(known, leader, top)
    and leads(dead, leader, top)
    and not dead.has(leader)
    and not dead.has(top)
  require is_under(inside, top) and are_linked(dead, other, inside)
  claim other == leader or is_under(other, top) or (inside == top and known.has(other))
}

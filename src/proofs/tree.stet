// Lemmas about the shape of the tree.
part of tree

pub proof fn under_is_transitive(low: Int, middle: Int, high: Int) {
  about is_under(low, middle), is_under(middle, high)
  claim if is_under(low, middle) and is_under(middle, high) { is_under(low, high) }

  if low > middle and low > 0 { under_is_transitive((low - 1) / 2, middle, high) }
}

pub proof fn ancestors_are_in_line(rank: Int, nearer: Int, further: Int) {
  about is_under(rank, nearer), is_under(rank, further)
  claim if is_under(rank, nearer) and is_under(rank, further) and further <= nearer {
    is_under(nearer, further)
  }

  if rank > nearer and rank > 0 { ancestors_are_in_line((rank - 1) / 2, nearer, further) }
}

pub proof fn all_are_under_zero(rank: Int) {
  about is_under(rank, 0)
  claim if rank >= 0 { is_under(rank, 0) }

  if rank > 0 { all_are_under_zero((rank - 1) / 2) }
}

pub proof fn one_living_leader(dead: BitSet, a: Int, b: Int, child: Int) {
  about leads(dead, a, child), leads(dead, b, child)
  claim if leads(dead, a, child) and leads(dead, b, child) { a == b or dead.has(a) or dead.has(b) }
}

proof fn next_ancestor(rank: Int, ancestor: Int) {
  require ancestor > 0 and is_under(rank, ancestor)
  claim is_under(rank, (ancestor - 1) / 2)
  claim every between in (ancestor - 1) / 2 + 1..ancestor { not is_under(rank, between) }
}

proof fn two_subtrees(top: Size) {
  claim every rank: Size {
    is_under(rank, top)
      == (rank == top or is_under(rank, 2 * top + 1) or is_under(rank, 2 * top + 2))
  }

  prove every rank: Size {
    is_under(rank, top)
      == (rank == top or is_under(rank, 2 * top + 1) or is_under(rank, 2 * top + 2))
  } by {
    in_a_subtree(rank, top)
  }
}

proof fn in_a_subtree(rank: Int, top: Int) {
  require top >= 0
  claim is_under(rank, top)
    == (rank == top or is_under(rank, 2 * top + 1) or is_under(rank, 2 * top + 2))

  if rank > top { in_a_subtree((rank - 1) / 2, top) }
}

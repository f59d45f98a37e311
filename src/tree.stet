// The tree that votes climb, as one process sees it.
//
// While everyone lives it's a binary heap: 0 is the root, and the children of r are 2r+1 and 2r+2.
// It's never rebuilt. Each process works out its own neighbors from the deaths that it knows of.
import bitset { BitSet }

pub type Rank = Size

// Returns the nearest living ancestor. A process that has none attaches to the lowest living rank,
// which is the root, and so has no parent.
pub fn parent(rank: Rank, dead: BitSet) -> Rank? {
  var ancestor = rank
  while ancestor > 0 {
    ancestor = (ancestor - 1) / 2
    if not dead.has(ancestor) { return ancestor }
  }

  for lower in 0..rank {
    if not dead.has(lower) { return lower }
  }

  none
}

// Returns the living processes whose parent is `rank`, in a job of `size` processes.
pub fn children(rank: Rank, size: Size, dead: BitSet) -> List<Rank> {
  is_root = parent(rank, dead) is none
  nearest_living(if is_root { 0 } else { rank }, rank, size, dead)
}

// Returns the first living process on each path down from `top`, passing through `skipped`.
fn nearest_living(top: Size, skipped: Rank, size: Size, dead: BitSet) -> List<Rank> {
  if top >= size { return [] }
  if top != skipped and not dead.has(top) { return [top] }
  left = nearest_living(2 * top + 1, skipped, size, dead)
  right = nearest_living(2 * top + 2, skipped, size, dead)
  left + right
}

// Returns the number of levels below the root, while everyone lives.
pub fn height(size: Size) -> Size {
  var levels = 0, width = size
  while width > 1 {
    width /= 2
    levels += 1
  }

  levels
}

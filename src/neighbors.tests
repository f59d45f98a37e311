import random

type JobSize = Int where 1 <= it <= 40

// The order of the children matters too, since it decides which message gets which delay.
test "mending gives the same neighbors as working them out anew" (size: JobSize, seed: u32) {
  var rng = random.new(seed)
  for rank in 0..size {
    var dead = BitSet.new(), others = BitSet.of([rank]).complement(size).list()
    var neighbors = Neighbors(rank, size, dead)
    rng.shuffle(edit others)

    // A message may bring news of several deaths at once.
    for news in others.chunks(rng.between(1, 4)) {
      dead.add_all(BitSet.of(news))
      neighbors.mend(rank, size, dead)
      expect neighbors.parent == tree.parent(rank, dead)
      expect neighbors.children == tree.children(rank, size, dead)
    }
  }
}

test "an orphan attaches to its nearest living ancestor" {
  expect parent(9, BitSet.new()) == 4
  expect parent(9, BitSet.of([4])) == 1
  expect parent(9, BitSet.of([4, 1])) == 0
  expect children(0, 10, BitSet.of([4, 1])) == [3, 9, 2]
}

test "the lowest living rank replaces the root, and adopts those with no living ancestor" {
  dead = BitSet.of([0, 1])
  expect parent(2, dead) is none
  expect parent(3, dead) == 2
  expect children(2, 10, dead) == [3, 4, 5, 6]
}

test "whoever has died, parents and children agree, and there's one root" {
  for size in 1..=10 {
    for deaths in 0..(1 << size) - 1 {
      dead = BitSet.of_words([u64(deaths)])
      living = dead.complement(size).list()
      expect living.filter(rank => parent(rank, dead) is none) == [living[0]]
      for rank in living {
        expected = living.filter(other => parent(other, dead) == rank)
        expect children(rank, size, dead).sorted() == expected
      }
    }
  }
}

test height {
  1    => 0
  2    => 1
  3    => 1
  4    => 2
  4095 => 11
  4096 => 12
}

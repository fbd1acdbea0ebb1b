// Turns positions along an axis into ranks. Only the order of the positions matters, which is what
// lets charts of different sizes be compared.

// The end of an axis that people prefer: the one with the small positions, or the large ones.
pub type Best = smallest | largest

// Whether position `a` is nearer the preferred end than position `b`.
spec fn is_ahead(a: Int, b: Int, best: Best) -> Bool {
  if best is :smallest { a < b } else { a > b }
}

fn count_ahead(positions: [Int], position: Int, best: Best) -> Size {
  positions.count(other => if best is :smallest { other < position } else { other > position })
}

// Ranks each position from 1. Equal positions share a rank and use up the next ones: 1, 2, 2, 4.
pub fn ranks(positions: [Int], best: Best) -> List<Int> {
  claim result.size == positions.size
  claim every i in 0..positions.size {
    result[i] == 1 + positions.count(other => is_ahead(other, positions[i], best))
  }

  positions.map(position => 1 + count_ahead(positions, position, best))
}

// A better position always gets a better rank, and only equal positions are tied.
pub proof fn ranks_follow_positions(positions: [Int], best: Best, i: Int, j: Int) {
  require 0 <= i < positions.size, 0 <= j < positions.size

  claim (ranks(positions, best)[i] < ranks(positions, best)[j])
    == is_ahead(positions[i], positions[j], best)
  claim (ranks(positions, best)[i] == ranks(positions, best)[j]) == (positions[i] == positions[j])
}

// A stretch is any move that keeps the order, so it needn't be even.
pub proof fn stretching_keeps_ranks(before: [Int], after: [Int], best: Best) {
  require before.size == after.size
  require every i in 0..before.size {
    every j in 0..before.size { (before[i] < before[j]) == (after[i] < after[j]) }
  }

  claim ranks(before, best) == ranks(after, best)
}

// Reversing an axis turns the order around, and moves the preferred end to the other side.
pub proof fn reversing_keeps_ranks(before: [Int], after: [Int]) {
  require before.size == after.size
  require every i in 0..before.size {
    every j in 0..before.size { (before[i] < before[j]) == (after[i] > after[j]) }
  }

  claim ranks(before, :smallest) == ranks(after, :largest)
  claim ranks(before, :largest) == ranks(after, :smallest)
}

// A position gets the same rank wherever it comes in the list.
pub proof fn reading_order_is_ignored(a: [Int], b: [Int], best: Best, i: Int, j: Int) {
  require is_permutation(a, b)
  require 0 <= i < a.size, 0 <= j < b.size, a[i] == b[j]

  claim ranks(a, best)[i] == ranks(b, best)[j]
}

expect ranks([30, 10, 20], :smallest) == [3, 1, 2]
expect ranks([30, 10, 20], :largest) == [1, 3, 2]
expect ranks([5, 9, 5, 1], :smallest) == [2, 4, 2, 1]
expect ranks([], :smallest).is_empty()

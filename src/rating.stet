// Converts the spots on one chart into ranks for effort and benefit.
import ./marks { Step }
import ./orientation { Orientation, Way }
import ./ranking
import ./votes { Rating }

// Where an idea is, in half cells, since the middle of a name can fall between two cells.
pub data Spot { down: Int, right: Int }

fn positions_along(spots: [Spot], way: Way) -> List<Int> {
  spots.map(spot => if way.down == 0 { spot.right } else { spot.down })
}

fn best_end(way: Way) -> ranking.Best {
  if way.down < 0 or way.right < 0 { :smallest } else { :largest }
}

// Rank 1 goes to the spot that's furthest in the direction `way`.
fn ranks_toward(spots: [Spot], way: Way) -> List<Int> {
  ranking.ranks(positions_along(spots, way), best_end(way))
}

pub fn rate(spots: [Spot], growth: Orientation) -> List<Rating> {
  claim result.size == spots.size

  effort = ranks_toward(spots, growth.effort.opposite())
  benefit = ranks_toward(spots, growth.benefit)
  List.filled_by(spots.size, i => Rating { effort: effort[i], benefit: benefit[i] })
}

// How much of a quantity a spot stands for, if the quantity grows in the direction `way`.
pub spec fn amount(spot: Spot, way: Step) -> Int {
  if way.down == 1 { return spot.down }
  if way.down == -1 { return -spot.down }
  if way.right == 1 { spot.right } else { -spot.right }
}

// Less effort and more benefit rank first, and spots that are level on an axis are tied on it.
pub proof fn ratings_follow_the_chart(spots: [Spot], growth: Orientation, i: Int, j: Int) {
  require 0 <= i < spots.size, 0 <= j < spots.size

  claim (rate(spots, growth)[i].effort <= rate(spots, growth)[j].effort)
    == (amount(spots[i], growth.effort) <= amount(spots[j], growth.effort))
  claim (rate(spots, growth)[i].benefit <= rate(spots, growth)[j].benefit)
    == (amount(spots[i], growth.benefit) >= amount(spots[j], growth.benefit))
}

spec fn has_same_order(a: [Spot], a_way: Step, b: [Spot], b_way: Step) -> Bool {
  every i in 0..a.size {
    every j in 0..a.size {
      (amount(a[i], a_way) < amount(a[j], a_way)) == (amount(b[i], b_way) < amount(b[j], b_way))
    }
  }
}

// Two charts that have the spots in the same order along each labeled axis get the same ratings.
// That covers stretching a chart, reversing either axis, and swapping the two.
pub proof fn layout_is_ignored(a: [Spot], a_growth: Orientation, b: [Spot], b_growth: Orientation) {
  require a.size == b.size
  require has_same_order(a, a_growth.effort, b, b_growth.effort)
  require has_same_order(a, a_growth.benefit, b, b_growth.benefit)

  claim rate(a, a_growth) == rate(b, b_growth)

  same_order_same_ranks(a, a_growth.effort.opposite(), b, b_growth.effort.opposite())

  // Benefit goes the same way as effort, except that more of it is better.
  same_order_same_ranks(a, a_growth.benefit, b, b_growth.benefit)
}

proof fn same_order_same_ranks(a: [Spot], a_way: Way, b: [Spot], b_way: Way) {
  require a.size == b.size, has_same_order(a, a_way, b, b_way)

  claim ranks_toward(a, a_way) == ranks_toward(b, b_way)

  spec before = positions_along(a, a_way)
  spec after = positions_along(b, b_way)
  if best_end(a_way) == best_end(b_way) {
    ranking.stretching_keeps_ranks(before, after, best_end(a_way))
  } else {
    // The axis is reversed, so the positions and the preferred end have both turned around.
    ranking.reversing_keeps_ranks(before, after)
  }
}

test "the easiest and the most beneficial come first, whichever way the axes run" {
  spots = [Spot { down: 0, right: 9 }, Spot { down: 0, right: 2 }, Spot { down: 4, right: 5 }]
  usual = rate(spots, Orientation { effort: marks.east, benefit: marks.north })
  expect usual.map(rating => (rating.effort, rating.benefit)) == [(3, 1), (1, 1), (2, 3)]
  turned = rate(spots, Orientation { effort: marks.north, benefit: marks.west })
  expect turned.map(rating => (rating.effort, rating.benefit)) == [(2, 3), (2, 1), (1, 2)]
}

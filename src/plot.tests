import ./ranking
import ./readings { board_of }

test "crowded names hang on leader lines" {
  ratings =
    [(1, 1), (2, 1), (3, 1), (2, 4), (2, 4)].map(((effort, benefit)) => Rating { effort, benefit })
  expect draw(["Single sign-on", "API", "Search", "Sync", "Themes"], ratings) == """
    high benefit
    ^
    |   *           * API       * Search
    |   |
    |   +-- Single sign-on
    |
    |               *
    |               |
    |               +-- Sync
    |               +-- Themes
    |
    +------------------------------>
    low effort           high effort

    """
}

const in_order: List<Text> = [
  "A/B tests",
  "API",
  "C++ SDK",
  "Cost",
  "Dark mode",
  "offline sync",
  "Single sign-on for everyone",
  "検索",
]

// With few heights and many columns, most rows are crowded.
type Column = Int where 0 <= it <= 7
type Height = Int where 0 <= it <= 2

test "the chart reads back as the rankings that it was drawn from" (spots: [(Column, Height); 8]) {
  effort = ranking.ranks(spots.map(spot => Int(spot.0)), :smallest)
  benefit = ranking.ranks(spots.map(spot => Int(spot.1)), :smallest)
  ratings = List.filled_by(8, idea => Rating { effort: effort[idea], benefit: benefit[idea] })
  again = board_of(draw(in_order, ratings))
  expect again.ideas == in_order
  expect again.ballots[0].ratings.filter_map(rating => rating) == ratings
  expect again.warnings.is_empty()
}

// Reads whole charts whose axes are numbered.
import ./board
import ./sections

// Each idea's ranks for effort and benefit, and then each warning.
fn ranks(chart: Str) -> Text {
  found = board.line_up(sections.split("Ann", chart))
  rated = List.filled_by(found.ideas.size, idea => {
    rating = found.ballots[0].ratings[idea] else panic("there's only one chart")
    "{found.ideas[idea]} {rating.effort}/{rating.benefit}"
  })

  (rated + found.warnings.map(warning => Text(warning.cut(' ').1 else ""))).join("; ")
}

// Search is left of Rewrite, and above it. `tip` ends the horizontal axis.
fn over(under: Str, title: Str = "Effort", tip: Str = ">") -> Text {
  ranks("""
    high benefit
    |  * Search
    |
    |                           * Rewrite
    +------------------------------------{tip}
     {under}
                   {title}
    """)
}

const rightward = "Rewrite 2/2; Search 1/1"
const leftward = "Rewrite 1/2; Search 2/1"
const unordered = "the numbers on the horizontal axis can't be put in order"

test "numbers that rise and fall give no direction, with a warning" {
  expect over("5              9              3") == "{rightward}; {unordered}"
  expect over("5    9    3", tip: "")
    == "{rightward}; {unordered}; "
      + "the horizontal axis has no direction, so it's taken to grow to the right"
  expect over("5    9    3                  easy") == leftward
}

test "a number may be repeated" {
  expect over("5    5    3") == leftward
  expect over("5    5") == rightward
}

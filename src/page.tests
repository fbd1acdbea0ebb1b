// Reads whole charts on which a label might be an idea.
import ./board
import ./readings { reading }
import ./sections
import ./typist { Layout, left, top }

const as_label = "is taken as a label: give it a marker if it's an idea"

test "an axis word inside an L gets a warning" {
  expect reading("""
    # Ann
    high value
    |
    | Benefits
    |
    |         Search
    |
    |                      Plugins
    |
    +-------------------------------------
     easy                           hard
    """)
    == "Ann: Plugins 2/2; Search 1/1\nteam:4:3: \"Benefits\" {as_label}"
}

type Row = Int where top < it < 12
type Column = Int where left < it <= 50

test "inside an L or a box, an axis word is an idea or I'm told where it is" (
  layout: Layout,
  has_dividers: Bool,
  row: Row,
  column: Column,
) {
  word = each("Benefits", "Cost", "More", "easy", "low value", "2027", "weeks", "5 = high")
  middle = if has_dividers or layout.shape is :cross { (7, 40) } else { (top, left) }
  var canvas = layout.axes(12, 70, middle)
  if layout.shape is :corner and has_dividers {
    canvas.write(7, left, "+{"-".repeat(70 - left)}")
    for down in top..12 {
      canvas.write(down, 40, if down == 7 { "+" } else { "|" })
    }
  }

  canvas.write(4, 62, "* API")
  canvas.write(row, column, word)
  found = board.line_up(sections.split("Ann", canvas.text())) catch refusal {
    expect refusal.message.contains("contradicts the other labels")
    return
  }

  warning = "Ann:{row + 1}:{column + 1}: \"{word}\" {as_label}"
  is_warned = layout.shape is not :cross and not found.ideas.has(word)
  expect found.warnings.count(other => other == warning) == Int(is_warned)
}

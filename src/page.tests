// Reads whole charts on which a label might be an idea, or other text part of the chart.
import ./readings { board_of, reading }
import ./typist { Area, Layout, left, top }

const as_label = "is taken as a label: give it a marker if it's an idea"

test "an axis word inside an L gets a warning" {
  expect reading("""
    # Ann
    high value
    |
    | Benefits
    |
    |         Search
    |
    |                      Plugins
    |
    +-------------------------------------
     easy                           hard
    """)
    == "Ann: Plugins 2/2; Search 1/1\nteam:4:3: \"Benefits\" {as_label}"
}

type Row = Int where top < it < 12
type Column = Int where left < it <= 50

test "inside an L or a box, an axis word is an idea or I'm told where it is" (
  layout: Layout,
  has_dividers: Bool,
  row: Row,
  column: Column,
) {
  word = each("Benefits", "Cost", "More", "easy", "low value", "2027", "weeks", "5 = high")
  middle = if has_dividers or layout.shape is :cross { (7, 40) } else { (top, left) }
  var canvas = layout.axes(12, 70, middle)
  if layout.shape is :corner and has_dividers {
    canvas.draw_lines(Area { top, bottom: 11, left, right: 70 }, [7], [left, 40])
  }

  canvas.write(4, 62, "* API")
  canvas.write(row, column, word)
  found = board_of(canvas.text()) catch refusal {
    expect refusal.message.contains("contradicts the other labels")
    return
  }

  // A word that touches the joint at the start of a divider takes it in, as "+Cost" does.
  has_joint = row == 7 and column == left + 1 and canvas.rows[row][left] == '+'
  (phrase, start) = if has_joint { ("+{word}", left) } else { (Text(word), column) }
  warning = "team:{row + 1}:{start + 1}: \"{phrase}\" {as_label}"
  is_warned = layout.shape is not :cross and not found.ideas.has(phrase)
  expect found.warnings.count(other => other == warning) == Int(is_warned)
}

// The text of an L that has this on its top row, and this on the row over its horizontal axis.
fn l_with_end_rows(first: Str, last: Str) -> Text {
  "# Ann\n{first}\n|\n|        * API\n|\n|{last}\n+{"-".repeat(30)}> hard\n"
}

test "a label that's right beside an arrowhead gets no warning, and nor does a quadrant's title" {
  last = each("", "   Quick wins", "                 --> hard")
  expect reading(l_with_end_rows(each("^ high value", "^high value"), last)) == "Ann: API 1/1"
  expect reading(l_with_end_rows("^  high value", ""))
    == "Ann: API 1/1\nteam:2:4: \"high value\" {as_label}"
}

test "a label gets one warning, whoever has it as an idea" {
  bob = l_with_end_rows("^ better", "   * Benefits").replace("Ann", "Bob")
  found = reading(
    l_with_end_rows("^ better", " Benefits").replace("|\n| Benefits", "| Benefits\n|") + bob
  )
  expect found.lines()[2..] == ["team:5:3: \"Benefits\" {as_label}"]
}

const after_gap =
  "the vertical axis goes on here after a gap, so this is taken as part of the chart"

test "a bullet under the chart gets a warning" {
  expect reading("""
    # Ann
    high value
    |  * Search
    |
    |                          * Plugins
    +-------------------------------------
     easy                           hard

    + Ask legal
    """)
    == "Ann: Ask legal 2/3; Plugins 3/2; Search 1/1\nteam:9:1: {after_gap}"
}

// What may be on a line where the vertical axis has no stroke.
table Between | typed: Str                        | is_gap: Bool {
  blank       | ""                                | true
  ends        | "    easy                   hard" | true
  with_middle | "    easy      medium       hard" | true
  arrow       | "    easy <---> hard"             | true
  title       | "              Effort"            | true
  margin      | "3"                               | true
  name        | "         Billing"                | false
  marked      | "         * Cost"                 | false
  both        | "    easy        Tags"            | false
}

// What then goes on in its column, and how many of its lines come before that.
table Sequel | typed: Str                       | skipped: Int {
  bullets    | "  + Ask legal\n\n  + Ask sales" | 0
  grid       | "  | Who\n  | Cy and Di"         | 0
  chart      | "     Notes\n  ^\n  |   * Sync\n  |\n  +----------------" | 1
  more_axis  | "  |\n\n  |"                     | 0
}

test "I'm told once where the vertical axis first goes on after a gap" {
  (between, sequel) = (each(Between.all), each(Sequel.all))
  more = each("", "\n", "                Themes\n")
  chart = "# Ann\nbetter\n  |\n  |  * API\n  |\n  +{"-".repeat(30)}\n"
  told = reading("{chart}{between.typed}\n{more}{sequel.typed}").lines()
  start = 8 + more.count("\n")
  row: Int? = if between.is_gap or more == "\n" {
    start + sequel.skipped
  } else if sequel is :bullets | :more_axis {
    start + 2
  } else {
    none
  }

  expect told.filter(line => line.contains("gap")).join("\n")
    == if row is some(at) { "team:{at}:3: {after_gap}" } else { "" }
}

test "a sparse axis gets the warning too, but not one that names are typed over" {
  cross = """
    # Ann
             better
               |
       * API   |
    ROW
               |
    -----------+----------- hard
               |
               |
    """
  expect reading(cross.replace("ROW", each("", "           5")))
    == "Ann: API 1/1\nteam:6:12: {after_gap}"
  expect not reading(cross.replace("ROW", each("        Dark mode", "  Points"))).contains("gap")
}

// Reads whole charts that have legends.
import ./board { Refusal }
import ./readings { chart, cross_with, reading }
import ./scribbles { Column, Row, Sheet }
import ./typist { Layout }

// Ann has A over B, and what follows her chart starts on line 9.
fn with_letters(rest: Str) -> Text { reading(chart("Ann", ["A", "     B"]) + rest) }

test "a legend starts in any case and at any indent, and may have blank lines" {
  start = each("Legend:", "  LEGEND: ", "\tlegend:", "\u{a0}Legend:\r", "```\nLegend:")
  expect with_letters("{start}\n\n a=Search\n \nB\t=\t[Dark mode]\n```")
    == "Ann: Dark mode 2/2; Search 1/1"
}

expect with_letters("Legend:") == "Ann: A 1/1; B 2/2"

test "without a line that has only \"Legend:\", entries are text outside the chart" {
  found = with_letters("{each("", "Legend\n", "Legend: ", "My legend:\n")}  A = Search")
  expect found.starts_with("Ann: A 1/1; B 2/2\n") and found.contains("is outside the chart")
}

test "nothing in a legend is a label, a key or an axis" {
  idea = each("easy", "5 = hard", "|  * Sync", "+{"-".repeat(40)}> low")
  expect with_letters("Legend:\nA = {idea}").lines().map(line => line.contains("{idea} 1/1"))
    == [true]
}

test "a name goes through the legend once" {
  expect with_letters("Legend:\nA = B\nB = Search") == "Ann: B 1/1; Search 2/2"
  expect with_letters("Legend:\nA = B\nB = A") == "Ann: A 2/2; B 1/1"
}

test "an entry is unused unless its left side is placed" {
  expect with_letters("Legend:\n  C = B") == """
    Ann: A 1/1; B 2/2
    team:10:3: the entry for "B" is unused, since "C" isn't placed on the chart
    """
}

test "my legend applies only to my chart" {
  others = chart("Bob", ["A", "     B"]) + "Legend:\nA = Sync\n" + chart("Cy", ["A"])
  expect with_letters("Legend:\nA = Search\nB = Sync\n{others}")
    == "Ann: Search 1/1; Sync 2/2\nBob: B 2/2; Sync 1/1\nCy: A 1/1"
}

table Slip   | entries: Str                | complaint: Str {
  no_equals  | "  A Search"                | "10:3: this entry has no \"=\""
  rule       | "-----"                     | "10:1: this entry has no \"=\""
  restart    | "A = Sync\nLegend:"         | "11:1: this entry has no \"=\""
  no_left    | " = Search"                 | "10:2: this name is empty"
  no_right   | "A ="                       | "10:4: this name is empty"
  no_letters | "A = [-]"                   | "10:5: this name is empty"
  control    | "A = Sy\u{1b}nc"            | "10:7: there's a control character here"
  same_left  | "K-1 = Sync\n\n k 1 = Sync" | "12:2: \"k 1\" is in this legend twice"
  same_idea  | "A = Sync\nB = sync"        | "6:9: \"sync\" is on Ann's chart twice"
  own_name   | "A = B"                     | "6:9: \"B\" is on Ann's chart twice"
}

test "a slip in a legend is refused where it was typed" {
  slip = each(Slip.all)
  found = with_letters("Legend:\n{slip.entries}") catch Refusal(refusal) { refusal.message }
  expect found.starts_with("team:{slip.complaint}")
}

test "inside the chart, a left side is read as an idea's own name of that length is" (
  layout: Layout,
  row: Row,
  column: Column,
) {
  if Sheet(layout).is_outside(row, column) { return }
  for typed in ["3", "10", "A", "Benefits", "easy", "More", "weeks", "Quick wins"] {
    var canvas = layout.axes(16, 70, (9, 43))
    canvas.write(if row < 9 { 13 } else { 5 }, 30, "* API")

    // It may touch a bar, but a name takes in a `+` or a `-` that it touches.
    line = canvas.rows[row].utf8_lossy().pad_end(110)
    if line.has('+') or not line[column..column + typed.size].is_blank() { continue }
    own_name = "Z".repeat(typed.size)
    canvas.write(row, column, own_name)
    expected = reading(canvas.text())
    expect expected.contains("; {own_name} ")
    canvas.write(row, column, typed)
    expect reading("{canvas.text()}Legend:\n{typed} = {own_name}") == expected
  }
}

test "a number that's outside the chart or over an axis stays a label" {
  axis = each("3 ---------+--------- 1", "  --3------+------1--")
  expect reading("""
    # Ann
             better
               |
       API     |
               |   1
    {axis}
               |
               |
    Legend:
    1 = Sync
    3 = Tags
    """)
    == """
      Ann: API 2/1; Sync 1/2
      team:11:1: the entry for "Tags" is unused, since "3" isn't placed on the chart
      """
}

test "over an axis, a left side is an idea only if it's no label" {
  expect reading(cross_with("           3", "Legend:\n3 = Sync")).starts_with("Ann: API 1/1\n")
  letter = each("A", "B")
  expect reading(cross_with("           {letter}", "Legend:\n{letter} = Sync"))
    == "Ann: API 1/1; Sync 2/2"
}

test "a number in the legend makes no gap in the axis, and no label of a unit on its row" {
  expect reading(cross_with("              3", "Legend:\n3 = Sync")) == "Ann: API 1/1; Sync 2/2"
  expect reading(cross_with("Points     |  3", "Legend:\n3 = Sync"))
    == "Ann: API 2/1; Points 1/2; Sync 3/2"
}

test "a left side may be typed over a divider" {
  rows = ["API      |", "         |", "        Cost", "         |"].map(row => "|  {row}\n")
  expect reading("better\n{rows.join("")}+-----------+----------- hard\nLegend:\nCost = Sync")
    == "team: API 1/1; Sync 2/2"
}

test "like any other letter, A may point into the chart from outside" {
  letter = each("A", "B")
  expect reading("""
    better |  API
      {letter} ---|------->
           |
           +------------------------- hard
    Legend:
    {letter} = Sync
    """)
    == "team: API 1/1; Sync 2/2"
}

test "o and x stay markers" {
  marker = each("o", "x")
  expect reading(chart("Ann", ["{marker} API"]) + "Legend:\n{marker} = Sync") == """
    Ann: API 1/1
    team:8:1: the entry for "Sync" is unused, since "{marker}" isn't placed on the chart
    """
}

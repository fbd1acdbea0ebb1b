fn frame_of(lines: [Text]) -> Frame? {
  var grid = Grid(lines, 0)
  find(edit grid)
}

// The top, bottom, left and right edges, and then the rows and columns of the lines.
fn outline(lines: [Text]) -> Text {
  frame = frame_of(lines) else return "none"
  "{frame.top} {frame.bottom} {frame.left} {frame.right} {frame.rows} {frame.columns}"
}

test "an L, however its corner is drawn" {
  expect outline([" ^", " |", " +----->"]) == "0 2 1 7 [2] [1]"
  expect outline([" |", " |", " |______"]) == "0 2 1 7 [2] [1]"
  expect outline([" |", " |", "  ------"]) == "0 2 1 7 [2] [1]"
  expect outline([" |", " |", "-+------", " |"]) == "0 2 1 7 [2] [1]"
  expect outline([" │", " │", " └──────"]) == "0 2 1 7 [2] [1]"
  expect outline([" |", " |", " *------"]) == "0 2 1 7 [2] [1]"
}

test "a cross, with names and markers typed over its lines" {
  expect outline([
    "       |",
    "  Dark mode",
    "-*-----+- Sync ---",
    "       *",
    "       |",
  ]) == "0 4 0 17 [2] [7]"
}

test "a box with dividers" {
  expect outline([
    "+----+----+",
    "|    :    |",
    "|. . : . .|",
    "|    :    |",
    "+----+----+",
  ]) == "0 4 0 10 [0, 2, 4] [0, 5, 10]"
}

test "a divider may have a marker on it, and labels at its ends" {
  expect outline([
    "    high",
    "+----+----+",
    "|    |    |",
    "|    * API|",
    "|    |    |",
    "+----+----+",
    "    low",
  ]) == "1 5 0 10 [1, 5] [0, 5, 10]"
}

test "a divider that joins both borders is one, even with a marker just past its end" {
  (edge, side) = ("+----+----+", "|    |    |")
  expect outline(["   Tags", edge, side, side, edge, "     * Sync"]) == "1 4 0 10 [1, 4] [0, 5, 10]"
}

test "long leader lines and arrows aren't part of the frame" {
  expect outline([
    "          |  Sync",
    "A --------|--------*",
    "          |   |",
    "          |   *",
    "          +--------",
    "          -------->",
  ]) == "0 4 10 18 [4] [10]"
}

test "two leader lines in one row are neither an axis nor a divider" {
  expect outline([
    "      |",
    each("API --|--*       *----- Sync", "API --|------* *------ Sync"),
    "      |",
    "      +---------------",
  ]) == "0 3 6 21 [3] [6]"
}

test "an axis may have two markers on it, and labels at its ends" {
  bar = "           |"
  expect outline([bar, "easy --*  *+------ hard", bar, bar]) == "0 3 5 17 [1] [11]"
}

expect outline(["Search  Export", "------"]) == "none"
expect frame_of(["  |", "<-+--", "  |", "  v"])?.arrows == [marks.west, south]

test "a side is open unless a line closes it" {
  frame = frame_of([" |", " |", " +---"]) else panic("it has axes")
  expect frame.contains(Point { row: 0, column: 50 })
  outside = each((0, 0), (2, 50), (3, 2), (-1, 2))
  expect not frame.contains(Point { row: outside.0, column: outside.1 })
}

// Reads whole charts that have arrows, which may be a label's or an idea's.
import ./readings { over, ranks, reading, rightward }
import ./typist { Canvas }

test "a leader line may be right under a label" {
  expect reading("""
    # Ann
    High impact
    5 |  * <-- Search
    3 |
    1 |            * Plugins
      +---------------------
       1     2     3     4
    # Bob
                  Value
                    ^
       * Search     |
                    |
    ----------------+----------------->
                    |           Effort
                    |          * <-- Plugins
    # Cy
    high benefit
    | Search --> *
    |
    |                  * Plugins
    +------------------------------
     easy                     hard
    """)
    == """
      Ann: Plugins 2/2; Search 1/1
      Bob: Plugins 2/2; Search 1/1
      Cy: Plugins 2/2; Search 1/1
      """
}

// Each has room for an idea on every side of a label, and an axis that an arrow could turn.
const bare_charts = [
  """
    High impact
    5 |
      |                  * API
      |
      |
      |
    1 |
      +-------------------------
       1        2        3
    """,
  """
    high benefit
    |
    |                    * API
    |
    |
    |
    |
    +---------------------------
     easy                   hard
    """,
  """
                 ^
                 | Value
                 |
                 |
                 |
                 |
    -------------+------------->
                 |       Effort
                 |
                 |
                 |
     * API       |
    """,
]

const leaders = [
  "* <-- Tags",
  "Tags --> *",
  "*---> Tags",
  "<-- Tags",
  "Tags -->",
  "Tags\n|\nv\n*",
  "*\n^\n|\nTags",
  "^\n|\n+-- Tags",
  "+-- Tags\n|\nv",
]

// The chart with the lines of `extra` typed from this cell, or none if they'd cover or touch
// anything on their own rows.
fn typed_on(chart: Str, extra: Str, row: Int, column: Int) -> Text? {
  var canvas = Canvas {}
  for index, line in chart.lines() { canvas.write(index, 0, line) }
  for index, line in extra.lines() {
    typed = try canvas.rows.get(row + index)
    for at in column - 1..=column + line.size {
      if typed.get(at) is some(byte) and byte != ' ' { return none }
    }

    canvas.write(row + index, column, line)
  }

  canvas.text()
}

// The ranks, or why there are none. A line with no arrowhead and no marker gets one more warning.
fn outcome(chart: Str) -> Text {
  found = ranks(chart) catch refusal { return refusal.message }
  found.split_text("; ").filter(part => not part.contains("has no marker")).join("; ")
}

test "a leader line gives the same rankings with or without an arrowhead, wherever it's typed" {
  (chart, leader) = (bare_charts[each(0..bare_charts.size)], leaders[each(0..leaders.size)])
  headless = leader.replace("<", "-").replace(">", "-").replace("^", "|").replace("v", "|")
  for row in 0..12 {
    for column in 0..24 {
      pointed = typed_on(chart, leader, row, column) else continue
      plain = typed_on(chart, headless, row, column) else panic("it takes the same cells")
      expect (row, column, outcome(pointed)) == (row, column, outcome(plain))
    }
  }
}

test "the line of an idea that's outside the chart is no label's arrow either" {
  expect over("{" ".repeat(15)}* <-- Tags")
    == "{rightward}; \"Tags\" is outside the chart, and is left out"
}

test "a leader line that crosses the whole chart doesn't direct an axis, though a divider does" {
  (text, benefit) = each(("Tags", "1"), ("Value", "2"))
  expect ranks("""
                 {text}
    +-------------|----------+
    |  * Search   |          |
    |             |  * API   |
    +-------------v----------+
     easy                hard
    """)
    .contains("Search 1/{benefit}")
}

test "an arrow may be apart from its label, or have a unit after it" {
  expect reading("""
    # Ann
    better
    |  * Search
    |
    |            * Plugins
    +--------------------------------------------------
     more effort  ------------------------->
    # Bob
    better
    |  * Search
    |
    |            * Plugins
    +--------------------------------------------------
     harder --> (weeks)
    # Cy
    better
    |                          * Search
    |
    |  * Plugins
    +--------------------------------------------------
     <---------------------          Effort
    # Di
    better
    |                          * Search
    |
    |  * Plugins
    +--------------------------------------------------
     hard  ---------------------------------->  easy
    """)
    == """
      Ann: Plugins 2/2; Search 1/1
      Bob: Plugins 2/2; Search 1/1
      Cy: Plugins 2/2; Search 1/1
      Di: Plugins 2/2; Search 1/1
      """
}

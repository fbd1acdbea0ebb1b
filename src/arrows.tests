// Reads whole charts that have arrows, which may be a label's or an idea's.
import ./readings { leftward, ranks, ranks_of_l, reading, rightward }
import ./typist { Canvas }

test "a leader line may be right under a label" {
  expect reading("""
    # Ann
    High impact
    5 |  * <-- Search
    3 |
    1 |            * Plugins
      +---------------------
       1     2     3     4
    # Bob
                  Value
                    ^
       * Search     |
                    |
    ----------------+----------------->
                    |           Effort
                    |          * <-- Plugins
    # Cy
    high benefit
    | Search --> *
    |
    |                  * Plugins
    +------------------------------
     easy                     hard
    """)
    == """
      Ann: Plugins 2/2; Search 1/1
      Bob: Plugins 2/2; Search 1/1
      Cy: Plugins 2/2; Search 1/1
      """
}

// Each has room for an idea on every side of a label, and an axis that an arrow could turn.
const bare_charts = [
  """
    High impact
    5 |
      |                  * API
      |
      |
      |
    1 |
      +-------------------------
       1        2        3
    """,
  """
    high benefit
    |
    |                    * API
    |
    |
    |
    |
    +---------------------------
     easy                   hard
    """,
  """
                 ^
                 | Value
                 |
                 |
                 |
                 |
    -------------+------------->
                 |       Effort
                 |
                 |
                 |
     * API       |
    """,
]

const leaders = [
  "* <-- Tags",
  "Tags --> *",
  "*---> Tags",
  "<-- Tags",
  "Tags -->",
  "Tags\n|\nv\n*",
  "*\n^\n|\nTags",
  "^\n|\n+-- Tags",
  "+-- Tags\n|\nv",
]

// The chart with the lines of `extra` typed from this cell, or none if they'd cover or touch
// anything on their own rows.
fn typed_on(chart: Str, extra: Str, row: Int, column: Int) -> Text? {
  var canvas = Canvas {}
  for index, line in chart.lines() { canvas.write(index, 0, line) }
  for index, line in extra.lines() {
    typed = try canvas.rows.get(row + index)
    for at in column - 1..=column + line.size {
      if typed.get(at) is some(byte) and byte != ' ' { return none }
    }

    canvas.write(row + index, column, line)
  }

  canvas.text()
}

// The ranks, or why there are none. A line with no arrowhead and no marker gets one more warning.
fn outcome(chart: Str) -> Text {
  found = ranks(chart) catch refusal { return refusal.message }
  found.split_text("; ").filter(part => not part.contains("has no marker")).join("; ")
}

test "a leader line gives the same rankings with or without an arrowhead, wherever it's typed" {
  (chart, leader) = (bare_charts[each(0..bare_charts.size)], leaders[each(0..leaders.size)])
  headless = leader.replace("<", "-").replace(">", "-").replace("^", "|").replace("v", "|")
  for row in 0..12 {
    for column in 0..24 {
      pointed = typed_on(chart, leader, row, column) else continue
      plain = typed_on(chart, headless, row, column) else panic("it takes the same cells")
      expect (row, column, outcome(pointed)) == (row, column, outcome(plain))
    }
  }
}

test "the line of an idea that's outside the chart is no label's arrow either" {
  expect ranks_of_l("{" ".repeat(15)}* <-- Tags")
    == "{rightward}; \"Tags\" is outside the chart, and is left out"
}

test "a leader line that crosses the whole chart doesn't direct an axis, though a divider does" {
  (text, benefit) = each(("Tags", "1"), ("Value", "2"))
  expect ranks("""
                 {text}
    +-------------|----------+
    |  * Search   |          |
    |             |  * API   |
    +-------------v----------+
     easy                hard
    """)
    .contains("Search 1/{benefit}")
}

test "an arrow may be apart from its label, or have a unit after it" {
  expect reading("""
    # Ann
    better
    |  * Search
    |
    |            * Plugins
    +--------------------------------------------------
     more effort  ------------------------->
    # Bob
    better
    |  * Search
    |
    |            * Plugins
    +--------------------------------------------------
     harder --> (weeks)
    # Cy
    better
    |                          * Search
    |
    |  * Plugins
    +--------------------------------------------------
     <---------------------          Effort
    # Di
    better
    |                          * Search
    |
    |  * Plugins
    +--------------------------------------------------
     hard  ---------------------------------->  easy
    """)
    == """
      Ann: Plugins 2/2; Search 1/1
      Bob: Plugins 2/2; Search 1/1
      Cy: Plugins 2/2; Search 1/1
      Di: Plugins 2/2; Search 1/1
      """
}

type Gap = Int where 1 <= it <= 60

// The ranks on an L that has room for a long arrow, both in its side margin and under it. Search is
// at its top left.
fn ranks_of_wide_l(beside: Str, under: Str) -> Text {
  margin = " ".repeat(80)
  ranks("""
    {beside.pad_start(79)} |
    {margin}|  * Search
    {margin}|
    {margin}|                  * Rewrite
    {margin}+{"-".repeat(100)}
    {margin}  {under}
    """)
}

// Labels, and whether each is for the end that has the most effort.
const effort_labels = [
  ("more effort", true),
  ("harder", true),
  ("Effort", true),
  ("easier", false),
  ("Ease", false),
]

test "an arrow under the chart points to its label's end, however wide the gap" (
  gap: Gap,
  indent: Gap,
  unit_gap: Gap,
  is_label_first: Bool,
) {
  (label, is_most) = effort_labels[each(0..effort_labels.size)]
  (arrow, is_east) = each(("-->", true), ("<------", false), ("\u{2192}", true), ("->", true))
  (space, unit_space) = (" ".repeat(gap), " ".repeat(unit_gap))
  rows: List<List<Text>> = [
    [label, space, arrow],
    [label, space, arrow, unit_space, "(weeks)"],
    [label, unit_space, "(weeks)", space, arrow],
    ["(weeks)", unit_space, label, space, arrow],
  ]

  for parts in rows {
    row = (if is_label_first { parts } else { parts.reversed() }).join("")
    expect ranks_of_wide_l("better", " ".repeat(indent) + row)
      == if is_east == is_most { rightward } else { leftward }
  }
}

test "so does one in the side margin" (gap: Gap) {
  (label, found) = each(("Value", rightward), ("worse", "Rewrite 2/1; Search 1/2"))
  row = each("{label}{" ".repeat(gap)}^  ", "^{" ".repeat(gap)}{label}")
  expect ranks_of_wide_l(row, "easy") == found
}

test "an arrow that's between two labels, or is an axis's own, is no label's" (gap: Gap) {
  space = " ".repeat(gap)
  expect ranks_of_wide_l("better", "hard{space}---->{space}easy") == leftward
  expect ranks_of_wide_l("better", "Effort  1{space}<----{space}5") == rightward
  expect ranks_of_l("", title: "", tip: ">{space}easy") == leftward
}

test "a label's arrow may be past a note, but not right beside one" {
  left_out = "is outside the chart, and is left out"
  expect ranks_of_wide_l("better", "harder --> (sprints)")
    == "{rightward}; \"(sprints)\" {left_out}"
  expect ranks_of_wide_l("better", "harder   my guess   -->")
    == "{rightward}; \"my guess\" {left_out}"
  expect ranks_of_wide_l("better", each("easy   ----> tough", "easy   tough -->"))
    == "{rightward}; \"tough\" {left_out}"
}

test "a leader line is no label's arrow, though it's on the label's row" {
  expect ranks("""
    Value     Tags  -->  *
    ^
    |  * Search
    |              * Rewrite
    +---------------------------> Effort
    """)
    == "{rightward}; \"Tags\" is outside the chart, and is left out"
}

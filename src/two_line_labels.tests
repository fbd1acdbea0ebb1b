// Reads whole charts on which an axis label runs onto a second line.
import ./readings { leftward, ranks, ranks_of_l, reading, rightward }
import ./typist { Area, Canvas }
import ./votes { Scale }

test "less or least may be right over the word that it turns around" {
  expect reading("""
    # Ann
           |  * Search
           |
           |
      less |            * Plugins
    useful |
           +----------------------
            easy              hard
    # Bob
      more |  * Search
    useful |
           |
      less |            * Plugins
    useful |
           +----------------------
            easy              hard
    # Cy
                    most
                  valuable
                     |
       * Search      |
                     |
    easy ------------+------------ hard
                     |
                     |   * Plugins
                     |
                   least
                  valuable
    # Di
    better
    |  * Search
    |
    |            * Plugins
    +--------------------------------------------------
                                                   less
                                                   easy
    """)
    == """
      Ann: Plugins 2/2; Search 1/1
      Bob: Plugins 2/2; Search 1/1
      Cy: Plugins 2/2; Search 1/1
      Di: Plugins 2/2; Search 1/1
      """
}

// Where a label's two lines start, on an L or a cross that's in rows 3 to 15 and columns 30 to 90.
// `is_first` says that it's for the top or the left.
table Stand        | is_cross: Bool | row: Int | column: Int | is_upright: Bool | is_first: Bool {
  over_top         | false          | 1        | 28          | true             | true
  margin_top       | false          | 3        | 14          | true             | true
  margin_under_top | false          | 6        | 14          | true             | true
  margin_over_foot | false          | 11       | 14          | true             | false
  margin_foot      | false          | 13       | 14          | true             | false
  under_left       | false          | 16       | 38          | false            | true
  under_right      | false          | 16       | 78          | false            | false
  after_blank_line | false          | 17       | 78          | false            | false
  over_cross       | true           | 1        | 57          | true             | true
  under_cross      | true           | 16       | 57          | true             | false
  beside_upright   | true           | 13       | 62          | true             | false
  over_left_arm    | true           | 7        | 32          | false            | true
  under_right_arm  | true           | 10       | 78          | false            | false
}

// The axes and two ideas. The axis that isn't the label's has words at its ends.
fn Stand.chart(self, scale: Scale) -> Canvas {
  var canvas = Canvas {}
  (row, column) = if @is_cross { (9, 60) } else { (15, 30) }
  canvas.draw_lines(Area { top: 3, bottom: 15, left: 30, right: 90 }, [row], [column])
  canvas.write(4, 45, "* Search")
  canvas.write(14, 78, "* Rewrite")
  other = if scale is :effort { "high benefit" } else { "high effort" }
  if @is_upright { canvas.write(row, 92, other) } else { canvas.write(2, column - 2, other) }
  canvas
}

type Shift = Int where 0 <= it <= 2

test "a label that wraps after less reads as its plain word would, wherever it's typed" (
  stand: Stand,
  scale: Scale,
  is_high: Bool,
  shifts: [Shift; 2],
) {
  modifier = each("less", "Least", "much less", "less-")

  // Inside the chart, a hyphen at the end of a line continues a name.
  if modifier == "less-" and stand is :beside_upright | :over_left_arm | :under_right_arm { return }
  (plain, turned) = match (scale, is_high) {
    (:effort, true) => ("hard", "easy")
    (:effort, false) => ("easy", "difficult")
    (:benefit, true) => ("best", "useless")
    (:benefit, false) => ("worst", "useful")
  }

  var wrapped = stand.chart(scale), whole = stand.chart(scale)
  wrapped.write(stand.row, stand.column + shifts[0], modifier)
  wrapped.write(stand.row + 1, stand.column + shifts[1], turned)
  end = match (stand.is_upright, stand.is_first) {
    (true, true) => "top"
    (true, false) => "bottom"
    (false, true) => "left"
    (false, false) => "right"
  }

  whole.write(0, 0, "{plain} at the {end}")
  expect ranks(wrapped.text()) == ranks(whole.text())
}

test "an arrow from either line is the whole label's" {
  expect ranks_of_l(each("less  -->\n easy", "less\n easy  -->", "<-- less\n     costly"))
    == rightward
}

test "a key may wrap too" {
  expect ranks_of_l("1      3      5\n 1 = least\n     easy") == leftward
}

test "lines that an axis parts, or that share no column, are two labels" {
  expect ranks("""
    more |  * Search
         |
    less |            * Rewrite
    easy +---------------------- hard
    """)
    == rightward
  expect ranks_of_l(each("less\n     easy", "less,\n easy", "less\n (easy)", "less\n effort"))
    == rightward
}

test "a line that's part of an idea is no part of a label" {
  cross = """
    # Ann
                  better
       * Search     |
       * Pay        |
         less       |
         easy       |
    ----------------+----------------
                    |
                    |   * Rewrite
    """
  bob = "\n# Bob\nbetter\n| * Pay less\n|\n+------- hard"
  expect reading(cross + bob).starts_with("Ann: Pay less 1/2; Rewrite 3/3; Search 1/1\n")
  expect reading(cross.replace("* Pay", "     ").replace("  less", "* less"))
    == "Ann: less 1/2; Rewrite 3/3; Search 1/1"
}

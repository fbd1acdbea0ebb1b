// Reads whole charts that have a title where the two axes meet, or one with a note after it.
import ./readings { in_words, leftward, ranks, ranks_of_l, reading, rightward }
import ./ruler { Drawing, Marking }
import ./typist { Area, Canvas }
import ./votes { Scale }

test "a title over a box's corner is the vertical axis's, with a warning" {
  expect reading("""
    # Ann
         Value
    high +------------------------------+
         |  * Search                    |
         |                              |
         |                   * SSO      |
         |                              |
         |        * Plugins             |
    low  +------------------------------+
         low                        high
    """)
    == """
      Ann: Plugins 2/3; Search 1/1; SSO 3/2
      team:2:6: "Value" is taken as the vertical axis's title, though it's beside both axes
      """
}

// Where a label is typed on a box or a cross whose lines are in rows 3, 9 and 15 and in columns 30,
// 60 and 90. A label that's `is_before` ends at its column, and the others start there.
table Stand       | is_box: Bool | row: Int | column: Int | is_before: Bool {
  over_left       | true         | 2        | 30          | false
  before_left     | true         | 2        | 29          | true
  over_right      | true         | 2        | 90          | true
  after_crossing  | false        | 8        | 62          | false
  before_crossing | false        | 8        | 58          | true
}

// `rival` is the title of the axis that the one under test isn't for, and is clear of any corner.
data Plan { stand: Stand, scale: Scale, is_upright: Bool, has_rival: Bool }

fn Plan.other(self) -> Str {
  if @scale is :effort { "benefit" } else { "effort" }
}

// Each axis's labels run from its left or its bottom.
fn Plan.chart(self, across: [Str], upright: [Str]) -> Canvas {
  var canvas = Canvas {}
  (rows, columns): (List<Int>, List<Int>) = if @stand.is_box {
    ([3, 15], [30, 90])
  } else {
    ([9], [60])
  }

  canvas.draw_lines(Area { top: 3, bottom: 15, left: 30, right: 90 }, rows, columns)
  (row, column) = (rows[rows.size - 1], columns[0])
  for index, label in across { canvas.write(row + 1, 37 + 40 * index, label) }
  for index, label in upright { canvas.write(13 - 9 * index, column - 1 - label.size, label) }
  canvas.write(5, 40, "* Search")
  canvas.write(12, 70, "* Rewrite")
  if @has_rival { @write_clear(edit canvas, @other(), not @is_upright) }
  canvas
}

fn Plan.write_clear(self, edit canvas: Canvas, title: Str, is_upright: Bool) {
  match (@stand.is_box, is_upright) {
    (true, true) => canvas.write(9, 0, title)
    (true, false) => canvas.write(18, 50, title)
    (false, true) => canvas.write(1, 58, title)
    (false, false) => canvas.write(9, 92, title)
  }
}

fn Stand.write(self, edit canvas: Canvas, label: Str, up: Int = 0) {
  canvas.write(@row - up, if @is_before { @column + 1 - label.size } else { @column }, label)
}

// The ranks that the chart has with its title clear of the other axis. There's no warning.
fn Plan.plainly_titled(self, across: [Str], upright: [Str], title: Str) -> Text {
  var canvas = @chart(across, upright)
  @write_clear(edit canvas, title, @is_upright)
  found = ranks(canvas.text())
  expect found.count(";") == 1
  found
}

fn guess(label: Str, is_upright: Bool, kind: Str = "title") -> Text {
  axis = if is_upright { "vertical" } else { "horizontal" }
  "; \"{label}\" is taken as the {axis} axis's {kind}, though it's beside both axes"
}

test "where the axes meet, the other labels say which a title is for, or I'm told of the guess" (
  wanted: Plan,
  is_reversed: [Bool; 2],
) {
  plan = if wanted.has_rival { wanted } else { Plan { ..wanted, is_upright: wanted.stand.is_box } }
  ends = is_reversed.map(turns => if turns { ["high", "low"] } else { ["low", "high"] })
  var canvas = plan.chart(ends[0], ends[1])
  plan.stand.write(edit canvas, plan.scale.name)
  warning = if plan.has_rival { "" } else { guess(plan.scale.name, plan.is_upright) }
  expect ranks(canvas.text()) == plan.plainly_titled(ends[0], ends[1], plan.scale.name) + warning
}

test "a title with a key stays with the only numbers that it could explain" (plan: Plan) {
  (numbers, words) = (["5", "1"], ["low", "high"])
  (across, upright) = if plan.is_upright { (words, numbers) } else { (numbers, words) }
  title = "{plan.scale.name} (1 = high)"
  var canvas = plan.chart(across, upright)
  plan.stand.write(edit canvas, title)
  warning = if plan.has_rival { "" } else { guess(title, plan.is_upright) }
  expect ranks(canvas.text()) == plan.plainly_titled(across, upright, title) + warning
}

// A box with a title over it, a label on each side of it, and a line of text under it.
fn boxed(over: Str, top_left: Str, bottom_right: Str, under: Str) -> Text {
  ranks("""
               {over}
    {top_left.pad_start(10)} +------------------------------+
               |  * Search                    |
               |                              |
               |                  * Rewrite   |
               +------------------------------+ {bottom_right}
               low                         high
               {under}
    """)
}

test "a label in another corner decides too, unless it ends the box's edge" {
  expect boxed("Value", "high", "", "Effort") == rightward
  expect boxed("Effort", "high value", "", "") == rightward
  expect boxed("Value", "high", "Effort", "") == rightward + guess("Value", true)
}

// A key may be by itself, on the line under its title, or two spaces after it.
type Company = alone | under_title | after_title

test "a key that's apart from its title means the same where the axes meet" (
  plan: Plan,
  company: Company,
  is_plain: Bool,
) {
  (numbers, words) = (["5", "1"], ["low", "high"])
  (across, upright) = if plan.is_upright { (words, numbers) } else { (numbers, words) }
  key = if is_plain { "(1 = high)" } else { "(1 = high {plan.scale.name})" }
  var canvas = plan.chart(across, upright)
  match company {
    :alone => {
      plan.stand.write(edit canvas, key)
      if is_plain {
        plan.write_clear(edit canvas, plan.scale.name, plan.is_upright)
      }
    }
    :under_title => {
      plan.stand.write(edit canvas, plan.scale.name, up: 1)
      plan.stand.write(edit canvas, key)
    }
    :after_title => plan.stand.write(edit canvas, "{plan.scale.name}  {key}")
  }

  // In a cross, a title that's right beside the vertical axis is that axis's.
  if not plan.stand.is_box and company is :under_title and not plan.is_upright { return }

  // Nor is a title beside the vertical axis if its key stands between the two.
  if company is :after_title and plan.stand.is_before and plan.is_upright { return }

  found =
    ranks(canvas.text()).split_text("; ").filter(part => not part.contains("beside both axes"))
  expect found.join("; ") == plan.plainly_titled(across, upright, "{plan.scale.name} {key}")
}

test "I'm warned if a key where the axes meet could explain the numbers of either" (wanted: Plan) {
  plan = Plan { ..wanted, is_upright: wanted.stand.is_box, has_rival: true }
  (numbers, key) = (["5", "1"], "(1 = high)")
  var canvas = plan.chart(numbers, numbers)
  plan.stand.write(edit canvas, key)
  expect ranks(canvas.text())
    == plan.plainly_titled(numbers, numbers, "{plan.scale.name} {key}")
      + guess(key, plan.is_upright, "key")
}

test "labels over a box's corner and under it may be for the vertical axis's ends" {
  (top, bottom) = each(("1 = easy", "5 = hard"), ("9 = low", ""))
  (across, warning) = each(
    ("        1                   5", ""),
    ("", "; the horizontal axis has no direction, so it's taken to grow to the right"),
  )

  // With no numbers at all, a plain degree over a corner is for the left end.
  if bottom.is_empty() and across.is_empty() { return }
  expect ranks("""
    Effort
    {top}
    +----------------------------------------+
    |  * Search                              |
    |                                        |
    |                  * Rewrite             |
    +----------------------------------------+
              {across}
    {bottom}
    Value
    """)
    == "Rewrite 2/1; Search 1/2{warning}"
}

test "a title's limit or unit isn't a label for an end" {
  expect reading("""
    # Ann
    high benefit
    |  * Search
    |
    |            * Plugins
    +--------------------------------------------------
     1           2           3           4           5
     Effort (max 5)
    # Bob
    high benefit
    |  * Search
    |
    |            * Plugins
    +--------------------------------------------------
     1           2           3           4           5
                                    Effort (no of days)
    # Cy
    high benefit
    |  * Search
    |
    |            * Plugins
    +--------------------------------------------------
     1           2           3           4           5
                                           Effort (min)
    # Di
    high benefit
    |                          * Search
    |
    |  * Plugins
    +--------------------------------------------------
     Effort (high)
    """)
    == """
      Ann: Plugins 2/2; Search 1/1
      Bob: Plugins 2/2; Search 1/1
      Cy: Plugins 2/2; Search 1/1
      Di: Plugins 2/2; Search 1/1
      """
}

test "where the axes meet, higher and lower go to the same axis as a number would" (
  plan: Plan,
  is_numbered: [Bool; 2],
  is_titled: Bool,
) {
  if not is_numbered[Int(plan.is_upright)] { return }
  ends = is_numbered.map(has_numbers => if has_numbers { ["5", "1"] } else { ["low", "high"] })

  // The two are equally long, so that they stand in the same columns.
  found = ["000001", "higher"].map(subject => {
    key = "({subject} = {if subject == "higher" { "less" } else { "more" }})"
    var canvas = plan.chart(ends[0], ends[1])
    plan.stand.write(edit canvas, if is_titled { "{plan.scale.name} {key}" } else { key })
    ranks(canvas.text()).replace(key, "KEY")
  })

  expect found[0] == found[1]
}

test "a limit or a count after a title changes nothing, wherever it's typed" (drawing: Drawing) {
  note = each("(max 9)", "(min 1)", "[max 9]", "max 9", "(no of days)", "(max 9 days)")
  ticks: List<Text> = each([], ["1", "4", "9"], ["1", "9", "4"], ["low", "high"])
  expect ranks(drawing.typed(Marking { ticks, note })) == ranks(drawing.typed(Marking { ticks }))
}

test "min or max after a title gives way to numbers in order, and is otherwise a degree" (
  drawing: Drawing,
) {
  (note, degree) = each(("(min)", "(low)"), ("(max)", "(big)"), ("[Min]", "[Low]"))
  expect ranks(drawing.typed(Marking { ticks: ["1", "4", "9"], note })) == in_words(drawing)

  unordered: List<List<Text>> = [[], ["1", "9", "4"]]
  for ticks in unordered {
    expect ranks(drawing.typed(Marking { ticks, note }))
      == ranks(drawing.typed(Marking { ticks, note: degree }))
  }
}

test "where the axes meet, a title's min or max gives way to its own axis's numbers" (plan: Plan) {
  found = ["(max)", "(1-5)"].map(note => {
    var canvas = plan.chart(["5", "1"], ["5", "1"])
    plan.stand.write(edit canvas, "{plan.scale.name} {note}")
    ranks(canvas.text()).replace(note, "NOTE")
  })

  expect found[0] == found[1]
}

test "min and max still label the ends in other wordings" {
  under = each("Max effort", "max", "max 5", "Effort (max 5, min 1)", "Effort (max on the left)")
  expect ranks_of_l(under) == leftward
  expect ranks_of_l("1       3       5", title: "Effort (min)\n Max effort") == leftward
}

test "a title with a limit may have a key too" {
  title =
    each("Effort (max 5, lower = harder)", "Effort (max 5, 5 = easy)", "Effort (min) 1 = hard")
  expect ranks_of_l("1       3       5", title) == leftward
}

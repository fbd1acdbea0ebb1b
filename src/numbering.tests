// Reads whole charts whose axes are numbered.
import ./board
import ./readings { in_words, leftward, ranks, ranks_of_l, rightward }
import ./ruler { Drawing, Marking, Phrasing }

const unordered = "the numbers on the horizontal axis can't be put in order"

test "numbers that rise and fall give no direction, with a warning" {
  expect ranks_of_l("5              9              3") == "{rightward}; {unordered}"
  expect ranks_of_l("5    9    3", tip: "")
    == "{rightward}; {unordered}; "
      + "the horizontal axis has no direction, so it's taken to grow to the right"
  expect ranks_of_l("5    9    3                  easy") == leftward
}

test "a number may be repeated" {
  expect ranks_of_l("5    5    3") == leftward
  expect ranks_of_l("5    5") == rightward
}

test "a range marks one place, so ranges may run backward" {
  expect ranks_of_l("1-2    3-5    8-13", tip: "") == rightward
  expect ranks_of_l(each("8-13    3-5    1-2", "13    3-5    1", "1-2 weeks    2-3 days", "5-1"))
    == leftward
  expect ranks_of_l(each("3-5    8-13    1-2", "5 9    3")) == "{rightward}; {unordered}"
}

test "a range beside a vertical axis says nothing of up and down" {
  expect ranks("""
    Benefit ^
    {each("  (1-5)", " 1 to 5", "   5-1 ")} |  * Search
            |
            |           * Rewrite
            +------------------>
           easy          hard
    """)
    == rightward
}

test "among a vertical axis's numbers, only a range counts as its last one" {
  expect ranks("""
    Value ^
    2 000 |  * Search
          |
      500 |           * Rewrite
          +------------------ hard
    """)
    == "{rightward}; the numbers on the vertical axis can't be put in order"
}

test "a range may be typed with a dash or a word" {
  expect ranks_of_l(each("8 to 13    3 to 5", "8\u{2013}13    3\u{2013}5", "8 - 13    3 - 5"))
    == leftward
  expect ranks_of_l("1 week to 2 weeks    1 day to 3 days") == leftward
}

test "a fraction is one number" {
  expect ranks_of_l(each("1 day    1/2 day", "3/4    1/2", "1 1/2 days    1 day", "2    1 1/2"))
    == leftward
  expect ranks_of_l(each("1/2 day    1 day", "1/5    3/5    5/5", "0    1/2    1    1 1/2"))
    == rightward
}

test "a number where the axes meet is for the axis that it lines up with" {
  expect ranks("""
                 value
                  10 |
       * Search      |
                   7 |
    10 --------------+-------------- 1
                   3 |
                     |   * Rewrite
                   1 |
    """)
    == leftward
  expect ranks("""
    better |  * Search
           |
           |            * Rewrite
        10 +-----------------------> 1
    """)
    == leftward
}

test "a comma may mark thousands" {
  expect ranks("""
    Value
    2,000 |  * Search
          |
      500 |                     * Rewrite
          +------------------------------------
           500          1,000           2,000
                        Cost
    """)
    == rightward
  expect ranks_of_l("1,000,000     2,500.5     900") == leftward
}

test "a number may be negative" {
  expect ranks_of_l(
    each("-10    0", "-3    -1", "-10   +5", "-2 -1 0 1 2", "\u{2212}3    \u{2212}1")
  ) == rightward
  expect ranks_of_l(each("5    -5", "0    -10", "2  1  0  -1  -2", "-1   -1   -2", "5 to -5"))
    == leftward
  expect ranks_of_l("\u{2013}10    0") == rightward
  expect ranks_of_l("10%-20%    30%-40%") == rightward
  expect ranks_of_l("-2    0    2", title: "Effort (-2 = hard)") == leftward
  expect ranks_of_l("-2    0    2", title: "Effort (hard = 2)") == rightward
}

test "any other comma parts two numbers" {
  expect ranks_of_l(each("3,2,1", "30,20", "3000,2000", "300, 200")) == leftward
}

test "lengths of time are compared by their length" {
  expect ranks("""
    high benefit
    |                    * Search
    |
    |  * Rewrite
    +-----------------------------
     hard                    easy
    """)
    == rightward
  expect ranks_of_l("3 days                      2 weeks") == rightward
  expect ranks_of_l("1 month       2 weeks        36 hours") == leftward
  expect ranks_of_l(
    each("25 hours  1 day  23 hours", "8 days  1 week  6 days", "31 days  1 month  29 days")
  ) == leftward
  expect ranks_of_l("1 week  7 days  168 hours  0.1 days  2.4 hours  0.1 days  0") == leftward
  expect ranks_of_l("2 weeks    3 business days") == leftward
  expect ranks("""
    Effort
    2 months |  * Rewrite
             |
     3 weeks |               * Export
             |
      4 days |                           * Search
             +------------------------------------
              low           benefit          high
    """)
    == "Export 2/2; Rewrite 3/3; Search 1/1"
}

test "on an axis that names one unit, every number is in it" {
  expect ranks_of_l(
    each("8    4    2 weeks", "8 4 2 weeks", "8 weeks   4   2", "8   4   2   weeks")
  ) == leftward
  expect ranks_of_l("8    4    1 point") == leftward
  expect ranks_of_l("8    4    2", title: each("Effort (weeks)", "Effort (week)")) == leftward
  expect ranks_of_l("5    3    1", title: "Effort (1 = days, 5 = months)") == leftward
}

test "on an axis with no numbers, a unit by itself is one of it" {
  expect ranks_of_l(each("months    weeks    days", "month  week  day", "weeks to hours"))
    == leftward
  expect ranks_of_l(each("months    weeks    days -->", "<-- months      days -->")) == leftward
  expect ranks_of_l("hours    3 weeks    2 weeks    months") == leftward
}

test "a title's unit marks no place" {
  expect ranks_of_l("months", title: "Effort (weeks)") == rightward
  expect ranks_of_l("weeks   days", title: "Effort (months)") == leftward
  expect ranks_of_l(each("       <-- weeks", "1   2   3     <-- weeks")) == leftward
  expect ranks("""
          Effort ^  * Rewrite
    (days/weeks) |
                 |                * Search
                 +--------------------------- better
    """)
    == rightward
}

test "units that can't be compared give no direction, with a warning" {
  under = each(
    "8 points    2 days",
    "2 days    1 point",
    "months    points",
    "8 weeks    4    2 days",
    "weeks    days    months",
    "3 days    2 weeks    1 day",
  )

  expect ranks_of_l(under) == "{rightward}; {unordered}"
  expect ranks_of_l("3 days    2", title: "Effort (weeks)") == "{rightward}; {unordered}"
}

test "a name that only has a unit in it is still an idea" {
  name = each("Points", "Day", "Day 1", "Work week", "Big day", "Business hours")
  expect ranks("""
                      better
                        |
           {name}
    easy ---------------+--------------- hard
                        |
                        |
    """)
    == "{name} 1/1"
}

test "a title's key says what the numbers mean" {
  expect ranks("""
    Impact (1 = low)
    5 |  * Search
      |
    3 |                * Export
      |
    1 |                              * Rewrite
      +----------------------------------------------
       1          2          3          4          5
       Effort (5 = hard)
    """)
    == "Export 2/2; Rewrite 3/3; Search 1/1"
  expect ranks("""
    Impact (1 = high)
    5 |  * Rewrite
      |
    3 |                * Export
      |
    1 |                              * Search
      +----------------------------------------------
       5          4          3          2          1
               Effort (1 = easy, 5 = hard)
    """)
    == "Export 2/2; Rewrite 3/3; Search 1/1"
}

const one_to_five = "1       2       3       4       5"

test "a key may be worded in several ways" {
  title = each(
    "Effort (1=hard)",
    "Effort: 1 = very hard",
    "Effort (1 is hard)",
    "Effort (1: hard, 5: easy)",
    "Effort (hard = 1, easy = 5)",
    "Effort 1-5 (5 = least difficult)",
    "Effort (5 = quick/easy, 3 = medium)",
    "Effort (4 = hard, 5 = easy)",
    "Ease (5 = high)",
    "Ease (5 = easy)",
    "Ease (1 = high effort)",
    "Effort (5 = high ease)",
  )

  expect ranks_of_l(one_to_five, title) == leftward
}

test "a key that gives both ends needs no title before it, and no equals sign" {
  title = each(
    "Effort: 1 (easy) to 5 (hard)",
    "Effort (1 - easy, 5 - hard)",
    "Effort  (1 = easy, 5 = hard)",
    "Effort  (1 = low, 5 = high)",
    "easy (1) to hard (5)",
  )

  expect ranks_of_l(one_to_five, title) == rightward
  expect ranks_of_l("5       4       3       2       1", title) == leftward
}

test "with no numbers to explain, such a label reads from the left" {
  expect ranks_of_l("", title: each("5 = hard, 1 = easy", "Effort: 5 (hard) to 1 (easy)"))
    == leftward
  expect ranks_of_l("5 high 4 3 2 1 low") == leftward
}

test "a key's number may have a unit or a comma" {
  expect ranks_of_l("3 days          2 weeks", title: "Effort (100 hours = hard)") == leftward
  expect ranks_of_l(
    "2     4     8 weeks",
    title: each("Effort (3 = hard)", "Effort (9 days = hard)"),
  ) == leftward
  expect ranks_of_l("500          2,000", title: "Cost (1,900 = low)") == leftward
}

test "a key that picks no end only names the axis" {
  expect ranks_of_l(each("", "5", "5   5"), title: "Effort (5 = easy)") == rightward
  expect ranks_of_l("5       3       1", title: each("Effort (3 = easy)", "Effort (3 = hard)"))
    == leftward
  expect ranks_of_l("0.5          0.1", title: each("Effort (0.3 = easy)", "Effort (0.3 = hard)"))
    == leftward
  expect ranks_of_l("2 weeks      3 days", title: "Effort (5 = hard)") == leftward
  expect ranks_of_l("5    9    3", title: "Effort (3 = hard)") == "{rightward}; {unordered}"
}

test "a key that contradicts the other words, or itself, is refused" {
  expect ranks_of_l(
    "1       3       5           easy",
    title: "Effort (5 = hard)",
  ) fails board.Refusal { .. }

  expect ranks_of_l(
    one_to_five,
    title: each("Effort (1 = easy, 5 = easy)", "Effort (1 = easy, 1 = hard)"),
  ) fails board.Refusal { .. }
}

test "a label for an end is no key" {
  under = each("5 (hard)", "High effort (5)", "Effort (high)", "Effort 5 (high)")
  expect ranks_of_l(under, title: "1  3  5") == leftward
  expect ranks_of_l(
    one_to_five,
    title: each("Effort (high on the left)", "Effort 1-5 (high to low)"),
  ) == leftward
}

test "two titles may both be in corners" {
  expect ranks("""
      Impact (1 = low)
    5 +------------------------------+
      |  * Search                    |
      |                  * Rewrite   |
    1 +------------------------------+
      5                              1
      Effort (5 = hard)
    """)
    == leftward
}

type Count = Int where 0 <= it <= 60
type Zeros = Int where 0 <= it <= 6
type Ticks<T> { first: T, second: T, more: [T?; 3] }

fn Ticks.list<T: Copy>(self) -> List<T> { [@first, @second] + @more.filter_map(tick => tick) }

// Ticks that give no direction add one warning, and otherwise count for nothing.
fn expect_unordered(drawing: Drawing, marking: Marking) {
  found = ranks(drawing.typed(marking)).split_text("; ").list()
  expect found.count(part => part.contains("numbers")) == 1
  expect found.filter(part => not part.contains("numbers")).join("; ")
    == ranks(drawing.typed(Marking { ticks: [] }))
}

// `sizes` are what the ticks stand for, all in one unit.
fn expect_read_by_size(drawing: Drawing, ticks: [Text], sizes: [Int]) {
  marking = Marking { ticks }
  match (sizes.is_sorted(), sizes.reversed().is_sorted()) {
    (true, true) =>
      expect ranks(drawing.typed(marking)) == ranks(drawing.typed(Marking { ticks: [] }))
    (false, false) => expect_unordered(drawing, marking)
    (is_rising, _) => expect ranks(drawing.typed(marking)) == in_words(drawing, is_rising)
  }
}

test "numbers in order read as words do, and others get a warning" (
  drawing: Drawing,
  counts: Ticks<Count>,
) {
  sizes = counts.list().map(count => Int(count))
  for order in [sizes, sizes.sorted()] {
    expect_read_by_size(drawing, order.map(size => "{size}"), order)
  }
}

test "moving an axis's zero never changes how its numbers are read" (
  drawing: Drawing,
  counts: Ticks<Count>,
  zero: Count,
) {
  sizes = counts.list().map(count => count - zero)
  for order in [sizes, sizes.sorted()] {
    expect_read_by_size(drawing, order.map(size => "{size}"), order)
  }
}

test "numbers of any length are read by their value, with or without commas" (
  drawing: Drawing,
  ticks: Ticks<(Count, Zeros, Bool)>,
) {
  written = ticks.list().map(((count, zeros, has_commas)) => {
    size = count * 37 * 10.pow(zeros)
    (size, if has_commas { size.with_commas() } else { "{size}" })
  })

  for order in [written, written.sorted()] {
    expect_read_by_size(drawing, order.map(tick => tick.1), order.map(tick => tick.0))
  }
}

// The ways to type a tick that has more than one number in it.
type Form = whole | hyphen | worded | quarters | mixed

fn in_form(form: Form, quarters: Int) -> Text {
  (size, lower) = (F64(quarters) / 4.0, F64(quarters) / 8.0)
  match form {
    :whole => "{size}"
    :hyphen => "{lower}-{size}"
    :worded => "{lower} to {size}"
    :quarters => "{quarters}/4"
    :mixed => if quarters % 4 == 0 { "{size}" } else { "{quarters / 4} {quarters % 4}/4" }
  }
}

test "a tick marks one place, however many numbers it's typed with" (
  drawing: Drawing,
  ticks: Ticks<(Count, Form)>,
) {
  for order in [ticks.list(), ticks.list().sorted_by(tick => tick.0)] {
    expect_read_by_size(
      drawing,
      order.map(((quarters, form)) => in_form(form, quarters)),
      order.map(tick => Int(tick.0)),
    )
  }
}

table Period | hours: Int {
  hour       | 1
  day        | 24
  week       | 7 * 24
  month      | 30 * 24
}

fn plural(unit: Str, is_plural: Bool) -> Text {
  if is_plural { "{unit}s" } else { unit }
}

test "lengths of time read as words do" (drawing: Drawing, ticks: Ticks<(Count, Period, Bool)>) {
  written = ticks.list().map(((count, period, is_plural)) => {
    (count * period.hours, "{count} {plural(period.name, is_plural)}")
  })

  for order in [written, written.sorted()] {
    expect_read_by_size(drawing, order.map(tick => tick.1), order.map(tick => tick.0))
  }
}

test "units by themselves read as words do" (drawing: Drawing, ticks: Ticks<(Period, Bool)>) {
  written =
    ticks.list().map(((period, is_plural)) => (period.hours, plural(period.name, is_plural)))
  for order in [written, written.sorted()] {
    expect_read_by_size(drawing, order.map(tick => tick.1), order.map(tick => tick.0))
  }
}

type Suffix = nothing | points | time(Period)

test "numbers whose units differ or are missing are read by length, or get a warning" (
  drawing: Drawing,
  ticks: Ticks<(Count, Suffix)>,
) {
  written = ticks.list().sorted_by(tick => tick.0)
  texts = written.map(((count, suffix)) => match suffix {
    :nothing => "{count}"
    :points => "{count} points"
    :time(period) => "{count} {period.name}s"
  })

  units = Set.of(written.map(tick => tick.1).filter(suffix => suffix is not :nothing))
  if units.size <= 1 {
    expect_read_by_size(drawing, texts, written.map(tick => Int(tick.0)))
  } else if units.has(:points) or written.any(tick => tick.0 != 0 and tick.1 is :nothing) {
    expect_unordered(drawing, Marking { ticks: texts })
  } else {
    hours = written.map(((count, suffix)) => if suffix is :time(period) {
      count * period.hours
    } else {
      0
    })

    expect_read_by_size(drawing, texts, hours)
  }
}

test "a key reads as words do, wherever its title is typed" (
  drawing: Drawing,
  counts: Ticks<Count>,
  key: Count,
  is_high: Bool,
  phrasing: Phrasing,
  gives_both_ends: Bool,
) {
  sizes = counts.list().sorted()
  (smallest, largest) = (sizes[0], sizes[sizes.size - 1])
  ticks = sizes.map(size => "{size}")
  (word, opposite) =
    (phrasing.degree(drawing.scale, is_high), phrasing.degree(drawing.scale, not is_high))

  (to_smallest, to_largest) = ((key - smallest).abs(), (key - largest).abs())
  (note, expected) = if gives_both_ends and smallest < largest {
    ("({smallest} = {opposite}, {largest} = {word})", in_words(drawing, is_high))
  } else if to_smallest == to_largest {
    ("({key} = {word})", ranks(drawing.typed(Marking { ticks })))
  } else {
    ("({key} = {word})", in_words(drawing, is_high == (to_largest < to_smallest)))
  }

  for title_slot in 0..=4 {
    expect ranks(Drawing { ..drawing, title_slot }.typed(Marking { ticks, note })) == expected
  }
}

table Legend | joint: Str | between: Str | is_number_first: Bool {
  equated    | " = "      | ", "         | true
  spaced     | " "        | ", "         | true
  dashed     | " - "      | " to "       | true
  turned     | " = "      | ", "         | false
  bare       | " "        | " to "       | false
}

test "a label that numbers both ends reads as words do, whichever way the axis runs" (
  drawing: Drawing,
  legend: Legend,
  is_high: Bool,
  phrasing: Phrasing,
  is_apart: Bool,
) {
  entries = [("1", not is_high), ("9", is_high)].map(((number, has_most)) => {
    word = phrasing.degree(drawing.scale, has_most)
    if legend.is_number_first {
      "{number}{legend.joint}{word}"
    } else {
      "{word}{legend.joint}{number}"
    }
  })

  // Two spaces make it a label of its own, which then has to be beside its axis. Further along
  // a box's top, or further into a cross, it wouldn't be.
  is_beside_axis = not drawing.is_upright
    or drawing.shape is :corner
    or (drawing.shape is :box and drawing.title_slot > 0)
  note = "{if is_apart and is_beside_axis { " " } else { "" }}({entries.join(legend.between)})"
  expect ranks(drawing.typed(Marking { ticks: ["1", "4", "9"], note }))
    == in_words(drawing, is_high)
}

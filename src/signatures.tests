// Reads whole charts that are dated or signed.
import ./readings { leftward, ranks, ranks_of_l, reading, rightward }
import ./ruler { Drawing, Marking }

test "a date is no label" {
  expect reading("""
    # Ann
    Value
    ^
    |  * Search
    |
    |            * Plugins
    +------------------------> Effort

    2026-12-03
    # Bob
    Value
    ^
    |  * Search
    |
    |            * Plugins
    +------------------------> Effort
    2026-12-03
    """)
    == """
      Ann: Plugins 2/2; Search 1/1
      Bob: Plugins 2/2; Search 1/1
      team:9:1: "2026-12-03" is outside the chart, and is left out
      team:17:1: "2026-12-03" is outside the chart, and is left out
      """
}

test "a signature after a blank line is no label" {
  expect reading("""
    # Ann
    Value
    ^
    |  * Search
    |
    |            * Plugins
    +------------------------> Effort

    Best,
    Ann
    # Max
    Value
    ^
    |  * Search
    |
    |            * Plugins
    +------------------------> Effort

    Thanks,
    Max
    """)
    == """
      Ann: Plugins 2/2; Search 1/1
      Max: Plugins 2/2; Search 1/1
      team:9:1: "Best, Ann" is outside the chart, and is left out
      team:19:1: "Thanks, Max" is outside the chart, and is left out
      """
}

test "other labels after a blank line still count" {
  expect reading("""
    # Ann
    better
    |                          * Search
    |
    |  * Plugins
    +--------------------------------------------------

     hard                                         easy

    Max
    # Bob
    better
    |                          * Search
    |
    |  * Plugins
    +--------------------------------------------------

                     <-- harder
    """)
    == """
      Ann: Plugins 2/2; Search 1/1
      Bob: Plugins 2/2; Search 1/1
      team:10:1: "Max" is outside the chart, and is left out
      """
}

fn left_out(text: Str) -> Text { "; \"{text}\" is outside the chart, and is left out" }

type Indent = Int where 0 <= it <= 270
type Blanks = Int where 0 <= it <= 3
type Year = Int where 1000 <= it <= 9999
type Day = Int where 1 <= it <= 31

// Whatever gives an axis its direction, if anything does.
type Direction = unmarked | numbers | words

fn Direction.marking(self) -> Marking {
  match self {
    :unmarked => Marking { ticks: [] }
    :numbers => Marking { ticks: ["1", "4", "9"] }
    :words => Marking { ticks: ["low", "high"] }
  }
}

test "a date anywhere under or over a chart only adds a warning" (
  drawing: Drawing,
  direction: Direction,
  year: Year,
  month: Day,
  day: Day,
  indent: Indent,
  blanks: Blanks,
) {
  date = each("{year}-{month.zero_pad(2)}-{day}", "{day}-{month}-{year}", "({year}-{day}-{month})")
  (chart, line) = (drawing.typed(direction.marking()), "{" ".repeat(indent)}{date}\n")
  for dated in ["{chart}{"\n".repeat(blanks)}{line}", "{line}{chart}"] {
    found = ranks(dated)
    expect found.contains(left_out(date)) and found.replace(left_out(date), "") == ranks(chart)
  }
}

// One of each kind of word that a label may have, apart from a scale's name.
const words = [
  "Max", "Best,", "Lo", "Hard", "(worse)", "7", "-2", "1 1/2", "2,000", "Weeks", "Top", "Dev", "J",
]

test "a word by itself after a blank line only adds a warning" (
  drawing: Drawing,
  direction: Direction,
  indent: Indent,
  blanks: Blanks,
) {
  chart = drawing.typed(direction.marking())
  expected = ranks(chart)
  for word in words {
    found = ranks("{chart}\n{"\n".repeat(blanks)}{" ".repeat(indent)}{word}\n")
    expect found == expected + left_out(word)
  }
}

test "a signature may have a dash or a date on its line" {
  expect ranks_of_l("", title: "Effort\n  \n-- Max") == rightward + left_out("Max")
  expect ranks_of_l("", title: "Effort\n\nMax, 2026-12-03")
    == rightward + left_out("Max, 2026-12-03")
  expect ranks_of_l("", title: "Effort\n\nMax   2026-12-03")
    == rightward + left_out("Max") + left_out("2026-12-03")
}

test "after a blank line, a title, a key, an arrow and a longer label still count" {
  label = each("<-- Effort", "hard  <--", "high effort", "hard    easy", "hard (weeks)", "5-1")
  expect ranks_of_l("", title: "Effort\n\n{label}") == leftward
  expect ranks_of_l("1    3    5", title: "Effort\n\n{each("1=hard", "lower=harder")}") == leftward
  expect ranks_of_l("1    3    5", title: "\n\n{" ".repeat(15)}Ease") == leftward
}

test "with no blank line before it, a word is a label, and so are numbers that are no date" {
  expect ranks_of_l(each("Max", "100-10-1", "1000-100-10-1", "hard 2026-12-03")) == leftward
}

test "a date inside the chart is an idea" {
  expect ranks("""
                better
       * Search   |
    easy ---------+----------------
                  |  2026-12-03
                  |
    """)
    == "2026-12-03 2/2; Search 1/1"
}

test "a signature is no part of a spelled title, a series of units or an arrow" {
  spelled = "C |  * Search\no |\ns |\nt |      * Rewrite\n  +------------ better\n"
  expect ranks("{spelled}\nJ") == ranks(spelled) + left_out("J")

  cross = "     better\n       |  Points\n       |\n-------+--------- hard\n       |\n Tags  |\n"
  expect ranks("{cross}\n Weeks") == "Points 2/1; Tags 1/2" + left_out("Weeks")

  expect ranks_of_l("", title: "\n\n Effort\n <-------\n Max") == leftward + left_out("Max")
  expect ranks_of_l("2026-12-03 <-- harder".pad_start(36)) == leftward + left_out("2026-12-03")
}

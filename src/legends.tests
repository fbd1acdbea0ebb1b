// Reads whole charts that have legends.
import ./board { Refusal }
import ./readings { chart, reading }

// Ann has A over B, and what follows her chart starts on line 9.
fn with_letters(rest: Str) -> Text { reading(chart("Ann", ["A", "     B"]) + rest) }

test "a legend starts in any case and at any indent, and may have blank lines" {
  start = each("Legend:", "  LEGEND: ", "\tlegend:", "\u{a0}Legend:\r", "```\nLegend:")
  expect with_letters("{start}\n\n a=Search\n \nB\t=\t[Dark mode]\n```")
    == "Ann: Dark mode 2/2; Search 1/1"
}

expect with_letters("Legend:") == "Ann: A 1/1; B 2/2"

test "without a line that has only \"Legend:\", entries are text outside the chart" {
  found = with_letters("{each("", "Legend\n", "Legend: ", "My legend:\n")}  A = Search")
  expect found.starts_with("Ann: A 1/1; B 2/2\n") and found.contains("is outside the chart")
}

test "nothing in a legend is a label, a key or an axis" {
  idea = each("easy", "5 = hard", "|  * Sync", "+{"-".repeat(40)}> low")
  expect with_letters("Legend:\nA = {idea}").lines().map(line => line.contains("{idea} 1/1"))
    == [true]
}

test "a name goes through the legend once" {
  expect with_letters("Legend:\nA = B\nB = Search") == "Ann: B 1/1; Search 2/2"
  expect with_letters("Legend:\nA = B\nB = A") == "Ann: A 2/2; B 1/1"
}

test "an entry is unused unless its left side is placed" {
  expect with_letters("Legend:\n  C = B") == """
    Ann: A 1/1; B 2/2
    team:10:3: the entry for "B" is unused, since "C" isn't placed on the chart
    """
}

test "my legend applies only to my chart" {
  others = chart("Bob", ["A", "     B"]) + "Legend:\nA = Sync\n" + chart("Cy", ["A"])
  expect with_letters("Legend:\nA = Search\nB = Sync\n{others}")
    == "Ann: Search 1/1; Sync 2/2\nBob: B 2/2; Sync 1/1\nCy: A 1/1"
}

table Slip   | entries: Str                | complaint: Str {
  no_equals  | "  A Search"                | "10:3: this entry has no \"=\""
  rule       | "-----"                     | "10:1: this entry has no \"=\""
  restart    | "A = Sync\nLegend:"         | "11:1: this entry has no \"=\""
  no_left    | " = Search"                 | "10:2: this name is empty"
  no_right   | "A ="                       | "10:4: this name is empty"
  no_letters | "A = [-]"                   | "10:5: this name is empty"
  control    | "A = Sy\u{1b}nc"            | "10:7: there's a control character here"
  same_left  | "K-1 = Sync\n\n k 1 = Sync" | "12:2: \"k 1\" is in this legend twice"
  same_idea  | "A = Sync\nB = sync"        | "6:9: \"sync\" is on Ann's chart twice"
  own_name   | "A = B"                     | "6:9: \"B\" is on Ann's chart twice"
}

test "a slip in a legend is refused where it was typed" {
  slip = each(Slip.all)
  found = with_letters("Legend:\n{slip.entries}") catch Refusal(refusal) { refusal.message }
  expect found.starts_with("team:{slip.complaint}")
}

import ./readings { axes_of }

fn way_name(way: Step) -> Str {
  if way == north { return "up" }
  if way == south { return "down" }
  if way == west { "left" } else { "right" }
}

// The ways that effort and benefit grow, and a question mark for each warning.
fn growth(lines: [Text]) -> Text {
  (frame, labels) = axes_of(lines)
  var warnings = List<Remark>()
  found = Axes(frame, labels).decide(edit warnings)
  "{way_name(found.effort)} {way_name(found.benefit)}{"?".repeat(warnings.size)}"
}

// The growth of an L with labels left of its top and its bottom, and a line of text under it.
fn growth_of_l(top: Str, bottom: Str, under: Str) -> Text {
  bar = "".pad_start(13) + "|"
  growth([
    "{top.pad_start(12)} |",
    bar,
    bar,
    bar,
    "{bottom.pad_start(12)} +{"-".repeat(30)}",
    "{" ".repeat(13)}{under}",
  ])
}

// The growth of an L whose bottom is labeled from the row under it, left of the corner.
fn growth_from_under(corner: Str, under: Str) -> Text {
  bar = "".pad_start(13) + "|"
  growth([
    "  high value |",
    bar,
    bar,
    "{" ".repeat(13)}+{"-".repeat(30)}",
    "{corner.pad_start(11)}  {under}",
  ])
}

test "words say which axis is which, and which way each runs" {
  expect growth_of_l("high benefit", "low", "easy                       hard") == "right up"
  expect growth_of_l("low benefit", "high", "hard                       easy") == "left down"
  expect growth_of_l("easy", "hard", "low         value          high") == "down right"
  expect growth_of_l("high", "low", "high        effort          low") == "left up"
  expect growth_of_l("low", "high", "low         effort         high") == "right down"
  expect growth_of_l("better", "", "hard --> easy") == "left up"
  expect growth_of_l("better", "", "     Effort (high to low)") == "left up"
  expect growth_of_l("better", "", "Effort (low on the right)") == "left up"
  expect growth_of_l("", "", "Benefit: bottom = high     easy") == "left down"
  expect growth_of_l("better", "", "          <-- more effort") == "left up"
  expect growth_of_l("better", "", "          <-- less effort") == "right up"
  expect growth_of_l("better", "", "easy <----- effort -----> hard") == "right up"
}

test "the vertical axis's label may be on the same row as the horizontal one's" {
  expect growth_from_under("low value", "hard") == "left up"
  expect growth_from_under("low value", "hard                       easy") == "left up"
  expect growth_from_under("low", "high       effort          low") == "left up"
}

test "an arrow from a title says which end has the degree that it points at" {
  expect growth_of_l("better", "", each("Effort->high", "Cost → hi", "Cost-->hi")) == "right up"
  expect growth_of_l("better", "", "                    hi <-- Cost") == "left up"
}

test "a title with an arrow in it may still be the vertical axis's, over a corner" {
  (edge, side) = ("+------------------------+", "|                        |")
  expect growth(["Value -> high", edge, side, side, edge, "easy                  hard"])
    == "right up"
}

test "ease is effort counted backward" {
  expect growth_of_l("high impact", "", "low          ease          high") == "left up"
  expect growth_of_l("high impact", "", "easy         ease          hard") == "right up"
  expect growth_of_l("high impact", "", "             ease -->") == "left up"
}

test "numbers give a direction, but words overrule them" {
  expect growth_of_l("0", "10", "9   6   3   0      effort") == "left down"
  expect growth_of_l("best", "", "1 2 3 4 5                  easy") == "left up"
}

test "an arrowhead gives a direction, but words overrule it" {
  expect growth(["<--------+", "  effort |", "         |", "         v"]) == "left down"
  expect growth(["worse ^", "      |", "      +--------------> easy"]) == "left down"
}

test "a box may be labeled along its sides, or at their middles" {
  (edge, side) = ("     +------------------------+", "     |                        |")
  expect growth([
    edge,
    "low  |" + side[6..],
    side,
    "high |" + side[6..],
    edge,
    "     hard                  easy",
  ]) == "left down"
  expect growth([
    "                hard",
    edge,
    side,
    "best |" + side[6..],
    side,
    edge,
    "                easy",
  ]) == "up left"
}

test "what isn't labeled is assumed, with a warning" {
  expect growth_of_l("", "", "") == "right up???"
  expect growth_of_l("Effort", "", "") == "up right??"
  expect growth_of_l("low value", "", "          More effort") == "right down?"
}

test "a word in a corner directs only one axis, and the other gets a warning" {
  expect growth_of_l("Value", "high", "             effort") == "right down?"
  expect growth_of_l("Value", "", "high         effort") == "left up?"
}

test "labels that contradict each other are refused" {
  expect growth_of_l("better", "", "easy                       easy") fails Remark { .. }
  expect growth_of_l("effort", "", "             effort") fails Remark { .. }
}

test "reversing the horizontal axis only reverses it, whatever is under the corner" {
  corner = each("", "low", "low value", "worse")
  (easy, hard) =
    each(("easy", "hard"), ("low effort", "high effort"), ("low effort", "high"), ("less", "hard"))
  has_far_end = each(true, false)
  for (left, right, way) in [(easy, hard, "right"), (hard, easy, "left")] {
    under = left + if has_far_end { right.pad_start(30 - left.size) } else { "" }

    // By itself, a plain degree under the corner may be the vertical axis's.
    if has_far_end or left != "less" { expect growth_from_under(corner, under) == "{way} up" }
  }
}

type Length = Int where 20 <= it <= 120

test "stretching an axis never changes what an arrow under it says" (
  length: Length,
  indent: Length,
) {
  (typed, way) = each(
    ("Effort -->", "right"),
    ("<-- Effort", "left"),
    ("Effort --> high", "right"),
    ("Effort -> low", "left"),
    ("Ease -> more", "left"),
    ("hard <-- Effort", "left"),
    ("low <- Effort", "right"),
    ("easy <-- Effort --> hard", "right"),
    ("hard --> easy", "left"),
  )

  under = " ".repeat((indent - 20) % length) + typed
  expect growth(["better", "|", "|", "+{"-".repeat(length)}", under]) == "{way} up"
}

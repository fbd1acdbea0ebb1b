// Reads whole charts whose names have symbols in them.
import ./board
import ./readings { board_of, reading }
import ./typist { Layout }

test "a star or a plus on the end of a word is part of a name that follows its marker" {
  expect reading("""
    # Ann
    high value
    |  * 5* reviews
    |
    |              * A* routing
    |
    |                          * C++.NET
    +-------------------------------------
     easy                           hard
    """)
    == "Ann: 5* reviews 1/1; A* routing 2/2; C++.NET 3/3"
}

const advice = "are read apart: put them in brackets if they're one name, or else two spaces apart"

test "two names with no gap between them get a warning" {
  expect reading("""
    # Ann
    high value
    |  * SELECT * support
    |
    |                          * Plugins
    +-------------------------------------
     easy                           hard
    """)
    == "Ann: Plugins 3/3; SELECT 1/1; support 2/1\nteam:3:6: \"SELECT\" and \"support\" {advice}"
}

// Reads a chart that has this text on it, clear of the axes. None of its words is a label's.
fn board_with(text: Str, layout: Layout) -> board.Board {
  var canvas = layout.axes(16, 150, (9, 110))
  canvas.write(5, 25, text)
  board_of(canvas.text())
}

const glue = "    **++-./|\\:=<>^'_xo"

// What's typed between two words. It has no gap of two spaces.
fn joint(picks: [u8?]) -> Text {
  typed = picks.filter_map(pick => pick).map(pick => "{Char(glue[Int(pick) % glue.size])}").join("")
  typed.replace("   ", " ").replace("  ", " ")
}

table Spot | before: Str | after: Str {
  bare     | ""          | ""
  starred  | "* "        | ""
  tight    | "•"         | ""
  far      | "o   "      | ""
  led      | "*--- "     | ""
  followed | ""          | " *"
}

test "a name on one line is read whole, or I'm told" (
  joints: [[u8?; 3]; 2],
  spot: Spot,
  layout: Layout,
) {
  name = "Add{joint(joints[0])}new{joint(joints[1])}API"
  found = board_with("{spot.before}{name}{spot.after}", layout) catch refusal {
    expect refusal.message.starts_with("team:6:")
    return
  }

  warnings = found.warnings.filter(
    warning => warning.starts_with("team:6:") and warning.contains("brackets")
  )
  expect warnings.size == found.ideas.size - 1
  if warnings.is_empty() { expect found.ideas == [name] }
}

test "after its marker, a name keeps each star or plus that has more text after it" (
  layout: Layout,
) {
  spot = each(Spot.starred, Spot.tight, Spot.far, Spot.led)
  name = "C{each("*", "**", "+", "++", "+++", "*+")}{each("", " ", ".", "/", ": ", " - ", " .")}NET"
  found = board_with("{spot.before}{name}", layout)
  expect found.ideas == [name] and found.warnings.is_empty()
}

test "a star that may be a marker stays one" {
  typed =
    each("API* Sync* Tags*", "API * Sync* Tags*", "API --* Sync* Tags*", "* API | Sync* Tags*")
  expect reading("# Ann\nbetter\n|\n|  {typed}\n|\n+{"-".repeat(40)} hard")
    .starts_with("Ann: API 1/1; Sync 2/1; Tags 3/1")
}

// The warnings for a cross that has this row above its horizontal axis. The vertical one is in
// column 20.
fn warnings_in_cross(row: Str) -> List<Text> {
  bar = "{" ".repeat(20)}|"
  chart = "{" ".repeat(18)}better\n{bar}\n{bar}\n{row}\n{"-".repeat(20)}+{"-".repeat(30)} hard\n{bar}\n{bar}"
  board_of(chart).warnings
}

test "an axis or a gap parts two names with no warning" {
  row = each("              * API | * Sync", "              * API * Sync", "    * API  * Sync   |")
  expect warnings_in_cross(row).is_empty()
}

test "I'm told if the end of a name is split off and taken as a label" {
  expect warnings_in_cross("  * Cut | cost      |") == ["team:4:5: \"Cut\" and \"cost\" {advice}"]
}

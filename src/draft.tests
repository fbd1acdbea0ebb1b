import ./marks
import ./orientation { Orientation }

// Reads a chart whose author's teammates have the ideas in `known`.
fn parse(lines: [Text], first_row: Int, known: [Str] = []) -> Sketch {
  team_keys = Set.of(known.map(name => names.key(name)))
  found = Draft(lines, first_row).finish(team_keys)
  Sketch { ..found, warnings: found.warnings + found.lost_ideas(team_keys) }
}

// Puts labeled axes around the rows. The first column after the axis is column 0.
fn framed(rows: Str) -> List<Text> {
  lines: List<Text> = ["better", "|"]
  lines + rows.lines().map(row => "|{row}") + ["|", "+{"-".repeat(44)} hard"]
}

// Each idea with its row and column in `rows`, and then each warning.
fn ideas_in(rows: Str, known: [Str] = []) -> Text {
  found = parse(framed(rows), 0, known)
  ideas = found.placements.map(placed => {
    "{placed.name} {F64(placed.spot.down) / 2.0 - 2.0},{F64(placed.spot.right) / 2.0 - 1.0}"
  })

  (ideas + found.warnings.map(warning => warning.message)).join("; ")
}

test "a name by itself stands at its middle" {
  expect ideas_in("Search   Dark mode\n\n   Sync") == "Search 0,2.5; Dark mode 0,13; Sync 2,4.5"
}

test "a name may run past the end of an axis" {
  expect ideas_in("Rewrite".pad_start(60)) == "Rewrite 0,56"
}

test "the titles of quadrants aren't ideas" {
  expect ideas_in("Quick wins     high effort, high value\n\n API") == "API 2,2"
}

test "text outside the chart is left out, with a warning" {
  found = parse(framed("API") + ["  Not sure about Sync"], 10)
  expect found.placements.size == 1
  expect found.warnings.map(warning => warning.located())
    == ["16:3: \"Not sure about Sync\" is outside the chart, and is left out"]
}

expect ideas_in("\tAPI") == "API 0,8; tabs are taken to stop every 8 columns"
expect parse(["Search", "Export"], 3) fails Remark { at: Point { row: 3, column: 0 }, .. }

test "a marker may be on any side of its name" {
  expect ideas_in("* Search    Sync x    •API") == "Search 0,0; Sync 0,17; API 0,22"
  expect ideas_in("  *     Sync\nSearch    o") == "Sync 1,10; Search 0,2"
}

// The warning for two names that have no gap of two spaces between them.
fn apart(left: Str, right: Str) -> Text {
  "; \"{left}\" and \"{right}\" are read apart: "
    + "put them in brackets if they're one name, or else two spaces apart"
}

test "in a crowded row, the markers at the ends settle the rest" {
  warnings = apart("API", "Sync") + apart("Sync", "Search")
  expect ideas_in("* API * Sync * Search") == "API 0,0; Sync 0,6; Search 0,13" + warnings
  expect ideas_in("API * Sync * Search *") == "API 0,4; Sync 0,11; Search 0,20" + warnings
}

test "a marker prefers the name that's close on its own row" {
  expect ideas_in("  Search\n  * API   Sync", ["Search"]) == "Search 0,4.5; API 1,2; Sync 1,11.5"
}

test "with a marker, a word for an axis or a quadrant is an idea" {
  expect ideas_in("* Cost    * Quick wins") == "Cost 0,0; Quick wins 0,10"
}

test "a marker that can't be paired is refused" {
  expect ideas_in("API * Sync") fails Remark {
    message: "this marker could be for \"API\" or \"Sync\": move one away",
    ..,
  }

  expect ideas_in("* API *") fails Remark { message: "\"API\" is next to more than one marker", .. }
  expect ideas_in("API        *") fails Remark { at: Point { row: 2, column: 12 }, .. }
}

test "a marker may stand on an axis" {
  found = parse(["high * API", "     |", "     |   Sync", "     +----*-----", "     easy"], 0)
  expect found.placements.map(placed => (placed.spot.down, placed.spot.right)) == [(0, 10), (6, 20)]
}

fn ideas_on(rows: [Str]) -> Text { ideas_in(rows.join("\n")) }

test "a leader line leads to a marker or an arrowhead" {
  expect ideas_in("API ----*   *- - - Sync") == "API 0,8; Sync 0,12"
  expect ideas_in("API --> *   <---Sync") == "API 0,8; Sync 0,12"
  expect ideas_in("*---> API   •──── Sync") == "API 0,0; Sync 0,12"
  expect ideas_on([" API  ^", "  |   |", "  v  Sync"]) == "API 2,2; Sync 0,6"
}

test "a leader line may slant and bend" {
  expect ideas_on([
    `*     .-- API    Sync`,
    ` \    |          /`,
    `  \   *    *----'`,
    `   \___ Search`,
  ]) == "API 2,6; Sync 2,11; Search 0,0"
}

test "leader lines may cross each other" {
  expect ideas_on([
    "       *  *",
    "API ---|--+---*",
    "       |  |",
    "   Search +-- Sync",
  ]) == "API 1,14; Search 0,7; Sync 0,10" + apart("Search", "Sync")
  expect ideas_on(["   *", "   |", "*------ API", "   |", "  Sync"]) == "API 2,0; Sync 0,3"
}

test "two leader lines in one column aren't a divider" {
  top = each("|  API", "|   +-- API")
  found = parse([top, "|   |", "|   *", "|   *", "|   |", "|   +-- Sync", "+--------------"], 0)
  expect found.placements.map(placed => (placed.name[..], placed.spot.down, placed.spot.right))
    == [("API", 4, 8), ("Sync", 6, 8)]
}

test "a name outside the chart may point into it" {
  found = parse(
    ["better |", " API --|--*", "       |    *", "       +----|--- hard", "           Sync"],
    0,
  )
  expect found.placements.map(placed => (placed.spot.down, placed.spot.right)) == [(2, 20), (4, 24)]
  expect found.warnings.is_empty()
}

test "several ideas may share a spot" {
  expect ideas_on(["*", "+-- API", "+-- Sync"]) == "API 0,0; Sync 0,0"
  expect ideas_in("API --*-- Sync") == "API 0,6; Sync 0,6" + apart("API", "Sync")
  expect ideas_in("API --* Sync")
    == "API 0,6; Sync 0,6; \"Sync\" is taken to share this marker with another idea"
      + apart("API", "Sync")
}

test "a line with no marker points to its end, with a warning" {
  expect ideas_in("API ----")
    == "API 0,7; the line from \"API\" has no marker, so its end is taken as the spot"
}

test "a line that touches no name, or a stray bar, is ignored" {
  expect ideas_on(["API     -----", " |"]) == "API 0,1"
  expect ideas_on([".   .   .   .", ".  * API  .  ."]) == "API 1,3"
}

test "a line that doesn't give one spot is refused" {
  rows = each("API ---- Sync", "*-- API --*", "API --+--*\n      |\n      *", "*----*")
  expect ideas_in(rows) fails Remark { .. }
}

test "two corners make one line, even across an axis" {
  (upper, lower) = (["   |  *", "   |  +-- API"], ["   |  +-- Sync", "   |  *"])
  axis = "---+------------"
  expect parse([upper[0], upper[1], axis, lower[0], "   |"], 0).placements.size == 2
  expect parse([upper[0], upper[1], axis, lower[0], lower[1]], 0) fails Remark {
    at: Point { row: 0, column: 6 },
    message: "a line joins this marker to another",
  }
}

test "two corners that join a marker to an arrowhead are refused too" {
  expect ideas_on([
    "", "", "", "    *", "    |", "    +-- API", "    +-- Sync", "    |", "    v",
  ]) fails Remark {
    at: Point { row: 10, column: 5 },
    message: "a line joins this arrowhead to a marker",
  }
}

test "a hyphen or an open bracket continues a name" {
  expect ideas_in("* Notifi-\n  cations") == "Notifications 0,0"
  expect ideas_in("* Import/\n  Export") == "Import/Export 0,0"
  expect ideas_in("[Single\n Sign\n On]\n[API]", ["Sign"]) == "[Single Sign On] 1,3; [API] 3,2"
}

test "brackets and quotes don't reach from one name into the next" {
  expect ideas_on(["            [Bulk", "[Single      edit]", " sign-on]"])
    == "[Bulk edit] 0.5,14.5; [Single sign-on] 1.5,4"
  expect ideas_in("* 10\" tablet    * 27\" screen") == "10\" tablet 0,0; 27\" screen 0,16"
}

test "lines that spell a teammate's idea are one name" {
  expect ideas_in("Single\nSign\nOn\nAPI", ["single sign-on"]) == "Single Sign On 1,2.5; API 3,1"
  expect ideas_in("Offline\n  Sync ---*", ["Offline sync"]) == "Offline Sync 1,10"
  expect ideas_in("Reduce\ncost", ["Reduce cost"]) == "Reduce cost 0.5,2.5"
}

test "a line that's a teammate's idea is an idea" {
  expect ideas_in("Search\nbilling", ["Search", "Billing"]) == "Search 0,2.5; billing 1,3"
  expect ideas_in("Search\nbilling", ["Billing"])
    == "Search 0,2.5; billing 1,3; \"Search\" and the line under it are taken as two ideas"
  expect ideas_in("Search\n* API", ["Search", "API"]) == "Search 0,2.5; API 1,0"
  expect ideas_in("Search\n* API", ["Search"])
    == "Search 0,2.5; API 1,0; \"Search\" and the line under it are taken as two ideas"
}

test "lines that each have a spot, or brackets, are never joined" {
  expect ideas_in("* Offline\n* sync", ["Offline sync"]) == "Offline 0,0; sync 1,0"
  expect ideas_in("[Offline]\nsync", ["Offline sync"]) == "[Offline] 0,4; sync 1,1.5"
}

test "a name that's whole on this chart isn't read into it again" {
  expect ideas_in("Search   Search API\nAPI", ["Search API", "Search", "API"])
    == "Search 0,2.5; Search API 0,13.5; API 1,1"
}

test "names may wrap side by side" {
  expect ideas_in("Dark  Bulk\nmode  edit", ["Dark mode", "Bulk edit"])
    == "Dark mode 0.5,1.5; Bulk edit 0.5,7.5"
}

test "a name wraps past another that lines up with it just as well" {
  rows = "* Export to\n* API   CSV"
  expect ideas_in(rows, ["Export to CSV"]) == "Export to CSV 0,0; API 1,0"
  expect ideas_in(rows)
    == "Export to CSV 0,0; API 1,0; \"Export to CSV\" is taken as one wrapped name"
  expect ideas_in("Reduce hosting\nAPI  cost\n |    |\n *    *", ["Reduce hosting cost"])
    == "Reduce hosting cost 3,6; API 3,1"
  expect ideas_in("[Reduce hosting\nAPI  cost]\n |    |\n *    *")
    == "[Reduce hosting cost] 3,6; API 3,1"
}

test "a guess about wrapping comes with a warning" {
  expect ideas_in("Offline\nsync")
    == "Offline sync 0.5,3; \"Offline sync\" is taken as one wrapped name"
  expect ideas_in("* Offline\n  Sync")
    == "Offline Sync 0,0; \"Offline Sync\" is taken as one wrapped name"
  expect ideas_in("Search\nAPI", ["Search API", "Search", "API"])
    == "Search API 0.5,2.5; \"Search API\" is taken as one wrapped name"
  expect ideas_in("Search\niOS app")
    == "Search 0,2.5; iOS app 1,3; \"Search\" and the line under it are taken as two ideas"
}

test "a name that starts with a teammate's idea isn't cut short without a warning" {
  expect ideas_in("* Dark\n  mode\n  toggle", ["Dark mode"])
    == "Dark mode toggle 0,0; \"Dark mode toggle\" is taken as one wrapped name"
  expect ideas_in("* Export\n  Tool", ["Export"])
    == "Export 0,0; Tool 1,3.5; \"Export\" and the line under it are taken as two ideas"
}

test "I'm warned of a line that was passed over for another that lines up as well" {
  expect ideas_in("* Sign-on for\n  Bulk    all\n  edit *", ["Bulk edit"])
    .ends_with("\"all\" is taken as an idea, though it may be part of a name that it touches")
}

test "a teammate's idea that reads as a label gets a warning" {
  expect ideas_in("API      Quick wins", ["Quick wins"])
    == "API 0,1; \"Quick wins\" is taken as a label: give it a marker if it's an idea"
}

test "a short name beside the axis of a cross is an idea" {
  found = parse(["    |", "  A | User", "----+------", "    |", "  better"], 0)
  expect found.placements.map(placed => placed.name) == ["A", "User"]
}

expect ideas_in("") == "this chart has no ideas on it"

test "an accent that has lost its letter is part of a name" {
  expect ideas_in("Search\n \u{301}a")
    == "Search 0,2.5;  \u{301}a 1,0.5; \"Search\" and the line under it are taken as two ideas"
}

test "a tick on an axis isn't a leader line from its number" {
  upper = each("10 -| * API", "10 -|- * API", "10  |- API", "10 -+ * API")
  found = parse(
    [
      "value",
      upper,
      "    |",
      " 5 -|    * Sync",
      "    +----+----- hard",
      "         |",
      "         2",
    ],
    0,
  )
  expect found.placements.map(placed => placed.name) == ["API", "Sync"]
  expect found.warnings.is_empty()
}

test "a leader line may point at a spot that's on an axis" {
  found = parse(
    [
      "value",
      "^  Sync",
      "|   |",
      "<---|--- API",
      "|   |",
      "+---v------------>",
      "             effort",
    ],
    0,
  )
  expect found.growth == Orientation { effort: marks.east, benefit: marks.north }
  expect found.placements.map(placed => (placed.spot.down, placed.spot.right)) == [(10, 8), (6, 0)]
  expect found.warnings.is_empty()
}

type Reach = Int where 1 <= it <= 3

test "a line that forks to two spots is refused, however each is marked" (up: Reach, down: Reach) {
  (top, bottom) = (each("*", "^"), each("*", "v"))
  (forks, bar) = (each("    +-- API\n", "    +-- API\n    +-- Sync\n"), "    |\n")
  rows = "\n\n\n    {top}\n{bar.repeat(up)}{forks}{bar.repeat(down)}    {bottom}"
  expect ideas_in(rows) fails Remark { .. }
}

import random
import tasks
import ./ballots { ballot }
import ./crowd { Wish }
import ./readings { board_of, chart }
import ./report
import ./scribbles { Column, Row, Sheet }
import ./typist { Area, Entry, Layout, model_ratings, typable }

test "ideas are matched across spellings, and one that's left out has no rating" {
  board = board_of(
    chart("Ann", ["Search", "      Dark mode", "  API"]) + chart("Bob", ["dark-mode  SEARCH"])
  )
  expect board.ideas == ["API", "Dark mode", "Search"]
  expect board.ballots == [ballot("Ann", "2/3 3/2 1/1"), ballot("Bob", "- 1/1 2/1")]
}

test "a likely typo gets a warning, unless someone has both spellings" {
  typo = chart("Ann", ["Search"]) + chart("Bob", ["Serach"])
  expect board_of(typo).warnings
    == ["\"Search\" and \"Serach\" are taken as two ideas, though nobody has both"]
  expect board_of(typo + chart("Cy", ["Search  Serach"])).warnings.is_empty()
}

test "nobody gets two votes" {
  expect board_of(chart("Ann", ["API", "  api"])) fails Refusal {
    message: "team:6:6: \"api\" is on Ann's chart twice",
  }

  expect board_of(chart("Ann", ["API"]) + chart("ann", ["API"])) fails Refusal { .. }
}

test "one person's chart shows how another's names wrap, whichever comes first" {
  (ann, bob) = (chart("Ann", ["Single\n|  Sign On\n|  API"]), chart("Bob", ["Single sign-on  API"]))
  board = board_of(each(ann + bob, bob + ann))
  expect board.ideas == ["API", "Single sign-on"]
  expect board.warnings.is_empty()
}

test "I'm told that a teammate's idea was taken as a label, however they typed it" {
  bob = chart("Bob", [each("* Quick wins", "* [Quick\n|    wins]")])
  ann = chart("Ann", ["API      Quick wins"])
  expect board_of(ann + bob).warnings
    == ["team:4:13: \"Quick wins\" is taken as a label: give it a marker if it's an idea"]
  expect board_of(chart("Ann", ["API      Quick wins", "* Quick wins"]) + bob).warnings.is_empty()
  expect board_of(ann + chart("Bob", ["* Quick wins\n|    API", "Sync"])).warnings == [
    "team:4:13: \"Quick wins\" is taken as a label: give it a marker if it's an idea",
    "team:10:6: \"Quick wins\" and the line under it are taken as two ideas",
  ]
}

const idea_names: List<Text> = [
  "Add new API", "Fix the CLI", "Log all Ops", "map our ETL", "Tag any doc",
]

// A teammate who has each name on one line, so that every wrap can be read without a guess.
fn teammate() -> Text { chart("Bob", idea_names.map(name => name[..])) }

test "size, direction and style never change a chart's rankings" (
  wanted: [Entry?; 5],
  layout: Layout,
) {
  entries = typable(wanted)
  expected = model_ratings(entries.map(entry => entry.map(at => (Int(at.effort), Int(at.benefit)))))
  board = board_of("# Ann\n{typist.type_up(idea_names, entries, layout)}{teammate()}")
  expect board.ideas == idea_names
  expect board.ballots[0].ratings == expected
  expect board.warnings.size == Int(entries.all(entry => entry is none))
  expect board.warnings.all(warning => warning.ends_with("this chart has no ideas on it"))
}

const busy_chart = """
  high benefit
   ^  * Search      .-- Dark
   |  Notifi-       |   mode
   |  cations   *---+---- [C++]
   |   \\            v
   |    *   Offline   o API
   +---------------------------> 10
   easy     <- ease        hard
  """

const keys = "-|+/\\*ox^v<>.'[]()\"\t\n #a1"

// Any typing mistake has to end in a report or a refusal, and not in a panic or a hang.
test "a damaged chart is read or refused" (slips: List<(u16, u8, Bool)>) {
  var typed = copy busy_chart.bytes
  for (position, key, is_inserted) in slips {
    (at, byte) = (Int(position) % typed.size, keys[Int(key) % keys.size])
    if is_inserted { typed.insert(at, byte) } else { typed[at] = byte }
  }

  contents = "{typed.utf8_lossy()}\n{teammate()}"
  _ = tasks.isolated(limits: tasks.Limits { cpu: :total(5s), memory: 1 << 28 }, () => {
    board = board_of(contents) catch Refusal(_) { return 0 }
    report.compose(board, 5).size
  })
}

// Characters that are wide, have no width, are blank, or join up with the one before or after.
const odd_characters = "検👍\u{301}\u{fe0f}\u{200b}\u{200d}\u{ad}\u{a0}\u{3000}\u{600}ßİ→•"

test "a chart is read or refused, wherever an odd character is pasted into it" {
  pasted = each(odd_characters.char_list())
  for at in 0..=busy_chart.size {
    contents = "{busy_chart[..at]}{pasted}{busy_chart[at..]}\n{teammate()}"
    outcome = report.compose(board_of(contents), 5) catch refusal { refusal.message }
    expect outcome.starts_with("Combined chart") or outcome.starts_with("team:")
  }
}

expect board_of(busy_chart).ideas
  == ["API", "C++", "Dark mode", "Notifications", "Offline", "Search"]

const crowded_names = crowd.names_with("API")

fn expect_crowd_is_read(wishes: [Wish], layout: Layout) {
  (typed, entries) = crowd.type_up(crowded_names, wishes, layout)
  amounts = entries.map(entry => entry.map(at => (Int(at.effort), Int(at.benefit))))
  board = board_of("# Ann\n{typed}{chart("Bob", crowded_names.map(name => name[..]))}")
  expect board.ideas == crowded_names
  expect board.ballots[0].ratings == model_ratings(amounts)
  expect board.warnings.is_empty()
}

// Drawn wishes often share a spot, which thins the crowd. These never do.
fn packed(seed: u32) -> List<Wish> {
  var rng = random.new(seed), spots = List.filled_by(25, spot => spot)
  rng.shuffle(edit spots)
  spots[..crowded_names.size].map(spot => Wish {
    effort: spot / 5,
    benefit: spot % 5,
    width: rng.below(21),
    alignment: crowd.Alignment.all[rng.below(3)],
    length: rng.below(2) * rng.below(10),
    turn: rng.below(12),
  })
}

test "crowding never changes a chart's rankings" (wishes: [Wish; 10], seed: u32, layout: Layout) {
  expect_crowd_is_read(wishes, layout)
  expect_crowd_is_read(packed(seed), layout)
}

// The test above would pass if the typist found room for nothing, or never needed a line.
test "the tightest charts keep most of their names, on lines of every kind" {
  layout = Layout {
    shape: :corner,
    wording: :phrases,
    is_swapped: false,
    runs_leftward: false,
    runs_downward: false,
    extra_columns: [0; 5],
    extra_rows: [0; 5],
  }

  charts = List.filled_by(100, seed => crowd.type_up(crowded_names, packed(u32(seed)), layout))
  expect charts.sum(typed => typed.1.count(entry => entry is not none)) >= 800
  part = each(" / ", " \\ ", "*-", "+-- ", "-|-", " Dark  ")
  expect charts.any(typed => typed.0.contains(part))
}

// Ann's chart comes after some of Bob's rows, so that her lines aren't the file's.
fn after_bob(sheet: Sheet, blank_rows: Row) -> (Text, Int) {
  before = "{chart("Bob", ["API"])}{"\n".repeat(blank_rows)}# Ann\n"
  (before + sheet.text(), before.count("\n"))
}

// What's typed before a name and after it.
table Dress | before: Str | after: Str {
  bare      | ""          | ""
  starred   | "* "        | ""
  led       | "*--- "     | ""
  followed  | ""          | " --*"
}

const stray_names: List<Text> = ["Billing", "Dark mode", "offline sync", "Zip export"]

test "each name is an idea, or I'm told where it was left out" (
  strays: [(Row, Column, Dress); 4],
  layout: Layout,
  blank_rows: Row,
) {
  var sheet = Sheet(layout), kept: List<Text> = ["API"], left_out = List<(Int, Int, Text)>()
  for index, (row, column, dress) in strays {
    name = stray_names[index]
    text = "{dress.before}{name}{dress.after}"
    if not sheet.add(row, column, text) { continue }
    if sheet.is_outside(row, column + (text.find('*') else 0)) {
      left_out.push((row, column + dress.before.size, name))
    } else {
      kept.push(name)
    }
  }

  (contents, first_row) = after_bob(sheet, blank_rows)
  board = board_of(contents)
  expect board.ideas == kept
  expect board.ballots[1].ratings.all(rating => rating is not none)
  expect board.warnings == left_out.sorted().map(((row, column, name)) => {
    "team:{first_row + row + 1}:{column + 1}: \"{name}\" is outside the chart, and is left out"
  })
}

// `offset` is how far into the text the complaint points.
table Slip    | typed: Str        | offset: Int | complaint: Str {
  no_name     | "*"               | 0           | "this marker has no name"
  two_names   | "Tags * Sync"     | 5           | "this marker could be for \"Tags\" or \"Sync\""
  two_markers | "* Sync *"        | 0           | "\"Sync\" is next to more than one marker"
  two_lines   | "*-- Sync --*"    | 4           | "\"Sync\" has lines to two spots"
  bare_line   | "*----*"          | 0           | "this marker has no name"
  no_spot     | "Tags --- Sync"   | 0           | "the line from \"Tags\" doesn't lead to one spot"
  twice       | "* Sync   * sync" | 11          | "\"sync\" is on Ann's chart twice"
  control     | "Sy\u{7}nc"       | 2           | "there's a control character here"
}

test "a slip on the chart is refused where it was typed" (
  row: Row,
  column: Column,
  layout: Layout,
  blank_rows: Row,
) {
  for slip in Slip.all {
    var sheet = Sheet(layout)
    if sheet.is_outside(row, column) or not sheet.add(row, column, slip.typed) { continue }
    (contents, first_row) = after_bob(sheet, blank_rows)
    message = (board_of(contents).warnings.join("; ")) catch refusal { refusal.message }
    expect board_of(contents) fails Refusal { .. }
    expect message.starts_with(
      "team:{first_row + row + 1}:{column + slip.offset + 1}: {slip.complaint}"
    )
  }
}

test "dashes on an axis's row are more of the axis, and no leader line" {
  typed = "# Ann\nbetter\n|\n|  API\n+------------------ hard      "
  expect board_of(typed + "*--- Sync") fails Refusal {
    message: "team:5:31: this marker has no name: put one next to it, or draw a line to one",
  }

  expect board_of(typed + "Sync --*").ballots[0] == ballot("Ann", "1/1 2/2")
}

type Gap = Int where 0 <= it <= 3

test "ticks on the axes never change a chart's rankings" (
  gaps: [Gap; 2],
  has_markers: [Bool; 2],
  ticks: [Bool; 4],
) {
  (outward, inward, below, above) = (ticks[0], ticks[1], ticks[2], ticks[3])
  var canvas = typist.Canvas {}
  canvas.draw_lines(Area { top: 1, bottom: 10, left: 8, right: 48 }, [10], [8])
  canvas.write(10, 50, "effort")
  canvas.write(0, 6, "value")
  for (row, label) in [(2, each("10", "high")), (6, "5")] {
    canvas.write(row, 6 - label.size, label)
    if outward { canvas.write(row, 7, "-") }
    if inward { canvas.write(row, 9, "-") }
  }

  for (column, label) in [(20, "1"), (40, "2")] {
    canvas.write(10, column, "+")
    canvas.write(if below { 12 } else { 11 }, column, label)
    if below { canvas.write(11, column, "|") }
    if above { canvas.write(9, column, "|") }
  }

  // Each idea is in line with a tick, and may be right next to it.
  canvas.write(2, 11 + gaps[0], if has_markers[0] { "* API" } else { "API" })
  canvas.write(
    (if above { 8 } else { 9 }) - gaps[1],
    40,
    if has_markers[1] { "* Sync" } else { "Sync" },
  )
  board = board_of("# Ann\n{canvas.text()}")
  expect board.ideas == ["API", "Sync"]
  expect board.ballots == [ballot("Ann", "1/1 2/2")]
  expect board.warnings.is_empty()
}

// Each points at a spot on the vertical axis of a cross, or on the horizontal one.
table Pointer | down: Int | right: Int | rows: Str {
  from_left   | 0         | -8         | "Sync --->"
  from_right  | 0         | 0          | "<--- Sync"
  from_above  | -3        | -1         | "Sync\n |\n |\n v"
  from_below  | 0         | -1         | " ^\n |\n |\nSync"
}

test "an arrowhead on an axis marks the same spot as a marker does" (
  layout: Layout,
  pointer: Pointer,
  is_far: Bool,
) {
  var canvas = Layout { ..layout, shape: :cross }.axes(18, 76, (10, 46))
  canvas.write(4, 20, "* API")
  canvas.write(11, 48, "* Tags")
  (row, column) = if pointer.rows.has('-') {
    (if is_far { 15 } else { 5 }, 46)
  } else {
    (10, if is_far { 66 } else { 30 })
  }

  for index, line in pointer.rows.lines() {
    indent = line.size - line.trim_start().size
    canvas.write(row + pointer.down + index, column + pointer.right + indent, line.trim_start())
  }

  // With no labels at its ends, an axis has only arrowheads to go by.
  for typed in [canvas.text(), canvas.text().replace("high", "    ").replace("low", "   ")] {
    with_marker =
      typed.replace("->", "-*").replace("<-", "*-").replace("-v", "-*").replace("-^", "-*")
    expect board_of(typed) == board_of(with_marker)
  }
}

type Offset = Int where 0 <= it <= 3
type WordsPerLine = Int where 1 <= it <= 3

test "brackets settle how names wrap, however they stand side by side" (
  stands: [(Offset, WordsPerLine, Bool); 3],
  gap: Gap,
) {
  wanted: List<Text> = ["Add New API", "Fix The CLI", "Log All Ops"]
  var canvas = typist.Canvas {}
  for index, (row, words_per_line, has_marker) in stands {
    column = 4 + index * (17 + gap)
    for down, words in "[{wanted[index]}]".words().list().chunks(words_per_line).list() {
      canvas.write(row + down, column, words.join(" "))
    }

    if has_marker { canvas.write(row, column - 2, "*") }
  }

  board = board_of(chart("Ann", [canvas.text().replace("\n", "\n|  ")]))
  expect board.ideas == wanted
  expect board.warnings.is_empty()
}

type WordCount = Int where 0 <= it <= 3

test "a marked name is read whole or I'm warned, however little of it a teammate has" (
  wishes: [Wish; 10],
  shared_words: [WordCount; 10],
  layout: Layout,
) {
  (typed, entries) = crowd.type_up(crowded_names, wishes, layout)
  theirs = List.filled_by(10, idea => {
    // Beside an axis, a line such as "cost" is a label unless it helps to spell a teammate's idea.
    words = crowded_names[idea].words().list()
    has_axis_word = words.has("More") or words.has("cost")
    words.first_items(if has_axis_word { words.size } else { shared_words[idea] }).join(" ")
  })

  board = board_of("# Ann\n{typed}{chart("Bob", theirs.map(name => name[..]) + ["Zip"])}")
  for idea, name in crowded_names {
    if entries[idea] is none { continue }
    is_whole = board.ideas.find(name) is some(found) and board.ballots[0].ratings[found] is not none
    expect is_whole
      or board.warnings.any(warning => name.words().any(word => warning.contains(word)))
  }
}

import tasks
import ./ballots { ballot }
import ./report
import ./typist { Entry, Layout }

// A chart with the usual axes, and a blank row after each of these.
fn chart(voter: Str, rows: [Str]) -> Text {
  "# {voter}\nbetter\n|\n{rows.map(row => "|{row}\n|\n").join("")}+{"-".repeat(30)} hard\n"
}

fn board_of(contents: Str) -> Board { line_up(sections.split("team", contents)) }

test "ideas are matched across spellings, and one that's left out has no rating" {
  board = board_of(
    chart("Ann", ["Search", "      Dark mode", "  API"]) + chart("Bob", ["dark-mode  SEARCH"])
  )
  expect board.ideas == ["API", "Dark mode", "Search"]
  expect board.ballots == [ballot("Ann", "2/3 3/2 1/1"), ballot("Bob", "- 1/1 2/1")]
}

test "a likely typo gets a warning, unless someone has both spellings" {
  typo = chart("Ann", ["Search"]) + chart("Bob", ["Serach"])
  expect board_of(typo).warnings
    == ["\"Search\" and \"Serach\" are taken as two ideas, though nobody has both"]
  expect board_of(typo + chart("Cy", ["Search  Serach"])).warnings.is_empty()
}

test "nobody gets two votes" {
  expect board_of(chart("Ann", ["API", "  api"])) fails Refusal {
    message: "team:6:4: \"api\" is on Ann's chart twice",
  }

  expect board_of(chart("Ann", ["API"]) + chart("ann", ["API"])) fails Refusal { .. }
}

test "one person's chart shows how another's names wrap, whichever comes first" {
  (ann, bob) = (chart("Ann", ["Single\n|Sign On\n|API"]), chart("Bob", ["Single sign-on  API"]))
  board = board_of(each(ann + bob, bob + ann))
  expect board.ideas == ["API", "Single sign-on"]
  expect board.warnings.is_empty()
}

const idea_names: List<Text> = [
  "Add new API", "Fix the CLI", "Log all Ops", "map our ETL", "Tag any doc",
]

// A teammate who has each name on one line, so that every wrap can be read without a guess.
fn teammate() -> Text { chart("Bob", idea_names.map(name => name[..])) }

// Two names can't be typed in one place, so the later one is left out.
fn typable(entries: [Entry?]) -> List<Entry?> {
  var taken = Set<(Int, Int)>()
  entries.map(entry => if entry is some(at) and taken.add((at.effort, at.benefit)) {
    at
  } else {
    none
  })
}

test "size, direction and style never change a chart's rankings" (
  wanted: [Entry?; 5],
  layout: Layout,
) {
  entries = typable(wanted)
  placed = entries.filter_map(entry => entry)
  expected = entries.map(entry => {
    own = entry else return none
    Rating {
      effort: 1 + placed.count(other => other.effort < own.effort),
      benefit: 1 + placed.count(other => other.benefit > own.benefit),
    }
  })

  board = board_of("# Ann\n{typist.type_up(idea_names, entries, layout)}{teammate()}")
  expect board.ideas == idea_names
  expect board.ballots[0].ratings == expected
  expect board.warnings.size == Int(placed.is_empty())
  expect board.warnings.all(warning => warning.ends_with("this chart has no ideas on it"))
}

const busy_chart = """
  high benefit
   ^  * Search      .-- Dark
   |  Notifi-       |   mode
   |  cations   *---+---- [C++]
   |   \\            v
   |    *   Offline   o API
   +---------------------------> 10
   easy     <- ease        hard
  """

const keys = "-|+/\\*ox^v<>.'[]()\"\t\n #a1"

// Any typing mistake has to end in a report or a refusal, and not in a panic or a hang.
test "a damaged chart is read or refused" (slips: List<(u16, u8, Bool)>) {
  var typed = copy busy_chart.bytes
  for (position, key, is_inserted) in slips {
    (at, byte) = (Int(position) % typed.size, keys[Int(key) % keys.size])
    if is_inserted { typed.insert(at, byte) } else { typed[at] = byte }
  }

  contents = "{typed.utf8_lossy()}\n{teammate()}"
  _ = tasks.isolated(limits: tasks.Limits { cpu: :total(5s), memory: 1 << 28 }, () => {
    board = board_of(contents) catch Refusal(_) { return 0 }
    report.compose(board, 5).size
  })
}

expect board_of(busy_chart).ideas
  == ["API", "C++", "Dark mode", "Notifications", "Offline", "Search"]

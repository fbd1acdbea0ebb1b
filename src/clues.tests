import ./arrows { Arrows }

const end_names = [(north, "top"), (south, "bottom"), (west, "left"), (east, "right")]

fn Place.describe(self) -> Text {
  if end_names.first_where(((way, _)) => @end == way) is some((_, name)) {
    name
  } else {
    @axis.name
  }
}

// Lists the labels of a chart, each with the places that it may be for.
fn labels(chart: Str) -> Text {
  var grid = Grid(chart.lines().map(line => Text(line)), 0)
  frame = frames.find(edit grid) else panic("it has axes")
  titles = take_spelled_titles(edit grid, frame)
  var all = (titles + grid.phrases()).filter_map(phrase => clue(frame, phrase))
  leaders = Set<Point>()
  drawing = Arrows(grid, frame, leaders, all.map(label => label.phrase), [])
  for edit label in all { drawing.aim(edit label, [label.phrase]) }
  all
    .map(found => "{found.phrase.text}: {found.places.map(place => place.describe()).join("/")}")
    .join(", ")
}

test "a label in a corner may be for either axis" {
  expect labels("""
    high |
         |   Search
         |
     low +---------------------------
         hard      effort        easy
    """)
    == "high: top, low: bottom/left, hard: left/bottom, effort: horizontal, easy: right"
}

test "a cross has its labels at the ends of its lines" {
  expect labels("""
                high value
                    |
    easy -----------+----------- hard
         More       |
                    | low
    """)
    == "high value: top, easy: left, hard: right, More: left, low: bottom"
}

test "an arrow says which end a title is for" {
  expect labels("""
    Benefit |
       |    |
       v    |
            +---------------------------
                     <-- Effort
    """)
    == "Benefit: bottom, Effort: left"
}

test "a title may be spelled downward" {
  expect labels("E |\nf |\nf |\no |\nr |\nt |\n  +-----") == "Effort: vertical"
}

test "words and numbers in the middle of a chart are ideas" {
  expect labels("|\n|        Value\n| More\n|\n|  2027\n+---------------------") == ""
}

import ./readings { axes_of }

const end_names = [(north, "top"), (south, "bottom"), (west, "left"), (east, "right")]

fn Place.describe(self) -> Text {
  if end_names.first_where(((way, _)) => @end == way) is some((_, name)) {
    name
  } else {
    @axis.name
  }
}

// Lists the labels of a chart, each with the places that it may be for.
fn labels(chart: Str) -> Text {
  axes_of(chart.lines().map(line => Text(line))).1
    .map(found => "{found.phrase.text}: {found.places.map(place => place.describe()).join("/")}")
    .join(", ")
}

test "a label in a corner may be for either axis" {
  expect labels("""
    high |
         |   Search
         |
     low +---------------------------
         hard      effort        easy
    """)
    == "high: top, low: bottom/left, hard: left/bottom, effort: horizontal, easy: right"
}

test "a cross has its labels at the ends of its lines" {
  expect labels("""
                high value
                    |
    easy -----------+----------- hard
         More       |
                    | low
    """)
    == "high value: top, easy: left, hard: right, More: left, low: bottom"
}

test "an arrow says which end a title is for" {
  expect labels("""
    Benefit |
       |    |
       v    |
            +---------------------------
                     <-- Effort
    """)
    == "Benefit: bottom, Effort: left"
}

test "a title may be spelled downward" {
  expect labels("E |\nf |\nf |\no |\nr |\nt |\n  +-----") == "Effort: vertical"
}

test "words and numbers in the middle of a chart are ideas" {
  expect labels("|\n|        Value\n| More\n|\n|  2027\n+---------------------") == ""
}

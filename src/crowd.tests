// Types up a chart whose spots are too close for their names. As a person would, it tries each name
// where it's wanted, and then on other leader lines, until there's room.
import ./typist { Layout }

// Ten names of many lengths. They're in a board's order if the acronym comes before "Bulk".
pub fn names_with(acronym: Str) -> List<Text> {
  [
    "A/B tests",
    acronym,
    "Bulk Edit",
    "Dark mode",
    "Export to CSV",
    "More themes",
    "offline sync",
    "Reduce hosting cost",
    "Search",
    "Single sign-on for teams",
  ]
}

pub type Level = Int where 0 <= it <= 4
type Width = Int where 0 <= it <= 20
type Length = Int where 0 <= it <= 9
type Turn = Int where 0 <= it <= 11
pub type Alignment = left | middle | right

// The name wraps at `width`, and `length` and `turn` say which leader line is tried first.
pub data Wish {
  effort: Level,
  benefit: Level,
  width: Width,
  alignment: Alignment,
  length: Length,
  turn: Turn,
}

// The way that a leader line leaves its marker, and the way that it then bends, if it does.
data Route { down: Int, right: Int, bend: Int = 0 }

const routes = [
  Route { down: 0, right: 1 },
  Route { down: 0, right: -1 },
  Route { down: -1, right: 0 },
  Route { down: 1, right: 0 },
  Route { down: -1, right: 1 },
  Route { down: 1, right: -1 },
  Route { down: -1, right: -1 },
  Route { down: 1, right: 1 },
  Route { down: -1, right: 0, bend: 1 },
  Route { down: 1, right: 0, bend: -1 },
  Route { down: -1, right: 0, bend: -1 },
  Route { down: 1, right: 0, bend: 1 },
]

const longest_line = 9

// A `shaft` is a straight piece of a line that's not at its end, so another line may cross there.
type Kind = letter | marker | corner | tip | shaft

// The axes have no owner.
data Ink { row: Int, column: Int, glyph: u8, kind: Kind, owner: Int? }

fn wrapped(name: Str, width: Int) -> List<Text> {
  var lines = List<Text>()
  for word in name.words() {
    if lines.last() is some(last) and last.size + 1 + word.size <= width {
      lines[lines.size - 1].add(" {word}")
    } else {
      lines.push(word)
    }
  }

  lines
}

fn indent(alignment: Alignment, room: Int) -> Int {
  match alignment {
    :left => 0
    :middle => room / 2
    :right => room
  }
}

fn stroke(route: Route) -> u8 {
  if route.down == 0 { return '-' }
  if route.right == 0 { '|' } else if route.down == route.right { '\\' } else { '/' }
}

// The leader line and the name for a marker. With a length of 0, the name is right beside it.
fn label(marker: Ink, name: Str, wish: Wish, route: Route, length: Int) -> List<Ink> {
  var inks = List<Ink>(), at = marker
  for step in 1..=length {
    kind: Kind = if step == 1 or step == length { :tip } else { :shaft }
    (row, column) = (at.row + route.down, at.column + route.right)
    at = Ink { ..at, row, column, glyph: stroke(route), kind }
    inks.push(at)
  }

  if route.bend != 0 {
    at = Ink { ..at, row: at.row + route.down, glyph: '+', kind: :corner }
    inks.push(at)
    for _ in 0..2 {
      at = Ink { ..at, column: at.column + route.bend, glyph: '-', kind: :tip }
      inks.push(at)
    }
  }

  // The line leads to the name's nearest line, or from the side to its longest.
  lines = wrapped(name, wish.width)
  side = if route.down == 0 { route.right } else { route.bend }
  longest = lines.find_max_by(line => line.size) else panic("a name has a word")
  nearest = if side != 0 { longest } else if route.down < 0 { lines.size - 1 } else { 0 }
  size = lines[nearest].size
  (row, column) = match side {
    0 => (at.row + route.down, at.column + route.right - size / 2)
    1 => (at.row, at.column + 2)
    else => (at.row, at.column - 1 - size)
  }

  for index, line in lines {
    start = column + indent(wish.alignment, size - line.size)
    for offset, glyph in line.bytes {
      inks.push(Ink {
        ..at,
        row: row + index - nearest,
        column: start + offset,
        glyph,
        kind: :letter,
      })
    }
  }

  inks
}

type Sheet { bottom: Int, right: Int, inks: Map<(Int, Int), Ink> }

fn is_crossing(a: Ink, b: Ink) -> Bool {
  a.kind is :shaft and b.kind is :shaft and [a.glyph, b.glyph] is ['-', '|'] | ['|', '-']
}

// Whether there's a corner above or below, with nothing between but lines that run across.
fn Sheet.faces_corner(self, ink: Ink, down: Int) -> Bool {
  var row = ink.row + down
  while @inks.get((row, ink.column)) is some(other) {
    if other.kind is :corner { return true }
    if other.kind is :letter | :marker or other.glyph == '|' { break }
    row += down
  }

  false
}

// Lines may cross or run side by side, and anything may be right above anything else, except that
// two corners would make one line. On a row, all but lines are two spaces apart.
fn Sheet.has_room(self, ink: Ink) -> Bool {
  if not (typist.top < ink.row < @bottom and typist.left < ink.column < @right) { return false }
  corners = [-1, 1].count(down => @faces_corner(ink, down))
  if corners > (if ink.kind is :corner { 0 } else { 1 }) { return false }
  [-2, -1, 0, 1, 2].all(right => {
    other = @inks.get((ink.row, ink.column + right)) else return true
    if right == 0 { return is_crossing(ink, other) }
    other.owner == ink.owner or (ink.kind is :tip | :shaft and other.kind is :tip | :shaft)
  })
}

// Returns false if there's no room for the name anywhere.
fn Sheet.add_label(edit self, marker: Ink, name: Str, wish: Wish) -> Bool {
  for extra in 0..=longest_line {
    length = (wish.length + extra) % (longest_line + 1)
    for turn in 0..routes.size {
      route = routes[(wish.turn + turn) % routes.size]
      if length == 0 and route.down != 0 { continue }
      inks = label(marker, name, wish, route, length)
      if not inks.all(ink => @has_room(ink)) { continue }
      for ink in inks { @inks[(ink.row, ink.column)] = ink }
      return true
    }
  }

  false
}

// The chart, and the wishes that there was room for.
pub fn type_up(names: [Text], wishes: [Wish], layout: Layout) -> (Text, List<Wish?>) {
  columns = List.filled_by(5, level => 45 + 4 * level + layout.extra_columns[..level + 1].sum())
  rows =
    List.filled_by(5, level => 12 + level + layout.extra_rows[..level + 1].sum(extra => extra / 3))
  (bottom, right) = (rows[4] + 10, columns[4] + 30)
  var canvas = layout.axes(bottom, right, (rows[1] + 1, columns[1] + 3))
  var sheet = Sheet { bottom, right, inks: Map() }
  for row, line in canvas.rows {
    for column, glyph in line {
      if glyph != ' ' {
        sheet.inks[(row, column)] = Ink { row, column, glyph, kind: :shaft, owner: none }
      }
    }
  }

  // The markers come first, and may stand on an axis. Of two at one spot, the later is left out.
  var markers = List<Ink?>()
  for owner, wish in wishes {
    (down, across) = layout.levels(wish.effort, wish.benefit, 4)
    marker = Ink { row: rows[down], column: columns[across], glyph: '*', kind: :marker, owner }
    is_taken = sheet.inks.get((marker.row, marker.column))?.kind == Kind.marker
    if not is_taken { sheet.inks[(marker.row, marker.column)] = marker }
    markers.push(if is_taken { none } else { marker })
  }

  var typed = List<Wish?>()
  for owner, wish in wishes {
    has_label = markers[owner] is some(marker) and sheet.add_label(marker, names[owner], wish)
    typed.push(if has_label { wish } else { none })
  }

  for _, ink in sheet.inks {
    if ink.owner is some(owner) and typed[owner] is not none {
      canvas.write(ink.row, ink.column, "{Char(ink.glyph)}")
    }
  }

  (canvas.text(), typed)
}

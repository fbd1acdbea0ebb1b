// Types up a chart from known positions, in many layouts, for the tests of the whole reader.
import ./votes { Rating }

pub type Level = Int where 0 <= it <= 3
type Stretch = Int where 0 <= it <= 5
pub type Shape = corner | cross | box
pub type Wording = phrases | titles | numbers

pub type Style =
  | bare
  | bare_wrapped
  | marker_before
  | marker_after
  | marker_wrapped
  | leader_across
  | leader_up
  | leader_slanted
  | arrow_bent

pub data Entry { effort: Level, benefit: Level, style: Style }

// The stretches are extra blank columns and rows before each level, and after the last.
pub data Layout {
  shape: Shape,
  wording: Wording,
  is_swapped: Bool,
  runs_leftward: Bool,
  runs_downward: Bool,
  extra_columns: [Stretch; 5],
  extra_rows: [Stretch; 5],
}

pub data Canvas { rows: List<List<u8>> = [] }

pub fn Canvas.write(edit self, row: Int, column: Int, text: Str) {
  if @rows.size <= row { @rows.grow_to(row + 1, []) }
  edit line = @rows[row]
  if line.size < column + text.size { line.grow_to(column + text.size, ' ') }
  for offset, byte in text.bytes { line[column + offset] = byte }
}

pub fn Canvas.text(self) -> Text { @rows.map(line => "{line.utf8_lossy()}\n").join("") }

// The edges of a chart.
pub data Area { top: Int, bottom: Int, left: Int, right: Int }

// Draws a line from edge to edge along each of these rows and columns, with a + where two meet.
pub fn Canvas.draw_lines(edit self, area: Area, rows: [Int], columns: [Int]) {
  for row in rows {
    @write(row, area.left, "-".repeat(area.right - area.left + 1))
  }

  for column in columns {
    for row in area.top..=area.bottom {
      @write(row, column, if rows.has(row) { "+" } else { "|" })
    }
  }
}

// Each name is three words of three letters.
fn Canvas.place(edit self, row: Int, column: Int, name: Str, style: Style) {
  strokes: List<(Int, Int, Text)> = match style {
    :bare => [(0, -5, name)]
    :bare_wrapped => [(-1, -1, name[..3]), (0, -1, name[4..7]), (1, -1, name[8..])]
    :marker_before => [(0, 0, "* {name}")]
    :marker_after => [(0, -12, "{name} x")]
    :marker_wrapped => [(0, 0, "o {name[..7]}"), (1, 2, name[8..])]
    :leader_across => [(0, 0, "*-- {name[..3]}"), (1, 4, name[4..])]
    :leader_up => [(-2, -3, name), (-1, 0, "|"), (0, 0, "*")]
    :leader_slanted => [(0, 0, "*"), (1, -1, "/"), (2, -12, name)]
    :arrow_bent => [(0, 0, "^"), (1, 0, "|"), (2, -14, "{name} --+")]
  }

  for (down, right, text) in strokes { @write(row + down, column + right, text) }
}

// The labels of an axis's low end and its high end.
fn end_labels(wording: Wording, scale: Str) -> (Text, Text) {
  match wording {
    :phrases => ("low {scale}", "high {scale}")
    :titles => ("low", "high")
    :numbers => ("1", "10")
  }
}

pub const top = 2
pub const left = 16

// The labeled axes, with no ideas yet. `middle` is where a cross's lines or a box's dividers meet.
pub fn Layout.axes(self, bottom: Int, right: Int, middle: (Int, Int)) -> Canvas {
  (middle_row, middle_column) = middle
  (line_rows, line_columns): (List<Int>, List<Int>) = match @shape {
    :corner => ([bottom], [left])
    :cross => ([middle_row], [middle_column])
    :box => ([top, middle_row, bottom], [left, middle_column, right])
  }

  var canvas = Canvas {}
  canvas.draw_lines(Area { top, bottom, left, right }, line_rows, line_columns)

  (across, upright) = if @is_swapped { ("benefit", "effort") } else { ("effort", "benefit") }
  var (at_left, at_right) = end_labels(@wording, across)
  var (at_bottom, at_top) = end_labels(@wording, upright)
  if @runs_leftward { swap(edit at_left, edit at_right) }
  if @runs_downward { swap(edit at_bottom, edit at_top) }
  if @shape is :cross {
    canvas.write(middle_row, left - 1 - at_left.size, at_left)
    canvas.write(middle_row, right + 2, at_right)
    canvas.write(top - 1, middle_column - 1, at_top)
    canvas.write(bottom + 1, middle_column - 1, at_bottom)
    if @wording is not :phrases { canvas.write(top - 2, middle_column - 2, upright) }
  } else {
    canvas.write(bottom + 1, left, at_left)
    canvas.write(bottom + 1, right - at_right.size, at_right)
    canvas.write(top, left - 1 - at_top.size, at_top)
    canvas.write(bottom, left - 1 - at_bottom.size, at_bottom)
    if @wording is not :phrases { canvas.write(bottom + 2, middle_column - 2, across) }
  }

  canvas
}

// How many levels from the top and from the left an idea is typed, if the last level is `highest`.
pub fn Layout.levels(self, effort: Int, benefit: Int, highest: Int) -> (Int, Int) {
  (x, y) = if @is_swapped { (benefit, effort) } else { (effort, benefit) }
  (if @runs_downward { y } else { highest - y }, if @runs_leftward { highest - x } else { x })
}

pub fn type_up(names: [Text], entries: [Entry?], layout: Layout) -> Text {
  columns =
    List.filled_by(5, level => left + 17 + 34 * level + layout.extra_columns[..level + 1].sum())
  rows = List.filled_by(5, level => top + 4 + 8 * level + layout.extra_rows[..level + 1].sum())
  var canvas = layout.axes(rows[4] - 4, columns[4] - 17, (rows[2] - 4, columns[2] - 17))
  for index, entry in entries {
    placed = entry else continue
    (down, right) = layout.levels(placed.effort, placed.benefit, 3)
    canvas.place(rows[down], columns[right], names[index], placed.style)
  }

  canvas.text()
}

// Two names can't be typed in one place, so the later one is left out.
pub fn typable(entries: [Entry?]) -> List<Entry?> {
  var taken = Set<(Int, Int)>()
  entries.map(entry => if entry is some(at) and taken.add((at.effort, at.benefit)) {
    at
  } else {
    none
  })
}

// The ratings for ideas with this much effort and benefit.
pub fn model_ratings(amounts: [(Int, Int)?]) -> List<Rating?> {
  placed = amounts.filter_map(amount => amount)
  amounts.map(amount => {
    (effort, benefit) = amount else return none
    Rating {
      effort: 1 + placed.count(other => other.0 < effort),
      benefit: 1 + placed.count(other => other.1 > benefit),
    }
  })
}

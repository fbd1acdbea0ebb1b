// A sketch as the cells that its author saw on the screen.
import unicode
import ./marks { Cell, Mark, Step }
import ./remarks { Point, Remark }

pub const tab_width = 8

pub fn moved(point: Point, step: Step, times: Int = 1) -> Point {
  Point { row: point.row + step.down * times, column: point.column + step.right * times }
}

// Rows may differ in length, and everything beyond them is blank.
pub type Grid { first_row: Int, rows: List<List<Cell>> }

// `first_row` is where the lines start in their file.
pub fn Grid.new(lines: [Text], first_row: Int) -> Grid {
  var rows = List<List<Cell>>(), open_brackets = 0
  for index, line in lines {
    above = if rows.last() is some(last) { last[..] } else { [] }
    row = marks.classify(
      glyphs(line, Point { row: first_row + index, column: 0 }),
      above,
      open_brackets > 0,
    )
    rows.push(row)
    open_brackets += line.count("[") - line.count("]")
  }

  Grid { first_row, rows }
}

// Returns one glyph for each column of the screen, for text that's typed at `from`.
fn glyphs(line: Str, from: Point) -> List<Text> {
  var cells = List<Text>()
  for glyph in unicode.graphemes(line) {
    if glyph == "\t" {
      cells.grow_by(tab_width - (from.column + cells.size) % tab_width, " ")
      continue
    }

    if glyph.chars.any(c => c.is_unsafe_to_print()) {
      fail Remark {
        at: moved(from, marks.east, cells.size),
        message: "there's a control character here",
      }
    }

    for part in 0..unicode.display_width(glyph) {
      // A wide space is blank in both of its columns.
      cells.push(if part == 0 or unicode.trim(glyph).is_empty() { glyph } else { "" })
    }
  }

  cells
}

// The cell after text that's typed at `from`. Fails with a Remark at a control character.
pub fn end_of(text: Str, from: Point) -> Point { moved(from, marks.east, glyphs(text, from).size) }

fn Grid.cell(self, at: Point) -> read Cell? { (try @rows.get(at.row - @first_row)).get(at.column) }

pub fn Grid.width(self, row: Int) -> Int { @rows[row - @first_row].size }

pub fn Grid.blank_row_after(self, row: Int) -> Int {
  rest = @rows[row + 1 - @first_row..]
  row + 1 + (rest.find_where(cells => cells.all(cell => cell.mark is :blank)) else rest.size)
}

pub fn Grid.mark(self, at: Point) -> Mark { @cell(at)?.mark else :blank }

pub fn Grid.glyph(self, at: Point) -> Str {
  if @cell(at) is some(cell) { cell.glyph } else { " " }
}

// Changes the mark of a cell that isn't blank.
pub fn Grid.set_mark(edit self, at: Point, mark: Mark) {
  @rows[at.row - @first_row][at.column].mark = mark
}

// In reading order.
pub fn Grid.points_where(self, is_wanted: fn(Mark) -> Bool) -> List<Point> {
  var points = List<Point>()
  for index, row in @rows {
    for column, cell in row {
      if is_wanted(cell.mark) { points.push(Point { row: @first_row + index, column }) }
    }
  }

  points
}

// Words on one row, with single spaces between them. `first` and `last` are columns.
pub data Phrase { text: Text, row: Int, first: Int, last: Int }

pub fn Phrase.start(self) -> Point { Point { row: @row, column: @first } }

pub fn Phrase.cells(self) -> List<Point> {
  List.filled_by(@last - @first + 1, offset => Point { row: @row, column: @first + offset })
}

// In reading order.
pub fn Grid.phrases(self) -> List<Phrase> {
  var phrases = List<Phrase>()
  for at in @points_where(mark => mark is :text) {
    follows_space = @is_space_in_phrase(moved(at, marks.west))
    if not follows_space and @mark(moved(at, marks.west)) is not :text {
      phrases.push(Phrase { text: "", row: at.row, first: at.column, last: at.column })
    }

    edit phrase = phrases[phrases.size - 1]
    if follows_space { phrase.text.add(" ") }
    phrase.text.add(@glyph(at))
    phrase.last = at.column
  }

  phrases
}

fn Grid.is_space_in_phrase(self, at: Point) -> Bool {
  (before, after) = (moved(at, marks.west), moved(at, marks.east))
  @mark(at) is :blank
    and @mark(before) is :text
    and @mark(after) is :text
    and not (@glyph(before) == "]" and @glyph(after) == "[")
}

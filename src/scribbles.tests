// Types a small chart, and then adds to it wherever there's room, for the tests of what I'm told.
import ./typist { Canvas, Layout, left, top }

pub type Row = Int where 0 <= it <= 21
pub type Column = Int where 0 <= it <= 90

const bottom = 16
const right = 70

pub type Sheet { canvas: Canvas, layout: Layout }

// The chart starts with one idea, which is API.
pub fn Sheet.new(layout: Layout) -> Sheet {
  var canvas = layout.axes(bottom, right, (9, 43))
  canvas.write(top + 1, left + 3, "* API")
  Sheet { canvas, layout }
}

pub fn Sheet.text(self) -> Text { @canvas.text() }

// By README.md's rule: above, below or behind the axes. The open end of an axis runs on.
pub fn Sheet.is_outside(self, row: Int, column: Int) -> Bool {
  is_beside = not left <= column <= right
  not top <= row <= bottom or match @layout.shape {
    :corner => column < left or (is_beside and row == bottom)
    :cross => is_beside and row == 9
    :box => is_beside
  }
}

// Writes the text and returns true, unless it would be near something else, or would add dashes to
// the row of an axis and so make that longer.
pub fn Sheet.add(edit self, row: Int, column: Int, text: Str) -> Bool {
  is_on_axis = @canvas.rows.get(row) is some(line) and line.has('+')
  if is_on_axis and text.has('-') { return false }
  for near, line in @canvas.rows {
    if (near - row).abs() > 2 { continue }
    for at, glyph in line {
      is_in_the_way = glyph != ' ' and (near == row or glyph is not '-' | '|' | '+')
      if is_in_the_way and column - 4 <= at < column + text.size + 4 { return false }
    }
  }

  @canvas.write(row, column, text)
  true
}

// Types up a chart of two ideas in many layouts, with the given ticks and title on one of its axes.
import ./typist { Area, Canvas, Shape }
import ./votes { Scale }

// How far along its axis a title stands, from the left or the top.
pub type Slot = Int where 0 <= it <= 4

// The ticks are evenly spaced, in the way that the axis runs. `note` follows the title, and `key`
// has a place of its own.
pub data Marking { ticks: List<Text>, note: Text = "", key: Text = "", key_slot: Slot = 0 }

// An end may be called "high", "hard" or "high effort".
pub type Phrasing = plain | own_word | with_scale

pub fn Phrasing.degree(self, scale: Scale, is_high: Bool) -> Text {
  plain = if is_high { "high" } else { "low" }
  match (self, scale) {
    (:plain, _) => plain
    (:with_scale, _) => "{plain} {scale.name}"
    (:own_word, :effort) => if is_high { "hard" } else { "easy" }
    (:own_word, :benefit) => if is_high { "best" } else { "worst" }
  }
}

type Arrow = absent | forward | backward

// The other axis runs the usual way, and has words or numbers at its ends.
pub data Drawing {
  shape: Shape,
  scale: Scale,
  is_upright: Bool,
  is_reversed: Bool,
  arrow: Arrow,
  title_slot: Slot,
  is_other_numbered: Bool,
}

const top = 2
const bottom = 26
const left = 60
const right = 260

// Where the horizontal axis and the vertical one meet.
fn Drawing.origin(self) -> (Int, Int) {
  if @shape is :cross { ((top + bottom) / 2, (left + right) / 2) } else { (bottom, left) }
}

fn Drawing.draw_axes(self, edit canvas: Canvas) {
  (row, column) = @origin()
  rows: List<Int> = if @shape is :box { [top, row] } else { [row] }
  columns: List<Int> = if @shape is :box { [column, right] } else { [column] }
  canvas.draw_lines(Area { top, bottom, left, right }, rows, columns)

  // Only a cross has a loose end on the left and at the bottom, and a box has none.
  match (@shape, @arrow, @is_upright) {
    (:corner | :cross, :forward, false) => canvas.write(row, right, ">")
    (:corner | :cross, :forward, true) => canvas.write(top, column, "^")
    (:cross, :backward, false) => canvas.write(row, left, "<")
    (:cross, :backward, true) => canvas.write(bottom, column, "v")
    else => {}
  }
}

// The ticks run from the left.
fn Drawing.label_across(self, edit canvas: Canvas, ticks: [Text], title: Str, slot: Slot) {
  row = @origin().0
  for index, tick in ticks {
    canvas.write(row + 1, left + index * (right - left - tick.size) / (ticks.size - 1), tick)
  }

  title_row = if @shape is :cross { row - 1 } else { row + 2 }
  start = if @shape is :cross { [0, 45, 103, 125, 165][slot] } else { 40 * slot }
  canvas.write(title_row, left + start, title)
}

// The ticks run from the bottom.
fn Drawing.label_upright(self, edit canvas: Canvas, ticks: [Text], title: Str, slot: Slot) {
  column = @origin().1
  for index, tick in ticks {
    // Where a tick is typed over the other axis, only a space tells its sign from the line.
    typed = if tick.starts_with("-") { " {tick}" } else { tick }
    canvas.write(bottom - index * (bottom - top) / (ticks.size - 1), column - 1 - typed.size, typed)
  }

  if slot == 0 { return canvas.write(top - 1, column - 1, title) }
  start = if @shape is :cross { column + 2 } else { 0 }
  canvas.write([top, top + 8, bottom - 8, bottom][slot - 1], start, title)
}

// Each slot is clear of the title's, though it may be right under it.
fn Drawing.key_place(self, slot: Slot) -> (Int, Int) {
  (row, column) = @origin()
  match (@is_upright, @shape) {
    (false, :cross) => (row - 1, left + [12, 56, 72, 135, 175][slot])
    (false, _) => (row + 3, left + 40 * slot)
    (true, :corner | :cross) if slot == 0 => (top - 2, column - 1)
    (true, _) => (
      [top + 1, top + 4, top + 9, bottom - 7, bottom - 1][slot],
      if @shape is :cross { column + 2 } else { 0 },
    )
  }
}

pub fn Drawing.typed(self, marking: Marking) -> Text {
  var canvas = Canvas {}
  @draw_axes(edit canvas)
  canvas.write(top + 3, left + 20, "* Search")
  canvas.write(bottom - 3, right - 30, "* Rewrite")

  ticks = if @is_reversed { marking.ticks.reversed() } else { marking.ticks }
  title = "{@scale.name} {marking.note}"
  other_ticks: List<Text> = if @is_other_numbered { ["1", "50", "99"] } else { ["low", "high"] }
  other_title = if @scale is :effort { "benefit" } else { "effort" }
  if @is_upright {
    @label_upright(edit canvas, ticks, title.trim(), @title_slot)
    @label_across(edit canvas, other_ticks, other_title, 1)
  } else {
    @label_across(edit canvas, ticks, title.trim(), @title_slot)
    @label_upright(edit canvas, other_ticks, other_title, 2)
  }

  if not marking.key.is_empty() {
    (row, column) = @key_place(marking.key_slot)
    canvas.write(row, column, marking.key)
  }

  canvas.text()
}

// Finds a chart's axes, whether they're drawn as an L, a cross or a box.
import ./captions
import ./grid { Grid, moved }
import ./marks { Step, east, south }
import ./remarks { Point }

// The edges of a chart, and its lines: the axes, and any borders and dividers.
pub data Frame {
  top: Int,
  bottom: Int,
  left: Int,
  right: Int,
  rows: List<Int>,       // the rows that have a horizontal line
  columns: List<Int>,    // the columns that have a vertical one
  arrows: List<Step>,    // the ways that their arrowheads point
  upright: List<Point>,  // the cells of the vertical axis, from the top
}

// Names often run past the end of an axis, so the left and right are open unless a line closes
// them.
pub fn Frame.contains(self, at: Point) -> Bool {
  if not @top <= at.row <= @bottom { return false }
  if @left <= at.column <= @right { return true }
  edge = if at.column < @left { @left } else { @right }
  not @columns.has(edge) and not @rows.has(at.row)
}

// A box may have dividers, and one of its sides may be open.
pub fn Frame.is_box(self) -> Bool { @rows.has(@top) and @rows.has(@bottom) }

// All the strokes of one row or column that run along it. Names and markers may interrupt them.
data Line { way: Step, first: Point, last: Point, strokes: Int }

fn Line.length(self) -> Int {
  (@last.row - @first.row) + (@last.column - @first.column) + 1
}

fn Line.cells(self, grid: Grid) -> List<Point> {
  List
    .filled_by(@length(), distance => moved(@first, @way, distance))
    .filter(at => grid.mark(at).runs(@way) or grid.mark(at) is :joint)
}

// Keyed by row if `way` is east, and otherwise by column.
fn lines_along(grid: Grid, way: Step) -> Map<Int, Line> {
  var lines = Map<Int, Line>()
  for at in grid.points_where(mark => mark.runs(way) or mark is :joint) {
    key = if way == east { at.row } else { at.column }
    edit line = lines.get_or_insert(key, Line { way, first: at, last: at, strokes: 0 })
    line.last = at
    if grid.mark(at) is not :joint { line.strokes += 1 }
  }

  lines.retain((_, line) => line.strokes >= 2)
  lines
}

// A line that ends at a marker is more likely a leader line than an axis.
fn Line.ends_at_marker(self, grid: Grid) -> Bool { @reach(grid) != (@first, @last) }

// Whether a line that ends here, heading `way`, meets some text or turns off toward it.
fn leads_to_text(grid: Grid, end: Point, way: Step) -> Bool {
  if grid.mark(end) is :joint {
    side = if way.down == 0 { south } else { east }
    return grid.mark(moved(end, side)).runs(side) != grid.mark(moved(end, side, -1)).runs(side)
  }

  gap = if way.down == 0 and grid.mark(moved(end, way)) is :blank { 1 } else { 0 }
  grid.mark(moved(end, way, gap + 1)) is :text
}

// Two leader lines, as in "API ---*    *--- Sync", may together be as long as an axis.
fn Line.is_pair_of_leaders(self, grid: Grid) -> Bool {
  if not leads_to_text(grid, @first, @way.opposite()) or not leads_to_text(grid, @last, @way) {
    return false
  }

  var follows_marker = false
  for distance in 0..@length() {
    mark = grid.mark(moved(@first, @way, distance))
    if mark is :marker and follows_marker { return true }
    if mark is :marker or mark.runs(@way) { follows_marker = mark is :marker }
  }

  false
}

fn Line.may_be_leader(self, grid: Grid) -> Bool {
  @ends_at_marker(grid) or @is_pair_of_leaders(grid)
}

// The line's two ends, counting a marker that stands on one.
fn Line.reach(self, grid: Grid) -> (Point, Point) {
  (before, after) = (moved(@first, @way, -1), moved(@last, @way))
  (
    if grid.mark(before) is :marker { before } else { @first },
    if grid.mark(after) is :marker { after } else { @last },
  )
}

// The axes are the two lines that meet and span the largest area.
fn find_axes(grid: Grid, rows: Map<Int, Line>, columns: Map<Int, Line>) -> (Line, Line)? {
  var axes: (Line, Line)? = none, largest_area = 0
  for row, across in rows {
    for column in across.first.column - 1..=across.last.column + 1 {
      upright = columns.get(column) else continue
      area = across.length() * upright.length()
      if area <= largest_area or not upright.first.row - 1 <= row <= upright.last.row + 1 {
        continue
      }

      may_be_leader = across.may_be_leader(grid) or upright.may_be_leader(grid)
      if may_be_leader and grid.mark(Point { row, column }) is not :joint | :marker { continue }
      axes = (across, upright)
      largest_area = area
    }
  }

  axes
}

// How far a line may stop short of an edge, or stick out past it. Cells are twice as tall as wide.
const row_slack = 1
const column_slack = 2

// Whether a line other than the axes crosses the whole chart, as a border or a divider does.
fn Frame.is_crossed_by(self, line: Line, grid: Grid) -> Bool {
  (place, low_edge, high_edge) = if line.way == east {
    (line.first.row, @top, @bottom)
  } else {
    (line.first.column, @left, @right)
  }

  // An arrow under the chart, as in "easy ------> hard", can be as long as an axis.
  overhang = if line.way == east { 0 } else { column_slack }
  if not low_edge <= place <= high_edge + overhang { return false }

  (shortfall, slack) = if line.way == east {
    (max(line.first.column - @left, @right - line.last.column), column_slack)
  } else {
    (max(line.first.row - @top, @bottom - line.last.row), row_slack)
  }

  // So can a leader line inside it, but that has no joint on each edge.
  joins_edges = shortfall == 0 and [line.first, line.last].all(end => grid.mark(end) is :joint)
  if low_edge < place < high_edge and not joins_edges and line.may_be_leader(grid) { return false }

  has_arrowhead = [line.first, line.last].any(end => grid.mark(end) is :arrowhead(_))
  shortfall <= (if has_arrowhead { 0 } else { slack }) and line.strokes * 3 >= line.length()
}

// Whether a line has no joint, and leads to some text that's no label, as a leader line does.
fn Line.leads_to_name(self, grid: Grid) -> Bool {
  if @cells(grid).size > @strokes { return false }
  gap = if @way == east { 2 } else { 1 }
  (from, to) = (moved(@first, @way, -gap), moved(@last, @way, gap))
  grid.phrases().any(phrase => {
    from.row <= phrase.row <= to.row
      and from.column <= phrase.last
      and phrase.first <= to.column
      and captions.parse(phrase.text) is none
  })
}

fn Frame.claim_line(edit self, line: Line, is_axis: Bool, edit grid: Grid) {
  // A leader line across the whole chart passes for a divider, but its arrowhead is an idea's.
  is_leader = not is_axis
    and line.cells(grid).any(at => grid.mark(at) is :arrowhead(_))
    and line.leads_to_name(grid)
  if line.way == east { @rows.push(line.first.row) } else { @columns.push(line.first.column) }
  for distance in 0..line.length() {
    at = moved(line.first, line.way, distance)
    mark = grid.mark(at)
    if mark is :arrowhead(way) {
      // One that points across this line is the tip of another, if there's one behind it.
      if mark.runs(line.way) {
        if not is_leader { @arrows.push_unique(way) }
      } else if grid.mark(moved(at, way, -1)).is_line() {
        continue
      }
    }

    if mark.is_line() { grid.set_mark(at, :frame) }
  }
}

// Moves an edge onto a line that's within `slack` of it.
fn snapped(edge: Int, lines: [Int], slack: Int) -> Int {
  lines.first_where(line => (line - edge).abs() <= slack) else edge
}

// Marks the frame's cells in the grid, so that the lines that remain are leader lines. Returns none
// if there are no axes.
pub fn find(edit grid: Grid) -> Frame? {
  (rows, columns) = (lines_along(grid, east), lines_along(grid, south))
  (across, upright) = try find_axes(grid, rows, columns)
  (left, right) = across.reach(grid)
  (top, bottom) = upright.reach(grid)
  var frame = Frame {
    top: min(top.row, left.row),
    bottom: max(bottom.row, left.row),
    left: min(left.column, top.column),
    right: max(right.column, top.column),
    rows: [],
    columns: [],
    arrows: [],
    upright: upright.cells(grid),
  }

  lines = (rows.values() + columns.values()).filter(line => {
    line == across or line == upright or frame.is_crossed_by(line, grid)
  })

  for line in lines {
    frame.claim_line(line, line == across or line == upright, edit grid)
  }

  Frame {
    ..frame,
    bottom: snapped(frame.bottom, frame.rows, row_slack),
    left: snapped(frame.left, frame.columns, column_slack),
    right: snapped(frame.right, frame.columns, column_slack),
  }
}

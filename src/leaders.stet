// Follows the leader lines that join names to their spots. A line may bend, fork, and cross the
// frame or other lines.
import ./grid { Grid, moved }
import ./marks { Mark, Step, east, north, south, west }
import ./page { Page }
import ./remarks { Point, Remark }

// The ways in which a line leaves a cell.
fn arms(mark: Mark) -> List<Step> {
  match mark {
    :stroke(way) | :arrowhead(way) => [way, way.opposite()]
    :joint => [west, east, north, south]
    else => []
  }
}

// A joint with lines on all four sides is where two lines cross. With three, it's a fork.
fn is_crossing(grid: Grid, at: Point) -> Bool {
  grid.mark(at) is :joint and arms(:joint).all(way => {
    side = grid.mark(moved(at, way))
    side.runs(way) or side is :marker
  })
}

// Whether a line that's heading `way` passes over this cell without joining it.
fn is_passed_over(grid: Grid, at: Point, way: Step) -> Bool {
  mark = grid.mark(at)
  if mark is :frame or is_crossing(grid, at) { return true }
  mark is :stroke(_)
    and not mark.runs(way)
    and (arms(mark) + [way]).all(side => grid.mark(moved(at, side)) is not :blank)
}

fn reached(grid: Grid, from: Point, way: Step) -> Point {
  var at = moved(from, way)
  while is_passed_over(grid, at, way) { at = moved(at, way) }
  at
}

// The cell of a line that this arm leads to.
fn continuation(grid: Grid, from: Point, way: Step) -> Point? {
  mark = grid.mark(from)
  if mark == :arrowhead(way) { return none }
  at = reached(grid, from, way)

  // A joint has an arm only where the neighbor has one too, and such a neighbor makes its own link.
  if mark is :joint {
    return if grid.mark(at) is :joint { at } else { none }
  }

  if grid.mark(at).is_line() { return at }

  is_dashed = way.down == 0 and grid.mark(at) is :blank and grid.mark(moved(at, way)).runs(way)
  if is_dashed and grid.mark(moved(at, way)) != :arrowhead(way.opposite()) {
    moved(at, way)
  } else {
    none
  }
}

// Typed lines are rough, so two cells are linked if either one points at the other.
fn links(grid: Grid) -> Map<Point, List<Point>> {
  cells = grid.points_where(mark => mark.is_line()).filter(at => not is_crossing(grid, at))
  var linked = Map<Point, List<Point>>()
  for at in cells { linked[at] = [] }
  for at in cells {
    for way in arms(grid.mark(at)) {
      other = continuation(grid, at, way) else continue
      _ = linked.get_or_insert(at, []).push_unique(other)
      _ = linked.get_or_insert(other, []).push_unique(at)
    }
  }

  linked
}

// The cells of each line.
fn connected(linked: Map<Point, List<Point>>) -> List<List<Point>> {
  var lines = List<List<Point>>(), seen = Set<Point>()
  for start, _ in linked {
    if not seen.add(start) { continue }
    var cells: List<Point> = [start], done = 0
    while done < cells.size {
      for next in linked.get(cells[done]) else panic("every linked cell is a key") {
        if seen.add(next) { cells.push(next) }
      }

      done += 1
    }

    lines.push(cells)
  }

  lines
}

type Target = marker(Point) | phrase(Size)

// What an arm points at. It may stop a little short, or miss by a column.
fn target_of(page: Page, from: Point, way: Step) -> Target? {
  ahead = reached(page.grid, from, way)
  side = Step { down: 0, right: way.right }
  var cells: List<Point> = [ahead]
  if way.down == 0 {
    while cells.size < 3 and page.grid.mark(cells[cells.size - 1]) is :blank {
      cells.push(reached(page.grid, cells[cells.size - 1], way))
    }
  } else if way.right == 0 {
    cells += [moved(ahead, west), moved(ahead, east)]
  } else {
    cells += [moved(ahead, side, -1), moved(ahead, side), moved(from, side), moved(from, side, 2)]
  }

  for at in cells {
    if page.grid.mark(at) is :marker { return :marker(at) }
    if page.phrase_at(at) is some(phrase) { return :phrase(phrase) }
  }

  none
}

// What the ends of a line touch. An end that touches nothing is loose.
data Ends { markers: List<Point> = [], phrases: List<Size> = [], loose: List<Point> = [] }

fn Ends.add(edit self, at: Point, target: Target?) {
  _ = match target {
    some(:marker(marker)) => @markers.push_unique(marker)
    some(:phrase(phrase)) => @phrases.push_unique(phrase)
    none => @loose.push_unique(at)
  }
}

fn Ends.arrow_tips(self, grid: Grid) -> List<Point> {
  @loose.filter(at => grid.mark(at) is :arrowhead(_))
}

// How squarely `way` leads from one cell toward another. It's negative if it leads away.
fn toward(way: Step, from: Point, to: Point) -> Int {
  way.down * (to.row - from.row).sign() + way.right * (to.column - from.column).sign()
}

fn ends_of(page: Page, cells: [Point], linked: Map<Point, List<Point>>) -> Ends {
  var ends = Ends {}
  for at in cells {
    ways = arms(page.grid.mark(at))
    match linked.get(at) else panic("every linked cell is a key") {
      [] => for way in ways[..2] { ends.add(at, target_of(page, at, way)) }
      [previous] => {
        outward = ways
          .filter(way => toward(way, at, previous) <= 0)
          .sorted_by(way => toward(way, at, previous))
        ends.add(at, outward.filter_map(way => target_of(page, at, way)).first())
      }
      else => {}
    }
  }

  // A line may also fork right at its marker.
  if ends.markers.is_empty() and ends.loose.is_empty() {
    for at in cells.filter(at => page.grid.mark(at) is :joint) {
      for way in arms(:joint) {
        if page.grid.mark(moved(at, way)) is :marker { ends.add(at, :marker(moved(at, way))) }
      }
    }
  }

  ends
}

// Where a line without a marker points: at its arrowhead, or failing that at its loose end.
fn tip_of(page: Page, ends: Ends, edit warnings: List<Remark>) -> Point {
  if ends.arrow_tips(page.grid) is [tip] { return tip }
  name = page.phrases[ends.phrases[0]]
  [tip] = ends.loose else fail Remark {
    at: name.start(),
    message: "the line from \"{name.text}\" doesn't lead to one spot: end it with a *",
  }

  warnings.push(Remark {
    at: tip,
    message: "the line from \"{name.text}\" has no marker, so its end is taken as the spot",
  })

  tip
}

// By itself, a bar has slipped out of a border, and a dot is graph paper.
fn is_stray(grid: Grid, at: Point) -> Bool {
  grid.mark(at) == :stroke(south) or grid.glyph(at) == "."
}

// A tick sticks out of an axis by one cell, on either side or both, and leads to one of its labels.
fn is_tick(page: Page, cells: [Point], ends: Ends) -> Bool {
  ends.phrases.any(phrase => page.roles[phrase] is :axis_label(_)) and cells.all(at => {
    page.grid.mark(at) is :stroke(way)
      and [way, way.opposite()].any(side => page.grid.mark(moved(at, side)) is :frame)
  })
}

// What a line is drawn for.
type Purpose =
  | leader(Ends)
  | outside_leader  // its idea is left out, but it's no label's arrow
  | tick(Ends)
  | decoration

fn purpose_of(page: Page, cells: [Point], take ends: Ends) -> Purpose {
  names = ends.phrases.filter(phrase => page.roles[phrase] is :name)
  if not (cells + ends.markers).any(at => page.frame.contains(at)) {
    return if names.is_empty() or ends.markers.is_empty() { :decoration } else { :outside_leader }
  }

  if is_tick(page, cells, ends) { return :tick(ends) }
  if ends.markers.is_empty() {
    if cells is [only] and is_stray(page.grid, only) { return :decoration }

    // An arrow beside an axis's label belongs to that label.
    ends.phrases = names
  }

  if ends.phrases.is_empty() { :decoration } else { :leader(ends) }
}

// The spot that a leader line leads to. Fails with a Remark unless there's just one.
fn spot_of(page: Page, ends: Ends, edit warnings: List<Remark>) -> Point {
  match (ends.markers[..], ends.arrow_tips(page.grid).first()) {
    ([], _) => tip_of(page, ends, edit warnings)
    ([marker], none) => marker
    ([_], some(tip)) => fail Remark { at: tip, message: "a line joins this arrowhead to a marker" }
    ([first, ..], _) => fail Remark { at: first, message: "a line joins this marker to another" }
  }
}

// `spots` has the spot of each phrase that has a line. `ticks` has the markers that a tick joins to
// what may be a line of a name, with that phrase. `cells` are those of all the leader lines.
pub data Leads { spots: Map<Size, Point>, ticks: Map<Point, Size>, cells: Set<Point> }

fn Leads.add_leader(edit self, page: Page, ends: Ends, edit warnings: List<Remark>) {
  spot = spot_of(page, ends, edit warnings)
  for phrase in ends.phrases {
    if @spots.get_or_insert(phrase, spot) == spot { continue }
    name = page.phrases[phrase]
    fail Remark { at: name.start(), message: "\"{name.text}\" has lines to two spots" }
  }
}

fn Leads.add_tick(edit self, page: Page, ends: Ends) {
  if ends.markers is [marker] and ends.phrases is [label] and page.may_be_in_name(label) {
    @ticks[marker] = label
  }
}

// Fails with a Remark if a leader line doesn't give its names one spot.
pub fn follow(page: Page, edit warnings: List<Remark>) -> Leads {
  linked = links(page.grid)
  var leads = Leads { spots: Map(), ticks: Map(), cells: Set() }
  for cells in connected(linked) {
    match purpose_of(page, cells, ends_of(page, cells, linked)) {
      :leader(ends) => {
        leads.add_leader(page, ends, edit warnings)
        leads.cells.extend(cells)
      }
      :outside_leader => leads.cells.extend(cells)
      :tick(ends) => leads.add_tick(page, ends)
      :decoration => {}
    }
  }

  leads
}

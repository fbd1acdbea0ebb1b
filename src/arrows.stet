// Reads the arrows of axis labels, as in "<-- Effort".
import ./captions
import ./clues { Clue, Place, axis_of }
import ./frames { Frame }
import ./grid { Grid, Phrase, moved }
import ./marks { Mark, Step, east, north, south, west }
import ./remarks { Point }

// A chart's drawing, as its labels see it.
pub type Arrows {
  grid: read Grid,
  frame: read Frame,
  leaders: read Set<Point>,  // the cells of the ideas' leader lines
  alone: Set<Point>,         // where each label starts that's outside, and the only one on its row
  asides: Set<Point>,        // the cells of text in parentheses on such a label's row
}

fn is_in_parentheses(text: Str) -> Bool { text.starts_with("(") and text.ends_with(")") }

// As in "(weeks)" or "(in days)".
fn is_unit(text: Str) -> Bool {
  is_in_parentheses(text)
    and captions.parse(text) is some(caption)
    and not caption.units.is_empty()
    and caption.scales.is_empty()
    and caption.degrees.is_empty()
    and caption.numbers.is_empty()
}

// `labels` are the phrases that label an axis, and `phrases` are all of the chart's.
pub fn Arrows.new(
  grid: Grid,
  frame: Frame,
  leaders: Set<Point>,
  labels: [Phrase],
  phrases: [Phrase],
) -> Arrows {
  var alone = Set<Point>(), asides = List<Phrase>(), rows = Set<Int>()
  for row, mates in labels.group_by(label => label.row) {
    (units, rest) =
      (mates.filter(mate => is_unit(mate.text)), mates.filter(mate => not is_unit(mate.text)))
    [only] = (if rest.is_empty() { units[..] } else { rest[..] }) else continue
    if frame.contains(only.start()) { continue }
    alone.add(only.start())
    rows.add(row)
    asides += units.filter(unit => unit != only)
  }

  asides += phrases.filter(
    other => rows.has(other.row) and is_in_parentheses(other.text) and not labels.has(other)
  )
  Arrows { grid, frame, leaders, alone, asides: Set.of(asides.flat_map(aside => aside.cells())) }
}

// An arrowhead on a leader line is an idea's, so here it's only a piece of that line. An aside
// doesn't part a label from its arrow, so here it's blank.
fn Arrows.mark(self, at: Point) -> Mark {
  if @asides.has(at) { return :blank }
  mark = @grid.mark(at)
  if mark is :arrowhead(way) and @leaders.has(at) { :stroke(way) } else { mark }
}

// Whether there's text at this cell, or past a space on the same row.
fn Arrows.meets_text(self, at: Point, way: Step) -> Bool {
  @mark(at) is :text or (way.down == 0 and @mark(moved(at, way)) is :text)
}

// Where a label's arrow would start, to its left or its right. That's at most a space away, unless
// the label is alone on its row. Then it's any line outside the chart that isn't other text's.
fn Arrows.beside(self, label: Phrase, way: Step) -> Point {
  next =
    moved(Point { row: label.row, column: if way == east { label.last } else { label.first } }, way)
  near = if @mark(next) is :blank { moved(next, way) } else { next }
  if not @alone.has(label.start()) { return near }
  var far = near
  while 0 <= far.column < @grid.width(far.row) and @mark(far) is :blank | :text {
    far = moved(far, way)
  }

  if @frame.contains(far) or @meets_text(moved(far, way, -1), way.opposite()) { near } else { far }
}

// The arrowheads of a line that leaves a label at `start`, unless it leads to other text.
fn Arrows.heads_from(self, start: Point, way: Step) -> List<Step> {
  var at = start, heads = List<Step>()
  while @mark(at).is_line() {
    if @mark(at) is :arrowhead(head) { heads.push(head) }
    at = moved(at, way)
  }

  if @meets_text(at, way) { [] } else { heads }
}

// The arrowheads on a label's own row. Those beside a unit in parentheses are the other label's.
fn Arrows.heads_across(self, label: Phrase) -> List<Step> {
  if @asides.has(label.start()) { return [] }
  var heads = [west, east].flat_map(way => @heads_from(@beside(label, way), way))

  // The short arrow of "harder -> (weeks)" is part of the text.
  if @alone.has(label.start())
      and label.text.replace("→", "->").cut_text("->") is (before, some(after))
      and (is_unit(before.trim()) or is_unit(after.trim())) {
    heads.push(east)
  }

  heads
}

// The way that a label's own arrow points, as in "<-- Effort".
fn Arrows.way_of(self, lines: [Phrase]) -> Step? {
  var heads = lines.flat_map(line => @heads_across(line))
  for at in lines.flat_map(line => line.cells()) {
    for way in [north, south] { heads += @heads_from(moved(at, way), way) }
  }

  head = try heads.first()
  if heads.all(other => other == head) { head } else { none }
}

// The end that a degree is for if an arrow points at it, as in "Effort --> high".
fn Arrows.end_pointed_at(self, phrase: Phrase) -> Step? {
  if phrase.text.replace("→", "->").cut_text("->") is (title, some(_)) {
    if captions.parse(title) is some(caption)
        and caption.degrees.is_empty()
        and caption.numbers.is_empty() {
      return east
    }
  }

  for way in [east, west] {
    if @mark(@beside(phrase, way.opposite())) == :arrowhead(way) { return way }
  }

  none
}

// Gives a label the end that its arrow shows, unless its own words say where it's for. It's typed
// on one or two `lines`.
pub fn Arrows.aim(self, edit label: Clue, lines: [Phrase]) {
  caption = label.caption
  has_degree = not caption.degrees.is_empty()
  if has_degree and not caption.sides.is_empty() { return }
  if caption.degrees.first() != caption.degrees.last() { return }
  if caption.numbers.is_empty()
      and caption.kind is not :lone_key(_)
      and @way_of(lines) is some(way) {
    label.degree = label.degree else if caption.is_ease { :low } else { :high }
    label.places = [Place { axis: axis_of(way), end: way }]
  } else if has_degree
      and label.places[0].axis is :horizontal
      and lines.filter_map(line => @end_pointed_at(line)).first() is some(way) {
    // A label that names a scale may yet turn out to be the other axis's.
    label.places[0].end = way
    if caption.scales.is_empty() { label.places.truncate(1) }
  }
}

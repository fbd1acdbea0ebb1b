// Reads the arrows of axis labels, as in "<-- Effort".
import ./captions
import ./clues { Clue, Place, axis_of }
import ./grid { Grid, Phrase, moved }
import ./marks { Mark, Step, east, north, south, west }
import ./remarks { Point }

// A chart's drawing, and the cells of its ideas' leader lines.
pub data Arrows { grid: read Grid, leaders: read Set<Point> }

// An arrowhead on a leader line is an idea's, so here it's only a piece of that line.
fn Arrows.mark(self, at: Point) -> Mark {
  mark = @grid.mark(at)
  if mark is :arrowhead(way) and @leaders.has(at) { :stroke(way) } else { mark }
}

// The arrowheads of a line that leaves a label at `start`, unless it leads to another label.
fn Arrows.heads_from(self, start: Point, way: Step) -> List<Step> {
  gap = if way.down == 0 { 1 } else { 0 }
  var at = if @mark(start) is :blank { moved(start, way, gap) } else { start }
  var heads = List<Step>()
  while @mark(at).is_line() {
    if @mark(at) is :arrowhead(head) { heads.push(head) }
    at = moved(at, way)
  }

  if @mark(at) is :text or @mark(moved(at, way, gap)) is :text { [] } else { heads }
}

// The way that a label's own arrow points, as in "<-- Effort".
fn Arrows.way_of(self, phrase: Phrase) -> Step? {
  var heads = @heads_from(moved(phrase.start(), west), west)
  heads += @heads_from(Point { row: phrase.row, column: phrase.last + 1 }, east)
  for column in phrase.first..=phrase.last {
    for way in [north, south] {
      heads += @heads_from(moved(Point { row: phrase.row, column }, way), way)
    }
  }

  head = try heads.first()
  if heads.all(other => other == head) { head } else { none }
}

// The end that a degree is for if an arrow points at it, as in "Effort --> high".
fn Arrows.end_pointed_at(self, phrase: Phrase) -> Step? {
  if phrase.text.replace("→", "->").cut_text("->") is (title, some(_)) {
    if captions.parse(title) is some(caption)
        and caption.degrees.is_empty()
        and caption.numbers.is_empty() {
      return east
    }
  }

  for (edge, way) in [(phrase.first, east), (phrase.last, west)] {
    beside = moved(Point { row: phrase.row, column: edge }, way, -1)
    at = if @mark(beside) is :blank { moved(beside, way, -1) } else { beside }
    if @mark(at) == :arrowhead(way) { return way }
  }

  none
}

// Gives a label the end that its arrow shows, unless its own words say where it's for.
pub fn Arrows.aim(self, edit label: Clue) {
  caption = label.caption
  has_degree = not caption.degrees.is_empty()
  if has_degree and not caption.sides.is_empty() { return }
  if caption.degrees.first() != caption.degrees.last() { return }
  if caption.numbers.is_empty() and not caption.is_lone_key and @way_of(label.phrase) is some(way) {
    label.degree = label.degree else if caption.is_ease { :low } else { :high }
    label.places = [Place { axis: axis_of(way), end: way }]
  } else if has_degree
      and label.places[0].axis is :horizontal
      and @end_pointed_at(label.phrase) is some(way) {
    // A label that names a scale may yet turn out to be the other axis's.
    label.places[0].end = way
    if caption.scales.is_empty() { label.places.truncate(1) }
  }
}

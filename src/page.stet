// A chart once its frame and its phrases have been found, and before any phrase has a spot.
import ./arrows { Arrows }
import ./captions
import ./clues { Clue }
import ./frames { Frame }
import ./glossary { Glossary }
import ./grid { Grid, Phrase, moved }
import ./two_line_labels { TwoLineLabel }
import ./marks { Step, east, north, south }
import ./remarks { Point, Remark }
import ./signatures

// A label or a quadrant's title is still an idea if a marker turns out to be its own.
pub type Role = name | axis_label(Clue) | quadrant_title

// A phrase is known by its position in `phrases`, and `roles` has the same order.
pub type Page {
  pub readonly grid: Grid,
  pub readonly frame: Frame,
  pub readonly phrases: List<Phrase>,
  pub readonly roles: List<Role>,
  pub readonly arrowheads: Set<Point>,  // including those of the axes
  // the labels on two lines, once `join_labels` has run
  pub readonly wraps: List<TwoLineLabel> = [],
  covered: Map<Point, Size>,
}

// Whether the legend makes this phrase an idea or a group of them, whatever it would be otherwise.
fn is_legend_idea(frame: Frame, phrase: Phrase, glossary: Glossary) -> Bool {
  // "A" is a word of labels such as "a lot", but by itself it's a letter like any other.
  if glossary.legend.has("a") and glossary.part_keys(phrase.text).has("a") { return true }
  glossary.has_only_left_sides(phrase.text)
    and frame.contains(phrase.start())
    and not clues.is_over_axis(frame, phrase)
}

fn role_of(frame: Frame, phrase: Phrase, glossary: Glossary) -> Role {
  if is_legend_idea(frame, phrase, glossary) { return :name }
  if clues.clue(frame, phrase) is some(clue) { return :axis_label(clue) }
  if captions.is_quadrant_title(phrase.text) { :quadrant_title } else { :name }
}

// Whether a unit stands with other units along its axis, or in a row of numbers.
fn is_in_series(unit: Clue, labels: [Clue]) -> Bool {
  unit.caption.units.size > 1 or labels.any(other => {
    if other.caption.is_only_units {
      other.phrase != unit.phrase and unit.places.any(place => other.may_be_for(place.axis))
    } else {
      other.phrase.row == unit.phrase.row and not other.caption.numbers.is_empty()
    }
  })
}

// Inside the chart, a unit such as "Points" is an idea unless it's one of a series.
fn roles_of(frame: Frame, phrases: [Phrase], signed: Set<Point>, glossary: Glossary) -> List<Role> {
  roles = phrases.map(phrase => {
    if signed.has(phrase.start()) { Role.name } else { role_of(frame, phrase, glossary) }
  })

  labels = roles.filter_map(role => if role is :axis_label(label) { label } else { none })
  roles.map(role => {
    is_idea = role is :axis_label(label)
      and label.caption.is_only_units
      and frame.contains(label.phrase.start())
      and not is_in_series(label, labels)
    if is_idea { Role.name } else { role }
  })
}

// `first_row` is where the lines start in their file. Fails with a Remark if they aren't a chart.
pub fn Page.new(lines: [Text], first_row: Int, glossary: Glossary) -> Page {
  var grid = Grid(lines, first_row)
  arrowheads = Set.of(grid.points_where(mark => mark is :arrowhead(_)))
  frame = frames.find(edit grid) else fail Remark {
    at: Point { row: first_row, column: 0 },
    message: "there's no chart here: draw an axis of | and an axis of - that meet",
  }

  titles = clues.take_spelled_titles(edit grid, frame)
  phrases = titles + grid.phrases()
  var covered = Map<Point, Size>()
  for index, phrase in phrases {
    for column in phrase.first..=phrase.last { covered[Point { row: phrase.row, column }] = index }
  }

  // A signature is left out as a name would be, and stands in the way of no arrow.
  signed = Set.of(signatures.find(grid, frame, phrases, arrowheads).flat_map(text => text.cells()))
  for at in signed { grid.set_mark(at, :blank) }

  roles = roles_of(frame, phrases, signed, glossary)
  Page { grid, frame, phrases, roles, arrowheads, covered }
}

// The phrases that share a column with this one, on the next row to the north or the south.
pub fn Page.touching(self, index: Size, way: Step) -> List<Size> {
  var found = @phrases[index].cells().filter_map(at => @phrase_at(moved(at, way)))
  found.dedup()
  found
}

// Finds the labels that wrap. No line of one has any of the `spots`, or is an idea by the legend.
pub fn Page.join_labels(edit self, spots: Map<Size, Point>, glossary: Glossary) {
  for upper in 0..@phrases.size {
    for lower in @touching(upper, south) {
      wrap = two_line_labels.read(@frame, @phrases[upper], @phrases[lower]) else continue
      lines = [upper, lower]
      if lines.any(line => spots.has(line) or is_legend_idea(@frame, @phrases[line], glossary)) {
        continue
      }

      // A line that's no label by itself becomes one, unless it may be part of a longer name.
      around = @touching(upper, north) + @touching(lower, south)
      if not around.any(other => @roles[other] is :name and @is_inside(other)) {
        for line in lines.filter(line => @roles[line] is :name) {
          @roles[line] = :axis_label(Clue { ..wrap.label, phrase: @phrases[line] })
        }
      }

      @wraps.push(wrap)
    }
  }
}

// Reads the labels' arrows, which can't be told from ideas' until `leaders` has the cells of those.
// A phrase that has one of the `spots` is no label.
pub fn Page.read_arrows(edit self, leaders: Set<Point>, spots: Map<Size, Point>) {
  var labels = List<Phrase>(), others = List<Phrase>()
  for index, phrase in @phrases {
    is_label = @roles[index] is :axis_label(_) and not spots.has(index)
    if is_label { labels.push(phrase) } else { others.push(phrase) }
  }

  drawing = Arrows(@grid, @frame, leaders, labels, others)
  for edit role in @roles {
    if edit role is :axis_label(label) { drawing.aim(edit label, [label.phrase]) }
  }

  for edit wrap in @wraps { drawing.aim(edit wrap.label, wrap.lines) }
}

// The phrase that covers a cell, which may be a space between its words.
pub fn Page.phrase_at(self, at: Point) -> Size? { @covered.get(at) }

// Whether two phrases are on one row, with no gap of two spaces and no axis between them.
fn Page.are_run_together(self, left: Phrase, right: Phrase) -> Bool {
  if left.row != right.row or left.last > right.first { return false }
  is_beside_axes = @frame.top <= left.row <= @frame.bottom
  for column in left.last + 1..right.first {
    at = Point { row: left.row, column }
    is_gap = @grid.mark(at) is :blank and @grid.mark(moved(at, east)) is :blank

    // A marker may stand on an axis, and hide it.
    is_axis = @grid.mark(at) is :frame or (is_beside_axes and @frame.columns.has(column))
    if is_gap or is_axis { return false }
  }

  true
}

// The pairs of phrases that may have been typed as one, such as those of "SELECT * support".
pub fn Page.splits(self) -> List<(Phrase, Phrase)> {
  var pairs = List<(Phrase, Phrase)>()
  for index in 1..@phrases.size {
    (left, right) = (@phrases[index - 1], @phrases[index])
    if @are_run_together(left, right) { pairs.push((left, right)) }
  }

  pairs
}

// The rows that have more on them than axis labels and their arrows.
fn Page.used_rows(self, glossary: Glossary) -> Set<Int> {
  var labeled = Set<Int>(), used = Set.of(@frame.rows)
  for index, phrase in @phrases {
    // Under the horizontal axis, a label such as "medium" is an idea once the chart has grown.
    is_label = @roles[index] is :axis_label(_)
      or (@frame.rows.any(row => row < phrase.row)
        and captions.parse(phrase.text) is not none
        and not is_legend_idea(@frame, phrase, glossary))
    _ = if is_label { labeled.add(phrase.row) } else { used.add(phrase.row) }
  }

  for at in @grid.points_where(mark => mark is not :blank | :text) {
    if @grid.mark(at) is :marker or not labeled.has(at.row) { used.add(at.row) }
  }

  used
}

// Where the vertical axis first goes on after a line that's blank or has only axis labels.
pub fn Page.first_gap_end(self, glossary: Glossary) -> Point? {
  cells = @frame.upright
  if cells.size == cells[cells.size - 1].row - cells[0].row + 1 { return none }
  used = @used_rows(glossary)
  for index in 1..cells.size {
    for row in cells[index - 1].row + 1..cells[index].row {
      if not used.has(row) { return cells[index] }
    }
  }

  none
}

pub fn Page.is_inside(self, phrase: Size) -> Bool { @frame.contains(@phrases[phrase].start()) }

// Whether this is an axis word inside the chart, with a name right above or below it, as the "cost"
// of a wrapped "Hosting cost" is.
pub fn Page.may_be_in_name(self, index: Size) -> Bool {
  :axis_label(label) = @roles[index] else return false
  if not label.caption.numbers.is_empty() or not @is_inside(index) { return false }
  (@touching(index, north) + @touching(index, south)).any(other => @roles[other] is :name)
}

// A chart once its frame and its phrases have been found, and before any phrase has a spot.
import ./captions { Caption }
import ./clues { Clue }
import ./frames { Frame }
import ./glossary { Glossary }
import ./grid { Grid, Phrase, moved }
import ./marks { Step, east, north, south }
import ./remarks { Point, Remark }
import ./signatures

// A label or a quadrant's title is still an idea if a marker turns out to be its own.
pub type Role = name | axis_label(Caption) | quadrant_title

// A phrase is known by its position in `phrases`, and `roles` has the same order.
pub type Page {
  pub readonly grid: Grid,
  pub readonly frame: Frame,
  pub readonly phrases: List<Phrase>,
  pub readonly roles: List<Role>,
  pub readonly arrowheads: Set<Point>,   // including those of the axes
  // the labels on two lines, once `join_labels` has run
  pub readonly legend_ideas: Set<Size>,  // the phrases that the legend makes ideas
  covered: Map<Point, Size>,
}

// Whether the legend makes this phrase an idea or a group of them, whatever it would be otherwise.
fn is_legend_idea(frame: Frame, phrase: Phrase, glossary: Glossary) -> Bool {
  // "A" is a word of labels such as "a lot", but by itself it's a letter like any other.
  if glossary.legend.has("a") and glossary.part_keys(phrase.text).has("a") { return true }
  glossary.has_only_left_sides(phrase.text)
    and frame.contains(phrase.start())
    and not clues.is_over_axis(frame, phrase)
}

fn role_of(frame: Frame, phrase: Phrase) -> Role {
  if captions.parse(phrase.text) is some(caption)
      and clues.clue(frame, phrase, caption) is not none {
    return :axis_label(caption)
  }

  if captions.is_quadrant_title(phrase.text) { :quadrant_title } else { :name }
}

fn label_of(frame: Frame, phrase: Phrase, role: Role) -> Clue? {
  if role is :axis_label(caption) { clues.clue(frame, phrase, caption) } else { none }
}

// Whether a unit stands with other units along its axis, or in a row of numbers.
fn is_in_series(unit: Clue, labels: [Clue]) -> Bool {
  unit.caption.units.size > 1 or labels.any(other => {
    if other.caption.kind is :only_units {
      other.phrase != unit.phrase and unit.places.any(place => other.may_be_for(place.axis))
    } else {
      other.phrase.row == unit.phrase.row and not other.caption.numbers.is_empty()
    }
  })
}

// Inside the chart, a unit such as "Points" is an idea unless it's one of a series.
fn roles_of(frame: Frame, phrases: [Phrase], is_name: fn(Size) -> Bool) -> List<Role> {
  var roles = List<Role>(), labels = Map<Size, Clue>()
  for index, phrase in phrases {
    role = if is_name(index) { Role.name } else { role_of(frame, phrase) }
    if label_of(frame, phrase, role) is some(label) { labels[index] = label }
    roles.push(role)
  }

  all = labels.values()
  for index, label in labels {
    is_inner_unit = label.caption.kind is :only_units and frame.contains(label.phrase.start())
    if is_inner_unit and not is_in_series(label, all) { roles[index] = :name }
  }

  roles
}

// `first_row` is where the lines start in their file. Fails with a Remark if they aren't a chart.
pub fn Page.new(lines: [Text], first_row: Int, glossary: Glossary) -> Page {
  var grid = Grid(lines, first_row)
  arrowheads = Set.of(grid.points_where(mark => mark is :arrowhead(_)))
  frame = frames.find(edit grid) else fail Remark {
    at: Point { row: first_row, column: 0 },
    message: "there's no chart here: draw an axis of | and an axis of - that meet",
  }

  titles = clues.take_spelled_titles(edit grid, frame)
  phrases = titles + grid.phrases()
  var covered = Map<Point, Size>(), legend_ideas = Set<Size>()
  for index, phrase in phrases {
    for column in phrase.first..=phrase.last { covered[Point { row: phrase.row, column }] = index }
    if is_legend_idea(frame, phrase, glossary) { legend_ideas.add(index) }
  }

  // A signature is left out as a name would be, and stands in the way of no arrow.
  signed = Set.of(signatures.find(grid, frame, phrases, arrowheads).flat_map(text => text.cells()))
  for at in signed { grid.set_mark(at, :blank) }

  roles =
    roles_of(frame, phrases, index => legend_ideas.has(index) or signed.has(phrases[index].start()))
  Page { grid, frame, phrases, roles, arrowheads, legend_ideas, covered }
}

// The phrases that share a column with this one, on the next row to the north or the south.
pub fn Page.touching(self, index: Size, way: Step) -> List<Size> {
  var found = @phrases[index].cells().filter_map(at => @phrase_at(moved(at, way)))
  found.dedup()
  found
}

// What a phrase says as an axis label, taken by itself and with no arrow.
pub fn Page.label_at(self, index: Size) -> Clue? {
  label_of(@frame, @phrases[index], @roles[index])
}

// The phrase that covers a cell, which may be a space between its words.
pub fn Page.phrase_at(self, at: Point) -> Size? { @covered.get(at) }

// Whether two phrases are on one row, with no gap of two spaces and no axis between them.
fn Page.are_run_together(self, left: Phrase, right: Phrase) -> Bool {
  if left.row != right.row or left.last > right.first { return false }
  is_beside_axes = @frame.top <= left.row <= @frame.bottom
  for column in left.last + 1..right.first {
    at = Point { row: left.row, column }
    is_gap = @grid.mark(at) is :blank and @grid.mark(moved(at, east)) is :blank

    // A marker may stand on an axis, and hide it.
    is_axis = @grid.mark(at) is :frame or (is_beside_axes and @frame.columns.has(column))
    if is_gap or is_axis { return false }
  }

  true
}

// The pairs of phrases that may have been typed as one, such as those of "SELECT * support".
pub fn Page.splits(self) -> List<(Phrase, Phrase)> {
  var pairs = List<(Phrase, Phrase)>()
  for index in 1..@phrases.size {
    (left, right) = (@phrases[index - 1], @phrases[index])
    if @are_run_together(left, right) { pairs.push((left, right)) }
  }

  pairs
}

// The rows that have more on them than axis labels and their arrows.
fn Page.used_rows(self) -> Set<Int> {
  var labeled = Set<Int>(), used = Set.of(@frame.rows)
  for index, phrase in @phrases {
    // Under the horizontal axis, a label such as "medium" is an idea once the chart has grown.
    is_label = @roles[index] is :axis_label(_)
      or (@frame.rows.any(row => row < phrase.row)
        and captions.parse(phrase.text) is not none
        and not @legend_ideas.has(index))
    _ = if is_label { labeled.add(phrase.row) } else { used.add(phrase.row) }
  }

  for at in @grid.points_where(mark => mark is not :blank | :text) {
    if @grid.mark(at) is :marker or not labeled.has(at.row) { used.add(at.row) }
  }

  used
}

// Where the vertical axis first goes on after a line that's blank or has only axis labels.
pub fn Page.first_gap_end(self) -> Point? {
  cells = @frame.upright
  if cells.size == cells[cells.size - 1].row - cells[0].row + 1 { return none }
  used = @used_rows()
  for index in 1..cells.size {
    for row in cells[index - 1].row + 1..cells[index].row {
      if not used.has(row) { return cells[index] }
    }
  }

  none
}

pub fn Page.is_inside(self, phrase: Size) -> Bool { @frame.contains(@phrases[phrase].start()) }

// Whether this is an axis word inside the chart, with a name right above or below it, as the "cost"
// of a wrapped "Hosting cost" is.
pub fn Page.may_be_in_name(self, index: Size) -> Bool {
  :axis_label(caption) = @roles[index] else return false
  if not caption.numbers.is_empty() or not @is_inside(index) { return false }
  (@touching(index, north) + @touching(index, south)).any(other => @roles[other] is :name)
}

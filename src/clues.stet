// Works out which axis a label is for, and which end of it, from where the label stands.
import unicode
import ./captions { Caption }
import ./frames { Frame }
import ./grid { Grid, Phrase, moved }
import ./label_words { Degree }
import ./marks { Step, east, north, south, west }
import ./votes { Scale }

pub type Axis = horizontal | vertical

pub fn Axis.ends(self) -> [Step; 2] {
  if self is :horizontal { [west, east] } else { [north, south] }
}

pub fn axis_of(way: Step) -> Axis {
  if way.down == 0 { :horizontal } else { :vertical }
}

// An end is named by the way to it from the middle. A title is for the whole axis, and has none.
pub data Place { axis: Axis, end: Step? }

// A label in a corner can be read for either axis, so it has two places. The likelier is first.
pub data Clue { phrase: Phrase, caption: Caption, degree: Degree?, places: List<Place> }

pub fn Clue.may_be_for(self, axis: Axis) -> Bool { @places.any(place => place.axis == axis) }

pub fn Clue.give_to(edit self, axis: Axis) {
  @places = [Place { axis, end: @places.first_where(place => place.axis == axis)?.end }]
}

// How many columns from a vertical line its labels can be.
const reach = 4

pub fn is_near(phrase: Phrase, column: Int) -> Bool {
  phrase.first - reach <= column <= phrase.last + reach
}

// Which third of `low..=high` the middle of `first..=last` is in. The middle third is no end.
fn end_near(axis: Axis, first: Int, last: Int, low: Int, high: Int) -> Step? {
  if 3 * (first + last) < 2 * (2 * low + high) { return axis.ends()[0] }
  if 3 * (first + last) > 2 * (low + 2 * high) { axis.ends()[1] } else { none }
}

// Whether the phrase is wholly beyond a vertical line that closes one of the chart's sides.
pub fn is_in_side_margin(frame: Frame, phrase: Phrase) -> Bool {
  (phrase.last < frame.left and frame.columns.has(frame.left))
    or (phrase.first > frame.right and frame.columns.has(frame.right))
}

fn places_beside(frame: Frame, phrase: Phrase, has_degree: Bool) -> List<Place> {
  horizontal = Place {
    axis: :horizontal,
    end: end_near(:horizontal, phrase.first, phrase.last, frame.left, frame.right),
  }

  vertical = Place {
    axis: :vertical,
    end: end_near(:vertical, phrase.row, phrase.row, frame.top, frame.bottom),
  }

  is_near_column = frame.columns.any(column => is_near(phrase, column))

  // As in a cross, "high" may stand over the middle of a box, and "easy" beside its middle.
  if not frame.top <= phrase.row <= frame.bottom {
    edge = if phrase.row < frame.top { frame.top } else { frame.bottom }
    if not frame.rows.has(edge) { return [vertical] }
    if is_near_column or (has_degree and horizontal.end is none) { return [horizontal, vertical] }
    return [horizontal]
  }

  if is_in_side_margin(frame, phrase) {
    is_on_row = frame.rows.has(phrase.row)
    if is_on_row or (has_degree and vertical.end is none) { return [vertical, horizontal] }
    return [vertical]
  }

  var places = List<Place>()
  if frame.rows.any(row => (row - phrase.row).abs() <= 1) { places.push(horizontal) }
  if is_near_column { places.push(vertical) }
  places
}

// The label as it would be with no degree and no arrow.
pub fn Clue.as_title(self, frame: Frame) -> Clue {
  Clue {
    ..self,
    caption: Caption { ..@caption, kind: :title, degrees: [] },
    degree: none,
    places: places_beside(frame, @phrase, false),
  }
}

// Returns none if a phrase with this caption doesn't label an axis. Its arrow, if it has one, is
// read later.
pub fn clue(frame: Frame, phrase: Phrase, caption: Caption) -> Clue? {
  if caption.scales.size > 1 { return none }
  var degree = caption.degrees.first()
  var places = places_beside(frame, phrase, degree is not none)

  // Inside the chart, a word such as "More" or "2027" is an idea unless it's placed as a label is.
  if frame.contains(phrase.start()) and caption.scales.is_empty() and caption.key().is_empty() {
    places.retain(place => {
      if degree is not none { return place.end is not none }
      (caption.kind is :only_units or not caption.numbers.is_empty())
        and is_divider(frame, place.axis)
    })
  }

  if places.is_empty() { return none }

  if caption.sides.first() is some(way) and degree is not none {
    places = [Place { axis: axis_of(way), end: way }]
  } else if caption.degrees.last() != degree {
    // "low to high" reads from the left, and says nothing of up and down.
    for edit place in places {
      place.end = if place.axis is :horizontal { west } else { none }
    }
  }

  // Unlike "5 = hard", "higher = harder" has nothing to say of the end where it stands.
  if captions.has_comparison(caption.key()) { degree = none }
  Clue { phrase, caption, degree, places }
}

// Whether the axis runs through the chart, so that its labels have to be inside.
pub fn is_divider(frame: Frame, axis: Axis) -> Bool {
  match axis {
    :horizontal => not frame.rows.has(frame.top) and not frame.rows.has(frame.bottom)
    :vertical => not frame.columns.has(frame.left) and not frame.columns.has(frame.right)
  }
}

// A box's borders count as axes, and the dividers of a box or an L don't.
pub fn is_axis_row(frame: Frame, row: Int) -> Bool {
  frame.rows.has(row)
    and (row == frame.top or row == frame.bottom or is_divider(frame, :horizontal))
}

// Whether a phrase that's inside the chart is typed over an axis, or a box's border.
pub fn is_over_axis(frame: Frame, phrase: Phrase) -> Bool {
  is_axis_row(frame, phrase.row) or frame.columns.any(column => {
    phrase.first <= column <= phrase.last
      and (column == frame.left or column == frame.right or is_divider(frame, :vertical))
  })
}

// Finds the titles that are spelled down the left margin, a letter to a row, and takes their
// letters out of the grid.
pub fn take_spelled_titles(edit grid: Grid, frame: Frame) -> List<Phrase> {
  blank_row = grid.blank_row_after(frame.bottom)
  letters = grid.points_where(mark => mark is :text | :marker | :arrowhead(_)).filter(at => {
    at.column < frame.left
      and at.row < blank_row
      and grid.glyph(at).chars.any(c => unicode.is_letter(c))
      and [west, east].all(way => grid.mark(moved(at, way)) is not :text)
  })

  var titles = List<Phrase>()
  for column, points in letters.group_by(at => at.column) {
    text = points.map(at => Text(grid.glyph(at))).join("")
    if captions.parse(text) is not some(caption) or caption.scales.is_empty() { continue }
    for at in points { grid.set_mark(at, :frame) }
    titles.push(Phrase { text, row: (frame.top + frame.bottom) / 2, first: column, last: column })
  }

  titles
}

// Decides which axis is effort and which is benefit, and which way each one grows. There are eight
// possibilities, and each label rules some out.
import ./captions { Caption }
import ./clues { Axis, Clue, Place, axis_of }
import ./frames { Frame }
import ./marks { Step, east, north, south, west }
import ./numbering
import ./remarks { Point, Remark }
import ./votes { Scale }

// The ways in which effort and benefit grow.
pub data Orientation { effort: Way, benefit: Way }

pub type Way = Step where it == north or it == south or it == west or it == east

fn Orientation.scale_on(self, axis: Axis) -> Scale {
  if axis_of(@effort) == axis { :effort } else { :benefit }
}

// The end where this axis's labels say "high". On an axis of ease, that's the least effort.
fn Orientation.high_end(self, axis: Axis, counts_ease: Bool) -> Step {
  if @scale_on(axis) is :benefit { return @benefit }
  if counts_ease { @effort.opposite() } else { @effort }
}

fn Orientation.fits(self, clue: Clue, place: Place, counts_ease: Bool) -> Bool {
  if clue.caption.scales.any(scale => scale != @scale_on(place.axis)) { return false }
  degree = clue.degree else return true
  end = place.end else return true

  // "hard" means the same on an axis of effort and on one of ease, but "high" doesn't.
  is_ease = if clue.caption.scales.is_empty() { counts_ease } else { clue.caption.is_ease }
  (end == @high_end(place.axis, is_ease)) == (degree is :high)
}

// The possibilities that are left. There's always at least one.
type Choices { left: List<Orientation> }

fn Choices.new() -> Choices {
  var left = List<Orientation>()
  for across in [east, west] {
    for upright in [north, south] {
      left.push(Orientation { effort: across, benefit: upright })
      left.push(Orientation { effort: upright, benefit: across })
    }
  }

  Choices { left }
}

// Keeps the possibilities that pass the test. If none does, it keeps them all and returns false.
fn Choices.narrow(edit self, passes: fn(Orientation) -> Bool) -> Bool {
  if not @left.any(passes) { return false }
  @left.retain(passes)
  true
}

// Two opposite labels on one row are left and right of each other, wherever they stand.
fn with_pairs_resolved(labels: [Clue]) -> List<Clue> {
  labels.map(clue => {
    partner = labels.first_where(other => {
      other.phrase.row == clue.phrase.row
        and other.caption.degrees.size == 1
        and clue.caption.degrees == [other.caption.degrees[0].opposite()]
        and other.may_be_for(:horizontal)
    }) else return clue

    end = if clue.phrase.first < partner.phrase.first { west } else { east }
    places = clue.places.map(place => if place.axis is :horizontal {
      Place { ..place, end }
    } else {
      place
    })

    Clue { ..clue, places }
  })
}

// "weeks -->" is a title with an arrow, but among other units it's a number, and overrules arrows.
fn without_arrows_of_units(labels: [Clue]) -> List<Clue> {
  labels.map(clue => {
    if not clue.caption.is_only_units { return clue }
    series =
      labels.filter(other => other.caption.is_only_units and other.may_be_for(clue.places[0].axis))
    units = Set.of(series.flat_map(other => other.caption.units))
    if units.size > 1 { Clue { ..clue, degree: none } } else { clue }
  })
}

// An axis with an arrowhead at only one end grows toward it.
fn pointed_end(frame: Frame, axis: Axis) -> Step? {
  if frame.arrows.filter(way => axis_of(way) == axis) is [way] { way } else { none }
}

fn follow_words(edit choices: Choices, labels: [Clue], counts_ease: Bool) {
  for clue in labels {
    if not choices.narrow(
      choice => clue.places.any(place => choice.fits(clue, place, counts_ease))
    ) {
      fail Remark {
        at: clue.phrase.start(),
        message: "the axis label \"{clue.phrase.text}\" contradicts the other labels",
      }
    }
  }

  // A label that has two places goes to the likelier one, unless the rest already account for it.
  for clue in labels {
    places =
      clue.places.filter(place => place.end is not none or not clue.caption.scales.is_empty())
    if places.any(place => choices.left.all(choice => choice.fits(clue, place, counts_ease))) {
      continue
    }

    for place in places.sorted_by(place => clue.degree is not none and place.end is none) {
      if choices.narrow(choice => choice.fits(clue, place, counts_ease)) { break }
    }
  }
}

// Turns each title that has a key into a title for one axis, and a label for the end that the key
// picks. The axis is settled first, so that a key can't escape a contradiction by changing axes.
fn with_keys_resolved(frame: Frame, labels: [Clue], counts_ease: Bool) -> List<Clue> {
  if labels.all(clue => clue.caption.key.is_empty()) { return labels }

  // Of two titles in corners, one under the chart is the likelier to be the horizontal axis's.
  by_likelihood = labels.sorted_by(clue => (frame.contains(clue.phrase.start()), -clue.phrase.row))
  var named = Choices()
  follow_words(edit named, by_likelihood, counts_ease)

  labels.flat_map(clue => {
    var resolved: List<Clue> = [clue]
    if clue.caption.key.is_empty() { return resolved }
    scale = clue.caption.scales[0]
    axis: Axis = if named.left[0].scale_on(:horizontal) == scale { :horizontal } else { :vertical }
    resolved[0].places = [Place { axis, end: none }]
    if numbering.read(labels, frame, axis, scale) is :ordered(span) {
      (caption, place) = (Caption { scales: [scale] }, Place { axis, end: span.larger_end })
      for degree in span.degrees_at_larger_end(clue.caption.key) {
        resolved.push(Clue { phrase: clue.phrase, caption, degree, places: [place] })
      }
    }

    resolved
  })
}

// Words count first, then numbers, and then arrowheads. What they leave open is assumed, with a
// warning. Fails if the words contradict each other.
pub fn decide(frame: Frame, labels: [Clue], edit warnings: List<Remark>) -> Orientation {
  counts_ease = labels.any(clue => clue.caption.is_ease)
  worded = with_pairs_resolved(without_arrows_of_units(labels))
  var choices = Choices()
  follow_words(edit choices, with_keys_resolved(frame, worded, counts_ease), counts_ease)

  at = Point { row: frame.bottom, column: frame.left }
  if Scale.all.all(scale => choices.left.any(choice => choice.scale_on(:horizontal) == scale)) {
    _ = choices.narrow(choice => choice.scale_on(:horizontal) is :effort)
    warnings.push(Remark { at, message: "the axes aren't named, so effort is taken to run across" })
  }

  for (axis, usual_end, words) in [
    (Axis.horizontal, east, "to the right"),
    (Axis.vertical, north, "upward"),
  ] {
    if choices.left.all(
      choice => choice.high_end(axis, false) == choices.left[0].high_end(axis, false)
    ) {
      continue
    }

    numbers = numbering.read(labels, frame, axis, choices.left[0].scale_on(axis))
    if numbers is :unordered {
      warnings.push(Remark {
        at,
        message: "the numbers on the {axis.name} axis can't be put in order",
      })
    }

    shown_end: Step? = if numbers is :ordered(span) {
      span.larger_end
    } else {
      pointed_end(frame, axis)
    }

    _ = choices.narrow(choice => choice.high_end(axis, counts_ease) == (shown_end else usual_end))
    if shown_end is none {
      warnings.push(Remark {
        at,
        message: "the {axis.name} axis has no direction, so it's taken to grow {words}",
      })
    }
  }

  choices.left[0]
}

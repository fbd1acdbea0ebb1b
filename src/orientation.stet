// Decides which axis is effort and which is benefit, and which way each one grows. There are eight
// possibilities, and each label rules some out.
part orientation_terms, orientation_titles

import ./captions { Caption, KeyEntry }
import ./clues { Axis, Clue, Place, axis_of }
import ./frames { Frame }
import ./marks { Step, east, north, south, west }
import ./numbering { Numbering }
import ./remarks { Point, Remark }
import ./votes { Scale }

// The ways in which effort and benefit grow.
pub data Orientation { effort: Way, benefit: Way }

pub type Way = Step where it == north or it == south or it == west or it == east

fn Orientation.scale_on(self, axis: Axis) -> Scale {
  if axis_of(@effort) == axis { :effort } else { :benefit }
}

// The end where this axis's labels say "high". On an axis of ease, that's the least effort.
fn Orientation.high_end(self, axis: Axis, counts_ease: Bool) -> Step {
  if @scale_on(axis) is :benefit { return @benefit }
  if counts_ease { @effort.opposite() } else { @effort }
}

fn Orientation.fits(self, clue: Clue, place: Place, counts_ease: Bool) -> Bool {
  claim result == is_true_at(clue, place, self, counts_ease)

  if clue.caption.scales.any(scale => scale != @scale_on(place.axis)) { return false }
  degree = clue.degree else return true
  end = place.end else return true

  // "hard" means the same on an axis of effort and on one of ease, but "high" doesn't.
  is_ease = counts_ease and clue.caption.scales.is_empty()
  (end == @high_end(place.axis, is_ease)) == (degree is :high)
}

// The possibilities that are left. There's always at least one.
type Choices { left: List<Orientation> }
  claim @left.size > 0 and every choice in @left { is_square(choice) }

fn Choices.new() -> Choices {
  claim every growth: Orientation { result.left.has(growth) == is_square(growth) }

  var left = List<Orientation>()
  for across in [east, west] {
    for upright in [north, south] {
      left.push(Orientation { effort: across, benefit: upright })
      left.push(Orientation { effort: upright, benefit: across })
    }
  }

  Choices { left }
}

// Keeps the possibilities that pass the test. If none does, it keeps them all and returns false.
fn Choices.narrow(edit self, passes: fn(Orientation) -> Bool) -> Bool {
  if not @left.any(passes) { return false }
  @left.retain(passes)
  true
}

// On an axis of ease, "hard" is the opposite of a plain "high".
fn are_opposites(a: Caption, b: Caption, counts_ease: Bool) -> Bool {
  ([first], [second]) = (a.degrees[..], b.degrees[..]) else return false
  is_turned = counts_ease and a.scales.has(:effort) != b.scales.has(:effort)
  (first != second) != is_turned
}

// A label that's behind the vertical axis may be that axis's, and then it's no partner for one
// that's along the horizontal axis. Two lone keys that the axis runs between are partners.
fn share_an_axis(frame: Frame, a: Clue, b: Clue) -> Bool {
  if not a.caption.scales.is_empty() and not b.caption.scales.is_empty() {
    return a.caption.scales == b.caption.scales
  }

  if a.caption.kind is :lone_key(_)
      and b.caption.kind is :lone_key(_)
      and max(a.phrase.first, b.phrase.first) > frame.right {
    return true
  }

  not clues.is_in_side_margin(frame, a.phrase) and not clues.is_in_side_margin(frame, b.phrase)
}

// With no numbers to explain, "higher = harder" is no label's opposite.
fn only_names(clue: Clue, frame: Frame, labels: [Clue]) -> Bool {
  captions.has_comparison(clue.caption.key())
    and not axes_for_key(frame, labels, clue.caption.key(), :horizontal).has(:horizontal)
}

// Two opposite labels on one row are left and right of each other, wherever they stand.
fn with_pairs_resolved(frame: Frame, labels: [Clue], counts_ease: Bool) -> List<Clue> {
  labels.map(clue => {
    partner = labels.first_where(other => {
      other.phrase.row == clue.phrase.row
        and are_opposites(clue.caption, other.caption, counts_ease)
        and other.may_be_for(:horizontal)
        and share_an_axis(frame, clue, other)
        and not only_names(other, frame, labels)
    }) else return clue

    end = if clue.phrase.first < partner.phrase.first { west } else { east }
    own = Place { axis: :horizontal, end }

    // With one at each end, as in "1 = easy +-----+ 5 = hard", neither is the vertical axis's key.
    if clue.caption.kind is :lone_key(_)
        and clue.places.has(own)
        and partner.places.has(Place { ..own, end: end.opposite() }) {
      return Clue { ..clue, places: [own] }
    }

    places = clue.places.map(place => if place.axis is :horizontal { own } else { place })

    Clue { ..clue, places }
  })
}

// "weeks -->" is a title with an arrow, but among other units it's a number, and overrules arrows.
fn without_arrows_of_units(labels: [Clue]) -> List<Clue> {
  labels.map(clue => {
    if clue.caption.kind is not :only_units { return clue }
    series = labels.filter(
      other => other.caption.kind is :only_units and other.may_be_for(clue.places[0].axis)
    )
    units = Set.of(series.flat_map(other => other.caption.units))
    if units.size > 1 { Clue { ..clue, degree: none } } else { clue }
  })
}

// An axis with an arrowhead at only one end grows toward it.
fn pointed_end(frame: Frame, axis: Axis) -> Step? {
  if axis.ends().filter(end => frame.arrows.has(end)) is [way] { way } else { none }
}

// The possibilities that every label is true of. Fails with a Remark if there are none.
fn fitting(labels: [Clue], counts_ease: Bool) -> Choices {
  claim succeeds
    == any growth: Orientation { is_square(growth) and are_true(labels, growth, counts_ease) }
  claim if succeeds {
    every growth: Orientation {
      result.left.has(growth) == (is_square(growth) and are_true(labels, growth, counts_ease))
    }
  }

  var choices = Choices()
  for done, clue in labels {
    invariant every growth: Orientation {
      choices.left.has(growth)
        == (is_square(growth) and are_true(labels[..done], growth, counts_ease))
    }

    if not choices.narrow(
      choice => clue.places.any(place => choice.fits(clue, place, counts_ease))
    ) {
      fail Remark {
        at: clue.phrase.start(),
        message: "the axis label \"{clue.phrase.text}\" contradicts the other labels",
      }
    }
  }

  choices
}

fn follow_words(labels: [Clue], counts_ease: Bool) -> Choices {
  claim succeeds
    == any growth: Orientation { is_square(growth) and are_true(labels, growth, counts_ease) }
  claim if succeeds {
    every choice in result.left { are_true(labels, choice, counts_ease) }
  }

  claim if succeeds {
    every axis: Axis {
      is_open_unless_worded(result.left, labels, axis, counts_ease)
    }
  }

  var choices = fitting(labels, counts_ease)

  // A label that has two places goes to the likelier one, unless the rest already account for it.
  for at, clue in labels {
    invariant every choice in choices.left { are_true(labels, choice, counts_ease) }
    invariant every axis: Axis {
      is_open_unless_worded(choices.left, labels, axis, counts_ease)
    }

    places =
      clue.places.filter(place => place.end is not none or not clue.caption.scales.is_empty())
    if places.any(place => choices.left.all(choice => choice.fits(clue, place, counts_ease))) {
      continue
    }

    for place in places.sorted_by(place => clue.degree is not none and place.end is none) {
      spec before = choices.left
      is_placed = choices.narrow(choice => choice.fits(clue, place, counts_ease))
      prove clue.places.has(place)
      prove every axis: Axis {
        is_open_unless_worded(choices.left, labels, axis, counts_ease)
      } by {
        if is_placed {
          placing_keeps_open(before, choices.left, labels, at, place, axis, counts_ease)
        }
      }

      if is_placed { break }
    }
  }

  choices
}

// "1 (easy) to 5 (hard)" only reads from the left, and "5 = hard" only labels an end, if there turn
// out to be no numbers to go by.
fn without_keyed_degree(clue: Clue) -> Clue {
  if clue.caption.key().is_empty() { clue } else { Clue { ..clue, degree: none } }
}

// The axis of the scale that a key names, or if it names none, the one that it's beside.
fn axis_of_key(clue: Clue, growth: Orientation) -> Axis {
  [scale] = clue.caption.scales else return clue.places[0].axis
  if growth.scale_on(:horizontal) == scale { :horizontal } else { :vertical }
}

// Which scale each axis is for, before any key has been read.
fn named(frame: Frame, labels: [Clue], counts_ease: Bool) -> Orientation {
  // Of two titles in corners, one under the chart is the likelier to be the horizontal axis's.
  by_likelihood = labels.sorted_by(clue => (frame.contains(clue.phrase.start()), -clue.phrase.row))
  follow_words(by_likelihood.map(clue => without_keyed_degree(clue)), counts_ease).left[0]
}

// Turns each label that has a key into a title for one axis, and a label for the end that the key
// picks. The axis is settled first, so that a key can't escape a contradiction by changing axes.
fn with_keys_resolved(frame: Frame, labels: [Clue], counts_ease: Bool) -> List<Clue> {
  claim if succeeds {
    every clue in labels {
      if has_no_key(clue) {
        any word in result { identical(word, clue) }
      }
    }
  }

  if labels.all(clue => clue.caption.key().is_empty()) { return labels }
  growth = named(frame, labels, counts_ease)
  labels.flat_map(clue => {
    var meant: List<Clue> = [clue]
    if clue.caption.key().is_empty() { return meant }
    axis = axis_of_key(clue, growth)
    scale = growth.scale_on(axis)
    numbers: Numbering = if clue.caption.kind is :lone_key(_) {
      :ordered(
        numbering.explained(clue.caption.numbers, labels, frame, axis, scale) else return meant
      )
    } else {
      numbering.read(labels, frame, axis, scale)
    }

    meant[0].give_to(axis)
    if numbers is :ordered(span) {
      meant[0].degree = none
      (caption, place) =
        (Caption { scales: clue.caption.scales }, Place { axis, end: span.larger_end })
      for degree in span.degrees_at_larger_end(clue.caption.key()) {
        meant.push(Clue { phrase: clue.phrase, caption, degree, places: [place] })
      }
    }

    meant
  })
}

// The labels as they're meant, which for some depends on the others.
fn resolved(frame: Frame, labels: [Clue], counts_ease: Bool) -> List<Clue> {
  claim if succeeds {
    every clue in labels {
      if stands_alone(clue, labels, counts_ease) {
        any word in result { identical(word, clue) }
      }
    }
  }

  with_keys_resolved(
    frame,
    with_pairs_resolved(frame, without_arrows_of_units(labels), counts_ease),
    counts_ease,
  )
}

// Where a warning about the axes is given.
fn corner(frame: Frame) -> Point { Point { row: frame.bottom, column: frame.left } }

// Whether either scale may still be the one that runs across.
fn Choices.is_unnamed(self) -> Bool {
  Scale.all.all(scale => @left.any(choice => choice.scale_on(:horizontal) == scale))
}

// Settles which scale each axis is for, and leaves their directions as open as they were.
fn Choices.name_axes(edit self, frame: Frame, edit warnings: List<Remark>) {
  claim every choice in @left { (old @left).has(choice) }
  claim is_named(@left)
  claim every choice in @left {
    every axis: Axis {
      if (old @left).has(reversed(choice, axis)) { @left.has(reversed(choice, axis)) }
    }
  }

  claim (old warnings).is_prefix_of(warnings)

  if @is_unnamed() {
    _ = @narrow(choice => choice.scale_on(:horizontal) is :effort)
    warnings.push(Remark {
      at: corner(frame),
      message: "the axes aren't named, so effort is taken to run across",
    })
  }
}

fn unordered_warning(frame: Frame, axis: Axis) -> Remark {
  Remark { at: corner(frame), message: "the numbers on the {axis.name} axis can't be put in order" }
}

fn undirected_warning(frame: Frame, axis: Axis) -> Remark {
  way = if axis is :horizontal { "to the right" } else { "upward" }
  Remark {
    at: corner(frame),
    message: "the {axis.name} axis has no direction, so it's taken to grow {way}",
  }
}

// Gives the axis a direction, if the words have left that open.
fn Choices.direct(
  edit self,
  frame: Frame,
  axis: Axis,
  numbers: Numbering,
  counts_ease: Bool,
  edit warnings: List<Remark>,
) {
  proved require is_named(@left)
  proved require if numbers is :ordered(span) { axis.ends().has(span.larger_end) }

  claim every choice in @left { (old @left).has(choice) }
  claim every choice in @left {
    every other: Axis {
      if other != axis and (old @left).has(reversed(choice, other)) {
        @left.has(reversed(choice, other))
      }
    }
  }

  claim every choice in @left {
    if (old @left).has(reversed(choice, axis)) {
      grows_as_shown(choice, axis, shown_end(numbers, frame, axis), counts_ease)
        and (if numbers is :unordered { warnings.has(unordered_warning(frame, axis)) })
        and if shown_end(numbers, frame, axis) is none {
          warnings.has(undirected_warning(frame, axis))
        }
    }
  }

  claim (old warnings).is_prefix_of(warnings)

  if @left.all(choice => choice.high_end(axis, false) == @left[0].high_end(axis, false)) { return }
  shown: Step? = if numbers is :ordered(span) { span.larger_end } else { pointed_end(frame, axis) }
  usual = if axis is :horizontal { east } else { north }
  _ = @narrow(choice => choice.high_end(axis, counts_ease) == (shown else usual))
  if numbers is :unordered { warnings.push(unordered_warning(frame, axis)) }
  if shown is none { warnings.push(undirected_warning(frame, axis)) }
}

// Words count first, then numbers, and then arrowheads. What they leave open is assumed, with a
// warning. Fails if the words contradict each other.
pub fn decide(frame: Frame, labels: [Clue], edit warnings: List<Remark>) -> Orientation {
  spec is_ease = any clue in labels { clue.caption.is_ease }

  // No label is ever overruled, and a chart is only refused if there's no way to honor them all.
  claim if resolved(frame, labels, is_ease) returns words {
    if succeeds {
      is_square(result) and are_true(words, result, is_ease)
    } else {
      every growth: Orientation { not (is_square(growth) and are_true(words, growth, is_ease)) }
    }
  }

  // Nobody's votes are turned upside down: the end that says "easy" or "worse" never has the most.
  claim if succeeds {
    every clue in labels {
      if stands_alone(clue, labels, is_ease)
          and clue.caption.scales is [scale]
          and clue.degree is some(degree)
          and clue.places is [place]
          and place.end is some(end) {
        (end == if scale is :effort { result.effort } else { result.benefit }) == (degree is :high)
      }
    }
  }

  // An axis that no words direct goes by its numbers or its arrowhead, and a guessed direction
  // always comes with a warning.
  claim if succeeds and resolved(frame, labels, is_ease) returns words {
    every axis: Axis {
      numbers = numbering.read(labels, frame, axis, measured(result, axis))
      shown = shown_end(numbers, frame, axis)
      if not is_worded(words, result, axis, is_ease) {
        grows_as_shown(result, axis, shown, is_ease)
          and (if numbers is :unordered { warnings.has(unordered_warning(frame, axis)) })
          and if shown is none { warnings.has(undirected_warning(frame, axis)) }
      }
    }
  }

  claim (old warnings).is_prefix_of(warnings)

  counts_ease = labels.any(clue => clue.caption.is_ease)
  var choices = follow_words(resolved(frame, labels, counts_ease), counts_ease)
  choices.name_axes(frame, edit warnings)
  across = numbering.read(labels, frame, :horizontal, choices.left[0].scale_on(:horizontal))
  upright = numbering.read(labels, frame, :vertical, choices.left[0].scale_on(:vertical))
  choices.direct(frame, :horizontal, across, counts_ease, edit warnings)
  choices.direct(frame, :vertical, upright, counts_ease, edit warnings)
  choices.left[0]
}

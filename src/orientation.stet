// Decides which axis is effort and which is benefit, and which way each one grows. There are eight
// possibilities, and each label rules some out.
part orientation_labels, orientation_terms, orientation_titles

import ./captions { Caption, KeyEntry }
import ./clues { Axis, Clue, Place, axis_of }
import ./frames { Frame }
import ./marks { Step, east, north, south, west }
import ./numbering { Numbering }
import ./remarks { Point, Remark }
import ./votes { Scale }

// The ways in which effort and benefit grow.
pub data Orientation { effort: Way, benefit: Way }

pub type Way = Step where it == north or it == south or it == west or it == east

// A chart's frame, and its axis labels in reading order. If any label names ease, a plain "high" on
// the axis of effort is the easy end.
type Axes { frame: Frame, labels: List<Clue>, counts_ease: Bool }
  claim @counts_ease == any clue in @labels { clue.caption.is_ease }

fn Axes.new(frame: Frame, labels: [Clue]) -> Axes {
  Axes { frame, labels, counts_ease: labels.any(clue => clue.caption.is_ease) }
}

fn Axes.numbers(self, axis: Axis, growth: Orientation) -> Numbering {
  numbering.read(@labels, @frame, axis, growth.scale_on(axis))
}

fn Orientation.scale_on(self, axis: Axis) -> Scale {
  if axis_of(@effort) == axis { :effort } else { :benefit }
}

// The end where this axis's labels say "high". On an axis of ease, that's the least effort.
fn Orientation.high_end(self, axis: Axis, counts_ease: Bool) -> Step {
  if @scale_on(axis) is :benefit { return @benefit }
  if counts_ease { @effort.opposite() } else { @effort }
}

fn Orientation.fits(self, clue: Clue, place: Place, counts_ease: Bool) -> Bool {
  claim result == is_true_at(clue, place, self, counts_ease)

  if clue.caption.scales.any(scale => scale != @scale_on(place.axis)) { return false }
  degree = clue.degree else return true
  end = place.end else return true

  // "hard" means the same on an axis of effort and on one of ease, but "high" doesn't.
  is_ease = counts_ease and clue.caption.scales.is_empty()
  (end == @high_end(place.axis, is_ease)) == (degree is :high)
}

// The possibilities that are left. There's always at least one.
type Choices { left: List<Orientation> }
  claim @left.size > 0 and every choice in @left { is_square(choice) }

fn Choices.new() -> Choices {
  claim every growth: Orientation { result.left.has(growth) == is_square(growth) }

  var left = List<Orientation>()
  for across in [east, west] {
    for upright in [north, south] {
      left.push(Orientation { effort: across, benefit: upright })
      left.push(Orientation { effort: upright, benefit: across })
    }
  }

  Choices { left }
}

// Keeps the possibilities that pass the test. If none does, it keeps them all and returns false.
fn Choices.narrow(edit self, passes: fn(Orientation) -> Bool) -> Bool {
  if not @left.any(passes) { return false }
  @left.retain(passes)
  true
}

// An axis with an arrowhead at only one end grows toward it.
fn pointed_end(frame: Frame, axis: Axis) -> Step? {
  if axis.ends().filter(end => frame.arrows.has(end)) is [way] { way } else { none }
}

// The possibilities that every label is true of. Fails with a Remark if there are none.
fn fitting(labels: [Clue], counts_ease: Bool) -> Choices {
  claim succeeds
    == any growth: Orientation { is_square(growth) and are_true(labels, growth, counts_ease) }
  claim if succeeds {
    every growth: Orientation {
      result.left.has(growth) == (is_square(growth) and are_true(labels, growth, counts_ease))
    }
  }

  var choices = Choices()
  for done, clue in labels {
    invariant every growth: Orientation {
      choices.left.has(growth)
        == (is_square(growth) and are_true(labels[..done], growth, counts_ease))
    }

    if not choices.narrow(
      choice => clue.places.any(place => choice.fits(clue, place, counts_ease))
    ) {
      fail Remark {
        at: clue.phrase.start(),
        message: "the axis label \"{clue.phrase.text}\" contradicts the other labels",
      }
    }
  }

  choices
}

fn follow_words(labels: [Clue], counts_ease: Bool) -> Choices {
  claim succeeds
    == any growth: Orientation { is_square(growth) and are_true(labels, growth, counts_ease) }
  claim if succeeds {
    every choice in result.left { are_true(labels, choice, counts_ease) }
  }

  claim if succeeds {
    every axis: Axis {
      is_open_unless_worded(result.left, labels, axis, counts_ease)
    }
  }

  var choices = fitting(labels, counts_ease)

  // A label that has two places goes to the likelier one, unless the rest already account for it.
  for at, clue in labels {
    invariant every choice in choices.left { are_true(labels, choice, counts_ease) }
    invariant every axis: Axis {
      is_open_unless_worded(choices.left, labels, axis, counts_ease)
    }

    places =
      clue.places.filter(place => place.end is not none or not clue.caption.scales.is_empty())
    if places.any(place => choices.left.all(choice => choice.fits(clue, place, counts_ease))) {
      continue
    }

    for place in places.sorted_by(place => clue.degree is not none and place.end is none) {
      spec before = choices.left
      is_placed = choices.narrow(choice => choice.fits(clue, place, counts_ease))
      prove clue.places.has(place)
      prove every axis: Axis {
        is_open_unless_worded(choices.left, labels, axis, counts_ease)
      } by {
        if is_placed {
          placing_keeps_open(before, choices.left, labels, at, place, axis, counts_ease)
        }
      }

      if is_placed { break }
    }
  }

  choices
}

// Where a warning about the axes is given.
fn corner(frame: Frame) -> Point { Point { row: frame.bottom, column: frame.left } }

// Whether either scale may still be the one that runs across.
fn Choices.is_unnamed(self) -> Bool {
  Scale.all.all(scale => @left.any(choice => choice.scale_on(:horizontal) == scale))
}

// Settles which scale each axis is for, and leaves their directions as open as they were.
fn Choices.name_axes(edit self, frame: Frame, edit warnings: List<Remark>) {
  claim every choice in @left { (old @left).has(choice) }
  claim is_named(@left)
  claim every choice in @left {
    every axis: Axis {
      if (old @left).has(reversed(choice, axis)) { @left.has(reversed(choice, axis)) }
    }
  }

  claim (old warnings).is_prefix_of(warnings)

  if @is_unnamed() {
    _ = @narrow(choice => choice.scale_on(:horizontal) is :effort)
    warnings.push(Remark {
      at: corner(frame),
      message: "the axes aren't named, so effort is taken to run across",
    })
  }
}

fn unordered_warning(frame: Frame, axis: Axis) -> Remark {
  Remark { at: corner(frame), message: "the numbers on the {axis.name} axis can't be put in order" }
}

fn undirected_warning(frame: Frame, axis: Axis) -> Remark {
  way = if axis is :horizontal { "to the right" } else { "upward" }
  Remark {
    at: corner(frame),
    message: "the {axis.name} axis has no direction, so it's taken to grow {way}",
  }
}

// Gives the axis a direction, if the words have left that open.
fn Choices.direct(
  edit self,
  axes: Axes,
  axis: Axis,
  numbers: Numbering,
  edit warnings: List<Remark>,
) {
  proved require is_named(@left)
  proved require if numbers is :ordered(span) { axis.ends().has(span.larger_end) }

  claim every choice in @left { (old @left).has(choice) }
  claim every choice in @left {
    every other: Axis {
      if other != axis and (old @left).has(reversed(choice, other)) {
        @left.has(reversed(choice, other))
      }
    }
  }

  claim every choice in @left {
    if (old @left).has(reversed(choice, axis)) {
      grows_as_shown(choice, axis, shown_end(numbers, axes.frame, axis), axes.counts_ease)
        and (if numbers is :unordered { warnings.has(unordered_warning(axes.frame, axis)) })
        and if shown_end(numbers, axes.frame, axis) is none {
          warnings.has(undirected_warning(axes.frame, axis))
        }
    }
  }

  claim (old warnings).is_prefix_of(warnings)

  if @left.all(choice => choice.high_end(axis, false) == @left[0].high_end(axis, false)) { return }
  shown: Step? = if numbers is :ordered(span) {
    span.larger_end
  } else {
    pointed_end(axes.frame, axis)
  }

  usual = if axis is :horizontal { east } else { north }
  _ = @narrow(choice => choice.high_end(axis, axes.counts_ease) == (shown else usual))
  if numbers is :unordered { warnings.push(unordered_warning(axes.frame, axis)) }
  if shown is none { warnings.push(undirected_warning(axes.frame, axis)) }
}

// Words count first, then numbers, and then arrowheads. What they leave open is assumed, with a
// warning. Fails if the words contradict each other.
fn Axes.decide(self, edit warnings: List<Remark>) -> Orientation {
  spec is_ease = any clue in @labels { clue.caption.is_ease }

  // No label is ever overruled, and a chart is only refused if there's no way to honor them all.
  claim if @resolved() returns words {
    if succeeds {
      is_square(result) and are_true(words, result, is_ease)
    } else {
      every growth: Orientation { not (is_square(growth) and are_true(words, growth, is_ease)) }
    }
  }

  // Nobody's votes are turned upside down: the end that says "easy" or "worse" never has the most.
  claim if succeeds {
    every clue in @labels {
      if stands_alone(clue, @labels, is_ease)
          and clue.caption.scales is [scale]
          and clue.degree is some(degree)
          and clue.places is [place]
          and place.end is some(end) {
        (end == if scale is :effort { result.effort } else { result.benefit }) == (degree is :high)
      }
    }
  }

  // An axis that no words direct goes by its numbers or its arrowhead, and a guessed direction
  // always comes with a warning.
  claim if succeeds and @resolved() returns words {
    every axis: Axis {
      numbers = numbering.read(@labels, @frame, axis, measured(result, axis))
      shown = shown_end(numbers, @frame, axis)
      if not is_worded(words, result, axis, is_ease) {
        grows_as_shown(result, axis, shown, is_ease)
          and (if numbers is :unordered { warnings.has(unordered_warning(@frame, axis)) })
          and if shown is none { warnings.has(undirected_warning(@frame, axis)) }
      }
    }
  }

  claim (old warnings).is_prefix_of(warnings)

  var choices = follow_words(@resolved(), @counts_ease)
  choices.name_axes(@frame, edit warnings)
  (across, upright) = (@numbers(:horizontal, choices.left[0]), @numbers(:vertical, choices.left[0]))
  choices.direct(self, :horizontal, across, edit warnings)
  choices.direct(self, :vertical, upright, edit warnings)
  choices.left[0]
}

// The labels are in reading order. Fails with a Remark if they contradict each other.
pub fn find(frame: Frame, labels: [Clue], edit warnings: List<Remark>) -> Orientation {
  claim (old warnings).is_prefix_of(warnings)

  var axes = Axes(frame, labels)
  axes.settle_limits()
  axes.place_title(edit warnings)
  axes.place_keys(edit warnings)
  axes.decide(edit warnings)
}

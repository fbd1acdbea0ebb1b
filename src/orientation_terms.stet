// The terms that orientation's claims use. They share no code with the decision that they check.
part of orientation

// One scale runs across, and the other upright.
spec fn is_square(growth: Orientation) -> Bool {
  (growth.effort.down == 0) != (growth.benefit.down == 0)
}

// The scale that an axis is for.
spec fn measured(growth: Orientation, axis: Axis) -> Scale {
  if (growth.effort.down == 0) == (axis is :horizontal) { :effort } else { :benefit }
}

// Whether this end of the axis has the most of what the axis counts.
spec fn has_most(growth: Orientation, axis: Axis, end: Step, is_ease: Bool) -> Bool {
  if measured(growth, axis) is :benefit { return end == growth.benefit }
  if is_ease {
    end.down == -growth.effort.down and end.right == -growth.effort.right
  } else {
    end == growth.effort
  }
}

// Whether a label is true of a chart that grows this way, if it's read as standing in this place.
spec fn is_true_at(clue: Clue, place: Place, growth: Orientation, counts_ease: Bool) -> Bool {
  is_ease = counts_ease and clue.caption.scales.size == 0
  (every scale in clue.caption.scales { scale == measured(growth, place.axis) })
    and if clue.degree is some(degree) and place.end is some(end) {
      has_most(growth, place.axis, end, is_ease) == (degree is :high)
    }
}

// Whether each label is true of a chart that grows this way, in one of the places that it's for.
spec fn are_true(labels: [Clue], growth: Orientation, counts_ease: Bool) -> Bool {
  every clue in labels {
    any place in clue.places { is_true_at(clue, place, growth, counts_ease) }
  }
}

// Whether a label at one of its ends says that the axis runs this way.
spec fn is_worded(labels: [Clue], growth: Orientation, axis: Axis, counts_ease: Bool) -> Bool {
  any clue in labels {
    any place in clue.places {
      place.axis == axis
        and place.end is not none
        and clue.degree is not none
        and is_true_at(clue, place, growth, counts_ease)
    }
  }
}

spec fn turned(way: Way, axis: Axis) -> Way {
  match axis {
    :horizontal => if way == east { west } else if way == west { east } else { way }
    :vertical => if way == north { south } else if way == south { north } else { way }
  }
}

// The same chart with one axis running the other way.
spec fn reversed(growth: Orientation, axis: Axis) -> Orientation {
  Orientation { effort: turned(growth.effort, axis), benefit: turned(growth.benefit, axis) }
}

// Whether each axis can still run either way, unless a label says how it runs.
spec fn is_open_unless_worded(
  left: [Orientation],
  labels: [Clue],
  axis: Axis,
  counts_ease: Bool,
) -> Bool {
  every choice in left {
    is_worded(labels, choice, axis, counts_ease) or left.has(reversed(choice, axis))
  }
}

// Settling where one label stands only closes an axis if that label is at one of its ends.
proof fn placing_keeps_open(
  before: [Orientation],
  after: [Orientation],
  labels: [Clue],
  at: Int,
  place: Place,
  axis: Axis,
  counts_ease: Bool,
) {
  require 0 <= at < labels.size, labels[at].places.has(place)
  require every choice in before { is_square(choice) }
  require every choice: Orientation {
    after.has(choice) == (before.has(choice) and is_true_at(labels[at], place, choice, counts_ease))
  }

  require is_open_unless_worded(before, labels, axis, counts_ease)

  claim is_open_unless_worded(after, labels, axis, counts_ease)
}

spec fn has_no_key(clue: Clue) -> Bool {
  if clue.caption.kind is :titled_key(key) | :two_ended_key(key) | :lone_key(key) { key.size == 0 }
}

// Whether the label has no key, isn't only a unit, and has no opposite on its row.
spec fn stands_alone(clue: Clue, labels: [Clue], counts_ease: Bool) -> Bool {
  has_no_key(clue) and clue.caption.kind is not :only_units and every other in labels {
    other.phrase.row != clue.phrase.row
      or other.caption.degrees.size != 1
      or clue.caption.degrees.size != 1
      or (other.caption.degrees[0] == clue.caption.degrees[0])
        == (not counts_ease
          or other.caption.scales.has(:effort) == clue.caption.scales.has(:effort))
  }
}

// Whether the possibilities agree on which scale each axis is for.
spec fn is_named(left: [Orientation]) -> Bool {
  every a in left {
    every b in left { measured(a, :horizontal) == measured(b, :horizontal) }
  }
}

// The end that has the larger number, or failing that the only arrowhead.
spec fn shown_end(numbers: Numbering, frame: Frame, axis: Axis) -> Step? {
  if numbers is :ordered(span) { return span.larger_end }
  (first, last) = if axis is :horizontal { (west, east) } else { (north, south) }
  if frame.arrows.has(first) == frame.arrows.has(last) { return none }
  if frame.arrows.has(first) { first } else { last }
}

// With nothing to show its direction, an axis grows to the right or upward.
spec fn grows_as_shown(growth: Orientation, axis: Axis, shown: Step?, counts_ease: Bool) -> Bool {
  has_most(growth, axis, shown else if axis is :horizontal { east } else { north }, counts_ease)
}

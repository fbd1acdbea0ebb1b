// Settles which axis a title is for, if it's typed where the two meet.
part of orientation

// The axis that a label is taken for if it's over a box's corner or right beside a crossing, and
// none if it's anywhere else.
fn usual_axis(frame: Frame, clue: Clue) -> Axis? {
  if clue.places.size == 1 { return none }
  if frame.contains(clue.phrase.start()) { return :horizontal }
  is_over_corner = frame.is_box()
    and clue.phrase.row < frame.top
    and [frame.left, frame.right].any(column => clues.is_near(clue.phrase, column))
  if is_over_corner { :vertical } else { none }
}

// Whether it's unclear which axis a label is for. That includes the "Effort" of "+-----+ Effort".
fn is_between_axes(frame: Frame, clue: Clue) -> Bool {
  usual_axis(frame, clue) is not none
    or (clue.places.size > 1
      and clue.phrase.first > frame.right
      and frame.rows.has(clue.phrase.row))
}

// The axes whose numbers a key could explain, with `usual` first.
fn axes_for_key(frame: Frame, labels: [Clue], key: [KeyEntry], usual: Axis) -> List<Axis> {
  if key.is_empty() { return [] }
  keyed = key.map(entry => entry.amount)
  Axis.all.sorted_by(axis => axis != usual).filter(axis => {
    Scale.all.any(scale => numbering.explained(keyed, labels, frame, axis, scale) is not none)
  })
}

fn only_for(clue: Clue, axis: Axis) -> Clue {
  Clue { ..clue, places: clue.places.filter(place => place.axis == axis) }
}

fn guess_warning(clue: Clue, axis: Axis) -> Remark {
  Remark {
    at: clue.phrase.start(),
    message: "\"{clue.phrase.text}\" is taken as the {axis.name} axis's title, though it's beside both axes",
  }
}

// Gives the first such title to one axis, which settles any others. It's a guess, with a warning,
// unless the other labels decide. Fails with a Remark if they contradict each other.
pub fn with_titles_placed(frame: Frame, labels: [Clue], edit warnings: List<Remark>) -> List<Clue> {
  claim (old warnings).is_prefix_of(warnings)

  counts_ease = labels.any(clue => clue.caption.is_ease)
  words = with_pairs_resolved(frame, without_arrows_of_units(labels), counts_ease)
    .map(clue => without_keyed_degree(clue))
  for index, title in words {
    usual = usual_axis(frame, title) else continue
    if title.caption.scales.is_empty() or title.degree is not none or title.caption.is_lone_key {
      continue
    }

    if not fitting(words, counts_ease).is_unnamed() { break }
    others = follow_words(words.filter(clue => not is_between_axes(frame, clue)), counts_ease)

    // A key stays with the numbers that it explains, so that moving it along them changes nothing.
    axis = if others.is_unnamed() {
      axes_for_key(frame, labels, title.caption.key, usual).first() else usual
    } else {
      axis_of_key(title, others.left[0])
    }

    if others.is_unnamed() { warnings.push(guess_warning(title, axis)) }
    var placed = copy labels
    placed[index] = only_for(labels[index], axis)
    return placed
  }

  labels
}

// Settles which axis a title or a key is for, if it's typed where the two meet.
part of orientation

// The axis that a label is taken for if it's over a box's corner or right beside a crossing, and
// none if it's anywhere else.
fn usual_axis(frame: Frame, clue: Clue) -> Axis? {
  if clue.places.size == 1 { return none }
  if frame.contains(clue.phrase.start()) { return :horizontal }
  is_over_corner = frame.is_box()
    and clue.phrase.row < frame.top
    and [frame.left, frame.right].any(column => clues.is_near(clue.phrase, column))
  if is_over_corner { :vertical } else { none }
}

// Whether it's unclear which axis a label is for. That includes the "Effort" of "+-----+ Effort".
fn is_between_axes(frame: Frame, clue: Clue) -> Bool {
  usual_axis(frame, clue) is not none
    or (clue.places.size > 1
      and clue.phrase.first > frame.right
      and frame.rows.has(clue.phrase.row))
}

// The axes whose numbers a key could explain, with `usual` first.
fn axes_for_key(frame: Frame, labels: [Clue], key: [KeyEntry], usual: Axis) -> List<Axis> {
  if key.is_empty() { return [] }
  keyed = captions.amounts_in(key)
  Axis.all.sorted_by(axis => axis != usual).filter(axis => {
    Scale.all.any(scale => numbering.explained(keyed, labels, frame, axis, scale) is not none)
  })
}

// Whether a label names its axis, and neither its words nor its arrow picks an end.
fn is_title(clue: Clue) -> Bool { not clue.caption.scales.is_empty() and clue.degree is none }

fn has_numbers(key: Clue, frame: Frame, labels: [Clue]) -> Bool {
  not axes_for_key(frame, labels, key.caption.key(), :horizontal).is_empty()
}

// The title that a key is right under or right after, if the key has numbers to explain. Two keys
// on one row are more likely for the ends of the horizontal axis.
fn title_of(key: Clue, frame: Frame, labels: [Clue]) -> Clue? {
  if key.caption.key().is_empty() { return none }
  at = key.phrase
  if labels.count(other => other.phrase.row == at.row and other.caption.kind is :lone_key(_)) > 1 {
    return none
  }

  title = try labels.first_where(other => {
    is_over = other.phrase.row == at.row - 1
      and other.phrase.first <= at.last
      and at.first <= other.phrase.last
    is_before = other.phrase.row == at.row
      and other.phrase.last < at.first
      and clues.is_near(other.phrase, at.first)
    (is_over or is_before)
      and is_title(other)
      and other.caption.key().is_empty()
      and key.caption.scales.all(scale => other.caption.scales.has(scale))
  })

  if has_numbers(key, frame, labels) { title } else { none }
}

// The labels that say which axis is which. A key that has a title leaves that to the title, and any
// other lone key comes last. With no numbers, "5 = hard" stays a label for an end.
fn naming_words(frame: Frame, labels: [Clue], counts_ease: Bool) -> List<Clue> {
  with_pairs_resolved(frame, without_arrows_of_units(labels), counts_ease)
    .filter(clue => title_of(clue, frame, labels) is none)
    .sorted_by(clue => clue.caption.kind is :lone_key(_))
    .map(clue => if clue.caption.kind is :lone_key(_) and not has_numbers(clue, frame, labels) {
      clue
    } else {
      without_keyed_degree(clue)
    })
}

fn guess_warning(clue: Clue, axis: Axis) -> Remark {
  kind = if clue.caption.kind is :lone_key(_) or clue.caption.scales.is_empty() {
    "key"
  } else {
    "title"
  }

  Remark {
    at: clue.phrase.start(),
    message: "\"{clue.phrase.text}\" is taken as the {axis.name} axis's {kind}, though it's beside both axes",
  }
}

// Gives the first such title to one axis, which settles any others. It's a guess, with a warning,
// unless the other labels decide.
fn place_title(
  frame: Frame,
  edit labels: List<Clue>,
  counts_ease: Bool,
  edit warnings: List<Remark>,
) {
  claim (old warnings).is_prefix_of(warnings)

  words = naming_words(frame, labels, counts_ease)
  if not fitting(words, counts_ease).is_unnamed() { return }
  for title in words.filter(clue => is_title(clue)) {
    usual = usual_axis(frame, title) else continue
    key = labels
      .filter(
        clue => (title_of(clue, frame, labels) else clue).caption.scales == title.caption.scales
      )
      .flat_map(clue => clue.caption.key())

    // A key stays with the numbers that it explains, so that moving it along them changes nothing.
    numbered = axes_for_key(frame, labels, key, usual).first()
    others = follow_words(words.filter(clue => not is_between_axes(frame, clue)), counts_ease)
    axis = if others.is_unnamed() {
      numbered else usual
    } else {
      axis_of_key(title, others.left[0])
    }

    if others.is_unnamed() { warnings.push(guess_warning(title, axis)) }
    for edit clue in labels {
      if clue.phrase == title.phrase { clue.give_to(axis) }
    }

    return
  }
}

// A key goes with its title. One that names no scale, where the axes meet, goes with the numbers
// that it explains, and I'm warned unless those can only be the usual axis's.
fn place_keys(
  frame: Frame,
  edit labels: List<Clue>,
  counts_ease: Bool,
  edit warnings: List<Remark>,
) {
  claim (old warnings).is_prefix_of(warnings)

  if labels.all(clue => clue.caption.key().is_empty()) { return }
  words = naming_words(frame, labels, counts_ease)
  growth = named(frame, words, counts_ease)
  for index in 0..labels.size {
    clue = labels[index]
    if title_of(clue, frame, labels) is some(title) {
      axis = axis_of_key(title, growth)
      if clue.may_be_for(axis) or axes_for_key(frame, labels, clue.caption.key(), axis).has(axis) {
        labels[index].give_to(axis)
      }
    } else if clue.caption.scales.is_empty()
        and words.first_where(word => word.phrase == clue.phrase) is some(word)
        and usual_axis(frame, word) is some(usual) {
      axes = axes_for_key(frame, labels, clue.caption.key(), usual)
      axis = axes.first() else continue
      if axes != [usual] { warnings.push(guess_warning(clue, axis)) }
      labels[index].give_to(axis)
    }
  }
}

// "Effort (min)" is only a title if the axis that it would then be for has numbers in order.
fn settle_limits(frame: Frame, edit labels: List<Clue>, counts_ease: Bool) {
  if not labels.any(clue => clue.caption.kind is :title_or_end) { return }
  titled =
    labels.map(clue => if clue.caption.kind is :title_or_end { clue.as_title(frame) } else { clue })
  var trial = copy titled, guesses = List<Remark>()
  growth = {
    place_title(frame, edit trial, counts_ease, edit guesses)
    named(frame, naming_words(frame, trial, counts_ease), counts_ease)
  } catch _ {
    // They contradict each other as titles, but may not as labels for ends.
    return
  }

  for index, title in titled {
    if labels[index].caption.kind is not :title_or_end { continue }
    axis = axis_of_key(title, growth)
    if numbering.read(labels, frame, axis, growth.scale_on(axis)) is :ordered(_) {
      labels[index] = title
    }
  }
}

// Fails with a Remark if the labels contradict each other.
pub fn place_titles_and_keys(frame: Frame, edit labels: List<Clue>, edit warnings: List<Remark>) {
  claim (old warnings).is_prefix_of(warnings)

  counts_ease = labels.any(clue => clue.caption.is_ease)
  settle_limits(frame, edit labels, counts_ease)
  place_title(frame, edit labels, counts_ease, edit warnings)
  place_keys(frame, edit labels, counts_ease, edit warnings)
}

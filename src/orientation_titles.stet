// Settles which axis a title or a key is for, if it's typed where the two meet.
part of orientation

// The axis that a label is taken for if it's over a box's corner or right beside a crossing, and
// none if it's anywhere else.
fn usual_axis(frame: Frame, clue: Clue) -> Axis? {
  if clue.places.size == 1 { return none }
  if frame.contains(clue.phrase.start()) { return :horizontal }
  is_over_corner = frame.is_box()
    and clue.phrase.row < frame.top
    and [frame.left, frame.right].any(column => clues.is_near(clue.phrase, column))
  if is_over_corner { :vertical } else { none }
}

// Whether it's unclear which axis a label is for. That includes the "Effort" of "+-----+ Effort".
fn is_between_axes(frame: Frame, clue: Clue) -> Bool {
  usual_axis(frame, clue) is not none
    or (clue.places.size > 1
      and clue.phrase.first > frame.right
      and frame.rows.has(clue.phrase.row))
}

// Whether a label names a scale, and neither its words nor its arrow picks an end.
fn only_names_scale(clue: Clue) -> Bool {
  not clue.caption.scales.is_empty() and clue.degree is none
}

// The title that a key is right under or right after, if the key has numbers to explain. Two keys
// on one row are more likely for the ends of the horizontal axis.
fn Axes.title_of(self, key: Clue) -> Clue? {
  if key.caption.key().is_empty() { return none }
  at = key.phrase
  if @labels.count(other => other.phrase.row == at.row and other.caption.kind is :lone_key(_)) > 1 {
    return none
  }

  title = try @labels.first_where(other => {
    is_over = other.phrase.row == at.row - 1
      and other.phrase.first <= at.last
      and at.first <= other.phrase.last
    is_before = other.phrase.row == at.row
      and other.phrase.last < at.first
      and clues.is_near(other.phrase, at.first)
    (is_over or is_before)
      and only_names_scale(other)
      and other.caption.key().is_empty()
      and key.caption.scales.all(scale => other.caption.scales.has(scale))
  })

  if @explained_by(key.caption.key()).is_empty() { none } else { title }
}

// The labels that say which axis is which. A key that has a title leaves that to the title, and any
// other lone key comes last. With no numbers, "5 = hard" stays a label for an end.
fn Axes.naming_words(self) -> List<Clue> {
  @paired()
    .filter(clue => @title_of(clue) is none)
    .sorted_by(clue => clue.caption.kind is :lone_key(_))
    .map(
      clue => if clue.caption.kind is :lone_key(_)
          and @explained_by(clue.caption.key()).is_empty() {
        clue
      } else {
        without_keyed_degree(clue)
      }
    )
}

fn guess_warning(clue: Clue, axis: Axis) -> Remark {
  kind = if clue.caption.kind is :lone_key(_) or clue.caption.scales.is_empty() {
    "key"
  } else {
    "title"
  }

  Remark {
    at: clue.phrase.start(),
    message: "\"{clue.phrase.text}\" is taken as the {axis.name} axis's {kind}, though it's beside both axes",
  }
}

// Gives the first such title to one axis, which settles any others. It's a guess, with a warning,
// unless the other labels decide.
fn Axes.place_title(edit self, edit warnings: List<Remark>) {
  claim (old warnings).is_prefix_of(warnings)

  words = @naming_words()
  if not fitting(words, @counts_ease).is_unnamed() { return }
  for title in words.filter(clue => only_names_scale(clue)) {
    usual = usual_axis(@frame, title) else continue
    key = @labels
      .filter(clue => (@title_of(clue) else clue).caption.scales == title.caption.scales)
      .flat_map(clue => clue.caption.key())

    // A key stays with the numbers that it explains, so that moving it along them changes nothing.
    numbered = @explained_by(key, usual).first()
    others = follow_words(words.filter(clue => not is_between_axes(@frame, clue)), @counts_ease)
    axis = if others.is_unnamed() {
      numbered else usual
    } else {
      axis_of_key(title, others.left[0])
    }

    if others.is_unnamed() { warnings.push(guess_warning(title, axis)) }
    for edit clue in @labels {
      if clue.phrase == title.phrase { clue.give_to(axis) }
    }

    return
  }
}

// A key goes with its title. One that names no scale, where the axes meet, goes with the numbers
// that it explains, and I'm warned unless those can only be the usual axis's.
fn Axes.place_keys(edit self, edit warnings: List<Remark>) {
  claim (old warnings).is_prefix_of(warnings)

  if @labels.all(clue => clue.caption.key().is_empty()) { return }
  words = @naming_words()
  growth = @named(words)
  for index in 0..@labels.size {
    clue = @labels[index]
    if @title_of(clue) is some(title) {
      axis = axis_of_key(title, growth)
      if clue.may_be_for(axis) or @explained_by(clue.caption.key()).has(axis) {
        @labels[index].give_to(axis)
      }
    } else if clue.caption.scales.is_empty()
        and words.first_where(word => word.phrase == clue.phrase) is some(word)
        and usual_axis(@frame, word) is some(usual) {
      axes = @explained_by(clue.caption.key(), usual)
      axis = axes.first() else continue
      if axes != [usual] { warnings.push(guess_warning(clue, axis)) }
      @labels[index].give_to(axis)
    }
  }
}

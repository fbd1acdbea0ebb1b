// Works out the labels whose meaning depends on the others: a pair of opposites, a series of units,
// a key, and a title's "min" or "max".
part of orientation

// On an axis of ease, "hard" is the opposite of a plain "high".
fn are_opposites(a: Caption, b: Caption, counts_ease: Bool) -> Bool {
  ([first], [second]) = (a.degrees[..], b.degrees[..]) else return false
  is_turned = counts_ease and a.scales.has(:effort) != b.scales.has(:effort)
  (first != second) != is_turned
}

// A label that's behind the vertical axis may be that axis's, and then it's no partner for one
// that's along the horizontal axis. Two lone keys that the axis runs between are partners.
fn share_an_axis(frame: Frame, a: Clue, b: Clue) -> Bool {
  if not a.caption.scales.is_empty() and not b.caption.scales.is_empty() {
    return a.caption.scales == b.caption.scales
  }

  if a.caption.kind is :lone_key(_)
      and b.caption.kind is :lone_key(_)
      and max(a.phrase.first, b.phrase.first) > frame.right {
    return true
  }

  not clues.is_in_side_margin(frame, a.phrase) and not clues.is_in_side_margin(frame, b.phrase)
}

// The axes whose numbers a key could explain, with `usual` first.
fn Axes.explained_by(self, key: [KeyEntry], usual: Axis = :horizontal) -> List<Axis> {
  if key.is_empty() { return [] }
  keyed = captions.amounts_in(key)
  Axis.all.sorted_by(axis => axis != usual).filter(axis => {
    Scale.all.any(scale => numbering.explained(keyed, @labels, @frame, axis, scale) is not none)
  })
}

// Whether `other` is the label's opposite, on its row and for the horizontal axis. With no numbers
// to explain there, "higher = harder" is no label's opposite.
fn Axes.is_partner(self, clue: Clue, other: Clue) -> Bool {
  other.phrase.row == clue.phrase.row
    and are_opposites(clue.caption, other.caption, @counts_ease)
    and other.may_be_for(:horizontal)
    and share_an_axis(@frame, clue, other)
    and (not captions.has_comparison(other.caption.key())
      or @explained_by(other.caption.key()).has(:horizontal))
}

// "weeks -->" is a title with an arrow, but among other units it's a number, and overrules arrows.
fn without_arrows_of_units(labels: [Clue]) -> List<Clue> {
  labels.map(clue => {
    if clue.caption.kind is not :only_units { return clue }
    series = labels.filter(
      other => other.caption.kind is :only_units and other.may_be_for(clue.places[0].axis)
    )
    units = Set.of(series.flat_map(other => other.caption.units))
    if units.size > 1 { Clue { ..clue, degree: none } } else { clue }
  })
}

// Two opposite labels on one row are left and right of each other, wherever they stand.
fn Axes.paired(self) -> List<Clue> {
  without_arrows_of_units(@labels).map(clue => {
    partner = @labels.first_where(other => @is_partner(clue, other)) else return clue
    end = if clue.phrase.first < partner.phrase.first { west } else { east }
    own = Place { axis: :horizontal, end }

    // With one at each end, as in "1 = easy +-----+ 5 = hard", neither is the vertical axis's key.
    if clue.caption.kind is :lone_key(_)
        and clue.places.has(own)
        and partner.places.has(Place { ..own, end: end.opposite() }) {
      return Clue { ..clue, places: [own] }
    }

    places = clue.places.map(place => if place.axis is :horizontal { own } else { place })

    Clue { ..clue, places }
  })
}

// "1 (easy) to 5 (hard)" only reads from the left, and "5 = hard" only labels an end, if there turn
// out to be no numbers to go by.
fn without_keyed_degree(clue: Clue) -> Clue {
  if clue.caption.key().is_empty() { clue } else { Clue { ..clue, degree: none } }
}

// The axis of the scale that a key names, or if it names none, the one that it's beside.
fn axis_of_key(clue: Clue, growth: Orientation) -> Axis {
  [scale] = clue.caption.scales else return clue.places[0].axis
  if growth.scale_on(:horizontal) == scale { :horizontal } else { :vertical }
}

// Which scale each axis is for, before any key has been read.
fn Axes.named(self, words: [Clue]) -> Orientation {
  // Of two titles in corners, one under the chart is the likelier to be the horizontal axis's.
  by_likelihood = words.sorted_by(clue => (@frame.contains(clue.phrase.start()), -clue.phrase.row))
  follow_words(by_likelihood.map(clue => without_keyed_degree(clue)), @counts_ease).left[0]
}

// Turns each label that has a key into a title for one axis, and a label for the end that the key
// picks. The axis is settled first, so that a key can't escape a contradiction by changing axes.
fn Axes.with_keys_resolved(self) -> List<Clue> {
  claim if succeeds {
    every clue in @labels {
      if has_no_key(clue) {
        any word in result { identical(word, clue) }
      }
    }
  }

  if @labels.all(clue => clue.caption.key().is_empty()) { return @labels }
  growth = @named(@labels)
  @labels.flat_map(clue => {
    var meant: List<Clue> = [clue]
    if clue.caption.key().is_empty() { return meant }
    axis = axis_of_key(clue, growth)
    scale = growth.scale_on(axis)
    numbers: Numbering = if clue.caption.kind is :lone_key(_) {
      :ordered(
        numbering.explained(clue.caption.numbers, @labels, @frame, axis, scale) else return meant
      )
    } else {
      @numbers(axis, growth)
    }

    meant[0].give_to(axis)
    if numbers is :ordered(span) {
      meant[0].degree = none
      (caption, place) =
        (Caption { scales: clue.caption.scales }, Place { axis, end: span.larger_end })
      for degree in span.degrees_at_larger_end(clue.caption.key()) {
        meant.push(Clue { phrase: clue.phrase, caption, degree, places: [place] })
      }
    }

    meant
  })
}

// The labels as they're meant, which for some depends on the others.
fn Axes.resolved(self) -> List<Clue> {
  claim if succeeds {
    every clue in @labels {
      if stands_alone(clue, @labels, @counts_ease) {
        any word in result { identical(word, clue) }
      }
    }
  }

  Axes { ..self, labels: @paired() }.with_keys_resolved()
}

// "Effort (min)" is only a title if the axis that it would then be for has numbers in order.
fn Axes.settle_limits(edit self) {
  if not @labels.any(clue => clue.caption.kind is :title_or_end) { return }
  titled = @labels.map(clue => if clue.caption.kind is :title_or_end {
    clue.as_title(@frame)
  } else {
    clue
  })

  var trial = Axes { ..copy self, labels: titled }, guesses = List<Remark>()
  growth = {
    trial.place_title(edit guesses)
    trial.named(trial.naming_words())
  } catch _ {
    // They contradict each other as titles, but may not as labels for ends.
    return
  }

  for index, title in titled {
    if @labels[index].caption.kind is :title_or_end
        and @numbers(axis_of_key(title, growth), growth) is :ordered(_) {
      @labels[index] = title
    }
  }
}

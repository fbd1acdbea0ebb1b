// Reads the numbers along an axis, and says which end has the larger.
import ./amounts { Amount, Unit, exceeds }
import ./captions { Caption, KeyEntry }
import ./clues { Axis, Clue }
import ./frames { Frame }
import ./label_words { Degree }
import ./marks { Step, east, north, south, west }
import ./numerals
import ./votes { Scale }

// An axis is `level` if it has no two numbers that differ.
pub type Numbering = level | unordered | ordered(Span)

// The numbers at the two ends of an axis, and the units that it names.
pub data Span { larger_end: Step, ends: List<Amount>, units: List<Unit> }

fn distinct(units: [Unit]) -> List<Unit> { Set.of(units).keys() }

// A key's amounts and then those at the two ends, on one scale, or none if they can't be compared.
fn Span.sizes_with(self, keyed: [Amount]) -> List<F64>? {
  units = if @units.is_empty() { distinct(keyed.filter_map(amount => amount.unit)) } else { @units }
  amounts.sizes(keyed + @ends, units)
}

// What a key says of the end that has the larger number. That's nothing if the key's number is
// midway or can't be compared with the axis's, and both degrees if the key contradicts itself.
pub fn Span.degrees_at_larger_end(self, key: [KeyEntry]) -> List<Degree> {
  var degrees = key.filter(entry => entry.amount is none).map(entry => entry.degree)
  numbered = key.filter(entry => entry.amount is not none)
  sizes = @sizes_with(captions.amounts_in(numbered)) else return degrees
  middle = sizes[numbered.size..].sum() / 2.0
  for index, entry in numbered {
    // A key that gives both ends is judged by its own order, since the axis may run past it.
    opposite =
      numbered.find_where(other => other.degree != entry.degree and other.amount != entry.amount)
    pivot = if opposite is some(at) { sizes[at] } else { middle }
    if exceeds(sizes[index], pivot) { _ = degrees.push_unique(entry.degree) }
    if exceeds(pivot, sizes[index]) { _ = degrees.push_unique(entry.degree.opposite()) }
  }

  degrees
}

// A number where the axes meet is for the likelier one, unless it only lines up with the other's.
fn axis_of_tick(tick: Clue, ticks: [Clue], frame: Frame) -> Axis {
  if tick.places.size == 1 { return tick.places[0].axis }
  row = tick.phrase.row
  is_in_row = ticks.any(
    other => other.phrase.row == row
      and other.phrase != tick.phrase
      and other.may_be_for(:horizontal)
  )
  is_in_column = ticks.any(other => other.phrase.row != row and other.may_be_for(:vertical))
  match (is_in_row, is_in_column) {
    (true, false) => :horizontal
    (false, true)
      if frame.contains(tick.phrase.start())
        and (is_range(tick) or max(tick.caption.numbers.size, tick.caption.units.size) == 1) =>
          :vertical
    else => tick.places[0].axis
  }
}

// Among other numbers, a range such as "3-5" marks one place, so it counts as its last number.
// Otherwise "8-13  3-5" would both rise and fall, though "3-5  8-13" doesn't.
fn is_range(tick: Clue) -> Bool {
  tick.caption.numbers.size == 2
    and ["-", "\u{2013}", " to "].any(part => numerals.as_words(tick.phrase.text).contains(part))
}

// The labels that have a number or a unit and no scale, from the axis's left or its top. A key for
// both ends isn't one.
fn ticks_on(labels: [Clue], frame: Frame, axis: Axis) -> List<Caption> {
  ticks = labels.filter(clue => {
    clue.caption.scales.is_empty()
      and clue.caption.kind is not :two_ended_key(_)
      and not (clue.caption.numbers.is_empty() and clue.caption.units.is_empty())
  })

  var own = ticks.filter(tick => axis_of_tick(tick, ticks, frame) == axis)
  if axis is :horizontal { own.sort_by(tick => tick.phrase.first) }
  has_several = own.count(tick => not tick.caption.numbers.is_empty()) > 1
  own.map(tick => {
    // By itself, "1-5" reads along the horizontal axis, but says nothing of up and down.
    is_one_place = if has_several { is_range(tick) } else { axis is :vertical }
    if is_one_place {
      Caption { ..tick.caption, numbers: tick.caption.numbers.last_items(1) }
    } else {
      tick.caption
    }
  })
}

// On an axis with no numbers, a unit by itself counts as one of it.
fn amounts_of(ticks: [Caption], axis: Axis) -> List<Amount> {
  numbers = ticks.flat_map(tick => tick.numbers)
  if not numbers.is_empty() { return numbers }

  // Like "low to high", "days to weeks" says nothing of up and down.
  ticks
    .filter(tick => tick.kind is :only_units and (axis is :horizontal or tick.units.size == 1))
    .flat_map(tick => tick.units.map(unit => Amount { number: 1.0, unit }))
}

type Trend = level | rising | falling | mixed

spec fn rises(sizes: [F64]) -> Bool {
  any at in 1..sizes.size { exceeds(sizes[at], sizes[at - 1]) }
}

spec fn falls(sizes: [F64]) -> Bool {
  any at in 1..sizes.size { exceeds(sizes[at - 1], sizes[at]) }
}

fn trend(sizes: [F64]) -> Trend {
  claim (result is :rising | :mixed) == rises(sizes)
  claim (result is :falling | :mixed) == falls(sizes)

  var has_risen = false, has_fallen = false
  for at in 1..sizes.size {
    if exceeds(sizes[at], sizes[at - 1]) { has_risen = true }
    if exceeds(sizes[at - 1], sizes[at]) { has_fallen = true }
  }

  match (has_risen, has_fallen) {
    (false, false) => :level
    (true, false) => :rising
    (false, true) => :falling
    (true, true) => :mixed
  }
}

// Typing an axis's numbers in the opposite order turns its direction around, and never loses it.
pub proof fn reversing_turns_the_trend(forward: [F64], backward: [F64]) {
  require identical(backward, forward.reversed())

  claim rises(backward) == falls(forward) and falls(backward) == rises(forward)
}

// `numbers` run from the axis's left or its top, and `units` are those that it names.
fn ordered(numbers: [Amount], take units: List<Unit>, axis: Axis) -> Numbering {
  claim if amounts.sizes(numbers, units) is some(sizes) {
    (first, last) = if axis is :horizontal { (west, east) } else { (north, south) }
    match result {
      :level => not rises(sizes) and not falls(sizes)
      :unordered => rises(sizes) and falls(sizes)
      :ordered(span) => rises(sizes) != falls(sizes)
        and span.larger_end == if rises(sizes) { last } else { first }
    }
  } else {
    result is :unordered
  }

  sizes = amounts.sizes(numbers, units) else return :unordered
  larger_end = match trend(sizes) {
    :level => return :level
    :mixed => return :unordered
    :falling => axis.ends()[0]
    :rising => axis.ends()[1]
  }

  :ordered(Span { larger_end, ends: [numbers[0], numbers[numbers.size - 1]], units })
}

fn read_all(labels: [Clue], frame: Frame, axis: Axis, scale: Scale) -> Numbering {
  claim if result is :ordered(span) { axis.ends().has(span.larger_end) }

  ticks = ticks_on(labels, frame, axis)

  // In a title such as "Effort (1 = days, 5 = months)", neither unit is the axis's.
  titles = labels
    .map(clue => clue.caption)
    .filter(title => title.scales.has(scale) and title.units.size == 1)
  units = distinct((ticks + titles).flat_map(caption => caption.units))
  ordered(amounts_of(ticks, axis), units, axis)
}

// The axis's numbers, if they give a direction and the key's can be compared with them. The number
// of a lone key isn't among them, since it may not stand where that number is.
pub fn explained(keyed: [Amount], labels: [Clue], frame: Frame, axis: Axis, scale: Scale) -> Span? {
  others = labels.filter(clue => clue.caption.kind is not :lone_key(_))
  :ordered(span) = read_all(others, frame, axis, scale) else return none
  if span.sizes_with(keyed) is none { none } else { span }
}

// The labels are in reading order, and `scale` is what the axis measures.
pub fn read(labels: [Clue], frame: Frame, axis: Axis, scale: Scale) -> Numbering {
  claim if result is :ordered(span) { axis.ends().has(span.larger_end) }

  placed = labels.filter(clue => {
    clue.caption.kind is not :lone_key(_)
      or explained(clue.caption.numbers, labels, frame, axis, scale) is none
  })

  read_all(placed, frame, axis, scale)
}

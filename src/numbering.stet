// Reads the numbers along an axis, and says which end has the larger.
import ./clues { Axis, Clue }
import ./frames { Frame }
import ./marks { Step }

// An axis is `level` if it has no two numbers that differ.
pub type Numbering = level | unordered | larger_at(Step)

// A number where the axes meet is for the likelier one, unless it only lines up with the other's.
fn axis_of_tick(tick: Clue, ticks: [Clue], frame: Frame) -> Axis {
  if tick.places.size == 1 { return tick.places[0].axis }
  others = ticks.filter(other => other.phrase != tick.phrase)
  is_in_row =
    others.any(other => other.phrase.row == tick.phrase.row and other.may_be_for(:horizontal))
  is_in_column =
    others.any(other => other.phrase.row != tick.phrase.row and other.may_be_for(:vertical))
  match (is_in_row, is_in_column) {
    (true, false) => :horizontal
    (false, true) if frame.contains(tick.phrase.start()) and tick.caption.numbers.size == 1 =>
      :vertical
    else => tick.places[0].axis
  }
}

// The labels are in reading order.
pub fn read(labels: [Clue], frame: Frame, axis: Axis) -> Numbering {
  ticks =
    labels.filter(clue => clue.caption.scales.is_empty() and not clue.caption.numbers.is_empty())
  var own = ticks.filter(tick => axis_of_tick(tick, ticks, frame) == axis)
  if axis is :horizontal { own.sort_by(tick => tick.phrase.first) }
  numbers = own.flat_map(tick => tick.caption.numbers)
  var rises = false, falls = false
  for at in 1..numbers.size {
    if numbers[at] > numbers[at - 1] { rises = true }
    if numbers[at] < numbers[at - 1] { falls = true }
  }

  match (rises, falls) {
    (false, false) => :level
    (true, true) => :unordered
    (true, false) => :larger_at(axis.ends()[1])
    (false, true) => :larger_at(axis.ends()[0])
  }
}

// Reads an axis label that's typed on two lines, as "less" over "useful" is. Each line by itself
// would say something else.
import ./captions
import ./clues { Clue }
import ./frames { Frame }
import ./grid { Phrase }
import ./label_words

// A line that's on an axis is on neither side, so "less" over "easy +-----" is two labels.
fn are_on_one_side(frame: Frame, upper: Phrase, lower: Phrase) -> Bool {
  if clues.is_axis_row(frame, upper.row) or clues.is_axis_row(frame, lower.row) { return false }
  upper.row < frame.top
    or lower.row > frame.bottom
    or clues.is_over_axis(frame, upper) == clues.is_over_axis(frame, lower)
}

// The label that two phrases make, if they do. `lower` is right under `upper`, and shares a column.
pub fn read(frame: Frame, upper: Phrase, lower: Phrase) -> Clue? {
  if not label_words.turns_around(upper.text, lower.text)
      or not are_on_one_side(frame, upper, lower) {
    return none
  }

  text = "{upper.text} {lower.text}"
  caption = try captions.parse(text)
  (first, last) = (min(upper.first, lower.first), max(upper.last, lower.last))

  // It may stand on either row, and only one of them may be near an end, or beside an axis.
  readings = [upper.row, lower.row].filter_map(
    row => clues.clue(frame, Phrase { text, row, first, last }, caption)
  )
  readings.max_by(clue => (clue.places[0].end is not none, clue.places.size))
}

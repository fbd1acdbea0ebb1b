// Finds what a chart is signed or dated with. It may read as a label, as "Max" or "Best," does.
import ./captions
import ./dates
import ./frames { Frame }
import ./grid { Grid, Phrase }
import ./remarks { Point }

// A title or a key isn't taken for a signature, since nobody signs with one.
fn may_be_signature(text: Str) -> Bool {
  caption = captions.parse(text) else return true
  captions.word_count(text) == 1 and caption.kind is :plain | :only_units | :title_or_end
}

// The dates outside the chart, and each word that's alone on its line with no arrow, after a blank
// line under the chart. A word with only a date beside it is still alone.
pub fn find(grid: Grid, frame: Frame, phrases: [Phrase], arrowheads: Set<Point>) -> List<Phrase> {
  outside = phrases.filter(phrase => not frame.contains(phrase.start()))
  var found = outside.filter(phrase => dates.is_only_dates(phrase.text))
  blank_row = grid.blank_row_after(frame.bottom)
  arrow_rows = Set.of(arrowheads.map(at => at.row))
  under = outside.filter(phrase => phrase.row > blank_row and not dates.is_only_dates(phrase.text))
  for row, mates in under.group_by(phrase => phrase.row) {
    if mates is [only] and not arrow_rows.has(row) and may_be_signature(only.text) {
      found.push(only)
    }
  }

  found
}

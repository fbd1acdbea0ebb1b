// Reads a page's axis labels in full. That has to wait for the spots, since a phrase that has one
// is no label, and an arrow on a leader line is no label's.
import ./arrows { Arrows }
import ./clues { Clue }
import ./grid { Phrase }
import ./marks { north, south }
import ./page { Page, Role }
import ./spots { Spots }
import ./two_line_labels

// A label, and the one or two lines that it's typed on.
data Label { lines: List<Phrase>, clue: Clue }

// Any line may yet turn out to be part of a name. So a label on two lines comes ahead of each
// line's own reading, which counts if the other line is lost.
pub type AxisLabels { labels: List<Label> }

// The label that two phrases make, unless either has a spot or is an idea by the legend.
fn joined(page: Page, spots: Spots, upper: Size, lower: Size) -> Clue? {
  clue = try two_line_labels.read(page.frame, page.phrases[upper], page.phrases[lower])
  is_idea = [upper, lower].any(line => spots.by_phrase.has(line) or page.legend_ideas.has(line))
  if is_idea { none } else { clue }
}

// Gives each label the end that its arrow shows.
fn read_arrows(edit labels: List<Label>, page: Page, spots: Spots) {
  lines = labels.filter_map(label => if label.lines is [only] { only } else { none })
  drawing = Arrows(page.grid, page.frame, spots.leader_cells, lines, page.phrases)
  for edit label in labels { drawing.aim(edit label.clue, label.lines) }
}

// The labels, and each phrase's role. That's the page's, except that a line which is only a label
// with its other line now has a label's role.
pub fn read(page: Page, spots: Spots) -> (AxisLabels, List<Role>) {
  var roles = page.roles, on_two_lines = List<Label>(), on_one_line = List<Label>()
  for index, phrase in page.phrases {
    if not spots.by_phrase.has(index) and page.label_at(index) is some(clue) {
      on_one_line.push(Label { lines: [phrase], clue })
    }
  }

  for upper in 0..page.phrases.size {
    for lower in page.touching(upper, south) {
      clue = joined(page, spots, upper, lower) else continue
      on_two_lines.push(Label { lines: [page.phrases[upper], page.phrases[lower]], clue })

      // A line that's no label by itself becomes one, unless it may be part of a longer name.
      around = page.touching(upper, north) + page.touching(lower, south)
      if around.any(other => roles[other] is :name and page.is_inside(other)) { continue }
      for line in [upper, lower].filter(line => roles[line] is :name) {
        phrase = page.phrases[line]
        roles[line] = :axis_label(clue.caption)
        on_one_line.push(Label { lines: [phrase], clue: Clue { ..clue, phrase } })
      }
    }
  }

  var labels = on_two_lines + on_one_line
  read_arrows(edit labels, page, spots)
  (AxisLabels { labels }, roles)
}

// The labels that are typed on these phrases, in reading order. No phrase is a line of two of them.
pub fn AxisLabels.made_of(self, phrases: [Phrase]) -> List<Clue> {
  var free = Set.of(phrases), found = List<read Label>()
  for label in @labels {
    if not label.lines.all(line => free.has(line)) { continue }
    for line in label.lines { _ = free.swap_remove(line) }
    found.push(label)
  }

  found.sort_by(label => (label.clue.phrase.row, label.clue.phrase.first, label.lines.size))
  found.map(label => label.clue)
}

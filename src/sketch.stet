// Reads one person's chart: its axes, and then the name and the spot of each idea.
import ./clues { Clue }
import ./grid { tab_width }
import ./leaders
import ./markers
import ./orientation { Orientation }
import ./page { Page, Role }
import ./rating { Spot }
import ./remarks { Point, Remark }

// `written_at` is where the name starts.
pub data Placement { name: Text, written_at: Point, spot: Spot }

pub data Sketch { growth: Orientation, placements: List<Placement>, warnings: List<Remark> }

// `first_row` is where the lines start in their file. Fails with a Remark if they can't be read.
pub fn parse(lines: [Text], first_row: Int) -> Sketch {
  page = Page(lines, first_row)
  var warnings = List<Remark>()
  if lines.find_where(line => line.has('\t')) is some(index) {
    warnings.push(Remark {
      at: Point { row: first_row + index, column: 0 },
      message: "tabs are taken to stop every {tab_width} columns",
    })
  }

  var spots = leaders.follow(page, edit warnings)
  markers.pair(page, edit spots, edit warnings)

  var labels = List<Clue>(), placements = List<Placement>()
  for index, phrase in page.phrases {
    marker = spots.get(index)
    role = if marker is none { page.roles[index] } else { Role.name }
    if role is :axis_label(label) { labels.push(label) }
    if role is not :name { continue }

    if page.frame.contains(marker else phrase.start()) {
      spot = if marker is some(at) {
        Spot { down: 2 * at.row, right: 2 * at.column }
      } else {
        Spot { down: 2 * phrase.row, right: phrase.first + phrase.last }
      }

      placements.push(Placement { name: phrase.text, written_at: phrase.start(), spot })
    } else {
      message = "\"{phrase.text}\" is outside the chart, and is left out"
      warnings.push(Remark { at: phrase.start(), message })
    }
  }

  growth = orientation.decide(page.frame, labels, edit warnings)
  Sketch { growth, placements, warnings }
}

// Reads one person's chart: its axes, and then the name and the spot of each idea.
import ./captions
import ./clues { Clue }
import ./frames
import ./grid { Grid, Phrase, tab_width }
import ./orientation { Orientation }
import ./rating { Spot }
import ./remarks { Point, Remark }

// `written_at` is where the name starts.
pub data Placement { name: Text, written_at: Point, spot: Spot }

pub data Sketch { growth: Orientation, placements: List<Placement>, warnings: List<Remark> }

// `first_row` is where the lines start in their file. Fails with a Remark if they can't be read.
pub fn parse(lines: [Text], first_row: Int) -> Sketch {
  var grid = Grid(lines, first_row), warnings = List<Remark>()
  frame = frames.find(edit grid) else fail Remark {
    at: Point { row: first_row, column: 0 },
    message: "there's no chart here: draw an axis of | and an axis of - that meet",
  }

  if lines.find_where(line => line.has('\t')) is some(index) {
    warnings.push(Remark {
      at: Point { row: first_row + index, column: 0 },
      message: "tabs are taken to stop every {tab_width} columns",
    })
  }

  titles = clues.take_spelled_titles(edit grid, frame)
  var labels = List<Clue>(), placements = List<Placement>()
  for phrase in titles + grid.phrases() {
    if clues.clue(grid, frame, phrase) is some(label) {
      labels.push(label)
    } else if captions.is_quadrant_title(phrase.text) {
      continue
    } else if frame.contains(phrase.start()) {
      spot = Spot { down: 2 * phrase.row, right: phrase.first + phrase.last }
      placements.push(Placement { name: phrase.text, written_at: phrase.start(), spot })
    } else {
      message = "\"{phrase.text}\" is outside the chart, and is left out"
      warnings.push(Remark { at: phrase.start(), message })
    }
  }

  growth = orientation.decide(frame, labels, edit warnings)
  Sketch { growth, placements, warnings }
}

// Draws the team's chart, in a form that this program can read again. Each distinct rank gets a row
// or a column of its own, so the picture shows order and ties, and not distance.
import unicode
import ./votes { Rating }

const margin = 4
const preferred_width = 56
const widest_step = 12
const shortest_axis = 30

// The ideas that share one spot.
data Dot { column: Int, names: List<Text> }

fn write_at(edit line: Text, column: Int, text: Str) { line = unicode.pad_end(line, column) + text }

// A row with a leader line passing down from each dot.
fn under(dots: [Dot]) -> Text {
  var line = "|"
  for dot in dots { write_at(edit line, dot.column, "|") }
  line
}

// Draws the dots at one height, from left to right. A name that doesn't fit before the next dot
// hangs below on a leader line. Those on the left hang lower, so that no name meets a line.
fn level(dots: [Dot]) -> List<Text> {
  var line = "|", hanging = List<Dot>()
  for index, dot in dots {
    write_at(edit line, dot.column, "*")
    end = dot.column + 2 + unicode.display_width(dot.names[0])
    is_crowded = dots.get(index + 1) is some(next) and next.column < end + 3
    if dot.names.size > 1 or is_crowded { hanging.push(dot) } else { line.add(" {dot.names[0]}") }
  }

  var lines: List<Text> = [line]
  if not hanging.is_empty() { lines.push(under(hanging)) }
  while hanging.pop() is some(dot) {
    for name in dot.names {
      var row = under(hanging)
      write_at(edit row, dot.column, "+-- {name}")
      lines.push(row)
    }
  }

  lines
}

fn distinct(ranks: [Int]) -> List<Int> { Set.of(ranks).keys().sorted() }

// `ratings` has one for each of the names.
pub fn draw(names: [Text], ratings: [Rating]) -> Text {
  require names.size == ratings.size

  efforts = distinct(ratings.map(rating => rating.effort))
  gaps = max(efforts.size - 1, 1)
  step = (preferred_width / gaps).clamp(2, widest_step)
  ideas = List.filled_by(names.size, idea => idea).sorted_by(idea => ratings[idea].effort)

  var lines: List<Text> = ["high benefit", "^"]
  for benefit in distinct(ratings.map(rating => rating.benefit)) {
    var dots = List<Dot>()
    for idea in ideas.filter(idea => ratings[idea].benefit == benefit) {
      column = margin + step * efforts.partition_point(effort => effort < ratings[idea].effort)
      if dots.last()?.column != column { dots.push(Dot { column, names: [] }) }
      dots[dots.size - 1].names.push(names[idea])
    }

    lines += level(dots)
    lines.push("|")
  }

  width = max(2 * margin + step * gaps, shortest_axis)
  lines.push("+{"-".repeat(width - 2)}>")
  lines.push("low effort" + "high effort".pad_start(width - "low effort".size))
  lines.map(line => "{line}\n").join("")
}

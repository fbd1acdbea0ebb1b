// A chart's legend, which lets a letter, a number or any other name stand for an idea.
import unicode
import ./remarks { Point, Remark }
import ./wordings { Wording }

// As in "A = Search".
pub data Entry { left: Wording, idea: Wording }

// The entries, by the keys of their left sides.
pub type Legend = Map<Text, Entry>

// How many of a chart's lines come before its legend.
pub fn drawing_size(lines: [Text]) -> Size {
  lines.find_where(line => unicode.trim(line).equals_no_case_ascii("legend:")) else lines.size
}

fn parse_entry(line: Str, row: Int) -> Entry {
  if not line.has('=') {
    fail Remark {
      at: wordings.start_of(line, Point { row, column: 0 }),
      message: "this entry has no \"=\": write it as in \"A = Search\"",
    }
  }

  sides = wordings.split(line, row, only_first: true)
  Entry { left: sides[0], idea: sides[1] }
}

// `lines` are the whole chart's, and start at `first_row` in their file. Fails with a Remark if an
// entry can't be read, or repeats a left side.
pub fn parse(lines: [Text], first_row: Int) -> Legend {
  var legend: Legend = Map()
  for index in min(drawing_size(lines) + 1, lines.size)..lines.size {
    if unicode.trim(lines[index]).is_empty() { continue }
    entry = parse_entry(lines[index], first_row + index)
    if legend.has(entry.left.key) {
      fail Remark { at: entry.left.at, message: "\"{entry.left.text}\" is in this legend twice" }
    }

    legend[entry.left.key] = entry
  }

  legend
}

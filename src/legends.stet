// A chart's legend, which lets a letter, a number or any other name stand for an idea.
import unicode
import ./remarks { Remark }
import ./wordings { Wording }

// As in "A = Search".
pub data Entry { left: Wording, idea: Wording }

// The entries, by the keys of their left sides.
pub type Legend = Map<Text, Entry>

// How many of a chart's lines come before its legend.
pub fn drawing_size(lines: [Text]) -> Size {
  lines.find_where(line => unicode.trim(line).equals_no_case_ascii("legend:")) else lines.size
}

fn parse_entry(line: Str, row: Int) -> Entry {
  equals = line.find('=') else fail Remark {
    at: wordings.start_of(line, row, 0),
    message: "this entry has no \"=\": write it as in \"A = Search\"",
  }

  Entry { left: Wording(line, row, 0, equals), idea: Wording(line, row, equals + 1, line.size) }
}

// `lines` are the whole chart's, and start at `first_row` in their file. Fails with a Remark if an
// entry can't be read, or repeats a left side.
pub fn parse(lines: [Text], first_row: Int) -> Legend {
  var legend: Legend = Map()
  for index in min(drawing_size(lines) + 1, lines.size)..lines.size {
    if unicode.trim(lines[index]).is_empty() { continue }
    entry = parse_entry(lines[index], first_row + index)
    if legend.has(entry.left.key) {
      fail Remark { at: entry.left.at, message: "\"{entry.left.text}\" is in this legend twice" }
    }

    legend[entry.left.key] = entry
  }

  legend
}

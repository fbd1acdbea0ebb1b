// Splits a file into people's charts.
import printf
import unicode

// `first_row` is the row of the file where the lines start.
pub data Section { path: Text, voter: Text, first_row: Int, lines: List<Text> }

// "team/ann.txt" is ann's.
fn file_stem(path: Str) -> Str {
  name = path.cut_last('/').1 else path
  stem = name.cut_last('.').0
  if stem.is_empty() { name } else { stem }
}

fn heading(line: Str) -> Str? {
  name = (try line.strip_prefix("#")).trim_chars("#")
  if name.starts_with(" ") and not name.is_blank() { name.trim() } else { none }
}

// A line such as "# Ann" starts Ann's chart. A chart with no heading is named after its file.
pub fn split(path: Str, contents: Str) -> List<Section> {
  var sections: List<Section> = [
    Section { path, voter: printf.replace_control_chars(file_stem(path)), first_row: 0, lines: [] },
  ]
  for row, line in contents.trim_prefix("\u{feff}").lines() {
    if heading(line) is some(voter) {
      sections.push(Section {
        path,
        voter: printf.replace_control_chars(voter),
        first_row: row + 1,
        lines: [],
      })
    } else {
      // A chart that's pasted from a chat comes in a code fence.
      sections[sections.size - 1].lines.push(if line.trim().starts_with("```") { "" } else { line })
    }
  }

  if sections.size > 1 and sections[0].lines.all(line => unicode.trim(line).is_empty()) {
    _ = sections.remove(0)
  }

  sections
}

test "a file without headings is one person's chart" {
  expect split("team/ann.txt", "\u{feff}a\r\n#12 b\r\n")
    == [Section { path: "team/ann.txt", voter: "ann", first_row: 0, lines: ["a", "#12 b"] }]
}

test "each heading starts a chart" {
  expect split("all", "\n# Ann\n```\na\n## Bob B\nb") == [
    Section { path: "all", voter: "Ann", first_row: 2, lines: ["", "a"] },
    Section { path: "all", voter: "Bob B", first_row: 5, lines: ["b"] },
  ]
}

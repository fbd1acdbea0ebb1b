// Reads the names on a line of a legend or of the team's list, such as "A = Search".
import unicode
import ./grid
import ./names
import ./remarks { Point, Remark }

// `at` is where the text starts.
pub data Wording { text: Text, key: Text, at: Point }

// Where the first character that isn't blank is, in text that's typed at `from`.
pub fn start_of(typed: Str, from: Point) -> Point {
  var indent = 0
  for c in typed.chars {
    if not c.is_space() { break }
    indent += c.utf8_size()
  }

  grid.end_of(typed[..indent], from)
}

// Parts a line at each `=`, or only at the first. Fails with a Remark if a part has no name, or has
// a control character.
pub fn split(line: Str, row: Int, only_first: Bool = false) -> List<Wording> {
  parts: List<Str> = if only_first and line.cut('=') is (left, some(right)) {
    [left, right]
  } else {
    line.split('=').list()
  }

  var found = List<Wording>(), from = Point { row, column: 0 }
  for part in parts {
    text = unicode.trim(part).replace("\t", " ")
    wording = Wording { text, key: names.key(text), at: start_of(part, from) }
    if wording.key.is_empty() {
      fail Remark { at: wording.at, message: "this name is empty" }
    }

    found.push(wording)
    from = grid.end_of("{part}=", from)
  }

  found
}

test "a wording's column is the one on the screen" {
  expect split("検 =\tDark\tmode ", 3)[1]
    == Wording { text: "Dark mode", key: "darkmode", at: Point { row: 3, column: 8 } }
}

// Reads the names on a line of a legend or of the team's list, such as "A = Search".
import unicode
import ./grid
import ./names
import ./remarks { Point, Remark }

// `at` is where the text starts.
pub data Wording { text: Text, key: Text, at: Point }

// Where the first character that isn't blank is, from the byte `start` on.
pub fn start_of(line: Str, row: Int, start: Int) -> Point {
  var at = start
  for c in line[start..].chars {
    if not c.is_space() { break }
    at += c.utf8_size()
  }

  Point { row, column: grid.glyphs(line[..at], row).size }
}

// Reads the bytes `start..end` of a line. Fails with a Remark if they have no name, or have a
// control character.
pub fn Wording.new(line: Str, row: Int, start: Int, end: Int) -> Wording {
  _ = grid.glyphs(line[..end], row)  // This refuses what a chart couldn't have either.
  at = start_of(line, row, start)
  text = unicode.trim(line[start..end]).replace("\t", " ")
  key = names.key(text)
  if key.is_empty() { fail Remark { at, message: "this name is empty" } }
  Wording { text, key, at }
}

test "a wording's column is the one on the screen" {
  line = "検 =\tDark\tmode "
  expect Wording(line, 3, 5, line.size)
    == Wording { text: "Dark mode", key: "darkmode", at: Point { row: 3, column: 8 } }
}

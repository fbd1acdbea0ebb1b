fn phrases_of(line: Str) -> List<Text> { Grid([line], 0).phrases().map(phrase => phrase.text) }

test "one space joins words, and two spaces or any drawing part them" {
  expect phrases_of("Dark mode  Search|Export") == ["Dark mode", "Search", "Export"]
  expect phrases_of("Search---*  *-Export  <--Sync") == ["Search", "Export", "Sync"]
  expect phrases_of("x Search o Export") == ["Search", "Export"]
  expect phrases_of("C++---*") == ["C++"]
}

test "punctuation stays in a name" {
  name = each(
    "A/B tests",
    "C++ SDK",
    ".NET",
    "E-mail",
    "Don't ask",
    "x-ray",
    "Notifi-",
    "v2.0 API",
    "Import / export",
    "CSV -> PDF",
    "<1s load",
    "Plan X",
    "[a --* b]",
    "\"2 x 2\"",
  )
  expect phrases_of("|  {name}  *") == [name]
}

expect phrases_of("[Search] [Export]") == ["[Search]", "[Export]"]

test "columns are those of the screen" {
  line = each("検索 ab  End", "e\u{301}tude 1  End", "a\t End", "a\u{a0}b\u{3000}    End")
  expect Grid([line], 0).phrases()[1] == Phrase { text: "End", row: 0, first: 9, last: 11 }
}

test "a v is an arrowhead only under a line" {
  grid = Grid(["|", "v  v"], 10)
  expect grid.mark(Point { row: 11, column: 0 }) == :arrowhead(marks.south)
  expect grid.mark(Point { row: 11, column: 3 }) == :text
}

expect Grid(["", "ab\u{1b}[2J"], 4) fails Remark { at: Point { row: 5, column: 2 }, .. }

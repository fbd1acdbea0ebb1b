import ./ballots { ballot }

// A chart with the usual axes, and a blank row after each of these.
fn chart(voter: Str, rows: [Str]) -> Text {
  "# {voter}\nbetter\n|\n{rows.map(row => "|{row}\n|\n").join("")}+{"-".repeat(30)} hard\n"
}

fn board_of(contents: Str) -> Board { line_up(sections.split("team", contents)) }

test "ideas are matched across spellings, and one that's left out has no rating" {
  board = board_of(
    chart("Ann", ["Search", "      Dark mode", "  API"]) + chart("Bob", ["dark-mode  SEARCH"])
  )
  expect board.ideas == ["API", "Dark mode", "Search"]
  expect board.ballots == [ballot("Ann", "2/3 3/2 1/1"), ballot("Bob", "- 1/1 2/1")]
}

test "nobody gets two votes" {
  expect board_of(chart("Ann", ["API", "  api"])) fails Refusal {
    message: "team:6:4: \"api\" is on Ann's chart twice",
  }

  expect board_of(chart("Ann", ["API"]) + chart("ann", ["API"])) fails Refusal { .. }
}

test "one person's chart shows how another's names wrap, whichever comes first" {
  (ann, bob) = (chart("Ann", ["Single\n|Sign On\n|API"]), chart("Bob", ["Single sign-on  API"]))
  board = board_of(each(ann + bob, bob + ann))
  expect board.ideas == ["API", "Single sign-on"]
  expect board.warnings.is_empty()
}

// Reads whole charts on which a line of a name is a teammate's idea.
import ./board { Refusal }
import ./idea_list { IdeaList }
import ./readings { chart, reading }

test "a name may wrap onto a teammate's idea" {
  expect reading("""
    # Ann
    high value
    |
    |                 * Plugins
    |
    |                           * Saved
    |                             search
    |
    +-------------------------------------
     easy                           hard
    # Bob
    high value
    |  * Search
    |
    |                 * Plugins
    +-------------------------------------
     easy                           hard
    """)
    == """
      Ann: Plugins 1/1; Saved search 2/2
      Bob: Plugins 2/2; Search 1/1
      team:6:31: "Saved search" is taken as one wrapped name
      """
}

// Ann's ideas, and then each warning without its place.
fn anns(rows: [Str], bobs: [Str]) -> Text {
  lines = reading(chart("Ann", rows) + chart("Bob", bobs + ["Zip"])).lines()
  ideas = lines[0].trim_prefix("Ann: ").split_text("; ").map(rated => Text(rated.cut_last(' ').0))
  (ideas + lines[2..].map(warning => Text(warning.cut(' ').1 else ""))).join("; ")
}

test "two lines are only parted in silence by a teammate who has the first" {
  (first, second) = (each("Saved", "Bulk saved"), each("search", "Search", "Search box"))
  (has_first, has_second, marks_others) = (each(true, false), each(true, false), each(true, false))
  marker = each("* ", "*-- ")
  found = anns(
    [
      if marks_others { "* API" } else { "API" },
      "{marker}{first}\n|  {" ".repeat(marker.size)}{second}",
    ],
    [if has_first { first } else { "" }, if has_second { second } else { "" }],
  )

  name = "{first} {second}"
  whole = "API; {name}; \"{name}\" is taken as one wrapped name"
  parted = "API; {first}; {second}"
  warned = "{parted}; \"{first}\" and the line under it are taken as two ideas"
  expect found
    == if marks_others and not has_first {
      whole
    } else if has_second {
      if has_first { parted } else { warned }
    } else if second == "search" {
      whole
    } else if has_first and not marks_others {
      parted
    } else {
      warned
    }
}

test "a teammate's idea that has its own marker isn't cut in two to finish another name" {
  expect anns(["* Saved\n|    Dark\n|    mode *"], ["Dark mode"])
    == "Dark mode; Saved; \"Saved\" and the line under it are taken as two ideas"
}

test "of two lines over a teammate's idea, it may finish the one that nobody has" {
  expect anns(["* API   Saved *\n|    search box"], ["API", "Search box"])
    == "API; Saved search box; \"Saved search box\" is taken as one wrapped name"
}

// The first answer is among README.md's limits. A long search of board.tests can find it too.
test "a name that wraps over two phrases needs brackets, if a teammate has its first line and the other" {
  bobs = ["Export to", "Dark"]
  expect anns(["Export to\n|  Dark  CSV --*"], bobs) == "CSV; Dark; Export to"
  expect anns(["[Export to\n|  Dark  CSV] --*"], bobs) == "Dark; Export to CSV"
}

const two_lines = "Dark\n|  Mode"

test "a name wraps to spell an idea that a teammate placed through their legend" {
  bob = chart("Bob", [each("A    B", "A\n|  B")]) + "Legend:\nA = Dark mode\nB = Zip"
  found = reading(chart("Ann", [two_lines]) + bob).lines()
  expect found[0] == "Ann: Dark mode 1/1" and found.size == 2
}

test "a teammate's left sides and unused entries don't help a name to wrap" {
  (typed, entry) = each(("Dark mode", "Dark mode = Themes"), ("Zip", "A = Dark mode"))
  found = reading(chart("Ann", [two_lines]) + chart("Bob", [typed]) + "Legend:\n{entry}")
  expect found.lines()[0] == "Ann: Dark 1/1; Mode 1/2"
}

test "a name wraps to spell one of my own left sides, or any wording in the list" {
  ann = chart("Ann", [two_lines])
  expect reading(ann + "Legend:\nDark mode = Themes") == "Ann: Themes 1/1"
  expect reading(ann, IdeaList("Themes = Skins = Dark mode")) == "Ann: Themes 1/1"
  expect reading(ann, IdeaList("Dark mode")) == "Ann: Dark mode 1/1"
}

test "an idea that I placed through my legend isn't a teammate's" {
  ann = chart("Ann", [each("A", "A\n|  B"), two_lines]) + "Legend:\nA = Dark mode\nB = Zip"
  expect reading(ann).lines()[0].contains("; Mode ")
}

test "an idea that's whole on my chart under another name isn't read into it again" {
  (ann, bob) = (chart("Ann", ["Skin", two_lines]), chart("Bob", ["Dark mode", "Dark", "Mode"]))
  expected = "Ann: Dark 1/2; Dark mode 1/1; Mode 1/3"
  expect reading("{ann}Legend:\nSkin = Dark mode\n{bob}").lines()[0] == expected
  expect reading(ann + bob, IdeaList("Dark mode = Skin")).lines()[0] == expected
}

test "two of my left sides stay two ideas, even if they spell a teammate's" {
  ann = chart("Ann", ["D\n|  B"]) + "Legend:\nD = Docs\nB = Billing\n"
  expect reading(ann + chart("Bob", ["DB"])) == "Ann: Billing 1/2; Docs 1/1\nBob: DB 1/1"
}

test "a letter doesn't take the rest of a name that has that letter in it" {
  ann = chart("Ann", ["* E  Single *\n|    sign-on API"])
  bob = chart("Bob", ["Single sign-on API", "Export"])
  expected = "Ann: Export 1/1; Single sign-on API 2/1\nBob: Export 1/2; Single sign-on API 2/1"
  expect reading("{ann}Legend:\nE = Export\n{bob}") == expected
  expect reading(ann + bob, IdeaList("Export = E\nSingle sign-on API")) == expected
}

test "a second wording of an idea is refused even if it wraps, unless it starts with another idea" {
  ann = chart("Ann", [each("Themes", "Skins", "Dark mode"), two_lines])
  list = "Themes = Skins = Dark mode"
  expect reading(ann, IdeaList(list)) fails Refusal {
    message: "team:6:4: \"Themes\" is on Ann's chart twice",
  }

  expect reading(ann, IdeaList("{list}\nDark\nMode")) == "Ann: Dark 1/2; Mode 1/3; Themes 3/1"
}

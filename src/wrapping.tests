// Reads whole charts on which a line of a name is a teammate's idea.
import ./idea_list { IdeaList }
import ./readings { chart, reading }

test "a name may wrap onto a teammate's idea" {
  expect reading("""
    # Ann
    high value
    |
    |                 * Plugins
    |
    |                           * Saved
    |                             search
    |
    +-------------------------------------
     easy                           hard
    # Bob
    high value
    |  * Search
    |
    |                 * Plugins
    +-------------------------------------
     easy                           hard
    """)
    == """
      Ann: Plugins 1/1; Saved search 2/2
      Bob: Plugins 2/2; Search 1/1
      team:6:31: "Saved search" is taken as one wrapped name
      """
}

// Ann's ideas, and then each warning without its place.
fn anns(rows: [Str], bobs: [Str]) -> Text {
  lines = reading(chart("Ann", rows) + chart("Bob", bobs + ["Zip"])).lines()
  ideas = lines[0].trim_prefix("Ann: ").split_text("; ").map(rated => Text(rated.cut_last(' ').0))
  (ideas + lines[2..].map(warning => Text(warning.cut(' ').1 else ""))).join("; ")
}

test "two lines are only parted in silence by a teammate who has the first" {
  (first, second) = (each("Saved", "Bulk saved"), each("search", "Search", "Search box"))
  (has_first, has_second, marks_others) = (each(true, false), each(true, false), each(true, false))
  marker = each("* ", "*-- ")
  found = anns(
    [
      if marks_others { "* API" } else { "API" },
      "{marker}{first}\n|  {" ".repeat(marker.size)}{second}",
    ],
    [if has_first { first } else { "" }, if has_second { second } else { "" }],
  )

  name = "{first} {second}"
  whole = "API; {name}; \"{name}\" is taken as one wrapped name"
  parted = "API; {first}; {second}"
  warned = "{parted}; \"{first}\" and the line under it are taken as two ideas"
  expect found
    == if marks_others and not has_first {
      whole
    } else if has_second {
      if has_first { parted } else { warned }
    } else if second == "search" {
      whole
    } else if has_first and not marks_others {
      parted
    } else {
      warned
    }
}

test "a teammate's idea that has its own marker isn't cut in two to finish another name" {
  expect anns(["* Saved\n|    Dark\n|    mode *"], ["Dark mode"])
    == "Dark mode; Saved; \"Saved\" and the line under it are taken as two ideas"
}

test "of two lines over a teammate's idea, it may finish the one that nobody has" {
  expect anns(["* API   Saved *\n|    search box"], ["API", "Search box"])
    == "API; Saved search box; \"Saved search box\" is taken as one wrapped name"
}

const two_lines = "Dark\n|  Mode"

test "a name wraps to spell an idea that a teammate placed through their legend" {
  bob = chart("Bob", [each("A    B", "A\n|  B")]) + "Legend:\nA = Dark mode\nB = Zip"
  found = reading(chart("Ann", [two_lines]) + bob).lines()
  expect found[0] == "Ann: Dark mode 1/1" and found.size == 2
}

test "a teammate's left sides and unused entries don't help a name to wrap" {
  (typed, entry) = each(("Dark mode", "Dark mode = Themes"), ("Zip", "A = Dark mode"))
  found = reading(chart("Ann", [two_lines]) + chart("Bob", [typed]) + "Legend:\n{entry}")
  expect found.lines()[0] == "Ann: Dark 1/1; Mode 1/2"
}

test "a name wraps to spell one of my own left sides, or any wording in the list" {
  ann = chart("Ann", [two_lines])
  expect reading(ann + "Legend:\nDark mode = Themes") == "Ann: Themes 1/1"
  expect reading(ann, IdeaList("Themes = Skins = Dark mode")) == "Ann: Themes 1/1"
  expect reading(ann, IdeaList("Dark mode")) == "Ann: Dark mode 1/1"
}

test "an idea that I placed through my legend isn't a teammate's" {
  ann = chart("Ann", [each("A", "A\n|  B"), two_lines]) + "Legend:\nA = Dark mode\nB = Zip"
  expect reading(ann).lines()[0].contains("; Mode ")
}

test "an idea that's whole on my chart under another name isn't read into it again" {
  (ann, bob) = (chart("Ann", ["Skin", two_lines]), chart("Bob", ["Dark mode", "Dark", "Mode"]))
  expected = "Ann: Dark 1/2; Dark mode 1/1; Mode 1/3"
  expect reading("{ann}Legend:\nSkin = Dark mode\n{bob}").lines()[0] == expected
  expect reading(ann + bob, IdeaList("Dark mode = Skin")).lines()[0] == expected
}

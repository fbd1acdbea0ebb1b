// Reads whole charts on which several ideas share one spot, as those of "A,B" do.
import ./board { Refusal }
import ./idea_list { IdeaList }
import ./readings { chart, cross_with, reading }
import ./scribbles { Column, Row, Sheet }
import ./typist { Layout }

const letters = "Legend:\nA = API\nB = Billing\n"

test "a group's parts match as names do, and a comma at its end is ignored" {
  typed = each("A,B", "b, a", "A , B", "A,B,", "[A], [B]", "[A,  B]", "(A, B),", "\"A\",\"B\"")
  expect reading(chart("Ann", ["* {typed}"]) + letters) == "Ann: API 1/1; Billing 1/1"
}

test "two spaces part names, even after a comma" {
  expect reading(chart("Ann", ["A,  B"]) + letters) == "Ann: API 1/1; Billing 2/1"
}

test "a group with no marker stands at the middle of the whole" {
  list = IdeaList("API\nBilling\nSingle sign-on")
  expect reading(chart("Ann", ["A, Single sign-on", "        B"]) + letters, list)
    == "Ann: API 1/1; Billing 1/3; Single sign-on 1/1"
}

test "a name with an empty or unknown part stays whole" {
  typed = each("A,,B", "A,-,B", "A,B,C", "API,B", "A B")
  expect reading(chart("Ann", [typed]) + letters).lines()[0] == "Ann: {typed} 1/1"
}

test "a wrapped name is no group, and nor is a legend's right side" {
  expect reading(chart("Ann", ["[A,\n|   B]"]) + letters).lines()[0] == "Ann: A, B 1/1"
  expect reading(chart("Ann", ["K"]) + "{letters}K = A,B").lines()[0] == "Ann: A,B 1/1"
}

test "a name that the legend or the list has as a whole is no group" {
  (ann, parts) = (chart("Ann", ["Import, export"]), "Import\nExport\n")
  expect reading(ann, IdeaList(parts)) == "Ann: Export 1/1; Import 1/1"
  expect reading(ann, IdeaList("{parts}Transfer = Import, export")) == "Ann: Transfer 1/1"
  expect reading("{ann}Legend:\nimport,export = Transfer", IdeaList("{parts}Transfer"))
    == "Ann: Transfer 1/1"
}

test "my legend makes no group on a teammate's chart" {
  expect reading(chart("Ann", ["A,B"]) + letters + chart("Bob", ["A,B"]))
    == "Ann: API 1/1; Billing 1/1\nBob: A,B 1/1"
}

test "an idea that's in a group twice, or in two groups, is refused at its second part" {
  expect reading(chart("Ann", [each("A, B, a", "A, B, K")]) + "{letters}K = API") fails Refusal {
    message: "team:4:10: \"API\" is on Ann's chart twice",
  }

  expect reading(chart("Ann", ["A,B", "Z, B"]) + "{letters}Z = Zip") fails Refusal {
    message: "team:6:7: \"Billing\" is on Ann's chart twice",
  }
}

test "a group that's outside the chart is left out, with a warning" {
  expect reading(chart("Ann", ["Zip"]) + "   A,B\n{letters}").lines()[..2]
    == ["Ann: Zip 1/1", "team:7:4: \"A,B\" is outside the chart, and is left out"]
}

test "inside the chart, a group of left sides is read as a group of other names is" (
  layout: Layout,
  row: Row,
  column: Column,
) {
  if Sheet(layout).is_outside(row, column) { return }
  for (first, second) in [("1", "2"), ("1", "200"), ("3", " easy"), ("Cost", " value")] {
    var canvas = layout.axes(16, 70, (9, 43))
    canvas.write(if row < 9 { 13 } else { 5 }, 30, "* API")
    (typed, line) = ("{first},{second}", canvas.rows[row].utf8_lossy().pad_end(110))
    if line.has('+') or not line[column..column + typed.size].is_blank() { continue }
    (own_first, own_second) = ("Y".repeat(first.size), "Z".repeat(second.size))
    canvas.write(row, column, "{own_first},{own_second}")
    expected = reading("{canvas.text()}Legend:\n{own_first} = Sync\n{own_second} = Tags")
    expect expected.contains("; Sync ") and expected.contains("; Tags ")
    canvas.write(row, column, typed)
    expect reading("{canvas.text()}Legend:\n{first} = Sync\n{second} = Tags") == expected
  }
}

test "a label that's outside the chart or over an axis is no group" {
  drawing = each(cross_with("          1,2"), cross_with("           |", "          1,2"))
  found = reading("{drawing}Legend:\n1 = Sync\n2 = Tags").lines()
  expect found.filter(line => not line.contains("is unused")) == reading(drawing).lines()
  expect found[0] == "Ann: API 1/1" and found.count(line => line.contains("is unused")) == 2
}

test "over an axis, A keeps a group from being a label, as any other letter does" {
  letter = each("A", "B")
  drawing = cross_with("          {each("{letter},1", "1,{letter}")}")
  expect reading("{drawing}Legend:\n{letter} = Sync\n1 = Tags")
    == "Ann: API 1/1; Sync 2/2; Tags 2/2"
}

test "a label is still one if a part is no left side" {
  drawing = cross_with("           | 1,2")
  expect reading("{drawing}Legend:\n1 = API", IdeaList(each("API", "API\n2"))).lines()[0]
    == "Ann: API 1/1"
}

test "I'm told that a group of the list's wordings was taken as a label, if I lose a vote by it" {
  (list, bob) = (IdeaList("API\nBilling = Cost\nImpact"), chart("Bob", ["Billing"]))
  typed = each("Cost, Impact", "Impact, Cost")
  expect reading(chart("Ann", ["API   {typed}"]) + bob, list).lines()[2..]
    == ["team:4:10: \"{typed}\" is taken as a label: give it a marker if it's an idea"]
  expect reading(chart("Ann", ["Billing   {typed}"]) + bob, list).lines().size == 2
  expect reading(chart("Ann", ["* {typed}"]), list) == "Ann: Billing 1/1; Impact 1/1"
}

const legend = "Legend:\nA = API\nB = Billing\nC = Cache\nD = Docs\n"

fn doubts(found: Str) -> Text {
  found.lines().filter(line => line.contains("taken as")).join("\n")
}

test "a group wraps just as a teammate's idea does" {
  other = each("Saved", "saved", "Saved-", "Zip", "zip", "Zip *", "C", "c", "C,D", "cost")
  (marker, first) = (each("* ", "  "), each("* Tags", "Tags"))
  rows = each("{marker}NAME\n|    {other}", "{marker}{other.trim_suffix(" *")}\n|    NAME")
  team = chart("Ann", [first, rows]) + legend + chart("Bob", ["Zip", "A+B"])
  (whole, grouped) = (reading(team.replace("NAME", "A+B")), reading(team.replace("NAME", "A,B")))
  expect doubts(grouped) == doubts(whole.replace("A+B", "A,B"))

  // The two ideas are placed exactly when the teammate's would be.
  is_placed = whole.lines()[0]
    .trim_prefix("Ann: ")
    .split_text("; ")
    .any(rated => { rated.cut_last(' ').0 == "A+B" })

  expect grouped.lines()[0].contains("Billing") == is_placed
}

test "two lines don't wrap to spell a group, whoever has it" {
  list = IdeaList("Search\nExport")
  ann = chart("Ann", ["Search,\n|  Export"])
  expect reading(ann + chart("Bob", ["Search, Export"]), list)
    == "Ann: Export 1/2; Search 2/1\nBob: Export 1/1; Search 1/1"
}

test "a group may be the first line of a teammate's longer name, unless the rest is left sides" {
  expect reading(chart("Ann", ["A,B\n|  tests"]) + letters + chart("Bob", ["A,B tests"])).lines()[0]
    == "Ann: A,B tests 1/1"
  expect reading(chart("Ann", ["A,B\n|  C,D"]) + legend + chart("Bob", ["A, BC, D"]))
    == "Ann: API 1/1; Billing 1/1; Cache 1/3; Docs 1/3\nBob: A, BC, D 1/1"
}

test "the ideas in a teammate's group help my names to wrap" {
  bob = chart("Bob", [each("A,B\n|\n|  C", "A,B\n|  C")])
  found = reading(chart("Ann", ["Dark\n|  Mode"]) + "{bob}Legend:\nA = Zip\nB = Dark mode\nC = API")
  expect found.lines()[0] == "Ann: Dark mode 1/1" and found.lines().size == 2
}

test "an idea that's in my group isn't read into my chart again" {
  ann = chart("Ann", ["A,B", "Dark\n|  Mode"]) + "Legend:\nA = Zip\nB = Dark mode\n"
  expect reading(ann + chart("Bob", ["Dark mode", "Dark", "Mode"])).lines()[0]
    == "Ann: Dark 3/3; Dark mode 1/1; Mode 3/4; Zip 1/1"
}

test "a group that repeats an idea is refused, and not wrapped onto the next line" {
  expect reading(chart("Ann", ["* B", "* A,B\n|    C"]) + legend) fails Refusal {
    message: "team:6:8: \"Billing\" is on Ann's chart twice",
  }
}

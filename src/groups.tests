// Reads whole charts on which several ideas share one spot, as those of "A,B" do.
import ./board { Refusal }
import ./idea_list { IdeaList }
import ./readings { chart, reading }

const letters = "Legend:\nA = API\nB = Billing\n"

test "a group's parts match as names do, and a comma at its end is ignored" {
  typed = each("A,B", "b, a", "A , B", "A,B,", "[A], [B]", "[A,  B]", "(A, B),", "\"A\",\"B\"")
  expect reading(chart("Ann", ["* {typed}"]) + letters) == "Ann: API 1/1; Billing 1/1"
}

test "two spaces part names, even after a comma" {
  expect reading(chart("Ann", ["A,  B"]) + letters) == "Ann: API 1/1; Billing 2/1"
}

test "a group with no marker stands at the middle of the whole" {
  list = IdeaList("API\nBilling\nSingle sign-on")
  expect reading(chart("Ann", ["A, Single sign-on", "        B"]) + letters, list)
    == "Ann: API 1/1; Billing 1/3; Single sign-on 1/1"
}

test "a name with an empty or unknown part stays whole" {
  typed = each("A,,B", "A,-,B", "A,B,C", "API,B", "A B")
  expect reading(chart("Ann", [typed]) + letters).lines()[0] == "Ann: {typed} 1/1"
}

test "a wrapped name is no group, and nor is a legend's right side" {
  expect reading(chart("Ann", ["[A,\n|   B]"]) + letters).lines()[0] == "Ann: A, B 1/1"
  expect reading(chart("Ann", ["K"]) + "{letters}K = A,B").lines()[0] == "Ann: A,B 1/1"
}

test "a name that the legend or the list has as a whole is no group" {
  (ann, parts) = (chart("Ann", ["Import, export"]), "Import\nExport\n")
  expect reading(ann, IdeaList(parts)) == "Ann: Export 1/1; Import 1/1"
  expect reading(ann, IdeaList("{parts}Transfer = Import, export")) == "Ann: Transfer 1/1"
  expect reading("{ann}Legend:\nimport,export = Transfer", IdeaList("{parts}Transfer"))
    == "Ann: Transfer 1/1"
}

test "my legend makes no group on a teammate's chart" {
  expect reading(chart("Ann", ["A,B"]) + letters + chart("Bob", ["A,B"]))
    == "Ann: API 1/1; Billing 1/1\nBob: A,B 1/1"
}

test "an idea that's in a group twice, or in two groups, is refused at its second part" {
  expect reading(chart("Ann", [each("A, B, a", "A, B, K")]) + "{letters}K = API") fails Refusal {
    message: "team:4:10: \"API\" is on Ann's chart twice",
  }

  expect reading(chart("Ann", ["A,B", "Z, B"]) + "{letters}Z = Zip") fails Refusal {
    message: "team:6:7: \"Billing\" is on Ann's chart twice",
  }
}

test "a group that's outside the chart is left out, with a warning" {
  expect reading(chart("Ann", ["Zip"]) + "   A,B\n{letters}").lines()[..2]
    == ["Ann: Zip 1/1", "team:7:4: \"A,B\" is outside the chart, and is left out"]
}

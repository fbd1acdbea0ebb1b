// Reads whole charts with the team's list.
import ./readings { board_of, chart, reading }
import ./report

test "each wording is its line's first name, as it's spelled there" {
  name = each("Single sign-on", "single SIGN ON", "[Single sign-on]", "[(Single sign-on)]")
  list = IdeaList("\u{feff}{name} = SSO=Okta login = sso = Single sign-on\r\n \r\nAPI")
  typed = each("Single sign-on", "s-s-o", "[OKTA LOGIN]")
  expect reading(chart("Ann", [typed]) + chart("Bob", ["SSO"]), list)
    == "Ann: {name} 1/1\nBob: {name} 1/1"
}

test "the list applies after a legend, and a legend never after the list" {
  ann = chart("Ann", ["* SSO", "   * Find"]) + "Legend:\nSSO = Look\nSearch = Sync\n"
  expect reading(ann, IdeaList("Single sign-on = SSO\nSearch = Find\nThemes = Look")).lines()[0]
    == "Ann: Search 2/2; Themes 1/1"
}

test "an unlisted idea counts, with a warning on each chart that has it" {
  charts = chart("Ann", ["Sync"]) + chart("Bob", [" K"]) + "Legend:\nK = Sync"
  expect reading(charts, IdeaList(each("", "Search = K"))) == """
    Ann: Sync 1/1
    Bob: Sync 1/1
    team:4:4: "Sync" is unlisted, but still counts
    team:10:5: "Sync" is unlisted, but still counts
    """
}

test "I'm told that a wording of a teammate's idea was taken as a label" {
  list = IdeaList("API\nPolish = Quick wins")
  bob = chart("Bob", ["* Quick wins"])
  expect reading(chart("Ann", ["API   Quick wins"]) + bob, list).lines()[2..]
    == ["team:4:10: \"Quick wins\" is taken as a label: give it a marker if it's an idea"]
  expect reading(chart("Ann", ["Polish   Quick wins"]) + bob, list).lines().size == 2
}

table Slip   | list: Str                 | complaint: Str {
  no_name    | "= SSO"                   | "1:1: this name is empty"
  no_wording | "API\nSync = = Mirror"    | "2:8: this name is empty"
  cut_short  | "Sync = Mirror ="         | "1:16: this name is empty"
  control    | "Sync = Mi\u{7}rror"      | "1:10: there's a control character here"
  two_names  | "Dark mode\n\n dark-mode" | "3:2: \"dark-mode\" is in the list twice"
  name_later | "Sync = Mirror\nMirror"   | "2:1: \"Mirror\" is in the list twice"
  name_first | "Sync\nAPI = REST = sync" | "2:14: \"sync\" is in the list twice"
}

test "a slip in the list is refused where it was typed" {
  slip = each(Slip.all)
  found = (IdeaList(slip.list).ideas.keys().join(" ")) catch remark { remark.located() }
  expect found.starts_with(slip.complaint)
}

fn report_on(charts: Str, list: IdeaList?) -> Text { report.compose(board_of(charts, list), 5) }

test "listed ideas that nobody placed add only a last section" {
  charts = chart("Ann", ["API", "   Sync"]) + "Legend:\nA = Audit log\n" + chart("Bob", ["API"])
  plain = report_on(charts, none)
  expect report_on(charts, IdeaList("Sync\nAPI = REST")) == plain
  expect report_on(charts, IdeaList("Zip = Archive\nSync\n\nAudit log"))
    == "{plain}\nNobody placed\n  Zip\n  Audit log\n"
}

test "two listed ideas are never taken for a typo, though a listed one and another may be" {
  charts = chart("Ann", ["Import"]) + chart("Bob", ["Imports"])
  expect reading(charts, IdeaList("Import\nImports")) == "Ann: Import 1/1\nBob: Imports 1/1"
  expect reading(charts, IdeaList(each("Import", "Imports", "")))
    .ends_with("\"Import\" and \"Imports\" are taken as two ideas, though nobody has both")
}

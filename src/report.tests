// Reads the printed report back, and compares what it says with the charts that it was made from.
import ./ballots { Charts, idea_count, ranks_of }
import ./votes { Scale }

const ideas: List<Text> = ["API", "Export", "Plugins", "Search", "Themes"]

fn report_on(charts: Charts, most_disputes: Size = 0) -> Text {
  compose(Board { ideas, ballots: ballots.drawn(charts), warnings: [] }, most_disputes)
}

// The lines under a title, without the section's indent.
fn lines_under(report: Str, title: Str) -> List<Text> {
  rest = report.cut_text("{title}\n").1 else return []
  lines = rest.cut_text("\n\n").0.lines().map(line => Text(line.trim_prefix("  ")))
  if lines == ["None."] { [] } else { lines }
}

// Undoes "Ann, Bob and Cy".
fn names_in(list: Str) -> List<Text> {
  list.replace(" and ", ", ").split_text(", ").map(name => Text(name))
}

// The people whose two ranks for these ideas pass the test. Nobody who left one out does.
fn those_who(
  charts: Charts,
  a: Int,
  b: Int,
  scale: Scale,
  passes: fn(Int, Int) -> Bool,
) -> List<Text> {
  var people = List<Text>()
  for person, chart in charts {
    (first, second) = ranks_of(chart, a, b, scale) else continue
    if passes(first, second) { people.push(ballots.voters[person]) }
  }

  people
}

// The winner, the loser, and the voters if the report names them.
type Win = (Text, Text, List<Text>)

fn wins_under(report: Str, title: Str) -> List<Win> {
  var wins = List<Win>()
  for line in lines_under(report, title) {
    (statement, note) = line.trim_suffix(" voted)").cut_text(" (only ")
    (winner, some(losers)) = statement.cut_text(" beats ") else panic("it isn't a win: {line}")
    voters = if note is some(list) { names_in(list) } else { List<Text>() }
    for loser in names_in(losers) { wins.push((winner, loser, voters)) }
  }

  wins.sorted()
}

fn expect_exact_wins(charts: Charts) {
  var of_all = List<Win>(), of_some = List<Win>()
  for winner in 0..idea_count {
    for loser in 0..idea_count {
      if not votes.beats(ballots.drawn(charts), winner, loser) { continue }
      voters = those_who(charts, winner, loser, :effort, (_, _) => true)
      if voters.size == charts.size {
        of_all.push((ideas[winner], ideas[loser], []))
      } else {
        of_some.push((ideas[winner], ideas[loser], voters))
      }
    }
  }

  report = report_on(charts)
  expect wins_under(report, "Easier and better, say all") == of_all
  expect wins_under(report, "Easier and better, say all who placed both") == of_some
}

test "the two lists of wins have exactly the pairs that beat, with their voters" (charts: Charts) {
  expect_exact_wins(charts)

  // People who are drawn apart seldom agree, so these share a chart, and each leaves out some of
  // it.
  first = charts.first() else return
  var agreeing = charts
  for edit chart in agreeing {
    for idea in 0..idea_count {
      if chart[idea] is not none and first[idea] is not none { chart[idea] = first[idea] }
    }
  }

  expect_exact_wins(agreeing)
}

test "the table has each idea once, with the team's ranks and each person's" (charts: Charts) {
  combined = team.ratings(ballots.drawn(charts), idea_count)
  expected = List.filled_by(idea_count, idea => {
    cells = charts.map(chart => if chart[idea] is some(own) { " {own.0} / {own.1}" } else { " -" })
    "{ideas[idea]} {combined[idea].effort} / {combined[idea].benefit}{cells.join("")}"
  })

  rows = lines_under(report_on(charts), "is the easiest or the best)")
    .map(row => row.words().list().join(" "))
  expect rows[0] == "Idea Team {ballots.voters[..charts.size].join(" ")}".trim()
  expect rows[1..].sorted() == expected
}

// The people before "has it easier", or whichever word is given, and the ideas after "than".
fn read_side(clause: Str, word: Str) -> (List<Text>, List<Text>) {
  people = names_in(clause.cut_text(" ha").0)
  verb = if people.size == 1 { "has" } else { "have" }
  rest = clause.cut_text(" {verb} it {word}").1 else panic("it doesn't say {word}: {clause}")
  (people, if rest.is_empty() { [] } else { names_in(rest.trim_prefix(" than ")) })
}

test "the disagreements are printed in order, with everyone on their own side" (
  charts: Charts,
  most: ballots.Rank,
) {
  all = disputes.ranked(ballots.drawn(charts), idea_count)
  var lines = lines_under(report_on(charts, most), "Sharpest disagreements")
  for Dispute { idea, scale, clashes, rivals } in all.first_items(most) {
    noun = if clashes == 1 { "clash" } else { "clashes" }
    expect lines.remove(0) == "{ideas[idea]}, on {scale.name} ({clashes} {noun})"

    words = if scale is :effort { ("easier", "harder") } else { ("better", "worse") }
    var printed = List<Int>()
    while lines.first() is some(line) and line.starts_with("  ") {
      clauses = lines.remove(0).trim().split_text("; ").map(clause => Text(clause))
      (ahead, others) = read_side(clauses[0], words.0)
      behind = read_side(clauses[1], words.1).0
      for name in others {
        rival = ideas.find(name) else panic("it isn't an idea: {name}")
        expect ahead == those_who(charts, idea, rival, scale, (own, other) => own < other)
        expect behind == those_who(charts, idea, rival, scale, (own, other) => own > other)
        printed.push(rival)
      }
    }

    expect printed.sorted() == rivals.map(rival => Int(rival))
  }

  if all.size > most {
    expect lines == ["({all.size - most} more, which --top {all.size} shows)"]
  } else {
    expect lines.is_empty()
  }
}

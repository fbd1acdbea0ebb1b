// Lines up the team's charts: one list of ideas, and each person's ratings of them.
import unicode
import ./names
import ./rating
import ./remarks { Point, Remark }
import ./sections { Section }
import ./sketch { Draft, Sketch }
import ./votes { Ballot, Idea, Rating }

// The ideas are in alphabetical order, so that no result depends on the order of reading.
pub data Board { ideas: List<Text>, ballots: List<Ballot>, warnings: List<Text> }

// Why the charts can't be compared. The message starts with the file, the line and the column.
pub data Refusal { message: Text }

fn located(section: Section, remark: Remark) -> Text { "{section.path}:{remark.located()}" }

fn refusal(section: Section, remark: Remark) -> Refusal {
  Refusal { message: located(section, remark) }
}

fn refuse_second_charts(charts: [Section]) {
  var voters = Set<Text>()
  for chart in charts {
    if voters.add(unicode.name_key(chart.voter)) { continue }
    fail refusal(chart, Remark {
      at: Point { row: chart.first_row, column: 0 },
      message: "{chart.voter} already has a chart: give this one a heading such as \"# Name\"",
    })
  }
}

// The names that are plain to see on one chart help to read the wrapped names on the others.
fn read_together(charts: [Section]) -> List<Sketch> {
  var drafts = List<Draft>(), team_keys = Set<Text>()
  for chart in charts {
    draft = Draft(chart.lines, chart.first_row) catch remark { fail refusal(chart, remark) }
    team_keys.add_all(draft.sure_keys())
    drafts.push(draft)
  }

  var sketches = List<Sketch>()
  for index, draft in drafts {
    sketches.push(draft.finish(team_keys) catch remark { fail refusal(charts[index], remark) })
  }

  sketches
}

// Each idea's key and spelling, in the order of the keys. The first spelling on one line is used.
fn spellings(sketches: [Sketch]) -> List<(Text, Text)> {
  var by_key = Map<Text, Text>()
  for placed in sketches
      .flat_map(found => found.placements)
      .sorted_by(placed => placed.is_wrapped) {
    _ = by_key.get_or_insert(names.key(placed.name), names.tidied(placed.name))
  }

  by_key.map((key, name) => (key, name)).sorted()
}

// Fails with a Remark if the sketch has an idea twice.
fn ballot_of(voter: Str, found: Sketch, ideas: Map<Text, Idea>) -> Ballot {
  var ratings = List<Rating?>.filled(ideas.size, none)
  rated = rating.rate(found.placements.map(placed => placed.spot), found.growth)
  for index, placed in found.placements {
    idea =
      ideas.get(names.key(placed.name)) else panic("the ideas were collected from the sketches")
    if ratings[idea] is not none {
      fail Remark {
        at: placed.written_at,
        message: "\"{placed.name}\" is on {voter}'s chart twice",
      }
    }

    ratings[idea] = rated[index]
  }

  Ballot { voter, ratings }
}

// Fails with a Refusal if any chart can't be read, since a result without it would mislead.
pub fn line_up(charts: [Section]) -> Board {
  refuse_second_charts(charts)
  sketches = read_together(charts)
  spelled = spellings(sketches)
  var ideas = Map<Text, Idea>()
  for idea, (key, _) in spelled { ideas[key] = idea }

  var board = Board { ideas: spelled.map(((_, name)) => name), ballots: [], warnings: [] }
  for index, chart in charts {
    found = sketches[index]
    board.ballots.push(ballot_of(chart.voter, found, ideas) catch remark {
      fail refusal(chart, remark)
    })

    for warning in found.warnings.sorted_by(remark => (remark.at.row, remark.at.column)) {
      board.warnings.push(located(chart, warning))
    }
  }

  board.warnings += likely_typos(board)
  board
}

// Names are never merged by a guess, but a typo costs an idea a vote, so it's worth a warning.
fn likely_typos(board: Board) -> List<Text> {
  keys = board.ideas.map(name => names.key(name))
  var warnings = List<Text>()
  for b in 0..keys.size {
    for a in 0..b {
      if board.ballots.any(ballot => ballot.has_both(a, b))
          or not names.is_near_miss(keys[a], keys[b]) {
        continue
      }

      warnings.push(
        "\"{board.ideas[a]}\" and \"{board.ideas[b]}\" are taken as two ideas, though nobody has both"
      )
    }
  }

  warnings
}

// Lines up the team's charts: one list of ideas, and each person's ratings of them.
import unicode
import ./draft { Draft }
import ./idea_list { IdeaList }
import ./names
import ./remarks { Point, Remark }
import ./sections { Section }
import ./sketch { Sketch }
import ./votes { Ballot, Idea, Rating }

// The ideas are in alphabetical order, so that no result depends on the order of reading.
// `unplaced` has the rest of the team's list.
pub data Board {
  ideas: List<Text>,
  ballots: List<Ballot>,
  warnings: List<Text>,
  unplaced: List<Text> = [],
}

// Why the charts can't be compared. The message starts with the file, the line and the column.
pub data Refusal { message: Text }

fn located(section: Section, remark: Remark) -> Text { "{section.path}:{remark.located()}" }

fn refusal(section: Section, remark: Remark) -> Refusal {
  Refusal { message: located(section, remark) }
}

fn refuse_second_charts(charts: [Section]) {
  var voters = Set<Text>()
  for chart in charts {
    if voters.add(unicode.name_key(chart.voter)) { continue }
    fail refusal(chart, Remark {
      at: Point { row: chart.first_row, column: 0 },
      message: "{chart.voter} already has a chart: give this one a heading such as \"# Name\"",
    })
  }
}

// The names that are plain to see on one chart help to read the wrapped names on the others.
fn read_together(charts: [Section], list: IdeaList?) -> List<Sketch> {
  var drafts = List<Draft>(), team_keys = Set<Text>()
  for chart in charts {
    draft = Draft(chart.lines, chart.first_row, list) catch remark { fail refusal(chart, remark) }
    team_keys.add_all(draft.sure_keys())
    drafts.push(draft)
  }

  // An idea that's placed through a legend only helps teammates, so this keeps who placed each.
  var placers = Map<Text, List<Size>>()
  for index, draft in drafts {
    for key in draft.legend_keys(team_keys) { placers.get_or_insert(key, []).push(index) }
  }

  var sketches = List<Sketch>()
  for index, draft in drafts {
    var known = copy team_keys
    for key, people in placers {
      if people.any(person => person != index) { known.add(key) }
    }

    typed = draft.finish(known) catch remark { fail refusal(charts[index], remark) }
    sketches.push(typed.ungrouped().resolved())
  }

  sketches
}

// Each idea's key and spelling, in the order of the keys. The first spelling on one line is used.
fn spellings(sketches: [Sketch]) -> List<(Text, Text)> {
  // Every name on every chart is one of the ideas, no idea is listed twice, and none is made up.
  spec written = sketches.flat_map(found => found.placements)
  claim every placed in written {
    any entry in result { entry.0 == names.key(placed.name) }
  }

  claim every b in 0..result.size {
    every a in 0..b { result[a].0 != result[b].0 }
  }

  claim every entry in result {
    any placed in written {
      entry.0 == names.key(placed.name) and entry.1 == placed.spelling()
    }
  }

  placements = sketches.flat_map(found => found.placements).sorted_by(placed => placed.is_wrapped)
  var by_key = Map<Text, Text>()
  for placed in placements {
    invariant every key, name in by_key {
      any first in placements { key == names.key(first.name) and name == first.spelling() }
    }

    _ = by_key.get_or_insert(names.key(placed.name), placed.spelling())
  }

  by_key.map((key, name) => (key, name)).sorted()
}

// The idea that each key stands for.
fn ideas_by_key(spelled: [(Text, Text)]) -> Map<Text, Idea> {
  proved require every b in 0..spelled.size {
    every a in 0..b { spelled[a].0 != spelled[b].0 }
  }

  claim result.size == spelled.size
  claim every idea, entry in spelled { result.get(entry.0) == idea }
  claim every key, idea in result { idea < spelled.size and spelled[idea].0 == key }

  var ideas = Map<Text, Idea>()
  for idea, (key, _) in spelled { ideas[key] = idea }
  ideas
}

// Fails with a Remark if the sketch has an idea twice.
fn ballot_of(voter: Str, found: Sketch, ideas: Map<Text, Idea>) -> Ballot {
  spec placements = found.placements
  claim if succeeds { result.voter == voter and result.ratings.size == ideas.size }
  claim if succeeds {
    every index, placed in placements {
      ideas.get(names.key(placed.name)) is some(idea)
        and result.rating(idea) == found.ratings()[index]
    }
  }

  claim if succeeds {
    every idea, rated in result.ratings {
      rated is none or any placed in placements { ideas.get(names.key(placed.name)) == idea }
    }
  }

  claim succeeds == every b in 0..placements.size {
    every a in 0..b {
      ideas.get(names.key(placements[a].name)) != ideas.get(names.key(placements[b].name))
    }
  }

  var ratings = List<Rating?>.filled(ideas.size, none)
  rated = found.ratings()
  for index, placed in found.placements {
    invariant every idea, own in ratings {
      own is none or any a in 0..index { ideas.get(names.key(placements[a].name)) == idea }
    }

    idea =
      ideas.get(names.key(placed.name)) else panic("the ideas were collected from the sketches")
    if ratings[idea] is not none {
      fail Remark {
        at: placed.written_at,
        message: "\"{placed.name}\" is on {voter}'s chart twice",
      }
    }

    ratings[idea] = rated[index]
  }

  Ballot { voter, ratings }
}

// Gives each person a ballot on all of the team's ideas. `sketches` has one for each chart.
fn matched(charts: [Section], sketches: [Sketch]) -> Board {
  require charts.size == sketches.size

  claim if succeeds {
    result.ideas == spellings(sketches).map(entry => entry.1) and result.ballots.size == charts.size
  }

  claim if succeeds {
    every person, ballot in result.ballots {
      ballot.voter == charts[person].voter and ballot.ratings.size == result.ideas.size
    }
  }

  // A person's rating for an idea is the one that their own chart gives its name.
  claim if succeeds {
    every person, ballot in result.ballots {
      every idea, entry in spellings(sketches) {
        every index, placed in sketches[person].placements {
          if names.key(placed.name) == entry.0 {
            ballot.rating(idea) == sketches[person].ratings()[index]
          }
        }
      }
    }
  }

  // An idea that they left out has no rating from them.
  claim if succeeds {
    every person, ballot in result.ballots {
      every idea, entry in spellings(sketches) {
        ballot.rating(idea) is none
          or any placed in sketches[person].placements { names.key(placed.name) == entry.0 }
      }
    }
  }

  // The charts are refused exactly when one of them has an idea twice.
  claim succeeds == every found in sketches {
    every b in 0..found.placements.size {
      every a in 0..b {
        names.key(found.placements[a].name) != names.key(found.placements[b].name)
      }
    }
  }

  spelled = spellings(sketches)
  ideas = ideas_by_key(spelled)
  var ballots = List<Ballot>()
  for index, chart in charts {
    ballots.push(ballot_of(chart.voter, sketches[index], ideas) catch remark {
      fail refusal(chart, remark)
    })
  }

  Board { ideas: spelled.map(((_, name)) => name), ballots, warnings: [] }
}

// A chart's warnings, in reading order.
fn warnings_for(chart: Section, found: Sketch, team_keys: Set<Text>) -> List<Text> {
  claim every warning in found.warnings { result.has(located(chart, warning)) }

  (found.warnings + found.lost_ideas(team_keys))
    .sorted_by(remark => (remark.at.row, remark.at.column))
    .map(remark => located(chart, remark))
}

// Fails with a Refusal if any chart can't be read, since a result without it would mislead.
pub fn line_up(charts: [Section], list: IdeaList? = none) -> Board {
  claim if succeeds {
    read_together(charts, list) returns sketches
      and matched(charts, sketches) returns lined_up
      and result.ideas == lined_up.ideas
      and result.ballots == lined_up.ballots
  }

  // No warning about a chart is dropped.
  claim if succeeds and read_together(charts, list) returns sketches {
    every person, chart in charts {
      every warning in sketches[person].warnings { result.warnings.has(located(chart, warning)) }
    }
  }

  refuse_second_charts(charts)
  sketches = read_together(charts, list)
  var board = matched(charts, sketches)
  keys = board.ideas.map(name => names.key(name))
  team_keys = Set.of(keys)
  for index, chart in charts {
    invariant every person in 0..index {
      every warning in sketches[person].warnings {
        board.warnings.has(located(charts[person], warning))
      }
    }

    board.warnings += warnings_for(chart, sketches[index], team_keys)
  }

  board.warnings += likely_typos(board, keys, list)
  if list is some(given) { board.unplaced = given.unplaced(team_keys) }
  board
}

// Names are never merged by a guess, but a typo costs an idea a vote, so it's worth a warning.
fn likely_typos(board: Board, keys: [Text], list: IdeaList?) -> List<Text> {
  is_listed = keys.map(key => list is some(given) and given.ideas.has(key))
  var warnings = List<Text>()
  for b in 0..keys.size {
    for a in 0..b {
      if (is_listed[a] and is_listed[b])
          or board.ballots.any(ballot => ballot.has_both(a, b))
          or not names.is_near_miss(keys[a], keys[b]) {
        continue
      }

      warnings.push(
        "\"{board.ideas[a]}\" and \"{board.ideas[b]}\" are taken as two ideas, though nobody has both"
      )
    }
  }

  warnings
}

// Types up small charts and reads whole ones, for the tests of other modules.
import ./axis_labels
import ./board { Board }
import ./clues { Clue }
import ./frames { Frame }
import ./glossary { Glossary }
import ./idea_list { IdeaList }
import ./page { Page }
import ./remarks { Remark }
import ./ruler { Drawing, Marking }
import ./sections
import ./spots { Spots }

// The charts are in a file that's called "team".
pub fn board_of(charts: Str, list: IdeaList? = none) -> Board {
  board.line_up(sections.split("team", charts), list)
}

// A chart's frame and its axis labels, if none of them is part of a name.
pub fn axes_of(lines: [Text]) -> (Frame, List<Clue>) {
  page = Page(lines, 0, Glossary {})
  var warnings = List<Remark>()
  (page.frame, axis_labels.read(page, Spots(page, edit warnings)).0.made_of(page.phrases))
}

// Each idea's ranks for effort and benefit, and then each warning. A number that's typed over a
// cross's vertical axis makes a gap in it, and that warning is left to page.tests.
pub fn ranks(chart: Str) -> Text {
  found = board_of(chart)
  rated = List.filled_by(found.ideas.size, idea => {
    rating = found.ballots[0].ratings[idea] else panic("there's only one chart")
    "{found.ideas[idea]} {rating.effort}/{rating.benefit}"
  })

  warnings = found.warnings.filter(warning => not warning.contains("after a gap"))
  (rated + warnings.map(warning => Text(warning.cut(' ').1 else ""))).join("; ")
}

// The ranks on an L that has a row of labels `under` it, and a title under that. Search is left of
// Rewrite, and above it. `tip` ends the horizontal axis.
pub fn ranks_of_l(under: Str, title: Str = "Effort", tip: Str = ">") -> Text {
  ranks("""
    high benefit
    |  * Search
    |
    |                           * Rewrite
    +------------------------------------{tip}
     {under}
                   {title}
    """)
}

pub const rightward = "Rewrite 2/2; Search 1/1"
pub const leftward = "Rewrite 1/2; Search 2/1"

// The ranks that the chart has when the words "low" and "high" stand where the ticks would.
pub fn in_words(drawing: Drawing, is_rising: Bool = true) -> Text {
  ticks: List<Text> = if is_rising { ["low", "high"] } else { ["high", "low"] }
  found = ranks(drawing.typed(Marking { ticks }))
  expect found.count(";") == 1  // There are two ideas, and no warning.
  found
}

// A line for each person, with their ranks for effort and benefit, and then one for each warning.
pub fn reading(charts: Str, list: IdeaList? = none) -> Text {
  found = board_of(charts, list)
  people = found.ballots.map(ballot => {
    var rated = List<Text>()
    for idea, name in found.ideas {
      if ballot.ratings[idea] is some(own) { rated.push("{name} {own.effort}/{own.benefit}") }
    }

    "{ballot.voter}: {rated.join("; ")}"
  })

  (people + found.warnings).join("\n")
}

// A chart with the usual axes, and a blank row after each of these.
pub fn chart(voter: Str, rows: [Str]) -> Text {
  "# {voter}\nbetter\n|\n{rows.map(row => "|  {row}\n|\n").join("")}+{"-".repeat(30)} hard\n"
}

// A cross with this row under its horizontal axis, and this one under the whole chart.
pub fn cross_with(row: Str, under: Str = "") -> Text {
  """
    # Ann
             better
               |
       API     |
               |
    -----------+----------- hard
    {row}
               |
               |
    {under}

    """
}

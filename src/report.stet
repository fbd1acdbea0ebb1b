// Words the comparison for the team.
import unicode
import ./board { Board }
import ./names { listed }
import ./team
import ./votes { Idea, Rating }

fn ranks_cell(rating: Rating?) -> Text {
  if rating is some(rated) { "{rated.effort} / {rated.benefit}" } else { "-" }
}

fn best_first(combined: [Rating]) -> List<Idea> {
  List
    .filled_by(combined.size, idea => Size(idea))
    .sorted_by(idea => (combined[idea].effort + combined[idea].benefit, combined[idea].benefit))
}

fn rankings(board: Board, combined: [Rating]) -> Text {
  header: List<Text> = ["Idea", "Team"]
  var rows: List<List<Text>> = [header + board.ballots.map(ballot => ballot.voter)]
  for idea in best_first(combined) {
    cells: List<Text> = [board.ideas[idea], ranks_cell(combined[idea])]
    rows.push(cells + board.ballots.map(ballot => ranks_cell(ballot.rating(idea))))
  }

  unicode.format_table(rows, [])
}

// A winner and the ideas that it beats, which the same people voted on.
data Sweep { voters: List<Text>, winner: Idea, losers: List<Text> }

// Those with the most voters come first, and then those with the most losers.
fn sweeps(board: Board, combined: [Rating]) -> List<Sweep> {
  var found = List<Sweep>()
  for winner in best_first(combined) {
    var by_voters = Map<List<Text>, List<Text>>()
    for loser, name in board.ideas {
      if not votes.beats(board.ballots, winner, loser) { continue }
      voters: List<Text> = board.ballots.filter_map(ballot => if ballot.has_both(winner, loser) {
        ballot.voter
      } else {
        none
      })

      by_voters.get_or_insert(voters, []).push(name)
    }

    for voters, losers in by_voters { found.push(Sweep { voters, winner, losers }) }
  }

  found.sorted_by(sweep => (-sweep.voters.size, -sweep.losers.size))
}

// Returns the wins that the whole team voted on, and the rest.
fn agreements(board: Board, combined: [Rating]) -> (Text, Text) {
  var unanimous = "", partial = ""
  for sweep in sweeps(board, combined) {
    line = "{board.ideas[sweep.winner]} beats {listed(sweep.losers)}"
    if sweep.voters.size == board.ballots.size {
      unanimous.add("{line}\n")
    } else {
      partial.add("{line} (only {listed(sweep.voters)} voted)\n")
    }
  }

  (unanimous, partial)
}

fn section(title: Str, body: Str) -> Text {
  if body.is_empty() { return "{title}\n  None.\n" }
  "{title}\n{body.lines().map(line => "  {line}\n").join("")}"
}

pub fn compose(board: Board) -> Text {
  combined = team.ratings(board.ballots, board.ideas.size)
  (unanimous, partial) = agreements(board, combined)
  var sections: List<Text> = [
    section(
      "Rankings (effort / benefit, where 1 is the easiest or the best)",
      rankings(board, combined),
    ),
    section("Easier and better, say all", unanimous),
  ]
  if not partial.is_empty() {
    sections.push(section("Easier and better, say all who placed both", partial))
  }

  sections.join("\n")
}

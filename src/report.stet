// Words the comparison for the team.
import unicode
import ./board { Board }
import ./disputes { Dispute }
import ./names { listed }
import ./plot
import ./team
import ./votes { Idea, Rating, Vote }

fn ranks_cell(rating: Rating?) -> Text {
  if rating is some(rated) { "{rated.effort} / {rated.benefit}" } else { "-" }
}

fn best_first(combined: [Rating]) -> List<Idea> {
  List
    .filled_by(combined.size, idea => Size(idea))
    .sorted_by(idea => (combined[idea].effort + combined[idea].benefit, combined[idea].benefit))
}

fn rankings(board: Board, combined: [Rating]) -> Text {
  header: List<Text> = ["Idea", "Team"]
  var rows: List<List<Text>> = [header + board.ballots.map(ballot => ballot.voter)]
  for idea in best_first(combined) {
    cells: List<Text> = [board.ideas[idea], ranks_cell(combined[idea])]
    rows.push(cells + board.ballots.map(ballot => ranks_cell(ballot.rating(idea))))
  }

  unicode.format_table(rows, [])
}

// A winner and the ideas that it beats, which the same people voted on.
data Sweep { voters: List<Text>, winner: Idea, losers: List<Text> }

// Those with the most voters come first, and then those with the most losers.
fn sweeps(board: Board, combined: [Rating]) -> List<Sweep> {
  var found = List<Sweep>()
  for winner in best_first(combined) {
    var by_voters = Map<List<Text>, List<Text>>()
    for loser, name in board.ideas {
      if not votes.beats(board.ballots, winner, loser) { continue }
      voters: List<Text> = board.ballots.filter_map(ballot => if ballot.has_both(winner, loser) {
        ballot.voter
      } else {
        none
      })

      by_voters.get_or_insert(voters, []).push(name)
    }

    for voters, losers in by_voters { found.push(Sweep { voters, winner, losers }) }
  }

  found.sorted_by(sweep => (-sweep.voters.size, -sweep.losers.size))
}

// Returns the wins that the whole team voted on, and the rest.
fn agreements(board: Board, combined: [Rating]) -> (Text, Text) {
  var unanimous = "", partial = ""
  for sweep in sweeps(board, combined) {
    line = "{board.ideas[sweep.winner]} beats {listed(sweep.losers)}"
    if sweep.voters.size == board.ballots.size {
      unanimous.add("{line}\n")
    } else {
      partial.add("{line} (only {listed(sweep.voters)} voted)\n")
    }
  }

  (unanimous, partial)
}

fn voters_who(board: Board, dispute: Dispute, rival: Idea, vote: Vote) -> Text {
  voters: List<Text> = board.ballots.filter_map(
    ballot => if ballot.vote(dispute.idea, rival, dispute.scale) == vote {
      ballot.voter
    } else {
      none
    }
  )
  "{listed(voters)} {if voters.size == 1 { "has" } else { "have" }}"
}

// Rivals on which the team splits in the same way share a line.
fn sides(board: Board, dispute: Dispute) -> List<Text> {
  by_split = dispute.rivals.group_by(rival => {
    (voters_who(board, dispute, rival, :ahead), voters_who(board, dispute, rival, :behind))
  })

  by_split.map((split, rivals) => {
    others = listed(rivals.map(rival => board.ideas[rival]))
    "{split.0} it {dispute.scale.ahead} than {others}; {split.1} it {dispute.scale.behind}"
  })
}

fn disagreements(board: Board, most: Size) -> Text {
  all = disputes.ranked(board.ballots, board.ideas.size)
  var text = ""
  for dispute in all.first_items(most) {
    text.add(
      "{board.ideas[dispute.idea]}, on {dispute.scale.name} ({dispute.clashes.with_noun("clash", "clashes")})\n"
    )
    for line in sides(board, dispute) { text.add("  {line}\n") }
  }

  if all.size > most {
    text.add("({all.size - most} more, which --top {all.size} shows)\n")
  }

  text
}

fn section(title: Str, body: Str) -> Text {
  if body.is_empty() { return "{title}\n  None.\n" }
  "{title}\n{body.lines().map(line => "  {line}\n").join("")}"
}

pub fn compose(board: Board, most_disputes: Size) -> Text {
  combined = team.ratings(board.ballots, board.ideas.size)
  (unanimous, partial) = agreements(board, combined)
  var sections: List<Text> = [
    section("Combined chart", plot.draw(board.ideas, combined)),
    section(
      "Rankings (effort / benefit, where 1 is the easiest or the best)",
      rankings(board, combined),
    ),
    section("Sharpest disagreements", disagreements(board, most_disputes)),
    section("Easier and better, say all", unanimous),
  ]
  if not partial.is_empty() {
    sections.push(section("Easier and better, say all who placed both", partial))
  }

  if not board.unplaced.is_empty() {
    sections.push(section("Nobody placed", board.unplaced.join("\n")))
  }

  sections.join("\n")
}

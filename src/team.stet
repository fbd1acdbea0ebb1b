// Combines everyone's rankings into the team's. Each comparison of two ideas on one chart is a
// vote, and ideas are ranked by the share of their votes that they win.
import ./ranking
import ./votes { Ballot, Idea, Rating, Scale, Vote }

// How an idea fared against all the others, on all the charts. A tie is half a win.
data Score { half_wins: Int, comparisons: Int }

fn half_wins(vote: Vote) -> u8 {
  match vote {
    :ahead => 2
    :tied => 1
    :behind | :abstains => 0
  }
}

fn score_on(ballot: Ballot, idea: Idea, idea_count: Size, scale: Scale) -> Score {
  // An idea that someone left out neither wins nor loses on their chart.
  claim if ballot.rating(idea) is none { result.half_wins == 0 and result.comparisons == 0 }

  var score = Score { half_wins: 0, comparisons: 0 }
  for rival in 0..idea_count {
    vote = ballot.vote(idea, rival, scale)
    if rival == idea or vote is :abstains { continue }
    score.half_wins += half_wins(vote)
    score.comparisons += 1
  }

  score
}

// An idea that was only ever alone on a chart has no votes, and counts as one tie.
fn total_score(ballots: [Ballot], idea: Idea, idea_count: Size, scale: Scale) -> Score {
  scores = ballots.map(ballot => score_on(ballot, idea, idea_count, scale))
  comparisons = scores.sum(score => score.comparisons)
  if comparisons == 0 { return Score { half_wins: 1, comparisons: 1 } }
  Score { half_wins: scores.sum(score => score.half_wins), comparisons }
}

// The shares are compared as fractions, so that rounding can't make or break a tie.
fn Score.exceeds(self, other: Score) -> Bool {
  i128(@half_wins) * i128(other.comparisons) > i128(other.half_wins) * i128(@comparisons)
}

fn team_ranks(ballots: [Ballot], idea_count: Size, scale: Scale) -> List<Int> {
  scores = List.filled_by(idea_count, idea => total_score(ballots, idea, idea_count, scale))
  ranking.ranks(scores.map(score => Int(scores.count(other => score.exceeds(other)))), :largest)
}

// The team's rating of each idea.
pub fn ratings(ballots: [Ballot], idea_count: Size) -> List<Rating> {
  effort = team_ranks(ballots, idea_count, :effort)
  benefit = team_ranks(ballots, idea_count, :benefit)
  List.filled_by(idea_count, idea => Rating { effort: effort[idea], benefit: benefit[idea] })
}

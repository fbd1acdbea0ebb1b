// Combines everyone's rankings into the team's. Each comparison of two ideas on one chart is a
// vote, and ideas are ranked by the share of their votes that they win.
import ./votes { Ballot, Idea, Rating, Scale, Vote }

// How an idea fared against all the others, on all the charts. A tie is half a win.
data Score { half_wins: Int, comparisons: Int }

// How many of the other ideas this person gave `vote` against.
spec fn tally(ballot: Ballot, idea: Idea, idea_count: Size, scale: Scale, vote: Vote) -> Int {
  range_list(0, idea_count)
    .count(rival => rival != idea and ballot.vote(idea, rival, scale) == vote)
}

// An idea's half wins on one chart, and the number of its comparisons there.
spec fn record(ballot: Ballot, idea: Idea, idea_count: Size, scale: Scale) -> (Int, Int) {
  wins = tally(ballot, idea, idea_count, scale, :ahead)
  ties = tally(ballot, idea, idea_count, scale, :tied)
  losses = tally(ballot, idea, idea_count, scale, :behind)
  (2 * wins + ties, wins + ties + losses)
}

// An idea's half wins for each comparison on all the charts, as a numerator and a denominator.
spec fn share(ballots: [Ballot], idea: Idea, idea_count: Size, scale: Scale) -> (Int, Int) {
  won = ballots.sum(ballot => record(ballot, idea, idea_count, scale).0)
  compared = ballots.sum(ballot => record(ballot, idea, idea_count, scale).1)
  if compared == 0 { (1, 1) } else { (won, compared) }
}

spec fn is_larger(a: (Int, Int), b: (Int, Int)) -> Bool { a.0 * b.1 > b.0 * a.1 }

// An idea's rank is 1, plus the number of ideas that win a larger share.
spec fn rank_by_share(ballots: [Ballot], idea: Idea, idea_count: Size, scale: Scale) -> Int {
  own = share(ballots, idea, idea_count, scale)
  1 + range_list(0, idea_count)
    .count(other => is_larger(share(ballots, other, idea_count, scale), own))
}

fn half_wins(vote: Vote) -> u8 {
  match vote {
    :ahead => 2
    :tied => 1
    :behind | :abstains => 0
  }
}

fn score_on(ballot: Ballot, idea: Idea, idea_count: Size, scale: Scale) -> Score {
  // An idea that someone left out neither wins nor loses on their chart.
  claim if ballot.rating(idea) is none { result.half_wins == 0 and result.comparisons == 0 }
  claim (result.half_wins, result.comparisons) == record(ballot, idea, idea_count, scale)

  var score = Score { half_wins: 0, comparisons: 0 }
  for rival in 0..idea_count {
    // The prover can find this, but only by a long search.
    invariant (score.half_wins, score.comparisons) == record(ballot, idea, rival, scale)

    vote = ballot.vote(idea, rival, scale)
    if rival == idea or vote is :abstains { continue }
    score.half_wins += half_wins(vote)
    score.comparisons += 1
  }

  score
}

// An idea that was only ever alone on a chart has no votes, and counts as one tie.
fn total_score(ballots: [Ballot], idea: Idea, idea_count: Size, scale: Scale) -> Score {
  claim (result.half_wins, result.comparisons) == share(ballots, idea, idea_count, scale)

  scores = ballots.map(ballot => score_on(ballot, idea, idea_count, scale))
  comparisons = scores.sum(score => score.comparisons)
  if comparisons == 0 { return Score { half_wins: 1, comparisons: 1 } }
  Score { half_wins: scores.sum(score => score.half_wins), comparisons }
}

// The shares are compared as fractions, so that rounding can't make or break a tie.
fn Score.exceeds(self, other: Score) -> Bool {
  i128(@half_wins) * i128(other.comparisons) > i128(other.half_wins) * i128(@comparisons)
}

fn team_ranks(ballots: [Ballot], idea_count: Size, scale: Scale) -> List<Int> {
  claim result.size == idea_count
  claim every idea in 0..idea_count {
    result[idea] == rank_by_share(ballots, idea, idea_count, scale)
  }

  scores = List.filled_by(idea_count, idea => total_score(ballots, idea, idea_count, scale))
  scores.map(score => 1 + scores.count(other => other.exceeds(score)))
}

// The team's rating of each idea.
pub fn ratings(ballots: [Ballot], idea_count: Size) -> List<Rating> {
  claim result.size == idea_count
  claim every idea, rating in result {
    rating.effort == rank_by_share(ballots, idea, idea_count, :effort)
      and rating.benefit == rank_by_share(ballots, idea, idea_count, :benefit)
  }

  effort = team_ranks(ballots, idea_count, :effort)
  benefit = team_ranks(ballots, idea_count, :benefit)
  List.filled_by(idea_count, idea => Rating { effort: effort[idea], benefit: benefit[idea] })
}

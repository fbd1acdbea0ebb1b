// Compares people's rankings, two ideas at a time.

// An idea is known by its position in the team's list of ideas.
pub type Idea = Size

// The two things that an idea is rated on.
pub table Scale | ahead: Str | behind: Str {
  effort        | "easier"   | "harder"
  benefit       | "better"   | "worse"
}

// Rank 1 is the easiest idea on a chart, or the one with the most benefit.
pub data Rating { effort: Int, benefit: Int }

pub fn Rating.rank(self, scale: Scale) -> Int {
  match scale {
    :effort => @effort
    :benefit => @benefit
  }
}

// One person's rating of each idea, or none for an idea that they left out.
pub data Ballot { voter: Text, ratings: List<Rating?> }

pub fn Ballot.rating(self, idea: Idea) -> Rating? {
  if idea < @ratings.size { @ratings[idea] } else { none }
}

pub fn Ballot.has_both(self, a: Idea, b: Idea) -> Bool {
  claim result == [a, b].all(idea => idea < @ratings.size and @ratings[idea] is not none)

  @rating(a) is not none and @rating(b) is not none
}

pub type Vote = ahead | behind | tied | abstains

// Where this person has `idea`, compared with `rival`.
pub fn Ballot.vote(self, idea: Idea, rival: Idea, scale: Scale) -> Vote {
  claim (result is :abstains) == (@rating(idea) is none or @rating(rival) is none)
  claim if @rating(idea) is some(a) and @rating(rival) is some(b) {
    (ours, theirs) = if scale is :effort { (a.effort, b.effort) } else { (a.benefit, b.benefit) }
    (result is :ahead) == (ours < theirs) and (result is :behind) == (ours > theirs)
  }

  own = @rating(idea) else return :abstains
  other = @rating(rival) else return :abstains
  if own.rank(scale) == other.rank(scale) { return :tied }
  if own.rank(scale) < other.rank(scale) { :ahead } else { :behind }
}

spec fn is_easier_and_better(ballot: Ballot, winner: Idea, loser: Idea) -> Bool {
  ballot.rating(winner) is some(won)
    and ballot.rating(loser) is some(lost)
    and won.effort < lost.effort
    and won.benefit < lost.benefit
}

// Whether everyone who placed both ideas rated `winner` both easier and better.
pub fn beats(ballots: [Ballot], winner: Idea, loser: Idea) -> Bool {
  claim result
    == ((any ballot in ballots { ballot.has_both(winner, loser) }) and every ballot in ballots {
      if ballot.has_both(winner, loser) { is_easier_and_better(ballot, winner, loser) }
    })

  ballots.any(ballot => ballot.has_both(winner, loser)) and ballots.all(ballot => {
    ballot.vote(winner, loser, :effort) is :ahead | :abstains
      and ballot.vote(winner, loser, :benefit) is :ahead | :abstains
  })
}

// Nobody is reported as agreeing to something that their own chart denies.
pub proof fn one_doubter_prevents_a_win(ballots: [Ballot], a: Idea, b: Idea, scale: Scale) {
  require any ballot in ballots { ballot.vote(a, b, scale) is :behind | :tied }

  claim not beats(ballots, a, b)
}

pub proof fn no_two_ideas_beat_each_other(ballots: [Ballot], a: Idea, b: Idea) {
  claim not (beats(ballots, a, b) and beats(ballots, b, a))
}

pub proof fn leaving_out_changes_no_win(ballots: [Ballot], a: Idea, b: Idea) {
  claim beats(ballots, a, b) == beats(ballots.filter(ballot => ballot.has_both(a, b)), a, b)
}

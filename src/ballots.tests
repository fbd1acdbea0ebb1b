// Builds ballots for the tests of other modules.
import ./votes { Ballot, Rating }

// Each word is an idea's two ranks, as in "1/2" for effort 1 and benefit 2, or "-" if it's left
// out.
pub fn ballot(voter: Str, ratings: Str) -> Ballot {
  Ballot { voter, ratings: ratings.words().map(word => rating(word)) }
}

fn rating(word: Str) -> Rating? {
  (effort, benefit) = word.cut('/')
  Rating { effort: try effort.to_int(), benefit: try (try benefit).to_int() }
}

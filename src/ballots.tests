// Builds ballots for the tests of other modules.
import ./votes { Ballot, Rating, Scale }

// Each word is an idea's two ranks, as in "1/2" for effort 1 and benefit 2, or "-" if it's left
// out.
pub fn ballot(voter: Str, ratings: Str) -> Ballot {
  Ballot { voter, ratings: ratings.words().map(word => rating(word)) }
}

fn rating(word: Str) -> Rating? {
  (effort, benefit) = word.cut('/')
  Rating { effort: try effort.to_int(), benefit: try (try benefit).to_int() }
}

// With few ranks and few ideas, drawn teams often tie, agree and clash.
pub type Rank = Int where 1 <= it <= 4
pub const idea_count = 5

// The effort and the benefit that one person gives each idea.
pub type Chart = [(Rank, Rank)?; 5]
pub type Charts = List<Chart> where it.size <= 6

pub const voters: List<Text> = ["Ann", "Bob", "Cy", "Di", "Ed", "Flo"]

pub fn drawn(charts: Charts) -> List<Ballot> {
  List.filled_by(charts.size, person => Ballot {
    voter: voters[person],
    ratings: charts[person].map(pair => pair.map(((effort, benefit)) => Rating {
      effort,
      benefit,
    })),
  })
}

// The ranks that a chart gives two ideas, if it has both. The models read a chart by this, so that
// they share no code with the program.
pub fn ranks_of(chart: Chart, a: Int, b: Int, scale: Scale) -> (Int, Int)? {
  (first, second) = (try chart[a], try chart[b])
  if scale is :effort { (first.0, second.0) } else { (first.1, second.1) }
}

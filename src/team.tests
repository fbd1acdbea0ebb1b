import ./ballots { ballot }

fn combined(team: [Ballot], idea_count: Size) -> Text {
  ratings(team, idea_count).map(rating => "{rating.effort}/{rating.benefit}").join(" ")
}

test "a team of one keeps that person's rankings" {
  expect combined([ballot("Ann", "2/1 2/4 1/2 4/2")], 4) == "2/1 2/4 1/2 4/2"
}

test "the majority wins, and opposite votes cancel" {
  (ann, bob) = (ballot("Ann", "1/1 2/2"), ballot("Bob", "2/1 1/2"))
  expect combined([ann, bob], 2) == "1/1 1/2"
  expect combined([ann, bob, bob], 2) == "2/1 1/2"
}

test "an idea isn't pulled down by those who left it out" {
  others = ballot("Bob", "- 1/1 2/2")
  expect combined([ballot("Ann", "1/1 2/2 3/3"), others, others, others], 3) == "1/1 2/2 3/3"
}

test "an idea that nobody compared with anything goes in the middle" {
  expect combined([ballot("Ann", "1/1 2/2 -"), ballot("Bob", "- - 1/1")], 3) == "1/1 3/3 2/2"
}

type Rank = Int where 1 <= it <= 4

fn ballot_of(ranks: [(Rank, Rank)?; 4]) -> Ballot {
  Ballot {
    voter: "",
    ratings: ranks.map(pair => pair.map(((effort, benefit)) => Rating { effort, benefit })),
  }
}

test "the team never ranks an idea behind one that it beat on every chart" (
  charts: List<[(Rank, Rank)?; 4]>,
) {
  for (a, b) in [(0, 1), (1, 2), (3, 0)] {
    team = charts.map(chart => ballot_of(chart)).filter(own => votes.beats([own], a, b))
    if team.is_empty() { continue }
    rated = ratings(team, 4)
    expect rated[a].effort < rated[b].effort and rated[a].benefit < rated[b].benefit
  }
}

test "the order of the charts doesn't matter" (charts: List<[(Rank, Rank)?; 4]>) {
  team = charts.map(chart => ballot_of(chart))
  expect ratings(team, 4) == ratings(team.reversed(), 4)
}

import ./ballots { Charts, Rank, ballot }

fn combined(team: [Ballot], idea_count: Size) -> Text {
  ratings(team, idea_count).map(rating => "{rating.effort}/{rating.benefit}").join(" ")
}

test "a team of one keeps that person's rankings" {
  expect combined([ballot("Ann", "2/1 2/4 1/2 4/2")], 4) == "2/1 2/4 1/2 4/2"
}

test "the majority wins, and opposite votes cancel" {
  (ann, bob) = (ballot("Ann", "1/1 2/2"), ballot("Bob", "2/1 1/2"))
  expect combined([ann, bob], 2) == "1/1 1/2"
  expect combined([ann, bob, bob], 2) == "2/1 1/2"
}

test "an idea isn't pulled down by those who left it out" {
  others = ballot("Bob", "- 1/1 2/2")
  expect combined([ballot("Ann", "1/1 2/2 3/3"), others, others, others], 3) == "1/1 2/2 3/3"
}

test "an idea that nobody compared with anything goes in the middle" {
  expect combined([ballot("Ann", "1/1 2/2 -"), ballot("Bob", "- - 1/1")], 3) == "1/1 3/3 2/2"
}

fn ballot_of(ranks: [(Rank, Rank)?; 4]) -> Ballot {
  Ballot {
    voter: "",
    ratings: ranks.map(pair => pair.map(((effort, benefit)) => Rating { effort, benefit })),
  }
}

test "the team never ranks an idea behind one that it beat on every chart" (
  charts: List<[(Rank, Rank)?; 4]>,
) {
  for (a, b) in [(0, 1), (1, 2), (3, 0)] {
    team = charts.map(chart => ballot_of(chart)).filter(own => votes.beats([own], a, b))
    if team.is_empty() { continue }
    rated = ratings(team, 4)
    expect rated[a].effort < rated[b].effort and rated[a].benefit < rated[b].benefit
  }
}

test "the order of the charts doesn't matter" (charts: List<[(Rank, Rank)?; 4]>) {
  team = charts.map(chart => ballot_of(chart))
  expect ratings(team, 4) == ratings(team.reversed(), 4)
}

// The average of the idea's results against each other idea on each chart.
fn model_share(charts: Charts, idea: Int, scale: Scale) -> F64 {
  var results = List<F64>()
  for chart in charts {
    for rival in 0..ballots.idea_count {
      if rival == idea { continue }
      (own, other) = ballots.ranks_of(chart, idea, rival, scale) else continue
      results.push(if own < other { 1.0 } else if own == other { 0.5 } else { 0.0 })
    }
  }

  if results.is_empty() { 0.5 } else { results.sum() / F64(results.size) }
}

// Each idea's place in the list of shares, from the largest. Equal shares take the first such
// place.
fn model_ranks(charts: Charts, scale: Scale) -> List<Int> {
  shares = List.filled_by(ballots.idea_count, idea => model_share(charts, idea, scale))
  in_order = shares.sorted_by(share => -share)
  shares.map(share => 1 + (in_order.find(share) else panic("it's one of them")))
}

test "the team's ranks agree with a plain model" (charts: Charts) {
  rated = ratings(ballots.drawn(charts), ballots.idea_count)
  expect rated.map(rating => rating.effort) == model_ranks(charts, :effort)
  expect rated.map(rating => rating.benefit) == model_ranks(charts, :benefit)
}

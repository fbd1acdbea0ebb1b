import ./ballots { Charts, ballot }

test "an idea that one person put at the other end is one dispute" {
  team = [ballot("Ann", "1/1 2/2 3/3 4/4"), ballot("Bob", "2/1 3/2 4/3 1/4")]
  expect ranked(team, 4) == [Dispute { idea: 3, scale: :effort, clashes: 3, rivals: [0, 1, 2] }]
}

test "an even split is sharper than one dissenter" {
  team = [
    ballot("Ann", "1/1 2/2"),
    ballot("Bob", "1/1 2/2"),
    ballot("Cy", "1/2 2/1"),
    ballot("Di", "2/2 1/1"),
  ]
  expect ranked(team, 2).map(dispute => (dispute.scale, dispute.clashes))
    == [(:benefit, 4), (:effort, 3)]
}

test "ranks that differ only by a tie or a missing idea aren't a dispute" {
  team = [ballot("Ann", "1/1 2/2 3/3"), ballot("Bob", "- - 1/1"), ballot("Cy", "1/1 1/1 -")]
  expect ranked(team, 3).is_empty()
}

// One person has `ahead` before `behind`, and another has them the other way round.
data Clash { ahead: Int, behind: Int, scale: Scale }

fn Clash.involves(self, idea: Int, scale: Scale) -> Bool {
  @scale == scale and (@ahead == idea or @behind == idea)
}

// One for each two people and each two ideas that they put in opposite orders.
fn model_clashes(charts: Charts) -> List<Clash> {
  var found = List<Clash>()
  for person, chart in charts {
    for other in charts[..person] {
      for scale in Scale.all {
        for ahead in 0..ballots.idea_count {
          for behind in 0..ballots.idea_count {
            own = ballots.ranks_of(chart, ahead, behind, scale) else continue
            theirs = ballots.ranks_of(other, ahead, behind, scale) else continue
            if own.0 < own.1 and theirs.0 > theirs.1 { found.push(Clash { ahead, behind, scale }) }
          }
        }
      }
    }
  }

  found
}

test "each clash is listed once, under the idea that has the most of those left" (charts: Charts) {
  var left = model_clashes(charts)
  for dispute in ranked(ballots.drawn(charts), ballots.idea_count) {
    own = left.filter(clash => clash.involves(dispute.idea, dispute.scale))
    rivals = own.map(clash => if clash.ahead == dispute.idea { clash.behind } else { clash.ahead })
    expect dispute.clashes == own.size and own.size > 0
    expect dispute.rivals.map(rival => Int(rival)) == Set.of(rivals).keys().sorted()
    for idea in 0..ballots.idea_count {
      expect Scale.all.all(scale => left.count(clash => clash.involves(idea, scale)) <= own.size)
    }

    left.retain(clash => not clash.involves(dispute.idea, dispute.scale))
  }

  expect left.is_empty()
}

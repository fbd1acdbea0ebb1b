import ./ballots { ballot }

test "an idea that one person put at the other end is one dispute" {
  team = [ballot("Ann", "1/1 2/2 3/3 4/4"), ballot("Bob", "2/1 3/2 4/3 1/4")]
  expect ranked(team, 4) == [Dispute { idea: 3, scale: :effort, clashes: 3, rivals: [0, 1, 2] }]
}

test "an even split is sharper than one dissenter" {
  team = [
    ballot("Ann", "1/1 2/2"),
    ballot("Bob", "1/1 2/2"),
    ballot("Cy", "1/2 2/1"),
    ballot("Di", "2/2 1/1"),
  ]
  expect ranked(team, 2).map(dispute => (dispute.scale, dispute.clashes))
    == [(:benefit, 4), (:effort, 3)]
}

test "ranks that differ only by a tie or a missing idea aren't a dispute" {
  team = [ballot("Ann", "1/1 2/2 3/3"), ballot("Bob", "- - 1/1"), ballot("Cy", "1/1 1/1 -")]
  expect ranked(team, 3).is_empty()
}

import ./ballots { ballot }

test "an idea beats another that everyone rated harder and worse" {
  team = [ballot("Ann", "1/1 2/2"), ballot("Bob", "1/2 3/3 2/1")]
  expect beats(team, 0, 1)
  expect not beats(team, 1, 0)
  expect not beats(team, 0, 0)
}

test "one tie or one opposite vote, on either scale, prevents a win" {
  doubter = ballot("Bob", each("1/1 1/2", "1/1 2/1", "2/1 1/2", "1/2 2/1"))
  expect not beats([ballot("Ann", "1/1 2/2"), doubter], 0, 1)
}

test "someone who left out either idea neither prevents a win nor makes one" {
  absent = ballot("Bob", each("- 1/1", "1/1 -", "- -"))
  expect beats([ballot("Ann", "1/1 2/2"), absent], 0, 1)
  expect not beats([absent], 0, 1)
}

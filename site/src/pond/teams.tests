test "callers who start within a few ticks are a team, even across the end of the round" {
  teams = find([60, 118, 61, 2, 0, 30, 62, 119])
  expect teams.map(team => team.size).sorted() == [3, 4]
  expect teams.any(team => distance(team.phase, 0) <= 2)
    and teams.any(team => 60 <= team.phase <= 62)
}

test "silence and soloists make no teams" {
  expect find([]).is_empty() and find([10, 50, 90]).is_empty()
}

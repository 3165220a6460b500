fn frozen_team() -> Team {
  var team = Team(:t99_9)
  team.record(Tally { requests: 10_000, failures: 11 })
  team
}

test "a team over its allowance can release every kind of repair, and no feature" {
  var team = frozen_team()
  expect Kind.all.filter(kind => team.release(kind, "Something")) == [:fix, :hardening, :rollback]
  expect team.releases.map(release => release.kind) == [:fix, :hardening, :rollback]
}

test "a team that has spent its allowance exactly may still release a feature" {
  var team = Team(:t99_9)
  team.record(Tally { requests: 10_000, failures: 10 })
  expect team.release(:feature, "Pots")
  expect team.releases == [Release { hour: 1, kind: :feature, title: "Pots" }]
}

test "a new target lifts or starts a freeze at once" {
  var team = frozen_team()
  team.set_target(:t99_8)
  expect team.release(:feature, "Pots")
  team.set_target(:t99_95)
  expect not team.release(:feature, "Round-ups")
}

test "successful requests earn a frozen team its way back" {
  var team = frozen_team()
  team.record(Tally { requests: 999 })
  expect team.is_frozen()
  team.record(Tally { requests: 1 })
  expect not team.is_frozen()
  expect team.was_frozen == [false, true, true]
}

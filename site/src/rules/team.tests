fn frozen_team() -> Team {
  var team = Team(:t99_9)
  team.record(Tally { requests: 10_000, failures: 11 }, had_fault: false)
  team
}

test "a team over its allowance can release every kind of repair, and no feature" {
  var team = frozen_team()
  expect Kind.all.filter(kind => team.release(kind, "Something")) == [:fix, :hardening, :rollback]
  expect team.releases.map(release => release.kind) == [:fix, :hardening, :rollback]
}

test "a team that has spent its allowance exactly may still release a feature" {
  var team = Team(:t99_9)
  team.record(Tally { requests: 10_000, failures: 10 }, had_fault: false)
  expect team.release(:feature, "Pots")
  expect team.releases == [Release { hour: 1, kind: :feature, title: "Pots", target: :t99_9 }]
}

test "a new target lifts or starts a freeze at once" {
  var team = frozen_team()
  expect team.set_target(:t99_8) and not team.is_frozen()
  expect team.set_target(:t99_95) and not team.release(:feature, "Round-ups")
  expect team.set_target(:t99_8) and team.release(:feature, "Pots")
}

test "successful requests earn a frozen team its way back" {
  var team = frozen_team()
  team.record(Tally { requests: 999 }, had_fault: false)
  expect team.is_frozen()
  team.record(Tally { requests: 1 }, had_fault: false)
  expect not team.is_frozen()
  expect team.was_frozen == [false, true, true]
}

test "the usual rate is that of the last 168 hours without a fault, however far back they are" {
  var team = Team(:t99_9)
  team.record(Tally { requests: 500, failures: 500 }, had_fault: false)
  team.record(Tally { requests: 9000, failures: 7 }, had_fault: false)
  for _ in 0..166 { team.record(Tally { requests: 10 }, had_fault: false) }
  for _ in 0..1000 {
    team.record(Tally { requests: 10, failures: 5 }, had_fault: true)
  }

  team.record(Tally { requests: 40, failures: 2 }, had_fault: false)
  expect team.usual_rate() == Tally { requests: 10_700, failures: 9 }
}

fn pass(edit team: Team, hours: Int) {
  for _ in 0..hours { team.record(Tally {}, had_fault: false) }
}

test "a feature binds until 168 hours after the last stricter hour, and no longer" {
  for (waited, until) in [(0, some(169)), (167, some(169)), (168, none)] {
    var team = frozen_team()
    expect team.set_target(:t99_8)
    pass(edit team, waited)
    expect team.release(:feature, "Pots") and team.bond()?.until == until

    pass(edit team, 167 - waited)
    expect team.may_have(:t99_85) == (until is none)
    pass(edit team, 1)
    expect team.set_target(:t99_99)
  }
}

test "repairs bind nothing, and a bound team freezes as any other does" {
  var team = frozen_team()
  expect team.set_target(:t99_8)
  expect [Kind.fix, Kind.hardening, Kind.rollback].all(kind => team.release(kind, "Something"))
  expect team.bond() is none and team.release(:feature, "Pots")

  team.record(Tally { requests: 100, failures: 100 }, had_fault: false)
  expect not team.release(:feature, "Round-ups") and team.release(:fix, "Pots")
  expect team.bond() == Bond { feature: "Pots", target: :t99_8, until: 169 }
}

test "a feature under a still looser target binds more tightly, and for longer" {
  var team = frozen_team()
  expect team.set_target(:t99_8) and team.release(:feature, "Pots")
  pass(edit team, 24)
  expect team.set_target(:t99_5) and team.release(:feature, "Round-ups")
  expect team.bond() == Bond { feature: "Round-ups", target: :t99_5, until: 193 }
}

test "an undo waits for a thaw, and binds as a new feature does" {
  var team = frozen_team()
  expect not team.release(:undo, "Pots") and team == frozen_team()
  expect team.set_target(:t99_8) and team.release(:undo, "Pots")
  expect team.bond() == Bond { feature: "Pots", target: :t99_8, until: 169 }
  expect not team.set_target(:t99_9)
}

data Step { target: Target, kind: Kind?, hours_after: u8 }

// This keeps every bond as README.md words it, where the team works out just one.
test "the targets that are refused are those of a plain model" (steps: [Step; 12]) {
  var team = Team(:t99_9), hours = List<Int>(), target = Int(Target.t99_9)
  var bonds = List<(Int, Int)>()
  for step in steps {
    is_allowed =
      bonds.all(((strictest, until)) => Int(step.target) <= strictest or hours.size >= until)
    expect team.set_target(step.target) == is_allowed
    if is_allowed { target = Int(step.target) }

    if step.kind is some(kind) and team.release(kind, "Something") and kind is :feature | :undo {
      for hour in max(0, hours.size - 168)..hours.size {
        if hours[hour] > target { bonds.push((target, hour + 1 + 168)) }
      }
    }

    // Round numbers of hours often add up to just a week.
    for _ in 0..[0, 0, 1, 83, 84, 167][step.hours_after % 6] {
      team.record(Tally {}, had_fault: false)
      hours.push(target)
    }

    expect Int(team.target) == target
    expect team.bond()?.until == bonds.map(it => it.1).filter(until => until > hours.size).max()
  }
}

import ../rules/forecast { Basis }
import ../rules/plans { Plans }

// It's 06:00, and 1,000 requests failed in one hour that ended 100 hours ago.
fn timeline() -> Timeline {
  var team = Team(Target.t99_9)
  for hour in 0..1446 {
    is_bad = hour == 1345
    team.record(
      Tally { requests: 1000, failures: if is_bad { 1000 } else { 0 } },
      had_fault: is_bad,
    )
  }

  Timeline(team, Basis(team, Plans {}).forecast())
}

test "a bad hour raises the line, and freezes the team, for just a month" {
  drawn = timeline()
  expect [-720, -101, -100, 0, 619, 620, 720].map(it => drawn.failures_at(it))
    == [0, 0, 1000, 1000, 1000, 0, 0]
  expect drawn.allowance_at(300) == 720 and drawn.scale.top == 1000
  expect drawn.freezes == [Span { from: -100, to: 620 }]
}

test "the days cover the month, and break at midnight" {
  days = timeline().days
  expect days[0].hours == Span { from: -720, to: -702 }
    and days[30].hours == Span { from: -6, to: 0 }
  expect days.filter(day => day.failures > 0)
    == [Day { hours: Span { from: -102, to: -78 }, failures: 1000 }]
}

test "a free team that's heading for a freeze has it shaded, and no thaw marked" {
  var team = Team(Target.t99_9)
  for hour in 0..1440 {
    team.record(
      Tally { requests: 1000, failures: if hour < 1272 { 0 } else { 4 } },
      had_fault: false,
    )
  }

  // It has 48 failures to spare, which last for 12 hours.
  drawn = Timeline(team, Basis(team, Plans {}).forecast())
  expect drawn.freezes == [Span { from: 13, to: 720 }] and drawn.thaws_in is none
}

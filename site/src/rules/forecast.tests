import ./helpers { month_with }
import ./plans { KnownFault }

// The turn at 99.9%, if each of the coming month's hours has these failures in turn.
fn turn_with(account: Account, failures: [Size]) -> Size? {
  future = List.filled_by(720, ahead => Tally {
    requests: 1000,
    failures: failures[ahead % failures.size],
  })

  look_ahead(account, :t99_9, future).turns_in
}

test "a freeze ends in the hour that enough old failures have aged out" {
  // Losing hour 10 leaves 800, which is still too many. Losing hour 99 leaves 500.
  account = month_with([(10, 100), (99, 300), (500, 500)])
  forecast = without_failures(account, :t99_9)
  expect forecast.turns_in == 100
  expect [0, 10, 11, 99, 100].map(ahead => forecast.months[ahead].failures)
    == [900, 900, 800, 800, 500]
}

test "new failures put the end of a freeze back, or prevent it" {
  account = month_with([(99, 300), (500, 700)])
  expect without_failures(account, :t99_9).turns_in == 100
  expect turn_with(account, [0, 1]) == 501
  expect turn_with(account, [2]) is none
}

test "a team that isn't frozen is told when its allowance will run out" {
  account = month_with([(700, 600)])
  expect turn_with(account, [40]) == 4
  expect without_failures(account, :t99_9).turns_in is none
}

test "the coming hours repeat last week's traffic, and small rates aren't rounded away" {
  var account = Account()
  for hour in 0..200 { account.record(Tally { requests: hour }) }
  usual = Tally { requests: 1000, failures: 1 }
  hours = Basis { account, target: :t99_5, usual, plans: Plans {} }.expected_hours()
  expect [0, 1, 167, 168].map(ahead => hours[ahead].requests) == [32, 33, 199, 32]
  expect hours.sum(hour => hour.failures) == hours.sum(hour => hour.requests) / 1000
}

test "a service with no traffic has a forecast too" {
  var account = Account()
  for _ in 0..168 { account.record(Tally {}) }
  basis = Basis { account, target: :t99_99, usual: Tally {}, plans: Plans {} }
  expect basis.forecast().turns_in is none
}

test "each known fault fails requests until its own fix, and the thaw is sought a month past the last" {
  faults: List<KnownFault> = [
    KnownFault { per_million: 400_000, fixed_in: 3 },
    KnownFault { per_million: 100_000, fixed_in: 1 },
  ]

  // The faults add 500, 400 and 400. Once the first two of those have aged out, it's within 720.
  account = month_with([(600, 800)])
  forecast = Basis { account, target: :t99_9, usual: Tally {}, plans: Plans { faults } }.forecast()
  expect forecast.months[..5].map(month => month.failures) == [800, 1300, 1700, 2100, 2100]
  expect forecast.turns_in == 722 and forecast.months.size == 724
}

test "a fault's fraction of a failure doesn't cost a team that just meets its target its date" {
  // Each day has 1,000 requests and 1 failure, but for one quiet day a week.
  var account = Account()
  for hour in 0..720 {
    requests: Size = if hour % 24 != 0 { 0 } else if hour % 168 == 72 { 500 } else { 1000 }
    account.record(Tally { requests, failures: min(requests, 1) })
  }

  usual = Tally { requests: 1000, failures: 1 }
  plans = Plans { faults: [KnownFault { per_million: 90_900, fixed_in: 1 }] }

  // The last month has to meet the target without the help of any hardening, so this target is one
  // that the fault doesn't break.
  hours = Basis { account, target: :t99_5, usual, plans }.expected_hours()[1..]
  expect hours.sum(it => it.requests) == 27_500 and hours.sum(it => it.failures) == 27
}

test "hardening stops at a thaw, and a team that stays free does none" {
  // It usually fails 500 of a million requests an hour, and has had one bad hour.
  var account = Account()
  for hour in 0..720 {
    account.record(Tally { requests: 1_000_000, failures: if hour == 144 { 900_000 } else { 500 } })
  }

  // Jobs go out in 1 hour and in 73. The next is due in 145, just as the team thaws.
  (usual, plans) = (Tally { requests: 1_000_000, failures: 500 }, Plans { hours_hardened: 71 })
  basis = Basis { account, target: :t99_9, usual, plans }
  frozen = basis.forecast()
  expect frozen.turns_in == 145 and frozen.months[720].failures == 500 + 72 * 400 + 647 * 320
  expect Basis { ..basis, target: :t99_5 }.forecast().months[720].failures == 720 * 500

  // At 99.99% there's no thaw, so it hardens throughout.
  undated = Basis { ..basis, target: :t99_99 }.forecast()
  expect undated.turns_in is none and undated.months[720].failures < 720 * 200
}

test "a free team hardens once it's frozen, and work that a thaw cuts short goes on in the next freeze" {
  // The month has just the 720,000 failures allowed, and 200,000 of them age out in 10 hours.
  var account = Account()
  for hour in 0..720 {
    failures: Size = if hour == 9 { 200_000 } else if hour >= 460 { 2000 } else { 0 }
    account.record(Tally { requests: 1_000_000, failures })
  }

  // At 2,000 an hour, it's frozen from 1 hour ahead until 10, and again from 101.
  usual = Tally { requests: 1_000_000, failures: 2000 }
  basis = Basis { account, target: :t99_9, usual, plans: Plans {} }
  months = basis.forecast().months
  expect [0, 1, 9, 10, 100, 101].map(ahead => months[ahead].is_over(:t99_9))
    == [false, true, true, false, false, true]

  // So 9 of the first job's 72 hours are done in the first freeze, and the last is at 163.
  hours = basis.expected_hours()
  expect [162, 163, 234, 235].map(ahead => hours[ahead].failures) == [2000, 1600, 1600, 1280]
}

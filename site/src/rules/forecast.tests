import ./rates { KnownFault }

// A month of 1,000 requests an hour, so 99.9% allows 720 failures.
fn month_with(failures: [(Int, Size)]) -> Account {
  var account = Account()
  for hour in 0..720 {
    count = failures.filter(it => it.0 == hour).sum(it => it.1)
    account.record(Tally { requests: 1000, failures: count })
  }

  account
}

test "a freeze ends in the hour that enough old failures have aged out" {
  // Losing hour 10 leaves 800, which is still too many. Losing hour 99 leaves 500.
  account = month_with([(10, 100), (99, 300), (500, 500)])
  forecast = at_rate(account, :t99_9, Tally {})
  expect forecast.turns_in == 100
  expect [0, 10, 11, 99, 100].map(ahead => forecast.months[ahead].failures)
    == [900, 900, 800, 800, 500]
}

test "new failures put the end of a freeze back, or prevent it" {
  account = month_with([(99, 300), (500, 700)])
  expect at_rate(account, :t99_9, Tally {}).turns_in == 100
  expect at_rate(account, :t99_9, Tally { requests: 2000, failures: 1 }).turns_in == 501
  expect at_rate(account, :t99_9, Tally { requests: 1000, failures: 2 }).turns_in is none
}

test "a team that isn't frozen is told when its allowance will run out" {
  account = month_with([(700, 600)])
  expect at_rate(account, :t99_9, Tally { requests: 1000, failures: 40 }).turns_in == 4
  expect at_rate(account, :t99_9, Tally {}).turns_in is none
}

test "the coming hours repeat last week's traffic, and small rates aren't rounded away" {
  var account = Account()
  for hour in 0..200 { account.record(Tally { requests: hour }) }
  hours = expected_hours(account, steady(Tally { requests: 1000, failures: 1 }))
  expect [0, 1, 167, 168].map(ahead => hours[ahead].requests) == [32, 33, 199, 32]
  expect hours.sum(hour => hour.failures) == hours.sum(hour => hour.requests) / 1000
}

test "a service with no traffic has a forecast too" {
  var account = Account()
  for _ in 0..168 { account.record(Tally {}) }
  expect as_planned(account, :t99_99, Tally {}, Plans {}).turns_in is none
}

test "each known fault fails requests until its own fix, and the thaw is sought a month past the last" {
  faults: List<KnownFault> = [
    KnownFault { per_million: 400_000, fixed_in: 3 },
    KnownFault { per_million: 100_000, fixed_in: 1 },
  ]

  // The faults add 500, 400 and 400. Once the first two of those have aged out, it's within 720.
  forecast = as_planned(month_with([(600, 800)]), :t99_9, Tally {}, Plans { faults })
  expect forecast.months[..5].map(month => month.failures) == [800, 1300, 1700, 2100, 2100]
  expect forecast.turns_in == 722 and forecast.months.size == 724
}

test "a fault's fraction of a failure doesn't cost a team that just meets its target its date" {
  // Each day has 1,000 requests and 1 failure, but for one quiet day a week.
  var account = Account()
  for hour in 0..720 {
    requests: Size = if hour % 24 != 0 { 0 } else if hour % 168 == 72 { 500 } else { 1000 }
    account.record(Tally { requests, failures: min(requests, 1) })
  }

  usual = Tally { requests: 1000, failures: 1 }
  plans = Plans { faults: [KnownFault { per_million: 900_900, fixed_in: 1 }] }

  // The last month has to meet the target without the help of any hardening.
  hours = expected_hours(account, planned(usual, plans, 0))[1..]
  expect hours.sum(it => it.requests) == 27_500 and hours.sum(it => it.failures) == 27
}

test "hardening counts up to the thaw and no further, and not at all for a free team" {
  // It usually fails 500 of a million requests an hour, and has had one bad hour.
  var account = Account()
  for hour in 0..720 {
    account.record(Tally { requests: 1_000_000, failures: if hour == 144 { 900_000 } else { 500 } })
  }

  // Jobs go out in 1 hour and in 73. The next is due in 145, just as the team thaws.
  (usual, plans) = (Tally { requests: 1_000_000, failures: 500 }, Plans { hours_hardened: 71 })
  frozen = as_planned(account, :t99_9, usual, plans)
  expect frozen.turns_in == 145 and frozen.months[720].failures == 500 + 72 * 400 + 647 * 320
  expect as_planned(account, :t99_5, usual, plans).months[720].failures == 720 * 500

  // At 99.99% there's no thaw, so it hardens throughout.
  undated = as_planned(account, :t99_99, usual, plans)
  expect undated.turns_in is none and undated.months[720].failures < 720 * 200
}

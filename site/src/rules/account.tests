test "a quiet hour doesn't weigh as much as a busy one" {
  var account = Account()
  account.record(Tally { requests: 10, failures: 5 })
  account.record(Tally { requests: 9990, failures: 0 })

  // The two hours' rates average 25%, but only 5 requests in 10,000 failed.
  expect account.month() == Tally { requests: 10_000, failures: 5 }
  expect not account.month().is_over(:t99_9)
}

test "a failure counts for 720 hours, and then ages out" {
  var account = Account()
  account.record(Tally { requests: 50, failures: 7 })
  for _ in 0..719 { account.record(Tally { requests: 100 }) }
  expect account.month() == Tally { requests: 71_950, failures: 7 }

  account.record(Tally { requests: 100 })
  expect account.month() == Tally { requests: 72_000, failures: 0 }
  expect account.month_at(720).failures == 7
}

test "the latest hours are all that there are, in a young account" {
  var account = Account()
  expect account.latest(24) == Tally {} and account.month() == Tally {}

  account.record(Tally { requests: 8, failures: 1 })
  account.record(Tally { requests: 4, failures: 2 })
  expect account.latest(1) == Tally { requests: 4, failures: 2 }
  expect account.latest(24) == Tally { requests: 12, failures: 3 }
}

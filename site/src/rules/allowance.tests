test "the allowance is the target's share of the requests, rounded down" {
  expect Tally { requests: 2_000_000 }.allowance(:t99_9) == 2000
  expect Tally { requests: 1999 }.allowance(:t99_9) == 1
  expect Tally { requests: 999 }.allowance(:t99_9) == 0
}

test "a team is over its allowance only once it has more failures than that" {
  expect not Tally { requests: 10_000, failures: 10 }.is_over(:t99_9)
  expect Tally { requests: 10_000, failures: 11 }.is_over(:t99_9)
  expect not Tally {}.is_over(:t99_99)
}

test "each target allows what its label says" {
  for target in Target.all {
    percent = (target.label.strip_suffix("%") else "").to_float() else panic("not a percentage")
    expect F64(Tally { requests: 10_000 }.allowance(target)) == ((100.0 - percent) * 100.0).round()
  }
}

test "the burn rate compares the failed share with the allowed share" {
  expect Tally { requests: 4000, failures: 10 }.burn_rate(:t99_9) == 2.5
  expect Tally { requests: 4000, failures: 10 }.burn_rate(:t99_5) == 0.5
  expect Tally {}.burn_rate(:t99_5) == 0.0
}

test "one failure too many never shows as 100% spent" {
  spent = [0, 999, 1000, 1001, 2500].map(
    failures => Tally { requests: 1_000_000, failures }.percent_spent(:t99_9)
  )
  expect spent == [0, 99, 100, 101, 250]
  expect Tally { requests: 5, failures: 1 }.percent_spent(:t99_9) == 101
}

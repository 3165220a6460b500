import ./allowance { Tally }
import ./helpers { month_with }
import ./plans { Plans }

// The time frozen at 99.9%, for a service that fails only by these faults.
fn frozen_with(account: Account, faults: List<KnownFault>) -> Size {
  hours_frozen(Basis { account, target: :t99_9, usual: Tally {}, plans: Plans { faults } })
}

test "a fault's customers come from last week's requests in the hours before its fix" {
  var account = Account()
  for hour in 0..200 { account.record(Tally { requests: hour }) }

  // The next three hours bring 32, 33 and 34 requests, and the total is rounded down just once.
  expect [0, 1, 3].map(hours => disappointed(account, KnownFault {
    per_million: 20_000,
    fixed_in: Size(hours),
  })) == [0, 0, 1]

  expect disappointed(account, KnownFault { per_million: million, fixed_in: 3 }) == 99
}

test "time frozen counts the hour that's beginning, and every spell" {
  account = month_with([(1, 800), (100, 400)])
  expect frozen_with(account, []) == 2

  // The fault adds 100 an hour, so the team is over again from 4 hours ahead, and until 101.
  fault = KnownFault { per_million: 100_000, fixed_in: 5 }
  expect frozen_with(account, [fault]) == 2 + 97
}

test "time frozen stops at 720 hours, though the freeze may not" {
  fault = KnownFault { per_million: 900_000, fixed_in: 4 }
  expect frozen_with(month_with([(600, 800)]), [fault]) == 720
  expect frozen_with(month_with([]), [fault]) == 719
  expect frozen_with(month_with([]), []) == 0
}

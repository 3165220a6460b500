import ./account { Account }
import ./forecast { Basis }

// The failures per million in some of the coming hours, for a team that stays frozen.
fn per_million(usual: Size, plans: Plans, hours: [Int]) -> List<Int> {
  var account = Account()
  for _ in 0..720 {
    account.record(Tally { requests: million, failures: million })
  }

  rate = Tally { requests: million, failures: usual }
  future = Basis { account, target: :t99_9, usual: rate, plans }.expected_hours()
  hours.map(ahead => future[ahead].failures)
}

test "each job takes a fifth off, allowing for the work that's done" {
  expect per_million(500, Plans {}, [0, 71, 72, 143, 144]) == [500, 500, 400, 400, 320]
  expect per_million(500, Plans { hours_hardened: 70 }, [1, 2, 73, 74]) == [500, 400, 400, 320]
}

test "hardening waits for the last fix, and goes on in the hour of that fix" {
  faults: List<KnownFault> = [
    KnownFault { per_million: 10_000, fixed_in: 9 },
    KnownFault { per_million: 150_000, fixed_in: 3 },
  ]

  expect per_million(500, Plans { faults, hours_hardened: 70 }, [2, 3, 8, 9, 10])
    == [160_500, 10_500, 10_500, 500, 400]
}

test "hardening stops at 40 in a million, and never raises a rate that's lower" {
  expect per_million(55, Plans {}, [72, 144, 719]) == [44, 40, 40]
  expect per_million(30, Plans {}, [0, 72, 719]) == [30, 30, 30]
}

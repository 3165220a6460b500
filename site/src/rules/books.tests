import ./crossing { Health, cross }

test "an hour's journeys are charged to the teams, and add up to what the customers saw" {
  var books = Books(List.filled(6, Target.t99_9))
  var health = List.filled(6, Health {})
  health[Int(Service.identity)] = Health { failure_rate: 100_000 }
  health[Int(Service.fraud)] = Health { failure_rate: 500_000 }
  books.record(
    [cross(:sign_in, 1000, health), cross(:payment, 200, health), cross(:card_request, 60, health)],
    health.map(it => it.failure_rate > 0),
  )

  months = books.teams.map(team => team.account.month())
  expect months.map(month => month.requests) == [1260, 1200, 180, 60, 1140, 120]
  expect months.map(month => month.failures) == [0, 120, 0, 0, 570, 0]
  expect books.customers.month() == Tally { requests: 1260, failures: 690 }

  // The gateway passed all of those errors on, and is still free to release.
  expect books.release(:gateway, :feature, "Pots")
  expect not books.release(:fraud, :feature, "Pots")
}

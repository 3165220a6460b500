fn failing(rates: [(Service, PerMillion)]) -> List<Health> {
  var health = List.filled(Service.all.size, Health {})
  for (service, failure_rate) in rates { health[Int(service)] = Health { failure_rate } }
  health
}

test "a journey that two services would fail is charged to the first alone" {
  crossing = cross(:payment, 1000, failing([(:identity, million), (:ledger, million)]))
  expect crossing.stops.map(stop => stop.failures) == [0, 1000, 0, 0, 0, 0]
  expect crossing.at(:ledger) == Tally {}
  expect crossing.overall() == Tally { requests: 1000, failures: 1000 }
}

test "a later service sees only the journeys that got that far" {
  crossing = cross(:payment, 1000, failing([(:gateway, 100_000), (:ledger, 500_000)]))
  expect crossing.stops.map(stop => stop.requests) == [1000, 900, 900, 0, 900, 900]
  expect crossing.stops.map(stop => stop.failures) == [100, 0, 0, 0, 0, 450]
  expect crossing.completed == 450
}

test "a service off the route can't fail a journey" {
  crossing = cross(:sign_in, 1000, failing([(:cards, million), (:ledger, million)]))
  expect crossing.completed == 1000
}

test "luck decides whether part of a failure counts" {
  var health = failing([(:gateway, 2500)])
  expect cross(:sign_in, 1000, health).at(:gateway).failures == 2
  health[0].luck = 500_000
  expect cross(:sign_in, 1000, health).at(:gateway).failures == 3
}

test "each journey takes its own route" {
  routes = Journey.all.map(journey => {
    Service.all.filter(service => crosses(journey, service)).map(it => it.label).join(" ")
  })

  expect routes == [
    "Gateway Identity Fraud",
    "Gateway Identity Payments Fraud Ledger",
    "Gateway Cards Fraud Ledger",
  ]
}

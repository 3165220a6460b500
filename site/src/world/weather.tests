test "lunchtime is far busier than the small hours" (seed: u16) {
  (night, noon) = (Weather(seed, 3), Weather(seed, 12))
  expect Journey.all.all(journey => noon.arrivals_of(journey) > 30 * night.arrivals_of(journey))
}

test "a service can't fail more than all of its requests" (seed: u16) {
  expect Weather(seed, 0).health_of(:cards, 5 * million).failure_rate == million
}

import ../rules/crossing { Health, cross }

// Runs 6,000 journeys an hour of each kind for 100 seconds. Returns each dot as it was last seen.
fn dots_with(failure_rates: [Int]) -> List<Dot> {
  health = failure_rates.map(failure_rate => Health { failure_rate })
  crossings = Journey.all.map(journey => cross(journey, 6000, health))
  var flow = Flow {}, seen = Map<Int, Dot>()
  for _ in 0..400 {
    flow.advance(0.25, crossings)
    for dot in flow.dots { seen[dot.id] = dot }
  }

  expect flow.dots.size <= 180
  seen.values()
}

test "no dot fails while every service works" {
  dots = dots_with([0, 0, 0, 0, 0, 0])
  expect dots.size == 3000 and dots.all(dot => dot.failed_at is none)
}

test "dots fall at the failing service, twenty times as often as journeys fail there" {
  dots = dots_with([0, 0, 0, 10_000, 0, 0]).filter(dot => dot.along >= place_of(:cards))
  fallen = dots.filter(dot => dot.failed_at is not none)
  expect fallen.all(dot => dot.journey == :card_request and dot.failed_at == :cards)
  expect (fallen.size * 5 - dots.count(dot => dot.journey == :card_request)).abs() <= 5
}

test "a dot that has fallen doesn't fail again further on" {
  dots = dots_with([0, 500_000, 0, 0, 0, 500_000])
  expect dots.any(dot => dot.failed_at == :ledger)
  expect dots.all(dot => dot.failed_at != :ledger or dot.journey == :card_request)
}

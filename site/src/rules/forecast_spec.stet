// What the forecast's claims mean. None of this runs, and it's kept apart from the code that it
// checks, so that one slip can't change both.
part of forecast

// The hours that make up the rolling month, once `ahead` hours of the future have passed.
spec fn month_after(past: [Tally], future: [Tally], ahead: Int) -> [Tally] {
  (past + future)[max(0, past.size + ahead - 720)..past.size + ahead]
}

spec fn is_over(month: [Tally], target: Target) -> Bool {
  failures_in(month) * 10_000 > requests_in(month) * target.failures_per_10k
}

// Whether the forecast's months are the plain sums, its turn is a real one, and none comes sooner.
spec fn is_exact(forecast: Forecast, past: [Tally], target: Target, future: [Tally]) -> Bool {
  is_frozen = is_over(month_after(past, future, 0), target)
  forecast.months.size == future.size + 1
    and every ahead, month in forecast.months { is_sum(month, month_after(past, future, ahead)) }
    and if forecast.turns_in is some(turn) {
      0 < turn <= future.size and is_over(month_after(past, future, turn), target) != is_frozen
    }
    and every ahead in 0..(forecast.turns_in else future.size + 1) {
      is_over(month_after(past, future, ahead), target) == is_frozen
    }
}

// The requests of the same hour in the past's last week.
pub spec fn requests_at(past: [Tally], ahead: Int) -> Int {
  require past.size >= 168 and ahead >= 0

  past[past.size - 168 + ahead % 168].requests
}

// The hours of hardening that the crew has put in once these hours have passed. It puts in one as
// each hour ends, if the team is frozen then and its faults are fixed.
spec fn hours_worked(basis: Basis, hours: [Tally]) -> Int {
  claim result >= 0

  if hours.is_empty() { return 0 }
  hardens = is_over(month_after(basis.account.hours, hours, hours.size), basis.target)
    and hours.size >= basis.plans.last_fix()
  hours_worked(basis, hours[..hours.size - 1]) + if hardens { 1 } else { 0 }
}

// The parts of a failure that the requests of these hours come to, each at its own hour's rate,
// leaving out the hours before `from`.
spec fn parts_due(basis: Basis, hours: [Tally], from: Int) -> Int {
  if hours.size <= max(from, 0) { return 0 }

  ahead = hours.size - 1
  per_request =
    parts_due_per_request(basis.usual, basis.plans, hours_worked(basis, hours[..ahead]), ahead)
  parts_due(basis, hours[..ahead], from) + hours[ahead].requests * per_request
}

// Failures are counted in two stretches, before the last fix and after it. This is where the one
// begins that the last of this many hours is in.
spec fn stretch_start(plans: Plans, count: Int) -> Int {
  if count <= plans.last_fix() { 0 } else { plans.last_fix() }
}

// Whether the failures of the latest stretch are its requests' share, rounded down.
spec fn has_share(basis: Basis, hours: [Tally]) -> Bool {
  from = stretch_start(basis.plans, hours.size)
  failures_in(hours[from..]) == parts_due(basis, hours, from) / parts_per_failure(basis.usual)
}

// Whether `future` is the past's last week over and over, up to a month after the last fix, and has
// had its share of failures at every hour.
spec fn is_expected(basis: Basis, future: [Tally]) -> Bool {
  basis.account.hours.size >= 168
    and future.size == basis.plans.last_fix() + 720
    and every ahead, hour in future { hour.requests == requests_at(basis.account.hours, ahead) }
    and every to in 1..=future.size { has_share(basis, future[..to]) }
}

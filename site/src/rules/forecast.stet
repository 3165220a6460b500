// When a frozen team may release again, and when a burning one will be frozen.
import ./account { Account, failures_in, hours_in_month, is_sum, requests_in }
import ./allowance { Tally, Target }

pub const hours_in_week = 7 * 24

// `months[n]` is the rolling month n hours from now. `turns_in` is the number of hours until the
// team's freeze ends, or until one begins if it isn't frozen.
pub data Forecast { months: List<Tally>, turns_in: Size? }

// The hours that make up the rolling month, once `ahead` hours of the future have passed.
spec fn month_after(past: [Tally], future: [Tally], ahead: Int) -> [Tally] {
  (past + future)[max(0, past.size + ahead - 720)..past.size + ahead]
}

spec fn is_over(month: [Tally], target: Target) -> Bool {
  failures_in(month) * 10_000 > requests_in(month) * target.failures_per_10k
}

// What will happen to an account if its next hours are `future`.
pub fn look_ahead(account: Account, target: Target, future: [Tally]) -> Forecast {
  claim result.months.size == future.size + 1
  claim every ahead, month in result.months {
    is_sum(month, month_after(account.hours, future, ahead))
  }

  // The turn that's given is a real one, and none comes sooner.
  spec is_frozen = is_over(month_after(account.hours, future, 0), target)
  claim if result.turns_in is some(turn) {
    turn <= future.size and is_over(month_after(account.hours, future, turn), target) != is_frozen
  }

  claim every ahead in 0..(result.turns_in else future.size + 1) {
    is_over(month_after(account.hours, future, ahead), target) == is_frozen
  }

  var projected = copy account
  for done, hour in future {
    invariant projected.hours == account.hours + future[..done]

    projected.record(hour)
  }

  now = account.hours.size
  months = List.filled_by(future.size + 1, ahead => projected.month_at(now + ahead))
  is_frozen_now = months[0].is_over(target)
  Forecast { turns_in: months.find_where(month => month.is_over(target) != is_frozen_now), months }
}

// No freeze outlasts a month without failures.
pub proof fn a_clean_month_ends_a_freeze(account: Account, target: Target, future: [Tally]) {
  require future.size == 720 and every hour in future { hour.failures == 0 }
  claim if look_ahead(account, target, future) returns forecast {
    if account.month().is_over(target) { forecast.turns_in is not none }
  }

  prove month_after(account.hours, future, 0) == account.hours[max(0, account.hours.size - 720)..]
  prove month_after(account.hours, future, 720) == future
}

// The coming month, if each week brings the last one's traffic, and it fails as often as `rate`
// did.
pub fn expected_hours(account: Account, rate: Tally) -> List<Tally> {
  require account.hours.size >= hours_in_week

  last_week = account.hours[account.hours.size - hours_in_week..]
  sample_size = max(rate.requests, 1)

  // Fractions of a failure are carried over, or a low rate would round to none in every hour.
  var hours = List<Tally>(), carried = 0
  for ahead in 0..hours_in_month {
    requests = last_week[ahead % hours_in_week].requests
    due = requests * rate.failures + carried
    hours.push(Tally { requests, failures: due / sample_size })
    carried = due % sample_size
  }

  hours
}

// The middle one of the last seven days, by the share that failed. One bad day doesn't move it.
pub fn usual_day(account: Account) -> Tally {
  require account.hours.size >= hours_in_week

  now = account.hours.size
  days = List.filled_by(7, ago => account.between(now - (ago + 1) * 24, now - ago * 24))
  days.sorted_by(day => day.failures * 1_000_000_000 / max(day.requests, 1))[3]
}

// The coming month, if requests go on failing as often as they did in `rate`.
pub fn at_rate(account: Account, target: Target, rate: Tally) -> Forecast {
  look_ahead(account, target, expected_hours(account, rate))
}

// The coming month, if every day is like a usual one.
pub fn as_usual(account: Account, target: Target) -> Forecast {
  at_rate(account, target, usual_day(account))
}

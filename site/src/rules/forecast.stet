// When a frozen team may release again, and when a burning one will be frozen.
import ./account { Account, failures_in, hours_in_month, is_sum, requests_in }
import ./allowance { Tally, Target }
import ./rates { Plans, Rates, planned, steady }

pub const hours_in_week = 7 * 24

// `months[n]` is the rolling month n hours from now. `turns_in` is the number of hours until the
// team's freeze ends, or until one begins if it isn't frozen.
pub data Forecast { months: List<Tally>, turns_in: Size? }

// The hours that make up the rolling month, once `ahead` hours of the future have passed.
spec fn month_after(past: [Tally], future: [Tally], ahead: Int) -> [Tally] {
  (past + future)[max(0, past.size + ahead - 720)..past.size + ahead]
}

spec fn is_over(month: [Tally], target: Target) -> Bool {
  failures_in(month) * 10_000 > requests_in(month) * target.failures_per_10k
}

// Whether the forecast's months are the plain sums, its turn is a real one, and none comes sooner.
spec fn is_exact(forecast: Forecast, past: [Tally], target: Target, future: [Tally]) -> Bool {
  is_frozen = is_over(month_after(past, future, 0), target)
  forecast.months.size == future.size + 1
    and every ahead, month in forecast.months { is_sum(month, month_after(past, future, ahead)) }
    and if forecast.turns_in is some(turn) {
      0 < turn <= future.size and is_over(month_after(past, future, turn), target) != is_frozen
    }
    and every ahead in 0..(forecast.turns_in else future.size + 1) {
      is_over(month_after(past, future, ahead), target) == is_frozen
    }
}

// What will happen to an account if its next hours are `future`.
pub fn look_ahead(account: Account, target: Target, future: [Tally]) -> Forecast {
  claim is_exact(result, account.hours, target, future)

  var projected = copy account
  for done, hour in future {
    invariant projected.hours == account.hours + future[..done]

    projected.record(hour)
  }

  now = account.hours.size
  months = List.filled_by(future.size + 1, ahead => projected.month_at(now + ahead))
  is_frozen_now = months[0].is_over(target)
  Forecast { turns_in: months.find_where(month => month.is_over(target) != is_frozen_now), months }
}

// No freeze outlasts a month without failures.
pub proof fn a_clean_month_ends_a_freeze(account: Account, target: Target, future: [Tally]) {
  require future.size == 720 and every hour in future { hour.failures == 0 }
  claim if look_ahead(account, target, future) returns forecast {
    if account.month().is_over(target) { forecast.turns_in is not none }
  }

  prove month_after(account.hours, future, 720) == future
}

// Whether `future` is the past's last week over and over, failing at these rates. Its failures are
// counted in two stretches: its last 720 hours, and any before them. Up to any hour of a stretch,
// they're the rates' share of its requests so far, rounded down.
spec fn is_expected(future: [Tally], past: [Tally], rates: Rates) -> Bool {
  last_month = rates.parts.size - 720
  past.size >= 168
    and future.size == rates.parts.size
    and every ahead, hour in future {
      hour.requests == past[past.size - 168 + ahead % 168].requests
    }
    and every to in 0..=last_month { has_share(future, rates, 0, to) }
    and every to in last_month..=future.size { has_share(future, rates, last_month, to) }
}

spec fn has_share(hours: [Tally], rates: Rates, from: Int, to: Int) -> Bool {
  require 0 <= from <= to <= min(hours.size, rates.parts.size)

  failures_in(hours[from..to])
    == range_list(from, to).sum(ahead => hours[ahead].requests * rates.parts[ahead]) / rates.whole
}

// The coming hours, if each week brings the last one's traffic, and it fails at these rates.
pub fn expected_hours(account: Account, rates: Rates) -> List<Tally> {
  require account.hours.size >= hours_in_week
  claim is_expected(result, account.hours, rates)

  last_week = account.hours[account.hours.size - hours_in_week..]

  // Fractions of a failure are carried over, or a low rate would round to none in every hour.
  var hours = List<Tally>(), carried = 0
  for ahead, part in rates.parts {
    // None is carried into the last month, or it could tip over a team that just meets its target.
    if ahead == rates.parts.size - hours_in_month { carried = 0 }

    requests = last_week[ahead % hours_in_week].requests
    due = requests * part + carried
    hours.push(Tally { requests, failures: Size(due / rates.whole) })
    carried = due % rates.whole
  }

  hours
}

// The 24 hours that ended this many days ago.
spec fn day_at(past: [Tally], ago: Int) -> [Tally] {
  require 0 <= ago and (ago + 1) * 24 <= past.size

  past[past.size - (ago + 1) * 24..past.size - ago * 24]
}

// Whether `day` is one of the last seven days, with at most three that did better and three that
// did worse. A day with no requests counts as one with no failures.
spec fn is_middle_day(day: Tally, past: [Tally]) -> Bool {
  past.size >= 168
    and any ago in 0..7 { is_sum(day, day_at(past, ago)) }
    and range_list(0, 7).count(ago => excess(day_at(past, ago), day) < 0) <= 3
    and range_list(0, 7).count(ago => excess(day_at(past, ago), day) > 0) <= 3
}

// This is above 0 if these hours failed more often than `day`, and below it if they failed less.
spec fn excess(hours: [Tally], day: Tally) -> Int {
  failures_in(hours) * max(day.requests, 1) - day.failures * max(requests_in(hours), 1)
}

// The middle one of the last seven days, by the share that failed. One bad day doesn't move it.
pub fn usual_day(account: Account) -> Tally {
  require account.hours.size >= hours_in_week
  claim is_middle_day(result, account.hours)

  now = account.hours.size
  days = List.filled_by(7, ago => account.between(now - (ago + 1) * 24, now - ago * 24))
  middle = middle_of(days)

  // The running totals rank each day as the plain sums of its hours do.
  prove every ago in 0..7 {
    (excess(day_at(account.hours, ago), middle) < 0) == fails_less(days[ago], middle)
  }

  prove every ago in 0..7 {
    (excess(day_at(account.hours, ago), middle) > 0) == fails_less(middle, days[ago])
  }

  prove days == range_list(0, 7).map(ago => days[ago])
  middle
}

fn middle_of(days: [Tally]) -> Tally {
  require days.size == 7
  claim days.has(result)
  claim days.count(day => fails_less(day, result)) <= 3
  claim days.count(day => fails_less(result, day)) <= 3

  var sorted = days.list()
  sorted.sort_with((a, b) => fails_less(a, b))

  // Only the three before the middle can be better, and only the three after it worse.
  spec middle = sorted[3]
  prove sorted[3..].count(day => fails_less(day, middle)) == 0
  prove sorted[..4].count(day => fails_less(middle, day)) == 0
  prove sorted.count(day => fails_less(day, middle)) <= 3
  prove sorted.count(day => fails_less(middle, day)) <= 3
  sorted[3]
}

// The shares are compared exactly, since rounding could swap two days that are close.
fn fails_less(a: Tally, b: Tally) -> Bool {
  i128(a.failures) * max(b.requests, 1) < i128(b.failures) * max(a.requests, 1)
}

// The coming month, if requests go on failing as often as they did in `rate`.
pub fn at_rate(account: Account, target: Target, rate: Tally) -> Forecast {
  claim is_exact(result, account.hours, target, expected_hours(account, steady(rate)))

  look_ahead(account, target, expected_hours(account, steady(rate)))
}

// The time up to a month after the last fix, if every day is a usual one but for the crew's plans.
pub fn as_planned(account: Account, target: Target, plans: Plans) -> Forecast {
  // The hardening that's counted stops at the very thaw that's forecast.
  spec free_in = hours_frozen(result, account, target)
  claim is_exact(
    result,
    account.hours,
    target,
    expected_hours(account, planned(usual_day(account), plans, free_in)),
  )

  // A frozen team whose usual day meets its target always gets a date.
  claim if account.month().is_over(target) and not usual_day(account).is_over(target) {
    result.turns_in is not none
  }

  // A frozen crew is first supposed to harden throughout. That finds the true thaw, since no job
  // after it can change what comes before.
  usual = usual_day(account)
  is_frozen = account.month().is_over(target)
  longest = if is_frozen { plans.last_fix() + hours_in_month } else { 0 }
  forecast = look_ahead(account, target, expected_hours(account, planned(usual, plans, longest)))
  if is_frozen and forecast.turns_in is some(thaw) {
    return look_ahead(account, target, expected_hours(account, planned(usual, plans, thaw)))
  }

  forecast
}

// For how many of the forecast's hours the freeze that a team is in now goes on.
spec fn hours_frozen(forecast: Forecast, account: Account, target: Target) -> Int {
  if account.month().is_over(target) { forecast.turns_in else forecast.months.size - 1 } else { 0 }
}

// Failures never bring a thaw forward, so no date is earlier than that of a month without any.
pub proof fn failures_never_hasten_a_thaw(account: Account, target: Target, plans: Plans) {
  require account.hours.size >= hours_in_week and account.month().is_over(target)
  claim if as_planned(account, target, plans) returns failing
      and at_rate(account, target, Tally {}) returns clean {
    if failing.turns_in is some(turn) { clean.turns_in is some(soonest) and soonest <= turn }
  }

  if as_planned(account, target, plans) returns forecast
      and at_rate(account, target, Tally {}) returns _ {
    failing = expected_hours(
      account,
      planned(usual_day(account), plans, hours_frozen(forecast, account, target)),
    )
    clean = expected_hours(account, steady(Tally {}))
    if forecast.turns_in is some(turn) and turn <= 720 {
      clean_is_no_worse(account.hours, failing, clean, turn)
    }
  }
}

proof fn clean_is_no_worse(past: [Tally], failing: [Tally], clean: [Tally], ahead: Int) {
  require 0 <= ahead <= 720 and failing.size >= 720 and clean.size == 720
  require every i, hour in clean { hour.requests == failing[i].requests }
  require failures_in(clean[..ahead]) == 0
  claim requests_in(month_after(past, clean, ahead))
    == requests_in(month_after(past, failing, ahead))
  claim failures_in(month_after(past, clean, ahead))
    <= failures_in(month_after(past, failing, ahead))
}

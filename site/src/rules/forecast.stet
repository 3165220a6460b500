// When a frozen team may release again, and when a burning one will be frozen.
import ./account { Account, failures_in, hours_in_month, is_sum, requests_in }
import ./allowance { Tally, Target }
import ./rates { Plans, Rates, planned, steady }

pub const hours_in_week = 7 * 24

// `months[n]` is the rolling month n hours from now. `turns_in` is the number of hours until the
// team's freeze ends, or until one begins if it isn't frozen.
pub data Forecast { months: List<Tally>, turns_in: Size? }

// The hours that make up the rolling month, once `ahead` hours of the future have passed.
spec fn month_after(past: [Tally], future: [Tally], ahead: Int) -> [Tally] {
  (past + future)[max(0, past.size + ahead - 720)..past.size + ahead]
}

spec fn is_over(month: [Tally], target: Target) -> Bool {
  failures_in(month) * 10_000 > requests_in(month) * target.failures_per_10k
}

// Whether the forecast's months are the plain sums, its turn is a real one, and none comes sooner.
spec fn is_exact(forecast: Forecast, past: [Tally], target: Target, future: [Tally]) -> Bool {
  is_frozen = is_over(month_after(past, future, 0), target)
  forecast.months.size == future.size + 1
    and every ahead, month in forecast.months { is_sum(month, month_after(past, future, ahead)) }
    and if forecast.turns_in is some(turn) {
      0 < turn <= future.size and is_over(month_after(past, future, turn), target) != is_frozen
    }
    and every ahead in 0..(forecast.turns_in else future.size + 1) {
      is_over(month_after(past, future, ahead), target) == is_frozen
    }
}

// What will happen to an account if its next hours are `future`.
pub fn look_ahead(account: Account, target: Target, future: [Tally]) -> Forecast {
  claim is_exact(result, account.hours, target, future)

  var projected = copy account
  for done, hour in future {
    invariant projected.hours == account.hours + future[..done]

    projected.record(hour)
  }

  now = account.hours.size
  months = List.filled_by(future.size + 1, ahead => projected.month_at(now + ahead))
  is_frozen_now = months[0].is_over(target)
  Forecast { turns_in: months.find_where(month => month.is_over(target) != is_frozen_now), months }
}

// No freeze outlasts a month without failures.
pub proof fn a_clean_month_ends_a_freeze(account: Account, target: Target, future: [Tally]) {
  require future.size == 720 and every hour in future { hour.failures == 0 }
  claim if look_ahead(account, target, future) returns forecast {
    if account.month().is_over(target) { forecast.turns_in is not none }
  }

  prove month_after(account.hours, future, 720) == future
}

// Whether `future` is the past's last week over and over, failing at these rates. Its failures are
// counted in two stretches: its last 720 hours, and any before them. Up to any hour of a stretch,
// they're the rates' share of its requests so far, rounded down.
spec fn is_expected(future: [Tally], past: [Tally], rates: Rates) -> Bool {
  past.size >= 168
    and future.size == rates.parts.size
    and every ahead, hour in future { hour.requests == requests_at(past, ahead) }
    and every to in 1..=future.size { has_share(future, past, rates, to) }
}

pub spec fn requests_at(past: [Tally], ahead: Int) -> Int {
  require past.size >= 168 and ahead >= 0

  past[past.size - 168 + ahead % 168].requests
}

// Where the stretch begins that has the hour before `to`.
spec fn stretch_start(rates: Rates, to: Int) -> Int {
  if to <= rates.parts.size - 720 { 0 } else { rates.parts.size - 720 }
}

spec fn has_share(future: [Tally], past: [Tally], rates: Rates, to: Int) -> Bool {
  require past.size >= 168 and 0 <= to <= min(future.size, rates.parts.size)

  from = stretch_start(rates, to)
  failures_in(future[from..to]) == parts_due(past, rates, from, to) / rates.whole
}

// The parts of a failure that these hours' requests come to, each at its own hour's rate.
spec fn parts_due(past: [Tally], rates: Rates, from: Int, to: Int) -> Int {
  require past.size >= 168 and 0 <= from <= to <= rates.parts.size
  claim result >= 0

  if to == from { return 0 }
  parts_due(past, rates, from, to - 1) + requests_at(past, to - 1) * rates.parts[to - 1]
}

// The coming hours, if each week brings the last one's traffic, and it fails at these rates.
pub fn expected_hours(account: Account, rates: Rates) -> List<Tally> {
  require account.hours.size >= hours_in_week
  claim is_expected(result, account.hours, rates)

  last_week = account.hours[account.hours.size - hours_in_week..]

  // Fractions of a failure are carried over, or a low rate would round to none in every hour.
  var hours = List<Tally>(), carried = 0
  for ahead, part in rates.parts {
    spec from = stretch_start(rates, ahead)

    invariant 0 <= carried < rates.whole
    invariant failures_in(hours[from..]) * rates.whole + carried
      == parts_due(account.hours, rates, from, ahead)

    // Each hour so far has been given its share.
    invariant every to in 1..=ahead { has_share(hours, account.hours, rates, to) }

    // None is carried into the last month, or it could tip over a team that just meets its target.
    if ahead == rates.parts.size - hours_in_month { carried = 0 }

    requests = last_week[ahead % hours_in_week].requests
    due = requests * part + carried
    hours.push(Tally { requests, failures: Size(due / rates.whole) })
    carried = due % rates.whole

    spec start = stretch_start(rates, ahead + 1)
    prove failures_in(hours[start..]) * rates.whole + carried
      == parts_due(account.hours, rates, start, ahead + 1)
    prove has_share(hours, account.hours, rates, ahead + 1)
  }

  hours
}

// The coming month, if requests go on failing as often as they did in `rate`.
pub fn at_rate(account: Account, target: Target, rate: Tally) -> Forecast {
  claim is_exact(result, account.hours, target, expected_hours(account, steady(rate)))

  look_ahead(account, target, expected_hours(account, steady(rate)))
}

// The time up to a month after the last fix, if requests fail at the usual rate but for the
// crew's plans.
pub fn as_planned(account: Account, target: Target, usual: Tally, plans: Plans) -> Forecast {
  // The hardening that's counted stops at the very thaw that's forecast.
  spec free_in = hours_frozen(result, account, target)
  claim is_exact(
    result,
    account.hours,
    target,
    expected_hours(account, planned(usual, plans, free_in)),
  )

  // A frozen team whose usual rate meets its target always gets a date.
  claim if account.month().is_over(target) and not usual.is_over(target) {
    result.turns_in is not none
  }

  // A frozen crew is first supposed to harden throughout. That finds the true thaw, since no job
  // after it can change what comes before.
  is_frozen = account.month().is_over(target)
  first_rates = planned(usual, plans, if is_frozen { plans.last_fix() + hours_in_month } else { 0 })
  first_future = expected_hours(account, first_rates)
  first = look_ahead(account, target, first_future)
  if not is_frozen { return first }

  proof last_month_keeps_within(first_future, account.hours, first_rates, usual, target)
  thaw = first.turns_in else return first
  rates = planned(usual, plans, thaw)
  future = expected_hours(account, rates)
  forecast = look_ahead(account, target, future)

  // The jobs that were dropped all came after the thaw, so it hasn't moved.
  prove every ahead in 0..thaw { rates.parts[ahead] == first_rates.parts[ahead] }
  proof same_start(account.hours, first_future, first_rates, future, rates, thaw)
  proof same_turn(account.hours, target, first_future, first, future, forecast, thaw)
  forecast
}

// For how many of the forecast's hours the freeze that a team is in now goes on.
spec fn hours_frozen(forecast: Forecast, account: Account, target: Target) -> Int {
  if account.month().is_over(target) { forecast.turns_in else forecast.months.size - 1 } else { 0 }
}

// If no hour of the last month is worse than a usual rate that meets the target, that month does
// too.
proof fn last_month_keeps_within(
  future: [Tally],
  past: [Tally],
  rates: Rates,
  usual: Tally,
  target: Target,
) {
  require is_expected(future, past, rates) and rates.whole == max(usual.requests, 1) * 1_000_000
  require every part in rates.parts[rates.parts.size - 720..] { part <= usual.failures * 1_000_000 }
  claim if not usual.is_over(target) { not is_over(month_after(past, future, future.size), target) }

  from = future.size - 720
  due_at_most(future, past, rates, usual.failures * 1_000_000, from, future.size)
  month = future[from..future.size]
  share_keeps_within(
    failures_in(month),
    requests_in(month),
    parts_due(past, rates, from, future.size),
    rates.whole,
    usual.failures * 1_000_000,
    target.failures_per_10k,
  )
}

proof fn due_at_most(future: [Tally], past: [Tally], rates: Rates, most: Int, from: Int, to: Int) {
  require past.size >= 168 and 0 <= from <= to <= min(future.size, rates.parts.size)
  require every ahead in from..to {
    future[ahead].requests == requests_at(past, ahead) and rates.parts[ahead] <= most
  }

  decreases to
  claim parts_due(past, rates, from, to) <= requests_in(future[from..to]) * most

  if to > from { due_at_most(future, past, rates, most, from, to - 1) }
}

proof fn share_keeps_within(
  failures: Int,
  requests: Int,
  due: Int,
  whole: Int,
  most: Int,
  per_10k: Int,
) {
  require whole > 0 and requests >= 0 and 0 <= due <= requests * most and failures == due / whole
  claim if most * 10_000 <= whole * per_10k { failures * 10_000 <= requests * per_10k }
}

// Futures whose rates begin alike begin with the same hours.
proof fn same_start(
  past: [Tally],
  one: [Tally],
  rates: Rates,
  other: [Tally],
  other_rates: Rates,
  count: Int,
) {
  require is_expected(one, past, rates) and is_expected(other, past, other_rates)
  require rates.whole == other_rates.whole and 0 <= count <= one.size and one.size == other.size
  require every ahead in 0..count { rates.parts[ahead] == other_rates.parts[ahead] }
  decreases count
  claim one[..count] == other[..count]

  if count > 0 {
    from = stretch_start(rates, count)
    same_start(past, one, rates, other, other_rates, count - 1)
    same_due(past, rates, other_rates, from, count)
  }
}

proof fn same_due(past: [Tally], one: Rates, other: Rates, from: Int, to: Int) {
  require past.size >= 168 and 0 <= from <= to <= min(one.parts.size, other.parts.size)
  require every ahead in from..to { one.parts[ahead] == other.parts[ahead] }
  decreases to
  claim parts_due(past, one, from, to) == parts_due(past, other, from, to)

  if to > from { same_due(past, one, other, from, to - 1) }
}

// Nothing that comes after a turn can move it.
proof fn same_turn(
  past: [Tally],
  target: Target,
  one: [Tally],
  first: Forecast,
  other: [Tally],
  second: Forecast,
  turn: Int,
) {
  require is_exact(first, past, target, one) and is_exact(second, past, target, other)
  require first.turns_in is some(found) and found == turn
  require one.size == other.size and one[..turn] == other[..turn]
  claim second.turns_in == first.turns_in

  prove every ahead in 0..=turn {
    month_after(past, one, ahead) == month_after(past, other, ahead)
  }
}

// Failures never bring a thaw forward. Whatever rates a forecast supposes, its date is no earlier
// than that of a month without any.
pub proof fn failures_never_hasten_a_thaw(
  account: Account,
  target: Target,
  rates: Rates,
  forecast: Forecast,
) {
  require account.hours.size >= hours_in_week and account.month().is_over(target)
  claim if expected_hours(account, rates) returns failing
      and at_rate(account, target, Tally {}) returns clean {
    if is_exact(forecast, account.hours, target, failing) and forecast.turns_in is some(turn) {
      clean.turns_in is some(soonest) and soonest <= turn
    }
  }

  if expected_hours(account, rates) returns failing
      and at_rate(account, target, Tally {}) returns _ {
    clean = expected_hours(account, steady(Tally {}))
    if forecast.turns_in is some(turn) and turn > 0 {
      due_at_most(clean, account.hours, steady(Tally {}), 0, 0, min(turn, 720))
      clean_is_no_worse(account.hours, failing, clean, min(turn, 720))
    }
  }
}

proof fn clean_is_no_worse(past: [Tally], failing: [Tally], clean: [Tally], ahead: Int) {
  require 0 <= ahead <= 720 and failing.size >= 720 and clean.size == 720
  require every i, hour in clean { hour.requests == failing[i].requests }
  require failures_in(clean[..ahead]) == 0
  claim requests_in(month_after(past, clean, ahead))
    == requests_in(month_after(past, failing, ahead))
  claim failures_in(month_after(past, clean, ahead))
    <= failures_in(month_after(past, failing, ahead))
}

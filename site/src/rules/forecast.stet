// When a frozen team may release again, and when a burning one will be frozen.
import ./account { Account, failures_in, hours_in_month, is_sum, requests_in }
import ./allowance { Tally, Target }
import ./plans { Plans, parts_due_per_request, parts_per_failure, parts_per_request }
import ./team { Team }

pub const hours_in_week = 7 * 24

// All that a forecast is made from. Requests fail at the rate of `usual`, but for the crew's plans.
pub data Basis { account: read Account, target: Target, usual: Tally, plans: Plans }

pub fn Basis.new(team: Team, take plans: Plans) -> Basis {
  Basis { account: team.account, target: team.target, usual: team.usual_rate(), plans }
}

// `months[n]` is the rolling month n hours from now. `turns_in` is the number of hours until the
// team's freeze ends, or until one begins if it isn't frozen.
pub data Forecast { months: List<Tally>, turns_in: Size? }

// The hours that make up the rolling month, once `ahead` hours of the future have passed.
spec fn month_after(past: [Tally], future: [Tally], ahead: Int) -> [Tally] {
  (past + future)[max(0, past.size + ahead - 720)..past.size + ahead]
}

spec fn is_over(month: [Tally], target: Target) -> Bool {
  failures_in(month) * 10_000 > requests_in(month) * target.failures_per_10k
}

// Whether the forecast's months are the plain sums, its turn is a real one, and none comes sooner.
spec fn is_exact(forecast: Forecast, past: [Tally], target: Target, future: [Tally]) -> Bool {
  is_frozen = is_over(month_after(past, future, 0), target)
  forecast.months.size == future.size + 1
    and every ahead, month in forecast.months { is_sum(month, month_after(past, future, ahead)) }
    and if forecast.turns_in is some(turn) {
      0 < turn <= future.size and is_over(month_after(past, future, turn), target) != is_frozen
    }
    and every ahead in 0..(forecast.turns_in else future.size + 1) {
      is_over(month_after(past, future, ahead), target) == is_frozen
    }
}

// What will happen to an account if its next hours are `future`.
pub fn look_ahead(account: Account, target: Target, future: [Tally]) -> Forecast {
  claim is_exact(result, account.hours, target, future)

  var passed = Account(), months: List<Tally> = [account.month()]
  for done, hour in future {
    invariant passed.hours == future[..done] and months.size == done + 1
    invariant every ahead, month in months {
      is_sum(month, month_after(account.hours, future, ahead))
    }

    passed.record(hour)
    months.push(month_ahead(account, passed))
  }

  is_frozen_now = months[0].is_over(target)
  Forecast { turns_in: months.find_where(month => month.is_over(target) != is_frozen_now), months }
}

// No freeze outlasts a month without failures.
pub proof fn a_clean_month_ends_a_freeze(account: Account, target: Target, future: [Tally]) {
  require future.size == 720 and every hour in future { hour.failures == 0 }
  claim if look_ahead(account, target, future) returns forecast {
    if account.month().is_over(target) { forecast.turns_in is not none }
  }

  prove month_after(account.hours, future, 720) == future
}

pub spec fn requests_at(past: [Tally], ahead: Int) -> Int {
  require past.size >= 168 and ahead >= 0

  past[past.size - 168 + ahead % 168].requests
}

// Each week is supposed to bring the last one's traffic.
pub fn expected_requests(account: Account, ahead: Size) -> Size {
  require account.hours.size >= hours_in_week
  claim result == requests_at(account.hours, ahead)

  account.hours[account.hours.size - hours_in_week + ahead % hours_in_week].requests
}

// The hours of hardening that the crew has put in once these hours have passed. It puts in one as
// each hour ends, if the team is frozen then and its faults are fixed.
spec fn hours_worked(basis: Basis, hours: [Tally]) -> Int {
  claim result >= 0

  if hours.is_empty() { return 0 }
  hardens = is_over(month_after(basis.account.hours, hours, hours.size), basis.target)
    and hours.size >= basis.plans.last_fix()
  hours_worked(basis, hours[..hours.size - 1]) + if hardens { 1 } else { 0 }
}

// The parts of a failure that the requests of these hours come to, each at its own hour's rate,
// leaving out the hours before `from`.
spec fn parts_due(basis: Basis, hours: [Tally], from: Int) -> Int {
  if hours.size <= max(from, 0) { return 0 }

  ahead = hours.size - 1
  per_request =
    parts_due_per_request(basis.usual, basis.plans, hours_worked(basis, hours[..ahead]), ahead)
  parts_due(basis, hours[..ahead], from) + hours[ahead].requests * per_request
}

// Failures are counted in two stretches, before the last fix and after it. This is where the one
// begins that the last of this many hours is in.
spec fn stretch_start(plans: Plans, count: Int) -> Int {
  if count <= plans.last_fix() { 0 } else { plans.last_fix() }
}

// Whether the failures of the latest stretch are its requests' share, rounded down.
spec fn has_share(basis: Basis, hours: [Tally]) -> Bool {
  from = stretch_start(basis.plans, hours.size)
  failures_in(hours[from..]) == parts_due(basis, hours, from) / parts_per_failure(basis.usual)
}

// Whether `future` is the past's last week over and over, up to a month after the last fix, and has
// had its share of failures at every hour.
spec fn is_expected(basis: Basis, future: [Tally]) -> Bool {
  basis.account.hours.size >= 168
    and future.size == basis.plans.last_fix() + 720
    and every ahead, hour in future { hour.requests == requests_at(basis.account.hours, ahead) }
    and every to in 1..=future.size { has_share(basis, future[..to]) }
}

// The coming hours. They're worked out in turn, since failures decide the freezes, and hardening in
// a freeze lowers the failures.
pub fn Basis.expected_hours(self) -> List<Tally> {
  require @account.hours.size >= hours_in_week
  claim is_expected(self, result)

  // Fractions of a failure are carried over, or a low rate would round to none in every hour.
  (last_fix, parts) = (@plans.last_fix(), parts_per_failure(@usual))
  var future = Account(), carried = 0, worked: Size = 0
  for ahead in 0..last_fix + hours_in_month {
    spec from = stretch_start(@plans, ahead)

    invariant future.hours.size == ahead and worked == hours_worked(self, future.hours)
    invariant 0 <= carried < parts
    invariant failures_in(future.hours[from..]) * parts + carried
      == parts_due(self, future.hours, from)

    // Each hour so far has been given its share.
    invariant every to in 1..=ahead { has_share(self, future.hours[..to]) }

    // None is carried into the last month, or it could tip over a team that just meets its target.
    if ahead == last_fix { carried = 0 }

    spec before = future.hours
    requests = expected_requests(@account, Size(ahead))
    due = requests * parts_per_request(@usual, @plans, worked, ahead) + carried
    future.record(Tally { requests, failures: Size(due / parts) })
    carried = due % parts
    if ahead + 1 >= last_fix and month_ahead(@account, future).is_over(@target) { worked += 1 }

    spec start = stretch_start(@plans, ahead + 1)
    prove future.hours[..ahead] == before
    prove failures_in(future.hours[start..]) * parts + carried
      == parts_due(self, future.hours, start)
    prove has_share(self, future.hours)
  }

  future.hours
}

// The rolling month once the hours of `future` have passed too.
fn month_ahead(account: Account, future: Account) -> Tally {
  claim is_sum(result, month_after(account.hours, future.hours, future.hours.size))

  account.latest(Size(max(hours_in_month - future.hours.size, 0))).plus(future.month())
}

// The time up to a month after the last fix.
pub fn Basis.forecast(self) -> Forecast {
  claim is_exact(result, @account.hours, @target, @expected_hours())

  // A frozen team whose usual rate meets its target always gets a date.
  claim if @account.month().is_over(@target) and not @usual.is_over(@target) {
    result.turns_in is not none
  }

  future = @expected_hours()
  proof last_month_keeps_within(self, future)
  look_ahead(@account, @target, future)
}

// The coming month, if nothing fails in it.
pub fn without_failures(account: Account, target: Target) -> Forecast {
  claim is_exact(
    result,
    account.hours,
    target,
    Basis { account, target, usual: Tally {}, plans: Plans {} }.expected_hours(),
  )

  Basis { account, target, usual: Tally {}, plans: Plans {} }.forecast()
}

// No hour after the last fix is worse than a usual one. So if that meets the target, the last month
// does too.
proof fn last_month_keeps_within(basis: Basis, future: [Tally]) {
  require is_expected(basis, future)
  claim if not basis.usual.is_over(basis.target) {
    not is_over(month_after(basis.account.hours, future, future.size), basis.target)
  }

  from = basis.plans.last_fix()
  prove future[..future.size] == future and has_share(basis, future)
  due_at_most(basis, future)
  share_keeps_within(
    failures_in(future[from..]),
    requests_in(future[from..]),
    parts_due(basis, future, from),
    parts_per_failure(basis.usual),
    basis.usual.failures * 1_000_000,
    basis.target.failures_per_10k,
  )
}

proof fn due_at_most(basis: Basis, hours: [Tally]) {
  spec from = basis.plans.last_fix()

  require hours.size >= from
  decreases hours.size

  claim 0
    <= parts_due(basis, hours, from)
    <= requests_in(hours[from..]) * (basis.usual.failures * 1_000_000)

  if hours.size > from { due_at_most(basis, hours[..hours.size - 1]) }
}

proof fn share_keeps_within(
  failures: Int,
  requests: Int,
  due: Int,
  parts: Int,
  most: Int,
  per_10k: Int,
) {
  require parts > 0 and requests >= 0 and 0 <= due <= requests * most and failures == due / parts
  claim if most * 10_000 <= parts * per_10k { failures * 10_000 <= requests * per_10k }
}

// Failures never bring a thaw forward. Whatever failures a forecast supposes of the expected
// traffic, its date is no earlier than that of a month without any.
pub proof fn failures_never_hasten_a_thaw(
  account: Account,
  target: Target,
  failing: [Tally],
  forecast: Forecast,
) {
  require account.hours.size >= hours_in_week and account.month().is_over(target)
  require failing.size >= 720
  require every ahead, hour in failing { hour.requests == requests_at(account.hours, ahead) }
  claim if without_failures(account, target) returns clean {
    if is_exact(forecast, account.hours, target, failing) and forecast.turns_in is some(turn) {
      clean.turns_in is some(soonest) and soonest <= turn
    }
  }

  if without_failures(account, target) returns _ {
    basis = Basis { account, target, usual: Tally {}, plans: Plans {} }
    clean = basis.expected_hours()
    if forecast.turns_in is some(turn) and turn > 0 {
      due_at_most(basis, clean[..min(turn, 720)])
      clean_is_no_worse(account.hours, failing, clean, min(turn, 720))
    }
  }
}

proof fn clean_is_no_worse(past: [Tally], failing: [Tally], clean: [Tally], ahead: Int) {
  require 0 <= ahead <= 720 and failing.size >= 720 and clean.size == 720
  require every i, hour in clean { hour.requests == failing[i].requests }
  require failures_in(clean[..ahead]) == 0
  claim requests_in(month_after(past, clean, ahead))
    == requests_in(month_after(past, failing, ahead))
  claim failures_in(month_after(past, clean, ahead))
    <= failures_in(month_after(past, failing, ahead))
}

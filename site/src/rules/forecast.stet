// When a frozen team may release again, and when a burning one will be frozen.
//
// A forecast first works out each of the coming hours from its basis, and then rolls the month over
// them. This file has all the code that runs.
import ./account { Account, failures_in, hours_in_month, is_sum, requests_in }
import ./allowance { Tally, Target }
import ./plans { Plans, parts_due_per_request, parts_per_failure, parts_per_request }
import ./team { Team }

part forecast_spec, forecast_lemmas

pub const hours_in_week = 7 * 24

// All that a forecast is made from. Requests fail at the rate of `usual`, but for the crew's plans.
pub data Basis { account: read Account, target: Target, usual: Tally, plans: Plans }

pub fn Basis.new(team: Team, take plans: Plans) -> Basis {
  Basis { account: team.account, target: team.target, usual: team.usual_rate(), plans }
}

// `months[n]` is the rolling month n hours from now. `turns_in` is the number of hours until the
// team's freeze ends, or until one begins if it isn't frozen.
pub data Forecast { months: List<Tally>, turns_in: Size? }

// The time up to a month after the last fix.
pub fn Basis.forecast(self) -> Forecast {
  claim is_exact(result, @account.hours, @target, @expected_hours())

  // A frozen team whose usual rate meets its target always gets a date.
  claim if @account.month().is_over(@target) and not @usual.is_over(@target) {
    result.turns_in is not none
  }

  future = @expected_hours()
  proof last_month_keeps_within(self, future)
  look_ahead(@account, @target, future)
}

// The coming month, if nothing fails in it.
pub fn without_failures(account: Account, target: Target) -> Forecast {
  claim is_exact(
    result,
    account.hours,
    target,
    Basis { account, target, usual: Tally {}, plans: Plans {} }.expected_hours(),
  )

  Basis { account, target, usual: Tally {}, plans: Plans {} }.forecast()
}

// The coming hours. They're worked out in turn, since failures decide the freezes, and hardening in
// a freeze lowers the failures.
pub fn Basis.expected_hours(self) -> List<Tally> {
  require @account.hours.size >= hours_in_week
  claim is_expected(self, result)

  // Fractions of a failure are carried over, or a low rate would round to none in every hour.
  (last_fix, parts) = (@plans.last_fix(), parts_per_failure(@usual))
  var future = Account(), carried = 0, worked: Size = 0
  for ahead in 0..last_fix + hours_in_month {
    spec from = stretch_start(@plans, ahead)

    invariant future.hours.size == ahead and worked == hours_worked(self, future.hours)
    invariant 0 <= carried < parts
    invariant failures_in(future.hours[from..]) * parts + carried
      == parts_due(self, future.hours, from)

    // Each hour so far has been given its share.
    invariant every to in 1..=ahead { has_share(self, future.hours[..to]) }

    // None is carried into the last month, or it could tip over a team that just meets its target.
    if ahead == last_fix { carried = 0 }

    spec before = future.hours
    requests = expected_requests(@account, Size(ahead))
    due = requests * parts_per_request(@usual, @plans, worked, ahead) + carried
    future.record(Tally { requests, failures: Size(due / parts) })
    carried = due % parts
    if ahead + 1 >= last_fix and month_ahead(@account, future).is_over(@target) { worked += 1 }

    spec start = stretch_start(@plans, ahead + 1)
    prove future.hours[..ahead] == before
    prove failures_in(future.hours[start..]) * parts + carried
      == parts_due(self, future.hours, start)
    prove has_share(self, future.hours)
  }

  future.hours
}

// Each week is supposed to bring the last one's traffic.
pub fn expected_requests(account: Account, ahead: Size) -> Size {
  require account.hours.size >= hours_in_week
  claim result == requests_at(account.hours, ahead)

  account.hours[account.hours.size - hours_in_week + ahead % hours_in_week].requests
}

// What will happen to an account if its next hours are `future`.
pub fn look_ahead(account: Account, target: Target, future: [Tally]) -> Forecast {
  claim is_exact(result, account.hours, target, future)

  var passed = Account(), months: List<Tally> = [account.month()]
  for done, hour in future {
    invariant passed.hours == future[..done] and months.size == done + 1
    invariant every ahead, month in months {
      is_sum(month, month_after(account.hours, future, ahead))
    }

    passed.record(hour)
    months.push(month_ahead(account, passed))
  }

  is_frozen_now = months[0].is_over(target)
  Forecast { turns_in: months.find_where(month => month.is_over(target) != is_frozen_now), months }
}

// The rolling month once the hours of `future` have passed too.
fn month_ahead(account: Account, future: Account) -> Tally {
  claim is_sum(result, month_after(account.hours, future.hours, future.hours.size))

  account.latest(Size(max(hours_in_month - future.hours.size, 0))).plus(future.month())
}

// Rules that hold of every forecast, and the lemmas that the forecast's proofs use.
part of forecast

// No freeze outlasts a month without failures.
pub proof fn a_clean_month_ends_a_freeze(account: Account, target: Target, future: [Tally]) {
  require future.size == 720 and every hour in future { hour.failures == 0 }
  claim if look_ahead(account, target, future) returns forecast {
    if account.month().is_over(target) { forecast.turns_in is not none }
  }

  prove month_after(account.hours, future, 720) == future
}

// Failures never bring a thaw forward. Whatever failures a forecast supposes of the expected
// traffic, its date is no earlier than that of a month without any.
pub proof fn failures_never_hasten_a_thaw(
  account: Account,
  target: Target,
  failing: [Tally],
  forecast: Forecast,
) {
  require account.hours.size >= hours_in_week and account.month().is_over(target)
  require failing.size >= 720
  require every ahead, hour in failing { hour.requests == requests_at(account.hours, ahead) }
  claim if without_failures(account, target) returns clean {
    if is_exact(forecast, account.hours, target, failing) and forecast.turns_in is some(turn) {
      clean.turns_in is some(soonest) and soonest <= turn
    }
  }

  if without_failures(account, target) returns _ {
    basis = Basis { account, target, usual: Tally {}, plans: Plans {} }
    clean = basis.expected_hours()
    if forecast.turns_in is some(turn) and turn > 0 {
      due_at_most(basis, clean[..min(turn, 720)])
      clean_is_no_worse(account.hours, failing, clean, min(turn, 720))
    }
  }
}

proof fn clean_is_no_worse(past: [Tally], failing: [Tally], clean: [Tally], ahead: Int) {
  require 0 <= ahead <= 720 and failing.size >= 720 and clean.size == 720
  require every i, hour in clean { hour.requests == failing[i].requests }
  require failures_in(clean[..ahead]) == 0
  claim requests_in(month_after(past, clean, ahead))
    == requests_in(month_after(past, failing, ahead))
  claim failures_in(month_after(past, clean, ahead))
    <= failures_in(month_after(past, failing, ahead))
}

// No hour after the last fix is worse than a usual one. So if that meets the target, the last month
// does too.
proof fn last_month_keeps_within(basis: Basis, future: [Tally]) {
  require is_expected(basis, future)
  claim if not basis.usual.is_over(basis.target) {
    not is_over(month_after(basis.account.hours, future, future.size), basis.target)
  }

  from = basis.plans.last_fix()
  prove future[..future.size] == future and has_share(basis, future)
  due_at_most(basis, future)
  share_keeps_within(
    failures_in(future[from..]),
    requests_in(future[from..]),
    parts_due(basis, future, from),
    parts_per_failure(basis.usual),
    basis.usual.failures * 1_000_000,
    basis.target.failures_per_10k,
  )
}

proof fn due_at_most(basis: Basis, hours: [Tally]) {
  spec from = basis.plans.last_fix()

  require hours.size >= from
  decreases hours.size

  claim 0
    <= parts_due(basis, hours, from)
    <= requests_in(hours[from..]) * (basis.usual.failures * 1_000_000)

  if hours.size > from { due_at_most(basis, hours[..hours.size - 1]) }
}

proof fn share_keeps_within(
  failures: Int,
  requests: Int,
  due: Int,
  parts: Int,
  most: Int,
  per_10k: Int,
) {
  require parts > 0 and requests >= 0 and 0 <= due <= requests * most and failures == due / parts
  claim if most * 10_000 <= parts * per_10k { failures * 10_000 <= requests * per_10k }
}

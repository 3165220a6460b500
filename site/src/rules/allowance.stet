// What a target allows, and when a team is over it. Everything here is worked out from whole
// counts, so no rounding of a percentage can decide a freeze.

// The requests that a service was asked for in some stretch of time, and how many of them failed.
pub data Tally { requests: Size = 0, failures: Size = 0 } where failures <= requests

// The share of requests that has to succeed. They're listed from the loosest to the strictest.
pub table Target | label: Str | failures_per_10k: Int {
  t99_5          | "99.5%"    | 50
  t99_7          | "99.7%"    | 30
  t99_8          | "99.8%"    | 20
  t99_85         | "99.85%"   | 15
  t99_9          | "99.9%"    | 10
  t99_95         | "99.95%"   | 5
  t99_99         | "99.99%"   | 1
}

pub fn Target.is_stricter_than(self, other: Target) -> Bool {
  claim result == (Int(self) > Int(other))

  @failures_per_10k < other.failures_per_10k
}

pub fn Tally.plus(self, other: Tally) -> Tally {
  Tally { requests: @requests + other.requests, failures: @failures + other.failures }
}

// The most failures that these requests may include and still meet the target.
pub fn Tally.allowance(self, target: Target) -> Size {
  claim result * 10_000 <= @requests * target.failures_per_10k
  claim (result + 1) * 10_000 > @requests * target.failures_per_10k

  @requests * target.failures_per_10k / 10_000
}

// A team that has spent its allowance exactly isn't over it.
pub fn Tally.is_over(self, target: Target) -> Bool {
  claim result == (@failures * 10_000 > @requests * target.failures_per_10k)
  claim if @failures == 0 { not result }

  @failures > @allowance(target)
}

// The part of the allowance that's spent, rounded so that it's above 100 just when it's overspent.
pub fn Tally.percent_spent(self, target: Target) -> Int {
  claim (result > 100) == @is_over(target)

  allowed = @allowance(target)
  percent = @failures * 100 / max(allowed, 1)
  if @failures > allowed { max(percent, 101) } else { percent }
}

// How many times faster than the target allows these requests failed. At 1, a month's allowance
// lasts just the month. With no requests, nothing burns.
pub fn Tally.burn_rate(self, target: Target) -> F64 {
  if @requests == 0 { return 0.0 }
  F64(@failures * 10_000) / F64(@requests * target.failures_per_10k)
}

// Loosening a target never puts a team over its allowance.
pub proof fn looser_never_freezes(tally: Tally, looser: Target, stricter: Target) {
  claim if Int(looser) <= Int(stricter) and tally.is_over(looser) { tally.is_over(stricter) }
}

// With the same failures, more requests never put a team over its allowance.
pub proof fn successes_never_freeze(quiet: Tally, busy: Tally, target: Target) {
  spec is_busier = quiet.failures == busy.failures and quiet.requests <= busy.requests
  claim if is_busier and busy.is_over(target) { quiet.is_over(target) }
}

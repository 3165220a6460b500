// The hour-by-hour record of a service's requests and failures, and the rolling month over it.
import ./allowance { Tally }

pub const hours_in_month = 30 * 24

pub spec fn requests_in(hours: [Tally]) -> Int { hours.sum(hour => hour.requests) }
pub spec fn failures_in(hours: [Tally]) -> Int { hours.sum(hour => hour.failures) }

// Whether `total` is the plain sum of these hours, in which every request counts the same.
pub spec fn is_sum(total: Tally, hours: [Tally]) -> Bool {
  total.requests == requests_in(hours) and total.failures == failures_in(hours)
}

// `running[n]` is the sum of the first n hours, so any stretch is added up by one subtraction.
pub type Account { pub readonly hours: List<Tally> = [], running: List<Tally> = [Tally {}] }
  claim @running.size == @hours.size + 1
  claim every n in 0..=@hours.size { is_sum(@running[n], @hours[..n]) }

pub fn Account.new() -> Account {
  claim result.hours.is_empty()

  Account {}
}

pub fn Account.record(edit self, hour: Tally) {
  claim @hours == old @hours + [hour]

  @running.push(@running[@hours.size].plus(hour))
  @hours.push(hour)
}

// The sum of the hours from `from`, up to but not including `to`.
pub fn Account.between(self, from: Int, to: Int) -> Tally {
  require 0 <= from <= to <= @hours.size
  claim is_sum(result, @hours[from..to])

  (before, after) = (@running[from], @running[to])
  Tally { requests: after.requests - before.requests, failures: after.failures - before.failures }
}

// The sum of the latest hours, or of all of them if there are fewer.
pub fn Account.latest(self, count: Size) -> Tally {
  claim is_sum(result, @hours[max(0, @hours.size - count)..])

  @between(max(0, @hours.size - count), @hours.size)
}

// The rolling month as it stood when `end` hours had been recorded.
pub fn Account.month_at(self, end: Int) -> Tally {
  require 0 <= end <= @hours.size
  claim is_sum(result, @hours[max(0, end - 720)..end])

  @between(max(0, end - hours_in_month), end)
}

pub fn Account.month(self) -> Tally {
  claim is_sum(result, @hours[max(0, @hours.size - 720)..])

  @month_at(@hours.size)
}

// A slow, plain model of the forecast. It's worked out from README.md, and shares none of the
// forecast's code, so that one slip can't change both.
import ./rules/allowance { Tally, Target }
import ./rules/services { Service }
import ./world/bank { Bank }

// The sum of a team's last 168 hours without a fault or outage. It finds them from the history.
fn plain_usual(bank: Bank, service: Service) -> Tally {
  past = bank.books.team(service).account.hours
  var faults_begun = List.filled(past.size + 1, Int(0))
  for news in bank.news.filter(it => it.service == service) {
    match news.event {
      :fault(_) => faults_begun[news.hour - 1] += 1  // It's announced after its first hour.
      :released(:undo, _) => faults_begun[news.hour] += 1
      :released(:fix | :rollback, _) => faults_begun[news.hour] -= 1
      else => continue
    }
  }

  var faults = 0, calm = List<Tally>()
  for number, hour in past {
    faults += faults_begun[number]
    if faults == 0 { calm.push(hour) }
  }

  week = calm[calm.size - 168..]
  Tally { requests: week.sum(it => it.requests), failures: week.sum(it => it.failures) }
}

// A team's rolling month as each coming hour would begin under this target, up to a month after its
// last fix.
pub fn plain_months(bank: Bank, service: Service, target: Target) -> List<Tally> {
  (past, crew) = (bank.books.team(service).account.hours, bank.crew(service))
  now = past.size
  (week, sample) = (past[now - 168..], plain_usual(bank, service))
  known = crew.faults.filter(fault => fault.began < now)
  last_fix = known.map(fault => fault.fixed_at).max() else now

  var hours = past.list(), owed = 0.0, months = List<Tally>()
  var usual = F64(sample.failures) / F64(sample.requests), worked = crew.plans(now).hours_hardened
  for hour in now..=last_fix + 720 {
    month = Tally {
      requests: hours[hour - 720..].sum(it => it.requests),
      failures: hours[hour - 720..].sum(it => it.failures),
    }

    months.push(month)

    // Whenever it's frozen, the crew hardens unless it has a fault to fix.
    if is_plainly_over(month, target)
        and hour > now
        and known.all(fault => fault.fixed_at <= hour) {
      worked += 1
    }

    if worked == 72 {
      worked = 0
      if usual > 0.000_04 { usual = max(usual * 0.8, 0.000_04) }
    }

    if hour == last_fix { owed = 0.0 }
    added = known.filter(fault => hour < fault.fixed_at).sum(fault => fault.per_million)
    requests = week[(hour - now) % 168].requests
    owed += F64(requests) * (usual + F64(added) / 1_000_000.0)

    // A float can fall a hair short of a whole number that the exact sum reaches.
    failures = (owed + 1e-9).floor()
    owed -= failures
    hours.push(Tally { requests, failures: Size(failures.to_int() else -1) })
  }

  months
}

// Whether each of those months is over the allowance.
pub fn plain_overs(bank: Bank, service: Service, target: Target) -> List<Bool> {
  plain_months(bank, service, target).map(month => is_plainly_over(month, target))
}

fn is_plainly_over(month: Tally, target: Target) -> Bool {
  month.failures * 10_000 > month.requests * target.failures_per_10k
}

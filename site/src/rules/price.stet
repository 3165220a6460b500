// What waiting for a fix is forecast to cost, in customers and in time frozen.
import ./account { Account, hours_in_month }
import ./crossing { million }
import ./forecast { Basis, expected_requests, hours_in_week, requests_at }
import ./plans { KnownFault }

// The customers that a fault would disappoint before its fix.
pub fn disappointed(account: Account, fault: KnownFault) -> Int {
  require account.hours.size >= hours_in_week
  spec requests = range_list(0, fault.fixed_in).sum(ahead => requests_at(account.hours, ahead))
  claim result * 1_000_000 <= fault.per_million * requests < (result + 1) * 1_000_000

  until_fix = List.filled_by(fault.fixed_in, ahead => expected_requests(account, ahead))
  fault.per_million * until_fix.sum() / million
}

// How many of the next 720 hours a team would begin over its allowance, in however many spells.
pub fn hours_frozen(basis: Basis) -> Size {
  claim result == basis.forecast().months[..720]
    .count(month => month.failures * 10_000 > month.requests * basis.target.failures_per_10k)

  basis.forecast().months[..hours_in_month].count(month => month.is_over(basis.target))
}

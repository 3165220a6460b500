// What the tests of the rules share.
import ./account { Account }
import ./allowance { Tally }

// A month of 1,000 requests an hour, so 99.9% allows 720 failures.
pub fn month_with(failures: [(Int, Size)]) -> Account {
  var account = Account()
  for hour in 0..720 {
    count = failures.filter(it => it.0 == hour).sum(it => it.1)
    account.record(Tally { requests: 1000, failures: count })
  }

  account
}

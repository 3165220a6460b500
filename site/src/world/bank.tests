import ../rules/allowance { Tally }
import ./score

fn pass(edit bank: Bank, seed: Int, hours: Int) {
  for _ in 0..hours { bank.advance(Weather(seed, bank.books.now())) }
}

// This adds the month up afresh, without the account's running totals.
fn is_over_at(bank: Bank, service: Service, hour: Int, target: Target) -> Bool {
  month = bank.books.team(service).account.hours[hour - 720..hour]
  month.sum(it => it.failures) * 10_000 > month.sum(it => it.requests) * target.failures_per_10k
}

data Step { service: Service, order: Order, hours_after: u8 }

test "whatever the lead does, the news agrees with the counts" (seed: u8, steps: [Step; 6]) {
  set_time_limit(120s)
  var bank = Bank(seed)
  for step in steps {
    _ = bank.obey(step.service, step.order)
    pass(edit bank, seed, step.hours_after)
  }

  for service in Service.all {
    var target = opening_target(service), is_frozen = false
    for news in bank.news.filter(it => it.service == service) {
      match news.event {
        :new_target(chosen) => target = chosen
        :released(:feature, _) =>
          expect not is_frozen and not is_over_at(bank, service, news.hour, target)
        :froze | :thawed => {
          is_frozen = not is_frozen
          expect is_frozen == (news.event == :froze)
          expect is_frozen == is_over_at(bank, service, news.hour, target)
        }
        else => continue
      }
    }

    expect is_frozen == is_over_at(bank, service, bank.books.now(), target)
  }
}

test "an outage is reported after an hour, charged to its own team, and fixed in four" {
  var calm = Bank(30)
  var bank = copy calm
  expect bank.obey(:ledger, :cause_outage)
  pass(edit bank, 30, 4)
  pass(edit calm, 30, 4)

  // The ledger has some 600 failures to spare, and the outage costs it nearly that each hour.
  events = bank.news.filter(it => it.service == :ledger and it.hour > calendar.quarter_start)
  expect events.map(it => (it.hour - calendar.quarter_start, it.event))
    == [(1, :fault(none)), (2, :froze), (4, :released(:fix, "Outage"))]
  for service in Service.all.filter(it => it != :ledger) {
    expect bank.books.team(service).account == calm.books.team(service).account
  }
}

test "an order that changes nothing is refused" {
  var bank = Bank(30)
  before = copy bank
  expect not bank.obey(:cards, :set_target(opening_target(:cards)))
  expect not bank.obey(:cards, :roll_back)
  expect bank.books.team(:gateway).is_frozen() and not bank.obey(:gateway, :release_now)
  expect bank == before
}

test "the score counts only this quarter, and leaves out a feature that was rolled back" {
  var bank = Bank(30)
  expect score.of_bank(bank.books) == score.Score { shipped: 0, disappointed: 0, hours_frozen: 0 }

  var lost = 0
  while Service.all.all(it => bank.known_faults(it).is_empty()) {
    pass(edit bank, 30, 1)
    lost += bank.crossings.sum(it => it.started - it.completed)
  }

  features =
    bank.news.count(it => it.hour > calendar.quarter_start and it.event is :released(:feature, _))
  hours = bank.books.now() - calendar.quarter_start
  expect score.of_bank(bank.books)
    == score.Score { shipped: features, disappointed: lost, hours_frozen: hours }

  expect Service.all.count(service => bank.obey(service, :roll_back)) == 1
  expect score.of_bank(bank.books).shipped == features - 1
}

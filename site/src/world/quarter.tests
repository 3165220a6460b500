import ./crew { Fault }
import ./score

fn pass(edit quarter: Quarter, hours: Int) {
  for _ in 0..hours { quarter.advance() }
}

data Step { service: Service, order: Order, hours_after: u8 }

test "a quarter's diary plays it again exactly" (seed: u8, steps: [Step; 4]) {
  set_time_limit(120s)
  var quarter = Quarter(seed)
  for step in steps {
    _ = quarter.obey(step.service, step.order)
    pass(edit quarter, step.hours_after % 40)
  }

  expect replay(json.decode<Diary>(json.encode(quarter.diary))) == quarter
}

test "a lead who only causes outages ends up level with the opening targets" {
  var quarter = Quarter(30)
  pass(edit quarter, 100)
  expect quarter.obey(:cards, :cause_outage)
  pass(edit quarter, 400)
  expect quarter.rivals[0].bank == quarter.bank
}

test "every rival meets the same customers, and none follows the lead's targets" {
  var quarter = Quarter(30)
  expect quarter.obey(:cards, :set_target(:t99_99))
  pass(edit quarter, 300)

  arrivals = quarter.bank.books.customers.hours.map(hour => hour.requests)
  for rival in quarter.rivals {
    expect rival.bank.books.customers.hours.map(hour => hour.requests) == arrivals
    expect rival.bank.books.team(:cards).target == (rival.target else :t99_8)
  }
}

test "the lead's rollback and early release reach no rival" {
  var quarter = Quarter(30)
  pass(edit quarter, 31)
  untouched = copy quarter.rivals
  expect not untouched[0].bank.known_faults(:ledger).is_empty()
  expect quarter.obey(:ledger, :roll_back)
  expect quarter.obey(:gateway, :set_target(:t99_5)) and quarter.obey(:gateway, :release_now)
  expect quarter.rivals == untouched

  // Generated orders seldom include a rollback that's carried out, so this diary is replayed too.
  pass(edit quarter, 5)
  expect replay(json.decode<Diary>(json.encode(quarter.diary))) == quarter
}

test "over a quarter, a much stricter target ships less and disappoints fewer" {
  for seed in 1..=5 {
    quarter = replay(Diary { seed, now: quarter_end })
    [loose, middling, strict] =
      [1, 5, 7].map(i => score.of_bank(quarter.rivals[i].bank.books)) else panic("three")
    expect loose.shipped > middling.shipped > strict.shipped
    expect loose.disappointed > middling.disappointed > strict.disappointed
  }
}

test "nothing happens after the quarter's end" {
  var quarter = replay(Diary { seed: 30, now: quarter_end })
  before = copy quarter
  quarter.advance()
  expect not quarter.obey(:cards, :cause_outage)
  expect quarter == before and quarter.bank.books.now() == quarter_end
}

test "every rival has the lead's outages, hour for hour, and no others" (
  seed: u8,
  steps: [Step; 4],
) {
  set_time_limit(120s)
  var quarter = Quarter(seed)
  for step in steps {
    _ = quarter.obey(step.service, :cause_outage)
    _ = quarter.obey(step.service, step.order)
    for _ in 0..step.hours_after % 7 {
      quarter.advance()
      expect quarter.rivals.all(rival => outages(rival.bank) == outages(quarter.bank))
    }
  }
}

fn outages(bank: Bank) -> List<List<Fault>> {
  bank.crews.map(crew => crew.faults.filter(fault => fault.feature is none))
}

test "any diary that can be read is played to its hour, however odd its seed and its orders" (
  diary: Diary,
) {
  set_time_limit(120s)
  quarter = replay(diary)
  expect quarter.bank.books.now() == diary.now and replay(quarter.diary) == quarter
}

test "catching up with a diary gives its replay, whether it's ahead, behind or went another way" (
  steps: [Step; 3],
) {
  set_time_limit(120s)
  var quarter = Quarter(30)
  var stages: List<Quarter> = [quarter]
  for step in steps {
    _ = quarter.obey(step.service, step.order)
    pass(edit quarter, step.hours_after % 3)
    stages.push(quarter)
  }

  // This one has none of the orders, so those that it lacks are in its past.
  stages.push(replay(Diary { seed: 30, now: quarter.now() }))
  for from in stages {
    for to in stages {
      var follower = copy from
      catch_up(edit follower, to.diary)
      expect follower == to
    }
  }
}

test "an older diary is replayed without the orders that are now refused" {
  given: List<Order> = [:set_target(:t99_5), :release_now, :set_target(:t99_9), :cause_outage]
  orders = given.map(order => Given { hour: quarter_start, service: :gateway, order })
  older = Diary { seed: 30, now: quarter_start + 2, orders }
  var quarter = replay(older)
  expect quarter.diary.orders == [orders[0], orders[1], orders[3]]
  expect quarter.bank.books.team(:gateway).target == :t99_5

  // A tab that has skipped an order can still follow the save that has it.
  later = Diary { ..older, now: quarter_start + 3 }
  catch_up(edit quarter, later)
  expect quarter == replay(later)
}

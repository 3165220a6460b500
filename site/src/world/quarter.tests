import random
import ../first_quarter {
  diary_after, early_payday_hour, first_seed, quarter_after, spending_trends_hour,
}
import ../plain_forecast { plain_months }
import ../rules/plans { Plans }
import ../rules/standing_rule { Rule }
import ./bank { News }
import ./crew { Fault }
import ./helpers { Step }
import ./roadmap { Feature }
import ./score

fn pass(edit quarter: Quarter, hours: Int) {
  for _ in 0..hours { quarter.advance() }
}

test "a quarter's diary plays it again exactly" (seed: u8, steps: [Step; 4]) {
  set_time_limit(120s)
  var quarter = Quarter(seed)
  for step in steps {
    _ = quarter.obey(step.service, step.order)
    pass(edit quarter, step.hours_after % 40)
  }

  expect replay(json.decode<Diary>(json.encode(quarter.diary))) == quarter
}

test "a lead who only causes outages ends up level with the copy that's left alone" {
  var quarter = Quarter(first_seed)
  pass(edit quarter, 100)
  expect quarter.obey(:cards, :cause_outage)
  pass(edit quarter, 400)
  expect quarter.copy_for(:left_alone) == quarter.bank
}

test "every copy meets the same customers, and none follows the lead's targets" {
  var quarter = Quarter(first_seed)
  expect quarter.obey(:cards, :set_target(:t99_99))
  pass(edit quarter, 300)

  arcopies = quarter.bank.books.customers.hours.map(hour => hour.requests)
  for bank_copy in quarter.copies {
    expect bank_copy.bank.books.customers.hours.map(hour => hour.requests) == arcopies
    expect bank_copy.bank.books.team(:cards).target
      == if bank_copy.policy is :all_at(target) { target } else { :t99_8 }
  }
}

test "the lead's rollback and early release reach no copy" {
  var quarter = Quarter(first_seed)
  pass(edit quarter, early_payday_hour)
  before = copy quarter.copies
  expect not quarter.copy_for(:left_alone).known_faults(:ledger).is_empty()
  expect quarter.obey(:ledger, :roll_back)
  expect quarter.obey(:gateway, :set_target(:t99_5)) and quarter.obey(:gateway, :release_now)
  expect quarter.copies == before

  // Generated orders seldom include a rollback that's carried out, so this diary is replayed too.
  pass(edit quarter, 5)
  expect replay(json.decode<Diary>(json.encode(quarter.diary))) == quarter
}

test "over a quarter, a much stricter target ships less and disappoints fewer" {
  for seed in 1..=5 {
    quarter = replay(Diary { seed, now: quarter_end })
    [loose, middling, strict] = [Target.t99_5, :t99_9, :t99_99].map(
      target => score.of_bank(quarter.copy_for(:all_at(target)).books)
    ) else panic("three")
    expect loose.shipped > middling.shipped > strict.shipped
    expect loose.disappointed > middling.disappointed > strict.disappointed
  }
}

test "nothing happens after the quarter's end" {
  var quarter = replay(Diary { seed: first_seed, now: quarter_end })
  before = copy quarter
  quarter.advance()
  expect not quarter.obey(:cards, :cause_outage)
  expect quarter == before and quarter.bank.books.now() == quarter_end
}

test "every copy has the lead's outages, hour for hour, and no others" (
  seed: u8,
  steps: [Step; 4],
) {
  set_time_limit(120s)
  var quarter = Quarter(seed)
  for step in steps {
    _ = quarter.obey(step.service, :cause_outage)
    _ = quarter.obey(step.service, step.order)
    for _ in 0..step.hours_after % 7 {
      quarter.advance()
      expect quarter.copies.all(bank_copy => outages(bank_copy.bank) == outages(quarter.bank))
    }
  }
}

fn outages(bank: Bank) -> List<List<Fault>> {
  bank.crews.map(crew => crew.faults.filter(fault => fault.feature is none))
}

test "any diary that can be read is played to its hour, however odd its seed and its orders" (
  diary: Diary,
) {
  set_time_limit(120s)
  quarter = replay(diary)
  expect quarter.bank.books.now() == diary.now and replay(quarter.diary) == quarter
}

test "catching up with a diary gives its replay, whether it's ahead, behind or went another way" (
  steps: [Step; 3],
) {
  set_time_limit(120s)
  var quarter = Quarter(first_seed)
  var stages: List<Quarter> = [quarter]
  for step in steps {
    _ = quarter.obey(step.service, step.order)
    pass(edit quarter, step.hours_after % 3)
    stages.push(quarter)
  }

  // This one has none of the orders, so those that it lacks are in its past.
  stages.push(replay(Diary { seed: first_seed, now: quarter.now() }))
  for from in stages {
    for to in stages {
      var follower = copy from
      catch_up(edit follower, to.diary)
      expect follower == to
    }
  }
}

test "an older diary is replayed without the orders that are now refused" {
  given: List<Order> = [:set_target(:t99_5), :release_now, :set_target(:t99_9), :cause_outage]
  orders = given.map(order => Given { hour: quarter_start, service: :gateway, order })
  older = diary_after(2, orders)
  var quarter = replay(older)
  expect quarter.diary.orders == [orders[0], orders[1], orders[3]]
  expect quarter.bank.books.team(:gateway).target == :t99_5

  // A tab that has skipped an order can still follow the save that has it.
  later = Diary { ..older, now: quarter_start + 3 }
  catch_up(edit quarter, later)
  expect quarter == replay(later)
}

fn give_all(edit quarter: Quarter, order: Order) {
  for service in Service.all { _ = quarter.obey(service, order) }
}

// The first quarter at its end, with this rule for every team. Nothing may stop the clock.
fn played_under(rule: Rule) -> Quarter {
  var quarter = Quarter(first_seed)
  give_all(edit quarter, :set_rule(rule))
  while not quarter.has_ended() {
    quarter.advance()
    expect quarter.bank.newly_paging() is none
  }

  quarter
}

// A bank's features, customers disappointed and team-days frozen.
fn score_of(bank: Bank) -> (Int, Int, Int) {
  total = score.of_bank(bank.books)
  (total.shipped, total.disappointed, total.hours_frozen.ceil_div(24))
}

fn rollbacks(bank: Bank) -> List<News> {
  bank.news.filter(it => it.event is :released(:rollback, _))
}

test "Save frozen time makes 11 rollbacks in the first quarter" {
  quarter = played_under(:save_frozen_time)
  made = rollbacks(quarter.bank)
  expect made.map(it => it.by_rule) == List.filled(11, some(Rule.save_frozen_time))
  expect made[0].service == :ledger and calendar.moment(made[0].hour) == "Tue 12 Jan, 16:00"
  expect score_of(quarter.bank) == (225, 32_119, 15)
  expect score_of(quarter.copy_for(:all_at(:t99_8))) == (236, 43_068, 0)
  expect score_of(quarter.copy_for(:all_at(:t99_9))) == (211, 24_385, 43)
  expect score_of(quarter.copy_for(:left_alone)) == (190, 38_342, 144)
}

test "Always roll back makes 24, and Wait for the fix makes none" {
  always = played_under(:always_roll_back)
  expect rollbacks(always.bank).size == 24 and score_of(always.bank) == (214, 26_141, 5)
  expect score_of(always.copy_for(:all_at(:t99_9))) == (210, 23_304, 20)
  expect score_of(played_under(:wait_for_fix).bank) == score_of(always.copy_for(:left_alone))
  expect score_of(always.copy_for(:left_alone)) == (190, 38_342, 144)
}

test "a rule doesn't act as the quarter ends, when the lead couldn't, and can't be changed then" {
  set_time_limit(120s)

  // This finds a quarter in which a faulty feature can go out an hour before the end.
  var quarter = Quarter(0), service = Service.gateway
  for seed in 1..100 {
    quarter = replay(Diary { seed, now: quarter_end - 1 })
    service = Service.all.first_where(
      it => quarter.bank.crew(it).waiting.first()?.flaw is not none
        and not quarter.bank.books.team(it).account.month().is_over(:t99_5)
    ) else continue
    break
  }

  _ = quarter.obey(service, :set_target(:t99_5))
  expect quarter.obey(service, :set_rule(:always_roll_back)) and quarter.obey(service, :release_now)
  quarter.advance()
  expect quarter.bank.known_faults(service).size == 1 and rollbacks(quarter.bank).is_empty()
  expect not quarter.obey(service, :roll_back)
  expect not quarter.obey(service, :set_rule(:save_frozen_time))
}

// A lead with no rules does by hand what this one says, trying each rollback on a copy.
fn act_by_hand(edit quarter: Quarter, service: Service, rule: Rule) {
  if rule is :ask_me | :wait_for_fix { return }

  while not quarter.bank.known_faults(service).is_empty() {
    var tried = copy quarter.bank
    if not tried.obey(service, :roll_back) { return }

    saves_time = tried.frozen_by_waiting(service) < quarter.bank.frozen_by_waiting(service)
    if rule == :save_frozen_time and not saves_time { return }
    expect quarter.obey(service, :roll_back)
  }
}

// Generated orders seldom meet a fault, so this lead is busiest when a team has one.
fn busy_orders(edit dice: random.Rng, bank: Bank, service: Service) -> List<Order> {
  var orders = List<Order>()
  while dice.below(if bank.crew(service).faults.is_empty() { 20 } else { 2 }) == 0 {
    orders.push(match dice.below(20) {
      0..=6 => :set_rule(Rule.all[dice.below(4)])
      7..=11 => :set_target(Target.all[dice.below(6)])
      12 => if dice.below(4) == 0 { :cause_outage } else { :roll_back }
      else => :release_now
    })
  }

  if dice.below(12) == 0 { orders.push(:undo_rollback) }

  orders
}

test "a bank with rules fares exactly as one whose lead presses Roll back at those moments" (
  seed: u16,
) {
  set_time_limit(120s)
  var ruled = Quarter(seed), by_hand = Quarter(seed), dice = random.new(seed)
  var rules = List.filled(6, Rule.ask_me)
  for _ in 0..600 {
    for i, service in Service.all {
      for order in busy_orders(edit dice, ruled.bank, service) {
        is_done = ruled.obey(service, order)
        if order is :set_rule(rule) {
          expect is_done == (rule != rules[i])
          rules[i] = rule
          if is_done { act_by_hand(edit by_hand, service, rule) }
        } else {
          expect is_done == by_hand.obey(service, order)
        }

        expect ruled.bank.crews == by_hand.bank.crews
      }
    }

    ruled.advance()
    by_hand.advance()
    for i, service in Service.all { act_by_hand(edit by_hand, service, rules[i]) }
    expect ruled.bank.crews == by_hand.bank.crews
  }

  expect ruled.bank.books == by_hand.bank.books
  expect replay(json.decode<Diary>(json.encode(ruled.diary))) == ruled

  // The history differs only in the changes of rule, and in who made each rollback.
  expect ruled.bank.news
      .filter(it => it.event is not :new_rule(_))
      .map(it => News { ..it, by_rule: none })
    == by_hand.bank.news
  expect ruled.bank.news.count(it => it.by_rule is not none)
      + ruled.diary.orders.count(it => it.order == :roll_back)
    == rollbacks(ruled.bank).size
}

test "whatever faults, outages, rollbacks and undos a team has had, its forecast is the plain model's" (
  seed: u16,
) {
  set_time_limit(120s)
  var bank = Bank(seed), dice = random.new(seed)
  for _ in 0..600 {
    for service in Service.all {
      for order in busy_orders(edit dice, bank, service) { _ = bank.obey(service, order) }

      // The model is slow, so it's asked only now and then, and most often during a fault.
      if dice.below(if bank.crew(service).faults.is_empty() { 600 } else { 20 }) == 0 {
        expect bank.forecast(service).months
          == plain_months(bank, service, bank.books.team(service).target)
      }
    }

    bank.advance(Weather(seed, bank.books.now()))
  }
}

fn rollbacks_by_target(quarter: Quarter) -> List<Size> {
  Target.all.map(target => rollbacks(quarter.copy_for(:all_at(target))).size)
}

test "a new rule acts at once in each copy, by that copy's own target" {
  // Ledger's fault on Tue 12 Jan would freeze it at 99.9%. It wouldn't at the looser targets, and
  // the stricter ones haven't let the feature out.
  var quarter = quarter_after(spending_trends_hour)
  left_alone = copy quarter.copy_for(:left_alone)
  expect quarter.obey(:ledger, :set_target(:t99_5))
  expect quarter.obey(:ledger, :set_rule(:save_frozen_time)) and rollbacks(quarter.bank).is_empty()
  expect rollbacks_by_target(quarter) == [0, 0, 0, 0, 1, 0, 0]

  expect quarter.obey(:ledger, :set_rule(:always_roll_back))
  expect rollbacks_by_target(quarter) == [1, 1, 1, 1, 1, 0, 0]
  expect quarter.copy_for(:left_alone) == left_alone
}

test "a lead who adopts a target, and then only changes rules and causes outages, is level with its copy" (
  seed: u16,
  target: Target,
  first_rule: Rule,
) {
  set_time_limit(120s)
  var quarter = Quarter(seed), dice = random.new(seed)

  // It doesn't matter what else she has chosen or tried in the first hour.
  give_all(edit quarter, :set_rule(first_rule))
  give_all(edit quarter, :set_target(:t99_99))
  give_all(edit quarter, :set_target(target))
  for _ in 0..600 {
    for service in Service.all {
      for order in busy_orders(edit dice, quarter.bank, service) {
        if order is :set_rule(_) | :cause_outage { _ = quarter.obey(service, order) }
      }
    }

    quarter.advance()
  }

  twin = quarter.copy_for(:all_at(target))
  expect twin.books == quarter.bank.books and twin.crews == quarter.bank.crews
  expect rollbacks(twin) == rollbacks(quarter.bank)
}

// What can be seen of each crew, which leaves out its record of the offers that it has made.
fn states(bank: Bank) -> List<(List<Fault>, List<Feature>, Size, Int, Int, Plans)> {
  bank.crews.map(
    crew => (
      crew.faults,
      crew.waiting,
      crew.rollbacks.size,
      crew.failure_rate(),
      crew.percent_built(),
      crew.plans(bank.books.now()),
    )
  )
}

test "a rollback that's undone at once leaves the quarter as it would have been" {
  var quarter = quarter_after(early_payday_hour)
  expect quarter.obey(:ledger, :roll_back) and quarter.obey(:ledger, :undo_rollback)
  expect states(quarter.bank) == states(quarter.copy_for(:left_alone))

  pass(edit quarter, 91 * 24)
  expect score_of(quarter.bank) == (190, 38_342, 144)
}

test "a fault that's borne overnight is saved, and reaches no copy" {
  var quarter = quarter_after(spending_trends_hour)
  expect quarter.obey(:ledger, :roll_back)
  pass(edit quarter, 7)
  expect quarter.obey(:ledger, :undo_rollback)
  expect replay(json.decode<Diary>(json.encode(quarter.diary))) == quarter

  pass(edit quarter, 91 * 24)
  expect score_of(quarter.bank) == (194, 38_617, 129)
  expect quarter.copies == replay(Diary { seed: first_seed, now: quarter_end }).copies
}

test "a rule leaves a feature that's put back until the hour ends, or a new rule is chosen" {
  var quarter = quarter_after(spending_trends_hour)
  expect quarter.obey(:ledger, :set_rule(:always_roll_back))
  copies = copy quarter.copies
  expect quarter.obey(:ledger, :undo_rollback) and quarter.copies == copies
  expect not quarter.obey(:ledger, :set_rule(:always_roll_back))
  expect rollbacks(quarter.bank).size == 1

  expect quarter.obey(:ledger, :set_rule(:save_frozen_time)) and rollbacks(quarter.bank).size == 2
  expect quarter.obey(:ledger, :undo_rollback)
  quarter.advance()
  expect rollbacks(quarter.bank).map(it => it.hour - quarter_start - spending_trends_hour)
    == [0, 0, 1]
}

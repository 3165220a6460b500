import random
import ../first_quarter { early_payday_hour, first_seed, one_use_numbers_hour }
import ../rules/allowance { Tally }
import ./helpers { Step }
import ./roadmap
import ./score

fn pass(edit bank: Bank, seed: Int, hours: Int) {
  for _ in 0..hours { bank.advance(Weather(seed, bank.books.now())) }
}

// This adds the month up afresh, without the account's running totals.
fn is_over_at(bank: Bank, service: Service, hour: Int, target: Target) -> Bool {
  month = bank.books.team(service).account.hours[hour - 720..hour]
  month.sum(it => it.failures) * 10_000 > month.sum(it => it.requests) * target.failures_per_10k
}

test "whatever the lead does, the news agrees with the counts" (seed: u8, steps: [Step; 6]) {
  set_time_limit(120s)
  var bank = Bank(seed)
  for step in steps {
    _ = bank.obey(step.service, step.order)
    pass(edit bank, seed, step.hours_after)
  }

  for service in Service.all {
    var target = opening_target(service), is_frozen = false
    for news in bank.news.filter(it => it.service == service) {
      match news.event {
        :new_target(chosen) => target = chosen
        :released(:feature | :undo, _) =>
          expect not is_frozen and not is_over_at(bank, service, news.hour, target)
        :froze | :thawed => {
          is_frozen = not is_frozen
          expect is_frozen == (news.event == :froze)
          expect is_frozen == is_over_at(bank, service, news.hour, target)
        }
        else => continue
      }
    }

    expect is_frozen == is_over_at(bank, service, bank.books.now(), target)
  }
}

test "an outage is reported after an hour, charged to its own team, and fixed in four" {
  var calm = Bank(first_seed)
  var bank = copy calm
  expect bank.obey(:ledger, :cause_outage)
  pass(edit bank, first_seed, 4)
  pass(edit calm, first_seed, 4)

  // The ledger has some 600 failures to spare, and the outage costs it nearly that each hour.
  events = bank.news.filter(it => it.service == :ledger and it.hour > calendar.quarter_start)
  expect events.map(it => (it.hour - calendar.quarter_start, it.event))
    == [(1, :fault(none)), (2, :froze), (4, :released(:fix, "Outage"))]
  for service in Service.all.filter(it => it != :ledger) {
    expect bank.books.team(service).account == calm.books.team(service).account
  }
}

test "an order that changes nothing is refused" {
  var bank = Bank(first_seed)
  before = copy bank
  expect not bank.obey(:cards, :set_target(opening_target(:cards)))
  expect not bank.obey(:cards, :roll_back) and not bank.obey(:cards, :undo_rollback)
  expect bank.books.team(:gateway).is_frozen() and not bank.obey(:gateway, :release_now)
  expect bank == before
}

test "the score counts only this quarter, and leaves out a feature that was rolled back" {
  var bank = Bank(first_seed)
  expect score.of_bank(bank.books) == score.Score { shipped: 0, disappointed: 0, hours_frozen: 0 }

  var lost = 0
  while Service.all.all(it => bank.known_faults(it).is_empty()) {
    pass(edit bank, first_seed, 1)
    lost += bank.crossings.sum(it => it.started - it.completed)
  }

  features =
    bank.news.count(it => it.hour > calendar.quarter_start and it.event is :released(:feature, _))
  hours = bank.books.now() - calendar.quarter_start
  expect score.of_bank(bank.books)
    == score.Score { shipped: features, disappointed: lost, hours_frozen: hours }

  expect Service.all.count(service => bank.obey(service, :roll_back)) == 1
  expect score.of_bank(bank.books).shipped == features - 1
}

// Generated orders seldom find a fault to roll back or a feature to release, so this lead looks for
// them. She returns the outages that she caused, as (hour, service).
fn meddle(edit bank: Bank, seed: Int, hours: Int) -> List<(Int, Service)> {
  var dice = random.new(seed), outages = List<(Int, Service)>()
  for _ in 0..hours {
    for service in Service.all {
      if dice.below(40) == 0 {
        _ = bank.obey(service, :set_target(Target.all[dice.below(5)]))
      }

      while dice.below(4) == 0 { _ = bank.obey(service, :release_now) }
      if dice.below(6) == 0 { _ = bank.obey(service, :roll_back) }

      // Most of her outages begin in the same hour as a fault.
      has_new_fault = bank.crew(service).faults.any(fault => fault.began == bank.books.now())
      if dice.below(if has_new_fault { 2 } else { 1500 }) == 0
          and bank.obey(service, :cause_outage) {
        outages.push((bank.books.now(), service))
      }
    }

    pass(edit bank, seed, 1)
  }

  outages
}

// Each fault that a service has had, as (the hour that it began, its title, its hours to fix). They
// come from the roadmap, which has to be released in order.
fn faults_of(
  bank: Bank,
  seed: Int,
  service: Service,
  outages: [(Int, Service)],
) -> List<(Int, Text, Int)> {
  var faults = outages.filter(it => it.1 == service).map(it => (it.0, Text("Outage"), Int(4)))
  for number, release in bank.books.team(service).releases.filter(it => it.kind == :feature) {
    feature = roadmap.feature(seed, service, number)
    expect release.title == feature.title
    if feature.flaw is some(flaw) {
      faults.push((release.hour, feature.title, flaw.hours_to_fix))
    }
  }

  faults
}

test "a busy lead's history has every release, fault and freeze, once" (seed: u16) {
  set_time_limit(120s)
  var bank = Bank(seed)
  outages = meddle(edit bank, seed, 1000)
  now = bank.books.now()
  for service in Service.all {
    (team, news) = (bank.books.team(service), bank.news.filter(it => it.service == service))
    expect news.filter(it => it.event is :released(_, _)).map(it => (it.hour, it.event))
      == team.releases.map(it => (Int(it.hour), Event.released(it.kind, it.title)))

    faults = faults_of(bank, seed, service, outages).filter(it => it.0 < now)
    reported = news.filter_map(it => if it.event is :fault(title) {
      some((it.hour, copy title else "Outage"))
    } else {
      none
    })

    expect reported.sorted() == faults.map(it => (it.0 + 1, it.1)).sorted()

    turns = news.filter(it => it.event is :froze | :thawed)
    for hour in calendar.quarter_start..now {
      expect team.was_frozen[hour] == (turns.last_where(it => it.hour <= hour)?.event == :froze)
    }
  }
}

test "under a busy lead, each fault ends once, by its fix or an earlier rollback" (seed: u16) {
  set_time_limit(120s)
  var bank = Bank(seed)
  outages = meddle(edit bank, seed, 1000)
  for service in Service.all {
    var endings = bank.books.team(service).releases.filter(it => it.kind is :fix | :rollback)
    for (began, title, hours) in faults_of(bank, seed, service, outages) {
      position = endings.find_where(
        it => it.title == title and began < it.hour <= began + hours
      ) else {
        expect began + hours > bank.books.now()
        continue
      }

      ending = endings.remove(position)
      expect (ending.kind == :fix) == (ending.hour == began + hours)
      expect ending.kind == :fix or title != "Outage"
    }

    expect endings.is_empty()
  }
}

test "a busy lead's score leaves out every rollback, and counts every frozen hour" (seed: u16) {
  set_time_limit(120s)
  var bank = Bank(seed)
  opening_news = bank.news.size

  // A fault from before the quarter could be rolled back, and take a feature off this one's score.
  expect bank.crews.all(crew => crew.faults.is_empty())

  _ = meddle(edit bank, seed, 1000)
  news = bank.news[opening_news..]
  total = score.of_bank(bank.books)
  expect total.shipped
    == news.count(it => it.event is :released(:feature, _))
      - news.count(it => it.event is :released(:rollback, _))
  expect total.hours_frozen
    == bank.books.teams
      .flat_map(team => team.was_frozen[calendar.quarter_start..].list())
      .count(it => it)
}

// The first quarter's everyday rates for a service: before the feature that's faulty after this
// many hours, with it, and once it's rolled back.
fn rates_around_rollback(service: Service, hours: Int, title: Str) -> List<Int> {
  var bank = Bank(first_seed)
  pass(edit bank, first_seed, hours - 2)
  before = bank.crew(service).failure_rate()
  pass(edit bank, first_seed, 2)
  [fault] = copy bank.crew(service).faults else panic("there's one fault")
  with_it = bank.crew(service).failure_rate() - fault.per_million
  expect fault.feature?.title == title and bank.obey(service, :roll_back)
  [before, with_it, bank.crew(service).failure_rate()]
}

test "a rollback takes off its feature's wear, and keeps its gain" {
  expect rates_around_rollback(:cards, one_use_numbers_hour, "One-use numbers v2")
    == [469, 501, 469]
  expect rates_around_rollback(:ledger, early_payday_hour, "Early payday v2") == [386, 381, 381]
}

// A team's prices, as (each fault's customers, hours frozen by waiting, and by rolling back).
fn prices(bank: Bank, service: Service) -> (List<Int>, Size, Size?) {
  (
    bank.known_faults(service).map(fault => bank.disappointed_by_waiting(service, fault)),
    bank.frozen_by_waiting(service),
    bank.frozen_by_rollback(service),
  )
}

test "a fault is priced only once it has come to light, and under the team's target of the moment" {
  var bank = Bank(first_seed)
  pass(edit bank, first_seed, one_use_numbers_hour - 1)
  expect bank.crew(:cards).faults.size == 1 and prices(bank, :cards) == ([], 0, none)

  pass(edit bank, first_seed, 1)
  expect prices(bank, :cards) == ([150], 0, some(0))
  expect bank.obey(:cards, :set_target(:t99_9))
  expect prices(bank, :cards) == ([150], 6 * 24 + 4, some(6 * 24 + 1))

  expect bank.obey(:cards, :roll_back)
  expect prices(bank, :cards) == ([], 6 * 24 + 1, none)
}

// A feature that went out in the quarter, as README.md tells of it. `to_fix` counts down while it's
// in service.
data Shipment {
  title: Text,
  per_million: Int,
  to_fix: Int,
  is_known: Bool = false,
  is_in_service: Bool = true,
  first_rolled_back_at: Int? = none,
}

// A team's shipments are kept in the order in which they last went in or out of service.
fn move_last(edit shipments: List<Shipment>, place: Int, now: Int) {
  shipment = shipments.remove(place)
  shipments.push(Shipment {
    ..shipment,
    is_in_service: not shipment.is_in_service,
    first_rolled_back_at: shipment.first_rolled_back_at else now,
  })
}

fn is_on_offer(shipment: Shipment, now: Int) -> Bool {
  not shipment.is_in_service and shipment.first_rolled_back_at is some(hour) and now - hour < 24
}

// Adds the features that have left the queue since this was last called.
fn note_releases(edit shipments: List<Shipment>, bank: Bank, service: Service) {
  released = bank.books.team(service).releases.filter(it => it.kind == :feature)
  earlier = released.count(it => it.hour < calendar.quarter_start)
  for number in earlier + shipments.size..released.size {
    feature = roadmap.feature(bank.crew(service).seed, service, number)
    shipments.push(Shipment {
      title: feature.title,
      per_million: feature.flaw?.per_million else 0,
      to_fix: feature.flaw?.hours_to_fix else 0,
    })
  }
}

// Gives the bank and the model the same order, and checks that they agree on whether it's refused.
fn obey_both(edit shipments: List<Shipment>, edit bank: Bank, service: Service, order: Order) {
  now = bank.books.now()
  is_frozen = is_over_at(bank, service, now, bank.books.team(service).target)
  is_done = bank.obey(service, order)
  note_releases(edit shipments, bank, service)
  if order == :roll_back {
    faulty = shipments.find_last_where(it => it.is_in_service and it.to_fix > 0 and it.is_known)
    expect is_done == (faulty is not none)
    if faulty is some(place) { move_last(edit shipments, place, now) }
  } else if order == :undo_rollback {
    offered = shipments.find_last_where(it => is_on_offer(it, now))
    expect is_done == (offered is not none and not is_frozen)
    if is_done and offered is some(place) { move_last(edit shipments, place, now) }
  }
}

test "under a lead who keeps changing her mind, what's shipped and faulty is as in a plain model" (
  seed: u16,
) {
  set_time_limit(120s)
  var bank = Bank(seed), dice = random.new(seed), models = List.filled(6, List<Shipment>())
  for _ in 0..700 {
    for i, service in Service.all {
      edit shipments = models[i]
      while dice.below(3) == 0 {
        obey_both(edit shipments, edit bank, service, match dice.below(12) {
          0 => :set_target(Target.all[dice.below(7)])
          1..=2 => :release_now
          3..=9 => :roll_back
          else => :undo_rollback
        })
      }

      now = bank.books.now()
      expect bank.crew(service).next_to_undo(now)?.feature.title
        == shipments.last_where(it => is_on_offer(it, now))?.title

      in_service = shipments.filter(it => it.is_in_service)
      expect score.of_team(bank.books.team(service)).shipped == in_service.size
      expect bank.crew(service).faults
          .map(it => (it.feature?.title, Int(it.per_million), it.fixed_at - now, it.is_known(now)))
        == in_service
          .filter(it => it.to_fix > 0)
          .map(it => (some(it.title), it.per_million, it.to_fix, it.is_known))
    }

    pass(edit bank, seed, 1)

    // A fault is announced, and stops the clock, only in the hour that it first comes to light.
    news = bank.news.filter(it => it.hour == bank.books.now() and it.event is :fault(_))
    var expected = List<(Service, Event)>()
    for i, service in Service.all {
      for edit shipment in models[i] {
        if not shipment.is_in_service or shipment.to_fix == 0 { continue }

        if not shipment.is_known { expected.push((service, :fault(shipment.title))) }
        shipment.is_known = true
        shipment.to_fix -= 1
      }

      note_releases(edit models[i], bank, service)
    }

    expect news.map(it => (it.service, it.event)) == expected
    expect bank.newly_paging() == expected.first().map(it => it.0)
  }
}

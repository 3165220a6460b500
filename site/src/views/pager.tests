import random
import test_tabs { BrowserTab, css, wait }
import ../helpers { latest, open_console, open_saved, quarter_after, text_of }
import ../rules/team { Team }
import ../world/calendar { quarter_start }
import ../world/quarter { Diary, Given, Quarter }

with test_tabs

// The first visit's first fault is noticed after 31 hours.
fn play_to_first_fault() -> BrowserTab {
  tab = open_console()
  tab.click("Fast")
  tab.click("Play")
  wait(3s)
  tab
}

test "the clock stops at a fault, and the pager says what it's costing" {
  tab = play_to_first_fault()
  expect text_of(tab, ".now") == "Tue 5 Jan, 16:00" and tab.is_visible("Play")
  expect text_of(tab, ".headline") == "Ledger is free to release"

  // The ledger has 571 failures to spare. At this rate, some 460 go by 10:00, and the rest by noon.
  expect quarter_after(31).bank.crew(:ledger).faults.map(it => it.per_million) == [15_477]
  expect text_of(tab, ".incident span")
    == "Ledger is failing about 1.5% of its requests since releasing “Early payday v2”. If the fault goes on, the allowance runs out in 20 hours. A fix is due in 4 hours. A rollback ends it now, but loses the feature."
}

test "a rollback ends the fault, takes the feature off the score and spares customers" {
  tab = play_to_first_fault()
  expect text_of(tab, ".shipped") == "10"
  tab.click(css(".incident button"))
  expect text_of(tab, ".shipped") == "9" and tab.is_visible("No faults at the moment.")

  tab.click("+1 hour")
  charged = (text_of(tab, ".at-ledger .charged").strip_prefix("−") else "0").to_int()
  expect (charged else 99) <= 3 and latest(quarter_after(32), :ledger, 1).1 > 40
}

test "playing on lets the team fix the fault, without stopping for it again" {
  tab = play_to_first_fault()
  tab.click("+1 day")
  expect text_of(tab, ".now") == "Wed 6 Jan, 16:00" and tab.is_visible("No faults at the moment.")
}

test "the clock runs through faults once it's told not to stop" {
  tab = open_console()
  tab.click("Stop at faults")
  tab.click("+1 day")
  tab.click("+1 day")
  expect text_of(tab, ".now") == "Wed 6 Jan, 09:00"
}

test "an outage pages too, but can't be rolled back" {
  tab = open_console()
  tab.click("Cause an outage")
  tab.click("+1 day")
  expect text_of(tab, ".now") == "Mon 4 Jan, 10:00"
  expect text_of(tab, ".incident")
    .ends_with("in an outage. It's already over its allowance. A fix is due in 3 hours.")
  expect tab.count(css(".incident button")) == 0
}

test "a fault that stops the clock brings the pager into view" {
  tab = open_console()
  tab.resize(390, 700)
  tab.click("Cause an outage")
  expect tab.bounding_box(css(".pager")).y < 0.0
  tab.click("+1 hour")
  wait(1s)
  expect tab.bounding_box(css(".pager")).y >= 0.0
}

test "with three faults at once, a rollback takes the feature that it names, and is saved" {
  tab = open_console()
  tab.click("+1 day")
  for _ in 0..6 { tab.click("+1 hour") }
  for name in ["ledger", "cards"] {
    tab.click(css(".service-{name}"))
    tab.click("Cause an outage")
  }

  tab.click("+1 hour")
  expect text_of(tab, ".headline") == "Cards is free to release"
  expect text_of(tab, ".outlook").starts_with("If the fault goes on")
  [cards, ledger, outage] = tab.texts(css(".incident strong")) else panic("there are three faults")
  expect outage.starts_with("Ledger") and outage.contains("in an outage")
  expect cards.starts_with("Cards") and cards.contains("in an outage")
  expect ledger.starts_with("Ledger") and ledger.contains("since releasing “Early payday v2”")

  tab.click("Roll back Early payday v2")
  tab.reload()
  expect text_of(tab, ".shipped") == "9" and tab.count(css(".incident button")) == 0
  expect tab.count(css(".incident")) == 2
}

// “Early payday v2” fails 1.5% of the ledger's requests, from 30 hours into the quarter until 35.
fn ledger_with_outage(began: Int, now: Int) -> BrowserTab {
  outage = Given { hour: quarter_start + began, service: :ledger, order: :cause_outage }
  open_saved(Diary { seed: 30, now: quarter_start + now, orders: [outage] })
}

test "a feature isn't blamed for an outage that its rollback wouldn't end" {
  expect ledger_with_outage(31, 32).texts(css(".incident strong")) == [
    "Ledger is failing about 1.5% of its requests since releasing “Early payday v2”.",
    "Ledger is failing about 15.0% of its requests in an outage.",
  ]
}

test "a fault that's first seen in a quiet hour isn't called harmless" {
  release = Given { hour: quarter_start + 66, service: :ledger, order: :release_now }
  diary = Diary { seed: 22, now: quarter_start + 67, orders: [release] }
  expect latest(quarter.replay(diary), :ledger, 1) == (84, 0)

  tab = open_saved(diary)
  tab.click(css(".service-ledger"))
  expect text_of(tab, ".incident").starts_with("Ledger is failing about 1.0% of its requests")
  expect text_of(tab, ".outlook").starts_with("If the fault goes on, the allowance runs out in")
}

// A quarter in which a team has just released several faulty features at once, with a target so
// loose that it's free. A freeze fills its queue first.
fn pile_up_faults(edit dice: random.Rng, hour_of_day: Int) -> (Quarter, Service) {
  loop {
    var played = Quarter(dice.below(1_000_000))
    for service in Service.all { _ = played.obey(service, :set_target(:t99_99)) }
    while played.now() < quarter_start + 240 or played.now() % 24 != hour_of_day {
      played.advance()
    }

    service = Service.all.first_where(
      it => played.bank.crew(it).waiting.count(feature => feature.flaw is not none) > 1
    ) else continue
    expect played.obey(service, :set_target(:t99_5))
    while played.obey(service, :release_now) { continue }
    return (played, service)
  }
}

// The hours until a free team is over its allowance, from README.md and none of the rules' code.
fn plain_hours_left(team: Team, per_million: Int) -> Int {
  past = team.account.hours
  var new_requests = 0
  for ahead in 1..=720 {
    new_requests += past[past.size - 168 + (ahead - 1) % 168].requests
    kept = past[past.size - 720 + ahead..]
    failures = kept.sum(it => it.failures) + new_requests * per_million / 1_000_000
    requests = kept.sum(it => it.requests) + new_requests
    if failures * 10_000 > requests * team.target.failures_per_10k { return ahead }
  }

  panic("every fault fails more than a target allows")
}

// Every fault that has come to light has to have a line of its own, and all of that has to be true.
fn check_pager(tab: BrowserTab, played: Quarter, service: Service) {
  (crew, team) = (played.bank.crew(service), played.bank.books.team(service))
  (known, hidden) = (
    crew.faults.filter(fault => fault.began < played.now()),
    crew.faults.filter(fault => fault.began == played.now()),
  )

  lines = tab.texts(css(".incident")).filter(line => line.starts_with(service.label))
  expect lines.size == known.size
  for i, fault in known {
    expect lines[i].contains(fault.feature?.title else "outage")
    expect lines[i].contains(" {(F64(fault.per_million) / 10_000.0).to_fixed(1)}% ")
    expect lines[i].contains("due in {calendar.span(fault.fixed_at - played.now())}.")

    var rolled_back = copy played.bank
    is_ended =
      rolled_back.obey(service, :roll_back) and not rolled_back.crew(service).faults.has(fault)
    expect lines[i].contains("A rollback ends it now") == is_ended
    expect lines[i].ends_with("Roll back") == is_ended

    if team.is_frozen() {
      expect lines[i].contains("already over its allowance")
    } else {
      rate = crew.failure_rate() - hidden.sum(it => it.per_million)
      warning = "the allowance runs out in {calendar.span(plain_hours_left(team, rate))}."
      expect lines[i].contains(warning) and text_of(tab, ".outlook").ends_with(warning)
    }
  }
}

test "the pager is right about each fault, however they overlap and whatever the hour" {
  set_time_limit(120s)
  var dice = random.new(1)
  for hour_of_day in [1, 7, 13, 20] {
    var (played, service) = pile_up_faults(edit dice, hour_of_day)
    (outage_at, rollback_at) = (dice.below(4), 1 + dice.below(3))
    tab = open_saved(played.diary)
    tab.click(css(".service-{service.name}"))
    for hour in 0..9 {
      if hour == outage_at and played.obey(service, :cause_outage) { tab.click("Cause an outage") }
      if hour == rollback_at and played.obey(service, :roll_back) {
        tab.click("Roll back {played.bank.books.team(service).releases.last()?.title else ""}")
      }

      check_pager(tab, played, service)
      tab.click("+1 hour")
      played.advance()
      check_pager(tab, played, service)
    }

    tab.close()
  }
}

test "a quarter that shipped one feature says so in the singular" {
  set_time_limit(120s)
  var orders: List<Given> = [Given { hour: quarter_start, service: :ledger, order: :release_now }]

  // An outage every fortnight keeps every team frozen from then on.
  for hour in quarter_start..calendar.quarter_end by 14 * 24 {
    for service in Service.all {
      orders.push(Given { hour, service, order: :set_target(:t99_99) })
      orders.push(Given { hour, service, order: :cause_outage })
    }
  }

  tab = open_saved(Diary { seed: 30, now: calendar.quarter_end, orders })
  expect text_of(tab, ".pager p span").contains("Your teams shipped 1 feature, and ")
}

import json
import random
import test_tabs { BrowserTab, css, wait }
import ../first_quarter {
  diary_after, early_payday_hour, first_seed, one_use_numbers_hour, quarter_after,
  spending_trends_hour,
}
import ../helpers { latest, open_console, open_fraud_with_two_faults, open_saved, text_of }
import ../plain_forecast { plain_overs }
import ../world/bank { Bank }
import ../world/calendar { quarter_start }
import ../world/quarter { Diary, Given, Quarter }

with test_tabs

fn play_to_first_fault() -> BrowserTab {
  tab = open_console()
  tab.click("Fast")
  tab.click("Play")
  wait(3s)
  tab
}

test "the clock stops at a fault, and the pager says what it's costing" {
  tab = play_to_first_fault()
  expect text_of(tab, ".now") == "Tue 5 Jan, 16:00" and tab.is_visible("Play")
  expect text_of(tab, ".headline") == "Ledger is free to release"

  expect quarter_after(early_payday_hour).bank.crew(:ledger).faults.map(it => it.per_million)
    == [15_477]
  expect text_of(tab, ".incident span")
    == "Ledger is failing about 1.5% of its requests since releasing “Early payday v2”. A fix is due in 4 hours. A rollback ends it now, with 24 hours to undo it."
  expect text_of(tab, ".prices dt")
    == "Waiting disappoints | Frozen by waiting | Frozen by rolling back"
}

test "waiting is priced beside rolling back, and the line under the headline agrees" {
  tab = open_saved(diary_after(spending_trends_hour))
  tab.click(css(".service-ledger"))
  expect text_of(tab, ".now") == "Tue 12 Jan, 16:00"
  expect text_of(tab, ".prices dd") == "510 customers | 16 days | No time"
  expect text_of(tab, ".outlook").ends_with("it will be over its allowance by Tue 12 Jan, 19:00.")
}

// A team's times frozen, by waiting and by rolling back, after some hours with no orders.
fn times_frozen(seed: Int, hours: Int, service: Service) -> Text {
  tab = open_saved(Diary { seed, now: quarter_start + hours })
  teams = tab.texts(css(".incident:has(.by-rollback) strong"))
  line = teams.find_where(it => it.starts_with(service.label)) else panic("it has a fault")
  (waiting, rolling_back) = (tab.texts(css(".by-waiting dd")), tab.texts(css(".by-rollback dd")))
  "{text_of(tab, ".now")} | {waiting[line]} | {rolling_back[line]}"
}

test "a rollback that brings a brief thaw is priced with the hardening of the next freeze" {
  set_time_limit(120s)
  expect times_frozen(26, 7 * 24 + 8, :gateway)
    == "Mon 11 Jan, 17:00 | 22 days 23 hours | 13 days 4 hours"
  expect times_frozen(5, 56 * 24 + 14, :ledger)
    == "Mon 1 Mar, 23:00 | 9 days 15 hours | 7 days 3 hours"
}

test "the prices follow the team's target" {
  tab = open_saved(diary_after(one_use_numbers_hour))
  tab.click(css(".service-cards"))
  expect text_of(tab, ".now") == "Thu 7 Jan, 14:00"
  expect text_of(tab, ".prices dd") == "150 customers | No time | No time"
  expect text_of(tab, ".outlook").contains("it will stay within its allowance")

  tab.click("99.9%")
  expect text_of(tab, ".headline").starts_with("Cards is frozen")
  expect text_of(tab, ".prices dd") == "150 customers | 6 days 4 hours | 6 days 1 hour"
  expect text_of(tab, ".incident span").ends_with("ends it now, with no undo in a freeze.")
}

test "a rollback ends the fault, takes the feature off the score and spares customers" {
  tab = play_to_first_fault()
  expect text_of(tab, ".shipped") == "10"
  tab.click(css(".incident button"))
  expect text_of(tab, ".shipped") == "9" and tab.is_visible("No faults at the moment.")

  tab.click("+1 hour")
  charged = (text_of(tab, ".at-ledger .charged").strip_prefix("−") else "0").to_int()
  expect (charged else 99) <= 3 and latest(quarter_after(early_payday_hour + 1), :ledger, 1).1 > 40
}

test "playing on lets the team fix the fault, without stopping for it again" {
  tab = play_to_first_fault()
  tab.click("+1 day")
  expect text_of(tab, ".now") == "Wed 6 Jan, 16:00" and tab.is_visible("No faults at the moment.")
}

test "the clock runs through faults once it's told not to stop" {
  tab = open_console()
  tab.click("Stop at faults")
  tab.click("+1 day")
  tab.click("+1 day")
  expect text_of(tab, ".now") == "Wed 6 Jan, 09:00"
}

test "an outage pages too, but can't be rolled back" {
  tab = open_console()
  tab.click("Cause an outage")
  tab.click("+1 day")
  expect text_of(tab, ".now") == "Mon 4 Jan, 10:00"
  expect text_of(tab, ".incident span").ends_with("in an outage. A fix is due in 3 hours.")
  expect text_of(tab, ".prices dt") == "Waiting disappoints | Frozen by waiting"
  expect tab.count(css(".incident button")) == 0
}

test "a fault that stops the clock brings the pager into view" {
  tab = open_console()
  tab.resize(390, 700)
  tab.click("Cause an outage")
  expect tab.bounding_box(css(".pager")).y < 0.0
  tab.click("+1 hour")
  wait(1s)
  expect tab.bounding_box(css(".pager")).y >= 0.0
}

test "a top bar of two rows doesn't cover the pager, or take the click that's meant for Roll back" {
  tab = open_console()
  tab.resize(1240, 720)
  tab.scroll_by(css(".pager"), 0.0, 500.0)
  tab.click("Play")
  wait(6s)
  expect text_of(tab, ".now") == "Tue 5 Jan, 16:00"
  expect not tab.bounding_box(css(".pager")).overlaps(tab.bounding_box(css(".console > header")))

  button = tab.bounding_box("Roll back Early payday v2")
  tab.point_at("Roll back Early payday v2", button.width / 2.0, button.height / 2.0)
  tab.pointer_down()
  tab.pointer_up()
  expect text_of(tab, ".latest") == "Tue 5 Jan, 16:00: Ledger rolled back “Early payday v2”."
}

// Whether all of the pager is in a window this high, and under neither the top bar nor the
// controls.
fn is_pager_clear(tab: BrowserTab, height: Int) -> Bool {
  pager = tab.bounding_box(css(".pager"))
  0.0 <= pager.y
    and pager.y + pager.height <= F64(height)
    and not tab.bounding_boxes(css(".console > header, .controls")).any(bar => bar.overlaps(pager))
}

test "the clock stops with the pager clear of the bars, whatever the window and its scroll" {
  set_time_limit(120s)
  (tab, before_fault) = (open_console(), json.encode(diary_after(early_payday_hour - 1)))
  var covered = List<(Int, Int, F64)>()

  // There's a width for each layout of the bars. 1,265 leaves the room of 1,280 with a scroll bar.
  for width in [390, 760, 1024, 1201, 1240, 1265, 1280, 1920] {
    for (height, scrolled) in [(720, 2000.0), (400, -2000.0), (400, 60.0)] {
      tab.store(:local, "quarter", before_fault)
      tab.resize(width, height)
      tab.scroll_by(css(".pager"), 0.0, scrolled)
      tab.press("h")
      expect tab.is_visible("Roll back Early payday v2")
      if not is_pager_clear(tab, height) { covered.push((width, height, scrolled)) }
    }
  }

  expect covered == []
}

test "on a phone, the pager is no taller than what it says, and its prices fit" {
  tab = open_console()
  tab.resize(360, 740)
  tab.click("+1 day")
  (pager, news, switch) = (
    tab.bounding_box(css(".pager")),
    tab.bounding_box(css(".latest")),
    tab.bounding_box(css(".pager label")),
  )
  expect switch.y - (news.y + news.height) < 12.0 and pager.height < 125.0

  tab.click("+1 day")
  expect tab.count(css(".prices dd")) == 3 and not tab.overflows_horizontally(css(".pager"))
}

test "with three faults at once, a rollback takes the feature that it names, and is saved" {
  tab = open_console()
  tab.click("+1 day")
  for _ in 24..early_payday_hour - 1 { tab.click("+1 hour") }
  for name in ["ledger", "cards"] {
    tab.click(css(".service-{name}"))
    tab.click("Cause an outage")
  }

  tab.click("+1 hour")
  expect text_of(tab, ".headline") == "Cards is free to release"
  expect text_of(tab, ".outlook").starts_with("Counting known faults")
  [cards, ledger, outage] = tab.texts(css(".incident strong")) else panic("there are three faults")
  expect outage.starts_with("Ledger") and outage.contains("in an outage")
  expect cards.starts_with("Cards") and cards.contains("in an outage")
  expect ledger.starts_with("Ledger") and ledger.contains("since releasing “Early payday v2”")

  tab.click("Roll back Early payday v2")
  tab.reload()
  expect text_of(tab, ".shipped") == "9" and tab.count(css(".incident button")) == 0
  expect tab.count(css(".incident")) == 2
}

test "a feature isn't blamed for an outage that its rollback wouldn't end" {
  outage = Given { hour: quarter_start + early_payday_hour, service: :ledger, order: :cause_outage }
  tab = open_saved(diary_after(early_payday_hour + 1, [outage]))
  expect tab.texts(css(".incident strong")) == [
    "Ledger is failing about 1.5% of its requests since releasing “Early payday v2”.",
    "Ledger is failing about 15.0% of its requests in an outage.",
  ]
}

test "of two faulty features, only the newer has the times frozen and Roll back" {
  tab = open_fraud_with_two_faults(:t99_9)
  (older, newer) = (".incident:first-child", ".incident:last-child")
  expect tab.count(css(".incident")) == 2
  expect text_of(tab, "{older} span").ends_with(
    "“Merchant scores v2”. A fix is due in 6 hours. It can't be rolled back before the newer one."
  )
  expect text_of(tab, "{older} :is(dt, dd, button)") == "Waiting disappoints | 497 customers"

  expect text_of(tab, "{newer} span").ends_with(
    "“Trusted contacts v2”. A fix is due in 3 hours. A rollback ends it now, with 24 hours to undo it."
  )
  expect text_of(tab, "{newer} :is(dt, button)")
    == "Waiting disappoints | Frozen by waiting | Frozen by rolling back | Roll back"
}

test "a fault that's first seen in a quiet hour isn't called harmless" {
  release = Given { hour: quarter_start + 66, service: :ledger, order: :release_now }
  diary = Diary { seed: 22, now: quarter_start + 67, orders: [release] }
  expect latest(quarter.replay(diary), :ledger, 1) == (84, 0)

  tab = open_saved(diary)
  tab.click(css(".service-ledger"))
  expect text_of(tab, ".incident").starts_with("Ledger is failing about 1.0% of its requests")

  // The four hours to its fix take in the start of the morning's rush.
  expect text_of(tab, ".customers dd") == "35 customers"
}

// A quarter in which a team has just released several faulty features at once, with a target so
// loose that it's free. A freeze fills its queue first.
fn pile_up_faults(edit dice: random.Rng, hour_of_day: Int) -> (Quarter, Service) {
  loop {
    var played = Quarter(dice.below(1_000_000))
    for service in Service.all { _ = played.obey(service, :set_target(:t99_99)) }
    while played.now() < quarter_start + 240 or played.now() % 24 != hour_of_day {
      played.advance()
    }

    service = Service.all.first_where(
      it => played.bank.crew(it).waiting.count(feature => feature.flaw is not none) > 1
    ) else continue
    expect played.obey(service, :set_target(:t99_5))
    while played.obey(service, :release_now) { continue }
    return (played, service)
  }
}

// The hours of the coming month that the plain model has a team frozen for.
fn plain_time_frozen(bank: Bank, service: Service) -> Text {
  hours = plain_overs(bank, service, bank.books.team(service).target)[..720].count(it => it)
  if hours == 0 { "No time" } else { calendar.span(hours) }
}

// Every fault that has come to light has to have a line of its own, and all of that has to be true.
fn check_pager(tab: BrowserTab, played: Quarter, service: Service) {
  (crew, team, now) = (played.bank.crew(service), played.bank.books.team(service), played.now())
  known = crew.faults.filter(fault => fault.began < now)
  lines = tab.texts(css(".incident")).filter(line => line.starts_with(service.label))
  expect lines.size == known.size
  if known.is_empty() { return }

  var rolled_back = copy played.bank
  _ = rolled_back.obey(service, :roll_back)
  for i, fault in known {
    expect lines[i].contains(fault.feature?.title else "outage")
    expect lines[i].contains(" {(F64(fault.per_million) / 10_000.0).to_fixed(1)}% ")
    expect lines[i].contains("due in {calendar.span(fault.fixed_at - now)}.")

    requests = team.account.hours[now - 168..fault.fixed_at - 168].sum(hour => hour.requests)
    customers = requests * fault.per_million / 1_000_000
    expect lines[i].contains("Waiting disappoints {customers.with_commas()} customer")

    is_ended = not rolled_back.crew(service).faults.has(fault)
    expect lines[i].contains("A rollback ends it now") == is_ended
    expect lines[i].contains("Frozen by rolling back") == is_ended
    expect lines[i].ends_with("back {plain_time_frozen(rolled_back, service)} Roll back")
      == is_ended
  }

  waiting = lines.filter_map(line => line.cut_text("Frozen by waiting").1.map(it => Text(it)))
  expect waiting.map(it => Text(it.cut_text("Frozen").0.trim()))
    == [plain_time_frozen(played.bank, service)]

  if not team.is_frozen() {
    expect text_of(tab, ".outlook")
      .ends_with(match plain_overs(played.bank, service, team.target).find(true) {
        some(hours) => "over its allowance by {calendar.moment(now + hours)}."
        none => "within its allowance for the next 30 days."
      })
  }
}

test "the pager is right about each fault, however they overlap and whatever the hour" {
  set_time_limit(120s)
  var dice = random.new(1), undos = 0
  for hour_of_day in [1, 7, 13, 20] {
    var (played, service) = pile_up_faults(edit dice, hour_of_day)
    (outage_at, rollback_at) = (dice.below(4), 1 + dice.below(3))
    tab = open_saved(played.diary)
    tab.click(css(".service-{service.name}"))
    for hour in 0..9 {
      if hour == outage_at and played.obey(service, :cause_outage) { tab.click("Cause an outage") }
      if hour == rollback_at and played.obey(service, :roll_back) {
        tab.click("Roll back {played.bank.books.team(service).releases.last()?.title else ""}")
      }

      if hour == rollback_at + 2 and played.obey(service, :undo_rollback) {
        tab.click(css(".service-{service.name}"))
        tab.click("Undo rollback")
        undos += 1
      }

      check_pager(tab, played, service)
      tab.click("+1 hour")
      played.advance()
      check_pager(tab, played, service)
    }

    tab.close()
  }

  expect undos > 0
}

test "a quarter that shipped one feature says so in the singular" {
  set_time_limit(120s)
  var orders: List<Given> = [Given { hour: quarter_start, service: :ledger, order: :release_now }]

  // An outage every fortnight keeps every team frozen from then on.
  for hour in quarter_start..calendar.quarter_end by 14 * 24 {
    for service in Service.all {
      orders.push(Given { hour, service, order: :set_target(:t99_99) })
      orders.push(Given { hour, service, order: :cause_outage })
    }
  }

  tab = open_saved(Diary { seed: first_seed, now: calendar.quarter_end, orders })
  expect text_of(tab, ".pager p span").contains("Your teams shipped 1 feature, and ")
}

import test_tabs { BrowserTab, css }
import ../first_quarter { diary_after, first_seed, quarter_after }
import ../helpers { dismiss_toasts, latest, open_console, open_saved, open_team, text_of }
import ../plain_forecast { plain_overs }
import ../world/bank { Bank, Order }
import ../world/calendar { quarter_start }
import ../world/quarter { Diary, Given }
import ../world/weather { Weather }

with test_tabs

test "the panel has the chosen team's counts and burn rates" {
  tab = open_console()
  tab.click(css(".service-cards"))
  played = quarter_after(0)
  (requests, failures) = latest(played, :cards, 720)
  figures = [requests, requests / 500, failures, requests / 500 - failures]
  expect tab.texts(css(".figures dd")) == figures.map(it => it.with_commas())
  expect tab.is_visible("Cards is free to release") and tab.is_visible("Left to spend")

  tab.click("99.99%")
  expect tab.texts(css(".burn-rates dd")) == [1, 24, 168].map(hours => {
    (asked, failed) = latest(played, :cards, hours)
    wording.times(F64(failed) / F64(asked) / 0.0001)
  })

  expect tab.texts(css(".figures dd"))[3] == (failures - requests / 10_000).with_commas()
  expect tab.is_visible("Over by")
}

test "a team that's one failure over its allowance is frozen, and 101% spent" {
  tab = open_team(:gateway, 32 * 24 + 11)
  expect text_of(tab, ".now, .service-gateway .spent, .headline")
    == "Fri 5 Feb, 20:00 | 101% spent | Gateway is frozen until Sun 28 Feb, 11:00"
  expect tab.texts(css(".figures div"))[1..] == ["Allowance 3,139", "Failures 3,140", "Over by 1"]
}

test "a team that has spent its allowance exactly is free, and 100% spent" {
  set_time_limit(120s)
  tab = open_team(:identity, 85 * 24 + 11)
  expect text_of(tab, ".now, .service-identity .spent, .headline")
    == "Tue 30 Mar, 20:00 | 100% spent | Identity is free to release"
  expect tab.texts(css(".figures div"))[1..]
    == ["Allowance 2,473", "Failures 2,473", "Left to spend 0"]
}

test "the targets in blue are the ones that freeze the team, and no other team is touched" {
  tab = open_console()
  blue = tab.texts(css(".would-freeze"))
  expect blue == ["99.9%", "99.95%", "99.99%"]
  for target in Target.all {
    tab.click(css(".targets button", text: target.label))
    expect text_of(tab, ".targets [aria-pressed=true]") == target.label
    expect text_of(tab, ".team-card.frozen .name")
      == if blue.has(target.label) { "Gateway" } else { "" }
  }
}

test "the frozen team thaws in the hour that was forecast" {
  set_time_limit(120s)
  tab = open_console()
  expect text_of(tab, ".headline") == "Gateway is frozen until Fri 8 Jan, 12:00"
  tab.click("Stop at faults")
  while text_of(tab, ".now") != "Fri 8 Jan, 11:00" {
    tab.click("+1 hour")
    expect text_of(tab, ".headline").starts_with("Gateway is frozen")
  }

  tab.click("+1 hour")
  expect text_of(tab, ".headline") == "Gateway is free to release"
}

test "the headline, the card and the chart give the plain model's thaw, for every team and target" {
  set_time_limit(120s)

  // The outages come at different hours of the last day, which the usual rate leaves out.
  orders = Service.all.map(service => Given {
    hour: quarter_start + 3 * Int(service),
    service,
    order: :cause_outage,
  })

  // After 15 hours one outage is under way and one is yet to come to light. After 22, all are over.
  thaws = [15, 22].flat_map(hours => check_thaws(diary_after(hours, orders)))
  expect thaws.has(0) and thaws.has(none) and Set.of(thaws).size > 10
}

fn check_thaws(diary: Diary) -> List<Int?> {
  (tab, bank) = (open_saved(diary), quarter.replay(diary).bank)
  var thaws = List<Int?>()
  for service in Service.all {
    tab.click(css(".service-{service.name}"))
    for target in Target.all {
      tab.click(css(".targets button", text: target.label))
      thaw = plain_overs(bank, service, target).find(false).map(hours => Int(hours))
      thaws.push(thaw)
      expect text_of(tab, ".service-{service.name} .verdict, .headline, .turn text") == match thaw {
        some(0) => "Free to release | {service.label} is free to release"
        some(hours) => {
          (date, moment) = (calendar.date(diary.now + hours), calendar.moment(diary.now + hours))
          "Frozen until {date} | {service.label} is frozen until {moment} | Thaws {date}"
        }
        none => "Frozen, no date yet | {service.label} is frozen, with no date yet"
      }
    }
  }

  tab.close()
  thaws
}

test "an outage puts the thaw back once it has come to light, to the hour that it really comes" {
  tab = open_console()
  tab.click("Cause an outage")
  expect text_of(tab, ".headline") == "Gateway is frozen until Fri 8 Jan, 12:00"

  tab.click("+1 hour")
  expect text_of(tab, ".service-gateway .verdict, .headline, .turn text")
    == "Frozen until 3 Feb | Gateway is frozen until Wed 3 Feb, 11:00 | Thaws 3 Feb"
  expect real_thaw(:gateway, :cause_outage) == "Wed 3 Feb, 11:00"
}

// When a team is first free in the first quarter, after this one order at its start.
fn real_thaw(service: Service, order: Order) -> Text {
  var bank = Bank(first_seed)
  expect bank.obey(service, order)
  while bank.books.team(service).is_frozen() { bank.advance(Weather(first_seed, bank.books.now())) }
  calendar.moment(bank.books.now())
}

test "a team that only hardening can thaw gets a date, an hour before it really does" {
  tab = open_console()
  tab.click(css(".service-fraud"))
  tab.click("99.95%")
  expect text_of(tab, ".service-fraud .verdict, .headline, .turn text")
    == "Frozen until 20 Jan | Fraud is frozen until Wed 20 Jan, 22:00 | Thaws 20 Jan"
  expect text_of(tab, ".outlook")
    .starts_with("It can release only repairs for 16 days 13 hours, counting hardening")
  expect real_thaw(:fraud, :set_target(:t99_95)) == "Wed 20 Jan, 23:00"
}

// What a team's panel says in each of some hours of the first quarter, with no orders.
fn said_hourly(service: Service, selector: Str, from: Int, hours: Int) -> List<Text> {
  tab = open_saved(diary_after(from))
  List.filled_by(hours, _ => {
    tab.click(css(".service-{service.name}"))
    said = text_of(tab, selector)
    tab.click("+1 hour")
    said
  })
}

test "two bad days in a week don't warn a free team of a freeze" {
  // These are Fri 22 Jan, from 12:00 to 16:00.
  line: Text = "At its usual failure rate, it will stay within its allowance for the next 30 days."
  expect said_hourly(:payments, ".outlook", 18 * 24 + 3, 5) == List.filled(5, line)
}

test "two bad days in a week don't cost a frozen team its date" {
  set_time_limit(120s)

  // These are Sat 13 Mar, from 15:00 to 23:00.
  expect said_hourly(:ledger, ".headline", 68 * 24 + 6, 9)
    == [19, 19, 18, 18, 18, 19, 21, 22, 21].map(
      hour => Text("Ledger is frozen until Mon 5 Apr, {hour}:00")
    )
}

test "a team that had an outage on four days running has a date, and thaws in just that hour" {
  set_time_limit(120s)
  orders = List.filled_by(4, day => Given {
    hour: quarter_start + day * 24,
    service: :cards,
    order: :cause_outage,
  })

  diary = diary_after(4 * 24, orders)
  tab = open_saved(diary)
  tab.click(css(".service-cards"))
  expect text_of(tab, ".now, .headline")
    == "Fri 8 Jan, 09:00 | Cards is frozen until Fri 5 Feb, 12:00"

  var played = quarter.replay(diary)
  usual = played.bank.books.team(:cards).usual_rate()
  expect usual.failures == 58 and usual.requests == 139_150
  while played.bank.books.team(:cards).is_frozen() { played.advance() }
  expect calendar.moment(played.now()) == "Fri 5 Feb, 12:00"
}

// Clicks a target, and returns whether the team then has it.
fn takes(tab: BrowserTab, label: Str) -> Bool {
  tab.click(css(".targets button", text: label))
  text_of(tab, ".targets [aria-pressed=true]") == label
}

test "a release under a looser target binds the team for a week, through Adopt and a reload" {
  set_time_limit(120s)
  tab = open_console()
  expect takes(tab, "99.5%") and tab.count(css(".bond, .barred")) == 0
  tab.click("Release now")
  saved = tab.stored(:local, "quarter")
  stricter = Target.all[1..].map(it => Text(it.label))
  expect stricter.all(label => not takes(tab, label)) and tab.stored(:local, "quarter") == saved
  expect tab.texts(css(".barred")) == stricter
  expect tab.is_visible("Gateway is bound, so it can't have 99.99% until Mon 11 Jan, 09:00.")
  why = "Bound to 99.5% or looser until Mon 11 Jan, 09:00, because “Open banking links” went out under that target within 7 days of a stricter one."
  expect text_of(tab, ".bond") == why

  dismiss_toasts(tab)
  tab.click("Features or customers")
  tab.click("Adopt 99.95%")
  expect tab.texts(css(".team-card .target")) == [Text("99.5%")] + List.filled(5, Text("99.95%"))
  expect tab.is_visible("Gateway is bound, and can't have 99.95% yet. Every other team has it now.")

  tab.reload()
  expect text_of(tab, ".bond") == why

  tab.click("Stop at faults")
  for _ in 0..6 { tab.click("+1 day") }
  for _ in 0..23 { tab.click("+1 hour") }
  expect text_of(tab, ".now") == "Mon 11 Jan, 08:00" and not takes(tab, "99.9%")
  expect text_of(tab, ".bond").contains("until Mon 11 Jan, 09:00")
    and not text_of(tab, ".bond").contains("Open banking links")

  tab.click("+1 hour")
  expect tab.count(css(".bond, .barred")) == 0 and takes(tab, "99.9%")
}

test "loosening alone binds nothing, but a feature that goes out in its slot does" {
  tab = open_console()
  expect takes(tab, "99.5%") and takes(tab, "99.9%")
  expect text_of(tab, ".headline").starts_with("Gateway is frozen")

  expect takes(tab, "99.8%")
  tab.click("+1 hour")
  expect text_of(tab, ".bond")
    .starts_with("Bound to 99.8% or looser until Mon 11 Jan, 09:00, because “Open banking links”")
  expect not takes(tab, "99.85%") and takes(tab, "99.5%") and takes(tab, "99.8%")
}

test "a stricter target that's only tried within an hour binds nothing" {
  tab = open_console()
  tab.click(css(".service-ledger"))
  expect takes(tab, "99.99%") and takes(tab, "99.9%")
  tab.click("Release now")
  expect text_of(tab, ".shipped") == "1" and tab.count(css(".bond")) == 0 and takes(tab, "99.95%")
}

import test_tabs { BrowserTab, css }
import ../helpers { latest, open_console, open_saved, quarter_after, text_of }
import ../rules/allowance { Tally }
import ../world/calendar { quarter_start }
import ../world/quarter { Diary, Given }

with test_tabs

test "the panel has the chosen team's counts and burn rates" {
  tab = open_console()
  tab.click(css(".service-cards"))
  played = quarter_after(0)
  (requests, failures) = latest(played, :cards, 720)
  figures = [requests, requests / 500, failures, requests / 500 - failures]
  expect tab.texts(css(".figures dd")) == figures.map(it => it.with_commas())
  expect tab.is_visible("Cards is free to release") and tab.is_visible("Left to spend")

  tab.click("99.99%")
  expect tab.texts(css(".burn-rates dd")) == [1, 24, 168].map(hours => {
    (asked, failed) = latest(played, :cards, hours)
    wording.times(F64(failed) / F64(asked) / 0.0001)
  })

  expect tab.texts(css(".figures dd"))[3] == (failures - requests / 10_000).with_commas()
  expect tab.is_visible("Over by")
}

test "the targets in blue are the ones that freeze the team, and no other team is touched" {
  tab = open_console()
  blue = tab.texts(css(".would-freeze"))
  expect blue == ["99.9%", "99.95%", "99.99%"]
  for target in Target.all {
    tab.click(css(".targets button", text: target.label))
    expect text_of(tab, ".targets [aria-pressed=true]") == target.label
    expect text_of(tab, ".team-card.frozen .name")
      == if blue.has(target.label) { "Gateway" } else { "" }
  }
}

test "the frozen team thaws in the hour that was forecast" {
  set_time_limit(120s)
  tab = open_console()
  expect text_of(tab, ".headline") == "Gateway is frozen until Fri 8 Jan, 12:00"
  tab.click("Stop at faults")
  while text_of(tab, ".now") != "Fri 8 Jan, 11:00" {
    tab.click("+1 hour")
    expect text_of(tab, ".headline").starts_with("Gateway is frozen")
  }

  tab.click("+1 hour")
  expect text_of(tab, ".headline") == "Gateway is free to release"
}

// The hours until a team is within its allowance, worked out from README.md and none of the rules'
// code. It's 0 for a team that's free, and none if a month isn't enough.
fn plain_thaw(past: [Tally], failures_per_10k: Int) -> Int? {
  week = past[past.size - 168..]
  days = week.chunks(24).map(day => (day.sum(it => it.failures), day.sum(it => it.requests)))
  (usual_failures, usual_requests) = days.sorted_by(day => day.0 * 1_000_000_000_000 / day.1)[3]

  var new_requests = 0
  for ahead in 0..=720 {
    kept = past[past.size - 720 + ahead..]
    failures = kept.sum(it => it.failures) + new_requests * usual_failures / usual_requests
    if failures * 10_000 <= (kept.sum(it => it.requests) + new_requests) * failures_per_10k {
      return ahead
    }

    new_requests += week[ahead % 168].requests
  }

  none
}

test "the headline, the card and the chart give the plain model's thaw, for every team and target" {
  set_time_limit(120s)

  // The outages come at different hours of the last day, which makes that day an unusual one.
  orders = Service.all.map(service => Given {
    hour: quarter_start + 3 * Int(service),
    service,
    order: :cause_outage,
  })

  diary = Diary { seed: 30, now: quarter_start + 22, orders }
  (tab, books) = (open_saved(diary), quarter.replay(diary).bank.books)
  var thaws = List<Int?>()
  for service in Service.all {
    tab.click(css(".service-{service.name}"))
    for target in Target.all {
      tab.click(css(".targets button", text: target.label))
      thaw = plain_thaw(books.team(service).account.hours, target.failures_per_10k)
      thaws.push(thaw)
      expect text_of(tab, ".service-{service.name} .verdict, .headline, .turn text") == match thaw {
        some(0) => "Free to release | {service.label} is free to release"
        some(hours) => {
          (date, moment) = (calendar.date(diary.now + hours), calendar.moment(diary.now + hours))
          "Frozen until {date} | {service.label} is frozen until {moment} | Thaws {date}"
        }
        none => "Frozen, no date yet | {service.label} is frozen, with no date yet"
      }
    }
  }

  expect thaws.has(0) and thaws.has(none) and Set.of(thaws).size > 10
}

test "a team that hardening will thaw isn't told that its freeze has no end" {
  order = Given { hour: quarter_start, service: :fraud, order: :set_target(:t99_95) }
  later = quarter.replay(Diary { seed: 30, now: quarter_start + 398, orders: [order] })
  expect not later.bank.books.team(:fraud).is_frozen()

  tab = open_saved(Diary { seed: 30, orders: [order] })
  tab.click(css(".service-fraud"))
  expect text_of(tab, ".service-fraud .verdict, .headline")
    == "Frozen, no date yet | Fraud is frozen, with no date yet"
  expect text_of(tab, ".outlook").contains("hardening")
}

// Clicks a target, and returns whether the team then has it.
fn takes(tab: BrowserTab, label: Str) -> Bool {
  tab.click(css(".targets button", text: label))
  text_of(tab, ".targets [aria-pressed=true]") == label
}

test "a release under a looser target binds the team for a week, through Adopt and a reload" {
  set_time_limit(120s)
  tab = open_console()
  expect takes(tab, "99.5%") and tab.count(css(".bond, .barred")) == 0
  tab.click("Release now")
  saved = tab.stored(:local, "quarter")
  stricter = Target.all[1..].map(it => Text(it.label))
  expect stricter.all(label => not takes(tab, label)) and tab.stored(:local, "quarter") == saved
  expect tab.texts(css(".barred")) == stricter
  expect tab.is_visible("Gateway is bound, so it can't have 99.99% until Mon 11 Jan, 09:00.")
  why = "Bound to 99.5% or looser until Mon 11 Jan, 09:00, because “Open banking links” went out under that target within 7 days of a stricter one."
  expect text_of(tab, ".bond") == why

  tab.click("Features or customers")
  tab.click("Adopt 99.95%")
  expect tab.texts(css(".team-card .target")) == [Text("99.5%")] + List.filled(5, Text("99.95%"))
  expect tab.is_visible("Gateway is bound, and can't have 99.95% yet. Every other team has it now.")

  tab.reload()
  expect text_of(tab, ".bond") == why

  tab.click("Stop at faults")
  for _ in 0..6 { tab.click("+1 day") }
  for _ in 0..23 { tab.click("+1 hour") }
  expect text_of(tab, ".now") == "Mon 11 Jan, 08:00" and not takes(tab, "99.9%")
  expect text_of(tab, ".bond").contains("until Mon 11 Jan, 09:00")
    and not text_of(tab, ".bond").contains("Open banking links")

  tab.click("+1 hour")
  expect tab.count(css(".bond, .barred")) == 0 and takes(tab, "99.9%")
}

test "loosening alone binds nothing, but a feature that goes out in its slot does" {
  tab = open_console()
  expect takes(tab, "99.5%") and takes(tab, "99.9%")
  expect text_of(tab, ".headline").starts_with("Gateway is frozen")

  expect takes(tab, "99.8%")
  tab.click("+1 hour")
  expect text_of(tab, ".bond")
    .starts_with("Bound to 99.8% or looser until Mon 11 Jan, 09:00, because “Open banking links”")
  expect not takes(tab, "99.85%") and takes(tab, "99.5%") and takes(tab, "99.8%")
}

test "a stricter target that's only tried within an hour binds nothing" {
  tab = open_console()
  tab.click(css(".service-ledger"))
  expect takes(tab, "99.99%") and takes(tab, "99.9%")
  tab.click("Release now")
  expect text_of(tab, ".shipped") == "1" and tab.count(css(".bond")) == 0 and takes(tab, "99.95%")
}

import test_tabs { css }
import ../first_quarter { quarter_after }
import ../helpers { latest, open_console, text_of }
import ../rules/allowance { Tally }
import ../rules/forecast { Basis }
import ../rules/plans { Plans }

with test_tabs

test "each card shows its own team's month, and its last day's burn rate" {
  tab = open_console()
  tab.click("+1 day")
  played = quarter_after(24)
  for i, one_in in [1000, 1000, 500, 500, 500, 1000] {
    service = Service.all[i]
    (requests, failures) = latest(played, service, 720)
    expect text_of(tab, ".service-{service.name} .spent")
      == "{failures * 100 / (requests / one_in)}% spent"

    (day_requests, day_failures) = latest(played, service, 24)
    rate = F64(day_failures * one_in) / F64(day_requests)
    expect text_of(tab, ".service-{service.name} .burn") == "{rate.to_fixed(1)}×"
  }
}

test "the first screen has one frozen team, with the day that it thaws" {
  tab = open_console()
  expect text_of(tab, ".team-card.frozen .name") == "Gateway"
  expect tab.texts(css(".team-card .verdict"))
    == ["Frozen until 8 Jan"] + List.filled(5, Text("Free to release"))
  expect tab.attribute(css(".service-identity .fill"), "style") == "width: 73%;"
}

test "a card warns when its allowance is running low, or burning too fast" {
  tab = open_console()
  expect tab.count(css(".team-card.low")) == 0 and tab.count(css(".hot")) == 0

  // At 99.85%, the gateway's 3,840 failures are 82% of its allowance.
  tab.click("99.85%")
  tab.click("+1 day")
  tab.click("+1 day")
  expect text_of(tab, ".team-card.low .name") == "Gateway"
  expect text_of(tab, ".service-ledger .hot") == "1.6×" and tab.count(css(".hot")) == 1
}

test "a thaw at midnight is dated the day that begins then" {
  // The month runs from 2 Nov to midnight on 2 Dec, and its first day ages out on 2 Dec.
  dates = [22, 23].map(bad_hour => {
    var team = Team(:t99_9)
    for hour in 0..720 {
      team.record(
        Tally { requests: 1000, failures: if hour == bad_hour { 1000 } else { 0 } },
        had_fault: false,
      )
    }

    thaw(team, Basis(team, Plans {}).forecast())
  })

  expect dates == ["Frozen until 2 Dec", "Frozen until 3 Dec"]
}

test "a card that has the focus says what its service does, and what its flame means" {
  tab = open_console()
  tab.focus(css(".service-payments"))
  tab.press("tab")
  test_tabs.wait(1s)
  expect text_of(tab, "[role=tooltip]")
    == "Issues and controls cards. The flame is the last day's burn rate."
}

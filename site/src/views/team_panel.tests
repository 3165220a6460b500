import test_tabs { css }
import ../helpers { latest, open_console, quarter_after, text_of }

with test_tabs

test "the panel has the chosen team's counts and burn rates" {
  tab = open_console()
  tab.click(css(".service-cards"))
  played = quarter_after(0)
  (requests, failures) = latest(played, :cards, 720)
  figures = [requests, requests / 500, failures, requests / 500 - failures]
  expect tab.texts(css(".figures dd")) == figures.map(it => it.with_commas())
  expect tab.is_visible("Cards is free to release") and tab.is_visible("Left to spend")

  tab.click("99.99%")
  expect tab.texts(css(".burn-rates dd")) == [1, 24, 168].map(hours => {
    (asked, failed) = latest(played, :cards, hours)
    wording.times(F64(failed) / F64(asked) / 0.0001)
  })

  expect tab.texts(css(".figures dd"))[3] == (failures - requests / 10_000).with_commas()
  expect tab.is_visible("Over by")
}

test "the targets in blue are the ones that freeze the team, and no other team is touched" {
  tab = open_console()
  blue = tab.texts(css(".would-freeze"))
  expect blue == ["99.9%", "99.95%", "99.99%"]
  for target in Target.all {
    tab.click(css(".targets button", text: target.label))
    expect text_of(tab, ".targets [aria-pressed=true]") == target.label
    expect text_of(tab, ".team-card.frozen .name")
      == if blue.has(target.label) { "Gateway" } else { "" }
  }
}

test "the frozen team thaws in the hour that was forecast" {
  tab = open_console()
  expect text_of(tab, ".headline") == "Gateway is frozen until Fri 8 Jan, 12:00"
  tab.click("Stop at faults")
  while text_of(tab, ".now") != "Fri 8 Jan, 11:00" {
    tab.click("+1 hour")
    expect text_of(tab, ".headline").starts_with("Gateway is frozen")
  }

  tab.click("+1 hour")
  expect text_of(tab, ".headline") == "Gateway is free to release"
}

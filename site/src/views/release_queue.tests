import test_tabs { css }
import ../first_quarter { diary_after }
import ../helpers { open_console, open_saved, open_team, text_of }
import ../world/calendar { quarter_start }
import ../world/quarter { Diary, Given }

with test_tabs

test "a frozen team's feature is refused, until a looser target lets it out" {
  tab = open_console()
  titles = tab.texts(css(".queue .title"))
  expect text_of(tab, ".queue .stage") == "Held | Held | Held"

  tab.click("Release now")
  expect tab.is_visible("Gateway is over its allowance, so it can release only repairs.")
  expect text_of(tab, ".shipped") == "0" and tab.texts(css(".queue .title")) == titles

  tab.click("99.8%")
  tab.click("Release now")
  expect tab.is_visible("Gateway released “{titles[0]}”.")
  expect text_of(tab, ".shipped") == "1"
  expect text_of(tab, ".queue .stage") == "Ready | Ready | 0% built"
  expect tab.texts(css(".queue .title"))[..2] == titles[1..]

  tab.click("Release now")
  tab.click("Release now")
  expect tab.is_disabled("Release now") and text_of(tab, ".shipped") == "3"
  expect text_of(tab, ".queue .stage") == "0% built | Planned | Planned"
  expect titles[2] == "Push receipts"
  expect text_of(tab, ".queue .title") == "Faster app start v2 | Partner API v2 | Offline mode v2"
}

test "each of a team's next features has its risk and its stage" {
  tab = open_team(:ledger, 0)
  expect text_of(tab, ".queue .title") == "Shared tabs v2 | Early payday v2 | Tax export v2"
  expect text_of(tab, ".queue .risk") == "High risk | High risk | Some risk"
  expect text_of(tab, ".queue .stage") == "Ready | 74% built | Planned"
}

test "an outage at the ledger freezes the ledger, and costs the teams before it nothing" {
  (tab, calm) = (open_console(), open_console(browser: "other"))
  tab.click(css(".service-ledger"))
  tab.click("Cause an outage")
  expect tab.is_disabled("Cause an outage")
  for _ in 0..4 {
    tab.click("+1 hour")
    calm.click("+1 hour")
  }

  expect text_of(tab, ".team-card.frozen .name") == "Gateway | Ledger"
  expect tab.texts(css(".spent"))[..5] == calm.texts(css(".spent"))[..5]
  expect not tab.is_disabled("Cause an outage")
}

test "each team's queue and controls follow its own freeze, and act on that team alone" {
  orders =
    Service.all.map(service => Given { hour: quarter_start, service, order: :set_target(:t99_99) })
  tab = open_saved(diary_after(5 * 24, orders))
  for done, service in Service.all {
    tab.click(css(".service-{service.name}"))
    title = tab.texts(css(".queue .title"))[0]
    tab.click("Release now")
    expect tab.texts(css(".queue .stage"))[0] == "Held" and text_of(tab, ".shipped") == "{done}"

    tab.click(css(".targets button", text: "99.5%"))
    expect tab.texts(css(".team-card.frozen .name"))
      == Service.all[done + 1..].map(it => Text(it.label))
    expect tab.texts(css(".queue .stage"))[0] == "Ready"

    tab.click("Release now")
    expect tab.is_visible("{service.label} released “{title}”.")
    expect not tab.texts(css(".queue .title")).has(title)
      and text_of(tab, ".shipped") == "{done + 1}"
  }
}

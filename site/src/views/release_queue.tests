import test_tabs { css }
import ../helpers { open_console, text_of }

with test_tabs

test "a frozen team's feature is refused, until a looser target lets it out" {
  tab = open_console()
  titles = tab.texts(css(".queue .title"))
  expect text_of(tab, ".queue .stage") == "Held | Held | Held"

  tab.click("Release now")
  expect tab.is_visible("Gateway is over its allowance, so it can release only repairs.")
  expect text_of(tab, ".shipped") == "0" and tab.texts(css(".queue .title")) == titles

  tab.click("99.8%")
  tab.click("Release now")
  expect tab.is_visible("Gateway released “{titles[0]}”.")
  expect text_of(tab, ".shipped") == "1"
  expect text_of(tab, ".queue .stage") == "Ready | Ready | 0% built"
  expect tab.texts(css(".queue .title"))[..2] == titles[1..]

  tab.click("Release now")
  tab.click("Release now")
  expect tab.is_disabled("Release now") and text_of(tab, ".shipped") == "3"
  expect text_of(tab, ".queue .stage") == "0% built | Planned | Planned"
  expect titles[2] == "Push receipts"
  expect text_of(tab, ".queue .title") == "Faster app start v2 | Partner API v2 | Offline mode v2"
}

test "an outage at the ledger freezes the ledger, and costs the teams before it nothing" {
  (tab, calm) = (open_console(), open_console(browser: "other"))
  tab.click(css(".service-ledger"))
  tab.click("Cause an outage")
  expect tab.is_disabled("Cause an outage")
  for _ in 0..4 {
    tab.click("+1 hour")
    calm.click("+1 hour")
  }

  expect text_of(tab, ".team-card.frozen .name") == "Gateway | Ledger"
  expect tab.texts(css(".spent"))[..5] == calm.texts(css(".spent"))[..5]
  expect not tab.is_disabled("Cause an outage")
}

import test_tabs { css }
import ../helpers { open_console, text_of }

with test_tabs

test "the history lists what the lead did and what came of it, newest first" {
  tab = open_console()
  tab.click("99.8%")
  tab.click("99.8%")
  tab.click("99.9%")
  tab.click("99.8%")
  title = tab.texts(css(".queue .title"))[0]
  tab.click("Release now")

  // The release has bound the team, so this is refused, and isn't listed.
  tab.click("99.9%")
  tab.click("History")
  expect tab.texts(css(".history td:nth-child(4)"))[..7] == [
    "Gateway released “{title}”.",
    "Gateway came back within its allowance, and may release again.",
    "You set the Gateway target to 99.8%.",
    "Gateway went over its allowance, and was frozen.",
    "You set the Gateway target to 99.9%.",
    "Gateway came back within its allowance, and may release again.",
    "You set the Gateway target to 99.8%.",
  ]
  expect tab.texts(css(".history .badge"))[..5] == ["Feature", "Thaw", "Target", "Freeze", "Target"]
  expect tab.texts(css(".history td:nth-child(1)"))[6] == "Mon 4 Jan, 09:00"
  expect tab.texts(css(".history td:nth-child(1)"))[7] != "Mon 4 Jan, 09:00"
}

test "a search finds one feature's story, and the pager repeats the latest news" {
  tab = open_console()
  tab.click("+1 day")
  tab.click("+1 day")
  tab.click("Roll back Early payday v2")
  expect text_of(tab, ".latest") == "Tue 5 Jan, 16:00: Ledger rolled back “Early payday v2”."

  tab.click("History")
  tab.type(css(".history input[type=search]"), "Early payday v2")
  test_tabs.wait(1s)
  expect text_of(tab, ".history .badge") == "Rollback | Fault | Feature"
  expect text_of(tab, ".history td:nth-child(2)") == "Ledger | Ledger | Ledger"
}

import test_tabs { css }
import ../first_quarter { diary_after }
import ../helpers { open_console, open_saved, open_team, press_times, search_history, text_of }

with test_tabs

test "the history lists what the lead did and what came of it, newest first" {
  tab = open_console()
  tab.click("99.8%")
  tab.click("99.8%")
  tab.click("99.9%")
  tab.click("99.8%")
  title = tab.texts(css(".queue .title"))[0]
  tab.click("Release now")

  // The release has bound the team, so this is refused, and isn't listed.
  tab.click("99.9%")
  tab.click("History")
  expect tab.texts(css(".history td:nth-child(4)"))[..7] == [
    "Gateway released “{title}”.",
    "Gateway came back within its allowance, and may release again.",
    "You set the Gateway target to 99.8%.",
    "Gateway went over its allowance, and was frozen.",
    "You set the Gateway target to 99.9%.",
    "Gateway came back within its allowance, and may release again.",
    "You set the Gateway target to 99.8%.",
  ]
  expect tab.texts(css(".history .badge"))[..5] == ["Feature", "Thaw", "Target", "Freeze", "Target"]
  expect tab.texts(css(".history td:nth-child(1)"))[6] == "Mon 4 Jan, 09:00"
  expect tab.texts(css(".history td:nth-child(1)"))[7] != "Mon 4 Jan, 09:00"
}

test "a search finds one feature's story, and the pager repeats the latest news" {
  tab = open_console()
  tab.click("+1 day")
  tab.click("+1 day")
  tab.click("Roll back Early payday v2")
  expect text_of(tab, ".latest") == "Tue 5 Jan, 16:00: Ledger rolled back “Early payday v2”."

  search_history(tab, "Early payday v2")
  expect text_of(tab, ".history .badge") == "Rollback | Fault | Feature"
  expect text_of(tab, ".history td:nth-child(2)") == "Ledger | Ledger | Ledger"
}

test "an outage is announced as it's caused, and listed with its fix" {
  tab = open_team(:cards, 0)
  tab.click("Cause an outage")
  expect tab.is_visible("Cards will fail about 15% of its requests for the next 4 hours.")

  press_times(tab, "h", 4)
  search_history(tab, "outage")
  expect tab.texts(css(".history td")).chunks(4).map(row => row.join(" | ")) == [
    "Mon 4 Jan, 13:00 | Cards | Fix | Cards released a fix for “Outage”.",
    "Mon 4 Jan, 10:00 | Cards | Fault | Cards had an outage.",
  ]
}

test "a frozen team's hardening is listed every three days, and its jobs come round again" {
  tab = open_saved(diary_after(2 * 24 + 6))
  search_history(tab, "repair")
  expect text_of(tab, ".now") == "Wed 6 Jan, 15:00"
  expect tab.texts(css(".history td:nth-child(1)"))
    == [
      "Wed 6 Jan", "Sun 3 Jan", "Thu 31 Dec", "Mon 28 Dec", "Fri 25 Dec", "Tue 22 Dec",
      "Sat 19 Dec",
    ].map(day => Text("{day}, 15:00"))
  expect tab.texts(css(".history td:nth-child(2)")) == List.filled(7, Text("Gateway"))
  expect tab.texts(css(".history .badge")) == List.filled(7, Text("Hardening"))

  details = tab.texts(css(".history td:nth-child(4)"))
  expect details[0] == "Gateway released the repair “Retry timeouts”." and details[6] == details[0]
  expect details[1] == "Gateway released the repair “Test the failover”."
}

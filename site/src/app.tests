import test_tabs { wait }
import ./helpers { open_console, text_of }

with test_tabs

test "the clock moves only while it's playing, at the chosen speed" {
  tab = open_console()
  wait(2s)
  expect text_of(tab, ".clock > *:not(progress)") == "Mon 4 Jan, 09:00 | Day 1 of 91"

  tab.click("Slow")
  tab.click("Play")
  wait(2300ms)
  tab.click("Pause")
  wait(2s)
  expect text_of(tab, ".now") == "Mon 4 Jan, 13:00"
}

test "the clock can be stepped by an hour or a day" {
  tab = open_console()
  tab.click("+1 day")
  tab.click("+1 hour")
  expect text_of(tab, ".clock > *:not(progress)") == "Tue 5 Jan, 10:00 | Day 2 of 91"
}

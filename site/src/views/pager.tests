import test_tabs { BrowserTab, css, wait }
import ../helpers { latest, open_console, open_saved, quarter_after, text_of }
import ../world/calendar { quarter_start }
import ../world/quarter { Diary, Given }

with test_tabs

// The first visit's first fault is noticed after 31 hours.
fn play_to_first_fault() -> BrowserTab {
  tab = open_console()
  tab.click("Fast")
  tab.click("Play")
  wait(3s)
  tab
}

test "the clock stops at a fault, and the pager says what it's costing" {
  tab = play_to_first_fault()
  expect text_of(tab, ".now") == "Tue 5 Jan, 16:00" and tab.is_visible("Play")
  expect text_of(tab, ".headline") == "Ledger is free to release"

  // The ledger has 571 failures to spare. At this rate the evening takes some 420 and the
  // night 140.
  expect latest(quarter_after(31), :ledger, 1) == (3504, 67)
  expect text_of(tab, ".incident span")
    == "Ledger is failing 1.9% of its requests since releasing “Early payday v2”. If the fault goes on, the allowance runs out in 18 hours. A fix is due in 4 hours. A rollback ends it now, but loses the feature."
}

test "a rollback ends the fault, takes the feature off the score and spares customers" {
  tab = play_to_first_fault()
  expect text_of(tab, ".shipped") == "10"
  tab.click(css(".incident button"))
  expect text_of(tab, ".shipped") == "9" and tab.is_visible("No faults at the moment.")

  tab.click("+1 hour")
  charged = (text_of(tab, ".at-ledger .charged").strip_prefix("−") else "0").to_int()
  expect (charged else 99) <= 3 and latest(quarter_after(32), :ledger, 1).1 > 40
}

test "playing on lets the team fix the fault, without stopping for it again" {
  tab = play_to_first_fault()
  tab.click("+1 day")
  expect text_of(tab, ".now") == "Wed 6 Jan, 16:00" and tab.is_visible("No faults at the moment.")
}

test "the clock runs through faults once it's told not to stop" {
  tab = open_console()
  tab.click("Stop at faults")
  tab.click("+1 day")
  tab.click("+1 day")
  expect text_of(tab, ".now") == "Wed 6 Jan, 09:00"
}

test "an outage pages too, but can't be rolled back" {
  tab = open_console()
  tab.click("Cause an outage")
  tab.click("+1 day")
  expect text_of(tab, ".now") == "Mon 4 Jan, 10:00"
  expect text_of(tab, ".incident")
    .ends_with("in an outage. It's already over its allowance. A fix is due in 3 hours.")
  expect tab.count(css(".incident button")) == 0
}

test "a fault that stops the clock brings the pager into view" {
  tab = open_console()
  tab.resize(390, 700)
  tab.click("Cause an outage")
  expect tab.bounding_box(css(".pager")).y < 0.0
  tab.click("+1 hour")
  wait(1s)
  expect tab.bounding_box(css(".pager")).y >= 0.0
}

test "with three faults at once, a rollback takes the feature that it names, and is saved" {
  tab = open_console()
  tab.click("+1 day")
  for _ in 0..6 { tab.click("+1 hour") }
  for name in ["ledger", "cards"] {
    tab.click(css(".service-{name}"))
    tab.click("Cause an outage")
  }

  tab.click("+1 hour")
  expect text_of(tab, ".headline") == "Cards is free to release"
  expect text_of(tab, ".outlook").starts_with("If the fault goes on")
  [cards, ledger] = tab.texts(css(".incident strong")) else panic("two teams have faults")
  expect cards.starts_with("Cards") and cards.contains("in an outage")
  expect ledger.starts_with("Ledger") and ledger.contains("since releasing “Early payday v2”")

  tab.click("Roll back Early payday v2")
  tab.reload()
  expect text_of(tab, ".shipped") == "9" and tab.count(css(".incident button")) == 0
  expect tab.count(css(".incident")) == 2
}

// “Early payday v2” fails 1.5% of the ledger's requests, from 30 hours into the quarter until 35.
fn ledger_with_outage(began: Int, now: Int) -> BrowserTab {
  outage = Given { hour: quarter_start + began, service: :ledger, order: :cause_outage }
  open_saved(Diary { seed: 30, now: quarter_start + now, orders: [outage] })
}

test "a feature isn't blamed for an outage that its rollback wouldn't end" {
  expect ledger_with_outage(31, 32).texts(css(".incident strong")) == [
    "Ledger is failing about 1.5% of its requests since releasing “Early payday v2”.",
    "Ledger is failing about 15.0% of its requests in an outage.",
  ]
}

test "a fault that's first seen in a quiet hour isn't called harmless" {
  release = Given { hour: quarter_start + 66, service: :ledger, order: :release_now }
  diary = Diary { seed: 22, now: quarter_start + 67, orders: [release] }
  expect latest(quarter.replay(diary), :ledger, 1) == (84, 0)

  tab = open_saved(diary)
  tab.click(css(".service-ledger"))
  expect text_of(tab, ".incident").starts_with("Ledger is failing about 1.0% of its requests")
  expect text_of(tab, ".outlook").starts_with("If the fault goes on, the allowance runs out in")
}

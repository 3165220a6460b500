import test_tabs { BrowserTab, css }
import ../first_quarter {
  early_payday_hour, merchant_scores_hour, one_use_numbers_hour, spending_trends_hour,
}
import ../helpers {
  open_console, open_fraud_with_two_faults, open_saved, open_team, press_times, rules_shown,
  text_of,
}
import ../world/calendar { quarter_end, quarter_start }
import ../world/quarter { Diary, Given }

with test_tabs

fn latest_history(tab: BrowserTab, count: Int) -> List<Text> {
  tab.click("History")
  tab.texts(css(".history td:nth-child(4)"))[..count].list()
}

test "a rule is one team's until it's given to all, is the same in every tab, and ends with the quarter" {
  (tab, other) = (open_console(), open_console())
  expect rules_shown(tab) == List.filled(6, Text("Ask me"))

  tab.click("Wait for the fix")
  expect rules_shown(other) == List.filled(5, Text("Ask me")) + [Text("Wait for the fix")]

  tab.click("Give it to every team")
  expect tab.is_visible("Every team's rule is now Wait for the fix.")
  other.reload()
  expect rules_shown(other) == List.filled(6, Text("Wait for the fix"))

  // Ledger had the rule already, so it's listed just once.
  expect latest_history(tab, 6)
    == ["Fraud", "Cards", "Payments", "Identity", "Gateway", "Ledger"].map(
      team => Text("You set the {team} rule to Wait for the fix.")
    )
  expect tab.texts(css(".history .badge"))[..6] == List.filled(6, Text("Rule"))

  tab.click("Start over")
  tab.click("Restart this quarter")
  tab.click("Discard this quarter")
  expect rules_shown(tab) == List.filled(6, Text("Ask me"))
}

test "the line under a team's rule says what the rule does" {
  // The team after the last is the first.
  tab = open_team(:ledger, 0)
  tab.press("t")
  expect text_of(tab, ".headline").starts_with("Gateway")
  expect text_of(tab, ".rule-picker small") == "Each faulty feature is left to you."

  for (rule, line) in [
    ("Wait for the fix", "It never rolls back, and doesn't stop the clock to ask."),
    ("Save frozen time", "It rolls back when that means less time frozen."),
    ("Always roll back", "It withdraws every feature that's known to be faulty."),
  ] {
    tab.click(rule)
    expect text_of(tab, ".rule-picker small") == line
  }
}

test "Save frozen time rolls back at once, and goes on after a reload" {
  set_time_limit(120s)
  tab = open_team(:ledger, spending_trends_hour)
  tab.click("Save frozen time")
  expect text_of(tab, ".latest")
    == "Tue 12 Jan, 16:00: Ledger rolled back “Spending trends v2” by its rule, Save frozen time."

  tab.reload()
  tab.click("Stop at faults")
  press_times(tab, "d", 83)
  expect text_of(tab, ".standings tr:has(.yours) td:not(:last-child)") == "You | 200 | 38,117 | 107"

  tab.click("Team forecast")
  expect Rule.all.all(rule => tab.is_disabled(rule.label))
    and tab.is_disabled("Give it to every team")
}

test "a rule works for a frozen team, even to save three hours" {
  tab = open_team(:cards, one_use_numbers_hour)
  tab.click("99.9%")
  tab.click("Save frozen time")
  expect text_of(tab, ".latest").contains("Cards rolled back “One-use numbers v2” by its rule")
}

test "an outage stops the clock under any rule, and every spell that it freezes is priced" {
  tab = open_team(:payments, 0)
  tab.click("Always roll back")
  tab.click("Cause an outage")
  tab.click("+1 day")
  expect text_of(tab, ".now") == "Mon 4 Jan, 10:00"
  expect text_of(tab, ".prices dd") == "1,120 customers | 7 days 16 hours"
}

test "the clock stops for a team on Ask me, and for no other" {
  tab = open_team(:ledger, 24)
  tab.click("Wait for the fix")
  tab.click("+1 day")
  expect text_of(tab, ".now") == "Wed 6 Jan, 09:00"
  for _ in 0..2 { tab.click("+1 day") }
  expect text_of(tab, ".now, .headline") == "Thu 7 Jan, 14:00 | Cards is free to release"
  expect latest_history(tab, 20).has("Ledger began failing requests after “Early payday v2”.")
}

test "with Save frozen time for every team, the clock never stops" {
  set_time_limit(120s)
  tab = open_console()
  tab.click("Save frozen time")
  tab.click("Give it to every team")
  press_times(tab, "d", 91)
  expect text_of(tab, ".now") == calendar.moment(quarter_end)
  expect text_of(tab, ".scoreboard dd") == "225 | 32,119"
}

test "trying a target, or choosing the same rule again, loses no feature until the hour ends" {
  rule = Given { hour: quarter_start, service: :fraud, order: :set_rule(:save_frozen_time) }
  tab = open_team(:fraud, merchant_scores_hour, orders: [rule])
  expect text_of(tab, ".now") == "Thu 7 Jan, 15:00"
  expect tab.texts(css(".incident:last-child .prices dd"))[1..] == ["No time", "No time"]

  tab.click("99.9%")
  saved = tab.stored(:local, "quarter")
  tab.click("Save frozen time")
  expect tab.stored(:local, "quarter") == saved
  expect text_of(tab, ".incident:last-child .prices dd")
    == "471 customers | 11 days 22 hours | No time"

  tab.click("+1 hour")
  expect latest_history(tab, 1)
    == ["Fraud rolled back “Merchant scores v2” by its rule, Save frozen time."]
  expect tab.texts(css(".history td:nth-child(1)"))[0] == "Thu 7 Jan, 16:00"
}

test "a bound team's rule takes the newer feature first, and prices again" {
  tab = open_fraud_with_two_faults(:t99_9)
  expect text_of(tab, ".now") == "Fri 15 Jan, 10:00"
  expect text_of(tab, ".prices dd")
    == "497 customers | 734 customers | 11 days 2 hours | 5 days 5 hours"
  expect tab.count(css(".bond")) == 1

  tab.click("Save frozen time")
  expect latest_history(tab, 3) == [
    "Fraud rolled back “Merchant scores v2” by its rule, Save frozen time.",
    "Fraud rolled back “Trusted contacts v2” by its rule, Save frozen time.",
    "You set the Fraud rule to Save frozen time.",
  ]
}

test "Roll back works by hand under a rule that would wait, and isn't put down to the rule" {
  tab = open_team(:ledger, early_payday_hour)
  tab.click("Wait for the fix")
  tab.click("Roll back Early payday v2")
  expect latest_history(tab, 1) == ["Ledger rolled back “Early payday v2”."]
}

test "Save frozen time keeps a feature that won't freeze its team, though the week had bad days" {
  orders: List<Given> = [
    Given { hour: quarter_start, service: :gateway, order: :set_target(:t99_8) },
    Given { hour: quarter_start, service: :gateway, order: :set_rule(:save_frozen_time) },
  ]

  tab = open_saved(Diary { seed: 35, now: quarter_start + 15 * 24 + 2, orders })
  expect text_of(tab, ".now") == "Tue 19 Jan, 11:00" and tab.is_visible("Roll back Offline mode v3")
  expect text_of(tab, ".prices dd") == "1,833 customers | No time | No time"
}

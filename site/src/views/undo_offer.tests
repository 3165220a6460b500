import json
import test_tabs { BrowserTab, css }
import ../first_quarter {
  diary_after, early_payday_hour, one_use_numbers_hour, spending_trends_hour,
}
import ../helpers {
  open_console, open_fraud_with_faulty_queue, open_fraud_with_two_faults, open_saved, open_team,
  press_times, search_history, text_of,
}
import ../world/bank { Order }
import ../world/calendar { quarter_end, quarter_start }
import ../world/quarter { Diary, Given }

with test_tabs

fn offer(tab: BrowserTab) -> Text { text_of(tab, ".undo-offer p") }

fn offer_of(title: Str, runs_out: Str) -> Text {
  "“{title}” can be put back, with its fault. The offer runs out on {runs_out}."
}

// The first fault in the pager, as (when its fix is due, whom waiting disappoints).
fn fault(tab: BrowserTab) -> (Text, Text) {
  line = tab.texts(css(".incident span"))[0]
  due = line.cut_text("A fix is due in ").1 else panic("there's a fault")
  (Text(due.cut('.').0), tab.texts(css(".customers dd"))[0])
}

// What the pager says of undoing the first fault's rollback.
fn promise(tab: BrowserTab) -> Text {
  line = tab.texts(css(".incident span"))[0]
  Text(line.cut_text("A rollback ends it now, ").1 else panic("it can be rolled back"))
}

// The history's rows about one feature, newest first, as (when, what happened).
fn story(tab: BrowserTab, title: Str) -> List<(Text, Text)> {
  search_history(tab, title)
  (times, details) =
    (tab.texts(css(".history td:nth-child(1)")), tab.texts(css(".history td:nth-child(4)")))
  List.filled_by(times.size, i => (times[i], details[i]))
}

test "an undo puts the feature and its fault back, for its own team, in every tab" {
  (tab, other) = (open_team(:ledger, early_payday_hour), open_console())
  expect text_of(tab, ".now") == "Tue 5 Jan, 16:00" and not tab.is_visible("Undo rollback")
  before = text_of(tab, ".now, .pager p, .prices, .team-card, .outlook, .queue li")

  tab.click("Roll back Early payday v2")
  expect text_of(tab, ".shipped") == "9"
  expect offer(tab) == offer_of("Early payday v2", "Wed 6 Jan, 16:00")
  expect text_of(other, ".headline").starts_with("Gateway") and offer(other) == ""

  other.click(css(".service-ledger"))
  other.click("Undo rollback")
  expect text_of(tab, ".shipped") == "10" and fault(tab) == ("4 hours", "231 customers")
  expect text_of(tab, ".now, .pager p, .prices, .team-card, .outlook, .queue li") == before
  expect not tab.is_visible("Undo rollback") and not other.is_visible("Undo rollback")

  // The fault doesn't stop the clock again.
  tab.click("+1 day")
  expect text_of(tab, ".now") == "Wed 6 Jan, 16:00"
}

test "a fault that's put back overnight costs less, is listed once, and survives a reload" {
  tab = open_team(:ledger, spending_trends_hour)
  expect fault(tab) == ("10 hours", "510 customers")
  tab.click("Roll back Spending trends v2")
  press_times(tab, "h", 7)
  tab.click("Undo rollback")
  expect fault(tab) == ("10 hours", "192 customers")

  tab.reload()
  expect fault(tab) == ("10 hours", "192 customers")
  press_times(tab, "h", 12)
  expect story(tab, "Spending trends v2") == [
    ("Wed 13 Jan, 09:00", "Ledger released a fix for “Spending trends v2”."),
    ("Tue 12 Jan, 23:00", "Ledger put back “Spending trends v2”."),
    ("Tue 12 Jan, 16:00", "Ledger rolled back “Spending trends v2”."),
    ("Tue 12 Jan, 16:00", "Ledger began failing requests after “Spending trends v2”."),
    ("Tue 12 Jan, 15:00", "Ledger released “Spending trends v2”."),
  ]
  expect text_of(tab, ".history .badge") == "Fix | Undo | Rollback | Fault | Feature"
}

// This is Wed 6 Jan, 15:00.
fn open_in_last_hour_of_offer() -> BrowserTab {
  rollback = Given { hour: quarter_start + early_payday_hour, service: :ledger, order: :roll_back }
  open_team(:ledger, early_payday_hour + 23, orders: [rollback])
}

test "an undo in the offer's last hour gives the fix all the hours that it still needed" {
  tab = open_in_last_hour_of_offer()
  tab.click("Undo rollback")
  expect text_of(tab, ".now") == "Wed 6 Jan, 15:00" and fault(tab) == ("4 hours", "227 customers")
}

test "the offer runs out 24 hours after the rollback" {
  tab = open_in_last_hour_of_offer()
  expect offer(tab) == offer_of("Early payday v2", "Wed 6 Jan, 16:00")
  tab.click("+1 hour")
  expect not tab.is_visible("Undo rollback") and text_of(tab, ".shipped") == "9"
}

test "a second rollback doesn't extend the offer, and one after it has run out is final" {
  tab = open_in_last_hour_of_offer()
  tab.click("Undo rollback")
  expect promise(tab) == "with 1 hour to undo it."
  tab.click("Roll back Early payday v2")
  expect offer(tab) == offer_of("Early payday v2", "Wed 6 Jan, 16:00")

  tab.click("Undo rollback")
  tab.reload()
  tab.click("+1 hour")
  tab.click(css(".service-ledger"))
  expect promise(tab) == "with no undo."
  tab.click("Roll back Early payday v2")
  expect offer(tab) == "" and text_of(tab, ".shipped") == "9"
}

test "a save that renewed an offer opens without the undo that's now too late" {
  // Each of these comes this many hours after the fault came to light.
  steps: [(Int, Order)] = [
    (0, :roll_back), (23, :undo_rollback), (23, :roll_back), (29, :undo_rollback),
  ]
  first = quarter_start + early_payday_hour
  orders = steps.map(((hours, order)) => Given { hour: first + hours, service: :ledger, order })
  tab = open_team(:ledger, early_payday_hour + 29, orders: orders)
  expect tab.count(css(".incident, .undo-offer, .toast")) == 0

  tab.click("+1 hour")
  expect tab.stored(:local, "quarter")
    == json.encode(diary_after(early_payday_hour + 30, orders[..3]))
}

test "a rule's rollback can be undone, and the rule makes it again as the hour ends" {
  rule = Given { hour: quarter_start, service: :cards, order: :set_rule(:always_roll_back) }
  tab = open_team(:cards, one_use_numbers_hour, orders: [rule])
  expect text_of(tab, ".now, .shipped") == "Thu 7 Jan, 14:00 | 13"
  tab.click("Undo rollback")
  expect text_of(tab, ".shipped") == "14" and fault(tab) == ("7 hours", "150 customers")

  // A fault of Fraud's comes to light in the same hour, and the page turns to that team.
  tab.click("+1 hour")
  tab.click(css(".service-cards"))
  expect offer(tab) == offer_of("One-use numbers v2", "Fri 8 Jan, 14:00")
  tab.click("Undo rollback")
  expect fault(tab) == ("6 hours", "128 customers") and offer(tab) == ""
}

test "once the latest rollback is undone, the one before it is on offer" {
  set_time_limit(120s)
  tab = open_fraud_with_two_faults(:t99_5)
  for step in ["Roll back Trusted contacts v2", "+1 hour", "Roll back Merchant scores v2"] {
    tab.click(step)
  }

  expect offer(tab) == offer_of("Merchant scores v2", "Sat 16 Jan, 11:00")
  tab.click("Undo rollback")
  expect offer(tab) == offer_of("Trusted contacts v2", "Sat 16 Jan, 10:00")
  tab.click("Undo rollback")
  expect offer(tab) == "" and tab.is_visible("Roll back Trusted contacts v2")
}

test "once the latest rollback's offer has run out, an earlier one with time left is on offer" {
  set_time_limit(120s)
  tab = open_fraud_with_faulty_queue()
  for step in [
    "Stop at faults",
    "99.9%",
    "Release now",
    "+1 hour",
    "Roll back Merchant scores v2",
  ] {
    tab.click(step)
  }

  press_times(tab, "h", 2)
  for step in ["Undo rollback", "Release now", "+1 hour"] { tab.click(step) }
  for title in ["Trusted contacts v2", "Merchant scores v2"] { tab.click("Roll back {title}") }
  press_times(tab, "h", 20)
  expect text_of(tab, ".now") == "Sat 16 Jan, 09:00"
  expect offer(tab) == offer_of("Merchant scores v2", "Sat 16 Jan, 10:00")

  tab.click("+1 hour")
  expect offer(tab) == offer_of("Trusted contacts v2", "Sat 16 Jan, 13:00")
  expect text_of(tab, ".shipped") == "29"
  tab.click("Undo rollback")
  expect text_of(tab, ".shipped") == "30" and fault(tab) == ("3 hours", "540 customers")
  expect offer(tab) == ""
}

test "the offer ends with the quarter" {
  set_time_limit(120s)
  given: List<Order> = [:set_target(:t99_5), :set_rule(:always_roll_back), :release_now]
  orders = given.map(order => Given { hour: quarter_end - 2, service: :identity, order })
  tab = open_saved(Diary { seed: 1, now: quarter_end - 1, orders })
  tab.click(css(".service-identity"))
  expect tab.is_visible("Undo rollback")

  tab.click("+1 hour")
  tab.click("Team forecast")
  expect text_of(tab, ".headline").starts_with("Identity") and not tab.is_visible("Undo rollback")
}

test "in the quarter's last day, the pager and the offer promise only the hours that are left" {
  set_time_limit(120s)
  tab = open_saved(Diary { seed: 2, now: quarter_end - 5 })
  tab.click(css(".service-payments"))
  for step in ["Release now", "+1 hour"] { tab.click(step) }
  expect text_of(tab, ".now") == "Mon 5 Apr, 05:00" and promise(tab) == "with 4 hours to undo it."

  tab.click("Roll back Payee check v6")
  expect offer(tab) == offer_of("Payee check v6", "Mon 5 Apr, 09:00")
}

test "a frozen team's undo is refused with the reason, and one under a looser target binds it" {
  strict = Given {
    hour: quarter_start + one_use_numbers_hour - 1,
    service: :cards,
    order: :set_target(:t99_9),
  }

  tab = open_team(:cards, one_use_numbers_hour, orders: [strict])
  tab.click("Roll back One-use numbers v2")
  expect offer(tab)
    == offer_of("One-use numbers v2", "Fri 8 Jan, 14:00") + " The team has to thaw first."

  saved = tab.stored(:local, "quarter")
  tab.click("Undo rollback")
  expect tab.is_visible(
    "Cards is over its allowance, so it can release only repairs. Putting a feature back isn't one."
  )
  expect tab.stored(:local, "quarter") == saved and text_of(tab, ".shipped") == "13"

  tab.click("99.8%")
  tab.click("Undo rollback")
  expect text_of(tab, ".shipped") == "14"
  expect text_of(tab, ".bond")
    .starts_with("Bound to 99.8% or looser until Thu 14 Jan, 14:00, because “One-use numbers v2”")
}

test "an undo from a tab that's out of date is dropped, and the page says why" {
  tab = open_team(:ledger, early_payday_hour)
  tab.click("Roll back Early payday v2")
  rollback = Given { hour: quarter_start + early_payday_hour, service: :ledger, order: :roll_back }
  later = json.encode(diary_after(early_payday_hour + 1, [rollback]))
  tab.store(:local, "quarter", later, is_heard: false)
  tab.click("Undo rollback")
  expect tab.is_visible("The quarter has moved on in another tab. Have a look, and try again.")
  expect tab.stored(:local, "quarter") == later and text_of(tab, ".shipped") == "9"
}

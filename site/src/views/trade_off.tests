import test_tabs { BrowserTab, css }
import ../first_quarter { quarter_after }
import ../helpers { coordinate, is_near, open_console, text_of }
import ../world/bank { Bank }
import ../world/calendar { quarter_start }

with test_tabs

// A bank's features and failed journeys this quarter, from its news and its customers' record.
fn results(bank: Bank) -> (Int, Int) {
  features = bank.news.count(it => it.hour >= quarter_start and it.event is :released(:feature, _))
  (features, bank.books.customers.hours[quarter_start..].sum(hour => hour.failures))
}

fn after_ten_days(tab: BrowserTab) {
  tab.click("Stop at faults")
  for _ in 0..10 { tab.click("+1 day") }
}

test "the table has each bank's own features, failures and frozen days" {
  tab = open_console()
  tab.click("Features or customers")
  expect tab.count(css(".scatter")) == 0
  after_ten_days(tab)

  played = quarter_after(240)
  banks = [played.bank] + played.copies.map(bank_copy => bank_copy.bank)
  expect tab.texts(css(".standings td:nth-child(2)")) == banks.map(bank => "{results(bank).0}")
  expect tab.texts(css(".standings td:nth-child(3)"))
    == banks.map(bank => results(bank).1.with_commas())
  expect text_of(tab, ".scoreboard dd")
    == "{results(played.bank).0} | {results(played.bank).1.with_commas()}"

  // Nobody is frozen at the loosest target, and at the strictest all six teams are, throughout.
  expect tab.texts(css(".standings td:nth-child(1)"))[2..].map(name => Text(name[7..]))
    == Target.all.map(it => Text(it.label))
  frozen = tab.texts(css(".standings td:nth-child(4)"))
  expect frozen[2] == "0" and frozen[8] == "60"
}

test "adopting a target from the first hour lands the lead on that copy's point" {
  tab = open_console()
  tab.click("Features or customers")
  tab.click("Adopt 99.5%")
  expect tab.texts(css(".team-card .target")) == List.filled(6, Text("99.5%"))
  after_ten_days(tab)

  played = quarter_after(240)
  (features, failures) = results(played.copy_for(:all_at(:t99_5)))
  (usual_features, usual_failures) = results(played.bank)
  expect text_of(tab, ".trade-off .verdict").ends_with(
    "you shipped {features - usual_features} more features and disappointed {(failures - usual_failures).with_commas()} more customers."
  )

  // The plot is 280 pixels high, and ends 304 from the top.
  (most_features, most_failures) = (last_tick(tab, ".across"), last_tick(tab, ".up"))
  var points: List<(Text, Bank)> = [
    ("circle.yours", played.copy_for(:all_at(:t99_5))),
    ("circle.left-alone", played.bank),
  ]
  for i, target in Target.all {
    points.push(("circle:nth-child({i + 1} of .all-at)", played.copy_for(:all_at(target))))
  }

  for (selector, bank) in points {
    (x, y) = results(bank)
    expect is_near(coordinate(tab, selector, "cx"), F64(x) * 100.0 / most_features)
    expect is_near(coordinate(tab, selector, "cy"), 304.0 - F64(y) * 280.0 / most_failures)
  }
}

test "the empty chart offers to skip ahead, and targets that land together share a label" {
  tab = open_console()
  tab.click("Stop at faults")
  tab.click("Features or customers")
  tab.click("Skip ahead")
  expect text_of(tab, ".now") == "Mon 11 Jan, 09:00"

  // No team has been frozen at the four loosest targets, so those banks are all alike.
  expect tab.texts(css(".standings td:nth-child(4)"))[2..6] == ["0", "0", "0", "0"]
  expect tab.texts(css(".scatter .target"))[..2] == ["99.5–99.85%", "99.9%"]
}

fn last_tick(tab: BrowserTab, selector: Str) -> F64 {
  (tab.texts(css(selector)).last() else "").replace(",", "").to_float() else panic("no ticks")
}

test "Adopt names the bound teams, and not one that has the target already" {
  tab = open_console()
  tab.click("Features or customers")
  tab.click("Adopt 99.9%")
  expect tab.is_visible("Every team's target is now 99.9%.")

  tab.click("Adopt 99.5%")
  for name in ["gateway", "ledger"] {
    tab.click(css(".service-{name}"))
    tab.click("Release now")
  }

  tab.click("Features or customers")
  tab.click("Adopt 99.7%")
  expect text_of(tab, ".team-card .target") == "99.5% | 99.7% | 99.7% | 99.7% | 99.7% | 99.5%"
  expect tab.is_visible(
    "Gateway and Ledger are bound, and can't have 99.7% yet. Every other team has it now."
  )
}

test "Adopt doesn't speak of other teams when all of them are bound" {
  expect partly_adopted(:t99_9, Service.all)
    == "Gateway, Identity, Payments, Cards, Fraud and Ledger are bound, and can't have 99.9% yet."
}

test "the copies follow the lead's rules, but for the one that's left alone, and the page says so" {
  tab = open_console()
  tab.click("Always roll back")
  tab.click("Give it to every team")
  tab.click("Features or customers")
  tab.click("Adopt 99.8%")
  after_ten_days(tab)
  expect text_of(tab, ".copies").contains("follow your standing rules")

  disappointed = tab.texts(css(".standings td:nth-child(3)"))
  no_orders = quarter_after(240)
  expect disappointed[0] == disappointed[4]
  expect disappointed[4] != results(no_orders.copy_for(:all_at(:t99_8))).1.with_commas()
  expect disappointed[1] == results(no_orders.bank).1.with_commas()
}

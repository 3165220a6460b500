// What the page tests share.
import json
import test_tabs { BrowserTab, css, open_tab }
import ./first_quarter { diary_after }
import ./rules/allowance { Target }
import ./rules/services { Service }
import ./world/calendar { quarter_start }
import ./world/quarter { Diary, Given, Quarter }

// The page draws on every frame, so tests run it at a low frame rate.
pub fn open_console(browser: Str = "") -> BrowserTab {
  tab = open_tab("/", browser: browser)
  tab.set_frame_rate(4)
  tab
}

// The console as it opens for someone who has this quarter saved.
pub fn open_saved(diary: Diary) -> BrowserTab {
  tab = open_console()
  tab.store(:local, "quarter", json.encode(diary))
  tab.reload()
  tab
}

// The first quarter after some hours, with this team picked.
pub fn open_team(service: Service, hours: Int, orders: List<Given> = []) -> BrowserTab {
  tab = open_saved(diary_after(hours, orders))
  tab.click(css(".service-{service.name}"))
  tab
}

// Fraud on Fri 15 Jan, 09:00. It has been frozen at 99.99% since Tue 5 Jan, 15:00, so its next two
// features are built and waiting. They're “Merchant scores v2” and “Trusted contacts v2”, and both
// are faulty.
pub fn open_fraud_with_faulty_queue() -> BrowserTab {
  strict = Given { hour: quarter_start + 24 + 6, service: :fraud, order: :set_target(:t99_99) }
  open_team(:fraud, 11 * 24, orders: [strict])
}

// An hour later, when both have gone out under this target and their faults have come to light.
pub fn open_fraud_with_two_faults(target: Target) -> BrowserTab {
  tab = open_fraud_with_faulty_queue()
  for step in [target.label, "Release now", "Release now", "+1 hour"] { tab.click(step) }
  tab
}

pub fn press_times(tab: BrowserTab, key: Str, times: Int) {
  for _ in 0..times { tab.press(key) }
}

pub fn search_history(tab: BrowserTab, words: Str) {
  tab.click("History")
  tab.type(css(".history input[type=search]"), words)
  test_tabs.wait(1s)
}

// In Chromium, a toast can cover a button.
pub fn dismiss_toasts(tab: BrowserTab) {
  for _ in 0..tab.count(css(".toast")) { tab.click(css(".toast:first-of-type button")) }
}

pub fn text_of(tab: BrowserTab, selector: Str) -> Text { tab.texts(css(selector)).join(" | ") }

// Each team's standing rule, found by picking the teams in turn.
pub fn rules_shown(tab: BrowserTab) -> List<Text> {
  Service.all.map(service => {
    tab.click(css(".service-{service.name}"))
    text_of(tab, ".rules [aria-pressed=true]")
  })
}

// A plain sum of a team's latest hours, as (requests, failures).
pub fn latest(played: Quarter, service: Service, count: Int) -> (Int, Int) {
  hours = played.bank.books.team(service).account.hours
  (
    hours[hours.size - count..].sum(it => it.requests),
    hours[hours.size - count..].sum(it => it.failures),
  )
}

// A drawing's coordinate, in pixels or as a percentage.
pub fn coordinate(tab: BrowserTab, selector: Str, name: Str) -> F64 {
  text = tab.attribute(css(selector), name) else panic("no such attribute")
  text.replace("%", "").to_float() else panic("not a number")
}

pub fn is_near(a: F64, b: F64) -> Bool { (a - b).abs() < 0.01 }

import json
import random
import test_tabs { BrowserTab, css, wait }
import ./first_quarter { first_seed, quarter_after }
import ./helpers { dismiss_toasts, open_console, open_saved, press_times, rules_shown, text_of }
import ./rules/services { Service }
import ./world/calendar { quarter_end, quarter_start }
import ./world/quarter { Diary }

with test_tabs

test "README.md's first fault goes as it says" {
  tab = open_console()
  expect text_of(tab, ".now, .headline")
    == "Mon 4 Jan, 09:00 | Gateway is frozen until Fri 8 Jan, 12:00"

  tab.click("Play")
  wait(6s)
  expect text_of(tab, ".now, .shipped") == "Tue 5 Jan, 16:00 | 10"
  expect text_of(tab, ".incident span").starts_with(
    "Ledger is failing about 1.5% of its requests since releasing “Early payday v2”. A fix is due in 4 hours."
  )
  expect text_of(tab, ".prices dd") == "231 customers | No time | No time"

  tab.click("Roll back Early payday v2")
  expect tab.is_visible("No faults at the moment.") and text_of(tab, ".shipped") == "9"
  expect text_of(tab, ".undo-offer p").ends_with("runs out on Wed 6 Jan, 16:00.")

  tab.click("+1 day")
  tab.click("Features or customers")
  expect text_of(tab, ".trade-off .verdict")
    .ends_with("you shipped 1 fewer feature and disappointed 203 fewer customers.")
}

test "the clock moves only while it's playing, at the chosen speed" {
  tab = open_console()
  wait(2s)
  expect text_of(tab, ".clock > *:not(progress)") == "Mon 4 Jan, 09:00 | Day 1 of 91"

  tab.click("Slow")
  tab.click("Play")
  wait(2300ms)
  tab.click("Pause")
  wait(2s)
  expect text_of(tab, ".now") == "Mon 4 Jan, 13:00"
}

test "the clock can be stepped by an hour or a day" {
  tab = open_console()
  tab.click("+1 day")
  tab.click("+1 hour")
  expect text_of(tab, ".clock > *:not(progress)") == "Tue 5 Jan, 10:00 | Day 2 of 91"
}

fn figures(tab: BrowserTab) -> Text {
  text_of(tab, ".now, .scoreboard dd, .team-card, .pager p, .prices")
}

test "a reload brings back the same quarter, with the lead's orders in it" {
  tab = open_console()
  tab.click("99.8%")
  tab.click("Release now")
  tab.click("+1 day")
  tab.click("Cause an outage")
  tab.click("+1 day")
  tab.click("99.95%")
  before = figures(tab)
  tab.reload()
  expect figures(tab) == before and text_of(tab, ".now") == "Tue 5 Jan, 10:00"
}

const unreadable_notice =
  "Your saved quarter couldn't be read, so the first quarter has begun in its place."

test "a damaged save gives the first quarter, with a notice that stays" {
  tab = open_console()
  first = figures(tab)
  for text in ["oops", "nonsense", "", `{"seed":1,"now":99999999,"orders":[]}`] {
    tab.store(:local, "quarter", text)
    tab.reload()
    wait(20s)
    expect figures(tab) == first and tab.is_visible(unreadable_notice)
  }
}

test "there's no notice on a first visit, or for a save that's damaged later and replaced" {
  tab = open_console()
  expect tab.count(css(".toast")) == 0

  tab.click("+1 hour")
  tab.store(:local, "quarter", "oops")
  tab.click("+1 hour")
  expect tab.count(css(".toast")) == 0

  tab.reload()
  expect tab.count(css(".toast")) == 0 and text_of(tab, ".now") == "Mon 4 Jan, 11:00"
}

test "starting over asks first, and stops the clock while it asks" {
  tab = open_console()
  first = figures(tab)
  tab.click("Play")
  wait(1s)
  tab.click("Start over")
  tab.click("Restart this quarter")
  played = figures(tab)
  wait(1s)
  tab.press("escape")
  expect figures(tab) == played and played != first

  tab.click("Start over")
  tab.click("Restart this quarter")
  tab.click("Discard this quarter")
  tab.reload()
  expect figures(tab) == first

  tab.click("Start over")
  tab.click("Start a different quarter")
  expect figures(tab) != first and text_of(tab, ".now") == "Mon 4 Jan, 09:00"
}

test "restarting brings back the quarter that was being played, and not the first one" {
  tab = open_saved(Diary { seed: 7 })
  first = figures(tab)
  tab.click("+1 day")
  tab.click("Start over")
  tab.click("Restart this quarter")
  tab.click("Discard this quarter")
  expect figures(tab) == first and first != figures(open_console(browser: "other"))
}

test "the quarter ends on its last hour, with the comparison and a way to play again" {
  set_time_limit(120s)
  tab = open_console()
  tab.store(:local, "quarter", "\{\"seed\":30,\"now\":{quarter_end - 3},\"orders\":[]}")
  tab.reload()
  tab.click("Play")
  wait(2s)
  expect text_of(tab, ".now, .day") == "Mon 5 Apr, 09:00 | Day 91 of 91"
  expect tab.is_disabled("Play") and tab.is_disabled("+1 day") and tab.is_disabled("Adopt 99.9%")

  bank = quarter_after(91 * 24).bank
  features = bank.news.count(it => it.hour >= quarter_start and it.event is :released(:feature, _))
  failures = bank.books.customers.hours[quarter_start..].sum(hour => hour.failures)
  expect text_of(tab, ".pager p span")
    == "The quarter is over. Your teams shipped {features} features, and {failures.with_commas()} customers were disappointed."

  tab.click("Play it again")
  expect text_of(tab, ".now, .headline")
    == "Mon 4 Jan, 09:00 | Gateway is frozen until Fri 8 Jan, 12:00"
}

fn saved_diary(tab: BrowserTab) -> Diary {
  json.decode<Diary>(tab.stored(:local, "quarter") else panic("there's a save"))
}

fn press_for(tab: BrowserTab, service: Service, button: Str) {
  tab.click(css(".service-{service.name}"))
  tab.click(button)
  dismiss_toasts(tab)
}

// The end of a first quarter in which the lead has given every kind of order.
fn play_every_order() -> BrowserTab {
  tab = open_console()
  press_for(tab, :gateway, "99.8%")
  press_for(tab, :gateway, "Release now")
  press_for(tab, :cards, "Always roll back")

  press_times(tab, "d", 2)
  expect text_of(tab, ".now") == "Tue 5 Jan, 16:00"
  tab.click("Roll back Early payday v2")
  press_times(tab, "h", 7)
  press_for(tab, :ledger, "Undo rollback")

  tab.press("d")
  press_times(tab, "h", 10)
  expect text_of(tab, ".now") == "Thu 7 Jan, 09:00"
  press_for(tab, :payments, "Cause an outage")
  press_for(tab, :ledger, "Save frozen time")

  // Drawing each of the other days would be slow, so the tab follows a save that has passed them.
  tab.store(:local, "quarter", json.encode(Diary { ..saved_diary(tab), now: quarter_end - 1 }))
  tab.press("h")
  tab
}

fn check_scores_for_every_order(tab: BrowserTab) {
  expect text_of(tab, ".trade-off .verdict")
    .ends_with("you shipped 18 more features and disappointed 3,659 more customers.")
  expect tab.texts(css(".standings td:not(:last-child)")).chunks(4).map(row => row.join(" | ")) == [
    "You | 207 | 43,296 | 80",
    "Left alone | 189 | 39,637 | 145",
    "All at 99.5% | 238 | 50,721 | 0",
    "All at 99.7% | 235 | 49,982 | 13",
    "All at 99.8% | 219 | 46,756 | 50",
    "All at 99.85% | 203 | 42,015 | 99",
    "All at 99.9% | 170 | 30,282 | 175",
    "All at 99.95% | 140 | 15,430 | 248",
    "All at 99.99% | 55 | 11,361 | 448",
  ]
}

test "a quarter with every kind of order keeps its scores through a reload, until New quarter" {
  set_time_limit(120s)
  tab = play_every_order()
  check_scores_for_every_order(tab)

  tab.reload()
  tab.click("Features or customers")
  check_scores_for_every_order(tab)

  tab.click("New quarter")
  expect not tab.is_visible("Discard this quarter")
  expect text_of(tab, ".now, .scoreboard dd") == "Mon 4 Jan, 09:00 | 0 | 0"
  expect rules_shown(tab) == List.filled(6, Text("Ask me"))
  expect saved_diary(tab).seed != first_seed and saved_diary(tab).orders.is_empty()
}

test "the shortcuts work, but not while a search is being typed" {
  tab = open_console()
  for key in ["d", "h", "t", "t", "p"] { tab.press(key) }
  expect text_of(tab, ".now, .headline") == "Tue 5 Jan, 10:00 | Payments is free to release"
  expect tab.is_visible("Pause")

  tab.press("?")
  expect tab.is_visible("How it works")
  tab.click("Close")
  expect tab.is_visible("Play")

  tab.click("History")
  tab.press_in(css("input[type=search]"), "d")
  expect text_of(tab, ".now") == "Tue 5 Jan, 10:00"
}

test "random use never breaks the page" {
  set_time_limit(120s)
  open_console().run_random_steps(150)
}

test "every screen fits a phone" {
  tab = open_console()
  tab.resize(360, 740)
  tab.click("99.99%")
  tab.click("+1 day")
  tab.click("+1 day")
  expect not tab.overflows_horizontally(css(".service-gateway"))
  for screen in ["Team forecast", "Features or customers", "History"] {
    tab.click(screen)
    expect not tab.overflows_horizontally(css("html"))
  }

  last_button = tab.bounding_box("+1 day")
  expect tab.bounding_box("Play").x >= 0.0 and last_button.x + last_button.width <= 360.0
}

test "a move in a tab that was left open doesn't undo what was played in another" {
  (played, left_open) = (open_console(), open_console())
  played.click("99.8%")
  played.click("+1 day")
  left_open.click("+1 hour")
  played.reload()
  expect text_of(played, ".now, .service-gateway .target") == "Tue 5 Jan, 10:00 | 99.8%"
}

test "a tab that was left open asks before it discards what was played in another" {
  (played, left_open) = (open_console(), open_console())
  played.click("+1 day")
  left_open.click("Start over")
  left_open.click("Restart this quarter")
  expect left_open.is_visible("Discard this quarter")
}

type Move = hour | day | loosen | adopt | rule | rule_for_all | outage | start_over | reload

fn make_move(tab: BrowserTab, service: Service, move: Move, discards: Bool = true) {
  dismiss_toasts(tab)
  tab.click(css(".service-{service.name}"))
  match move {
    :hour => tab.click("+1 hour")
    :day => tab.click("+1 day")
    :loosen => tab.click("99.5%")
    :adopt => {
      tab.click("Features or customers")
      tab.click("Adopt 99.99%")
    }
    :rule => tab.click("Always roll back")
    :rule_for_all => tab.click("Give it to every team")
    :outage => if not tab.is_disabled("Cause an outage") { tab.click("Cause an outage") }
    :start_over => {
      tab.click("Start over")
      tab.click("Restart this quarter")
      if tab.is_visible("Discard this quarter") {
        tab.click(if discards { "Discard this quarter" } else { "Cancel" })
      }
    }
    :reload => tab.reload()
  }
}

test "moves that are shared between two tabs play the quarter that one tab would" {
  set_time_limit(120s)
  (first, second, alone) = (open_console(), open_console(), open_console(browser: "other"))

  // Each tab makes every kind of move, in a shuffled order.
  var turns = Move.all.flat_map(move => [(move, true), (move, false)]), dice = random.new(1)
  dice.shuffle(edit turns)
  for number, (move, is_first) in turns {
    service = Service.all[number % Service.all.size]
    make_move(if is_first { first } else { second }, service, move)
    make_move(alone, service, move)
    expect figures(first) == figures(alone) and figures(second) == figures(alone)
    expect first.stored(:local, "quarter") == alone.stored(:local, "quarter")
  }
}

// A tab that's frozen, or in the browser's back/forward cache, hears of no other tab's saves.
test "no move saves over a quarter that the tab hasn't heard of" {
  tab = open_console()
  var diary = Diary { seed: 7 }
  for move in Move.all {
    diary.now += 1
    tab.store(:local, "quarter", json.encode(diary), is_heard: false)
    make_move(tab, :gateway, move, discards: false)
    expect tab.stored(:local, "quarter") == json.encode(diary)
    expect text_of(tab, ".now") == calendar.moment(diary.now)
  }
}

test "agreeing to start over doesn't discard a quarter that the tab hasn't heard of" {
  tab = open_console()
  tab.click("+1 hour")
  tab.click("Start over")
  tab.click("Restart this quarter")
  other = json.encode(Diary { seed: 7, now: quarter_start + 5 })
  tab.store(:local, "quarter", other, is_heard: false)
  tab.click("Discard this quarter")
  expect tab.stored(:local, "quarter") == other
}

test "the clock runs in one tab at a time, and the other keeps up" {
  (first, second) = (open_console(), open_console())
  second.click("History")
  first.click("Play")
  wait(1s)
  expect figures(second) == figures(first) and text_of(first, ".now") != "Mon 4 Jan, 09:00"

  second.click("Play")
  wait(1s)
  expect [first, second].count(tab => tab.is_visible("Pause")) == 1
  expect figures(second) == figures(first)

  // The history that the second tab is showing gets shorter.
  first.click("+1 day")
  make_move(first, :gateway, :start_over)
  expect second.texts(css(".history td:nth-child(1)"))[0] == "Sun 3 Jan, 15:00"
}

test "a tab keeps its quarter if the save is erased, or can't be written" {
  tab = open_console()
  tab.click("+1 hour")
  tab.store(:local, "quarter", none)
  tab.click("+1 hour")
  tab.set_storage_full(true)
  for _ in 0..2 { tab.click("+1 hour") }
  tab.set_storage_full(false)
  tab.click("+1 hour")
  tab.reload()
  expect text_of(tab, ".now") == "Mon 4 Jan, 14:00"
}

test "every tip, on every screen, is on something that the keyboard can reach" {
  tab = open_console()
  for _ in 0..2 { tab.click("+1 day") }
  for screen in session.Screen.all {
    tab.click(screen.label)
    expect tab.count(css("[data-tip]")) > 0
    expect tab.texts(css("[data-tip]:not(button, a, input, select, [tabindex='0'])")) == []
  }
}

test "a save from before the standing rules opens with the figures that it had" {
  tab = open_console()
  tab.store(
    :local,
    "quarter",
    `{"seed":30,"now":2500,"orders":[{"hour":1521,"service":"gateway","order":{"set_target":"t99_8"}},{"hour":1521,"service":"gateway","order":"release_now"},{"hour":1552,"service":"ledger","order":"roll_back"},{"hour":1552,"service":"ledger","order":"cause_outage"}]}`,
  )
  tab.reload()
  tab.click("Features or customers")
  expect text_of(tab, ".standings td:nth-child(2)")
    == "87 | 81 | 111 | 111 | 92 | 82 | 65 | 40 | 12"
  expect text_of(tab, ".standings td:nth-child(3)")
    == "18,912 | 18,687 | 19,993 | 19,993 | 19,177 | 18,689 | 15,619 | 11,080 | 5,177"
  expect text_of(tab, ".standings td:nth-child(4)") == "65 | 77 | 0 | 0 | 59 | 79 | 119 | 176 | 224"
}

test "a save from before undos opens with the figures that it had" {
  set_time_limit(120s)
  tab = open_console()
  tab.store(
    :local,
    "quarter",
    `{"seed":30,"now":2500,"orders":[{"hour":1521,"service":"cards","order":{"set_rule":"always_roll_back"}},{"hour":1552,"service":"ledger","order":"roll_back"},{"hour":1552,"service":"ledger","order":{"set_rule":"save_frozen_time"}}]}`,
  )
  tab.reload()
  tab.click("Features or customers")
  expect text_of(tab, ".standings td:nth-child(2)")
    == "95 | 87 | 109 | 109 | 103 | 101 | 82 | 47 | 10"
  expect text_of(tab, ".standings td:nth-child(3)")
    == "15,868 | 16,905 | 17,098 | 17,098 | 16,967 | 16,584 | 13,293 | 8,147 | 2,810"
  expect text_of(tab, ".standings td:nth-child(4)") == "29 | 63 | 0 | 0 | 17 | 24 | 66 | 150 | 223"
}

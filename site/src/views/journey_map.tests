import test_tabs { css, wait }
import ../first_quarter { early_payday_hour, quarter_after }
import ../helpers { coordinate, latest, open_console, text_of }

with test_tabs

test "the failures on the lines are the ones that are charged at the stations" {
  tab = open_console()
  tab.click("+1 day")
  for _ in 24..early_payday_hour { tab.click("+1 hour") }
  played = quarter_after(early_payday_hour)
  expect text_of(tab, ".map .hour") == "In the hour to 16:00"

  failed = played.bank.crossings.map(it => it.started - it.completed)
  expect tab.texts(css(".counts")) == List.filled_by(3, i => {
    "{played.bank.crossings[i].started.with_commas()} tried, {failed[i]} failed"
  })

  charges = Service.all.map(service => latest(played, service, 1).1)
  expect charges.sum() == failed.sum()
  for i, service in Service.all {
    expect text_of(tab, ".at-{service.name} .charged")
      == if charges[i] == 0 { "" } else { "−{charges[i]}" }
  }
}

test "dots fall at a faulty station, and can be turned off" {
  tab = open_console()
  expect tab.count(css(".faulty")) == 0 and tab.count(css(".dot")) > 40

  tab.click("+1 day")
  for _ in 24..early_payday_hour { tab.click("+1 hour") }
  wait(2s)
  expect text_of(tab, ".faulty .name") == "Ledger"
  expect tab.count(css(".dot.failed[cx='91.67%']")) > 0

  tab.click("Moving dots")
  expect tab.count(css(".dot")) == 0
}

test "each station covers just the lines that call at it" {
  tab = open_console()
  covered = Service.all.map(service => {
    station = ".at-{service.name} rect"
    (top, size) = (coordinate(tab, station, "y"), coordinate(tab, station, "height"))
    Journey.all.count(it => top < coordinate(tab, ".track.{it.name}", "y1") < top + size)
  })

  expect covered == [3, 2, 1, 1, 3, 2]
}

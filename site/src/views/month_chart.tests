import random
import test_tabs { BrowserTab, css }
import ../first_quarter { diary_after, quarter_after, spending_trends_hour }
import ../helpers { coordinate, is_near, latest, open_console, open_saved, text_of }

with test_tabs

// The value that a line shows at some hours from now, on an axis that goes up to 5,000. Points are
// rounded to a thousandth of that, so they can be 2.5 out.
fn drawn(tab: BrowserTab, line: Str, offset: Int) -> F64 {
  pairs = tab.attribute(css(line), "points") else panic("the line has no points")
  for pair in pairs.words() {
    if pair.strip_prefix("{offset},") is some(y) {
      return (100.0 - (y.to_float() else -1.0)) * 50.0
    }
  }

  panic("the line has no point at that hour")
}

test "the lines show the team's failures and allowance, and cross where the freeze ends" {
  tab = open_console()
  expect text_of(tab, ".month-chart .count") == "0 | 1,000 | 2,000 | 3,000 | 4,000 | 5,000"
  played = quarter_after(0)
  (requests, failures) = latest(played, :gateway, 720)
  expect (drawn(tab, ".past", 0) - F64(failures)).abs() <= 2.5
  expect (drawn(tab, "polyline.allowance", 0) - F64(requests / 1000)).abs() <= 2.5

  a_month_ago = latest(played, :gateway, 1440).1 - failures
  expect (drawn(tab, ".past", -720) - F64(a_month_ago)).abs() <= 2.5

  // The freeze ends in 99 hours.
  expect drawn(tab, ".ahead", 96) > drawn(tab, "polyline.allowance", 96)
  expect drawn(tab, ".ahead", 99) < drawn(tab, "polyline.allowance", 99)
  expect text_of(tab, ".turn text") == "Thaws 8 Jan"
  expect text_of(tab, ".month-chart .date") == "14 Dec | 28 Dec | 11 Jan | 25 Jan"
}

test "the freeze is shaded from the hour that it began to the hour that it will end" {
  tab = open_console()
  played = quarter_after(0)
  froze = played.bank.news.last_where(it => it.service == :gateway and it.event == :froze)
    else panic("it's frozen")
  hours_ago = F64(played.now() - froze.hour)

  // An hour is 1/14.4 of a percent across.
  expect is_near(coordinate(tab, "rect.freeze", "x"), 50.0 - hours_ago / 14.4)
  expect is_near(coordinate(tab, "rect.freeze", "width"), (hours_ago + 99.0) / 14.4)
  expect is_near(coordinate(tab, ".turn circle", "cx"), 50.0 + 99.0 / 14.4)

  // The plot is 170 pixels high, and ends 190 from the top.
  marked = (190.0 - coordinate(tab, ".turn circle", "cy")) / 170.0 * 5000.0
  expect (marked - drawn(tab, "polyline.allowance", 99)).abs() <= 2.5
}

test "the worst day is named, with the day that it ages out" {
  tab = open_console()
  hours = quarter_after(0).bank.books.team(:gateway).account.hours
  by_day = hours.chunks(24).map(day => day.sum(hour => hour.failures))

  // Day 44 is 16 December.
  expect by_day[33..].max() == by_day[44]
  expect tab.texts(css(".caption"))
    == ["Worst day: {by_day[44].with_commas()} on 16 Dec", "It ages out on 15 Jan"]
  expect tab.count(css(".month-chart .charged")) == 31

  // The first bar is 5 December, so the fifth is 9 December, which began 633 hours ago.
  for (bar, start) in [
    ("rect:nth-child(5 of .charged)", 0.0),
    ("rect:nth-child(5 of .ageing)", 50.0),
  ] {
    expect is_near(coordinate(tab, bar, "x"), start + (720.0 - 633.0) / 14.4)
    expect is_near(coordinate(tab, bar, "height"), 40.0 * F64(by_day[37]) / F64(by_day[44]))
  }
}

test "pointing at the chart reads out that hour" {
  tab = open_console()
  (requests, failures) = latest(quarter_after(0), :gateway, 720)
  box = tab.bounding_box(css(".month-chart"))
  tab.point_at(css(".month-chart"), box.width / 2.0, 100.0)
  expect text_of(tab, ".readout")
    == "Mon 4 Jan, 09:00: {failures.with_commas()} failures, {(requests / 1000).with_commas()} allowed"

  tab.point_at(css(".month-chart"), box.width * 0.76, 100.0)
  expect text_of(tab, ".readout").starts_with("Tue 19 Jan, ")
  expect text_of(tab, ".readout").contains(" (forecast): ")

  tab.hover("Play")
  expect tab.is_visible("Allowance at today's target")
}

test "Tab reaches the chart, and an arrow key reads out an hour" {
  tab = open_console()
  (requests, failures) = latest(quarter_after(1), :gateway, 720)
  for _ in 0..2 { tab.click("+1 hour") }
  tab.focus("Team forecast")
  for _ in 0..2 {
    if not tab.is_focused(css(".month-chart")) { tab.press("tab") }
  }

  tab.press("left")
  expect text_of(tab, ".readout")
    == "Mon 4 Jan, 10:00: {failures.with_commas()} failures, {(requests / 1000).with_commas()} allowed"
}

test "the keyboard reads whatever the pointer does, out to both ends of the chart" {
  set_time_limit(120s)
  tab = open_console()
  chart = css(".month-chart")
  width = tab.bounding_box(chart).width
  var dice = random.new(1)
  for offset in [-720, 720] + List.filled_by(4, _ => dice.between(-100, 100)) {
    tab.point_at(chart, (F64(offset + 720) / 1440.0 * width).clamp(0.0, width - 0.1), 100.0)
    pointed = text_of(tab, ".readout")
    tab.hover("Play")

    // A pixel is wider than an hour, so the pointer may be an hour out.
    hour = [offset - 1, offset, offset + 1].first_where(
      it => pointed.starts_with(calendar.moment(calendar.quarter_start + it))
    ) else panic("the pointer read another hour")

    tab.focus(chart)
    start = if hour < -700 { -720 } else if hour > 700 { 720 } else { 0 }
    if start != 0 {
      tab.press(if start < 0 { "home" } else { "end" })
    }

    hours = hour - start
    for _ in 0..hours.abs() / 24 {
      tab.press(if hours < 0 { "pagedown" } else { "pageup" })
    }

    for _ in 0..hours.abs() % 24 {
      tab.press(if hours < 0 { "left" } else { "right" })
    }

    expect text_of(tab, ".readout") == pointed

    tab.focus("Play")
    expect tab.count(css(".readout")) == 0
  }
}

test "a free team's chart shows the freeze that its fault will bring, until it's rolled back" {
  set_time_limit(120s)
  tab = open_saved(diary_after(spending_trends_hour))
  tab.click(css(".service-ledger"))
  expect text_of(tab, ".now, .headline") == "Tue 12 Jan, 16:00 | Ledger is free to release"
  expect text_of(tab, ".side") == "Forecast, with known faults"

  // The only freeze on the chart begins in 3 hours, and its lines have crossed by then.
  expect is_near(coordinate(tab, "rect.freeze", "x"), 50.0 + 3.0 / 14.4)
  expect drawn(tab, ".ahead", 5) > drawn(tab, "polyline.allowance", 5)

  tab.click(css(".incident button"))
  expect tab.count(css("rect.freeze")) == 0
}

test "the chart runs on to a thaw that's more than 30 days away, and draws back as it nears" {
  tab = open_console()
  tab.click("Cause an outage")
  tab.click("+1 hour")
  expect text_of(tab, ".side") == "Forecast, with known faults and hardening"
  expect is_near(coordinate(tab, ".turn circle", "cx"), 50.0 + 721.0 / 14.4)
  expect is_near(
    coordinate(tab, "rect.freeze", "x") + coordinate(tab, "rect.freeze", "width"),
    50.0 + 721.0 / 14.4,
  )
  expect drawn(tab, ".ahead", 719) > drawn(tab, "polyline.allowance", 719)
  expect drawn(tab, ".ahead", 721) < drawn(tab, "polyline.allowance", 721)

  tab.focus(css(".month-chart"))
  tab.press("end")
  expect text_of(tab, ".readout").starts_with("Wed 3 Feb, 11:00 (forecast)")
  tab.press("h")
  expect text_of(tab, ".readout").starts_with("Wed 3 Feb, 11:00 (forecast)")
}

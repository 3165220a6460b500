import test_tabs { css }
import ../helpers { latest, open_console, quarter_after, text_of }

with test_tabs

test "each card shows its own team's month, and its last day's burn rate" {
  tab = open_console()
  tab.click("+1 day")
  played = quarter_after(24)
  for i, one_in in [1000, 1000, 500, 500, 500, 1000] {
    service = Service.all[i]
    (requests, failures) = latest(played, service, 720)
    expect text_of(tab, ".service-{service.name} .spent")
      == "{failures * 100 / (requests / one_in)}% spent"

    (day_requests, day_failures) = latest(played, service, 24)
    rate = F64(day_failures * one_in) / F64(day_requests)
    expect text_of(tab, ".service-{service.name} .burn") == "{rate.to_fixed(1)}×"
  }
}

test "the first screen has one frozen team, with the day that it thaws" {
  tab = open_console()
  expect text_of(tab, ".team-card.frozen .name") == "Gateway"
  expect tab.texts(css(".team-card .verdict"))
    == ["Frozen until 8 Jan"] + List.filled(5, Text("Free to release"))
  expect tab.attribute(css(".service-identity .fill"), "style") == "width: 73%;"
}

// How figures are written on the page.
import ../world/calendar

// As in "0.4×" or "23×".
pub fn times(rate: F64) -> Text { "{rate.to_fixed(if rate < 9.95 { 1 } else { 0 })}×" }

// The share of requests that a fault fails, as in "4.1%".
pub fn failed_share(per_million: Int) -> Text { "{(F64(per_million) / 10_000.0).to_fixed(1)}%" }

// As in "1,120 customers".
pub fn customers(count: Int) -> Text {
  "{count.with_commas()} {if count == 1 { "customer" } else { "customers" }}"
}

pub fn time_frozen(hours: Int) -> Text {
  if hours == 0 { "No time" } else { calendar.span(hours) }
}

// As in "Gateway, Cards and Ledger".
pub fn listed(names: [Text]) -> Text {
  if names.size < 2 { return names.join("") }
  "{names[..names.size - 1].join(", ")} and {names[names.size - 1]}"
}

expect [0.04, 9.94, 9.96, 23.4].map(times) == ["0.0×", "9.9×", "10×", "23×"]
expect [10_000, 41_260, 150_000].map(failed_share) == ["1.0%", "4.1%", "15.0%"]
expect [0, 1, 1120].map(customers) == ["0 customers", "1 customer", "1,120 customers"]

// How figures are written on the page.
import ../rules/allowance { Tally }

// As in "0.4×" or "23×".
pub fn times(rate: F64) -> Text { "{rate.to_fixed(if rate < 9.95 { 1 } else { 0 })}×" }

// The share of requests that failed, as in "0.03%" or "4.1%".
pub fn failed_share(tally: Tally) -> Text {
  percent = F64(tally.failures) * 100.0 / F64(max(tally.requests, 1))
  "{percent.to_fixed(if percent < 0.995 { 2 } else { 1 })}%"
}

expect [0.04, 9.94, 9.96, 23.4].map(times) == ["0.0×", "9.9×", "10×", "23×"]
expect failed_share(Tally { requests: 10_000, failures: 3 }) == "0.03%"
expect failed_share(Tally { requests: 1000, failures: 41 }) == "4.1%"
expect failed_share(Tally {}) == "0.00%"

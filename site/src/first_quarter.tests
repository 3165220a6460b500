// The quarter of a first visit, which most of the tests play.
import ./rules/services { Service }
import ./world/calendar { quarter_start }
import ./world/quarter { Diary, Given, Quarter }

pub const first_seed = 30

// With no orders, these features' faults come to light this many hours into the quarter.
pub const early_payday_hour = 31
pub const one_use_numbers_hour = 77
pub const merchant_scores_hour = 78
pub const spending_trends_hour = 199

pub fn diary_after(hours: Int, orders: [Given] = []) -> Diary {
  Diary { seed: first_seed, now: quarter_start + hours, orders }
}

// The quarter after some hours with no orders, for a test to work its own answers out from.
pub fn quarter_after(hours: Int) -> Quarter { quarter.replay(diary_after(hours)) }

test "each named fault comes to light in its hour" {
  faults: [(Int, Str, Service, Str)] = [
    (early_payday_hour, "Tue 5 Jan, 16:00", :ledger, "Early payday v2"),
    (one_use_numbers_hour, "Thu 7 Jan, 14:00", :cards, "One-use numbers v2"),
    (merchant_scores_hour, "Thu 7 Jan, 15:00", :fraud, "Merchant scores v2"),
    (spending_trends_hour, "Tue 12 Jan, 16:00", :ledger, "Spending trends v2"),
  ]

  for (hours, moment, service, title) in faults {
    played = quarter_after(hours)
    expect calendar.moment(played.now()) == moment and played.bank.newly_paging() == service
    expect played.bank.known_faults(service).last()?.feature?.title == title
  }
}

// Hardening is the work that a frozen crew does to make its service fail less.

pub const hours_per_hardening = 72

// This is in failures per million requests. Nothing brings an everyday rate below it.
pub const best_everyday_rate = 40

// A job takes a fifth off a rate, down to `floor`, and never raises one that's lower. The crews and
// the forecast count rates in different units, so each gives the floor in its own.
pub fn after_job(rate: Int, floor: Int) -> Int { min(rate, max(rate * 4 / 5, floor)) }

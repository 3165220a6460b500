import ../rules/allowance { Tally, Target }
import ../rules/forecast { Basis }
import ../rules/plans { KnownFault, Plans }
import ../world/bank { Bank }
import ../world/weather { Weather }

// A month to midnight on Wed 2 Dec, with 10,000 requests an hour. So 99.9% allows 7,200 failures.
fn team_with(usual_failures: Size, bad_hour: Int, bad_failures: Size) -> Team {
  var team = Team(Target.t99_9)
  for hour in 0..720 {
    failures = if hour == bad_hour { bad_failures } else { usual_failures }
    team.record(Tally { requests: 10_000, failures }, had_fault: hour == bad_hour)
  }

  team
}

// `fault` is due to be fixed in three hours, and is in failures per million.
fn words(team: Team, fault: Size? = none) -> [Text; 2] {
  faults = if fault is some(per_million) {
    [KnownFault { per_million, fixed_in: 3 }].list()
  } else {
    []
  }

  expected = Basis(team, Plans { faults }).forecast()
  [headline(:cards, team, expected), detail(team, expected, fault is not none)]
}

test "a frozen team is told when its bad hour ages out, and what a clean run would gain" {
  // It has 7,595 failures, and with none to replace them, 79 hours take off the 395 too many.
  expect words(team_with(5, 99, 4000)) == [
    "Cards is frozen until Sun 6 Dec, 04:00",
    "It can release only repairs for 4 days 4 hours, counting hardening and known faults. With no more failures, it would thaw on Sat 5 Dec, 07:00.",
  ]
  expect words(team_with(5, 99, 4000), fault: 10_000)[1]
    .ends_with("faults. A fault is still adding failures.")
}

test "a team whose everyday failures are too many for a month's hardening gets no date" {
  // With no failures, it takes 576 hours to lose the 28,800 too many.
  expect words(team_with(50, 0, 50)) == [
    "Cards is frozen, with no date yet",
    "It can release only repairs, and needs hardening to lower its usual failure rate. With no more failures, it would thaw on Sat 26 Dec, 00:00.",
  ]
}

test "a free team's line counts a fault until its fix, and no longer" {
  // It has 2,605 to spare, and each hour of the fault adds 1,000.
  expect words(team_with(5, 719, 1000), fault: 100_000) == [
    "Cards is free to release",
    "Counting known faults until their fixes, it will be over its allowance by Wed 2 Dec, 03:00.",
  ]

  // At 800 an hour, it would take a fourth hour.
  expect words(team_with(5, 719, 1000), fault: 80_000)[1]
    == "Counting known faults until their fixes, it will stay within its allowance for the next 30 days."
  expect words(team_with(5, 719, 1000))[1]
    == "At its usual failure rate, it will stay within its allowance for the next 30 days."
}

test "a free team is warned when its usual rate has become too high" {
  var team = team_with(0, 0, 0)
  for _ in 0..168 {
    team.record(Tally { requests: 10_000, failures: 40 }, had_fault: false)
  }

  // It has 480 to spare at midnight on Wed 9 Dec, which lasts for 12 hours.
  expect words(team)[1]
    == "At its usual failure rate, it will be over its allowance by Wed 9 Dec, 13:00."
}

test "a frozen team with no date is told that hardening may bring one, and it does" (
  seed: u8,
  is_strictest: Bool,
) {
  set_time_limit(120s)
  var bank = Bank(seed)
  for service in Service.all {
    _ = bank.obey(service, :set_target(if is_strictest { :t99_99 } else { :t99_95 }))
  }

  undated = Service.all.filter(service => has_no_date(bank, service))
  for service in undated {
    (team, expected) = (bank.books.team(service), bank.forecast(service))
    expect headline(service, team, expected).ends_with("no date yet")
    expect detail(team, expected, false).contains("hardening")
  }

  var waiting = copy undated
  for _ in 0..60 {
    for _ in 0..24 { bank.advance(Weather(seed, bank.books.now())) }
    waiting.retain(service => has_no_date(bank, service))
  }

  expect waiting.is_empty()
}

fn has_no_date(bank: Bank, service: Service) -> Bool {
  bank.books.team(service).is_frozen() and bank.forecast(service).turns_in is none
}

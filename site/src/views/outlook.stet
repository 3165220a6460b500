// A team's forecast, in words.
import ../rules/forecast { Forecast }
import ../rules/services { Service }
import ../rules/team { Team }
import ../world/calendar

pub fn headline(service: Service, team: Team, expected: Forecast) -> Text {
  if not team.is_frozen() { return "{service.label} is free to release" }

  hours = expected.turns_in else return "{service.label} is frozen, with no date yet"
  "{service.label} is frozen until {moment_in(team, hours)}"
}

pub fn detail(team: Team, expected: Forecast, has_fault: Bool) -> Text {
  if team.is_frozen() { return while_frozen(team, expected, has_fault) }

  basis = if has_fault {
    "Counting known faults until their fixes"
  } else {
    "At its usual failure rate"
  }

  match expected.turns_in {
    some(hours) => "{basis}, it will be over its allowance by {moment_in(team, hours)}."
    none => "{basis}, it will stay within its allowance for the next 30 days."
  }
}

fn while_frozen(team: Team, expected: Forecast, has_fault: Bool) -> Text {
  var text = match expected.turns_in {
    some(hours) =>
      "It can release only repairs for {calendar.span(hours)}, counting hardening and known faults."
    none => "It can release only repairs, and needs hardening to lower its usual failure rate."
  }

  clean = forecast.without_failures(team.account, team.target)
  if has_fault {
    text.add(" A fault is still adding failures.")
  } else if clean.turns_in is some(hours) and clean.turns_in != expected.turns_in {
    text.add(" With no more failures, it would thaw on {moment_in(team, hours)}.")
  }

  text
}

fn moment_in(team: Team, hours: Int) -> Text { calendar.moment(team.account.hours.size + hours) }

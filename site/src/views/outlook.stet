// A team's forecast, in words.
import ../rules/allowance { Tally }
import ../rules/forecast { Forecast }
import ../rules/services { Service }
import ../rules/team { Team }
import ../world/bank { Trouble }
import ../world/calendar

pub fn headline(service: Service, team: Team, expected: Forecast) -> Text {
  if not team.is_frozen() { return "{service.label} is free to release" }

  hours = expected.turns_in else return "{service.label} is frozen, with no date yet"
  "{service.label} is frozen until {moment_in(team, hours)}"
}

pub fn detail(team: Team, expected: Forecast, trouble: Trouble?) -> Text {
  if team.is_frozen() {
    while_frozen(team, expected, trouble is not none)
  } else if trouble is some(known) {
    during_fault(team, known)
  } else if expected.turns_in is some(hours) {
    "At its usual failure rate, it will be over its allowance by {moment_in(team, hours)}."
  } else {
    "At its usual failure rate, it will stay within its allowance for the next 30 days."
  }
}

fn while_frozen(team: Team, expected: Forecast, has_fault: Bool) -> Text {
  var text = match expected.turns_in {
    some(hours) =>
      "It can release only repairs for {calendar.span(hours)}, counting hardening and known faults."
    none => "It can release only repairs, and needs hardening to lower its usual failure rate."
  }

  clean = forecast.at_rate(team.account, team.target, Tally {})
  if has_fault {
    text.add(" A fault is still adding failures.")
  } else if clean.turns_in is some(hours) and clean.turns_in != expected.turns_in {
    text.add(" With no more failures, it would thaw on {moment_in(team, hours)}.")
  }

  text
}

// What happens to a team if nothing is put right.
pub fn during_fault(team: Team, trouble: Trouble) -> Text {
  if team.is_frozen() { return "It's already over its allowance." }

  going_on = if trouble.faults == 1 { "the fault goes on" } else { "its faults all go on" }
  match forecast.at_rate(team.account, team.target, trouble.rate).turns_in {
    some(hours) => "If {going_on}, the allowance runs out in {calendar.span(hours)}."
    none => "The allowance can absorb this fault."
  }
}

fn moment_in(team: Team, hours: Int) -> Text { calendar.moment(team.account.hours.size + hours) }

// A card for each team, with how much of its allowance is spent and whether it may release.
import icons { Icon }
import ../rules/forecast { Forecast }
import ../rules/services { Service }
import ../rules/team { Team }
import ../session
import ../world/calendar
import ./wording

const running_low_percent = 75

pub view TeamCards() {
  <div class="team-cards" role="group" aria-label="Teams">
    for service in Service.all { <TeamCard service={service}/> }
  </div>
}

view TeamCard(service: Service) {
  team = session.quarter.bank.books.team(service)
  spent = team.account.month().percent_spent(team.target)
  burn_rate = team.account.latest(24).burn_rate(team.target)

  <button
    class="plain team-card service-{service.name}"
    class.frozen={team.is_frozen()}
    class.low={running_low_percent <= spent <= 100}
    aria-pressed={service == session.selected}
    data-tip="{service.job}. The flame is the last day's burn rate."
    on.click={session.select(service)}
  >
    <span class="line">
      <strong class="name">{service.label}</strong>
      <small class="target">{team.target.label}</small>
    </span>
    <span class="spent"><b>"{spent.with_commas()}%"</b>" spent"</span>
    <span class="gauge">
      <span class="meter"><span class="fill" style.width="{min(spent, 100)}%"></span></span>
      <small class="burn" class.hot={burn_rate > 1.0}>
        <Icon name={icons.flame}/>{wording.times(burn_rate)}
      </small>
    </span>
    <span class="verdict">
      if team.is_frozen() {
        <Icon name={icons.snowflake}/>{thaw(team, session.quarter.bank.forecast(service))}
      } else {
        <Icon name={icons.rocket}/>"Free to release"
      }
    </span>
  </button>
}

fn thaw(team: Team, expected: Forecast) -> Text {
  hours = expected.turns_in else return "Frozen, no date yet"
  "Frozen until {calendar.date(team.account.hours.size + hours)}"
}

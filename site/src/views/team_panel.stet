// The selected team in full: when it may release, its month's figures, and its target.
import icons { Icon }
import ../rules/allowance { Target }
import ../rules/forecast
import ../rules/services { Service }
import ../rules/team { Team }
import ../session
import ./month_chart { MonthChart }
import ./outlook
import ./release_queue { ReleaseQueue }
import ./timeline { Timeline }
import ./wording

pub view TeamPanel(service: Service) {
  live team = session.quarter.bank.books.team(service)
  live usual = forecast.as_usual(@team.account, @team.target)
  live trouble = session.quarter.bank.trouble(service)

  <section class="panel team" aria-label="{service.label} team">
    <div class="month">
      <hgroup class.frozen={@team.is_frozen()}>
        <h2 class="headline">{outlook.headline(service, @team, @usual)}</h2>
        <p class="outlook">{outlook.detail(@team, @usual, @trouble)}</p>
      </hgroup>
      <Figures team={@team}/>
      <MonthChart timeline={Timeline(@team, @usual)}/>
    </div>
    <div class="levers">
      <TargetPicker team={@team} on.choose={session.give(service, :set_target(value))}/>
      <BurnRates team={@team}/>
      <ReleaseQueue service={service}/>
    </div>
  </section>
}

view Figures(team: Team) {
  month = team.account.month()
  allowed = month.allowance(team.target)

  <dl class="figures">
    <div><dt>"Requests in 30 days"</dt><dd>{month.requests.with_commas()}</dd></div>
    <div><dt>"Allowance"</dt><dd>{allowed.with_commas()}</dd></div>
    <div><dt>"Failures"</dt><dd>{month.failures.with_commas()}</dd></div>
    <div class.over={team.is_frozen()}>
      <dt>
        if team.is_frozen() { "Over by" } else { "Left to spend" }
      </dt>
      <dd>{(allowed - month.failures).abs().with_commas()}</dd>
    </div>
  </dl>
}

view TargetPicker(team: Team, on.choose: Target) {
  <div>
    <h3>"Target"</h3>
    <div class="targets" role="group" aria-label="Target">
      for target in Target.all {
        would_freeze = team.account.month().is_over(target)
        <button
          class="plain"
          class.would-freeze={would_freeze}
          aria-pressed={target == team.target}
          disabled={session.has_ended}
          on.click={on.choose(target)}
        >
          {target.label}
        </button>
      }
    </div>
    <small class="hint">
      <Icon name={icons.snowflake}/>"The team is over its allowance at the blue targets."
    </small>
  </div>
}

table Period | label: Str  | hours: Size {
  hour       | "Last hour" | 1
  day        | "Last day"  | 24
  week       | "Last week" | 168
}

view BurnRates(team: Team) {
  <div>
    <h3>"Burn rate"</h3>
    <dl class="burn-rates">
      for period in Period.all {
        rate = team.account.latest(period.hours).burn_rate(team.target)
        <div><dt>{period.label}</dt><dd class.over={rate > 1.0}>{wording.times(rate)}</dd></div>
      }
    </dl>
    <small class="hint">"At 1×, the allowance lasts exactly a month."</small>
  </div>
}

// The selected team in full: when it may release, its month's figures, and its target.
import icons { Icon }
import widgets/toasts
import ../rules/allowance { Target }
import ../rules/services { Service }
import ../rules/team { Team }
import ../session
import ../world/calendar
import ./month_chart { MonthChart }
import ./outlook
import ./release_queue { ReleaseQueue }
import ./rule_picker { RulePicker }
import ./timeline { Timeline }
import ./undo_offer { UndoOffer }
import ./wording

pub view TeamPanel(service: Service) {
  live team = session.quarter.bank.books.team(service)
  live expected = session.quarter.bank.forecast(service)
  live has_fault = not session.quarter.bank.known_faults(service).is_empty()

  <section class="panel team" aria-label="{service.label} team">
    <div class="month">
      <hgroup class.frozen={@team.is_frozen()}>
        <h2 class="headline">{outlook.headline(service, @team, @expected)}</h2>
        <p class="outlook">{outlook.detail(@team, @expected, @has_fault)}</p>
      </hgroup>
      <Figures team={@team}/>
      <MonthChart timeline={Timeline(@team, @expected)}/>
    </div>
    <div class="levers">
      <TargetPicker team={@team} on.choose={choose_target(service, value)}/>
      <RulePicker service={service}/>
      <UndoOffer service={service}/>
      <BurnRates team={@team}/>
      <ReleaseQueue service={service}/>
    </div>
  </section>
}

view Figures(team: Team) {
  month = team.account.month()
  allowed = month.allowance(team.target)

  <dl class="figures">
    <div><dt>"Requests in 30 days"</dt><dd>{month.requests.with_commas()}</dd></div>
    <div><dt>"Allowance"</dt><dd>{allowed.with_commas()}</dd></div>
    <div><dt>"Failures"</dt><dd>{month.failures.with_commas()}</dd></div>
    <div class.over={team.is_frozen()}>
      <dt>
        if team.is_frozen() { "Over by" } else { "Left to spend" }
      </dt>
      <dd>{(allowed - month.failures).abs().with_commas()}</dd>
    </div>
  </dl>
}

view TargetPicker(team: Team, on.choose: Target) {
  <div>
    <h3>"Target"</h3>
    <div class="targets" role="group" aria-label="Target">
      for target in Target.all {
        would_freeze = team.account.month().is_over(target)
        <button
          class="plain"
          class.would-freeze={would_freeze}
          class.barred={not team.may_have(target)}
          aria-pressed={target == team.target}
          disabled={session.has_ended}
          on.click={on.choose(target)}
        >
          {target.label}
        </button>
      }
    </div>
    <small class="hint">
      <Icon name={icons.snowflake}/>"The team is over its allowance at the blue targets."
    </small>
    if team.bond() is some(bond) {
      <small class="hint bond">
        <Icon name={icons.lock}/>
        "Bound to {bond.target.label} or looser until {calendar.moment(bond.until)}, because “{bond.feature}” went out under that target within 7 days of a stricter one."
      </small>
    }
  </div>
}

// A barred target's button stays enabled, so that the refusal can say why.
fn choose_target(service: Service, target: Target) {
  if session.give(service, :set_target(target)) { return }

  team = session.quarter.bank.books.team(service)
  if not team.may_have(target) and team.bond() is some(bond) {
    toasts.show(
      "{service.label} is bound, so it can't have {target.label} until {calendar.moment(bond.until)}.",
      kind: :warning,
    )
  }
}

table Period | label: Str  | hours: Size {
  hour       | "Last hour" | 1
  day        | "Last day"  | 24
  week       | "Last week" | 168
}

view BurnRates(team: Team) {
  <div>
    <h3>"Burn rate"</h3>
    <dl class="burn-rates">
      for period in Period.all {
        rate = team.account.latest(period.hours).burn_rate(team.target)
        <div><dt>{period.label}</dt><dd class.over={rate > 1.0}>{wording.times(rate)}</dd></div>
      }
    </dl>
    <small class="hint">"At 1×, the allowance lasts exactly a month."</small>
  </div>
}

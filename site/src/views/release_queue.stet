// What a team is about to release, and the two ways that the lead can interfere.
import icons { Icon }
import widgets/toasts
import ../rules/services { Service }
import ../session
import ../world/crew { most_waiting, outage_hours, outage_rate }
import ../world/roadmap { Feature }

pub view ReleaseQueue(service: Service) {
  live crew = session.quarter.bank.crew(service)
  live is_frozen = session.quarter.bank.books.team(service).is_frozen()

  <div class="queue">
    <h3>"Next features"</h3>
    <ol>
      for feature in @crew.waiting key feature.title {
        <FeatureRow feature={feature}>
          if @is_frozen {
            <span class="held"><Icon name={icons.lock}/>"Held"</span>
          } else {
            "Ready"
          }
        </FeatureRow>
      }
      for ahead in 0..most_waiting - @crew.waiting.size {
        <FeatureRow feature={@crew.unbuilt_feature(ahead)}>
          if ahead == 0 { "{@crew.percent_built()}% built" } else { "Planned" }
        </FeatureRow>
      }
    </ol>
    <div class="row">
      <button
        class="small"
        disabled={@crew.waiting.is_empty() or session.has_ended}
        on.click={release_now(service)}
      >
        <Icon name={icons.rocket}/>"Release now"
      </button>
      <button
        class="small"
        disabled={@crew.has_outage() or session.has_ended}
        on.click={cause_outage(service)}
      >
        <Icon name={icons.zap}/>"Cause an outage"
      </button>
    </div>
  </div>
}

view FeatureRow(feature: Feature, children: view()) {
  <li>
    <span class="title">{feature.title}</span>
    <small class="risk {feature.risk.name}">{feature.risk.label}</small>
    <small class="stage">children()</small>
  </li>
}

// The button stays enabled in a freeze, so that the refusal can say why.
fn release_now(service: Service) {
  title = copy session.quarter.bank.crew(service).waiting.first()?.title else return
  if session.give(service, :release_now) {
    toasts.show("{service.label} released “{title}”.", kind: :success)
  } else if session.quarter.bank.books.team(service).is_frozen() {
    toasts.show(
      "{service.label} is over its allowance, so it can release only repairs.",
      kind: :warning,
    )
  }
}

fn cause_outage(service: Service) {
  if session.give(service, :cause_outage) {
    toasts.show(
      "{service.label} will fail about {outage_rate / 10_000}% of its requests for the next {outage_hours} hours."
    )
  }
}

// The strip that says what needs the lead's attention. It's always there, so the page doesn't jump
// when a fault comes.
import icons { Icon }
import ../rules/services { Service }
import ../session
import ../world/calendar
import ../world/crew { Fault }
import ../world/score
import ./history
import ./outlook
import ./wording

pub view Pager() {
  live faulty =
    Service.all.filter(service => not session.quarter.bank.known_faults(service).is_empty())

  <section
    id="pager"
    class="pager"
    class.alarm={not @faulty.is_empty() and not session.has_ended}
    aria-label="Pager"
  >
    <div
      class="messages"
      role="status"
      aria-live={if session.is_playing { "off" } else { "polite" }}
    >
      if session.has_ended {
        <Closing/>
      } else if not @faulty.is_empty() {
        for service in @faulty { <Incident service={service}/> }
      } else if session.now == calendar.quarter_start {
        <Welcome/>
      } else {
        <AllClear/>
      }
    </div>
    <label>
      <input
        type="checkbox"
        role="switch"
        checked={session.stops_at_faults}
        on.change={session.set_stops_at_faults(checked)}
      />
      "Stop at faults"
    </label>
  </section>
}

view Welcome() {
  <p>
    <Icon name={icons.info}/>
    <span>
      <strong>"You're the reliability lead of a digital bank. "</strong>
      "A team that fails too many requests in 30 days can release only repairs. Press Play, or pick a team and change its target."
    </span>
  </p>
}

view AllClear() {
  <p>
    <Icon name={icons.circle_check}/>
    <strong>"No faults at the moment."</strong>
    if session.quarter.bank.news.last() is some(news) {
      <span class="latest">"{calendar.moment(news.hour)}: {history.sentence(news)}"</span>
    }
  </p>
}

view Incident(service: Service) {
  team = session.quarter.bank.books.team(service)
  faults = session.quarter.bank.known_faults(service)

  // A rollback takes the newest faulty feature, so that's the one to name.
  fault = faults.last_where(it => it.feature is not none) else faults.last() else return

  <p class="incident">
    <Icon name={icons.siren}/>
    <span>
      <strong>
        "{service.label} is failing {wording.failed_share(team.account.latest(1))} of its requests {cause(fault)}. "
      </strong>
      "{outlook.during_fault(team)} A fix is due in {calendar.span(fault.fixed_at - session.now)}."
      if fault.feature is not none { " A rollback ends it now, but loses the feature." }
    </span>
    if fault.feature is some(feature) {
      <button
        class="danger small"
        aria-label="Roll back {feature.title}"
        on.click={session.give(service, :roll_back)}
      >
        "Roll back"
      </button>
    }
  </p>
}

fn cause(fault: Fault) -> Text {
  feature = fault.feature else return "in an outage"
  "since releasing “{feature.title}”"
}

view Closing() {
  total = score.of_bank(session.quarter.bank.books)

  <p>
    <Icon name={icons.flag}/>
    <span>
      <strong>"The quarter is over. "</strong>
      "Your teams shipped {total.shipped} features, and {total.disappointed.with_commas()} customers were disappointed."
    </span>
    <button class="small" on.click={session.play_again()}>"Play it again"</button>
    <button class="small primary" on.click={session.start_new_quarter()}>"New quarter"</button>
  </p>
}

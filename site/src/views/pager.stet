// The strip that says what needs the lead's attention. It's always there, so that a wide page
// doesn't jump when a fault comes.
import icons { Icon }
import ../rules/services { Service }
import ../session
import ../world/bank { Bank }
import ../world/calendar
import ../world/crew { Fault }
import ../world/roadmap { Feature }
import ../world/score
import ./history
import ./outlook
import ./wording

pub view Pager() {
  live faulty =
    Service.all.filter(service => not session.quarter.bank.known_faults(service).is_empty())

  <section
    id="pager"
    class="pager"
    class.alarm={not @faulty.is_empty() and not session.has_ended}
    aria-label="Pager"
  >
    <div
      class="messages"
      role="status"
      aria-live={if session.is_playing { "off" } else { "polite" }}
    >
      if session.has_ended {
        <Closing/>
      } else if not @faulty.is_empty() {
        for service in @faulty { <Incidents service={service}/> }
      } else if session.now == calendar.quarter_start {
        <Welcome/>
      } else {
        <AllClear/>
      }
    </div>
    <label>
      <input
        type="checkbox"
        role="switch"
        checked={session.stops_at_faults}
        on.change={session.set_stops_at_faults(checked)}
      />
      "Stop at faults"
    </label>
  </section>
}

view Welcome() {
  <p>
    <Icon name={icons.info}/>
    <span>
      <strong>"You're the reliability lead of a digital bank. "</strong>
      "A team that fails too many requests in 30 days can release only repairs. Press Play, or pick a team and change its target."
    </span>
  </p>
}

view AllClear() {
  <p>
    <Icon name={icons.circle_check}/>
    <strong>"No faults at the moment."</strong>
    if session.quarter.bank.news.last() is some(news) {
      <span class="latest">"{calendar.moment(news.hour)}: {history.sentence(news)}"</span>
    }
  </p>
}

// A line for each of a team's known faults. Its time frozen is given once, beside the rollback if
// there's one, so that the two choices can be compared. Without one, its only fault is an outage.
view Incidents(service: Service) {
  next = session.quarter.bank.fault_to_roll_back(service)

  for fault in session.quarter.bank.known_faults(service) key cause(fault) {
    if next == fault and fault.feature is some(feature) {
      <RollbackChoice service={service} fault={fault} feature={feature}/>
    } else {
      <OtherFault service={service} fault={fault} shows_time_frozen={next is none}/>
    }
  }
}

view RollbackChoice(service: Service, fault: Fault, feature: Feature) {
  bank = session.quarter.bank

  <div class="incident">
    <Report service={service} fault={fault}>
      " A rollback ends it now, with {undo_terms(bank, service, feature)}."
    </Report>
    <dl class="prices">
      <Disappointed service={service} fault={fault}/>
      <FrozenByWaiting service={service}/>
      if bank.frozen_by_rollback(service) is some(hours) {
        <div class="by-rollback">
          <dt>"Frozen by rolling back"</dt>
          <dd>{wording.time_frozen(hours)}</dd>
        </div>
      }
    </dl>
    <button
      class="danger small"
      aria-label="Roll back {feature.title}"
      on.click={session.give(service, :roll_back)}
    >
      "Roll back"
    </button>
  </div>
}

view OtherFault(service: Service, fault: Fault, shows_time_frozen: Bool) {
  <div class="incident">
    <Report service={service} fault={fault}>
      if fault.feature is not none { " It can't be rolled back before the newer one." }
    </Report>
    <dl class="prices">
      <Disappointed service={service} fault={fault}/>
      if shows_time_frozen { <FrozenByWaiting service={service}/> }
    </dl>
  </div>
}

view Report(service: Service, fault: Fault, children: view()) {
  <p>
    <Icon name={icons.siren}/>
    <span>
      <strong>
        "{service.label} is failing about {wording.failed_share(fault.per_million)} of its requests {cause(fault)}. "
      </strong>
      "A fix is due in {calendar.span(fault.fixed_at - session.now)}."
      children()
    </span>
  </p>
}

view Disappointed(service: Service, fault: Fault) {
  <div class="customers">
    <dt>"Waiting disappoints"</dt>
    <dd>{wording.customers(session.quarter.bank.disappointed_by_waiting(service, fault))}</dd>
  </div>
}

view FrozenByWaiting(service: Service) {
  <div class="by-waiting">
    <dt>"Frozen by waiting"</dt>
    <dd>{wording.time_frozen(session.quarter.bank.frozen_by_waiting(service))}</dd>
  </div>
}

fn cause(fault: Fault) -> Text {
  feature = fault.feature else return "in an outage"
  "since releasing “{feature.title}”"
}

fn undo_terms(bank: Bank, service: Service, feature: Feature) -> Text {
  if bank.books.team(service).is_frozen() { return "no undo in a freeze" }

  hours = bank.crew(service).time_to_undo(feature, bank.books.now())
  if hours == 0 { "no undo" } else { "{hours.with_noun("hour", "hours")} to undo it" }
}

view Closing() {
  total = score.of_bank(session.quarter.bank.books)

  <p>
    <Icon name={icons.flag}/>
    <span>
      <strong>"The quarter is over. "</strong>
      "Your teams shipped {total.shipped.with_noun("feature", "features")}, and {total.disappointed.with_commas()} customers were disappointed."
    </span>
    <button class="small" on.click={session.play_again()}>"Play it again"</button>
    <button class="small primary" on.click={session.start_new_quarter()}>"New quarter"</button>
  </p>
}

// A team's standing rule. These are buttons, since a list that's arrowed through would try each
// rule on the way, and a rule acts at once.
import widgets/toasts
import ../rules/services { Service }
import ../rules/standing_rule { Rule }
import ../session

table effect(rule: Rule) -> Str {
  :ask_me           => "Each faulty feature is left to you."
  :wait_for_fix     => "It never rolls back, and doesn't stop the clock to ask."
  :save_frozen_time => "It rolls back when that means less time frozen."
  :always_roll_back => "It withdraws every feature that's known to be faulty."
}

pub view RulePicker(service: Service) {
  live chosen = session.quarter.bank.rule(service)

  <div class="rule-picker">
    <header>
      <h3>"Standing rule"</h3>
      <button class="link" disabled={session.has_ended} on.click={give_to_all(@chosen)}>
        "Give it to every team"
      </button>
    </header>
    <div class="rules" role="group" aria-label="Standing rule">
      for rule in Rule.all {
        <button
          class="plain"
          aria-pressed={rule == @chosen}
          disabled={session.has_ended}
          on.click={session.give(service, :set_rule(rule))}
        >
          {rule.label}
        </button>
      }
    </div>
    <small>{effect(@chosen)}</small>
  </div>
}

fn give_to_all(rule: Rule) {
  if session.give_to_all(:set_rule(rule)) { toasts.show("Every team's rule is now {rule.label}.") }
}

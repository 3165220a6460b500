// The rollback that a team can still undo, if there's one.
import icons { Icon }
import widgets/toasts
import ../rules/services { Service }
import ../session
import ../world/calendar

pub view UndoOffer(service: Service) {
  bank = session.quarter.bank

  if bank.crew(service).next_to_undo(session.now) is some(offer) {
    <div class="undo-offer">
      <p id="undo-terms">
        "“{offer.feature.title}” can be put back, with its fault. The offer runs out on {calendar.moment(offer.runs_out)}."
        if bank.books.team(service).is_frozen() {
          <strong>" The team has to thaw first."</strong>
        }
      </p>
      <button class="small" aria-describedby="undo-terms" on.click={undo(service)}>
        <Icon name={icons.undo_2}/>"Undo rollback"
      </button>
    </div>
  }
}

// The button stays enabled in a freeze, so that the refusal can say why.
fn undo(service: Service) {
  if session.give(service, :undo_rollback) { return }

  if session.quarter.bank.books.team(service).is_frozen() {
    toasts.show(
      "{service.label} is over its allowance, so it can release only repairs. Putting a feature back isn't one.",
      kind: :warning,
    )
  }
}

// Features shipped against customers disappointed, for the lead and for each copy of the bank.
import fields
import extra/data_table
import widgets/toasts
import ../rules/allowance { Target }
import ../rules/services { Service }
import ../session
import ../world/score { Score }
import ./scatter { Scatter }
import ./standings { Standings }
import ./wording

pub view TradeOff() {
  live all = Standings(session.quarter)

  <section class="card panel trade-off" aria-label="Features or customers">
    <hgroup>
      <h2>"What would other targets have done?"</h2>
      <p class="copies">
        "Copies of the bank meet the same customers, features and outages as yours. Those with one target follow your standing rules, each by its own forecast. “Left alone” takes no rule, and neither a rollback by hand nor an undo reaches a copy."
      </p>
      <p class="verdict">{standings.verdict(@all.yours, @all.left_alone)}</p>
    </hgroup>
    if @all.scores().all(it => it.shipped == 0) {
      <div class="empty">
        <p>"Nothing has shipped yet. Play a few days, and the banks will draw apart."</p>
        <button on.click={session.pass(7 * 24)}>"Skip ahead"</button>
      </div>
    } else {
      <Scatter standings={@all}/>
    }
    <StandingsTable all={@all}/>
  </section>
}

data Row {
  name: Text,
  shipped: Int,
  disappointed: Int,
  days_frozen: Int,
  target: Target?,
  is_yours: Bool,
}

Row is fields.Fields

fn row_of(name: Str, total: Score, target: Target? = none, is_yours: Bool = false) -> Row {
  Row {
    name,
    shipped: total.shipped,
    disappointed: total.disappointed,
    days_frozen: total.hours_frozen.ceil_div(24),
    target,
    is_yours,
  }
}

fn rows_of(all: Standings) -> List<Row> {
  [row_of("You", all.yours, is_yours: true), row_of("Left alone", all.left_alone)]
    + all.all_at.map(((target, total)) => row_of("All at {target.label}", total, target: target))
}

view StandingsTable(all: Standings) {
  live columns = [
    data_table.column("name", "Targets", sortable: false),
    data_table.column("shipped", "Features"),
    data_table.column("disappointed", "Disappointed"),
    data_table.column("days_frozen", "Team-days frozen"),
    data_table.actions_column("Adopt"),
  ]
  live table = data_table.table(rows_of(all), row => row.name, @columns)

  <data_table.Table table={@table} label="Standings" class="standings" cards={false}>
    view cell(row, field) {
      match field {
        "name" => <span class.yours={row.is_yours}>{row.name}</span>
        "shipped" | "days_frozen" => "{@table.cell_text(row, field)}"
        "disappointed" => "{row.disappointed.with_commas()}"
        else => if row.target is some(target) {
          <button
            class="link"
            aria-label="Adopt {target.label}"
            disabled={session.has_ended}
            on.click={adopt(target)}
          >
            "Adopt"
          </button>
        }
      }
    }
  </data_table.Table>
}

fn adopt(target: Target) {
  if not session.give_to_all(:set_target(target)) { return }

  bound = Service.all.filter(service => session.quarter.bank.books.team(service).target != target)
  if bound.is_empty() {
    toasts.show("Every team's target is now {target.label}.")
  } else {
    toasts.show(partly_adopted(target, bound), kind: :warning)
  }
}

fn partly_adopted(target: Target, bound: [Service]) -> Text {
  names = wording.listed(bound.map(service => Text(service.label)))
  verb = if bound.size == 1 { "is" } else { "are" }
  refusal = "{names} {verb} bound, and can't have {target.label} yet."
  if bound.size == Service.all.size { refusal } else { "{refusal} Every other team has it now." }
}

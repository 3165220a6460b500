// Everything that has happened to the teams, newest first.
import fields
import extra/data_table { DataTable }
import ../session
import ../world/bank { Event, News }
import ../world/calendar

// `number` is the event's place in the news. `order` is the same as text, to sort the times by,
// since a column of numbers would be aligned as one.
data Row { number: Int, order: Text, when: Text, team: Text, kind: Text, detail: Text }
Row is fields.Fields

pub view History() {
  live news = session.quarter.bank.news
  live rows = List.filled_by(@news.size, number => row_of(number, @news[number]))
  live columns = [
    data_table.column("order", "When", width: 170, searchable: false, also_shows: ["when"]),
    data_table.column("team", "Team", filter: true, width: 130),
    data_table.column("kind", "Event", filter: true, width: 140),
    data_table.column("detail", "What happened", sortable: false, cell_class: "wrap"),
  ]
  live table = data_table.table(@rows, row => row.order, @columns, default_sort: "-order")

  <section class="card panel history" aria-label="History">
    <DataTable table={@table} label="Events">
      view cell(row, field) {
        match field {
          "order" => "{row.when}"
          "kind" => <span class="badge {tone(@news[row.number].event)}">{row.kind}</span>
          else => "{@table.cell_text(row, field)}"
        }
      }
    </DataTable>
  </section>
}

fn row_of(number: Int, news: News) -> Row {
  Row {
    number,
    order: number.zero_pad(6),
    when: calendar.moment(news.hour),
    team: news.service.label,
    kind: kind_of(news.event),
    detail: sentence(news),
  }
}

fn kind_of(event: Event) -> Str {
  match event {
    :released(kind, _) => kind.label
    :fault(_) => "Fault"
    :froze => "Freeze"
    :thawed => "Thaw"
    :new_target(_) => "Target"
    :new_rule(_) => "Rule"
  }
}

fn tone(event: Event) -> Literal {
  match event {
    :released(:feature | :undo, _) => "primary"
    :released(_, _) | :thawed => "success"
    :fault(_) => "danger"
    :froze => "ice"
    :new_target(_) | :new_rule(_) => ""
  }
}

pub fn sentence(news: News) -> Text {
  team = news.service.label
  match news.event {
    :released(:feature, title) => "{team} released “{title}”."
    :released(:fix, title) => "{team} released a fix for “{title}”."
    :released(:hardening, title) => "{team} released the repair “{title}”."
    :released(:rollback, title) => match news.by_rule {
      some(rule) => "{team} rolled back “{title}” by its rule, {rule.label}."
      none => "{team} rolled back “{title}”."
    }
    :released(:undo, title) => "{team} put back “{title}”."
    :fault(some(title)) => "{team} began failing requests after “{title}”."
    :fault(none) => "{team} had an outage."
    :froze => "{team} went over its allowance, and was frozen."
    :thawed => "{team} came back within its allowance, and may release again."
    :new_target(target) => "You set the {team} target to {target.label}."
    :new_rule(rule) => "You set the {team} rule to {rule.label}."
  }
}

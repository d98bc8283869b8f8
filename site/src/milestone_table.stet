// Milestones in a table, to search, filter and sort.
import fields
import time
import extra/data_table { DataTable }
import ../../share/promise { month_text }
import ../../src/cards { Card, Standing }
import ./standing { StandingBadge }

// The month sorts by `due`, and is shown and searched as `due_text`.
pub data Row {
  id: Text,
  title: Text,
  wording: Text,
  team: Text,
  due: time.Date,
  due_text: Text,
  is_overdue: Bool,
  standing: Standing,
  waiting_for: Text,
}

pub Row is fields.Fields

fn Row.new(card: Card) -> Row {
  Row {
    id: card.id,
    title: card.promise.title,
    wording: card.promise.wording,
    team: card.team,
    due: card.promise.month.last_day(),
    due_text: due_text(card),
    is_overdue: card.is_overdue,
    standing: card.standing,
    waiting_for: card.waiting_for.join(", "),
  }
}

const standings = [
  data_table.FilterOption { value: "firm", label: "Firm" },
  data_table.FilterOption { value: "shaky", label: "Shaky" },
]

pub view MilestoneTable(cards: List<Card>) {
  live columns = [
    data_table.column("title", "Milestone", cell_class: "wrap", also_shows: ["wording"]),
    data_table.column("team", "Team", filter: true),
    data_table.column("due", "Month", searchable: false, also_shows: ["due_text"]),
    data_table.column("standing", "Standing", options: standings),
    data_table.column("waiting_for", "Waiting for", cell_class: "wrap"),
  ]
  live table =
    data_table.table(cards.map(card => Row(card)), row => row.id, @columns, default_sort: "due")

  <DataTable table={@table} label="Planned milestones" empty="Nothing is planned.">
    view cell(row, field) {
      match field {
        "title" => <div style.padding-block=".375rem">
          <a href="/milestones/{row.id}">{row.title}</a><div class="muted">{row.wording}</div>
        </div>
        "due" => <span class.danger={row.is_overdue}>{row.due_text}</span>
        "standing" => <StandingBadge standing={row.standing}/>
        else => "{@table.cell_text(row, field)}"
      }
    }
  </DataTable>
}

fn due_text(card: Card) -> Text {
  "{month_text(card.promise.month)}{if card.is_overdue { ", overdue" } else { "" }}"
}

// Milestones in a table, to search, filter and sort.
import fields
import time
import extra/data_table { DataTable }
import ../../share/promise { month_text }
import ../../src/cards { Card, Standing }
import ./standing { StandingBadge }

// `due` is a date, so that it sorts by time and not by the month's name.
pub data Row {
  id: Text,
  title: Text,
  wording: Text,
  team: Text,
  due: time.Date,
  is_overdue: Bool,
  standing: Standing,
  waiting_for: Text,
}

pub Row is fields.Fields

fn Row.new(card: Card) -> Row {
  Row {
    id: card.id,
    title: card.promise.title,
    wording: card.promise.wording,
    team: card.team,
    due: card.promise.month.last_day(),
    is_overdue: card.is_overdue,
    standing: card.standing,
    waiting_for: card.waiting_for.join(", "),
  }
}

const standings = [
  data_table.FilterOption { value: "firm", label: "Firm" },
  data_table.FilterOption { value: "shaky", label: "Shaky" },
]

pub view MilestoneTable(cards: List<Card>) {
  live columns = [
    data_table.column("title", "Milestone", cell_class: "wrap", also_shows: ["wording"]),
    data_table.column("team", "Team", filter: true),
    data_table.column("due", "Month"),
    data_table.column("standing", "Standing", options: standings),
    data_table.column("waiting_for", "Waiting for", cell_class: "wrap"),
  ]
  live table =
    data_table.table(cards.map(card => Row(card)), row => row.id, @columns, default_sort: "due")

  <DataTable table={@table} label="Planned milestones" empty="Nothing is planned.">
    view cell(row, field) {
      match field {
        "title" => <div style.padding-block=".375rem">
          <a href="/milestones/{row.id}">{row.title}</a><div class="muted">{row.wording}</div>
        </div>
        "due" => <span class.danger={row.is_overdue}>{due_text(row)}</span>
        "standing" => <StandingBadge standing={row.standing}/>
        else => "{@table.cell_text(row, field)}"
      }
    }
  </DataTable>
}

fn due_text(row: Row) -> Text {
  "{month_text(row.due.year_month())}{if row.is_overdue { ", overdue" } else { "" }}"
}

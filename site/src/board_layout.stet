// Where everything goes on the board, in pixels. Each team has a lane, and each month a column.
import time { YearMonth }
import ../../share/promise { month_text }
import ../../src/cards { Card }
import ./months { short_name }

pub const card_width = 164
pub const card_height = 76

// Arrows run in the gaps between columns and between rows, so they never pass behind a card.
const column_gap = 40
const row_gap = 20
const empty_column_width = 68

pub data Column { label: Text, left: Int, width: Int, is_now: Bool }
pub data Spot { left: Int, top: Int }

pub data Layout {
  columns: List<Column> = [],
  lane_heights: Map<Text, Int> = Map(),  // by the team's id
  spots: Map<Text, Spot> = Map(),        // Each card's top left corner, by its id.
  width: Int = 0,
  height: Int = 0,
}

pub fn Layout.new(team_ids: [Text], cards: [Card], this_month: YearMonth) -> Layout {
  var layout = Layout {}
  lefts = layout.add_columns(cards.map(card => card.promise.month), this_month)
  for team_id in team_ids {
    layout.add_lane(team_id, cards.filter(card => card.team_id == team_id), lefts)
  }

  layout
}

// Returns where each month's column starts.
fn Layout.add_columns(
  edit self,
  months: [YearMonth],
  this_month: YearMonth,
) -> Map<YearMonth, Int> {
  var lefts = Map<YearMonth, Int>()
  in_order = (months + [this_month]).sorted()
  for i, month in in_order {
    if lefts.has(month) { continue }
    if i > 0 { @add_empty_months(in_order[i - 1], month) }
    lefts[month] = @width
    @add_column(month_text(month), card_width + column_gap, is_now: month == this_month)
  }

  lefts
}

// Months that have nothing in them share one narrow column.
fn Layout.add_empty_months(edit self, after: YearMonth, before: YearMonth) {
  months = after.through(before)
  if months.size <= 2 { return }
  label = if months.size == 3 { Text(short_name(months[1])) } else { "{months.size - 2} months" }
  @add_column(label, empty_column_width, is_now: false)
}

fn Layout.add_column(edit self, label: Str, width: Int, is_now: Bool) {
  @columns.push(Column { label, left: @width, width, is_now })
  @width += width
}

// A team's cards for one month are stacked, so its lane is as tall as its busiest month.
fn Layout.add_lane(edit self, team_id: Str, cards: [Card], lefts: Map<YearMonth, Int>) {
  var stacked = Map<YearMonth, Int>()
  for card in cards {
    edit row = stacked.get_or_insert(card.promise.month, 0)
    top = @height + row_gap + row * (card_height + row_gap)
    @spots[card.id] = Spot { left: lefts[card.promise.month] + column_gap / 2, top }
    row += 1
  }

  height = row_gap + (stacked.values().max() else 1) * (card_height + row_gap)
  @lane_heights[team_id] = height
  @height += height
}

// The SVG path of an arrow from the card that's relied on to the one that relies on it.
pub fn Layout.arrow_path(self, start: Spot, end: Spot) -> Text {
  (y1, y2) = (start.top + card_height / 2, end.top + card_height / 2)
  if start.left == end.left {
    bulge = start.left - column_gap * 3 / 5
    return "M{start.left} {y1} C{bulge} {y1} {bulge} {y2} {end.left} {y2}"
  }

  (x1, x2, gap) = if start.left < end.left {
    (start.left + card_width, end.left, column_gap)
  } else {
    (start.left, end.left + card_width, -column_gap)
  }

  // A last stretch of no length would turn the arrow's head the wrong way.
  if x1 + gap == x2 { return "M{x1} {y1} {curve(x1, y1, x2, y2)}" }

  is_blocked =
    @spots.any((_, spot) => spot.top == end.top and min(x1, x2) < spot.left < max(x1, x2))
  if not is_blocked { return "M{x1} {y1} {curve(x1, y1, x1 + gap, y2)} H{x2}" }

  // Other cards are in the way, so it runs just above or below their row.
  between_rows = if y1 > y2 { end.top + card_height + row_gap / 2 } else { end.top - row_gap / 2 }
  (leaving, arriving) =
    (curve(x1, y1, x1 + gap, between_rows), curve(x2 - gap, between_rows, x2, y2))
  "M{x1} {y1} {leaving} H{x2 - gap} {arriving}"
}

// An S that's level at both ends.
fn curve(x1: Int, y1: Int, x2: Int, y2: Int) -> Text { "C{x2} {y1} {x1} {y2} {x2} {y2}" }

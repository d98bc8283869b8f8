import ../../share/promise { Promise }

fn month_of(text: Str) -> YearMonth { YearMonth.parse(text) else never }

fn card_of(id: Str, team_id: Str, month: Str) -> Card {
  promise = Promise { title: id, wording: id, month: month_of(month) }
  Card {
    id,
    promise,
    team_id,
    team: "",
    lead: "",
    standing: :firm,
    is_overdue: false,
    waiting_for: [],
  }
}

test "cards are stacked under their month in their team's lane, and empty months are squeezed" {
  cards = [
    card_of("far", "web", "2028-01"),
    card_of("first", "data", "2027-05"),
    card_of("second", "data", "2027-05"),
  ]
  layout = Layout(["data", "idle", "web"], cards, month_of("2027-03"))
  expect layout.columns.map(it => copy it.label)
    == ["March 2027", "Apr", "May 2027", "7 months", "January 2028"]
  expect layout.columns.map(it => it.left) == [0, 204, 272, 476, 544]
  expect layout.lane_heights.values() == [212, 116, 116]
  expect layout.spots["first"] == Spot { left: 292, top: 20 }
  expect layout.spots["second"] == Spot { left: 292, top: 116 }
  expect layout.spots["far"] == Spot { left: 564, top: 348 }
}

test "an arrow joins the nearest edges of its cards, and goes round those between" {
  (first, below) = (Spot { left: 20, top: 20 }, Spot { left: 20, top: 116 })
  (next, far) = (Spot { left: 224, top: 116 }, Spot { left: 428, top: 20 })
  var layout = Layout {}
  expect layout.arrow_path(first, next) == "M184 58 C224 58 184 154 224 154"
  expect layout.arrow_path(next, first) == "M224 154 C184 154 224 58 184 58"
  expect layout.arrow_path(first, below) == "M20 58 C-4 58 -4 154 20 154"
  expect layout.arrow_path(first, far) == "M184 58 C224 58 184 58 224 58 H428"

  layout.spots["between"] = Spot { left: 224, top: 20 }
  expect layout.arrow_path(first, far) == "M184 58 C224 58 184 10 224 10 H388 C428 10 388 58 428 58"
}

// Plans that are made by hand, for a test that needs no server.
import time { YearMonth }
import ../firmness { Plan, Plans, Reliance }
import ../state { Acceptance, Milestone, Team }
import ./actions { promise_of }

pub const march = YearMonth.parse("2027-03") else never

// Adds a milestone that accepts each of `relied_ids` as it stands. Its lead has its own id.
pub fn add_plan(edit plans: Plans, id: Str, month: Str, relied_ids: [Str] = []) {
  at = Moment.epoch()
  reliances = relied_ids.map(relied_id => Reliance {
    relied_id,
    accepted: Acceptance { promise: plans[relied_id].milestone.promise, lead_id: id, at },
  })

  milestone = Milestone {
    team_id: id,
    promise: promise_of(id, month),
    revision: "",
    changed_at: at,
  }

  plans[id] = Plan { milestone, team: Team { name: id, lead_id: id, led_since: at }, reliances }
}

// The launch needs the app and the docs, and only the app needs the API.
pub fn sample_plans() -> Plans {
  var plans = Plans()
  add_plan(edit plans, "api", "2027-12")
  add_plan(edit plans, "docs", "2027-04")
  add_plan(edit plans, "app", "2028-01", ["api"])
  add_plan(edit plans, "launch", "2028-01", ["docs", "app"])
  plans
}

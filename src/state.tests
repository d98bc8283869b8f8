// These tests break each rule on purpose. The mutations never do, so nothing else would notice if a
// rule were weakened or removed.

// Ann leads Platform, and Bo leads Mobile.
fn sample_state() -> State {
  var sample = State {}
  sample.teams.insert("platform", team_led_by("ann"))
  sample.teams.insert("mobile", team_led_by("bo"))
  sample
}

fn team_led_by(lead_id: Str) -> Team { Team { name: "A team", lead_id, led_since: Moment.epoch() } }

// Returns the name of the rule that stops `user_id` from making this edit, if any does. Meg is the
// only manager.
fn broken_rule(user_id: Str, make_edit: fn(edit State)) -> Text? {
  before = sample_state()
  role = if user_id == "meg" { Role.manager } else { Role.member }
  var after = copy before, tx = saved_state.fake_tx(user_id, Moment.epoch(), role.rank())
  make_edit(edit after)
  saved_state.run_rules(before, after, edit tx)
  tx.broken_rule.map(rule => "{rule.text()}")
}

test "only a manager can set someone else's name" {
  expect broken_rule(each("ann", "meg"), db => db.names.put("ann", "Ann")) is none
  expect broken_rule("bo", db => db.names.put("ann", "Ann"))
    == "only a manager can set someone else's name"
}

test "only a manager can add or change a team, and nobody can delete one" {
  id = each("platform", "new")
  expect broken_rule("meg", db => db.teams.put(id, team_led_by("bo"))) is none
  expect broken_rule(each("ann", "bo"), db => db.teams.put(id, team_led_by("bo")))
    == "only a manager can add or change a team"
  expect broken_rule("meg", db => db.teams.remove("mobile")) == "a team is never deleted"
}

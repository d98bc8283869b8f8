// These tests break each rule on purpose. The mutations never do, so nothing else would notice if a
// rule were weakened or removed.

import time
import ./helpers/actions { promise_of }

const today = time.parse("2027-03-15T09:00:00Z") else never

pub fn empty_state() -> State { State {} }

// Ann leads Platform, which has promised the API. Bo leads Mobile, which has promised the app. That
// relies on the API, which has moved from March to April since Bo accepted it. Bo has objected.
// Cy had that reliance when he led Mobile. While Bo was away, Cy dropped the site's. Bo's
// shop relies on Ann's old delivery, which he disputes, and which Cy did too.
fn sample_state() -> State {
  var sample = State {}
  sample.teams.insert("platform", team_led_by("ann"))
  sample.teams.insert("mobile", team_led_by("bo"))
  sample.milestones.insert("api", milestone_of("platform", "2027-04"))
  sample.milestones.insert("app", milestone_of("mobile", "2027-05"))
  sample.milestones.insert("site", milestone_of("mobile", "2027-05"))
  sample.milestones.insert("done", Milestone {
    ..milestone_of("platform", "2027-01"),
    stage: :delivered,
  })

  sample.reliances.insert(("app", "api"), acceptance_by("bo", "2027-03"))
  sample.objections.insert(("app", "api"), objection_by("bo", "No."))
  sample.left_behind.insert(("app", "cy", "api"), ())
  sample.left_behind.insert(("site", "bo", "api"), ())
  sample.endings.insert(("site", "api"), Ending {
    accepted: acceptance_by("bo", "2027-04"),
    lead_id: "cy",
  })

  sample.milestones.insert("shop", milestone_of("mobile", "2027-05"))
  sample.reliances.insert(("shop", "done"), acceptance_by("bo", "2027-01"))
  for lead_id in ["bo", "cy"] {
    sample.disputes.insert(("shop", lead_id, "done"), dispute_by(lead_id, "Where?"))
  }

  sample.history.insert(("done", "1"), delivery_by("ann"))
  sample
}

fn milestone_of(team_id: Str, month: Str) -> Milestone {
  Milestone { team_id, promise: promise_of("It", month), revision: "1", changed_at: today }
}

fn acceptance_by(lead_id: Str, month: Str) -> Acceptance {
  Acceptance { promise: promise_of("It", month), lead_id, at: today }
}

fn objection_by(lead_id: Str, text: Sentence, replier_id: Str? = none) -> Objection {
  reply = replier_id.map(id => Remark { lead_id: id, text: "Sorry.", at: today })
  Objection { revision: "1", raised: Remark { lead_id, text, at: today }, reply }
}

fn dispute_by(lead_id: Str, text: Sentence, replier_id: Str? = none) -> Dispute {
  Objection { revision, raised, reply, .. } = objection_by(lead_id, text, replier_id)
  Dispute { revision, raised, reply }
}

fn delivery_by(person_id: Str) -> Event {
  Event { person_id, at: today, deed: :staged(:delivered) }
}

fn team_led_by(lead_id: Str) -> Team { Team { name: "A team", lead_id, led_since: today } }

// Has the lead of `id` accept a promise as it stands, with its line of history.
fn accept(edit db: State, id: Str, relied_id: Str) {
  lead_id = if id == "app" { "bo" } else { "ann" }
  promise = db.milestones.get(relied_id)?.promise else panic("it's in the sample")
  db.reliances.put((id, relied_id), Acceptance { promise, lead_id, at: today })
  db.history.put((id, relied_id), Event {
    person_id: lead_id,
    at: today,
    deed: :accepted(relied_id, promise),
  })
}

fn drop_api(edit db: State) {
  db.remove_reliance("app", "api", "bo")
  deed = Deed.stopped_relying("api", promise_of("It", "2027-04"))
  db.history.put(("app", "2"), Event { person_id: "bo", at: today, deed })
}

// Returns the name of the rule that stops `user_id` from making this edit, if any does.
fn broken_rule(
  user_id: Str,
  manager_id: Str = "meg",
  before: State = sample_state(),
  make_edit: fn(edit State),
) -> Text? {
  role = if user_id == manager_id { Role.manager } else { Role.member }
  var after = copy before, tx = saved_state.fake_tx(user_id, today, role.rank())
  make_edit(edit after)
  saved_state.run_rules(before, after, edit tx)
  tx.broken_rule.map(rule => "{rule.text()}")
}

test "only a manager can set someone else's name" {
  expect broken_rule(each("ann", "meg"), db => db.names.put("ann", "Ann")) is none
  expect broken_rule("bo", db => db.names.put("ann", "Ann"))
    == "only a manager can set someone else's name"
}

test "only a manager can add or change a team, and nobody can delete one" {
  id = each("platform", "new")
  expect broken_rule("meg", db => db.teams.put(id, team_led_by("bo"))) is none
  expect broken_rule(each("ann", "bo"), db => db.teams.put(id, team_led_by("bo")))
    == "only a manager can add or change a team"
  expect broken_rule("meg", db => db.teams.remove("mobile")) == "a team is never deleted"
}

test "only its lead can change a milestone, and nobody can delete one" {
  rule = "only its lead can change a milestone, and nobody can delete one"
  (id, later) = (each("api", "new"), milestone_of("platform", "2027-09"))
  expect broken_rule("ann", db => db.milestones.put(id, later)) is none
  expect broken_rule(each("bo", "meg", ""), db => db.milestones.put(id, later)) == rule
  expect broken_rule("ann", db => db.milestones.remove("api")) == rule
}

test "a milestone stays with its team" {
  taken = milestone_of("mobile", "2027-04")
  expect broken_rule("bo", db => db.milestones.put("api", taken))
    == "a milestone stays with its team"
}

test "only a planned milestone's promise can change" {
  changed = Milestone { ..milestone_of("platform", "2027-04"), stage: :delivered }
  expect broken_rule("ann", db => db.milestones.put("done", changed))
    == "only a planned milestone's promise can change"
}

test "nothing is promised for a month that has ended" {
  (march, february) = (milestone_of("platform", "2027-03"), milestone_of("platform", "2027-02"))
  id = each("api", "new")
  expect broken_rule("ann", db => db.milestones.put(id, march)) is none
  expect broken_rule("ann", db => db.milestones.put(id, february))
    == "nothing is promised for a month that has ended"
}

test "no milestone is delivered while it has a question of its own" {
  expect staging("ann", "api", :delivered) is none
  expect staging("bo", "app", :withdrawn) is none
  expect staging("bo", each("app", "site", "shop"), :delivered)
    == "no milestone is delivered while it has a question of its own"
}

fn staging(user_id: Str, id: Str, stage: Stage) -> Text? {
  broken_rule(user_id, db => {
    _ = db.milestones.update(id, it => { it.stage = stage })
  })
}

test "only its lead can say what a milestone relies on" {
  rule = "only its lead can say what a milestone relies on"
  expect broken_rule("bo", db => drop_api(edit db)) is none

  other = each("ann", "meg")
  theirs = acceptance_by(other, "2027-04")
  expect broken_rule(other, db => db.reliances.remove(("app", "api"))) == rule
  expect broken_rule(other, db => db.reliances.put(("app", "api"), theirs)) == rule
}

test "an acceptance is in the user's own name, and of the promise as it stands" {
  wrong = each(acceptance_by("ann", "2027-04"), acceptance_by("bo", "2027-05"))
  expect broken_rule("bo", db => accept(edit db, "app", "api")) is none
  expect broken_rule("bo", db => db.reliances.put(("app", "api"), wrong))
    == "an acceptance is in the user's own name, and of the promise as it stands"
}

test "adding or dropping a reliance changes only the one that its line of history names" {
  way = each(0..6)
  renewed = acceptance_by("bo", "2027-04")
  broken = broken_rule("bo", db => {
    if way >= 2 { accept(edit db, "app", "done") }
    match way {
      0 => db.reliances.put(("site", "api"), renewed)
      2 => db.reliances.put(("app", "api"), renewed)
      1 | 3 => db.reliances.remove(("app", "api"))
      4 => accept(edit db, "app", "api")
      else => drop_api(edit db)
    }
  })

  expect broken
    == "adding or dropping a reliance changes only the one that its line of history names"
}

test "several acceptances can be renewed at once, each with its own line of history" {
  rule = "each acceptance has its own line of history"
  (april, may) = (promise_of("It", "2027-04"), promise_of("It", "2027-05"))
  first = ("app", Deed.accepted("api", april))
  second = ("shop", Deed.accepted("api", april))
  expect renewing(["app", "shop"], [first, second]) is none
  expect renewing(["app"], []) == rule
  expect renewing(["app"], [first, second]) == rule
  expect renewing(["app", "shop"], [first]) == rule
  expect renewing(["app", "shop"], [first, first]) == rule
  expect renewing(["app", "shop"], [first, second, second]) == rule

  wrong = each(Deed.accepted("api", may), :accepted("done", april), :stopped_relying("api", april))
  expect renewing(["app", "shop"], [first, ("shop", wrong)]) == rule
}

// Bo renews these milestones' acceptances of the API, and adds these lines of history.
fn renewing(ids: [Str], lines: [(Str, Deed)]) -> Text? {
  var before = sample_state()
  before.reliances.insert(("shop", "api"), acceptance_by("bo", "2027-03"))
  broken_rule("bo", before: before, db => {
    for id in ids {
      db.reliances.put((id, "api"), acceptance_by("bo", "2027-04"))
    }

    for i, (id, deed) in lines {
      db.history.put((id, "{i}"), Event { person_id: "bo", at: today, deed })
    }
  })
}

test "changing a milestone or a team leaves every reliance alone" {
  is_dropped = each(false, true)
  broken = broken_rule("bo", db => {
    db.milestones.put("app", milestone_of("mobile", "2027-06"))
    if is_dropped { drop_api(edit db) } else { accept(edit db, "app", "api") }
  })

  expect broken == "changing a milestone or a team leaves every reliance alone"

  by_manager = broken_rule("bo", manager_id: "bo", db => {
    db.teams.put("mobile", team_led_by("cy"))
    accept(edit db, "app", "api")
  })

  expect by_manager == broken
}

test "a reliance's ending has its last acceptance, and names whoever stopped relying" {
  way = each(0..4)
  ending = Ending { accepted: acceptance_by("bo", "2027-03"), lead_id: "bo" }
  broken = broken_rule("bo", db => {
    if way > 0 { drop_api(edit db) }
    match way {
      0 => db.endings.put(("app", "api"), ending)
      1 => db.endings.put(("app", "api"), Ending { ..ending, lead_id: "cy" })
      2 => db.endings.put(("app", "api"), Ending {
        ..ending,
        accepted: acceptance_by("bo", "2027-04"),
      })
      else => db.endings.remove(("app", "api"))
    }
  })

  expect broken == "a reliance's ending has its last acceptance, and names whoever stopped relying"
}

test "a handover notes just the reliances that the old lead had" {
  rule = "a handover notes just the reliances that the old lead had"
  expect taking_mobile(noted_ids: ["bo"]) is none
  expect taking_mobile(noted_ids: []) == rule
  expect taking_mobile(noted_ids: ["bo", "ann"]) == rule
  expect broken_rule("meg", db => db.left_behind.put(("app", "bo", "done"), ())) == rule
}

fn taking_mobile(noted_ids: [Str]) -> Text? {
  broken_rule("meg", db => {
    db.teams.put("mobile", team_led_by("meg"))
    db.left_behind.put(("shop", "bo", "done"), ())
    for lead_id in noted_ids { db.left_behind.put(("app", lead_id, "api"), ()) }
  })
}

test "only a lead's own answer lets go of a reliance that they left behind" {
  rule = "only a lead's own answer lets go of a reliance that they left behind"
  expect broken_rule(each("bo", "meg"), db => db.let_go("site", "api", "bo")) == rule
  for_another = broken_rule("bo", db => {
    drop_api(edit db)
    db.let_go("app", "api", "cy")
  })

  expect for_another == rule
}

test "only a handover notes when a lead lost their team" {
  lead_id = each("bo", "cy")
  expect broken_rule("meg", db => db.departures.put(("mobile", lead_id), "2"))
    == "only a handover notes when a lead lost their team"
}

test "nobody can object or reply for a lead" {
  rule = "nobody can object or reply for a lead"
  expect saving("bo", objection_by("bo", "Never.")) is none
  expect saving("ann", objection_by("bo", "No.", replier_id: "ann")) is none

  expect saving("ann", objection_by(each("ann", "bo"), "Never.")) == rule
  expect saving("bo", objection_by("ann", "Never.")) == rule
  expect saving("bo", objection_by("bo", "No.", replier_id: "bo")) == rule
  expect saving("ann", objection_by("bo", "No.", replier_id: "meg")) == rule
  expect saving("ann", objection_by("bo", "Fine.", replier_id: "ann")) == rule
  expect broken_rule("ann", db => db.objections.remove(("app", "api"))) == rule
}

fn saving(user_id: Str, objection: Objection) -> Text? {
  broken_rule(user_id, db => db.objections.put(("app", "api"), objection))
}

test "nobody can dispute a delivery, or reply to that, for a lead" {
  rule = "nobody can dispute a delivery, or reply to that, for a lead"
  expect saving_under("bo", "bo", dispute_by("bo", "Still not.")) is none
  expect saving_under("bo", "ann", dispute_by("bo", "Where?", replier_id: "ann")) is none

  expect saving_under("cy", "cy", dispute_by("cy", "Still not.")) == rule
  expect saving_under("cy", "bo", dispute_by("bo", "Still not.")) == rule
  expect saving_under("bo", "bo", dispute_by("cy", "Still not.")) == rule
  expect saving_under("bo", "bo", dispute_by("bo", "Where?", replier_id: "bo")) == rule
  expect saving_under("bo", "ann", dispute_by("bo", "Where?", replier_id: "meg")) == rule
  expect saving_under("bo", "ann", dispute_by("bo", "Fine.", replier_id: "ann")) == rule
}

fn saving_under(lead_id: Str, user_id: Str, dispute: Dispute) -> Text? {
  broken_rule(user_id, db => db.disputes.put(("shop", lead_id, "done"), dispute))
}

test "only a lead's own answer ends their dispute" {
  rule = "only a lead's own answer ends their dispute"
  promise = promise_of("It", "2027-01")
  receipt = Deed.confirmed_receipt("done", promise)
  expect ending_that_of("bo", "bo", receipt) is none
  expect ending_that_of("bo", each("ann", "meg"), receipt) == rule
  expect ending_that_of("cy", each("bo", "cy"), receipt) == rule
  expect ending_that_of("bo", "bo", :accepted("done", promise)) == rule
  expect ending_that_of("bo", "bo", :confirmed_receipt("api", promise)) == rule
  expect broken_rule("bo", db => db.disputes.remove(("shop", "bo", "done"))) == rule
}

fn ending_that_of(lead_id: Str, user_id: Str, deed: Deed) -> Text? {
  broken_rule(user_id, db => {
    db.disputes.remove(("shop", lead_id, "done"))
    db.history.put(("shop", "2"), Event { person_id: user_id, at: today, deed })
  })
}

test "no milestone relies on itself" {
  id = each("app", "api")
  expect broken_rule("ann", db => accept(edit db, "api", id)) == "no milestone relies on itself"
}

test "only its lead's actions note when a milestone's wait began" {
  expect broken_rule("bo", db => db.wait_starts.put(("app", "api"), today)) is none
  expect broken_rule(each("ann", "meg"), db => db.wait_starts.put(("app", "api"), today))
    == "only its lead's actions note when a milestone's wait began"
}

test "the history is never rewritten, and names whoever acted" {
  expect broken_rule("ann", db => db.history.put(("api", "2"), delivery_by("ann"))) is none
  expect broken_rule("bo", db => db.history.put(("api", "2"), delivery_by("ann")))
    == "the history names whoever acted"
  expect broken_rule("ann", db => db.history.remove(("done", "1")))
    == "the history is never rewritten"
}

test "a milestone's month is only noted once it has ended" {
  rule = "a milestone's month is only noted once it has ended"
  (january, april) = (promise_of("It", "2027-01").month, promise_of("It", "2027-04").month)
  expect broken_rule("", db => db.ended_months.put("done", january)) is none
  expect broken_rule("", db => db.ended_months.put("api", april)) == rule
  expect broken_rule("", db => db.ended_months.put("api", january)) == rule
}

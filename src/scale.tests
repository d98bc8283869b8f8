// Any lead can give the roadmap any shape, and a request that runs out of CPU time is refused.
import calls { Edit, Seen }
import tasks
import server/backend { Now, fake_user }
import server/saved_state { fake_tx }
import ./details
import ./disputes
import ./helpers/actions { promise_of }
import ./helpers/calendar { end_of_april }
import ./inbox
import ./loops
import ./milestones
import ./month_ends
import ./notices
import ./offers { Offer }
import ./roadmap
import ./state { Acceptance, Dispute, Milestone, Remark, State, Team, empty_state }
import ./status
import ./survey

type Shape = chain | backward_chain | needs_all | needed_by_all | hub | dense

type Request =
  | board
  | status
  | inbox
  | details
  | could_rely_on
  | loop_checks
  | revise
  | deliver
  | hand_over
  | month_end

test "a reliance's question is found without reading the milestone's other reliances" {
  db = large_roadmap(each(Shape.needs_all, :hub), accepted_by: "bo")
  in_time(() => {
    expect db.reliances.all().keys().all(key => survey.open_question(db, key.0, key.1) is not none)
  })
}

test "every reliance can be accepted at once, whatever the roadmap's shape" {
  set_time_limit(5m)
  saved = large_roadmap(Shape.all[each(0..6)], accepted_by: "bo")
  promise = promise_of("It", "2027-04")
  seen = saved.reliances.all().keys().map(((id, relied_id)) => Offer { id, relied_id, promise })
  in_time(() => {
    var db = copy saved, tx = fake_tx("ann", Moment.epoch())
    expect offers.accept_all(edit db, edit tx, Seen.of(seen)) == reliance_count
    saved_state.run_rules(saved, db, edit tx)
    expect tx.broken_rule is none and inbox.count(fake_user("ann"), db, Moment.epoch()) == 0
  })
}

test "every request is answered in time, whatever the roadmap's shape" {
  set_time_limit(5m)
  accepted_by = each("ann", "bo")
  db = large_roadmap(Shape.all[each(0..6)], accepted_by)
  expect inbox.count(fake_user("ann"), db, Moment.epoch())
    == if accepted_by == "ann" { 0 } else { reliance_count }
  for request in Request.all { make_in_time(db, request) }
}

test "every request is answered in time when every reliance was dropped in a lead's absence" {
  set_time_limit(5m)
  var db = large_roadmap(Shape.all[each(0..6)], accepted_by: "ann")
  var tx = fake_tx("bo", Moment.epoch())
  db.note_departure(edit tx, "all", "ann")
  for (id, relied_id) in db.reliances.all().keys() { db.remove_reliance(id, relied_id, "bo") }
  expect inbox.count(fake_user("ann"), db, Moment.epoch()) == reliance_count
  for request in Request.all { make_in_time(db, request) }
}

test "every request is answered in time when every milestone is overdue" {
  set_time_limit(5m)
  db = large_roadmap(Shape.all[each(0..6)], accepted_by: "ann")
  expect inbox.count(fake_user("ann"), db, end_of_april) == reliance_count + 1
  for request in Request.all { make_in_time(db, request, now: end_of_april) }
}

test "every request is answered in time when every reliance is disputed" {
  set_time_limit(5m)
  var db = large_roadmap(each(Shape.needs_all, :needed_by_all, :dense), accepted_by: "ann")
  raised = Remark { lead_id: "ann", text: "No.", at: Moment.epoch() }
  for (id, relied_id) in db.reliances.all().keys() {
    _ = db.milestones.update(relied_id, it => { it.stage = :delivered })
    db.disputes.put((id, "ann", relied_id), Dispute { revision: "", raised })
  }

  expect inbox.count(fake_user("ann"), db, Moment.epoch()) == reliance_count
  is_planned = db.milestones.get(id_of(0))?.stage == :planned
  for request in Request.all.filter(it => is_planned or it != :revise) { make_in_time(db, request) }

  in_time(() => take_each_turn(db))

  _ = db.milestones.update(id_of(0), it => { it.stage = :withdrawn })
  make_in_time(db, :details)
}

fn take_each_turn(saved: State) {
  ((id, relied_id), revision) = (saved.reliances.all().keys()[0], Seen.of(Text("")))
  var db = copy saved, tx = fake_tx("ann", Moment.epoch())
  disputes.reply(edit db, edit tx, id, relied_id, revision, Seen.of("No."), "Yes.")
  disputes.raise(edit db, edit tx, id, relied_id, revision, "No.")
  disputes.confirm_receipt(edit db, edit tx, id, relied_id, revision)
}

test "every request is answered in time when a returning lead had accepted other promises" {
  set_time_limit(5m)
  var db = large_roadmap(each(Shape.needs_all, :dense), accepted_by: "bo")
  for (id, relied_id) in db.reliances.all().keys() {
    deed = state.Deed.accepted(relied_id, promise_of("More", "2027-04"))
    db.history.put((id, relied_id), state.Event { person_id: "ann", at: Moment.epoch(), deed })
  }

  shown = details.get(fake_user("ann"), db, Moment.epoch(), id_of(0)).relies_on
  expect shown.all(it => it.old_promise?.promise.title == "More")
  for request in Request.all { make_in_time(db, request) }
}

test "a team can be handed back when all its milestones were delivered meanwhile" {
  var db = large_roadmap(:chain, accepted_by: "ann"), tx = fake_tx("ann", Moment.epoch())
  db.note_departure(edit tx, "all", "cy")
  for (id, milestone) in db.milestones.all().to_list() {
    db.milestones.put(id, Milestone { ..milestone, stage: :delivered, revision: tx.new_id() })
    db.record(edit tx, id, :staged(:delivered))
  }

  expect make_in_time(db, :hand_over) succeeds
}

// A test counts its CPU time in calls and loop passes, so this is the same on any machine.
fn in_time(work: fn()) {
  tasks.isolated(limits: tasks.Limits { cpu: :total(300ms) }, work)
}

fn make_in_time(db: State, request: Request, now: Now = Moment.epoch()) {
  in_time(() => make(db, request, now))
}

// A request for one milestone is about the first.
fn make(saved: State, request: Request, now: Now) {
  user = fake_user("ann")
  var db = copy saved, tx = fake_tx("ann", now)
  match request {
    :board => _ = roadmap.overview(user, db, now)
    :status => _ = status.get(user, db, now)
    :inbox => _ = (inbox.get(user, db, now), inbox.count(user, db, now))
    :details => _ = details.get(user, db, now, id_of(0))
    :could_rely_on => _ = details.could_rely_on(user, db, now, id_of(0))
    :loop_checks => _ = (loops.would_loop(db, id_of(1), id_of(0)), loops.can_be_ordered(db))
    :revise => {
      change = Edit.of(promise_of("It", "2027-04"), promise_of("Less", "2027-04"))
      _ = milestones.revise(edit db, edit tx, id_of(0), change, "")
    }
    :deliver => {
      revision = Seen.of(Text(""))
      milestones.set_stage(
        edit db,
        edit tx,
        id_of(0),
        revision,
        :delivered,
      ) catch calls.CallError(e) {
        expect e.message.starts_with("Settle the question")
      }
    }
    :hand_over => {
      db.note_departure(edit tx, "all", "ann")
      db.teams.put("all", Team { name: "All", lead_id: "cy", led_since: now, handovers: 1 })
      notices.tell_leads(saved, db, edit tx)
    }
    :month_end => month_ends.note(edit db, edit tx)
  }
}

fn id_of(place: Int) -> Text { place.zero_pad(32) }

const reliance_count = 10_000

// Ann leads the only team, so every reliance is in question unless she accepted it.
fn large_roadmap(shape: Shape, accepted_by: Str) -> State {
  (promise, at) = (promise_of("It", "2027-04"), Moment.epoch())
  var db = empty_state()
  for name in ["ann", "bo"] { db.names.put(name, name) }
  db.teams.put("all", Team { name: "All", lead_id: "ann", led_since: at })
  milestone = Milestone { team_id: "all", promise, revision: "", changed_at: at }
  for place in 0..=reliance_count { db.milestones.put(id_of(place), milestone) }

  for i in 0..reliance_count {
    (own, relied) = match shape {
      :chain => (i + 1, i)
      :backward_chain => (i, i + 1)
      :needs_all => (0, i + 1)
      :needed_by_all => (i + 1, 0)
      :hub => if i % 2 == 0 { (0, i + 1) } else { (i + 1, 0) }
      :dense => (i % 100, 100 + i / 100)
    }

    db.put_reliance(id_of(own), id_of(relied), Acceptance { promise, lead_id: accepted_by, at })
  }

  db
}

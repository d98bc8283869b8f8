// Relying on a promise, accepting it again once it has changed, and ceasing to rely on it.
// In each of these, `id` is the lead's own milestone, and `relied_id` is the one that it relies on.
import calls { Seen }
import server/backend { Tx }
import ../share/promise { Promise }
import ./access
import ./brief
import ./loops
import ./milestones { check_is_planned }
import ./notices
import ./state { Acceptance, Milestone, State }
import ./waits

// To begin relying on a milestone is to accept its promise.
export mutation add(edit db: State, edit tx: Tx, id: Text, relied_id: Text, seen: Seen<Promise>) {
  claim if succeeds { db.reliances.row((id, relied_id))?.promise == seen.value }
  claim db.reliances.differs_only_at(old db.reliances, (id, relied_id))
  claim succeeds
    == (may_accept(old db, tx.user_id, id, relied_id, seen.value)
      and not loops.leads_to(old db, relied_id, id))

  check_is_planned(access.own_milestone(db, tx, id))
  relied = as_seen(db, relied_id, seen)
  if loops.would_loop(db, id, relied_id) {
    fail calls.invalid("That would make this milestone wait for itself.")
  }

  save_acceptance(edit db, edit tx, id, relied_id, relied)
  proof loops.adding_makes_no_loop(old db, db, id, relied_id)
}

export mutation accept(
  edit db: State,
  edit tx: Tx,
  id: Text,
  relied_id: Text,
  seen: Seen<Promise>,
) {
  claim if succeeds { db.reliances.row((id, relied_id))?.promise == seen.value }
  claim db.reliances.differs_only_at(old db.reliances, (id, relied_id))
  claim succeeds
    == (may_accept(old db, tx.user_id, id, relied_id, seen.value)
      and (old db).reliances.row((id, relied_id)) is not none)

  check_relies(db, tx, id, relied_id)
  relied = as_seen(db, relied_id, seen)
  save_acceptance(edit db, edit tx, id, relied_id, relied)
}

export mutation end(edit db: State, edit tx: Tx, id: Text, relied_id: Text, revision: Seen<Text>) {
  claim if succeeds { db.reliances.row((id, relied_id)) is none }
  claim db.reliances.differs_only_at(old db.reliances, (id, relied_id))
  claim succeeds
    == (leads_planned(old db, tx.user_id, id)
      and (old db).reliances.row((id, relied_id)) is not none
      and (old db).milestones.row(relied_id)?.revision == revision.value)

  check_relies(db, tx, id, relied_id)
  relied = at_revision(db, relied_id, revision)
  db.remove_reliance(id, relied_id, tx.user_id)
  db.record(edit tx, id, :stopped_relying(relied_id, relied.promise))
}

// A lead who has their team back agrees with whoever dropped a reliance. To disagree is to `add`
// it.
export mutation agree_to_drop(
  edit db: State,
  edit tx: Tx,
  id: Text,
  relied_id: Text,
  revision: Seen<Text>,
) {
  claim if succeeds { not brief.is_dropped(db, id, relied_id) }
  claim db.left_behind.differs_only_at(old db.left_behind, (id, tx.user_id, relied_id))
  claim succeeds
    == (leads_planned(old db, tx.user_id, id)
      and brief.is_dropped(old db, id, relied_id)
      and (old db).milestones.row(relied_id)?.revision == revision.value)

  check_is_planned(access.own_milestone(db, tx, id))
  if db.reliances.has((id, relied_id)) or not db.left_behind.has((id, tx.user_id, relied_id)) {
    fail calls.invalid("There's no dropped reliance on that one for you to agree to.")
  }

  relied = at_revision(db, relied_id, revision)
  db.let_go(id, relied_id, tx.user_id)
  db.record(edit tx, id, :agreed_to_drop(relied_id, relied.promise))
}

pub spec fn leads_planned(db: State, user_id: Str, id: Str) -> Bool {
  db.milestones.row(id) is some(own)
    and own.stage == :planned
    and db.teams.row(own.team_id)?.lead_id == user_id
}

// The user leads a planned milestone, and has seen a promise that stands.
spec fn may_accept(db: State, user_id: Str, id: Str, relied_id: Str, seen: Promise) -> Bool {
  leads_planned(db, user_id, id)
    and db.milestones.row(relied_id) is some(relied)
    and relied.stage != :withdrawn
    and relied.promise == seen
}

// Refuses unless the user leads a planned milestone that still relies on the other.
pub fn check_relies(db: State, tx: Tx, id: Str, relied_id: Str) {
  check_is_planned(access.own_milestone(db, tx, id))
  if not db.reliances.has((id, relied_id)) {
    fail calls.invalid("Your milestone no longer relies on that one.")
  }
}

// Returns a milestone, unless its promise isn't the one that the lead was looking at.
fn as_seen(db: State, id: Str, seen: Seen<Promise>) -> Milestone {
  milestone = db.milestones.get(id) else fail calls.not_found("There's no such milestone.")
  seen.check_unchanged(milestone.promise, message: has_changed)
  milestone
}

// The same, for an answer that also depends on whether it's been withdrawn or delivered.
pub fn at_revision(db: State, id: Str, revision: Seen<Text>) -> Milestone {
  milestone = db.milestones.get(id) else fail calls.not_found("There's no such milestone.")
  revision.check_unchanged(milestone.revision, message: has_changed)
  milestone
}

const has_changed = "That promise has changed since you saw it. Read it again before you answer."

fn save_acceptance(edit db: State, edit tx: Tx, id: Str, relied_id: Str, relied: Milestone) {
  if relied.stage == :withdrawn {
    fail calls.invalid("“{relied.promise.title}” has been withdrawn, so it can't be accepted.")
  }

  earlier = db.reliances.get((id, relied_id))
  is_repeat = earlier?.promise == relied.promise and earlier?.lead_id == tx.user_id

  // Where a dispute is the question, any objection has lapsed, so there's none for this to end.
  is_disputed = relied.stage == :delivered and db.disputes.has((id, tx.user_id, relied_id))
  if is_repeat and (is_disputed or not db.objections.has((id, relied_id))) { return }

  before = copy db
  record_acceptance(edit db, edit tx, id, relied_id, relied.promise)

  // Only a dispute that was waiting for this acceptance gives someone else a question.
  if is_disputed { notices.tell_leads(before, db, edit tx) }
}

// This checks nothing and mails nobody, so main.stet says who may call it.
pub fn record_acceptance(edit db: State, edit tx: Tx, id: Str, relied_id: Str, promise: Promise) {
  waits.note_start(edit db, tx, id, relied_id)
  db.put_reliance(id, relied_id, Acceptance { promise, lead_id: tx.user_id, at: tx.now })
  db.record(edit tx, id, :accepted(relied_id, promise))
}

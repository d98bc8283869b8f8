// Saying that a delivery hasn't arrived. A dispute passes the question to the lead who made the
// promise, and their reply passes it back. It belongs to whoever raised it, and only they end it.
// In each of these, `id` is the milestone that relies, and `revision` is that of `relied_id`.
import calls { Seen }
import server/backend { Tx }
import ../share/promise { Sentence }
import ./access
import ./brief
import ./notices
import ./reliances
import ./state { Dispute, Remark, State }
import ./survey
import ./visible { check_is_visible }

export mutation raise(
  edit db: State,
  edit tx: Tx,
  id: Text,
  relied_id: Text,
  revision: Seen<Text>,
  text: Sentence,
) {
  claim if succeeds { brief.is_disputed(db, id, relied_id) }

  reliances.check_relies(db, tx, id, relied_id)
  relied = reliances.at_revision(db, relied_id, revision)
  if relied.stage != :delivered {
    fail calls.invalid("“{relied.promise.title}” isn't marked delivered, so it can't be disputed.")
  }

  if survey.open_question(db, id, relied_id) is some(question) {
    if question.issue is not :disputed(_, _, _) {
      fail calls.invalid("Accept “{relied.promise.title}” as it stands before you dispute it.")
    }

    if question.awaits_reply() {
      fail calls.invalid("You've already disputed it, and they haven't replied yet.")
    }
  }

  check_is_visible(text, field: "text")
  raised = Remark { lead_id: tx.user_id, text, at: tx.now }
  before = copy db
  db.disputes.put((id, tx.user_id, relied_id), Dispute { revision: relied.revision, raised })
  db.record(edit tx, id, :disputed(relied_id, relied.promise, text))
  notices.tell_leads(before, db, edit tx)
}

// The lead of `relied_id` stands by their delivery. `seen` is what the dispute said.
export mutation reply(
  edit db: State,
  edit tx: Tx,
  id: Text,
  relied_id: Text,
  revision: Seen<Text>,
  seen: Seen<Text>,
  text: Sentence,
) {
  _ = access.own_milestone(db, tx, relied_id)
  own = reliances.at_revision(db, relied_id, revision)
  some(:disputed(:raised, disputer_id, dispute)) = survey.open_question(db, id, relied_id)?.issue
    else fail calls.invalid("That dispute is no longer waiting for your reply.")
  seen.check_unchanged(dispute.raised.text)

  check_is_visible(text, field: "text")
  answer = Remark { lead_id: tx.user_id, text, at: tx.now }
  before = copy db
  db.disputes.put((id, disputer_id, relied_id), Dispute { ..dispute.value, reply: answer })
  db.record(edit tx, id, :replied(relied_id, own.promise, text))
  notices.tell_leads(before, db, edit tx)
}

// This works whoever's turn it is, and even while the dispute is set aside.
export mutation confirm_receipt(
  edit db: State,
  edit tx: Tx,
  id: Text,
  relied_id: Text,
  revision: Seen<Text>,
) {
  claim if succeeds { db.disputes.row((id, tx.user_id, relied_id)) is none }
  claim db.disputes.differs_only_at(old db.disputes, (id, tx.user_id, relied_id))
  claim succeeds
    == ((old db).milestones.row(id) is some(own)
      and (old db).teams.row(own.team_id)?.lead_id == tx.user_id
      and (old db).disputes.row((id, tx.user_id, relied_id)) is not none
      and (old db).milestones.row(relied_id)?.revision == revision.value)

  _ = access.own_milestone(db, tx, id)
  if not db.disputes.has((id, tx.user_id, relied_id)) {
    fail calls.invalid("You have no dispute of that delivery. Only whoever raised one can end it.")
  }

  relied = reliances.at_revision(db, relied_id, revision)
  db.disputes.remove((id, tx.user_id, relied_id))
  db.record(edit tx, id, :confirmed_receipt(relied_id, relied.promise))
}

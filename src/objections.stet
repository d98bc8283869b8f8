// Saying no to a promise. An objection passes the question to the lead who made the promise, and
// their reply passes it back. Neither makes anything firm.
import calls { Seen }
import server/backend { Tx }
import ../share/promise { Sentence }
import ./access
import ./notices
import ./reliances
import ./state { Objection, Remark, State }
import ./survey
import ./visible { check_is_visible }

export mutation raise(
  edit db: State,
  edit tx: Tx,
  id: Text,
  relied_id: Text,
  revision: Seen<Text>,
  text: Sentence,
) {
  reliances.check_relies(db, tx, id, relied_id)
  relied = reliances.at_revision(db, relied_id, revision)
  question = survey.open_question(db, id, relied_id) else fail calls.invalid(
    "You've accepted that promise and it isn't due after yours, so there's nothing to object to."
  )
  if question.issue is :disputed(_, _, _) {
    fail calls.invalid("You've disputed that delivery, so there's nothing else to object to.")
  }

  if question.awaits_reply() {
    fail calls.invalid("You've already objected, and they haven't replied yet.")
  }

  check_is_visible(text, field: "text")
  raised = Remark { lead_id: tx.user_id, text, at: tx.now }
  handovers = db.teams.get(access.own_milestone(db, tx, id).team_id)?.handovers
    else panic("a team is never deleted")
  before = copy db
  db.objections.put((id, relied_id), Objection { revision: relied.revision, handovers, raised })
  db.record(edit tx, id, :objected(relied_id, relied.promise, text))
  notices.tell_leads(before, db, edit tx)
}

// The lead of `relied_id` stands by their promise. `seen` is what the objection said.
export mutation reply(
  edit db: State,
  edit tx: Tx,
  id: Text,
  relied_id: Text,
  seen: Seen<Text>,
  text: Sentence,
) {
  own = access.own_milestone(db, tx, relied_id)
  some(:unsettled(_, some(objection))) = survey.open_question(db, id, relied_id)?.issue
    else fail calls.invalid("That objection no longer stands.")
  if objection.reply is not none {
    fail calls.invalid("That objection has already had a reply.")
  }

  seen.check_unchanged(objection.raised.text)

  check_is_visible(text, field: "text")
  answer = Remark { lead_id: tx.user_id, text, at: tx.now }
  before = copy db
  db.objections.put((id, relied_id), Objection { ..objection, reply: answer })
  db.record(edit tx, id, :replied(relied_id, own.promise, text))
  notices.tell_leads(before, db, edit tx)
}

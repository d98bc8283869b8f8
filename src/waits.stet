// When a lead's wait began. That's mostly the time of someone else's change, but their own can
// raise a question too. A milestone's row doesn't say whether one did, so they're noted here.
import server/backend { Tx }
import ./state { State }
import ./survey

// Call this before changing a milestone. A wait that has begun keeps its start, and any that the
// change brings about starts now.
pub fn note_starts(edit db: State, tx: Tx, id: Str) {
  starts = Map.of(survey.own_questions(db, id), it => (copy it.relied_id, it.since))
  standing = db.reliances.all().under(id).keys().map(key => copy key.1)
  left_behind = db.left_behind.all().under((id, tx.user_id)).keys().map(key => copy key.2)
  for relied_id in Set.of(standing + left_behind) {
    db.wait_starts.put((id, relied_id), starts.get(relied_id) else tx.now)
  }
}

// Call this before accepting a promise, which leaves its lead with a question if it's too late.
pub fn note_start(edit db: State, tx: Tx, id: Str, relied_id: Str) {
  question = survey.open_question(db, id, relied_id)
  start = if question is some(owed) and not owed.awaits_reply() { owed.since } else { tx.now }
  db.wait_starts.put((id, relied_id), start)
}

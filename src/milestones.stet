// What a lead does to their own team's milestones.
import calls { Edit, Seen }
import time { YearMonth }
import unicode
import server/backend { Tx }
import ../share/promise { Promise, current_month, month_text, months_offered }
import ./access
import ./brief
import ./notices
import ./state { Milestone, State }
import ./survey
import ./visible { check_is_visible }
import ./waits

pub type Note = state.Note
pub type Stage = state.Stage

// Returns the new milestone's id.
export mutation add(edit db: State, edit tx: Tx, team_id: Text, typed: Promise) -> Text {
  access.check_leads(db, tx, team_id)
  check_words(typed)
  check_month(typed.month, tx.now)
  (id, promise) = (tx.new_id(), trimmed(typed))
  db.milestones.insert(id, Milestone { team_id, promise, revision: id, changed_at: tx.now })
  db.record(edit tx, id, :promised(promise))
  id
}

// Nothing here marks other milestones as shaky, since that's worked out whenever they're read.
export mutation revise(
  edit db: State,
  edit tx: Tx,
  id: Text,
  change: Edit<Promise>,
  note: Note,
) -> Promise {
  claim if succeeds { db.milestones.row(id)?.promise == result }
  claim if succeeds and not note.is_blank() { db.milestones.row(id)?.note == note }

  saved = access.own_milestone(db, tx, id)
  check_is_planned(saved)
  promise = trimmed(change.over(saved.promise))
  if promise == saved.promise {
    if note.is_blank() { return promise }
    fail calls.invalid(
      "A reason is only saved with a change, and the promise is as it was.",
      field: "note",
    )
  }

  check_words(promise)
  if promise.month != saved.promise.month { check_month(promise.month, tx.now) }

  before = copy db
  waits.note_starts(edit db, tx, id)
  db.milestones.put(id, Milestone {
    ..saved,
    promise,
    note,
    revision: tx.new_id(),
    changed_at: tx.now,
  })

  db.record(edit tx, id, :revised(saved.promise, promise, note))
  notices.tell_leads(before, db, edit tx)
  promise
}

// Delivers, withdraws or reopens a milestone, if it's still at the revision that the lead saw.
export mutation set_stage(
  edit db: State,
  edit tx: Tx,
  id: Text,
  revision: Seen<Text>,
  stage: Stage,
) {
  // Nothing but a question of its own keeps a lead from delivering, and nothing from withdrawing.
  claim if (old db).milestones.row(id) is some(own) and own.stage == :planned {
    succeeds
      == ((old db).teams.row(own.team_id)?.lead_id == tx.user_id
        and own.revision == revision.value
        and (stage != :delivered or brief.has_nothing_to_answer(old db, id)))
  }

  saved = access.own_milestone(db, tx, id)
  revision.check_unchanged(saved.revision)
  if stage == saved.stage { return }
  if stage != :planned { check_is_planned(saved) }
  if stage == :delivered { check_has_no_question(db, id) }

  before = copy db
  waits.note_starts(edit db, tx, id)
  db.milestones.put(id, Milestone { ..saved, stage, revision: tx.new_id(), changed_at: tx.now })
  db.record(edit tx, id, :staged(stage))
  notices.tell_leads(before, db, edit tx, delivered_id: if stage == :delivered { id } else { none })
}

pub fn check_is_planned(milestone: Milestone) {
  if milestone.stage != :planned {
    fail calls.invalid(
      "“{milestone.promise.title}” has been {milestone.stage.name}. Reopen it first."
    )
  }
}

fn check_has_no_question(db: State, id: Str) {
  [question, ..] = survey.own_questions(db, id) else return
  relied = db.milestones.get(question.relied_id) else panic("a milestone is never deleted")
  fail calls.invalid(
    "Settle the question about “{relied.promise.title}” before you mark this delivered."
  )
}

fn check_words(promise: Promise) {
  check_is_visible(promise.title, field: "title")
  check_is_visible(promise.wording, field: "wording")
}

fn check_month(month: YearMonth, now: Moment) {
  this_month = current_month(now)
  if month < this_month {
    fail calls.invalid("{month_text(month)} has already ended.", field: "month")
  }

  // This allows one more than the page offers, since a lead's month may begin before the server's.
  if this_month.months_until(month) > months_offered {
    fail calls.invalid("Choose a month within the next five years.", field: "month")
  }
}

// A stray space at either end shouldn't put other teams' plans in question.
fn trimmed(typed: Promise) -> Promise {
  Promise { ..typed, title: unicode.trim(typed.title), wording: unicode.trim(typed.wording) }
}

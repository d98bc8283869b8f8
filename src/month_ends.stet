// Notices when a month ends, so that it's mailed. What's overdue never depends on this, but on the
// time at which it's read.
import server/backend { Tx }
import server/jobs
import ../share/promise { current_month }
import ./notices
import ./state { database, State }

// A month ends on the hour. The save also has open pages run their queries again.
pub fn watch() { jobs.every(database, "month ends", 1h, note) }

// Each milestone has its own row, so a clock that was wrong can't silence the months to come. One
// that's finished gets a row too, so that it isn't newly overdue if it's reopened.
pub fn note(edit db: State, edit tx: Tx) {
  this_month = current_month(tx.now)
  var ended_ids = List<Text>()
  for (id, milestone) in db.milestones.all().to_list() {
    month = milestone.promise.month
    if month < this_month and db.ended_months.get(id) != month {
      db.ended_months.put(id, month)
      ended_ids.push(id)
    }
  }

  if not ended_ids.is_empty() { notices.tell_of_overdue(db, edit tx, ended_ids) }
}

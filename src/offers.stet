// Accept all: accepting, in one change, the promises that are only waiting for a lead's acceptance.
import calls { Seen }
import server/backend { Tx }
import ../share/promise { Promise }
import ./access
import ./cards { Reading }
import ./notices
import ./reliances
import ./state { State }
import ./survey { Question }

// A promise as it's put to the lead of `id`, which relies on it.
pub data Offer { id: Text, relied_id: Text, promise: Promise }

pub fn Offer.new(reading: Reading, question: Question) -> Offer {
  promise = reading.survey.plans[question.relied_id].milestone.promise
  Offer { id: question.id, relied_id: question.relied_id, promise }
}

// Accepts just the offers that the lead saw, or else none of them, and returns how many that is.
export mutation accept_all(edit db: State, edit tx: Tx, seen: Seen<List<Offer>>) -> Int {
  for offer in seen.value { _ = access.own_milestone(db, tx, offer.id) }

  // The set refuses an offer that's listed twice, which would be counted twice.
  still_open = Set.of(seen.value.filter(offer => is_open(db, offer))).into_list()
  seen.check_unchanged(still_open, message: have_changed)

  before = copy db
  for offer in still_open {
    reliances.record_acceptance(edit db, edit tx, offer.id, offer.relied_id, offer.promise)
  }

  // Disputes may have been waiting for these acceptances. Each promiser gets one mail for them all.
  notices.tell_leads(before, db, edit tx)
  still_open.size
}

const have_changed =
  "Nothing was accepted, since your questions have changed. Read them again before you answer."

fn is_open(db: State, offer: Offer) -> Bool {
  survey.open_question(db, offer.id, offer.relied_id) is some(question)
    and question.awaits_acceptance()
    and db.milestones.get(offer.relied_id)?.promise == offer.promise
}

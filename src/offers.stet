// Accept all: accepting, in one change, the promises that are only waiting for a lead's acceptance.
import calls { Seen }
import server/backend { Tx }
import ../share/promise { Promise }
import ./access
import ./brief
import ./cards { Reading }
import ./notices
import ./reliances
import ./state { State }
import ./survey { RelianceQuestion }

// A promise as it's put to the lead of `id`, which relies on it.
pub data Offer { id: Text, relied_id: Text, promise: Promise }

pub fn Offer.new(reading: Reading, question: RelianceQuestion) -> Offer {
  promise = reading.survey.plans[question.relied_id].milestone.promise
  Offer { id: question.id, relied_id: question.relied_id, promise }
}

// Accepts just the offers that the lead saw, or else none of them, and returns how many that is.
export mutation accept_all(edit db: State, edit tx: Tx, seen: Seen<List<Offer>>) -> Int {
  claim succeeds
    == (are_distinct(seen.value)
      and every offer in seen.value { may_accept(old db, tx.user_id, offer) })
  claim if succeeds {
    result == seen.value.size and every offer in seen.value { is_saved(db, tx.user_id, offer) }
  }

  claim changes_only(old db, db, seen.value)

  // The harm would be for one press to make a decision that needs its own.
  claim every key: (Text, Text) {
    (db.reliances.row(key) is none) == ((old db).reliances.row(key) is none)
  }

  claim every key: (Text, Text) {
    if brief.has_standing_objection(old db, key.0, key.1) {
      db.objections.row(key) == (old db).objections.row(key)
    }
  }

  claim identical(db.disputes, old db.disputes) and identical(db.left_behind, old db.left_behind)
  claim identical(db.milestones, old db.milestones) and identical(db.teams, old db.teams)

  for offer in seen.value { _ = access.own_milestone(db, tx, offer.id) }

  // The set refuses an offer that's listed twice, which would be counted twice.
  still_open = Set.of(seen.value.filter(offer => is_open(db, offer))).into_list()
  seen.check_unchanged(still_open, message: have_changed)
  prove every offer in seen.value { may_accept(db, tx.user_id, offer) }

  before = copy db
  for at, offer in still_open {
    invariant every done in still_open[..at] { is_saved(db, tx.user_id, done) }
    invariant changes_only(before, db, still_open)
    invariant state.has_a_line_for_each_acceptance(before, db)
    invariant every key: (Text, Text) {
      before.history.row(key) is none or db.history.row(key) is not none
    }

    reliances.record_acceptance(edit db, edit tx, offer.id, offer.relied_id, offer.promise)
  }

  // Disputes may have been waiting for these acceptances. Each promiser gets one mail for them all.
  notices.tell_leads(before, db, edit tx)
  still_open.size
}

const have_changed =
  "Nothing was accepted, since your questions have changed. Read them again before you answer."

fn is_open(db: State, offer: Offer) -> Bool {
  claim result == is_on_offer(db, offer)

  survey.open_question(db, offer.id, offer.relied_id) is some(question)
    and question.awaits_acceptance()
    and db.milestones.get(offer.relied_id)?.promise == offer.promise
}

// ## What's proved

spec fn is_on_offer(db: State, offer: Offer) -> Bool {
  brief.awaits_acceptance(db, offer.id, offer.relied_id)
    and db.milestones.row(offer.relied_id)?.promise == offer.promise
}

spec fn may_accept(db: State, user_id: Str, offer: Offer) -> Bool {
  reliances.leads_planned(db, user_id, offer.id) and is_on_offer(db, offer)
}

spec fn is_saved(db: State, user_id: Str, offer: Offer) -> Bool {
  db.reliances.row((offer.id, offer.relied_id)) is some(accepted)
    and accepted.promise == offer.promise
    and accepted.lead_id == user_id
}

// Every other reliance and objection is as it was.
spec fn changes_only(before: State, after: State, offers: [Offer]) -> Bool {
  every key: (Text, Text) {
    is_listed = any offer in offers { (offer.id, offer.relied_id) == key }
    is_listed
      or (after.reliances.row(key) == before.reliances.row(key)
        and after.objections.row(key) == before.objections.row(key))
  }
}

spec fn are_distinct(offers: [Offer]) -> Bool {
  every j in 0..offers.size {
    every i in 0..j { offers[i] != offers[j] }
  }
}

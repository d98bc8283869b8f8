// What "firm" means, in terms of the saved rows. Claims use this, and it calls none of the code.
import time { YearMonth }
import ../share/promise { Promise }
import ./loops { has_no_loop, is_stuck, relies }
import ./state { State }

// A delivered or withdrawn milestone needs nothing.
pub spec fn needs(db: State, id: Text, relied_id: Text) -> Bool {
  db.milestones.row(id)?.stage == :planned and relies(db, id, relied_id)
}

// The promise stands, and is accepted as it stands by the current lead. It's in time, or else it's
// delivered and they don't dispute that.
pub spec fn is_settled(db: State, id: Text, relied_id: Text) -> Bool {
  db.milestones.row(id) is some(own)
    and db.milestones.row(relied_id) is some(relied)
    and db.reliances.row((id, relied_id)) is some(accepted)
    and relied.stage != :withdrawn
    and accepted.promise == relied.promise
    and db.teams.row(own.team_id)?.lead_id == accepted.lead_id
    and (relied.stage == :delivered or relied.promise.month <= own.promise.month)
    and not is_disputed(db, id, relied_id)
}

// Its current lead has a dispute that they haven't ended, whether or not it's set aside.
pub spec fn has_dispute(db: State, id: Text, relied_id: Text) -> Bool {
  db.milestones.row(id) is some(own)
    and db.teams.row(own.team_id) is some(team)
    and db.disputes.row((id, team.lead_id, relied_id)) is not none
}

// Its current lead has a dispute that counts.
pub spec fn is_disputed(db: State, id: Text, relied_id: Text) -> Bool {
  needs(db, id, relied_id)
    and db.milestones.row(relied_id)?.stage == :delivered
    and has_dispute(db, id, relied_id)
}

// Its lead had the reliance when they lost the team, and it has gone without their answer.
pub spec fn is_dropped(db: State, id: Text, relied_id: Text) -> Bool {
  db.milestones.row(id) is some(own)
    and own.stage == :planned
    and db.teams.row(own.team_id) is some(team)
    and db.left_behind.row((id, team.lead_id, relied_id)) is not none
    and not relies(db, id, relied_id)
}

// Its lead has objected, and since then neither the other milestone nor their team's lead has
// changed. A reply makes no difference.
pub spec fn has_standing_objection(db: State, id: Text, relied_id: Text) -> Bool {
  db.objections.row((id, relied_id)) is some(objection)
    and db.milestones.row(relied_id)?.revision == objection.revision
    and db.milestones.row(id) is some(own)
    and db.teams.row(own.team_id) is some(team)
    and team.lead_id == objection.raised.lead_id
    and if objection.handovers is some(count) {
      count == team.handovers
    } else {
      team.handovers <= 0 and team.led_since <= objection.raised.at
    }
}

// Its lead has yet to accept a promise that stands, and has no objection to it.
pub spec fn awaits_acceptance(db: State, id: Text, relied_id: Text) -> Bool {
  needs(db, id, relied_id)
    and db.milestones.row(id) is some(own)
    and db.milestones.row(relied_id) is some(relied)
    and db.reliances.row((id, relied_id)) is some(accepted)
    and relied.stage != :withdrawn
    and (accepted.promise != relied.promise
      or db.teams.row(own.team_id)?.lead_id != accepted.lead_id)
    and not has_standing_objection(db, id, relied_id)
}

// The milestone's history says that this person accepted this promise for it.
pub spec fn has_accepted(
  db: State,
  person_id: Text,
  id: Text,
  relied_id: Text,
  promise: Promise,
) -> Bool {
  any line_id: Text {
    db.history.row((id, line_id)) is some(event)
      and event.person_id == person_id
      and event.deed == :accepted(relied_id, promise)
  }
}

// The same, of whoever leads it now.
pub spec fn lead_has_accepted(db: State, id: Text, relied_id: Text, promise: Promise) -> Bool {
  db.milestones.row(id) is some(own)
    and db.teams.row(own.team_id) is some(team)
    and has_accepted(db, team.lead_id, id, relied_id, promise)
}

pub spec fn is_overdue(db: State, this_month: YearMonth, id: Text) -> Bool {
  db.milestones.row(id) is some(own) and own.stage == :planned and own.promise.month < this_month
}

// This is about its own reliances, and leaves aside its month and whatever is wrong further back.
pub spec fn has_nothing_to_answer(db: State, id: Text) -> Bool {
  every relied_id: Text {
    if needs(db, id, relied_id) {
      is_settled(db, id, relied_id)
    } else {
      not is_dropped(db, id, relied_id)
    }
  }
}

pub spec fn deserves_to_be_firm(
  db: State,
  this_month: YearMonth,
  firm: Set<Text>,
  id: Text,
) -> Bool {
  if is_overdue(db, this_month, id) { return false }
  db.milestones.row(id) is some(own) and own.stage != :withdrawn and every relied_id: Text {
    if needs(db, id, relied_id) {
      firm.has(relied_id) and is_settled(db, id, relied_id)
    } else {
      not is_dropped(db, id, relied_id)
    }
  }
}

pub spec fn is_what_is_firm(db: State, this_month: YearMonth, firm: Set<Text>) -> Bool {
  every id: Text {
    firm.has(id) == deserves_to_be_firm(db, this_month, firm, id)
  }
}

pub spec fn is_firm(db: State, this_month: YearMonth, id: Text) -> Bool {
  opaque

  any firm: Set<Text> { is_what_is_firm(db, this_month, firm) and firm.has(id) }
}

// Milestones in a loop could vouch for each other. Without one, the brief has just one answer.
pub proof fn has_one_answer(db: State, this_month: YearMonth, firm: Set<Text>) {
  require is_what_is_firm(db, this_month, firm)
  claim if has_no_loop(db) {
    every id: Text { firm.has(id) == is_firm(db, this_month, id) }
  }

  prove every other: Set<Text> {
    if has_no_loop(db) and is_what_is_firm(db, this_month, other) {
      every id: Text { firm.has(id) or not other.has(id) }
    }
  } by {
    extra = SpecSet.of(other.keys()).filter(id => not firm.has(id))
    prove every id: Text { extra.has(id) == (other.has(id) and not firm.has(id)) }
    prove is_stuck(db, extra)
  }
}

// The harm would be for a lead to be held to a delivery that they say never came.
pub proof fn a_dispute_holds_its_milestone(
  db: State,
  this_month: YearMonth,
  id: Text,
  relied_id: Text,
) {
  require is_disputed(db, id, relied_id)
  claim not is_firm(db, this_month, id) and not has_nothing_to_answer(db, id)
}

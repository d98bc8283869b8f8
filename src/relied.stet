// Another's promise as a lead who relies on it is shown it, with their dispute if they have one.
import time { YearMonth }
import ./access
import ./brief
import ./cards { Card, Reading }
import ./state { State }

pub data Relied { card: Card, revision: Text, dispute: Dispute? }

// A dispute is shown until it ends, even while it's set aside or another question comes first.
pub data Dispute { raised: Remark, reply: Remark?, set_aside: SetAside? }
pub data Remark { lead: Text, text: Text }

// Why a dispute doesn't count. A finished milestone has no reliances.
pub type SetAside = no_reliance | dropped | not_delivered

// `saved` is any dispute of the lead who relies, and `set_aside` is why that wouldn't count.
pub fn Relied.new(
  reading: Reading,
  relied_id: Str,
  saved: Frozen<state.Dispute>?,
  set_aside: SetAside?,
) -> Relied {
  Relied {
    card: reading.card(relied_id),
    revision: reading.survey.plans[relied_id].milestone.revision,
    dispute: saved.map(dispute => Dispute {
      raised: Remark(reading, dispute.raised),
      reply: dispute.reply.map(reply => Remark(reading, reply)),
      set_aside,
    }),
  }
}

pub fn Remark.new(reading: Reading, saved: state.Remark) -> Remark {
  Remark { lead: reading.name_of(saved.lead_id), text: saved.text }
}

// The promises that a milestone's lead disputes, and that have no reliance to be shown with.
pub fn only_disputed(reading: Reading, id: Str) -> List<Relied> {
  claim every shown in result { is_true(reading.db, reading.survey.this_month, id, shown) }
  claim every relied_id: Text {
    (brief.has_dispute(reading.db, id, relied_id) and has_no_reliance(reading.db, id, relied_id))
      == any shown in result { shown.card.id == relied_id }
  }

  plan = reading.survey.plans[id]
  rows = access.disputes(reading.db, reading.user, id, plan.team.lead_id)
  prove every relied_id: Text {
    brief.has_dispute(reading.db, id, relied_id) == any row in rows { row.0.2 == relied_id }
  }

  var all_shown = List<Relied>()
  for at, ((_, _, relied_id), saved) in rows {
    invariant every shown in all_shown { is_true(reading.db, reading.survey.this_month, id, shown) }
    invariant every other_id: Text {
      (any shown in all_shown { shown.card.id == other_id })
        == (has_no_reliance(reading.db, id, other_id)
          and any row in rows[..at] { row.0.2 == other_id })
    }

    if plan.milestone.stage == :planned
        and access.has_or_had(reading.db, reading.user, id, plan.team.lead_id, relied_id) {
      continue
    }

    all_shown.push(Relied(reading, relied_id, Frozen.of(saved), :no_reliance))
  }

  all_shown
}

// ## What's proved

// Its card is true. It has any dispute of the lead of `id`, which is set aside unless it counts.
pub spec fn is_true(db: State, this_month: YearMonth, id: Text, shown: Relied) -> Bool {
  cards.is_true(db, this_month, shown.card)
    and (shown.dispute is not none) == brief.has_dispute(db, id, shown.card.id)
    and if shown.dispute is some(dispute) {
      (dispute.set_aside is none) == brief.is_disputed(db, id, shown.card.id)
    }
}

spec fn has_no_reliance(db: State, id: Text, relied_id: Text) -> Bool {
  not brief.needs(db, id, relied_id) and not brief.is_dropped(db, id, relied_id)
}

// A reliance as the screens show it: what was accepted, what's promised now, and who has to answer.
import time { YearMonth }
import ../share/promise { Promise }
import ./brief
import ./cards { Card, Reading }
import ./firmness { Trouble }
import ./state { State }
import ./survey { RelianceQuestion, Turn }

pub data Remark { lead: Text, text: Text }
pub data OwnAcceptance { promise: Promise, at: Moment }
pub data Objection { raised: Remark, reply: Remark? }
pub data Dispute { raised: Remark, reply: Remark? }

// `lead` is the name of whoever has to answer.
pub data OpenQuestion { lead: Text, since: Moment, issue: Issue }

pub type Issue =
  | unsettled(trouble: Trouble, objection: Objection?)
  | disputed(turn: Turn)
  | dropped(dropper: Text)

pub data Dependency {
  relying: Card,
  relied: Card,
  relied_revision: Text,
  accepted: Promise,
  accepted_by: Text,
  accepted_at: Moment,

  // What the lead who relies last accepted, if another lead has accepted since and it isn't the
  // promise that stands.
  own_acceptance: OwnAcceptance?,
  note: Text,  // Why the promise last changed.
  question: OpenQuestion?,
  dispute: Dispute?,  // That of the lead who relies, even if it isn't the question now.
}

pub fn Dependency.new(reading: Reading, id: Str, relied_id: Str) -> Dependency {
  claim result.relying.id == id
    and result.relied.id == relied_id
    and is_true(reading.db, reading.survey.this_month, result)

  plan = reading.survey.plans[id]
  relied = reading.survey.plans[relied_id]
  (accepted, dispute, asked) = if plan.reliance_on(relied_id) is some(reliance) {
    (reliance.accepted, reliance.dispute, survey.question_about(id, plan, reliance, relied))
  } else {
    dropped = plan.dropped_reliance_on(relied_id) else panic("both ids come from the survey")
    question = survey.question_about_dropped(id, plan, dropped, relied)
    (dropped.ending.accepted, dropped.dispute, some(question))
  }

  Dependency {
    relying: reading.card(id),
    relied: reading.card(relied_id),
    relied_revision: relied.milestone.revision,
    accepted: accepted.promise,
    accepted_by: reading.name_of(accepted.lead_id),
    accepted_at: accepted.at,
    own_acceptance: own_acceptance(reading, id, relied_id),
    note: relied.milestone.note,
    question: asked.map(question => OpenQuestion(reading, question)),
    dispute: dispute.map(saved => Dispute(reading, saved)),
  }
}

fn own_acceptance(reading: Reading, id: Str, relied_id: Str) -> OwnAcceptance? {
  claim if result is some(own) {
    brief.lead_has_accepted(reading.db, id, relied_id, own.promise)
  }

  own = try reading.replaced.get((id, relied_id))
  if own.promise == reading.survey.plans[relied_id].milestone.promise { return none }
  OwnAcceptance { promise: own.promise, at: own.at }
}

// Each old promise that it shows is one that was accepted, it has its lead's dispute if there's
// one, and both of its cards are true.
pub spec fn is_true(db: State, this_month: YearMonth, shown: Dependency) -> Bool {
  (id, relied_id) = (shown.relying.id, shown.relied.id)
  accepted = if brief.is_dropped(db, id, relied_id) {
    db.endings.row((id, relied_id))?.accepted
  } else {
    db.reliances.row((id, relied_id))
  }

  accepted?.promise == shown.accepted
    and (if shown.own_acceptance is some(own) {
      brief.lead_has_accepted(db, id, relied_id, own.promise)
    })
    and (shown.dispute is not none) == brief.has_dispute(db, id, relied_id)
    and cards.is_true(db, this_month, shown.relying)
    and cards.is_true(db, this_month, shown.relied)
}

fn OpenQuestion.new(reading: Reading, question: RelianceQuestion) -> OpenQuestion {
  OpenQuestion {
    lead: reading.name_of(question.lead_id),
    since: question.since,
    issue: match question.issue {
      :unsettled(trouble, objection) =>
        :unsettled(trouble, objection.map(saved => Objection(reading, saved)))
      :disputed(turn, _, _) => :disputed(turn)
      :dropped(dropper_id) => :dropped(reading.name_of(dropper_id))
    },
  }
}

fn Objection.new(reading: Reading, saved: state.Objection) -> Objection {
  Objection {
    raised: Remark(reading, saved.raised),
    reply: saved.reply.map(reply => Remark(reading, reply)),
  }
}

pub fn Dispute.new(reading: Reading, saved: state.Dispute) -> Dispute {
  Dispute {
    raised: Remark(reading, saved.raised),
    reply: saved.reply.map(reply => Remark(reading, reply)),
  }
}

fn Remark.new(reading: Reading, saved: state.Remark) -> Remark {
  Remark { lead: reading.name_of(saved.lead_id), text: saved.text }
}

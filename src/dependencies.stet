// A reliance as the screens show it: what was accepted, what's promised now, and who has to answer.
import time { YearMonth }
import ../share/promise { Promise }
import ./access
import ./brief
import ./cards { Card, Reading }
import ./firmness { Trouble }
import ./relied { Relied, Remark, SetAside }
import ./state { State }
import ./survey { RelianceQuestion, Turn }

pub data Acceptance { lead: Text, at: Moment }
pub data OldPromise { promise: Promise, accepted: Acceptance }
pub data Objection { raised: Remark, reply: Remark? }

// `lead` is the name of whoever has to answer.
pub data OpenQuestion { lead: Text, since: Moment, issue: Issue }

pub type Issue =
  | unsettled(trouble: Trouble, objection: Objection?)
  | disputed(turn: Turn)
  | dropped(dropper: Text)

pub data Dependency {
  relying: Card,
  relied: Relied,
  last_accepted: Acceptance,
  old_promise: OldPromise?,  // What to show beside the promise that stands.
  note: Text,                // Why the promise last changed.
  question: OpenQuestion?,
}

pub fn Dependency.new(reading: Reading, id: Str, relied_id: Str) -> Dependency {
  claim result.relying.id == id
    and result.relied.card.id == relied_id
    and is_true(reading.db, reading.survey.this_month, result)

  plan = reading.survey.plans[id]
  other = reading.survey.plans[relied_id]
  (accepted, shown, asked) = if plan.reliance_on(relied_id) is some(reliance) {
    set_aside: SetAside? = if other.milestone.stage == :delivered { none } else { :not_delivered }
    (
      reliance.accepted,
      Relied(reading, relied_id, reliance.dispute, set_aside),
      survey.question_about(id, plan, reliance, other),
    )
  } else {
    dropped = plan.dropped_reliance_on(relied_id) else panic("both ids come from the survey")
    (
      dropped.ending.accepted,
      Relied(reading, relied_id, dropped.dispute, :dropped),
      some(survey.question_about_dropped(id, plan, dropped, other)),
    )
  }

  Dependency {
    relying: reading.card(id),
    relied: shown,
    last_accepted: Acceptance(reading, accepted),
    old_promise: old_promise(reading, id, relied_id, accepted),
    note: other.milestone.note,
    question: asked.map(question => OpenQuestion(reading, question)),
  }
}

// That's what the milestone's own lead last accepted, if it differs from the promise that stands.
// Failing that it's the latest acceptance, which may be another lead's, if that differs.
fn old_promise(reading: Reading, id: Str, relied_id: Str, latest: state.Acceptance) -> OldPromise? {
  lead_id = reading.survey.plans[id].team.lead_id
  standing = reading.survey.plans[relied_id].milestone.promise
  if latest.lead_id != lead_id
      and access.last_acceptance(reading.db, reading.user, id, lead_id, relied_id) is some(own)
      and own.promise != standing {
    return OldPromise { promise: own.promise, accepted: Acceptance(reading, own) }
  }

  if latest.promise == standing { return none }
  OldPromise { promise: latest.promise, accepted: Acceptance(reading, latest) }
}

// It has an old promise if the one that was accepted last has changed, and any that it has was
// accepted. What it says of both milestones is true.
pub spec fn is_true(db: State, this_month: YearMonth, shown: Dependency) -> Bool {
  (id, relied_id) = (shown.relying.id, shown.relied.card.id)
  accepted = if brief.is_dropped(db, id, relied_id) {
    db.endings.row((id, relied_id))?.accepted
  } else {
    db.reliances.row((id, relied_id))
  }

  latest = accepted else return false
  has_true_promise = match shown.old_promise {
    none => latest.promise == shown.relied.card.promise
    some(was) => was.promise != shown.relied.card.promise
      and (was.promise == latest.promise or brief.lead_has_accepted(db, id, relied_id, was.promise))
  }

  has_true_promise
    and cards.is_true(db, this_month, shown.relying)
    and relied.is_true(db, this_month, id, shown.relied)
}

fn Acceptance.new(reading: Reading, saved: state.Acceptance) -> Acceptance {
  Acceptance { lead: reading.name_of(saved.lead_id), at: saved.at }
}

fn OpenQuestion.new(reading: Reading, question: RelianceQuestion) -> OpenQuestion {
  OpenQuestion {
    lead: reading.name_of(question.lead_id),
    since: question.since,
    issue: match question.issue {
      :unsettled(trouble, objection) =>
        :unsettled(trouble, objection.map(saved => Objection(reading, saved)))
      :disputed(turn, _, _) => :disputed(turn)
      :dropped(dropper_id) => :dropped(reading.name_of(dropper_id))
    },
  }
}

fn Objection.new(reading: Reading, saved: state.Objection) -> Objection {
  Objection {
    raised: Remark(reading, saved.raised),
    reply: saved.reply.map(reply => Remark(reading, reply)),
  }
}

// A reliance as the screens show it: what was accepted, what's promised now, and who has to answer.
import ../share/promise { Promise }
import ./cards { Card, Reading }
import ./firmness { Trouble }
import ./state { State }
import ./survey { Question }

pub data Remark { lead: Text, text: Text }

// `lead` is the name of whoever has to answer.
pub data OpenQuestion {
  trouble: Trouble,
  lead: Text,
  since: Moment,
  objection: Remark?,
  reply: Remark?,
}

pub data Dependency {
  relying: Card,
  relied: Card,
  relied_revision: Text,
  accepted: Promise,
  accepted_by: Text,
  accepted_at: Moment,
  note: Text,  // Why the promise last changed.
  question: OpenQuestion?,
}

pub fn Dependency.new(reading: Reading, id: Str, relied_id: Str) -> Dependency {
  claim result.relying.id == id and result.relied.id == relied_id and is_true(reading.db, result)

  plan = reading.survey.plans[id]
  relied = reading.survey.plans[relied_id]
  reliance = plan.reliance_on(relied_id) else panic("both ids come from the survey")
  asked = survey.question_about(id, plan, reliance, relied)
  Dependency {
    relying: reading.card(id),
    relied: reading.card(relied_id),
    relied_revision: relied.milestone.revision,
    accepted: reliance.accepted.promise,
    accepted_by: reading.name_of(reliance.accepted.lead_id),
    accepted_at: reliance.accepted.at,
    note: relied.milestone.note,
    question: asked.map(question => OpenQuestion(reading, question)),
  }
}

// The old promise that it shows is the one that was accepted, and both of its cards are true.
pub spec fn is_true(db: State, shown: Dependency) -> Bool {
  db.reliances.row((shown.relying.id, shown.relied.id))?.promise == shown.accepted
    and cards.is_true(db, shown.relying)
    and cards.is_true(db, shown.relied)
}

fn OpenQuestion.new(reading: Reading, question: Question) -> OpenQuestion {
  OpenQuestion {
    trouble: question.trouble,
    lead: reading.name_of(question.lead_id),
    since: question.since,
    objection: question.objection.map(objection => Remark(reading, objection.raised)),
    reply: (question.objection?.reply).map(reply => Remark(reading, reply)),
  }
}

fn Remark.new(reading: Reading, saved: state.Remark) -> Remark {
  Remark { lead: reading.name_of(saved.lead_id), text: saved.text }
}

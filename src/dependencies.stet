// A reliance as the screens show it: what was accepted, what's promised now, and who has to answer.
import ../share/promise { Promise }
import ./cards { Card, Reading }
import ./firmness { Trouble }

pub data OpenQuestion { trouble: Trouble, lead: Text, since: Moment }

pub data Dependency {
  relying: Card,
  relied: Card,
  accepted: Promise,
  accepted_by: Text,
  accepted_at: Moment,
  note: Text,  // Why the promise last changed.
  question: OpenQuestion?,
}

pub fn Dependency.new(reading: Reading, id: Str, relied_id: Str) -> Dependency {
  survey = reading.survey
  reliance = survey.plans[id].reliances.first_where(it => it.relied_id == relied_id)
    else panic("both ids come from the survey")
  asked = survey.questions.first_where(it => it.id == id and it.relied_id == relied_id)
  Dependency {
    relying: reading.card(id),
    relied: reading.card(relied_id),
    accepted: reliance.accepted.promise,
    accepted_by: reading.name_of(reliance.accepted.lead_id),
    accepted_at: reliance.accepted.at,
    note: survey.plans[relied_id].milestone.note,
    question: asked.map(it => OpenQuestion {
      trouble: it.trouble,
      lead: reading.name_of(it.lead_id),
      since: it.since,
    }),
  }
}

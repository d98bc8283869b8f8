// What a manager wants to know: which milestones are firm, and who is holding up the rest.
import server/backend { Now, User }
import ../share/promise { current_month }
import ./cards { Card, Reading }
import ./questions { Matter }
import ./state { State }

pub data AwaitedLead {
  key id: Text,
  name: Text,
  questions: List<Matter>,
  held_up_count: Int,  // How many milestones can't be firm until they answer.
}

// `awaited` begins with whoever is holding up the most.
pub data Status { planned: List<Card>, awaited: List<AwaitedLead> }

export query get(user: User, db: State, now: Now) -> Status {
  claim succeeds and every card in result.planned { cards.is_true(db, current_month(now), card) }
  claim succeeds and every id: Text {
    (db.milestones.row(id)?.stage == :planned) == any card in result.planned { card.id == id }
  }

  reading = Reading(db, user, now)
  survey = reading.survey
  awaited = survey.held_up.map((lead_id, held_up) => AwaitedLead {
    id: lead_id,
    name: reading.name_of(lead_id),
    questions: survey.questions
      .filter(it => it.lead_id() == lead_id)
      .map(it => Matter(reading, it)),
    held_up_count: held_up.size,
  })

  planned_ids = survey.plans.keys().filter(id => survey.plans[id].milestone.stage == :planned)
  prove every id: Text {
    planned_ids.has(id) == (db.milestones.row(id)?.stage == :planned)
  }

  Status {
    planned: reading.cards(planned_ids),
    awaited: awaited.sorted_by(lead => -lead.held_up_count),
  }
}

// What's waiting for the user, as a lead.
import server/backend { Now, User }
import ./access
import ./cards { Card, Reading }
import ./dependencies { Dependency }
import ./state { State }
import ./survey

pub data Inbox {
  to_answer: List<Dependency>,
  objected_to: List<Dependency>,  // These are waiting for someone else's reply.
  overdue: List<Card>,
}

export query get(user: User, db: State, now: Now) -> Inbox {
  claim succeeds and every shown in result.to_answer { dependencies.is_true(db, shown) }
  claim succeeds and every shown in result.objected_to { dependencies.is_true(db, shown) }

  reading = Reading(db, user, now)
  var inbox = Inbox { to_answer: [], objected_to: [], overdue: [] }
  for question in reading.survey.questions {
    if question.lead_id == user.id {
      inbox.to_answer.push(Dependency(reading, question.id, question.relied_id))
    } else if reading.card(question.id).is_mine {
      inbox.objected_to.push(Dependency(reading, question.id, question.relied_id))
    }
  }

  inbox.overdue =
    reading.cards(reading.survey.plans.keys()).filter(it => it.is_mine and it.is_overdue)
  inbox
}

// How many answers the user owes, for the badge that's on every screen.
export query count(user: User, db: State) -> Int {
  survey.all_questions(access.plans(db, user)).count(question => question.lead_id == user.id)
}

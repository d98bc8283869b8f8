// What's waiting for the user, as a lead.
import server/backend { Now, User }
import ../share/promise { current_month }
import ./access
import ./cards { Reading }
import ./dependencies { Dependency }
import ./offers { Offer }
import ./questions { Matter }
import ./state { State }
import ./survey

pub data Inbox {
  to_answer: List<Matter>,
  to_accept: List<Offer>,         // Those of them that Accept all covers.
  objected_to: List<Dependency>,  // These are waiting for someone else's reply.
}

export query get(user: User, db: State, now: Now) -> Inbox {
  claim succeeds
    and every shown in result.to_answer { questions.is_true(db, current_month(now), shown) }
  claim succeeds
    and every shown in result.objected_to { dependencies.is_true(db, current_month(now), shown) }

  reading = Reading(db, user, now)
  var inbox = Inbox { to_answer: [], to_accept: [], objected_to: [] }
  for question in reading.survey.questions {
    if question.lead_id() == user.id {
      inbox.to_answer.push(Matter(reading, question))
      if question is :reliance(it) and it.awaits_acceptance() {
        inbox.to_accept.push(Offer(reading, it))
      }
    } else if question is :reliance(it) and reading.card(it.id).is_mine {
      inbox.objected_to.push(Dependency(reading, it.id, it.relied_id))
    }
  }

  inbox
}

// How many answers the user owes, for the badge that's on every screen.
export query count(user: User, db: State, now: Now) -> Int {
  survey.all_questions(access.plans(db, user), current_month(now))
    .count(question => question.lead_id() == user.id)
}

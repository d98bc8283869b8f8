// The whole roadmap, for the board to draw.
import server/backend { Now, User }
import ../share/promise { current_month }
import ./cards { Card, Reading }
import ./firmness
import ./state { State }
import ./survey { Survey }

// A reliance is `shaken` if it's accepted and in time, but what it relies on is shaky. These go
// from best to worst.
pub type Health = sound | shaken | in_question

pub data Link { id: Text, relied_id: Text, health: Health }
pub data Overview { cards: List<Card>, links: List<Link> }

export query overview(user: User, db: State, now: Now) -> Overview {
  claim succeeds and every card in result.cards { cards.is_true(db, current_month(now), card) }
  claim succeeds and every id: Text {
    if db.milestones.row(id) is not none {
      any card in result.cards { card.id == id }
    }
  }

  reading = Reading(db, user, now)
  Overview { cards: reading.cards(reading.survey.plans.keys()), links: all_links(reading.survey) }
}

fn all_links(survey: Survey) -> List<Link> {
  var links = List<Link>()
  for id, plan in survey.plans {
    for reliance in plan.reliances {
      relied_id = reliance.relied_id
      is_in_question = firmness.is_in_question(plan, reliance, survey.plans[relied_id].milestone)
      health = health_of(is_in_question, is_firm: survey.firm.has(relied_id))
      links.push(Link { id, relied_id, health })
    }
  }

  links
}

table health_of(is_in_question: Bool, is_firm: Bool) -> Health {
  true  | _     => :in_question
  false | false => :shaken
  false | true  => :sound
}

// Everything about one milestone.
import calls
import server/backend { Now, User }
import ../share/graph
import ./access
import ./brief
import ./cards { Card, Reading }
import ./dependencies { Dependency }
import ./state { State }

pub data Details {
  card: Card,
  revision: Text,
  relies_on: List<Dependency>,
  dropped: List<Dependency>,  // Those that someone else dropped, and that its lead has to answer.
  further_back: List<Dependency>,  // Those in question that it only relies on through others.
  relied_on_by: List<Dependency>,
  further_along: List<Card>,  // All that a change to its promise would put in question.
}

export query get(user: User, db: State, now: Now, id: Text) -> Details {
  claim succeeds == (db.milestones.row(id) is not none)
  claim if succeeds { result.card.id == id and cards.is_true(db, result.card) }
  claim if succeeds {
    every shown in result.relies_on { shown.relying.id == id and dependencies.is_true(db, shown) }
  }

  claim if succeeds {
    every relied_id: Text {
      brief.needs(db, id, relied_id)
        == any shown in result.relies_on { shown.relied.id == relied_id }
    }
  }

  claim if succeeds { shows_what_was_dropped(db, id, result.dropped) }

  reading = Reading(db, user, now)
  survey = reading.survey
  plan = survey.plans.get(id) else fail calls.not_found("There's no such milestone.")
  behind = survey.behind(id)
  Details {
    card: reading.card(id),
    revision: plan.milestone.revision,
    relies_on: dependencies_of(reading, id),
    dropped: dropped_by_others(reading, id),
    further_back: survey.questions
      .filter(it => it.id != id and behind.has(it.id))
      .map(it => Dependency(reading, it.id, it.relied_id)),
    relied_on_by: survey.relying_on(id).map(relying_id => Dependency(reading, relying_id, id)),
    further_along: reading.cards(survey.further_along(id)),
  }
}

fn dependencies_of(reading: Reading, id: Str) -> List<Dependency> {
  claim every shown in result {
    shown.relying.id == id and dependencies.is_true(reading.db, shown)
  }

  claim every relied_id: Text {
    brief.needs(reading.db, id, relied_id) == any shown in result { shown.relied.id == relied_id }
  }

  reliances = reading.survey.plans[id].reliances
  all_shown = reliances.map(it => Dependency(reading, id, it.relied_id))
  prove every i, it in reliances { all_shown[i].relied.id == it.relied_id }
  all_shown
}

fn dropped_by_others(reading: Reading, id: Str) -> List<Dependency> {
  claim shows_what_was_dropped(reading.db, id, result)

  dropped = reading.survey.plans[id].dropped
  all_shown = dropped.map(it => Dependency(reading, id, it.relied_id))
  prove every i, it in dropped { all_shown[i].relied.id == it.relied_id }
  all_shown
}

spec fn shows_what_was_dropped(db: State, id: Text, all_shown: [Dependency]) -> Bool {
  (every shown in all_shown { shown.relying.id == id and dependencies.is_true(db, shown) })
    and every relied_id: Text {
      brief.is_dropped(db, id, relied_id) == any shown in all_shown { shown.relied.id == relied_id }
    }
}

// The milestones that this one could begin to rely on.
export query could_rely_on(user: User, db: State, now: Now, id: Text) -> List<Card> {
  claim if succeeds {
    every card in result { cards.is_true(db, card) }
  }

  reading = Reading(db, user, now)
  plans = reading.survey.plans
  plan = plans.get(id) else fail calls.not_found("There's no such milestone.")
  forward = graph.arrows_of(access.all_reliances(db, user).map(pair => (copy pair.1, copy pair.0)))
  ruled_out = graph.reach(forward, [id]).union(Set.of(plan.reliances.map(it => copy it.relied_id)))
  reading.cards(
    plans.keys().filter(it => not ruled_out.has(it) and plans[it].milestone.stage != :withdrawn)
  )
}

// Everything about one milestone.
import calls
import time { YearMonth }
import server/backend { Now, User }
import ../share/graph
import ../share/promise { current_month }
import ./access
import ./brief
import ./cards { Card, Reading }
import ./dependencies { Dependency }
import ./questions { Matter, Overdue }
import ./relied { Relied }
import ./state { State }

pub data Details {
  card: Card,
  revision: Text,
  overdue: Overdue?,
  relies_on: List<Dependency>,
  dropped: List<Dependency>,    // Those that someone else dropped, and that its lead has to answer.
  only_disputed: List<Relied>,  // What its lead disputes without a reliance, as when it's finished.
  further_back: List<Matter>,   // The questions of what it relies on, directly or through others.
  relied_on_by: List<Dependency>,
  further_along: List<Card>,  // All that a change to its promise would put in question.
}

export query get(user: User, db: State, now: Now, id: Text) -> Details {
  claim succeeds == (db.milestones.row(id) is not none)
  claim if succeeds {
    result.card.id == id and cards.is_true(db, current_month(now), result.card)
  }

  claim if succeeds {
    every shown in result.relies_on {
      shown.relying.id == id and dependencies.is_true(db, current_month(now), shown)
    }
  }

  claim if succeeds {
    every relied_id: Text {
      brief.needs(db, id, relied_id)
        == any shown in result.relies_on { shown.relied.card.id == relied_id }
    }
  }

  claim if succeeds {
    shows_what_was_dropped(db, current_month(now), id, result.dropped)
  }

  claim if succeeds {
    every shown in result.only_disputed { relied.is_true(db, current_month(now), id, shown) }
  }

  // The harm would be a dispute that its lead has no way to end.
  claim if succeeds {
    every relied_id: Text {
      brief.has_dispute(db, id, relied_id) == has_dispute_of(result, relied_id)
    }
  }

  reading = Reading(db, user, now)
  survey = reading.survey
  plan = survey.plans.get(id) else fail calls.not_found("There's no such milestone.")
  behind = survey.behind(id)
  Details {
    card: reading.card(id),
    revision: plan.milestone.revision,
    overdue: survey.missed_month(id).map(it => Overdue(reading, it)),
    relies_on: dependencies_of(reading, id),
    dropped: dropped_by_others(reading, id),
    only_disputed: relied.only_disputed(reading, id),
    further_back: survey.questions
      .filter(it => it.id() != id and behind.has(it.id()))
      .map(it => Matter(reading, it)),
    relied_on_by: survey.relying_on(id).map(relying_id => Dependency(reading, relying_id, id)),
    further_along: reading.cards(survey.further_along(id)),
  }
}

fn dependencies_of(reading: Reading, id: Str) -> List<Dependency> {
  claim every shown in result {
    shown.relying.id == id and dependencies.is_true(reading.db, reading.survey.this_month, shown)
  }

  claim every relied_id: Text {
    brief.needs(reading.db, id, relied_id)
      == any shown in result { shown.relied.card.id == relied_id }
  }

  reliances = reading.survey.plans[id].reliances
  dependencies_on(reading, id, reliances.map(it => copy it.relied_id))
}

fn dropped_by_others(reading: Reading, id: Str) -> List<Dependency> {
  claim shows_what_was_dropped(reading.db, reading.survey.this_month, id, result)

  dropped = reading.survey.plans[id].dropped
  all_shown = dependencies_on(reading, id, dropped.map(it => copy it.relied_id))
  prove every i, it in dropped { all_shown[i].relied.card.id == it.relied_id }
  all_shown
}

fn dependencies_on(reading: Reading, id: Str, relied_ids: [Text]) -> List<Dependency> {
  claim result.size == relied_ids.size
  claim every i, shown in result { shown.relied.card.id == relied_ids[i] }
  claim every shown in result {
    shown.relying.id == id and dependencies.is_true(reading.db, reading.survey.this_month, shown)
  }

  var all_shown = List<Dependency>()
  for relied_id in relied_ids { all_shown.push(Dependency(reading, id, relied_id)) }
  all_shown
}

spec fn shows_what_was_dropped(
  db: State,
  this_month: YearMonth,
  id: Text,
  all_shown: [Dependency],
) -> Bool {
  (every shown in all_shown {
    shown.relying.id == id and dependencies.is_true(db, this_month, shown)
  })
    and every relied_id: Text {
      brief.is_dropped(db, id, relied_id)
        == any shown in all_shown { shown.relied.card.id == relied_id }
    }
}

spec fn has_dispute_of(details: Details, relied_id: Text) -> Bool {
  (any shown in details.relies_on { is_dispute_of(shown.relied, relied_id) })
    or (any shown in details.dropped { is_dispute_of(shown.relied, relied_id) })
    or any shown in details.only_disputed { is_dispute_of(shown, relied_id) }
}

spec fn is_dispute_of(shown: Relied, relied_id: Text) -> Bool {
  shown.card.id == relied_id and shown.dispute is not none
}

// The milestones that this one could begin to rely on.
export query could_rely_on(user: User, db: State, now: Now, id: Text) -> List<Card> {
  claim if succeeds {
    every card in result { cards.is_true(db, current_month(now), card) }
  }

  reading = Reading(db, user, now)
  plans = reading.survey.plans
  plan = plans.get(id) else fail calls.not_found("There's no such milestone.")
  forward = graph.arrows_of(access.all_reliances(db, user).map(pair => (copy pair.1, copy pair.0)))
  ruled_out = graph.reach(forward, [id]).union(Set.of(plan.reliances.map(it => copy it.relied_id)))
  reading.cards(
    plans.keys().filter(it => not ruled_out.has(it) and plans[it].milestone.stage != :withdrawn)
  )
}

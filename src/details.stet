// Everything about one milestone.
import calls
import time { YearMonth }
import server/backend { Now, User }
import ../share/graph
import ../share/promise { current_month }
import ./access
import ./brief
import ./cards { Card, Reading }
import ./dependencies { Dependency, Dispute }
import ./questions { Matter, Overdue }
import ./state { State }

pub data SetAside { relied: Card, relied_revision: Text, dispute: Dispute }

pub data Details {
  card: Card,
  revision: Text,
  overdue: Overdue?,
  relies_on: List<Dependency>,
  dropped: List<Dependency>,  // Those that someone else dropped, and that its lead has to answer.
  // Its lead's disputes that neither of those has, as when it's finished.
  set_aside: List<SetAside>,
  further_back: List<Matter>,  // The questions of what it relies on, directly or through others.
  relied_on_by: List<Dependency>,
  further_along: List<Card>,  // All that a change to its promise would put in question.
}

export query get(user: User, db: State, now: Now, id: Text) -> Details {
  claim succeeds == (db.milestones.row(id) is not none)
  claim if succeeds {
    result.card.id == id and cards.is_true(db, current_month(now), result.card)
  }

  claim if succeeds {
    every shown in result.relies_on {
      shown.relying.id == id and dependencies.is_true(db, current_month(now), shown)
    }
  }

  claim if succeeds {
    every relied_id: Text {
      brief.needs(db, id, relied_id)
        == any shown in result.relies_on { shown.relied.id == relied_id }
    }
  }

  claim if succeeds {
    shows_what_was_dropped(db, current_month(now), id, result.dropped)
  }

  // The harm would be a dispute that its lead has no way to end.
  claim if succeeds {
    every relied_id: Text {
      brief.has_dispute(db, id, relied_id) == has_dispute_of(result, relied_id)
    }
  }

  reading = Reading(db, user, now)
  survey = reading.survey
  plan = survey.plans.get(id) else fail calls.not_found("There's no such milestone.")
  behind = survey.behind(id)
  Details {
    card: reading.card(id),
    revision: plan.milestone.revision,
    overdue: survey.missed_month(id).map(it => Overdue(reading, it)),
    relies_on: dependencies_of(reading, id),
    dropped: dropped_by_others(reading, id),
    set_aside: other_disputes(reading, db, user, id),
    further_back: survey.questions
      .filter(it => it.id() != id and behind.has(it.id()))
      .map(it => Matter(reading, it)),
    relied_on_by: survey.relying_on(id).map(relying_id => Dependency(reading, relying_id, id)),
    further_along: reading.cards(survey.further_along(id)),
  }
}

fn dependencies_of(reading: Reading, id: Str) -> List<Dependency> {
  claim every shown in result {
    shown.relying.id == id and dependencies.is_true(reading.db, reading.survey.this_month, shown)
  }

  claim every relied_id: Text {
    brief.needs(reading.db, id, relied_id) == any shown in result { shown.relied.id == relied_id }
  }

  reliances = reading.survey.plans[id].reliances
  dependencies_on(reading, id, reliances.map(it => copy it.relied_id))
}

fn dropped_by_others(reading: Reading, id: Str) -> List<Dependency> {
  claim shows_what_was_dropped(reading.db, reading.survey.this_month, id, result)

  dropped = reading.survey.plans[id].dropped
  all_shown = dependencies_on(reading, id, dropped.map(it => copy it.relied_id))
  prove every i, it in dropped { all_shown[i].relied.id == it.relied_id }
  all_shown
}

fn dependencies_on(reading: Reading, id: Str, relied_ids: [Text]) -> List<Dependency> {
  claim result.size == relied_ids.size
  claim every i, shown in result { shown.relied.id == relied_ids[i] }
  claim every shown in result {
    shown.relying.id == id and dependencies.is_true(reading.db, reading.survey.this_month, shown)
  }

  var all_shown = List<Dependency>()
  for relied_id in relied_ids { all_shown.push(Dependency(reading, id, relied_id)) }
  all_shown
}

spec fn shows_what_was_dropped(
  db: State,
  this_month: YearMonth,
  id: Text,
  all_shown: [Dependency],
) -> Bool {
  (every shown in all_shown {
    shown.relying.id == id and dependencies.is_true(db, this_month, shown)
  })
    and every relied_id: Text {
      brief.is_dropped(db, id, relied_id) == any shown in all_shown { shown.relied.id == relied_id }
    }
}

fn other_disputes(reading: Reading, db: State, user: User, id: Str) -> List<SetAside> {
  proved require identical(reading.db, db)
  claim every relied_id: Text {
    (brief.has_dispute(db, id, relied_id)
        and not brief.needs(db, id, relied_id)
        and not brief.is_dropped(db, id, relied_id))
      == any shown in result { shown.relied.id == relied_id }
  }

  plan = reading.survey.plans[id]
  listed = listed_ids(reading, id)
  rows = access.disputes(db, user, id, plan.team.lead_id)
  prove every relied_id: Text {
    brief.has_dispute(db, id, relied_id) == any row in rows { row.0.2 == relied_id }
  }

  var all_shown = List<SetAside>()
  for at, ((_, _, relied_id), saved) in rows {
    invariant every other_id: Text {
      (any shown in all_shown { shown.relied.id == other_id })
        == (not listed.has(other_id) and any row in rows[..at] { row.0.2 == other_id })
    }

    if listed.has(relied_id) { continue }
    all_shown.push(SetAside {
      relied: reading.card(relied_id),
      relied_revision: reading.survey.plans[relied_id].milestone.revision,
      dispute: Dispute(reading, saved),
    })
  }

  all_shown
}

// The promises that have a card under "Relies on".
fn listed_ids(reading: Reading, id: Str) -> Set<Text> {
  claim every relied_id: Text {
    result.has(relied_id)
      == (brief.needs(reading.db, id, relied_id) or brief.is_dropped(reading.db, id, relied_id))
  }

  plan = reading.survey.plans[id]
  standing = plan.reliances.map(it => copy it.relied_id)
  dropped = plan.dropped.map(it => copy it.relied_id)
  prove every relied_id: Text {
    standing.has(relied_id) == brief.needs(reading.db, id, relied_id)
  }

  Set.of(standing + dropped)
}

spec fn has_dispute_of(details: Details, relied_id: Text) -> Bool {
  (any shown in details.relies_on { shown.relied.id == relied_id and shown.dispute is not none })
    or (any shown in details.dropped { shown.relied.id == relied_id and shown.dispute is not none })
    or any shown in details.set_aside { shown.relied.id == relied_id }
}

// The milestones that this one could begin to rely on.
export query could_rely_on(user: User, db: State, now: Now, id: Text) -> List<Card> {
  claim if succeeds {
    every card in result { cards.is_true(db, current_month(now), card) }
  }

  reading = Reading(db, user, now)
  plans = reading.survey.plans
  plan = plans.get(id) else fail calls.not_found("There's no such milestone.")
  forward = graph.arrows_of(access.all_reliances(db, user).map(pair => (copy pair.1, copy pair.0)))
  ruled_out = graph.reach(forward, [id]).union(Set.of(plan.reliances.map(it => copy it.relied_id)))
  reading.cards(
    plans.keys().filter(it => not ruled_out.has(it) and plans[it].milestone.stage != :withdrawn)
  )
}

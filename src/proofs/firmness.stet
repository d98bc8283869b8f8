// How the steps of `firm_ids` add up to its claims.
part of firmness

spec fn names(reliances: [Reliance], relied_id: Text) -> Bool {
  any reliance in reliances { reliance.relied_id == relied_id }
}

spec fn relies(plans: Plans, id: Text, relied_id: Text) -> Bool {
  plans.get(id) is some(plan) and names(plan.reliances, relied_id)
}

pub spec fn are_forward(plans: Plans, arrows: graph.Arrows) -> Bool {
  every start: Text {
    every end: Text {
      graph.points(arrows, start, end) == relies(plans, end, start)
    }
  }
}

spec fn has_nothing_wrong(plans: Plans, this_month: YearMonth, plan: Plan) -> Bool {
  plan.milestone.stage != :withdrawn
    and not has_missed_its_month(plan, this_month)
    and plan.dropped.is_empty()
    and every it in plan.reliances { is_settled(plans, plan, it) }
}

proof fn what_is_not_shaken_is_firm(
  plans: Plans,
  this_month: YearMonth,
  forward: graph.Arrows,
  unsound: [Text],
  shaken: Set<Text>,
  firm: Set<Text>,
) {
  require are_forward(plans, forward)
  require every id, plan in plans {
    unsound.has(id) != has_nothing_wrong(plans, this_month, plan)
  }

  require graph.is_closed_over(forward, unsound, shaken)
  require graph.has_nothing_needless(forward, unsound, shaken)
  require every id: Text { firm.has(id) == (plans.has(id) and not shaken.has(id)) }
  claim follows_the_brief(plans, this_month, firm)

  prove every id, plan in plans {
    if shaken.has(id) { not should_be_firm(plans, this_month, firm, plan) }
  } by {
    graph.is_reached_for_a_reason(forward, unsound, shaken, id)
  }

  prove every id, plan in plans {
    every it in plan.reliances { graph.points(forward, it.relied_id, id) }
  }
}

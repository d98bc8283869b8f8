// How the steps of `Survey.new` add up to a Survey's claims.
part of survey

spec fn has_trouble(plans: Plans, this_month: YearMonth, id: Text) -> Bool {
  plans.get(id) is some(plan)
    and (firmness.has_missed_its_month(plan, this_month)
      or not plan.dropped.is_empty()
      or any it in plan.reliances { not firmness.is_settled(plans, plan, it) })
}

spec fn is_asked(questions: [Question], id: Text) -> Bool {
  any question in questions { question.id() == id }
}

spec fn are_all_asked(plans: Plans, this_month: YearMonth, questions: [Question]) -> Bool {
  every id: Text {
    is_asked(questions, id) == has_trouble(plans, this_month, id)
  }
}

// Each lead's arrows point to the milestones that they're asked about.
spec fn are_by_lead(questions: [Question], asked: graph.Arrows) -> Bool {
  (every question in questions { graph.points(asked, question.lead_id(), question.id()) })
    and every lead_id: Text {
      every id: Text {
        if graph.points(asked, lead_id, id) { is_asked(questions, id) }
      }
    }
}

spec fn has_only_reaches(
  forward: graph.Arrows,
  asked: graph.Arrows,
  held_up: Map<Text, Set<Text>>,
) -> Bool {
  every lead_id, ids in held_up {
    asked.get(lead_id) is some(starts)
      and graph.is_closed_over(forward, starts, ids)
      and graph.has_nothing_needless(forward, starts, ids)
  }
}

spec fn is_reach_from_each(
  forward: graph.Arrows,
  asked: graph.Arrows,
  held_up: Map<Text, Set<Text>>,
) -> Bool {
  has_only_reaches(forward, asked, held_up) and every lead_id, _ in asked { held_up.has(lead_id) }
}

proof fn each_trouble_holds_up(
  plans: Plans,
  this_month: YearMonth,
  questions: [Question],
  forward: graph.Arrows,
  asked: graph.Arrows,
  held_up: Map<Text, Set<Text>>,
) {
  require are_all_asked(plans, this_month, questions) and are_by_lead(questions, asked)
  require are_forward(plans, forward) and is_reach_from_each(forward, asked, held_up)
  claim misses_no_trouble(plans, this_month, held_up)

  prove every question in questions {
    held_up.get(question.lead_id()) is some(ids) and ids.has(question.id())
  }
}

proof fn nothing_firm_is_held_up(
  plans: Plans,
  this_month: YearMonth,
  firm: Set<Text>,
  questions: [Question],
  forward: graph.Arrows,
  asked: graph.Arrows,
  held_up: Map<Text, Set<Text>>,
) {
  require firmness.follows_the_brief(plans, this_month, firm)
  require are_all_asked(plans, this_month, questions) and are_by_lead(questions, asked)
  require are_forward(plans, forward) and is_reach_from_each(forward, asked, held_up)
  claim every id in firm { not is_held_up(held_up, id) }

  // Every question is about something that isn't firm, and no arrow leads from those to the rest.
  not_firm = SpecSet.of(plans.keys()).filter(id => not firm.has(id))
  prove every id: Text { not_firm.has(id) == (plans.has(id) and not firm.has(id)) }
  prove every lead_id, starts in asked {
    every id in starts { graph.points(asked, lead_id, id) and not_firm.has(id) }
  }

  prove every _, starts in asked { graph.encloses(not_firm, forward, starts) }
}

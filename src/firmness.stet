// Which milestones are firm. That's never saved, so it can't fall behind a change.
part proofs/firmness

import time { YearMonth }
import ../share/graph
import ../share/promise { end_of }
import ./brief
import ./state { Acceptance, Dispute, Ending, Milestone, Objection, State, Team }

pub data Reliance {
  relied_id: Text,
  accepted: Acceptance,
  objection: Objection? = none,
  // The current lead's, even if it's set aside. Its question shares it.
  dispute: Frozen<Dispute>? = none,
  wait_start: Moment? = none,
}

// A reliance that someone else ended while the team's lead was away. Nothing is reached through it.
pub data Dropped { relied_id: Text, ending: Ending, dispute: Frozen<Dispute>?, wait_start: Moment? }

// A milestone, with all that its firmness depends on.
pub data Plan {
  milestone: Milestone,
  team: Team,
  reliances: List<Reliance>,
  dropped: List<Dropped> = [],
  reopened_at: Moment? = none,  // This may be left out if it was before its month's end.
}

pub type Plans = Map<Text, Plan>  // by the milestone's id

pub fn load_plans(db: State) -> Plans {
  claim are_loaded(db, result)

  var plans = Plans()
  ids = db.milestones.all().keys()
  for at, id in ids {
    invariant every loaded_id, plan in plans { is_loaded(db, loaded_id, plan) }
    invariant every loaded_id in ids[..at] { plans.has(loaded_id) }

    plans[id] = Plan.load(db, id) else panic("it's just been listed")
  }

  plans
}

// A milestone that's delivered or withdrawn relies on nothing, until it's reopened.
pub fn Plan.load(db: State, id: Str) -> Plan? {
  claim if result is some(plan) { is_loaded(db, id, plan) } else { db.milestones.row(id) is none }

  Plan { milestone, team, .. } = try Plan.load_bare(db, id)
  if milestone.stage != :planned { return Plan { milestone, team, reliances: [] } }

  rows = db.reliances.all().under(id).to_list()
  reliances = rows.map(((key, accepted)) => Reliance.load(db, key, accepted, team.lead_id))

  prove every relied_id: Text {
    if brief.needs(db, id, relied_id) {
      any row in rows { row.0 == (id, relied_id) }
    }
  }

  prove every i, row in rows { reliances[i].relied_id == row.0.1 }
  dropped = load_dropped(db, id, team.lead_id)
  Plan { milestone, team, reliances, dropped, reopened_at: late_reopening(db, id, milestone) }
}

// Just the milestone and its team, which is enough for a question about a single reliance.
pub fn Plan.load_bare(db: State, id: Str) -> Plan? {
  milestone = try db.milestones.get(id)
  team = db.teams.get(milestone.team_id) else panic("a team is never deleted")
  Plan { milestone, team, reliances: [] }
}

pub fn Reliance.load(db: State, key: (Text, Text), accepted: Acceptance, lead_id: Str) -> Reliance {
  Reliance {
    relied_id: key.1,
    accepted,
    objection: db.objections.get(key),
    dispute: load_dispute(db, key.0, lead_id, key.1),
    wait_start: db.wait_starts.get(key),
  }
}

fn load_dispute(db: State, id: Str, lead_id: Str, relied_id: Str) -> Frozen<Dispute>? {
  Frozen.of(try db.disputes.get((id, lead_id, relied_id)))
}

// Few planned milestones have changed since their month ended, so few have their history read.
fn late_reopening(db: State, id: Str, milestone: Milestone) -> Moment? {
  if milestone.changed_at <= end_of(milestone.promise.month) { return none }
  db.history.all().under(id).values().last_where(it => it.deed is :staged(:planned))?.at
}

fn load_dropped(db: State, id: Str, lead_id: Str) -> List<Dropped> {
  proved require db.milestones.row(id) is some(own)
    and own.stage == :planned
    and db.teams.row(own.team_id)?.lead_id == lead_id
  claim are_what_was_dropped(db, id, result)

  had = db.left_behind.all().under((id, lead_id)).keys()
  gone = had.filter(key => not db.reliances.has((id, key.2)))
  dropped = gone.map(key => Dropped {
    relied_id: key.2,
    ending: db.endings.get((id, key.2)) else panic("each ending is saved"),
    dispute: load_dispute(db, id, lead_id, key.2),
    wait_start: db.wait_starts.get((id, key.2)),
  })

  prove every relied_id: Text {
    if brief.is_dropped(db, id, relied_id) {
      had.has((id, lead_id, relied_id)) and gone.has((id, lead_id, relied_id))
    }
  }

  prove every key in had { key.0 == id and key.1 == lead_id }
  dropped
}

// The reliances are in the order of their table, which is by `relied_id`.
pub fn Plan.reliance_on(self, relied_id: Str) -> read Reliance? {
  claim if result is some(it) { it.relied_id == relied_id and @reliances.has(it) }

  found = try @reliances.get(@reliances.partition_point(it => it.relied_id < relied_id))
  if found.relied_id == relied_id { found } else { none }
}

// So are those that were dropped.
pub fn Plan.dropped_reliance_on(self, relied_id: Str) -> read Dropped? {
  claim if result is some(it) { it.relied_id == relied_id and @dropped.has(it) }

  found = try @dropped.get(@dropped.partition_point(it => it.relied_id < relied_id))
  if found.relied_id == relied_id { found } else { none }
}

pub fn Plan.is_overdue(self, this_month: YearMonth) -> Bool {
  @milestone.stage == :planned and @milestone.promise.month < this_month
}

pub type Trouble = withdrawn | changed | new_lead | too_late

// What's wrong with the promise that's relied on, leaving aside whatever is wrong further back.
pub fn trouble(plan: Plan, reliance: Reliance, relied: Milestone) -> Trouble? {
  if relied.stage == :withdrawn { return :withdrawn }
  if reliance.accepted.promise != relied.promise { return :changed }
  if reliance.accepted.lead_id != plan.team.lead_id { return :new_lead }
  if relied.stage == :delivered { return none }  // It's no longer due.
  if relied.promise.month > plan.milestone.promise.month { return :too_late }
  none
}

pub fn is_in_question(plan: Plan, reliance: Reliance, relied: Milestone) -> Bool {
  trouble(plan, reliance, relied) is not none or reliance.disputes(relied)
}

pub fn Reliance.disputes(self, relied: Milestone) -> Bool {
  @dispute is not none and relied.stage == :delivered
}

// Everything is firm but what has something wrong with it, and all that's further along from there.
pub fn firm_ids(plans: Plans, this_month: YearMonth) -> Set<Text> {
  claim follows_the_brief(plans, this_month, result)
  claim every id in result { plans.has(id) }

  forward = forward_arrows(plans)
  unsound = plans.keys().filter(id => not is_sound(plans, this_month, plans[id]))
  shaken = graph.reach(forward, unsound)
  firm = Set.of(plans.keys().filter(id => not shaken.has(id)))
  proof what_is_not_shaken_is_firm(plans, this_month, forward, unsound, shaken, firm)
  firm
}

// This leaves aside whatever is wrong further back.
fn is_sound(plans: Plans, this_month: YearMonth, plan: Plan) -> Bool {
  claim result == has_nothing_wrong(plans, this_month, plan)

  plan.milestone.stage != :withdrawn
    and not plan.is_overdue(this_month)
    and plan.dropped.is_empty()
    and plan.reliances.all(reliance => {
      plans.get(reliance.relied_id) is some(relied)
        and not is_in_question(plan, reliance, relied.milestone)
    })
}

// These point from each milestone to those that rely on it.
pub fn forward_arrows(plans: Plans) -> graph.Arrows {
  claim are_forward(plans, result)

  var arrows = graph.Arrows()
  for id, plan in plans {
    invariant every start: Text {
      every end: Text {
        graph.points(arrows, start, end) == (not _rest.has(end) and relies(plans, end, start))
      }
    }

    add_arrows(edit arrows, id, plan)
  }

  arrows
}

// These point from each milestone to those that it relies on.
pub fn backward_arrows(plans: Plans) -> graph.Arrows {
  var arrows = graph.Arrows()
  for id, plan in plans { arrows[id] = plan.reliances.map(it => copy it.relied_id) }
  arrows
}

fn add_arrows(edit arrows: graph.Arrows, id: Str, plan: Plan) {
  claim every start: Text {
    every end: Text {
      graph.points(arrows, start, end)
        == (graph.points(old arrows, start, end) or (end == id and names(plan.reliances, start)))
    }
  }

  for reliance in plan.reliances { arrows.get_or_insert(reliance.relied_id, []).push(id) }
}

// ## What's proved

// Every saved milestone has a plan, and there are no others.
pub spec fn are_loaded(db: State, plans: Plans) -> Bool {
  every id: Text {
    if plans.get(id) is some(plan) {
      is_loaded(db, id, plan)
    } else {
      db.milestones.row(id) is none
    }
  }
}

// No reliance is lost or made up on the way in, and each has its saved acceptance and dispute.
pub spec fn is_loaded(db: State, id: Text, plan: Plan) -> Bool {
  db.milestones.row(id) == plan.milestone
    and db.teams.row(plan.milestone.team_id) == plan.team
    and are_what_was_dropped(db, id, plan.dropped)
    and (every reliance in plan.reliances {
      brief.needs(db, id, reliance.relied_id)
        and db.reliances.row((id, reliance.relied_id)) == reliance.accepted
        and db.disputes.row((id, plan.team.lead_id, reliance.relied_id)) == reliance.dispute?.value
    })
    and every relied_id: Text {
      if brief.needs(db, id, relied_id) {
        any reliance in plan.reliances { reliance.relied_id == relied_id }
      }
    }
}

spec fn are_what_was_dropped(db: State, id: Text, dropped: [Dropped]) -> Bool {
  (every it in dropped {
    brief.is_dropped(db, id, it.relied_id)
      and db.endings.row((id, it.relied_id)) == it.ending
      and brief.has_dispute(db, id, it.relied_id) == (it.dispute is not none)
  })
    and every relied_id: Text {
      if brief.is_dropped(db, id, relied_id) {
        any it in dropped { it.relied_id == relied_id }
      }
    }
}

// What's true of the plans is true of the saved rows.
pub proof fn carries_over(db: State, plans: Plans, this_month: YearMonth, firm: Set<Text>) {
  require are_loaded(db, plans) and follows_the_brief(plans, this_month, firm)
  require every id in firm { plans.has(id) }
  claim brief.is_what_is_firm(db, this_month, firm)
}

pub spec fn follows_the_brief(plans: Plans, this_month: YearMonth, firm: Set<Text>) -> Bool {
  every id, plan in plans {
    firm.has(id) == should_be_firm(plans, this_month, firm, plan)
  }
}

// Everything that it relies on is firm, accepted as it stands by its own lead, and due no later.
// Nothing has been dropped without that lead's answer, and it isn't overdue.
spec fn should_be_firm(plans: Plans, this_month: YearMonth, firm: Set<Text>, plan: Plan) -> Bool {
  plan.milestone.stage != :withdrawn
    and not has_missed_its_month(plan, this_month)
    and plan.dropped.is_empty()
    and every reliance in plan.reliances {
      firm.has(reliance.relied_id) and is_settled(plans, plan, reliance)
    }
}

pub spec fn has_missed_its_month(plan: Plan, this_month: YearMonth) -> Bool {
  plan.milestone.stage == :planned and plan.milestone.promise.month < this_month
}

pub spec fn is_settled(plans: Plans, plan: Plan, reliance: Reliance) -> Bool {
  plans.get(reliance.relied_id) is some(relied)
    and relied.milestone.stage != :withdrawn
    and reliance.accepted.promise == relied.milestone.promise
    and reliance.accepted.lead_id == plan.team.lead_id
    and if relied.milestone.stage == :delivered {
      reliance.dispute is none
    } else {
      relied.milestone.promise.month <= plan.milestone.promise.month
    }
}

// Each of these milestones relies on the next, which only a planned one can.
spec fn is_chain(plans: Plans, ids: [Text]) -> Bool {
  every i in 1..ids.size {
    plans.get(ids[i - 1]) is some(plan)
      and plan.milestone.stage == :planned
      and any reliance in plan.reliances { reliance.relied_id == ids[i] }
  }
}

// The harm would be to trust a firm milestone when, however far back, it needs something that has
// been withdrawn, that has missed its month, that's still to come after it, that isn't what was
// accepted, whose delivery is disputed, or that was dropped behind its lead's back.
pub proof fn nothing_is_wrong_behind_a_firm_milestone(
  plans: Plans,
  this_month: YearMonth,
  firm: Set<Text>,
  chain: [Text],
  depth: Int,
) {
  require follows_the_brief(plans, this_month, firm)
    and is_chain(plans, chain)
    and 0 <= depth < chain.size
  require plans.has(chain[0]) and firm.has(chain[0])
  claim plans.has(chain[depth]) and firm.has(chain[depth])
  claim plans[chain[depth]].milestone.stage != :withdrawn
  claim plans[chain[depth]].milestone.stage == :delivered
    or plans[chain[depth]].milestone.promise.month <= plans[chain[0]].milestone.promise.month
  claim plans[chain[depth]].milestone.stage == :delivered
    or plans[chain[depth]].milestone.promise.month >= this_month
  claim plans[chain[depth]].dropped.is_empty()
  claim every reliance in plans[chain[depth]].reliances {
    plans.get(reliance.relied_id)?.milestone.promise == reliance.accepted.promise
  }

  claim every reliance in plans[chain[depth]].reliances {
    reliance.dispute is none or plans.get(reliance.relied_id)?.milestone.stage == :planned
  }

  if depth > 0 {
    nothing_is_wrong_behind_a_firm_milestone(plans, this_month, firm, chain, depth - 1)
  }
}

// How the whole roadmap stands: what's firm, and whose answer the rest is waiting for.
import ../share/graph
import ./firmness { Plan, Plans, Reliance, Trouble }
import ./state { Objection, State }

// A reliance that's in trouble, and the lead who has to answer for that.
pub data Question {
  id: Text,
  relied_id: Text,
  trouble: Trouble,
  lead_id: Text,
  since: Moment,
  objection: Objection?,
}

pub fn Question.awaits_reply(self) -> Bool {
  @objection is some(objection) and objection.reply is none
}

pub type Survey {
  pub readonly plans: Plans,
  pub readonly firm: Set<Text>,
  pub readonly questions: List<Question>,  // The oldest comes first.

  // For each lead who owes an answer, the milestones that can't be firm without it.
  pub readonly held_up: Map<Text, Set<Text>>,
  forward: graph.Arrows,  // These point from each milestone to those that rely on it.
}
  claim firmness.follows_the_brief(@plans, @firm)
  claim every id in @firm { @plans.has(id) }

pub fn Survey.new(take plans: Plans) -> Survey {
  firm = firmness.firm_ids(plans)
  questions = all_questions(plans)
  forward = forward_arrows(plans)
  var held_up = Map<Text, Set<Text>>()
  for lead_id, ids in graph.arrows_of(questions.map(asked => (copy asked.lead_id, copy asked.id))) {
    held_up[lead_id] = graph.reach(forward, ids)
  }

  Survey { plans, firm, questions, held_up, forward }
}

// The leads whose answers a milestone is waiting for.
pub fn Survey.awaited(self, id: Str) -> List<Text> {
  @held_up.keys().filter(lead_id => @held_up[lead_id].has(id))
}

pub fn Survey.relying_on(self, id: Str) -> List<Text> { @forward.get(id) else [] }

// The milestones that rely on this one, directly or through others.
pub fn Survey.further_along(self, id: Str) -> List<Text> {
  graph.reach(@forward, @relying_on(id)).into_list()
}

// This milestone, and all that it relies on, directly or through others.
pub fn Survey.behind(self, id: Str) -> Set<Text> {
  var backward = graph.Arrows()
  for relying_id, plan in @plans {
    backward[relying_id] = plan.reliances.map(it => copy it.relied_id)
  }

  graph.reach(backward, [id])
}

pub fn all_questions(plans: Plans) -> List<Question> {
  var questions = List<Question>()
  for id, plan in plans {
    questions += plan.reliances.filter_map(it => question_about(id, plan, it, plans[it.relied_id]))
  }

  questions.sorted_by(question => question.since)
}

pub fn open_question(db: State, id: Str, relied_id: Str) -> Question? {
  (plan, relied) = (try Plan.load(db, id), try Plan.load(db, relied_id))
  reliance = try plan.reliances.first_where(it => it.relied_id == relied_id)
  question_about(id, plan, reliance, relied)
}

// The lead who relies has to answer, unless they've objected and are waiting for a reply.
pub fn question_about(id: Str, plan: Plan, reliance: Reliance, relied: Plan) -> Question? {
  trouble = try firmness.trouble(plan, reliance.accepted, relied.milestone)
  objection = standing_objection(plan, reliance, relied)
  (team, start) = if objection?.reply is some(reply) {
    (plan.team, reply.at)
  } else if objection is some(unanswered) {
    (relied.team, unanswered.raised.at)
  } else {
    (plan.team, relied.milestone.changed_at)
  }

  // Nobody has kept others waiting from before they were a lead, or before there was a question.
  since = max(max(start, team.led_since), reliance.wait_start else reliance.accepted.at)
  Question { id, relied_id: reliance.relied_id, trouble, lead_id: team.lead_id, since, objection }
}

// An objection lapses when the milestone changes again, or whoever raised it stops leading.
fn standing_objection(plan: Plan, reliance: Reliance, relied: Plan) -> Objection? {
  objection = try reliance.objection
  is_current = objection.revision == relied.milestone.revision
  has_led_since =
    objection.raised.lead_id == plan.team.lead_id and plan.team.led_since <= objection.raised.at
  if is_current and has_led_since { objection } else { none }
}

fn forward_arrows(plans: Plans) -> graph.Arrows {
  var arrows = graph.Arrows()
  for id, plan in plans {
    for reliance in plan.reliances { arrows.get_or_insert(reliance.relied_id, []).push(id) }
  }

  arrows
}

// How the whole roadmap stands: what's firm, and whose answer the rest is waiting for.
part proofs/survey

import time { YearMonth }
import ../share/graph
import ../share/promise { end_of }
import ./brief
import ./firmness { Dropped, Plan, Plans, Reliance, Trouble, are_forward }
import ./loops
import ./state { Dispute, Objection, State, Team }

// Something that one milestone is waiting for a lead to answer.
pub type Question = reliance(RelianceQuestion) | month(MonthQuestion)

// In both, `id` is the milestone that's waiting, and `lead_id` is whoever has to answer.
pub data RelianceQuestion { id: Text, relied_id: Text, lead_id: Text, since: Moment, issue: Issue }
pub data MonthQuestion { id: Text, lead_id: Text, since: Moment }

pub type Issue =
  | unsettled(trouble: Trouble, objection: Objection?)
  | disputed(turn: Turn, disputer_id: Text, dispute: Frozen<Dispute>)
  | dropped(dropper_id: Text)

// What last happened in a dispute.
pub type Turn = raised | replied | delivered_again

pub fn Question.id(self) -> Str {
  match self {
    :reliance(it) => it.id
    :month(it) => it.id
  }
}

pub fn Question.lead_id(self) -> Str {
  match self {
    :reliance(it) => it.lead_id
    :month(it) => it.lead_id
  }
}

pub fn Question.since(self) -> Moment {
  match self {
    :reliance(it) => it.since
    :month(it) => it.since
  }
}

// The milestone whose promise it's about.
pub fn Question.promise_id(self) -> Str {
  match self {
    :reliance(it) => it.relied_id
    :month(it) => it.id
  }
}

pub fn RelianceQuestion.awaits_reply(self) -> Bool {
  match @issue {
    :unsettled(_, objection) => objection is some(raised) and raised.reply is none
    :disputed(turn, _, _) => turn == :raised
    :dropped(_) => false
  }
}

// Accept all covers these. It leaves out one whose objection stands, even after a reply.
pub fn RelianceQuestion.awaits_acceptance(self) -> Bool {
  @issue is :unsettled(:changed | :new_lead, none)
}

pub type Survey {
  pub readonly plans: Plans,
  pub readonly this_month: YearMonth,
  pub readonly firm: Set<Text>,
  pub readonly disputed: Set<Text>,        // The deliveries that have a dispute that counts.
  pub readonly questions: List<Question>,  // The oldest comes first.

  // For each lead who owes an answer, the milestones that can't be firm without it.
  pub readonly held_up: Map<Text, Set<Text>>,
  forward: graph.Arrows,
}
  claim firmness.follows_the_brief(@plans, @this_month, @firm)
  claim every id in @firm { @plans.has(id) }
  claim misses_no_trouble(@plans, @this_month, @held_up)
  claim every id in @firm { not is_held_up(@held_up, id) }

pub fn Survey.new(take plans: Plans, this_month: YearMonth) -> Survey {
  firm = firmness.firm_ids(plans, this_month)
  questions = all_questions(plans, this_month)
  forward = firmness.forward_arrows(plans)
  asked =
    graph.arrows_of(questions.map(question => (Text(question.lead_id()), Text(question.id()))))
  held_up = reach_from_each(forward, asked)
  proof each_trouble_holds_up(plans, this_month, questions, forward, asked, held_up)
  proof nothing_firm_is_held_up(plans, this_month, firm, questions, forward, asked, held_up)
  disputed = disputed_ids(plans)
  Survey { plans, this_month, firm, disputed, questions, held_up, forward }
}

fn disputed_ids(plans: Plans) -> Set<Text> {
  var ids = Set<Text>()
  for _, plan in plans {
    for reliance in plan.reliances {
      if reliance.disputes(plans[reliance.relied_id].milestone) { ids.add(reliance.relied_id) }
    }
  }

  ids
}

fn reach_from_each(forward: graph.Arrows, asked: graph.Arrows) -> Map<Text, Set<Text>> {
  claim is_reach_from_each(forward, asked, result)

  var held_up = Map<Text, Set<Text>>()
  for lead_id, ids in asked {
    invariant has_only_reaches(forward, asked, held_up)

    held_up[lead_id] = graph.reach(forward, ids)
  }

  held_up
}

// The leads whose answers a milestone is waiting for.
pub fn Survey.awaited(self, id: Str) -> List<Text> {
  claim result.is_empty() != is_held_up(@held_up, id)

  @held_up.keys().filter(lead_id => @held_up[lead_id].has(id))
}

pub fn Survey.missed_month(self, id: Str) -> MonthQuestion? {
  if @plans[id].is_overdue(@this_month) { question_about_month(id, @plans[id]) } else { none }
}

pub fn Survey.relying_on(self, id: Str) -> List<Text> { @forward.get(id) else [] }

// The milestones that rely on this one, directly or through others.
pub fn Survey.further_along(self, id: Str) -> List<Text> {
  graph.reach(@forward, @relying_on(id)).into_list()
}

// This milestone, and all that it relies on, directly or through others.
pub fn Survey.behind(self, id: Str) -> Set<Text> {
  graph.reach(firmness.backward_arrows(@plans), [id])
}

pub fn all_questions(plans: Plans, this_month: YearMonth) -> List<Question> {
  claim are_all_asked(plans, this_month, result)

  var questions = List<Question>()
  for id, plan in plans {
    invariant every question in questions { has_trouble(plans, this_month, question.id()) }
    invariant every done_id: Text {
      if has_trouble(plans, this_month, done_id) and not _rest.has(done_id) {
        is_asked(questions, done_id)
      }
    }

    questions += questions_about(plans, this_month, id, plan)
  }

  questions.sorted_by(question => question.since())
}

fn questions_about(plans: Plans, this_month: YearMonth, id: Str, plan: Plan) -> List<Question> {
  claim every question in result { question.id() == id }
  claim result.is_empty()
    == (not firmness.has_missed_its_month(plan, this_month)
      and plan.dropped.is_empty()
      and every it in plan.reliances { firmness.is_settled(plans, plan, it) })

  var questions = plan.dropped.map(it => {
    Question.reliance(question_about_dropped(id, plan, it, plans[it.relied_id]))
  })

  for reliance in plan.reliances {
    if question_about(id, plan, reliance, plans[reliance.relied_id]) is some(question) {
      questions.push(:reliance(question))
    }
  }

  if plan.is_overdue(this_month) { questions.push(:month(question_about_month(id, plan))) }
  questions
}

// The questions about one milestone's own reliances, whoever has to answer them.
pub fn own_questions(db: State, id: Str) -> List<RelianceQuestion> {
  claim result.is_empty() == brief.has_nothing_to_answer(db, id)

  plan = Plan.load(db, id) else return []
  var questions =
    plan.dropped.map(it => question_about_dropped(id, plan, it, relied_plan(db, it.relied_id)))
  for at, reliance in plan.reliances {
    invariant questions.is_empty()
      == (plan.dropped.is_empty()
        and every it in plan.reliances[..at] { brief.is_settled(db, id, it.relied_id) })

    relied = relied_plan(db, reliance.relied_id)
    if question_about(id, plan, reliance, relied) is some(question) { questions.push(question) }
  }

  questions
}

fn relied_plan(db: State, relied_id: Str) -> Plan {
  Plan.load(db, relied_id) else panic("a milestone is never deleted")
}

// For a reliance that stands, this reads none of the others, so it can be called for each of many.
pub fn open_question(db: State, id: Str, relied_id: Str) -> RelianceQuestion? {
  (plan, relied) = (try Plan.load_bare(db, id), try Plan.load_bare(db, relied_id))
  if plan.milestone.stage != :planned { return none }
  if db.reliances.get((id, relied_id)) is some(accepted) {
    reliance = Reliance.load(db, (id, relied_id), accepted, plan.team.lead_id)
    return question_about(id, plan, reliance, relied)
  }

  whole = try Plan.load(db, id)
  question_about_dropped(id, whole, try whole.dropped_reliance_on(relied_id), relied)
}

// Any trouble with the promise comes before a dispute of its delivery.
pub fn question_about(id: Str, plan: Plan, reliance: Reliance, relied: Plan) -> RelianceQuestion? {
  if firmness.trouble(plan, reliance, relied.milestone) is some(trouble) {
    return question_about_promise(id, plan, reliance, trouble, relied)
  }

  if not reliance.disputes(relied.milestone) { return none }
  question_about_receipt(id, plan, reliance, try reliance.dispute, relied)
}

// The lead who relies has to answer, unless they've objected and are waiting for a reply.
fn question_about_promise(
  id: Str,
  plan: Plan,
  reliance: Reliance,
  trouble: Trouble,
  relied: Plan,
) -> RelianceQuestion {
  objection = standing_objection(plan, reliance, relied)
  (team, start) = if objection?.reply is some(reply) {
    (plan.team, reply.at)
  } else if objection is some(unanswered) {
    (relied.team, unanswered.raised.at)
  } else {
    (plan.team, relied.milestone.changed_at)
  }

  // Nobody has kept others waiting from before they were a lead, or before there was a question.
  since = max(max(start, team.led_since), reliance.wait_start else reliance.accepted.at)
  issue = Issue.unsettled(trouble, objection)
  RelianceQuestion { id, relied_id: reliance.relied_id, lead_id: team.lead_id, since, issue }
}

// The promiser has to answer a dispute, until they reply or deliver again.
fn question_about_receipt(
  id: Str,
  plan: Plan,
  reliance: Reliance,
  dispute: Frozen<Dispute>,
  relied: Plan,
) -> RelianceQuestion {
  (turn, start) = if dispute.revision != relied.milestone.revision {
    (Turn.delivered_again, relied.milestone.changed_at)
  } else if dispute.reply is some(reply) {
    (Turn.replied, reply.at)
  } else {
    // It may have been set aside until its lead came back, or until they accepted again.
    (Turn.raised, max(dispute.raised.at, max(plan.team.led_since, reliance.accepted.at)))
  }

  team = if turn == :raised { relied.team } else { plan.team }
  since = max(max(start, team.led_since), reliance.wait_start else start)
  issue = Issue.disputed(turn, plan.team.lead_id, dispute)
  RelianceQuestion { id, relied_id: reliance.relied_id, lead_id: team.lead_id, since, issue }
}

// The lead who has come back has to answer, and can't object.
pub fn question_about_dropped(
  id: Str,
  plan: Plan,
  dropped: Dropped,
  relied: Plan,
) -> RelianceQuestion {
  start = max(relied.milestone.changed_at, plan.team.led_since)
  RelianceQuestion {
    id,
    relied_id: dropped.relied_id,
    lead_id: plan.team.lead_id,
    since: max(start, dropped.wait_start else start),
    issue: :dropped(dropped.ending.lead_id),
  }
}

// The lead of an overdue milestone has to answer, whether or not anything relies on it.
fn question_about_month(id: Str, plan: Plan) -> MonthQuestion {
  start = max(end_of(plan.milestone.promise.month), plan.team.led_since)
  since = max(start, plan.reopened_at else start)
  MonthQuestion { id, lead_id: plan.team.lead_id, since }
}

// An objection lapses when the milestone changes again, or whoever raised it stops leading.
fn standing_objection(plan: Plan, reliance: Reliance, relied: Plan) -> Objection? {
  objection = try reliance.objection
  is_current = objection.revision == relied.milestone.revision
  if is_current and not has_changed_hands(plan.team, objection) { objection } else { none }
}

// Times can't always tell, since a clock can be set back. So only an older row goes by them.
fn has_changed_hands(team: Team, objection: Objection) -> Bool {
  if team.lead_id != objection.raised.lead_id { return true }
  if objection.handovers is some(count) { return team.handovers != count }
  team.handovers > 0 or team.led_since > objection.raised.at
}

// ## What's proved

pub spec fn is_held_up(held_up: Map<Text, Set<Text>>, id: Text) -> Bool {
  any _, ids in held_up { ids.has(id) }
}

// A milestone waits for someone if it's overdue, or if a reliance is dropped, unsettled, or on
// something that waits.
spec fn misses_no_trouble(
  plans: Plans,
  this_month: YearMonth,
  held_up: Map<Text, Set<Text>>,
) -> Bool {
  every id, plan in plans {
    is_held_up(held_up, id)
      or (not firmness.has_missed_its_month(plan, this_month)
        and plan.dropped.is_empty()
        and every reliance in plan.reliances {
          firmness.is_settled(plans, plan, reliance) and not is_held_up(held_up, reliance.relied_id)
        })
  }
}

// The harm would be a milestone that stays shaky with nobody to ask. It would have to rely on
// another like it, and so on forever, which takes a loop.
pub proof fn what_is_shaky_waits_for_someone(db: State, survey: Survey, id: Text) {
  require firmness.are_loaded(db, survey.plans)
  claim if loops.has_no_loop(db) { not is_forgotten(survey, id) }

  forgotten = SpecSet.of(survey.plans.keys()).filter(it => is_forgotten(survey, it))
  prove every other: Text { forgotten.has(other) == is_forgotten(survey, other) }
  prove loops.is_stuck(db, forgotten)
}

spec fn is_forgotten(survey: Survey, id: Text) -> Bool {
  survey.plans.get(id) is some(plan)
    and plan.milestone.stage != :withdrawn
    and not survey.firm.has(id)
    and not is_held_up(survey.held_up, id)
}

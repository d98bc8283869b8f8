// A slow, plain roadmap that's written from NOTES.md, and calls none of the server's code. People
// go by their names, and teams and milestones by their places in a list.
import time { YearMonth }
import ../share/promise { Promise }
import ./cards { Standing }
import ./state { Stage }

// A milestone, and one that it relies on. The question about its own month has it twice.
pub type Pair = (Int, Int)

// A reliance, and its promise as the lead saw it.
pub type Offer = (Pair, Promise)

pub type Action =
  | promise(team: Int, promise: Promise)
  | revise(milestone: Int, promise: Promise)
  | set_stage(milestone: Int, stage: Stage)
  | rely(pair: Pair, seen: Promise)
  | accept(pair: Pair, seen: Promise)
  | accept_all(lead: Text, seen: List<Offer>)
  | stop_relying(pair: Pair, is_stale: Bool)
  | agree_to_drop(pair: Pair, is_stale: Bool)
  | object(pair: Pair, is_stale: Bool)
  | reply(pair: Pair)
  | dispute(pair: Pair, is_stale: Bool)
  | stand_by(pair: Pair, is_stale: Bool)
  | confirm(pair: Pair, is_stale: Bool)
  | hand_over(team: Int, lead: Text)
  | set_disabled(name: Text, is_disabled: Bool)
  | join(name: Text)
  | end_month

pub const manager = "meg"
pub const first_leads: List<Text> = ["ann", "bo", "cy"]  // Each team is named after its own.

pub data Milestone { team: Int, promise: Promise, stage: Stage = :planned }

pub type Objection = quiet | objected | replied

pub data Reliance { accepted: Promise, accepted_by: Text, objection: Objection = :quiet }

pub type Dispute = raised | replied | delivered_again

pub data Drop { reliance: Reliance, dropped_by: Text }

pub data Model {
  leads: List<Text>,  // by team
  this_month: YearMonth = YearMonth.parse("2027-03") else never,
  month_ended_in: Int? = none,  // The step in which the last one ended.
  disabled: List<Text> = [],
  yet_to_join: List<Text> = [],
  milestones: List<Milestone> = [],
  reliances: Map<Pair, Reliance> = Map(),
  asked_in: Map<Pair, Int> = Map(),  // The step that last asked a lead about each reliance.
  drops: Map<Pair, Drop> = Map(),    // How each reliance was last dropped.

  disputes: Map<(Text, Pair), Dispute> = Map(),       // by whoever raised each
  last_accepted: Map<(Text, Pair), Promise> = Map(),  // by whoever accepted each

  // What each lead relied on when they lost a team, and hasn't let go of since.
  had: List<(Text, Pair)> = [],

  // For each lead who's away from a team, who last finished each of its milestones since they left.
  missed: Map<(Text, Int), Map<Int, Text>> = Map(),
  news_in: Map<(Int, Text), List<Text>> = Map(),  // What a step told a lead, besides questions.
}

// ## How it stands

pub fn Model.lead_of(self, milestone: Int) -> Text { @leads[@milestones[milestone].team] }

// The reliances that count, which are those of planned milestones.
pub fn Model.pairs(self) -> List<Pair> {
  @reliances.keys().filter(((own, _)) => @milestones[own].stage == :planned).sorted()
}

// Those that someone else has dropped, of a lead who has their team back.
pub fn Model.dropped_pairs(self) -> List<Pair> {
  gone = @drops.keys().filter(it => not @reliances.has(it) and @milestones[it.0].stage == :planned)
  gone.filter(pair => @had.has((@lead_of(pair.0), pair))).sorted()
}

pub fn Model.is_overdue(self, milestone: Int) -> Bool {
  @milestones[milestone].stage == :planned and @has_ended(@milestones[milestone].promise.month)
}

fn Model.has_ended(self, month: YearMonth) -> Bool { "{month}" < "{@this_month}" }

pub fn Model.questions(self) -> List<Pair> {
  own_months = List.filled_by(@milestones.size, place => (place, place))
  (@pairs() + @dropped_pairs() + own_months).filter(pair => @is_in_question(pair)).sorted()
}

pub fn Model.is_in_question(self, pair: Pair) -> Bool {
  if pair.0 == pair.1 { return @is_overdue(pair.0) }
  @has_other_question(pair) or @counting_dispute(pair) is not none
}

// It counts whenever they lead the team, their milestone is planned and relies on the promise, and
// that is delivered.
pub fn Model.counting_dispute(self, pair: Pair) -> Dispute? {
  if not @pairs().has(pair) or @milestones[pair.1].stage != :delivered { return none }
  @disputes.get((@lead_of(pair.0), pair))
}

// Any other question about the reliance comes first.
pub fn Model.dispute_asked(self, pair: Pair) -> Dispute? {
  if @has_other_question(pair) { none } else { @counting_dispute(pair) }
}

fn Model.has_other_question(self, pair: Pair) -> Bool {
  reliance = @reliances.get(pair) else return @dropped_pairs().has(pair)
  (own, relied) = (@milestones[pair.0], @milestones[pair.1])
  is_settled = relied.stage != :withdrawn
    and reliance.accepted == relied.promise
    and reliance.accepted_by == @lead_of(pair.0)
    and (relied.stage == :delivered or "{relied.promise.month}" <= "{own.promise.month}")
  own.stage == :planned and not is_settled
}

fn Model.is_objected_to(self, pair: Pair) -> Bool { @reliances.get(pair)?.objection == :objected }

// Whether it's the promiser's turn because of an objection, and whether because of a dispute.
fn Model.replies_owed(self, pair: Pair) -> (Bool, Bool) {
  (@is_objected_to(pair), @dispute_asked(pair) == :raised)
}

// Whose answer one reliance is waiting for.
pub fn Model.answerer(self, pair: Pair) -> Text? {
  if not @is_in_question(pair) { return none }
  @lead_of(if @replies_owed(pair) == (false, false) { pair.0 } else { pair.1 })
}

// Whose acceptance is shown beside the promise that stands, and of what. It's the lead's own last
// one if that differs, and otherwise the last that anyone gave, if that does.
pub fn Model.compared_with(self, pair: Pair) -> (Text, Promise)? {
  (lead, standing) = (@lead_of(pair.0), @milestones[pair.1].promise)
  if @last_accepted.get((lead, pair)) is some(own) and own != standing { return (lead, own) }
  latest = @reliances.get(pair) else @drops[pair].reliance
  if latest.accepted != standing { (latest.accepted_by, latest.accepted) } else { none }
}

// What Accept all covers: the questions that wait for the lead's acceptance, because a promise has
// changed or they're the new lead, and on which they have no objection.
pub fn Model.offers_to(self, lead: Str) -> List<Offer> {
  covered = @pairs().filter(pair => {
    (reliance, relied) = (@reliances[pair], @milestones[pair.1])
    @lead_of(pair.0) == lead
      and relied.stage != :withdrawn
      and (reliance.accepted != relied.promise or reliance.accepted_by != lead)
      and reliance.objection == :quiet
  })

  covered.map(pair => (pair, copy @milestones[pair.1].promise))
}

// Whose answers a milestone is waiting for, however far back.
pub fn Model.awaited(self, milestone: Int) -> List<Text> {
  var leads = @questions().filter(it => it.0 == milestone).filter_map(pair => @answerer(pair))
  for pair in @pairs().filter(it => it.0 == milestone) { leads += @awaited(pair.1) }
  Set.of(leads).into_list().sorted()
}

// The server works out firmness first, so this checks that shaky means waiting for someone.
pub fn Model.standing(self, milestone: Int) -> Standing {
  match @milestones[milestone].stage {
    :planned => if @awaited(milestone).is_empty() { :firm } else { :shaky }
    :delivered => :delivered
    :withdrawn => :withdrawn
  }
}

// ## What may be done

pub fn Model.entitled_to(self, action: Action) -> Text {
  match action {
    :promise(team, _) => @leads[team]
    :revise(milestone, _) | :set_stage(milestone, _) => @lead_of(milestone)
    :rely(pair, _)
      | :accept(pair, _)
      | :stop_relying(pair, _)
      | :agree_to_drop(pair, _)
      | :object(pair, _)
      | :dispute(pair, _)
      | :confirm(pair, _) => @lead_of(pair.0)
    :reply(pair) | :stand_by(pair, _) => @lead_of(pair.1)
    :hand_over(_, _) | :set_disabled(_, _) | :end_month => manager
    :join(name) | :accept_all(name, _) => name
  }
}

pub fn Model.allows(self, actor: Str, action: Action) -> Bool {
  actor == @entitled_to(action)
    and (@can_sign_in(actor) or action is :join(_))
    and @is_valid(action)
}

pub fn Model.can_sign_in(self, name: Str) -> Bool {
  not @disabled.has(name) and not @yet_to_join.has(name)
}

pub fn Model.is_valid(self, action: Action) -> Bool {
  match action {
    :join(_) | :end_month => true
    :promise(_, promise) => not @has_ended(promise.month)
    :hand_over(team, lead) => lead == @leads[team] or not @disabled.has(lead)
    :set_disabled(name, _) => name != manager
    :revise(milestone, promise) => @milestones[milestone].stage == :planned
      and (promise.month == @milestones[milestone].promise.month or not @has_ended(promise.month))
    :set_stage(milestone, :delivered) if @has_own_question(milestone) => false
    :set_stage(milestone, stage) =>
      stage == :planned or [Stage.planned, stage].has(@milestones[milestone].stage)
    :rely((own, relied), seen) =>
      @milestones[own].stage == :planned and @is_on_offer(relied, seen) and not @needs(relied, own)
    :accept(pair, seen) => @pairs().has(pair) and @is_on_offer(pair.1, seen)
    :accept_all(lead, seen) =>
      seen.all(offer => @offers_to(lead).has(offer) and seen.count(it => it == offer) == 1)
    :stop_relying(pair, is_stale) => @pairs().has(pair) and not is_stale
    :agree_to_drop(pair, is_stale) => @dropped_pairs().has(pair) and not is_stale
    :object(pair, is_stale) => @pairs().has(pair)
      and @has_other_question(pair)
      and not is_stale
      and not @is_objected_to(pair)
    :reply(pair) => @has_other_question(pair) and @is_objected_to(pair)
    :dispute(pair, is_stale) => @pairs().has(pair)
      and @milestones[pair.1].stage == :delivered
      and not @has_other_question(pair)
      and @dispute_asked(pair) != :raised
      and not is_stale
    :stand_by(pair, is_stale) => @dispute_asked(pair) == :raised and not is_stale
    :confirm(pair, is_stale) => @disputes.has((@lead_of(pair.0), pair)) and not is_stale
  }
}

fn Model.has_own_question(self, milestone: Int) -> Bool {
  @questions().any(pair => pair.0 == milestone and pair.1 != milestone)
}

fn Model.is_on_offer(self, milestone: Int, seen: Promise) -> Bool {
  @milestones[milestone].stage != :withdrawn and @milestones[milestone].promise == seen
}

// This counts a finished milestone's reliances, since reopening it would bring them back.
fn Model.needs(self, start: Int, end: Int) -> Bool {
  start == end or @reliances.keys().any(((own, relied)) => own == start and @needs(relied, end))
}

// ## What an action does

pub data Mail { to: Text, question_count: Int, overdue: List<Text>, news: List<Text> }

// The one mail that a step sends to a lead, if any.
pub fn Model.mail_in(self, step: Int, actor: Str, lead: Str) -> Mail? {
  raised = @questions().filter(pair => @asked_in.get(pair) == step)
  told = if @month_ended_in == step {
    raised.filter(pair => @has_at_or_after(lead, pair.0))
  } else {
    raised.filter(pair => @answerer(pair) == lead and lead != actor)
  }

  missed = told.filter(pair => pair.0 == pair.1).map(pair => @milestones[pair.0].promise.title)
  news = @news_in.get((step, lead)) else []
  if not @can_sign_in(lead) or (told.is_empty() and news.is_empty()) { return none }
  Mail {
    to: lead,
    question_count: told.size - missed.size,
    overdue: missed.map(title => Text(title)).sorted(),
    news,
  }
}

// Whether they lead this milestone, or one that's further along.
fn Model.has_at_or_after(self, lead: Str, milestone: Int) -> Bool {
  @lead_of(milestone) == lead
    or @pairs().any(pair => pair.1 == milestone and @has_at_or_after(lead, pair.0))
}

pub fn Model.take_step(edit self, step: Int, actor: Str, action: Action) {
  before = copy self
  @apply(step, actor, action)
  for pair in @questions() {
    is_new_turn =
      before.answerer(pair) != @answerer(pair) or before.replies_owed(pair) != @replies_owed(pair)
    has_changed = pair.0 != pair.1 and before.milestones[pair.1] != @milestones[pair.1]
    if is_new_turn or has_changed { @asked_in[pair] = step }
  }
}

fn Model.apply(edit self, step: Int, actor: Str, action: Action) {
  match action {
    :promise(team, promise) => @milestones.push(Milestone { team, promise })
    :revise(milestone, promise) =>
      @change(milestone, Milestone { ..@milestones[milestone], promise })
    :set_stage(milestone, stage) => @set_stage(step, milestone, stage, actor)
    :rely(pair, seen) | :accept(pair, seen) => {
      @reliances[pair] = Reliance { accepted: seen, accepted_by: actor }
      @last_accepted[(actor, pair)] = seen
    }
    :accept_all(_, seen) => {
      for (pair, promise) in seen { @apply(step, actor, :accept(pair, promise)) }
    }
    :stop_relying(pair, _) => {
      @drops[pair] = Drop { reliance: @reliances[pair], dropped_by: actor }
      @drops[pair].reliance.objection = :quiet
      _ = @reliances.swap_remove(pair)
      @had.retain(it => it != (actor, pair))
      _ = @disputes.swap_remove((actor, pair))
    }
    :agree_to_drop(pair, _) => {
      @had.retain(it => it != (actor, pair))
      _ = @disputes.swap_remove((actor, pair))
    }
    :dispute(pair, _) => @disputes[(actor, pair)] = :raised
    :stand_by(pair, _) => @disputes[(@lead_of(pair.0), pair)] = :replied
    :confirm(pair, _) => _ = @disputes.swap_remove((actor, pair))
    :object(pair, _) => @reliances[pair].objection = :objected
    :reply(pair) => @reliances[pair].objection = :replied
    :hand_over(team, lead) => @hand_over(step, team, lead)
    :set_disabled(name, true) => @disabled.push(name)
    :set_disabled(name, false) => @disabled.retain(it => it != name)
    :join(name) => @yet_to_join.retain(it => it != name)
    :end_month => (@this_month, @month_ended_in) = (@months_ahead(1), some(step))
  }
}

pub fn Model.months_ahead(self, count: Int) -> YearMonth {
  @this_month.plus_months(count) else panic("a run is shorter than that")
}

fn Model.change(edit self, milestone: Int, take changed: Milestone) {
  if changed == @milestones[milestone] { return }
  @milestones[milestone] = changed
  for pair in @reliances.keys() {
    if pair.1 == milestone { @reliances[pair].objection = :quiet }
  }
}

fn Model.set_stage(edit self, step: Int, milestone: Int, stage: Stage, actor: Str) {
  if stage == @milestones[milestone].stage { return }
  @change(milestone, Milestone { ..@milestones[milestone], stage })
  if stage == :delivered {
    for key in @disputes.keys().filter(it => it.1.1 == milestone) {
      @disputes[key] = :delivered_again
    }

    news = "has delivered {@milestones[milestone].promise.title}."
    for pair in @pairs().filter(it => it.1 == milestone and @lead_of(it.0) != actor) {
      @news_in[(step, @lead_of(pair.0))] = [
        "Team {first_leads[@milestones[milestone].team]} {news}",
      ]
    }
  }

  for absence in @missed.keys().filter(it => it.1 == @milestones[milestone].team) {
    if stage == :planned {
      _ = @missed[absence].swap_remove(milestone)
    } else {
      @missed[absence][milestone] = actor
    }
  }
}

fn Model.hand_over(edit self, step: Int, team: Int, lead: Str) {
  if lead == @leads[team] { return }
  for pair in @reliances.keys().filter(it => @milestones[it.0].team == team) {
    @reliances[pair].objection = :quiet
    @had.push((@leads[team], pair))
  }

  @missed[(copy @leads[team], team)] = Map()
  @leads[team] = lead
  finishers = @missed.swap_remove((lead, team)) else return
  @news_in[(step, lead)] = finishers.keys().sorted().map(place => {
    verb = if @milestones[place].stage == :delivered { "delivered" } else { "withdrew" }
    "{finishers[place]} {verb} {@milestones[place].promise.title} while you were away."
  })
}

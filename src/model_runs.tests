// Long runs of drawn actions, sent to the real server and compared with the model after each one.
import calls { Edit, Seen }
import random { Rng }
import time
import server/scenarios {
  Checkpoint, TestClient, anonymous, checkpoint, kill, move_clock, start, wait,
}
import ../share/promise { Promise }
import ./account { signed_in }
import ./dependencies { Dependency }
import ./details
import ./disputes
import ./helpers/actions { promise_of }
import ./helpers/calendar { wait_until }
import ./helpers/outcomes { since_of }
import ./inbox
import ./main { play }
import ./milestones
import ./model { Action, Mail, Model, Pair, first_leads, manager }
import ./objections
import ./offers { Offer }
import ./people { Invitee, invite_only, invited }
import ./questions { Matter }
import ./reliances
import ./roadmap { Health }
import ./status
import ./teams { TeamDetails }

with scenarios

test "the server agrees with the model through a long run of actions" (seed: u32) {
  set_time_limit(5m)
  play(() => {
    var run = Run(), rng = random.new(seed)
    for _ in 0..2 {
      run.check_steps(edit rng, :anything, 75)
      kill()
      start([])
      run.check_queries(edit rng)
    }
  })
}

test "the server agrees with the model while one team is passed from lead to lead" (seed: u32) {
  set_time_limit(5m)
  check_run(seed, :borrowing)
}

test "the server agrees with the model as months end" (seed: u32) {
  set_time_limit(5m)
  play(() => {
    var run = Run(), rng = random.new(seed)
    run.act("cy", :join("cy"))  // An invitation only lasts a week.
    run.check_steps(edit rng, :lateness, 100)
  })
}

test "the server agrees with the model while deliveries are disputed" (seed: u32) {
  set_time_limit(5m)
  check_run(seed, :disputing)
}

test "the server agrees with the model as leads accept all" (seed: u32) {
  set_time_limit(5m)
  check_run(seed, :accepting_all)
}

test "who has to answer, and who is mailed, don't depend on the server's clock" (seed: u32) {
  set_time_limit(5m)
  play(() => {
    var run = Run(), rng = random.new(seed)
    for step in 0..120 {
      if rng.below(6) == 0 { move_clock(pick(edit rng, [-1h, -10m, 20m])) }
      run.take_step(edit rng, if step < 80 { :anything } else { :disputing })
      run.check_board()
    }
  })
}

fn check_run(seed: u32, theme: Theme) {
  play(() => {
    var run = Run(), rng = random.new(seed)
    run.check_steps(edit rng, theme, 150)
  })
}

// ## Drawing actions
// There are few people, milestones and promises, so that things are often changed back.

const names: List<Text> = first_leads + [manager]

// What a run's actions are mostly about, and whether the wrong person sometimes tries one.
pub table Theme | has_intruders: Bool {
  anything      | true
  borrowing     | false
  lending       | false
  lateness      | false
  disputing     | true
  accepting_all | true
}

fn draw(edit rng: Rng, model: Model, theme: Theme) -> Action {
  if model.milestones.size < 3 { return draw_action(edit rng, model) }
  match theme {
    :anything => draw_action(edit rng, model)
    :borrowing => draw_borrowing(edit rng, model)
    :lending => draw_lending(edit rng, model)
    :lateness => draw_lateness(edit rng, model)
    :disputing => draw_disputing(edit rng, model)
    :accepting_all => draw_accepting_all(edit rng, model)
  }
}

fn pick<T: Copy>(edit rng: Rng, choices: [T]) -> T { choices[rng.below(choices.size)] }

fn draw_promise(edit rng: Rng, model: Model) -> Promise {
  title = if rng.below(4) == 0 { "Less" } else { "All" }
  promise = promise_of(title, "{model.months_ahead(1 + rng.below(3))}")
  if rng.below(4) == 0 { Promise { ..promise, wording: "Some of it." } } else { promise }
}

fn draw_action(edit rng: Rng, model: Model) -> Action {
  (count, team) = (model.milestones.size, rng.below(model.leads.size))
  if count < 3 or (count < 6 and rng.below(25) == 0) {
    return :promise(team, draw_promise(edit rng, model))
  }

  if model.yet_to_join.first() is some(name) and rng.below(30) == 0 { return :join(name) }
  if rng.below(40) == 0 {
    return :set_disabled(pick(edit rng, names.filter(it => not model.yet_to_join.has(it))), true)
  }

  if model.disabled.first() is some(name) and rng.below(8) == 0 {
    return :set_disabled(name, false)
  }

  // Most actions are about a reliance that exists, since the rest are just refused.
  kind = rng.below(20)
  existing = model.reliances.keys() + model.dropped_pairs()
  is_any_pair = kind < 3 or existing.is_empty() or rng.below(10) == 0
  pair: Pair = if is_any_pair {
    (rng.below(count), rng.below(count))
  } else {
    pick(edit rng, existing)
  }

  milestone = pick(edit rng, [pair.0, pair.1])
  seen = if rng.below(10) == 0 {
    draw_promise(edit rng, model)
  } else {
    model.milestones[pair.1].promise
  }

  is_stale = seen != model.milestones[pair.1].promise
  is_finished = model.milestones[milestone].stage != :planned
  match kind {
    0..=2 => :rely(pair, seen)
    4..=7 if model.dropped_pairs().has(pair) and rng.below(3) > 0 => :agree_to_drop(pair, is_stale)
    3..=4 => :accept(pair, seen)
    5 if existing.size > 2 => :stop_relying(pair, is_stale)
    5..=9 => :object(pair, is_stale)
    10..=11 => :reply(pair)
    12..=13 => :hand_over(model.milestones[milestone].team, pick(edit rng, names))
    14..=17 if is_finished => :set_stage(milestone, :planned)
    14..=18 => :revise(milestone, draw_promise(edit rng, model))
    else => :set_stage(milestone, if rng.below(2) == 0 { :delivered } else { :withdrawn })
  }
}

// This keeps to the first milestone, so that its leads often come back to find it changed.
fn draw_borrowing(edit rng: Rng, model: Model) -> Action {
  own = model.milestones[0]
  pair: Pair = (0, 1 + rng.below(2))
  match rng.below(20) {
    0..=5 => :hand_over(own.team, pick(edit rng, names))
    6..=9 if own.stage != :planned => :set_stage(0, :planned)
    6..=10 if model.reliances.has(pair) => :stop_relying(pair, false)
    6..=10 => :rely(pair, model.milestones[pair.1].promise)
    11 => :rely((pair.1, 0), own.promise)
    12 => :set_stage(0, if rng.below(3) == 0 { :withdrawn } else { :delivered })
    13 => :agree_to_drop(pair, false)
    else => draw_action(edit rng, model)
  }
}

// This has each of those leads accept a promise that keeps changing.
fn draw_lending(edit rng: Rng, model: Model) -> Action {
  pair: Pair = (0, 1 + rng.below(2))
  match rng.below(8) {
    0 => :revise(pair.1, draw_promise(edit rng, model))
    1..=2 => :rely(pair, model.milestones[pair.1].promise)
    3 => :hand_over(model.milestones[0].team, pick(edit rng, names))
    else => draw_borrowing(edit rng, model)
  }
}

// This keeps to the reliances on the first milestone, which is usually delivered.
fn draw_disputing(edit rng: Rng, model: Model) -> Action {
  pair: Pair = (1 + rng.below(2), 0)
  (own, relied, is_stale) = (model.milestones[pair.0], model.milestones[0], rng.below(12) == 0)
  disputers = model.disputes.keys().filter(it => it.1 == pair).map(it => copy it.0)
  kind = rng.below(30)
  if kind < 15 and own.stage != :planned { return :set_stage(pair.0, :planned) }
  if kind < 10 and relied.stage == :planned { return :set_stage(0, :delivered) }
  match kind {
    0..=14 if relied.stage == :withdrawn => :set_stage(0, :planned)
    0..=6 if model.dropped_pairs().has(pair) => :agree_to_drop(pair, is_stale)
    0..=12 if not model.reliances.has(pair) => :rely(pair, relied.promise)
    0..=5 if model.dispute_asked(pair) is none and model.is_in_question(pair) =>
      :accept(pair, relied.promise)
    0..=8 => :dispute(pair, is_stale)
    9..=12 => :stand_by(pair, is_stale)
    13..=14 if relied.stage == :planned => :revise(0, draw_promise(edit rng, model))
    13..=14 => :set_stage(0, :planned)
    15 => :confirm(pair, is_stale)
    16 => :accept(pair, relied.promise)
    17..=18 => :hand_over(own.team, pick(edit rng, names))
    19..=21 => :hand_over(own.team, pick(edit rng, disputers + [model.lead_of(pair.0)]))
    22 => :stop_relying(pair, is_stale)
    23 => :set_stage(pair.0, if rng.below(2) == 0 { :delivered } else { :withdrawn })
    else => draw_action(edit rng, model)
  }
}

// A press is usually of what the inbox has, and sometimes has another reliance or promise too.
fn draw_accepting_all(edit rng: Rng, model: Model) -> Action {
  lead = names.max_by(name => model.offers_to(name).size) else never
  var seen = model.offers_to(lead)
  if seen.is_empty() or rng.below(if seen.size == 1 { 6 } else { 2 }) > 0 {
    return draw_questioning(edit rng, model)
  }

  pair = pick(edit rng, model.reliances.keys() + model.dropped_pairs())
  match rng.below(8) {
    0..=1 => seen.push((pair, model.milestones[pair.1].promise))
    2 => seen[0].1 = draw_promise(edit rng, model)
    else => {}
  }

  :accept_all(lead, seen)
}

// This often changes a promise or a lead, so that one lead has several questions at once.
fn draw_questioning(edit rng: Rng, model: Model) -> Action {
  if model.pairs().size < 2 { return draw_disputing(edit rng, model) }
  pair = pick(edit rng, model.pairs())
  match rng.below(12) {
    0..=1 if model.milestones[pair.1].stage == :planned =>
      :revise(pair.1, draw_promise(edit rng, model))
    0..=3 => :hand_over(model.milestones[pair.0].team, pick(edit rng, names))
    4 => :object(pair, false)
    5 => :reply(pair)
    6..=7 => draw_action(edit rng, model)
    else => draw_disputing(edit rng, model)
  }
}

fn draw_lateness(edit rng: Rng, model: Model) -> Action {
  place = rng.below(model.milestones.size)
  month = pick(edit rng, model.milestones).promise.month
  match rng.below(10) {
    0 => :end_month
    1 => :revise(place, Promise { ..draw_promise(edit rng, model), month })
    else => draw_action(edit rng, model)
  }
}

// ## Acting on both

// The lists of ids are in the model's order.
pub type Run {
  pub readonly model: Model,
  clients: Map<Text, TestClient> = Map(),  // by name
  person_ids: Map<Text, Text> = Map(),     // by name
  invitees: Map<Text, Invitee> = Map(),    // by name
  team_ids: List<Text> = [],
  pub readonly ids: List<Text> = [],
  step_starts: List<Int> = [],  // in milliseconds
}

// Cy leads a team from the start, but has yet to join.
pub fn Run.new() -> Run {
  var run = Run { model: Model { leads: [], yet_to_join: ["cy"] } }
  (client, id) = invited(manager, :manager)
  for name in first_leads {
    lead = invite_only(name)
    run.model.leads.push(name)
    run.team_ids.push(client.send(Server.teams.add(TeamDetails {
      name: "Team {name}",
      lead_id: lead.id,
    })))

    run.clients[name] = if run.model.can_sign_in(name) { lead.join() } else { anonymous() }
    run.person_ids[name] = lead.id
    run.invitees[name] = lead
  }

  run.clients[manager] = client
  run.person_ids[manager] = id
  run
}

fn Run.check_steps(edit self, edit rng: Rng, theme: Theme, count: Int) {
  for _ in 0..count {
    @take_step(edit rng, theme)
    @check_queries(edit rng)
  }
}

pub fn Run.take_step(edit self, edit rng: Rng, theme: Theme) {
  action = draw(edit rng, @model, theme)
  is_anyone = theme.has_intruders and rng.below(12) == 0 and action is not :join(_)
  actor = if is_anyone { pick(edit rng, names) } else { @model.entitled_to(action) }
  @act(actor, action)
}

fn Run.act(edit self, actor: Str, action: Action) {
  since = checkpoint()
  @step_starts.push(since.at)
  was_allowed = {
    @send(actor, action)
    true
  } catch e {
    if not @model.can_sign_in(actor) {
      expect e.kind is :signed_out
    } else {
      expect e.kind is :invalid | :forbidden or e.code == "changed_elsewhere"
    }

    false
  }

  expect (action, was_allowed) == (action, @model.allows(actor, action))
  if was_allowed { @model.take_step(@step_starts.size, actor, action) }
  wait(2s)
  expect mailed(since) == names.filter_map(name => @model.mail_in(@step_starts.size, actor, name))
}

fn Run.send(edit self, actor: Str, action: Action) {
  (client, ids) = (copy @clients[actor], copy @ids)
  match action {
    :promise(team, promise) =>
      @ids.push(client.send(Server.milestones.add(@team_ids[team], promise)))
    :revise(milestone, promise) => {
      change = Edit.of(@model.milestones[milestone].promise, promise)
      _ = client.send(Server.milestones.revise(ids[milestone], change, ""))
    }
    :set_stage(milestone, stage) =>
      client.send(Server.milestones.set_stage(ids[milestone], @revision_of(milestone), stage))
    :rely((own, relied), seen) =>
      client.send(Server.reliances.add(ids[own], ids[relied], Seen.of(seen)))
    :accept((own, relied), seen) =>
      client.send(Server.reliances.accept(ids[own], ids[relied], Seen.of(seen)))
    :accept_all(_, seen) => {
      sent = seen.map((((own, relied), promise)) => Offer {
        id: ids[own],
        relied_id: ids[relied],
        promise,
      })

      count = client.send(Server.offers.accept_all(Seen.of(sent)))
      expect count == seen.size
    }
    :stop_relying((own, relied), is_stale) =>
      client.send(Server.reliances.end(ids[own], ids[relied], @revision_of(relied, is_stale)))
    :agree_to_drop((own, relied), is_stale) => {
      revision = @revision_of(relied, is_stale)
      client.send(Server.reliances.agree_to_drop(ids[own], ids[relied], revision))
    }
    :object((own, relied), is_stale) => {
      revision = @revision_of(relied, is_stale)
      client.send(Server.objections.raise(ids[own], ids[relied], revision, "No."))
    }
    :reply((own, relied)) =>
      client.send(Server.objections.reply(ids[own], ids[relied], Seen.of("No."), "Sorry."))
    :dispute((own, relied), is_stale) => client.send(
      Server.disputes.raise(ids[own], ids[relied], @revision_of(relied, is_stale), "No.")
    )
    :stand_by((own, relied), is_stale) => {
      revision = @revision_of(relied, is_stale)
      client.send(Server.disputes.reply(ids[own], ids[relied], revision, Seen.of("No."), "Yes."))
    }
    :confirm((own, relied), is_stale) => {
      revision = @revision_of(relied, is_stale)
      client.send(Server.disputes.confirm_receipt(ids[own], ids[relied], revision))
    }
    :hand_over(team, lead) => {
      was = TeamDetails { name: "Team {names[team]}", lead_id: @person_ids[@model.leads[team]] }
      change = Edit.of(was, TeamDetails { ..was, lead_id: @person_ids[lead] })
      _ = client.send(Server.teams.update(@team_ids[team], change))
    }
    :set_disabled(name, is_disabled) => {
      client.send(Server.people.set_disabled(@person_ids[name], is_disabled))
      if not is_disabled { @clients[name] = signed_in(name) }
    }
    :join(name) => @clients[name] = @invitees[name].join()
    :end_month => {
      wait_until(time.parse("{@model.months_ahead(1)}-01T12:00:00Z") else never)
      for name in names.filter(it => @model.can_sign_in(it)) { @clients[name] = signed_in(name) }
    }
  }
}

fn Run.revision_of(self, milestone: Int, is_stale: Bool = false) -> Seen<Text> {
  if is_stale { return Seen.of(Text("an earlier one")) }
  Seen.of(@clients[manager].send(Server.details.get(@ids[milestone])).revision)
}

// ## Comparing them

fn mailed(since: Checkpoint) -> List<Mail> {
  names.flat_map(name => since.outgoing_calls("MAIL {name}@example.com").map(mail => {
    lines = mail.body.lines().map(line => Text(line))
    Mail {
      to: name,
      question_count: lines.count(it => it.contains(" relies on ") or it.contains(" relied on ")),
      overdue: lines
        .filter(it => it.contains(" is overdue. "))
        .map(it => Text(it.cut(' ').0))
        .sorted(),
      news: lines.filter(
        it => (it.contains(" delivered ") and not it.contains(" relies on "))
          or it.contains(" withdrew ")
      ),
    }
  }))
}

fn Run.place_of(self, id: Text) -> Int { @ids.find(id) else panic("nobody promised that") }

fn Run.pairs_of(self, shown: [Dependency]) -> List<Pair> {
  shown.map(it => (@place_of(it.relying.id), @place_of(it.relied.card.id)))
}

fn Run.check_queries(self, edit rng: Rng) {
  @check_board()
  @check_status()
  if not @ids.is_empty() { @check_details(rng.below(@ids.size)) }
  @check_inbox(pick(edit rng, names.filter(it => @model.can_sign_in(it))))
}

fn Run.check_board(self) {
  model = @model
  overview = @clients[manager].send(Server.roadmap.overview())
  expect overview.cards.map(card => copy card.id).sorted() == @ids
  for card in overview.cards {
    place = @place_of(card.id)
    expect (card.promise, card.lead) == (model.milestones[place].promise, model.lead_of(place))
    expect (card.standing, card.waiting_for.sorted())
      == (model.standing(place), model.awaited(place))
    expect card.is_overdue == model.is_overdue(place)
    expect card.is_disputed
      == model.pairs().any(pair => pair.1 == place and model.counting_dispute(pair) is not none)
  }

  links = overview.links.map(it => ((@place_of(it.id), @place_of(it.relied_id)), it.health))
  expect links == model.pairs().map(pair => (pair, health_of(model, pair)))
}

fn health_of(model: Model, pair: Pair) -> Health {
  if model.is_in_question(pair) { return :in_question }
  if model.standing(pair.1) == :shaky { :shaken } else { :sound }
}

fn Run.check_details(self, place: Int) {
  model = @model
  shown = @clients[manager].send(Server.details.get(@ids[place]))
  expect shown.card.standing == model.standing(place)
  expect (shown.overdue is not none) == model.is_overdue(place)
  expect @pairs_of(shown.relies_on) == model.pairs().filter(pair => pair.0 == place)
  expect @pairs_of(shown.dropped) == model.dropped_pairs().filter(pair => pair.0 == place)
  expect @pairs_of(shown.relied_on_by) == model.pairs().filter(pair => pair.1 == place)
  with_dispute = (shown.relies_on + shown.dropped).filter(it => it.relied.dispute is not none)
  disputed = @pairs_of(with_dispute) + shown.only_disputed.map(it => (place, @place_of(it.card.id)))
  own_disputes =
    model.disputes.keys().filter(it => it.0 == model.lead_of(place) and it.1.0 == place)
  expect disputed.sorted() == own_disputes.map(it => it.1).sorted()
  if model.milestones[place].stage != :planned { return }

  // A lead is offered just the new reliances that they'd be allowed.
  offered = @clients[manager].send(Server.details.could_rely_on(@ids[place]))
  for other, milestone in model.milestones {
    is_allowed = model.is_valid(:rely((place, other), milestone.promise))
    is_new = not model.reliances.has((place, other))
    expect offered.any(card => card.id == @ids[other]) == (is_allowed and is_new)
  }
}

fn Run.check_status(self) {
  awaited = @clients[manager].send(Server.status.get()).awaited
  expect awaited.map(lead => copy lead.name).sorted()
    == names.filter(it => not @owed_by(it).is_empty())
  for lead in awaited {
    @check_questions(lead.questions, @owed_by(lead.name))
    expect lead.held_up_count == @ids.count(id => @model.awaited(@place_of(id)).has(lead.name))
  }
}

fn Run.check_inbox(self, name: Str) {
  shown = @clients[name].send(Server.inbox.get())
  @check_questions(shown.to_answer, @owed_by(name))
  @check_questions(
    shown.objected_to.map(it => Matter.reliance(it)),
    @model.pairs().filter(pair => {
      @model.lead_of(pair.0) == name and @model.answerer(pair) is some(other) and other != name
    }),
  )

  offered =
    shown.to_accept.map(it => ((@place_of(it.id), @place_of(it.relied_id)), copy it.promise))
  expect offered.sorted_by(it => it.0) == @model.offers_to(name)
  expect @clients[name].send(Server.inbox.count()) == @owed_by(name).size
}

fn Run.owed_by(self, name: Str) -> List<Pair> {
  @model.questions().filter(pair => @model.answerer(pair) == name)
}

fn Run.check_questions(self, shown: [Matter], expected: [Pair]) {
  pairs = shown.map(matter => match matter {
    :reliance(it) => (@place_of(it.relying.id), @place_of(it.relied.card.id))
    :month(it) => (@place_of(it.card.id), @place_of(it.card.id))
  })

  expect pairs.sorted() == expected
  expect pairs == pairs.sorted_by(pair => @model.asked_in[pair])
  for i, matter in shown {
    expect @step_starts.count(at => at <= since_of(matter).ms()) == @model.asked_in[pairs[i]]
    if matter is :reliance(dependency) { @check_reliance(dependency, pairs[i]) }
  }
}

fn Run.check_reliance(self, shown: Dependency, pair: Pair) {
  reliance = @model.reliances.get(pair) else @model.drops[pair].reliance
  question = shown.question else panic("it's listed as a question")
  expect shown.last_accepted.lead == reliance.accepted_by
  expect shown.old_promise.map(it => (copy it.accepted.lead, copy it.promise))
    == @model.compared_with(pair)
  expect question.lead == @model.answerer(pair)
  is_dropped = @model.dropped_pairs().has(pair)
  expect (question.issue is :dropped(_)) == is_dropped
  expect (question.issue is :disputed(_)) == (@model.dispute_asked(pair) is not none)
  expect (question.issue is :unsettled(_, some(_))) == (reliance.objection != :quiet)
  match question.issue {
    :unsettled(_, objection) =>
      expect (objection?.reply is not none) == (reliance.objection == :replied)
    :disputed(turn) => expect turn.name == @model.dispute_asked(pair)?.name
    :dropped(dropper) => expect dropper == @model.drops[pair].dropped_by
  }

  expect (shown.relied.dispute is not none) == @model.disputes.has((@model.lead_of(pair.0), pair))
}

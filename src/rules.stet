// The rules that every change has to keep. Each group lists its rules, and their tests follow it.
// A `guard_rule` is checked on every change. So is a `keeps_rule`, and its `proved require` also
// shows that no mutation can break it. A test looks only at the rows that the change has touched.
part of state

// ## People and teams

fn keep_team_rules(before: State, after: State, edit tx: saved_state.Tx) {
  is_manager = tx.role >= Role.manager.rank()

  tx.guard_rule(
    "only a manager can set someone else's name",
    is_manager or sets_only_own_name(before, after, tx.user_id),
  )

  kept_managers = tx.keeps_rule(
    "only a manager can add or change a team",
    is_manager or is_unchanged(before.teams, after.teams),
  )
  proved require kept_managers

  kept_teams = tx.keeps_rule("a team is never deleted", deletes_no_team(before, after))
  proved require kept_teams
}

fn sets_only_own_name(before: State, after: State, user_id: Str) -> Bool {
  after.names.all_changes(before.names, (id, _, _) => id == user_id)
}

fn deletes_no_team(before: State, after: State) -> Bool {
  after.teams.all_changes(before.teams, (_, _, now) => now is not none)
}

// ## Milestones

fn keep_milestone_rules(before: State, after: State, edit tx: saved_state.Tx) {
  kept_leads = tx.keeps_rule(
    "only its lead can change a milestone, and nobody can delete one",
    changes_only_own_milestones(before, after, tx.user_id),
  )
  proved require kept_leads

  kept_owners = tx.keeps_rule("a milestone stays with its team", moves_no_milestone(before, after))
  proved require kept_owners

  kept_promises = tx.keeps_rule(
    "only a planned milestone's promise can change",
    changes_only_planned_promises(before, after),
  )
  proved require kept_promises

  kept_months = tx.keeps_rule(
    "nothing is promised for a month that has ended",
    promises_no_past_month(before, after, tx.now),
  )
  proved require kept_months

  kept_questions = tx.keeps_rule(
    "no milestone is delivered while it has a question of its own",
    delivers_nothing_in_question(before, after),
  )
  proved require kept_questions

  tx.guard_rule(
    "a milestone's month is only noted once it has ended",
    notes_only_ended_months(before, after, tx.now),
  )
}

fn changes_only_own_milestones(before: State, after: State, user_id: Str) -> Bool {
  after.milestones.all_changes(before.milestones, (_, _, now) => {
    now is some(milestone) and before.is_lead(user_id, milestone.team_id)
  })
}

fn moves_no_milestone(before: State, after: State) -> Bool {
  after.milestones.all_changes(before.milestones, (_, was, now) => {
    was is none or was?.team_id == now?.team_id
  })
}

fn changes_only_planned_promises(before: State, after: State) -> Bool {
  after.milestones.all_changes(before.milestones, (_, was, now) => {
    was is none or was?.stage == :planned or was?.promise == now?.promise
  })
}

fn promises_no_past_month(before: State, after: State, now: Moment) -> Bool {
  this_month = current_month(now)
  after.milestones.all_new_values(
    before.milestones,
    milestone => milestone.promise.month,
    month => month >= this_month,
  )
}

fn delivers_nothing_in_question(before: State, after: State) -> Bool {
  after.milestones.all_changes(before.milestones, (id, was, now) => {
    is_delivery = now?.stage == :delivered and was?.stage != :delivered
    not is_delivery or (was?.stage == :planned and survey.own_questions(before, id).is_empty())
  })
}

fn notes_only_ended_months(before: State, after: State, now: Moment) -> Bool {
  after.ended_months.all_changes(before.ended_months, (id, _, noted) => {
    noted is some(month)
      and after.milestones.get(id)?.promise.month == month
      and month < current_month(now)
  })
}

// ## Reliances

fn keep_reliance_rules(before: State, after: State, edit tx: saved_state.Tx) {
  kept_reliances = tx.keeps_rule(
    "only its lead can say what a milestone relies on",
    changes_only_own_reliances(before, after, tx.user_id),
  )
  proved require kept_reliances

  kept_acceptances = tx.keeps_rule(
    "an acceptance is in the user's own name, and of the promise as it stands",
    accepts_only_current_promises(before, after, tx.user_id),
  )
  proved require kept_acceptances

  kept_answers = tx.keeps_rule(
    "adding or dropping a reliance changes only the one that its line of history names",
    adds_or_drops_no_reliance(before, after) or changes_only_the_named_reliance(before, after),
  )
  proved require kept_answers

  tx.guard_rule(
    "each acceptance has its own line of history",
    records_each_acceptance(before, after),
  )
  if not tx.skips_proof {
    proved require has_a_line_for_each_acceptance(before, after)
  }

  kept_apart = tx.keeps_rule(
    "changing a milestone or a team leaves every reliance alone",
    changes_reliances_apart(before, after),
  )
  proved require kept_apart

  kept_endings = tx.keeps_rule(
    "a reliance's ending has its last acceptance, and names whoever stopped relying",
    saves_true_endings(before, after, tx.user_id),
  )
  proved require kept_endings

  tx.guard_rule(
    "only its lead's actions note when a milestone's wait began",
    notes_only_own_waits(before, after, tx.user_id),
  )
}

fn changes_only_own_reliances(before: State, after: State, user_id: Str) -> Bool {
  after.reliances.all_changes(
    before.reliances,
    ((id, _), _, _) => before.leads_milestone(user_id, id),
  )
}

fn accepts_only_current_promises(before: State, after: State, user_id: Str) -> Bool {
  after.reliances.all_changes(before.reliances, ((_, relied_id), _, now) => {
    acceptance = now else return true
    acceptance.lead_id == user_id and after.milestones.get(relied_id)?.promise == acceptance.promise
  })
}

// Every new line has to name each reliance that changed, so there can't be two.
fn changes_only_the_named_reliance(before: State, after: State) -> Bool {
  after.reliances.all_changes(before.reliances, ((id, relied_id), _, now) => {
    adds_only_such_lines(before, after, id, deed => match deed {
      :accepted(named_id, promise) => named_id == relied_id and now?.promise == promise
      :stopped_relying(named_id, _) => named_id == relied_id and now is none
      else => false
    })
  })
}

fn adds_or_drops_no_reliance(before: State, after: State) -> Bool {
  after.reliances.all_changes(before.reliances, (_, was, now) => {
    was is not none and now is not none
  })
}

// If an action saves any acceptances, its new lines of history are those and no others.
fn records_each_acceptance(before: State, after: State) -> Bool {
  var saved = List<(Text, Text, Promise)>(), recorded = List<(Text, Text, Promise)?>()
  for_each_change(before.reliances, after.reliances, ((id, relied_id), now) => {
    if now is some(acceptance) { saved.push((id, relied_id, acceptance.promise)) }
  })

  for_each_change(before.history, after.history, ((id, _), event) => {
    recorded.push(match event?.deed {
      some(:accepted(relied_id, promise)) => some((id, relied_id, promise))
      else => none
    })
  })

  lines = Set.of(recorded)
  saved.is_empty() or (recorded.size == saved.size and saved.all(it => lines.has(it)))
}

pub spec fn has_a_line_for_each_acceptance(before: State, after: State) -> Bool {
  every key: (Text, Text) {
    if after.reliances.row(key) is some(accepted) and before.reliances.row(key) != accepted {
      has_gained_line(before, after, key.0, :accepted(key.1, accepted.promise))
    }
  }
}

spec fn has_gained_line(before: State, after: State, id: Text, deed: Deed) -> Bool {
  any line_id: Text {
    before.history.row((id, line_id)) is none and after.history.row((id, line_id))?.deed == deed
  }
}

fn changes_reliances_apart(before: State, after: State) -> Bool {
  is_unchanged(before.reliances, after.reliances)
    or (is_unchanged(before.milestones, after.milestones)
      and is_unchanged(before.teams, after.teams))
}

fn saves_true_endings(before: State, after: State, user_id: Str) -> Bool {
  are_saved = after.reliances.all_changes(before.reliances, (key, was, now) => {
    ending = after.endings.get(key)
    now is not none or (ending?.accepted == was and ending?.lead_id == user_id)
  })

  are_saved and after.endings.all_changes(before.endings, (key, _, _) => {
    before.reliances.has(key) and not after.reliances.has(key)
  })
}

fn notes_only_own_waits(before: State, after: State, user_id: Str) -> Bool {
  after.wait_starts.all_changes(
    before.wait_starts,
    ((id, _), _, _) => before.leads_milestone(user_id, id),
  )
}

// ## Handovers

fn keep_handover_rules(before: State, after: State, edit tx: saved_state.Tx) {
  kept_handovers = tx.keeps_rule(
    "a handover notes just the reliances that the old lead had",
    notes_all_that_is_left_behind(before, after) and leaves_behind_only_own(before, after),
  )
  proved require kept_handovers

  kept_left_behind = tx.keeps_rule(
    "only a lead's own answer lets go of a reliance that they left behind",
    lets_go_only_by_own_answer(before, after, tx.user_id),
  )
  proved require kept_left_behind

  tx.guard_rule(
    "only a handover notes when a lead lost their team",
    notes_only_true_departures(before, after),
  )
}

// This one reads every reliance, but only when a team changes hands.
fn notes_all_that_is_left_behind(before: State, after: State) -> Bool {
  after.teams.all_changes(before.teams, (team_id, was, now) => {
    team = was else return true
    now?.lead_id == team.lead_id or before.reliances.all().keys().all(((id, relied_id)) => {
      before.milestones.get(id)?.team_id != team_id
        or after.left_behind.has((id, team.lead_id, relied_id))
    })
  })
}

fn leaves_behind_only_own(before: State, after: State) -> Bool {
  after.left_behind.all_changes(before.left_behind, ((id, lead_id, relied_id), _, now) => {
    now is none or (before.leads_milestone(lead_id, id) and before.reliances.has((id, relied_id)))
  })
}

fn lets_go_only_by_own_answer(before: State, after: State, user_id: Str) -> Bool {
  after.left_behind.all_changes(before.left_behind, (key, _, now) => {
    now is not none or is_own_answer(before, after, user_id, key, lets_go_of)
  })
}

fn lets_go_of(deed: Deed, relied_id: Str) -> Bool {
  deed is :stopped_relying(named_id, _) | :agreed_to_drop(named_id, _) and named_id == relied_id
}

fn notes_only_true_departures(before: State, after: State) -> Bool {
  after.departures.all_changes(before.departures, ((team_id, lead_id), _, now) => {
    now is not none and before.is_lead(lead_id, team_id) and not after.is_lead(lead_id, team_id)
  })
}

// ## Objections and disputes

fn keep_disagreement_rules(before: State, after: State, edit tx: saved_state.Tx) {
  kept_voices = tx.keeps_rule(
    "nobody can object or reply for a lead",
    speaks_only_for_self(before, after, tx.user_id),
  )
  proved require kept_voices

  kept_disputers = tx.keeps_rule(
    "nobody can dispute a delivery, or reply to that, for a lead",
    disputes_only_for_self(before, after, tx.user_id),
  )
  proved require kept_disputers

  kept_disputes = tx.keeps_rule(
    "only a lead's own answer ends their dispute",
    ends_disputes_only_by_own_answer(before, after, tx.user_id),
  )
  proved require kept_disputes
}

fn speaks_only_for_self(before: State, after: State, user_id: Str) -> Bool {
  after.objections.all_changes(before.objections, ((id, relied_id), was, now) => {
    objection = now else return before.leads_milestone(user_id, id)
    reply = objection.reply
      else return before.leads_milestone(user_id, id) and objection.raised.lead_id == user_id

    before.leads_milestone(user_id, relied_id)
      and reply.lead_id == user_id
      and was?.raised == objection.raised
  })
}

fn disputes_only_for_self(before: State, after: State, user_id: Str) -> Bool {
  after.disputes.all_changes(before.disputes, ((id, lead_id, relied_id), was, now) => {
    dispute = now else return true
    reply = dispute.reply
      else return lead_id == user_id
        and dispute.raised.lead_id == user_id
        and before.leads_milestone(user_id, id)

    before.leads_milestone(user_id, relied_id)
      and reply.lead_id == user_id
      and was?.raised == dispute.raised
      and was?.revision == dispute.revision
  })
}

fn ends_disputes_only_by_own_answer(before: State, after: State, user_id: Str) -> Bool {
  after.disputes.all_changes(before.disputes, (key, _, now) => {
    now is not none or is_own_answer(before, after, user_id, key, ends_dispute_of)
  })
}

fn ends_dispute_of(deed: Deed, relied_id: Str) -> Bool {
  lets_go_of(deed, relied_id) or (deed is :confirmed_receipt(named_id, _) and named_id == relied_id)
}

// ## The history

fn keep_history_rules(before: State, after: State, edit tx: saved_state.Tx) {
  kept_history = tx.keeps_rule("the history is never rewritten", rewrites_no_line(before, after))
  proved require kept_history

  kept_authors =
    tx.keeps_rule("the history names whoever acted", adds_only_own_lines(before, after, tx.user_id))
  proved require kept_authors
}

fn rewrites_no_line(before: State, after: State) -> Bool {
  after.history.all_old_rows(before.history, _ => false)
}

fn adds_only_own_lines(before: State, after: State, user_id: Str) -> Bool {
  after.history.all_new_values(before.history, event => event.person_id, id => id == user_id)
}

// ## What the tests share

fn State.is_lead(self, user_id: Str, team_id: Str) -> Bool {
  @teams.get(team_id)?.lead_id == user_id
}

fn State.leads_milestone(self, user_id: Str, id: Str) -> Bool {
  @milestones.get(id) is some(milestone) and @is_lead(user_id, milestone.team_id)
}

// The row with this key is the user's own, they lead its milestone, and the history has their
// answer about its reliance.
fn is_own_answer(
  before: State,
  after: State,
  user_id: Str,
  key: (Text, Text, Text),
  is_answer: fn(Deed, Str) -> Bool,
) -> Bool {
  (id, lead_id, relied_id) = key
  lead_id == user_id
    and before.leads_milestone(user_id, id)
    and adds_only_such_lines(before, after, id, deed => is_answer(deed, relied_id))
}

// The change adds to this milestone's history and no other's, and each line that it adds fits.
fn adds_only_such_lines(before: State, after: State, id: Str, fits: fn(Deed) -> Bool) -> Bool {
  not is_unchanged(before.history, after.history)
    and after.history.all_changes(before.history, ((line_id, _), _, now) => {
      line_id == id and now is some(event) and fits(event.deed)
    })
}

// A test that no row can pass is only true of all the changes if there are none.
fn is_unchanged<K: store.SavedKey, V: Copy + Owned + Equal, By: store.Indexes<K, V>>(
  before: store.Table<K, V, store.InMemory, By>,
  after: store.Table<K, V, store.InMemory, By>,
) -> Bool {
  after.all_changes(before, (_, _, _) => false)
}

// A table can't list the rows that a change has touched, but only test them. So this gives it a
// test that always passes, and `visit` sees each row once, as it is now.
fn for_each_change<K: store.SavedKey, V: Copy + Owned + Equal, By: store.Indexes<K, V>>(
  before: store.Table<K, V, store.InMemory, By>,
  after: store.Table<K, V, store.InMemory, By>,
  visit: fn(K, V?),
) {
  _ = after.all_changes(before, (key, _, now) => {
    visit(key, now)
    true
  })
}

// The tests behind `State.rules`. Each looks only at the rows that a change has touched.
part of state

// ## Milestones

fn State.is_lead(self, user_id: Str, team_id: Str) -> Bool {
  @teams.get(team_id)?.lead_id == user_id
}

fn changes_only_own_milestones(before: State, after: State, user_id: Str) -> Bool {
  after.milestones.all_changes(before.milestones, (_, _, now) => {
    now is some(milestone) and before.is_lead(user_id, milestone.team_id)
  })
}

fn moves_no_milestone(before: State, after: State) -> Bool {
  after.milestones.all_changes(before.milestones, (_, was, now) => {
    was is none or was?.team_id == now?.team_id
  })
}

fn changes_only_planned_promises(before: State, after: State) -> Bool {
  after.milestones.all_changes(before.milestones, (_, was, now) => {
    was is none or was?.stage == :planned or was?.promise == now?.promise
  })
}

fn promises_no_past_month(before: State, after: State, now: Moment) -> Bool {
  this_month = current_month(now)
  after.milestones.all_new_values(
    before.milestones,
    milestone => milestone.promise.month,
    month => month >= this_month,
  )
}

fn delivers_nothing_in_question(before: State, after: State) -> Bool {
  after.milestones.all_changes(before.milestones, (id, was, now) => {
    is_delivery = now?.stage == :delivered and was?.stage != :delivered
    not is_delivery or (was?.stage == :planned and survey.own_questions(before, id).is_empty())
  })
}

// ## Reliances

fn State.leads_milestone(self, user_id: Str, id: Str) -> Bool {
  @milestones.get(id) is some(milestone) and @is_lead(user_id, milestone.team_id)
}

fn changes_only_own_reliances(before: State, after: State, user_id: Str) -> Bool {
  after.reliances.all_changes(
    before.reliances,
    ((id, _), _, _) => before.leads_milestone(user_id, id),
  )
}

fn accepts_only_current_promises(before: State, after: State, user_id: Str) -> Bool {
  after.reliances.all_changes(before.reliances, ((_, relied_id), _, now) => {
    acceptance = now else return true
    acceptance.lead_id == user_id and after.milestones.get(relied_id)?.promise == acceptance.promise
  })
}

// Every new line has to name each reliance that changed, so there can't be two.
fn changes_only_the_named_reliance(before: State, after: State) -> Bool {
  has_new_line = not after.history.all_changes(before.history, (_, _, _) => false)
  after.reliances.all_changes(before.reliances, ((id, relied_id), _, now) => {
    has_new_line and after.history.all_changes(before.history, ((line_id, _), _, event) => {
      line_id == id and match event?.deed {
        some(:accepted(named_id, promise)) => named_id == relied_id and now?.promise == promise
        some(:stopped_relying(named_id, _)) => named_id == relied_id and now is none
        else => false
      }
    })
  })
}

fn adds_or_drops_no_reliance(before: State, after: State) -> Bool {
  after.reliances.all_changes(before.reliances, (_, was, now) => {
    was is not none and now is not none
  })
}

// If an action saves any acceptances, its new lines of history are those and no others.
fn records_each_acceptance(before: State, after: State) -> Bool {
  var saved = List<(Text, Text, Promise)>(), recorded = List<(Text, Text, Promise)?>()
  _ = after.reliances.all_changes(before.reliances, ((id, relied_id), _, now) => {
    if now is some(acceptance) { saved.push((id, relied_id, acceptance.promise)) }
    true
  })

  _ = after.history.all_changes(before.history, ((id, _), _, event) => {
    recorded.push(match event?.deed {
      some(:accepted(relied_id, promise)) => some((id, relied_id, promise))
      else => none
    })

    true
  })

  lines = Set.of(recorded)
  saved.is_empty() or (recorded.size == saved.size and saved.all(it => lines.has(it)))
}

pub spec fn has_a_line_for_each_acceptance(before: State, after: State) -> Bool {
  every key: (Text, Text) {
    if after.reliances.row(key) is some(accepted) and before.reliances.row(key) != accepted {
      has_gained_line(before, after, key.0, :accepted(key.1, accepted.promise))
    }
  }
}

spec fn has_gained_line(before: State, after: State, id: Text, deed: Deed) -> Bool {
  any line_id: Text {
    before.history.row((id, line_id)) is none and after.history.row((id, line_id))?.deed == deed
  }
}

fn changes_reliances_apart(before: State, after: State) -> Bool {
  after.reliances.all_changes(before.reliances, (_, _, _) => false)
    or (after.milestones.all_changes(before.milestones, (_, _, _) => false)
      and after.teams.all_changes(before.teams, (_, _, _) => false))
}

fn saves_true_endings(before: State, after: State, user_id: Str) -> Bool {
  are_saved = after.reliances.all_changes(before.reliances, (key, was, now) => {
    ending = after.endings.get(key)
    now is not none or (ending?.accepted == was and ending?.lead_id == user_id)
  })

  are_saved and after.endings.all_changes(before.endings, (key, _, _) => {
    before.reliances.has(key) and not after.reliances.has(key)
  })
}

// ## Handovers

// This one reads every reliance, but only when a team changes hands.
fn notes_all_that_is_left_behind(before: State, after: State) -> Bool {
  after.teams.all_changes(before.teams, (team_id, was, now) => {
    team = was else return true
    now?.lead_id == team.lead_id or before.reliances.all().keys().all(((id, relied_id)) => {
      before.milestones.get(id)?.team_id != team_id
        or after.left_behind.has((id, team.lead_id, relied_id))
    })
  })
}

fn leaves_behind_only_own(before: State, after: State) -> Bool {
  after.left_behind.all_changes(before.left_behind, ((id, lead_id, relied_id), _, now) => {
    now is none or (before.leads_milestone(lead_id, id) and before.reliances.has((id, relied_id)))
  })
}

fn lets_go_only_by_own_answer(before: State, after: State, user_id: Str) -> Bool {
  has_new_line = not after.history.all_changes(before.history, (_, _, _) => false)
  after.left_behind.all_changes(before.left_behind, ((id, lead_id, relied_id), _, now) => {
    if now is not none { return true }
    is_own = lead_id == user_id and before.leads_milestone(user_id, id)
    is_own
      and has_new_line
      and after.history.all_changes(before.history, ((line_id, _), _, event) => {
        line_id == id and match event?.deed {
          some(:stopped_relying(named_id, _) | :agreed_to_drop(named_id, _)) =>
            named_id == relied_id
          else => false
        }
      })
  })
}

// ## Objections

fn speaks_only_for_self(before: State, after: State, user_id: Str) -> Bool {
  after.objections.all_changes(before.objections, ((id, relied_id), was, now) => {
    objection = now else return before.leads_milestone(user_id, id)
    reply = objection.reply
      else return before.leads_milestone(user_id, id) and objection.raised.lead_id == user_id

    before.leads_milestone(user_id, relied_id)
      and reply.lead_id == user_id
      and was?.raised == objection.raised
  })
}

// ## Disputes

fn disputes_only_for_self(before: State, after: State, user_id: Str) -> Bool {
  after.disputes.all_changes(before.disputes, ((id, lead_id, relied_id), was, now) => {
    dispute = now else return true
    reply = dispute.reply
      else return lead_id == user_id
        and dispute.raised.lead_id == user_id
        and before.leads_milestone(user_id, id)

    before.leads_milestone(user_id, relied_id)
      and reply.lead_id == user_id
      and was?.raised == dispute.raised
      and was?.revision == dispute.revision
  })
}

fn ends_disputes_only_by_own_answer(before: State, after: State, user_id: Str) -> Bool {
  has_new_line = not after.history.all_changes(before.history, (_, _, _) => false)
  after.disputes.all_changes(before.disputes, ((id, lead_id, relied_id), _, now) => {
    if now is not none { return true }
    is_own = lead_id == user_id and before.leads_milestone(user_id, id)
    is_own
      and has_new_line
      and after.history.all_changes(before.history, ((line_id, _), _, event) => {
        line_id == id and match event?.deed {
          some(:confirmed_receipt(named_id, _)) => named_id == relied_id
          some(:stopped_relying(named_id, _) | :agreed_to_drop(named_id, _)) =>
            named_id == relied_id
          else => false
        }
      })
  })
}

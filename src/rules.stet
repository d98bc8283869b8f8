// The tests behind `State.rules`. Each looks only at the rows that a change has touched.
part of state

// ## Milestones

fn State.is_lead(self, user_id: Str, team_id: Str) -> Bool {
  @teams.get(team_id)?.lead_id == user_id
}

fn changes_only_own_milestones(before: State, after: State, user_id: Str) -> Bool {
  after.milestones.all_changes(before.milestones, (_, _, now) => {
    now is some(milestone) and before.is_lead(user_id, milestone.team_id)
  })
}

fn moves_no_milestone(before: State, after: State) -> Bool {
  after.milestones.all_changes(before.milestones, (_, was, now) => {
    was is none or was?.team_id == now?.team_id
  })
}

fn changes_only_planned_promises(before: State, after: State) -> Bool {
  after.milestones.all_changes(before.milestones, (_, was, now) => {
    was is none or was?.stage == :planned or was?.promise == now?.promise
  })
}

fn promises_no_past_month(before: State, after: State, now: Moment) -> Bool {
  this_month = current_month(now)
  after.milestones.all_new_values(
    before.milestones,
    milestone => milestone.promise.month,
    month => month >= this_month,
  )
}

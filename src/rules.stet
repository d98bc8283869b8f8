// The rules that `State.rules` holds every change to. state.tests breaks each of them on purpose.
part of state

fn keep_people_rules(before: State, after: State, edit tx: saved_state.Tx) {
  is_manager = tx.role >= Role.manager.rank()

  only_own_name = after.names.all_changes(before.names, (id, _, _) => id == tx.user_id)
  tx.guard_rule("only a manager can set someone else's name", only_own_name or is_manager)

  same_teams = after.teams.all_changes(before.teams, (_, _, _) => false)
  kept_teams = tx.keeps_rule("only a manager can add or change a team", same_teams or is_manager)
  proved require kept_teams

  teams_stay = after.teams.all_changes(before.teams, (_, _, team) => team is not none)
  kept_teams_stay = tx.keeps_rule("a team is never deleted", teams_stay)
  proved require kept_teams_stay
}

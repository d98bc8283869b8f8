// Who may see and do what. Queries and mutations get their rows from these functions, and don't
// test the user themselves. What's only for managers takes a `Staff` in place of a `User`.
import calls
import server/backend { Staff, Tx, User }
import ./brief
import ./firmness { Plans }
import ./state { Acceptance, Dispute, Event, Milestone, State, Team, UserName }

// ## What's for everyone who is signed in
// They may read the whole roadmap, so having a User is enough.

pub fn names(db: State, _user: User) -> Map<Text, UserName> { db.names.all().to_map() }
pub fn teams(db: State, _user: User) -> Map<Text, Team> { db.teams.all().to_map() }

// The teams for which the page should offer a lead's buttons.
pub fn own_team_ids(db: State, user: User) -> List<Text> {
  db.teams.all().keys().filter(id => db.teams.get(id)?.lead_id == user.id)
}

pub fn plans(db: State, _user: User) -> Plans { firmness.load_plans(db) }

// Unlike the plans, these include the reliances of milestones that are finished.
pub fn all_reliances(db: State, _user: User) -> List<(Text, Text)> { db.reliances.all().keys() }

// Whether a reliance is saved, or this lead left it behind and hasn't let go of it since.
pub fn has_or_had(db: State, _user: User, id: Str, lead_id: Str, relied_id: Str) -> Bool {
  db.reliances.has((id, relied_id)) or db.left_behind.has((id, lead_id, relied_id))
}

pub fn history(db: State, _user: User, milestone_id: Str) -> Map<(Text, Text), Event> {
  db.history.all().under(milestone_id).to_map()
}

// One lead's disputes for a milestone, including those that are set aside.
pub fn disputes(
  db: State,
  _user: User,
  id: Str,
  lead_id: Str,
) -> List<((Text, Text, Text), Dispute)> {
  db.disputes.all().under((id, lead_id)).to_list()
}

// What one lead last accepted for a reliance, even if another lead has replaced that since.
pub fn last_acceptance(
  db: State,
  _user: User,
  id: Str,
  lead_id: Str,
  relied_id: Str,
) -> Acceptance? {
  claim if result is some(it) { brief.has_accepted(db, lead_id, id, relied_id, it.promise) }

  lines = db.history.all_with_key(it => it.acceptances, (id, lead_id, relied_id)).keys()
  event = db.history.get(try lines.last()) else panic("it's just been listed")
  :accepted(_, promise) = event.deed else panic("the index has only acceptances")
  Acceptance { promise, lead_id, at: event.at }
}

// ## What's only for managers

pub fn team_to_manage(db: State, _manager: Staff, id: Str) -> Team {
  db.teams.get(id) else fail calls.not_found("There's no such team.")
}

// ## What's only for a team's lead
// These go by `tx.user_id`, since that's the user whom `State.rules` is about.

pub fn check_leads(db: State, tx: Tx, team_id: Str) {
  // The rules would all hold if everyone were refused, so this claims exactly who is let through.
  claim succeeds == (db.teams.row(team_id)?.lead_id == tx.user_id)

  team = db.teams.get(team_id) else fail calls.not_found("There's no such team.")
  if team.lead_id != tx.user_id {
    fail calls.forbidden("Only the lead of {team.name} can do that.")
  }
}

pub fn own_milestone(db: State, tx: Tx, id: Str) -> Milestone {
  milestone = db.milestones.get(id) else fail calls.not_found("There's no such milestone.")
  check_leads(db, tx, milestone.team_id)
  milestone
}

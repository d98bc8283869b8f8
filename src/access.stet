// Who may see and do what. Queries and mutations get their rows from these functions, and don't
// test the user themselves. What's only for managers takes a `Staff` in place of a `User`.
import calls
import server/backend { Staff, User }
import ./state { State, Team }

// Everyone who is signed in may read every team, so having a User is enough.
pub fn teams(db: State, _user: User) -> Map<Text, Team> { db.teams.all().to_map() }

pub fn team_to_manage(db: State, _manager: Staff, id: Str) -> Team {
  db.teams.get(id) else fail calls.not_found("There's no such team.")
}

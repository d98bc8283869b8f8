// The teams, and who leads each. Managers set them up.
import calls { Edit }
import unicode
import server/backend { Staff, Tx, User }
import ./access
import ./account
import ./notices
import ./state { database, State }
import ./visible { check_is_visible }

pub type TeamName = state.TeamName

pub data TeamDetails { name: TeamName, lead_id: Text }
pub data Team { key id: Text, details: TeamDetails, lead: Text, is_mine: Bool }

// Gives the teams in the order that they were added.
export query list(user: User, db: State) -> List<Team> {
  own_ids = access.own_team_ids(db, user)
  access.teams(db, user).map((id, team) => Team {
    id,
    details: details_of(team),
    lead: account.name_of(db, team.lead_id),
    is_mine: own_ids.has(id),
  })
}

// The ids of the leads whose accounts are disabled. A query that takes `db` can't read accounts.
export query departed_leads(user: User) -> List<Text> {
  lead_ids(user).filter(id => database.members().get(id)?.disabled == true)
}

// The same, for those who haven't joined yet.
export query invited_leads(user: User) -> List<Text> {
  lead_ids(user).filter(id => database.members().get(id)?.invited == true)
}

fn lead_ids(user: User) -> List<Text> {
  access.teams(database.state(), user).map((_, team) => copy team.lead_id)
}

export mutation add(_manager: Staff, edit db: State, edit tx: Tx, details: TeamDetails) -> Text {
  id = tx.new_id()
  check_name(db, id, details.name)
  check_can_lead(tx, details.lead_id)
  db.teams.insert(id, state.Team {
    name: details.name,
    lead_id: details.lead_id,
    led_since: tx.now,
  })

  id
}

export mutation update(
  manager: Staff,
  edit db: State,
  edit tx: Tx,
  id: Text,
  change: Edit<TeamDetails>,
) -> TeamDetails {
  var team = access.team_to_manage(db, manager, id)
  details = change.over(details_of(team))
  check_name(db, id, details.name)
  team.name = details.name
  if details.lead_id != team.lead_id {
    check_can_lead(tx, details.lead_id)
    db.note_departure(edit tx, id, team.lead_id)
    team.lead_id = details.lead_id
    team.led_since = tx.now
    team.handovers += 1
  }

  before = copy db
  db.teams.put(id, team)
  notices.tell_leads(before, db, edit tx)
  details
}

fn details_of(team: state.Team) -> TeamDetails {
  TeamDetails { name: team.name, lead_id: team.lead_id }
}

fn check_name(db: State, team_id: Str, name: Str) {
  check_is_visible(name, field: "name")
  for row in db.teams.all() {
    if row.key() != team_id and unicode.name_key(row.value().name) == unicode.name_key(name) {
      fail calls.invalid("Another team has that name.", field: "name")
    }
  }
}

// Someone who has only been invited can lead, so that a manager can set everything up at once.
fn check_can_lead(tx: Tx, person_id: Str) {
  if tx.members.get(person_id)?.disabled != false {
    fail calls.invalid("Choose a lead who has an account that isn't disabled.", field: "lead_id")
  }
}

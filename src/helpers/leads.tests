// Teams and their leads, for scenes.
import calls { Edit }
import server/scenarios { TestClient }
import ../account { signed_in }
import ../people { invited }
import ../teams { TeamDetails, TeamName }

pub data Lead { client: TestClient, id: Text, team_id: Text }

// Invites someone, and gives them a new team to lead.
pub fn lead_of(team: TeamName, name: Str) -> Lead {
  (client, id) = invited(name)
  team_id = signed_in("admin").send(Server.teams.add(TeamDetails { name: team, lead_id: id }))
  Lead { client, id, team_id }
}

pub fn hand_over(team_id: Str, lead_id: Str) { hand_over_by(signed_in("admin"), team_id, lead_id) }

pub fn hand_over_by(manager: TestClient, team_id: Str, lead_id: Str) {
  all_teams = manager.send(Server.teams.list())
  team = all_teams.first_where(it => it.id == team_id) else panic("no such team")
  change = Edit.of(team.details, TeamDetails { ..team.details, lead_id })
  _ = manager.send(Server.teams.update(team_id, change))
}

// Makes Meg, a new manager, the lead of someone's team.
pub fn borrow_from(lead: Lead) -> Lead {
  (client, id) = invited("meg", :manager)
  hand_over(lead.team_id, id)
  Lead { client, id, team_id: lead.team_id }
}

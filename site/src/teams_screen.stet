// The teams and their leads, which a manager can add to and change.
import avatar { Avatar }
import editing { Draft }
import icons { Icon }
import widgets/dialog
import ../../src/account
import ../../src/people
import ../../src/teams { Team, TeamDetails }
import ./layout { Field, Shell }

view TeamsScreen() at "/teams" in Shell {
  live all_teams = await Server.teams.list()
  live departed = await Server.teams.departed_leads()
  live invited = await Server.teams.invited_leads()
  live is_manager = await Server.account.is_staff()
  var is_adding = false

  <title>"Teams"</title>
  <header>
    <hgroup>
      <h1>"Teams"</h1>
      <p>"Only a team's lead makes its promises, and accepts the ones that it relies on."</p>
    </hgroup>
    if @is_manager {
      <button class="primary" on.click={@is_adding = true}>
        <Icon name={icons.plus}/>"New team"
      </button>
    }
  </header>
  if @all_teams.is_empty() {
    <p class="empty">
      "There are no teams yet. A manager invites the leads, and adds their teams here."
    </p>
  }
  <ul class="list teams">
    for team in @all_teams {
      <TeamRow
        team={team}
        may_edit={@is_manager}
        has_lead_left={@departed.has(team.details.lead_id)}
        is_lead_invited={@invited.has(team.details.lead_id)}
      />
    }
  </ul>
  if @is_adding { <NewTeamDialog on.close={@is_adding = false}/> }
}

view TeamRow(team: Team, may_edit: Bool, has_lead_left: Bool, is_lead_invited: Bool) {
  var is_editing = false

  <li>
    <Avatar name={team.lead}/>
    <div><strong>{team.details.name}</strong><small>"Led by {team.lead}"</small></div>
    if is_lead_invited { <span class="badge warning">"Lead hasn't joined yet"</span> }
    if has_lead_left { <span class="badge danger">"Needs a new lead"</span> }
    if team.is_mine { <span class="badge primary">"Your team"</span> }
    if may_edit {
      <button aria-label="Edit {team.details.name}" on.click={@is_editing = true}>"Edit"</button>
    }
    if @is_editing {
      <EditTeamDialog team={team} on.close={@is_editing = false}/>
    }
  </li>
}

view NewTeamDialog(on.close) {
  var draft = Draft<TeamDetails>.blank()

  <dialog.Dialog aria-label="Add a team" on.close={on.close()}>
    <h2>"Add a team"</h2>
    <form
      edits={edit @draft}
      key={1}
      on.submit={
        _ = await Server.teams.add(form)
        on.close()
      }
    >
      <TeamFields team={edit @draft}/>
      <footer>
        <button type="button" on.click={on.close()}>"Cancel"</button>
        <button class="primary">"Add team"</button>
      </footer>
    </form>
  </dialog.Dialog>
}

view EditTeamDialog(team: Team, on.close) {
  var draft = Draft.of(team.details)

  <dialog.Dialog aria-label="Edit the team" on.close={on.close()}>
    <h2>"Edit the team"</h2>
    <form
      edits={edit @draft}
      key={team.id}
      on.submit={
        await Server.teams.update(team.id, form)
        on.close()
      }
    >
      <TeamFields team={edit @draft}/>
      if @draft.lead_id.text() != team.details.lead_id {
        <p class="alert warning">
          "What {team.lead} accepted won't count for the new lead, who will be asked about each promise that this team relies on."
        </p>
      }
      <footer>
        <button type="button" on.click={on.close()}>"Cancel"</button>
        <button class="primary">"Save"</button>
      </footer>
    </form>
  </dialog.Dialog>
}

view TeamFields(edit team: Draft<TeamDetails>) {
  live everyone = Server.people.list()

  <Field label="Team name" value={edit @team.name} required autofocus/>
  if @everyone is some(everyone) {
    <div>
      <label>
        "Lead"
        <select value={edit @team.lead_id} required>
          <option value="">"Choose someone"</option>
          for person in everyone {
            detail = if person.is_disabled { "disabled" } else { person.email }
            <option value={person.id}>"{person.name} ({detail})"</option>
          }
        </select>
      </label>
    </div>
  }
}

// The first screen, which has every team's milestones.
import icons { Icon }
import time { YearMonth }
import ../../src/cards { Card }
import ../../src/roadmap { Link }
import ../../src/teams
import ./agenda { Agenda }
import ./board { Board }
import ./layout { Shell }
import ./months { local_month }
import ./promise_forms { NewMilestoneDialog }

view RoadmapScreen(edit finished: Bool = false, edit only_shaky: Bool = false) at "/" in Shell {
  live overview = await Server.roadmap.overview()
  live all_teams = await Server.teams.list()
  var this_month = local_month()
  live current = @overview.cards.filter(card => is_current(card, @overview.links, @this_month))
  live shown = if @only_shaky {
    shaky_and_relied_on(@overview.cards, @overview.links)
  } else if @finished {
    @overview.cards
  } else {
    @current
  }

  live shown_teams =
    @all_teams.filter(team => not @only_shaky or @shown.any(card => card.team_id == team.id))
  live my_teams = @all_teams.filter(team => team.is_mine)
  var is_adding = false

  <title>"Roadmap"</title>
  <header class="full-width">
    <hgroup><h1>"Roadmap"</h1><p>{summary(@overview.cards)}</p></hgroup>
    if @current.size < @overview.cards.size {
      <label>
        <input type="checkbox" role="switch" checked={edit @finished} disabled={@only_shaky}/>
        "Show finished"
      </label>
    }
    if not @all_teams.is_empty() {
      <label><input type="checkbox" role="switch" checked={edit @only_shaky}/>"Only shaky"</label>
    }
    if not @my_teams.is_empty() {
      <button class="primary" on.click={@is_adding = true}>
        <Icon name={icons.plus}/>"New milestone"
      </button>
    }
  </header>
  if @is_adding {
    <NewMilestoneDialog teams={@my_teams} on.close={@is_adding = false}/>
  }
  if @all_teams.is_empty() {
    <div class="empty">
      <p>"A roadmap starts with its teams. A manager adds them, and gives each a lead."</p>
      <a class="button" href="/teams">"Go to the teams"</a>
    </div>
  } else if @only_shaky and @shown.is_empty() {
    <div class="empty"><Icon name={icons.anchor}/><p>"Nothing is shaky."</p></div>
  } else {
    <Board teams={@shown_teams} cards={@shown} links={@overview.links} this_month={@this_month}/>
    <Agenda cards={@shown}/>
  }
}

// A withdrawn milestone stays on the board for as long as another relies on it.
fn is_current(card: Card, links: [Link], this_month: YearMonth) -> Bool {
  match card.standing {
    :firm | :shaky => true
    :delivered => card.promise.month >= this_month or card.is_disputed
    :withdrawn => links.any(link => link.relied_id == card.id)
  }
}

// What a shaky milestone relies on may be the cause, so it's kept even if it's long finished.
fn shaky_and_relied_on(cards: [Card], links: [Link]) -> List<Card> {
  shaky_ids = Set.of(cards.filter(card => card.standing == :shaky).map(card => copy card.id))
  relied_ids = Set.of(links.filter(it => shaky_ids.has(it.id)).map(it => copy it.relied_id))
  cards.filter(card => shaky_ids.has(card.id) or relied_ids.has(card.id))
}

fn summary(cards: [Card]) -> Text {
  firm = cards.count(card => card.standing == :firm)
  shaky = cards.count(card => card.standing == :shaky)
  if firm + shaky == 0 {
    return "Nothing is planned. Each team's lead adds its milestones."
  }

  "{(firm + shaky).with_noun("milestone", "milestones")} planned: {firm} firm, {shaky} shaky."
}

// The roadmap as a drawing, with an arrow for each promise that's relied on.
import time { YearMonth }
import ../../share/graph
import ../../share/promise { month_text }
import ../../src/cards { Card }
import ../../src/roadmap { Health, Link }
import ../../src/teams { Team }
import ./board_layout { Layout, Spot, card_height, card_width }
import ./standing { StandingIcon, WarningBadges }

pub view Board(teams: List<Team>, cards: List<Card>, links: List<Link>, this_month: YearMonth) {
  var pointed_id: Text? = none
  live layout = Layout(teams.map(team => copy team.id), cards, this_month)
  live traced = if @pointed_id is some(id) and @layout.spots.has(id) {
    some(chain_through(links, id))
  } else {
    none
  }

  <div class="board wide-only" role="region" aria-label="Milestones by team and month" tabindex="0">
    <div class="months">
      for column in @layout.columns key column.left {
        <div class.now={column.is_now} style.width="{column.width}px">{column.label}</div>
      }
    </div>
    <div class="lanes" style.min-width="{@layout.width}px">
      for team in teams {
        <div class="lane" style.height="{@layout.lane_heights[team.id]}px">
          <h2>{team.details.name}<small>{team.lead}</small></h2>
          for card in cards if card.team_id == team.id {
            <BoardCard
              card={card}
              spot={@layout.spots[card.id]}
              class.faded={is_faded(@traced, card.id)}
              on.pointerenter={@pointed_id = card.id}
              on.pointerleave={@pointed_id = none}
              on.focus={@pointed_id = card.id}
              on.blur={@pointed_id = none}
            />
          }
        </div>
      }
      <Arrows layout={@layout} links={links} traced={@traced}/>
    </div>
  </div>
  <Legend/>
}

// A milestone, everything that it relies on, and everything that relies on it.
fn chain_through(links: [Link], id: Str) -> Set<Text> {
  backward = graph.arrows_of(links.map(link => (copy link.id, copy link.relied_id)))
  forward = graph.arrows_of(links.map(link => (copy link.relied_id, copy link.id)))
  graph.reach(backward, [id]).union(graph.reach(forward, [id]))
}

fn is_faded(traced: Set<Text>?, id: Str) -> Bool { traced is some(ids) and not ids.has(id) }

view BoardCard(card: Card, spot: Spot, ...a) {
  <a
    class="milestone {card.standing.name}"
    href="/milestones/{card.id}"
    data-tip={card.promise.wording}
    style.left="{spot.left}px"
    style.top="{spot.top}px"
    style.width="{card_width}px"
    style.height="{card_height}px"
    ...
  >
    <strong>{card.promise.title}</strong>
    <span class="sr-only">{month_text(card.promise.month)}</span>
    <small>
      <StandingIcon standing={card.standing}/>
      <span>{caption(card)}</span>
    </small>
    <WarningBadges card={card}/>
  </a>
}

fn caption(card: Card) -> Text {
  match card.waiting_for {
    [] => standing.label(card.standing)
    [name] => "Waiting for {name}"
    else => "Waiting for {card.waiting_for.size} leads"
  }
}

view Arrows(layout: Layout, links: List<Link>, traced: Set<Text>?) {
  <svg class="arrows" width={layout.width} height={layout.height} aria-hidden="true">
    <marker
      id="head"
      viewBox="0 0 8 8"
      refX="7"
      refY="4"
      markerWidth="8"
      markerHeight="8"
      markerUnits="userSpaceOnUse"
      orient="auto"
    >
      <path class="head" d="M0 0 L8 4 L0 8 z"/>
    </marker>
    // What's drawn later is on top, so the worst comes last.
    for link in links.sorted_by(it => Int(it.health)) key (link.id, link.relied_id) {
      start = layout.spots.get(link.relied_id) else continue
      end = layout.spots.get(link.id) else continue
      <path
        class="arrow {link.health.name}"
        class.faded={is_faded(traced, link.id) or is_faded(traced, link.relied_id)}
        d={layout.arrow_path(start, end)}
      />
    }
  </svg>
}

table meaning(health: Health) -> Str {
  :sound       => "Accepted as it stands"
  :shaken      => "Accepted, but shaky further back"
  :in_question => "Needs an answer"
}

view Legend() {
  <div class="legend row muted wide-only">
    for health in Health.all {
      <span>
        <svg width="28" height="8" aria-hidden="true">
          <path class="arrow {health.name}" d="M0 4 H28"/>
        </svg>
        {meaning(health)}
      </span>
    }
    <span class="end">"Point at a milestone to trace its chain."</span>
  </div>
}

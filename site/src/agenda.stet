// The roadmap as a list of months, for a screen that's too narrow for the board.
import ../../share/promise { month_text }
import ../../src/cards { Card }
import ./dependency_card { MilestoneLink }
import ./standing { StandingBadge, WarningBadges }

// `cards` has the soonest first.
pub view Agenda(cards: List<Card>) {
  live months = Set.of(cards.map(card => card.promise.month)).into_list()

  <div class="agenda stack narrow-only">
    for month in @months key month {
      <section>
        <h2>{month_text(month)}</h2>
        <ul class="list">
          for card in cards if card.promise.month == month { <AgendaRow card={card}/> }
        </ul>
      </section>
    }
  </div>
}

view AgendaRow(card: Card) {
  <li>
    <div>
      <MilestoneLink card={card}/>
      <small>
        {card.team}
        if not card.waiting_for.is_empty() { " · waiting for {card.waiting_for.join(", ")}" }
      </small>
    </div>
    <WarningBadges card={card}/>
    <StandingBadge standing={card.standing}/>
  </li>
}

// A question in full or as a row of a list, whether it's about a reliance or a missed month.
import ../../share/promise { month_text }
import ../../src/cards { Card }
import ../../src/questions { Matter, Overdue }
import ./dependency_card { DependencyCard, DependencyRow, MilestoneLink, WaitingFor }
import ./milestone_actions { FinishingButtons }
import ./standing { StandingBadge }

pub fn key_of(matter: Matter) -> (Text, Text) {
  match matter {
    :reliance(dependency) => (dependency.relying.id, dependency.relied.card.id)
    :month(overdue) => (overdue.card.id, overdue.card.id)
  }
}

// This is for the lead who has to answer.
pub view QuestionCard(matter: Matter) {
  match matter {
    :reliance(dependency) => <DependencyCard dependency={dependency} names_both={true}/>
    :month(overdue) => <OverdueCard overdue={overdue}/>
  }
}

pub view QuestionRow(matter: Matter) {
  match matter {
    :reliance(dependency) => <DependencyRow dependency={dependency}/>
    :month(overdue) => <OverdueRow overdue={overdue}/>
  }
}

view OverdueCard(overdue: Overdue) {
  live card = overdue.card

  <article class="card stack overdue">
    <header class="row">
      <h3><MilestoneLink card={@card}/>" is overdue"</h3>
      <span class="muted">"{@card.team} · {@card.lead}"</span>
    </header>
    <p class="trouble">"Its month has ended. Deliver, move or withdraw it."</p>
    <p><b>"{month_text(@card.promise.month)}: "</b>{@card.promise.wording}</p>
    <div class="row answers">
      <WaitingFor lead={@card.lead} since={overdue.since}/>
      <FinishingButtons
        card={@card}
        revision={overdue.revision}
        warning="Whatever still relies on it will be shaky."
      />
      <a
        class="button primary"
        aria-label="Move {@card.promise.title}"
        href="/milestones/{@card.id}?revising=true"
      >
        "Move it"
      </a>
    </div>
  </article>
}

view OverdueRow(overdue: Overdue) {
  <li>
    <div>
      <MilestoneLink card={overdue.card}/>
      <small>{overdue_text(overdue.card)}</small>
      <WaitingFor lead={overdue.card.lead} since={overdue.since}/>
    </div>
    <StandingBadge standing={overdue.card.standing}/>
  </li>
}

pub fn overdue_text(card: Card) -> Text {
  "{card.promise.title} is overdue. It was promised for {month_text(card.promise.month)}."
}

// One milestone: its promise, why it's firm or shaky, and who relies on it.
import icons { Icon }
import locale
import ../../share/promise { month_text }
import ../../src/cards { Card }
import ../../src/dependencies { Dependency }
import ../../src/details { Details }
import ../../src/history
import ../../src/questions { Overdue }
import ./dependency_card { DependencyCard, DependencyRow, SetAsideCard, WaitingFor }
import ./layout { Shell }
import ./milestone_actions { MilestoneActions }
import ./question_cards { QuestionRow, key_of }
import ./rely_dialog { RelyDialog }
import ./standing { StandingIcon, WarningBadges }
import ./timeline { Timeline }

view MilestoneScreen(id: Text, edit revising: Bool = false) at "/milestones/{id}" in Shell {
  live milestone = await Server.details.get(id)
  live events = await Server.history.list(id)
  live card = @milestone.card

  <title>{@card.promise.title}</title>
  <header>
    <hgroup>
      <h1>{@card.promise.title}</h1>
      <p>"{@card.team} · {@card.lead}"</p>
    </hgroup>
    if @card.is_mine {
      <MilestoneActions milestone={@milestone} is_revising={edit @revising}/>
    }
  </header>
  <PromisePanel
    card={@card}
    overdue={@milestone.overdue}
    relies_on_any={not @milestone.relies_on.is_empty()}
  />
  <div class="with-history">
    <div class="stack">
      <ReliesOn milestone={@milestone}/>
      if not @milestone.only_disputed.is_empty() {
        <section id="set-aside">
          <h2>"Disputes set aside"</h2>
          for relied in @milestone.only_disputed key relied.card.id {
            <SetAsideCard own={@card} relied={relied}/>
          }
        </section>
      }
      if not @milestone.further_back.is_empty() {
        <section id="further-back">
          <h2>"In question further back"</h2>
          <ul class="list">
            for matter in @milestone.further_back key key_of(matter) {
              <QuestionRow matter={matter}/>
            }
          </ul>
        </section>
      }
      <section id="relied-on-by">
        <h2>"Relied on by"</h2>
        if @milestone.relied_on_by.is_empty() {
          <p class="muted">"No planned milestone relies on this one."</p>
        } else {
          <DependencyList dependencies={@milestone.relied_on_by}/>
        }
      </section>
    </div>
    <section>
      <h2>"History"</h2>
      <Timeline events={@events}/>
    </section>
  </div>
}

view PromisePanel(card: Card, overdue: Overdue?, relies_on_any: Bool) {
  <div class="promise {card.standing.name}">
    <p class="row">
      <b>"Promised for {month_text(card.promise.month)}"</b>
      <WarningBadges card={card}/>
    </p>
    <p class="sentence">{card.promise.wording}</p>
    <p class="verdict">
      <StandingIcon standing={card.standing}/>{verdict(card, relies_on_any)}
    </p>
    if overdue is some(missed) {
      <div id="overdue">
        <p>"Its month has ended, so it has to be delivered, moved or withdrawn."</p>
        <WaitingFor lead={card.lead} since={missed.since}/>
      </div>
    }
  </div>
}

fn verdict(card: Card, relies_on_any: Bool) -> Text {
  match card.standing {
    :firm if relies_on_any => "Firm. All that it relies on is firm, accepted and due no later."
    :firm => "Firm. It relies on no other milestone."
    :shaky => "Shaky. It's waiting for {locale.list(card.waiting_for)} to answer."
    :delivered if card.is_disputed => "Delivered, but a team that relies on it disputes that."
    :delivered => "Delivered."
    :withdrawn => "Withdrawn. Whatever still relies on it is shaky."
  }
}

view ReliesOn(milestone: Details) {
  live questions_first =
    (milestone.dropped + milestone.relies_on).sorted_by(it => it.question is none)
  var is_adding = false

  <section id="relies-on">
    <header>
      <h2>"Relies on"</h2>
      if milestone.card.is_mine and milestone.card.standing is :firm | :shaky {
        <button on.click={@is_adding = true}><Icon name={icons.plus}/>"Rely on a promise"</button>
      }
    </header>
    if @is_adding {
      <RelyDialog own={milestone.card} on.close={@is_adding = false}/>
    }
    if @questions_first.is_empty() { <p class="muted">"Nothing."</p> }
    for dependency in @questions_first key dependency.relied.card.id {
      <DependencyCard dependency={dependency}/>
    }
  </section>
}

view DependencyList(dependencies: List<Dependency>) {
  <ul class="list">
    for dependency in dependencies key (dependency.relying.id, dependency.relied.card.id) {
      <DependencyRow dependency={dependency}/>
    }
  </ul>
}

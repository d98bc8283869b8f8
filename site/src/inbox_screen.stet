// The questions that a lead has to answer, with the oldest first.
import icons { Icon }
import ../../share/promise { month_text }
import ../../src/dependencies { Dependency }
import ../../src/inbox
import ./dependency_card { DependencyCard, MilestoneLink }
import ./layout { Shell }

view InboxScreen() at "/inbox" in Shell {
  live mine = await Server.inbox.get()

  <title>"Inbox"</title>
  <header>
    <hgroup><h1>"Waiting for you"</h1><p>"Nobody else can answer these."</p></hgroup>
  </header>
  if @mine.to_answer.is_empty() {
    <div class="empty">
      <Icon name={icons.circle_check}/>
      <p>"Nobody is waiting for your answer."</p>
    </div>
  }
  <div id="to-answer"><Questions dependencies={@mine.to_answer}/></div>
  if not @mine.overdue.is_empty() {
    <section id="overdue">
      <h2>"Overdue"</h2>
      <ul class="list">
        for card in @mine.overdue {
          <li>
            <div>
              <MilestoneLink card={card}/>
              <small>
                "It was promised for {month_text(card.promise.month)}. Deliver, move or withdraw it."
              </small>
            </div>
          </li>
        }
      </ul>
    </section>
  }
  if not @mine.objected_to.is_empty() {
    <section id="objected-to">
      <h2>"You're waiting for a reply"</h2>
      <Questions dependencies={@mine.objected_to}/>
    </section>
  }
}

view Questions(dependencies: List<Dependency>) {
  <div class="stack">
    for dependency in dependencies key (dependency.relying.id, dependency.relied.id) {
      <DependencyCard dependency={dependency} names_both={true}/>
    }
  </div>
}

// The questions that a lead has to answer, with the oldest first.
import icons { Icon }
import ../../src/dependencies { Dependency }
import ../../src/inbox
import ./accept_all { AcceptAll }
import ./dependency_card { DependencyCard }
import ./layout { Shell }
import ./question_cards { QuestionCard, key_of }

view InboxScreen() at "/inbox" in Shell {
  live mine = await Server.inbox.get()

  <title>"Inbox"</title>
  <header>
    <hgroup><h1>"Waiting for you"</h1><p>"Nobody else can answer these."</p></hgroup>
    <AcceptAll inbox={@mine}/>
  </header>
  if @mine.to_answer.is_empty() {
    <div class="empty">
      <Icon name={icons.circle_check}/>
      <p>"Nobody is waiting for your answer."</p>
    </div>
  }
  <div id="to-answer" class="stack">
    for matter in @mine.to_answer key key_of(matter) { <QuestionCard matter={matter}/> }
  </div>
  if not @mine.objected_to.is_empty() {
    <section id="objected-to">
      <h2>"You're waiting for a reply"</h2>
      <Questions dependencies={@mine.objected_to}/>
    </section>
  }
}

view Questions(dependencies: List<Dependency>) {
  <div class="stack">
    for dependency in dependencies key (dependency.relying.id, dependency.relied.card.id) {
      <DependencyCard dependency={dependency} names_both={true}/>
    }
  </div>
}

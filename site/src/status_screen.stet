// The managers' view: how much is firm, and whose answer the rest is waiting for.
import avatar { Avatar }
import widgets/relative_time { RelativeTime }
import ../../src/cards { Card }
import ../../src/dependencies { Dependency }
import ../../src/status { AwaitedLead }
import ../../src/teams
import ./dependency_card { MilestoneLink, describe }
import ./layout { Shell }
import ./milestone_table { MilestoneTable }
import ./question_cards { key_of, overdue_text }

view StatusScreen() at "/status" in Shell {
  live report = await Server.status.get()
  live departed = await Server.teams.departed_leads()
  live invited = await Server.teams.invited_leads()
  live planned = @report.planned

  <title>"Status"</title>
  <header>
    <hgroup>
      <h1>"Status"</h1><p>"What's firm, and whose answer the rest is waiting for."</p>
    </hgroup>
  </header>
  <dl class="stats">
    <div>
      <dt>"Firm"</dt><dd class="success">"{@planned.count(it => it.standing == :firm)}"</dd>
    </div>
    <div>
      <dt>"Shaky"</dt><dd class="warning">"{@planned.count(it => it.standing == :shaky)}"</dd>
    </div>
    <div><dt>"Answers owed"</dt><dd>"{@report.awaited.sum(it => it.questions.size)}"</dd></div>
    <div><dt>"Overdue"</dt><dd>"{@planned.count(it => it.is_overdue)}"</dd></div>
  </dl>
  <section>
    <h2>"Waiting for"</h2>
    if @report.awaited.is_empty() { <p class="muted">"Nobody owes an answer."</p> }
    <div class="leads">
      for lead in @report.awaited {
        <LeadCard lead={lead} has_left={@departed.has(lead.id)} is_invited={@invited.has(lead.id)}/>
      }
    </div>
  </section>
  <section>
    <h2>"Planned milestones"</h2>
    <MilestoneTable cards={@planned}/>
  </section>
}

view LeadCard(lead: AwaitedLead, has_left: Bool, is_invited: Bool) {
  <article class="card">
    <div class="row">
      <Avatar name={lead.name}/>
      <h3>{lead.name}</h3>
      <span class="badge warning end">
        "{lead.held_up_count.with_noun("milestone", "milestones")} waiting"
      </span>
    </div>
    if is_invited { <p class="warning">"They haven't joined yet."</p> }
    if has_left {
      <p class="danger">
        "Their account is disabled. " <a href="/teams">"Their team needs a new lead."</a>
      </p>
    }
    <ul class="list">
      for matter in lead.questions key key_of(matter) {
        match matter {
          :reliance(dependency) => <RelianceRow dependency={dependency}/>
          :month(overdue) => <AskedRow card={overdue.card} since={overdue.since}>
            {overdue_text(overdue.card)}
          </AskedRow>
        }
      }
    </ul>
  </article>
}

view RelianceRow(dependency: Dependency) {
  question = dependency.question else return

  <AskedRow card={dependency.relying} since={question.since}>
    {describe(dependency)}
    if question.issue is :unsettled(_, some(objection)) {
      match objection.reply {
        some(reply) => " {reply.lead} has replied to an objection."
        none => " {objection.raised.lead} has objected."
      }
    }
  </AskedRow>
}

view AskedRow(card: Card, since: Moment, children: view()) {
  <li>
    <div>
      <MilestoneLink card={card}/>
      <p>children()</p>
      <small>"Asked " <RelativeTime at={since} is_past={true}/></small>
    </div>
  </li>
}

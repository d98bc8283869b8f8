// Who is mailed, and about what: that their answer is needed, that a promise has been delivered or
// has missed its month, or what was finished while they were away. letters.stet has the words.
import error
import json { Json }
import smtp
import time { YearMonth }
import server/backend { Tx }
import server/jobs
import server/mail
import server/members
import ../share/graph
import ../share/promise { current_month }
import ./firmness { Plans }
import ./letters { Arrival, Finishing, Letter, News }
import ./mail_settings { Mailer }
import ./state { database, State }
import ./survey { Question }

// What's queued for one lead. It's looked up again when the mail is sent, which leaves out whatever
// has been settled or reopened since.
data Notice {
  lead_id: Text,
  asked_at: Moment,

  // Only an earlier release left this out, and that stands for every question from `asked_at`.
  asked: List<Asked>? = none,
  finished: List<Finished> = [],
  overdue: List<MissedMonth> = [],
  delivered: Delivery? = none,
}

Notice is Json { is_saved = true }

// If a later change asks afresh, the question has another `since`, and that change's mail has it.
// A missed month has its own milestone's id twice.
data Asked { id: Text, relied_id: Text, since: Moment }
Asked is Json { is_saved = true }

fn Asked.new(question: Question) -> Asked {
  Asked { id: question.id(), relied_id: question.promise_id(), since: question.since() }
}

// A milestone that someone delivered or withdrew while its lead was away.
data Finished { id: Text, revision: Text, person_id: Text }
Finished is Json { is_saved = true }

fn Finished.new(db: State, id: Str, revision: Str) -> Finished {
  events = db.history.all().under(id).values()
  finishing = events.last_where(it => it.deed is :staged(_)) else panic("each stage is recorded")
  Finished { id, revision, person_id: finishing.person_id }
}

// A promise that the lead relies on, at the revision that delivered it. The mail doesn't say who
// did, but an earlier release can't read a notice without that.
data Delivery { id: Text, revision: Text, person_id: Text }
Delivery is Json { is_saved = true }

// A milestone whose month has just ended. If it's moved and misses that too, that's another mail.
data MissedMonth { id: Text, month: YearMonth }
MissedMonth is Json { is_saved = true }

data Notices {}

Notices is jobs.Queue {
  name = "notices"
  Value = Notice
}

// Ends a change by queueing one mail to each other lead for whom it has raised a question, or who
// relies on what it has delivered, and to a lead whose team has come back with something finished.
pub fn tell_leads(before: State, db: State, edit tx: Tx, delivered_id: Str? = none) {
  plans = firmness.load_plans(db)
  raised = new_questions(firmness.load_plans(before), plans, current_month(tx.now))
    .filter(it => it.lead_id() != tx.user_id)
  missed = missed_by_returning_leads(before, db)
  delivery = delivered_id.map(id => {
    Delivery { id, revision: plans[id].milestone.revision, person_id: tx.user_id }
  })

  receivers = relying_on(delivery, plans)
    .map(id => copy plans[id].team.lead_id)
    .filter(it => it != tx.user_id)
  for lead_id in Set.of(
    raised.map(question => Text(question.lead_id())) + missed.keys() + receivers
  ) {
    asked = raised.filter(it => it.lead_id() == lead_id).map(it => Asked(it))
    finished = missed.get(lead_id) else []
    delivered = if receivers.has(lead_id) { delivery } else { none }
    queue(edit tx, Notice { lead_id, asked_at: tx.now, asked, finished, delivered })
  }
}

// The planned milestones that rely directly on a delivery, unless that's been reopened since.
fn relying_on(delivery: Delivery?, plans: Plans) -> List<Text> {
  Delivery { id, revision, .. } = delivery else return []
  if plans[id].milestone.revision != revision { return [] }
  plans.keys().filter(it => plans[it].reliance_on(id) is not none)
}

// Queues one mail to each lead who has one of these milestones still planned, or one further along.
pub fn tell_of_overdue(db: State, edit tx: Tx, ended_ids: [Text]) {
  plans = firmness.load_plans(db)
  backward = firmness.backward_arrows(plans)
  ended = ended_ids.map(id => MissedMonth { id, month: plans[id].milestone.promise.month })
  for lead_id in Set.of(plans.map((_, plan) => copy plan.team.lead_id)) {
    overdue = concerning(lead_id, ended, plans, backward)
    if overdue.is_empty() { continue }

    // With no `asked`, this would be read as an earlier release's notice. The mail could then name
    // a missed month twice, as news and as a question.
    queue(edit tx, Notice { lead_id, asked_at: tx.now, asked: some([]), overdue })
  }
}

// Those that are still planned for that month, and are the lead's own or behind one of theirs.
fn concerning(
  lead_id: Str,
  ended: [MissedMonth],
  plans: Plans,
  backward: graph.Arrows,
) -> List<MissedMonth> {
  behind = graph.reach(backward, plans.keys().filter(id => plans[id].team.lead_id == lead_id))
  ended.filter(it => {
    milestone = plans[it.id].milestone
    behind.has(it.id) and milestone.stage == :planned and milestone.promise.month == it.month
  })
}

fn queue(edit tx: Tx, notice: Notice) {
  // `send` checks this too, but they might have joined by then, and missed mail isn't sent.
  if tx.members.get(notice.lead_id)?.invited == true { return }
  Notices {}.add(edit tx, notice.lead_id, notice)
}

// By the lead's id.
fn missed_by_returning_leads(before: State, db: State) -> Map<Text, List<Finished>> {
  var missed = Map<Text, List<Finished>>()
  for (team_id, team) in db.teams.all().to_list() {
    if before.teams.get(team_id)?.lead_id == team.lead_id { continue }
    departure = db.departures.get((team_id, team.lead_id)) else continue
    for row in db.milestones.all() {
      milestone = row.value()
      if milestone.team_id == team_id
          and milestone.stage != :planned
          and milestone.revision > departure {
        missed.get_or_insert(team.lead_id, []).push(Finished(db, row.key(), milestone.revision))
      }
    }
  }

  missed
}

// A question's time doesn't show which change raised it, since a clock can stop or go back.
fn new_questions(before: Plans, plans: Plans, this_month: YearMonth) -> List<Question> {
  earlier = Set.of(survey.all_questions(before, this_month))
  survey.all_questions(plans, this_month).filter(it => {
    not earlier.has(it)
      or before[it.promise_id()].milestone.revision != plans[it.promise_id()].milestone.revision
  })
}

// Sends the mail until the server stops. account_mail.stet logs what's wrong with the settings.
pub fn send_all() {
  (mailer, site_url) = (mail_settings.mailer(), mail_settings.site_url()) catch _ { return }
  Notices {}.run_calls(database, :one_peer, job => send(mailer, site_url, job.value))
}

fn send(mailer: Mailer, site_url: Href, notice: Notice) {
  // An address that's only been invited may be a stranger's.
  claim before mail.try_send(_, _) {
    last members.Members.get(_, _) returned some(receiver) and not receiver.invited
  }

  lead = database.members().get(notice.lead_id) else return
  if lead.disabled or lead.invited { return }

  db = database.state()
  plans = firmness.load_plans(db)
  news = notice.still_true(plans, current_month(Clock.now()))
  if letters.write(db, plans, news, site_url) is some(letter) { post(mailer, lead.name, letter) }
}

fn post(mailer: Mailer, email: Str, letter: Letter) {
  address =
    smtp.Address.parse_international(email) else fail jobs.give_up(error.other("bad address"))
  message = smtp.Mail {
    sender: smtp.Mailbox { name: "Roadmap of Promises", address: mailer.sender },
    to: [smtp.Mailbox { name: "", address }],
    subject: letter.subject,
    text: letter.text,
  }

  with mail.Transport = mailer.relay { jobs.require_sent(mail.try_send("", message)) }
}

fn Notice.still_true(self, plans: Plans, this_month: YearMonth) -> News {
  finished = @finished.filter(it => plans[it.id].milestone.revision == it.revision)
  overdue = concerning(@lead_id, @overdue, plans, firmness.backward_arrows(plans))
  News {
    lead_id: @lead_id,
    finished: finished.map(it => Finishing { id: it.id, person_id: it.person_id }),
    arrival: @arrival(plans),
    overdue_ids: overdue.map(it => copy it.id),
    questions: @open_questions(plans, this_month),
  }
}

fn Notice.arrival(self, plans: Plans) -> Arrival? {
  relying_ids = relying_on(@delivered, plans).filter(id => plans[id].team.lead_id == @lead_id)
  if relying_ids.is_empty() { none } else { Arrival { id: try @delivered?.id, relying_ids } }
}

fn Notice.open_questions(self, plans: Plans, this_month: YearMonth) -> List<Question> {
  owed = survey.all_questions(plans, this_month).filter(it => it.lead_id() == @lead_id)
  listed = @asked else return owed.filter(it => it.since() == @asked_at)
  asked = Set.of(listed)
  owed.filter(it => asked.has(Asked(it)))
}

// The mail that tells a lead that their answer is needed, that a promise has been delivered or has
// missed its month, or what was finished while they were away.
import error
import json { Json }
import smtp
import time { YearMonth }
import server/backend { Tx }
import server/jobs
import server/mail
import server/members
import ../share/graph
import ../share/promise { current_month, month_text }
import ./account
import ./firmness { Plan, Plans, Trouble }
import ./mail_settings { Mailer }
import ./state { database, State }
import ./survey { Question, RelianceQuestion }

// The questions are looked up when the mail is sent, so it leaves out any that have been settled.
data Notice {
  lead_id: Text,
  asked_at: Moment,
  asked: List<Asked>? = none,
  finished: List<Finished> = [],
  overdue: List<Overdue> = [],
  delivered: Finished? = none,  // A promise that they rely on.
}

Notice is Json { is_saved = true }

// If a later change asks afresh, the question has another `since`, and that change's mail has it.
// A missed month has its own milestone's id twice.
data Asked { id: Text, relied_id: Text, since: Moment }
Asked is Json { is_saved = true }

fn Asked.new(question: Question) -> Asked {
  Asked { id: question.id(), relied_id: question.promise_id(), since: question.since() }
}

// A milestone that someone delivered or withdrew. The mail leaves it out if it's been reopened
// since.
data Finished { id: Text, revision: Text, person_id: Text }
Finished is Json { is_saved = true }

fn Finished.new(db: State, id: Str, revision: Str) -> Finished {
  events = db.history.all().under(id).values()
  finishing = events.last_where(it => it.deed is :staged(_)) else panic("each stage is recorded")
  Finished { id, revision, person_id: finishing.person_id }
}

// A milestone whose month has just ended. If it's moved and misses that too, that's another mail.
data Overdue { id: Text, month: YearMonth }
Overdue is Json { is_saved = true }

data Notices {}

Notices is jobs.Queue {
  name = "notices"
  Value = Notice
}

// Ends a change by queueing one mail to each other lead for whom it has raised a question, or who
// relies on what it has delivered, and to a lead whose team has come back with something finished.
pub fn tell_leads(before: State, db: State, edit tx: Tx, delivered_id: Str? = none) {
  plans = firmness.load_plans(db)
  raised = new_questions(firmness.load_plans(before), plans, current_month(tx.now))
    .filter(it => it.lead_id() != tx.user_id)
  missed = missed_by_returning_leads(before, db)
  delivery = delivered_id.map(id => Finished(db, id, plans[id].milestone.revision))
  receivers = relying_on(delivery, plans)
    .map(id => copy plans[id].team.lead_id)
    .filter(it => it != tx.user_id)
  for lead_id in Set.of(
    raised.map(question => Text(question.lead_id())) + missed.keys() + receivers
  ) {
    asked = raised.filter(it => it.lead_id() == lead_id).map(it => Asked(it))
    finished = missed.get(lead_id) else []
    delivered = if receivers.has(lead_id) { delivery } else { none }
    queue(edit tx, Notice { lead_id, asked_at: tx.now, asked, finished, delivered })
  }
}

// The planned milestones that rely directly on a delivery, unless that's been reopened since.
fn relying_on(delivery: Finished?, plans: Plans) -> List<Text> {
  Finished { id, revision, .. } = delivery else return []
  if plans[id].milestone.revision != revision { return [] }
  plans.keys().filter(it => plans[it].reliance_on(id) is not none)
}

// Queues one mail to each lead who has one of these milestones still planned, or one further along.
pub fn tell_of_overdue(db: State, edit tx: Tx, ended_ids: [Text]) {
  plans = firmness.load_plans(db)
  backward = firmness.backward_arrows(plans)
  ended = ended_ids.map(id => Overdue { id, month: plans[id].milestone.promise.month })
  for lead_id in Set.of(plans.map((_, plan) => copy plan.team.lead_id)) {
    overdue = concerning(lead_id, ended, plans, backward)
    if overdue.is_empty() { continue }
    queue(edit tx, Notice { lead_id, asked_at: tx.now, asked: some([]), overdue })
  }
}

// Those that are still planned for that month, and are the lead's own or behind one of theirs.
fn concerning(
  lead_id: Str,
  ended: [Overdue],
  plans: Plans,
  backward: graph.Arrows,
) -> List<Overdue> {
  behind = graph.reach(backward, plans.keys().filter(id => plans[id].team.lead_id == lead_id))
  ended.filter(it => {
    milestone = plans[it.id].milestone
    behind.has(it.id) and milestone.stage == :planned and milestone.promise.month == it.month
  })
}

fn queue(edit tx: Tx, notice: Notice) {
  // `send` checks this too, but they might have joined by then, and missed mail isn't sent.
  if tx.members.get(notice.lead_id)?.invited == true { return }
  Notices {}.add(edit tx, notice.lead_id, notice)
}

// By the lead's id.
fn missed_by_returning_leads(before: State, db: State) -> Map<Text, List<Finished>> {
  var missed = Map<Text, List<Finished>>()
  for (team_id, team) in db.teams.all().to_list() {
    if before.teams.get(team_id)?.lead_id == team.lead_id { continue }
    departure = db.departures.get((team_id, team.lead_id)) else continue
    for row in db.milestones.all() {
      milestone = row.value()
      if milestone.team_id == team_id
          and milestone.stage != :planned
          and milestone.revision > departure {
        missed.get_or_insert(team.lead_id, []).push(Finished(db, row.key(), milestone.revision))
      }
    }
  }

  missed
}

// A question's time doesn't show which change raised it, since a clock can stop or go back.
fn new_questions(before: Plans, plans: Plans, this_month: YearMonth) -> List<Question> {
  earlier = Set.of(survey.all_questions(before, this_month))
  survey.all_questions(plans, this_month).filter(it => {
    not earlier.has(it)
      or before[it.promise_id()].milestone.revision != plans[it.promise_id()].milestone.revision
  })
}

// Sends the mail until the server stops. account_mail.stet logs what's wrong with the settings.
pub fn send_all() {
  (mailer, site_url) = (mail_settings.mailer(), mail_settings.site_url()) catch _ { return }
  Notices {}.run_calls(database, :one_peer, job => send(mailer, site_url, job.value))
}

fn send(mailer: Mailer, site_url: Href, notice: Notice) {
  // An address that's only been invited may be a stranger's.
  claim before mail.try_send(_, _) {
    last members.Members.get(_, _) returned some(receiver) and not receiver.invited
  }

  lead = database.members().get(notice.lead_id) else return
  db = database.state()
  plans = firmness.load_plans(db)
  questions = notice.open_questions(plans, current_month(Clock.now()))
  finished = notice.finished.filter(it => plans[it.id].milestone.revision == it.revision)
  overdue = concerning(notice.lead_id, notice.overdue, plans, firmness.backward_arrows(plans))
  receiving =
    relying_on(notice.delivered, plans).filter(id => plans[id].team.lead_id == notice.lead_id)

  var paragraphs = finished.map(it => describe_finished(db, plans, it, site_url))
  if notice.delivered is some(delivery) and not receiving.is_empty() {
    paragraphs.push(describe_delivery(plans, delivery.id, receiving, site_url))
  }

  paragraphs += overdue.map(it => describe_overdue(plans[it.id], it.id, notice.lead_id, site_url))
  paragraphs += questions.map(it => describe(db, plans, it))
  if lead.disabled or lead.invited or paragraphs.is_empty() { return }

  owes_answer =
    not questions.is_empty() or overdue.any(it => plans[it.id].team.lead_id == notice.lead_id)
  inbox: Href = "{site_url}/inbox"
  if owes_answer { paragraphs.push("Answer at {inbox}") }

  address =
    smtp.Address.parse_international(lead.name) else fail jobs.give_up(error.other("bad address"))
  message = smtp.Mail {
    sender: smtp.Mailbox { name: "Roadmap of Promises", address: mailer.sender },
    to: [smtp.Mailbox { name: "", address }],
    subject: if owes_answer {
      "The roadmap is waiting for your answer"
    } else if not overdue.is_empty() {
      "A promise that you depend on is overdue"
    } else if not receiving.is_empty() {
      "A promise that you rely on has been delivered"
    } else {
      "Your milestones changed while you were away"
    },
    text: "{paragraphs.join("\n\n")}\n",
  }

  with mail.Transport = mailer.relay { jobs.require_sent(mail.try_send("", message)) }
}

fn Notice.open_questions(self, plans: Plans, this_month: YearMonth) -> List<Question> {
  owed = survey.all_questions(plans, this_month).filter(it => it.lead_id() == @lead_id)

  // A notice that an earlier release queued has only its time.
  listed = @asked else return owed.filter(it => it.since() == @asked_at)
  asked = Set.of(listed)
  owed.filter(it => asked.has(Asked(it)))
}

fn describe_finished(db: State, plans: Plans, finished: Finished, site_url: Href) -> Text {
  milestone = plans[finished.id].milestone
  verb = if milestone.stage == :delivered { "delivered" } else { "withdrew" }
  link: Href = "{site_url}/milestones/{finished.id}"
  """
    {account.name_of(db, finished.person_id)} {verb} {milestone.promise.title} while you were away.
    {link}
    """
}

fn describe_delivery(plans: Plans, id: Str, relying_ids: [Text], site_url: Href) -> Text {
  links = relying_ids.map(relying_id => {
    link: Href = "{site_url}/milestones/{relying_id}"
    "{plans[relying_id].milestone.promise.title}: {link}"
  })

  """
    {plans[id].team.name} has delivered {plans[id].milestone.promise.title}.
    If you haven't received it, say so on the milestone that needs it.
    {links.join("\n")}
    """
}

fn describe_overdue(plan: Plan, id: Str, lead_id: Str, site_url: Href) -> Text {
  promise = plan.milestone.promise
  news = if plan.team.lead_id == lead_id {
    overdue_answers
  } else {
    "Your plans that depend on it are shaky until {plan.team.name} answers."
  }

  link: Href = "{site_url}/milestones/{id}"
  """
    {promise.title} is overdue. {news}
    {month_text(promise.month)}: {promise.wording}
    {link}
    """
}

const overdue_answers = "Deliver, move or withdraw it."

fn describe(db: State, plans: Plans, question: Question) -> Text {
  promise = plans[question.promise_id()].milestone.promise
  news = match question {
    :reliance(it) => describe_reliance(db, plans, it)
    :month(_) => "{promise.title} is overdue. {overdue_answers}"
  }

  """
    {news}
    {month_text(promise.month)}: {promise.wording}
    """
}

fn describe_reliance(db: State, plans: Plans, question: RelianceQuestion) -> Text {
  (own, relied) = (plans[question.id], plans[question.relied_id])
  news: Text = match question.issue {
    :unsettled(trouble, none) => describe_trouble(trouble)
    :unsettled(_, some(objection)) => match objection.reply {
      some(reply) => "{relied.team.name} has replied: {reply.text}"
      none => "{own.team.name} objects: {objection.raised.text}"
    }
    :disputed(:delivered_again, _, _) => "That has been delivered again. Have you received it?"
    :disputed(_, _, dispute) => match dispute.reply {
      some(reply) => "{relied.team.name} has replied: {reply.text}"
      none => "{own.team.name} hasn't received that: {dispute.raised.text}"
    }
    :dropped(dropper_id) => "{account.name_of(db, dropper_id)} dropped that while you were away."
  }

  verb = if question.issue is :dropped(_) { "relied" } else { "relies" }
  "{own.milestone.promise.title} {verb} on {relied.milestone.promise.title}. {news}"
}

table describe_trouble(trouble: Trouble) -> Str {
  :withdrawn => "That has been withdrawn."
  :changed   => "That has changed."
  :new_lead  => "As the new lead, you haven't accepted that yet."
  :too_late  => "That's due too late."
}

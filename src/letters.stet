// The words of the mail that notices.stet sends.
import ../share/promise { month_text }
import ./account
import ./firmness { Plan, Plans, Trouble }
import ./state { State }
import ./survey { Question, RelianceQuestion }

// All that one mail tells a lead.
pub data News {
  lead_id: Text,
  finished: List<Finishing>,
  arrival: Arrival?,
  overdue_ids: List<Text>,
  questions: List<Question>,
}

// A milestone of theirs that someone delivered or withdrew while they were away.
pub data Finishing { id: Text, person_id: Text }

// A promise that's been delivered, and their own milestones that rely on it.
pub data Arrival { id: Text, relying_ids: List<Text> }

pub data Letter { subject: Text, text: Text }

// Returns none if there's nothing to tell.
pub fn write(db: State, plans: Plans, news: News, site_url: Href) -> Letter? {
  var paragraphs = news.finished.map(it => describe_finished(db, plans, it, site_url))
  if news.arrival is some(arrival) { paragraphs.push(describe_delivery(plans, arrival, site_url)) }
  paragraphs += news.overdue_ids.map(id => describe_overdue(plans[id], id, news.lead_id, site_url))
  paragraphs += news.questions.map(it => describe_question(db, plans, it))
  if paragraphs.is_empty() { return none }

  inbox: Href = "{site_url}/inbox"
  if news.needs_answer(plans) { paragraphs.push("Answer at {inbox}") }
  Letter { subject: news.subject(plans), text: "{paragraphs.join("\n\n")}\n" }
}

fn News.needs_answer(self, plans: Plans) -> Bool {
  not @questions.is_empty() or @overdue_ids.any(id => plans[id].team.lead_id == @lead_id)
}

// It's that of the most pressing news.
fn News.subject(self, plans: Plans) -> Text {
  if @needs_answer(plans) { return "The roadmap is waiting for your answer" }
  if not @overdue_ids.is_empty() { return "A promise that you depend on is overdue" }
  if @arrival is not none { return "A promise that you rely on has been delivered" }
  "Your milestones changed while you were away"
}

fn describe_finished(db: State, plans: Plans, finished: Finishing, site_url: Href) -> Text {
  milestone = plans[finished.id].milestone
  verb = if milestone.stage == :delivered { "delivered" } else { "withdrew" }
  link: Href = "{site_url}/milestones/{finished.id}"
  """
    {account.name_of(db, finished.person_id)} {verb} {milestone.promise.title} while you were away.
    {link}
    """
}

fn describe_delivery(plans: Plans, arrival: Arrival, site_url: Href) -> Text {
  Arrival { id, relying_ids } = arrival
  links = relying_ids.map(relying_id => {
    link: Href = "{site_url}/milestones/{relying_id}"
    "{plans[relying_id].milestone.promise.title}: {link}"
  })

  """
    {plans[id].team.name} has delivered {plans[id].milestone.promise.title}.
    If you haven't received it, say so on the milestone that needs it.
    {links.join("\n")}
    """
}

fn describe_overdue(plan: Plan, id: Str, lead_id: Str, site_url: Href) -> Text {
  promise = plan.milestone.promise
  news = if plan.team.lead_id == lead_id {
    overdue_answers
  } else {
    "Your plans that depend on it are shaky until {plan.team.name} answers."
  }

  link: Href = "{site_url}/milestones/{id}"
  """
    {promise.title} is overdue. {news}
    {month_text(promise.month)}: {promise.wording}
    {link}
    """
}

const overdue_answers = "Deliver, move or withdraw it."

fn describe_question(db: State, plans: Plans, question: Question) -> Text {
  promise = plans[question.promise_id()].milestone.promise
  news = match question {
    :reliance(it) => describe_reliance(db, plans, it)
    :month(_) => "{promise.title} is overdue. {overdue_answers}"
  }

  """
    {news}
    {month_text(promise.month)}: {promise.wording}
    """
}

fn describe_reliance(db: State, plans: Plans, question: RelianceQuestion) -> Text {
  (own, relied) = (plans[question.id], plans[question.relied_id])
  news: Text = match question.issue {
    :unsettled(trouble, none) => describe_trouble(trouble)
    :unsettled(_, some(objection)) => match objection.reply {
      some(reply) => "{relied.team.name} has replied: {reply.text}"
      none => "{own.team.name} objects: {objection.raised.text}"
    }
    :disputed(:delivered_again, _, _) => "That has been delivered again. Have you received it?"
    :disputed(_, _, dispute) => match dispute.reply {
      some(reply) => "{relied.team.name} has replied: {reply.text}"
      none => "{own.team.name} hasn't received that: {dispute.raised.text}"
    }
    :dropped(dropper_id) => "{account.name_of(db, dropper_id)} dropped that while you were away."
  }

  verb = if question.issue is :dropped(_) { "relied" } else { "relies" }
  "{own.milestone.promise.title} {verb} on {relied.milestone.promise.title}. {news}"
}

table describe_trouble(trouble: Trouble) -> Str {
  :withdrawn => "That has been withdrawn."
  :changed   => "That has changed."
  :new_lead  => "As the new lead, you haven't accepted that yet."
  :too_late  => "That's due too late."
}

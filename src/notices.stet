// The mail that tells a lead that their answer is needed.
import error
import json { Json }
import smtp
import server/backend { Tx }
import server/jobs
import server/mail
import server/members
import ../share/promise { month_text }
import ./account
import ./firmness { Plans }
import ./mail_settings { Mailer }
import ./state { database, State }
import ./survey { Question }

// The questions are looked up when the mail is sent, so it leaves out any that have been settled.
data Notice { lead_id: Text, asked_at: Moment, asked: List<Asked>? = none }
Notice is Json { is_saved = true }

// If a later change asks afresh, the question has another `since`, and that change's mail has it.
data Asked { id: Text, relied_id: Text, since: Moment }
Asked is Json { is_saved = true }

fn Asked.new(question: Question) -> Asked {
  Asked { id: question.id, relied_id: question.relied_id, since: question.since }
}

data Notices {}

Notices is jobs.Queue {
  name = "notices"
  Value = Notice
}

// Ends a change by queueing one mail to each other lead for whom it has raised a question.
pub fn tell_leads(before: State, db: State, edit tx: Tx) {
  raised = new_questions(before, db)
  for lead_id in Set.of(raised.map(question => copy question.lead_id)) {
    if lead_id == tx.user_id { continue }

    // `send` checks this too, but they might have joined by then, and missed mail isn't sent.
    if tx.members.get(lead_id)?.invited == true { continue }
    asked = raised.filter(it => it.lead_id == lead_id).map(it => Asked(it))
    Notices {}.add(edit tx, lead_id, Notice { lead_id, asked_at: tx.now, asked })
  }
}

// A question's time doesn't show which change raised it, since a clock can stop or go back.
fn new_questions(before: State, db: State) -> List<Question> {
  earlier = Set.of(survey.all_questions(firmness.load_plans(before)))
  survey.all_questions(firmness.load_plans(db)).filter(it => {
    not earlier.has(it)
      or before.milestones.get(it.relied_id)?.revision != db.milestones.get(it.relied_id)?.revision
  })
}

// Sends the mail until the server stops. account_mail.stet logs what's wrong with the settings.
pub fn send_all() {
  (mailer, site_url) = (mail_settings.mailer(), mail_settings.site_url()) catch _ { return }
  Notices {}.run_calls(database, :one_peer, job => send(mailer, site_url, job.value))
}

fn send(mailer: Mailer, site_url: Href, notice: Notice) {
  // An address that's only been invited may be a stranger's.
  claim before mail.try_send(_, _) {
    last members.Members.get(_, _) returned some(receiver) and not receiver.invited
  }

  lead = database.members().get(notice.lead_id) else return
  db = database.state()
  plans = firmness.load_plans(db)
  questions = notice.open_questions(plans)
  if lead.disabled or lead.invited or questions.is_empty() { return }

  address =
    smtp.Address.parse_international(lead.name) else fail jobs.give_up(error.other("bad address"))
  inbox: Href = "{site_url}/inbox"
  message = smtp.Mail {
    sender: smtp.Mailbox { name: "Roadmap of Promises", address: mailer.sender },
    to: [smtp.Mailbox { name: "", address }],
    subject: "The roadmap is waiting for your answer",
    text: "{questions.map(it => describe(db, plans, it)).join("\n\n")}\n\nAnswer at {inbox}\n",
  }

  with mail.Transport = mailer.relay { jobs.require_sent(mail.try_send("", message)) }
}

fn Notice.open_questions(self, plans: Plans) -> List<Question> {
  owed = survey.all_questions(plans).filter(it => it.lead_id == @lead_id)

  // A notice that an earlier release queued has only its time.
  listed = @asked else return owed.filter(it => it.since == @asked_at)
  asked = Set.of(listed)
  owed.filter(it => asked.has(Asked(it)))
}

fn describe(db: State, plans: Plans, question: Question) -> Text {
  (relying, relied) = (plans[question.id], plans[question.relied_id])
  promise = relied.milestone.promise
  news = if question.objection?.reply is some(reply) {
    "{relied.team.name} has replied: {reply.text}"
  } else if question.objection is some(objection) {
    "{relying.team.name} objects: {objection.raised.text}"
  } else {
    headline(db, question)
  }

  verb = if question.trouble is :dropped { "relied" } else { "relies" }
  """
    {relying.milestone.promise.title} {verb} on {promise.title}. {news}
    {month_text(promise.month)}: {promise.wording}
    """
}

fn headline(db: State, question: Question) -> Text {
  match question.trouble {
    :withdrawn => "That has been withdrawn."
    :changed => "That has changed."
    :new_lead => "As the new lead, you haven't accepted that yet."
    :too_late => "That's due too late."
    :dropped => {
      dropper_id = question.dropper_id else panic("such a question has one")
      "{account.name_of(db, dropper_id)} dropped that while you were away."
    }
  }
}

// What a lead does in a scene. Those that return an ExportCall leave it for any client to send.
import calls { Edit, ExportCall, Seen }
import time { YearMonth }
import ../../share/promise { Promise, Sentence, Title }
import ../account { signed_in }
import ../details
import ../disputes
import ../milestones { Note, Stage }
import ../objections
import ../offers { Offer }
import ../reliances
import ./leads { Lead }

// ## Milestones

// A milestone, as a test knows it.
pub data Known { id: Text, promise: Promise }

// Scenes start in March 2027.
pub fn promise_of(title: Title, month: Str) -> Promise {
  Promise { title, wording: "{title} is ready.", month: YearMonth.parse(month) else never }
}

pub fn promised(lead: Lead, title: Title, month: Str) -> Known {
  promise = promise_of(title, month)
  Known { id: lead.client.send(Server.milestones.add(lead.team_id, promise)), promise }
}

pub fn changed(lead: Lead, known: Known, promise: Promise, note: Note = "") -> Known {
  revising = Server.milestones.revise(known.id, Edit.of(known.promise, promise), note)
  Known { id: known.id, promise: lead.client.send(revising) }
}

pub fn moved(lead: Lead, known: Known, month: Str) -> Known {
  changed(lead, known, Promise { ..known.promise, month: YearMonth.parse(month) else never })
}

pub fn reworded(lead: Lead, known: Known) -> Known {
  changed(lead, known, Promise { ..known.promise, wording: "Less of {known.promise.wording}" })
}

pub fn seen_now(known: Known) -> Seen<Text> {
  Seen.of(signed_in("admin").send(Server.details.get(known.id)).revision)
}

pub fn set_stage_of(lead: Lead, known: Known, stage: Stage) {
  revision = lead.client.send(Server.details.get(known.id)).revision
  lead.client.send(Server.milestones.set_stage(known.id, Seen.of(revision), stage))
}

// ## Reliances

pub fn rely(lead: Lead, own: Known, relied: Known) {
  lead.client.send(Server.reliances.add(own.id, relied.id, Seen.of(relied.promise)))
}

pub fn stop_relying(lead: Lead, own: Known, relied: Known) {
  lead.client.send(Server.reliances.end(own.id, relied.id, seen_now(relied)))
}

pub fn accepting(own: Known, relied: Known) -> ExportCall<()> {
  Server.reliances.accept(own.id, relied.id, Seen.of(relied.promise))
}

pub fn agreeing_to_drop(own: Known, relied: Known) -> ExportCall<()> {
  Server.reliances.agree_to_drop(own.id, relied.id, seen_now(relied))
}

// Each pair is a lead's own milestone, and the promise as they saw it.
pub fn accepting_all(pairs: [(Known, Known)]) -> ExportCall<Int> {
  Server.offers.accept_all(Seen.of(pairs.map(((own, relied)) => Offer {
    id: own.id,
    relied_id: relied.id,
    promise: relied.promise,
  })))
}

// ## Objections and disputes

pub fn objecting(own: Known, relied: Known, text: Sentence = "Too late.") -> ExportCall<()> {
  Server.objections.raise(own.id, relied.id, seen_now(relied), text)
}

pub fn replying(theirs: Known, own: Known) -> ExportCall<()> {
  Server.objections.reply(theirs.id, own.id, Seen.of("Too late."), "Sorry.")
}

pub fn disputing(own: Known, relied: Known, text: Sentence = "Refunds fail.") -> ExportCall<()> {
  Server.disputes.raise(own.id, relied.id, seen_now(relied), text)
}

pub fn standing_by(theirs: Known, own: Known, text: Sentence = "They work.") -> ExportCall<()> {
  Server.disputes.reply(theirs.id, own.id, seen_now(own), Seen.of("Refunds fail."), text)
}

pub fn confirming(own: Known, relied: Known) -> ExportCall<()> {
  Server.disputes.confirm_receipt(own.id, relied.id, seen_now(relied))
}

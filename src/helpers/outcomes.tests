// What a scene reads back from the server.
import server/scenarios { checkpoint, last_as_reply, wait }
import ../account { signed_in }
import ../history
import ../inbox
import ../questions { Matter }
import ../roadmap
import ./actions { Known }

// Says whom each shaky milestone is waiting for, as in "Launch: bo, cy".
pub fn shaky() -> List<Text> {
  all_cards = signed_in("admin").send(Server.roadmap.overview()).cards
  all_cards
    .filter(card => card.standing == :shaky)
    .map(card => "{card.promise.title}: {card.waiting_for.join(", ")}")
}

// When each question in their inbox was asked.
pub fn waits_of(name: Str) -> List<Moment> {
  signed_in(name).send(Server.inbox.get()).to_answer.map(it => since_of(it))
}

// Whether they have just one question, which was asked in the minute after a checkpoint's `at`.
pub fn was_asked_at(name: Str, at: Int) -> Bool {
  waits_of(name) is [since] and at <= since.ms() < at + 1m.ms()
}

pub fn since_of(matter: Matter) -> Moment {
  match matter {
    :reliance(dependency) => dependency.question?.since else panic("it's listed as a question")
    :month(overdue) => overdue.since
  }
}

// Who wrote each line of a milestone's history, newest first.
pub fn authors_of(known: Known) -> List<Text> {
  signed_in("admin").send(Server.history.list(known.id)).map(event => copy event.person)
}

// Returns the lines of the only mail that `act` causes, which has to go to `name`.
pub fn only_mail(name: Str, act: fn()) -> List<Text> {
  since = checkpoint()
  act()
  wait(1m)
  expect since.outgoing_calls("MAIL").size == 1
  last_as_reply(since.outgoing_calls("MAIL {name}@example.com")).body
    .lines()
    .map(line => Text(line))
}

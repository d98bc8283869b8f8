# Notes

## Open questions
- Should an answer that a lead gives in another tab stop Accept all in this one? Their own answers
  aren't meant to, and what stopped it before is meant to go on doing so. A page can't tell its other
  tabs from other people, so it's stopped once, which is the safer of the two.

## Rules that always hold

### Who may see and do what
- A visitor sees only the sign-in form. Nobody joins without an invitation.
- Nobody who hasn't joined learns anything that's on the roadmap, even by mail.
- Everyone who is signed in sees the whole roadmap and its history.
- Only managers and admins see email addresses, invite people, add teams and choose their leads.
  Only admins give roles.
- Only a team's lead can add its milestones, change them, or say what they rely on. Being a manager
  or an admin doesn't allow any of that.

### Promises
- An acceptance covers only the wording and month that the lead saw.
- A promise that's shown as accepted by someone is one that they really accepted.
- Nobody can accept for a lead, or object, dispute or reply in their name.
- Accept all never adds or drops a reliance, and never ends a standing objection or a dispute. Its
  message never counts an acceptance that wasn't saved.
- Accept all never saves what one of its single Accepts would have been stopped from saving.
- A milestone is firm only when everything it relies on is firm, accepted as it stands and due no
  later. So a changed promise makes everything further along shaky. A delivered promise is no longer
  due, so its month doesn't count unless it's reopened. It still has to be accepted as it stands.
- A planned milestone is never firm while it, or anything planned behind it, is overdue.
- No milestone becomes delivered while a question about one of its own reliances is open.
- Only whoever raised a dispute can end it. While they lead the team, its milestone can't be firm,
  or become delivered, on the delivery that they dispute.
- A lead can end any dispute of theirs from the page, whenever they lead the team.
- A reliance that a lead had when they lost their team can't go without their answer. Whenever they
  lead that team, its milestone isn't firm until they've given one or the reliance is back.
- Every shaky milestone is waiting for someone's answer.
- No milestone relies on itself, directly or through others.
- No milestone is added for a month that has already ended, or moved to one.
- A milestone is never deleted or moved to another team, and its history is never rewritten.

## Other rules
- A team has one lead, and one person may lead several teams. No two teams have the same name.
- An invitation is refused if another person has its name, even one who's invited or disabled. As
  with teams, case and spaces at the ends don't count. People who already share a name keep it.
- Nobody's name can be changed once they've joined. Every admin who's added by the settings is
  called Admin.
- A month has ended once it has in every time zone. A promise can be for up to five years ahead.
- Mark delivered is refused while any of the milestone's own reliances is in question, even if its
  lead has objected or disputed. The refusal names one such promise. A milestone that's only overdue,
  or shaky from further back, can be delivered, any planned one can be withdrawn, and what's
  delivered stays so.
- A delivered or withdrawn promise can't be changed, but its lead can reopen it.
- From 360 px up, every question can be read in full, and a milestone's screen and its dialogs don't
  scroll sideways. A long word is broken to fit, and the bar shortens a long name.
- A title has up to 60 characters, a team's name 40, and a sentence or a note 300.
- A title, a sentence, a name, an objection or a reply can't be just invisible characters.
- A milestone may rely on another of its own team's. Its lead then accepts their own changes too.
- A promise that's due too late can be accepted, but that doesn't make the milestone firm.
- A promise's wording includes its title and its inner spacing. Spaces at the ends of a title or a
  sentence are dropped, so they aren't a change.
- A promise that's changed back is covered by its old acceptance. Whoever accepted the version in
  between is asked again.
- A new lead is asked about each promise that their team relies on. A returning lead's own
  acceptances count again, unless another lead has replaced them. A disabled lead's acceptances count
  until their team is handed over.
- A question shows the promise as it stands, beside the one that the milestone's lead last accepted
  for it if they differ, however many have led the team since. Failing that, it's beside the one that
  anyone accepted last, if that differs. Everyone who sees the question sees the same two.
- If someone else has dropped a reliance that a lead had when they lost their team, it's that lead's
  question whenever they have the team and the milestone is planned. That includes a reliance of a
  milestone that they left finished. They can't object to it, and it doesn't count towards loops.
- That question shows who dropped the reliance last. A change to the promise asks the lead afresh.
- The lead answers it by relying on the promise again, or by agreeing to drop it, and either adds a
  line of history. One lead's agreement doesn't answer for another who had the same reliance.
- What others delivered or withdrew while a lead was away stays so. The one mail at their return
  names each such milestone that's still finished, and who did it, even if nothing needs an answer.
  A manager who takes back their own team gets that too, though not its questions.
- A lead who lost their team under a release that didn't note it gets neither those questions nor
  that news.
- Delivering or reopening a milestone is a change for objections, waits and mail, so whoever then
  has a question about it is asked afresh. It doesn't undo an acceptance.
- Picking from Rely's search, or closing it, gives no warning of lost text. A reload forgets it.
- A reason is refused unless it comes with a change. A changed promise is shown with the reason for
  its latest change only, and its history has the others.
- A delivered or withdrawn milestone relies on nothing. Reopening it brings its reliances back, so
  those still count when a loop is looked for.
- A lead can object to a promise that's in question, and the milestone then waits for whoever made
  it. Their reply passes the question back, after which the lead may object again.
- An objection, a Stop relying or an Agree to drop is refused if the other milestone has changed in
  any way since the lead saw it, as by being withdrawn or reopened.
- An objection lapses if that milestone changes again, or if whoever raised it accepts, stops
  relying or no longer leads. It doesn't come back after that.
- An objection is only set aside while the objector's own milestone is finished, or has moved late
  enough. If they reopen it or move it back, the promiser is asked again.
- A lead gets one email when someone else's action needs their answer.
- A lead's wait is counted from the latest such action, or from when their own raised the question.
  Rewording their milestone, or an acceptance that leaves them with a question, doesn't restart it.
- No mail about the roadmap goes to a lead whose account is disabled, or who hasn't joined. When
  they join, their questions are in their inbox, and missed mail isn't sent.
- Someone can be given a team before they've joined. Teams then says that they haven't, and so does
  Status while anything is waiting for them.
- A lead's invitation can't be withdrawn until their team has another lead.

### Missed months
- From the moment its month ends, a planned milestone is overdue. It's then shaky and waits for its
  current lead, as does everything further along. That's one question, however many rely on it.
- That wait runs from the month's end, or from a later handover or reopening.
- The lead answers by delivering, moving or withdrawing it. It can be reworded, or reopened, without
  moving its month, and neither is an answer.
- Being overdue gives those who rely on it nothing to answer or object to. They can still accept it.
- Within an hour of a month's end, each lead with a newly overdue milestone, or one further along,
  gets one mail that names those promises. If the server was down, it's sent after the next start,
  and leaves out what's settled. Restarts don't repeat it, and nor do later months.
- Reopening a milestone whose month has ended doesn't send that mail. What's already overdue at the
  upgrade is mailed once.

### Disputed deliveries
- Delivering mails each other lead whose planned milestone relies directly on it, in one mail with
  any question. It's left out if it's reopened before the mail goes. Their silence leaves them firm.
- A lead who has accepted a delivered promise as it stands can dispute it, with a sentence. Their
  milestone and everything further along then wait for the promiser. They can't object to it too.
- A dispute covers just the milestone that it was raised for. A lead can dispute a delivery by a
  team that they lead themselves.
- The promise stays delivered, and is marked as disputed while any dispute of it counts. Others who
  rely on it stay firm.
- The promiser replies or reopens it. A reply, or delivering it again, passes the question back. The
  disputing lead may then dispute again. They may confirm receipt whenever they lead the team, even
  if the dispute is set aside or another question comes first.
- A dispute belongs to whoever raised it, and ends only when they confirm receipt, stop relying or
  agree to drop. Accepting isn't confirming. After confirming, they may raise a new one.
- It counts whenever they lead the team, their milestone is planned and relies on the promise, and
  that is delivered. Otherwise it's set aside. Any other question about that reliance comes first.
- A milestone's screen shows each dispute of its current lead's that hasn't ended, and says if it's
  set aside. So does a dropped reliance's question in the inbox. Only that lead has Confirm receipt,
  which ends just the dispute, and mails nobody.
- When a dispute comes back to the promiser, they're mailed again, and their wait starts again.
- Disputing, replying and confirming each add a line to the history of the milestone that relies.
  Each is refused if the promise's milestone has changed since the lead saw it, and a reply also if
  the dispute's sentence has.

### Accept all
- The inbox offers it, with their number, when two or more questions wait for the lead's acceptance
  because a promise has changed or they're the new lead. That's in all their teams, and each
  reliance counts once.
- It leaves out a question on which their objection stands, even after a reply, and every other kind
  of question. An objection that has lapsed doesn't keep one out.
- One press accepts them, with no dialog, and a message gives the number. Each has its own line of
  history, and what follows is as after a single Accept.
- It saves all that the button counted, or nothing. It's refused if by then one of those promises
  has another wording or month, or the button would no longer cover one of those questions.
- A question that the page hadn't shown is left for later. If someone else changes what the button
  covers while it's on the screen, the next press is stopped once, as with a single Accept.
- It's also stopped once whenever a single Accept that it covers would be, even if the change came
  before the button did, or while another answer was being saved. One stop does for all the changes
  so far. The lead's own answers in that inbox never stop it.
- A change stops counting if the lead answers something else, ten minutes or more after it was shown.
- If accepting brings disputes back to a promiser, they get one mail for the press.

### The board
- It hides what was delivered for an earlier month and isn't disputed, and what's withdrawn and no
  longer relied on, until someone asks to see what's finished.
- Red arrows are drawn over amber, and amber over grey.
- Only shaky leaves just the shaky milestones and what they directly rely on, even if that's
  finished, and hides empty rows. Show finished makes no difference while it's on.

# Notes

There are no open questions about the spec.

## Rules that always hold

### Who may see and do what
- Nobody joins without an invitation. Until they have, they see only the sign-in form, and learn
  nothing that's on the roadmap, even by mail.
- Everyone who is signed in sees the whole roadmap and its history.
- Only managers and admins see email addresses, invite people, add teams and choose their leads.
  Only admins give roles.
- Only a team's lead can add its milestones, change them, or say what they rely on. Nobody can
  accept, object, dispute or reply in their name. Being a manager or an admin allows none of that.

### Promises
- An acceptance covers only the wording and month that the lead saw, and a promise that's shown as
  accepted by someone is one that they really accepted.
- A milestone is firm only when everything it relies on is firm, accepted as it stands and due no
  later. A delivered promise is no longer due, so its month doesn't count unless it's reopened.
- A planned milestone is never firm while it, or anything planned behind it, is overdue.
- Every shaky milestone is waiting for someone's answer.
- No milestone becomes delivered while a question about one of its own reliances is open, even if
  its lead has objected or disputed.
- Only whoever raised a dispute can end it, and the page lets them whenever they lead the team.
  While they do, its milestone can't be firm, or become delivered, on the delivery that they dispute.
- A reliance that a lead had when they lost their team can't go without their answer. Whenever they
  lead that team, its milestone isn't firm until they've given one or the reliance is back.
- Accept all never adds or drops a reliance, ends a standing objection or a dispute, or saves what
  one of its single Accepts would have been stopped from saving. Its message never counts an
  acceptance that wasn't saved.
- No milestone relies on itself, directly or through others.
- No milestone is added for a month that has already ended, or moved to one.
- A milestone is never deleted or moved to another team, and its history is never rewritten.

## Other rules

### People and teams
- A team has one lead, and one person may lead several teams.
- A team can't take another's name, and an invitation can't take another person's, even one who's
  invited or disabled. Case and spaces at the ends don't count. People who share a name keep it.
- Nobody's name can be changed once they've joined. Every admin who's added by the settings is
  called Admin.
- Someone can be given a team before they've joined. Teams then says that they haven't, and so does
  Status while anything is waiting for them. Their invitation can't be withdrawn until their team
  has another lead.

### Milestones
- A title has up to 60 characters, a team's name 40, and a sentence or a note 300. No text that's
  required can be just invisible characters.
- A month has ended once it has in every time zone. A promise can be for up to five years ahead.
- A promise's wording includes its title and its inner spacing, but not spaces at the ends.
- A reason is refused unless it comes with a change. A changed promise is shown with the reason for
  its latest change only, and its history has the others.
- Any planned milestone can be withdrawn. One that's only overdue, or shaky from further back, can
  be delivered. If a question of its own stops that, the refusal names one such promise.
- A delivered or withdrawn milestone is finished. It can't be changed, and relies on nothing, until
  its lead reopens it. Its reliances then come back, so they still count when a loop is looked for.

### Accepting and objecting
- A milestone may rely on another of its own team's. Its lead then accepts their own changes too,
  and can dispute their own delivery.
- A promise that's due too late can be accepted, but that doesn't make the milestone firm.
- A promise that's changed back is covered by its old acceptance. Whoever accepted the version in
  between is asked again.
- A question shows the promise as it stands, beside the one that the milestone's lead last accepted
  for it if they differ, however many have led the team since. Failing that, it's beside the one that
  anyone accepted last, if that differs. Everyone who sees the question sees the same two.
- Delivering or reopening a milestone doesn't undo an acceptance. For objections, waits and mail it's
  a change, so whoever then has a question about it is asked afresh.
- Every answer about a reliance, but an acceptance or a reply to an objection, is refused if the other
  milestone has changed in any way since the lead saw it. A reply is refused if what it answers has
  changed. Each answer adds a line to the history of the milestone that relies.
- A lead can object to a promise that's in question, unless the question is a dispute or a dropped
  reliance. The milestone then waits for whoever made the promise. Their reply passes the question
  back, after which the lead may object again.
- An objection lapses for good if that milestone changes again, or if whoever raised it accepts,
  stops relying or no longer leads. It's only set aside while their own milestone is finished, or has
  moved late enough. If they reopen that or move it back, the promiser is asked again.

### Accept all
- The inbox offers it, with their number, when two or more reliances in any of the lead's teams wait
  for their acceptance, because a promise has changed or they're the new lead. It leaves out one on
  which their objection stands, even after a reply.
- One press accepts them, with no dialog, and a message gives the number. Each has its own line of
  history, and what follows is as after a single Accept.
- It saves all that the button counted, or nothing. It's refused if by then one of those promises
  has another wording or month, or the button would no longer cover one of those questions. A
  question that the page hadn't shown is left for later.
- The next press is stopped once if what the button covers changes on the screen, or if a single
  Accept that it covers would be stopped, even for a change that came before the button did or while
  another answer was being saved. The lead's own answers in that tab never stop it, but one that they
  give in another tab does. One stop does for all the changes so far. A change stops counting if the
  lead answers something else, ten minutes or more after it was shown.

### Disputed deliveries
- A lead who has accepted a delivered promise as it stands can dispute it, with a sentence, for one
  of their milestones. That and everything further along then wait for the promiser. The promise
  stays delivered, and is marked as disputed while any dispute of it counts.
- The promiser replies or reopens it. A reply, or delivering it again, passes the question back, and
  the lead may then dispute again.
- A dispute counts while whoever raised it leads the team, their milestone is planned and relies on
  the promise, and that is delivered. Otherwise it's set aside. Any other question about that
  reliance comes first. When it comes back to the promiser, they're mailed and their wait restarts.
- It ends only when they confirm receipt, stop relying or agree to drop, and not when they accept.
  Confirm receipt ends just the dispute, and mails nobody. They may raise a new one afterwards.
- A milestone's screen shows each dispute of its current lead's that hasn't ended, and says if it's
  set aside. So does a question in the inbox. Only that lead has Confirm receipt, whoever's turn it is.

### Handovers
- A new lead is asked about each promise that their team relies on. A returning lead's own
  acceptances count again, unless another lead has replaced them. A disabled lead's acceptances count
  until their team is handed over.
- A reliance that someone else dropped while a lead was away is that lead's question whenever they
  have the team and the milestone is planned, even if they had left it finished. It shows who dropped
  it last, doesn't count towards loops, and is asked afresh if the promise changes. They rely on the
  promise again or agree to drop it, and their agreement doesn't answer for another lead who had it.
- The one mail at a lead's return names each milestone that others finished meanwhile and that's still
  finished, and who did it, even if nothing needs an answer. A manager who takes back their own team
  gets that too, though not its questions.
- A lead who lost their team under a release that didn't note it gets neither those questions nor
  that news.

### Missed months
- From the moment its month ends, a planned milestone is overdue. It and everything further along
  then wait for its current lead. That's one question, however many rely on it, and gives them
  nothing to answer or object to.
- The lead answers by delivering, moving or withdrawing it. It can be reworded, or reopened, without
  moving its month, and neither is an answer.
- Within an hour of a month's end, or of the next start if the server was down, each lead with a
  newly overdue milestone, or one further along, gets one mail that names those promises. Restarts
  and later months don't repeat it, and reopening a milestone whose month has ended doesn't send it.

### Mail and waits
- A lead gets one mail when someone else's action needs their answer, even if that's an Accept all.
  A delivery is also mailed to each other lead whose planned milestone relies directly on it, in one
  mail with any question. A mail leaves out what's been settled or reopened before it goes.
- No mail about the roadmap goes to a lead whose account is disabled, or who hasn't joined. When
  they join, their questions are in their inbox, and missed mail isn't sent.
- A lead's wait is counted from the latest action that needed their answer, or from when their own
  raised the question. Rewording their milestone, or an acceptance that leaves them with a question,
  doesn't restart it. For a missed month it runs from its end, or a later handover or reopening.

### The screens
- The board hides what was delivered for an earlier month and isn't disputed, and what's withdrawn
  and no longer relied on, until someone asks to see what's finished.
- Only shaky leaves just the shaky milestones and what they directly rely on, even if that's
  finished, and hides empty rows. Show finished makes no difference while it's on.
- Red arrows are drawn over amber, and amber over grey.
- From 360 px up, every question can be read in full, and a milestone's screen and its dialogs don't
  scroll sideways. A long word is broken to fit, and the bar shortens a long name.
- Picking from Rely's search, or closing it, gives no warning of lost text. A reload forgets it.

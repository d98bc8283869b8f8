# Notes

## Open questions
The brief is silent on these. Each says what the app does today. The first three can do harm, so they
need the owner's answer before a release.

- **Can a manager settle a lead's question by borrowing their team?** Yes. They can make themselves
  its lead, stop relying on the changed promise or mark the milestone delivered, and hand the team
  back. All that was shaky turns firm, the lead isn't told, and only the history shows it. They can
  also invite a second account with the lead's name. The alternatives are that nobody may appoint
  themselves, or that a lead confirms what was dropped while they were away.
- **Can a delivered milestone be shaky?** No, since it no longer relies on anything. Its lead's word
  is enough, even while it's shaky or months early, and what relies on it then turns firm. The
  alternative is to refuse that until its questions are answered.
- **Is a lead mailed before they've joined?** Yes, with the promises' wording, even once their
  invitation has expired. So a mistyped address keeps getting them, and Status doesn't say that the
  lead has never signed in. The alternative is to mail only those who have joined.
- **Does an acceptance outlast its lead?** No. A new lead never saw those promises, so they're asked
  about each one. Otherwise a manager could take a team, accept for it, and hand it back. If a
  lead gets their team back, their own acceptances count again, unless another has replaced them.
  They then see what that lead accepted, and not what they did. A disabled lead's acceptances count
  until their team is handed over.
- **What if a promise changes and then changes back?** An acceptance is of words and a month, so it
  counts again. Whoever accepted the version in between is asked again.
- **Is a milestone's title part of its wording?** Yes, since a new title can change what it means.
- **Does a month that has passed make a milestone shaky?** No. It's marked overdue until its lead
  delivers, moves or withdraws it.
- **Is a promise that's delivered early still too late?** Yes, since its month still counts. Its
  lead has to reopen and move it. The alternative is to count the month of its delivery.
- **Is a change of spacing inside a sentence a change?** Yes, though the two sides then read alike.
- **Is delivering or reopening a milestone a change, for objections, waits and mail?** Yes. Whoever
  still has a question about it is asked afresh. It doesn't undo an acceptance.

## Rules that always hold

### Who may see and do what
- A visitor sees only the sign-in form. Nobody joins without an invitation.
- Everyone who is signed in sees the whole roadmap and its history.
- Only managers and admins see email addresses, invite people, add teams and choose their leads.
  Only admins give roles.
- Only a team's lead can add its milestones, change them, or say what they rely on. Being a manager
  or an admin doesn't allow any of that.

### Promises
- An acceptance covers only the wording and month that the lead saw.
- Nobody can accept for a lead, or object or reply in their name.
- A milestone is firm only when everything it relies on is firm, accepted as it stands and due no
  later. So a changed promise makes everything further along shaky.
- Every shaky milestone is waiting for someone's answer.
- No milestone relies on itself, directly or through others.
- No milestone is added for a month that has already ended, or moved to one.
- A milestone is never deleted or moved to another team, and its history is never rewritten.

## Other rules
- A team has one lead, and one person may lead several teams. No two teams have the same name.
- Two people may have the same name, and nobody's can be changed once they've joined. An admin who's
  added by the settings is called Admin.
- A month has ended once it has in every time zone. A promise can be for up to five years ahead.
- An overdue promise can be reworded, or reopened, without moving its month.
- A delivered or withdrawn promise can't be changed, but its lead can reopen it.
- A title has up to 60 characters, a team's name 40, and a sentence or a note 300.
- A title, a sentence, a name, an objection or a reply can't be just invisible characters.
- A milestone may rely on another of its own team's. Its lead then accepts their own changes too.
- A promise that's due too late can be accepted, but that doesn't make the milestone firm.
- Spaces at the ends of a title or a sentence are dropped, so they aren't a change.
- A reason is refused unless it comes with a change. A changed promise is shown with the reason for
  its latest change only, and its history has the others.
- A delivered or withdrawn milestone relies on nothing. Reopening it brings its reliances back, so
  those still count when a loop is looked for.
- A lead can object to a promise that's in question, and the milestone then waits for whoever made
  it. Their reply passes the question back, after which the lead may object again.
- An objection or a Stop relying is refused if the other milestone has changed in any way since the
  lead saw it, as by being withdrawn or reopened.
- An objection lapses if that milestone changes again, or if whoever raised it accepts, stops
  relying or no longer leads. It doesn't come back after that.
- An objection is only set aside while the objector's own milestone is finished, or has moved late
  enough. If they reopen it or move it back, the promiser is asked again.
- A lead gets one email when someone else's change, withdrawal, objection, reply or handover needs
  their answer, unless their account is disabled.
- A lead's wait is counted from the latest of those, or from when their own action raised the
  question. Rewording their milestone, or accepting a promise that's too late, doesn't restart it.
- The board hides what was delivered for an earlier month, and what's withdrawn and no longer relied
  on, until someone asks to see what's finished.
- A lead's invitation can't be withdrawn until their team has another lead.

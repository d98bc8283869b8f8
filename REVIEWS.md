# Reviews

## 8 January 2027, at dd0cc55

I tried the built server, its page in Chromium at desktop and phone widths, and scenes:
- Visitors, other leads and admins calling Accept all, 110,000 repeated offers in one request, and 60 races of three presses against a change or an objection.
- Double clicks, stale dialogs, slow requests, a lost reply across a restart, a killed server, a page that's open as a month ends, and data from the release at 7a35348.
- Odd text, the first and last months allowed, and a mail relay that hangs, is down or refuses one lead.
- A handover of 2,100 reliances. The inbox was drawn in under 5 s, and Accept all took under 1 s.

I found three bugs. I saw no lost rows, no panic, no leak and no wrong standing.

Below, as in the ticket, Ann leads API and Auth, and Bo leads App and Docs. App relies on API and Auth, and Docs on API. Meg is a manager.

### Bugs

**1. Accept all isn't stopped by a change that arrives while the lead is saving another answer.**
- Input: Ann rewords API to "API has refunds.", and rewords Auth. Bo opens his inbox, reads it, and presses the single Accept for Auth. Before that request reaches the server, Ann rewords API to "API has no refunds." Five seconds later Bo presses "Accept all 2". A delay of 0.3 s on his requests was enough in Chromium. In a scene, use `tab.set_network(:late_request(2s))`.
- Right answer: that press saves nothing, and tells him of the change. NOTES.md says "If someone else changes what the button covers while it's on the screen, the next press is stopped once, as with a single Accept."
- What it did: it said "2 accepted.", and saved "API has no refunds." in Bo's name for App and Docs. The cards had been redrawn with that wording, but nothing warned him. After the same steps, a single Accept for API is stopped. So is Accept all, if the change is drawn before he presses for Auth.

**2. The page has no Confirm receipt for two kinds of dispute that are set aside.**
- Input: Ann delivers API, and Bo disputes that for App. Then either Bo withdraws App, or Meg takes his team, stops App relying on API, and gives the team back. API has now arrived, and Bo wants to say so.
- Right answer: he can confirm receipt. NOTES.md says that he may "whenever they lead the team, even if the dispute is set aside or another question comes first."
- What it did: the button isn't in his inbox, or on App's or API's screen, though the server takes the call if it's sent by hand. To get the button he has to reopen App, or rely on API again. Either mails Ann "Mobile hasn't received that", and makes App and what follows wait for her. The dropped reliance's card doesn't show the dispute either, so "Rely again" brings it back with no warning.

**3. A title, a sentence or a name can still be invisible.** This one is minor.
- Input: a milestone whose title and sentence are each just U+2800, the blank Braille pattern, which people paste to get an empty name. Or an invitation with that name.
- Right answer: it's refused, as U+3164 is. NOTES.md says that these "can't be just invisible characters."
- What it did: it saved them. The board has a card with no title, and Bo's inbox says "Platform has changed   since Bo accepted it."

### For the owner to decide

I saw each of these. NOTES.md or README.md allows most of them, but they could hurt someone.

1. **Should a returning lead see what they last accepted?** While Meg has Bo's team, Ann cuts Auth down and Meg accepts. Back in charge, Bo is told only "Meg accepted Auth, but no longer leads Mobile", with no old and new side by side. Accept all covers that, so he can easily take the smaller promise for the one that he knew.
2. **May a manager deliver over a lead's dispute?** Bo disputes API for App. Meg takes his team, presses Accept all, delivers App and gives the team back. App stays delivered, and API is no longer marked as disputed. Bo is mailed "Meg delivered App while you were away", which doesn't mention his dispute.
3. **Should Accept all be stopped in two more cases?** It went through after Ann had reworded a promise on Bo's open inbox, if the button only appeared after that change. It also did if he first answered another question, more than ten minutes after the change. A single Accept goes through in that second case too.
4. **Should those who rely on a delivery hear that it's been reopened?** Ann reopens API after its month has ended. App and what follows turn shaky, and nobody is mailed. If she reopens a disputed API before its month ends, App turns firm, and can be delivered.
5. **Should mail outlast a long outage?** With the relay down for 71 hours, Bo's mail arrived afterwards. After 74 hours it didn't, and nothing that he or a manager can read says so.
6. **Should a change of spacing be marked, or not count?** Ann replaces a space with a line break. Bo is asked to accept, and the two sides look the same, with nothing marked.
7. **Should look-alike names be refused?** "Bo" with a zero-width space can be invited beside "Bo", and "Bo  Li" with two spaces beside "Bo Li". Teams can be doubled with a second space too.
8. **Should one lead's mail be limited?** Ann's 200 rewordings in a few seconds sent Bo 200 mails.
9. **Is any team still on loan from before handovers were noted?** If Meg took Bo's team under such a release, she can still drop a reliance and give it back. His milestone is then firm, and he isn't asked.

## 8 January 2027, a second look, at b90c859

The code is as it was above, so those three bugs are still open. I tried what that review didn't list, mostly on the built server and in Chromium:
- README.md's steps for starting, on a fresh clone.
- Each roadmap screen at four widths, with long titles, links and Hebrew. Rely by mouse, touch and keys, the status table's search and team filter, twelve awkward comparisons, and three time zones.
- Back with a dialog open, nine tabs, two managers in one form, and a session or a team that's lost while typing.
- Invitations, resets, odd addresses, two admins disabling each other, a post from another origin, and control characters in mail.
- A journal that's cut short, damaged, missing, linked or in use by another server.
- 100 leads and 1,000 milestones, with every reliance in question, and a history of 1,000 changes. No screen took much over 3 s.

I found three more bugs. I saw no lost rows, no panic, no leak and no wrong standing. Backups are still untried, since this machine lacks the tool that `stet deploy docker` needs.

The people and milestones are the ticket's again. API is due in April, and App and Docs in June. Cy's Launch relies on App.

### Bugs

**1. After a slip, a milestone's screen doesn't fit a phone, and its questions are cut off.**
- Input: Ann moves API to August, and opens API on a phone that's 390 px wide. Or Cy opens Launch.
- Right answer: the screen fits, as it did before the move, and the sentences under "Relied on by" and "In question further back" can be read in full.
- What it did: each sentence stayed on one line, and the page grew to 591 px. Launch's ends at "after A…", however far it's scrolled. The Shaky badges and the bar with Roadmap and Inbox were off the screen. "Change the promise" opened a dialog 557 px wide, with its warning cut off and Save out of sight.
- A desktop has it too, with longer titles. At 1,280 px, "Billing API v2" and "In-app upgrades" were enough to cut the sentence short. With titles of about 60 characters, it ran through History, and the page was 1,788 px wide.

**2. Started as README.md says, the app prints invitation links that open a blank page.**
- Input: on a fresh clone, run README.md's `stet run --watch` command. Sign in on port 8081, invite Ann, and open the link that's printed.
- Right answer: "Choose a password". That link is README.md's way for the leads to join.
- What it did: the link was for port 8080, where the page stayed blank, with no message. It worked once I had changed the port to 8081 by hand. Links work without `--watch`, and on the built server.

**3. Searching for a promise to rely on gives a false warning of lost work.**
- Input: Cy presses "Rely on a promise", types "auth", and clicks or taps Auth. He then presses "Accept and rely on it".
- Right answer: no warning, since nobody has changed anything and nothing is lost. There's none if he picks with Enter, or without searching.
- What it did: as he picked Auth, it said "This page has changed, and your text may not have been saved. You had typed: “auth”". The reliance was saved, but the warning was still there 20 s afterwards. It did that each time.

### For the owner to decide

I saw each of these, and no rule forbids them.

1. **Should a returning lead be told that their own promises were changed?** Bo accepts API for July, and objects that App needs it in June. Meg takes his team, moves App and Docs to July, and adds "also does billing" to App. Cy accepts that, and she gives the team back. Everything is firm, and Bo's objection has gone. He has no question and no mail, though App's new promise is shown under his name. Ann isn't told either if Meg reopens a promise that she had withdrawn, which makes it firm again.
2. **Should Rely warn of a disputed delivery?** While Bo disputes API, Cy is offered it as "Platform promises", with nothing to say that it's delivered or disputed. Rely does warn of a promise that's shaky.
3. **Should Rely say when it has left matches out?** It lists the 50 soonest, with no sign of more. With 60 earlier milestones whose sentences mention the billing API, a search for the exact title "Billing API" didn't list that milestone.
4. **Should inviting someone again keep their role?** An admin invites Dee as a manager, and later types her name and address again to send a new link. The form starts at "member", so she becomes one, with no warning.
5. **Should characters that reverse text be refused?** A sentence that's saved as "Limit is 91 seats", with U+202E and U+202C round the number, is shown to the accepting lead as "Limit is 19 seats".

# Reviews

## 8 January 2027, at dd0cc55

I tried the built server, its page in Chromium at desktop and phone widths, and scenes:
- Visitors, other leads and admins calling Accept all, 110,000 repeated offers in one request, and 60 races of three presses against a change or an objection.
- Double clicks, stale dialogs, slow requests, a lost reply across a restart, a killed server, a page that's open as a month ends, and data from the release at 7a35348.
- Odd text, the first and last months allowed, and a mail relay that hangs, is down or refuses one lead.
- A handover of 2,100 reliances. The inbox was drawn in under 5 s, and Accept all took under 1 s.

I found three bugs. I saw no lost rows, no panic, no leak and no wrong standing.

Below, as in the ticket, Ann leads API and Auth, and Bo leads App and Docs. App relies on API and Auth, and Docs on API. Meg is a manager.

### Bugs

**1. Accept all isn't stopped by a change that arrives while the lead is saving another answer.**
- Input: Ann rewords API to "API has refunds.", and rewords Auth. Bo opens his inbox, reads it, and presses the single Accept for Auth. Before that request reaches the server, Ann rewords API to "API has no refunds." Five seconds later Bo presses "Accept all 2". A delay of 0.3 s on his requests was enough in Chromium. In a scene, use `tab.set_network(:late_request(2s))`.
- Right answer: that press saves nothing, and tells him of the change. NOTES.md says "If someone else changes what the button covers while it's on the screen, the next press is stopped once, as with a single Accept."
- What it did: it said "2 accepted.", and saved "API has no refunds." in Bo's name for App and Docs. The cards had been redrawn with that wording, but nothing warned him. After the same steps, a single Accept for API is stopped. So is Accept all, if the change is drawn before he presses for Auth.

**2. The page has no Confirm receipt for two kinds of dispute that are set aside.**
- Input: Ann delivers API, and Bo disputes that for App. Then either Bo withdraws App, or Meg takes his team, stops App relying on API, and gives the team back. API has now arrived, and Bo wants to say so.
- Right answer: he can confirm receipt. NOTES.md says that he may "whenever they lead the team, even if the dispute is set aside or another question comes first."
- What it did: the button isn't in his inbox, or on App's or API's screen, though the server takes the call if it's sent by hand. To get the button he has to reopen App, or rely on API again. Either mails Ann "Mobile hasn't received that", and makes App and what follows wait for her. The dropped reliance's card doesn't show the dispute either, so "Rely again" brings it back with no warning.

**3. A title, a sentence or a name can still be invisible.** This one is minor.
- Input: a milestone whose title and sentence are each just U+2800, the blank Braille pattern, which people paste to get an empty name. Or an invitation with that name.
- Right answer: it's refused, as U+3164 is. NOTES.md says that these "can't be just invisible characters."
- What it did: it saved them. The board has a card with no title, and Bo's inbox says "Platform has changed   since Bo accepted it."

### For the owner to decide

I saw each of these. NOTES.md or README.md allows most of them, but they could hurt someone.

1. **Should a returning lead see what they last accepted?** While Meg has Bo's team, Ann cuts Auth down and Meg accepts. Back in charge, Bo is told only "Meg accepted Auth, but no longer leads Mobile", with no old and new side by side. Accept all covers that, so he can easily take the smaller promise for the one that he knew.
2. **May a manager deliver over a lead's dispute?** Bo disputes API for App. Meg takes his team, presses Accept all, delivers App and gives the team back. App stays delivered, and API is no longer marked as disputed. Bo is mailed "Meg delivered App while you were away", which doesn't mention his dispute.
3. **Should Accept all be stopped in two more cases?** It went through after Ann had reworded a promise on Bo's open inbox, if the button only appeared after that change. It also did if he first answered another question, more than ten minutes after the change. A single Accept goes through in that second case too.
4. **Should those who rely on a delivery hear that it's been reopened?** Ann reopens API after its month has ended. App and what follows turn shaky, and nobody is mailed. If she reopens a disputed API before its month ends, App turns firm, and can be delivered.
5. **Should mail outlast a long outage?** With the relay down for 71 hours, Bo's mail arrived afterwards. After 74 hours it didn't, and nothing that he or a manager can read says so.
6. **Should a change of spacing be marked, or not count?** Ann replaces a space with a line break. Bo is asked to accept, and the two sides look the same, with nothing marked.
7. **Should look-alike names be refused?** "Bo" with a zero-width space can be invited beside "Bo", and "Bo  Li" with two spaces beside "Bo Li". Teams can be doubled with a second space too.
8. **Should one lead's mail be limited?** Ann's 200 rewordings in a few seconds sent Bo 200 mails.
9. **Is any team still on loan from before handovers were noted?** If Meg took Bo's team under such a release, she can still drop a reliance and give it back. His milestone is then firm, and he isn't asked.

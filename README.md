# Roadmap of Promises

A roadmap built from what teams have promised one another. A lead promises a milestone for a month, and accepts the promises that it relies on. When one of those changes, they see the old and the new side by side, and everything further along is shaky until they've answered. They can accept, object, move their own month or stop relying on it. Accept all, in the inbox, answers in one press those that only need accepting. A milestone that misses its month is shaky until its lead delivers, moves or withdraws it, and a lead who hasn't received a delivery can dispute it. A lead who gets their team back sees what has changed since they last accepted each promise, is asked about each reliance that someone else dropped meanwhile, and told what was delivered or withdrawn. Managers see what's firm, and whose answer the rest is waiting for.

## Starting it

    ADMIN_EMAIL=you@example.com ADMIN_PASSWORD=choose-a-password stet run --watch

Open http://127.0.0.1:8081 and sign in. Invite the leads under People, and give each a team under Teams. `stet run` prints the mail, with each invitation's link. Without those two settings the server starts, but nobody can sign in to a new one. Admins give roles, and can demote or disable each other.

An invitation can't have another person's name, but look-alike names can get through, such as "Bo" with a Cyrillic о or an invisible character. People shows the address behind each name.

    stet test --scripts    # runs the tests, which need Node 22.15 or later, Python 3 and Chromium
    stet prove             # proves the claims
    stet accept            # records the saved types, after they change

## What's proved

The proofs are about the server. They have these limits in common:
- They take Stet's store and sign-in on trust, and say nothing about a call that panics or never ends.
- The page is only tested. That includes drawing what the server sends, and sending back what it showed, for just the button that was pressed.
- "Lead" means whoever leads the team at that moment. A manager can make that anyone, including themselves.
- "Allowed" means that the action's own checks let it through. It could still be refused for its size, or by one of the checks in the next section. That it isn't is only tested.
- Some answers need the milestone to be "unchanged" since the lead saw it. The proofs go by its revision, and that each change gives it a new one is only tested.
- Working out the current month is only tested.

Of every action, including any that's added later:
- Only a team's lead can add or change its milestones, or say what they rely on. Only a manager or an admin can add or change a team.
- An acceptance is saved in the name of whoever gave it, and is of the promise as it stood then. Nobody can object, dispute or reply for a lead.
- An action that adds or drops a reliance changes no other. One that changes a milestone or a team changes no reliance.
- When a lead loses a team, the reliances that it had are remembered for them. Each is only forgotten when that lead, back in charge, stops relying or agrees to drop it. A dropped reliance is saved with the name of whoever dropped it.
- Only whoever raised a dispute can end it, while they lead the team, by confirming receipt, ceasing to rely or agreeing to drop. It can be set aside without them, as while someone else has their team or the promise is reopened.
- No milestone becomes delivered while one of its own reliances is in question, or is disputed by its lead, or was dropped while that lead was away and still needs their answer. An earlier lead's disputes and questions don't stop it.
- No milestone comes to rely on itself, directly or through others.
- No team or milestone is deleted, and no milestone changes teams.
- A delivered or withdrawn promise keeps its title, wording and month until it's reopened. That a delivered one can't be withdrawn without reopening it is only tested.
- No milestone is added for a month before the current one, or moved to one. An overdue one can still be reworded or reopened.
- A line of history names whoever acted, and is never changed or removed. There's a line for each acceptance, each reliance that's dropped, each Agree to drop and each dispute that ends. That other actions add one is only tested.

Of Rely, Accept and Stop relying:
- These and Accept all are the only actions that change a reliance, unless one is added to src/state.stet itself.
- Each leaves alone every reliance but the one that it names.
- Rely and Accept are allowed exactly when the user leads the milestone, it's planned, and the promise is as they saw it and isn't withdrawn. Rely also mustn't make a loop, and Accept needs the reliance to be there.
- Afterwards, the saved acceptance has the title, wording and month that they saw. That a new lead's Accept replaces the old lead's acceptance of the same promise is only tested.
- Stop relying is allowed exactly when the user leads a planned milestone that has the reliance, and the other milestone is unchanged. The reliance is then gone.

Of Accept all, which is sent a list of questions:
- It never adds or drops a reliance. It leaves alone every dispute, every objection that stands, and every reliance that isn't on the list.
- It's allowed exactly when each question is listed once, is about a planned milestone that the user leads, and waits for their acceptance with no objection standing. Each promise also has to be as they saw it, and not withdrawn.
- It then saves each acceptance in their name and as they saw it, and returns their number. Which questions the inbox puts on the list, and that the message shows that number, are only tested.

Of a lead's other actions:
- Agree to drop is allowed exactly when the lead has that question, and the other milestone is unchanged. It settles just that question, and only for them.
- A dispute counts as soon as it's raised. When a dispute, an objection or a reply is refused is only tested.
- Confirm receipt is allowed exactly when the user leads the milestone and raised the dispute, and the other milestone is unchanged. It ends just that dispute.
- A planned milestone's lead is allowed to withdraw it exactly when it's unchanged. Mark delivered also needs none of its own reliances to be in question. Being overdue stops neither. That it's then saved as withdrawn or delivered, and that a refusal names a promise, are only tested.
- When a lead changes a promise, the one that the server answers with is saved, and so is any reason that they gave. That it's the promise that they typed is only tested.

Of the mail: apart from invitations and the accounts' other codes and links, a mail is only sent after finding an account that has joined. That it goes to that account's address, that it skips a disabled account, and that an invitation has nothing of the roadmap, aren't proved.

Of what the server sends to the screens, given that the saved roadmap has no loop:
- A planned milestone is firm exactly when all of these hold:
  - It isn't overdue.
  - Its lead has accepted everything that it relies on, as it stands.
  - Each of those is either firm and due no later, or delivered and not disputed for this milestone by its lead.
  - No reliance that was dropped while its lead was away still needs their answer.
- So nothing behind a firm milestone, however far back, is withdrawn, changed, overdue, still due after it, disputed by a lead along the way, or dropped without an answer. A delivered milestone has nothing behind it.
- A milestone is marked overdue exactly when it's planned for a month before the current one. Marking a delivery as disputed is only tested.
- A planned milestone is waiting for someone exactly when it's shaky. Who that is, is only tested.
- All that is proved for the board, the status table, the inbox's questions, and a milestone and what it relies on, on its own screen. The other lists use the same proved function, and have no claim of their own.
- The board is sent every milestone, and the status table every planned one. A planned milestone's screen is sent all its reliances, and the dropped ones that its lead has to answer. Each comes with the promise that was last accepted and the one that stands now.
- A milestone's screen is sent a dispute for just the promises that its current lead disputes, even if that's set aside, and a question in the inbox has its own. That it has the right sentence, and that the page offers Confirm receipt with it, are only tested.
- If a reliance there or in the inbox also comes with its lead's own earlier acceptance, the milestone's history has a line in which that lead accepted that promise. That it's sent whenever it should be, that it's their last, and the name and date above it, are only tested.

## What's checked as it runs

- The rules of every action above are checked again before a change is saved. The check for loops shares no code with Rely's refusal, and also runs at a start on rows that another release saved. It's proved to miss no loop there. That it's run for each new reliance, and passes a roadmap that has no loop, is only tested.
- Five rules are checked on every change, and aren't proved: an action that saves acceptances adds no lines of history but theirs, only a manager can set someone else's name, only a handover notes when a lead lost their team, only a milestone's lead's actions note when its waits began, and a month is only noted as ended once it has.

## What's only tested

- Which questions an inbox lists, which promises Rely offers, whose answer is awaited, since when, who is mailed, what a returning lead is told, when an objection lapses, whose turn it is in a dispute, and the board's arrows. Runs of 100 to 150 drawn actions go to the real server, with handovers, Accept all, dropped reliances, disputes, months that end, a lead who joins late, disabled accounts, stale promises and restarts, and each step is compared with a model of NOTES.md. The runs have up to six milestones. A few also compare the standings on the screens, and shorter ones move the server's clock both ways.
- That visitors and people who have left learn nothing of the roadmap, and that only managers and admins see email addresses. No table is `Private`, since everyone who is signed in may read every row.
- That a month's end is mailed once, through restarts, outages and a clock that's wrong. As with any mail, a crash just as the relay takes it can send it twice.
- That Accept all is stopped whenever a single Accept would be. Drawn runs compare two leads' open inboxes, where one presses Accept all and the other each Accept.
- That an invitation can't take another person's name.
- That a milestone's screen, its dialogs, the inbox and Status fit, with the longest names and titles. Chromium measures them at widths from 360 to 1,280 px.
- The screens, the mail and the accounts, with stale screens, races, lost replies and crashes.
- The built server, on a chain of 1,000 milestones. The roadmap's queries, a change, a delivery, a handover and a month's end are also held to a limit on their work, on six shapes of 10,000 reliances, standing, dropped or overdue. So is each step of a dispute, on three shapes in which all are disputed, and an Accept all of all 10,000.

Each query reads the whole roadmap. With 1,000 milestones and 3,000 reliances, one took 10 to 120 ms, and Chromium drew the board in under 2 s. An Accept all of 10,000 of the longest promises took about a second, during which other changes wait. Its request can have up to 20 MB, of which those took 16. Nothing limits how many milestones, changes or mails one lead can cause.

## Reading the code

NOTES.md has the rules in plain words, and the open questions. src/state.stet has the saved data and its rules, and src/access.stet says who may do what. src/brief.stet defines firm for the proofs, src/firmness.stet works out what's firm, and src/survey.stet whose answer is needed. src/offers.stet is Accept all, and site/src/accept_all.stet stops it after a change. src/month_ends.stet is the hourly job that mails a missed month, src/loops.stet keeps loops out, and src/model.tests is the model. The page starts in site/src/app.stet. src/helpers/company.tests has a realistic roadmap, which `stet eval src/main.stet` can open as `company()`.

The page uses Stet's look, data table, combobox, dialogs, toasts, tooltips and icons. It leaves out these parts:
- extra/diff_view. Its side-by-side view is for files of numbered lines, and its prose view is inline, with a count of changed paragraphs. A promise is one sentence, so its two sides are drawn from `diff.words`.
- extra/data_table and extra/zoomable, for the board. Its arrows need exact positions, and its months and teams have to stay in view as it scrolls.
- extra/sortable. Dragging a card to another month would change a promise too easily.
- extra/tree_view. Reliances meet again, so they aren't a tree.

## Putting it online
Stet's pages are experimental, and `stet doc KNOWN.pages` lists their known bugs.

For a hosting service, run `stet release --verify --target x86_64-linux-gnu` and then `stet deploy docker`, which adds a Dockerfile and out/backup. Ship everything in out/, and give it these settings. `stet doc DEPLOY BACKUPS` has the rest.
- HOST=0.0.0.0 serves other machines, and PORT is 8080 by default. HOSTS lists the names that people call it by, separated by commas, such as notes.example.com or a router's nas.lan or nas.fritz.box. The server refuses any other, apart from an address or a local name such as localhost.
- STET_BEHIND_PROXY=https says that a proxy in front of it handles TLS. With no proxy, as on a local network, set it to `none`. Passwords and cookies then travel unencrypted.
- DATA is the folder that it saves in, which has to be on a disk that lasts. After the first start, set DATA_THERE=1, so that it won't start empty if that disk is missing. Back it up with `out/backup --from FOLDER --to NEW_FOLDER`, and never with cp.
- ADMIN_EMAIL and ADMIN_PASSWORD add an admin. Use an address that's yours, since its mail can reset the password. If no admin can sign in, a new address adds another.
- SMTP is the mail relay's HOST:PORT, and SMTP_LOGIN is user:password@HOST if it needs a login. MAIL_FROM is the sender's address, and SITE_URL is where a mail's links lead.

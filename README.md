# Roadmap of Promises

This is a web app for teams that depend on one another. Each team's lead promises milestones, with a month and a sentence that says what will be delivered. A lead who relies on another team's milestone accepts its promise. If that promise changes, they're shown the old one beside the new, and their milestone and everything further along are *shaky* until they answer. They can accept the change, object to it, move their own month or stop relying on it. Managers see which milestones are *firm*, and whose answer the rest are waiting for.

A milestone is also shaky if it misses its month, or if its lead disputes a delivery that it needs. When a team changes hands, its new lead has to accept for themselves. NOTES.md has the rules in full.

## Trying it

Start an empty server. It saves in the folder data/, and prints its mail instead of sending it.

    ADMIN_EMAIL=you@example.com ADMIN_PASSWORD=choose-a-password stet run

1. Open http://127.0.0.1:8080, and sign in with that address and password.
2. Under **People**, invite Ann at ann@example.com, and Bo at bo@example.com. The server prints a link for each.
3. Under **Teams**, press **New team** to add Platform, led by Ann, and then Mobile, led by Bo.
4. Open Ann's link, set a password, press **Sign in with it**, and sign in as her. Press **New milestone**, and promise "API" for next month, with the sentence "Orders and refunds work."
5. Do the same with Bo's link, and promise "App" for the month after that. On App's screen, press **Rely on a promise**, pick API, and press **Accept and rely on it**. App is firm.
6. Sign out, and sign in as Ann. Open API, press **Change the promise**, and save it as "Orders work." The roadmap now shows App as shaky, and **Status** says that it's waiting for Bo.
7. Sign in as Bo again. His **Inbox** has the two promises side by side. Press **Accept**, and App is firm again.

While you work on the code, `--watch` restarts the app after each edit. It serves port 8081, so two more settings make the mail's links lead there:

    ADMIN_EMAIL=you@example.com ADMIN_PASSWORD=choose-a-password SMTP=log SITE_URL=http://127.0.0.1:8081 stet run --watch

These commands check a change. With `--thorough` on the first two, they take about half an hour.

    stet test --scripts    # runs the tests, which need Node 22.15 or later, Python 3 and Chromium
    stet prove             # proves the claims
    stet accept            # records the saved types, after they change

## Limits

- U+2800, the blank Braille pattern, passes as visible text, and characters that reverse text are allowed. Names can also look alike, and People shows the address behind each.
- A returning lead isn't told that their own promises were changed or reopened, and a stand-in can deliver over their dispute.
- Reopening a milestone mails only those who then have a question. Mail is given up after about three days.
- Rely lists 50 matches at most. Pressing Back and then Forward, with its search open, warns of lost text.
- Inviting someone again sets their role afresh.
- Each query reads the whole roadmap, which takes up to about a tenth of a second with 1,000 milestones and 3,000 reliances. An Accept all of 10,000 takes about a second, and other changes wait for it. Nothing limits how many milestones, changes or mails one lead can cause.

## What's proved

The proofs are about the server. They take Stet's store and sign-in on trust, and say nothing about a call that panics or never ends. "Lead" means whoever leads the team at that moment, and a manager can make that anyone, including themselves.

**Nobody acts for a lead.** Only a team's lead can add or change its milestones, or say what they rely on, and only a manager or an admin can add or change a team. An acceptance, an objection, a dispute or a reply is saved in the name of whoever gave it. Only whoever raised a dispute can end it. A reliance that a lead had when they lost their team is remembered until they let go of it themselves. All this holds for any action that's added later too.

**An acceptance covers just what the lead saw.** Rely, Accept and Accept all save the title, wording and month that the page sent back, and are refused unless those still stand. They leave every other reliance alone. Accept all never adds or drops a reliance, or ends a dispute or a standing objection.

**Firm means what the spec says.** A planned milestone is sent as firm exactly when it isn't overdue, no dropped reliance needs its lead's answer, and its lead has accepted everything that it relies on as it stands. Each of those also has to be firm and due no later, or else delivered and not disputed for this milestone by its lead. Otherwise it's shaky, and names someone to wait for. This is proved for the board, the status table, the inbox, and a milestone and what it relies on. It assumes that the saved roadmap has no loop, which the server also checks.

**A milestone's screen leaves nothing out.** It's sent every reliance that counts, every dropped one that its lead has to answer, and every dispute of its lead's, which is marked as set aside exactly when it doesn't count. A reliance comes with an old promise whenever the one that was last accepted has changed, and any old promise is one that was really accepted.

**The record stays sound.** No milestone comes to rely on itself, is deleted, changes teams, or is promised for a month that has ended. None is delivered while one of its own reliances is in question, and a finished promise can't change until it's reopened. The history names whoever acted, is never rewritten, and has a line for each acceptance.

**A lead can answer.** Rely, Accept, Accept all, Stop relying, Agree to drop, Confirm receipt, Withdraw and Mark delivered each have a claim that says exactly when their own checks let them through. That nothing else then refuses them is only tested.

**Mail about the roadmap** is only sent after finding an account that has joined.

The rules about what may be saved are also checked on every change, in src/rules.stet. Five of them are checked there and aren't proved, such as that only a manager can set someone else's name.

## What's only tested

- The whole page is only tested, including that it draws what the server sends, and sends back what it showed. Chromium checks that the screens fit from 360 to 1,280 px. The steps under "Trying it" are a test too.
- It's only tested whose answer is awaited and since when, what an inbox lists, which old promise is chosen, when an objection lapses, and whose turn it is in a dispute. So is when an objection, a dispute or a reply is refused. Runs of 100 to 150 drawn actions on up to six milestones go to the real server, and each step is compared with a slow model of NOTES.md.
- It's only tested who is mailed, and what the mail says. That includes outages, restarts and a wrong clock. A crash just as the relay takes a mail can send it twice.
- It's only tested that visitors and people who have left learn nothing of the roadmap, that only managers and admins see email addresses, and that two people can't take one name.
- The proofs rely on the current month, and on each change giving a milestone a new revision. Both of those are only tested.
- Speed is tested on the built server with a chain of 1,000 milestones, and by a limit on each request's work with 10,000 reliances.

## Reading the code

The server is in src/, and the page is in site/src/, where it starts in app.stet. AGENTS.md says what to keep in mind when you change them.

| To see | Read |
|-|-|
| What's saved, and who may change it | src/state.stet, src/rules.stet and src/access.stet |
| What's firm | src/firmness.stet, and src/brief.stet, which defines that for the proofs |
| Whose answer is needed | src/survey.stet |
| What a reliance's card is sent | src/dependencies.stet and src/relied.stet |
| The buttons on that card | site/src/relying_buttons.stet and site/src/promiser_buttons.stet |
| Accept all | src/offers.stet, and site/src/accept_all.stet, which stops it after a change |
| The mail | src/notices.stet for who gets it, and src/letters.stet for its words |
| The tests' model and helpers | src/model.tests and src/helpers/ |

The page uses Stet's look, data table, combobox, dialogs, toasts, tooltips and icons. It leaves out these parts:
- It doesn't use extra/diff_view, which is for files and paragraphs. A promise is one sentence, so its two sides are drawn from `diff.words`.
- The board doesn't use extra/data_table or extra/zoomable. Its arrows need exact positions, and its months and teams have to stay in view as it scrolls.
- It doesn't use extra/sortable, since dragging a card to another month would change a promise too easily.
- It doesn't use extra/tree_view, since reliances meet again, and so aren't a tree.

## Putting it online

Run `stet release`, adding `--target x86_64-linux-gnu` if you build on another kind of machine. Copy everything in out/ to the host, and start out/main with these settings. Stet's web pages are still experimental.

- HOST=0.0.0.0 serves other machines, and PORT is 8080 by default. HOSTS lists the names that people call it by, separated by commas. The server refuses any other, apart from an address or a local name such as localhost.
- STET_BEHIND_PROXY=https says that a proxy in front of it handles TLS. With no proxy, as on a local network, set it to `none`. Passwords and cookies then travel unencrypted.
- DATA is the folder that it saves in, which has to be on a disk that lasts. After the first start, set DATA_THERE=1, so that it won't start empty if that disk is missing.
- ADMIN_EMAIL and ADMIN_PASSWORD add an admin, without whom nobody can sign in to a new server. Use an address that's yours, since its mail can reset the password. Admins give roles, and can demote or disable each other. If none can sign in, a new address adds another.
- SMTP is the mail relay's HOST:PORT, and SMTP_LOGIN is user:password@HOST if it needs a login. MAIL_FROM is the sender's address, and SITE_URL is where a mail's links lead.

To back it up, stop the server, copy the whole DATA folder, and start it again. Never copy that folder while the server is running. To restore a copy, start the server with DATA set to it. That also brings back the accounts and sessions as they were, so disable again anyone who has left since.

Some copies of Stet have more tools. After `stet release --verify`, `stet deploy docker` writes a Dockerfile, and `stet deploy backup` writes out/backup. With that, `out/backup --from FOLDER --to NEW_FOLDER` copies the data of a running server.

# Enough for Next Week

A web app for a chemistry lab course in which each week's product is the next week's starting material.

- **Students** log what they used and recovered. They see whether they have enough to continue, the smallest top-up that would do and its cost in marks, and a chart of their material through the term. Where a step allows it, they can run it again, and its products are pooled. They can cancel a run that they started by mistake, if it has never been confirmed.
- **Assistants** work through a live queue of weighings to confirm and top-ups to grant. They also see the whole class and what the stockroom will need, and can download the marks.
- **Instructors** also set the chain of steps and how many runs each allows, and give out roles. One instructor can demote or disable another.

[NOTES.md](NOTES.md) has the rules, and what was decided where the brief was silent.

## Starting it

    ADMIN_EMAIL=you@example.com ADMIN_PASSWORD=a-long-password stet run --watch

Open http://127.0.0.1:8081 and sign in with those, as the instructor. Under Course, add your steps or load the sample class. Under People, invite students and assistants. `stet run` prints the mail that it would send. It needs Node 22.15 or later, and `stet test` needs Chromium too.

## What's proved, and what's tested
All of this is about what's logged. It takes each confirmed weighing as true, each cancelled run's material as unused, and each top-up that's taken back as returned. It's for staff to see that they are. It also takes each account's role as given, since signing in and giving roles are only tested.

**Proved of every change that the server saves,** and checked again on each write (src/state.stet):
- Nothing is used twice. A step's runs together never use more than the confirmed product of the step before, plus the top-ups granted for those runs. Step 1 draws on the issue, which is the free material that a student starts with.
- A step or a run isn't started until the one before it is confirmed, or with less than its minimum.
- A run starts with its step's minimum, and that never rises, however often it's saved.
- Nobody logs more than the best possible yield. If the instructor lowers that, a run that's under way keeps the higher one.
- A run can't change once a later run or step has been started, even one that was cancelled. After a cancel this goes by the history's lines for the confirmation and the cancel, and holds while the run is confirmed, so that one which an older release sent back can be finished. Nor can a confirmed run change while the next run or step has a request or a top-up.
- Another run is started or topped up only if the step allows that many, or that run already has a top-up. It isn't started while a request waits, or while the next step has a top-up.
- Only its own student cancels a run, and never one that has been confirmed. For a run that was sent back since, this goes by the history, which gets a line for each confirmation.
- A cancel removes just the last run that was started. It changes no top-up, no marks and no confirmed product.
- A student's issue is never raised past the course's, and doesn't change while their first run is confirmed. Once it's saved with their notebook it never falls, even if the course's does.
- Only staff confirm a weighing, send back a confirmed one, or grant or take back a top-up, and never their own.
- Only the student writes their figures and makes their requests.
- A request is made at its step's price. It's granted at most once, for just that amount and cost. The top-up can't be taken back while its run or a later step stands.
- Only an instructor sets the course, and only staff enroll students. A step keeps its place once somebody has started it, even if they cancelled, and while anyone has a request or a top-up for it.
- Each change to a notebook adds a line to its history, which says who made it and when, and is never rewritten. The line for a confirmation or a cancel names its run. The rest of what a line says is only tested.
- A student can't add to a history that has gained 200 lines in the last 24 hours.

The rules on notebooks and histories leave out adding or removing a sample student. They don't vouch for what an older release saved, and converting a notebook from before there were runs is only tested.

**Proved of what's accepted and refused.** src/ledger.stet spells out when each change is allowed.
- Starting a step or another run, cancelling, asking for a top-up, confirming and granting are accepted exactly when they're allowed. So a student is refused who is past the daily limit, or who asks at an old price, and so is a cancel or a confirmation of a weighing that has since changed.
- Those calls save the figures or the amount that was given. That a request is saved under the step that it named is only tested. After a cancel, all that the run had taken is there to use again.
- For correcting, sending back, withdrawing, declining and taking back, only the notebook's own part is proved to accept exactly what's allowed. It accepts any correction that meets the run's own minimum and best yield with the material there is, whatever the course has become. The rest of those calls is only tested, including who may decline, and refusing a call that names an earlier run.

**Proved of the sums.** Giving them the right course, and showing their answers, is only tested.
- "Enough" and "short" are true of the confirmed product plus the granted top-ups, less what the step's earlier runs used. The smallest top-up is just what's missing.
- Another run is offered just when it's allowed. The last confirmed product counts only confirmed runs.
- A top-up's cost is its share of the price, rounded up to a hundredth of a mark. Marks spent are the sum of the granted top-ups' costs.
- A run's own yield is the share of its product that the student's own material made, rounded down. Their product goes in before any top-up, and what's drawn from pooled runs is as mixed as the whole pool.
- No top-up counts as own, and a step's runs together never count more own material than the step before made.
- A step's whole product is the student's own until a top-up goes in. From then on it never is, unless the top-up went only into a second or third run that gave nothing.

**Proved of privacy.** What's in a notebook or its history makes no difference to what a classmate or an unenrolled account is sent by the six queries in src/privacy.stet, refusals included. That says nothing of timing. That the spreadsheet, the list of people and the calls that make changes give nothing away is only tested.

**Checked on each write, and tested:** only staff set someone else's name, and only an instructor adds or removes a sample student, who has no account.

**Only tested:** every screen, the chart, the forecasts, the limits that a form shows, which weighings are shown as locked, when the button to cancel is offered, that a dialog keeps to its run, that a refusal says when a run was cancelled, each run's percentage and cost, the class's totals, the spreadsheet, accounts, and what happens with stale screens, simultaneous calls, lost replies and crashes. The access test notes that it can't try a leaver's ids, so a scene beside it does that.

## Reading the code
Start with src/notebook.stet and src/own_yield.stet, which are the lab's bookkeeping. src/ledger.stet has the words that their claims use. src/state.stet and src/notebook_rules.stet hold every change to the rules, and src/access.stet says who may see and do what. Most other files in src/ export what the screens in site/src/ call. share/ has what both sides use.

The page uses Stet's look, data_table, sortable, icons, dialog, menus, toasts and tooltips. It leaves out tabs, since each screen has its own address and a student's two ways on have to be seen together, and combobox, since the only choice is among three roles. Stet has no part for charts, so that one is our own SVG.

## Putting it online
Stet's pages are experimental, and `stet doc KNOWN.pages` lists their known bugs.

For a hosting service, run `stet release --verify --target x86_64-linux-gnu` and then `stet deploy docker`, which adds a Dockerfile and out/backup. Ship everything in out/, and give it these settings. `stet doc DEPLOY BACKUPS` has the rest.
- HOST=0.0.0.0 serves other machines, and PORT is 8080 by default. HOSTS lists the names that people call it by, separated by commas, such as notes.example.com or a router's nas.lan or nas.fritz.box. The server refuses any other, apart from an address or a local name such as localhost.
- STET_BEHIND_PROXY=https says that a proxy in front of it handles TLS. With no proxy, as on a local network, set it to `none`. Passwords and cookies then travel unencrypted.
- DATA is the folder that it saves in, which has to be on a disk that lasts. After the first start, set DATA_THERE=1, so that it won't start empty if that disk is missing. Back it up with `out/backup --from FOLDER --to NEW_FOLDER`, and never with cp.
- Data from before there were runs opens as it is, with one run allowed for each step. So does data from before runs could be cancelled, whose history already says which were confirmed. Cancels that were saved earlier lock what they drew on too. Earlier releases may not read what this one saves, so back up before you upgrade.
- ADMIN_EMAIL and ADMIN_PASSWORD add an instructor. Use an address that's yours, since its mail can reset the password. If no instructor can sign in, a new address adds another.
- SMTP is the mail relay's HOST:PORT, and SMTP_LOGIN is user:password@HOST if it needs a login. MAIL_FROM is the sender's address, and SITE_URL is where a mail's links lead.

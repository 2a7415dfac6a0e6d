# Enough for Next Week

A web app for a chemistry lab course in which each week's product is the next week's starting material.

- **Students** log what they used and recovered. They see whether they have enough to continue, the smallest top-up that would do and its cost in marks, and a chart of their material through the term. Where a step allows it, they can run it again, and its products are pooled. They can cancel a run that they started by mistake, if it has never been confirmed.
- **Assistants** work through a live queue of weighings to confirm and top-ups to grant. They also see the whole class and what the stockroom will need, and can download the marks.
- **Instructors** also set the chain of steps and how many runs each allows, and give out roles. One instructor can demote or disable another.

[NOTES.md](NOTES.md) has the rules, and what was decided where the brief was silent.

## Starting it

    ADMIN_EMAIL=you@example.com ADMIN_PASSWORD=a-long-password stet run --watch

Open http://127.0.0.1:8081 and sign in with those, as the instructor. Under Course, add your steps or load the sample class. Under People, invite students and assistants. `stet run` prints the mail that it would send. It needs Node 22.15 or later, and `stet test` needs Chromium too.

## What's proved, and what's tested
**Proved for every mutation,** and checked again on each write (src/state.stet):
- Nothing is used twice. A step's runs together never use more than the confirmed product of the step before, or the issue, plus the top-ups granted for those runs.
- A step or a run isn't started until the one before it is confirmed, or with less than its minimum. Nobody logs more than the best possible yield, by the course's targets or by those saved with that run. A saved best yield never falls.
- A run never changes once a later run or step has been started, unless that has first been cancelled. Nor does a confirmed one while the next run or step has a request or a top-up.
- Another run is started or topped up only if the step's setting allows it, or it already has a top-up. It isn't started while a request waits, or while the next step has a top-up.
- Only its own student cancels a run, and never one that's confirmed or that its history says ever was. Each confirmation gets a line there that names its run.
- A cancel removes just the last run that was started. It changes no top-up, and so no marks, and no step's confirmed product.
- A saved issue never falls, never rises past what the course gives, and doesn't change while step 1's first run is confirmed.
- Only staff confirm a weighing, reopen one or grant a top-up, and never their own.
- Only the student writes their figures and makes their requests.
- A request is made at its step's price. A granted top-up is just the one that was asked for, cost included. Granting it uses up the request, and it can't be removed while its run or a later step is started.
- Only an instructor sets the course, only staff enroll students, and a step keeps its place while somebody has a run, a request or a top-up for it.
- Each change to a notebook adds a line to its history, which says who made it and when, and is never rewritten. Beyond naming a confirmed run, that the line describes the change rightly is only tested, by rebuilding notebooks from their histories.
- A student can't add to a history that has gained 200 lines in the last 24 hours.

The rules on notebooks and histories leave out the change that adds or removes a sample student. They're about changes, so they don't vouch for rows that an older release saved. Converting a notebook from before there were runs is only tested.

**Proved of starting a step or another run, cancelling one, asking for a top-up, confirming and granting:** the mutation accepts a call exactly when it's valid, as src/ledger.stet spells out, and within a student's daily limit. It saves what was asked for. A request is refused if the price that it names is out of date, and a cancel if the weighing that it names is. After a cancel, all that the run had taken is there to use again. For correcting, sending back, withdrawing, declining and taking back, it's proved just when the notebook accepts, and the mutation around that is only tested, including that it refuses a call that names an earlier run. The notebook accepts any correction that the weighing's saved targets allow, whatever the course has become.

**Proved of the functions that work them out.** Passing them the right course, and showing their answers, is only tested.
- A report's "enough" and "short" are true of the confirmed product plus the granted top-ups, less what the step's earlier runs used, and its smallest top-up is just what's missing. It offers another run just when that's allowed, and its last product is the pool of confirmed runs alone. Its marks spent are the sum of the granted top-ups' costs.
- Each run's own yield is the exact share of its weighed product that own material made, rounded down. The product goes in before any top-up, and a part of a pool is as mixed as the rest. A step's runs together never count more own material than the step before it made, and no top-up counts as own.
- A student gets full credit until a top-up goes in, and never again after that, unless it went into a later run that gave nothing. All this takes each confirmed weighing as true, so it's for staff to see that a top-up which they take back is really returned.
- A cost is the price's exact share, rounded up to a hundredth of a mark.

**Privacy.** It's proved that what's in a notebook or its history makes no difference to what a classmate or an unenrolled account gets from the six queries in src/privacy.stet, refusals included. That says nothing of timing. That the spreadsheet, the list of people and the mutations give nothing away is only tested.

**Checked on each write, and tested:** only staff set someone else's name, and only an instructor adds or removes a sample student, who has no account.

**Only tested:** every screen, the chart, the forecasts, the limits that a form shows, when the button to cancel is offered, that a refusal says when a run was cancelled, each run's percentage and cost, the class's totals, the spreadsheet, accounts, and what happens with stale screens, simultaneous calls, lost replies and crashes. The access test notes that it can't try a leaver's ids, so a scene beside it does that.

## Reading the code
Start with src/notebook.stet and src/own_yield.stet, which are the lab's bookkeeping. src/ledger.stet has the words that their claims use. src/state.stet and src/notebook_rules.stet hold every change to the rules, and src/access.stet says who may see and do what. Most other files in src/ export what the screens in site/src/ call. share/ has what both sides use.

The page uses Stet's look, data_table, sortable, icons, dialog, menus, toasts and tooltips. It leaves out tabs, since each screen has its own address and a student's two ways on have to be seen together, and combobox, since the only choice is among three roles. Stet has no part for charts, so that one is our own SVG.

## Putting it online
Stet's pages are experimental, and `stet doc KNOWN.pages` lists their known bugs.

For a hosting service, run `stet release --verify --target x86_64-linux-gnu` and then `stet deploy docker`, which adds a Dockerfile and out/backup. Ship everything in out/, and give it these settings. `stet doc DEPLOY BACKUPS` has the rest.
- HOST=0.0.0.0 serves other machines, and PORT is 8080 by default. HOSTS lists the names that people call it by, separated by commas, such as notes.example.com or a router's nas.lan or nas.fritz.box. The server refuses any other, apart from an address or a local name such as localhost.
- STET_BEHIND_PROXY=https says that a proxy in front of it handles TLS. With no proxy, as on a local network, set it to `none`. Passwords and cookies then travel unencrypted.
- DATA is the folder that it saves in, which has to be on a disk that lasts. After the first start, set DATA_THERE=1, so that it won't start empty if that disk is missing. Back it up with `out/backup --from FOLDER --to NEW_FOLDER`, and never with cp.
- Data from before there were runs opens as it is, with one run allowed for each step. So does data from before runs could be cancelled, whose history already says which were confirmed. Earlier releases may not read what this one saves, so back up before you upgrade.
- ADMIN_EMAIL and ADMIN_PASSWORD add an instructor. Use an address that's yours, since its mail can reset the password. If no instructor can sign in, a new address adds another.
- SMTP is the mail relay's HOST:PORT, and SMTP_LOGIN is user:password@HOST if it needs a login. MAIL_FROM is the sender's address, and SITE_URL is where a mail's links lead.

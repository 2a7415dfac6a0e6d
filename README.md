# Enough for Next Week

A web app for a chemistry lab course in which each week's product is the next week's starting material.

- **Students** log what they used and recovered. They see whether they have enough to continue, the smallest top-up that would do and its cost in marks, and a chart of their material through the term.
- **Assistants** work through a live queue of weighings to confirm and top-ups to grant. They also see the whole class and what the stockroom will need, and can download the marks.
- **Instructors** also set the chain of steps and give out roles. One instructor can demote or disable another.

[NOTES.md](NOTES.md) has the rules, and what we decided where the brief was silent.

## Starting it

    ADMIN_EMAIL=you@example.com ADMIN_PASSWORD=a-long-password stet run --watch

Open http://127.0.0.1:8081 and sign in with those, as the instructor. Under Course, add your steps or load the sample class. Under People, invite students and assistants. `stet run` prints the mail that it would send. It needs Node 22.15 or later, and `stet test` needs Chromium too.

## What's proved, and what's tested
**Proved for every mutation,** and checked again on each write:
- A student never uses more than their confirmed product plus their granted top-ups, or in the first step, more than they were issued.
- A weighing never changes once a later step has been started.
- Only staff confirm a weighing, reopen one or grant a top-up, and never their own.
- Only the student writes their figures and makes their requests.
- A granted top-up is just the one that was asked for, cost included, and granting it uses up the request.

Those leave out the change that adds or removes a sample student. That such a student has no account is checked on each write.

**Proved of the functions that work them out.** Passing them the right figures, and showing their answers, is only tested.
- Own yield is never a larger share of a product than own material was of what went in, and no step starts with more own material than the step before it made. A step that used only own material gets full credit.
- The smallest top-up is enough, and one milligram less isn't. Adding up what the student already has is only tested.
- A cost is the price's exact share, rounded up to a hundredth of a mark.
- A product that's over the best possible yield is refused.

**Checked on each write, and tested:** only an instructor sets the course, only staff enroll students, a step that somebody has reached keeps its place, and each change to a notebook adds to a history that's never rewritten.

**Privacy.** Notebooks and their histories are private rows, and it's proved that the one function that opens them for a caller does so only for their student or for staff. That nothing else gives them away is only tested.

**Only tested:** every screen, the chart, the class's totals, the spreadsheet, accounts, and what happens with stale screens, simultaneous calls, lost replies and crashes.

## Reading the code
Start with src/notebook.stet and src/own_yield.stet, which are the lab's bookkeeping. src/state.stet and src/notebook_rules.stet hold every change to the rules, and src/access.stet says who may see and do what. Most other files in src/ export what the screens in site/src/ call. share/ has what both sides use.

The page uses Stet's look, data_table, sortable, icons, dialog, menus, toasts and tooltips. It leaves out tabs, since each screen has its own address, and combobox, since the only choice is among three roles. Stet has no part for charts, so that one is our own SVG.

## Putting it online
Stet's pages are experimental, and `stet doc KNOWN.pages` lists their known bugs.

For a hosting service, run `stet release --verify --target x86_64-linux-gnu` and then `stet deploy docker`, which adds a Dockerfile and out/backup. Ship everything in out/, and give it these settings. `stet doc DEPLOY BACKUPS` has the rest.
- HOST=0.0.0.0 serves other machines, and PORT is 8080 by default. HOSTS lists the names that people call it by, separated by commas, such as notes.example.com or a router's nas.lan or nas.fritz.box. The server refuses any other, apart from an address or a local name such as localhost.
- STET_BEHIND_PROXY=https says that a proxy in front of it handles TLS. With no proxy, as on a local network, set it to `none`. Passwords and cookies then travel unencrypted.
- DATA is the folder that it saves in, which has to be on a disk that lasts. After the first start, set DATA_THERE=1, so that it won't start empty if that disk is missing. Back it up with `out/backup --from FOLDER --to NEW_FOLDER`, and never with cp.
- ADMIN_EMAIL and ADMIN_PASSWORD add an instructor. Use an address that's yours, since its mail can reset the password. If no instructor can sign in, a new address adds another.
- SMTP is the mail relay's HOST:PORT, and SMTP_LOGIN is user:password@HOST if it needs a login. MAIL_FROM is the sender's address, and SITE_URL is where a mail's links lead.

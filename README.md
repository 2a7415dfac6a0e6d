# Enough for Next Week

This is a web app for a chemistry lab course in which each week's product is the next week's starting material. It tells each student whether they have enough to go on. If they don't, they can ask the stockroom for a top-up, which costs marks.

- **Students** log what they used and recovered, and follow their material through the term on a chart. They can also run a step again if the course allows it, or cancel a run that they started by mistake.
- **Assistants** confirm weighings and grant top-ups from a live queue. They also see the whole class and what the stockroom will need, and can download the marks.
- **Instructors** also set the chain of steps and give out roles. One instructor can demote or disable another.

[NOTES.md](NOTES.md) has the rules in full.

## Trying it
You need Stet, and Node 22.15 or later. Start the server from this folder:

    ADMIN_EMAIL=you@example.com ADMIN_PASSWORD=a-long-password stet run

In this example a student falls short, is granted a top-up and goes on. You play both the instructor and the student.

1. Once it says `ready 8080`, open http://127.0.0.1:8080, and sign in with that address and password. You're the instructor.
2. Under **Course**, use **Add a step** to add these two. The page says that everyone starts with 2,000 mg.

   | Experiment | Product | Minimum to start | Best possible yield | Marks per 100 mg of top-up |
   |-|-|-|-|-|
   | Acetylation | amide | 1000 | 1200 | 1 |
   | Oxidation | acid | 800 | 600 | 1.5 |

3. Under **People**, press **Invite someone**, and invite Ann at ann@example.com. The server prints the mail that it would send. Open its link in a private window, so that you stay signed in as the instructor. Choose a password there, and sign in as Ann.
4. As Ann, enter 1000 for Used and 600 for Recovered, and press **Log weighing**. She sees "1,000 mg gave 600 mg, which is 50% of the best possible."
5. As the instructor, go to **Queue**, and press **Confirm** and then **Confirm weighing**.
6. Ann now sees "200 mg short", and "The smallest top-up that would do is 200 mg, for 3.00 marks." Press **Ask for a top-up**.
7. In the instructor's queue, press **Grant** and then **Grant top-up**. Ann sees "Enough to continue", with 800 mg of amide.
8. As Ann, log 800 used and 500 recovered, and confirm that as the instructor. Her last confirmed product is 500 mg, and she has spent 3.00 marks. Her own yield is 375 mg, since a quarter of what she used came from the stockroom.

The server saves all this in the folder data/. To see a whole class instead, stop it, delete that folder, start it again, and press **Load a sample class** under Course.

## What's proved, and what's only tested
The proofs are about what's logged, so it's for staff to see that a confirmed weighing is true, that a cancelled run's material went unused, and that a top-up which is taken back was returned. They take each account's role as given. They don't vouch for what an older release saved, or for the work that a sample student arrives with and takes away.

### Proved
- **Material.** A step's runs together never use more than the confirmed product of the step before, or the first step's free issue, plus the top-ups granted for those runs. A run starts only once the one before it is confirmed, and only if the course allows it or it has a top-up.
- **The issue.** A student's issue is never raised past the course's, never falls once it's saved with their notebook, and doesn't change while their first run is confirmed.
- **Minimums and yields.** No run starts with less than its minimum, or logs more than its best possible yield. Once it has started, that minimum never rises and that yield never falls.
- **Locks.** A confirmed weighing can't change once a later run or step has been started, even one that was cancelled, or while the next has a request or a top-up. A step that somebody has started keeps its place in the chain.
- **Who does what.** Only staff confirm a weighing, send back a confirmed one, or grant or take back a top-up, and never their own. Only the student writes their figures, asks for a top-up or cancels their run. Only an instructor sets the course, and only staff enroll students.
- **Marks.** A top-up is charged once, for the amount that was asked for, at its step's price when the student asked. It can't be refunded while its run or a later step stands.
- **Cancelling.** A cancel removes just the last run, and never one that has ever been confirmed. It changes no marks and no confirmed product.
- **The history.** Every change to a notebook adds a line that says who made it and when, and no line is ever rewritten. A student can't go past the daily limit on changes.
- **Fair refusals.** Starting a run, cancelling, asking for a top-up, confirming and granting are accepted exactly when src/ledger.stet says that they're allowed.
- **The sums.** "Enough", "short", the smallest top-up, its cost, the marks spent and the last confirmed product are worked out rightly. So is own yield, which never counts a top-up.
- **Privacy.** What's in a notebook or its history makes no difference to what a classmate or an unenrolled account is sent by the six queries in src/privacy.stet. That says nothing of timing.

### Only tested
- Every screen is only tested, including that it gives those sums the right course and shows their answers. So are the chart, the forecasts, the percentages, the class's totals, the spreadsheet, which runs are shown as locked, and that a dialog keeps to its run.
- For correcting, sending back, withdrawing, declining and taking back, the notebook's own checks are proved. The rest of what those calls accept is only tested, including who may decline.
- The wording of refusals and of the history is only tested, and so is that a request is saved under the step that it named.
- Signing in and giving roles are only tested, and so is the privacy of the spreadsheet, the list of people and the calls that make changes. Who may rename someone, or add or remove a sample student, is tested and also checked on every write.
- Stale screens, simultaneous calls, lost replies, crashes and opening an older release's data are only tested.

## Known limits
- A charge at a mistyped price can't be refunded once its run has been confirmed. Before then, the student can cancel the run, and staff can take the top-up back.
- A best yield that was mistyped too high stays with every run that was logged under it, even one that's sent back. Its percentage then reads too low, and it accepts an impossible product.
- An issue that was mistyped too high can't be lowered for a student who has logged anything under it, even if they cancelled that.
- A request is granted in full as long as its student is short at all, even by 1 mg after a minimum was lowered.
- A student can cancel a poor run that really happened, if it was never confirmed. Only the history then shows it.
- A top-up that went into a cancelled run is shown to staff as "Unused top-up", with no warning that it had been logged as used.
- Cancelling can leave a student short, if the step's minimum has risen since they started. Its dialog doesn't warn them.
- The history doesn't show a weighing's observations, so a change to those alone looks like a repeated line.
- The chart's scale is clipped from 100,000 mg up, so that 1,000,000 reads as "000,000". The bars' own amounts are right.
- **Load a sample class** doesn't ask before it replaces the course's name and issue. Real students are offered its steps too, and one that they start can't be removed.

## Reading the code
Start with src/notebook.stet and src/own_yield.stet, which are the lab's bookkeeping. src/ledger.stet has the words that their claims use. src/state.stet says what's saved, and src/rules/ has the rules that every change has to pass, by subject. src/access.stet says who may see and do what, and src/locks.stet which runs are locked. Most other files in src/ export what the screens in site/src/ call, and share/ has what both sides use.

`stet run --watch` follows your edits, at http://127.0.0.1:8081. Its mailed links still say 8080, so change that to open one. `stet prove` checks the proofs. `stet test` runs the tests, and needs Chromium. They're filed by subject in src/, and their helpers are in src/helpers/.

The page uses Stet's look, data_table, sortable, icons, dialog, menus, toasts and tooltips. It leaves out tabs, since each screen has its own address and a student's two ways on have to be seen together, and combobox, since the only choice is among three roles. Stet has no part for charts, so that one is our own SVG.

## Putting it online
Stet's pages are experimental, and `stet doc KNOWN.pages` lists their known bugs.

For a hosting service, run `stet release --verify --target x86_64-linux-gnu` and then `stet deploy docker`, which adds a Dockerfile and out/backup. Ship everything in out/, and give it these settings. `stet doc DEPLOY BACKUPS` has the rest. The Dockerfile and out/backup haven't been tried with this app, so try them before you rely on them.
- HOST=0.0.0.0 serves other machines, and PORT is 8080 by default. HOSTS lists the names that people call it by, separated by commas, such as notes.example.com or a router's nas.lan or nas.fritz.box. The server refuses any other, apart from an address or a local name such as localhost.
- STET_BEHIND_PROXY=https says that a proxy in front of it handles TLS. With no proxy, as on a local network, set it to `none`. Passwords and cookies then travel unencrypted.
- DATA is the folder that it saves in, which has to be on a disk that lasts. After the first start, set DATA_THERE=1, so that it won't start empty if that disk is missing. Back it up with `out/backup --from FOLDER --to NEW_FOLDER`, and never with cp.
- What any earlier release saved opens as it is, and a course from before there were runs allows one for each step. Earlier releases may not read what this one saves, so back up before you upgrade.
- ADMIN_EMAIL and ADMIN_PASSWORD add an instructor. Use an address that's yours, since its mail can reset the password. If no instructor can sign in, a new address adds another.
- SMTP is the mail relay's HOST:PORT, and SMTP_LOGIN is user:password@HOST if it needs a login. MAIL_FROM is the sender's address, and SITE_URL is where a mail's links lead.

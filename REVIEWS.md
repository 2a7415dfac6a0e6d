# Reviews

## 2027-01-08, at 9253740

Two bugs, both on the page. Neither affects marks or loses data. The examples use the course in the ticket on cancelling: 2,000 mg issued, steps of 1,000/1,200/1, 800/600/1.5 and 300/360/2, and 2 runs each.

### Bugs

**1. A "Send back" dialog for a cancelled run moves to the run that the student starts next.**
- **Input.** Ann's 1,000 gives 1,100, and it's confirmed. She logs 1,000 and 500 as run 2 of step 1 by mistake. Tom opens her page, presses "Send back" and types "Wrong form, cancel it." She cancels the run, and logs 1,000 and 500 for step 2. Once his screen has followed that, Tom presses "Send it back".
- **Right answer.** He's refused, and told that the run was cancelled. NOTES.md says that staff "are told so, even if it has been started again". Its exception is a dialog that has closed, and this one stays open. If she only cancels, he is told so, at every press.
- **What it did.** The dialog kept his reason, but changed to "In step 2, 1,000 mg gave 500 mg." His press got only "That wasn't saved, because this has changed since you opened it. Please check it and try again." A second press sent back her good step 2 weighing, and the history gained "tom sent step 2 back: “Wrong form, cancel it.”"
- **Also seen** when she starts the same run again, and in the queue if she cancels and logs again between two refreshes. If the new run has been confirmed by then, the second press undoes that.

**2. The chart cuts off its scale at large amounts.** This is minor.
- **Input.** Step 1 has a minimum of 900,000 mg and a best yield of 1,000,000 mg, and a student's 900,000 gives 900,000. Open their notebook in Chromium, 1,280 pixels wide.
- **Right answer.** The top grid line reads "1,000,000", since NOTES.md allows amounts up to that.
- **What it did.** It read "000,000". Six-digit labels lose part of their first digit. The bars' own amounts are right.

### For the owner to decide

README.md or NOTES.md allows each of these, but it could hurt someone. Each was tried.
- **Cancelling can erase a real run.** Ann's 2,000 gave 100, and staff sent it back. She cancelled, logged 2,000 and 2,000, and had that confirmed. The spreadsheet has one run, and only the history shows the first.
- **A top-up that went into a cancelled run is shown to staff as "Unused top-up".** Ann logged 500 from 600 mg of product and a 200 mg top-up, and cancelled. "Take back" refunded her 3.00 marks, with no warning that the top-up had been logged as used.
- **Cancelling unlocks a weighing that a later step had drawn on,** which SPEC.md says can't change. Ann logged step 2 from her 900 mg, and cancelled. Step 1 was then sent back, and confirmed at 1,200 mg. This is the open question in NOTES.md.
- **Cancelling can cost marks later, and its dialog doesn't say so.** Ann started step 2 with 800 of her 900 mg, and its minimum rose to 1,200. She was told that her 800 mg "is yours to use again". After cancelling she was 300 mg short, at 4.50 marks.
- **A cancel keeps an issue that was raised by mistake.** The instructor typed 20,000 for 2,000, Ann cancelled her first run, and the instructor put it right. Ann had nothing started and 20,000 mg, while Bo had 2,000. Nobody can lower hers, and it stays even if step 1 is removed.
- **Staff whose screen has followed a cancel aren't told of it,** though the ticket says "told why". An open "Confirm" dialog closes with "This page changed before you could answer".
- **A request is granted in full after the need has nearly gone.** Ann asked for 700 mg, and the minimum was lowered until she was 1 mg short. Granting it cost her 10.50 marks.
- **Already decided, and as described:** a disabled student's marks leave the spreadsheet, and two students of the same name look the same in the queue.

### Tried, with nothing found
- About 21,000 random calls to the built server, from 60 students, four at a time, in a course of 20 steps with 3 runs each. Whether each was accepted, the marks and the spreadsheet's step cells all matched a separate model. No classmate or instructor could cancel a run. The queue, the class and the spreadsheet each took under 5 ms, and the spreadsheet was the same after a kill.
- A store from before there were runs (18a66b5). The class list was the same, and a run that had been confirmed and sent back couldn't be cancelled.
- Lost and repeated calls around a cancel, a restart and a power loss, a stale correction, and a price or a minimum that changes under an open form.
- Numbers such as "1.000", "0,500" and "1e3", formulas and line breaks in names, long titles with emoji, the largest amounts, and a phone's width.
- Joining with an invited address, an assistant inviting staff again, and ADMIN_EMAIL set to a student's address.

## 2027-01-08, at 780c8c3

A second look, at what the review above left out: long notebooks, targets that change under a run, accounts, mail and the store's files. Two new bugs. Neither affects marks or loses data. The code hasn't changed since that review, so its two bugs are still open. The examples use the same course, unless they give another.

### Bugs

**1. The weighings table leaves out every run after the 25th, with no sign of it.**
- **Input.** A course has 9 steps, each with a minimum and a best yield of 100 mg, and 3 runs allowed. In all 27 runs, Ann's 300 gives 300. Open her notebook.
- **Right answer.** 27 rows, or a way to reach the rest. NOTES.md says that "the weighings table has a row for each run", and allows 20 steps of 3 runs.
- **What it did.** It showed 25 rows, ending at the first run of step 9, with no pages, count or "Show all". So the newest runs are the ones that are missing. Step 9's one row has 300 mg, while the chart and "Last confirmed product" have 900 mg.
- **Also seen** on the staff's page for a student, with 13 steps of 2 runs.

**2. A student loses the minimum that they started under, once they save after it and the best yield have both been raised.**
- **Input.** Ann starts step 1 with 1,500 mg used. The instructor changes its minimum and best yield from 1,000/1,200 to 1,800/2,400. Her form still says "From 1,000 mg to 2,000 mg". She saves 900 mg recovered, and then corrects what she used to 1,450 mg.
- **Right answer.** It's accepted. NOTES.md says that a student who is correcting a step "gets the lower of the two minimums", and the step's dialog tells the instructor that students who have started it "keep its minimum". It's accepted if it's her first save after the change.
- **What it did.** It refused with "This step needs at least 1,500 mg.", which was never the step's minimum. Her chart marks a minimum of 1,800 mg, above her bar, as if she had started with too little.
- **Also seen** for a run that was confirmed and sent back, which she can't cancel either. There her true figure can't be logged unless the instructor lowers the minimum for everyone.

### For the owner to decide

README.md or NOTES.md allows each of these, or is silent, but it could hurt someone. Each was tried.
- **A mistyped best yield stays with whoever logged under it.** The instructor typed 12,000 for 1,200, Ann started with 1,000 mg, and the instructor put it right. Her 1,100 mg then read 9% of best in the queue and the class's recovery, where 92% is right. She could also log 9,000 mg, which the queue showed as an ordinary 75%, and have it confirmed. Sending it back doesn't clear that.
- **A charge at a mistyped price can't be put right once the run has been confirmed.** With 15 typed for 1.5, Ann's 181 mg cost 27.15 marks in place of 2.72. After the price was mended and the run sent back, the instructor had no way to refund her.
- **The sample class can leave its mark on a real course.** One press of "Load a sample class" replaced the course's name and issue without asking, and an enrolled student was offered the sample's first step. Once her run of it was confirmed, that step could be edited but not removed, even with her account disabled.
- **The history doesn't show a change to the observations.** Ann changed "Brown oil" to "White needles". Staff saw two identical lines, and "Brown oil" nowhere.
- **On an upright tablet, 820 pixels wide, the queue's buttons are almost wholly out of view.** With the sample class, staff have to scroll each table sideways to confirm or grant. At 768 and 1,024 pixels they fit.

### Tried, with nothing found
- A shared computer: signing out in one of two tabs, and Back through an assistant's screens after a student has signed in.
- Invitations that had expired, or were withdrawn, disabled or sent again. Inviting an address that has an account, also in capitals. Changing a sample student as if they had an account, and a restart with the first instructor disabled.
- 300 invitations in a row, which were all mailed. One that was made while the mail relay was down for 30 hours was sent once, after a restart.
- The built server with its log cut short, emptied or with one byte changed, its folder missing under DATA_THERE, and a second server on the same folder. Each refused to start and said why. Through a link to the folder, after a kill, the spreadsheet was the same.
- Amounts in German and French browsers, prices with a comma, and lab days in Honolulu and Auckland and in the years 27 and 9999.
- Two edits of one step at once, adding a step on a bad network, and a student typing while their weighing is confirmed or sent back.
- A queue of 33, sorting the class by its amounts, dark mode, and a long link as a reason on a phone.

**Not tried:** out/backup and the Dockerfile, since `stet deploy` needs a tool that wasn't installed. `stet release --verify` passed, but lacked the tool that verifies.

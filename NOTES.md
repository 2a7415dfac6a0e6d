# Notes

## Open questions
- **Is a weighing that an older release sent back after a cancel locked once it's confirmed again?** Taken as yes, since a later run was started on it. Until then it can be corrected, and sent back again.
- **Should a step keep its place for a request that was withdrawn or declined, or a top-up that was taken back?** It doesn't, so those lines of a history can come to name another experiment.

## Rules that must always hold
1. Nothing is used twice. A step's runs together never use more than the confirmed product of the step before, or the issue, plus that step's top-ups.
2. However runs are pooled, top-up material never counts as a student's own yield. So a product can't be weighed again, or added to by another run, while a top-up for it is out.
3. Only staff confirm a weighing or grant a top-up, and never their own.
4. A run can't change once a later run or step has been started, even one that was cancelled, whoever asks. The one exception is a weighing that an older release has already sent back.
5. Only the student writes their figures, and they can't change confirmed ones.
6. A student loses marks only for a top-up that they asked for and were granted, once, at the price that they were shown.
7. A step that somebody has reached keeps its place in the chain, even if they cancelled their run of it.
8. Every change to a notebook goes in its history, with who made it and when, and that's never rewritten.
9. No student sees another's notebook.
10. Only its own student can cancel a run, and never one that has been confirmed, even if it has been sent back or corrected since.
11. Cancelling never changes a student's marks or their confirmed product.
12. A decision only ever lands on the run that its dialog was opened for.
13. A run's minimum never rises above the one that it started under. One that an older release has already raised stays as it is.

| Who | May see | May do |
|-|-|-|
| Someone who has only made an account | Their own name | Wait to be enrolled |
| A student | The course, and their own notebook | Log and correct their weighings, run a step again, cancel a run, ask for a top-up, and withdraw the request |
| An assistant | The course, every notebook, and the list of accounts | Confirm or send back weighings, grant, decline or take back top-ups, and invite, enroll or disable students |
| An instructor | The same | All that an assistant may, and also set the course, give roles, and load or remove the sample class |

## Other rules that a user would notice

### Decided by the owner
- The best possible yield is the most that the step's minimum can give, and it scales with what's used. Someone who starts with twice the minimum may recover twice as much.
- Top-up material is followed to the end of the term. If a quarter of what went into a run came from the stockroom, so did a quarter of its product, and of whatever is made from that. A student who has no own material left has no own yield from then on, though each run's recovery still shows how well they worked.
- The first step draws on an issue that's the same for everyone, is free, and counts as their own.
- The instructor gives each step a price in marks for 100 mg of top-up. The app adds up the marks lost, and keeps no other grades.
- One server holds one course for one term.
- An instructor may undo a raised issue, until a student's notebook next changes. So someone at the bench can be shown 3,000 mg and then 2,000 mg again.
- Two students may have the same name, and the queue and the class list then can't tell them apart. Staff see the address when they enroll someone, and can rename either.
- The spreadsheet has the class as it is now. That leaves out a student who has been disabled or made staff, and includes any sample students.
- While a step is being run again, the "last confirmed product" is what its confirmed runs have made so far, though the step doesn't count as confirmed.
- A granted top-up keeps its run allowed for that student after the step's runs are lowered. So if a raised minimum leaves them short again, they may ask for the rest and be granted it.

### Running a step again
- The instructor sets each step's "Runs allowed", from 1 to 3. It starts at 1. A run is one weighing, with its own minimum and best possible yield, and starts under the course's targets as they are then.
- A student may start another run of the last step that they started, once its latest run is confirmed, if the setting allows. They can't while any request waits, or while the next step has a top-up.
- Until the new run is confirmed, that step is their current step again, so they can't start the next one or ask for its top-up, and haven't finished.
- A run uses at least the step's minimum, and at most the step's supply less what its earlier runs used. A step's confirmed products are pooled, and the next step draws on the pool.
- Across a step's runs, the student's product goes in before any top-up. What a run draws from a pool has the whole pool's share of own material, rounded down. A pool's own yield is the sum of its runs'.
- A student who could run again, but has too little left, may ask for a top-up for that run, at that step's price, even in step 1. The rules on top-ups below apply, with the run in place of the step.
- While that request waits, the next step can't be started. Once it's granted, they may go on to the next step without it, or ask for that step's top-up. When the next step starts, it stays paid for and can't be taken back.
- Lowering the setting never removes a run. A student may finish one that they started, or start one for which they were granted a top-up. A waiting request for a run that's no longer allowed can be declined or withdrawn, but not granted.
- A student who could run again sees what's left for it, and the smallest top-up and its cost if they need one, beside how they stand for the next step.
- The weighings table has a row for each run, with the top-ups that were granted for that run. One for a run that was never started is only in the totals, the history and the spreadsheet. The chart shows each step's totals, and the minimum of its first run.
- The queue, the dialogs and the history name the run, from the second on.
- The class's recovery counts every confirmed run, while "Confirmed" counts the students who are past the step. The stockroom's forecast counts only what students lack for their next step.
- In the spreadsheet, used, recovered and own yield are sums over confirmed runs, and "Step N runs" is how many those are.

### Cancelling a run
- A student may cancel any run that has never been confirmed, a step's first included, whether it's at the bench, waiting or sent back. "Cancel this run" is beside the form that corrects it, for just those runs, and asks first.
- Its material is theirs to use again, and it doesn't count against the runs allowed. It leaves the queue, the weighings table and the chart.
- They have the ways on that they had before it, under the course as it is now. So they may run the step before again if they otherwise could, but they lose the run's own targets, and a run that the setting no longer allows, unless it has a top-up.
- The run before it stays locked. A run that they make afterwards isn't locked by that cancel, even if it's of an earlier step.
- Their top-ups stay granted and paid for. Staff can take back one that's unused again.
- The history keeps the run's lines and gains one, which counts toward the daily limit.
- A cancel is refused if the run has changed since the student saw it, as by being sent back. Staff who confirm or send back a run that has since been cancelled are told so, even if it has been started again. If their screen has already followed the cancel, an open "Confirm" says only that something changed, and a dialog whose row has left the screen closes.
- An open "Send back" dialog keeps to its run, and each press says if that has been cancelled or locked. It follows a correction of that run, and the first press says so. An open "Decline" dialog follows a new request only if that's for the same run.
- A history knows a step only by its number. So if an older release moved or removed a step after a cancel, it's the step that now has that number that keeps its place.

### The rest
- Amounts are whole milligrams, up to 1,000,000. A course has up to 20 steps.
- Steps are done in order. A step can't be started until the one before it is confirmed, or with less than its minimum.
- The first step's issue is never less than that step's minimum. Raising it reaches everyone whose first run isn't confirmed, and lowering it never leaves them less than they had when their notebook last changed.
- A student may log what they used first, and what they recovered later. The first of those locks the step before. Only a weighing with both figures can be confirmed.
- Recovering nothing is allowed. Recovering more than the best possible yield is refused.
- A weighing is corrected, and is only removed by cancelling its run. Staff can send one back with a reason, even a confirmed one, until it's locked. If the next step or the next run has a top-up, they take that back first.
- A student's product is used before their top-up. What's left over of either can go into another run, but not into the next step, which needs a different compound.
- Own yield and the best possible yield are rounded down to a milligram, and a top-up's cost is rounded up to a hundredth of a mark.
- Only a student who is short can ask for a top-up, one request at a time, for anything from the shortfall up to the step's minimum.
- A request can't be granted if the student is no longer short. While it waits, the weighing before it can't be sent back, and the step can't be started.
- Staff can take back the latest top-up, which refunds its marks, until its step has been started.
- A run keeps its minimum and its best yield, and a request keeps its price, if the instructor changes them later. A student who is finishing or correcting a run gets the lower of its minimum and the course's, and the higher of the two best yields, however often they save. A lowered minimum becomes the run's own only if it's saved along with a higher best yield for each milligram, and otherwise they may just keep to what they used.
- Once a notebook has had 200 changes within 24 hours, its student has to wait to make another. Staff never do.
- Every button in the queue is in view without scrolling sideways, at any width from 360 pixels.
- A step's lab day is only a guide. Late work is accepted.
- A student is enrolled at once when staff invite them, enable their account or give them that role. A student whose account is disabled, or who is made staff, leaves the class list and the queue. Their notebook is kept, and staff can open it from People.
- Staff can correct a name. Students can't change their own.
- The sample class loads only into a course with no steps, and replaces its settings. It shows a second run. Removing it leaves the steps. Its students have no accounts, and are the only ones whose work can be removed.

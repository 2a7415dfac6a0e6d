# Notes

## Rules that must always hold
1. Nothing is used twice. A step's runs together never use more than the confirmed product of the step before, or the issue, plus that step's top-ups.
2. However runs are pooled, top-up material never counts as a student's own yield. So a product can't be weighed again, or added to by another run, while a top-up for it is out.
3. Only staff confirm a weighing or grant a top-up, and never their own.
4. A run is locked once a later run or step has been started, even one that was cancelled, and nobody can change it. The one exception is a weighing that an older release sent back after a cancel, which can be corrected and sent back until it's confirmed, and then locks again.
5. Only the student writes their figures, and they can't change confirmed ones.
6. A student loses marks only for a top-up that they asked for and were granted, once, at the price that they were shown.
7. A step keeps its place in the chain once somebody has started it, even if they cancelled that run, and while anyone has a request or a top-up for it.
8. Every change to a notebook goes in its history, with who made it and when, and that's never rewritten.
9. No student sees another's notebook.
10. Only its own student can cancel a run, and never one that has been confirmed, even if it has been sent back or corrected since.
11. Cancelling never changes a student's marks or their confirmed product.
12. A decision only ever lands on the run that its dialog was opened for.
13. A run's minimum never rises above the one that it started under, unless an older release has already raised it.

| Who | May see | May do |
|-|-|-|
| Someone who has only made an account | Their own name | Wait to be enrolled |
| A student | The course, and their own notebook | Log and correct their weighings, run a step again, cancel a run, ask for a top-up, and withdraw the request |
| An assistant | The course, every notebook, and the list of accounts | Confirm or send back weighings, grant, decline or take back top-ups, and invite, enroll or disable students |
| An instructor | The same | All that an assistant may, and also set the course, give roles, and load or remove the sample class |

## Other rules that a user would notice

### The course
- One server holds one course for one term. A course has up to 20 steps, and amounts are whole milligrams, up to 1,000,000.
- Each step allows from 1 to 3 runs, and 1 until the instructor says otherwise. A run is one weighing.
- A step's lab day is only a guide. Late work is accepted.
- A request that was withdrawn or declined, or a top-up that was taken back, doesn't hold its step in place. A history knows a step only by its number, so those lines can come to name another experiment. For the same reason, if an older release moved or removed a step after a cancel, it's the step that now has that number that keeps its place.

### The issue
- The first step draws on an issue that's the same for everyone, is free, counts as their own, and is never less than that step's minimum.
- Raising it reaches everyone whose first run isn't confirmed. Lowering it never leaves a student less than they had when their notebook last changed, even by a cancel. So someone whose notebook hasn't changed meanwhile can be shown 3,000 mg and then 2,000 mg again.

### Weighings
- A student may log what they used first, and what they recovered later. The first of those starts the run. Only a weighing with both figures can be confirmed.
- A weighing is corrected, and is only removed by cancelling its run. Staff can send one back with a reason, even a confirmed one, until it's locked. They first have to answer any request, and take back any top-up for the next step or the next run.
- Once a notebook has had 200 changes of any kind within 24 hours, its student has to wait to make another. Staff never do.

### A run's minimum and best yield
- The best possible yield is the most that the step's minimum can give. It scales with what's used, rounded down to a milligram, so someone who starts with twice the minimum may recover twice as much. Recovering nothing is allowed.
- Each run starts under the course's minimum and best yield as they are then, and keeps them if the instructor changes them later. A student who is finishing or correcting it gets the lower of its minimum and the course's, and the higher of the two best yields, however often they save.
- A lowered minimum becomes the run's own only if it's saved along with a higher best yield for each milligram. Otherwise the student may just keep to what they used.

### Running a step again
- A student may start another run of the last step that they started, once its latest run is confirmed, if the step allows it. They can't while the next step has a top-up.
- Until the new run is confirmed, that step is their current step again, so they can't start the next one or ask for its top-up, and haven't finished.
- A step's confirmed products are pooled, and the next step draws on the pool.
- Allowing fewer runs never removes one. A student may finish a run that they started, and one for which they were granted a top-up stays allowed, so they may start it or have it topped up again. A waiting request for any other run that's no longer allowed can be declined or withdrawn, but not granted.

### Cancelling a run
- A student may cancel any run that has never been confirmed, a step's first included, whether it's at the bench, waiting or sent back. "Cancel this run" is beside the form that corrects it, for just those runs, and asks first.
- Its material is theirs to use again, and it doesn't count against the runs allowed. It leaves the queue, the weighings table and the chart.
- They have the ways on that they had before it, under the course as it is now. So they may run the step before again if they otherwise could, but they lose the run's own minimum and best yield.
- A cancel doesn't lock a run that they make afterwards, even one of an earlier step.

### Top-ups
- The instructor gives each step a price in marks for 100 mg. A top-up's cost is rounded up to a hundredth of a mark, and a request keeps its cost if the price changes. The app adds up the marks lost, and keeps no other grades.
- A top-up is for one run: the next step's first, or another run of the last step that was started, even step 1. It's at the price of that run's step.
- Only a student who is short for that run can ask, one request at a time, for anything from the shortfall up to the step's minimum.
- While a request waits, its student can't start any step or run. It can't be granted if they're no longer short.
- A student who has been granted a top-up for another run may go on to the next step without it, or ask for that step's top-up. It stays paid for.
- Staff can take back the latest top-up, which refunds its marks, until its run or a later step has been started, and again if that's cancelled. They have to answer any newer request first.

### Own yield
- Across a step's runs, the student's product goes in before any top-up. What's left over of either can go into another run, but not into the next step, which needs a different compound.
- Top-up material is followed to the end of the term. If a quarter of what went into a run came from the stockroom, so did a quarter of its product, and of whatever is made from that. A student who has no own material left has no own yield from then on, though each run's recovery still shows how well they worked.
- What a run draws from a pool has the whole pool's share of own material. That and the run's own yield are each rounded down to a milligram, and a pool's own yield is the sum of its runs'.

### When a screen is out of date
- A cancel is refused if the run has changed since the student saw it, as by being sent back.
- Staff who confirm or send back a run that has since been cancelled are told so, even if it has been started again. If their screen has already followed the cancel, an open "Confirm" says only that something changed, and a dialog whose row has left the screen closes.
- Each press in an open "Send back" dialog says if its run has been cancelled or locked. The dialog follows a correction of that run, and the first press says so. An open "Decline" dialog follows a new request only if that's for the same run.

### What the screens and the spreadsheet show
- A student who could run again sees what's left for it, and the smallest top-up and its cost if they need one, beside how they stand for the next step.
- While a step is being run again, the "last confirmed product" is what its confirmed runs have made so far, though the step doesn't count as confirmed.
- The weighings table has a row for each run, with the top-ups that were granted for that run. One for a run that was never started is only in the totals, the history and the spreadsheet. The chart shows each step's totals, and the minimum of its first run.
- The queue, the dialogs and the history name the run, from the second on.
- Every button in the queue is in view without scrolling sideways, at any width from 360 pixels.
- The class's recovery counts every confirmed run, while "Confirmed" counts the students who are past the step. The stockroom's forecast counts only what students lack for their next step.
- In the spreadsheet, used, recovered and own yield are sums over confirmed runs, and "Step N runs" is how many those are.

### People
- A student is enrolled at once when staff invite them, enable their account or give them that role.
- A student whose account is disabled, or who is made staff, leaves the class list, the queue and the spreadsheet. Their notebook is kept, and staff can open it from People.
- Staff can correct a name, and students can't change their own. Two students may have the same name, and the queue and the class list then can't tell them apart. Staff see the address when they enroll someone.
- The sample class loads only into a course with no steps, and shows a second run. Its students have no accounts, are in the spreadsheet, and are the only ones whose work can be removed. Removing them leaves the steps.

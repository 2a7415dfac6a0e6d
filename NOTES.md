# Notes

## Open questions
- **Is the best possible yield a fixed amount?** We take it as the most that the step's minimum starting amount can give, and scale it as a theoretical yield scales. Someone who starts with twice the minimum may recover twice as much.
- **How far does "never counts as their own" reach?** We follow top-up material to the end of the term. If a quarter of what went into a step came from the stockroom, so did a quarter of its product, and of whatever is made from that. A student who loses everything has no own yield from then on, though each step's recovery still shows how well they worked.
- **What does the first step draw on?** There's no product yet, so the course issues everyone the same amount, free, and it counts as their own.
- **What does a top-up cost?** The instructor gives each step a price in marks for 100 mg. The app adds up the marks lost, and keeps no other grades.
- **Is there more than one class?** One server holds one course for one term.
- **May an instructor undo a raised issue?** Yes, until a student's notebook next changes. So someone at the bench can be shown 3,000 mg and then 2,000 mg again. Otherwise a slip in typing it would be permanent.
- **May two students have the same name?** Yes, and the queue and the class list then can't tell them apart. Staff see the address when they enroll someone, and can rename either.
- **Whose marks go in the spreadsheet?** Those of the class as it is now. That leaves out a student who has been disabled or made staff, and includes any sample students.

## Rules that must always hold
1. A student never uses more than their confirmed product from the step before, plus the top-ups granted for this step.
2. Top-up material never counts as a student's own yield. So a product can't be weighed again while a top-up for it is out.
3. Only staff confirm a weighing or grant a top-up, and never their own.
4. A weighing can't change once a later step has drawn on it, whoever asks.
5. Only the student writes their figures, and they can't change confirmed ones.
6. A student loses marks only for a top-up that they asked for and were granted, once, at the price that they were shown.
7. A step that somebody has reached keeps its place in the chain.
8. Every change to a notebook goes in its history, with who made it and when, and that's never rewritten.
9. No student sees another's notebook.

| Who | May see | May do |
|-|-|-|
| Someone who has only made an account | Their own name | Wait to be enrolled |
| A student | The course, and their own notebook | Log and correct their weighings, ask for a top-up, and withdraw the request |
| An assistant | The course, every notebook, and the list of accounts | Confirm or send back weighings, grant, decline or take back top-ups, and invite, enroll or disable students |
| An instructor | The same | All that an assistant may, and also set the course, give roles, and load or remove the sample class |

## Other rules that a user would notice
- Amounts are whole milligrams, up to 1,000,000. A course has up to 20 steps.
- Steps are done in order. A step can't be started until the one before it is confirmed, or with less than its minimum.
- The first step's issue is never less than that step's minimum. Raising it reaches everyone whose first step isn't confirmed, and lowering it never leaves them less than they had when their notebook last changed.
- A student may log what they used first, and what they recovered later. The first of those locks the step before. Only a weighing with both figures can be confirmed.
- Recovering nothing is allowed. Recovering more than the best possible yield is refused.
- A weighing is corrected, and never deleted. Staff can send one back with a reason, even a confirmed one, until it's locked. If the next step has a top-up, they take that back first.
- A student's product is used before their top-up. What's left over of either doesn't carry on, since the next step needs a different compound.
- Own yield and the best possible yield are rounded down to a milligram, and a top-up's cost is rounded up to a hundredth of a mark.
- Only a student who is short can ask for a top-up, one request at a time, for anything from the shortfall up to the step's minimum.
- A request can't be granted if the student is no longer short. While it waits, the weighing before it can't be sent back, and the step can't be started.
- Staff can take back the latest top-up, which refunds its marks, until its step has been started.
- A weighing keeps the minimum and the best yield that it was last logged under, and a request keeps its price, if the instructor changes them later. A student who is finishing or correcting a step gets the lower of the two minimums, and the higher of the two best yields.
- Once a notebook has had 200 changes within 24 hours, its student has to wait to make another. Staff never do.
- A step's lab day is only a guide. Late work is accepted.
- A student is enrolled at once when staff invite them, enable their account or give them that role. A student whose account is disabled, or who is made staff, leaves the class list and the queue. Their notebook is kept, and staff can open it from People.
- Staff can correct a name. Students can't change their own.
- The sample class loads only into a course with no steps, and replaces its settings. Removing it leaves the steps. Its students have no accounts, and are the only ones whose work can be removed.

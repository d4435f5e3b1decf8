# Salmon Pen Transfer Record

This is a web page on which the manager of a salmon farm writes up moving, treating or harvesting fish. It asks one question at a time, and ends with a printable record of each pen's count, average weight and earliest harvest date, before and after. The farm is Skarra Sound, an invented site with eight pens.

Fish that have had medicine mustn't be harvested until it has cleared. That wait is a **harvest hold**, or just a hold, and such fish are **held**. Fish can't be told apart once they're mixed, so a few held fish hold back a whole pen. If it turns out that a harvest may have included held fish, that harvest is **in doubt**.

The pens' figures, the filed records and the open form make up **the book**. It's kept in the browser, and there's no server.

## Run it

You need Stet, and Node 22.15 or later. Stet's pages are experimental, and this one has only been tried in Chromium, which the tests need too.

    stet run --watch    # serves the page at http://127.0.0.1:8080
    stet test           # runs the tests
    stet prove          # checks the proofs
    stet release        # writes site/dist, to be served at the top of a site

## Record a transfer

This example moves held fish from Pen 3 in with the free fish of Pen 5. If you've used the page before, press **Reset the farm** first. Then press **Record a transfer**, and give these answers. Press **Continue** after any that you type or tick.

| The page shows | You answer |
|-|-|
| When did you move the fish? | Today |
| Which pen did they come from? | Pen 3 |
| Did the whole of Pen 3 move? | No |
| Were the fish graded by size? | No |
| Where did the fish go? | Pen 5 |
| Was Pen 5 already stocked? | Yes |
| How many fish did you move? | 10,000 |
| What did the fish you moved weigh? | 3.2 |
| Mixing these fish holds back all of Pen 5. | Tick the box |
| How many fish died? | 20 |
| How many fish are left in Pen 3? | We didn’t count them |
| What do the fish left in Pen 3 weigh? | We didn’t weigh them |
| Who is making this record? | Morag |
| Is this what happened? | Yes, file the record |

You get "Transfer record 1", with these figures. Pen 3's hold ends 34 days after the day that you start, so the dates here are for 1 March 2027.

| Pen | Fish | Average weight | Earliest harvest |
|-|-|-|-|
| Pen 3 before | 52,000 | 3.20 kg | 4 Apr 2027 |
| Pen 3 after | 41,980 | 3.20 kg | 4 Apr 2027 |
| Pen 5 before | 24,600 | 3.90 kg | Any time |
| Pen 5 after | 34,600 | 3.70 kg | 4 Apr 2027 |

The record also accounts for Pen 3's 52,000 fish as 10,000 moved, 41,980 remaining and 20 dead, with no difference. **Record a harvest** will now refuse Pen 5, and **Record a treatment** puts a pen under a new hold.

## What is proved, and what is only tested

**Below, ✓ marks a sentence that is proved** for every possible input. Any other rule is only tested. The proofs start once an answer is in the book, end before the record is drawn or saved, and are about the book as one tab has it. They don't rule out a crash, or a form that refuses a true answer. So these things are only tested:

- **The right question comes next, and a form can be finished.** A plain model in `model.tests` checks 640 random moves that are written up wrongly and then corrected, and 250 books that mix in harvests and late treatments. It compares the pens, the warnings and where each record's fish may be, and files each record again on later days.
- **What you type, tick or press becomes the answer** to the question on screen, and the estimate that you're shown is the one that's recorded.
- **The book is saved and opened correctly,** even with full storage, a second tab or an old book.
- **The page draws and prints the right things,** including rounding and warnings. Tests compare its figures with ones worked out by hand, and check the fit on a phone and on A4.

## The rules

Fish leave a **source pen** for one or more **receiving pens**, and are **graded** if they're sorted by size on the way. A pen's **latest entry** is the last date for which the book has its figures. A rule that begins with *Limit* is a known gap, which the owner has accepted.

### The form

- Transfers, treatments and harvests share one open form, one run of numbers and one list, which gives each record's kind. Your first answer settles a form's kind, so file or discard it to start another.
- You can change any answer until you file the record. An answer that no longer applies has no effect on the questions or the record ✓. It's kept, and applies again if you change back.
- A record's date, pens, groups, counts, weights, reasons and name are your answers, and so are a treatment's figures ✓.
- Each count and weight is your answer about those very fish ✓. A group is known by its source pen and grade, the remaining fish by their pen and the grades that left, and dead or found fish by their pen. So a group keeps its figures if you change its destination, the date or whether the whole pen moved, but you're asked about the remaining fish again if a change leaves different ones behind.
- Filing takes each pen from the record's "before" to its "after", and changes no other pen or earlier record ✓. "Before" is always the book's figure. Only filing, withdrawing and resetting change the pens or the records ✓.

### Dates

- No record is dated in the future ✓. A transfer or a harvest can't be dated before the latest entry for any pen that you name in it ✓.
- "Today" is the day in your time zone. "Today", "Yesterday", a typed date and a reset go by the clock at the moment that you press. So does the day of filing ✓. An answer that you've already given keeps its date.
- The farm's opening dates are counted from the day of your first answer, or of a reset. Until then they move with each visit.
- *Limit:* A forgotten move can't be filed under its true date once one of its pens has a later record that can't be withdrawn, so its hold isn't carried.

### Counts and weights

- The source pen's moved, harvested, remaining and dead fish come to the book's count, give or take exactly the stated difference ✓. The farm's total changes only by the harvested, the dead and the stated differences ✓. Stocking, growth and everyday deaths can't be entered.
- What you found overrules the book. If a receiving pen was unexpectedly empty or stocked, it states a difference of its own ✓. For fish that the book didn't know of, you give the count, weight and hold.
- Every difference needs a reason, which may be "Not known". If one is over 2% of the source pen, you're asked to check it, but it isn't refused.
- Fish can be graded into two to four groups. Each goes to a different pen, or back where it came from, and at least one has to leave. No group is left off the record unless you put it back ✓.
- Mixing adds up counts and total weights exactly ✓.
- The remaining fish needn't be counted, and are then the book's count less those that left or died. Harvested fish, and size groups that move, have to be weighed ✓. Other weights can be the pen's average or, after grading, the average of the book's fish that didn't move. A figure that you take from the book is worked out in just these ways, and is marked so on the record ✓.
- After grading, that weight is only offered if it's from half to twice the pen's average. It's never above the largest group's, or below the smallest's, if that group moved ✓. It isn't compared with the groups in between.

### Holds

- Fish may be harvested on the day that their hold ends ✓.
- A mixed pen takes the latest hold date among its fish ✓. Fish keep their hold, or take a later one, whether they move or stay ✓. If you give a hold for fish that the book didn't know of, their pen is held at least that long ✓.
- If the source pen's count is over, and your reason is "An unrecorded move or harvest" or "Not known", you're asked whether the extra fish were held. All of that pen's fish take the later of their hold and the book's ✓.
- You acknowledge a hold by ticking a box. You tick for each receiving pen that's held on the day of the move, even if it was empty or the hold was its own, and the tick counts only for those very pens, figures, date and hold ✓. You also tick for the final date of each pen whose hold is lengthened by extra fish, the order of moves or a running treatment ✓. The source pen needs no tick for its own extra fish, or for being short.
- A receiving pen loses its fish or its hold only if you say that it was empty ✓. If that hold was in force on the day of the move, you tick to write it off, and the record gives its pen, count and date ✓. It also names you under "Harvest holds". Your answers about a pen still apply if you send another group there.
- *Limit:* Nothing else is written off ✓. So there's no mention of held fish that a source pen is short of, or of missing fish whose treatment is filed later.
- *Limit:* You can't answer "Not sure" when you're asked whether fish that you found were held.

### Following fish through the records

A hold can come to light after its fish have moved on, as when a treatment is written up late. So a search works out which pens and harvests they may have reached.

- The search takes records in the order filed, unless your answers about order say otherwise. It follows fish into every pen that a record moved some of their pen's fish to. They've left a pen once it's emptied or found empty, even if other fish turn up there later.
- It misses no chain of the moves that it's given ✓. That it finds nothing too many is only tested, and so is what it's given: which records took fish from a pen on a day, which pens a record fills or empties, and whether a pen had fish on a past day. **In the next three sections, ✓ covers only the pens and harvests that this search finds.**

### The order of a day's moves

- Say that you move held fish into a pen, or find some there, and a filed transfer or harvest took fish from that pen on the same day. After the count, you're asked whether the held fish were there first, beginning with any that you found. You're asked about each such record, unless it could neither lengthen a hold nor put a harvest in doubt, given your earlier answers.
- Unless you say no, each pen that may have that record's fish is held at least as long as the held fish ✓. No other pen is held back, none without your yes or not sure, and no count, weight or latest entry changes ✓. The new record shows each such pen, and says why.
- A yes or not sure about fish that you moved also counts for each later record from that pen that day, unless you say no about that one. The search then follows your fish wherever those records' fish are, except into a pen that your move emptied ✓. So any hold that's later found on them goes there too.
- *Limit:* If fish really went from Pen 3 to 5, then 5 to 1, then 1 to 2, and you file those moves backward, Pen 2 is left free.
- *Limit:* A late treatment doesn't reopen the order of a later day's records. Say that record 1 harvests from Pen 5, and record 2 moves free fish there on the same day, so you aren't asked which came first. If record 3 shows that they'd been treated, the harvest stays clear, though you'd have been asked had you filed the treatment first. The same goes for held fish that you weren't asked about because the earlier record's pens were held for as long.
- *Limit:* If you file the second move into a pen first, and then truthfully say that the pen was empty before the first, its hold is written off with your tick.
- *Limit:* Your yes carries holds but corrects no count, so a day that's filed backward can count fish twice.

### Treatments

- A treatment's date is its first day, which is at most 90 days ago, with the one exception under "Correcting a record" ✓. That day becomes its pen's latest entry, unless the pen has a later one ✓. Its last day is 0 to 30 days after the first ✓.
- A medicine's **withdrawal period** is given in degree-days, from 1 to 2,000. That's divided by the sea temperature, from 1.0 to 20.0 °C, and rounded up, and the hold ends that many days after the last day ✓.
- If you change its first day, you're asked its last day again. If you change its kind, you're asked the withdrawal period again.
- The treated fish are those that the book leaves in the pen on the first day, and those that left it that day. The latter are let off only if you say that they left first ✓. You're asked that only if it could change a hold or a harvest's warning, or decides whether any fish were treated. If none were, the treatment is refused, but it's filed even if none of its fish are left.
- Each pen that may have treated fish is held at least as long as they are ✓. A treatment holds no other pen, shortens no hold, and changes no count, weight or other pen's latest entry ✓.
- While its hold is running, its record lists the treated pen and each pen whose hold gets longer, with the book's latest figures.
- *Limit:* A treatment misses fish that enter its pen during the course, and can't be dated before the book knew of its fish.

A treatment has **run out** if its hold ends on or before the day that it's filed, or filed again ✓. Then these rules apply.

- It holds nothing back from that day on ✓. The book still keeps its hold on every pen that may have its fish ✓. So a harvest that's dated before the hold ended is refused, and such a transfer carries the hold and needs its usual tick.
- Besides its figures and your name, you're asked only about harvests from before it ended, and about fish that reached one ✓. No other fish can be let off ✓. You're asked whether fish left first only if that decides a harvest's warning, and it's only tested that letting them off frees their pens too. Fish that you aren't asked about count as treated, whatever you said about another record.
- Its record gives the working and only the treated pen, with the book's latest figures and its earliest harvest as of the day of filing. "Harvest holds" says when the hold ended, and gives any other that was still running on that pen. The record reads the same on whatever day you open it.

### Harvests

- A harvest is asked like an ungraded transfer with no receiving pen. Its record gives the tonnes, and says that no hold was in force.
- No harvest is filed from a pen that the book has held on its date, and there's no override ✓.
- A harvest is put in doubt just when its own count turns up held fish, or a later record shows that fish which may have reached it were held on its date ✓.
- You tick for each harvest that a record puts in doubt ✓. That record gives the harvest's number, date and count, and names you.
- The harvest keeps its figures, but it carries a warning, and the list marks it. The warning comes from just the records that put it in doubt ✓. It names each, so withdrawing one takes back that one's warning alone.
- *Limit:* Held fish that you find don't put earlier days' harvests in doubt, though nobody knows how long they've been in the pen.
- *Limit:* Only a harvest's record warns of a hold that comes to light later. A transfer's doesn't.

### Correcting a record

- **Correct this record** withdraws a record. It's offered only for the one that was filed last, and only while no other form has been started. If you withdraw and discard that, the one before still can't be corrected.
- Withdrawing puts each pen back to its "before", holds and unprinted pens included, and changes no other pen or earlier record ✓. Withdrawing a record that was just filed gives back every answer that it was made from ✓.
- You can file it again with the same dates and figures on any later day. For that, the first day that a treatment was filed with is accepted however old it is, until you file or discard the form ✓.
- Each withdrawal adds one to that number's revision, and answering, discarding and filing don't change it ✓. Whatever is next filed under the number says which revision it is, and that it replaces earlier printouts.
- Discarding a form, withdrawing a record and resetting the farm each need a yes in a dialog ✓. That the yes was for that very form or record is only tested.
- *Limit:* A record that's withdrawn and discarded leaves no trace in the list, and a treatment's hold goes with it.

### Saving

- Only answering, filing, withdrawing, discarding and resetting save anything ✓.
- If a save fails, you can carry on, and every screen warns you until one works.
- If another tab has changed the book since you were shown it, your press does nothing, and you're told why. A reset goes ahead anyway.
- That holds after a failed save too, whether or not saving works yet. The other tab's book stands, and you're told that this tab's unsaved work isn't in it. That work stays on screen, marked as out of date, until you next try to change it or reload, and then it goes without a dialog. Meanwhile **Print** does nothing.
- A book that can't be read is left as it is, and every screen says so, until you reset the farm. That includes a book in which an empty pen has a weight or a hold, or in which what's kept for a withdrawal doesn't match the latest record's "before" and the other pens. Other figures that were edited by hand are taken as they are.
- *Limit:* The book has no backup. If the browser's site data is cleared, the opening farm comes back with no warning.

### Books from earlier releases

The page has had five earlier releases, which `old_books.stet` lists. Their books open, and their records print as they did, even a treatment that had run out. Don't go back to one of them, as it would refuse a book that this one has saved.

- A form from release 1 asks again for its ticks and the remaining fish's figures.
- Records from releases 1 and 2 have no write-offs, and don't mark weights as the book's. If one of those releases had withdrawn a record and not yet replaced it, the replacement is revision 2, but a withdrawn record 1 left no sign.
- A treatment that release 5 filed after it had run out names nobody for a harvest, since nobody ticked for it.
- Releases 1 to 5 didn't save your answers about order, so those are read back from what each record did. If that leaves one unclear, the fish are taken to have gone on. Each record reaches every pen and harvest that it did ✓. A hold that those releases missed isn't put back until you file its treatment again.

### Drawing and printing

- The page is always black on white, even on a device in dark mode.
- Each fish that's drawn stands for a thousand, rounded up, to a limit of 120 in a pen.
- A record of four held groups fits one sheet of A4, but a very full one runs onto a second.

## The code

It's all in site/src, where the comments call the manager "she", and an answer a "reply". SPEC.md is the owner's brief.

| For | See | With its claims there, and in |
|-|-|-|
| Fish, pens and records | `stock`, `farm`, `transfer`, `treatment`, `doubt` | `harms` |
| The questions | `script`, `treatment_script`, `interview` | `faithful`, `treatment_claims` |
| Following fish, and the order of moves | `trail`, `order`, `reach` | `order_claims` |
| Filing and withdrawing | `book`, `old_books`, `old_replies` | `harms` |
| The page's state | `office`, `saving`, `calendar` | `app` |

The page uses Stet's own look, extra/data_table for both tables, widgets/dialog and icons. It leaves out widgets/toasts, since a refusal should stay beside its question until it's dealt with.

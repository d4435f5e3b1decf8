# Salmon Pen Transfer Record

A form on which a site manager writes up her day of moving, treating or harvesting salmon at Skarra Sound, an invented farm with eight pens. It asks one question at a time, and ends with a printable record of each pen's count, average weight and earliest harvest date, before and after. There's no server, and the farm's stock book is kept in the browser.

Press **Record a transfer** and answer the questions. To meet a harvest hold, move some fish from Pen 3 to Pen 5. You can change any answer until you file the record, and can withdraw and correct the latest record afterward. The next record starts from the pens as you left them. **Record a treatment** puts a pen under a hold, and **Record a harvest** refuses a pen that has one. To see a harvest put in doubt, harvest some of Pen 5, and then record a bath there yesterday.

    stet run --watch    # serves it at http://127.0.0.1:8080
    stet test           # needs Node 22.15 or later, and Chromium
    stet prove
    stet release        # writes site/dist, to be served at the top of a site

It's written in Stet, whose pages are experimental. It has only been tried in Chromium.

## The owner's rules, beyond the brief

- **Transfers, treatments and harvests** share one open form, one run of numbers, and one list, which gives each record's kind.
- **A treatment's hold** ends some days after its last day: the withdrawal period (1 to 2,000 degree-days) divided by the sea temperature (1.0 to 20.0 °C), rounded up. Its date is its first day, from 90 days ago to today, which becomes its pen's latest entry unless that's later. The last day is 0 to 30 days after it.
- **A record that she withdraws can be filed again** with the same dates and figures, on any later day. So while she's correcting a treatment, the first day that it was filed with is accepted, however old.
- **The treated fish** are those that the book leaves in the pen on the first day, and those that left it that day, unless she says that they left first. If there were none, it's refused. Every pen that may still have some takes the hold, if it's later than its own, and she acknowledges it if it's still running.
- **A treatment has run out** if its hold ends on or before the day that she files it. She ticks for each harvest that it puts in doubt, and the record names her for that harvest. She's asked whether fish left first where that decides a harvest's warning, and her answer counts as it does for a running hold. Other fish that left on the first day count as treated, and she's asked nothing else, and ticks nothing else. Its record gives the working, and only the treated pen, with the book's latest figures and its earliest harvest as of the day of filing. "Harvest holds" says when the hold ended, and gives any other that's still running on that pen. It reads the same on whatever day it's opened.
- **It still counts for a record that's dated before it ended.** The book keeps its hold on every pen that may have its fish. So a harvest of such a date is refused, and a transfer carries the hold and asks for its usual tick.
- **A harvest** is asked like an ungraded transfer with no receiving pen, but its fish must be weighed. A pen that's held on its date is refused, with no override. The record gives the tonnes, and says that no hold was in force.
- **A hold can come to light after a harvest.** If the harvest may have included fish that were held on its date, the new record gives its number, date and count. She acknowledges that. The harvest keeps its figures, but warns of it and names each record that showed it, and the list marks it. Withdrawing a record takes back that record's warning alone.
- **A hold on missing fish is written off openly.** If she finds a receiving pen empty, and its fish were held on the day of the move, she ticks an acknowledgment. "Harvest holds" gives their pen, count and date, and who acknowledged it. Her replies about a pen still apply if she sends another group there.
- **She's asked the order of a day's moves.** If held fish go into a pen that a filed record of the same date took fish from, she's asked whether they arrived first, for each such record whose answer could lengthen a hold or put a harvest in doubt. A harvest is a record that took fish from its pen, and held fish that she finds in a pen raise the same question. Unless she says no, every other pen that may still have the fish that left takes the arriving hold, if it's later than its own. Its count, weight and latest entry stay. She acknowledges it, and the new record shows it and says why.
- **Her yes or not sure counts for each later record** that took fish from that pen that day, unless she's asked about that one and says no. Any hold that's later found on the fish that she moved goes wherever her answers let them.
- **Otherwise, records are taken in the order filed,** even if the fish were held. So if fish really went from Pen 3 to 5, then 5 to 1, then 1 to 2, and she files those backward, Pen 2 is left free.
- **Extra fish in the source pen have a past too.** If its count is over, and her reason is "An unrecorded move or harvest" or "Not known", she's asked for their hold. All of that pen's fish take the later of that hold and the book's, and each held receiving pen is acknowledged with the date that it ends up with.
- **The record says which weights are by the book.** No weight is offered for the remainder that's heavier than the largest size group, if that moved, or lighter than the smallest, if that moved.
- **Each press goes by the clock at that moment:** for "Today" and "Yesterday", for checking a typed date, and for the day of filing. An answer that she has already given keeps its date.
- **A correction leaves a trace.** A record that's filed under a withdrawn number says which revision it is, and that it replaces earlier printouts, even if it's of a different transfer.
- **A group that moved keeps its figures** when she changes whether the whole pen moved.

### Limits that the owner has accepted

- **A late treatment doesn't reopen the order of a later day's records.** Say record 1 harvests from Pen 5, and record 2 moves fish there from Pen 1 on the same day. She isn't asked which came first, as those fish aren't held. If record 3 then shows that they'd been treated, the two are taken in the order filed, and the harvest stays clear. Had she filed the treatment first, she'd have been asked. The same goes for held fish that she wasn't asked about, because the earlier record's pens were held for as long.
- **Held fish that she finds don't put earlier days' harvests in doubt.** Nobody knows how long they've been in the pen, but she's only asked about that day's records, so yesterday's harvest stays clear.
- **A day that's filed backward can free a held pen.** If she files the second move into a pen first, and then truthfully says that it was empty before the first, its hold is written off with her tick.
- **It can also count fish twice.** Her yes about order carries holds, and corrects no count.
- **A forgotten move can't be filed under its true date** once one of its pens has a later record that can't be withdrawn, so its hold isn't carried.
- **A treatment misses fish that enter its pen during the course,** and can't be dated before the book knew of the fish. Nor can she be "Not sure" whether fish that she found were held.
- **Some missing held fish go unmentioned.** Nothing is written off for those that a source pen is short of, or whose treatment is filed after they were found missing.
- **A transfer's sheet doesn't warn of a hold that comes to light later.** Only a harvest's does.
- **A record that's withdrawn and discarded leaves no trace in the list,** and a treatment's hold goes with it.
- **The book has no backup.** If the browser's site data is cleared, the opening farm comes back with no warning.

## The rules, and what's proved

The files named here are in site/src.

**Every fish is accounted for.** It's proved that in any finished transfer or harvest, the source pen's moved, harvested, remaining and dead fish come to the book's count, give or take exactly the stated difference. A receiving pen that wasn't as the book had it states its own difference. Filing it changes the farm's total only by the harvested, the dead and those differences. See `transfer.stet`, `farm.stet` and `script.stet`.

**The record says what she said.** It's proved that the record's date, pens, groups, counts, weights, reasons and name are her replies, and that no group is left out unless she put it back. Where she accepted an estimate, the figure is the book's, worked out as described below, and is marked so. A remainder's estimated weight is never above the largest group's, if that moved, or below the smallest's, if that moved. It isn't compared with the groups in between. A harvest's weight is never an estimate. The date is never in the future, and only a treatment's can be before the latest entry for a pen that she named. See `faithful.stet` and `farm.stet`.

**A mixed pen takes the latest hold date among its fish.** That's proved, and so is that mixing adds up counts and total weights exactly, and that a hold ends on the day it names. Fish keep the book's hold, or take a later one, whether they move or stay. A receiving pen loses its fish or its hold only if she answered that it was empty. If she gives a hold for fish that the book didn't know of, their pen is held at least that long. See `stock.stet`, `farm.stet` and `harms.stet`.

**Holds follow the fish through the records.** A search works out which pens and harvests some fish may have reached, taking the records in the order filed. It's proved to follow every chain of the moves that it's given. Giving it the right moves is only tested: which records took fish from a pen on a day, which pens a record fills or empties, and whether a pen had fish on a past day. That the search finds nothing too many is also only tested. The next four rules are proved only for the pens and harvests that it finds. See `trail.stet`.

**Her answers about order are kept for later holds.** Say that she answers yes or not sure about the fish that she moved, and a record that took fish from their pen. It's proved that the search then follows them wherever that record's fish are, and those of each later record from that pen that day, unless she said no about that one. That leaves out only a pen that the move itself emptied. An earlier version's records are proved to reach all that they did, but reading the rest of her answers back from them is only tested. See `order_claims.stet` and `old_answers.stet`.

**A pen is held if held fish may have reached it that day.** Say that she moves held fish into a pen, or finds some there, and an earlier record took fish from that pen on the same day. It's proved that unless she says that those left first, each pen that may have them ends up held at least as long. No other pen is held back, and none without her yes or not sure. That changes no count, weight or latest entry. See `order_claims.stet` and `harms.stet`.

**A treatment holds every pen that may have its fish, and never shortens a hold.** Its fish are those of its first day, and not any that replace them during the course. It's proved that its figures are her replies, that its hold ends on the day that they give, and that each pen that may have its fish ends up held at least that long. Fish that left on the first day are let off only if she says that they left first and, once it has run out, only if they reached a harvest while it was running. That her no then frees their pens is only tested. It holds no other pen, and changes no count, weight or other pen's latest entry. That it's refused just when no fish were treated is only tested. See `course.stet`, `treatment.stet` and `harms.stet`.

**A harvest that may have included held fish is put in doubt.** It's proved that a new record does that to each harvest that its held fish may have reached, if they were held on that harvest's date. A harvest is also in doubt if its own count turns up held fish. No other harvest is. A harvest's warning is worked out from just the records that put it in doubt. See `doubt.stet` and `harms.stet`.

**No harvest is filed from a pen that the book has held on that day.** That's proved. See `book.stet`.

**A treatment that has run out asks only about harvests, and holds nothing back from the day that it's filed.** It's proved that a new record keeps that day, and counts as run out just if its hold had ended by then. It's proved that she's then asked only its figures, her name, and about harvests from before it ended or fish that reached one. It's also proved that from that day on each pen may be harvested just when it could before. That she's asked about order only where it decides a warning, and that the record reads the same on a later day, are only tested. See `treatment.stet` and `book.stet`.

**No hold in force is written off unnoticed.** That's proved for the holds that the book has when a transfer or a harvest is filed. Each that's in force on its date stays on its pen, or goes with the source pen's fish, or else she has acknowledged its loss and the record has its pen, count and date. The record has no other write-off: none for held fish that a source pen is short of, and none for missing fish whose treatment is filed later. See `harms.stet` and `faithful.stet`.

**A hold is acknowledged.** It's proved that a form can't finish until she has acknowledged each receiving pen that's held on the day of the move, for that very move, with its pens, figures, date and hold. She also has to acknowledge each harvest that's put in doubt, and the final date of each pen whose hold is lengthened by extra fish, the order of moves or a treatment. There are two exceptions: the source pen, when its own extra fish hold it, and the pens of a treatment that has run out. That it takes a tick in the box is only tested. See `faithful.stet`.

**Replies that no longer apply have no effect.** It's proved that replies to questions off the present path can be added, changed or removed without changing the questions or the record. It's also proved that each count and weight comes from her reply about those very fish. A group is known by its source pen and grade, the remainder by its pen and the grades that left, and the dead and any fish that she found by their pen. That this is enough to tell fish apart is only tested. See `interview.stet` and `faithful.stet`.

**The book follows its records.** It's proved that filing a finished form takes each pen on its record from "before" to "after", and that withdrawing puts back "before", holds included. For a treatment that has run out, that includes the pens that it doesn't print. Withdrawing a record that was just filed also gives back every answer that it was made from. The book then keeps a treatment's first day until she files or discards the form, and that question accepts it, however old. That the whole record can be filed again on a later day is only tested. Neither filing nor withdrawing changes another pen or an earlier record, and nothing else changes a book's pens or records, though "Reset the farm" replaces the whole book. Each withdrawal adds one to its number's revision, and answering or discarding a form changes none. See `book.stet`.

**Her work is only thrown away once she has said yes.** It's proved that discarding a form, withdrawing a record and resetting the farm each follow a yes in a dialog, and that only a reset and `change` in `office.stet` save anything. That the yes was for that very form or record is only tested. Work that couldn't be saved is the exception, as it gives way to another tab's book. See `app.stet`.

### Where the proofs stop

They start once a reply is in the book, and end before the record is drawn or saved. They don't rule out a crash, or a form that refuses a true answer.

They're about the book as one tab has it.

**Only tested:**
- That the right question comes next, and that a form can be finished. In `model.tests`, a manager writes up 640 random moves wrongly and then corrects them, most of them several to a day, and the pens have to match a plain model of what happened. In 250 more books she mixes in harvests and late treatments, some of which have run out, and the warnings have to match too. After each record, so does where every record's fish may be, and a copy of the book has to file that record again on later days.
- That what she types or presses becomes the reply to the question on screen, and that the estimate she's shown is the one that's recorded.
- Saving, and opening books that the first five versions saved. `office.tests` tries changing a book that can't be read, can't be saved, or has been changed in another tab, and the first and last of those after a failed save.
- That "today" is the day in her time zone, and that "Today", "Yesterday", a typed date and a reset go by the clock at the press. It's proved that filing does (`app.stet`).
- All that's drawn or printed, including rounding and a harvest's warning. Page tests compare the figures on screen with ones worked out by hand, and check the fit on a phone and on A4. Four held groups fit one sheet, but a very full record runs onto a second.

**Checked as a saved book is read:** an empty pen has no weight or hold, and what's kept for a withdrawal matches the latest record's "before" and the other pens. If not, she's told that the book couldn't be read. Other figures in a book that was edited by hand are taken as they are.

## Where the brief was silent

- **What she found overrules the book.** If a pen that the book has stocked was empty, its fish are written off as a stated difference, and their hold goes with them. If a pen that it has empty was stocked, she gives those fish's count, weight and hold. "Before" is always the book's figure.
- Every difference needs a reason, which may be "Not known". One of over 2% of the source pen asks her to check, but isn't refused.
- A source pen that's short needs no tick, even if it's held, since its hold goes on with the rest of its fish.
- She acknowledges every receiving pen that ends up held, even if it was empty or the hold was its own. Extra fish only come to light at the count, so she ticks again then for each pen whose date they change.
- The order of moves is asked after the count. Fish that she found are asked about before those that she moved. A record is skipped if an earlier answer has already held all its pens and put its harvests in doubt.
- Fish are followed into every pen that a record moved some of their pen's fish to, or that she said those may have reached. They've left a pen once it's emptied or found empty, even if other fish turn up there later.
- A late treatment's fish are followed the same way, so they also reach any pen or harvest that an earlier yes or not sure let them into.
- She's also asked whether fish left before a treatment that's still running if that decides whether any were treated at all.
- While a late treatment's hold is still running, its record lists the treated pen and each pen whose hold gets longer, with the book's latest figures. A treatment is filed even if none of its fish are left.
- A treatment that's withdrawn and filed again has run out or not by the day that it's filed again.
- Once a treatment has run out, her no about some fish frees their pens from it too, and is refused if no fish are left treated. Fish that she isn't asked about count as treated, whatever she said about another record.
- If she changes a treatment's first day, she's asked its last day again, and if she changes its kind, the withdrawal period.
- A form's kind is settled by its first answer. To start another kind, she files or discards it.
- Fish are graded into two to four groups. Each goes to a different pen, or back where it came from, and at least one has to leave.
- The remaining fish needn't be counted. They're then the book's count less the moved and the dead, and the record says so. Size groups that move have to be weighed. Other weights can come from the book: the pen's average, or after grading, the average of the book's fish that didn't move, if that's from half to twice the pen's.
- A transfer or a harvest can't be dated in the future, or before the latest entry for any of its pens.
- An old reply is kept, and applies again if she changes back.
- If a change leaves other fish behind, she's asked the remainder's count and weight again. A group that moved keeps its figures when she changes its destination or the date.
- A form that the first version saved asks again for its acknowledgments and the remainder's figures, since it didn't say which fish they were for.
- Records that earlier versions filed print as they did, even a treatment that had run out, which names nobody for a harvest that she gave no tick. The first two versions' have no write-offs or marks, and those versions didn't count withdrawals. If one had withdrawn a record and not yet replaced it, the replacement is revision 2, but of a withdrawn record 1 they left no sign.
- The first five versions didn't save her answers about order, so those are read back from what each record did. In the rare case that this leaves one unclear, the fish are taken to have gone on. A hold that those versions missed isn't put back until she files its treatment again.
- Don't go back to an earlier version, which would refuse a book that this one has saved.
- Only the record that was filed last can be corrected, and only while no other form has been started. If she withdraws and discards it, the one before still can't be.
- A book that can't be read is left as it is, and every screen says so, until she resets the farm.
- If a save fails, she can carry on, and every screen warns her until one works.
- If another tab has changed the book since she was shown it, her press does nothing, and she's told why. A reset goes ahead anyway.
- That holds after a failed save too, whether or not saving works yet. The other tab's book stands, and she's told that this tab's unsaved work isn't in it. That work stays on screen, marked as out of date, until she next tries to change it or reloads, but **Print** does nothing.
- The farm's opening dates are counted from the day of her first answer, or of a reset. Until then they move with each visit. Stocking, growth and everyday deaths can't be entered.
- Each fish that's drawn stands for a thousand, rounded up, to a limit of 120 in a pen.

## Stet's parts

The page uses the starter's look, extra/data_table for both tables, widgets/dialog and icons. It leaves out widgets/toasts, since a refusal should stay beside its question until it's dealt with. It's always black on white, as the brief asks, even on a device in dark mode.

# Salmon Pen Transfer Record

A form on which a site manager writes up her day of moving salmon at Skarra Sound, an invented farm with eight pens. It asks one question at a time, and ends with a printable record of each pen's count, average weight and earliest harvest date, before and after. There's no server, and the farm's stock book is kept in the browser.

Press **Record a transfer** and answer the questions. To meet a harvest hold, move some fish from Pen 3 to Pen 5. You can change any answer until you file the record, and can withdraw and correct the latest record afterward. The next transfer starts from the pens as you left them.

    stet run --watch    # serves it at http://127.0.0.1:8080
    stet test           # needs Node 22.15 or later, and Chromium
    stet prove
    stet release        # writes site/dist, to be served at the top of a site

It's written in Stet, whose pages are experimental. It has only been tried in Chromium.

## The rules, and what's proved

**Every fish is accounted for.** It's proved that in any finished form, the source pen's moved, remaining and dead fish come to the book's count, give or take exactly the stated difference. A receiving pen that wasn't as the book had it states its own difference. Applying a transfer changes the farm's total only by the dead and those differences, takes each pen on the record from its "before" to its "after", and changes no other pen's fish. See `transfer.stet`, `farm.stet` and `script.stet`, in site/src.

**A mixed pen takes the latest hold date among its fish.** That's proved, and so is that mixing adds up counts and total weights exactly, and that fish keep the book's hold whether they move or stay. So a receiving pen is held on just those days when some of its fish would have been. That a hold ends on the day it names is only tested. See `stock.stet` and `farm.stet`.

**A hold is acknowledged.** It's proved that a form can't finish with a receiving pen under hold on the day of the move, unless there's an acknowledgment of that very delivery, with its pen, figures and date. That it takes a tick in the box is only tested. See `script.stet` and `interview.stet`.

**Replies that no longer apply have no effect.** It's proved that replies to questions off the present path can be added, changed or removed without changing the questions or the record. Which changes make a question a new one, as a new count does for the reason for a difference, is only tested. See `interview.stet`.

It's also proved that the page's calls to discard a form, withdraw a record and reset the farm each follow a yes in a dialog. The proofs are about calls that return, and don't rule out a panic.

**Only tested:** that the right question comes next and a form can be finished, that the record's figures are the ones that were typed, the estimates that the form offers, saving and withdrawing, and all that's drawn or printed. Page tests compare the figures on screen with ones worked out by hand, and check the fit on a phone and on A4.

## Where the brief was silent

- **What she found overrules the book.** If a pen that the book has stocked was empty, its fish are written off as a stated difference, and their hold goes with them. If a pen that it has empty was stocked, she gives those fish's count, weight and hold. "Before" is always the book's figure.
- Every difference needs a reason, which may be "Not known". One of over 2% of the source pen asks her to check, but isn't refused.
- She acknowledges every receiving pen that ends up held, even if it was empty or the hold was its own.
- Fish are graded into two to four groups. Each goes to a different pen, or back where it came from, and at least one has to leave.
- The remaining fish needn't be counted, and then the record says so. Size groups that move have to be weighed. Other weights can come from the book: the pen's average, or after grading, whatever makes its total weight add up.
- A transfer can't be dated in the future, or before the latest entry for any of its pens.
- An old reply is kept, and applies again if she changes back.
- The farm's opening dates are counted from the day that it's first used or reset. Treatments, growth and harvests can't be entered.
- Each fish that's drawn stands for a thousand, rounded up, to a limit of 120 in a pen.

## Stet's parts

The page uses the starter's look, extra/data_table for both tables, widgets/dialog and icons. It leaves out widgets/toasts, since a refusal should stay beside its question until it's dealt with. It's always black on white, as the brief asks, even on a device in dark mode.

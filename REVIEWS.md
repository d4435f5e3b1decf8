# Reviews

## 8 January 2027, of 8279f6c

I read the rules, claims and views, and drove the page through page tests that I didn't commit, some in Chromium. I tried found fish together with the order of moves and late treatments, each gap that README.md names about holds, corrections on a later day, a last check left open past midnight, two tabs with a failed save, the largest figures and dates, odd names and addresses, and a phone and print. The model agreed on 2,600 more books. With 500 records, a treatment that needed 52 ticks was filed without trouble. No count or weight that I checked was wrong.

Each case starts from the opening farm on 1 March 2027. Unless it says otherwise, records are dated that day, moves are ungraded, no fish die, and other figures are the book's.

### Bugs, worst first

**1. Her yes about order is forgotten for one pen, and treated fish are harvested as clear.**

1. Record 1 moves 5,000 from Pen 1 to Pen 2.
2. Record 2 grades Pen 5 in two: 4,000 at 3.5 kg go to Pen 4, 4,000 at 4.3 kg go to Pen 2, and 16,600 stay.
3. Record 3 moves 10,000 from Pen 1 to Pen 5, and counts 24,000 left: 600 over, "Not known", held until 10 March. Were the extra fish there before record 1's left? **Not sure.** Did the moved fish reach Pen 5 before record 2's left? **Yes.**
4. Record 4 is a one-day lice bath in Pen 1, of 500 degree-days at 7.5 °C, so to 7 May. Did it begin before record 1's fish left? **No.** Before record 3's? **Yes.**

*Right:* Pens 1, 2, 4 and 5 are held until 7 May. By her answers, treated fish were in Pen 5 when it was graded into Pens 2 and 4. README.md says that a late treatment's fish "reach any pen or harvest that an earlier yes or not sure let them into". This isn't the accepted limit, since she was asked and said yes.

*It did:* Pens 1, 4 and 5 are held until 7 May, but Pen 2 only until 10 March, and record 4 doesn't mention it. On 10 March I harvested all 50,250 fish of Pen 2, and the record said "No hold was in force."

If her "Not sure" in step 3 is "No", Pen 2 is rightly held until 7 May, so the more careful answer frees it. A transfer shows the same fault: in place of step 4, move 1,000 from Pen 6 to Pen 1, with the same no and yes. Pens 1, 4 and 5 are held until 28 April, and Pen 2 until 10 March.

**2. After one failed save, a tab misses other tabs' records, and prints a clear harvest of a held pen.** Seen in Chromium.

1. In tab A, file any transfer that leaves Pen 1 alone. Start a harvest, and answer "Today" while saving fails (`set_storage_full(true)`). Then let saving work again.
2. In a new tab B, file record 2, a one-day lice bath in Pen 1 of 500 degree-days at 7.5 °C. It's saved, and Pen 1 is held until 7 May.
3. In tab A, carry on: harvest all of Pen 1, and file it.

*Right:* the harvest isn't filed. README.md says that if another tab has changed the book, "her press does nothing, and she's told why", and that no harvest is filed from a pen that the book has held.

*It did:* tab A went on showing Pen 1 with "No hold", took every press, and gave "Harvest record 2", with "No hold was in force." It never mentioned the other tab. Its only warning was "The book couldn't be saved, so print any new record before you leave", which tells her to print that sheet. It never saved again, though there was room, and after a reload the harvest was gone and record 2 was the bath.

**3. Correcting a treatment can lose it, and its running hold.** File an antibiotic course in Pen 1 from 1 to 11 December 2026, of 500 degree-days at 5.0 °C, which holds the pen until 21 March. On 2 March, press "Correct this record" to mend a slip in the name, and withdraw it.

*Right:* she can file it again, or else she's stopped or warned before it's withdrawn. README.md says that the latest record can be corrected, and the dialog says that the pens only go back "until you've changed your answers and filed it again".

*It did:* the form refuses her own first answer, with "The first day can't be more than 90 days ago." The record can't be brought back, and Pen 1 shows "No hold". Only a false first day would restore the hold.

### For the owner to decide

These follow the rules as they're written, but could hurt.

- **Should a late treatment say that its fish are missing?** On 27 February she moves fish into Pen 5, and finds it empty. She then files a bath there on 20 February, held until 28 April. There's no tick, and the record says only "Pen 5 no longer has any of the treated fish." Neither record says that 24,600 held fish are missing. A hold that's already in the book has to be written off with a tick.
- **Should held fish that are missing from a source pen be written off too?** All of Pen 6, held until 28 April, moves to Pen 4 and is counted as 500. The record gives "30,000 fish short. Reason: An unrecorded move or harvest", but nothing says that those were held, and she ticks only for Pen 4.
- **Should fish that enter a pen during a course be held?** Pen 5 has antibiotics from 20 to 28 February, written up afterward. It's emptied on the 22nd, and restocked from Pen 1 on the 23rd. Those fish were there for the last six days of the course, but Pen 5 shows "No hold".
- **Should she be able to treat fish that the book didn't know of?** On 27 February she finds 5,000 fish in Pen 4, and says that they had no hold. A bath there on the 25th is refused, as "It had no fish that day", so the pen stays free. Nor can she answer "Not sure" when she's asked whether extra fish were held.
- **Should a remainder's weight respect the middle grades?** Pen 1 is graded in three, and the small are put back. 12,800 medium leave at 4.20 kg, and 12,800 large at 5.30 kg. The form offers 5.05 kg for the small.
- **Does the accepted limit on reopening the order cover fish that were held?** Its example has free fish. But move some of Pen 5 to Pen 3, and then some of Pen 7 to Pen 5. She isn't asked the order, as Pen 3 is held for longer. A bath in Pen 7 yesterday, to 6 May, then holds Pens 7 and 5, and leaves Pen 3 at 4 April.

The limits that README.md already gives behave as it says, and each can let held fish go unnoticed: three moves that are filed backward leave the last pen free, and a harvest stays clear after a late treatment of fish that joined its pen that day, or when held fish are found there the next day. Its two open questions also describe what happens.

## 8 January 2027, of a8da930

The code is the same as in the review above, so I looked where that one didn't, and I didn't retry its bugs. I drove the released site in a real Chromium, by scripts that I didn't commit. I tried what one answer about order implies for other records, a day that's filed backward with true answers, and a clock that jumps.

These held up: a browser that's killed just after a filing, a withdrawal or a reset; blocked storage; Back from another page, and Back over a dialog; double clicks, typed dates and odd numbers; four time zones, summer time and a leap day; the list's sorting; and a book of 6,000 records. I also had five earlier builds make 57 random books. All opened with the same pens, and took more records. Their 456 records read as before, except that the first version's "the treatment in Pen…" is now "the treatment of fish found in Pen…".

The cases start as above, and the bugs are numbered on from there.

### Bugs, worst first

**4. Her yes about one record isn't applied to the next from the same pen, and treated fish are harvested as clear.**

1. Record 1 moves 5,000 from Pen 5 to Pen 1.
2. Record 2 moves 5,000 from Pen 5 to Pen 3, which is held until 4 April.
3. Record 3 moves 5,000 from Pen 7 to Pen 5. Did they reach Pen 5 before record 1's left? **Yes.** She isn't asked about record 2.
4. Record 4 is a one-day lice bath in Pen 7 on 28 February, of 500 degree-days at 7.5 °C, so to 6 May.

*Right:* Pens 1, 3, 5 and 7 are held until 6 May. She said that Pen 7's fish were in Pen 5 before record 1, and README.md takes records 1 and 2 "in the order filed". So they were there when record 2's fish left for Pen 3. It also says that a late treatment's fish "reach any pen or harvest that an earlier yes or not sure let them into".

*It did:* Pens 1, 5 and 7 are held until 6 May, but Pen 3 only until 4 April, and record 4 doesn't mention it. On 4 April I harvested all 57,000 fish of Pen 3, and the record said "No hold was in force."

This is near the accepted limit on reopening the order, but there she has said nothing, and here her answer settles it. Pen 3 could only be free of those fish if record 2 came before record 1, which she never said. Unlike bug 1, it needs no extra fish. Nor does it need a late treatment: in place of step 4, move 1,000 from Pen 6 to Pen 7, and say yes, they came before record 3's left. Pens 1, 5 and 7 are held until 28 April, and Pen 3 until 4 April.

**5. For up to a minute after the computer wakes, "Today" is the day that it went to sleep, and a hold ends too soon.** I stood in for sleep by moving the page's clock on while its timers stood still.

Leave the first screen open on 1 March, and wake the computer on 4 March. Straight away, press "Record a treatment" and "Today", and file a one-day lice bath in Pen 1, of 175 degree-days at 8.0 °C.

*Right:* the bath is dated 4 March, and holds Pen 1 until 26 March. README.md says that "today" is the day in her time zone.

*It did:* the bath was dated 1 March, and held the pen until 23 March. On the 23rd I harvested it all, with "No hold was in force." The button's small print and the last check do show 1 March, but nothing warns her. Typing 3 or 4 March was refused, with "That day hasn't come yet." The button took 58 seconds to catch up, and an answer that she has given by then keeps the old date.

### For the owner to decide

These follow the rules as they're written, but could hurt.

- **Should a day that's filed backward be able to free a held pen?** She moves 10,000 from Pen 1 into the empty Pen 4, and then 5,000 from Pen 3. She files the second first, giving the 10,000 as already there. For the first move she truthfully says that Pen 4 was empty. She ticks a write-off, and isn't asked which came first. Pen 4 then shows 10,000 fish and "No hold", though it has 15,000 and should be held until 4 April.
- **Should her yes about order correct the counts too?** She moves 5,000 from Pen 3 to Pen 5, and then all 29,600 to Pen 4. She files those backward, with true counts, and says that Pen 3's fish arrived first. Pen 4 is rightly held, but the empty Pen 5 shows 29,600 fish, and the farm has gone from 205,650 to 235,250. Both records state a difference, but nothing says that the same fish are counted twice.
- **What should she do with a true record that comes too late?** She files a move from Pen 5 today, and one more record. Then she remembers yesterday's move from Pen 3 to Pen 5. It's refused, as "It has a later record", and that record can no longer be withdrawn. Pen 5 shows "No hold" unless she gives a false date.
- **Should she be asked the order when the bath is filed first?** She files today's bath in Pen 1, to 7 May, and then the morning's move from there to Pen 2. Pen 2's untreated fish are held for 67 days, with a tick but no way to say that they left first. The morning's harvest from Pen 1 is refused.
- **Should a correction keep her no about a harvest?** She harvests some of Pen 1, baths it that day for a 5-day hold, and says that the harvest came first. On 8 March she withdraws the bath and files it again, as she would to mend a name. It has now run out, so her no is dropped, and the harvest is marked "May have included held fish". She can't clear it while the bath is in the book.
- **Should a transfer's sheet warn of a later hold, as a harvest's does?** She moves some of Pen 1 to Pen 2, and then files yesterday's bath in Pen 1, which holds both. Record 1 still prints "Any time" for both pens and "Harvest holds: None", with no mention of record 2.
- **Should a record that's withdrawn and discarded leave a trace?** Its printout may be on file, but the list has no sign of it, and its address says "There's no record 2 in this browser." A treatment's hold goes with it.
- **Does the book need a backup?** There's no way to export it. If the browser's site data is cleared, the opening farm comes back with no warning, and a pen that she had treated shows "No hold".

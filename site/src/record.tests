import test_tabs { css, open_tab }
import ./manager { answer, begin, file_and_begin, grade_pen_3, heading, withdraw }

with test_tabs

const by_the_book = "Their weight is by the book, as they weren’t weighed."

test "the record of a grading has every figure right" {
  tab = grade_pen_3()
  if each(false, true) {
    tab.click("Yes, file the record")
    tab.reload()
    expect heading(tab) == "Transfer record 1"
  }

  expect tab.texts(css(".movements > *")) == [
    "Part of Pen 3 moved on 28 February 2027, graded into 3 groups",
    "12,000 small fish at 2.30 kg went to Pen 6.",
    "15,400 large fish at 4.10 kg went to Pen 5.",
    "24,300 fish stayed in Pen 3. {by_the_book}",
  ]

  // Pen 3 has (166,400 - 27,600 - 63,140) kg for the 24,600 fish that didn't move. Pen 6 has
  // (74,725 + 27,600) kg, and Pen 5 has (95,940 + 63,140) kg.
  expect tab.texts(css("tbody tr")) == [
    "Pen 3 before 52,000 3.20 kg 4 Apr 2027",
    "Pen 3 after 24,300 3.08 kg 4 Apr 2027",
    "Pen 6 before 30,500 2.45 kg 28 Apr 2027",
    "Pen 6 after 42,500 2.41 kg 28 Apr 2027",
    "Pen 5 before 24,600 3.90 kg Any time",
    "Pen 5 after 40,000 3.98 kg 4 Apr 2027",
  ]
  expect tab.count(css("tbody .held path")) == 52 + 25 + 31 + 43 + 40
  expect tab.texts(css(".account dd"))
    == ["27,400", "24,300", "85", "51,785", "52,000", "215 fish short"]
  expect tab.texts(css(".differences p"))
    == ["Pen 3: 215 fish short. Reason: Counter error on the day."]

  signed = "Acknowledged by Morag Lennox."
  expect tab.texts(css(".holds p")) == [
    "Pen 3 is held until 4 April 2027, after the in-feed lice treatment in Pen 3.",
    "Pen 6 is held until 28 April 2027, after the antibiotic course in Pen 6. {signed}",
    "Pen 5 is held until 4 April 2027, after the in-feed lice treatment in Pen 3. {signed}",
  ]
}

test "nothing of the grading reaches the record once she has changed her mind" {
  tab = grade_pen_3()
  tab.click("Change: Were the fish graded by size?")
  answer(tab, ["No", "Pen 8", "No", "51,915", "We didn’t weigh them", "I understand"])
  tab.click("Your answers so far")
  tab.click("Change: Did the whole of Pen 3 move?")
  answer(tab, ["Yes"])
  tab.click("Yes, file the record")

  expect tab.is_visible("All of Pen 3 moved on 28 February 2027, ungraded")
  expect tab.texts(css("tbody tr")) == [
    "Pen 3 before 52,000 3.20 kg 4 Apr 2027",
    "Pen 3 after 0 – –",
    "Pen 8 before 0 – –",
    "Pen 8 after 51,915 3.20 kg 4 Apr 2027",
  ]
  expect tab.texts(css(".differences p")) == ["None."]
}

test "the record says when the remaining fish weren't counted" {
  tab = grade_pen_3()
  tab.click("Change: How many fish are left in Pen 3?")
  answer(tab, ["We didn’t count them"])
  expect tab.is_visible(
    "24,515 fish stayed in Pen 3. That’s by the book, as they weren’t counted. {by_the_book}"
  )
  expect tab.texts(css(".differences p")) == ["None."]
}

test "a receiving pen's difference is stated too" {
  tab = begin(["Today", "Pen 1", "Yes", "No", "Pen 6", "No", "An unrecorded move or harvest"])
  answer(tab, ["I understand", "38,400", "We didn’t weigh them", "0", "Morag"])
  expect tab.texts(css("tbody tr"))[2..]
    == ["Pen 6 before 30,500 2.45 kg 28 Apr 2027", "Pen 6 after 38,400 4.85 kg Any time"]
  expect tab.texts(css(".differences p"))
    == ["Pen 6: 30,500 fish short. Reason: An unrecorded move or harvest."]
}

test "a hold on fish that the book didn't know of reaches the record and the pen" {
  tab = begin(["Today", "Pen 7", "Yes", "No", "Pen 4", "Yes", "2,100", "1.8", "Yes", "2027-03-20"])
  answer(tab, ["Not known", "18,900", "2.8", "I understand", "0", "Morag"])
  tab.click("Yes, file the record")
  expect tab.texts(css("tbody tr"))[2..]
    == ["Pen 4 before 0 – –", "Pen 4 after 21,000 2.70 kg 20 Mar 2027"]
  expect tab.texts(css(".differences p")) == ["Pen 4: 2,100 fish over. Reason: Not known."]
  expect tab.texts(css(".holds p")) == [
    "Pen 4 is held until 20 March 2027, after the treatment of fish found in Pen 4. "
      + "Acknowledged by Morag.",
  ]

  tab.click("Back to the pens")
  expect tab.texts(css(".pen-card"))[3] == "Pen 4 21,000 at 2.70 kg Held until 20 Mar 2027"
}

test "the pens change when she files the record, and it can't be filed again from another tab" {
  tab = grade_pen_3()
  (pens, twin) = (open_tab("/"), open_tab(tab.address()))
  expect pens.has_text(css(".site-total"), "205,650 fish") and pens.is_visible(css(".unfiled"))
  expect twin.is_visible("Yes, file the record")

  tab.click("Yes, file the record")
  expect pens.has_text(css(".site-total"), "205,350 fish") and not pens.is_visible(css(".unfiled"))
  expect pens.texts(css(".pen-card"))[4] == "Pen 5 40,000 at 3.98 kg Held until 4 Apr 2027"
  expect heading(twin) == "When did you move the fish?"
}

test "a record that doesn't exist says so" {
  number = each(0, 1)
  expect heading(open_tab("/?record={number}")) == "There’s no record {number} in this browser."
}

test "the record of four held groups prints on one sheet of A4" {
  set_time_limit(120s)
  tab = begin(["Today", "Pen 3", "No", "Yes", "Four"])
  for pen in ["Pen 1", "Pen 2", "Pen 5", "Pen 7"] {
    answer(tab, [pen, "Yes", "10,000", "3", "I understand"])
  }

  answer(tab, ["10", "11,000", "3", "Not known", "Morag Lennox"])
  tab.click("Yes, file the record")
  expect tab.is_visible("Print") and not tab.is_visible("Signature")

  // This is A4 in pixels, less the margins.
  tab.resize(680, 1009)
  tab.set_printing(true)
  expect tab.is_visible("Signature") and not tab.is_visible("Print")
  expect tab.bounding_box(css("article")).height <= 1009.0
}

test "every screen of a transfer fits a phone" {
  set_time_limit(120s)
  tab = grade_pen_3()
  tab.resize(360, 740)
  for number in 1..=22 {
    tab.visit("/?question={number}")
    expect not tab.overflows_horizontally(css("html"))
  }

  tab.click("Yes, file the record")
  expect not tab.overflows_horizontally(css("html"))
  expect not tab.overflows_horizontally(css(".pens"))
  expect tab.bounding_box(css(".masthead")).y == 0.0
}

test "a transfer that's written up late shows the holds as they stood on its day" {
  tab = begin(["2027-02-23"])
  expect tab.texts(css(".hold-status"))[1] == "Held until 24 Feb 2027"
  answer(tab, ["Pen 2", "Yes", "No", "Pen 5", "Yes", "41,250", "4.1", "I understand", "0", "Morag"])
  expect tab.texts(css("td:last-child")) == ["24 Feb 2027", "–", "Any time", "24 Feb 2027"]
}

test "once other fish are put back, she's asked their count and weight afresh" {
  tab = begin(["Today", "Pen 1", "No", "Yes", "Two", "Pen 1", "Pen 4", "No", "19,200", "5.5", "0"])
  count = each("We didn’t count them", "19,200")
  answer(tab, [count, "4.2", "Morag"])
  tab.click("Change: Where did the smaller fish go?")
  answer(tab, ["Pen 4", "19,200", "4.2", "Pen 1"])

  expect heading(tab) == "How many fish are left in Pen 1?"
  expect tab.value("Number of fish") == ""
  answer(tab, [count])
  expect heading(tab) == "What do the fish left in Pen 1 weigh?"
  expect tab.value("Average weight") == ""
  answer(tab, ["5.5"])
  expect tab.texts(css("tbody tr")) == [
    "Pen 1 before 38,400 4.85 kg Any time",
    "Pen 1 after 19,200 5.50 kg Any time",
    "Pen 4 before 0 – –",
    "Pen 4 after 19,200 4.20 kg Any time",
  ]
}

test "a group keeps its figures when she changes whether the whole pen moved" {
  tab = begin(["Today", "Pen 1", "Yes", "No", "Pen 4", "No", "38,000", "5", "0"])
  tab.visit("/?question=3&resume=true")
  answer(tab, ["No", "400", "4", "Morag"])
  expect tab.texts(css(".movements p"))
    == ["38,000 fish at 5.00 kg went to Pen 4.", "400 fish stayed in Pen 1."]
}

test "a hold on missing fish needs a tick, and the record says that it was written off" {
  tab = begin(["Today", "Pen 1", "Yes", "No", "Pen 6", "No", "Not known"])
  expect heading(tab) == "The fish missing from Pen 6 were under a harvest hold."
  tab.click("Continue")
  expect tab.is_visible("Tick the box to go on.")
  expect tab.texts(css("label"))
    == ["I understand that the hold until 28 April 2027 on these 30,500 fish is written off."]

  answer(tab, ["I understand", "38,400", "4.85", "0", "Morag"])
  tab.click("Yes, file the record")
  tab.reload()
  expect tab.texts(css("tbody tr"))[3] == "Pen 6 after 38,400 4.85 kg Any time"
  expect tab.texts(css(".holds p")) == [
    "The hold until 28 April 2027 on 30,500 fish missing from Pen 6 was written off. "
      + "Acknowledged by Morag.",
  ]
}

test "a hold is only written off if it was running on the day of the move" {
  (date, was_held) = each(("2027-02-23", true), ("2027-02-24", false), ("Today", false))
  tab = begin([date, "Pen 1", "Yes", "No", "Pen 2", "No", "Not known"])
  if was_held { answer(tab, ["I understand"]) }
  answer(tab, ["38,400", "4.85", "0", "Morag"])

  lost = "The hold until 24 February 2027 on 41,250 fish missing from Pen 2 was written off."
  expect tab.texts(css(".holds p"))
    == [if was_held { "{lost} Acknowledged by Morag." } else { "None." }]
}

test "a write-off stands if another group goes to that pen, and goes if the pen was stocked" {
  tab = begin(["Today", "Pen 1", "Yes", "Yes", "Two", "Pen 6", "No", "Not known", "I understand"])
  answer(tab, ["19,200", "4", "Pen 4", "No", "19,200", "5.7", "0", "Morag"])
  written_off = tab.texts(css(".holds p"))

  tab.click("Change: Where did the smaller fish go?")
  answer(tab, ["Pen 4", "Pen 6"])
  expect tab.is_visible("19,200 larger fish at 5.70 kg went to Pen 6.")
  expect tab.texts(css(".holds p")) == written_off and written_off[0].contains("written off")

  tab.click("Change: Was Pen 6 already stocked?")
  answer(tab, ["Yes", "I understand"])
  expect tab.texts(css(".holds strong")) == ["Pen 6 is held until 28 April 2027,"]
}

test "the record marks the remainder's weight as the book's, and not the group that she weighed" {
  tab = begin(["Today", "Pen 1", "No", "Yes", "Two", "Pen 1", "Pen 4", "No", "19,200", "5.5", "0"])
  answer(tab, ["19,200", "We didn’t weigh them", "Morag"])
  tab.click("Yes, file the record")
  tab.reload()
  expect tab.texts(css("tbody tr"))[1] == "Pen 1 after 19,200 4.20 kg Any time"
  expect tab.texts(css(".movements p")) == [
    "19,200 larger fish at 5.50 kg went to Pen 4.",
    "19,200 fish stayed in Pen 1. {by_the_book}",
  ]
}

test "the mark on the moved fish goes once she gives their weight, even if it's the same" {
  tab = begin(["Today", "Pen 1", "No", "No", "Pen 4", "No", "400", "We didn’t weigh them", "0"])
  answer(tab, ["38,000", "4.85", "Morag"])
  (moved, stayed) = ("400 fish at 4.85 kg went to Pen 4.", "38,000 fish stayed in Pen 1.")
  expect tab.texts(css(".movements p")) == ["{moved} {by_the_book}", stayed]

  tab.click("Change: What did the fish you moved weigh?")
  answer(tab, ["4.85"])
  expect tab.texts(css(".movements p")) == [moved, stayed]
}

test "whatever is filed under a withdrawn number says which revision it is" {
  set_time_limit(120s)
  (mark, notice) = (css(".revision"), "This replaces all earlier printouts of record 1.")
  tab = begin(["Today", "Pen 1", "Yes", "No", "Pen 4", "No", "38,400", "5", "0", "Morag"])
  tab.click("Yes, file the record")
  expect heading(tab) == "Transfer record 1" and tab.count(mark) == 0

  withdraw(tab)
  tab.click("Change: What did the fish you moved weigh?")
  answer(tab, ["4.9"])
  tab.click("Yes, file the record")
  expect heading(tab) == "Transfer record 1" and tab.texts(mark) == ["Revision 2. {notice}"]

  withdraw(tab)
  for target in ["Skarra Sound", "Discard it", "Discard"] { tab.click(target) }
  tab.reload()
  tab.click("Record a transfer")
  answer(tab, ["Today", "Pen 5", "Yes", "No", "Pen 8", "No", "24,600", "4", "0", "Ewan"])
  file_and_begin(tab, ["Today", "Pen 1", "Yes", "No", "Pen 4", "No", "38,400", "5", "0", "Ewan"])
  tab.click("Yes, file the record")
  expect heading(tab) == "Transfer record 2" and tab.count(mark) == 0

  tab.visit("/?record=1")
  tab.set_printing(true)
  expect tab.is_visible("Revision 3. {notice}") and not tab.is_visible("Print")
}

// A treatment's page tests. Those of one that has run out are in treatment_run_out.tests.
import test_tabs { BrowserTab, css, open_tab, wait }
import ./manager {
  answer, bath, begin, clear, file_and_begin, harvest_pen_5, heading, holds_of, move_by_the_book,
  verdict_on, warning, withdraw,
}

with test_tabs

test "a bath holds its pen, and a new date needs a new tick" {
  tab = begin(bath("Pen 1", "Today", "175", "8.0"), kind: "treatment")
  answer(tab, ["I understand", "Morag"])
  tab.click("Yes, file the record")
  tab.reload()
  expect heading(tab) == "Treatment record 1"
  expect tab.texts(css(".working > *, tbody tr, .holds p")) == [
    "Lice bath in Pen 1 on 1 March 2027",
    "The withdrawal period is 175 degree-days ÷ 8.0 °C = 22 days, rounded up.",
    "Its hold ends 22 days after the last day, on 23 March 2027.",
    "Pen 1 before 38,400 4.85 kg Any time",
    "Pen 1 after 38,400 4.85 kg 23 Mar 2027",
    "Pen 1 is held until 23 March 2027, after the lice bath in Pen 1. Acknowledged by Morag.",
  ]
  expect open_tab("/").texts(css("tbody tr")) == ["Record 1 Treatment 1 Mar 2027 Pen 1 –"]

  withdraw(tab)
  expect holds_of([1]) == ["No hold"]
  tab.visit("/?question=5")
  expect tab.value("Withdrawal period") == "175"
  answer(tab, ["84"])
  expect tab.value("Sea temperature") == "8.0"
  answer(tab, ["5.6"])
  expect not tab.is_checked(
    "I understand that no fish in Pen 1 may be harvested before 16 March 2027."
  )
  answer(tab, ["I understand", "Morag"])
  tab.click("Yes, file the record")
  expect tab.has_text(css(".working"), "= 15 days")
    and tab.has_text(css(".revision"), "Revision 2.")
  expect holds_of([1]) == ["Held until 16 Mar 2027"]
}

test "a bath is filed with its working, though its pen is held for longer" {
  tab = begin(bath("Pen 3", "Today", "175", "8.0") + ["Morag"], kind: "treatment")
  tab.click("Yes, file the record")
  expect tab.is_visible("Its hold ends 22 days after the last day, on 23 March 2027.")
  expect tab.texts(css(".holds p"))
    == ["Pen 3 is held until 4 April 2027, after the in-feed lice treatment in Pen 3."]
}

test "a course that's still running holds the fish that are moved during it" {
  tab = begin(["2027-02-26", "Pen 5", "Antibiotic course", "2027-03-07"], kind: "treatment")
  answer(tab, ["500", "7.5", "I understand", "Morag"])
  expect tab.is_visible("Antibiotic course in Pen 5 from 26 February 2027 to 7 March 2027")
  expect tab.is_visible("Its hold ends 67 days after the last day, on 13 May 2027.")

  file_and_begin(tab, ["2027-02-25"])
  expect tab.texts(css("button:disabled strong")) == ["Pen 4", "Pen 5", "Pen 8"]
  tab.click("Back")
  answer(tab, ["2027-02-27", "Pen 5", "No", "No", "Pen 4", "No", "4,600", "3.9", "I understand"])
  answer(tab, ["0", "20,000", "3.9", "Morag"])
  file_and_begin(tab, ["Today"], kind: "harvest")
  expect holds_of([4, 5]) == ["Held until 13 May 2027", "Held until 13 May 2027"]
  expect tab.texts(css("button:disabled small"))[1]
    == "It’s held until 13 May 2027, after the antibiotic course in Pen 5."
}

test "a treatment's replies that won't do are explained" {
  tab = begin(["2026-11-30"], kind: "treatment")
  expect tab.is_visible("The first day can’t be more than 90 days ago.")
  answer(tab, ["2027-02-26"])
  expect tab.texts(css("button:disabled"))
    == ["Pen 4 Empty It had no fish that day.", "Pen 8 Empty It had no fish that day."]

  answer(tab, ["Pen 5"])
  expect tab.texts(css(".choice")) == ["In-feed lice treatment", "Lice bath", "Antibiotic course"]
  answer(tab, ["Antibiotic course", each("2027-03-29", "2027-02-25")])
  expect tab.is_visible("The last day has to be 0 to 30 days after the first.")
  answer(tab, ["2027-03-28", "2,001"])
  expect tab.is_visible("Enter a whole number from 1 to 2,000, such as 175.")
  answer(tab, ["500", "0.9"])
  expect tab.is_visible("Enter 1.0 to 20.0 °C, to one decimal at most, such as 8.5.")
}

test "a new kind needs its own withdrawal period, and a new first day its own last day" {
  tab = begin(["2027-02-26", "Pen 1", "Antibiotic course", "2027-02-28"], kind: "treatment")
  answer(tab, ["500", "7.5", "I understand", "Morag"])
  expect tab.is_visible("Its hold ends 67 days after the last day, on 6 May 2027.")

  tab.click("Change: What kind of treatment was it?")
  answer(tab, ["Lice bath"])
  expect heading(tab) == "What is the medicine’s withdrawal period?"
  expect tab.value("Withdrawal period") == ""
  answer(tab, ["175"])
  expect tab.has_text(css("label"), "Pen 1 may be harvested before 24 March 2027.")
  answer(tab, ["I understand"])
  expect heading(tab) == "Is this what happened?"

  tab.click("Change: When did the treatment begin?")
  answer(tab, ["2027-02-27"])
  expect heading(tab) == "When is the treatment’s last day?"
  answer(tab, ["The same day"])
  expect tab.has_text(css("label"), "Pen 1 may be harvested before 23 March 2027.")
  answer(tab, ["I understand"])
  expect heading(tab) == "Is this what happened?"
}

test "the longest hold lasts 2,000 days" {
  tab = begin(["Today", "Pen 1", "Lice bath", "2027-03-31", "2,000", "1.0"], kind: "treatment")
  answer(tab, ["I understand", "Morag"])
  tab.click("Yes, file the record")
  expect tab.is_visible("Its hold ends 2,000 days after the last day, on 20 September 2032.")
  expect holds_of([1]) == ["Held until 20 Sep 2032"]
}

// Pen 1's fish have gone to Pens 4 and 5, and some of Pen 2's have taken their place.
fn bathe_pen_1_late(day: Str) -> BrowserTab {
  tab = begin(["2027-02-25", "Pen 1", "Yes", "No", "Pen 4", "No", "38,400", "4.85", "0", "Morag"])
  file_and_begin(tab, ["2027-02-27", "Pen 4", "No", "No", "Pen 5", "Yes", "8,400", "4.85", "0"])
  answer(tab, ["30,000", "4.85", "Morag"])
  file_and_begin(tab, ["2027-02-28", "Pen 2", "No", "No", "Pen 1", "No", "5,000", "4.1", "0"])
  answer(tab, ["36,250", "4.1", "Morag"])
  file_and_begin(tab, bath("Pen 1", day, "175", "7.0"), kind: "treatment")
  tab
}

test "a late treatment holds the pens that its fish have gone to, and not the one that they left" {
  tab = bathe_pen_1_late("2027-02-20")
  for pen in [4, 5] {
    expect heading(tab) == "The treatment holds back all of Pen {pen}."
    answer(tab, ["I understand"])
  }

  answer(tab, ["Morag"])
  tab.click("Yes, file the record")
  expect tab.texts(css("tbody tr:nth-child(even)")) == [
    "Pen 1 after 5,000 4.10 kg Any time",
    "Pen 4 after 30,000 4.85 kg 17 Mar 2027",
    "Pen 5 after 33,000 4.14 kg 17 Mar 2027",
  ]
  expect tab.texts(css(".holds p")).filter(it => it.starts_with("Pen 1"))
    == ["Pen 1 no longer has any of the treated fish."]
  expect holds_of([4, 5, 1, 2])
    == ["Held until 17 Mar 2027", "Held until 17 Mar 2027", "No hold", "No hold"]
}

test "fish that left on the first day were treated, unless they left first" {
  tab = bathe_pen_1_late("2027-02-25")
  question = "Did the treatment begin before the fish in record 1 left Pen 1?"
  expect heading(tab) == question
  answer(tab, ["No"])
  expect heading(tab) == question and tab.has_text(css(".problem"), "no fish were treated")

  answer(tab, ["Not sure", "I understand", "I understand", "Morag"])
  tab.click("Yes, file the record")
  expect holds_of([4, 5, 1]) == ["Held until 22 Mar 2027", "Held until 22 Mar 2027", "No hold"]
}

test "she's asked about fish that are held for longer anyway only if no others were treated" {
  is_whole = each("Yes", "No")
  tab = begin(["Today", "Pen 1", is_whole, "No", "Pen 6", "Yes", "38,000", "5", "I understand"])
  if is_whole == "Yes" {
    answer(tab, ["400", "Morag"])
  } else {
    answer(tab, ["0", "400", "5", "Morag"])
  }

  file_and_begin(tab, bath("Pen 1", "Today", "175", "7.0"), kind: "treatment")
  expect heading(tab).starts_with("Did the treatment begin before") == (is_whole == "Yes")
}

test "a late treatment puts a harvest in doubt just if its hold outlasts the harvest's date" {
  set_time_limit(120s)
  tab = begin(["2027-02-25", "Pen 5", "No", "No", "Pen 1", "Yes", "4,600", "3.9", "0", "20,000"])
  answer(tab, ["3.9", "Morag"])
  file_and_begin(
    tab,
    ["2027-02-28", "Pen 1", "Yes", "43,000", "4.75", "0", "Morag"],
    kind: "harvest",
  )
  file_and_begin(
    tab,
    bath("Pen 5", "2027-02-20", "80", "8.0") + ["I understand"],
    kind: "treatment",
  )
  doubt = "harvest of 43,000 fish on 28 February 2027, in record 2, may have included held fish."
  expect tab.texts(css("label")) == ["I understand that the {doubt}"]
  answer(tab, ["I understand", "Ewan"])
  tab.click("Yes, file the record")
  expect tab.texts(css(".holds strong")) == ["Pen 5 is held until 2 March 2027,", "The {doubt}"]
  expect tab.texts(css(".holds p")).last() == "The {doubt} Acknowledged by Ewan."
  expect verdict_on(2) == warning("record 3")

  // This hold ends today, so the only tick is for the fish that were harvested too soon.
  withdraw(tab)
  expect verdict_on(2) == clear
  tab.click("Change: What is the medicine’s withdrawal period?")
  answer(tab, ["70"])
  expect tab.texts(css("label")) == ["I understand that the {doubt}"]
  answer(tab, ["I understand"])
  holds = ["This treatment’s hold ended on 1 March 2027.", "The {doubt} Acknowledged by Ewan."]
  expect tab.texts(css(".holds p")) == holds
  tab.click("Yes, file the record")
  expect tab.texts(css(".holds p")) == holds and verdict_on(2) == warning("record 3")

  withdraw(tab)
  expect verdict_on(2) == clear
  tab.click("Change: What is the medicine’s withdrawal period?")
  answer(tab, ["64"])
  tab.click("Yes, file the record")
  expect tab.has_text(css(".revision"), "Revision 3.") and verdict_on(2) == clear
}

test "a late treatment's fish reach a harvest that she said they may have arrived before" {
  tab = harvest_pen_5()
  file_and_begin(tab, move_by_the_book("Pen 3", "Pen 5", "10,000", is_held: true))
  answer(tab, ["Yes", "I understand", "Morag"])
  file_and_begin(tab, bath("Pen 3", "2027-02-27", "175", "7.0"), kind: "treatment")
  answer(tab, ["I understand", "Morag"])
  tab.click("Yes, file the record")
  expect verdict_on(1) == warning("record 2 and record 3")
}

test "a harvest on a treatment's first day is clear only if its fish left first" {
  reply = each("No", "Not sure")
  tab = harvest_pen_5()
  file_and_begin(
    tab,
    bath("Pen 5", "Today", "175", "7.0") + [reply, "I understand"],
    kind: "treatment",
  )
  if reply != "No" { answer(tab, ["I understand"]) }
  answer(tab, ["Morag"])
  tab.click("Yes, file the record")
  expect verdict_on(1) == if reply == "No" { clear } else { warning("record 2") }
}

test "every screen of a treatment fits a phone" {
  set_time_limit(120s)
  tab = begin(bath("Pen 1", "Today", "175", "8.0") + ["I understand", "Morag"], kind: "treatment")
  tab.resize(360, 740)
  for number in 1..=9 {
    tab.visit("/?question={number}")
    expect not tab.overflows_horizontally(css("html"))
  }
}

const too_long_ago = "The first day can’t be more than 90 days ago."

// Its first day was 90 days ago when she filed it, and is 91 now.
fn withdraw_old_course() -> BrowserTab {
  tab = begin(["2026-12-01", "Pen 1", "Antibiotic course", "2026-12-11"], kind: "treatment")
  answer(tab, ["500", "5.0", "I understand", "Morag"])
  tab.click("Yes, file the record")
  wait(24h)
  withdraw(tab)
  tab.reload()
  tab
}

test "an old treatment can be corrected, with the first day that it was filed with" {
  tab = withdraw_old_course()
  expect heading(tab) == "Is this what happened?"
  tab.click("Change: When did the treatment begin?")
  answer(tab, ["2026-11-30"])
  expect tab.texts(css(".problem")) == [too_long_ago]

  // She can change it, and change it back.
  answer(tab, ["2026-12-02"])
  tab.visit("/?question=1&resume=true")
  answer(tab, ["2026-12-01"])
  tab.click("Change: Who is making this record?")
  answer(tab, ["Morag Lennox"])
  tab.click("Yes, file the record")
  expect tab.has_text(css(".revision"), "Revision 2.")
  expect tab.is_visible("Antibiotic course in Pen 1 from 1 December 2026 to 11 December 2026")
  expect holds_of([1]) == ["Held until 21 Mar 2027"]
}

test "the next treatment has the usual limit, whether she files the correction or discards it" {
  tab = withdraw_old_course()
  clicks: List<Str> =
    each(["Yes, file the record", "Skarra Sound"], ["Skarra Sound", "Discard it", "Discard"])
  for target in clicks + ["Record a treatment"] { tab.click(target) }
  answer(tab, ["2026-12-01"])
  expect tab.texts(css(".problem")) == [too_long_ago]
}

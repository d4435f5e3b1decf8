import test_tabs { css, open_blank_tab, open_tab, wait }
import ./manager {
  answer, bath, begin, file_and_begin, grade_pen_3, heading, holds_of, move, open_book,
  rest_by_the_book, withdraw,
}

with test_tabs

test "a half-filled form waits for her, until she discards it" {
  tab = begin(["Today", "Pen 1"])
  tab.visit("/")
  tab.click("Discard it")
  tab.click("Cancel")
  tab.click("Carry on with your transfer")
  expect heading(tab) == "Did the whole of Pen 1 move?"

  tab.visit("/")
  tab.click("Discard it")
  tab.click("Discard")
  tab.click("Record a transfer")
  expect heading(tab) == "When did you move the fish?"
}

test "a corrected record replaces the one that was filed" {
  tab = grade_pen_3()
  tab.click("Yes, file the record")
  withdraw(tab)
  tab.click("No, change an answer")
  tab.click("Change: How many fish died?")
  answer(tab, ["300"])
  tab.click("Yes, file the record")

  expect heading(tab) == "Transfer record 1"
  expect tab.texts(css(".account dd")) == ["27,400", "24,300", "300", "52,000", "52,000", "None"]
  tab.click("Back to the pens")
  expect tab.has_text(css(".site-total"), "205,350 fish")
}

test "withdrawing a record takes back the hold that it spread, and restores one it wrote off" {
  tab = begin(["Today", "Pen 3", "Yes", "Yes", "Two", "Pen 5", "Yes", "2,000", "3", "I understand"])
  answer(tab, [
    "Pen 6", "No", "Not known", "I understand", "50,000", "4", "I understand", "0", "Morag",
  ])
  pens = open_tab("/")
  before = pens.texts(css(".pen-card"))

  tab.click("Yes, file the record")
  expect pens.texts(css(".pen-card"))[2..6] == [
    "Pen 3 Empty",
    "Pen 4 Empty",
    "Pen 5 26,600 at 3.83 kg Held until 4 Apr 2027",
    "Pen 6 50,000 at 4.00 kg Held until 4 Apr 2027",
  ]

  withdraw(tab)
  expect pens.texts(css(".pen-card")) == before
}

test "resetting the farm erases the records and restocks the pens" {
  tab = grade_pen_3()
  tab.click("Yes, file the record")
  tab.click("Back to the pens")
  expect tab.is_visible("Record 1")
  tab.click("Reset the farm")
  tab.click("Erase and reset")
  expect tab.has_text(css(".site-total"), "205,650 fish") and not tab.is_visible("Record 1")
}

test "a form that's left open overnight keeps the day that she gave" {
  tab = begin(["Today"])
  wait(24h)
  tab.click("Back")
  expect tab.texts(css("[aria-pressed=true]")) == ["Yesterday Monday 1 March 2027"]
}

test "today is the day where she is" {
  tab = open_blank_tab()
  tab.set_time_zone("Pacific/Honolulu")
  tab.visit("/?question=1")
  expect tab.texts(css(".choice"))[0] == "Today Sunday 28 February 2027"
  answer(tab, ["2027-03-01"])
  expect tab.texts(css(".problem")) == ["That day hasn’t come yet."]
}

test "a hold runs out on its day" {
  begin(["Today"]).close()
  wait(24h * 9)
  expect open_tab("/").texts(css(".pen-card"))[6] == "Pen 7 18,900 at 2.80 kg No hold"
}

test "she's told if the saved book can't be read" {
  tab = open_book("torn")
  expect tab.has_text(css(".problem"), "The saved book couldn’t be read")
}

test "pressing and typing at random breaks nothing" {
  set_time_limit(120s)
  grade_pen_3().run_random_steps(120)
}

test "a record that's withdrawn and discarded is gone, and the one before can't be corrected" {
  tab = begin(move("Pen 5", "Pen 4", "5,000", is_stocked: "No") + rest_by_the_book + ["Morag"])
  file_and_begin(tab, bath("Pen 1", "Today", "500", "7.5"), kind: "treatment")
  answer(tab, ["I understand", "Morag"])
  tab.click("Yes, file the record")
  first = open_tab("/?record=1")
  expect heading(first) == "Transfer record 1" and not first.is_visible("Correct this record")

  withdraw(tab)
  for target in ["Skarra Sound", "Discard it", "Discard"] { tab.click(target) }
  expect holds_of([1]) == ["No hold"]
  expect tab.texts(css("tbody tr")) == ["Record 1 Transfer 1 Mar 2027 Pen 5 to Pen 4 5,000 fish"]
  tab.click("Record 1")
  expect heading(tab) == "Transfer record 1" and not tab.is_visible("Correct this record")
  expect heading(open_tab("/?record=2")) == "There’s no record 2 in this browser."
}

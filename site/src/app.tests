// A test's clock starts on Monday 1 March 2027.
import test_tabs { css, open_tab }
import ./manager { answer, begin, file_and_begin, grade_pen_3, heading }

with test_tabs

test "the first screen shows every pen, and only the holds that are still running" {
  tab = open_tab("/")
  expect tab.texts(css(".pen-card")) == [
    "Pen 1 38,400 at 4.85 kg No hold",
    "Pen 2 41,250 at 4.10 kg No hold",
    "Pen 3 52,000 at 3.20 kg Held until 4 Apr 2027",
    "Pen 4 Empty",
    "Pen 5 24,600 at 3.90 kg No hold",
    "Pen 6 30,500 at 2.45 kg Held until 28 Apr 2027",
    "Pen 7 18,900 at 2.80 kg Held until 10 Mar 2027",
    "Pen 8 Empty",
  ]
  expect tab.texts(css(".site-total")) == ["205,650 fish, 745.4 tonnes"]
}

test "a fish is drawn for each thousand, and held ones stand out" {
  tab = open_tab("/")
  expect tab.count(css(".pen-picture.held path")) == 52 + 31 + 19
  expect tab.count(css(".pen-picture:not(.held) path")) == 39 + 42 + 25
}

test "a second transfer builds on the first, and the first record stays as it was" {
  tab = grade_pen_3()
  tab.click("Yes, file the record")
  first = tab.texts(css("article"))

  tab.click("Back to the pens")
  tab.click("Record a transfer")
  answer(tab, ["Today", "Pen 5", "Yes", "No", "Pen 1", "Yes", "40,000", "We didn’t weigh them"])
  expect tab.has_text(css(".lead"), "The hold follows the in-feed lice treatment in Pen 3.")
  answer(tab, ["I understand", "0", "Ewan"])
  tab.click("Yes, file the record")

  tab.click("Back to the pens")
  expect tab.texts(css("tbody tr")) == [
    "Record 2 Transfer 1 Mar 2027 Pen 5 to Pen 1 40,000 fish",
    "Record 1 Transfer 28 Feb 2027 Pen 3 to Pen 6, Pen 5 27,400 fish",
  ]

  tab.click("Record 1")
  expect tab.texts(css("article")) == first
}

test "a pen that takes two others has all their fish, though only 120 are drawn" {
  tab = begin(["Today", "Pen 1", "Yes", "No", "Pen 2", "Yes", "38,400", "We didn’t weigh them"])
  answer(tab, ["0", "Morag"])
  file_and_begin(tab, ["Today", "Pen 3", "Yes", "No", "Pen 2", "Yes", "52,000"])
  answer(tab, ["We didn’t weigh them", "I understand", "0", "Morag"])
  for target in ["Yes, file the record", "Back to the pens"] { tab.click(target) }
  expect tab.texts(css(".pen-card"))[1] == "Pen 2 131,650 at 3.96 kg Held until 4 Apr 2027"
  expect tab.count(css(".pen-card:nth-child(2) path")) == 120
  expect tab.texts(css(".site-total")) == ["205,650 fish, 745.4 tonnes"]
}

test "an unknown address leads back to the pens" {
  tab = open_tab("/nowhere")
  expect heading(tab) == "There's nothing here."
  tab.click("Back to the pens")
  expect tab.count(css(".pen-card")) == 8
}

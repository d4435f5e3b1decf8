// A test's clock starts on Monday 1 March 2027.
import test_tabs { css, open_tab }
import ./manager { answer, begin, file_and_begin, grade_pen_3, heading }

with test_tabs

test "the first screen shows every pen, and only the holds that are still running" {
  tab = open_tab("/")
  expect tab.texts(css(".pen-card")) == [
    "Pen 1 38,400 at 4.85 kg No hold",
    "Pen 2 41,250 at 4.10 kg No hold",
    "Pen 3 52,000 at 3.20 kg Held until 4 Apr 2027",
    "Pen 4 Empty",
    "Pen 5 24,600 at 3.90 kg No hold",
    "Pen 6 30,500 at 2.45 kg Held until 28 Apr 2027",
    "Pen 7 18,900 at 2.80 kg Held until 10 Mar 2027",
    "Pen 8 Empty",
  ]
  expect tab.texts(css(".site-total")) == ["205,650 fish, 745.4 tonnes"]
}

test "a fish is drawn for each thousand, and held ones stand out" {
  tab = open_tab("/")
  expect tab.count(css(".pen-picture.held path")) == 52 + 31 + 19
  expect tab.count(css(".pen-picture:not(.held) path")) == 39 + 42 + 25
}

test "the example in README.md runs as it's shown" {
  tab = begin([])
  conversation = [
    ("When did you move the fish?", "Today"),
    ("Which pen did they come from?", "Pen 3"),
    ("Did the whole of Pen 3 move?", "No"),
    ("Were the fish graded by size?", "No"),
    ("Where did the fish go?", "Pen 5"),
    ("Was Pen 5 already stocked?", "Yes"),
    ("How many fish did you move?", "10,000"),
    ("What did the fish you moved weigh?", "3.2"),
    ("Mixing these fish holds back all of Pen 5.", "I understand"),
    ("How many fish died?", "20"),
    ("How many fish are left in Pen 3?", "We didn’t count them"),
    ("What do the fish left in Pen 3 weigh?", "We didn’t weigh them"),
    ("Who is making this record?", "Morag"),
  ]

  for (question, reply) in conversation {
    expect heading(tab) == question
    answer(tab, [reply])
  }

  expect heading(tab) == "Is this what happened?"
  tab.click("Yes, file the record")
  expect heading(tab) == "Transfer record 1"
  expect tab.texts(css("tbody tr")) == [
    "Pen 3 before 52,000 3.20 kg 4 Apr 2027",
    "Pen 3 after 41,980 3.20 kg 4 Apr 2027",
    "Pen 5 before 24,600 3.90 kg Any time",
    "Pen 5 after 34,600 3.70 kg 4 Apr 2027",
  ]
  expect tab.texts(css(".account dd")) == ["10,000", "41,980", "20", "52,000", "52,000", "None"]
  expect begin(["Today"], kind: "harvest").texts(css("button:disabled strong")).has("Pen 5")
}

test "a second transfer builds on the first, and the first record stays as it was" {
  tab = grade_pen_3()
  tab.click("Yes, file the record")
  first = tab.texts(css("article"))

  tab.click("Back to the pens")
  tab.click("Record a transfer")
  answer(tab, ["Today", "Pen 5", "Yes", "No", "Pen 1", "Yes", "40,000", "We didn’t weigh them"])
  expect tab.has_text(css(".lead"), "The hold follows the in-feed lice treatment in Pen 3.")
  answer(tab, ["I understand", "0", "Ewan"])
  tab.click("Yes, file the record")

  tab.click("Back to the pens")
  expect tab.texts(css("tbody tr")) == [
    "Record 2 Transfer 1 Mar 2027 Pen 5 to Pen 1 40,000 fish",
    "Record 1 Transfer 28 Feb 2027 Pen 3 to Pen 6, Pen 5 27,400 fish",
  ]

  tab.click("Record 1")
  expect tab.texts(css("article")) == first
}

test "a pen that takes two others has all their fish, though only 120 are drawn" {
  tab = begin(["Today", "Pen 1", "Yes", "No", "Pen 2", "Yes", "38,400", "We didn’t weigh them"])
  answer(tab, ["0", "Morag"])
  file_and_begin(tab, ["Today", "Pen 3", "Yes", "No", "Pen 2", "Yes", "52,000"])
  answer(tab, ["We didn’t weigh them", "I understand", "0", "Morag"])
  for target in ["Yes, file the record", "Back to the pens"] { tab.click(target) }
  expect tab.texts(css(".pen-card"))[1] == "Pen 2 131,650 at 3.96 kg Held until 4 Apr 2027"
  expect tab.count(css(".pen-card:nth-child(2) path")) == 120
  expect tab.texts(css(".site-total")) == ["205,650 fish, 745.4 tonnes"]
}

test "an unknown address leads back to the pens" {
  tab = open_tab("/nowhere")
  expect heading(tab) == "There's nothing here."
  tab.click("Back to the pens")
  expect tab.count(css(".pen-card")) == 8
}

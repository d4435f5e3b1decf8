import test_tabs { css }
import ./manager { answer, begin, grade_pen_3, heading }

with test_tabs

test "after a change, she's only asked what's new, and what no longer applies is gone" {
  tab = begin(["Today", "Pen 1", "No", "Yes", "Two", "Pen 4", "No", "100", "3", "Pen 1", "7"])
  answer(tab, ["We didn’t count them", "5"])
  tab.click("Your answers so far")
  tab.click("Change: Were the fish graded by size?")
  answer(tab, ["No", "Pen 4", "400", "We didn’t weigh them"])

  expect heading(tab) == "How many fish are left in Pen 1?"
  answer(tab, ["We didn’t count them"])
  expect heading(tab) == "What do the fish left in Pen 1 weigh?"
  tab.click("Your answers so far")
  expect tab.texts(css(".reply")) == [
    "1 March 2027",
    "Pen 1",
    "No",
    "No",
    "Pen 4",
    "No",
    "400 fish",
    "4.85 kg, by the book",
    "7 fish",
    "37,993 fish, by the book",
  ]
}

test "the last check lists every answer" {
  expect grade_pen_3().texts(css(".reply")).join("; ")
    == "28 February 2027; Pen 3; No; Yes; 3 groups; "
      + "Pen 6; Yes; 12,000 fish; 2.30 kg; Acknowledged; Pen 3; "
      + "Pen 5; Yes; 15,400 fish; 4.10 kg; Acknowledged; "
      + "85 fish; 24,300 fish; 3.08 kg, by the book; Counter error on the day; Morag Lennox"
}

import test_tabs { BrowserTab, css, open_tab }
import ./manager { answer, begin, file_and_begin, heading, withdraw }

with test_tabs

fn part_of_pen_1() -> BrowserTab {
  tab = begin(["Today", "Pen 1", "No", "12,000", "5.10", "40"], kind: "harvest")
  answer(tab, ["We didn’t count them", "We didn’t weigh them", "Morag"])
  tab
}

test "a harvest is asked like an ungraded transfer with no receiving pen, and has to be weighed" {
  tab = begin([], kind: "harvest")
  conversation = [
    ("When did you harvest the fish?", "Today"),
    ("Which pen did they come from?", "Pen 1"),
    ("Was the whole of Pen 1 harvested?", "No"),
    ("How many fish did you harvest?", "12,000"),
    ("What did the fish you harvested weigh?", "5.1"),
    ("How many fish died?", "40"),
    ("How many fish are left in Pen 1?", "26,000"),
    ("What do the fish left in Pen 1 weigh?", "4.7"),
    ("Why is the count 360 fish short?", "Not known"),
    ("Who is making this record?", "Morag"),
  ]

  for (question, reply) in conversation {
    expect heading(tab) == question and tab.is_visible("We didn’t weigh them") == (reply == "4.7")
    answer(tab, [reply])
  }

  expect heading(tab) == "Is this what happened?"
}

test "the record of a harvest accounts for every fish, and gives the tonnes" {
  tab = part_of_pen_1()
  tab.click("Yes, file the record")
  tab.reload()
  expect heading(tab) == "Harvest record 1"
  expect tab.texts(css(".movements > *")) == [
    "Part of Pen 1 was harvested on 1 March 2027",
    "12,000 fish at 5.10 kg were harvested, which is 61.2 tonnes.",
    "26,360 fish stayed in Pen 1. That’s by the book, as they weren’t counted. "
      + "Their weight is by the book, as they weren’t weighed.",
  ]
  expect tab.texts(css("tbody tr"))
    == ["Pen 1 before 38,400 4.85 kg Any time", "Pen 1 after 26,360 4.85 kg Any time"]
  expect tab.texts(css(".account > div")).join("; ")
    == "Harvested 12,000; Remaining 26,360; Dead 40; Together 38,400; In the book 38,400; "
      + "Difference None"
  expect tab.texts(css(".holds p")) == ["No hold was in force."]
}

test "a pen can be harvested on the day that its hold ends, and not the day before" {
  tab = part_of_pen_1()
  file_and_begin(tab, ["2027-02-24", "Pen 2", "Yes", "41,000", "4.20", "50"], kind: "harvest")
  expect heading(tab) == "Why is the count 200 fish short?"
  answer(tab, ["Counter error on the day", "Morag"])
  tab.click("Yes, file the record")
  expect tab.is_visible("41,000 fish at 4.20 kg were harvested, which is 172.2 tonnes.")
  expect tab.texts(css("tbody tr"))[1] == "Pen 2 after 0 – –"
  expect tab.texts(css(".holds p")) == ["No hold was in force."]
  expect open_tab("/").texts(css("tbody tr")) == [
    "Record 2 Harvest 24 Feb 2027 Pen 2 41,000 fish",
    "Record 1 Harvest 1 Mar 2027 Pen 1 12,000 fish",
  ]

  withdraw(tab)
  tab.click("Change: When did you harvest the fish?")
  answer(tab, ["2027-02-23"])
  tab.visit("/?question=99")
  expect heading(tab) == "Which pen did they come from?"
  expect tab.has_text(css(".problem"), "held until 24 February 2027, after the lice bath in Pen 2.")
}

test "a pen that's held is refused, saying until when and why" {
  tab = begin(["Today"], kind: "harvest")
  expect tab.texts(css("button:disabled strong")) == [3, 4, 6, 7, 8].map(pen => "Pen {pen}")
  expect tab.texts(css("button:disabled small"))[3..] == [
    "It’s held until 10 March 2027, after the lice bath in Pen 7.",
    "It has no fish to harvest.",
  ]
}

test "a harvest can't be dated in the future, or before its pen's latest entry" {
  tab = part_of_pen_1()
  file_and_begin(tab, ["2027-03-02"], kind: "harvest")
  expect tab.texts(css(".problem")) == ["That day hasn’t come yet."]
  answer(tab, ["2027-02-14"])
  expect tab.texts(css(".problem")) == ["The book can’t take a harvest before 15 February 2027."]
  answer(tab, ["Yesterday"])
  expect tab.texts(css("button:disabled small"))[0] == "It has a later record, of 1 Mar 2027."
}

test "one form is open at a time, from its first answer until it's discarded" {
  tab = begin([], kind: "harvest")
  tab.click("Back")
  tab.click("Record a harvest")
  answer(tab, ["Today"])
  tab.visit("/?question=1&kind=transfer")
  expect heading(tab) == "When did you harvest the fish?"

  tab.click("Back")
  expect tab.texts(css(".welcome .actions > *")) == ["Carry on with your harvest", "Discard it"]
  for target in ["Discard it", "Discard", "Record a transfer"] { tab.click(target) }
  expect heading(tab) == "When did you move the fish?"
}

import test_tabs { css, role }
import ./manager { answer, begin, heading }

with test_tabs

test "each answer decides what's asked next" {
  tab = begin([])
  conversation = [
    ("When did you move the fish?", "Today"),
    ("Which pen did they come from?", "Pen 1"),
    ("Did the whole of Pen 1 move?", "No"),
    ("Were the fish graded by size?", "Yes"),
    ("Into how many groups?", "Two"),
    ("Where did the smaller fish go?", "Pen 1"),
    ("Where did the larger fish go?", "Pen 4"),
    ("Was Pen 4 already stocked?", "No"),
    ("How many larger fish did you move?", "19,200"),
    ("What did the larger fish you moved weigh?", "5.5"),
    ("How many fish died?", "200"),
  ]

  for (question, reply) in conversation {
    expect heading(tab) == question
    answer(tab, [reply])
  }

  expect tab.is_visible("By the book, that leaves 19,000 fish.")
  answer(tab, ["We didn’t count them"])
  expect tab.is_visible("By the book, they work out at 4.20 kg.")
  answer(tab, ["We didn’t weigh them"])
  expect heading(tab) == "Who is making this record?"
}

test "a reply that won't do is explained, and the question stays" {
  tab = begin(["2027-03-02"])
  expect tab.texts(css(".problem")) == ["That day hasn’t come yet."]
  answer(tab, ["2027-02-14"])
  expect tab.texts(css(".problem")) == ["The book can’t take a transfer before 15 February 2027."]
  answer(tab, ["2027-02-15", "Pen 1", "Yes", "No", "Pen 4", "No", "lots"])
  expect tab.texts(css(".problem")) == ["Enter a whole number below a million, such as 12,400."]
  answer(tab, ["0"])
  expect tab.texts(css(".problem")) == ["There has to be at least one fish."]
  answer(tab, ["100", "4850"])
  expect heading(tab) == "What did the fish you moved weigh?"
}

test "a pen that can't be chosen says why" {
  tab = begin(["Today", "Pen 1", "Yes", "Yes", "Two", "Pen 4", "No", "100", "3"])
  expect tab.texts(css("button:disabled strong")) == ["Pen 1", "Pen 4"]
  expect tab.texts(css("button:disabled small"))
    == ["They came from here.", "Another group went here."]
}

test "the book's figures for the pen in question are beside it" {
  tab = begin(["Today", "Pen 1", "Yes", "No", "Pen 5"])
  expect tab.texts(css("aside")) == ["Pen 5 in the book 24,600 at 3.90 kg No hold"]
  answer(tab, ["Yes"])
  expect tab.texts(css("aside")) == ["Pen 1 in the book 38,400 at 4.85 kg No hold"]
}

test "going back shows what she answered, even after a reload" {
  tab = begin(["Today", "Pen 1", "Yes", "No", "Pen 4", "No", "38400", "4.9"])
  tab.reload()
  tab.back()
  expect tab.value("Average weight") == "4.90"
  tab.click("Back")
  expect tab.value("Number of fish") == "38,400"
  tab.click("Back")
  expect tab.texts(css("[aria-pressed=true]")) == ["No"]
}

test "a double click answers one question" {
  tab = begin(["Today", "Pen 1"])
  tab.double_click("Yes")
  expect heading(tab) == "Were the fish graded by size?"
}

test "an address can't skip a question" {
  tab = begin(["Today"])
  tab.visit("/?question=9")
  expect heading(tab) == "Which pen did they come from?"
}

test "the focus goes to the field, or else to the question" {
  tab = begin(["Today", "Pen 1", "Yes", "No", "Pen 4"])
  expect tab.is_focused(role(:heading))
  answer(tab, ["No"])
  expect tab.is_focused("Number of fish")
  tab.type("Number of fish", "500")
  tab.press("enter")
  expect tab.is_focused("Average weight") and tab.value("Average weight") == ""
}

test "she's told when a change leaves an earlier answer impossible" {
  tab = begin([
    "Today",
    "Pen 1",
    "No",
    "No",
    "Pen 4",
    "No",
    "400",
    "5",
    "0",
    "We didn’t count them",
  ])
  tab.visit("/?question=7")
  answer(tab, ["38,400", "5", "0"])
  expect tab.texts(css(".problem"))
    == ["The answer you gave doesn’t fit. This figure can’t be worked out from the book."]
  expect not tab.is_visible("We didn’t count them")
}

test "a size group has to be weighed, but ungraded fish don't" {
  tab = begin(["Today", "Pen 1", "Yes"])
  is_graded = each(true, false)
  if is_graded { answer(tab, ["Yes", "Two"]) } else { answer(tab, ["No"]) }
  answer(tab, ["Pen 4", "No", "400"])
  expect tab.is_visible("We didn’t weigh them") != is_graded
}

test "a record needs a name" {
  tab = begin(["Today", "Pen 1", "Yes", "No", "Pen 4", "No", "38,400", "5", "0", "  "])
  expect tab.texts(css(".problem")) == ["Enter your name."]
}

test "the smaller fish aren't offered a weight above the larger's" {
  (larger, offers): (Str, List<Text>) =
    each(("4", []), ("5.5", ["By the book, they work out at 4.20 kg."]))
  tab = begin(["Today", "Pen 1", "No", "Yes", "Two", "Pen 1", "Pen 4", "No", "19,200", larger])
  answer(tab, ["0", "19,200"])
  expect heading(tab) == "What do the fish left in Pen 1 weigh?"
  expect tab.texts(css(".choice small")) == offers
}

test "a harvest and a treatment have stages of their own" {
  (kind, stages): (Str, List<Text>) = each(
    ("harvest", ["The harvest", "The count", "Sign off"]),
    ("treatment", ["The treatment", "The hold", "Sign off"]),
  )

  expect begin([], kind: kind).texts(css("nav li")) == stages
}

test "a date that she hasn't typed is asked for, and the question stays" {
  tab = begin([], kind: each("transfer", "harvest", "treatment"))
  question = heading(tab)
  tab.click("Continue")
  expect heading(tab) == question
  expect tab.texts(css(".problem")) == ["Enter a day, a month and a year."]
}

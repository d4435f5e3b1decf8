import test_tabs { css }
import ./manager { answer, bath, begin, file_and_begin, heading, move, rest_by_the_book }

with test_tabs

test "held fish hold back a pen that was free" {
  tab = begin(move("Pen 3", "Pen 5", "10,000", weight: "3"))
  expect heading(tab) == "Mixing these fish holds back all of Pen 5."
  expect tab.has_text(css(".lead"), "The hold follows the in-feed lice treatment in Pen 3.")
  expect tab.has_text(css(".lead"), "The 24,600 fish already in Pen 5 could have been harvested")
  expect tab.has_text(css(".lead"), "must now wait 34 days.")
  expect tab.texts(css(".pen-card")) == [
    "Moved in 10,000 at 3.00 kg Held until 4 Apr 2027",
    "Already there 24,600 at 3.90 kg No hold",
    "Pen 5 now 34,600 at 3.64 kg Held until 4 Apr 2027",
  ]
}

test "she can't go on until she has acknowledged it" {
  tab = begin(move("Pen 3", "Pen 5", "10,000", weight: "3"))
  tab.click("Continue")
  expect tab.is_visible("Tick the box to go on.")
  tab.click("I understand that no fish in Pen 5 may be harvested before 4 April 2027.")
  tab.click("Continue")
  expect heading(tab) == "How many fish died?"
}

test "the later of two holds wins, whichever pen had it" {
  (to, effect, until) = each(
    ("Pen 7", "The 18,900 fish already in Pen 7 must now wait 25 days longer.", "before 4 April"),
    ("Pen 6", "The 10,000 fish you moved must now wait 24 days longer.", "before 28 April"),
  )

  tab = begin(move("Pen 3", to, "10,000", weight: "3"))
  expect tab.has_text(css(".lead"), effect) and tab.has_text(css("label"), until)
}

test "free fish that join a held pen are held too" {
  tab = begin(move("Pen 1", "Pen 7", "10,000", weight: "3"))
  expect tab.has_text(css(".lead"), "The 10,000 fish you moved could have been harvested at once")
  expect tab.has_text(css(".lead"), "must now wait 9 days.")
}

test "a hold goes along to an empty pen" {
  tab = begin(move("Pen 3", "Pen 4", "10,000", weight: "3", is_stocked: "No"))
  expect heading(tab) == "Their harvest hold goes with them to Pen 4."
  expect tab.has_text(css(".lead"), "No fish has to wait any longer")
}

test "a hold counts if it was running on the day of the move" {
  (date, is_warned) = each(("2027-02-23", true), ("2027-02-24", false))
  tab = begin(move("Pen 2", "Pen 5", "10,000", weight: "3", day: date))
  expect heading(tab).contains("holds back") == is_warned
}

test "a tick for one pen doesn't carry over to another" {
  tab = begin(move("Pen 3", "Pen 5", "10,000", weight: "3"))
  answer(tab, ["I understand"])
  tab.click("Back")
  expect tab.is_checked(css("main input"))
  tab.visit("/?question=5")
  answer(tab, ["Pen 1", "Yes", "10,000", "3"])
  expect not tab.is_checked(css("main input"))
}

test "a tick for one pen's fish doesn't carry over to another's, even with the same figures" {
  tab = begin(move("Pen 1", "Pen 7", "10,000", weight: "3"))
  answer(tab, ["I understand"])
  tab.visit("/?question=2&resume=true")
  answer(tab, ["Pen 5", "No", "No", "Pen 7", "10,000", "3"])
  expect heading(tab) == "Mixing these fish holds back all of Pen 7."
  expect not tab.is_checked(css("main input"))
}

test "however far a hold travels, no screen says more of its cause than is known" {
  (to, found, cause) = each(
    ("Pen 3", false, "the in-feed lice treatment in Pen 3."),
    ("Pen 6", false, "the antibiotic course in Pen 6."),
    ("Pen 7", false, "the lice bath in Pen 7."),
    ("Pen 4", true, "the treatment of fish found in Pen 4."),
  )

  tab = begin(["Today", "Pen 1", "Yes", "No", to, "Yes"])
  if found { answer(tab, ["500", "2", "Yes", "2027-03-20", "Not known"]) }
  for is_first_move in [true, false] {
    answer(tab, ["30,000", "4"])
    expect tab.has_text(css(".lead"), "The hold follows {cause}")
    answer(tab, ["I understand", "0", "Not known", "Morag"])
    tab.click("Yes, file the record")
    expect tab.has_text(css(".holds p"), "after {cause}")

    tab.visit("/?question=1")
    if is_first_move { answer(tab, ["Today", to, "Yes", "No", "Pen 5", "Yes"]) }
  }
}

test "if two holds end on the same day, nobody waits longer, and the pen keeps its own" {
  tab = begin(bath("Pen 1", "Today", "63", "7.0") + ["I understand", "Morag"], kind: "treatment")
  file_and_begin(tab, move("Pen 7", "Pen 1", "1,000"))
  expect tab.has_text(css(".lead"), "No fish has to wait any longer than it would have.")
  answer(tab, ["I understand"] + rest_by_the_book + ["Morag"])
  tab.click("Yes, file the record")
  expect tab.texts(css("tbody tr"))[3] == "Pen 1 after 39,400 4.80 kg 10 Mar 2027"
  expect tab.texts(css(".holds p"))[1]
    == "Pen 1 is held until 10 March 2027, after the lice bath in Pen 1. Acknowledged by Morag."
}

import test_tabs { css }
import ./manager { answer, begin, heading }

with test_tabs

test "a count that doesn't add up is laid out, and needs a reason" {
  tab = begin(["Today", "Pen 1", "No", "No", "Pen 4", "No", "20,000", "5", "35", "18,000", "4.7"])
  expect heading(tab) == "Why is the count 365 fish short?"
  expect tab.texts(css(".account > div")) == [
    "Moved 20,000",
    "Remaining 18,000",
    "Dead 35",
    "Together 38,035",
    "In the book 38,400",
    "Difference 365 fish short",
  ]

  answer(tab, ["Not known"])
  expect heading(tab) == "Who is making this record?"
}

// Two percent of Pen 1's 38,400 fish is 768.
test "she's asked to check a count that's over two percent out, either way" {
  (moved, title, is_large) = each(
    ("39,168", "768 fish over", false),
    ("39,169", "769 fish over", true),
    ("37,631", "769 fish short", true),
  )

  tab = begin(["Today", "Pen 1", "Yes", "No", "Pen 4", "No", moved, "5", "0"])
  expect heading(tab) == "Why is the count {title}?"
  expect tab.has_text(css(".lead"), "check your figures") == is_large
}

test "the fish in the book don't vanish when she says that their pen was empty" {
  tab = begin(["Today", "Pen 1", "Yes", "No", "Pen 6", "No"])
  expect heading(tab) == "Why was the count in Pen 6 out by 30,500 fish?"
}

test "she's asked about fish that the book didn't know of" {
  tab = begin(["Today", "Pen 1", "Yes", "No", "Pen 4", "Yes", "500", "2", "Yes", "2027-03-01"])
  expect tab.is_visible("A hold has to end after the day of the move.")
  answer(tab, ["2027-03-20"])
  expect heading(tab) == "Why was the count in Pen 4 out by 500 fish?"
  answer(tab, ["Not known", "38,400", "5"])
  expect tab.has_text(css("label"), "before 20 March 2027")
}

test "the source pen's fish are asked about only if some may have come from elsewhere" {
  (moved, reason, is_asked) = each(
    ("38,401", "An unrecorded move or harvest", true),
    ("38,401", "Not known", true),
    ("38,401", "Counter error on the day", false),
    ("38,401", "The book’s figure was wrong", false),
    ("38,401", "A suspected escape", false),
    ("38,399", "Not known", false),
  )

  tab = begin(["Today", "Pen 1", "Yes", "No", "Pen 4", "No", moved, "5", "0", reason])
  if is_asked {
    expect heading(tab) == "Were the extra fish in Pen 1 under a harvest hold?"
    answer(tab, ["No"])
  }

  answer(tab, ["Morag"])
  expect tab.texts(css(".holds p")) == ["None."]
  expect tab.is_visible("The extra fish were found in Pen 1, and had no hold of their own.")
    == is_asked
}

test "a hold on extra fish goes to the moved and the remaining, until her reason changes" {
  tab = begin(["Today", "Pen 1", "No", "No", "Pen 5", "Yes", "25,000", "4.85", "0", "20,000"])
  answer(tab, ["4.85", "An unrecorded move or harvest", "Yes", "2027-03-01"])
  expect tab.is_visible("A hold has to end after the day of the move.")

  answer(tab, ["2027-03-20"])
  expect heading(tab) == "The extra fish hold back all of Pen 5."
  expect tab.texts(css(".pen-card, label")) == [
    "Without this hold 49,600 at 4.38 kg No hold",
    "Pen 5 now 49,600 at 4.38 kg Held until 20 Mar 2027",
    "I understand that no fish in Pen 5 may be harvested before 20 March 2027.",
  ]

  answer(tab, ["I understand", "Morag"])
  expect tab.texts(css("tbody tr")) == [
    "Pen 1 before 38,400 4.85 kg Any time",
    "Pen 1 after 20,000 4.85 kg 20 Mar 2027",
    "Pen 5 before 24,600 3.90 kg Any time",
    "Pen 5 after 49,600 4.38 kg 20 Mar 2027",
  ]

  held = "is held until 20 March 2027, after the treatment of fish found in Pen 1."
  expect tab.texts(css(".holds p")) == ["Pen 1 {held}", "Pen 5 {held} Acknowledged by Morag."]

  tab.click("Change: Why is the count 6,600 fish over?")
  answer(tab, ["Counter error on the day"])
  expect tab.texts(css("td:last-child")) == ["Any time", "Any time", "Any time", "Any time"]
  expect tab.texts(css(".differences p"))
    == ["Pen 1: 6,600 fish over. Reason: Counter error on the day."]
}

test "the later of the book's hold and the extra fish's wins, and a new date needs a new tick" {
  tab = begin(["Today", "Pen 3", "Yes", "No", "Pen 4", "No", "53,000", "3.2", "I understand", "0"])
  answer(tab, ["Not known", "Yes", "2027-03-20", "Morag"])
  expect tab.texts(css("tbody tr"))[3] == "Pen 4 after 53,000 3.20 kg 4 Apr 2027"
  expect tab.is_visible("The extra fish were found in Pen 3, and were held until 20 March 2027.")

  for (typed, until) in [("2027-05-02", "2 May 2027"), ("2027-05-01", "1 May 2027")] {
    tab.click("Change: When does the hold on the extra fish end?")
    answer(tab, [typed])
    tab.click("Continue")
    expect tab.is_visible("Tick the box to go on.")
    tab.click("I understand that no fish in Pen 4 may be harvested before {until}.")
    tab.click("Continue")
    expect tab.texts(css("tbody tr"))[3] == "Pen 4 after 53,000 3.20 kg {until}"
  }
}

test "a pen isn't acknowledged again if the extra fish leave its date as it was" {
  tab = begin(["Today", "Pen 1", "Yes", "No", "Pen 6", "Yes", "39,000", "5", "I understand", "0"])
  answer(tab, ["Not known", "Yes", each("2027-03-20", "2027-04-28")])
  expect heading(tab) == "Who is making this record?"
}

import test_tabs { css }
import ./manager { answer, begin, heading }

with test_tabs

test "a count that doesn't add up is laid out, and needs a reason" {
  tab = begin(["Today", "Pen 1", "No", "No", "Pen 4", "No", "20,000", "5", "35", "18,000", "4.7"])
  expect heading(tab) == "Why is the count 365 fish short?"
  expect tab.texts(css(".account > div")) == [
    "Moved 20,000",
    "Remaining 18,000",
    "Dead 35",
    "Together 38,035",
    "In the book 38,400",
    "Difference 365 fish short",
  ]

  answer(tab, ["Not known"])
  expect heading(tab) == "Who is making this record?"
}

// Two percent of Pen 1's 38,400 fish is 768.
test "she's asked to check a count that's over two percent out, either way" {
  (moved, title, is_large) = each(
    ("39,168", "768 fish over", false),
    ("39,169", "769 fish over", true),
    ("37,631", "769 fish short", true),
  )

  tab = begin(["Today", "Pen 1", "Yes", "No", "Pen 4", "No", moved, "5", "0"])
  expect heading(tab) == "Why is the count {title}?"
  expect tab.has_text(css(".lead"), "check your figures") == is_large
}

test "the fish in the book don't vanish when she says that their pen was empty" {
  tab = begin(["Today", "Pen 1", "Yes", "No", "Pen 6", "No"])
  expect heading(tab) == "Why was the count in Pen 6 out by 30,500 fish?"
}

test "she's asked about fish that the book didn't know of" {
  tab = begin(["Today", "Pen 1", "Yes", "No", "Pen 4", "Yes", "500", "2", "Yes", "2027-03-01"])
  expect tab.is_visible("A hold has to end after the day of the move.")
  answer(tab, ["2027-03-20"])
  expect heading(tab) == "Why was the count in Pen 4 out by 500 fish?"
  answer(tab, ["Not known", "38,400", "5"])
  expect tab.has_text(css("label"), "before 20 March 2027")
}

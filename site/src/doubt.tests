// A harvest's warning. The doubts that only a treatment casts are among that treatment's tests.
import test_tabs { css, open_tab }
import ./manager {
  answer, bath, begin, clear, file_and_begin, harvest_pen_5, heading, holds_of, move_by_the_book,
  verdict_on, warning, withdraw,
}

with test_tabs

test "a harvest stays clear if she says that held fish arrived after it" {
  tab = harvest_pen_5()
  file_and_begin(tab, move_by_the_book("Pen 3", "Pen 5", "10,000", is_held: true))
  expect heading(tab) == "Did the fish reach Pen 5 before those in record 1 left it?"
  expect tab.has_text(css(".lead"), "Record 1 harvested 4,600 fish from Pen 5 that day.")
  answer(tab, ["No", "Ewan"])
  tab.click("Yes, file the record")
  expect verdict_on(1) == clear
}

test "otherwise she acknowledges it, and it has a warning until that record is withdrawn" {
  tab = harvest_pen_5()
  figures = tab.texts(css(".movements, tbody, .account"))
  file_and_begin(tab, move_by_the_book("Pen 3", "Pen 5", "10,000", is_held: true))
  answer(tab, [each("Yes", "Not sure")])
  expect heading(tab) == "The harvest in record 1 may have included held fish."
  tab.click("Continue")
  expect tab.is_visible("Tick the box to go on.")

  answer(tab, ["I understand", "Ewan"])
  tab.click("Yes, file the record")
  expect tab.texts(css(".holds p"))[2]
    == "The harvest of 4,600 fish on 1 March 2027, in record 1, may have included held fish. "
      + "Acknowledged by Ewan."
  expect verdict_on(1) == warning("record 2")
  expect open_tab("/?record=1").texts(css(".movements, tbody, .account")) == figures

  withdraw(tab)
  expect verdict_on(1) == clear
}

test "held extra fish put their own harvest in doubt, until her reason changes" {
  tab = begin(["Today", "Pen 1", "No", "10,000", "4.85", "0", "29,000", "4.85"], kind: "harvest")
  answer(tab, ["Not known", "Yes", "2027-03-01"])
  expect tab.is_visible("A hold has to end after the day of the harvest.")
  answer(tab, ["2027-03-20", "I understand", "Morag"])
  expect tab.texts(css(".doubted")) == [warning("record 1")]
  tab.click("Yes, file the record")
  expect verdict_on(1) == warning("record 1") and holds_of([1]) == ["Held until 20 Mar 2027"]

  withdraw(tab)
  tab.click("Change: Why is the count 600 fish over?")
  answer(tab, ["Counter error on the day"])
  tab.click("Yes, file the record")
  expect verdict_on(1) == clear and holds_of([1]) == ["No hold"]
}

test "held fish that she finds in a harvested pen put that day's harvest in doubt, on paper too" {
  set_time_limit(120s)
  tab = begin(["Today", "Pen 5", "Yes", "24,600", "3.9", "0", "Morag"], kind: "harvest")
  file_and_begin(tab, ["Today", "Pen 1", "Yes", "No", "Pen 5", "Yes", "500", "2", "Yes"])
  answer(tab, ["2027-03-20", "Not known", "38,400", "5", "I understand", "0", "Not sure"])
  answer(tab, ["I understand", "Morag"])
  tab.click("Yes, file the record")

  tab.visit("/?record=1")
  tab.set_printing(true)
  expect tab.texts(css(".doubted")) == [warning("record 2")]
  expect tab.is_visible(css(".doubted")) and not tab.is_visible("Print")
}

test "a harvest names each record that put it in doubt, and a withdrawal takes back only one" {
  tab = harvest_pen_5()
  file_and_begin(tab, move_by_the_book("Pen 3", "Pen 5", "10,000", is_held: true))
  answer(tab, ["Not sure", "I understand", "Morag"])
  file_and_begin(tab, bath("Pen 5", "2027-02-27", "175", "7.0"), kind: "treatment")
  answer(tab, ["I understand", "Morag"])
  tab.click("Yes, file the record")
  expect verdict_on(1) == warning("record 2 and record 3")

  withdraw(tab)
  expect verdict_on(1) == warning("record 2")
}

import test_tabs { BrowserTab, css, open_tab }
import ./manager {
  answer, bath, begin, file_and_begin, heading, holds_of, move_by_the_book, split_pen_1, withdraw,
}

with test_tabs

const clear = "No hold was in force."

fn warning(records: Str) -> Text {
  "Warning: this harvest may have included held fish. That came to light in {records}."
}

// What a filed harvest says of itself, which the list's mark has to agree with.
fn verdict_on(number: Int) -> Text {
  tab = open_tab("/?record={number}")
  verdict = (tab.texts(css(".doubted")) + tab.texts(css("p", text: clear))).join(" ")
  tab.visit("/")
  row = tab.texts(css("tbody tr")).reversed()[number - 1]
  expect row.contains("May have included held fish") == (verdict != clear)
  verdict
}

fn harvest_pen_5() -> BrowserTab {
  begin(["Today", "Pen 5", "No", "4,600", "3.9", "0", "20,000", "3.9", "Morag"], kind: "harvest")
}

test "a harvest stays clear if she says that held fish arrived after it" {
  tab = harvest_pen_5()
  file_and_begin(tab, move_by_the_book("Pen 3", "Pen 5", "10,000", is_held: true))
  expect heading(tab) == "Did the fish reach Pen 5 before those in record 1 left it?"
  expect tab.has_text(css(".lead"), "Record 1 harvested 4,600 fish from Pen 5 that day.")
  answer(tab, ["No", "Ewan"])
  tab.click("Yes, file the record")
  expect verdict_on(1) == clear
}

test "otherwise she acknowledges it, and it has a warning until that record is withdrawn" {
  tab = harvest_pen_5()
  figures = tab.texts(css(".movements, tbody, .account"))
  file_and_begin(tab, move_by_the_book("Pen 3", "Pen 5", "10,000", is_held: true))
  answer(tab, [each("Yes", "Not sure")])
  expect heading(tab) == "The harvest in record 1 may have included held fish."
  tab.click("Continue")
  expect tab.is_visible("Tick the box to go on.")

  answer(tab, ["I understand", "Ewan"])
  tab.click("Yes, file the record")
  expect tab.texts(css(".holds p"))[2]
    == "The harvest of 4,600 fish on 1 March 2027, in record 1, may have included held fish. "
      + "Acknowledged by Ewan."
  expect verdict_on(1) == warning("record 2")
  expect open_tab("/?record=1").texts(css(".movements, tbody, .account")) == figures

  withdraw(tab)
  expect verdict_on(1) == clear
}

test "held extra fish put their own harvest in doubt, until her reason changes" {
  tab = begin(["Today", "Pen 1", "No", "10,000", "4.85", "0", "29,000", "4.85"], kind: "harvest")
  answer(tab, ["Not known", "Yes", "2027-03-01"])
  expect tab.is_visible("A hold has to end after the day of the harvest.")
  answer(tab, ["2027-03-20", "I understand", "Morag"])
  expect tab.texts(css(".doubted")) == [warning("record 1")]
  tab.click("Yes, file the record")
  expect verdict_on(1) == warning("record 1") and holds_of([1]) == ["Held until 20 Mar 2027"]

  withdraw(tab)
  tab.click("Change: Why is the count 600 fish over?")
  answer(tab, ["Counter error on the day"])
  tab.click("Yes, file the record")
  expect verdict_on(1) == clear and holds_of([1]) == ["No hold"]
}

test "held fish that she finds in a harvested pen put that day's harvest in doubt, on paper too" {
  set_time_limit(120s)
  tab = begin(["Today", "Pen 5", "Yes", "24,600", "3.9", "0", "Morag"], kind: "harvest")
  file_and_begin(tab, ["Today", "Pen 1", "Yes", "No", "Pen 5", "Yes", "500", "2", "Yes"])
  answer(tab, ["2027-03-20", "Not known", "38,400", "5", "I understand", "0", "Not sure"])
  answer(tab, ["I understand", "Morag"])
  tab.click("Yes, file the record")

  tab.visit("/?record=1")
  tab.set_printing(true)
  expect tab.texts(css(".doubted")) == [warning("record 2")]
  expect tab.is_visible(css(".doubted")) and not tab.is_visible("Print")
}

test "a late treatment puts a harvest in doubt just if its hold outlasts the harvest's date" {
  tab = begin(["2027-02-25", "Pen 5", "No", "No", "Pen 1", "Yes", "4,600", "3.9", "0", "20,000"])
  answer(tab, ["3.9", "Morag"])
  file_and_begin(
    tab,
    ["2027-02-28", "Pen 1", "Yes", "43,000", "4.75", "0", "Morag"],
    kind: "harvest",
  )
  file_and_begin(
    tab,
    bath("Pen 5", "2027-02-20", "80", "8.0") + ["I understand"],
    kind: "treatment",
  )
  doubt = "harvest of 43,000 fish on 28 February 2027, in record 2, may have included held fish."
  expect tab.texts(css("label")) == ["I understand that the {doubt}"]
  answer(tab, ["I understand", "Ewan"])
  tab.click("Yes, file the record")
  expect tab.texts(css(".holds strong")) == ["Pen 5 is held until 2 March 2027,", "The {doubt}"]
  expect tab.texts(css(".holds p")).last() == "The {doubt} Acknowledged by Ewan."
  expect verdict_on(2) == warning("record 3")

  // This hold ends today, so the only tick is for the fish that were harvested too soon.
  withdraw(tab)
  expect verdict_on(2) == clear
  tab.click("Change: What is the medicine’s withdrawal period?")
  answer(tab, ["70"])
  expect tab.texts(css("label")) == ["I understand that the {doubt}"]
  answer(tab, ["I understand"])
  holds = ["This treatment’s hold ended on 1 March 2027.", "The {doubt} Acknowledged by Ewan."]
  expect tab.texts(css(".holds p")) == holds
  tab.click("Yes, file the record")
  expect tab.texts(css(".holds p")) == holds and verdict_on(2) == warning("record 3")

  withdraw(tab)
  expect verdict_on(2) == clear
  tab.click("Change: What is the medicine’s withdrawal period?")
  answer(tab, ["64"])
  tab.click("Yes, file the record")
  expect tab.has_text(css(".revision"), "Revision 3.") and verdict_on(2) == clear
}

test "a harvest names each record that put it in doubt, and a withdrawal takes back only one" {
  tab = harvest_pen_5()
  file_and_begin(tab, move_by_the_book("Pen 3", "Pen 5", "10,000", is_held: true))
  answer(tab, ["Not sure", "I understand", "Morag"])
  file_and_begin(tab, bath("Pen 5", "2027-02-27", "175", "7.0"), kind: "treatment")
  answer(tab, ["I understand", "Morag"])
  tab.click("Yes, file the record")
  expect verdict_on(1) == warning("record 2 and record 3")

  withdraw(tab)
  expect verdict_on(1) == warning("record 2")
}

test "a late treatment's fish reach a harvest that she said they may have arrived before" {
  tab = harvest_pen_5()
  file_and_begin(tab, move_by_the_book("Pen 3", "Pen 5", "10,000", is_held: true))
  answer(tab, ["Yes", "I understand", "Morag"])
  file_and_begin(tab, bath("Pen 3", "2027-02-27", "175", "7.0"), kind: "treatment")
  answer(tab, ["I understand", "Morag"])
  tab.click("Yes, file the record")
  expect verdict_on(1) == warning("record 2 and record 3")
}

test "a harvest on a treatment's first day is clear only if its fish left first" {
  reply = each("No", "Not sure")
  tab = harvest_pen_5()
  file_and_begin(
    tab,
    bath("Pen 5", "Today", "175", "7.0") + [reply, "I understand"],
    kind: "treatment",
  )
  if reply != "No" { answer(tab, ["I understand"]) }
  answer(tab, ["Morag"])
  tab.click("Yes, file the record")
  expect verdict_on(1) == if reply == "No" { clear } else { warning("record 2") }
}

test "her no still clears a harvest on the first day, once the treatment is one that has run out" {
  tab = begin(["2027-02-20", "Pen 5", "No", "4,600", "3.9", "0", "20,000", "3.9"], kind: "harvest")
  answer(tab, ["Morag"])
  file_and_begin(tab, bath("Pen 5", "2027-02-20", "175", "7.0"), kind: "treatment")
  answer(tab, ["No", "I understand", "Morag"])
  tab.click("Change: What is the medicine’s withdrawal period?")
  answer(tab, ["35"])
  tab.click("Yes, file the record")
  expect verdict_on(1) == clear
}

const asks_if_treatment_began_first =
  "Did the treatment begin before the fish in record 1 left Pen 1?"

const ended = "This treatment’s hold ended on 25 February 2027."

fn harvest_4_000(pen: Str, day: Str) -> List<Str> {
  [day, pen, "No", "4,000", "4.85", "0", "We didn’t count them", "4.85", "Morag"]
}

// Files her form, and writes up a bath in Pen 1 whose hold ran from 20 to 25 February.
fn then_old_bath(tab: BrowserTab) {
  file_and_begin(tab, bath("Pen 1", "2027-02-20", "35", "7.0"), kind: "treatment")
}

test "a treatment that has run out needs a tick for a harvest, and names her for that alone" {
  tab = begin(harvest_4_000("Pen 1", "2027-02-22"), kind: "harvest")
  then_old_bath(tab)
  doubt = "harvest of 4,000 fish on 22 February 2027, in record 1, may have included held fish."
  expect tab.texts(css("label")) == ["I understand that the {doubt}"]
  answer(tab, ["I understand", "Ewan"])
  tab.click("Yes, file the record")
  tab.reload()
  expect tab.texts(css(".holds p")) == [ended, "The {doubt} Acknowledged by Ewan."]
  expect verdict_on(1) == warning("record 2")
}

test "she's asked whether a harvest came before a treatment that has run out" {
  reply = each("No", "Yes", "Not sure")
  tab = begin(harvest_4_000("Pen 1", "2027-02-20"), kind: "harvest")
  then_old_bath(tab)
  expect heading(tab) == asks_if_treatment_began_first
  answer(tab, [reply])
  if reply != "No" { answer(tab, ["I understand"]) }
  answer(tab, ["Ewan"])
  tab.click("Yes, file the record")
  expect verdict_on(1) == if reply == "No" { clear } else { warning("record 2") }
}

test "she's asked about a transfer on its first day only if its fish were harvested too soon" {
  tab = split_pen_1("2027-02-20")
  day = each("never", "2027-02-24", "2027-02-25")
  if day != "never" {
    file_and_begin(tab, harvest_4_000("Pen 4", day), kind: "harvest")
  }

  then_old_bath(tab)
  expect heading(tab)
    == if day == "2027-02-24" {
      asks_if_treatment_began_first
    } else {
      "Who is making this record?"
    }
}

test "her no lets their pen off too, and is refused if it leaves no fish treated" {
  tab = split_pen_1("2027-02-20")
  file_and_begin(tab, harvest_4_000("Pen 4", "2027-02-22"), kind: "harvest")
  then_old_bath(tab)
  answer(tab, ["No", "Ewan"])
  file_and_begin(tab, ["2027-02-23"], kind: "harvest")
  refused = tab.texts(css("button:disabled strong"))
  expect refused.has("Pen 1") and not refused.has("Pen 4")

  for target in ["Skarra Sound", "Discard it", "Discard", "Record a harvest"] { tab.click(target) }
  answer(tab, ["2027-02-20", "Pen 5", "Yes", "24,600", "3.9", "0", "Morag"])
  file_and_begin(tab, bath("Pen 5", "2027-02-20", "35", "7.0") + ["No"], kind: "treatment")
  expect tab.has_text(css(".problem"), "no fish were treated")
}

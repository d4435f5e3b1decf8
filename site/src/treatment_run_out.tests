// The page tests of a treatment whose hold has ended by the day that she files it.
import test_tabs { BrowserTab, css, open_tab, wait }
import ./manager {
  answer, bath, begin, clear, file_and_begin, heading, holds_of, move, rest_by_the_book,
  split_pen_1, verdict_on, warning, withdraw,
}

with test_tabs

const her_name = "Who is making this record?"
const ended = "This treatment’s hold ended on"

// At 35 degree-days, its hold ended on 25 February.
fn old_bath(pen: Str, period: Str = "35") -> List<Str> { bath(pen, "2027-02-20", period, "7.0") }

fn pens_and_holds(tab: BrowserTab) -> List<Text> { tab.texts(css("tbody tr, .holds p")) }

// Her name has to be the next question, and the last check has to agree with the record.
fn sign_and_read_back(tab: BrowserTab) -> List<Text> {
  expect heading(tab) == her_name
  answer(tab, ["Morag"])
  checked = pens_and_holds(tab)
  tab.click("Yes, file the record")
  tab.reload()
  expect heading(tab).starts_with("Treatment record") and pens_and_holds(tab) == checked
  checked
}

// Pen 1 as the farm opens, under a treatment that has run out.
fn free_since(day: Str) -> List<Text> {
  ["Pen 1 before 38,400 4.85 kg Any time", "Pen 1 after 38,400 4.85 kg Any time", "{ended} {day}."]
}

test "a bath that has run out needs no tick, and its record says when its hold ended" {
  tab = begin(old_bath("Pen 1"), kind: "treatment")
  expect sign_and_read_back(tab) == free_since("25 February 2027")
  expect tab.texts(css(".working > *")) == [
    "Lice bath in Pen 1 on 20 February 2027",
    "The withdrawal period is 35 degree-days ÷ 7.0 °C = 5 days, rounded up.",
    "Its hold ends 5 days after the last day, on 25 February 2027.",
  ]
  expect holds_of([1]) == ["No hold"]
  expect open_tab("/").texts(css("tbody tr")) == ["Record 1 Treatment 20 Feb 2027 Pen 1 –"]
}

test "a hold that ends today has run out, and one that ends tomorrow hasn't" {
  tab = begin(old_bath("Pen 1", period: "63") + ["Morag"], kind: "treatment")
  expect pens_and_holds(tab) == free_since("1 March 2027")

  tab.click("Change: What is the medicine’s withdrawal period?")
  answer(tab, ["64"])
  expect tab.texts(css("label"))
    == ["I understand that no fish in Pen 1 may be harvested before 2 March 2027."]
  answer(tab, ["I understand"])
  expect pens_and_holds(tab) == held_until_2_march

  tab.click("Change: What is the medicine’s withdrawal period?")
  answer(tab, ["63"])
  expect not tab.has_text(css("main"), "Acknowledged")
  tab.click("Yes, file the record")
  expect pens_and_holds(tab) == free_since("1 March 2027")
}

const held_until_2_march: List<Text> = [
  "Pen 1 before 38,400 4.85 kg Any time",
  "Pen 1 after 38,400 4.85 kg 2 Mar 2027",
  "Pen 1 is held until 2 March 2027, after the lice bath in Pen 1. Acknowledged by Morag.",
]

test "a bath that has run out shows only its own pen, wherever its fish have gone" {
  tab = split_pen_1("2027-02-27")
  file_and_begin(tab, old_bath("Pen 1"), kind: "treatment")
  expect sign_and_read_back(tab) == [
    "Pen 1 before 30,000 4.85 kg Any time",
    "Pen 1 after 30,000 4.85 kg Any time",
    "{ended} 25 February 2027.",
  ]
  expect holds_of([1, 4]) == ["No hold", "No hold"]
}

test "fish that left on the first day of a bath that has run out were treated, with no question" {
  tab = begin(["2027-02-20", "Pen 1", "Yes", "No", "Pen 4", "No", "38,400", "4.85", "0", "Morag"])
  file_and_begin(tab, ["2027-02-20"], kind: "treatment")
  expect tab.texts(css("button:disabled")) == ["Pen 8 Empty It had no fish that day."]
  answer(tab, old_bath("Pen 1")[1..])
  expect sign_and_read_back(tab)
    == ["Pen 1 before 0 – –", "Pen 1 after 0 – –", "{ended} 25 February 2027."]
}

test "a bath that has run out gives its pen's other hold, if that was running when it was filed" {
  tab = begin(old_bath("Pen 3"), kind: "treatment")
  printed = sign_and_read_back(tab)
  expect printed == [
    "Pen 3 before 52,000 3.20 kg 4 Apr 2027",
    "Pen 3 after 52,000 3.20 kg 4 Apr 2027",
    "{ended} 25 February 2027.",
    "Pen 3 is held until 4 April 2027, after the in-feed lice treatment in Pen 3.",
  ]

  tab.close()
  wait(24h * 40)
  expect holds_of([3]) == ["No hold"] and pens_and_holds(open_tab("/?record=1")) == printed
}

// Pen 2's own hold ended on 24 February, which is after the first of these and before the second.
test "a bath that has run out leaves out another hold that has too" {
  (period, day) = each(("7", 21), ("35", 25))
  expect sign_and_read_back(begin(old_bath("Pen 2", period: period), kind: "treatment")) == [
    "Pen 2 before 41,250 4.10 kg Any time",
    "Pen 2 after 41,250 4.10 kg Any time",
    "{ended} {day} February 2027.",
  ]
}

test "a record keeps her acknowledgment once its hold has ended" {
  tab = begin(old_bath("Pen 1", period: "64") + ["I understand"], kind: "treatment")
  expect sign_and_read_back(tab) == held_until_2_march
  tab.close()
  wait(24h * 4)
  expect holds_of([1]) == ["No hold"]
  expect pens_and_holds(open_tab("/?record=1")) == held_until_2_march
}

test "a hold that runs out while the form waits needs no tick, even if she gave one" {
  tab = begin(old_bath("Pen 1", period: "64"), kind: "treatment")
  expect heading(tab) == "The treatment holds back all of Pen 1."
  if each(false, true) { answer(tab, ["I understand"]) }
  tab.click("Skarra Sound")
  wait(24h)
  tab.click("Carry on with your treatment")
  expect sign_and_read_back(tab) == free_since("2 March 2027")
}

test "a bath that has run out is its pen's latest entry, and can be corrected to one that hasn't" {
  tab = begin(old_bath("Pen 1") + ["Morag"], kind: "treatment")
  file_and_begin(tab, ["2027-02-19"])
  expect tab.texts(css("button:disabled small"))[0] == "It has a later record, of 20 Feb 2027."
  for target in ["Skarra Sound", "Discard it", "Discard", "Record 1"] { tab.click(target) }

  withdraw(tab)
  tab.click("Change: What is the medicine’s withdrawal period?")
  answer(tab, ["175"])
  expect tab.texts(css("label"))
    == ["I understand that no fish in Pen 1 may be harvested before 17 March 2027."]
  answer(tab, ["I understand"])
  tab.click("Yes, file the record")
  expect tab.has_text(css(".revision"), "Revision 2.")
  expect holds_of([1]) == ["Held until 17 Mar 2027"]
}

test "a bath that has run out still refuses a harvest of its fish that's dated before it did" {
  tab = split_pen_1("2027-02-21")
  file_and_begin(tab, old_bath("Pen 1") + ["Morag"], kind: "treatment")
  file_and_begin(tab, ["2027-02-24"], kind: "harvest")
  refusal = "It’s held until 25 February 2027, after the lice bath in Pen 1."
  for pen in ["Pen 1", "Pen 4"] {
    expect tab.texts(css("button:disabled"))
      .any(it => it.starts_with(pen) and it.ends_with(refusal))
  }

  tab.click("Back")
  answer(tab, ["2027-02-25"])
  expect tab.texts(css("button:disabled strong")) == ["Pen 3", "Pen 6", "Pen 7", "Pen 8"]
}

test "a move carries a hold that has run out just if it's dated before that ended" {
  tab = begin(old_bath("Pen 1") + ["Morag"], kind: "treatment")
  file_and_begin(tab, move("Pen 1", "Pen 5", "5,000", day: "2027-02-24"))
  expect tab.has_text(css("label"), "Pen 5 may be harvested before 25 February 2027.")
  answer(tab, ["I understand"] + rest_by_the_book + ["Morag"])
  expect tab.texts(css("tbody tr")) == [
    "Pen 1 before 38,400 4.85 kg 25 Feb 2027",
    "Pen 1 after 33,400 4.85 kg 25 Feb 2027",
    "Pen 5 before 24,600 3.90 kg Any time",
    "Pen 5 after 29,600 4.06 kg 25 Feb 2027",
  ]

  tab.click("Change: When did you move the fish?")
  answer(tab, ["2027-02-25"])
  expect heading(tab) == "Is this what happened?"
  expect pens_and_holds(tab) == [
    "Pen 1 before 38,400 4.85 kg Any time",
    "Pen 1 after 33,400 4.85 kg Any time",
    "Pen 5 before 24,600 3.90 kg Any time",
    "Pen 5 after 29,600 4.06 kg Any time",
    "None.",
  ]
}

const asks_if_treatment_began_first =
  "Did the treatment begin before the fish in record 1 left Pen 1?"

fn harvest_4_000(pen: Str, day: Str) -> List<Str> {
  [day, pen, "No", "4,000", "4.85", "0", "We didn’t count them", "4.85", "Morag"]
}

test "a treatment that has run out needs a tick for a harvest, and names her for that alone" {
  tab = begin(harvest_4_000("Pen 1", "2027-02-22"), kind: "harvest")
  file_and_begin(tab, old_bath("Pen 1"), kind: "treatment")
  doubt = "harvest of 4,000 fish on 22 February 2027, in record 1, may have included held fish."
  expect tab.texts(css("label")) == ["I understand that the {doubt}"]
  answer(tab, ["I understand", "Ewan"])
  tab.click("Yes, file the record")
  tab.reload()
  expect tab.texts(css(".holds p"))
    == ["{ended} 25 February 2027.", "The {doubt} Acknowledged by Ewan."]
  expect verdict_on(1) == warning("record 2")
}

test "she's asked whether a harvest came before a treatment that has run out" {
  reply = each("No", "Yes", "Not sure")
  tab = begin(harvest_4_000("Pen 1", "2027-02-20"), kind: "harvest")
  file_and_begin(tab, old_bath("Pen 1"), kind: "treatment")
  expect heading(tab) == asks_if_treatment_began_first
  answer(tab, [reply])
  if reply != "No" { answer(tab, ["I understand"]) }
  answer(tab, ["Ewan"])
  tab.click("Yes, file the record")
  expect verdict_on(1) == if reply == "No" { clear } else { warning("record 2") }
}

test "she's asked about a transfer on its first day only if its fish were harvested too soon" {
  tab = split_pen_1("2027-02-20")
  day = each("never", "2027-02-24", "2027-02-25")
  if day != "never" {
    file_and_begin(tab, harvest_4_000("Pen 4", day), kind: "harvest")
  }

  file_and_begin(tab, old_bath("Pen 1"), kind: "treatment")
  expect heading(tab)
    == if day == "2027-02-24" {
      asks_if_treatment_began_first
    } else {
      "Who is making this record?"
    }
}

test "her no lets their pen off too, and is refused if it leaves no fish treated" {
  tab = split_pen_1("2027-02-20")
  file_and_begin(tab, harvest_4_000("Pen 4", "2027-02-22"), kind: "harvest")
  file_and_begin(tab, old_bath("Pen 1"), kind: "treatment")
  answer(tab, ["No", "Ewan"])
  file_and_begin(tab, ["2027-02-23"], kind: "harvest")
  refused = tab.texts(css("button:disabled strong"))
  expect refused.has("Pen 1") and not refused.has("Pen 4")

  for target in ["Skarra Sound", "Discard it", "Discard", "Record a harvest"] { tab.click(target) }
  answer(tab, ["2027-02-20", "Pen 5", "Yes", "24,600", "3.9", "0", "Morag"])
  file_and_begin(tab, old_bath("Pen 5") + ["No"], kind: "treatment")
  expect tab.has_text(css(".problem"), "no fish were treated")
}

test "her no still clears a harvest on the first day, once the treatment is one that has run out" {
  tab = begin(["2027-02-20", "Pen 5", "No", "4,600", "3.9", "0", "20,000", "3.9"], kind: "harvest")
  answer(tab, ["Morag"])
  file_and_begin(tab, bath("Pen 5", "2027-02-20", "175", "7.0"), kind: "treatment")
  answer(tab, ["No", "I understand", "Morag"])
  tab.click("Change: What is the medicine’s withdrawal period?")
  answer(tab, ["35"])
  tab.click("Yes, file the record")
  expect verdict_on(1) == clear
}

// Moves of one day that are filed in another order than they happened.
import test_tabs { BrowserTab, css, open_tab, wait }
import ./manager {
  answer, bath, bathe, begin, file_and_begin, heading, holds_of, move_by_the_book, tick_and_file,
  withdraw,
}

with test_tabs

const asks_if_fish_arrived_first = "Did the fish reach Pen 5 before those in record 1 left it?"
const asks_about_extra_fish = "Were the extra fish in Pen 5 before those in record 1 left it?"

fn pen_5_to(pen: Str, date: Str = "Today") -> BrowserTab {
  begin([date, "Pen 5", "No", "No", pen, "Yes", "4,600", "3.9", "0", "20,000", "3.9", "Morag"])
}

test "held fish that arrived first hold the pen that an earlier record's fish went to" {
  tab = pen_5_to("Pen 1")
  file_and_begin(tab, move_by_the_book("Pen 3", "Pen 5", "10,000", is_held: true))
  expect heading(tab) == asks_if_fish_arrived_first
  expect tab.has_text(css(".question"), "Record 1 moved 4,600 fish from Pen 5 to Pen 1 that day.")

  answer(tab, ["Yes"])
  expect heading(tab) == "These fish may have reached Pen 1, which holds it back too."
  tab.click("Continue")
  expect tab.is_visible("Tick the box to go on.")
  expect tab.texts(css(".pen-card, label")) == [
    "Without this hold 43,000 at 4.75 kg No hold",
    "Pen 1 now 43,000 at 4.75 kg Held until 4 Apr 2027",
    "I understand that no fish in Pen 1 may be harvested before 4 April 2027.",
  ]

  answer(tab, ["I understand", "Ewan"])
  tab.click("Yes, file the record")
  tab.reload()
  expect tab.texts(css("tbody tr"))[2..] == [
    "Pen 5 before 20,000 3.90 kg Any time",
    "Pen 5 after 30,000 3.67 kg 4 Apr 2027",
    "Pen 1 before 43,000 4.75 kg Any time",
    "Pen 1 after 43,000 4.75 kg 4 Apr 2027",
  ]
  expect tab.texts(css(".holds p"))[2]
    == "Pen 1 is held until 4 April 2027, after the in-feed lice treatment in Pen 3. "
      + "Held fish may have reached it among those that left Pen 5 in record 1. "
      + "Acknowledged by Ewan."
  expect holds_of([5, 1]) == ["Held until 4 Apr 2027", "Held until 4 Apr 2027"]
  expect open_tab("/?record=1").texts(css(".holds p")) == ["None."]

  withdraw(tab)
  expect holds_of([5, 1]) == ["No hold", "No hold"]

  tab.click("Change: {asks_if_fish_arrived_first}")
  answer(tab, ["No"])
  tab.click("Yes, file the record")
  expect holds_of([5, 1]) == ["Held until 4 Apr 2027", "No hold"]
  expect heading(tab) == "Transfer record 2" and not tab.has_text(css("article"), "Pen 1")
}

test "the hold follows the fish through later records, and not the pen that they left" {
  tab = pen_5_to("Pen 1")
  file_and_begin(tab, ["Today", "Pen 1", "Yes", "No", "Pen 4", "No", "43,000", "5", "0", "Morag"])
  file_and_begin(tab, ["Today", "Pen 2", "No", "No", "Pen 1", "No", "5,000", "4", "0", "36,250"])
  answer(tab, ["4", "Morag"])
  file_and_begin(tab, move_by_the_book("Pen 3", "Pen 5", "10,000", is_held: true))
  answer(tab, ["Not sure", "I understand", "Morag"])
  expect tab.texts(css(".reply")).has("Not sure")

  tab.click("Yes, file the record")
  expect holds_of([5, 4, 1, 2])
    == ["Held until 4 Apr 2027", "Held until 4 Apr 2027", "No hold", "No hold"]
}

test "she isn't asked about another day's record" {
  tab = pen_5_to("Pen 1", date: "Yesterday")
  file_and_begin(tab, move_by_the_book("Pen 3", "Pen 5", "10,000", is_held: true))
  expect heading(tab) == "Who is making this record?"
}

test "she isn't asked if the fish went to a pen that's held for as long" {
  tab = begin(["Today", "Pen 5", "No", "No", each("Pen 6", "Pen 3"), "Yes", "4,600", "3.9"])
  answer(tab, ["I understand", "0", "20,000", "3.9", "Morag"])
  file_and_begin(tab, move_by_the_book("Pen 3", "Pen 5", "10,000", is_held: true))
  expect heading(tab) == "Who is making this record?"
}

test "she's asked about a second record, unless her first answer has already held its pens" {
  (second_pen, first_reply) = (each("Pen 1", "Pen 2"), each("Yes", "No"))
  tab = pen_5_to("Pen 1")
  file_and_begin(tab, ["Today", "Pen 5", "No", "No", second_pen, "Yes", "1,000", "4", "0"])
  answer(tab, ["19,000", "4", "Morag"])
  file_and_begin(tab, move_by_the_book("Pen 3", "Pen 5", "10,000", is_held: true))
  answer(tab, [first_reply])

  is_asked = heading(tab) == "Did the fish reach Pen 5 before those in record 2 left it?"
  expect is_asked == (second_pen == "Pen 2" or first_reply == "No")
}

test "a hold on extra fish in the source pen arrives like any other" {
  tab = pen_5_to("Pen 1")
  file_and_begin(tab, ["Today", "Pen 2", "Yes", "No", "Pen 5", "Yes", "42,000", "4", "0"])
  answer(tab, ["Not known", "Yes", "2027-03-20", "I understand", "Yes", "I understand", "Morag"])
  tab.click("Yes, file the record")
  expect holds_of([1]) == ["Held until 20 Mar 2027"]
}

// The real order was Pen 6 to Pen 7, Pen 7 to Pen 5, and Pen 5 to Pens 1 and 3.
test "a hold goes on to the pens that she has already said its pen's fish may have reached" {
  tab = begin(["Today", "Pen 5", "No", "Yes", "Two", "Pen 1", "Yes", "600", "3", "Pen 3", "Yes"])
  answer(tab, ["4,000", "4", "I understand", "0", "20,000", "3.9", "Morag"])
  file_and_begin(tab, move_by_the_book("Pen 7", "Pen 5", "10,000", is_held: true))
  expect tab.has_text(css(".lead"), "moved 4,600 fish from Pen 5 to Pen 1 and Pen 3 that day.")
  answer(tab, ["Yes", "I understand", "Morag"])
  expect not tab.has_text(css("tbody"), "Pen 3")

  file_and_begin(tab, move_by_the_book("Pen 6", "Pen 7", "10,000", is_held: true))
  answer(tab, ["Yes", "I understand", "I understand", "I understand", "Morag"])
  tab.click("Yes, file the record")
  expect holds_of([7, 5, 1, 3]).all(it => it == "Held until 28 Apr 2027")
}

test "a record that changes all eight pens lists them all, and its questions fit a phone" {
  set_time_limit(120s)
  tab = begin(["Today", "Pen 5", "No", "Yes", "Three", "Pen 1", "Yes", "100", "3"])
  answer(tab, ["Pen 2", "Yes", "100", "4", "Pen 4", "No", "100", "5", "0", "24,300", "4", "Morag"])
  file_and_begin(tab, ["Today", "Pen 6", "Yes", "Yes", "Four"])
  for (pen, is_stocked) in [("Pen 3", "Yes"), ("Pen 5", "Yes"), ("Pen 7", "Yes"), ("Pen 8", "No")] {
    answer(tab, [pen, is_stocked, "7,625", "2", "I understand"])
  }

  answer(tab, ["0"])
  expect heading(tab) == "Did the medium-small fish reach Pen 5 before those in record 1 left it?"
  tab.resize(360, 740)
  for reply in ["Yes", "I understand", "I understand", "I understand", "Morag"] {
    expect not tab.overflows_horizontally(css("html"))
    answer(tab, [reply])
  }

  expect tab.texts(css("tbody tr:nth-child(even) .pen"))
    == [6, 3, 5, 7, 8, 1, 2, 4].map(pen => "Pen {pen} after")
}

test "held fish that she finds in the source pen may have left it in an earlier record" {
  reply = each("Yes", "Not sure", "No")
  tab = pen_5_to("Pen 1")
  file_and_begin(tab, ["Today", "Pen 5", "Yes", "No", "Pen 4", "No", "21,000", "3.9", "0"])
  answer(tab, ["Not known", "Yes", "2027-03-20", "I understand"])
  expect heading(tab) == asks_about_extra_fish

  answer(tab, [reply])
  if reply != "No" {
    expect heading(tab) == "The extra fish may have reached Pen 1, which holds it back too."
    answer(tab, ["I understand"])
  }

  answer(tab, ["Morag"])
  tab.click("Yes, file the record")
  expect tab.has_text(css("article"), "Pen 1") == (reply != "No")

  held = "Held until 20 Mar 2027"
  expect holds_of([4, 1]) == [held, if reply == "No" { "No hold" } else { held }]
}

fn all_of_pen_5_to(pen: Str) -> BrowserTab {
  begin(["Today", "Pen 5", "Yes", "No", pen, "Yes", "24,600", "3.9", "0", "Morag"])
}

// A group of 1,000 goes to Pen 5, where she finds 500 fish that are held until 20 March.
fn send_group_to_strays(tab: BrowserTab) {
  answer(tab, ["Pen 5", "Yes", "500", "2", "Yes", "2027-03-20", "Not known"])
  answer(tab, ["1,000", "2", "I understand"])
}

test "held fish that she finds in a receiving pen may have reached another of the record's pens" {
  tab = all_of_pen_5_to("Pen 1")
  file_and_begin(tab, ["Today", "Pen 7", "No", "Yes", "Two"])
  send_group_to_strays(tab)
  answer(tab, ["Pen 1", "Yes", "1,000", "4", "I understand", "0", "16,900", "2.8"])
  expect heading(tab) == asks_about_extra_fish

  answer(tab, ["Yes", "I understand", "Morag"])
  tab.click("Yes, file the record")
  tab.reload()
  expect tab.texts(css("tbody tr:nth-child(even)")) == [
    "Pen 7 after 16,900 2.80 kg 10 Mar 2027",
    "Pen 5 after 1,500 2.00 kg 20 Mar 2027",
    "Pen 1 after 64,000 4.47 kg 20 Mar 2027",
  ]

  withdraw(tab)
  expect holds_of([1]) == ["No hold"]
}

test "found fish that may have reached the source pen go with every group, and on from there" {
  tab = all_of_pen_5_to("Pen 1")
  file_and_begin(tab, ["Today", "Pen 2", "Yes", "No", "Pen 8", "No", "41,250", "4", "0", "Morag"])
  file_and_begin(tab, ["Today", "Pen 1", "No", "Yes", "Two"])
  send_group_to_strays(tab)
  answer(tab, ["Pen 2", "No", "1,000", "5", "0", "61,000", "4.5", "Not sure"])
  expect heading(tab) == "Did the larger fish reach Pen 2 before those in record 2 left it?"

  answer(tab, ["Yes", "I understand", "I understand", "I understand", "Morag"])
  tab.click("Yes, file the record")
  expect holds_of([1, 2, 5, 8]).all(it => it == "Held until 20 Mar 2027")
  expect tab.texts(css(".holds p")).count(it => it.ends_with("Acknowledged by Morag.")) == 4
}

test "a pen that two holds may have reached is acknowledged once, with the later" {
  tab = all_of_pen_5_to("Pen 1")
  file_and_begin(tab, ["Today", "Pen 3", "No", "No"])
  send_group_to_strays(tab)
  answer(tab, ["0", "51,000", "3.2", "Yes"])
  expect heading(tab) == asks_if_fish_arrived_first

  (reply, until) = each(("Yes", "4 April"), ("No", "20 March"))
  answer(tab, [reply])
  expect tab.has_text(css("label"), "Pen 1 may be harvested before {until}")
  answer(tab, ["I understand", "Morag"])
  expect tab.texts(css(".holds strong"))[2..] == ["Pen 1 is held until {until} 2027,"]
}

test "a later hold doesn't go where only the fish that she found may have gone" {
  tab = pen_5_to("Pen 1")
  file_and_begin(tab, ["Today", "Pen 5", "Yes", "No", "Pen 4", "No", "21,000", "3.9", "0"])
  answer(tab, ["Not known", "Yes", "2027-03-20", "I understand", "Yes", "I understand", "Morag"])
  file_and_begin(tab, bath("Pen 5", "Today", "175", "7.0"), kind: "treatment")
  answer(tab, ["No", "Yes", "I understand", "Morag"])
  tab.click("Yes, file the record")
  expect holds_of([1, 4]) == ["Held until 20 Mar 2027", "Held until 26 Mar 2027"]
}

// Pen 1 is emptied and Pen 2 is held for longer, so only Pen 8 is at stake.
test "she's asked about found fish even if they could only matter beyond the record's own pens" {
  tab = all_of_pen_5_to("Pen 1")
  file_and_begin(tab, ["Today", "Pen 2", "No", "No", "Pen 8", "No", "250", "4", "0", "41,000"])
  answer(tab, ["4", "Morag"])
  file_and_begin(tab, bath("Pen 2", "Today", "175", "7.0"), kind: "treatment")
  answer(tab, ["No", "I understand", "Morag"])
  file_and_begin(tab, ["Today", "Pen 1", "Yes", "Yes", "Two"])
  send_group_to_strays(tab)
  answer(tab, ["Pen 2", "Yes", "62,000", "5", "I understand", "0", "Yes", "Yes"])
  expect tab.has_text(css("label"), "Pen 8 may be harvested before 20 March")
}

fn sign_and_begin(tab: BrowserTab, kind: Str = "transfer") {
  answer(tab, ["Morag"])
  file_and_begin(tab, [], kind: kind)
}

fn held_until(days: [Str]) -> List<Text> { days.map(day => "Held until {day} 2027") }

fn is_harvest_refused(pen: Str, day: Str) -> Bool {
  begin([day], kind: "harvest").texts(css("button:disabled strong")).has(pen)
}

// Pen 5's fish go to Pen 1, and then to Pen 3, which is held for longer than Pen 7's that join
// Pen 5. So she's only asked about the first of those records.
fn pen_7_joins_pen_5(reply: Str) -> BrowserTab {
  tab = begin([])
  for pen in ["Pen 1", "Pen 3"] {
    answer(tab, move_by_the_book("Pen 5", pen, "5,000", is_held: pen == "Pen 3"))
    sign_and_begin(tab)
  }

  answer(tab, move_by_the_book("Pen 7", "Pen 5", "5,000", is_held: true))
  expect heading(tab) == asks_if_fish_arrived_first
  answer(tab, [reply])
  tick_and_file(tab, if reply == "No" { List<Int>() } else { [1] }, "10 March")
  tab
}

test "her yes about one record counts for the pen's next, so a late bath follows those fish too" {
  set_time_limit(120s)
  tab = pen_7_joins_pen_5(each("Yes", "Not sure"))
  bathe(tab, "Pen 7", "Yesterday")
  answer(tab, ["I understand", "I understand"])
  expect tab.texts(css(".pen-card")) == [
    "Without this hold 57,000 at 3.26 kg Held until 4 Apr 2027",
    "Pen 3 now 57,000 at 3.26 kg Held until 6 May 2027",
  ]

  tick_and_file(tab, [3, 5], "6 May")
  tab.close()
  wait(24h * 34)
  expect is_harvest_refused("Pen 3", "2027-04-04")
  expect holds_of([1, 3, 5, 7]) == held_until(["6 May", "6 May", "6 May", "6 May"])
}

test "her no about one record lets off the pen's next too" {
  tab = pen_7_joins_pen_5("No")
  bathe(tab, "Pen 7", "Yesterday")
  tick_and_file(tab, [7, 5], "6 May")
  expect holds_of([1, 3, 5, 7]) == ["No hold"] + held_until(["4 Apr", "6 May", "6 May"])
}

test "held fish that join them go on to the next record's pen too, until that's withdrawn" {
  tab = pen_7_joins_pen_5("Yes")
  tab.visit("/?question=1")
  answer(tab, move_by_the_book("Pen 6", "Pen 7", "1,000", is_held: true))
  answer(tab, ["Yes"])
  tick_and_file(tab, [1, 3, 5], "28 April")
  expect holds_of([1, 3, 5, 7]) == held_until(["28 Apr", "28 Apr", "28 Apr", "28 Apr"])

  withdraw(tab)
  expect holds_of([1, 3, 5, 7]) == held_until(["10 Mar", "4 Apr", "10 Mar", "10 Mar"])
}

test "her yes doesn't count for a record that she says no about, but does for the one after" {
  tab = begin([])
  for pen in ["Pen 1", "Pen 2", "Pen 3"] {
    answer(tab, move_by_the_book("Pen 5", pen, "5,000", is_held: pen == "Pen 3"))
    sign_and_begin(tab)
  }

  answer(tab, move_by_the_book("Pen 7", "Pen 5", "5,000", is_held: true))
  answer(tab, ["Yes", "No"])
  tick_and_file(tab, [1], "10 March")
  bathe(tab, "Pen 7", "Yesterday")
  tick_and_file(tab, [7, 1, 3, 5], "6 May")
}

test "her yes about the fish that she moved reaches a pen that the extra fish already hold" {
  set_time_limit(120s)
  about_extra_fish = each("Not sure", "No")
  tab = begin([])
  answer(tab, move_by_the_book("Pen 1", "Pen 2", "5,000"))
  sign_and_begin(tab)
  answer(tab, ["Today", "Pen 5", "No", "Yes", "Two", "Pen 4", "No", "4,000", "3.5"])
  answer(tab, ["Pen 2", "Yes", "4,000", "4.3", "0", "16,600", "3.9"])
  sign_and_begin(tab)
  answer(tab, ["Today", "Pen 1", "No", "No", "Pen 5", "Yes", "10,000", "4.85", "0", "24,000"])
  answer(tab, ["4.85", "Not known", "Yes", "2027-03-10", "I understand", about_extra_fish, "Yes"])
  tick_and_file(tab, [2, 4], "10 March")

  bathe(tab, "Pen 1", "Today")
  answer(tab, ["No", "Yes"])
  tick_and_file(tab, [1, 2, 4, 5], "7 May")
  tab.close()
  wait(24h * 9)
  expect is_harvest_refused("Pen 2", "2027-03-10")
  expect holds_of([1, 2, 4, 5]) == held_until(["7 May", "7 May", "7 May", "7 May"])
}

// This is a limit that README.md gives.
test "three moves that are filed backward leave the last pen free" {
  tab = begin([])
  answer(tab, move_by_the_book("Pen 1", "Pen 2", "1,000"))
  sign_and_begin(tab)
  answer(tab, move_by_the_book("Pen 5", "Pen 1", "1,000"))
  expect heading(tab) == "Who is making this record?"
  sign_and_begin(tab)
  answer(tab, move_by_the_book("Pen 3", "Pen 5", "1,000", is_held: true))
  expect heading(tab) == "Did the fish reach Pen 5 before those in record 2 left it?"
  answer(tab, ["Yes"])
  tick_and_file(tab, [1], "4 April")
  expect holds_of([1, 3, 5, 2]) == held_until(["4 Apr", "4 Apr", "4 Apr"]) + ["No hold"]
}

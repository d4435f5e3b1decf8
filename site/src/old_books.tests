// Books that earlier releases saved, oldest first. old_books.stet lists the releases.
import test_tabs { css, open_tab, wait }
import ./book { Book }
import ./manager {
  answer, bathe, heading, holds_of, open_book, saved_text, tick_and_file, with_unsaved_name,
  withdraw, work_lost,
}
import ./samples { fill_in, january }
import ./skarra { opening_farm }

with test_tabs

// Release 1 saved this, once Pen 3's larger fish had gone to Pen 5.
const first_book: Str = embed "golden/first_book.json"

// Release 2 saved this, on 1 March. Record 1 wrote off Pen 6's hold, record 2 found extra fish in
// Pen 5, both took a weight from the book, and a third form is ready to file.
const second_book: Str = embed "golden/second_book.json"

// Release 3 saved this, on 1 March. Record 1 moved fish from Pen 5 to Pen 1. Record 2, revision 2,
// moved some of Pen 7 to Pen 5, and she wasn't sure which came first.
const third_book: Str = embed "golden/third_book.json"

// Release 4 saved this, on 1 March. Some of Pen 1 had gone to Pen 4, and some of those had been
// harvested. Record 3 is a bath that they'd all had, and she acknowledged it though it had run out.
const fourth_book: Str = embed "golden/fourth_book.json"

// Release 5 saved these, on 1 March. In the first, Pen 5's fish went to Pens 1, 2 and 3, and then
// some of Pen 7's joined Pen 5. She said yes about record 1 and no about 2, and wasn't asked
// about 3.
const fifth_book_of_moves: Str = embed "golden/fifth_book_of_moves.json"

// Pen 1's fish went to Pen 2, Pen 5's to Pens 4 and 2, and then Pen 1's to Pen 5. She wasn't sure
// about Pen 1's extra fish, which held Pen 2, and said yes about those that she moved.
const fifth_book_of_extras: Str = embed "golden/fifth_book_of_extras.json"

// Record 2 is a bath that had run out, and put record 1's harvest in doubt with no tick. She has
// withdrawn record 3, an antibiotic course in Pen 1 from 1 December, and not yet filed it again.
const fifth_book_of_treatments: Str = embed "golden/fifth_book_of_treatments.json"

test "a book that release 1 saved can be read, and its record withdrawn" {
  var book = json.decode_saved<Book>(first_book)
  expect book.records.size == 1 and book.farm.stock(5).count == 44_600
  expect book.withdraw(1)
  expect book.farm == opening_farm(january(8))
  expect json.try_decode<Book>(json.encode(book)) == book

  // That release didn't save which fish these replies were about, so she gives them again.
  fill_in(edit book, [:acknowledged, :count(31_900), :weight(2700)])
  expect book.file(january(8)) == 1
  expect book.records == json.decode_saved<Book>(first_book).records
}

test "the page opens release 1's book, even with two replies to a retired question" {
  twice = `[{"remaining_count":1},{"count":5}],[{"remaining_count":3}`
  tab = open_book(first_book.replace(`[{"remaining_count":3}`, twice))
  tab.click("Record 1")
  withdraw(tab)
  tab.reload()
  answer(tab, ["I understand"])
  expect tab.value("Number of fish") == "10"
  tab.click("Continue")
  expect heading(tab) == "How many fish are left in Pen 3?" and tab.value("Number of fish") == ""
}

test "release 2's records print as they did, and its form is still finished" {
  tab = open_book(second_book)
  printed = css("article p, article tbody tr")

  tab.visit("/?record=1")
  expect tab.texts(printed) == [
    "Skarra Sound, Selkie Salmon Ltd",
    "38,400 fish at 4.85 kg went to Pen 6.",
    "Pen 1 before 38,400 4.85 kg Any time",
    "Pen 1 after 0 – –",
    "Pen 6 before 30,500 2.45 kg 28 Apr 2027",
    "Pen 6 after 38,400 4.85 kg Any time",
    "None.",
    "Pen 6: 30,500 fish short. Reason: Not known.",
    "Recorded by Morag",
  ]

  tab.visit("/?record=2")
  expect tab.texts(printed) == [
    "Skarra Sound, Selkie Salmon Ltd",
    "4,600 fish at 3.90 kg went to Pen 2.",
    "21,000 fish stayed in Pen 5.",
    "Pen 5 before 24,600 3.90 kg Any time",
    "Pen 5 after 21,000 3.90 kg Any time",
    "Pen 2 before 41,250 4.10 kg Any time",
    "Pen 2 after 45,850 4.08 kg Any time",
    "None.",
    "Pen 5: 1,000 fish over. Reason: Not known.",
    "Recorded by Morag",
  ]

  tab.visit("/?question=99")
  expect heading(tab) == "Is this what happened?"
}

test "a record that release 2 withdrew is filed again as a revision" {
  (was_withdrawn, revision) = each((false, 1), (true, 2))
  var old_book = json.decode<BookV1>(second_book)
  if was_withdrawn { old_book.latest = none }
  var saved = json.encode(old_book)

  // Release 6 may have saved it again, at version 3, with the withdrawal still not counted.
  if each(false, true) { saved = json.encode(json.decode_saved<Book>(saved)) }
  tab = open_book(saved)
  for target in ["Carry on with your transfer", "Yes, file the record"] { tab.click(target) }
  expect heading(tab) == "Transfer record 3"
  expect tab.texts(css(".revision strong")) == if was_withdrawn { ["Revision 2."] } else { [] }

  book = Book.read(saved_text(tab)) else panic("the page has just saved it")
  expect [1, 2, 3].map(number => book.revision(number)) == [1, 1, revision]
}

test "release 3's record prints as it did, and can be withdrawn and filed again" {
  tab = open_book(third_book)
  tab.visit("/?record=2")
  for revision in [2, 3] {
    held = "is held until 10 March 2027, after the lice bath in Pen 7."
    expect tab.texts(css(".revision strong, .holds p, tbody tr:nth-child(even)")) == [
      "Revision {revision}.",
      "Pen 7 after 8,900 2.80 kg 10 Mar 2027",
      "Pen 5 after 30,000 3.53 kg 10 Mar 2027",
      "Pen 1 after 43,000 4.75 kg 10 Mar 2027",
      "Pen 7 {held}",
      "Pen 5 {held} Acknowledged by Ewan.",
      "Pen 1 {held} Held fish may have reached it among those that left Pen 5 in record 1. "
        + "Acknowledged by Ewan.",
    ]

    withdraw(tab)
    expect open_tab("/").texts(css(".pen-card"))[0] == "Pen 1 43,000 at 4.75 kg No hold"
    tab.click("Yes, file the record")
  }
}

test "release 4's treatment prints as it did, though it had run out when it was filed" {
  tab = open_book(fourth_book)
  tab.visit("/?record=3")
  held = "is held until 25 February 2027, after the lice bath in Pen 1. Acknowledged by Ewan."
  expect tab.texts(css(".working > *, tbody tr, .holds p")) == [
    "Lice bath in Pen 1 on 20 February 2027",
    "The withdrawal period is 35 degree-days ÷ 7.0 °C = 5 days, rounded up.",
    "Its hold ends 5 days after the last day, on 25 February 2027.",
    "Pen 1 before 30,000 4.85 kg Any time",
    "Pen 1 after 30,000 4.85 kg 25 Feb 2027",
    "Pen 4 before 8,000 4.85 kg Any time",
    "Pen 4 after 8,000 4.85 kg 25 Feb 2027",
    "Pen 1 {held}",
    "Pen 4 {held}",
    "The harvest of 400 fish on 23 February 2027, in record 2, may have included held fish. "
      + "Acknowledged by Ewan.",
  ]

  // Her old ticks come back with the form, but only the harvest's still applies.
  withdraw(tab)
  tab.click("Yes, file the record")
  expect tab.texts(css(".revision strong, .holds p")) == [
    "Revision 2.",
    "This treatment’s hold ended on 25 February 2027.",
    "The harvest of 400 fish on 23 February 2027, in record 2, may have included held fish. "
      + "Acknowledged by Ewan.",
  ]
}

test "release 5's treatment still names nobody for a harvest, as she gave it no tick" {
  tab = open_book(fifth_book_of_treatments)
  tab.click("Record 2")
  expect tab.texts(css(".holds p")) == [
    "This treatment’s hold ended on 25 February 2027.",
    "The harvest of 4,000 fish on 22 February 2027, in record 1, may have included held fish.",
  ]
}

test "a correction that release 5 began can be finished, however late" {
  tab = open_book(fifth_book_of_treatments)
  wait(24h)
  tab.click("Carry on with your treatment")
  tab.click("Yes, file the record")
  expect tab.has_text(css(".revision"), "Revision 2.")
  expect holds_of([1]) == ["Held until 21 Mar 2027"]
}

test "her yes and her no in release 5's book count for a bath that's filed now" {
  tab = open_book(fifth_book_of_moves)
  expect holds_of([1, 2, 3]) == ["Held until 10 Mar 2027", "No hold", "Held until 4 Apr 2027"]
  bathe(tab, "Pen 7", "Yesterday")
  tick_and_file(tab, [7, 1, 3, 5], "6 May")
}

test "her yes in release 5's book counts for a pen that the extra fish already held" {
  tab = open_book(fifth_book_of_extras)
  bathe(tab, "Pen 1", "Today")
  answer(tab, ["No", "Yes"])
  tick_and_file(tab, [1, 2, 4, 5], "7 May")
}

test "a tab goes on from release 5's save, though it had no room to write that again" {
  tab = with_unsaved_name()
  tab.click("Back")
  tab.type("Your name", "Isla")
  tab.store(:unsent, "stock-book", fifth_book_of_moves)
  tab.click("Continue")
  expect saved_text(tab) == fifth_book_of_moves and tab.texts(css(".problem")) == [work_lost]

  tab.set_storage_full(false)
  answer(tab, ["Today"])
  expect tab.count(css(".problem")) == 0
  tab.visit("/")
  expect tab.is_visible("Record 4") and tab.is_visible("Carry on with your transfer")
}

// What the site manager does at the page. A test's clock starts on Monday 1 March 2027.
import test_tabs { BrowserTab, css, open_tab }

// Answers one question after another. A reply is typed, unless it's a button or the tick box.
pub fn answer(tab: BrowserTab, replies: [Str]) {
  for reply in replies {
    button = css("button strong", text: reply)
    if tab.count(button) > 0 {
      tab.click(button)
    } else if reply == "I understand" {
      tab.click(css("input[type=checkbox]"))
      tab.click("Continue")
    } else {
      tab.type(css("main input"), reply)
      tab.click("Continue")
    }
  }
}

pub fn begin(replies: [Str], kind: Str = "transfer") -> BrowserTab {
  tab = open_tab("/")
  tab.click("Record a {kind}")
  answer(tab, replies)
  tab
}

pub fn open_book(saved: Str) -> BrowserTab {
  tab = open_tab("/")
  tab.store(:unsent, "stock-book", saved)
  tab.reload()
  tab
}

pub fn heading(tab: BrowserTab) -> Text { tab.texts(css("h1")).join(" | ") }

// Pen 3 is graded into three. The small fish join Pen 6, which has a longer hold, the medium are
// put back, and the large join Pen 5, which has none.
pub fn grade_pen_3() -> BrowserTab {
  tab = begin(["Yesterday", "Pen 3", "No", "Yes", "Three"])
  answer(tab, ["Pen 6", "Yes", "12,000", "2.3", "I understand"])
  answer(tab, ["Pen 3"])
  answer(tab, ["Pen 5", "Yes", "15,400", "4.1", "I understand"])
  answer(tab, ["85", "24,300", "We didn’t weigh them", "Counter error on the day", "Morag Lennox"])
  tab
}

pub fn withdraw(tab: BrowserTab) {
  tab.click("Correct this record")
  tab.click("Withdraw")
}

// Files the form that she has finished, and starts on another.
pub fn file_and_begin(tab: BrowserTab, replies: [Str], kind: Str = "transfer") {
  tab.click("Yes, file the record")
  tab.visit("/?question=1&kind={kind}")
  answer(tab, replies)
}

// What the first screen says of these pens' holds.
pub fn holds_of(pens: [Int]) -> List<Text> {
  cards = open_tab("/").texts(css(".pen-card > span:last-child"))
  pens.map(pen => cards[pen - 1])
}

// The replies for an ungraded move of part of a pen, as far as its weight.
pub fn move(
  from: Str,
  to: Str,
  count: Str,
  weight: Str = "We didn’t weigh them",
  day: Str = "Today",
  is_stocked: Str = "Yes",
) -> List<Str> {
  [day, from, "No", "No", to, is_stocked, count, weight]
}

// No fish died, and the remaining ones are as the book has them.
pub const rest_by_the_book: List<Str> = ["0", "We didn’t count them", "We didn’t weigh them"]

// Such a move by the book's figures, as far as any question about order. She ticks for the
// receiving pen if that `is_held`.
pub fn move_by_the_book(from: Str, to: Str, count: Str, is_held: Bool = false) -> List<Str> {
  ticks: List<Str> = if is_held { ["I understand"] } else { [] }
  move(from, to, count) + ticks + rest_by_the_book
}

// Takes her to the last check of a move of 8,400 fish from Pen 1 to Pen 4.
pub fn split_pen_1(day: Str) -> BrowserTab {
  opening = move("Pen 1", "Pen 4", "8,400", weight: "4.85", day: day, is_stocked: "No")
  begin(opening + ["0", "30,000", "4.85", "Morag"])
}

// The replies for a lice bath of one day, as far as its hold.
pub fn bath(pen: Str, day: Str, period: Str, sea: Str) -> List<Str> {
  [day, pen, "Lice bath", "The same day", period, sea]
}

// Writes up a bath whose hold lasts 67 days, as far as that hold.
pub fn bathe(tab: BrowserTab, pen: Str, day: Str) {
  tab.visit("/?question=1&kind=treatment")
  answer(tab, bath(pen, day, "500", "7.5"))
}

// Acknowledges just these pens, and files the record.
pub fn tick_and_file(tab: BrowserTab, pens: [Int], until: Str) {
  for pen in pens {
    expect tab.texts(css("label"))
      == ["I understand that no fish in Pen {pen} may be harvested before {until} 2027."]
    answer(tab, ["I understand"])
  }

  expect heading(tab) == "Who is making this record?"
  answer(tab, ["Morag"])
  tab.click("Yes, file the record")
}

pub fn saved_text(tab: BrowserTab) -> Text {
  tab.stored(:unsent, "stock-book") else panic("she has answered a question")
}

// She's at the last check of a transfer, but storage is full, so her name wasn't saved.
pub fn with_unsaved_name() -> BrowserTab {
  tab = begin(["Today", "Pen 1", "Yes", "No", "Pen 4", "No", "38,400", "5", "0", "Morag"])
  tab.click("Back")
  tab.set_storage_full(true)
  answer(tab, ["Morag Lennox"])
  expect tab.has_text(css(".problem"), "The book couldn’t be saved")
  tab
}

pub const work_lost = "The book was changed in another tab, so that wasn’t done, and this tab’s unsaved work isn’t in it. Check it first."

pub fn harvest_pen_5() -> BrowserTab {
  begin(["Today", "Pen 5", "No", "4,600", "3.9", "0", "20,000", "3.9", "Morag"], kind: "harvest")
}

pub const clear = "No hold was in force."

pub fn warning(records: Str) -> Text {
  "Warning: this harvest may have included held fish. That came to light in {records}."
}

// What a filed harvest says of itself, which the list's mark has to agree with.
pub fn verdict_on(number: Int) -> Text {
  tab = open_tab("/?record={number}")
  verdict = (tab.texts(css(".doubted")) + tab.texts(css("p", text: clear))).join(" ")
  tab.visit("/")
  row = tab.texts(css("tbody tr")).reversed()[number - 1]
  expect row.contains("May have included held fish") == (verdict != clear)
  verdict
}

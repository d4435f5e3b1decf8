// The book as the screens see it, and the five ways that she can change it. saving.stet keeps it in
// the browser, and calendar.stet has the date.
import ./book { Book }
import ./calendar
import ./interview { Interview }
import ./questions { Kind, Question, Reply, kind_of }
import ./saving
import ./skarra { opening_farm }

pub live farm = saving.shown.farm
pub live replies = saving.shown.replies
pub live form_kind = kind_of(@replies)
pub live records = saving.shown.records
pub live steps = saving.shown.interview(calendar.today).steps

// The number of the first question that's still open.
pub live first_open = @steps.size + 1

pub fn interview_after(steps: Int, wanted: Kind) -> Interview {
  saving.shown.interview(calendar.today, wanted: wanted, limit: steps)
}

pub fn answer(question: Question, reply: Reply) -> Bool {
  saving.change(saving.shown, book => book.answer(question, reply)) is not none
}

// Returns the new record's number.
pub fn file() -> Int? {
  calendar.catch_up()
  day = calendar.today
  try saving.change(saving.shown, book => book.file(day))
}

// These two follow a dialog, so `seen` is the book as it was when that opened.
pub fn withdraw(seen: Book, number: Int) -> Bool {
  saving.change(seen, book => book.withdraw(number)) else false
}

pub fn discard_form(seen: Book) { _ = saving.change(seen, book => book.discard_form()) }

pub fn start_new_book() {
  calendar.catch_up()
  saving.overwrite(Book(opening_farm(calendar.today)))
}

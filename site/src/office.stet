// The page's state: the book, which is kept in the browser, and today's date.
import locale
import storage
import time { Date }
import ./book { Book }
import ./interview { Interview }
import ./questions { Question, Reply }
import ./skarra { opening_farm }

const book_key = "stock-book"

pub var today = read_date()

var new_book = Book(opening_farm(read_date()))

// This area outlasts a browser that's killed just after she has filed a record.
live saved = storage.slot(book_key, @new_book, area: :unsent)

pub live is_unreadable = @saved.is_unreadable
pub live farm = @saved.value.farm
pub live draft = @saved.value.draft
pub live records = @saved.value.records
pub live steps = @saved.value.interview(@today).steps

// The number of the first question that's still open.
pub live first_open = @steps.size + 1

pub fn interview_after(steps: Int) -> Interview {
  Interview(@farm, @today).follow(@draft, limit: steps)
}

// Every change but a reset is made here. It returns none, and saves nothing, if the book can't be
// read.
fn change<R: Owned>(make_change: pure fn(edit Book) -> R) -> R? {
  // A tab that was frozen may have missed another's save.
  @saved.read_again()
  if @is_unreadable { return none }
  some(@saved.change(make_change))
}

pub fn answer(question: Question, reply: Reply) { _ = change(book => book.answer(question, reply)) }

// Returns the new record's number.
pub fn file() -> Int? {
  day = @today
  try change(book => book.file(day))
}

pub fn can_withdraw(number: Int) -> Bool { @saved.value.can_withdraw(number) }
pub fn withdraw(number: Int) -> Bool { change(book => book.withdraw(number)) else false }
pub fn discard_draft() { _ = change(book => book.discard_draft()) }

pub fn start_new_book() {
  @saved.set(Book(opening_farm(@today)))

  // The slot skips that save if the new book equals the one that stands in for unreadable text.
  if @is_unreadable { _ = Storage.set(:unsent, book_key, none) }
}

// The page may be left open overnight.
task follow_the_date {
  loop {
    await sleep(1m)
    @today = read_date()
  }
}

fn read_date() -> Date { locale.local_date(Clock.now()) else time.date(Clock.now()) }

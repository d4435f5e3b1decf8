// The page's state: the book, which is kept in the browser, and today's date.
import locale
import router
import storage
import time { Date }
import ./book { Book }
import ./interview { Interview }
import ./questions { Kind, Question, Reply, kind_of }
import ./skarra { opening_farm }

const book_key = "stock-book"

// The date that screens are drawn by. A press goes by `check_the_date`, as this may be behind.
pub var today = read_date()

// Whether her last press on this screen did nothing, as another tab had changed the book.
pub var was_overtaken = false

var new_book = Book(opening_farm(read_date()))

// This area outlasts a browser that's killed just after she has filed a record.
live saved = storage.slot(book_key, @new_book, area: :unsent, shows_notice: false)

pub live is_unreadable = @saved.is_unreadable
pub live is_unsaved = @saved.has_failed
pub live shown = @saved.value
pub live farm = @shown.farm
pub live draft = @shown.draft
pub live draft_kind = kind_of(@draft)
pub live records = @shown.records
pub live steps = @shown.interview(@today).steps

// The number of the first question that's still open.
pub live first_open = @steps.size + 1

// The form is of the `wanted` kind, unless one has been started.
pub fn interview_after(steps: Int, wanted: Kind) -> Interview {
  kind = if @draft.size == 0 { wanted } else { @draft_kind }
  Interview(kind, @farm, @records, @today).follow(@draft, limit: steps)
}

// Every change but a reset is made here. It returns none, and saves nothing, unless the saved book
// is the one that she has `seen`.
fn change<R: Owned>(take seen: Book, make_change: pure fn(edit Book) -> R) -> R? {
  // A tab that was frozen may have missed another's save.
  @saved.read_again()
  if @is_unreadable { return none }

  @was_overtaken = @shown != seen
  if @was_overtaken { return none }
  some(@saved.change(make_change))
}

pub fn answer(question: Question, reply: Reply) -> Bool {
  change(@shown, book => book.answer(question, reply)) is not none
}

// Returns the new record's number.
pub fn file() -> Int? {
  day = check_the_date()
  try change(@shown, book => book.file(day))
}

// These two follow a dialog, so `seen` is the book as it was when that opened.
pub fn withdraw(seen: Book, number: Int) -> Bool {
  change(seen, book => book.withdraw(number)) else false
}

pub fn discard_draft(seen: Book) { _ = change(seen, book => book.discard_draft()) }

pub fn start_new_book() {
  @was_overtaken = false
  @saved.set(Book(opening_farm(check_the_date())))

  // The slot skips that save if the new book equals the one that stands in for unreadable text.
  if @is_unreadable { _ = Storage.set(:unsent, book_key, none) }
}

task forget_the_last_screen {
  restart on router.url

  @was_overtaken = false
}

// The page may be left open overnight.
task follow_the_date {
  restart on router.url

  loop {
    _ = check_the_date()
    await sleep(1m)
  }
}

pub fn check_the_date() -> Date {
  day = read_date()
  @today = day
  day
}

fn read_date() -> Date { locale.local_date(Clock.now()) else time.date(Clock.now()) }

// The page's state: the book, which is kept in the browser.
import router
import storage
import ./book { Book }
import ./calendar
import ./interview { Interview }
import ./questions { Kind, Question, Reply, kind_of }
import ./skarra { opening_farm }

const book_key = "stock-book"

// Another tab has changed the book. Either her last press on this screen did nothing, which may
// have `lost_work` that wasn't saved, or that work is still shown and is `outdated`.
pub type Clash = overtaken | lost_work | outdated
pub var clash: Clash? = none

var new_book = Book(opening_farm(calendar.today))

// This area outlasts a browser that's killed just after she has filed a record.
live saved =
  storage.slot(book_key, @new_book, from_text: Book.read, area: :unsent, shows_notice: false)

// Once a save fails, the slot stops following other tabs. So this is the text that its unsaved work
// was built on, and whether that has since been replaced by one that can't be read.
var built_on: Text? = none
var has_become_unreadable = false
live other_tabs = storage.watch(book_key, on.outside_change: _ = check_for_missed_save())

pub live is_unreadable = @saved.is_unreadable or @has_become_unreadable
pub live is_unsaved = @saved.has_failed
pub live shown = @saved.value
pub live farm = @shown.farm
pub live replies = @shown.replies
pub live form_kind = kind_of(@replies)
pub live records = @shown.records
pub live steps = @shown.interview(calendar.today).steps

// The number of the first question that's still open.
pub live first_open = @steps.size + 1

pub fn interview_after(steps: Int, wanted: Kind) -> Interview {
  @shown.interview(calendar.today, wanted: wanted, limit: steps)
}

// Every change but a reset is made here. It returns none, and saves nothing, unless the saved book
// is the one that she has `seen`.
fn change<R: Owned>(take seen: Book, make_change: pure fn(edit Book) -> R) -> R? {
  if check_for_missed_save() {
    take_up_saved_book()
    @clash = :lost_work
    return none
  }

  // A tab that was frozen may have missed another's save.
  @saved.read_again()
  if @is_unreadable { return none }

  @clash = if @shown != seen { :overtaken } else { none }
  if @clash is not none { return none }

  outcome = @saved.change(make_change)
  note_failed_save()
  some(outcome)
}

fn stored_text() -> Text? { Storage.get(:unsent, book_key) }

fn note_failed_save() {
  if @is_unsaved { @built_on = stored_text() }
}

// Returns whether another tab has saved since this one failed to, and if so warns her.
pub fn check_for_missed_save() -> Bool {
  is_outdated = @is_unsaved and stored_text() != @built_on
  if is_outdated { @clash = :outdated }
  is_outdated
}

// The slot only drops its unsaved work when it's set, so it's set to the book that's already there.
fn take_up_saved_book() {
  theirs = if stored_text() is some(text) { Book.read(text) } else { @new_book }
  @has_become_unreadable = theirs is none
  @saved.set(theirs else return)
  note_failed_save()
}

pub fn answer(question: Question, reply: Reply) -> Bool {
  change(@shown, book => book.answer(question, reply)) is not none
}

// Returns the new record's number.
pub fn file() -> Int? {
  calendar.catch_up()
  day = calendar.today
  try change(@shown, book => book.file(day))
}

// These two follow a dialog, so `seen` is the book as it was when that opened.
pub fn withdraw(seen: Book, number: Int) -> Bool {
  change(seen, book => book.withdraw(number)) else false
}

pub fn discard_form(seen: Book) { _ = change(seen, book => book.discard_form()) }

pub fn start_new_book() {
  calendar.catch_up()
  @clash = none
  @has_become_unreadable = false
  @saved.set(Book(opening_farm(calendar.today)))

  // The slot skips that save if the new book equals the one that stands in for unreadable text.
  if @is_unreadable { _ = Storage.set(:unsent, book_key, none) }
  note_failed_save()
}

task forget_the_last_screen {
  restart on router.url

  @clash = none
  _ = check_for_missed_save()
}

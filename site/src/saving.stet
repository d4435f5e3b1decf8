// Keeps the book in the browser, where a save can fail and other tabs can change it.
import router
import storage
import ./book { Book }
import ./calendar
import ./skarra { opening_farm }

const book_key = "stock-book"

// How this tab's book stands to the stored one. Once a save fails, the slot stops following other
// tabs, so `built_on` is the stored text that the unsaved work started from.
type Standing =
  // The slot follows what's stored, and knows by itself whether that can be read.
  | in_step
  | unsaved(built_on: Text?)
  // It's unsaved, and a press has found that what's now stored can't be read.
  | stranded(built_on: Text?)

// What she's told on this screen about a change in another tab.
pub type Clash =
  // Her last press did nothing.
  | overtaken
  // Her last press did nothing, and this tab's unsaved work gave way to the other tab's book.
  | lost_work
  // The unsaved work is still shown, and will give way at her next press.
  | outdated

// Only these occur together, and any standing can have no clash. A clash is shown until she leaves
// the screen or a press goes through, so it can outlast its cause.
//
//   standing  slot.has_failed  is_unreadable    clash
//   in_step   no               as the slot has  overtaken or lost_work
//   unsaved   yes              as the slot has  any
//   stranded  yes              yes              lost_work or outdated
var standing = Standing.in_step
pub var clash: Clash? = none

var new_book = Book(opening_farm(calendar.today))

// This area outlasts a browser that's killed just after she has filed a record.
live slot =
  storage.slot(book_key, @new_book, from_text: Book.read, area: :unsent, shows_notice: false)

live other_tabs = storage.watch(book_key, on.outside_change: warn_if_outdated())

pub live shown = @slot.value
pub live is_unsaved = @slot.has_failed
pub live is_unreadable = @slot.is_unreadable or @standing is :stranded(_)

// It returns none, and saves nothing of hers, unless the stored book is the one that she has
// `seen`.
pub fn change<R: Owned>(take seen: Book, make_change: pure fn(edit Book) -> R) -> R? {
  if is_outdated() {
    take_up_stored_book()
    @clash = :lost_work
    return none
  }

  // A tab that was frozen may have missed another's save.
  @slot.read_again()
  if @is_unreadable { return none }

  @clash = if @shown != seen { :overtaken } else { none }
  if @clash is not none { return none }

  outcome = @slot.change(make_change)
  note_how_the_save_went()
  some(outcome)
}

// Saves this book over whatever is stored.
pub fn overwrite(book: Book) {
  @clash = none
  @slot.set(book)

  // The slot skips that save if the book equals the one that stands in for unreadable text.
  if @slot.is_unreadable { _ = Storage.set(:unsent, book_key, none) }
  note_how_the_save_went()
}

// Whether another tab has saved since this one failed to.
pub fn is_outdated() -> Bool {
  @standing is :unsaved(built_on) | :stranded(built_on) and stored_text() != built_on
}

pub fn warn_if_outdated() {
  if is_outdated() { @clash = :outdated }
}

// The slot only drops its unsaved work when it's set, so it's set to the book that's already there.
fn take_up_stored_book() {
  theirs = if stored_text() is some(text) { Book.read(text) } else { @new_book }
  if theirs is some(book) {
    @slot.set(book)
    note_how_the_save_went()
  } else if @standing is :unsaved(built_on) {
    @standing = :stranded(built_on)
  }
}

fn note_how_the_save_went() {
  @standing = if @slot.has_failed { :unsaved(stored_text()) } else { :in_step }
}

fn stored_text() -> Text? { Storage.get(:unsent, book_key) }

task forget_the_last_screen {
  restart on router.url

  @clash = none
  warn_if_outdated()
}

import ./samples { first_book, january, second_book }
import ./skarra { opening_farm }

fn fill_in(edit book: Book, replies: [Reply]) {
  for reply in replies {
    :asking(prompt) = book.interview(january(8)).next else panic("the form finished early")
    book.answer(prompt.question, reply)
  }
}

// The whole of Pen 7, which is held until 17 January, joins Pen 5.
fn ready_to_file() -> Book {
  var book = Book(opening_farm(january(8)))
  fill_in(edit book, [:date(january(7)), :pen(7), :yes, :no, :pen(5), :yes, :count(18_900)])
  fill_in(edit book, [:estimate, :acknowledged, :count(0), :name("Morag")])
  book
}

test "a form is filed once" {
  var book = ready_to_file()
  expect book.file(january(8)) == 1
  expect book.file(january(8)) is none
  expect book.records.size == 1 and book.farm.stock(5).count == 43_500
}

test "a hold follows its fish through a second transfer" {
  var book = ready_to_file()
  _ = book.file(january(8))
  fill_in(edit book, [:date(january(8)), :pen(5), :no, :no, :pen(1), :yes, :count(1), :estimate])
  fill_in(edit book, [:acknowledged, :count(0), :estimate, :estimate, :name("Morag")])
  expect book.file(january(8)) == 2
  expect book.farm.stock(1).hold?.until == january(17)
  expect book.farm.stock(1).hold?.treated_in == 7
}

test "a transfer can't be dated before a pen's latest record, but other pens are free" {
  var book = ready_to_file()
  _ = book.file(january(8))
  fill_in(edit book, [:date(january(6))])
  expect book.interview(january(8)).objection_to(:pen(5)) == :has_later_entry(january(7))

  fill_in(edit book, [:pen(1), :yes, :no])
  expect book.interview(january(8)).objection_to(:pen(7)) == :has_later_entry(january(7))
  expect book.interview(january(8)).objection_to(:pen(8)) is none
}

test "withdrawing a record puts the book back as it was, but for a note of that" {
  var book = ready_to_file()
  _ = book.file(january(8))
  expect not book.withdraw(2)
  expect book.withdraw(1)
  expect book == Book { ..ready_to_file(), withdrawn: [1] }
  expect not book.withdraw(0)
}

test "a record can't be withdrawn over a form that has been started" {
  var book = ready_to_file()
  _ = book.file(january(8))
  fill_in(edit book, [:date(january(8))])
  expect not book.withdraw(1)
}

test "a book reads back as it was saved" {
  var book = ready_to_file()
  if each(false, true) { _ = book.file(january(8)) }
  expect json.try_decode<Book>(json.encode(book)) == book
}

test "a book that the first version saved can be read, and its record withdrawn" {
  var book = json.decode_saved<Book>(first_book)
  expect book.records.size == 1 and book.farm.stock(5).count == 44_600
  expect book.withdraw(1)
  expect book.farm == opening_farm(january(8))
  expect json.try_decode<Book>(json.encode(book)) == book

  // That version didn't save which fish these replies were about, so she gives them again.
  fill_in(edit book, [:acknowledged, :count(31_900), :weight(2700)])
  expect book.file(january(8)) == 1
  expect book.records == json.decode_saved<Book>(first_book).records
}

test "a record that an older version withdrew is filed again as a revision" {
  (was_withdrawn, revision) = each((false, 1), (true, 2))
  var book = json.decode_saved<Book>(second_book)
  if was_withdrawn { book.latest = none }
  expect book.file(book.farm.as_of(1)) == 3
  expect [1, 2, 3].map(number => book.revision(number)) == [1, 1, revision]
}

import ./samples { fill_in, january }
import ./skarra { opening_farm }

// The whole of Pen 7, which is held until 17 January, joins Pen 5.
fn ready_to_file() -> Book {
  var book = Book(opening_farm(january(8)))
  fill_in(edit book, [:date(january(7)), :pen(7), :yes, :no, :pen(5), :yes, :count(18_900)])
  fill_in(edit book, [:estimate, :acknowledged, :count(0), :name("Morag")])
  book
}

test "a form is filed once" {
  var book = ready_to_file()
  expect book.file(january(8)) == 1
  expect book.file(january(8)) is none
  expect book.records.size == 1 and book.farm.stock(5).count == 43_500
}

test "a hold follows its fish through a second transfer" {
  var book = ready_to_file()
  _ = book.file(january(8))
  fill_in(edit book, [:date(january(8)), :pen(5), :no, :no, :pen(1), :yes, :count(1), :estimate])
  fill_in(edit book, [:acknowledged, :count(0), :estimate, :estimate, :name("Morag")])
  expect book.file(january(8)) == 2
  expect book.farm.stock(1).hold?.until == january(17)
  expect book.farm.stock(1).hold?.treated_in == 7
}

test "a transfer can't be dated before a pen's latest record, but other pens are free" {
  var book = ready_to_file()
  _ = book.file(january(8))
  fill_in(edit book, [:date(january(6))])
  expect book.interview(january(8)).objection_to(:pen(5)) == :has_later_entry(january(7))

  fill_in(edit book, [:pen(1), :yes, :no])
  expect book.interview(january(8)).objection_to(:pen(7)) == :has_later_entry(january(7))
  expect book.interview(january(8)).objection_to(:pen(8)) is none
}

test "withdrawing a record puts the book back as it was, but for a note of that" {
  var book = ready_to_file()
  _ = book.file(january(8))
  expect not book.withdraw(2)
  expect book.withdraw(1)
  expect book == Book { ..ready_to_file(), withdrawn: [1] }
  expect not book.withdraw(0)
}

test "a record can't be withdrawn over a form that has been started" {
  var book = ready_to_file()
  _ = book.file(january(8))
  fill_in(edit book, [:date(january(8))])
  expect not book.withdraw(1)
}

test "a book reads back as it was saved" {
  var book = ready_to_file()
  if each(false, true) { _ = book.file(january(8)) }
  expect json.try_decode<Book>(json.encode(book)) == book
}

fn move_one_fish(edit book: Book, day: Int, from: PenNumber, to: PenNumber) {
  fill_in(edit book, [:date(january(day)), :pen(from), :no, :no, :pen(to), :yes, :count(1)])
  fill_in(edit book, [:estimate])
  if book.farm.stock(from).is_held_on(january(day)) { fill_in(edit book, [:acknowledged]) }
  fill_in(edit book, [:count(0), :estimate, :estimate])
}

fn sign_and_file(edit book: Book) {
  fill_in(edit book, [:name("Morag")])
  expect book.file(january(8)) is not none
}

test "a pen that's only held back keeps its fish and its latest entry, and is put back" {
  var book = Book(opening_farm(january(8)))
  move_one_fish(edit book, 6, 5, 1)
  sign_and_file(edit book)
  move_one_fish(edit book, 8, 1, 2)
  sign_and_file(edit book)

  before = copy book.farm
  move_one_fish(edit book, 6, 7, 5)
  fill_in(edit book, [:not_sure, :acknowledged, :acknowledged])
  sign_and_file(edit book)
  pen = each(1, 2)
  expect book.farm.stock(pen) == before.stock(pen).with_hold(before.stock(7).hold)
  expect book.farm.as_of(pen) == january(8)
  expect json.try_decode<Book>(json.encode(book)) == book
  expect book.withdraw(3)
  expect book.farm == before
}

test "a form can be finished however many records she's asked about" {
  set_time_limit(120s)
  var book = Book(opening_farm(january(8)))
  for _ in 0..70 {
    move_one_fish(edit book, 8, 5, 1)
    sign_and_file(edit book)
  }

  move_one_fish(edit book, 8, 3, 5)
  fill_in(edit book, List.filled(69, Reply.no) + [:yes, :acknowledged])
  sign_and_file(edit book)
  expect book.farm.stock(1).hold == book.farm.stock(3).hold
}

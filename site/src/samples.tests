// Values that several files of tests share.
import time { Date }
import ./stock { Hold }

// The page's first version saved this, once Pen 3's larger fish had gone to Pen 5.
pub const first_book: Str = embed "golden/first_book.json"

// The second saved this, on 1 March. Record 1 wrote off Pen 6's hold, record 2 found extra fish in
// Pen 5, both took a weight from the book, and a third form is ready to file.
pub const second_book: Str = embed "golden/second_book.json"

// The third saved this, on 1 March. Record 1 moved fish from Pen 5 to Pen 1. Record 2, revision 2,
// moved some of Pen 7 to Pen 5, and she wasn't sure which came first.
pub const third_book: Str = embed "golden/third_book.json"

// The fourth saved this, on 1 March. Some of Pen 1 had gone to Pen 4, and some of those had been
// harvested. Record 3 is a bath that they'd all had, and she acknowledged it though it had run out.
pub const fourth_book: Str = embed "golden/fourth_book.json"

// The fifth saved these, on 1 March. In the first, Pen 5's fish went to Pens 1, 2 and 3, and then
// some of Pen 7's joined Pen 5. She said yes about record 1 and no about 2, and wasn't asked
// about 3.
pub const fifth_book_of_moves: Str = embed "golden/fifth_book_of_moves.json"

// Pen 1's fish went to Pen 2, Pen 5's to Pens 4 and 2, and then Pen 1's to Pen 5. She wasn't sure
// about Pen 1's extra fish, which held Pen 2, and said yes about those that she moved.
pub const fifth_book_of_extras: Str = embed "golden/fifth_book_of_extras.json"

// Record 2 is a bath that had run out, and put record 1's harvest in doubt with no tick. She has
// withdrawn record 3, an antibiotic course in Pen 1 from 1 December, and not yet filed it again.
pub const fifth_book_of_treatments: Str = embed "golden/fifth_book_of_treatments.json"

pub fn january(day: Int) -> Date { Date.of(2027, 1, day) else panic("January has 31 days") }

pub fn held_until(day: Int) -> Hold {
  Hold { until: january(day), treatment: :lice_bath, treated_in: 1 }
}

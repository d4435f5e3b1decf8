// Values and helpers that several files of tests share.
import time { Date }
import ./book { Book }
import ./questions { Reply }
import ./stock { Hold }

pub fn january(day: Int) -> Date { Date.of(2027, 1, day) else panic("January has 31 days") }

pub fn held_until(day: Int) -> Hold {
  Hold { until: january(day), treatment_kind: :lice_bath, treated_in: 1 }
}

// Gives each reply to whichever question comes next, on 8 January.
pub fn fill_in(edit book: Book, replies: [Reply]) {
  for reply in replies {
    :asking(prompt) = book.interview(january(8)).next else panic("the form finished early")
    book.answer(prompt.question, reply)
  }
}

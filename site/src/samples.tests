// Values and helpers that several files of tests share.
import time { Date }
import ./book { Book }
import ./filed { Filed }
import ./questions { Kind, Prompt, Replies, Reply }
import ./script { ask_record }
import ./skarra { opening_farm }
import ./stock { Hold }

pub fn january(day: Int) -> Date { Date.of(2027, 1, day) else panic("January has 31 days") }

pub fn hold_ending(day: Int) -> Hold {
  Hold { until: january(day), treatment_kind: :lice_bath, treated_in: 1 }
}

// Gives each reply to whichever question comes next on the book's form, on 8 January.
pub fn fill_in(edit book: Book, replies: [Reply]) {
  for reply in replies {
    :asking(prompt) = book.interview(january(8)).next else panic("the form finished early")
    book.answer(prompt.question, reply)
  }
}

// Gives each reply to whichever question the script asks next, at the farm that opens on 8 January.
// It fails with the script's objection, and a reply that isn't needed fails the test.
pub fn converse(kind: Kind, given: [Reply]) -> Filed {
  farm = opening_farm(january(8))
  var replies = Replies()
  for reply in given {
    _ = ask_record(kind, farm, [], january(8), none, replies) catch Prompt(prompt) {
      replies[prompt.question] = reply
      continue
    }

    panic("the form finished early")
  }

  ask_record(kind, farm, [], january(8), none, replies)
}

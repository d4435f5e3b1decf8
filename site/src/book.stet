// The site's stock book: the pens, the filed records, and the form that's being filled in. They're
// saved as one value, so a transfer can't be half filed, or filed twice.
import json { Json }
import time { Date }
import ./farm { Farm, is_sound }
import ./interview { Interview }
import ./questions { Question, Replies, Reply }
import ./transfer { Transfer }

// What's needed to take back the latest record.
data Filing is Json { farm_before: Farm, replies: Replies }

pub type Book {
  pub readonly farm: Farm,
  pub readonly records: List<Transfer> = [],
  pub readonly draft: Replies = Replies(),
  latest: Filing? = none,
}

pub Book is Json

pub fn Book.new(farm: Farm) -> Book { Book { farm } }

pub fn Book.interview(self, today: Date) -> Interview { Interview(@farm, today).follow(@draft) }

pub fn Book.answer(edit self, question: Question, reply: Reply) { @draft[question] = reply }

pub fn Book.discard_draft(edit self) { @draft = Replies() }

// Returns the new record's number, or none if the form isn't finished.
pub fn Book.file(edit self, today: Date) -> Int? {
  claim if result is none { identical(self, old self) }
  claim if result is some(number) { number == old @records.size + 1 and @draft.size == 0 }

  // Only a sound transfer is filed, and the earlier records stay as they were.
  claim if result is some(number) {
    is_sound(@records[number - 1], old @farm) and @records[..number - 1] == old @records
  }

  interview = @interview(today)
  :finished(transfer) = interview.next else return none
  @latest = Filing { farm_before: @farm, replies: interview.answers }
  @farm.apply(transfer)
  @records.push(transfer)
  @draft = Replies()
  @records.size
}

// Later records build on earlier ones, so only the latest can be withdrawn. Its answers go back on
// the form, so that has to be free.
pub fn Book.can_withdraw(self, number: Int) -> Bool {
  number == @records.size and @latest is not none and @draft.size == 0
}

pub fn Book.withdraw(edit self, number: Int) -> Bool {
  if not @can_withdraw(number) { return false }
  filing = @latest.take() else return false
  @records.pop()
  @farm = filing.farm_before
  @draft = filing.replies
  true
}

// The site's stock book: the pens, the filed records, and the form that's being filled in. They're
// saved as one value, so a record can't be half filed, or filed twice.
import json { Json }
import time { Date }
import ./doubt { Doubt }
import ./faithful { is_faithful, is_faithful_treatment, stays_faithful }
import ./farm { Farm, agree_elsewhere, is_before, is_entered, is_sound, only_holds_back }
import ./filed { Filed }
import ./harms {
  are_held_alike_from, does_no_harm, faithful_records_do_no_harm, frees_no_pen,
  her_order_frees_no_pen, holds_its_fish, treatments_hold_their_fish,
}
import ./interview { Interview, Next, no_limit }
import ./old_books { BookV2 }
import ./old_replies
import ./questions { Kind, Question, Replies, Reply, kind_of }
import ./reach { notes_where_fish_reached }
import ./stock { PenNumber, pen_count }
import ./transfer { names_pen }

// What's needed to take back the latest record.
pub data Filing is Json { farm_before: Farm, replies: Replies }

pub type Book {
  pub readonly farm: Farm,
  pub readonly records: List<Filed> = [],
  // Every reply on the open form, including any that no longer apply.
  pub readonly replies: Replies = Replies(),
  // While the form corrects a treatment, this is the first day that it was filed with.
  pub readonly filed_first_day: Date? = none,
  latest: Filing? = none,
  // A record's number goes here each time that it's withdrawn.
  withdrawn: List<Int> = [],
}
  // What's kept for a withdrawal is the farm as it is now, but for the latest record's "before".
  claim if @latest is some(filing) {
    @records.last() is some(record) and undoes(filing.farm_before, @farm, record)
  }
  claim every method except [file, withdraw] {
    @farm == old @farm and @records == old @records and @withdrawn == old @withdrawn
  }

pub spec fn undoes(before: Farm, after: Farm, record: Filed) -> Bool {
  match record {
    :transfer(it) => is_before(before, it) and agree_elsewhere(before, after, it)
    :treatment(treatment) => treatment.changes.all(it => before.stock(it.pen) == it.before)
      and every at in 0..pen_count {
        treatment.changes.any(it => it.pen == at + 1) or before.pens[at] == after.pens[at]
      }
  }
}

// old_books.stet has the earlier versions.
pub Book is Json {
  is_saved = true
  version = 3
  replies as "draft"
  fn upgrade(take old: BookV2) -> Book {
    Book {
      farm: old.farm,
      records: old_replies.restore(old.records),
      replies: old.draft,
      filed_first_day: old.first_day_in_correction(),
      latest: old.latest,
      withdrawn: old.withdrawn,
    }
  }
}

// The book in some saved text, of any release.
pub fn Book.read(text: Str) -> Book? {
  with_old_withdrawal_counted(try json.try_decode<Book>(text))
}

// Releases 1 and 2 didn't count a withdrawal, but nothing else leaves records with no `latest`.
// This can't be part of `upgrade`, since release 6 has saved such books at version 3.
fn with_old_withdrawal_counted(take book: Book) -> Book {
  spec was = old book
  spec is_uncounted = was.withdrawn.is_empty() and was.latest is none and was.records.size > 0
  claim identical(result, Book { ..was, withdrawn: result.withdrawn })
  claim every number: Int {
    is_next = number == was.records.size + 1
    result.revision(number) == if is_uncounted and is_next { 2 } else { was.revision(number) }
  }

  if not book.withdrawn.is_empty() or book.latest is not none or book.records.is_empty() {
    return book
  }

  Book { ..book, withdrawn: [book.records.size + 1] }
}

pub fn Book.new(farm: Farm) -> Book {
  claim every number: Int { result.revision(number) == 1 }

  Book { farm }
}

// The open form, as far as her replies go or for `limit` steps. If none has been started, it's of
// the `wanted` kind.
pub fn Book.interview(
  self,
  today: Date,
  wanted: Kind = :transfer,
  limit: Int = no_limit,
) -> Interview {
  kind = if @replies.size == 0 { wanted } else { kind_of(@replies) }
  Interview(kind, @farm, @records, today, filed_first_day: @filed_first_day)
    .follow(@replies, limit: limit)
}

// The first record to be filed under a number is its revision 1.
pub fn Book.revision(self, number: Int) -> Int { 1 + @withdrawn.count(it => it == number) }

pub fn Book.answer(edit self, question: Question, reply: Reply) {
  claim every other: Question {
    @replies.get(other) == if other == question { some(reply) } else { old @replies.get(other) }
  }

  claim @filed_first_day == old @filed_first_day

  @replies[question] = reply
}

pub fn Book.discard_form(edit self) {
  claim @replies.size == 0 and @filed_first_day is none

  @replies = Replies()
  @filed_first_day = none
}

// Returns the new record's number, or none if the form isn't finished.
pub fn Book.file(edit self, today: Date) -> Int? {
  claim if result is none { identical(self, old self) }
  claim if result is some(number) { number == old @records.size + 1 and @replies.size == 0 }
  claim if result is not none { @filed_first_day is none }

  // The earlier records stay as they were.
  claim if result is some(number) { @records[..number - 1] == old @records }
  claim if result is some(number) { @records[number - 1].date() <= today }

  // Only a sound transfer is filed, and no harvest from a pen that the book has held on that day.
  claim if result is some(number) and @records[number - 1] is :transfer(record) {
    is_held = (old @farm).stock(record.source).is_held_on(record.date)
    is_sound(record, old @farm) and not (is_held and record.harvested.count > 0)
  }

  // It becomes its pens' latest entry, so no later transfer can be dated before it. A pen that it
  // only holds back keeps its own.
  claim if result is some(number) and @records[number - 1] is :transfer(record) {
    every pen: PenNumber {
      @farm.as_of(pen) == if names_pen(record, pen) { record.date } else { (old @farm).as_of(pen) }
    }
  }

  // It says what she said, and no fish or hold is lost against her word.
  claim if result is some(number) and @records[number - 1] is :transfer(record) {
    is_faithful(record, old @replies) and does_no_harm(record, old @farm, @farm, old @replies)
  }

  claim if result is some(number) and @records[number - 1] is :transfer(record) {
    frees_no_pen(record, old @records, @farm, old @replies)
  }

  // It keeps her replies about order, for any hold that comes to light later.
  claim if result is some(number) and @records[number - 1] is :transfer(record) {
    notes_where_fish_reached(record, old @records, (old self).interview(today).replies)
  }

  // A harvest whose count turns up held fish is in doubt from the start.
  claim if result is some(number) and @records[number - 1] is :transfer(record) {
    if record.harvested.count > 0 and record.extra_hold() is some(hold) {
      record.doubts.has(Doubt { harvest: record.as_harvest(number), hold })
    }
  }

  // A treatment says what she said, holds every pen that may have its fish, and shortens no hold.
  claim if result is some(number) and @records[number - 1] is :treatment(treatment) {
    is_faithful_treatment(treatment, old @replies)
      and holds_its_fish(treatment, old @records, old @farm, @farm, old @replies)
      and only_holds_back(old @farm, @farm)
      and is_entered(treatment, old @farm, @farm)
  }

  // It had run out just if its hold had ended by today, and then it holds nothing back from now on.
  claim if result is some(number) and @records[number - 1] is :treatment(treatment) {
    treatment.filed_on == today
      and treatment.had_run_out() == (treatment.until <= today)
      and if treatment.had_run_out() { are_held_alike_from(today, old @farm, @farm) }
  }

  // A finished form is always filed, just as it stands, and can then be withdrawn.
  spec next = (old self).interview(today).next
  claim if result is some(number) {
    next == Next.finished(@records[number - 1]) and @can_withdraw(number)
  } else {
    next is :asking(_)
  }

  // The record's pens go from its "before" to its "after", holds included, and no others change.
  claim if result is some(number) {
    record = @records[number - 1]
    undoes(old @farm, @farm, record) and every change in record.changes() {
      (old @farm).stock(change.pen) == change.before and @farm.stock(change.pen) == change.after
    }
  }

  // Filing changes no revision.
  claim every number: Int { @revision(number) == old @revision(number) }

  interview = @interview(today)
  :finished(record) = interview.next else return none
  spec used = interview.replies
  @latest = Filing { farm_before: @farm, replies: interview.replies }
  match record {
    :treatment(treatment) => {
      @farm.treat(treatment)
      proof treatments_hold_their_fish(treatment, @records, old @farm, @farm, used, @replies)
    }
    :transfer(transfer) => {
      @farm.apply(transfer)
      proof stays_faithful(transfer, used, @replies)
      proof faithful_records_do_no_harm(transfer, old @farm, @farm, @replies)
      proof her_order_frees_no_pen(transfer, @records, old @farm, @farm, used, @replies)
    }
  }

  @records.push(record)
  @replies = Replies()
  @filed_first_day = none
  @records.size
}

// Later records build on earlier ones, so only the latest can be withdrawn. Its replies go back on
// the form, so that has to be free.
pub fn Book.can_withdraw(self, number: Int) -> Bool {
  number == @records.size and @latest is not none and @replies.size == 0
}

pub fn Book.withdraw(edit self, number: Int) -> Bool {
  claim result == old @can_withdraw(number)
  claim if not result { identical(self, old self) }

  // Only the latest record goes, and no form that she has started is overwritten.
  claim if result {
    number == old @records.size
      and @records == (old @records)[..number - 1]
      and old @replies.size == 0
  }

  // Its pens go back to its "before", holds included, and no others change.
  claim if result {
    record = (old @records)[number - 1]
    undoes(@farm, old @farm, record)
      and every change in record.changes() { @farm.stock(change.pen) == change.before }
  }

  // A treatment's first day is kept, so that the form takes it however old it is.
  claim if result and (old @records)[number - 1] is :treatment(treatment) {
    @filed_first_day == treatment.first_day
  }

  // Whatever is next filed under its number is one revision further on.
  claim every other: Int {
    @revision(other) == old @revision(other) + if result and other == number { 1 } else { 0 }
  }

  if not @can_withdraw(number) { return false }
  filing = @latest.take() else return false
  @filed_first_day = if @records.pop() is some(:treatment(treatment)) {
    treatment.first_day
  } else {
    none
  }

  @withdrawn.push(number)
  @farm = filing.farm_before
  @replies = filing.replies
  true
}

// Filing a record and then withdrawing it leaves no trace in the pens, even in their dates.
pub proof fn withdrawing_undoes_filing(book: Book, today: Date) {
  claim filed_and_withdrawn(book, today).farm == book.farm
  claim filed_and_withdrawn(book, today).records == book.records

  // She gets back every answer that the record was made from.
  claim every question, reply in book.interview(today).replies {
    filed_and_withdrawn(book, today).replies.get(question) == reply
  }
}

fn filed_and_withdrawn(take book: Book, today: Date) -> Book {
  if book.file(today) is some(number) { _ = book.withdraw(number) }
  book
}

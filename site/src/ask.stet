// Each of these gives the answer to one question. It fails with a Prompt if there's no reply yet,
// and with an Objection if the reply won't do.
import time { Date }
import ./questions { Counted, Groups, Objection, Prompt, Question, Replies, Reply }
import ./stock { Count, PenNumber, TreatmentKind, Weight }
import ./transfer { Difference }
import ./treatment { DegreeDays, Temperature }

fn reply(replies: Replies, question: Question, estimate: Int? = none) -> Reply {
  replies.get(question) else fail Prompt { question, estimate }
}

pub fn whether(replies: Replies, question: Question) -> Bool {
  match reply(replies, question) {
    :yes => true
    :no => false
    else => fail Objection.wrong_kind
  }
}

// It's true unless she says no.
pub fn perhaps(replies: Replies, question: Question) -> Bool {
  recall(replies, question) else whether(replies, question)
}

// The same, but it asks nothing, and is none if she hasn't said.
pub fn recall(replies: Replies, question: Question) -> Bool? {
  match replies.get(question) {
    some(:yes | :not_sure) => true
    some(:no) => false
    else => none
  }
}

pub fn date(replies: Replies, question: Question) -> Date {
  :date(day) = reply(replies, question) else fail Objection.wrong_kind
  day
}

pub fn pen(replies: Replies, question: Question) -> PenNumber {
  :pen(number) = reply(replies, question) else fail Objection.wrong_kind
  number
}

pub fn groups(replies: Replies, question: Question) -> Groups {
  :groups(number) = reply(replies, question) else fail Objection.wrong_kind
  number
}

pub fn count_or_zero(replies: Replies, question: Question) -> Counted {
  :count(fish) = reply(replies, question) else fail Objection.wrong_kind
  fish
}

pub fn count(replies: Replies, question: Question, estimate: Int? = none) -> Count {
  claim if succeeds { result > 0 }

  fish: Int = match reply(replies, question, estimate: estimate) {
    :count(counted) => counted
    :estimate => estimate else fail Objection.no_estimate
    else => fail Objection.wrong_kind
  }

  if fish < 1 { fail Objection.no_fish }
  fish
}

pub fn weight(replies: Replies, question: Question, estimate: Int? = none) -> Weight {
  offered = if estimate is some(grams) and Weight.of(grams) is not none { estimate } else { none }
  match reply(replies, question, estimate: offered) {
    :weight(grams) => grams
    :estimate => offered else fail Objection.no_estimate
    else => fail Objection.wrong_kind
  }
}

// Whether she took the book's figure, for a count or a weight that has already been asked.
pub fn is_estimated(replies: Replies, question: Question) -> Bool {
  replies.get(question) == :estimate
}

pub fn treatment_kind(replies: Replies, question: Question) -> TreatmentKind {
  :treatment_kind(kind) = reply(replies, question) else fail Objection.wrong_kind
  if kind == :unnamed { fail Objection.wrong_kind }
  kind
}

pub fn period(replies: Replies, question: Question) -> DegreeDays {
  :period(degree_days) = reply(replies, question) else fail Objection.wrong_kind
  degree_days
}

pub fn temperature(replies: Replies, question: Question) -> Temperature {
  :temperature(tenths) = reply(replies, question) else fail Objection.wrong_kind
  tenths
}

pub fn acknowledgment(replies: Replies, question: Question) {
  if reply(replies, question) != :acknowledged { fail Objection.wrong_kind }
}

// It asks for a reason only if there's a difference.
pub fn difference(replies: Replies, question: Question, fish: Int) -> Difference? {
  if fish == 0 { return none }
  :reason(reason) = reply(replies, question) else fail Objection.wrong_kind
  Difference { fish, reason }
}

pub fn name(replies: Replies, question: Question) -> Text {
  :name(text) = reply(replies, question) else fail Objection.wrong_kind
  if text.is_blank() { fail Objection.no_name }
  text
}

// Leads the script through her replies. The page keeps every reply that she has given, but the
// script is only shown one once it has asked for it, so the rest can't reach the record.
import time { Date }
import ./farm { Farm }
import ./filed { Filed }
import ./questions { Kind, Objection, Prompt, Question, Replies, Reply, first_question }
import ./script { ask_record, is_right }

// Any filed record can add a question, so no path is the longest.
pub const no_limit = Int.max_value()

pub data Step { prompt: Prompt, reply: Reply }
pub type Next = asking(Prompt) | finished(Filed)

pub type Interview {
  pub readonly kind: Kind,
  pub readonly farm: Farm,
  pub readonly records: Frozen<List<Filed>>,
  pub readonly today: Date,
  pub readonly filed_first_day: Date?,
  // Just those to the questions in `steps`.
  pub readonly replies: Replies,
  pub readonly steps: List<Step>,
  pub readonly next: Next,
}
  claim if @next is :finished(record) {
    is_right(record, @farm, @records.value, @replies) and record.date() <= @today
  }
  claim if @next is :finished(:treatment(treatment)) { treatment.filed_on == @today }

// If she's correcting a treatment, `filed_first_day` is the day that it had.
pub fn Interview.new(
  kind: Kind,
  farm: Farm,
  take records: List<Filed>,
  today: Date,
  filed_first_day: Date? = none,
) -> Interview {
  Interview {
    kind,
    farm,
    records: Frozen.of(records),
    today,
    filed_first_day,
    replies: Replies(),
    steps: [],
    next: :asking(Prompt { question: first_question(kind) }),
  }
}

// The interview once the question that's being asked has this reply.
fn Interview.after(self, prompt: Prompt, reply: Reply) -> Interview {
  claim if succeeds {
    result.farm == @farm and result.steps == @steps + [Step { prompt, reply }]
  }

  var replies = @replies
  replies[prompt.question] = reply
  next = Next.finished(
    ask_record(@kind, @farm, @records.value, @today, @filed_first_day, replies)
  ) catch Prompt(it) {
    Next.asking(it)
  }

  Interview { ..self, replies, steps: @steps + [Step { prompt, reply }], next }
}

// Until she has given the record's date, it's taken to be today.
pub fn Interview.date(self) -> Date {
  if @replies.get(first_question(@kind)) is some(:date(day)) { day } else { @today }
}

pub fn Interview.objection_to(self, reply: Reply) -> Objection? {
  :asking(prompt) = @next else return :wrong_kind
  _ = @after(prompt, reply) catch objection { return objection }
  none
}

// Goes on for as long as there's an acceptable reply to the next question, up to `limit` steps.
pub fn Interview.follow(self, given: Replies, limit: Int = no_limit) -> Interview {
  decreases limit
  claim result.farm == @farm and identical(result.records, @records) and result.today == @today
  claim every question: Question {
    if has_asked(self, question) { has_asked(result, question) }
  }

  // It makes up no answer, so every acknowledgment is one that she gave.
  claim every question, reply in result.replies {
    given.get(question) == reply or @replies.get(question) == reply
  }

  if limit <= 0 { return self }
  :asking(prompt) = @next else return self
  reply = given.get(prompt.question) else return self
  further = @after(prompt, reply) catch _ { return self }
  further.follow(given, limit: limit - 1)
}

spec fn has_asked(interview: Interview, question: Question) -> Bool {
  interview.steps.any(step => step.prompt.question == question)
    or (interview.next is :asking(prompt) and prompt.question == question)
}

// Replies to questions that are off her path can be added, changed or removed, and she's still
// asked the same questions and gets the same record.
pub proof fn stale_replies_have_no_effect(
  start: Interview,
  hers: Replies,
  other: Replies,
  limit: Int,
) {
  require every question: Question {
    if has_asked(start.follow(hers, limit: limit), question) {
      hers.get(question) == other.get(question)
    }
  }

  decreases limit
  claim identical(start.follow(hers, limit: limit), start.follow(other, limit: limit))

  // The next question is on her path, so both give it the same reply, and so on by induction.
  if limit > 0 and start.next is :asking(prompt) {
    if hers.get(prompt.question) is some(reply) and start.after(prompt, reply) succeeds {
      stale_replies_have_no_effect(start.after(prompt, reply), hers, other, limit - 1)
    }
  }
}

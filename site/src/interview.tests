import random
import ./farm { Pen }
import ./samples { january }
import ./skarra { opening_farm }
import ./stock { Stock }

fn start() -> Interview {
  Interview(:transfer, opening_farm(january(8)), [], january(8))
}

// Answers question after question, beginning with the one at `position`.
fn answer_from(edit replies: Replies, position: Int, given: [Reply]) {
  for at, reply in given {
    :asking(prompt) = start().follow(replies, limit: position + at).next else panic("it's over")
    replies[prompt.question] = reply
  }
}

fn graded_replies() -> Replies {
  var replies = Replies()
  answer_from(edit replies, 0, [:date(january(8)), :pen(3), :yes, :yes, :groups(2)])
  answer_from(edit replies, 5, [:pen(4), :no, :count(30_000), :weight(2800), :acknowledged])
  answer_from(edit replies, 10, [:pen(5), :yes, :count(21_000), :weight(3800), :acknowledged])
  answer_from(edit replies, 15, [:count(50), :reason(:escape), :name("Morag")])
  replies
}

test "the grading is left out once she says there was none, and is back if she says there was" {
  var replies = graded_replies()
  graded = start().follow(replies).next
  expect graded is :finished(_)

  answer_from(edit replies, 3, [:no, :pen(8), :no, :count(51_950), :estimate, :acknowledged])
  :finished(plain) = start().follow(replies).next else panic("the later answers still apply")
  expect plain.changes().map(it => (it.pen, it.after.count)) == [(3, 0), (8, 51_950)]
  expect plain is :transfer(it) and it.difference is none

  answer_from(edit replies, 3, [:yes])
  expect start().follow(replies).next == graded
}

test "a new count needs a new acknowledgment, and a new reason for the difference" {
  var replies = graded_replies()
  answer_from(edit replies, 12, [:count(21_001)])
  expect start().follow(replies).next is :asking(Prompt { question: :held_pen(_, _, _), .. })

  answer_from(edit replies, 14, [:acknowledged])
  expect start().follow(replies).next is :asking(Prompt { question: :source_difference(_), .. })
}

test "a reply that a change has made impossible is asked for again" {
  var replies = graded_replies()
  answer_from(edit replies, 5, [:pen(5), :yes, :count(30_000), :weight(2800), :acknowledged])
  stopped = start().follow(replies)
  expect stopped.steps.size == 10 and stopped.objection_to(:pen(5)) == :has_another_group
}

test "a path of fifty questions is followed to its end" {
  pens = List.filled_by(8, at => Pen {
    stock: Stock(if at == 0 { 900 } else { 0 }, 3000),
    as_of: january(1),
  })

  var given: List<Reply> = [:date(january(8)), :pen(1), :no, :yes, :groups(4)]
  for pen in 2..=5 {
    given.extend([:pen(pen), :yes, :count(5), :weight(900), :yes, :date(january(20))])
    given.extend([:reason(:unknown), :count(100), :weight(3000), :acknowledged])
  }

  given.extend([:count(1), :count(2), :weight(3000), :reason(:escape), :name("Morag")])

  beginning = Interview(:transfer, Farm { pens }, [], january(8))
  var replies = Replies()
  for reply in given {
    :asking(prompt) = beginning.follow(replies).next else panic("it's over")
    replies[prompt.question] = reply
  }

  expect given.size == 50 and beginning.follow(replies).next is :finished(_)
}

fn candidates() -> List<Reply> {
  var all: List<Reply> = [:yes, :no, :estimate, :acknowledged, :reason(:unknown), :name("Morag")]
  all.extend([
    :date(january(2)), :date(january(8)), :date(january(30)), :weight(2500), :weight(4000),
  ])
  all.extend([:groups(2), :groups(3), :groups(4), :count(0), :count(40), :count(19_200)])
  for pen in 1..=8 { all.push(:pen(pen)) }
  all
}

// Keeps the first `kept` replies, and replies at random from there to the end.
fn wander(edit replies: Replies, kept: Int, seed: u32) -> Interview {
  var rng = random.new(seed), choices = candidates()
  var interview = start().follow(replies, limit: kept)
  loop {
    :asking(prompt) = copy interview.next else return interview
    rng.shuffle(edit choices)
    reply = choices.first_where(it => interview.objection_to(it) is none) else panic("a dead end")
    replies[prompt.question] = reply
    interview = interview.after(prompt, reply) catch _ { panic("it had no objection") }
  }
}

test "however often she goes back, the record is the one that her last answers alone would give" {
  var replies = Replies()
  first_seed = each(0..20) * 10
  for round in 0..6 {
    last = wander(edit replies, (first_seed / 10 + round * 5) % 14, u32(first_seed + round))
    fresh = Map.of(last.steps, step => (step.prompt.question, step.reply))
    expect start().follow(replies).next == last.next
    expect start().follow(fresh).next == last.next
  }
}

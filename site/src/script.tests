import ./questions { Reply }
import ./samples { converse, january }
import ./transfer { Difference }

fn from_pen(source: PenNumber, rest: List<Reply>) -> Transfer {
  opening: List<Reply> = [:date(january(8)), :pen(source)]
  filed = converse(:transfer, opening + rest + [Reply.name("Morag")])
  :transfer(done) = filed else panic("it's a transfer's form")
  done
}

test "a whole pen moves to an empty one" {
  done = from_pen(1, [:yes, :no, :pen(4), :no, :count(38_390), :estimate, :count(10)])
  expect done.changes().map(it => it.after) == [no_fish, Stock(38_390, 4850)]
  expect done.dead == 10 and done.difference is none
}

test "missing fish and extra fish both need a reason" {
  (moved, fish) = each((38_000, -390), (38_500, 110))
  var replies: List<Reply> = [
    :yes,
    :no,
    :pen(4),
    :no,
    :count(moved),
    :estimate,
    :count(10),
    :reason(:unknown),
  ]
  if fish > 0 { replies.push(:no) }
  expect from_pen(1, replies).difference == Difference { fish, reason: :unknown }
}

test "a group that's put back remains, at the weight that's left over" {
  grading: List<Reply> = [:no, :yes, :groups(2), :pen(1), :pen(4), :no]
  done = from_pen(1, grading + [:count(19_200), :weight(5500), :count(200), :estimate, :estimate])
  expect done.deliveries.map(it => it.grade) == [:larger]
  expect done.remaining == Stock(19_000, 4200)
}

test "an estimate that makes no sense isn't offered" {
  grading: List<Reply> = [
    :no, :yes, :groups(2), :pen(1), :pen(4), :no, :count(38_000), :weight(5000),
  ]
  expect from_pen(1, grading + [:count(400), :estimate]) fails Objection.no_estimate
  expect from_pen(1, grading + [:count(0), :estimate, :estimate]) fails Objection.no_estimate
  expect from_pen(1, grading + [:count(0), :estimate, :weight(3000)]).remaining == Stock(400, 3000)
}

test "a hold that has run out is carried along, and needs no acknowledgment" {
  done = from_pen(2, [:yes, :no, :pen(5), :yes, :count(41_250), :estimate, :count(0)])
  expect done.deliveries[0].after().hold?.until == january(3)
}

test "fish that the book didn't know of bring a hold of their own" {
  found: List<Reply> = [:yes, :no, :pen(4), :yes, :count(500), :weight(2000), :yes]
  rest: List<Reply> = [:reason(:unrecorded), :count(38_400), :estimate, :acknowledged, :count(0)]
  expect from_pen(1, found + [:date(january(8))] + rest) fails Objection.hold_is_over

  delivery = from_pen(1, found + [:date(january(9))] + rest).deliveries[0]
  expect delivery.difference == Difference { fish: 500, reason: :unrecorded }
  expect delivery.after().count == 38_900 and delivery.after().hold?.until == january(9)
}

test "replies that can't be true are refused" {
  expect converse(:transfer, [:date(january(9))]) fails Objection.in_the_future
  expect from_pen(4, []) fails Objection.empty_source
  expect from_pen(1, [:no, :no, :pen(1)]) fails Objection.is_the_source
  expect from_pen(1, [:yes, :yes, :groups(2), :pen(1)]) fails Objection.is_the_source
  expect from_pen(1, [:no, :yes, :groups(2), :pen(1), :pen(1)]) fails Objection.is_the_source
  expect from_pen(1, [:yes, :no, :pen(4), :no, :count(0)]) fails Objection.no_fish

  first: List<Reply> = [:yes, :yes, :groups(2), :pen(4), :no, :count(5), :weight(900)]
  expect from_pen(1, first + [:pen(4)]) fails Objection.has_another_group
}

// Pen 1 averages 4.85 kg, so if half of it moves, the book puts the rest as far to the other side.
test "a weight is offered for the remainder just if it keeps the sizes in order" {
  (groups, weighed) = (each(2..=4), each(4840, 4850, 4860))
  moved = each(0..groups)
  var replies: List<Reply> = [:no, :yes, :groups(groups)]
  for at in 0..groups {
    if at == moved {
      replies.extend([:pen(4), :no, :count(19_200), :weight(weighed)])
    } else {
      replies.push(:pen(1))
    }
  }

  replies.extend([:count(0), :count(19_200), :estimate])
  if (moved == 0 and weighed == 4860) or (moved == groups - 1 and weighed == 4840) {
    expect from_pen(1, replies) fails Objection.no_estimate
  } else {
    expect from_pen(1, replies).remaining == Stock(19_200, 9700 - weighed)
  }
}

import ./questions { Reply }
import ./samples { converse, january }

fn from_today(days: Int) -> Date {
  january(8).plus_days(days) else panic("it's in the calendar")
}

// A lice bath whose withdrawal period is 10 days. `first` and `last` count from today.
fn treat(pen: PenNumber, first: Int, last: Int) -> Treatment {
  course: List<Reply> = [
    :date(from_today(first)),
    :pen(pen),
    :treatment_kind(:lice_bath),
    :date(from_today(last)),
  ]
  ticks: List<Reply> = if last + 10 > 0 { [:acknowledged] } else { [] }
  filed =
    converse(:treatment, course + [:period(100), :temperature(100)] + ticks + [:name("Morag")])
  :treatment(done) = filed else panic("it's a treatment's form")
  done
}

test "the first day is from 90 days ago to today, even if that's before the book was opened" {
  first = each(-90, 0)
  expect treat(1, first, first).until == from_today(first + 10)
  expect treat(1, -91, -91) fails Objection.too_long_ago
  expect treat(1, 1, 1) fails Objection.in_the_future
}

test "the last day is 0 to 30 days later, and may be still to come" {
  expect treat(1, -3, 27).until == from_today(37)
  expect treat(1, -3, each(-4, 28)) fails Objection.wrong_length
}

test "a pen takes the hold only if it's later than its own" {
  expect treat(7, 0, 0).changes.map(it => it.after.hold?.until) == [from_today(10)]

  tied: List<Reply> = [:date(january(8)), :pen(7), :treatment_kind(:antibiotic), :date(january(8))]
  change =
    converse(:treatment, tied + [:period(90), :temperature(100), :name("Morag")]).changes()[0]
  expect change.pen == 7 and change.after == change.before
}

test "an empty pen can't be treated, and a treatment has to be named" {
  expect treat(8, 0, 0) fails Objection.was_empty
  expect converse(:treatment, [
    :date(january(8)), :pen(1), :treatment_kind(:unnamed),
  ]) fails Objection.wrong_kind
}

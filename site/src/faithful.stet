// What it means for a record to say what she said. These go from the record back to her replies,
// and share none of the script's code, so a slip there can't change both.
import time { Date }
import ./questions { Question, Replies, Reply }
import ./stock { PenNumber, Stock }
import ./transfer { Delivery, Difference, Transfer }

pub spec fn is_faithful(transfer: Transfer, replies: Replies) -> Bool {
  every it in transfer.deliveries {
    is_faithful_delivery(it, transfer.source, transfer.date, replies)
  }
}

pub spec fn is_faithful_delivery(
  it: Delivery,
  source: PenNumber,
  date: Date,
  replies: Replies,
) -> Bool {
  has_her_residents(it, replies)
    and has_her_reason(it, replies)
    and is_acknowledged(it, source, date, replies)
}

// A receiving pen loses the book's fish only if she says that it was empty.
spec fn has_her_residents(it: Delivery, replies: Replies) -> Bool {
  match replies.get(:is_stocked(it.pen)) {
    some(:no) => it.residents.count == 0
    some(:yes) if it.booked.count > 0 => it.residents == it.booked
    some(:yes) => are_as_found(it.residents, it.pen, replies)
    else => false
  }
}

// Fish that the book didn't know of have the count, the weight and the hold that she gave.
spec fn are_as_found(fish: Stock, pen: PenNumber, replies: Replies) -> Bool {
  has_her_hold = if fish.hold is some(hold) {
    replies.get(:are_residents_held(pen)) == :yes
      and replies.get(:resident_hold(pen)) == Reply.date(hold.until)
      and hold.treated_in == pen
  } else {
    replies.get(:are_residents_held(pen)) == :no
  }

  has_her_hold
    and is_count(replies.get(:resident_count(pen)), fish)
    and is_weight(replies.get(:resident_weight(pen)), fish)
}

spec fn has_her_reason(it: Delivery, replies: Replies) -> Bool {
  if it.difference is some(Difference { fish, reason }) {
    fish != 0 and replies.get(:pen_difference(it.pen, fish)) == Reply.reason(reason)
  }
}

// If any fish in the receiving pen are held, she has acknowledged exactly this delivery.
spec fn is_acknowledged(it: Delivery, source: PenNumber, date: Date, replies: Replies) -> Bool {
  if it.arrivals.is_held_on(date) or it.residents.is_held_on(date) {
    replies.get(Question.held_pen(source, it, date)) == :acknowledged
  }
}

spec fn is_count(reply: Reply?, fish: Stock) -> Bool {
  reply is some(:count(count)) and fish.count == count and count > 0
}

spec fn is_weight(reply: Reply?, fish: Stock) -> Bool {
  reply is some(:weight(average)) and fish.grams == fish.count * average
}

// What it means for a record to say what she said. These go from the record back to her replies,
// and share none of the script's code, so a slip there can't change both.
import time { Date }
import ./doubt { Doubt }
import ./questions { Lot, Question, Remainder, Replies, Reply }
import ./stock { Hold, PenNumber, Stock, outlasts }
import ./transfer {
  Delivery, Difference, Exposure, Grade, Tally, Transfer, WriteOff, is_tally_of, total_moved,
}
import ./treatment { Treatment, withdrawal_days }

pub spec fn is_faithful(transfer: Transfer, replies: Replies) -> Bool {
  has_her_figures(transfer, replies)
    and has_her_extra_fish(transfer, replies)
    and are_acknowledged(transfer.exposures, transfer.source, transfer.date, replies)
    and are_doubts_acknowledged(transfer.doubts, replies)
    and replies.get(:signature) == Reply.name(transfer.signed_by)
}

pub spec fn has_her_figures(transfer: Transfer, replies: Replies) -> Bool {
  has_her_opening = if transfer.harvested.count > 0 {
    replies.get(:harvest_date) == Reply.date(transfer.date) and has_her_harvest(transfer, replies)
  } else {
    replies.get(:date) == Reply.date(transfer.date)
      and has_her_grading(transfer, replies)
      and has_every_group(transfer, replies)
  }

  has_her_opening
    and replies.get(:source) == Reply.pen(transfer.source)
    and has_her_remainder(transfer, replies)
    and marks_her_estimates(transfer, replies)
    and has_her_losses(transfer, replies)
    and has_every_write_off(transfer)
    and every it in transfer.deliveries {
      // She gives each delivery before she's asked about extra fish, so with the book's hold.
      given = it.with_hold(transfer.booked.hold)
      is_faithful_delivery(given, transfer.source, transfer.booked, transfer.date, replies)
    }
}

// She counted and weighed the harvested fish, and none went to another pen.
spec fn has_her_harvest(transfer: Transfer, replies: Replies) -> Bool {
  is_count(replies.get(:harvest_count(transfer.source)), transfer.harvested)
    and is_weight(replies.get(:harvest_weight(transfer.source)), transfer.harvested)
    and transfer.groups == 1
    and transfer.deliveries.is_empty()
}

spec fn has_her_grading(transfer: Transfer, replies: Replies) -> Bool {
  match replies.get(:is_graded(transfer.source)) {
    some(:no) => transfer.groups == 1
    some(:yes) =>
      replies.get(:groups(transfer.source)) is some(:groups(groups)) and transfer.groups == groups
    else => false
  }
}

// Some fish moved, and a group is missing from the record only if she put it back.
spec fn has_every_group(transfer: Transfer, replies: Replies) -> Bool {
  transfer.deliveries.size > 0
    and transfer.deliveries.all(it => it.grade.groups == transfer.groups)
    and every grade: Grade {
      if grade.groups == transfer.groups {
        is_placed(grade, transfer.source, transfer.deliveries, replies)
      }
    }
}

pub spec fn is_placed(
  grade: Grade,
  source: PenNumber,
  deliveries: [Delivery],
  replies: Replies,
) -> Bool {
  is_put_back = replies.get(:destination(Lot { source, grade })) == Reply.pen(source)
    and replies.get(:is_whole(source)) == :no
  is_put_back or deliveries.any(it => it.grade == grade)
}

// The figures for the fish that stayed are her replies about those very fish: the ones that are
// left in this pen once this record's groups have gone.
pub spec fn has_her_remainder(transfer: Transfer, replies: Replies) -> Bool {
  left = Remainder { source: transfer.source, moved: transfer.deliveries.map(it => it.grade) }
  match replies.get(:is_whole(transfer.source)) {
    some(:yes) => transfer.remaining.count == 0 and not transfer.is_remainder_estimated
    some(:no) => is_remainder_count(replies.get(:remainder_count(left)), transfer)
      and is_remainder_weight(replies.get(:remainder_weight(left)), transfer)
    else => false
  }
}

// A remainder that wasn't counted is marked so, and is just what leaves no difference.
spec fn is_remainder_count(reply: Reply?, transfer: Transfer) -> Bool {
  if not transfer.is_remainder_estimated { return is_count(reply, transfer.remaining) }
  reply == :estimate and transfer.remaining.count > 0 and transfer.difference is none
}

// One that wasn't weighed has the pen's average, or after grading, that of what didn't move.
spec fn is_remainder_weight(reply: Reply?, transfer: Transfer) -> Bool {
  (fish, booked) = (transfer.remaining, transfer.booked)
  if reply != :estimate { return is_weight(reply, fish) }
  if transfer.groups == 1 { return has_average(fish, booked.grams, booked.count) }

  grams = booked.grams - transfer.deliveries.sum(it => it.arrivals.grams)
  has_average(fish, grams, booked.count - total_moved(transfer.deliveries))
    and transfer.deliveries.all(it => is_in_size_order(fish, it))
}

// The fish that stayed are no lighter than the smallest group, and no heavier than the largest.
spec fn is_in_size_order(stayed: Stock, moved: Delivery) -> Bool {
  stayed.average() is some(left)
    and moved.arrivals.average() is some(weighed)
    and match moved.grade {
      :smaller | :small | :smallest => left >= weighed
      :larger | :large | :largest => left <= weighed
      :ungraded | :medium | :medium_small | :medium_large => true
    }
}

// A weight is marked as the book's just if she didn't weigh those very fish.
spec fn marks_her_estimates(transfer: Transfer, replies: Replies) -> Bool {
  left = Remainder { source: transfer.source, moved: transfer.deliveries.map(it => it.grade) }
  is_unweighed = transfer.remaining.count > 0 and replies.get(:remainder_weight(left)) == :estimate
  transfer.is_remainder_weight_estimated == is_unweighed and every it in transfer.deliveries {
    lot = Lot { source: transfer.source, grade: it.grade }
    transfer.is_moved_weight_estimated == (replies.get(:weight(lot)) == :estimate)
  }
}

// The dead are her count, and a difference has the reason that she gave for this very sum.
spec fn has_her_losses(transfer: Transfer, replies: Replies) -> Bool {
  replies.get(:dead(transfer.source)) is some(:count(dead))
    and transfer.dead == dead
    and if transfer.difference is some(Difference { fish, reason }) {
      fish != 0 and any tally: Tally {
        is_tally_of(tally, transfer)
          and replies.get(:source_difference(tally)) == Reply.reason(reason)
      }
    }
}

// Fish that may have come into the source pen unrecorded have the hold that she gave them.
pub spec fn has_her_extra_fish(transfer: Transfer, replies: Replies) -> Bool {
  (pen, fish) = (transfer.source, transfer.difference?.fish else 0)
  if fish <= 0 or transfer.difference?.reason is not some(:unrecorded | :unknown) {
    return transfer.extra_fish is none
  }

  transfer.extra_fish is some(extra)
    and if extra.hold is some(hold) {
      replies.get(:are_extras_held(pen, fish)) == :yes
        and replies.get(:extra_hold(pen, fish)) == Reply.date(hold.until)
        and transfer.deliveries.all(it => is_extra_hold_acknowledged(it, hold, transfer, replies))
        and hold.treatment_kind == :unnamed
        and hold.treated_in == pen
    } else {
      replies.get(:are_extras_held(pen, fish)) == :no
    }
}

// The record writes off just the holds that were in force on pens that she found empty.
pub spec fn has_every_write_off(transfer: Transfer) -> Bool {
  every lost: WriteOff {
    transfer.write_offs.has(lost) == transfer.deliveries.any(it => loses(it, lost, transfer.date))
  }
}

spec fn loses(it: Delivery, lost: WriteOff, date: Date) -> Bool {
  it.residents.count == 0
    and lost.pen == it.pen
    and lost.fish == it.booked.count
    and it.booked.hold == lost.hold
    and date < lost.hold.until
}

pub spec fn is_faithful_delivery(
  it: Delivery,
  source: PenNumber,
  from: Stock,
  date: Date,
  replies: Replies,
) -> Bool {
  has_her_arrivals(it, source, from, replies)
    and has_her_residents(it, replies)
    and has_her_reason(it, replies)
    and is_acknowledged(it, source, date, replies)
    and every lost: WriteOff {
      if loses(it, lost, date) { replies.get(:write_off(lost)) == :acknowledged }
    }
}

// The group went where she said, with her count. Only ungraded fish can take their pen's average.
spec fn has_her_arrivals(it: Delivery, source: PenNumber, from: Stock, replies: Replies) -> Bool {
  lot = Lot { source, grade: it.grade }
  has_her_weight = if replies.get(:weight(lot)) == :estimate {
    it.grade == :ungraded and has_average(it.arrivals, from.grams, from.count)
  } else {
    is_weight(replies.get(:weight(lot)), it.arrivals)
  }

  has_her_weight
    and replies.get(:destination(lot)) == Reply.pen(it.pen)
    and is_count(replies.get(:count(lot)), it.arrivals)
}

// A receiving pen loses the book's fish only if she says that it was empty.
spec fn has_her_residents(it: Delivery, replies: Replies) -> Bool {
  match replies.get(:is_stocked(it.pen)) {
    some(:no) => it.residents.count == 0
    some(:yes) if it.booked.count > 0 => it.residents == it.booked
    some(:yes) => are_as_found(it.residents, it.pen, replies)
    else => false
  }
}

// Fish that the book didn't know of have the count, the weight and the hold that she gave. She
// isn't asked what they were treated with, so the hold mustn't say.
spec fn are_as_found(fish: Stock, pen: PenNumber, replies: Replies) -> Bool {
  has_her_hold = if fish.hold is some(hold) {
    replies.get(:are_residents_held(pen)) == :yes
      and replies.get(:resident_hold(pen)) == Reply.date(hold.until)
      and hold.treatment_kind == :unnamed
      and hold.treated_in == pen
  } else {
    replies.get(:are_residents_held(pen)) == :no
  }

  has_her_hold
    and is_count(replies.get(:resident_count(pen)), fish)
    and is_weight(replies.get(:resident_weight(pen)), fish)
}

spec fn has_her_reason(it: Delivery, replies: Replies) -> Bool {
  if it.difference is some(Difference { fish, reason }) {
    fish != 0 and replies.get(:pen_difference(it.pen, fish)) == Reply.reason(reason)
  }
}

// If any fish in the receiving pen are held, she has acknowledged exactly this delivery.
spec fn is_acknowledged(it: Delivery, source: PenNumber, date: Date, replies: Replies) -> Bool {
  if it.arrivals.is_held_on(date) or it.residents.is_held_on(date) {
    replies.get(Question.held_pen(source, it, date)) == :acknowledged
  }
}

// If extra fish hold the receiving pen for longer still, she has acknowledged their date too.
spec fn is_extra_hold_acknowledged(
  it: Delivery,
  hold: Hold,
  transfer: Transfer,
  replies: Replies,
) -> Bool {
  given = it.with_hold(transfer.booked.hold)
  outlasts(transfer.booked.hold, hold)
    or outlasts(it.residents.hold, hold)
    or replies.get(:held_by_extras(given, hold, transfer.date)) == :acknowledged
}

// She has acknowledged each pen whose hold an exposure lengthens, with the date that it ends up
// with.
pub spec fn are_acknowledged(
  exposures: [Exposure],
  source: PenNumber,
  date: Date,
  replies: Replies,
) -> Bool {
  every it in exposures {
    not it.is_delayed() or any longest in exposures {
      longest.pen == it.pen
        and longest.hold.until >= it.hold.until
        and replies.get(:exposed_pen(source, longest, date)) == :acknowledged
    }
  }
}

pub spec fn are_doubts_acknowledged(doubts: [Doubt], replies: Replies) -> Bool {
  doubts.all(it => replies.get(:doubted_harvest(it)) == :acknowledged)
}

// A treatment has her figures and the hold that they give, and she has acknowledged each harvest
// that it puts in doubt. So she has each pen that it holds, unless it had run out.
pub spec fn is_faithful_treatment(treatment: Treatment, replies: Replies) -> Bool {
  replies.get(:first_day) == Reply.date(treatment.first_day)
    and replies.get(:treated_pen) == Reply.pen(treatment.pen)
    and replies.get(:treatment_kind) == Reply.treatment_kind(treatment.kind)
    and replies.get(:last_day(treatment.first_day)) == Reply.date(treatment.last_day)
    and replies.get(:period(treatment.kind)) == Reply.period(treatment.period)
    and replies.get(:temperature) == Reply.temperature(treatment.sea)
    and replies.get(:signature) == Reply.name(treatment.signed_by)
    and 0 <= time.days_between(treatment.first_day, treatment.last_day) <= 30
    and time.days_between(treatment.last_day, treatment.until)
      == withdrawal_days(treatment.period, treatment.sea)
    and treatment.were_doubts_ticked
    and are_doubts_acknowledged(treatment.doubts, replies)
    and (treatment.had_run_out() or are_pens_acknowledged(treatment, replies))
}

spec fn are_pens_acknowledged(treatment: Treatment, replies: Replies) -> Bool {
  every it in treatment.changes {
    it.after == it.before
      or replies.get(:held_by_treatment(it, treatment.first_day)) == :acknowledged
  }
}

spec fn is_count(reply: Reply?, fish: Stock) -> Bool {
  reply is some(:count(count)) and fish.count == count and count > 0
}

spec fn is_weight(reply: Reply?, fish: Stock) -> Bool {
  reply is some(:weight(average)) and fish.grams == fish.count * average
}

spec fn has_average(fish: Stock, grams: Int, count: Int) -> Bool {
  count > 0 and fish.grams == fish.count * (grams / count)
}

// A record that's faithful to the replies on her path is faithful to all that she has given.
pub proof fn stays_faithful(transfer: Transfer, used: Replies, all: Replies) {
  require is_faithful(transfer, used)
  require every question, reply in used { all.get(question) == reply }
  claim is_faithful(transfer, all)

  // It's proved much sooner a part at a time.
  prove has_her_remainder(transfer, all)
  prove marks_her_estimates(transfer, all)
  prove has_her_losses(transfer, all)
  prove has_her_extra_fish(transfer, all)
  prove has_her_figures(transfer, all)
}

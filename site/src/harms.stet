// What filing a record must never do: lose fish from a pen that she took none from, or let a held
// fish be harvested. These compare the farm before and after with what she said.
import time { Date }
import ./doubt
import ./faithful { is_faithful, is_faithful_treatment }
import ./farm { Farm, agree_elsewhere, is_after, is_sound, only_holds_back }
import ./filed { Filed }
import ./order { HeldFish }
import ./order_claims {
  is_held_long_enough, source_exposures_reach_every_pen, spreads_holds_as_she_said,
  was_found_or_moved_in,
}
import ./questions { Replies, Reply }
import ./stock { Hold, PenNumber, Stock, outlasts }
import ./trail
import ./transfer { Transfer, WriteOff, is_held_back, names_pen }
import ./treatment { Treatment }
import ./treatment_claims { is_let_off, misses_no_treated_fish }

pub spec fn does_no_harm(record: Transfer, before: Farm, after: Farm, replies: Replies) -> Bool {
  (every pen: PenNumber { loses_nothing(pen, before, after, replies) })
    and (every pen: PenNumber { drops_no_hold_unnoticed(pen, record, before, after, replies) })
    and every it in record.deliveries {
      stays_held(before.stock(record.source), after.stock(it.pen))
        and has_the_hold_she_gave(it.pen, before, after, replies)
        and outlasts(after.stock(it.pen).hold, record.extra_hold())
    }
}

// A pen keeps its fish and its hold, unless she said that she moved from it, or that it was empty.
spec fn loses_nothing(pen: PenNumber, before: Farm, after: Farm, replies: Replies) -> Bool {
  (was, now) = (before.stock(pen), after.stock(pen))
  if replies.get(:source) != Reply.pen(pen) and replies.get(:is_stocked(pen)) != :no {
    now.count >= was.count and stays_held(was, now)
  }
}

// Whatever she said, a hold that's in force stays on its pen, or leaves with the last of its fish,
// or else she has acknowledged its loss and the record gives it.
spec fn drops_no_hold_unnoticed(
  pen: PenNumber,
  record: Transfer,
  before: Farm,
  after: Farm,
  replies: Replies,
) -> Bool {
  (was, now) = (before.stock(pen), after.stock(pen))
  if was.hold is some(hold) and record.date < hold.until {
    lost = WriteOff { pen, fish: was.count, hold }
    stays_held(was, now)
      or (pen == record.source and now.count == 0)
      or (record.write_offs.has(lost) and replies.get(:write_off(lost)) == :acknowledged)
  }
}

// If she found held fish in a pen that the book had empty, it's held at least until her date.
spec fn has_the_hold_she_gave(pen: PenNumber, before: Farm, after: Farm, replies: Replies) -> Bool {
  were_found = before.stock(pen).count == 0 and replies.get(:is_stocked(pen)) == :yes
  if were_found and replies.get(:are_residents_held(pen)) == :yes {
    replies.get(:resident_hold(pen)) is some(:date(until))
      and after.stock(pen).hold is some(hold)
      and hold.until >= until
  }
}

spec fn stays_held(fish: Stock, pen: Stock) -> Bool {
  every day: Date {
    if fish.is_held_on(day) { pen.is_held_on(day) }
  }
}

pub proof fn faithful_records_do_no_harm(
  record: Transfer,
  before: Farm,
  after: Farm,
  replies: Replies,
) {
  require is_sound(record, before) and is_faithful(record, replies)
  require is_after(after, before, record) and agree_elsewhere(after, before, record)
  claim does_no_harm(record, before, after, replies)

  keeps_fish_and_holds(record, before, after)

  // The receiving pens are the hard part, since she may have found one empty.
  prove every it in record.deliveries { loses_nothing(it.pen, before, after, replies) }
  prove every it in record.deliveries {
    drops_no_hold_unnoticed(it.pen, record, before, after, replies)
  }

  prove every it in record.deliveries { has_the_hold_she_gave(it.pen, before, after, replies) }
}

// Exposures only ever lengthen the holds that the move itself gives.
proof fn keeps_fish_and_holds(record: Transfer, before: Farm, after: Farm) {
  require is_sound(record, before) and is_after(after, before, record)
  claim every pen: PenNumber {
    (was, now) = (before.stock(pen), after.stock(pen))
    names_pen(record, pen) or (now.count == was.count and outlasts(now.hold, was.hold))
  }

  claim every it in record.deliveries {
    now = after.stock(it.pen)
    now.count > it.residents.count and outlasts(now.hold, it.residents.hold)
  }

  claim every pen: PenNumber {
    now = after.stock(pen)
    if names_pen(record, pen) and now.count > 0 {
      outlasts(now.hold, record.booked.hold) and outlasts(now.hold, record.extra_hold())
    }
  }
}

// Unless she said that held fish came after an earlier record's fish left, no pen that may have
// those can be harvested before they could, and no harvest that was is left clear.
pub spec fn frees_no_pen(
  record: Transfer,
  earlier: [Filed],
  after: Farm,
  replies: Replies,
) -> Bool {
  every fish: HeldFish {
    every at in 0..earlier.size {
      if was_found_or_moved_in(fish, record.exposures, record)
          and earlier[at].took_from(fish.pen, record.date)
          and replies.get(fish.question(at + 1)) != :no {
        gone = trail.taken_by(earlier, at)
        doubt.covers(record.doubts, gone.harvests, fish.hold) and every pen in gone.pens {
          was_found_empty = record.deliveries.any(it => it.pen == pen and it.residents.count == 0)
          after.stock(pen).count == 0
            or outlasts(after.stock(pen).hold, fish.hold)
            or (was_found_empty and fish.origin is :found(_))
        }
      }
    }
  }
}

pub proof fn her_order_frees_no_pen(
  record: Transfer,
  earlier: [Filed],
  before: Farm,
  after: Farm,
  used: Replies,
  all: Replies,
) {
  require is_sound(record, before)
    and spreads_holds_as_she_said(record.exposures, record.doubts, record, before, earlier, used)
  require is_after(after, before, record) and agree_elsewhere(after, before, record)
  require every question, reply in used { all.get(question) == reply }
  claim frees_no_pen(record, earlier, after, all)

  holds_what_it_exposes(record, before, after)

  // The record's own pens have every hold of the fish that she moved.
  keeps_fish_and_holds(record, before, after)
  source_exposures_reach_every_pen(record, before, earlier, used)
  prove every fish: HeldFish {
    every pen: PenNumber {
      if was_found_or_moved_in(fish, record.exposures, record)
          and fish.origin is :moved_in(_)
          and names_pen(record, pen) {
        not after.stock(pen).is_delayed_by(fish.hold)
      }
    }
  }

  // Any other pen that held fish would reach is exposed to their hold, unless it has no need to be.
  prove every fish: HeldFish {
    every at in 0..earlier.size {
      if was_found_or_moved_in(fish, record.exposures, record)
          and earlier[at].took_from(fish.pen, record.date)
          and all.get(fish.question(at + 1)) != :no {
        every pen: PenNumber {
          if fish.would_reach(pen, trail.taken_by(earlier, at).pens, record) {
            not after.stock(pen).is_delayed_by(fish.hold)
          }
        }
      }
    }
  }
}

proof fn holds_what_it_exposes(record: Transfer, before: Farm, after: Farm) {
  require is_after(after, before, record)
  claim every pen: PenNumber {
    every hold: Hold {
      if is_held_long_enough(pen, hold, record.exposures, record, before) {
        not after.stock(pen).is_delayed_by(hold)
      }
    }
  }
}

// No pen that may have treated fish can be harvested before they could, and no harvest that was is
// left clear. Only her no lets off the fish that left on the first day.
pub spec fn holds_its_fish(
  treatment: Treatment,
  earlier: [Filed],
  before: Farm,
  after: Farm,
  replies: Replies,
) -> Bool {
  (pen, day) = (treatment.pen, treatment.first_day)
  (if trail.left_in(pen, day, before, earlier) is some(stayed) {
    is_held(stayed, treatment, after)
  })
    and every at in 0..earlier.size {
      if earlier[at].took_from(pen, day)
          and not is_let_off(at, treatment.dosing(), earlier, replies) {
        is_held(trail.taken_by(earlier, at), treatment, after)
      }
    }
}

spec fn is_held(fish: trail.Trail, treatment: Treatment, farm: Farm) -> Bool {
  doubt.covers(treatment.doubts, fish.harvests, treatment.hold()) and every pen in fish.pens {
    farm.stock(pen).count == 0 or outlasts(farm.stock(pen).hold, treatment.hold())
  }
}

// From that day on, each pen may be harvested on the same days in both farms.
pub spec fn are_held_alike_from(first: Date, a: Farm, b: Farm) -> Bool {
  every pen: PenNumber {
    every day: Date {
      if day >= first { a.stock(pen).is_held_on(day) == b.stock(pen).is_held_on(day) }
    }
  }
}

pub proof fn treatments_hold_their_fish(
  treatment: Treatment,
  earlier: [Filed],
  before: Farm,
  after: Farm,
  used: Replies,
  all: Replies,
) {
  require is_faithful_treatment(treatment, used)
    and misses_no_treated_fish(treatment, before, earlier, used)
  require treatment.changes.all(it => after.stock(it.pen) == it.after)
    and only_holds_back(before, after)
  require every question, reply in used { all.get(question) == reply }
  claim is_faithful_treatment(treatment, all)
  claim holds_its_fish(treatment, earlier, before, after, all)
}

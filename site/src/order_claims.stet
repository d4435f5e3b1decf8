// What it means for a transfer to spread its holds as she said, which order.stet has to prove. The
// `has_cause_` functions say that no pen is held, and no harvest doubted, without her word. The
// `hold_follows_` functions say that none is missed.
import ./doubt { Doubt }
import ./farm { Farm, are_from_farm, is_sound }
import ./filed { Filed }
import ./order { HeldFish, Spread }
import ./questions { Lot, Replies }
import ./stock { Hold, PenNumber }
import ./trail
import ./transfer { Exposure, Transfer, is_exposed, names_pen }

// The exposures and the doubts are just those that her replies call for.
pub spec fn spreads_holds_as_she_said(
  exposures: [Exposure],
  doubts: [Doubt],
  transfer: Transfer,
  farm: Farm,
  records: [Filed],
  replies: Replies,
) -> Bool {
  exposures.all(it => has_cause_for_exposure(it, exposures, transfer, records, replies))
    and doubts.all(it => has_cause_for_doubt(it, exposures, transfer, records, replies))
    and (every it: Doubt {
      if is_own_doubt(it, transfer, records) { doubts.has(it) }
    })
    and every fish: HeldFish {
      if was_found_or_moved_in(fish, exposures, transfer) {
        every at in 0..records.size {
          hold_follows_record(fish, at, exposures, doubts, transfer, farm, records, replies)
        }
      }
    }
}

// Nothing has been added that her replies don't call for.
pub spec fn has_cause_for_all(
  spread: Spread,
  transfer: Transfer,
  farm: Farm,
  records: [Filed],
  replies: Replies,
) -> Bool {
  exposures = spread.exposures
  are_from_farm(exposures, transfer, farm)
    and exposures.all(it => has_cause_for_exposure(it, exposures, transfer, records, replies))
    and spread.doubts.all(it => has_cause_for_doubt(it, exposures, transfer, records, replies))
}

// No filed record takes these fish on without their hold.
pub spec fn hold_follows_all_records(
  fish: HeldFish,
  spread: Spread,
  transfer: Transfer,
  farm: Farm,
  records: [Filed],
  replies: Replies,
) -> Bool {
  every at in 0..records.size {
    hold_follows_record(fish, at, spread.exposures, spread.doubts, transfer, farm, records, replies)
  }
}

// Nothing has been taken out, and only fish that she found can have exposed the source pen.
pub spec fn has_grown(was: Spread, now: Spread, fish: HeldFish, transfer: Transfer) -> Bool {
  was.exposures.all(it => now.exposures.has(it))
    and was.doubts.all(it => now.doubts.has(it))
    and (fish.origin is :found(_)
      or now.exposures.all(it => it.pen != transfer.source or was.exposures.has(it)))
}

// The transfer shows that these held fish were in that pen on its day.
pub spec fn was_found_or_moved_in(
  fish: HeldFish,
  exposures: [Exposure],
  transfer: Transfer,
) -> Bool {
  was_found(fish, transfer) or was_moved_in(fish, exposures, transfer)
}

pub spec fn was_found(fish: HeldFish, transfer: Transfer) -> Bool {
  :found(count) = fish.origin else return false
  are_extra = fish.pen == transfer.source
    and transfer.difference?.fish == count
    and transfer.extra_hold() == fish.hold
  are_extra or any it in transfer.deliveries {
    fish.pen == it.pen
      and it.booked.count == 0
      and it.residents.count == count
      and it.residents.hold == fish.hold
  }
}

pub spec fn was_moved_in(fish: HeldFish, exposures: [Exposure], transfer: Transfer) -> Bool {
  has_reached_source = exposures.any(it => it.pen == transfer.source and it.hold == fish.hold)
  transfer.date < fish.hold.until and any it in transfer.deliveries {
    fish.pen == it.pen
      and fish.origin == :moved_in(Lot { source: transfer.source, grade: it.grade })
      and (it.arrivals.hold == fish.hold or has_reached_source)
  }
}

// She said that held fish were or might have been there before fish that are now in that pen left.
pub spec fn has_cause_for_exposure(
  exposure: Exposure,
  exposures: [Exposure],
  transfer: Transfer,
  records: [Filed],
  replies: Replies,
) -> Bool {
  at = exposure.record - 1
  0 <= at < records.size and any fish: HeldFish {
    was_found_or_moved_in(fish, exposures, transfer)
      and fish.pen == exposure.through
      and fish.hold == exposure.hold
      and records[at].took_from(fish.pen, transfer.date)
      and fish.would_reach(exposure.pen, trail.taken_by(records, at).pens, transfer)
      and replies.get(fish.question(exposure.record)) is some(:yes | :not_sure)
  }
}

// The same goes for a harvest, whose date their hold has to outlast.
pub spec fn has_cause_for_doubt(
  it: Doubt,
  exposures: [Exposure],
  transfer: Transfer,
  records: [Filed],
  replies: Replies,
) -> Bool {
  is_own_doubt(it, transfer, records) or any fish: HeldFish {
    was_found_or_moved_in(fish, exposures, transfer)
      and fish.hold == it.hold
      and it.harvest.date < it.hold.until
      and any at in 0..records.size {
        records[at].took_from(fish.pen, transfer.date)
          and trail.taken_by(records, at).harvests.has(it.harvest)
          and replies.get(fish.question(at + 1)) is some(:yes | :not_sure)
      }
  }
}

// This record is itself the harvest, and its count turned up held fish.
spec fn is_own_doubt(it: Doubt, transfer: Transfer, records: [Filed]) -> Bool {
  transfer.harvested.count > 0
    and transfer.extra_hold() == it.hold
    and it.harvest.record == records.size + 1
    and it.harvest.date == transfer.date
    and it.harvest.fish == transfer.harvested.count
}

// Unless she said no, no pen that may have that record's fish is left with a shorter hold, and no
// harvest that may have had some while they were held is left clear.
pub spec fn hold_follows_record(
  fish: HeldFish,
  at: Int,
  exposures: [Exposure],
  doubts: [Doubt],
  transfer: Transfer,
  farm: Farm,
  records: [Filed],
  replies: Replies,
) -> Bool {
  if 0 <= at < records.size
      and records[at].took_from(fish.pen, transfer.date)
      and replies.get(fish.question(at + 1)) != :no {
    gone = trail.taken_by(records, at)
    doubt.covers(doubts, gone.harvests, fish.hold) and every pen: PenNumber {
      if fish.would_reach(pen, gone.pens, transfer) {
        is_held_long_enough(pen, fish.hold, exposures, transfer, farm)
      }
    }
  }
}

// The pen is exposed to as long a hold, or has no need of it.
pub spec fn is_held_long_enough(
  pen: PenNumber,
  hold: Hold,
  exposures: [Exposure],
  transfer: Transfer,
  farm: Farm,
) -> Bool {
  is_exposed(pen, hold, exposures) or not farm.stock_after(transfer, pen).is_delayed_by(hold)
}

pub proof fn source_exposures_reach_every_pen(
  record: Transfer,
  farm: Farm,
  records: [Filed],
  replies: Replies,
) {
  require is_sound(record, farm)
  require spreads_holds_as_she_said(record.exposures, record.doubts, record, farm, records, replies)
  claim every it in record.exposures {
    every pen: PenNumber {
      if it.pen == record.source and names_pen(record, pen) {
        is_held_long_enough(pen, it.hold, record.exposures, record, farm)
      }
    }
  }
}

pub proof fn growth_undoes_nothing(
  was: Spread,
  now: Spread,
  transfer: Transfer,
  farm: Farm,
  records: [Filed],
  replies: Replies,
) {
  require was.exposures.all(it => now.exposures.has(it))
    and was.doubts.all(it => now.doubts.has(it))
  claim every it: Exposure {
    if has_cause_for_exposure(it, was.exposures, transfer, records, replies) {
      has_cause_for_exposure(it, now.exposures, transfer, records, replies)
    }
  }

  claim every it: Doubt {
    if has_cause_for_doubt(it, was.exposures, transfer, records, replies) {
      has_cause_for_doubt(it, now.exposures, transfer, records, replies)
    }
  }

  claim every fish: HeldFish {
    every at in 0..records.size {
      if hold_follows_record(
        fish, at, was.exposures, was.doubts, transfer, farm, records, replies,
      ) {
        hold_follows_record(fish, at, now.exposures, now.doubts, transfer, farm, records, replies)
      }
    }
  }
}

// She's only asked about a group's longest hold, which goes wherever its others do.
pub proof fn shorter_holds_follow_too(
  fish: HeldFish,
  asked: [HeldFish],
  spread: Spread,
  transfer: Transfer,
  farm: Farm,
  records: [Filed],
  replies: Replies,
) {
  require asked.all(it => hold_follows_all_records(it, spread, transfer, farm, records, replies))
  claim every it in asked {
    if it.pen == fish.pen and it.origin == fish.origin and it.hold.until >= fish.hold.until {
      hold_follows_all_records(fish, spread, transfer, farm, records, replies)
    }
  }
}

// None of this depends on the parts of a record that are filled in after the count.
pub proof fn signing_leaves_holds_as_spread(
  counted: Transfer,
  signed: Transfer,
  farm: Farm,
  records: [Filed],
  replies: Replies,
) {
  spec exposures = signed.exposures
  spec doubts = signed.doubts

  require identical(signed, Transfer {
    ..counted,
    exposures,
    doubts,
    pens_reached: signed.pens_reached,
    harvests_reached: signed.harvests_reached,
    signed_by: signed.signed_by,
  })

  require is_sound(counted, farm) and are_from_farm(exposures, counted, farm)
  require spreads_holds_as_she_said(exposures, doubts, counted, farm, records, replies)

  claim is_sound(signed, farm)
  claim spreads_holds_as_she_said(exposures, doubts, signed, farm, records, replies)

  prove every pen: PenNumber { names_pen(signed, pen) == names_pen(counted, pen) }

  prove every fish: HeldFish {
    was_found_or_moved_in(fish, exposures, signed)
      == was_found_or_moved_in(fish, exposures, counted)
  }

  prove exposures.all(it => has_cause_for_exposure(it, exposures, signed, records, replies))
  prove doubts.all(it => has_cause_for_doubt(it, exposures, signed, records, replies))
}

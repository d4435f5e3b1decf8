// Held fish that she moves into a pen, or finds there, may have been in it before a record that's
// already filed took fish out.
import ./ask
import ./doubt { Doubt, Harvest }
import ./faithful { are_acknowledged, are_doubts_acknowledged }
import ./farm { Farm, are_from_farm, is_sound }
import ./filed { Filed }
import ./questions { Lot, Question, Replies }
import ./stock { Hold, PenNumber, all_pens }
import ./trail
import ./transfer { Exposure, Transfer, delays, is_exposed, latest_hold, names_pen }

pub type Origin = moved_in(Lot) | found(fish: Int)
pub data HeldFish { pen: PenNumber, hold: Hold, origin: Origin }

// Were they there before that record's fish left?
pub fn HeldFish.question(self, record: Int) -> Question {
  match @origin {
    :moved_in(lot) => :arrived_first(lot, @pen, record)
    :found(fish) => :found_first(@pen, fish, record)
  }
}

// What her answers about order add to a record.
pub data Spread { exposures: List<Exposure>, doubts: List<Doubt>, harvests_reached: List<Harvest> }

// The pens and the harvests that, by her answers, this transfer's held fish may have reached.
pub fn ask_order(transfer: Transfer, farm: Farm, records: [Filed], answers: Replies) -> Spread {
  proved require is_sound(transfer, farm)
  claim if succeeds { are_from_farm(result.exposures, transfer, farm) }
  claim if succeeds {
    follows_her_order(result.exposures, result.doubts, transfer, farm, records, answers)
  }

  claim if succeeds {
    are_acknowledged(result.exposures, transfer.source, transfer.date, answers)
      and are_doubts_acknowledged(result.doubts, answers)
  }

  var spread = Spread { exposures: [], doubts: [], harvests_reached: [] }
  if transfer.is_harvest() and transfer.extra_hold() is some(hold) {
    spread.doubts.push(Doubt { harvest: transfer.as_harvest(records.size + 1), hold })
  }

  // The fish that she found come first, since they may turn out to be among those that she moved.
  found = found_fish(transfer)
  spec own = spread.doubts
  for done, fish in found {
    invariant is_grounded(spread, transfer, farm, records, answers)
    invariant found[..done].all(it => is_settled(it, spread, transfer, farm, records, answers))

    spec was = spread
    ask_about(fish, edit spread, transfer, farm, records, answers)
    proof growth_undoes_nothing(was, spread, transfer, farm, records, answers)
  }

  moved = moved_fish(transfer, spread.exposures)
  spec before = spread.exposures
  for done, fish in moved {
    invariant is_grounded(spread, transfer, farm, records, answers)
    invariant own.all(it => spread.doubts.has(it))
    invariant found.all(it => is_settled(it, spread, transfer, farm, records, answers))
    invariant moved[..done].all(it => is_settled(it, spread, transfer, farm, records, answers))
    invariant before.all(it => spread.exposures.has(it))
    invariant spread.exposures.all(it => it.pen != transfer.source or before.has(it))

    ask_about(fish, edit spread, transfer, farm, records, answers)
  }

  // The two lists have all the held fish that the transfer shows.
  prove every fish: HeldFish {
    if was_found(fish, transfer) { is_settled(fish, spread, transfer, farm, records, answers) }
  }

  prove every fish: HeldFish {
    if was_moved_in(fish, spread.exposures, transfer) { was_moved_in(fish, before, transfer) }
  }

  prove every fish: HeldFish {
    if was_moved_in(fish, before, transfer) {
      is_settled(fish, spread, transfer, farm, records, answers)
    }
  } by {
    settles_shorter_holds(fish, moved, spread, transfer, farm, records, answers)
  }

  ask_acknowledgments(spread, transfer, answers)
  spread
}

fn ask_acknowledgments(spread: Spread, transfer: Transfer, answers: Replies) {
  claim if succeeds {
    are_acknowledged(spread.exposures, transfer.source, transfer.date, answers)
  }

  claim if succeeds { are_doubts_acknowledged(spread.doubts, answers) }

  for it in delays(spread.exposures) {
    ask.acknowledgment(answers, :exposed_pen(transfer.source, it, transfer.date))
  }

  for it in spread.doubts { ask.acknowledgment(answers, :doubted_harvest(it)) }
}

fn found_fish(transfer: Transfer) -> List<HeldFish> {
  claim every fish: HeldFish { result.has(fish) == was_found(fish, transfer) }

  var found = List<HeldFish>()
  if transfer.extra_hold() is some(hold) and transfer.difference is some(extra) {
    found.push(HeldFish { pen: transfer.source, hold, origin: :found(extra.fish) })
  }

  for it in transfer.deliveries {
    if it.booked.is_empty() and it.residents.hold is some(hold) {
      found.push(HeldFish { pen: it.pen, hold, origin: :found(it.residents.count) })
    }
  }

  found
}

fn moved_fish(transfer: Transfer, exposures: [Exposure]) -> List<HeldFish> {
  claim result.all(it => was_moved_in(it, exposures, transfer))
  claim every fish: HeldFish {
    if was_moved_in(fish, exposures, transfer) {
      result.any(
        it => it.pen == fish.pen and it.origin == fish.origin and it.hold.until >= fish.hold.until
      )
    }
  }

  transfer.deliveries.filter_map(it => {
    hold = try latest_hold(transfer.source, it.arrivals.hold, exposures)
    if hold.until <= transfer.date { return none }

    lot = Lot { source: transfer.source, grade: it.grade }
    HeldFish { pen: it.pen, hold, origin: :moved_in(lot) }
  })
}

// Asks about each record that took fish from their pen that day, if the answer could matter.
fn ask_about(
  fish: HeldFish,
  edit spread: Spread,
  transfer: Transfer,
  farm: Farm,
  records: [Filed],
  answers: Replies,
) {
  proved require is_sound(transfer, farm) and is_shown(fish, spread.exposures, transfer)
  proved require is_grounded(spread, transfer, farm, records, answers)
  claim if succeeds { is_grounded(spread, transfer, farm, records, answers) }
  claim if succeeds { is_settled(fish, spread, transfer, farm, records, answers) }
  claim if succeeds { has_grown(old spread, spread, fish, transfer) }

  for at, earlier in records {
    invariant is_grounded(spread, transfer, farm, records, answers)
    invariant has_grown(old spread, spread, fish, transfer)
    invariant every i in 0..at {
      is_followed(fish, i, spread.exposures, spread.doubts, transfer, farm, records, answers)
    }

    if not earlier.took_from(fish.pen, transfer.date) { continue }

    gone = trail.taken_by(records, at)
    more = fish.new_exposures(gone.pens, at + 1, spread.exposures, transfer, farm)
    doubts = new_doubts(fish.hold, gone.harvests, spread.doubts)
    could_lengthen = more.any(it => it.is_delayed() or could_go_on(it, transfer, records))
    if not could_lengthen and doubts.is_empty() {
      prove is_followed(fish, at, spread.exposures, spread.doubts, transfer, farm, records, answers)
      continue
    }

    if not ask.perhaps(answers, fish.question(at + 1)) { continue }

    spec was = spread
    prove more.all(it => is_warranted(it, was.exposures, transfer, records, answers))
    prove doubts.all(it => is_doubt_warranted(it, was.exposures, transfer, records, answers))
    spread.exposures.extend(more)
    spread.doubts.extend(doubts)
    if fish.origin is :moved_in(_) {
      spread.harvests_reached = trail.union(spread.harvests_reached, gone.harvests)
    }

    proof growth_undoes_nothing(was, spread, transfer, farm, records, answers)
    prove is_followed(fish, at, spread.exposures, spread.doubts, transfer, farm, records, answers)
  }
}

// What they'd add to the `known` exposures, if they went with that record's fish to `pens`.
fn HeldFish.new_exposures(
  self,
  pens: [PenNumber],
  record: Int,
  known: [Exposure],
  transfer: Transfer,
  farm: Farm,
) -> List<Exposure> {
  claim every it in result {
    @would_reach(it.pen, pens, transfer)
      and it.booked == farm.stock_after(transfer, it.pen)
      and (it.hold, it.through, it.record) == (@hold, @pen, record)
  }

  claim every pen: PenNumber {
    result.any(it => it.pen == pen)
      == (@would_reach(pen, pens, transfer) and not is_exposed(pen, @hold, known))
  }

  claim every at, it in result {
    every earlier in 0..at { result[earlier].pen != it.pen }
  }

  all_pens
    .filter(pen => @would_reach(pen, pens, transfer) and not is_exposed(pen, @hold, known))
    .map(pen => Exposure {
      pen,
      booked: farm.stock_after(transfer, pen),
      hold: @hold,
      through: @pen,
      record,
      were_found: @origin is :found(_),
    })
}

fn new_doubts(hold: Hold, harvests: [Harvest], known: [Doubt]) -> List<Doubt> {
  claim result.all(
    it => it.hold == hold and harvests.has(it.harvest) and it.harvest.date < hold.until
  )
  claim every harvest in harvests {
    harvest.date >= hold.until
      or known.any(it => it.harvest == harvest)
      or result.has(Doubt { harvest, hold })
  }

  doubt.cast_by(hold, harvests).filter(it => not known.any(other => other.harvest == it.harvest))
}

// Whether the pen is exposed to them, if some were in `pens` before this transfer.
pub fn HeldFish.would_reach(self, pen: PenNumber, pens: [PenNumber], transfer: Transfer) -> Bool {
  if not names_pen(transfer, pen) { return pens.has(pen) }

  // The hold on the fish that she moved is on all of the transfer's own pens already.
  if @origin is :moved_in(_) { return false }
  was_stocked = transfer.deliveries.any(it => it.pen == pen and not it.residents.is_empty())
  pens.has(transfer.source) or (pens.has(pen) and was_stocked)
}

// A longer hold on the source pen goes with every group, and so may have left another group's pen.
fn could_go_on(exposure: Exposure, transfer: Transfer, records: [Filed]) -> Bool {
  exposure.pen == transfer.source
    and transfer.deliveries.any(
      it => it.pen != exposure.through
        and it.arrivals.is_delayed_by(exposure.hold)
        and records.any(earlier => earlier.took_from(it.pen, transfer.date))
    )
}

// The exposures and the doubts are just those that her answers call for.
pub spec fn follows_her_order(
  exposures: [Exposure],
  doubts: [Doubt],
  transfer: Transfer,
  farm: Farm,
  records: [Filed],
  replies: Replies,
) -> Bool {
  exposures.all(it => is_warranted(it, exposures, transfer, records, replies))
    and doubts.all(it => is_doubt_warranted(it, exposures, transfer, records, replies))
    and (every it: Doubt {
      if is_own_doubt(it, transfer, records) { doubts.has(it) }
    })
    and every fish: HeldFish {
      if is_shown(fish, exposures, transfer) {
        every at in 0..records.size {
          is_followed(fish, at, exposures, doubts, transfer, farm, records, replies)
        }
      }
    }
}

// Nothing has been added that her answers don't call for.
spec fn is_grounded(
  spread: Spread,
  transfer: Transfer,
  farm: Farm,
  records: [Filed],
  replies: Replies,
) -> Bool {
  exposures = spread.exposures
  are_from_farm(exposures, transfer, farm)
    and exposures.all(it => is_warranted(it, exposures, transfer, records, replies))
    and spread.doubts.all(it => is_doubt_warranted(it, exposures, transfer, records, replies))
}

spec fn is_settled(
  fish: HeldFish,
  spread: Spread,
  transfer: Transfer,
  farm: Farm,
  records: [Filed],
  replies: Replies,
) -> Bool {
  every at in 0..records.size {
    is_followed(fish, at, spread.exposures, spread.doubts, transfer, farm, records, replies)
  }
}

// Nothing has been taken out, and only fish that she found can have exposed the source pen.
spec fn has_grown(was: Spread, now: Spread, fish: HeldFish, transfer: Transfer) -> Bool {
  was.exposures.all(it => now.exposures.has(it))
    and was.doubts.all(it => now.doubts.has(it))
    and (fish.origin is :found(_)
      or now.exposures.all(it => it.pen != transfer.source or was.exposures.has(it)))
}

// The transfer shows that these held fish were in that pen on its day.
pub spec fn is_shown(fish: HeldFish, exposures: [Exposure], transfer: Transfer) -> Bool {
  was_found(fish, transfer) or was_moved_in(fish, exposures, transfer)
}

spec fn was_found(fish: HeldFish, transfer: Transfer) -> Bool {
  :found(count) = fish.origin else return false
  are_extra = fish.pen == transfer.source
    and transfer.difference?.fish == count
    and transfer.extra_hold() == fish.hold
  are_extra or any it in transfer.deliveries {
    fish.pen == it.pen
      and it.booked.count == 0
      and it.residents.count == count
      and it.residents.hold == fish.hold
  }
}

spec fn was_moved_in(fish: HeldFish, exposures: [Exposure], transfer: Transfer) -> Bool {
  has_reached_source = exposures.any(it => it.pen == transfer.source and it.hold == fish.hold)
  transfer.date < fish.hold.until and any it in transfer.deliveries {
    fish.pen == it.pen
      and fish.origin == :moved_in(Lot { source: transfer.source, grade: it.grade })
      and (it.arrivals.hold == fish.hold or has_reached_source)
  }
}

// She said that held fish were or might have been there before fish that are now in that pen left.
spec fn is_warranted(
  exposure: Exposure,
  exposures: [Exposure],
  transfer: Transfer,
  records: [Filed],
  replies: Replies,
) -> Bool {
  at = exposure.record - 1
  0 <= at < records.size and any fish: HeldFish {
    is_shown(fish, exposures, transfer)
      and fish.pen == exposure.through
      and fish.hold == exposure.hold
      and records[at].took_from(fish.pen, transfer.date)
      and fish.would_reach(exposure.pen, trail.taken_by(records, at).pens, transfer)
      and replies.get(fish.question(exposure.record)) is some(:yes | :not_sure)
  }
}

// The same goes for a harvest, whose date their hold has to outlast.
spec fn is_doubt_warranted(
  it: Doubt,
  exposures: [Exposure],
  transfer: Transfer,
  records: [Filed],
  replies: Replies,
) -> Bool {
  is_own_doubt(it, transfer, records) or any fish: HeldFish {
    is_shown(fish, exposures, transfer)
      and fish.hold == it.hold
      and it.harvest.date < it.hold.until
      and any at in 0..records.size {
        records[at].took_from(fish.pen, transfer.date)
          and trail.taken_by(records, at).harvests.has(it.harvest)
          and replies.get(fish.question(at + 1)) is some(:yes | :not_sure)
      }
  }
}

// This record is itself the harvest, and its count turned up held fish.
spec fn is_own_doubt(it: Doubt, transfer: Transfer, records: [Filed]) -> Bool {
  transfer.harvested.count > 0
    and transfer.extra_hold() == it.hold
    and it.harvest.record == records.size + 1
    and it.harvest.date == transfer.date
    and it.harvest.fish == transfer.harvested.count
}

// Unless she said no, no pen that may have that record's fish is left with a shorter hold, and no
// harvest that may have had some while they were held is left clear.
spec fn is_followed(
  fish: HeldFish,
  at: Int,
  exposures: [Exposure],
  doubts: [Doubt],
  transfer: Transfer,
  farm: Farm,
  records: [Filed],
  replies: Replies,
) -> Bool {
  if 0 <= at < records.size
      and records[at].took_from(fish.pen, transfer.date)
      and replies.get(fish.question(at + 1)) != :no {
    gone = trail.taken_by(records, at)
    doubt.covers(doubts, gone.harvests, fish.hold) and every pen: PenNumber {
      if fish.would_reach(pen, gone.pens, transfer) {
        is_covered(pen, fish.hold, exposures, transfer, farm)
      }
    }
  }
}

// The pen is exposed to as long a hold, or has no need of it.
pub spec fn is_covered(
  pen: PenNumber,
  hold: Hold,
  exposures: [Exposure],
  transfer: Transfer,
  farm: Farm,
) -> Bool {
  is_exposed(pen, hold, exposures) or not farm.stock_after(transfer, pen).is_delayed_by(hold)
}

pub proof fn source_exposures_reach_every_pen(
  record: Transfer,
  farm: Farm,
  records: [Filed],
  replies: Replies,
) {
  require is_sound(record, farm)
  require follows_her_order(record.exposures, record.doubts, record, farm, records, replies)
  claim every it in record.exposures {
    every pen: PenNumber {
      if it.pen == record.source and names_pen(record, pen) {
        is_covered(pen, it.hold, record.exposures, record, farm)
      }
    }
  }
}

proof fn growth_undoes_nothing(
  was: Spread,
  now: Spread,
  transfer: Transfer,
  farm: Farm,
  records: [Filed],
  replies: Replies,
) {
  require was.exposures.all(it => now.exposures.has(it))
    and was.doubts.all(it => now.doubts.has(it))
  claim every it: Exposure {
    if is_warranted(it, was.exposures, transfer, records, replies) {
      is_warranted(it, now.exposures, transfer, records, replies)
    }
  }

  claim every it: Doubt {
    if is_doubt_warranted(it, was.exposures, transfer, records, replies) {
      is_doubt_warranted(it, now.exposures, transfer, records, replies)
    }
  }

  claim every fish: HeldFish {
    every at in 0..records.size {
      if is_followed(fish, at, was.exposures, was.doubts, transfer, farm, records, replies) {
        is_followed(fish, at, now.exposures, now.doubts, transfer, farm, records, replies)
      }
    }
  }
}

// She's only asked about a group's longest hold, which goes wherever its others do.
proof fn settles_shorter_holds(
  fish: HeldFish,
  asked: [HeldFish],
  spread: Spread,
  transfer: Transfer,
  farm: Farm,
  records: [Filed],
  replies: Replies,
) {
  require asked.all(it => is_settled(it, spread, transfer, farm, records, replies))
  claim every it in asked {
    if it.pen == fish.pen and it.origin == fish.origin and it.hold.until >= fish.hold.until {
      is_settled(fish, spread, transfer, farm, records, replies)
    }
  }
}

// None of this depends on the parts of a record that are filled in after the count.
pub proof fn signing_keeps_her_order(
  counted: Transfer,
  signed: Transfer,
  farm: Farm,
  records: [Filed],
  replies: Replies,
) {
  spec exposures = signed.exposures
  spec doubts = signed.doubts

  require identical(signed, Transfer {
    ..counted,
    exposures,
    doubts,
    harvests_reached: signed.harvests_reached,
    signed_by: signed.signed_by,
  })

  require is_sound(counted, farm) and are_from_farm(exposures, counted, farm)
  require follows_her_order(exposures, doubts, counted, farm, records, replies)

  claim is_sound(signed, farm)
  claim follows_her_order(exposures, doubts, signed, farm, records, replies)

  prove every pen: PenNumber { names_pen(signed, pen) == names_pen(counted, pen) }

  prove every fish: HeldFish {
    is_shown(fish, exposures, signed) == is_shown(fish, exposures, counted)
  }

  prove exposures.all(it => is_warranted(it, exposures, signed, records, replies))
  prove doubts.all(it => is_doubt_warranted(it, exposures, signed, records, replies))
}

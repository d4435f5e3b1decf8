// The order of one day's moves. Held fish that she moves into a pen, or finds there, may have been
// in it before a record that's already filed took fish out, so she's asked which came first. A
// transfer keeps two things from her replies:
//
// - `exposures` and `doubts`, which this file works out, say what today's holds do. They cover the
//   fish that she found as well as those that she moved, and only the records that she said yes or
//   not sure about. She's asked only where that could lengthen a hold or put a harvest in doubt.
// - `pens_reached` and `harvests_reached`, which reach.stet works out afterward, say where a later
//   hold would go. They cover only the fish that she moved, but a yes also counts for the pen's
//   later records that she wasn't asked about, since a longer hold could matter there.
//
// So a pen that's exposed to the moved fish is always among those reached, but a pen can be reached
// and not exposed. Only an exposure changes a pen or is printed.
import ./ask
import ./doubt { Doubt, Harvest }
import ./faithful { are_acknowledged, are_doubts_acknowledged }
import ./farm { Farm, are_from_farm, is_sound }
import ./filed { Filed }
import ./order_claims {
  growth_undoes_nothing, has_cause_for_all, has_cause_for_doubt, has_cause_for_exposure, has_grown,
  hold_follows_all_records, hold_follows_record, shorter_holds_follow_too,
  spreads_holds_as_she_said, was_found, was_found_or_moved_in, was_moved_in,
}
import ./questions { Lot, Question, Replies }
import ./stock { Hold, PenNumber, all_pens }
import ./trail
import ./transfer { Exposure, Transfer, delays, is_exposed, latest_hold, names_pen }

pub type Origin = moved_in(Lot) | found(fish: Int)
pub data HeldFish { pen: PenNumber, hold: Hold, origin: Origin }

// Were they there before that record's fish left?
pub fn HeldFish.question(self, record: Int) -> Question {
  match @origin {
    :moved_in(lot) => :arrived_first(lot, @pen, record)
    :found(fish) => :found_first(@pen, fish, record)
  }
}

// What her replies about order add to a record.
pub data Spread { exposures: List<Exposure>, doubts: List<Doubt> }

// The pens and the harvests that, by her replies, this transfer's held fish may have reached.
pub fn ask_order(transfer: Transfer, farm: Farm, records: [Filed], replies: Replies) -> Spread {
  proved require is_sound(transfer, farm)
  claim if succeeds { are_from_farm(result.exposures, transfer, farm) }
  claim if succeeds {
    spreads_holds_as_she_said(result.exposures, result.doubts, transfer, farm, records, replies)
  }

  claim if succeeds {
    are_acknowledged(result.exposures, transfer.source, transfer.date, replies)
      and are_doubts_acknowledged(result.doubts, replies)
  }

  var spread = Spread { exposures: [], doubts: [] }
  if transfer.is_harvest() and transfer.extra_hold() is some(hold) {
    spread.doubts.push(Doubt { harvest: transfer.as_harvest(records.size + 1), hold })
  }

  // The fish that she found come first, since they may turn out to be among those that she moved.
  found = found_fish(transfer)
  spec own = spread.doubts
  for done, fish in found {
    invariant has_cause_for_all(spread, transfer, farm, records, replies)
    invariant found[..done].all(
      it => hold_follows_all_records(it, spread, transfer, farm, records, replies)
    )

    spec was = spread
    ask_about(fish, edit spread, transfer, farm, records, replies)
    proof growth_undoes_nothing(was, spread, transfer, farm, records, replies)
  }

  moved = moved_fish(transfer, spread.exposures)
  spec before = spread.exposures
  for done, fish in moved {
    invariant has_cause_for_all(spread, transfer, farm, records, replies)
    invariant own.all(it => spread.doubts.has(it))
    invariant found.all(
      it => hold_follows_all_records(it, spread, transfer, farm, records, replies)
    )
    invariant moved[..done].all(
      it => hold_follows_all_records(it, spread, transfer, farm, records, replies)
    )
    invariant before.all(it => spread.exposures.has(it))
    invariant spread.exposures.all(it => it.pen != transfer.source or before.has(it))

    ask_about(fish, edit spread, transfer, farm, records, replies)
  }

  // The two lists have all the held fish that the transfer shows.
  prove every fish: HeldFish {
    if was_found(fish, transfer) {
      hold_follows_all_records(fish, spread, transfer, farm, records, replies)
    }
  }

  prove every fish: HeldFish {
    if was_moved_in(fish, spread.exposures, transfer) { was_moved_in(fish, before, transfer) }
  }

  prove every fish: HeldFish {
    if was_moved_in(fish, before, transfer) {
      hold_follows_all_records(fish, spread, transfer, farm, records, replies)
    }
  } by {
    shorter_holds_follow_too(fish, moved, spread, transfer, farm, records, replies)
  }

  ask_acknowledgments(spread, transfer, replies)
  spread
}

fn ask_acknowledgments(spread: Spread, transfer: Transfer, replies: Replies) {
  claim if succeeds {
    are_acknowledged(spread.exposures, transfer.source, transfer.date, replies)
  }

  claim if succeeds { are_doubts_acknowledged(spread.doubts, replies) }

  for it in delays(spread.exposures) {
    ask.acknowledgment(replies, :exposed_pen(transfer.source, it, transfer.date))
  }

  for it in spread.doubts { ask.acknowledgment(replies, :doubted_harvest(it)) }
}

fn found_fish(transfer: Transfer) -> List<HeldFish> {
  claim every fish: HeldFish { result.has(fish) == was_found(fish, transfer) }

  var found = List<HeldFish>()
  if transfer.extra_hold() is some(hold) and transfer.difference is some(extra) {
    found.push(HeldFish { pen: transfer.source, hold, origin: :found(extra.fish) })
  }

  for it in transfer.deliveries {
    if it.booked.is_empty() and it.residents.hold is some(hold) {
      found.push(HeldFish { pen: it.pen, hold, origin: :found(it.residents.count) })
    }
  }

  found
}

pub fn moved_fish(transfer: Transfer, exposures: [Exposure]) -> List<HeldFish> {
  claim result.all(it => was_moved_in(it, exposures, transfer))
  claim every fish: HeldFish {
    if was_moved_in(fish, exposures, transfer) {
      result.any(
        it => it.pen == fish.pen and it.origin == fish.origin and it.hold.until >= fish.hold.until
      )
    }
  }

  transfer.deliveries.filter_map(it => {
    hold = try latest_hold(transfer.source, it.arrivals.hold, exposures)
    if hold.until <= transfer.date { return none }

    lot = Lot { source: transfer.source, grade: it.grade }
    HeldFish { pen: it.pen, hold, origin: :moved_in(lot) }
  })
}

// Asks about each record that took fish from their pen that day, if the answer could matter.
fn ask_about(
  fish: HeldFish,
  edit spread: Spread,
  transfer: Transfer,
  farm: Farm,
  records: [Filed],
  replies: Replies,
) {
  proved require is_sound(transfer, farm)
    and was_found_or_moved_in(fish, spread.exposures, transfer)
  proved require has_cause_for_all(spread, transfer, farm, records, replies)
  claim if succeeds { has_cause_for_all(spread, transfer, farm, records, replies) }
  claim if succeeds {
    hold_follows_all_records(fish, spread, transfer, farm, records, replies)
  }

  claim if succeeds { has_grown(old spread, spread, fish, transfer) }

  for at, earlier in records {
    invariant has_cause_for_all(spread, transfer, farm, records, replies)
    invariant has_grown(old spread, spread, fish, transfer)
    invariant every i in 0..at {
      hold_follows_record(
        fish, i, spread.exposures, spread.doubts, transfer, farm, records, replies,
      )
    }

    if not earlier.took_from(fish.pen, transfer.date) { continue }

    gone = trail.taken_by(records, at)
    more = fish.new_exposures(gone.pens, at + 1, spread.exposures, transfer, farm)
    doubts = new_doubts(fish.hold, gone.harvests, spread.doubts)
    could_lengthen = more.any(it => it.is_delayed() or could_go_on(it, transfer, records))
    if not could_lengthen and doubts.is_empty() {
      prove hold_follows_record(
        fish, at, spread.exposures, spread.doubts, transfer, farm, records, replies,
      )
      continue
    }

    if not ask.perhaps(replies, fish.question(at + 1)) { continue }

    spec was = spread
    prove more.all(it => has_cause_for_exposure(it, was.exposures, transfer, records, replies))
    prove doubts.all(it => has_cause_for_doubt(it, was.exposures, transfer, records, replies))
    spread.exposures.extend(more)
    spread.doubts.extend(doubts)
    proof growth_undoes_nothing(was, spread, transfer, farm, records, replies)
    prove hold_follows_record(
      fish, at, spread.exposures, spread.doubts, transfer, farm, records, replies,
    )
  }
}

// What they'd add to the `known` exposures, if they went with that record's fish to `pens`.
fn HeldFish.new_exposures(
  self,
  pens: [PenNumber],
  record: Int,
  known: [Exposure],
  transfer: Transfer,
  farm: Farm,
) -> List<Exposure> {
  claim every it in result {
    @would_reach(it.pen, pens, transfer)
      and it.booked == farm.stock_after(transfer, it.pen)
      and (it.hold, it.through, it.record) == (@hold, @pen, record)
  }

  claim every pen: PenNumber {
    result.any(it => it.pen == pen)
      == (@would_reach(pen, pens, transfer) and not is_exposed(pen, @hold, known))
  }

  claim every at, it in result {
    every earlier in 0..at { result[earlier].pen != it.pen }
  }

  all_pens
    .filter(pen => @would_reach(pen, pens, transfer) and not is_exposed(pen, @hold, known))
    .map(pen => Exposure {
      pen,
      booked: farm.stock_after(transfer, pen),
      hold: @hold,
      through: @pen,
      record,
      were_found: @origin is :found(_),
    })
}

fn new_doubts(hold: Hold, harvests: [Harvest], known: [Doubt]) -> List<Doubt> {
  claim result.all(
    it => it.hold == hold and harvests.has(it.harvest) and it.harvest.date < hold.until
  )
  claim every harvest in harvests {
    harvest.date >= hold.until
      or known.any(it => it.harvest == harvest)
      or result.has(Doubt { harvest, hold })
  }

  doubt.cast_by(hold, harvests).filter(it => not known.any(other => other.harvest == it.harvest))
}

// Whether the pen is exposed to them, if some were in `pens` before this transfer.
pub fn HeldFish.would_reach(self, pen: PenNumber, pens: [PenNumber], transfer: Transfer) -> Bool {
  if not names_pen(transfer, pen) { return pens.has(pen) }

  // The hold on the fish that she moved is on all of the transfer's own pens already.
  if @origin is :moved_in(_) { return false }
  was_stocked = transfer.deliveries.any(it => it.pen == pen and not it.residents.is_empty())
  pens.has(transfer.source) or (pens.has(pen) and was_stocked)
}

// A longer hold on the source pen goes with every group, and so may have left another group's pen.
fn could_go_on(exposure: Exposure, transfer: Transfer, records: [Filed]) -> Bool {
  exposure.pen == transfer.source
    and transfer.deliveries.any(
      it => it.pen != exposure.through
        and it.arrivals.is_delayed_by(exposure.hold)
        and records.any(earlier => earlier.took_from(it.pen, transfer.date))
    )
}

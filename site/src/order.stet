// Held fish that she moves into a pen, or finds there, may have been in it before a record that's
// already filed took fish out.
import ./ask
import ./doubt { Doubt, Harvest }
import ./faithful { are_acknowledged, are_doubts_acknowledged }
import ./farm { Farm, are_from_farm }
import ./filed { Filed }
import ./questions { Lot, Question, Replies }
import ./stock { Hold, PenNumber, all_pens, later }
import ./trail
import ./transfer { Exposure, Transfer, delays, latest_hold, names_pen }

pub type Origin = moved_in(Lot) | found(fish: Int)
pub data HeldFish { pen: PenNumber, hold: Hold, origin: Origin }

// Were they there before that record's fish left?
pub fn HeldFish.question(self, record: Int) -> Question {
  match @origin {
    :moved_in(lot) => :arrived_first(lot, @pen, record)
    :found(fish) => :found_first(@pen, fish, record)
  }
}

// What her answers about order add to a record.
pub data Spread { exposures: List<Exposure>, doubts: List<Doubt>, harvests_reached: List<Harvest> }

// The pens and the harvests that, by her answers, this transfer's held fish may have reached.
pub fn ask_order(transfer: Transfer, farm: Farm, records: [Filed], answers: Replies) -> Spread {
  claim if succeeds { are_from_farm(result.exposures, transfer, farm) }
  claim if succeeds {
    follows_her_order(result.exposures, result.doubts, transfer, farm, records, answers)
  }

  claim if succeeds {
    are_acknowledged(result.exposures, transfer.source, transfer.date, answers)
      and are_doubts_acknowledged(result.doubts, answers)
  }

  var spread = Spread { exposures: [], doubts: [], harvests_reached: [] }
  if transfer.is_harvest() and transfer.extra_hold() is some(hold) {
    spread.doubts.push(Doubt { harvest: transfer.as_harvest(records.size + 1), hold })
  }

  // The fish that she found come first, since they may turn out to be among those that she moved.
  for fish in found_fish(transfer) {
    ask_about(fish, edit spread, transfer, farm, records, answers)
  }

  for fish in moved_fish(transfer, spread.exposures) {
    ask_about(fish, edit spread, transfer, farm, records, answers)
  }

  for it in delays(spread.exposures) {
    ask.acknowledgment(answers, :exposed_pen(transfer.source, it, transfer.date))
  }

  for it in spread.doubts { ask.acknowledgment(answers, :doubted_harvest(it)) }

  spread
}

fn found_fish(transfer: Transfer) -> List<HeldFish> {
  var found = List<HeldFish>()
  if transfer.extra_hold() is some(hold) and transfer.difference is some(extra) {
    found.push(HeldFish { pen: transfer.source, hold, origin: :found(extra.fish) })
  }

  for it in transfer.deliveries {
    if it.booked.is_empty() and it.residents.hold is some(hold) {
      found.push(HeldFish { pen: it.pen, hold, origin: :found(it.residents.count) })
    }
  }

  found
}

fn moved_fish(transfer: Transfer, exposures: [Exposure]) -> List<HeldFish> {
  hold = moving_hold(transfer, exposures) else return []
  if hold.until <= transfer.date { return [] }

  transfer.deliveries.map(it => {
    lot = Lot { source: transfer.source, grade: it.grade }
    HeldFish { pen: it.pen, hold, origin: :moved_in(lot) }
  })
}

fn moving_hold(transfer: Transfer, exposures: [Exposure]) -> Hold? {
  latest_hold(transfer.source, later(transfer.booked.hold, transfer.extra_hold()), exposures)
}

// Asks about each record that took fish from their pen that day, if the answer could matter.
fn ask_about(
  fish: HeldFish,
  edit spread: Spread,
  transfer: Transfer,
  farm: Farm,
  records: [Filed],
  answers: Replies,
) {
  for at, earlier in records {
    if not earlier.took_from(fish.pen, transfer.date) { continue }

    gone = trail.taken_by(records, at)
    more = all_pens
      .filter(pen => fish.would_reach(pen, gone.pens, transfer))
      .filter(
        pen => not spread.exposures.any(it => it.pen == pen and it.hold.until >= fish.hold.until)
      )
      .map(pen => Exposure {
        pen,
        booked: farm.stock_after(transfer, pen),
        hold: fish.hold,
        through: fish.pen,
        record: at + 1,
        were_found: fish.origin is :found(_),
      })

    doubts = doubt.cast_by(fish.hold, gone.harvests)
      .filter(it => not spread.doubts.any(known => known.harvest == it.harvest))

    could_lengthen = more.any(it => it.is_delayed() or could_go_on(it, transfer, records))
    if not could_lengthen and doubts.is_empty() { continue }
    if not ask.perhaps(answers, fish.question(at + 1)) { continue }

    spread.exposures.append(more)
    spread.doubts.append(doubts)
    if fish.origin is :moved_in(_) {
      spread.harvests_reached = trail.union(spread.harvests_reached, gone.harvests)
    }
  }
}

// Whether the pen is exposed to them, if some were in `pens` before this transfer.
fn HeldFish.would_reach(self, pen: PenNumber, pens: [PenNumber], transfer: Transfer) -> Bool {
  if not names_pen(transfer, pen) { return pens.has(pen) }

  // The hold on the fish that she moved is on all of the transfer's own pens already.
  if @origin is :moved_in(_) { return false }
  was_stocked = transfer.deliveries.any(it => it.pen == pen and not it.residents.is_empty())
  pens.has(transfer.source) or (pens.has(pen) and was_stocked)
}

// A longer hold on the source pen goes with every group, and so may have left another group's pen.
fn could_go_on(exposure: Exposure, transfer: Transfer, records: [Filed]) -> Bool {
  exposure.pen == transfer.source
    and transfer.deliveries.any(
      it => it.pen != exposure.through
        and it.arrivals.is_delayed_by(exposure.hold)
        and records.any(earlier => earlier.took_from(it.pen, transfer.date))
    )
}

// The exposures and the doubts are just those that her answers call for.
pub spec fn follows_her_order(
  exposures: [Exposure],
  doubts: [Doubt],
  transfer: Transfer,
  farm: Farm,
  records: [Filed],
  replies: Replies,
) -> Bool {
  exposures.all(it => is_warranted(it, exposures, transfer, records, replies))
    and doubts.all(it => is_doubt_warranted(it, exposures, transfer, records, replies))
    and (every it: Doubt {
      if is_own_doubt(it, transfer, records) { doubts.has(it) }
    })
    and every fish: HeldFish {
      if is_shown(fish, exposures, transfer) {
        every at in 0..records.size {
          is_followed(fish, at, exposures, doubts, transfer, farm, records, replies)
        }
      }
    }
}

// The transfer shows that these held fish were in that pen on its day.
pub spec fn is_shown(fish: HeldFish, exposures: [Exposure], transfer: Transfer) -> Bool {
  was_found(fish, transfer) or was_moved_in(fish, exposures, transfer)
}

spec fn was_found(fish: HeldFish, transfer: Transfer) -> Bool {
  :found(count) = fish.origin else return false
  are_extra = fish.pen == transfer.source
    and transfer.difference?.fish == count
    and transfer.extra_hold() == fish.hold
  are_extra or any it in transfer.deliveries {
    fish.pen == it.pen
      and it.booked.count == 0
      and it.residents.count == count
      and it.residents.hold == fish.hold
  }
}

spec fn was_moved_in(fish: HeldFish, exposures: [Exposure], transfer: Transfer) -> Bool {
  is_exposed = exposures.any(it => it.pen == transfer.source and it.hold == fish.hold)
  transfer.date < fish.hold.until and any it in transfer.deliveries {
    fish.pen == it.pen
      and fish.origin == :moved_in(Lot { source: transfer.source, grade: it.grade })
      and (it.arrivals.hold == fish.hold or is_exposed)
  }
}

// She said that held fish were or might have been there before fish that are now in that pen left.
spec fn is_warranted(
  exposure: Exposure,
  exposures: [Exposure],
  transfer: Transfer,
  records: [Filed],
  replies: Replies,
) -> Bool {
  at = exposure.record - 1
  0 <= at < records.size and any fish: HeldFish {
    is_shown(fish, exposures, transfer)
      and fish.pen == exposure.through
      and fish.hold == exposure.hold
      and records[at].took_from(fish.pen, transfer.date)
      and fish.would_reach(exposure.pen, trail.taken_by(records, at).pens, transfer)
      and replies.get(fish.question(exposure.record)) is some(:yes | :not_sure)
  }
}

// The same goes for a harvest, whose date their hold has to outlast.
spec fn is_doubt_warranted(
  it: Doubt,
  exposures: [Exposure],
  transfer: Transfer,
  records: [Filed],
  replies: Replies,
) -> Bool {
  is_own_doubt(it, transfer, records) or any fish: HeldFish {
    is_shown(fish, exposures, transfer)
      and fish.hold == it.hold
      and it.harvest.date < it.hold.until
      and any at in 0..records.size {
        records[at].took_from(fish.pen, transfer.date)
          and trail.taken_by(records, at).harvests.has(it.harvest)
          and replies.get(fish.question(at + 1)) is some(:yes | :not_sure)
      }
  }
}

// This record is itself the harvest, and its count turned up held fish.
spec fn is_own_doubt(it: Doubt, transfer: Transfer, records: [Filed]) -> Bool {
  transfer.harvested.count > 0
    and transfer.extra_hold() == it.hold
    and it.harvest.record == records.size + 1
    and it.harvest.date == transfer.date
    and it.harvest.fish == transfer.harvested.count
}

// Unless she said no, no pen that may have that record's fish is left with a shorter hold, and no
// harvest that may have had some while they were held is left clear.
spec fn is_followed(
  fish: HeldFish,
  at: Int,
  exposures: [Exposure],
  doubts: [Doubt],
  transfer: Transfer,
  farm: Farm,
  records: [Filed],
  replies: Replies,
) -> Bool {
  if 0 <= at < records.size
      and records[at].took_from(fish.pen, transfer.date)
      and replies.get(fish.question(at + 1)) != :no {
    gone = trail.taken_by(records, at)
    doubt.covers(doubts, gone.harvests, fish.hold) and every pen: PenNumber {
      if fish.would_reach(pen, gone.pens, transfer) {
        exposures.any(it => it.pen == pen and it.hold.until >= fish.hold.until)
          or not farm.stock_after(transfer, pen).is_delayed_by(fish.hold)
      }
    }
  }
}

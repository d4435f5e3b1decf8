// Held fish that she moves into a pen, or finds there, may have been in it before a record that's
// already filed took fish out.
import ./ask
import ./faithful { are_acknowledged }
import ./farm { Farm, are_from_farm }
import ./questions { Lot, Question, Replies }
import ./stock { Hold, PenNumber, all_pens, later }
import ./transfer { Exposure, Transfer, latest_hold, names_pen }

pub type Origin = moved_in(Lot) | found(fish: Int)
pub data HeldFish { pen: PenNumber, hold: Hold, origin: Origin }

// Were they there before that record's fish left?
pub fn HeldFish.question(self, record: Int) -> Question {
  match @origin {
    :moved_in(lot) => :arrived_first(lot, @pen, record)
    :found(fish) => :found_first(@pen, fish, record)
  }
}

// Adds the pens that, by her answers, this transfer's held fish may have reached.
pub fn ask_order(counted: Transfer, farm: Farm, records: [Transfer], answers: Replies) -> Transfer {
  claim if succeeds {
    result == Transfer { ..counted, exposures: result.exposures }
  }

  claim if succeeds { are_from_farm(result.exposures, counted, farm) }
  claim if succeeds {
    follows_her_order(result.exposures, counted, farm, records, answers)
  }

  claim if succeeds {
    are_acknowledged(result.exposures, counted.source, counted.date, answers)
  }

  // The fish that she found come first, since they may turn out to be among those that she moved.
  var exposures = List<Exposure>()
  for fish in found_fish(counted) {
    ask_about(fish, edit exposures, counted, farm, records, answers)
  }

  for fish in moved_fish(counted, exposures) {
    ask_about(fish, edit exposures, counted, farm, records, answers)
  }

  transfer = Transfer { ..counted, exposures }
  for it in transfer.delays() {
    ask.acknowledgment(answers, :exposed_pen(transfer.source, it, transfer.date))
  }

  transfer
}

fn found_fish(transfer: Transfer) -> List<HeldFish> {
  var found = List<HeldFish>()
  if transfer.extra_hold() is some(hold) and transfer.difference is some(extra) {
    found.push(HeldFish { pen: transfer.source, hold, origin: :found(extra.fish) })
  }

  for it in transfer.deliveries {
    if it.booked.is_empty() and it.residents.hold is some(hold) {
      found.push(HeldFish { pen: it.pen, hold, origin: :found(it.residents.count) })
    }
  }

  found
}

fn moved_fish(transfer: Transfer, exposures: [Exposure]) -> List<HeldFish> {
  hold = moving_hold(transfer, exposures) else return []
  if hold.until <= transfer.date { return [] }

  transfer.deliveries.map(it => {
    lot = Lot { source: transfer.source, grade: it.grade }
    HeldFish { pen: it.pen, hold, origin: :moved_in(lot) }
  })
}

fn moving_hold(transfer: Transfer, exposures: [Exposure]) -> Hold? {
  latest_hold(transfer.source, later(transfer.booked.hold, transfer.extra_hold()), exposures)
}

// Asks about each record that took fish from their pen that day, if the answer could matter.
fn ask_about(
  fish: HeldFish,
  edit exposures: List<Exposure>,
  transfer: Transfer,
  farm: Farm,
  records: [Transfer],
  answers: Replies,
) {
  for at, earlier in records {
    if not earlier.took_from(fish.pen, transfer.date) { continue }

    pens = whereabouts(records[at..])
    more = all_pens
      .filter(pen => fish.would_reach(pen, pens, transfer))
      .filter(pen => not exposures.any(it => it.pen == pen and it.hold.until >= fish.hold.until))
      .map(pen => Exposure {
        pen,
        booked: farm.stock_after(transfer, pen),
        hold: fish.hold,
        through: fish.pen,
        record: at + 1,
        were_found: fish.origin is :found(_),
      })

    could_matter = more.any(it => it.is_delayed() or could_go_on(it, transfer, records))
    if could_matter and ask.perhaps(answers, fish.question(at + 1)) { exposures.append(more) }
  }
}

// Whether the pen is exposed to them, if some were in `pens` before this transfer.
fn HeldFish.would_reach(self, pen: PenNumber, pens: [PenNumber], transfer: Transfer) -> Bool {
  if not names_pen(transfer, pen) { return pens.has(pen) }

  // The hold on the fish that she moved is on all of the transfer's own pens already.
  if @origin is :moved_in(_) { return false }
  was_stocked = transfer.deliveries.any(it => it.pen == pen and not it.residents.is_empty())
  pens.has(transfer.source) or (pens.has(pen) and was_stocked)
}

// A longer hold on the source pen goes with every group, and so may have left another group's pen.
fn could_go_on(exposure: Exposure, transfer: Transfer, records: [Transfer]) -> Bool {
  exposure.pen == transfer.source
    and transfer.deliveries.any(
      it => it.pen != exposure.through
        and it.arrivals.is_delayed_by(exposure.hold)
        and records.any(earlier => earlier.took_from(it.pen, transfer.date))
    )
}

// The pens that may still have some of the fish that the first of these records moved.
pub fn whereabouts(records: [Transfer]) -> List<PenNumber> {
  claim every at, pen in result {
    every earlier in 0..at { result[earlier] != pen }
  }

  // Whichever way one of those fish went, its pen is among them.
  claim every route: List<PenNumber> {
    if records.size > 0 and is_route(route, records) { result.has(route[records.size - 1]) }
  }

  var pens = List<PenNumber>()
  for at, record in records {
    invariant every route: List<PenNumber> {
      if at > 0 and is_route(route, records) { pens.has(route[at - 1]) }
    }

    were_moved = at == 0 or pens.has(record.source)
    pens = all_pens.filter(
      pen => (were_moved and reaches(record, pen)) or (pens.has(pen) and not empties(record, pen))
    )
  }

  pens
}

// Where the fish that she found may have gone says nothing of the source pen's own.
fn reaches(record: Transfer, pen: PenNumber) -> Bool {
  record.deliveries.any(it => it.pen == pen)
    or record.exposures.any(it => it.pen == pen and not it.were_found)
}

// None of the fish that the pen had before this record are still in it.
fn empties(record: Transfer, pen: PenNumber) -> Bool {
  (pen == record.source and record.remaining.is_empty())
    or record.deliveries.any(it => it.pen == pen and it.residents.is_empty())
}

// One fish could be in these pens after each record in turn. The first moves it, and each of the
// others moves it on, or leaves it in a pen that's neither emptied nor found empty.
spec fn is_route(route: [PenNumber], records: [Transfer]) -> Bool {
  route.size == records.size and every at, record in records {
    pen = route[at]
    moves = (at == 0 or route[at - 1] == record.source) and reaches(record, pen)
    moves or (at > 0 and route[at - 1] == pen and not empties(record, pen))
  }
}

// The exposures are just those that her answers call for.
pub spec fn follows_her_order(
  exposures: [Exposure],
  transfer: Transfer,
  farm: Farm,
  records: [Transfer],
  replies: Replies,
) -> Bool {
  exposures.all(it => is_warranted(it, exposures, transfer, records, replies))
    and every fish: HeldFish {
      if is_shown(fish, exposures, transfer) {
        every at in 0..records.size {
          is_followed(fish, at, exposures, transfer, farm, records, replies)
        }
      }
    }
}

// The transfer shows that these held fish were in that pen on its day.
pub spec fn is_shown(fish: HeldFish, exposures: [Exposure], transfer: Transfer) -> Bool {
  was_found(fish, transfer) or was_moved_in(fish, exposures, transfer)
}

spec fn was_found(fish: HeldFish, transfer: Transfer) -> Bool {
  :found(count) = fish.origin else return false
  are_extra = fish.pen == transfer.source
    and transfer.difference?.fish == count
    and transfer.extra_hold() == fish.hold
  are_extra or any it in transfer.deliveries {
    fish.pen == it.pen
      and it.booked.count == 0
      and it.residents.count == count
      and it.residents.hold == fish.hold
  }
}

spec fn was_moved_in(fish: HeldFish, exposures: [Exposure], transfer: Transfer) -> Bool {
  is_exposed = exposures.any(it => it.pen == transfer.source and it.hold == fish.hold)
  transfer.date < fish.hold.until and any it in transfer.deliveries {
    fish.pen == it.pen
      and fish.origin == :moved_in(Lot { source: transfer.source, grade: it.grade })
      and (it.arrivals.hold == fish.hold or is_exposed)
  }
}

// She said that held fish were or might have been there before fish that are now in that pen left.
spec fn is_warranted(
  exposure: Exposure,
  exposures: [Exposure],
  transfer: Transfer,
  records: [Transfer],
  replies: Replies,
) -> Bool {
  at = exposure.record - 1
  0 <= at < records.size and any fish: HeldFish {
    is_shown(fish, exposures, transfer)
      and fish.pen == exposure.through
      and fish.hold == exposure.hold
      and records[at].took_from(fish.pen, transfer.date)
      and fish.would_reach(exposure.pen, whereabouts(records[at..]), transfer)
      and replies.get(fish.question(exposure.record)) is some(:yes | :not_sure)
  }
}

// Unless she said no, no pen that may have that record's fish is left with a shorter hold.
spec fn is_followed(
  fish: HeldFish,
  at: Int,
  exposures: [Exposure],
  transfer: Transfer,
  farm: Farm,
  records: [Transfer],
  replies: Replies,
) -> Bool {
  if 0 <= at < records.size
      and records[at].took_from(fish.pen, transfer.date)
      and replies.get(fish.question(at + 1)) != :no {
    every pen: PenNumber {
      if fish.would_reach(pen, whereabouts(records[at..]), transfer) {
        exposures.any(it => it.pen == pen and it.hold.until >= fish.hold.until)
          or not farm.stock_after(transfer, pen).is_delayed_by(fish.hold)
      }
    }
  }
}

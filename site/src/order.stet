// Held fish may have arrived in a pen before a move that's already filed took fish out of it.
import ./ask
import ./faithful { are_acknowledged }
import ./farm { Farm, are_elsewhere }
import ./questions { Lot, Replies, Reply }
import ./stock { PenNumber, all_pens, outlasts }
import ./transfer { Delivery, Exposure, Transfer, names_pen }

// The other pens that, by her answers, this transfer's held fish may have reached.
pub fn ask_exposures(
  transfer: Transfer,
  farm: Farm,
  records: [Transfer],
  answers: Replies,
) -> List<Exposure> {
  claim if succeeds { are_elsewhere(result, transfer, farm) }
  claim if succeeds { follows_her_order(result, transfer, farm, records, answers) }
  claim if succeeds {
    are_acknowledged(result, transfer.source, transfer.date, answers)
  }

  var exposures = List<Exposure>()
  for done, delivery in transfer.deliveries {
    invariant are_elsewhere(exposures, transfer, farm)
    invariant exposures.all(it => is_warranted(it, transfer, records, answers))
    invariant every it in transfer.deliveries[..done] {
      every at in 0..records.size {
        is_followed(it, at, exposures, transfer, farm, records, answers)
      }
    }

    hold = delivery.arrivals.hold_on(transfer.date) else continue
    (lot, through) = (Lot { source: transfer.source, grade: delivery.grade }, delivery.pen)
    for at, earlier in records {
      invariant are_elsewhere(exposures, transfer, farm)
      invariant exposures.all(it => is_warranted(it, transfer, records, answers))
      invariant every it in transfer.deliveries[..done] {
        every i in 0..records.size {
          is_followed(it, i, exposures, transfer, farm, records, answers)
        }
      }

      invariant every i in 0..at {
        is_followed(delivery, i, exposures, transfer, farm, records, answers)
      }

      if earlier.date != transfer.date or earlier.source != through { continue }

      more = whereabouts(records[at..])
        .filter(pen => not names_pen(transfer, pen) and not exposures.any(it => it.pen == pen))
        .map(pen => Exposure { pen, booked: farm.stock(pen), hold, through, record: at + 1 })
      if more.any(it => it.is_delayed())
          and ask.perhaps(answers, :arrived_first(lot, through, at + 1)) {
        exposures.append(more)
      }
    }
  }

  for it in exposures {
    if it.is_delayed() {
      ask.acknowledgment(answers, :exposed_pen(transfer.source, it, transfer.date))
    }
  }

  exposures
}

// The pens that may still have some of the fish that the first of these records moved.
pub fn whereabouts(records: [Transfer]) -> List<PenNumber> {
  claim every at, pen in result {
    every earlier in 0..at { result[earlier] != pen }
  }

  // Whichever way one of those fish went, its pen is among them.
  claim every route: List<PenNumber> {
    if records.size > 0 and is_route(route, records) { result.has(route[records.size - 1]) }
  }

  var pens = List<PenNumber>()
  for at, record in records {
    invariant every route: List<PenNumber> {
      if at > 0 and is_route(route, records) { pens.has(route[at - 1]) }
    }

    were_moved = at == 0 or pens.has(record.source)
    pens = all_pens.filter(
      pen => (were_moved and reaches(record, pen)) or (pens.has(pen) and not empties(record, pen))
    )
  }

  pens
}

fn reaches(record: Transfer, pen: PenNumber) -> Bool {
  record.deliveries.any(it => it.pen == pen) or record.exposures.any(it => it.pen == pen)
}

// None of the fish that the pen had before this record are still in it.
fn empties(record: Transfer, pen: PenNumber) -> Bool {
  (pen == record.source and record.remaining.is_empty())
    or record.deliveries.any(it => it.pen == pen and it.residents.is_empty())
}

// One fish could be in these pens after each record in turn. The first moves it, and each of the
// others moves it on, or leaves it in a pen that's neither emptied nor found empty.
spec fn is_route(route: [PenNumber], records: [Transfer]) -> Bool {
  route.size == records.size and every at, record in records {
    pen = route[at]
    moves = (at == 0 or route[at - 1] == record.source) and reaches(record, pen)
    moves or (at > 0 and route[at - 1] == pen and not empties(record, pen))
  }
}

// The exposures are just those that her answers call for.
pub spec fn follows_her_order(
  exposures: [Exposure],
  transfer: Transfer,
  farm: Farm,
  records: [Transfer],
  replies: Replies,
) -> Bool {
  exposures.all(it => is_warranted(it, transfer, records, replies))
    and every it in transfer.deliveries {
      every at in 0..records.size {
        is_followed(it, at, exposures, transfer, farm, records, replies)
      }
    }
}

// She said that held fish did or might have come before fish that are now in that pen left.
spec fn is_warranted(
  exposure: Exposure,
  transfer: Transfer,
  records: [Transfer],
  replies: Replies,
) -> Bool {
  at = exposure.record - 1
  0 <= at < records.size
    and whereabouts(records[at..]).has(exposure.pen)
    and any it in transfer.deliveries {
      it.pen == exposure.through
        and it.arrivals.hold == exposure.hold
        and could_precede(it, transfer, records[at])
        and her_reply(it, transfer, exposure.record, replies) is some(:yes | :not_sure)
    }
}

// Unless she said no, no pen that may have that record's fish is left with a shorter hold.
spec fn is_followed(
  it: Delivery,
  at: Int,
  exposures: [Exposure],
  transfer: Transfer,
  farm: Farm,
  records: [Transfer],
  replies: Replies,
) -> Bool {
  if 0 <= at < records.size
      and could_precede(it, transfer, records[at])
      and her_reply(it, transfer, at + 1, replies) != :no {
    every pen in whereabouts(records[at..]) {
      names_pen(transfer, pen)
        or exposures.any(exposure => exposure.pen == pen)
        or farm.stock(pen).count == 0
        or outlasts(farm.stock(pen).hold, it.arrivals.hold)
    }
  }
}

// These are held fish, and went into a pen on the day that the earlier record took fish from it.
pub spec fn could_precede(it: Delivery, transfer: Transfer, earlier: Transfer) -> Bool {
  it.arrivals.is_held_on(transfer.date)
    and earlier.date == transfer.date
    and earlier.source == it.pen
}

pub spec fn her_reply(it: Delivery, transfer: Transfer, record: Int, replies: Replies) -> Reply? {
  replies.get(:arrived_first(Lot { source: transfer.source, grade: it.grade }, it.pen, record))
}

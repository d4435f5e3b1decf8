// Held fish may have arrived in a pen before a move that's already filed took fish out of it.
import ./ask
import ./farm { Farm }
import ./questions { Lot, Replies }
import ./stock { PenNumber, all_pens }
import ./transfer { Exposure, Transfer, names_pen }

// The other pens that, by her answers, this transfer's held fish may have reached.
pub fn ask_exposures(
  transfer: Transfer,
  farm: Farm,
  records: [Transfer],
  answers: Replies,
) -> List<Exposure> {
  var exposures = List<Exposure>()
  for delivery in transfer.deliveries {
    hold = delivery.arrivals.hold_on(transfer.date) else continue
    (lot, through) = (Lot { source: transfer.source, grade: delivery.grade }, delivery.pen)
    for at, earlier in records {
      if earlier.date != transfer.date or earlier.source != through { continue }

      more = whereabouts(records[at..])
        .filter(pen => not names_pen(transfer, pen) and not exposures.any(it => it.pen == pen))
        .map(pen => Exposure { pen, booked: farm.stock(pen), hold, through, record: at + 1 })
      if more.any(it => it.is_delayed())
          and ask.perhaps(answers, :arrived_first(lot, through, at + 1)) {
        exposures.append(more)
      }
    }
  }

  for it in exposures {
    if it.is_delayed() {
      ask.acknowledgment(answers, :exposed_pen(transfer.source, it, transfer.date))
    }
  }

  exposures
}

// The pens that may still have some of the fish that the first of these records moved.
fn whereabouts(records: [Transfer]) -> List<PenNumber> {
  var pens = List<PenNumber>()
  for at, record in records {
    were_moved = at == 0 or pens.has(record.source)
    pens = all_pens.filter(
      pen => (were_moved and reaches(record, pen)) or (pens.has(pen) and not empties(record, pen))
    )
  }

  pens
}

fn reaches(record: Transfer, pen: PenNumber) -> Bool {
  record.deliveries.any(it => it.pen == pen) or record.exposures.any(it => it.pen == pen)
}

// None of the fish that the pen had before this record are still in it.
fn empties(record: Transfer, pen: PenNumber) -> Bool {
  (pen == record.source and record.remaining.is_empty())
    or record.deliveries.any(it => it.pen == pen and it.residents.is_empty())
}

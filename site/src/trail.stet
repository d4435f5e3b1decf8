// Follows some fish through the records, in the order that those were filed.
import time { Date }
import ./doubt { Harvest }
import ./farm { Farm }
import ./filed { Filed }
import ./stock { PenNumber, all_pens }
import ./transfer { Transfer, names_pen }

// The pens that may still have some of the fish, and the harvests that may have included some.
pub data Trail { pens: List<PenNumber> = [], harvests: List<Harvest> = [] }

// The trail of the fish that a record took from its pen.
pub fn taken_by(records: [Filed], at: Size) -> Trail {
  :transfer(record) = records[at] else return Trail {}
  start = Trail {
    pens: all_pens.filter(pen => reaches(record, pen)),
    harvests: harvests_of(record, at),
  }

  follow(start, records, at + 1)
}

// The trail of the fish that the book leaves in a pen on that day, or none if it leaves it empty.
// A pen's transfers are filed in order of date, so they're the "before" of its first later one.
pub fn left_in(pen: PenNumber, day: Date, farm: Farm, records: [Filed]) -> Trail? {
  here = Trail { pens: [pen] }
  next =
    records.find_where(record => record is :transfer(it) and it.date > day and names_pen(it, pen))
  at = next else return if farm.stock(pen).is_empty() { none } else { here }

  was_stocked = records[at].changes().any(it => it.pen == pen and not it.before.is_empty())
  if was_stocked { follow(here, records, at) } else { none }
}

// Carries a trail on through the records from that position.
fn follow(start: Trail, records: [Filed], from: Size) -> Trail {
  claim every it in start.harvests { result.harvests.has(it) }

  // Whichever way one of those fish went, the trail has its pen, or the harvest that took it.
  claim every route: List<PenNumber> {
    if is_route(route, start, records, from, records.size) { result.pens.has(route[records.size]) }
  }

  claim every route: List<PenNumber> {
    every at in from..records.size {
      if is_route(route, start, records, from, at)
          and records[at] is :transfer(record)
          and record.source == route[at] {
        harvests_of(record, at).all(it => result.harvests.has(it))
      }
    }
  }

  var pens = start.pens, harvests = start.harvests
  for at in from..records.size {
    :transfer(record) = records[at] else continue
    were_taken = pens.has(record.source)
    if were_taken { harvests = union(harvests, harvests_of(record, at)) }
    pens = all_pens.filter(
      pen => (were_taken and reaches(record, pen)) or (pens.has(pen) and not empties(record, pen))
    )
  }

  Trail { pens, harvests }
}

pub fn union(known: [Harvest], more: [Harvest]) -> List<Harvest> {
  claim every it: Harvest { result.has(it) == (known.has(it) or more.has(it)) }

  known + more.filter(it => not known.has(it))
}

// Where the fish that she found may have gone says nothing of the source pen's own.
fn reaches(record: Transfer, pen: PenNumber) -> Bool {
  record.deliveries.any(it => it.pen == pen)
    or record.exposures.any(it => it.pen == pen and not it.were_found)
}

// The harvests that the fish which a record took may have gone straight into.
fn harvests_of(record: Transfer, at: Size) -> List<Harvest> {
  if record.is_harvest() { [record.as_harvest(at + 1)] } else { record.harvests_reached }
}

// None of the fish that the pen had before this record are still in it.
fn empties(record: Transfer, pen: PenNumber) -> Bool {
  (pen == record.source and record.remaining.is_empty())
    or record.deliveries.any(it => it.pen == pen and it.residents.is_empty())
}

// One fish could be in these pens before each record in turn. Each moves it on, or leaves it in a
// pen that's neither emptied nor found empty.
spec fn is_route(route: [PenNumber], start: Trail, records: [Filed], from: Int, to: Int) -> Bool {
  0 <= from <= to <= records.size
    and route.size == records.size + 1
    and start.pens.has(route[from])
    and every at in from..to {
      (pen, next) = (route[at], route[at + 1])
      match records[at] {
        :treatment(_) => next == pen
        :transfer(it) =>
          (pen == it.source and reaches(it, next)) or (next == pen and not empties(it, pen))
      }
    }
}
